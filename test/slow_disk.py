#!/usr/bin/env python3
# Monitors that report together share their wait for a slow disk.
import os
import resource
import shutil
import sys
import time

sys.dont_write_bytecode = True
from farm import *

if not shutil.which("strace") or subprocess.run(["strace", "-o", "/dev/null", "true"]).returncode:
    write(os.environ["SKIP_FILE"], "it needs strace to slow the disk")
    sys.exit()

_, most_files = resource.getrlimit(resource.RLIMIT_NOFILE)
resource.setrlimit(resource.RLIMIT_NOFILE, (most_files, most_files))


@contextlib.contextmanager
def large_farm(link_count, sync_ms):
    """Gives the names of the extra links, once they're all up and a is withheld."""
    new_farm()
    links = [f"link{number}" for number in range(link_count)]
    write("layout", read("layout") + "".join(f"{link} {link}x {link}y\n" for link in links))
    with started(stderr=subprocess.DEVNULL):
        wait_until(lambda: uses() == ["in_use"] * (2 + link_count), 120)

    slow = f"-f --seccomp-bpf -e trace=fsync,fdatasync -e inject=fsync,fdatasync:delay_enter={sync_ms}ms"
    with started(under=["strace", "-D", "-o", "/dev/null", *slow.split()], stderr=subprocess.DEVNULL):
        wait_until(uses)
        report(*(f"{link} up" for link in ["a", "b", *links]), *["a down", "a up"] * 3)
        wait_until(lambda: uses()[0] == "withheld")
        write("commands", "")
        yield links


with large_farm(200, 25) as links:
    monitors = {link: connect() for link in [*links, "b"]}
    uses()  # By its answer, the daemon has let them all in.
    began = time.monotonic()
    for link, monitor in monitors.items():
        if link == "b":
            time.sleep(0.005)
        monitor.sendall(f"{link} down\n".encode())
    wait_until(lambda: commands() == ["restore a"], 1)
    assert all(monitor.recv(3) == b"ok\n" for monitor in monitors.values())
    assert time.monotonic() - began < 2

with started(stderr=subprocess.DEVNULL):
    wait_until(uses)
    words = json.loads(ask("monitors")[0].removeprefix("ok "))
    assert {word["link"] for word in words if word["state"] == "down"} == set(monitors)

with large_farm(400, 50) as links:
    reports = [subprocess.Popen([program, "report", "--socket", "calm.sock", link, "down"]) for link in links]
    assert [each.wait(60) for each in reports] == [0] * len(links)

# The wait is no longer if idle callers hold every place.
with large_farm(400, 50) as links:
    idle = [connect() for _ in range(512)]
    uses()
    began = time.monotonic()
    monitors = []
    for link in links:
        monitors.append(connect())
        monitors[-1].sendall(f"{link} down\n".encode())
    assert all(monitor.recv(3) == b"ok\n" for monitor in monitors)
    assert time.monotonic() - began < 2
