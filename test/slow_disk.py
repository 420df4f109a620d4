#!/usr/bin/env python3
# Monitors that report together share their wait for a slow disk.
import contextlib
import os
import shutil
import subprocess
import sys
import time

from farm import (
    allow_many_files, commands, connect, flaps, program, read, report, rows, scene, started, uses,
    wait_until, write,
)

if not shutil.which("strace") or subprocess.run(["strace", "-o", "/dev/null", "true"]).returncode:
    write(os.environ["SKIP_FILE"], "it needs strace to slow the disk")
    sys.exit()

allow_many_files()


@contextlib.contextmanager
def large_farm(link_count, sync_ms):
    """Gives the names of the extra links, once they're all up and a is withheld."""
    links = [f"link{number}" for number in range(link_count)]
    write("layout", read("layout") + "".join(f"{link} {link}x {link}y\n" for link in links))
    with started():
        wait_until(lambda: uses() == ["in_use"] * (2 + link_count), 120)

    slow = f"-f --seccomp-bpf -e trace=fsync,fdatasync -e inject=fsync,fdatasync:delay_enter={sync_ms}ms"
    with started(under=["strace", "-D", "-o", "/dev/null", *slow.split()]):
        wait_until(uses)
        report(*(f"{link} up" for link in ["a", "b", *links]), *flaps("a"))
        wait_until(lambda: uses()[0] == "withheld")
        write("commands", "")
        yield links


@scene
def connected_monitors_do_not_hold_up_a_restore_and_their_downs_are_saved():
    with large_farm(200, 25) as links:
        monitors = {link: connect() for link in [*links, "b"]}
        uses()  # By its answer, the daemon has let them all in.
        began = time.monotonic()
        for link, monitor in monitors.items():
            if link == "b":
                time.sleep(0.005)
            monitor.sendall(f"{link} down\n".encode())
        wait_until(lambda: commands() == ["restore a"], 1)
        assert all(monitor.recv(3) == b"ok\n" for monitor in monitors.values())
        assert time.monotonic() - began < 2

    with started():
        wait_until(uses)
        assert {word["link"] for word in rows("monitors") if word["state"] == "down"} == set(monitors)


@scene
def hundreds_of_calm_reports_at_once_all_succeed():
    with large_farm(400, 50) as links:
        reports = [subprocess.Popen([program, "report", "--socket", "calm.sock", link, "down"]) for link in links]
        assert [each.wait(60) for each in reports] == [0] * len(links)


@scene
def the_wait_is_no_longer_if_idle_callers_hold_every_place():
    with large_farm(400, 50) as links:
        _idle = [connect() for _ in range(512)]
        uses()
        began = time.monotonic()
        monitors = []
        for link in links:
            monitors.append(connect())
            monitors[-1].sendall(f"{link} down\n".encode())
        assert all(monitor.recv(3) == b"ok\n" for monitor in monitors)
        assert time.monotonic() - began < 2
