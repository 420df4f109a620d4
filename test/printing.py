#!/usr/bin/env python3
# Printing never fails a command, holds it up or kills a service that it leaves running, whatever
# has become of the daemon's output.
import contextlib
import os
import signal
import socket
import sys
import termios

sys.dont_write_bytecode = True
from farm import *


def shout(size):
    return f"head -c {size} /dev/zero; head -c {size} /dev/zero >&2; echo done > /dev/stderr"


def socket_pair():
    return [end.detach() for end in socket.socketpair()]


def full_disk():
    return None, os.open("/dev/full", os.O_WRONLY)


def close(reader, _):
    os.close(reader)


def stall(_, output):
    fill(output)


def pause(_, output):
    termios.tcflow(output, termios.TCOOFF)


def leave(*_):
    pass


def restore_a(seconds=30):
    report("b down")
    wait_until(lambda: uses() == ["needed", "in_use"], seconds)
    assert commands() == ["restore a"]


outputs = [(os.pipe, close), (os.pipe, stall), (socket_pair, close), (socket_pair, stall)]
outputs += [(os.openpty, close), (os.openpty, pause), (full_disk, leave)]
for make, spoil in outputs:
    for size in [1, 200_000, 20_000_000]:
        print(make.__name__, spoil.__name__, size, flush=True)
        new_farm()
        reader, output = make()
        with started(stdout=output, stderr=output) as daemon:
            withhold_a()
            write_route(shout(size))
            spoil(reader, output)
            restore_a(seconds=2 if size <= 200_000 else 30)

            # A stop first waits for a while for the log to be read.
            if spoil in (close, leave):
                daemon.terminate()
                assert daemon.wait(30) == 0

# Nor does it depend on the daemon's being free to read, or on room for a file.
new_farm()
with started(stderr=subprocess.DEVNULL) as daemon:
    withhold_a()
    write_route(f"ulimit -f 1; kill -STOP {daemon.pid}; {shout(200_000)}")
    with connect() as monitor:
        monitor.sendall(b"b down\n")
        wait_until(lambda: commands() == ["restore a"])

# This service prints 200 KB at each beat, for as long as services are allowed.
service = f"(while [ -e alive ]; do {shout(100_000)}; echo >> beats; sleep 0.02; done) &"


def expect_beats():
    count = len(read("beats"))
    wait_until(lambda: len(read("beats")) >= count + 5)


@contextlib.contextmanager
def services_allowed():
    write("alive", "")
    try:
        yield
    finally:
        os.remove("alive")


for ending in [signal.SIGTERM, signal.SIGKILL]:
    new_farm()
    write("beats", "")
    reader, output = os.pipe()
    with services_allowed():
        with started(stdout=output, stderr=output, start_new_session=True) as daemon:
            withhold_a()
            write_route(service)
            os.close(reader)
            restore_a()
            expect_beats()
            os.killpg(daemon.pid, ending)
            assert daemon.wait(30) == (0 if ending == signal.SIGTERM else -ending)
            expect_beats()

        # Nothing that's left running keeps the next daemon out.
        with started(stdout=output, stderr=output):
            wait_until(uses)

# A service doesn't keep the daemon's output open.
new_farm()
write("beats", "")
with services_allowed(), started(stdout=subprocess.PIPE, stderr=subprocess.DEVNULL) as daemon:
    withhold_a()
    write_route(service)
    daemon.terminate()
    daemon.communicate(timeout=10)
    expect_beats()

# The end of a failing command's output reaches the log, from either output, however it ends.
quiet_service = "(while [ -e alive ]; do sleep 0.1; done) &"
for ending in ["exit 1", "sleep 60", "kill -9 $$", f"{quiet_service} exit 1"]:
    new_farm()
    with services_allowed(), open("log", "w") as log, started("--timeout", "2s", stderr=log):
        withhold_a()
        write_route(f"yes '' | head -n 100000; echo no route; printf 'to radio' >&2; {ending}")
        report("b down")
        wait_until(lambda: "no route" in read("log") and "to radio" in read("log"))
