#!/usr/bin/env python3
# Printing never fails a command, holds it up or kills a service that it leaves running, whatever
# has become of the daemon's output.
import contextlib
import os
import signal
import subprocess

from farm import (
    commands, connect, read, report, scene, scenes, started, uses, wait_until, withhold_a, write,
    write_route,
)
from outputs import close, full_disk, leave, pause, pipe, socket_pair, stall, terminal


def shout(size):
    return f"head -c {size} /dev/zero; head -c {size} /dev/zero >&2; echo done > /dev/stderr"


# The loud service prints 200 KB at each beat. Both last for as long as services are allowed.
loud_service = f"(while [ -e alive ]; do {shout(100_000)}; echo >> beats; sleep 0.02; done) &"
quiet_service = "(while [ -e alive ]; do sleep 0.1; done) &"

bad_outputs = [(pipe, close), (pipe, stall), (socket_pair, close), (socket_pair, stall)]
bad_outputs += [(terminal, close), (terminal, pause), (full_disk, leave)]


@contextlib.contextmanager
def services_allowed():
    write("beats", "")
    write("alive", "")
    try:
        yield
    finally:
        os.remove("alive")


def expect_beats():
    count = len(read("beats"))
    wait_until(lambda: len(read("beats")) >= count + 5)


def restore_a(seconds=30):
    report("b down")
    wait_until(lambda: uses() == ["needed", "in_use"], seconds)
    assert commands() == ["restore a"]


@scenes((*output, size) for output in bad_outputs for size in [1, 200_000, 20_000_000])
def a_restore_that_prints_succeeds(open_output, spoil, size):
    reader, output = open_output()
    with started(stdout=output, stderr=output) as daemon:
        withhold_a()
        write_route(shout(size))
        spoil(reader, output)
        restore_a(seconds=2 if size <= 200_000 else 30)

        # A stop first waits for a while for the log to be read.
        if spoil in (close, leave):
            daemon.terminate()
            assert daemon.wait(30) == 0


@scene
def printing_needs_neither_the_daemon_to_read_nor_room_for_a_file():
    with started() as daemon:
        withhold_a()
        write_route(f"ulimit -f 1; kill -STOP {daemon.pid}; {shout(200_000)}")
        with connect() as monitor:
            monitor.sendall(b"b down\n")
            wait_until(lambda: commands() == ["restore a"])


@scenes([signal.SIGTERM, signal.SIGKILL])
def a_service_that_prints_outlasts_the_daemon(ending):
    reader, output = pipe()
    with services_allowed():
        with started(stdout=output, stderr=output, start_new_session=True) as daemon:
            withhold_a()
            write_route(loud_service)
            close(reader, output)
            restore_a()
            expect_beats()
            os.killpg(daemon.pid, ending)
            assert daemon.wait(30) == (0 if ending == signal.SIGTERM else -ending)
            expect_beats()

        # Nothing that's left running keeps the next daemon out.
        with started(stdout=output, stderr=output):
            wait_until(uses)


@scene
def a_service_does_not_keep_the_daemons_output_open():
    with services_allowed(), started(stdout=subprocess.PIPE) as daemon:
        withhold_a()
        write_route(loud_service)
        daemon.terminate()
        daemon.communicate(timeout=10)
        expect_beats()


@scenes(["exit 1", "sleep 60", "kill -9 $$", f"{quiet_service} exit 1"])
def the_end_of_both_outputs_is_logged_however_a_command_fails(ending):
    with services_allowed(), open("log", "w") as log, started("--timeout", "2s", stderr=log):
        withhold_a()
        write_route(f"yes '' | head -n 100000; echo no route; printf 'to radio' >&2; {ending}")
        report("b down")
        wait_until(lambda: "no route" in read("log") and "to radio" in read("log"))
