#!/usr/bin/env python3
# A withhold whose helper outlives a kill doesn't leave its link withheld.
import contextlib
import os
import signal
import time

from farm import (
    flaps, program, read, report, rows, scene, started, uses, wait_until, write, write_route,
)

helper = """#!/bin/sh
if [ "$1" = withhold ]; then : > begun; sleep 2; fi
echo "$1 $2" >> done
"""


def daemon_on_the_farm():
    return started("--timeout", "3s")


def processes():
    """The names of this farm's processes that run the program's file, by their ids."""
    names = {}
    for pid in filter(str.isdigit, os.listdir("/proc")):
        with contextlib.suppress(OSError):
            if os.path.samefile(f"/proc/{pid}/exe", program) and os.path.samefile(f"/proc/{pid}/cwd", "."):
                names[int(pid)] = read(f"/proc/{pid}/cmdline").split("\0")[0]
    return names


@contextlib.contextmanager
def withholding_a():
    write("helper", helper, 0o755)
    write_route('./helper "$1" "$2"')
    with daemon_on_the_farm():
        wait_until(lambda: uses() == ["in_use", "in_use"])
        write("done", "")
        report("a up", "b up", *flaps("a"))
        wait_until(lambda: os.path.exists("begun"))
        time.sleep(0.5)
        yield


def kill_everything():
    doomed = processes()
    assert len(doomed) == 3

    # None of them may see another die. The tracker goes first, since the daemon's death would wake it.
    for kind in [signal.SIGSTOP, signal.SIGKILL]:
        for pid in sorted(doomed, key=lambda pid: doomed[pid] != "stet-exec"):
            with contextlib.suppress(ProcessLookupError):
                os.kill(pid, kind)


def is_withhold_undone():
    done = read("done").splitlines()
    return "withhold a" in done and done[-1] == "restore a"


@scene
def the_next_daemon_undoes_the_stray():
    with withholding_a():
        kill_everything()
    with daemon_on_the_farm():
        time.sleep(3)
        report("a up", "b down")
        wait_until(lambda: is_withhold_undone() and uses() == ["needed", "in_use"], 6.5)
        assert 2950 < rows()[0]["penalty"] < 3000


@scene
def a_stop_waits_to_undo_it():
    with withholding_a():
        kill_everything()
    with daemon_on_the_farm() as daemon:
        wait_until(uses)
        daemon.terminate()
        assert daemon.wait(10) == 0 and is_withhold_undone()
    with daemon_on_the_farm():
        wait_until(lambda: uses() == ["needed", "in_use"])
        assert is_withhold_undone()


@scene
def a_failed_start_waits_to_undo_it():
    with withholding_a():
        kill_everything()
    write("layout", "c hall\n")
    with daemon_on_the_farm() as daemon:
        assert daemon.wait(10) == 1 and is_withhold_undone()


@scene
def a_daemon_undoes_it_if_only_the_tracker_is_killed():
    with withholding_a():
        [tracker] = [pid for pid, name in processes().items() if name == "stet-exec"]
        os.kill(tracker, signal.SIGKILL)
        report("b down")
        wait_until(lambda: is_withhold_undone() and uses() == ["needed", "in_use"], 9.5)
