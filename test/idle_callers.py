#!/usr/bin/env python3
# Callers that hold every place don't shut out a report.
import signal
import subprocess

from farm import allow_many_files, commands, connect, program, scene, started, wait_until, withhold_a

allow_many_files()


@scene
def a_report_displaces_the_caller_that_has_been_idle_longest():
    with started():
        withhold_a()
        idle = [connect() for _ in range(520)]
        subprocess.run([program, *"report --socket calm.sock b down".split()], timeout=2, check=True)
        wait_until(lambda: commands() == ["restore a"])

        # The last eight and the report each displaced one.
        for connection in idle[:9]:
            assert connection.recv(1) == b""
        for connection in idle[9:]:
            connection.sendall(b"status\n")
            assert connection.makefile().readline().startswith("ok [")


@scene
def a_crowd_just_behind_a_report_does_not_displace_it_while_the_daemon_is_busy():
    with started() as daemon:
        withhold_a()
        _idle = [connect() for _ in range(512)]
        daemon.send_signal(signal.SIGSTOP)
        monitor = connect()
        monitor.sendall(b"b down\n")
        _crowd = [connect() for _ in range(600)]
        daemon.send_signal(signal.SIGCONT)
        assert monitor.recv(3) == b"ok\n"
        wait_until(lambda: commands() == ["restore a"])
