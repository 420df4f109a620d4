#!/usr/bin/env python3
# Callers that hold every place don't shut out a report.
import resource
import signal
import subprocess
import sys

sys.dont_write_bytecode = True
from farm import *

_, most_files = resource.getrlimit(resource.RLIMIT_NOFILE)
resource.setrlimit(resource.RLIMIT_NOFILE, (most_files, most_files))

new_farm()
with started(stderr=subprocess.DEVNULL):
    withhold_a()
    idle = [connect() for _ in range(520)]
    subprocess.run([program, *"report --socket calm.sock b down".split()], timeout=2, check=True)
    wait_until(lambda: commands() == ["restore a"])

    # The last eight and the report each displaced one.
    for connection in idle[:9]:
        assert connection.recv(1) == b""
    for connection in idle[9:]:
        connection.sendall(b"status\n")
        assert connection.makefile().readline().startswith("ok [")

# Nor do callers that arrive in a crowd just behind it, while the daemon is busy.
new_farm()
with started(stderr=subprocess.DEVNULL) as daemon:
    withhold_a()
    idle = [connect() for _ in range(512)]
    daemon.send_signal(signal.SIGSTOP)
    monitor = connect()
    monitor.sendall(b"b down\n")
    crowd = [connect() for _ in range(600)]
    daemon.send_signal(signal.SIGCONT)
    assert monitor.recv(3) == b"ok\n"
    wait_until(lambda: commands() == ["restore a"])
