#!/usr/bin/env python3
# Callers that hold every place don't shut out a report.
import subprocess
import sys

sys.dont_write_bytecode = True
from farm import *

new_farm()
with started(stderr=subprocess.DEVNULL):
    withhold_a()
    idle = [connect() for _ in range(520)]
    subprocess.run([program, *"report --socket calm.sock b down".split()], timeout=2, check=True)
    wait_until(lambda: commands() == ["restore a"])

    assert idle[0].recv(1) == b""
    idle[-1].sendall(b"status\n")
    assert idle[-1].makefile().readline().startswith("ok [")
