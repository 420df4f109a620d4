#!/usr/bin/env python3
# A command that prints has to work, whatever has become of the daemon's output.
import contextlib
import os
import sys

sys.dont_write_bytecode = True
from farm import *


def fill(output):
    os.set_blocking(output, False)
    with contextlib.suppress(BlockingIOError):
        while True:
            os.write(output, b"x")
    os.set_blocking(output, True)


for is_closed in [True, False]:
    new_farm()
    reader, output = os.pipe()
    with started(stdout=output, stderr=output):
        withhold_a()
        write_route("head -c 200000 /dev/zero; head -c 200000 /dev/zero >&2")
        os.close(reader) if is_closed else fill(output)
        report("b down")
        wait_until(lambda: uses() == ["needed", "in_use"], seconds=2)
        assert commands() == ["restore a"]
