#!/usr/bin/env python3
# What restores print to a slow terminal neither holds them up nor spoils a clean stop.
import os
import sys
import threading
import time

sys.dont_write_bytecode = True
from farm import *

links = [f"link{number}" for number in range(11)]


def read_slowly(reader):
    """Reads 960 bytes a second, as a serial console does."""
    with contextlib.suppress(OSError):
        while os.read(reader, 96):
            time.sleep(0.1)


def stop_with_ten_withheld(output):
    new_farm()
    write("layout", "".join(f"{link} hall farm\n" for link in links))
    with open("log", "w") as log, started(stdout=output, stderr=log) as daemon:
        wait_until(lambda: uses() == ["in_use"] * 11)
        report(*(f"{link} up" for link in links))
        report(*(f"{link} {state}" for link in links[:10] for state in ["down", "up"] * 3))
        wait_until(lambda: uses() == ["withheld"] * 10 + ["in_use"])

        write("commands", "")
        write_route("seq 1 900")
        daemon.terminate()
        wait_until(lambda: commands() == [f"restore {link}" for link in links[:10]], 1)
        assert daemon.wait(4) == 0


for is_read in [True, False]:
    reader, output = os.openpty()
    if is_read:
        threading.Thread(target=read_slowly, args=[reader], daemon=True).start()
    stop_with_ten_withheld(output)

with open(f"{top}/printed", "w") as output:
    stop_with_ten_withheld(output)
assert read(f"{top}/printed") == "".join(f"{number}\n" for number in range(1, 901)) * 10
