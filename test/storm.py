#!/usr/bin/env python3
# Makes every link of a large mesh flap at once, beside callers that misbehave.
import os
import subprocess
import sys

from farm import connect, held, report, rows, scene, started, wait_until, write

side = int(sys.argv[1]) if len(sys.argv) > 1 else 16
places = [(x, y) for x in range(side) for y in range(side)]
pairs = [((x, y), to) for x, y in places for to in [(x + 1, y), (x, y + 1)] if max(to) < side]
links = {f"link{number}": pair for number, pair in enumerate(pairs)}


def is_settled():
    return all(row["use"] in ("withheld", "needed") for row in rows())


def reached_by(usable):
    reached = {places[0]}
    while more := {end for a, b in usable if (a in reached) != (b in reached) for end in (a, b)}:
        reached |= more
    return reached


@scene
def a_storm_leaves_in_use_just_a_tree_that_reaches_every_place():
    write("layout", "".join(f"{name} {a[0]},{a[1]} {b[0]},{b[1]}\n" for name, (a, b) in links.items()))
    with started(stderr=subprocess.PIPE) as daemon:
        # It outlives whatever was reading its log.
        assert b"watching" in daemon.stderr.readline()
        daemon.stderr.close()

        mumbler = connect(seconds=60)
        mumbler.sendall(b"x" * 1_000_000)
        for state in ["up"] + ["down", "up"] * 3:
            report(*(f"{name} {state}" for name in links), seconds=60)

        wait_until(is_settled, seconds=120, pause=0.5)
        withheld = held()
        in_use = [pair for name, pair in links.items() if name not in withheld]
        assert len(in_use) == len(places) - 1 and reached_by(in_use) == set(places)

        # All those commands have left it no processes to watch, or their pipes.
        assert len(os.listdir(f"/proc/{daemon.pid}/fd")) < 30

        never_reads = connect(seconds=60)
        never_reads.sendall(b"status\n" * 9000)
        report("link0 up", seconds=60)

        daemon.terminate()
        assert daemon.wait(120) == 0 and held() == set()
