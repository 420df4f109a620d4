#!/usr/bin/env python3
# Monitors' reports, by the real clock and in large numbers.
import json
import subprocess
import sys
import time

from farm import ask, commands, flaps, program, report, scene, started, uses, wait_until, write

link_count = int(sys.argv[1]) if len(sys.argv) > 1 else 300


def calm(command, *arguments):
    return subprocess.check_output([program, command, "--socket", "calm.sock", *arguments], text=True)


def last_words():
    return json.loads(calm("monitors", "--json"))


@scene
def an_up_expires():
    with started("--stale-after", "3s", stderr=None):
        wait_until(lambda: uses() == ["in_use", "in_use"])
        report("a up", *flaps("a"))
        write("commands", "")
        reported_at = time.monotonic()
        calm("report", "--from", "farm", "b", "up")
        wait_until(lambda: commands() == ["withhold a", "restore a"])
        assert time.monotonic() - reported_at >= 3
        assert [word["expired"] for word in last_words()] == [True, True]


@scene
def a_large_mesh_keeps_all_its_downs_across_a_kill():
    # With the longest names, the list is more than the megabyte that may wait for a caller.
    links = [f"link{number}".ljust(255, "x") for number in range(link_count)]
    monitors = [f"monitor{number}".ljust(255, "x") for number in range(8)]
    write("layout", "".join(f"{link} hall farm\n" for link in links))
    with started():
        wait_until(lambda: uses() == ["in_use"] * link_count, 120)
        for monitor in monitors:
            report(*(f"from {monitor} {link} down" for link in links))
        assert ask(f"{links[0]} up")[0].startswith("error ")

    with started():
        wait_until(uses)
        assert last_words() == [
            {"link": link, "monitor": monitor, "state": "down", "expired": False, "age_seconds": None}
            for link in links
            for monitor in monitors
        ]
        assert len(calm("monitors").splitlines()) == 1 + link_count * len(monitors)
