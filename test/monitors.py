#!/usr/bin/env python3
# An up expires by the real clock, and a large mesh keeps all its monitors' downs across a kill.
import json
import subprocess
import sys
import time

from farm import ask, commands, new_farm, program, report, started, uses, wait_until, write

link_count = int(sys.argv[1]) if len(sys.argv) > 1 else 300


def calm(command, *arguments):
    return subprocess.check_output([program, command, "--socket", "calm.sock", *arguments], text=True)


def last_words():
    return json.loads(calm("monitors", "--json"))


new_farm()
with started("--stale-after", "3s"):
    wait_until(lambda: uses() == ["in_use", "in_use"])
    report("a up", *["a down", "a up"] * 3)
    write("commands", "")
    reported_at = time.monotonic()
    calm("report", "--from", "farm", "b", "up")
    wait_until(lambda: commands() == ["withhold a", "restore a"])
    assert time.monotonic() - reported_at >= 3
    assert [word["expired"] for word in last_words()] == [True, True]

# With the longest names, the list is more than the megabyte that may wait for a caller.
new_farm()
links = [f"link{number}".ljust(255, "x") for number in range(link_count)]
monitors = [f"monitor{number}".ljust(255, "x") for number in range(8)]
write("layout", "".join(f"{link} hall farm\n" for link in links))
with started(stderr=subprocess.DEVNULL):
    wait_until(lambda: uses() == ["in_use"] * link_count, 120)
    for monitor in monitors:
        report(*(f"from {monitor} {link} down" for link in links))
    assert ask(f"{links[0]} up")[0].startswith("error ")

with started(stderr=subprocess.DEVNULL):
    wait_until(uses)
    assert last_words() == [
        {"link": link, "monitor": monitor, "state": "down", "expired": False, "age_seconds": None}
        for link in links
        for monitor in monitors
    ]
    assert len(calm("monitors").splitlines()) == 1 + link_count * len(monitors)
