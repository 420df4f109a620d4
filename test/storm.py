#!/usr/bin/env python3
# Makes every link of a large mesh flap at once, beside callers that misbehave. The daemon has to
# leave in use just a tree that reaches every place.
import json
import os
import socket
import subprocess
import sys
import time

side = int(sys.argv[1]) if len(sys.argv) > 1 else 16
places = [(x, y) for x in range(side) for y in range(side)]
pairs = [((x, y), to) for x, y in places for to in [(x + 1, y), (x, y + 1)] if max(to) < side]
links = {f"link{number}": pair for number, pair in enumerate(pairs)}

with open("layout", "w") as layout:
    for name, (a, b) in links.items():
        layout.write(f"{name} {a[0]},{a[1]} {b[0]},{b[1]}\n")
with open("route", "w") as route:
    route.write('#!/bin/sh\nif [ "$1" = withhold ]; then : > "held/$2"; else rm -f "held/$2"; fi\n')
os.chmod("route", 0o755)
os.mkdir("held")


def connect():
    connection = socket.socket(socket.AF_UNIX)
    connection.connect("calm.sock")
    connection.settimeout(60)
    return connection


def ask(requests):
    with connect() as connection:
        connection.sendall("".join(f"{request}\n" for request in requests).encode())
        connection.shutdown(socket.SHUT_WR)
        return connection.makefile().read().splitlines()


def wait_until(is_ready):
    deadline = time.monotonic() + 120
    while not is_ready():
        assert time.monotonic() < deadline and daemon.poll() is None
        time.sleep(0.5)


def is_settled():
    rows = json.loads(ask(["status"])[0].removeprefix("ok "))
    return all(row["use"] in ("withheld", "needed") for row in rows)


def reached_by(usable):
    reached = {places[0]}
    while more := {end for a, b in usable if (a in reached) != (b in reached) for end in (a, b)}:
        reached |= more
    return reached


options = "serve --socket calm.sock --layout layout --state state --run ./route".split()
daemon = subprocess.Popen([os.environ["PROGRAM"], *options], stderr=subprocess.PIPE)
try:
    # It outlives whatever was reading its log.
    assert b"watching" in daemon.stderr.readline()
    daemon.stderr.close()

    mumbler = connect()
    mumbler.sendall(b"x" * 1_000_000)
    for state in ["up"] + ["down", "up"] * 3:
        assert ask(f"{name} {state}" for name in links) == ["ok"] * len(links)

    wait_until(is_settled)
    held = set(os.listdir("held"))
    in_use = [pair for name, pair in links.items() if name not in held]
    assert len(in_use) == len(places) - 1 and reached_by(in_use) == set(places)

    # All those commands have left it no processes to watch, or their pipes.
    assert len(os.listdir(f"/proc/{daemon.pid}/fd")) < 30

    never_reads = connect()
    never_reads.sendall(b"status\n" * 9000)
    assert ask(["link0 up"]) == ["ok"]

    daemon.terminate()
    assert daemon.wait(120) == 0 and os.listdir("held") == []
finally:
    daemon.kill()
