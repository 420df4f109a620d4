#!/usr/bin/env python3
# Whatever reads the daemon's log stops reading. A link that somebody needs still has to come back.
import os
import socket
import subprocess
import time

with open("layout", "w") as layout:
    layout.write("a hall farm\nb hall farm\nspur farm barn\n")
with open("route", "w") as route:
    route.write('#!/bin/sh\nif [ "$1" = withhold ]; then : > "held/$2"; else rm -f "held/$2"; fi\n')
os.chmod("route", 0o755)
os.mkdir("held")


def report(*reports):
    with socket.socket(socket.AF_UNIX) as connection:
        connection.settimeout(30)
        connection.connect("calm.sock")
        connection.sendall("".join(f"{line}\n" for line in reports).encode())
        connection.shutdown(socket.SHUT_WR)
        assert connection.makefile().read() == "ok\n" * len(reports)


def wait_until_held(links):
    deadline = time.monotonic() + 30
    while os.listdir("held") != links:
        assert time.monotonic() < deadline
        time.sleep(0.1)


options = "serve --socket calm.sock --layout layout --state state --run ./route".split()
daemon = subprocess.Popen([os.environ["PROGRAM"], *options], stderr=subprocess.PIPE)
try:
    assert b"watching" in daemon.stderr.readline()
    report("a up", "b up", *["a down", "a up"] * 3)
    wait_until_held(["a"])

    # This logs about 3 MB, which is more than the pipe and any buffer hold.
    for _ in range(10):
        report(*["spur down", "spur up"] * 5000)

    report("b down")
    wait_until_held([])
    report("b up")
    wait_until_held(["a"])

    daemon.terminate()
    assert daemon.wait(30) == 0 and os.listdir("held") == []
finally:
    daemon.kill()
