# Helps a script to run the built daemon on a farm with two links.
import contextlib
import json
import os
import socket
import subprocess
import tempfile
import time

program = os.environ["PROGRAM"]
top = os.getcwd()


def write(path, text, mode=0o644):
    with open(path, "w") as file:
        file.write(text)
    os.chmod(path, mode)


def read(path):
    with open(path, errors="replace") as file:
        return file.read()


def write_route(first=""):
    """Makes a command that runs `first`, and then acts unless that has failed."""
    write("route.new", f'#!/bin/sh\nset -e\n{first}\necho "$1 $2" >> commands\n', 0o755)
    os.rename("route.new", "route")


def new_farm():
    os.chdir(tempfile.mkdtemp(dir=top))
    write("layout", "a hall farm\nb hall farm\n")
    write("commands", "")
    write_route()


def commands():
    return read("commands").splitlines()


def fill(output):
    os.set_blocking(output, False)
    with contextlib.suppress(BlockingIOError):
        while True:
            os.write(output, b"x")
    os.set_blocking(output, True)


def wait_until(is_ready, seconds=30):
    deadline = time.monotonic() + seconds
    while not is_ready():
        assert time.monotonic() < deadline
        time.sleep(0.02)


def connect():
    connection = socket.socket(socket.AF_UNIX)
    connection.connect("calm.sock")
    connection.settimeout(30)
    return connection


def ask(*requests):
    with connect() as connection:
        connection.sendall("".join(f"{request}\n" for request in requests).encode())
        connection.shutdown(socket.SHUT_WR)
        return connection.makefile().read().splitlines()


def report(*reports):
    assert ask(*reports) == ["ok"] * len(reports)


def rows():
    return json.loads(ask("status")[0].removeprefix("ok "))


def uses():
    """What the status says of each link, or None if there's no daemon yet."""
    with contextlib.suppress(FileNotFoundError, ConnectionRefusedError):
        return [row["use"] for row in rows()]


@contextlib.contextmanager
def started(*options, socket="calm.sock", state="state", run="./route", under=(), **streams):
    """Starts the daemon, and kills it afterward."""
    usual = f"serve --socket {socket} --layout layout --state {state} --run".split()
    daemon = subprocess.Popen([*under, program, *usual, run, *options], **streams)
    try:
        yield daemon
    finally:
        daemon.kill()
        daemon.wait()


def withhold_a():
    wait_until(lambda: uses() == ["in_use", "in_use"])
    report("a up", "b up", *["a down", "a up"] * 3)
    wait_until(lambda: uses() == ["withheld", "in_use"])
    write("commands", "")
