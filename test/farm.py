# Helps a script to run the built daemon on a farm with two links.
import contextlib
import json
import os
import resource
import socket
import subprocess
import tempfile
import time

program = os.environ["PROGRAM"]
top = os.getcwd()


def scenes(cases):
    """Runs the function that it decorates on a new farm for each case, and names one that fails."""

    def run(function):
        for case in cases:
            arguments = case if isinstance(case, tuple) else (case,)
            new_farm()
            try:
                function(*arguments)
            except BaseException:
                shown = ", ".join(getattr(each, "__name__", repr(each)) for each in arguments)
                print(f"this scene failed: {function.__name__}({shown})", flush=True)
                raise

    return run


scene = scenes([()])


def new_farm():
    os.chdir(tempfile.mkdtemp(dir=top))
    write("layout", "a hall farm\nb hall farm\n")
    write("commands", "")
    write_route()


def write(path, text, mode=0o644):
    with open(path, "w") as file:
        file.write(text)
    os.chmod(path, mode)


def read(path):
    with open(path, errors="replace") as file:
        return file.read()


def write_route(first=""):
    """Makes a command that runs `first`, and then acts unless that has failed."""
    write("route.new", f'#!/bin/sh\nset -e\n{first}\necho "$1 $2" >> commands\n', 0o755)
    os.rename("route.new", "route")


def commands():
    return read("commands").splitlines()


def held():
    """The links whose latest command was a withhold."""
    latest = {link: action for action, link in map(str.split, commands())}
    return {link for link, action in latest.items() if action == "withhold"}


def allow_many_files():
    _, most_files = resource.getrlimit(resource.RLIMIT_NOFILE)
    resource.setrlimit(resource.RLIMIT_NOFILE, (most_files, most_files))


def wait_until(is_ready, seconds=30, pause=0.02):
    deadline = time.monotonic() + seconds
    while not is_ready():
        assert time.monotonic() < deadline, f"it still wasn't so after {seconds} s"
        time.sleep(pause)


def connect(seconds=30):
    connection = socket.socket(socket.AF_UNIX)
    connection.connect("calm.sock")
    connection.settimeout(seconds)
    return connection


def ask(*requests, seconds=30):
    with connect(seconds) as connection:
        connection.sendall("".join(f"{request}\n" for request in requests).encode())
        connection.shutdown(socket.SHUT_WR)
        return connection.makefile().read().splitlines()


def report(*reports, seconds=30):
    assert ask(*reports, seconds=seconds) == ["ok"] * len(reports)


def flaps(link):
    return [f"{link} down", f"{link} up"] * 3


def rows(listing="status"):
    return json.loads(ask(listing)[0].removeprefix("ok "))


def uses():
    """What the status says of each link, or None if there's no daemon yet."""
    with contextlib.suppress(FileNotFoundError, ConnectionRefusedError):
        return [row["use"] for row in rows()]


@contextlib.contextmanager
def started(*options, socket="calm.sock", state="state", run="./route", under=(), **streams):
    """Starts the daemon, and kills it afterward. Its log is dropped, unless `stderr` is given."""
    usual = f"serve --socket {socket} --layout layout --state {state} --run".split()
    streams.setdefault("stderr", subprocess.DEVNULL)
    daemon = subprocess.Popen([*under, program, *usual, run, *options], **streams)
    try:
        yield daemon
    finally:
        daemon.kill()
        daemon.wait()


def withhold_a():
    wait_until(lambda: uses() == ["in_use", "in_use"])
    report("a up", "b up", *flaps("a"))
    wait_until(lambda: uses() == ["withheld", "in_use"])
    write("commands", "")
