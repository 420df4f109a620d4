#!/usr/bin/env python3
# What restores print neither holds them up nor spoils a clean stop, however slow the output is.
import os
import socket
import sys
import threading
import time

sys.dont_write_bytecode = True
from farm import *

links = [f"link{number}" for number in range(11)]


def read_slowly(reader):
    """Reads 960 bytes a second, as a serial console does."""
    with contextlib.suppress(OSError):
        while os.read(reader, 96):
            time.sleep(0.1)


def stop_with_ten_withheld(output):
    new_farm()
    write("layout", "".join(f"{link} hall farm\n" for link in links))
    with open("log", "w") as log, started(stdout=output, stderr=log) as daemon:
        wait_until(lambda: uses() == ["in_use"] * 11)
        report(*(f"{link} up" for link in links))
        report(*(f"{link} {state}" for link in links[:10] for state in ["down", "up"] * 3))
        wait_until(lambda: uses() == ["withheld"] * 10 + ["in_use"])

        write("commands", "")
        write_route("seq 1 900")
        daemon.terminate()
        wait_until(lambda: commands() == [f"restore {link}" for link in links[:10]], 1)
        assert daemon.wait(4) == 0


def narrow_connection():
    with socket.create_server(("127.0.0.1", 0)) as listener:
        listener.setsockopt(socket.SOL_SOCKET, socket.SO_RCVBUF, 1)
        output = socket.create_connection(listener.getsockname())
        output.setsockopt(socket.SOL_SOCKET, socket.SO_SNDBUF, 1)
        return listener.accept()[0].detach(), output.detach()


def full_pipe():
    reader, output = os.pipe()
    fill(output)
    return reader, output


for make in [os.openpty, narrow_connection, full_pipe]:
    for pace in ["slow", "unread", "closed"]:
        print(make.__name__, pace, flush=True)
        reader, output = make()
        if pace == "slow":
            threading.Thread(target=read_slowly, args=[reader], daemon=True).start()
        elif pace == "closed":
            os.close(reader)
        stop_with_ten_withheld(output)

with open(f"{top}/printed", "w") as output:
    stop_with_ten_withheld(output)
assert read(f"{top}/printed") == "".join(f"{number}\n" for number in range(1, 901)) * 10
