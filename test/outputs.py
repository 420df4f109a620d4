# Bad places for the daemon to print to. Each of the first group opens one, and returns its reader
# and its writer. Each of the second takes those two, and decides what becomes of the output.
import contextlib
import os
import socket
import termios
import threading
import time


def pipe():
    return os.pipe()


def full_pipe():
    reader, output = os.pipe()
    stall(reader, output)
    return reader, output


def terminal():
    return os.openpty()


def socket_pair():
    return [end.detach() for end in socket.socketpair()]


def narrow_connection():
    with socket.create_server(("127.0.0.1", 0)) as listener:
        listener.setsockopt(socket.SOL_SOCKET, socket.SO_RCVBUF, 1)
        output = socket.create_connection(listener.getsockname())
        output.setsockopt(socket.SOL_SOCKET, socket.SO_SNDBUF, 1)
        return listener.accept()[0].detach(), output.detach()


def full_disk():
    return None, os.open("/dev/full", os.O_WRONLY)


def leave(_reader, _output):
    pass


def close(reader, _output):
    os.close(reader)


def stall(_reader, output):
    os.set_blocking(output, False)
    with contextlib.suppress(BlockingIOError):
        while True:
            os.write(output, b"x")
    os.set_blocking(output, True)


def pause(_reader, output):
    termios.tcflow(output, termios.TCOOFF)


def read_slowly(reader, _output):
    """Reads 960 bytes a second, as a serial console does."""

    def keep_reading():
        with contextlib.suppress(OSError):
            while os.read(reader, 96):
                time.sleep(0.1)

    threading.Thread(target=keep_reading, daemon=True).start()
