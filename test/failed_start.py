#!/usr/bin/env python3
# A start that fails restores the withheld link, whatever has become of its output.
import os
import shutil
import sys

sys.dont_write_bytecode = True
from farm import *


def spoil_layout():
    write("layout", "a hall farm\nb hall farm\nc hall\n")


def block_socket():
    os.remove("calm.sock")
    os.mkdir("calm.sock")


for put_in_the_way in [spoil_layout, block_socket]:
    for is_closed in [True, False]:
        new_farm()
        with started(stderr=subprocess.DEVNULL):
            withhold_a()

        put_in_the_way()
        write_route("echo acting")
        reader, output = os.pipe()
        os.close(reader) if is_closed else fill(output)
        with started(stdout=output, stderr=output) as daemon:
            wait_until(lambda: commands() == ["restore a"], seconds=4)
            if not is_closed:
                os.close(reader)
            assert daemon.wait(30) == 1 and commands() == ["restore a"]

# A second daemon leaves the first alone, even with a bad layout.
new_farm()
with started(stderr=subprocess.DEVNULL):
    withhold_a()
    spoil_layout()
    with started(stderr=subprocess.DEVNULL) as second:
        assert second.wait(30) == 1
    assert commands() == [] and uses() == ["withheld", "in_use"]

# So does one on a copy of the state, but a socket that a dead daemon has left doesn't count.
new_farm()
with started(stderr=subprocess.DEVNULL):
    withhold_a()
    shutil.copytree("state", "new")
    for _ in range(2):
        with started(state="new", stderr=subprocess.DEVNULL) as second:
            assert second.wait(30) == 1
        assert commands() == [] and uses() == ["withheld", "in_use"]
        spoil_layout()

assert os.path.exists("calm.sock")
with started(state="new", stderr=subprocess.DEVNULL) as third:
    assert third.wait(30) == 1 and commands() == ["restore a"]

# A start whose socket has no folder restores the link, but one that can't read state.json doesn't.
new_farm()
with started(stderr=subprocess.DEVNULL):
    withhold_a()

saved = read("state/state.json")
with started(socket="gone/s", stderr=subprocess.DEVNULL) as daemon:
    assert daemon.wait(30) == 1 and commands() == ["restore a"]
    assert read("state/state.json") == saved

os.remove("state/state.json")
os.mkdir("state/state.json")
with started(stderr=subprocess.PIPE, text=True) as daemon:
    assert "state.json" in daemon.communicate(timeout=10)[1]
    assert daemon.returncode == 1 and commands() == ["restore a"]

# A command that could never be run is refused at once, by name.
for run in ["./nothing", "nothing", "./plain", "./folder", "state/route", "./shortcut"]:
    new_farm()
    os.mkdir("state")
    os.mkdir("folder")
    write("plain", read("route"))
    write("state/route", read("route"), 0o755)
    os.symlink("state/route", "shortcut")
    with started(run=run, stderr=subprocess.PIPE, text=True) as daemon:
        error = daemon.communicate(timeout=10)[1].splitlines()[-1]
        assert daemon.returncode == 1 and error.startswith("calm: ") and run in error
        assert commands() == []

new_farm()
with started(run="echo", stdout=subprocess.DEVNULL, stderr=subprocess.DEVNULL):
    withhold_a()
