#!/usr/bin/env python3
# A start that fails restores the withheld link, unless another daemon may be looking after it.
import os
import shutil
import subprocess
from itertools import product

from farm import (
    commands, read, scene, scenes, started, uses, wait_until, withhold_a, write, write_route,
)
from outputs import close, pipe, stall


def crash_with_a_withheld():
    with started():
        withhold_a()


def spoil_layout():
    write("layout", "a hall farm\nb hall farm\nc hall\n")


def block_socket():
    os.remove("calm.sock")
    os.mkdir("calm.sock")


@scenes(product([spoil_layout, block_socket], [close, stall]))
def it_restores_whatever_has_become_of_its_output(put_in_the_way, spoil):
    crash_with_a_withheld()
    put_in_the_way()
    write_route("echo acting")
    reader, output = pipe()
    spoil(reader, output)
    with started(stdout=output, stderr=output) as daemon:
        wait_until(lambda: commands() == ["restore a"], seconds=4)
        if spoil is stall:
            close(reader, output)
        assert daemon.wait(30) == 1 and commands() == ["restore a"]


@scene
def a_second_daemon_with_a_bad_layout_leaves_the_first_alone():
    with started():
        withhold_a()
        spoil_layout()
        with started() as second:
            assert second.wait(30) == 1
        assert commands() == [] and uses() == ["withheld", "in_use"]


@scene
def a_start_on_a_copy_of_the_state_only_restores_once_the_daemon_is_dead():
    with started():
        withhold_a()
        shutil.copytree("state", "new")
        for _ in range(2):
            with started(state="new") as second:
                assert second.wait(30) == 1
            assert commands() == [] and uses() == ["withheld", "in_use"]
            spoil_layout()

    assert os.path.exists("calm.sock")
    with started(state="new") as third:
        assert third.wait(30) == 1 and commands() == ["restore a"]


@scene
def it_restores_if_its_socket_has_no_folder_but_not_if_the_state_is_unreadable():
    crash_with_a_withheld()
    saved = read("state/state.json")
    with started(socket="gone/s") as daemon:
        assert daemon.wait(30) == 1 and commands() == ["restore a"]
        assert read("state/state.json") == saved

    os.remove("state/state.json")
    os.mkdir("state/state.json")
    with started(stderr=subprocess.PIPE, text=True) as daemon:
        assert "state.json" in daemon.communicate(timeout=10)[1]
        assert daemon.returncode == 1 and commands() == ["restore a"]


@scenes(["./nothing", "nothing", "./plain", "./folder", "state/route", "./shortcut"])
def a_command_that_could_never_be_run_is_refused_at_once_by_name(run):
    os.mkdir("state")
    os.mkdir("folder")
    write("plain", read("route"))
    write("state/route", read("route"), 0o755)
    os.symlink("state/route", "shortcut")
    with started(run=run, stderr=subprocess.PIPE, text=True) as daemon:
        error = daemon.communicate(timeout=10)[1].splitlines()[-1]
        assert daemon.returncode == 1 and error.startswith("calm: ") and run in error
        assert commands() == []


@scene
def a_command_may_be_a_bare_name_on_the_path():
    with started(run="echo", stdout=subprocess.DEVNULL):
        withhold_a()
