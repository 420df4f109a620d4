#!/usr/bin/env python3
# What restores print neither holds them up nor spoils a clean stop, however slow the output is.
from itertools import product

from farm import (
    commands, flaps, read, report, scene, scenes, started, uses, wait_until, write, write_route,
)
from outputs import close, full_pipe, leave, narrow_connection, read_slowly, terminal

links = [f"link{number}" for number in range(11)]


def stop_with_ten_withheld(output):
    write("layout", "".join(f"{link} hall farm\n" for link in links))
    with open("log", "w") as log, started(stdout=output, stderr=log) as daemon:
        wait_until(lambda: uses() == ["in_use"] * 11)
        report(*(f"{link} up" for link in links))
        report(*(line for link in links[:10] for line in flaps(link)))
        wait_until(lambda: uses() == ["withheld"] * 10 + ["in_use"])

        write("commands", "")
        write_route("seq 1 900")
        daemon.terminate()
        wait_until(lambda: commands() == [f"restore {link}" for link in links[:10]], 1)
        assert daemon.wait(4) == 0


@scenes(product([terminal, narrow_connection, full_pipe], [read_slowly, leave, close]))
def a_stop_is_quick_and_clean(open_output, spoil):
    reader, output = open_output()
    spoil(reader, output)
    stop_with_ten_withheld(output)


@scene
def a_file_gets_all_that_is_printed():
    with open("printed", "w") as output:
        stop_with_ten_withheld(output)
    assert read("printed") == "".join(f"{number}\n" for number in range(1, 901)) * 10
