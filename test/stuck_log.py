#!/usr/bin/env python3
# Whatever reads the daemon's log stops reading.
import subprocess

from farm import flaps, held, read, report, scene, started, wait_until, write


@scene
def a_link_that_somebody_needs_still_comes_back():
    write("layout", read("layout") + "spur farm barn\n")
    with started(stderr=subprocess.PIPE) as daemon:
        assert b"watching" in daemon.stderr.readline()
        report("a up", "b up", *flaps("a"))
        wait_until(lambda: held() == {"a"})

        # This logs about 3 MB, which is more than the pipe and any buffer hold.
        for _ in range(10):
            report(*["spur down", "spur up"] * 5000)

        report("b down")
        wait_until(lambda: held() == set())
        report("b up")
        wait_until(lambda: held() == {"a"})

        daemon.terminate()
        assert daemon.wait(30) == 0 and held() == set()
