#!/usr/bin/env python3
"""Checks that a job's deleted file counts for as long as a process outside the jobs keeps it."""
from harness import Job, await_looks, expect, expect_in, is_stopped, log_of, wait_until, watch


def test_nobody_resumes_into_the_space_of_a_file_that_is_being_tailed():
    tower = Job("tower", "9M", """
file = write("scratch/wave", 8)
checkpoint()
os.unlink("scratch/wave")
""")
    bridge = Job("bridge", "9M", "checkpoint()")
    with open("scratch/wave"):
        watcher = watch(*tower.option, *bridge.option, "--allowance", "10M")
        wait_until("bridge is paused", lambda: is_stopped(bridge.pid))
        tower.go_on()
        tower.process.wait(30)
        await_looks(watcher)
        expect(is_stopped(bridge.pid), "bridge resumed while 8 of the 10 MiB were still taken")

    bridge.go_on()
    expect_in(log_of(watcher, 0), "It left 8.0 MiB behind.", "bridge: resume.")


test_nobody_resumes_into_the_space_of_a_file_that_is_being_tailed()
