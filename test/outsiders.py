#!/usr/bin/env python3
"""Checks that a job's deleted file counts for as long as a process outside the jobs keeps it."""
import os
import random
import tempfile
from harness import Job, await_looks, between_looks, expect, expect_in, is_stopped, log_of
from harness import start_afresh, watch


def test_nobody_resumes_into_the_space_of_a_file_that_is_being_tailed():
    start_afresh()
    tower = Job("tower", "9M", """
file = write("scratch/wave", 8)
checkpoint()
os.unlink("scratch/wave")
""")
    bridge = Job("bridge", "9M")
    with open("scratch/wave"):
        watcher = watch(*tower.option, *bridge.option, "--allowance", "10M")
        bridge.await_pause()
        tower.go_on()
        tower.process.wait(30)
        await_looks(watcher)
        expect(is_stopped(bridge.pid), "bridge resumed while 8 of the 10 MiB were still taken")

    bridge.go_on()
    expect_in(log_of(watcher, 0), "It left 8.0 MiB behind.", "bridge: resume.")


def test_a_strangers_deleted_file_that_reuses_an_inode_is_not_the_jobs():
    start_afresh()
    job = Job("job", "9M", 'write("scratch/job/a", 1).close(); checkpoint()', has_folder=True)
    watcher = watch(*job.option)
    await_looks(watcher)
    with between_looks(watcher):
        os.unlink("scratch/job/a")
        theirs = tempfile.TemporaryFile(dir="scratch/job", buffering=0)
        theirs.write(os.urandom(1 << 20))
    job.go_on()
    expect_in(log_of(watcher, 0), "It left 0 B behind.")


def test_drawn_holds(seed, has_folder):
    """What a job leaves behind is all that it wrote and that the disk hasn't got back."""
    start_afresh()
    draw, top = random.Random(seed), "scratch/job"
    os.mkdir(top)
    job = Job("job", "99M", f"""
files = [write(f"{top}/{{number}}", 1) for number in range(5)]
run_lines()
""", has_folder)
    watcher = watch(*job.option)
    names, ours, strangers = {number: f"{top}/{number}" for number in range(5)}, {}, []

    for step in range(12):
        await_looks(watcher)
        with between_looks(watcher):
            number = draw.randrange(5)
            if draw.random() < 0.3 and number in ours:
                ours.pop(number).close()
            if draw.random() < 0.6 and number in names and number not in ours:
                ours[number] = open(names[number])
            if draw.random() < 0.5:
                job.run(f"files[{number}].close()")
            if draw.random() < 0.5 and number in names:
                job.run(f"os.unlink({names.pop(number)!r})")
            elif draw.random() < 0.3 and number in names:
                job.run(f"os.rename({names[number]!r}, '{top}/renamed{step}')")
                names[number] = f"{top}/renamed{step}"

            # This deleted file is nobody's, even if it gets an inode that was just the job's.
            strangers.append(tempfile.TemporaryFile(dir="scratch", buffering=0))
            strangers[-1].write(os.urandom(1 << 18))

    await_looks(watcher)
    job.finish()
    left = len(names.keys() | ours.keys())
    expect_in(log_of(watcher, 0), f"It left {left}.0 MiB behind." if left else "It left 0 B behind.")
    for file in [*ours.values(), *strangers]:
        file.close()


test_nobody_resumes_into_the_space_of_a_file_that_is_being_tailed()
test_a_strangers_deleted_file_that_reuses_an_inode_is_not_the_jobs()
for seed in range(6):
    test_drawn_holds(seed, has_folder=seed < 3)
