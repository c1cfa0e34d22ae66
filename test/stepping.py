#!/usr/bin/env python3
"""Checks that a job is only over its maximum for what it holds at one time."""
import os
from harness import Job, expect, is_stopped, log_of, wait_until, watch

FOLDERS = ["--folder", "tower", "scratch/tower", "--folder", "school", "scratch/school"]
GRACE = ["--grace", "10M"]


def test_a_night_of_steps(grace, interval):
    tower = Job("tower", "38M", """
import random
checkpoint()
for step in range(15):
    with write(f"scratch/tower/step{step}", 0) as file:
        os.posix_fallocate(file.fileno(), 0, 30 << 20)
        time.sleep(random.uniform(0.2, 0.4))
    os.unlink(file.name)
    open(file.name + ".done", "w").close()
""")
    school = Job("school", "40M", "checkpoint()")
    options = [*tower.option, *school.option, *FOLDERS, *grace, "--allowance", "45M"]
    watcher = watch(*options, interval=interval)
    wait_until("school is paused", lambda: is_stopped(school.pid))
    tower.go_on()
    school.go_on()
    log = log_of(watcher, 0)
    for words in "tower: pause", "raise", "OVER ITS MAXIMUM", "NO FINISHING ORDER":
        expect(words not in log, log)
    expect(tower.process.wait() == school.process.wait() == 0, "a job failed")


os.mkdir("scratch/tower")
os.mkdir("scratch/school")
for number in range(20_000):
    open(f"scratch/school/{number}", "w").close()

test_a_night_of_steps([], "50ms")
test_a_night_of_steps(GRACE, "1ms")
