#!/usr/bin/env python3
"""Plans for and watches real jobs that keep results."""
import os
from harness import Job, empty_scratch, expect, expect_in, is_stopped, plan, watch


def start(name, code="checkpoint()"):
    os.makedirs(f"scratch/{name}")
    return Job(name, "0", code)


def stated(job, maximum, keeps=None):
    name = job.option[1]
    options = ["--job", name, str(job.pid), maximum, "--folder", name, f"scratch/{name}"]
    return options + (["--keeps", name, keeps] if keeps else [])


def test_refusals():
    empty_scratch()
    tower, school = start("tower"), start("school")
    options = [*stated(tower, "52M"), *stated(school, "22M", "12M"), "--allowance", "60M"]
    for name, size in ("tower", "53M"), ("clinic", "1M"), ("school", "12M"):
        expect_in(plan(*options, "--keeps", name, size, code=2), "--keeps", name)
        watcher = watch(*options, "--keeps", name, size)
        expect(watcher.wait(30) == 2, watcher)
        expect_in(watcher.stderr.read(), "--keeps", name)
        expect(not is_stopped(tower.pid) and not is_stopped(school.pid), "a job was paused")

    expect_in(plan(*options, "--keeps", "tower", "52M", code=1), "It keeps up to 52.0 MiB.\n")
    expect_in(plan(*options, "--keeps", "tower", "0"), "It keeps up to 0 B.\n")


test_refusals()
