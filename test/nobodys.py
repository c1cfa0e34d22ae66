#!/usr/bin/env python3
"""Checks that the files in the scratch folder count, even those that are charged to no job."""
import os
from harness import Job, await_looks, between_looks, empty_scratch, expect, expect_in
from harness import is_stopped, log_of, wait_until, watch

CLOSED = 'write(f"scratch/{name}.{part}", 1).close()'
MOVED = """
    write(f"scratch/{name}/new", 1).close()
    os.link(f"scratch/{name}/new", f"scratch/{name}.{part}")
    os.unlink(f"scratch/{name}/new")
"""


def test_a_night_of_files_that_no_look_finds_with_their_job(step, has_folders):
    empty_scratch()
    code = f"checkpoint()\nfor part in range(30): {step}"
    a, b = [Job(name, "32M", f"name = {name!r}\n{code}") for name in "ab"]
    options = [*a.option, *b.option, "--allowance", "40M"]
    for name in "ab" if has_folders else "":
        os.mkdir(f"scratch/{name}")
        options += ["--folder", name, f"scratch/{name}"]

    watcher = watch(*options)
    wait_until("b is paused", lambda: is_stopped(b.pid))
    await_looks(watcher)
    with between_looks(watcher):
        a.go_on()
        expect(a.process.wait(30) == 0, "a failed")
    await_looks(watcher)
    expect(is_stopped(b.pid), "b resumed while a's files took 30 of the 40 MiB")

    with between_looks(watcher):
        for part in range(30):
            os.unlink(f"scratch/a.{part}")
    wait_until("b resumes", lambda: not is_stopped(b.pid))
    b.kill()
    first, after_a, after_deleting, *_ = log_of(watcher, 0).split("\n\n")
    expect_in(first, "Room: 40.0 MiB.", "b: pause.")
    expect_in(after_a, "Room: 10.0 MiB.", "NO FINISHING ORDER", "a: finished.", "b: keep paused.")
    expect_in(after_deleting, "Room: 40.0 MiB.", "b: resume.")


test_a_night_of_files_that_no_look_finds_with_their_job(CLOSED, has_folders=False)
test_a_night_of_files_that_no_look_finds_with_their_job(MOVED, has_folders=True)
