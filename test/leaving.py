#!/usr/bin/env python3
"""Checks that a file which leaves a job's folder stays that job's, or else is reported."""
import os
import shutil
from harness import Job, await_looks, between_looks, empty_scratch, expect, expect_in
from harness import is_stopped, log_of, wait_until, watch

# Tower works in its own folder, and runs each line that it's sent.
TOWER = """
results = os.path.abspath("results")
os.chdir("scratch/tower")
home = os.getcwd()
def exchange(one, other):
    assert ctypes.CDLL(None).renameat2(-100, one.encode(), -100, other.encode(), 2) == 0
def note(path):
    with open(path, "w") as file:
        file.write("step 1")
print(flush=True)
for line in sys.stdin:
    exec(line)
    print(flush=True)
"""
WAVE = "write('wave', 30).close()"
PUBLISH = "os.rename('wave', results + '/wave')"


def night(setup, *steps):
    """Tower takes each step between two looks, and ends with the last. Returns the log."""
    empty_scratch()
    shutil.rmtree("results", ignore_errors=True)
    for folder in "results", "scratch/tower", "scratch/school":
        os.mkdir(folder)
    tower, school = Job("tower", "40M", TOWER), Job("school", "40M", "checkpoint()")

    def take(step):
        tower.process.stdin.write(f"{step}\n".encode())
        tower.await_checkpoint()

    take(setup)
    folders = ["--folder", "tower", "scratch/tower", "--folder", "school", "scratch/school"]
    watcher = watch(*tower.option, *school.option, *folders, "--allowance", "60M")
    wait_until("school is paused", lambda: is_stopped(school.pid))
    for left, step in zip(reversed(range(len(steps))), steps):
        await_looks(watcher)
        with between_looks(watcher):
            take(step)
            if left == 0:
                tower.process.stdin.close()
                tower.process.wait(30)
    await_looks(watcher)
    school.kill()
    return log_of(watcher, 0)


def expect_counted(log):
    expect_in(log, "tower: finished. It left 30.0 MiB behind.")
    expect("school: resume" not in log and "Not counted" not in log, log)


def test_a_subfolder_with_a_file_that_no_look_saw():
    expect_counted(night(
        "os.mkdir('out'); note('out/log')",
        "write('out/wave', 30).close(); os.rename('out', results + '/out')",
    ))


def test_a_folder_that_was_made_again():
    expect_counted(night(
        "log = write('log', 0)",
        f"os.unlink('log'); os.rmdir(home); os.mkdir(home); os.chdir(home); {WAVE}", "pass", PUBLISH,
    ))


def test_an_exchange(names):
    setup = f"log = write(results + '/log', 0); write(results + '/wave', 0).close(); {WAVE}"
    expect_counted(night(setup, f"exchange({names}); os.unlink('wave')"))


def test_a_new_subfolder_is_no_excuse(step):
    expect_in(night("pass", step), "Not counted: ", "tower/wave: lost from sight")


test_a_subfolder_with_a_file_that_no_look_saw()
test_a_folder_that_was_made_again()
test_an_exchange("'wave', results + '/wave'")
test_an_exchange("results + '/wave', 'wave'")
test_a_new_subfolder_is_no_excuse(f"{WAVE}; {PUBLISH}; os.mkdir('next')")
