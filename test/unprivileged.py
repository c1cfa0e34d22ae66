#!/usr/bin/env python3
"""Runs the watcher and its jobs with no more rights than an ordinary user has.

Under root, this script gives up every capability and stays the same user. Files' modes and
other processes' protection then bind it as they do anyone.
"""
import ctypes
import os
import subprocess
import sys

PR_SET_DUMPABLE, PR_SET_SECUREBITS, SECBIT_NOROOT = 4, 28, 1


def has_capabilities():
    with open("/proc/self/status") as status:
        return any(line.startswith("CapEff") and int(line.split()[1], 16) for line in status)


if has_capabilities():
    if sys.argv[1:] or ctypes.CDLL(None).prctl(PR_SET_SECUREBITS, SECBIT_NOROOT, 0, 0, 0) != 0:
        with open(os.environ["SKIP_FILE"], "w") as reason:
            reason.write("this machine doesn't let a process give up its capabilities")
        sys.exit()
    os.execv(sys.executable, [sys.executable, __file__, "again"])

from harness import Job, await_looks, expect, expect_in, log_of, plan, start_afresh, watch


def test_the_other_scripts():
    for script in ["measuring.py", "holding.py", "watching.py"]:
        os.mkdir(script)
        path = os.path.join(os.path.dirname(os.path.abspath(__file__)), script)
        subprocess.run([sys.executable, path], cwd=script, check=True)


def test_a_folder_that_cannot_be_read_is_reported():
    start_afresh()
    job = Job("job", "9M", """
os.makedirs("scratch/job/locked")
write("scratch/job/open", 1).close()
write("scratch/job/locked/hidden", 2).close()
os.chmod("scratch/job/locked", 0)
checkpoint()
""")
    report = plan(*job.option, "--folder", "job", "scratch/job")
    os.chmod("scratch/job/locked", 0o700)
    expect_in(report, "It holds 1.0 MiB", "Not counted: ", "job/locked")
    expect(report.count("Not counted: ") == 1, report)


def test_a_part_of_the_scratch_folder_that_cannot_be_read_is_reported():
    start_afresh()
    job = Job("job", "9M", """
os.mkdir("scratch/locked")
write("scratch/locked/hidden", 2).close()
write("scratch/mesh", 1).close()
os.chmod("scratch/locked", 0)
checkpoint()
""")
    report = plan(*job.option, "--allowance", "20M")
    os.chmod("scratch/locked", 0o700)
    expect_in(report, "Room: 19.0 MiB.", f"Not counted: {os.path.realpath('scratch/locked')}: ")


def test_a_closed_file_counts_again_once_it_can_be_reached():
    start_afresh()
    job = Job("job", "9M", """
os.mkdir("scratch/private")
with write("scratch/private/a", 2):
    checkpoint()
os.chmod("scratch/private", 0)
checkpoint()
os.chmod("scratch/private", 0o700)
""")
    watcher = watch(*job.option)
    await_looks(watcher)
    job.go_on()
    job.await_checkpoint()
    await_looks(watcher)
    job.go_on()
    expect_in(log_of(watcher, 0), "Not counted: ", "private/a", "It left 2.0 MiB behind.")


def test_a_file_that_one_search_misses_is_found_by_the_next():
    start_afresh()
    job = Job("job", "9M", """
os.mkdir("scratch/shut")
file = write("scratch/moved", 2)
os.chmod("scratch/shut", 0o300)
checkpoint()
os.rename("scratch/moved", "scratch/shut/moved")
file.close()
checkpoint()
os.chmod("scratch/shut", 0o700)
""")
    watcher = watch(*job.option, interval="2s")
    watcher.await_first_round()
    job.go_on()
    job.await_checkpoint()
    watcher.await_words("lost from sight")
    job.go_on()
    _, next_line, rest = log_of(watcher, 0).partition("lost from sight")[2].split("\n", 2)
    expect_in(next_line, "Not counted: ", "scratch/shut: access is denied")
    expect("It left 2.0 MiB behind." in rest and "Not counted" not in rest, rest)


def test_a_process_that_cannot_be_examined_is_reported_and_paused():
    start_afresh()
    job = Job("job", "9M", f"""
file = write("scratch/secret", 2)
checkpoint()
ctypes.CDLL(None).prctl({PR_SET_DUMPABLE}, 0, 0, 0, 0)
checkpoint()
write("scratch/secret", 8)
time.sleep(120)
""")
    watcher = watch(*job.option)
    await_looks(watcher)
    job.go_on()
    job.await_checkpoint()
    await_looks(watcher)
    job.go_on()
    job.await_pause()
    job.kill()
    expect_in(log_of(watcher, 0), f"Not counted: /proc/{job.pid}/", "OVER ITS MAXIMUM")


def test_a_job_that_cannot_be_examined_is_refused():
    start_afresh()
    job = Job("job", "9M", f"ctypes.CDLL(None).prctl({PR_SET_DUMPABLE}, 0, 0, 0, 0); checkpoint()")
    expect_in(plan(*job.option, code=2), f"/proc/{job.pid}/", "access is denied")


test_the_other_scripts()
test_a_folder_that_cannot_be_read_is_reported()
test_a_part_of_the_scratch_folder_that_cannot_be_read_is_reported()
test_a_process_that_cannot_be_examined_is_reported_and_paused()
test_a_closed_file_counts_again_once_it_can_be_reached()
test_a_file_that_one_search_misses_is_found_by_the_next()
test_a_job_that_cannot_be_examined_is_refused()
