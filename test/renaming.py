#!/usr/bin/env python3
"""Checks that a watch keeps counting a job's files when they're renamed."""
import os
from harness import Job, await_looks, between_looks, expect, expect_in, is_stopped, log_of
from harness import start_afresh, watch


def publisher(name, written, published):
    """Writes five 6 MiB files under a temporary name, and renames each when it's done."""
    return Job(name, "12M", f"""
for part in range(5):
    with write("{written}/{name}.tmp", 6):
        checkpoint()
    os.rename("{written}/{name}.tmp", f"{published}/{name}.{{part}}")
""")


def test_renamed_files_count(written, published, has_folders):
    start_afresh()
    os.makedirs(published, exist_ok=True)
    jobs, options = [], []
    for name in ["tower", "bridge"]:
        os.makedirs(f"{written}/{name}", exist_ok=True)
        jobs.append(publisher(name, f"{written}/{name}", published))
        options += jobs[-1].option + (["--folder", name, f"{written}/{name}"] if has_folders else [])

    watcher = watch(*options, "--allowance", "30M")
    for job in jobs:
        await_looks(watcher)
        job.go_on()
        job.await_checkpoint()

    # Both are now at their maximums, so a third file is too many.
    for job in jobs:
        await_looks(watcher)
        expect(not is_stopped(job.pid), "a job was paused within its maximum")
        job.go_on()
        job.await_pause()

    for job in jobs:
        job.kill()
    expect_in(log_of(watcher, 0), "tower: pause. It is", "bridge: pause. It is", "OVER ITS MAXIMUM")


def left_behind(code, *options):
    """Has the watcher see a job at its checkpoint and then after its end. Returns the log."""
    start_afresh()
    job = Job("job", "20M", code)
    watcher = watch(*job.option, *options)
    await_looks(watcher)
    with between_looks(watcher):
        job.go_on()
        expect(job.process.wait(30) == 0, job.process.stdout.read())
    return log_of(watcher, 0)


def test_a_file_that_grows_and_is_renamed_as_its_job_ends():
    log = left_behind(r"""
file = write(b"scratch/odd\xff.tmp", 1)
checkpoint()
write(b"scratch/odd\xff.tmp", 2)
os.rename(b"scratch/odd\xff.tmp", b"scratch/odd\xfe")
""")
    expect_in(log, "It left 3.0 MiB behind.")


def test_a_folder_that_is_renamed():
    log = left_behind("""
os.makedirs("scratch/run/deep")
write("scratch/run/a", 1).close()
write("scratch/run/deep/b", 2).close()
checkpoint()
os.rename("scratch/run", "finished-run")
""", "--folder", "job", "scratch/run")
    expect_in(log, "It left 3.0 MiB behind.")


def test_files_that_no_look_saw_under_their_first_names():
    log = left_behind("""
os.makedirs("scratch/quick/job")
checkpoint()
for part in range(3):
    write("scratch/quick/job/tmp", 1).close()
    os.rename("scratch/quick/job/tmp", f"scratch/quick/{part}")
os.symlink(os.path.abspath("scratch/quick/input"), "scratch/quick/job/link")
write("scratch/quick/input", 4).close()
os.rename("scratch/quick/job/link", "scratch/quick/link")
""", "--folder", "job", "scratch/quick/job")
    expect_in(log, "It left 3.0 MiB behind.")


def test_files_that_cannot_be_followed_are_reported():
    log = left_behind("""
os.makedirs("scratch/hasty")
os.makedirs("elsewhere")
seen = write("scratch/hasty/seen", 1)
checkpoint()
os.rename("scratch/hasty/seen", "elsewhere/seen")
os.unlink("elsewhere/seen")
write("scratch/hasty/unseen", 1).close()
os.rename("scratch/hasty/unseen", "elsewhere/unseen")
""", "--folder", "job", "scratch/hasty")
    expect_in(log, "Not counted: ", "hasty/unseen and 1 more: lost from sight in a rename")


def test_deleting_and_tidying_lose_nothing():
    log = left_behind("""
os.makedirs("scratch/tidy/old")
write("scratch/tidy/old/a", 1).close()
write("scratch/tidy/b", 1).close()
checkpoint()
os.unlink("scratch/tidy/old/a")
os.rmdir("scratch/tidy/old")
os.rename("scratch/tidy/b", "scratch/tidy/c")
os.unlink("scratch/tidy/c")
os.mkdir("scratch/tidy/new")
write("scratch/tidy/tmp", 2).close()
os.rename("scratch/tidy/tmp", "scratch/tidy/new/d")
""", "--folder", "job", "scratch/tidy")
    expect_in(log, "It left 2.0 MiB behind.")
    expect("Not counted" not in log, log)


def test_a_rename_among_more_changes_than_the_kernel_will_queue():
    with open("/proc/sys/fs/inotify/max_queued_events") as limit:
        writes = min(int(limit.read()), 100_000)
    log = left_behind(f"""
os.mkdir("scratch/busy")
files = [write("scratch/busy/a", 1), write("scratch/busy/b", 0), write("scratch/busy/c", 0)]
checkpoint()
for _ in range({writes}):
    files[1].truncate(0)
    files[2].truncate(0)
os.rename("scratch/busy/a", "scratch/busy/done")
""")
    expect_in(log, "It left 1.0 MiB behind.")


def test_a_file_that_is_replaced_stops_counting():
    log = left_behind("""
files = [write("scratch/state", 4), write("scratch/state.tmp", 1)]
checkpoint()
os.rename("scratch/state.tmp", "scratch/state")
""")
    expect_in(log, "It left 1.0 MiB behind.")


def test_an_input_that_was_only_linked_is_not_left_behind():
    log = left_behind("""
os.mkdir("scratch/linked")
write("scratch/mesh", 2).close()
os.link("scratch/mesh", "scratch/linked/mesh")
checkpoint()
os.unlink("scratch/linked/mesh")
os.rename("scratch/linked", "scratch/unlinked")
""", "--folder", "job", "scratch/linked")
    expect_in(log, "It left 0 B behind.")


def test_a_stranger_that_reuses_an_inode_is_not_the_jobs():
    start_afresh()
    job = Job("job", "20M", """
os.mkdir("scratch/reused")
write("scratch/reused/mine", 1).close()
checkpoint()
""")
    watcher = watch(*job.option, "--folder", "job", "scratch/reused")
    await_looks(watcher)
    with between_looks(watcher):
        os.unlink("scratch/reused/mine")
        with open("scratch/reused/theirs", "wb") as file:
            file.write(os.urandom(1 << 20))
        os.rename("scratch/reused", "scratch/not-the-jobs")
    job.go_on()
    expect_in(log_of(watcher, 0), "It left 0 B behind.")


def test_drawn_renames(seed):
    """Files and folders that the watcher has seen are moved about, several times between looks."""
    start_afresh()
    top = f"drawn{seed}"
    job = Job("job", "50M", f"""
import glob, random
draw = random.Random({seed})
for folder in ["job/a/b", "job/c", "near", "far/off/and/away"]:
    os.makedirs("{top}/" + folder)
for number in range(12):
    write("{top}/job/" + draw.choice(["", "a/", "a/b/", "c/"]) + str(number), 1).close()
checkpoint()
for number in range(12, 60):
    source = draw.choice(sorted(glob.glob("{top}/*/**/*", recursive=True)))
    folder = draw.choice(sorted(glob.glob("{top}/**/", recursive=True)))
    if os.path.isfile(source) and draw.random() < 0.1:
        os.unlink(source)
    elif not folder.startswith(source + "/"):
        os.rename(source, folder + str(number))
    if draw.random() < 0.25:
        checkpoint()
os.close(1)
""")
    watcher = watch(*job.option, "--folder", "job", f"{top}/job")
    await_looks(watcher)
    while job.process.poll() is None:
        with between_looks(watcher):
            job.go_on()
            if job.process.stdout.readline() == b"":
                expect(job.process.wait(30) == 0, "the job failed")
        if job.process.poll() is None:
            await_looks(watcher)
    files = sum(len(names) for _, _, names in os.walk(top))
    expect_in(log_of(watcher, 0), f"It left {files}.0 MiB behind.")


test_renamed_files_count("scratch/one", "scratch/one/tower", has_folders=False)
test_renamed_files_count("scratch/two", "scratch/done", has_folders=True)
test_renamed_files_count("scratch/three", "results/of/tonight", has_folders=True)
test_a_file_that_grows_and_is_renamed_as_its_job_ends()
test_a_folder_that_is_renamed()
test_files_that_no_look_saw_under_their_first_names()
test_files_that_cannot_be_followed_are_reported()
test_deleting_and_tidying_lose_nothing()
test_a_rename_among_more_changes_than_the_kernel_will_queue()
test_a_file_that_is_replaced_stops_counting()
test_an_input_that_was_only_linked_is_not_left_behind()
test_a_stranger_that_reuses_an_inode_is_not_the_jobs()
for seed in range(4):
    test_drawn_renames(seed)
