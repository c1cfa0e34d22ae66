#!/usr/bin/env python3
"""Whatever becomes of the folders that a watch was given, it sees the jobs through."""
import os
import shutil
from harness import Job, await_looks, expect, expect_in, is_stopped, log_of, start_afresh, watch


def leave_it_gone(_path):
    pass


def put_a_file(path):
    open(path, "w").close()


def put_a_link_to_a_full_file_system(path):
    os.symlink("/proc", path)


def put_a_link_to_itself(path):
    os.symlink(os.path.abspath(path), path)


def test_a_folder_is_replaced(folder, replace):
    start_afresh()
    os.makedirs("night/scratch/tower")
    tower, bridge = Job("tower", "8M"), Job("bridge", "9M")
    options = [*tower.option, *bridge.option, "--folder", "tower", "night/scratch/tower"]
    watcher = watch(*options, "--allowance", "10M", scratch="night/scratch")
    bridge.await_pause()
    await_looks(watcher)

    shutil.rmtree(folder)
    replace(folder)
    await_looks(watcher)
    expect(is_stopped(bridge.pid) and not is_stopped(tower.pid), (folder, replace))
    bridge.go_on()
    tower.go_on()
    expect_in(log_of(watcher, 0), "bridge: resume.", "Every job has finished.")


replacements = [leave_it_gone, os.mkdir, put_a_file, put_a_link_to_a_full_file_system, put_a_link_to_itself]
for folder in "night/scratch/tower", "night/scratch", "night":
    for replace in replacements:
        test_a_folder_is_replaced(folder, replace)
