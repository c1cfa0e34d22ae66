#!/usr/bin/env python3
"""Watches real jobs on a file system whose real free space shrinks. There's no allowance.

A reserve of nearly all the free space makes it seem small. Nothing else may write much to it
meanwhile, so the default is /dev/shm. To try a quiet disk, give a folder on it as the argument.
"""
import atexit
import os
import shutil
import sys
import tempfile

MIB = 1 << 20
place = (sys.argv[1:] or ["/dev/shm"])[0]
if not os.access(place, os.W_OK) or shutil.disk_usage(place).free < 60 * MIB:
    with open(os.environ["SKIP_FILE"], "w") as reason:
        reason.write(f"{place} hasn't 60 MiB to spare")
    sys.exit()

os.chdir(tempfile.mkdtemp(dir=place))
atexit.register(shutil.rmtree, os.getcwd())

from harness import Job, await_looks, expect, expect_in, is_stopped, log_of, start_afresh
from harness import wait_until, watch


def simulation(name, held, more):
    """After go_on(), it writes the rest, and notes how much the disk has free at its peak."""
    return Job(name, f"{held + more + 1}M", f"""
import shutil
file = write("scratch/{name}", {held})
checkpoint()
write("scratch/{name}", {more})
print(shutil.disk_usage("scratch").free, flush=True)
os.unlink("scratch/{name}")
""")


def outsider_writes(name, megabytes):
    with open(name, "wb") as file:
        os.posix_fallocate(file.fileno(), 0, megabytes * MIB)


def reserve_that_leaves(megabytes):
    return shutil.disk_usage("scratch").free - megabytes * MIB


def test_an_outsider_takes_the_room_and_gives_it_back():
    """The jobs may write 9 and 17 MiB more, and there's room for 30."""
    start_afresh()
    tower, bridge = simulation("tower", 12, 8), simulation("bridge", 4, 16)
    reserve = reserve_that_leaves(30)
    watcher = watch(*tower.option, *bridge.option, reserve=reserve)

    def paused():
        return tuple(job for job in (tower, bridge) if is_stopped(job.pid))

    def expect_paused(*expected):
        wait_until("the right jobs are paused", lambda: paused() == expected)
        await_looks(watcher)
        expect(paused() == expected, "a choice was overturned")

    expect_paused()
    outsider_writes("first", 16)
    expect_paused(bridge)
    outsider_writes("second", 10)
    expect_paused(tower, bridge)
    os.unlink("second")
    expect_paused(bridge)

    bridge.go_on()
    tower.go_on()
    log = log_of(watcher, 0)
    expect_in(log, "NO FINISHING ORDER", "tower: resume.", "bridge: resume.", "Every job has finished.")
    for job in tower, bridge:
        expect(int(job.process.stdout.read()) >= reserve, f"a job took from the reserve:\n{log}")
        expect(job.process.wait() == 0, "a job failed")


def night_beside_tower(school, order):
    """With room for 60 MiB, tower could never finish if school went first and added 12 to keep."""
    tower = simulation("tower", 0, 51)
    watcher = watch(*tower.option, *school.stated(keeps="12M"), reserve=reserve_that_leaves(60))
    first, second = (tower, school) if order.startswith("tower") else (school, tower)
    second.await_pause()
    expect(not is_stopped(first.pid), f"the order should be {order}")
    school.go_on()
    tower.go_on()
    log = log_of(watcher, 0)
    expect_in(log.split("\n\n")[0], f"Finishing order: {order}.")
    expect(tower.process.wait() == school.process.wait() == 0, "a job failed")
    return log


def test_a_job_waits_if_it_has_yet_to_write_what_it_keeps():
    start_afresh()
    school = Job("school", "22M", """
file = write("scratch/result", 0)
checkpoint()
write("scratch/result", 12)
""")
    expect_in(night_beside_tower(school, "tower, school"), "school: finished. It left 12.0 MiB behind.\n")


def test_a_job_waits_if_its_file_is_a_linked_input():
    start_afresh()
    os.mkdir("results")
    code = 'checkpoint(); write("results/school", 12); os.unlink("scratch/school/mesh")'
    school = Job("school", "34M", code, has_folder=True)
    outsider_writes("mesh", 12)
    os.link("mesh", "scratch/school/mesh")
    night_beside_tower(school, "tower, school")


def test_a_job_goes_first_if_its_file_is_its_result():
    start_afresh()
    os.mkdir("results")
    school = Job("school", "34M", 'file = write("results/school", 12); checkpoint()', has_folder=True)
    night_beside_tower(school, "school, tower")


test_an_outsider_takes_the_room_and_gives_it_back()
test_a_job_waits_if_it_has_yet_to_write_what_it_keeps()
test_a_job_waits_if_its_file_is_a_linked_input()
test_a_job_goes_first_if_its_file_is_its_result()
