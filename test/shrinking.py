#!/usr/bin/env python3
"""Watches real jobs on a file system whose real free space shrinks. There's no allowance.

A reserve of nearly all the free space makes it seem small. Nothing else may write much to it
meanwhile, so the default is /dev/shm. To try a quiet disk, give a folder on it as the argument.
"""
import atexit
import os
import shutil
import sys
import tempfile

MIB = 1 << 20
place = (sys.argv[1:] or ["/dev/shm"])[0]
if not os.access(place, os.W_OK) or shutil.disk_usage(place).free < 60 * MIB:
    with open(os.environ["SKIP_FILE"], "w") as reason:
        reason.write(f"{place} hasn't 60 MiB to spare")
    sys.exit()

os.chdir(tempfile.mkdtemp(dir=place))
atexit.register(shutil.rmtree, os.getcwd())

from harness import Job, await_looks, expect, expect_in, is_stopped, log_of, start_afresh
from harness import wait_until, watch


def simulation(name, held, more):
    """After go_on(), it writes the rest, and notes how much the disk has free at its peak."""
    return Job(name, f"{held + more + 1}M", f"""
import shutil
file = write("scratch/{name}", {held})
checkpoint()
write("scratch/{name}", {more})
print(shutil.disk_usage("scratch").free, flush=True)
os.unlink("scratch/{name}")
""")


def outsider_writes(name, megabytes):
    with open(name, "wb") as file:
        os.posix_fallocate(file.fileno(), 0, megabytes * MIB)


def expect_paused(*expected):
    def paused():
        return tuple(job for job in (tower, bridge) if is_stopped(job.pid))

    wait_until("the right jobs are paused", lambda: paused() == expected)
    await_looks(watcher)
    expect(paused() == expected, "a choice was overturned")


start_afresh()

# They may write 9 and 17 MiB more, and there's room for 30.
tower, bridge = simulation("tower", 12, 8), simulation("bridge", 4, 16)
reserve = shutil.disk_usage("scratch").free - 30 * MIB
watcher = watch(*tower.option, *bridge.option, reserve=reserve)
expect_paused()

outsider_writes("first", 16)
expect_paused(bridge)
outsider_writes("second", 10)
expect_paused(tower, bridge)
os.unlink("second")
expect_paused(bridge)

bridge.go_on()
tower.go_on()
log = log_of(watcher, 0)
expect_in(log, "NO FINISHING ORDER", "tower: resume.", "bridge: resume.", "Every job has finished.")
for job in tower, bridge:
    expect(int(job.process.stdout.read()) >= reserve, f"a job took from the reserve:\n{log}")
    expect(job.process.wait() == 0, "a job failed")

# With room for 60 MiB, tower could never finish if school went first and kept its 12.
tower = simulation("tower", 0, 51)
school = Job("school", "22M", """
file = write("scratch/result", 0)
checkpoint()
write("scratch/result", 12)
""")
reserve = shutil.disk_usage("scratch").free - 60 * MIB
watcher = watch(*tower.option, *school.option, "--keeps", "school", "12M", reserve=reserve)
school.await_pause()
school.go_on()
tower.go_on()
log = log_of(watcher, 0)
expect_in(log, "Finishing order: tower, school.", "school: finished. It left 12.0 MiB behind.\n")
expect(tower.process.wait() == school.process.wait() == 0, "a job failed")


def test_school_goes_first_only_if_its_file_is_its_result(school, order):
    tower = simulation("tower", 0, 51)
    options = [*tower.option, *school.option, "--folder", "school", "scratch/school", "--keeps", "school", "12M"]
    watcher = watch(*options, reserve=shutil.disk_usage("scratch").free - 60 * MIB)
    wait_until("a job is paused", lambda: is_stopped(school.pid) or is_stopped(tower.pid))
    expect(is_stopped(school.pid) == order.startswith("tower"), f"the order should be {order}")
    school.go_on()
    tower.go_on()
    expect_in(log_of(watcher, 0).split("\n\n")[0], f"Finishing order: {order}.")
    expect(tower.process.wait() == school.process.wait() == 0, "a job failed")
    os.unlink("results/school")


os.unlink("first")
os.unlink("scratch/result")
os.mkdir("scratch/school")
os.mkdir("results")
outsider_writes("mesh", 12)
os.link("mesh", "scratch/school/mesh")
school = Job("school", "34M", 'checkpoint(); write("results/school", 12); os.unlink("scratch/school/mesh")')
test_school_goes_first_only_if_its_file_is_its_result(school, "tower, school")
school = Job("school", "34M", 'file = write("results/school", 12); checkpoint()')
test_school_goes_first_only_if_its_file_is_its_result(school, "school, tower")
