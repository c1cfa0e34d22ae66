#!/usr/bin/env python3
"""Checks that a job is only over its maximum for what it holds at one time."""
import itertools
import os
import signal
import subprocess
from harness import Job, Run, expect, expect_in, hold_inside, log_of, plan, start_afresh, wait_until
from harness import watch

FOLDERS = ["--folder", "tower", "scratch/tower", "--folder", "school", "scratch/school"]
GRACE = ["--grace", "10M"]


def test_a_night_of_steps(grace, interval):
    tower = Job("tower", "38M", """
import random
checkpoint()
for step in range(15):
    with write(f"scratch/tower/step{step}", 0) as file:
        os.posix_fallocate(file.fileno(), 0, 30 << 20)
        time.sleep(random.uniform(0.2, 0.4))
    os.unlink(file.name)
    open(file.name + ".done", "w").close()
""")
    school = Job("school", "40M")
    options = [*tower.option, *school.option, *FOLDERS, *grace, "--allowance", "45M"]
    watcher = watch(*options, interval=interval)
    school.await_pause()
    tower.go_on()
    school.go_on()
    log = log_of(watcher, 0)
    for words in "tower: pause", "raise", "OVER ITS MAXIMUM", "NO FINISHING ORDER":
        expect(words not in log, log)
    expect(tower.process.wait() == school.process.wait() == 0, "a job failed")


# What tower does with its first file, and whether it still holds that space afterwards.
PARTINGS = {
    "os.unlink(first)": False,
    "os.truncate(first, 0)": False,
    "os.rename(write(first + '.new', 0).name, first)": False,
    "os.rename(first, 'scratch/school/-gift')": False,
    "os.rename(first, first + '.old'); os.truncate(first + '.old', 0)": False,
    "os.rename(first, first + '.old')": True,
    "os.rename(first, 'results/first')": True,
    "pass": True,
}

# The ways in which the rest of a look can find its second.
SEQUELS = [
    "write('scratch/late/second', 3).close()",
    "file = write('results/second', 3)",
    "file = write('results/second', 3); os.unlink(file.name)",
]


def remove_towers_files():
    subprocess.run("rm -rf scratch/tower/* scratch/late/* scratch/school/-* results/*", shell=True)


def held_in_its_first_look(command, options):
    """It has measured tower's first folder, and has yet to measure the rest of tower's files."""
    looker = Run(command, "scratch", *options)
    wait_until("the look is halfway", lambda: looker.poll() is not None or hold_inside(looker, "scratch/school"))
    if not looker.log_so_far():
        return looker
    looker.kill()
    return held_in_its_first_look(command, options)


def test_a_second_file_during_a_look(command, parting, sequel):
    tower = Job("tower", "4M", f"""
first = write("scratch/tower/first", 3).name
for folder in "scratch/late", "results":
    write(folder + "/second", 0)  # so that it can't get the first one's inode
checkpoint()
{parting}
{sequel}
checkpoint()
""")
    school = Job("school", "4M")
    options = [*tower.option, *school.option, *FOLDERS, "--folder", "tower", "scratch/late", *GRACE]
    with held_in_its_first_look(command, options) as looker:
        tower.go_on()
        tower.await_checkpoint()
        looker.send_signal(signal.SIGCONT)
        looker.await_words("  school: ")
        line = next(line for line in looker.log_so_far().splitlines() if "  tower: " in line)
        looker.kill()
    tower.kill()
    school.kill()
    remove_towers_files()
    has_both = PARTINGS[parting]
    is_right = f"It holds {6 if has_both else 3}.0 MiB" in line and ("raised" in line) == has_both
    expect(is_right, (command, parting, sequel, line))


def test_two_files_that_take_turns(are_deleted):
    """They do so many times in a look, so measuring each twice can find both full both times."""
    tower = Job("tower", "4M", f"""
first = write("scratch/tower/first", 0)
between = [open("/dev/null") for _ in range(900)]
second = write("scratch/tower/second", 0)
for file in [first, second] * {are_deleted}:
    os.unlink(file.name)
print(flush=True)
end = time.monotonic() + 3
while time.monotonic() < end:
    for file in first, second:
        os.posix_fallocate(file.fileno(), 0, 3 << 20)
        time.sleep(0.001)
        file.truncate(0)
""")
    log = log_of(watch(*tower.option, *GRACE, interval="1ms", scratch="scratch/tower"), 0)
    expect("raise" not in log, log)
    remove_towers_files()


def test_a_file_whose_path_is_too_long_to_measure_again():
    tower = Job("tower", "2M", """
os.chdir("scratch/tower")
for _ in range(21):
    os.mkdir("d" * 200)
    os.chdir("d" * 200)
write("deep", 3).close()
checkpoint()
""")
    expect_in(plan(*tower.option, *FOLDERS[:3], code=1), "It is 1.0 MiB OVER ITS MAXIMUM")
    remove_towers_files()


# The cases share school's files, which make each look slow.
start_afresh()
for folder in "scratch/tower", "scratch/school", "scratch/late", "results":
    os.mkdir(folder)
for number in range(20_000):
    open(f"scratch/school/{number}", "w").close()

for case in itertools.product(["plan", "watch"], PARTINGS, SEQUELS):
    test_a_second_file_during_a_look(*case)
for are_deleted in False, True:
    test_two_files_that_take_turns(are_deleted)
test_a_file_whose_path_is_too_long_to_measure_again()
test_a_night_of_steps([], "50ms")
test_a_night_of_steps(GRACE, "1ms")
