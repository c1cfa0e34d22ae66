#!/usr/bin/env python3
"""Checks that a file which leaves a job's folder stays that job's, or else is reported.

To draw more nights, give their number as the argument.
"""
import ctypes
import glob
import os
import random
import re
import shutil
import sys
from harness import Job, await_looks, between_looks, expect, expect_in, log_of, start_afresh, watch

# Tower works in its own folder, and runs each line that it's sent.
TOWER = """
results = os.path.abspath("results")
os.chdir("scratch/tower")
home = os.getcwd()
def exchange(one, other):
    assert ctypes.CDLL(None).renameat2(-100, one.encode(), -100, other.encode(), 2) == 0
def note(path):
    with open(path, "w") as file:
        file.write("step 1")
run_lines()
"""
WAVE = "write('wave', 30).close()"
PUBLISH = "os.rename('wave', results + '/wave')"


def night(setup, *steps):
    """Tower takes each step between two looks, and ends with the last. Returns the log."""
    start_afresh()
    os.mkdir("results")
    tower = Job("tower", "40M", TOWER, has_folder=True)
    school = Job("school", "40M", has_folder=True)
    tower.run(setup)
    watcher = watch(*tower.option, *school.option, "--allowance", "60M")
    school.await_pause()
    for left, step in zip(reversed(range(len(steps))), steps):
        await_looks(watcher)
        with between_looks(watcher):
            tower.run(step)
            if left == 0:
                tower.finish()
    await_looks(watcher)
    school.kill()
    return log_of(watcher, 0)


def expect_counted(log):
    expect_in(log, "tower: finished. It left 30.0 MiB behind.")
    expect("school: resume" not in log and "Not counted" not in log, log)


def test_a_subfolder_with_a_file_that_no_look_saw(before, after="pass"):
    expect_counted(night(
        f"os.mkdir('out'); {before}",
        f"write('out/wave', 30).close(); os.rename('out', results + '/out'); {after}",
    ))


def test_the_whole_folder_with_a_file_that_no_look_saw():
    expect_counted(night("note('log')", f"{WAVE}; os.rename(home, results + '/tower')"))


def test_a_folder_that_was_made_again():
    expect_counted(night(
        "log = write('log', 0)",
        f"os.unlink('log'); os.rmdir(home); os.mkdir(home); os.chdir(home); {WAVE}", "pass", PUBLISH,
    ))


def test_an_exchange(names):
    setup = f"log = write(results + '/log', 0); write(results + '/wave', 0).close(); {WAVE}"
    expect_counted(night(setup, f"exchange({names}); os.unlink('wave')"))


def test_a_new_subfolder_is_no_excuse(step):
    expect_in(night("pass", step), "Not counted: ", "tower/wave: lost from sight")


def is_within(path, folder):
    return f"{path}/".startswith(f"{folder}/")


class Tree:
    """Draws changes to a job's folder and to `results`, and knows which files are the job's."""

    def __init__(self, seed):
        self.draw, self.story, self.pins = random.Random(seed), [], []
        self.owned, self.own_folders, self.new_folders = set(), set(), set()  # by inode
        self.exchanged = set()  # As NOTES.md says, either of a pair may be taken for the job's.
        for folder in "scratch/job/a/a", "results":
            os.makedirs(folder)
        for path in "scratch/job/b", "scratch/job/a/b", "results/b":
            self.write(path)

    def write(self, path):
        with open(path, "xb") as file:
            file.write(os.urandom(4096))
        self.owned.discard(os.stat(path).st_ino)

    def take_stock(self):
        self.owned |= self.files_in("scratch/job")
        self.own_folders |= {os.stat(path).st_ino for path in glob.glob("scratch/job/**/", recursive=True)}

    def look(self):
        """All that's now in a subfolder which has left since the last look is the job's too."""
        for folder in glob.glob("results/**/", recursive=True):
            if os.stat(folder).st_ino in self.own_folders:
                self.owned |= self.files_in(folder)
        self.own_folders, self.new_folders = set(), set()
        self.take_stock()
        self.story.append("looks")

    def files_in(self, top):
        return {os.stat(path).st_ino for path in glob.glob(f"{top}/**", recursive=True) if os.path.isfile(path)}

    def make_folder(self, path):
        os.mkdir(path)
        self.own_folders.discard(os.stat(path).st_ino)
        self.new_folders.add(os.stat(path).st_ino)

    def make_again(self, path):
        self.pins.append(os.open(path, os.O_PATH))  # The kernel then doesn't end its reports.
        shutil.rmtree(path)
        self.make_folder(path)

    def exchange(self, one, other):
        self.exchanged |= {os.stat(one).st_ino, os.stat(other).st_ino} | self.files_in(one) | self.files_in(other)
        expect(ctypes.CDLL(None).renameat2(-100, one.encode(), -100, other.encode(), 2) == 0, self.story)

    def may_move(self, source, target):
        """README.md gives the limit for a folder that isn't reported on yet."""
        is_unreported = os.stat(os.path.dirname(source)).st_ino in self.new_folders
        return not is_within(target, source) and (is_within(target, "scratch/job") or not is_unreported)

    def change(self):
        paths = sorted(glob.glob("scratch/job/**/*", recursive=True) * 3 + glob.glob("results/**/*", recursive=True))
        folders = ["scratch/job", "results"] * 4 + list(filter(os.path.isdir, paths))
        names = [f"{folder}/{name}" for folder in folders for name in "abc"]
        free, files = [name for name in names if name not in paths], list(filter(os.path.isfile, paths))
        moves = [(path, name) for path in paths for name in free] + [(a, b) for a in files for b in files]
        choices = {
            self.write: [(name,) for name in free],
            self.make_folder: [(name,) for name in free],
            self.make_again: [(folder,) for folder in folders],
            os.unlink: [(file,) for file in files],
            os.rename: [move for move in moves if self.may_move(*move)],
            self.exchange: [(a, b) for a in paths for b in paths if self.may_move(a, b) and self.may_move(b, a)],
        }
        [action] = self.draw.choices(list(choices), [5, 2, 1, 1, 6, 2])
        if choices[action]:
            arguments = self.draw.choice(choices[action])
            self.story.append((action.__name__, *arguments))
            action(*arguments)
            self.take_stock()


def test_a_drawn_night(seed):
    start_afresh()
    tree = Tree(seed)
    job = Job("job", "9M", "log = write('results/.log', 0)\n" * (seed % 2) + "checkpoint()", has_folder=True)
    watcher = watch(*job.option, interval="30ms")
    for is_last in False, True:
        await_looks(watcher)
        with between_looks(watcher):
            tree.look()
            for _ in range(tree.draw.randrange(9 if is_last else 4)):
                tree.change()
            if is_last:
                job.go_on()
                job.process.wait(30)

    tree.look()
    last = log_of(watcher, 0).rpartition("Room: ")[2]
    counted = int(re.search(r"It left (\d+)", last)[1]) // 4
    existing = tree.files_in("scratch") | tree.files_in("results")
    left, most = len(existing & tree.owned), len(existing & (tree.owned | tree.exchanged))
    expect(left <= counted <= most or (counted < left and "Not counted" in last), (seed, tree.story, left, last))
    for pin in tree.pins:
        os.close(pin)


def test_a_move_into_a_new_subfolder_is_no_loss():
    expect_counted(night("pass", f"os.mkdir('next'); note('next/log'); {WAVE}; os.rename('wave', 'next/wave')"))


for before in "note('out/log')", "pass", "log = write('out/log', 0)", "log = write(results + '/log', 0)":
    test_a_subfolder_with_a_file_that_no_look_saw(before)
test_a_subfolder_with_a_file_that_no_look_saw("note('out/log')", "os.symlink(results + '/out', 'out')")
test_the_whole_folder_with_a_file_that_no_look_saw()
test_a_folder_that_was_made_again()
test_an_exchange("'wave', results + '/wave'")
test_an_exchange("results + '/wave', 'wave'")
test_a_new_subfolder_is_no_excuse(f"{WAVE}; {PUBLISH}; os.mkdir('next')")
test_a_new_subfolder_is_no_excuse(f"os.mkdir('next'); note('next/a'); note('next/b'); {WAVE}; {PUBLISH}")
test_a_new_subfolder_is_no_excuse(f"{WAVE}; {PUBLISH}; os.mkdir('next'); os.rename(write('next/a', 2).name, 'next/b')")
test_a_move_into_a_new_subfolder_is_no_loss()

# In the first two, a renamed subfolder was once taken for a new one that the file had gone to.
for seed in [555, 1140, *range(int((sys.argv[1:] or [80])[0]))]:
    test_a_drawn_night(seed)
