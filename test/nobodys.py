#!/usr/bin/env python3
"""Checks that the files in the scratch folder count, even those that are charged to no job."""
import os
import random
from harness import Job, await_looks, between_looks, expect, expect_in, is_stopped, job_options
from harness import log_of, plan, start_afresh, wait_until, watch

CLOSED = 'write(f"scratch/{name}.{part}", 1).close()'
MOVED = """
    write(f"scratch/{name}/new", 1).close()
    os.link(f"scratch/{name}/new", f"scratch/{name}.{part}")
    os.unlink(f"scratch/{name}/new")
"""


def nobodys_line(total, largest):
    return (
        f"\nNobody's: {total} in the scratch folder, which isn't expected to come free."
        f" The largest file is {os.path.realpath(largest)}.\n"
    )


def test_a_night_of_files_that_no_look_finds_with_their_job(step, has_folders):
    start_afresh()
    code = f"checkpoint()\nfor part in range(30): {step}"
    a, b = [Job(name, "32M", f"name = {name!r}\n{code}", has_folders) for name in "ab"]
    options = [*a.option, *b.option, "--allowance", "40M"]
    watcher = watch(*options)
    b.await_pause()
    await_looks(watcher)
    with between_looks(watcher):
        a.go_on()
        expect(a.process.wait(30) == 0, "a failed")
    await_looks(watcher)
    expect(is_stopped(b.pid), "b resumed while a's files took 30 of the 40 MiB")

    with between_looks(watcher):
        for part in range(30):
            os.unlink(f"scratch/a.{part}")
    wait_until("b resumes", lambda: not is_stopped(b.pid))
    b.kill()
    log = log_of(watcher, 0)
    first, after_a, after_deleting, *_ = log.split("\n\n")
    expect_in(first, "Room: 40.0 MiB.", "b: pause.")
    expect_in(after_a, "Room: 10.0 MiB.", "NO FINISHING ORDER", "a: finished.", "b: keep paused.")
    expect_in(after_a, "The jobs hold 0 B", nobodys_line("30.0 MiB", "scratch/a.0"))
    expect_in(after_deleting, "Room: 40.0 MiB.", "b: resume.")
    expect("Nobody's" not in first + after_deleting, first + after_deleting)
    expect(("No --folder for a, b:" in first) != has_folders, log)
    expect(log.count("No --folder") == (0 if has_folders else 1), log)


def test_an_input():
    start_afresh()
    a = Job("a", "32M", has_folder=True, code="""
write("scratch/mesh", 8).close()
os.link("scratch/mesh", "scratch/mesh2")
write("scratch/sparse", 0).truncate(1 << 30)
file = open("scratch/mesh")
checkpoint()
file = open("scratch/mesh", "a")
checkpoint()
""")

    def plan_with(maximum, code):
        return plan(*a.stated(maximum), "--allowance", "40M", code=code)

    line = nobodys_line("8.0 MiB", "scratch/mesh")
    expect_in(plan_with("32M", 0), "Room: 32.0 MiB.", "The jobs hold 0 B", line, "a: keep running.")
    expect_in(plan_with("33M", 1), "NO FINISHING ORDER")
    expect_in(plan(*job_options("a", a.pid, "32M")), line, "\nNo --folder for a: ")

    a.go_on()
    a.await_checkpoint()
    report = plan_with("33M", 0)
    expect_in(report, "Room: 32.0 MiB.", "It holds 8.0 MiB and may write 25.0 MiB more")
    expect("Nobody's" not in report and "No --folder" not in report, report)


def draw_tree(draw, job_folders):
    """Fills the scratch folder and one outside it, and returns the regular files' names."""
    folders, names = ["scratch", "scratch/ab", "outside", *job_folders], []
    for folder in folders:
        os.makedirs(folder, exist_ok=True)
    for number in range(draw.randrange(25)):
        path = f"{draw.choice(folders)}/{draw.choice(['', '.', 'Z', 'é '])}{number}"
        kind = draw.choice(["file", "file", "sparse", "link", "symlink", "pipe", "folder"])
        if kind in ["file", "sparse"]:
            with open(path, "wb") as file:
                file.write(os.urandom(draw.choice([0, 1, 8192, 8192, 30_000])))
                file.truncate(1 << 30 if kind == "sparse" else file.tell())
                os.fsync(file.fileno())
            names.append(path)
        elif kind == "link" and names:
            os.link(draw.choice(names), path)
            names.append(path)
        elif kind == "symlink":
            os.symlink(os.path.abspath(draw.choice(names + folders)), path)
        elif kind == "pipe":
            os.mkfifo(path)
        else:
            os.mkdir(path)
            folders.append(path)
    return names


def space_of(names):
    return sum({details.st_ino: details.st_blocks * 512 for details in map(os.stat, names)}.values())


def size(space):
    return f"{space / 1024:.1f} KiB" if space else "0 B"


def test_a_drawn_tree(seed):
    """The room is what's left by the jobs' files and the scratch folder's, each counted once."""
    start_afresh()
    draw = random.Random(seed)
    folders = draw.choice([[], ["scratch/a"], ["scratch/a", "outside/a"], ["scratch"], ["."]])
    names = draw_tree(draw, folders)
    read, written = [[name for name in names if draw.random() < 0.2] for _ in range(2)]
    job = Job("a", "500K", f"""
files = [open(name) for name in {read}] + [open(name, "a") for name in {written}]
checkpoint()
""")
    options = [word for folder in folders for word in ["--folder", "a", folder]]
    report = plan(*job.option, *options, "--allowance", "1000K")
    job.kill()

    def names_in(folder):
        return [name for name in names if folder == "." or name.startswith(f"{folder}/")]

    owned = written + [name for folder in folders for name in names_in(folder)]
    taken = space_of(owned + names_in("scratch"))
    expect_in(report, f"Room: {size((1000 << 10) - taken)}.", f"The jobs hold {size(space_of(owned))}")
    nobodys = [name for name in names_in("scratch") if space_of(owned + [name]) > space_of(owned)]
    if nobodys:
        largest = min(nobodys, key=lambda name: (-space_of([name]), name))
        expect_in(report, nobodys_line(size(space_of(nobodys)), largest))
    else:
        expect("Nobody's" not in report, report)


test_a_night_of_files_that_no_look_finds_with_their_job(CLOSED, has_folders=False)
test_a_night_of_files_that_no_look_finds_with_their_job(MOVED, has_folders=True)
test_an_input()
for seed in range(60):
    test_a_drawn_tree(seed)
