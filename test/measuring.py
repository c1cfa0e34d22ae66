#!/usr/bin/env python3
"""Checks what the built program finds in real processes."""
import os
from harness import Job, expect_in, plan, start_afresh

start_afresh()

# A deleted file that two processes each hold twice counts once, and a hole doesn't count.
tower = Job("tower", "5M", """
file = write("scratch/gone", 3)
os.unlink("scratch/gone")
os.dup(file.fileno())
sparse = write("scratch/sparse", 1)
sparse.truncate(1 << 30)
if os.fork() == 0:
    time.sleep(60)
checkpoint()
""")
expect_in(
    plan(*tower.option, "--allowance", "6M"),
    "Room: 2.0 MiB.",
    "tower: keep running. It holds 4.0 MiB and may write 1.0 MiB more",
    "(deleted): freed after tower",
    "Largest files (2 of 2)",
)
expect_in(plan(*tower.option, "--allowance", "4M", code=1), "NO FINISHING ORDER")

# An input is nobody's. A result is the job's, but stays, as does what an outsider holds.
bridge = Job("bridge", "9M", """
write("scratch/mesh", 4).close()
files = [open("scratch/mesh"), write("result", 1), write("scratch/tailed", 2)]
checkpoint()
""")
with open("scratch/tailed"):
    expect_in(
        plan(*bridge.option),
        "It holds 3.0 MiB",
        "result: stays, as it has a name outside",
        "tailed: stays, as a process outside",
    )

# A job's folder gives it the files that it has closed. Links add nothing.
school = Job("school", "9M", r"""
os.makedirs("scratch/school/deep")
write(b"scratch/school/deep/odd\xff\nname", 1).close()
write("scratch/school/a", 2).close()
os.link("scratch/school/a", "scratch/school/b")
os.symlink("../mesh", "scratch/school/mesh")
os.mkfifo("scratch/school/pipe")
file = open("scratch/school/a", "ab")
checkpoint()
""")
os.symlink("scratch/school", "shortcut")
in_folder = [*school.option, "--folder", "school", "shortcut"]
expect_in(plan(*in_folder), "It holds 3.0 MiB", "(2 of 2)", "school/b: freed after school")
expect_in(plan(*tower.option, *in_folder, *bridge.option), "No --folder for tower, bridge: ")
expect_in(plan(*in_folder, *tower.option, "--folder", "tower", "scratch", code=2), "overlap")
expect_in(plan(*school.option, "--folder", "typo", "scratch", code=2), "no job named typo")
expect_in(plan(*school.option, "--folder", "school", "/proc", code=2), "isn't on the scratch")
expect_in(plan(*school.option, "--folder", "school", "typo", code=2), "no such file")

# A mapping holds a file after its descriptor is closed.
mapped = Job("mapped", "9M", """
for path, megabytes in [("scratch/mapped", 1), ("scratch/mapped-and-gone", 2)]:
    with write(path, megabytes) as file:
        map_file(file, mmap.PROT_WRITE, mmap.MAP_SHARED)
os.unlink("scratch/mapped-and-gone")
checkpoint()
""")
may_follow_mappings = os.path.exists(next(os.scandir("/proc/self/map_files")))
if may_follow_mappings:
    expect_in(plan(*mapped.option), "It holds 3.0 MiB")
else:
    expect_in(plan(*mapped.option), "It holds 1.0 MiB", "Not counted: ")

# A private mapping holds a deleted file too.
private = Job("private", "9M", """
with write("scratch/private", 2) as file:
    map_file(file, mmap.PROT_READ, mmap.MAP_PRIVATE)
os.unlink("scratch/private")
checkpoint()
""")
expect_in(plan(*private.option), "It holds 2.0 MiB" if may_follow_mappings else "Not counted: ")

# But a job isn't charged for a library that an upgrade has deleted.
linked = Job("linked", "9M", """
with write("library", 2) as file:
    map_file(file, mmap.PROT_READ, mmap.MAP_PRIVATE)
os.unlink("library")
checkpoint()
""")
expect_in(plan(*linked.option), "It holds 0 B")

# A file that's written through a mapping is no input, even if it's open for reading as well.
both = Job("both", "9M", """
with write("scratch/both", 2) as file:
    map_file(file, mmap.PROT_WRITE, mmap.MAP_SHARED)
reader = open("scratch/both")
checkpoint()
""")
expect_in(plan(*both.option), "It holds 2.0 MiB")

# An open file counts even if its path is too long to look up.
deep = Job("deep", "9M", """
os.chdir("scratch")
for _ in range(21):
    os.mkdir("d" * 200)
    os.chdir("d" * 200)
file = write("deep", 2)
checkpoint()
""")
expect_in(plan(*deep.option), "It holds 2.0 MiB")

# A process lives on after its first thread has exited.
threaded = Job("threaded", "9M", """
file = write("scratch/threaded", 2)
def work():
    while ") Z " not in open(f"/proc/{os.getpid()}/stat").read():
        time.sleep(0.01)
    checkpoint()
threading.Thread(target=work).start()
ctypes.CDLL(None).pthread_exit(None)
""")
expect_in(plan(*threaded.option), "threaded: keep running. It holds 2.0 MiB")

# With no allowance, the disk is the limit.
expect_in(plan("--job", "huge", str(tower.pid), str(2**63 - 1), code=1), "NO FINISHING ORDER")

# The reserve is 100M unless it's given. This job has no more to write, so it fits on any disk.
idle = Job("idle", "0")
expect_in(plan(*idle.option, reserve=()), "less a reserve of 100.0 MiB")
expect_in(plan(*idle.option, reserve=("--reserve", "7M")), "less a reserve of 7.0 MiB")

expect_in(plan("--job", "a", "99999999", "1M", code=2), "a: no process 99999999 is running")
expect_in(plan("--job", "a", str(os.getpid()), "1M", code=2), "would pause this watcher")
expect_in(plan(*tower.option, "--job", "b", str(tower.pid), "1M", code=2), "a process in common")
expect_in(plan(*tower.option, *tower.option, code=2), "two jobs are named tower")
expect_in(plan("--job", "a", "1", "1M", code=2), "above 1")
expect_in(plan("--job", "a", "7", "lots", code=2), "must be a size")
expect_in(plan(code=2), "at least one --job")
