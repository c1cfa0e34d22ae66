#!/usr/bin/env python3
"""Checks when a job counts as stopped, if the kernel doesn't show it as plainly stopped."""
import contextlib
import os
import platform
import signal
import sys
import time
from harness import Job, expect, expect_in, is_stopped, log_of, start_afresh, wait_until, watch

SYSTEM_CALLS = {"x86_64": (206, 209), "aarch64": (0, 2)}  # io_setup and io_submit
if platform.machine() not in SYSTEM_CALLS:
    with open(os.environ["SKIP_FILE"], "w") as reason:
        reason.write("this processor's system calls aren't known")
    sys.exit()
IO_SETUP, IO_SUBMIT = SYSTEM_CALLS[platform.machine()]

# One system call that writes for a second or two, and mostly waits for the disk. No stop cuts it short.
LONG_WRITE = f"""
import struct
file, block = os.open(f"scratch/{{os.getpid()}}", os.O_CREAT | os.O_WRONLY | os.O_SYNC), os.urandom(4096)
began = time.monotonic()
for _ in range(20):
    os.write(file, block)
count = min(int(1.5 * 20 / (time.monotonic() - began)) + 1, 5000)
data = ctypes.create_string_buffer(block)
requests = [
    ctypes.create_string_buffer(struct.pack("16xHhIQQq16x", 1, 0, file, ctypes.addressof(data), 4096, 4096 * at))
    for at in range(20, 20 + count)
]
addresses = (ctypes.c_void_p * count)(*map(ctypes.addressof, requests))
libc, context = ctypes.CDLL(None), ctypes.c_ulong()
assert libc.syscall({IO_SETUP}, count, ctypes.byref(context)) == 0
print(flush=True)
libc.syscall({IO_SUBMIT}, context, ctypes.c_long(count), addresses)
"""

# The first process becomes a tracer like `strace -p`, and its child is the job.
TRACED = """
import signal
CONT, SEIZE, LISTEN, EVENT_STOP = 7, 0x4206, 0x4208, 128
if job := os.fork():
    ptrace = ctypes.CDLL(None).ptrace
    assert ptrace(SEIZE, job, None, None) == 0
    print(flush=True)
    while os.WIFSTOPPED(status := os.waitpid(job, 0)[1]):
        if status >> 16 != EVENT_STOP:
            ptrace(CONT, job, None, ctypes.c_long(os.WSTOPSIG(status)))
        else:
            ptrace(LISTEN if os.WSTOPSIG(status) == signal.SIGSTOP else CONT, job, None, None)
    os._exit(0)
"""

# It waits in the kernel for as long as its child is paused.
IN_VFORK = """
print(flush=True)
os.posix_spawn("/bin/true", ["true"], {}, file_actions=[(os.POSIX_SPAWN_OPEN, 0, "gate", os.O_RDONLY, 0)])
"""

# One thread takes the signal and stops at once, while another is still in the kernel.
IN_A_THREAD = f"threading.Thread(target=exec, args=[{LONG_WRITE!r}, globals()]).start()\n"

ASLEEP = "print(flush=True)\n"


def size_of(path):
    return os.path.getsize(path) if os.path.exists(path) else 0


def child_of(pid):
    return next(int(name) for name in os.listdir("/proc") if name.isdigit() and parent_of(name) == pid)


def parent_of(pid):
    with contextlib.suppress(OSError), open(f"/proc/{pid}/stat", "rb") as stat:
        return int(stat.read().rpartition(b") ")[2].split()[1])


def paused_tower():
    """It holds 20 MiB, so under an allowance of 70M it goes before a job that may take 60M."""
    tower = Job("tower", "21M", """
file = write("scratch/tower", 20)
os.unlink("scratch/tower")
checkpoint()
""")
    tower.pause()
    return tower


def test_a_job_is_paused_and_resumed(name, code, is_restarted):
    """Bridge writes nothing once tower has its room, and neither of them is left waiting."""
    start_afresh()
    os.mkfifo("gate")
    tower = paused_tower()
    bridge = Job("bridge", "60M", code + "sys.stdin.readline()")
    pid = child_of(bridge.pid) if code is TRACED else bridge.pid
    options = ["--job", "bridge", str(pid), "60M", "--allowance", "70M"]
    watcher = watch(*options, *tower.option)
    wait_until(f"{name}: tower resumes", lambda: not is_stopped(tower.pid))
    size = size_of(f"scratch/{pid}")
    time.sleep(0.2)
    expect(size_of(f"scratch/{pid}") == size, f"{name}: bridge wrote on after tower resumed")

    if is_restarted:
        watcher.terminate()
        log_of(watcher, -signal.SIGTERM)
        tower.kill()
        watcher = watch(*options)
    else:
        tower.go_on()

    with open("gate", "r+b", buffering=0):
        bridge.go_on()
        log = log_of(watcher, 0)
    expect_in(log, "bridge: resume.", "Every job has finished.")
    expect("COULDN'T" not in log, f"{name}: a slow stop was taken for a failure:\n{log}")


for name, code in [("asleep", ASLEEP), ("in vfork", IN_VFORK), ("traced", TRACED), ("writing", LONG_WRITE)]:
    for is_restarted in False, True:
        test_a_job_is_paused_and_resumed(name, code, is_restarted)
test_a_job_is_paused_and_resumed("writing in a thread", IN_A_THREAD, is_restarted=False)
