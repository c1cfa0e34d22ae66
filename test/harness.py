"""Starts real jobs for the scripts beside this file. They run in an empty folder."""
import atexit
import contextlib
import glob
import os
import select
import shutil
import signal
import subprocess
import sys
import time

PROGRAM = os.environ["PROGRAM"]

PRELUDE = """
import ctypes, mmap, os, sys, threading, time
def write(path, megabytes):
    file = open(path, "a+b")
    file.write(os.urandom(megabytes << 20))
    file.flush()
    os.fsync(file.fileno())
    return file
def map_file(file, access, sharing):
    # Unlike mmap.mmap, this keeps no descriptor.
    length, offset = ctypes.c_size_t(4096), ctypes.c_long(0)
    assert ctypes.CDLL(None).mmap(None, length, access, sharing, file.fileno(), offset) != -1
def checkpoint():
    print(flush=True)
    sys.stdin.readline()
def run_lines():
    print(flush=True)
    for line in sys.stdin:
        exec(line, globals())
        print(flush=True)
"""

TOP = os.getcwd()
cleanups = contextlib.ExitStack()
atexit.register(cleanups.close)


def after_this_case(function, *arguments):
    cleanups.callback(function, *arguments)


def start_afresh():
    """Ends the last case's processes, removes its files, and moves to a folder with an empty scratch/."""
    cleanups.close()
    os.makedirs("case/scratch")
    after_this_case(shutil.rmtree, "case")
    os.chdir("case")
    after_this_case(os.chdir, TOP)


def expect(condition, evidence):
    if not condition:
        raise AssertionError(evidence)


def job_options(name, pid, maximum, has_folder=False, keeps=None):
    options = ["--job", name, str(pid), maximum]
    if has_folder:
        options += ["--folder", name, f"scratch/{name}"]
    if keeps:
        options += ["--keeps", name, keeps]
    return options


class Job:
    """Runs Python code in a session of its own, as far as its first checkpoint() or run_lines().

    With `has_folder`, scratch/NAME is made for it, and is listed as its --folder.
    """

    def __init__(self, name, maximum, code="checkpoint()", has_folder=False):
        self.name, self.maximum, self.has_folder = name, maximum, has_folder
        if has_folder:
            os.makedirs(f"scratch/{name}", exist_ok=True)
        self.process = subprocess.Popen(
            [sys.executable, "-c", PRELUDE + code],
            stdin=subprocess.PIPE,
            stdout=subprocess.PIPE,
            stderr=subprocess.STDOUT,
            bufsize=0,
            start_new_session=True,
        )
        self.pid = self.process.pid
        self.pids = [self.pid]  # A script may add those of the job's children.
        self.option = self.stated()
        after_this_case(self.process.wait)
        after_this_case(self.kill)
        self.await_checkpoint()

    def stated(self, maximum=None, keeps=None):
        """Returns the options that list the job with another maximum, or with --keeps."""
        return job_options(self.name, self.pid, maximum or self.maximum, self.has_folder, keeps)

    def await_checkpoint(self):
        line = self.process.stdout.readline()
        expect(line == b"\n", line)

    def go_on(self):
        self.process.stdin.write(b"\n")

    def run(self, line):
        """Has a job that's in run_lines() run a line of code."""
        self.process.stdin.write(f"{line}\n".encode())
        self.await_checkpoint()

    def finish(self):
        """Lets it run to its end, with no more checkpoints or lines."""
        self.process.stdin.close()
        self.process.wait(30)

    def await_pause(self):
        await_stop(*self.pids)

    def pause(self):
        os.killpg(self.pid, signal.SIGSTOP)
        self.await_pause()

    def kill(self):
        with contextlib.suppress(ProcessLookupError):
            os.killpg(self.pid, signal.SIGKILL)


def idle_jobs(**maximums):
    """Starts a job for each name. It has an empty folder, and ends at its first go_on()."""
    return [Job(name, maximum, has_folder=True) for name, maximum in maximums.items()]


def plan(*options, code=0, reserve=("--reserve", "0")):
    command = [PROGRAM, "plan", "scratch", *reserve, *options]
    done = subprocess.run(command, capture_output=True, text=True, timeout=60)
    expect(done.returncode == code, done)
    return done.stdout + done.stderr


def expect_in(text, *parts):
    for part in parts:
        expect(part in text, f"expected {part!r} in:\n{text}")


class Run(subprocess.Popen):
    """A run of the program, whose log can be read as it goes."""

    def __init__(self, *arguments, stdout=subprocess.PIPE):
        super().__init__([PROGRAM, *arguments], stdout=stdout, stderr=subprocess.PIPE, bufsize=0)
        self.printed = b""
        after_this_case(self.wait)
        after_this_case(self.kill)

    def log_so_far(self):
        while select.select([self.stdout], [], [], 0)[0] and (more := self.stdout.read(1 << 16)):
            self.printed += more
        return self.printed.decode(errors="replace")

    def await_words(self, words):
        wait_until(f"the log says {words!r}", lambda: words in self.log_so_far())

    def await_first_round(self):
        self.await_words("Room: ")


def watch(*options, stdout=subprocess.PIPE, reserve=0, interval="50ms", scratch="scratch"):
    return Run("watch", scratch, "--reserve", str(reserve), "--interval", interval, *options, stdout=stdout)


def log_of(watcher, code):
    """Waits for it to exit with `code`, and returns its whole log."""
    rest, errors = watcher.communicate(timeout=30)
    log = (watcher.printed + (rest or b"")).decode()
    expect(watcher.returncode == code, (watcher.returncode, log, errors))
    return log


def expect_refusal(options, words, jobs, scratch="scratch"):
    """Both commands refuse with each of `words`, print nothing else and pause none of the jobs."""
    for command in "plan", "watch":
        done = subprocess.run([PROGRAM, command, scratch, *options], capture_output=True, text=True, timeout=30)
        expect(done.returncode == 2 and done.stdout == "", done)
        expect_in(done.stderr, *words)
        expect(not any(is_stopped(job.pid) for job in jobs), "a job was paused")


def may_follow_mappings():
    """Only root may, and so measure a deleted file that's held by a mapping alone."""
    return os.path.exists(next(os.scandir("/proc/self/map_files")))


def state_of(pid):
    with open(f"/proc/{pid}/stat") as stat:
        return stat.read().rpartition(") ")[2][0]


def is_stopped(pid):
    return state_of(pid) == "T"


def wait_until(what, condition):
    deadline = time.monotonic() + 30
    while not condition():
        expect(time.monotonic() < deadline, f"timed out waiting until {what}")
        time.sleep(0.01)


def await_stop(*pids):
    wait_until(f"{pids} have stopped", lambda: all(map(is_stopped, pids)))


def reads_of(process):
    with open(f"/proc/{process.pid}/io") as counts:
        return next(line for line in counts if line.startswith("syscr"))


def is_resting(watcher):
    expect(watcher.poll() is None, "the watcher has exited")
    reads = reads_of(watcher)
    time.sleep(0.01)
    threads = os.listdir(f"/proc/{watcher.pid}/task")
    return all(state_of(thread) == "S" for thread in threads) and reads_of(watcher) == reads


def await_looks(watcher):
    """Waits for two rounds. One that changes nothing prints nothing, so this goes by its reads."""
    for _ in range(2):
        reads = reads_of(watcher)
        wait_until("a look begins", lambda: reads_of(watcher) != reads)
        wait_until("the look ends", lambda: is_resting(watcher))


def hold_at_rest(watcher):
    """Tries to stop the watcher before its next look has read anything."""
    reads = reads_of(watcher)
    if not is_resting(watcher):
        return False
    watcher.send_signal(signal.SIGSTOP)
    await_stop(watcher.pid)
    if reads_of(watcher) == reads:
        return True
    watcher.send_signal(signal.SIGCONT)


@contextlib.contextmanager
def between_looks(watcher):
    """Holds the watcher still, so that it sees only the outcome of what's done meanwhile."""
    wait_until("the look ends", lambda: hold_at_rest(watcher))
    yield
    watcher.send_signal(signal.SIGCONT)


def is_inside(watcher, folder):
    with contextlib.suppress(FileNotFoundError):
        return os.path.realpath(folder) in map(os.readlink, glob.glob(f"/proc/{watcher.pid}/fd/*"))


def hold_inside(watcher, folder):
    """Tries to stop the watcher as it's walking a folder."""
    if not is_inside(watcher, folder):
        return False
    watcher.send_signal(signal.SIGSTOP)
    await_stop(watcher.pid)
    if is_inside(watcher, folder):
        return True
    watcher.send_signal(signal.SIGCONT)
