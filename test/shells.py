#!/usr/bin/env python3
"""Checks that a shell with job control can't tell that its job was paused."""
import atexit
import contextlib
import os
import re
import signal
import subprocess
from harness import await_looks, expect, is_stopped, log_of, wait_until, watch

# The innermost command says its pid, and then waits for a line.
SOLVER = "sh -c 'echo $$; read line'"


def kill(pid):
    with contextlib.suppress(ProcessLookupError):
        os.kill(pid, signal.SIGKILL)


def test_a_shell_waits_for_its_paused_command():
    shell = subprocess.Popen(
        ["bash", "-c", f"set -m; {SOLVER}; exit $?"],
        stdin=subprocess.PIPE, stdout=subprocess.PIPE, bufsize=0, start_new_session=True,
    )
    solver = int(shell.stdout.readline())
    for pid in shell.pid, solver:
        atexit.register(kill, pid)
    job = ["--job", "job", str(shell.pid), "9M"]
    watcher = watch(*job, "--allowance", "1M")
    wait_until("the job is paused", lambda: is_stopped(solver))
    await_looks(watcher)
    watcher.terminate()
    log = log_of(watcher, -signal.SIGTERM)

    subprocess.run(re.search("kill -CONT.*", log)[0], shell=True, check=True)
    shell.stdin.write(b"\n")
    expect(shell.wait(30) == 0, "the shell gave up on its command and went on to the next")
    atexit.unregister(kill)


for _ in range(30):
    test_a_shell_waits_for_its_paused_command()
