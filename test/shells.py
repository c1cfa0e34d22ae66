#!/usr/bin/env python3
"""Checks that a shell with job control can't tell that its job was paused."""
import contextlib
import os
import re
import shlex
import signal
import subprocess
from harness import after_this_case, await_looks, await_stop, expect, log_of, start_afresh, watch

# The innermost command says its pid, and then waits for a line.
SOLVER = "sh -c 'echo $$; read line'"


def kill_session(session):
    for pid in map(int, filter(str.isdigit, os.listdir("/proc"))):
        with contextlib.suppress(ProcessLookupError):
            if os.getsid(pid) == session:
                os.kill(pid, signal.SIGKILL)


def test_shells_wait_for_their_paused_command(depth, is_resumed_by_hand):
    start_afresh()
    command = SOLVER
    for _ in range(depth):
        command = "bash -c " + shlex.quote(f"set -m; {command}; exit $?")
    shell = subprocess.Popen(
        shlex.split(command),
        stdin=subprocess.PIPE, stdout=subprocess.PIPE, bufsize=0, start_new_session=True,
    )
    solver = int(shell.stdout.readline())
    after_this_case(kill_session, shell.pid)
    job = ["--job", "job", str(shell.pid), "9M"]
    watcher = watch(*job, "--allowance", "1M")
    await_stop(solver)
    await_looks(watcher)
    watcher.terminate()
    log = log_of(watcher, -signal.SIGTERM)

    shell.stdin.write(b"\n")
    if is_resumed_by_hand:
        subprocess.run(re.search("kill -CONT.*", log)[0], shell=True, check=True)
    else:
        log_of(watch(*job), 0)
    expect(shell.wait(30) == 0, "a shell gave up on its command and went on to the next")


for attempt in range(30):
    test_shells_wait_for_their_paused_command(depth=1 + attempt % 3, is_resumed_by_hand=attempt % 2 == 0)
