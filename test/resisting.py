#!/usr/bin/env python3
"""Watches jobs that something else resumes."""
import os
import shutil
import signal
import subprocess
import time
from harness import Job, after_this_case, await_looks, expect, expect_in, job_options, log_of
from harness import start_afresh, wait_until, watch

ALLOWANCE = ["--allowance", "60M"]
SIMULATION = """
until [ -e go ]; do sleep 0.5; done
for i in $(seq 38); do head -c 1M /dev/zero >> $1/wave; sleep 0.02; done
rm $1/wave
"""


def log_of_whole_night(watcher, code):
    log = log_of(watcher, code)
    expect_in(log, "Every job has finished.")
    return log


def failure(pid):
    return f"\nCOULDN'T PAUSE process {pid}: something else keeps resuming it.\n"


def start_jobs():
    start_afresh()
    jobs = [Job(name, "40M") for name in ["tower", "school"]]
    return *jobs, jobs[0].option + jobs[1].option + ALLOWANCE


def test_a_script_that_keeps_resuming(period, interval):
    """Some looks find school stopped, if they come faster than the resumes."""
    tower, school, options = start_jobs()
    script = Job("script", "0", f"print(flush=True)\nwhile True: os.kill({school.pid}, {signal.SIGCONT:d}); time.sleep({period})")
    watcher = watch(*options, interval=interval)
    watcher.await_words(failure(school.pid))
    told = watcher.log_so_far()
    time.sleep(1)
    expect(watcher.log_so_far() == told, watcher.log_so_far())

    script.kill()
    script.process.wait()
    school.await_pause()  # The watcher is still trying.
    tower.go_on()
    school.go_on()
    log_of_whole_night(watcher, 2)


def test_resumes_by_hand():
    tower, school, options = start_jobs()
    watcher = watch(*options)
    for _ in range(4):
        school.await_pause()
        await_looks(watcher)
        await_looks(watcher)
        os.kill(school.pid, signal.SIGCONT)
    school.await_pause()
    tower.go_on()
    school.go_on()
    log = log_of_whole_night(watcher, 0)
    expect("COULDN'T" not in log, log)


def tmux(*words):
    command = ["tmux", "-S", "socket", "-f", "tmux.conf", *words]
    return subprocess.run(command, stdout=subprocess.PIPE, text=True, check=True).stdout


def kill_group(pid):
    subprocess.run(["sh", "-c", f"kill -KILL -{pid}"], stderr=subprocess.DEVNULL)


def start_panes(names, prefix):
    """Returns the pids of the panes, and those of the simulations."""
    start_afresh()
    with open("sim.sh", "w") as script, open("tmux.conf", "w") as settings:
        script.write("ln -s $$ ${1#*/}.pid" + SIMULATION)
        settings.write("set -s exit-empty off\nset -g default-shell /bin/sh\n")
    after_this_case(tmux, "kill-server")
    panes, simulations = {}, {}
    for name in names:
        os.mkdir(f"scratch/{name}")
        panes[name] = int(tmux("new", "-d", "-P", "-F", "#{pane_pid}", f"{prefix} sh sim.sh scratch/{name}"))
        wait_until("the simulation starts", lambda: os.path.islink(f"{name}.pid"))
        simulations[name] = int(os.readlink(f"{name}.pid"))
        after_this_case(kill_group, simulations[name])
    return panes, simulations


def watch_panes(pids):
    options = [word for name, pid in pids.items() for word in job_options(name, pid, "40M", has_folder=True)]
    return watch(*options, *ALLOWANCE)


def test_panes():
    panes, _ = start_panes(["tower", "school"], "exec")
    watcher = watch_panes(panes)
    watcher.await_words(failure(panes["school"]))
    for _ in range(5):
        await_looks(watcher)
    _, *later = watcher.log_so_far().split(failure(panes["school"]))
    expect(len(later) == 1 and "Room: " not in later[0], watcher.log_so_far())
    open("go", "w").close()
    log_of_whole_night(watcher, 2)


def test_panes_that_start_sessions():
    panes, simulations = start_panes(["tower", "school", "bridge"], "exec setsid -w")
    watcher = watch_panes(panes)
    watcher.await_words(failure(panes["school"]))
    watcher.await_words(failure(panes["bridge"]))
    for pid in simulations.values():
        kill_group(pid)
    log_of_whole_night(watcher, 2)


def test_sessions_inside_panes():
    _, simulations = start_panes(["tower", "school", "bridge"], "exec setsid -w")
    watcher = watch_panes(simulations)
    watcher.await_words("bridge: pause.")
    open("go", "w").close()
    log = log_of_whole_night(watcher, 0)
    expect_in(log, "school: resume.", "bridge: resume.")
    expect("COULDN'T" not in log, log)


test_resumes_by_hand()
for period, interval in (0, "1ms"), (0.01, "1ms"), (0.01, "50ms"), (0.01, "1s"), (0.2, "500ms"):
    test_a_script_that_keeps_resuming(period, interval)

if shutil.which("tmux"):
    test_panes()
    test_panes_that_start_sessions()
    test_sessions_inside_panes()
