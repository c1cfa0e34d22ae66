#!/usr/bin/env python3
"""Watches jobs that something else resumes."""
import atexit
import os
import shutil
import signal
import subprocess
import threading
import time
from harness import Job, await_looks, empty_scratch, expect, expect_in, job_options, wait_until
from harness import watch

SIMULATION = """
until [ -e go ]; do sleep 0.5; done
for i in $(seq 38); do head -c 1M /dev/zero >> $1/wave; sleep 0.02; done
rm $1/wave
"""


class Watch:
    """A watch with an allowance of 60M, whose log can be read as it goes."""

    def __init__(self, *options, interval="50ms"):
        self.process, self.log = watch(*options, "--allowance", "60M", interval=interval), ""
        self.reader = threading.Thread(target=self.read, daemon=True)
        self.reader.start()

    def read(self):
        for line in self.process.stdout:
            self.log += line

    def await_words(self, words):
        wait_until(f"the log says {words!r}", lambda: words in self.log)

    def expect_end(self, code):
        self.reader.join(30)
        expect(self.process.wait(30) == code, (self.process.returncode, self.log))
        expect_in(self.log, "Every job has finished.")


def failure(pid):
    return f"\nCOULDN'T PAUSE process {pid}: something else keeps resuming it.\n"


def start_jobs():
    jobs = [Job(name, "40M") for name in ["tower", "school"]]
    return *jobs, jobs[0].option + jobs[1].option


def test_a_script_that_keeps_resuming(period, interval):
    """Some looks find school stopped, if they come faster than the resumes."""
    tower, school, options = start_jobs()
    script = Job("script", "0", f"print(flush=True)\nwhile True: os.kill({school.pid}, {signal.SIGCONT:d}); time.sleep({period})")
    night = Watch(*options, interval=interval)
    night.await_words(failure(school.pid))
    told = night.log
    time.sleep(1)
    expect(night.log == told, night.log)

    script.kill()
    script.process.wait()
    school.await_pause()  # The watcher is still trying.
    tower.go_on()
    school.go_on()
    night.expect_end(2)


def test_resumes_by_hand():
    tower, school, options = start_jobs()
    night = Watch(*options)
    for _ in range(4):
        school.await_pause()
        await_looks(night.process)
        await_looks(night.process)
        os.kill(school.pid, signal.SIGCONT)
    school.await_pause()
    tower.go_on()
    school.go_on()
    night.expect_end(0)
    expect("COULDN'T" not in night.log, night.log)


def tmux(*words):
    command = ["tmux", "-S", "socket", "-f", "tmux.conf", *words]
    return subprocess.run(command, stdout=subprocess.PIPE, text=True, check=True).stdout


def kill_group(pid):
    subprocess.run(["sh", "-c", f"kill -KILL -{pid}"], stderr=subprocess.DEVNULL)


def start_panes(names, prefix):
    """Returns the pids of the panes, and those of the simulations."""
    empty_scratch()
    subprocess.run("rm -f go *.pid", shell=True)
    panes, simulations = {}, {}
    for name in names:
        os.mkdir(f"scratch/{name}")
        panes[name] = int(tmux("new", "-d", "-P", "-F", "#{pane_pid}", f"{prefix} sh sim.sh scratch/{name}"))
        wait_until("the simulation starts", lambda: os.path.islink(f"{name}.pid"))
        simulations[name] = int(os.readlink(f"{name}.pid"))
        atexit.register(kill_group, simulations[name])
    return panes, simulations


def watch_panes(pids):
    return Watch(*(word for name, pid in pids.items() for word in job_options(name, pid, "40M", has_folder=True)))


def test_panes():
    panes, _ = start_panes(["tower", "school"], "exec")
    night = watch_panes(panes)
    night.await_words(failure(panes["school"]))
    for _ in range(5):
        await_looks(night.process)
    _, *later = night.log.split(failure(panes["school"]))
    expect(len(later) == 1 and "Room: " not in later[0], night.log)
    open("go", "w").close()
    night.expect_end(2)


def test_panes_that_start_sessions():
    panes, simulations = start_panes(["tower", "school", "bridge"], "exec setsid -w")
    night = watch_panes(panes)
    night.await_words(failure(panes["school"]))
    night.await_words(failure(panes["bridge"]))
    for pid in simulations.values():
        kill_group(pid)
    night.expect_end(2)


def test_sessions_inside_panes():
    _, simulations = start_panes(["tower", "school", "bridge"], "exec setsid -w")
    night = watch_panes(simulations)
    night.await_words("bridge: pause.")
    open("go", "w").close()
    night.expect_end(0)
    expect_in(night.log, "school: resume.", "bridge: resume.")
    expect("COULDN'T" not in night.log, night.log)


test_resumes_by_hand()
for period, interval in (0, "1ms"), (0.01, "1ms"), (0.01, "50ms"), (0.01, "1s"), (0.2, "500ms"):
    test_a_script_that_keeps_resuming(period, interval)

if shutil.which("tmux"):
    with open("sim.sh", "w") as script, open("tmux.conf", "w") as settings:
        script.write("ln -s $$ ${1#*/}.pid" + SIMULATION)
        settings.write("set -s exit-empty off\nset -g default-shell /bin/sh\n")
    atexit.register(tmux, "kill-server")
    test_panes()
    test_panes_that_start_sessions()
    test_sessions_inside_panes()
    atexit.unregister(kill_group)
