#!/usr/bin/env python3
"""Has jobs change while the watcher is in the middle of a look."""
import itertools
import os
import signal
from harness import Job, await_looks, expect, expect_in, hold_inside, log_of, start_afresh
from harness import wait_until, watch


def test_a_job_that_writes_its_results_and_ends_during_a_look():
    start_afresh()
    tower = Job("tower", "8.5M", 'checkpoint(); write("scratch/tower/results", 8)', has_folder=True)
    bridge = Job("bridge", "9M", has_folder=True)
    for number in range(10_000):
        open(f"scratch/bridge/{number}", "w").close()
    watcher = watch(*tower.option, *bridge.option, "--allowance", "10M")
    bridge.await_pause()

    wait_until("the look has passed tower's folder", lambda: hold_inside(watcher, "scratch/bridge"))
    tower.go_on()
    tower.process.wait(30)
    watcher.send_signal(signal.SIGCONT)
    await_looks(watcher)
    bridge.kill()
    log = log_of(watcher, 0)
    expect("bridge: resume" not in log and "tower: finished. It left 0 B" not in log, log)
    expect_in(log, "tower: finished. It left 8.0 MiB behind.")


def rename_file(source, target):
    os.rename(f"{source}/run/mesh", f"{target}/run/mesh")


def rename_folder(source, target):
    os.rename(f"{source}/run", f"{target}/run")
    os.mkdir(f"{source}/run")


def link_and_remove(source, target):
    os.link(f"{source}/run/mesh", f"{target}/run/mesh")
    os.unlink(f"{source}/run/mesh")


def test_a_file_that_is_moved_during_a_look(move):
    """It goes each way between a folder that the look has passed, one that it hasn't, and a job's."""
    start_afresh()
    places = ["scratch/early", "scratch/tower", "scratch/very-late"]
    for place in places:
        os.makedirs(f"{place}/run")
    os.mkdir("scratch/middle")
    for number in range(5_000):
        open(f"scratch/middle/{number}", "w").close()
    tower = Job("tower", "0", 'write("scratch/early/run/mesh", 8).close(); checkpoint()')
    bridge = Job("bridge", "9M")
    options = [*tower.option, *bridge.option, "--folder", "tower", "scratch/tower"]
    watcher = watch(*options, "--allowance", "10M")
    bridge.await_pause()

    for source, target in itertools.pairwise(places[at] for at in [0, 2, 0, 1, 2, 1, 0]):
        await_looks(watcher)
        wait_until("the look is halfway", lambda: hold_inside(watcher, "scratch/middle"))
        move(source, target)
        watcher.send_signal(signal.SIGCONT)
    await_looks(watcher)
    bridge.kill()
    tower.kill()
    log = log_of(watcher, 0)
    expect("bridge: resume" not in log, f"{move.__name__}: 8 of the 10 MiB were taken:\n{log}")


# Each of these ends the thread or the process that runs it, and has another go on with step(left).
HANDOVERS = {
    "child": "os._exit(0) if os.fork() else step(left)",
    "new_group": "os._exit(0) if os.fork() else (os.setpgid(0, 0), step(left))",
    "grandchild": "os._exit(0) if os.fork() or os.fork() else step(left)",
    "thread": "threading.Thread(target=step, args=[left]).start(); ctypes.CDLL(None).pthread_exit(None)",
}


def test_a_job_is_watched_until_its_last_step(name, handover):
    start_afresh()
    job = Job("job", "9M", f"""
def step(left):
    time.sleep(0.01)
    if left == 0:
        write("scratch/{name}", 1)
        os._exit(0)
    left -= 1
    {handover}
checkpoint()
step(200)
""")
    watcher = watch(*job.option, interval="1ms")
    watcher.await_first_round()
    job.go_on()
    log = log_of(watcher, 0)
    expect(os.path.exists(f"scratch/{name}"), f"{name}: the watch ended before its job:\n{log}")


test_a_job_that_writes_its_results_and_ends_during_a_look()
for move in rename_file, rename_folder, link_and_remove:
    test_a_file_that_is_moved_during_a_look(move)
for name, handover in HANDOVERS.items():
    test_a_job_is_watched_until_its_last_step(name, handover)
