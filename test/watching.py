#!/usr/bin/env python3
"""Has the built program pause and resume real processes."""
import os
import shutil
import signal
import time
from harness import Job, expect, expect_in, idle_jobs, is_stopped, log_of, plan, start_afresh
from harness import state_of, wait_until, watch


def simulation(name, held, more):
    """A job with a deleted scratch file and a helper process. It writes the rest after go_on()."""
    job = Job(name, f"{held + more + 1}M", f"""
file = write("scratch/{name}", {held})
os.unlink("scratch/{name}")
helper = os.fork()
if helper == 0:
    time.sleep(120)
    os._exit(0)
with open("{name}.helper", "w") as note:
    note.write(str(helper))
checkpoint()
file.write(os.urandom({more} << 20))
os.kill(helper, 9)
""")
    with open(f"{name}.helper") as note:
        job.pids.append(int(note.read()))
    return job


def contenders():
    """There's room for either job to finish, but not for both at once."""
    start_afresh()
    tower, bridge = simulation("tower", 6, 2), simulation("bridge", 2, 6)
    return tower, bridge, [*bridge.option, *tower.option, "--allowance", "16M"]


def test_a_night_with_restarts():
    tower, bridge, options = contenders()
    bystander = simulation("bystander", 1, 1)
    expect_in(plan(*options), "bridge: pause.")
    expect(not is_stopped(bridge.pid), "plan paused a job")

    watcher = watch(*options)
    bridge.await_pause()
    os.kill(bridge.pid, signal.SIGCONT)
    bridge.await_pause()
    expect(not any(map(is_stopped, tower.pids + bystander.pids)), "the wrong process was paused")

    watcher.terminate()
    command = "kill -CONT {} {}".format(*reversed(bridge.pids))
    expect_in(log_of(watcher, -signal.SIGTERM), "Finishing order: tower, bridge.", command)

    watcher = watch(*options)
    watcher.await_first_round()
    time.sleep(0.3)
    expect(is_stopped(bridge.pid), "bridge resumed before there was room")
    bridge.go_on()
    tower.go_on()
    expect_in(log_of(watcher, 0), "bridge: resume.", "Every job has finished.")
    expect(tower.process.wait() == 0 and bridge.process.wait() == 0, "a job failed")


def test_a_signal_ends_the_watch_and_resumes_nothing(ending):
    start_afresh()
    signal.signal(ending, signal.SIG_DFL)  # If this script ignored it, so would the watcher.
    tower, school = idle_jobs(tower="40M", school="40M")
    watcher = watch(*tower.option, *school.option, "--allowance", "60M")
    school.await_pause()
    watcher.send_signal(ending)
    expect_in(
        log_of(watcher, -ending),
        f"\nNo longer watching.\n  school stays paused. Watch it again, or run: kill -CONT {school.pid}\n",
    )
    expect(is_stopped(school.pid), "school was resumed")
    expect(tower.process.poll() is None and not is_stopped(tower.pid), "tower isn't running")


def test_closed_files_count_towards_the_maximum():
    start_afresh()
    job = Job("school", "3M", """
with write("scratch/first", 2):
    checkpoint()
with write("scratch/second", 2):
    time.sleep(120)
""")
    watcher = watch(*job.option)
    watcher.await_first_round()
    job.go_on()
    job.await_pause()
    job.kill()
    expect_in(log_of(watcher, 0), "OVER ITS MAXIMUM of 3.0 MiB", "It left 4.0 MiB behind.")
    expect(os.path.getsize("scratch/first") == 2 << 20, "a leftover was touched")


def test_a_job_paused_in_vfork_holds_nobody_up():
    start_afresh()
    spawner = Job("spawner", "4M", """
os.mkfifo("never-written")
print(flush=True)
blocks = (os.POSIX_SPAWN_OPEN, 0, "never-written", os.O_RDONLY, 0)
os.posix_spawn(sys.executable, ["child"], {}, file_actions=[blocks])
""")
    wait_until("the job is in vfork", lambda: state_of(spawner.pid) == "D")
    tower = simulation("tower", 6, 2)
    tower.pause()
    tower.go_on()
    watcher = watch(*spawner.option, *tower.option, "--allowance", "9.5M")
    expect(tower.process.wait(30) == 0, "tower failed")
    spawner.kill()
    expect_in(log_of(watcher, 0), "tower: resume once the others have stopped.", "tower: resume.")


def test_a_lost_log(log):
    tower, bridge, options = contenders()
    watcher = watch(*options, stdout=log)
    bridge.await_pause()
    bridge.go_on()
    tower.go_on()
    log_of(watcher, 2)
    expect(bridge.process.wait() == 0, "bridge failed")


def test_a_job_that_removes_the_scratch_folder():
    tower, bridge, options = contenders()
    watcher = watch(*options)
    bridge.await_pause()
    shutil.rmtree("scratch")
    bridge.go_on()
    tower.go_on()
    expect_in(log_of(watcher, 0), "bridge: resume.", "Every job has finished.")


def closed_pipe():
    reader, writer = os.pipe()
    os.close(reader)
    return writer


test_a_night_with_restarts()
test_a_signal_ends_the_watch_and_resumes_nothing(signal.SIGINT)
test_a_signal_ends_the_watch_and_resumes_nothing(signal.SIGHUP)
test_closed_files_count_towards_the_maximum()
test_a_job_paused_in_vfork_holds_nobody_up()
test_a_lost_log(os.open("/dev/full", os.O_WRONLY))
test_a_lost_log(closed_pipe())
test_a_job_that_removes_the_scratch_folder()
