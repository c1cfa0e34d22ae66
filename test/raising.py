#!/usr/bin/env python3
"""Plans for and watches real jobs that pass their maximums, with --grace."""
import os
import signal
from harness import Job, await_looks, between_looks, expect, expect_in, expect_refusal, is_stopped
from harness import log_of, plan, start_afresh, watch

GRACE = ["--grace", "10M"]
RAISED = " Its maximum was raised from 38.0 MiB to 48.0 MiB."


def holder(name, maximum, *sizes):
    """A job that holds each size in turn, in MiB, and then removes its files and ends."""
    return Job(name, maximum, has_folder=True, code=f"""
held = 0
def hold(size):
    global held
    for number in range(held, size):
        write(f"scratch/{name}/{{number}}", 1).close()
    for number in range(size, held):
        os.unlink(f"scratch/{name}/{{number}}")
    held = size
for size in {sizes}:
    hold(size)
    checkpoint()
hold(0)
""")


def start_tower(*sizes):
    start_afresh()
    return holder("tower", "38M", *sizes)


def step(job, watcher):
    with between_looks(watcher):
        job.go_on()
        job.await_checkpoint()
    await_looks(watcher)


def running(name, held, more):
    return f"  {name}: keep running. It holds {held} and may write {more} more," \
        " which is set aside for it."


def explanations(log):
    return [entry + "\n" for entry in log.split("\n\n") if "\nRoom: " in entry]


def test_a_job_a_little_over():
    tower = start_tower(40)
    line = running("tower", "40.0 MiB", "8.0 MiB") + RAISED
    expect_in(plan(*tower.option, *GRACE), f"\nFinishing order: tower.\n{line}\n")
    report = plan(*tower.option, *GRACE, "--keeps", "tower", "4M")
    expect_in(report, f"{line} It keeps up to 4.0 MiB.\n")
    for grace in [], ["--grace", "0"]:
        expect_in(
            plan(*tower.option, *grace, code=1),
            "  tower: pause. It is 2.0 MiB OVER ITS MAXIMUM of 38.0 MiB, and needs a new one.\n",
        )


def test_the_limits():
    expect_in(plan(*start_tower(38).option, *GRACE), running("tower", "38.0 MiB", "0 B") + "\n")
    report = plan(*start_tower(48).option, *GRACE)
    expect_in(report, running("tower", "48.0 MiB", "0 B") + RAISED + "\n")
    expect_in(
        plan(*start_tower(50).option, *GRACE, code=1),
        f"tower: pause. It is 2.0 MiB OVER ITS MAXIMUM of 48.0 MiB, and needs a new one.{RAISED}\n",
    )


def test_the_grace_isnt_set_aside_beforehand():
    options = [*start_tower(0).option, *holder("school", "22M", 0).option, "--allowance", "60M"]
    lines = [running("tower", "0 B", "38.0 MiB"), running("school", "0 B", "22.0 MiB"), ""]
    for grace in GRACE, []:
        expect_in(plan(*options, *grace), "\nFinishing order: school, tower.\n" + "\n".join(lines))


def test_only_the_job_thats_over_is_raised():
    options = [*start_tower(40).option, *holder("school", "22M", 0).option, "--allowance", "100M"]
    expect_in(
        plan(*options, *GRACE),
        "\nFinishing order: tower, school.\n",
        running("tower", "40.0 MiB", "8.0 MiB") + RAISED + "\n",
        running("school", "0 B", "22.0 MiB") + "\n",
    )


def test_a_raise_that_doesnt_fit():
    options = [*start_tower(40).option, *GRACE, "--allowance", "45M"]
    expect_in(plan(*options, code=1), "No job is waiting for room.", "Its raise to 48.0 MiB is withheld")

    # With school there's no order to keep.
    expect_in(
        plan(*options, *holder("school", "22M", 0).option, code=1),
        "\nShort by 3.0 MiB:",
        "tower: pause. It holds 40.0 MiB and may write 8.0 MiB more,"
        f" but the most room in sight is 5.0 MiB.{RAISED}\n",
    )


def test_the_largest_grace():
    options = [*start_tower(40).option, "--grace", str(2**63 - 1)]
    expect_in(plan(*options, code=1), "tower: pause.", "Its raise to 8.0 EiB is withheld")
    report = plan(*options, *holder("school", str(2**62), 0).option, code=1)
    expect_in(report, "tower: pause.", "Its maximum was raised from 38.0 MiB to 8.0 EiB.\n")


def test_a_night_within_the_grace():
    tower = start_tower(0, 40, 46)
    watcher = watch(*tower.option, *GRACE)
    watcher.await_first_round()
    step(tower, watcher)
    step(tower, watcher)
    tower.go_on()
    log = log_of(watcher, 0)
    first, raised, last = explanations(log)
    expect_in(first, running("tower", "0 B", "38.0 MiB") + "\n")
    expect_in(raised, running("tower", "40.0 MiB", "8.0 MiB") + RAISED + "\n")
    expect_in(last, "  tower: finished. It left 0 B behind.\n")
    expect(tower.process.wait() == 0, "tower failed")


def test_a_night_past_the_grace():
    tower = start_tower(0, 40, 50)
    watcher = watch(*tower.option, *GRACE)
    watcher.await_first_round()
    step(tower, watcher)
    expect(not is_stopped(tower.pid), "tower was paused within its grace")
    step(tower, watcher)
    tower.await_pause()
    await_looks(watcher)
    watcher.terminate()
    _, _, last = explanations(log_of(watcher, -signal.SIGTERM))
    expect_in(last, "tower: pause. It is 2.0 MiB OVER ITS MAXIMUM of 48.0 MiB,", RAISED + "\n")
    expect(is_stopped(tower.pid), "tower was resumed")


def test_a_raise_outlasts_shrinking():
    tower, school = start_tower(0, 40, 10), holder("school", "22M", 0)
    watcher = watch(*tower.option, *school.option, *GRACE)
    watcher.await_first_round()
    step(tower, watcher)
    step(tower, watcher)
    school.go_on()
    school.process.wait(30)
    await_looks(watcher)
    expect_in(plan(*tower.option, *GRACE), running("tower", "10.0 MiB", "28.0 MiB") + "\n")
    tower.go_on()
    _, _, ended, _ = explanations(log_of(watcher, 0))
    expect_in(ended, "school: finished.", running("tower", "10.0 MiB", "38.0 MiB") + RAISED + "\n")


def test_a_new_watch_with_a_grace_resumes_the_job():
    tower = start_tower(40)
    watcher = watch(*tower.option)
    tower.await_pause()
    watcher.terminate()
    log_of(watcher, -signal.SIGTERM)
    tower.go_on()
    expect_in(log_of(watch(*tower.option, *GRACE), 0), "tower: resume.", RAISED)
    expect(tower.process.wait() == 0, "tower failed")


def start_paused_school(maximum):
    school = holder("school", maximum, 0)
    school.pause()
    return school


def test_a_raise_that_would_leave_no_order_is_withheld():
    tower, school = start_tower(40), start_paused_school("5M")
    with open("scratch/mesh", "wb") as file:
        file.write(os.urandom(2 << 20))
    options = [*tower.option, *school.option, *GRACE, "--allowance", "49M"]
    expect_in(
        plan(*options, code=1),
        "\nFinishing order: school.\n",
        "  tower: pause. It is 2.0 MiB OVER ITS MAXIMUM of 38.0 MiB, and needs a new one."
        " Its raise to 48.0 MiB is withheld, as it would leave no order.\n",
    )

    watcher = watch(*options)
    school.go_on()
    expect(school.process.wait(30) == 0, "school failed")
    tower.go_on()
    await_looks(watcher)
    expect(is_stopped(tower.pid), "tower resumed without room")
    os.unlink("scratch/mesh")
    *earlier, raised, _ = explanations(log_of(watcher, 0))
    expect(all("is withheld" in entry and "NO FINISHING" not in entry for entry in earlier), earlier)
    expect_in(raised, "tower: resume.", RAISED + "\n")
    expect(tower.process.wait() == 0, "tower failed")


def test_raises_that_cost_no_order_are_made():
    options = [*start_tower(40).option, *holder("school", "38M", 46).option, *GRACE]
    report = plan(*options, "--allowance", "89M")
    expect("\nFinishing order: school, tower.\n" in report and report.count(RAISED) == 2, report)

    options = [*start_tower(40).option, *start_paused_school("70M").option, *GRACE]
    report = plan(*options, "--allowance", "60M", code=1)
    expect_in(report, "NO FINISHING ORDER", running("tower", "40.0 MiB", "8.0 MiB") + RAISED + "\n")


def test_refusals():
    tower = start_tower(40)
    for wrong in ["--grace", "lots"], ["--keeps", "tower", "40M", *GRACE]:
        expect_refusal([*tower.option, *wrong], wrong[:1], [tower])


test_a_job_a_little_over()
test_the_limits()
test_the_grace_isnt_set_aside_beforehand()
test_only_the_job_thats_over_is_raised()
test_a_raise_that_doesnt_fit()
test_the_largest_grace()
test_a_night_within_the_grace()
test_a_night_past_the_grace()
test_a_raise_outlasts_shrinking()
test_a_new_watch_with_a_grace_resumes_the_job()
test_raises_that_cost_no_order_are_made()
test_a_raise_that_would_leave_no_order_is_withheld()
test_refusals()
