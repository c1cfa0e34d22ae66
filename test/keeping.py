#!/usr/bin/env python3
"""Plans for and watches real jobs that keep results."""
import os
import time
from harness import Job, await_looks, expect, expect_in, expect_refusal, idle_jobs, is_stopped
from harness import log_of, plan, start_afresh, wait_until, watch


def test_a_night(left, ending):
    start_afresh()
    tower = Job("tower", "52M", has_folder=True, code="""
checkpoint()
write("scratch/tower/wave", 51).close()
os.unlink("scratch/tower/wave")
""")
    school = Job("school", "22M", has_folder=True, code=f"""
checkpoint()
write("scratch/school/wave", 7).close()
write("scratch/school/result", {left}).close()
os.unlink("scratch/school/wave")
checkpoint()
""")
    options = [*tower.option, *school.stated(keeps="12M"), "--allowance", "60M"]
    expect_in(
        plan(*options),
        "\nFinishing order: tower, school.\n",
        "school: pause. It holds 0 B and may write 22.0 MiB more, but only 8.0 MiB is spare."
        " After tower there will be 60.0 MiB. It keeps up to 12.0 MiB.\n",
    )

    watcher = watch(*options)
    school.await_pause()
    school.go_on()
    tower.go_on()
    wait_until("school resumes", lambda: not is_stopped(school.pid))
    school.await_checkpoint()
    await_looks(watcher)
    school.go_on()
    log = log_of(watcher, 0)
    expect_in(log, f"school: finished. It left {left}.0 MiB behind{ending}\n")
    expect(log.count(": pause.") == 1 and "NO FINISHING ORDER" not in log, log)
    expect(tower.process.wait() == school.process.wait() == 0, "a job failed")


def test_a_job_that_fits_but_keeps_too_much():
    start_afresh()
    bridge, tower, school = idle_jobs(bridge="10M", tower="52M", school="22M")
    options = [*bridge.option, *tower.option, "--allowance", "60M"]
    expect_in(
        plan(*options, *school.stated(keeps="12M")),
        "Finishing order: bridge, tower, school.",
        "bridge: keep running.",
        "tower: pause.",
        "school: pause. It holds 0 B and may write 22.0 MiB more, but what it keeps would leave"
        " the others no finishing order. It keeps up to 12.0 MiB.\n",
    )
    expect_in(
        plan(*options, *school.stated(keeps="8M")),
        "Finishing order: bridge, school, tower.",
        "bridge: keep running.",
        "school: keep running.",
        "tower: pause.",
        "After bridge, school there will be 52.0 MiB.\n",
    )


def test_results_that_are_already_written(folder, room_if_it_keeps_4):
    start_afresh()
    os.makedirs("results", exist_ok=True)
    tower = Job("tower", "48M", has_folder=True)
    school = Job("school", "22M", f"write('{folder}/result', 12).close()\ncheckpoint()", has_folder=True)
    options = [*tower.option, "--folder", "school", "results", "--allowance", "60M"]
    for keeps, room in ("12M", 48), ("4M", room_if_it_keeps_4):
        expect_in(
            plan(*options, *school.stated(keeps=keeps)),
            "Finishing order: school, tower.",
            f"After school there will be {room}.0 MiB.\n",
            "school: keep running.",
        )


def test_a_result_only_uses_up_what_its_job_keeps_once_it_has_one_name():
    start_afresh()
    os.mkdir("results")
    tower = Job("tower", "48M", has_folder=True)
    school = Job("school", "34M", "write('results/wave', 12).close(); checkpoint()", has_folder=True)
    os.link("results/wave", "scratch/school/wave")
    options = [*tower.option, *school.stated(keeps="12M"), "--folder", "school", "results", "--allowance", "60M"]
    expect_in(plan(*options), "Finishing order: tower, school.", "school: pause.")

    os.unlink("scratch/school/wave")
    expect_in(
        plan(*options),
        "Finishing order: school, tower.",
        "but only 26.0 MiB is spare. After school there will be 48.0 MiB.\n",
    )


def test_a_file_that_an_outsider_holds():
    start_afresh()
    a = Job("a", "20M", "write('scratch/a/wave', 10).close()\ncheckpoint()", has_folder=True)
    b = Job("b", "20M", has_folder=True)
    with open("scratch/a/wave"):
        expect_in(
            plan(*a.stated(keeps="4M"), *b.option, "--allowance", "34M"),
            "Finishing order: a, b.",
            "but only 14.0 MiB is spare. After a there will be 20.0 MiB.\n",
        )
        report = plan(*a.stated("12M", keeps="12M"), *b.option, "--allowance", "32M")
        expect_in(report, "Finishing order: a, b.", "a: keep running.", "b: keep running.")


def short_by(size):
    return f"are lower.\nShort by {size}: with that much more room there would be an order.\n"


def test_three_that_keep_results():
    start_afresh()
    a, b, c = idle_jobs(a="50M", b="30M", c="40M")
    options = a.stated(keeps="10M") + b.stated(keeps="20M") + c.stated(keeps="5M")
    for allowance, code, line, runner in [
        ("55M", 0, "Finishing order: c, a, b.", "c"),
        ("54M", 0, "Finishing order: a, c, b.", "a"),
        ("50M", 0, "Finishing order: a, c, b.", "a"),
        ("49M", 1, short_by("1.0 MiB"), "b"),
    ]:
        report = plan(*options, "--allowance", allowance, code=code)
        expect_in(report, line, f"{runner}: keep running.")
        expect(report.count(": pause.") == 2, report)


def test_shortages():
    start_afresh()
    a, b = idle_jobs(a="40M", b="40M")
    expect_in(plan(*a.stated("10244K"), "--allowance", "9M", code=1), short_by("1.1 MiB"))

    a.pause()
    b.pause()
    report = plan(*a.stated(keeps="30M"), *b.stated(keeps="30M"), "--allowance", "60M", code=1)
    expect_in(report, short_by("10.0 MiB"), "a: keep paused.", "b: keep paused.")
    expect(report.count("but there's no order in which all the jobs can finish.") == 2, report)

    with open("scratch/mesh", "wb") as file:
        file.write(os.urandom(12 << 20))
    expect_in(plan(*a.stated("5M"), "--allowance", "10M", code=1), short_by("7.0 MiB"))


def test_44_jobs():
    start_afresh()
    options = []
    for number in range(1, 45):
        options += Job(f"j{number}", f"{20 + number}M", has_folder=True).stated(keeps="10M")

    def time_to_plan(allowance, code, line):
        began = time.monotonic()
        expect_in(plan(*options, "--allowance", allowance, code=code), line)
        return time.monotonic() - began

    last = [41, 31, 21, 11, 1]
    order = [number for number in range(1, 45) if number not in last] + last
    order_line = f"Finishing order: {', '.join(f'j{number}' for number in order)}."
    for case in ("451M", 0, order_line), ("450M", 1, short_by("1.0 MiB")):
        # The best of three leaves out a moment when the machine was busy.
        seconds = min(time_to_plan(*case) for _ in range(3))
        expect(seconds < 1, seconds)


def test_refusals():
    start_afresh()
    tower, school = idle_jobs(tower="52M", school="22M")
    options = [*tower.option, *school.stated(keeps="12M"), "--allowance", "60M"]
    for name, size in ("tower", "53M"), ("clinic", "1M"), ("school", "12M"):
        expect_refusal([*options, "--keeps", name, size], ["--keeps", name], [tower, school])

    expect_in(plan(*options, "--keeps", "tower", "52M", code=1), "It keeps up to 52.0 MiB.\n")
    expect_in(plan(*options, "--keeps", "tower", "0"), "It keeps up to 0 B.\n")


test_a_night(12, ".")
test_a_night(14, ", 2.0 MiB MORE THAN STATED.")
test_a_job_that_fits_but_keeps_too_much()
test_results_that_are_already_written("scratch/school", 56)
test_results_that_are_already_written("results", 48)
test_a_result_only_uses_up_what_its_job_keeps_once_it_has_one_name()
test_a_file_that_an_outsider_holds()
test_three_that_keep_results()
test_shortages()
test_44_jobs()
test_refusals()
