#!/usr/bin/env python3
"""Checks what the built program finds in real processes."""
import os
from harness import Job, expect, expect_in, expect_refusal, idle_jobs, may_follow_mappings, plan
from harness import start_afresh


def test_a_deleted_file_that_two_processes_each_hold_twice_counts_once_and_a_hole_doesnt():
    start_afresh()
    tower = Job("tower", "5M", """
file = write("scratch/gone", 3)
os.unlink("scratch/gone")
os.dup(file.fileno())
sparse = write("scratch/sparse", 1)
sparse.truncate(1 << 30)
if os.fork() == 0:
    time.sleep(60)
checkpoint()
""")
    expect_in(
        plan(*tower.option, "--allowance", "6M"),
        "Room: 2.0 MiB.",
        "tower: keep running. It holds 4.0 MiB and may write 1.0 MiB more",
        "(deleted): freed after tower",
        "Largest files (2 of 2)",
    )
    expect_in(plan(*tower.option, "--allowance", "4M", code=1), "NO FINISHING ORDER")


def test_an_input_is_nobodys_and_a_result_or_a_file_that_an_outsider_holds_stays():
    start_afresh()
    bridge = Job("bridge", "9M", """
write("scratch/mesh", 4).close()
files = [open("scratch/mesh"), write("result", 1), write("scratch/tailed", 2)]
checkpoint()
""")
    with open("scratch/tailed"):
        expect_in(
            plan(*bridge.option),
            "It holds 3.0 MiB",
            "result: stays, as it has a name outside",
            "tailed: stays, as a process outside",
        )


def test_a_folder_gives_its_job_the_closed_files_and_links_add_nothing():
    start_afresh()
    school = Job("school", "9M", r"""
os.makedirs("scratch/school/deep")
write(b"scratch/school/deep/odd\xff\nname", 1).close()
write("scratch/school/a", 2).close()
os.link("scratch/school/a", "scratch/school/b")
write("scratch/mesh", 4).close()
os.symlink("../mesh", "scratch/school/mesh")
os.mkfifo("scratch/school/pipe")
file = open("scratch/school/a", "ab")
checkpoint()
""")
    os.symlink("scratch/school", "shortcut")
    report = plan(*school.option, "--folder", "school", "shortcut")
    expect_in(report, "It holds 3.0 MiB", "(2 of 2)", "school/b: freed after school")


def test_the_jobs_with_no_folder_are_named():
    start_afresh()
    tower, school, bridge = Job("tower", "5M"), Job("school", "9M", has_folder=True), Job("bridge", "9M")
    expect_in(plan(*tower.option, *school.option, *bridge.option), "No --folder for tower, bridge: ")


def test_a_mapping_holds_a_file_after_its_descriptor_is_closed():
    start_afresh()
    job = Job("job", "9M", """
for path, megabytes in [("scratch/mapped", 1), ("scratch/mapped-and-gone", 2)]:
    with write(path, megabytes) as file:
        map_file(file, mmap.PROT_WRITE, mmap.MAP_SHARED)
os.unlink("scratch/mapped-and-gone")
checkpoint()
""")
    if may_follow_mappings():
        expect_in(plan(*job.option), "It holds 3.0 MiB")
    else:
        expect_in(plan(*job.option), "It holds 1.0 MiB", "Not counted: ")


def plan_with_a_private_mapping_of_a_deleted_file(path):
    start_afresh()
    job = Job("job", "9M", f"""
with write("{path}", 2) as file:
    map_file(file, mmap.PROT_READ, mmap.MAP_PRIVATE)
os.unlink("{path}")
checkpoint()
""")
    return plan(*job.option)


def test_a_private_mapping_holds_a_deleted_scratch_file():
    report = plan_with_a_private_mapping_of_a_deleted_file("scratch/private")
    expect_in(report, "It holds 2.0 MiB" if may_follow_mappings() else "Not counted: ")


def test_a_job_isnt_charged_for_a_library_that_an_upgrade_has_deleted():
    expect_in(plan_with_a_private_mapping_of_a_deleted_file("library"), "It holds 0 B")


def test_a_file_thats_written_through_a_mapping_is_no_input_though_its_open_for_reading():
    start_afresh()
    job = Job("job", "9M", """
with write("scratch/both", 2) as file:
    map_file(file, mmap.PROT_WRITE, mmap.MAP_SHARED)
reader = open("scratch/both")
checkpoint()
""")
    expect_in(plan(*job.option), "It holds 2.0 MiB")


def test_an_open_file_counts_even_if_its_path_is_too_long_to_look_up():
    start_afresh()
    job = Job("job", "9M", """
os.chdir("scratch")
for _ in range(21):
    os.mkdir("d" * 200)
    os.chdir("d" * 200)
file = write("deep", 2)
checkpoint()
""")
    expect_in(plan(*job.option), "It holds 2.0 MiB")


def test_a_process_lives_on_after_its_first_thread_has_exited():
    start_afresh()
    job = Job("threaded", "9M", """
file = write("scratch/threaded", 2)
def work():
    while ") Z " not in open(f"/proc/{os.getpid()}/stat").read():
        time.sleep(0.01)
    checkpoint()
threading.Thread(target=work).start()
ctypes.CDLL(None).pthread_exit(None)
""")
    expect_in(plan(*job.option), "threaded: keep running. It holds 2.0 MiB")


def test_a_job_at_its_maximum_runs_on_though_the_allowance_is_overdrawn():
    start_afresh()
    tower = Job("tower", "12M", has_folder=True, code="""
for number in range(12):
    write(f"scratch/tower/{number}", 1).close()
checkpoint()
""")
    report = plan(*tower.option, "--allowance", "10M")
    expect(report.startswith("Room: none, and 2.0 MiB overdrawn."), report)
    expect_in(
        report,
        "Finishing order: tower.",
        "tower: keep running. It holds 12.0 MiB and may write 0 B more, which is set aside for it.",
        "Largest files (10 of 12):",
    )


def test_space_past_a_files_end_counts_and_another_file_systems_doesnt():
    start_afresh()

    # A file in /dev/shm would change the free space that shrinking.py goes by.
    tower = Job("tower", "40M", has_folder=True, code="""
file = write(os.memfd_create("elsewhere"), 5)
write("scratch/tower/wave", 0).close()
assert os.system("fallocate --keep-size --length 8M scratch/tower/wave") == 0
checkpoint()
""")
    expect_in(
        plan(*tower.option, "--allowance", "60M"),
        "Room: 52.0 MiB.",
        "It holds 8.0 MiB and may write 32.0 MiB more",
        "Largest files (1 of 1):",
    )


def test_a_file_in_nested_folders_counts_once_and_waits_for_its_reader():
    start_afresh()
    os.makedirs("scratch/tower/out")
    tower = Job("tower", "40M", 'write("scratch/tower/out/mesh", 6).close(); checkpoint()', has_folder=True)
    school = Job("school", "40M", 'file = open("scratch/tower/out/mesh"); checkpoint()', has_folder=True)
    expect_in(
        plan(*tower.option, "--folder", "tower", "scratch/tower/out", *school.option, "--allowance", "60M"),
        "tower: keep running. It holds 6.0 MiB",
        "Finishing order: tower, school.",
        "but only 20.0 MiB is spare. After tower there will be 54.0 MiB.\n",
        "Largest files (1 of 1):",
        "out/mesh: freed after tower, school\n",
    )


def test_with_no_allowance_the_disk_is_the_limit():
    start_afresh()
    job = Job("huge", str(2**63 - 1), 'file = write("scratch/wave", 4); checkpoint()')
    expect_in(plan(*job.option, code=1), "NO FINISHING ORDER")


def test_the_reserve_is_100m_unless_its_given():
    start_afresh()
    job = Job("job", "0")  # It has no more to write, so it fits on any disk.
    expect_in(plan(*job.option, reserve=()), "less a reserve of 100.0 MiB")
    expect_in(plan(*job.option, reserve=("--reserve", "7M")), "less a reserve of 7.0 MiB")


def test_intervals_and_scratch_folders_that_are_refused():
    start_afresh()
    jobs = tower, school = idle_jobs(tower="40M", school="40M")
    options = [*tower.option, *school.option, "--allowance", "60M"]
    open("plain", "w").close()
    expect_refusal([*options, "--interval", "0s"], ["--interval has to be more than 0s"], jobs)
    expect_refusal(options, ["gone: no such file or folder"], jobs, scratch="gone")
    expect_refusal(options, ["plain: it isn't a folder"], jobs, scratch="plain")


def test_folders_that_are_refused():
    start_afresh()
    tower, school = Job("tower", "5M"), Job("school", "9M")
    os.mkdir("scratch/school")
    os.symlink("scratch/school", "shortcut")
    overlapping = ["--folder", "school", "shortcut", "--folder", "tower", "scratch"]
    expect_in(plan(*school.option, *tower.option, *overlapping, code=2), "overlap")
    expect_in(plan(*school.option, "--folder", "typo", "scratch", code=2), "no job named typo")
    expect_in(plan(*school.option, "--folder", "school", "/proc", code=2), "isn't on the scratch")
    expect_in(plan(*school.option, "--folder", "school", "typo", code=2), "no such file")


def test_jobs_that_are_refused():
    start_afresh()
    tower = Job("tower", "5M")
    expect_in(plan("--job", "a", "99999999", "1M", code=2), "a: no process 99999999 is running")
    expect_in(plan("--job", "a", str(os.getpid()), "1M", code=2), "would pause this watcher")
    expect_in(plan(*tower.option, "--job", "b", str(tower.pid), "1M", code=2), "a process in common")
    expect_in(plan(*tower.option, *tower.option, code=2), "two jobs are named tower")
    expect_in(plan("--job", "a", "1", "1M", code=2), "above 1")
    expect_in(plan("--job", "a", "7", "lots", code=2), "must be a size")
    expect_in(plan(code=2), "at least one --job")


test_a_deleted_file_that_two_processes_each_hold_twice_counts_once_and_a_hole_doesnt()
test_an_input_is_nobodys_and_a_result_or_a_file_that_an_outsider_holds_stays()
test_a_folder_gives_its_job_the_closed_files_and_links_add_nothing()
test_the_jobs_with_no_folder_are_named()
test_a_mapping_holds_a_file_after_its_descriptor_is_closed()
test_a_private_mapping_holds_a_deleted_scratch_file()
test_a_job_isnt_charged_for_a_library_that_an_upgrade_has_deleted()
test_a_file_thats_written_through_a_mapping_is_no_input_though_its_open_for_reading()
test_an_open_file_counts_even_if_its_path_is_too_long_to_look_up()
test_a_process_lives_on_after_its_first_thread_has_exited()
test_a_job_at_its_maximum_runs_on_though_the_allowance_is_overdrawn()
test_space_past_a_files_end_counts_and_another_file_systems_doesnt()
test_a_file_in_nested_folders_counts_once_and_waits_for_its_reader()
test_with_no_allowance_the_disk_is_the_limit()
test_the_reserve_is_100m_unless_its_given()
test_intervals_and_scratch_folders_that_are_refused()
test_folders_that_are_refused()
test_jobs_that_are_refused()
