#!/usr/bin/env python3
"""Has a job hold a file in every pair of ways, and checks what it's charged against the rule."""
import itertools
from harness import Job, expect, may_follow_mappings, plan, start_afresh

# Each way of holding `path`, and whether it can write to the file.
WAYS = {
    "kept.append(open(path, 'ab'))": True,
    "kept.append(open(path))": False,
    "kept.append(os.open(path, os.O_PATH))": False,
    "map_file(open(path, 'r+b'), mmap.PROT_WRITE, mmap.MAP_SHARED)": True,
    "map_file(open(path), mmap.PROT_READ, mmap.MAP_SHARED)": False,
    "map_file(open(path), mmap.PROT_WRITE, mmap.MAP_PRIVATE)": False,
}
PATHS = ["plain", "odd\n name (deleted)", "n" * 255, "/".join(["d" * 200] * 21)]


def test_a_file(ways, path, is_deleted):
    start_afresh()
    job = Job("job", "9M", f"""
*folders, path = ["scratch", *{path!r}.split("/")]
for folder in folders:
    os.makedirs(folder, exist_ok=True)
    os.chdir(folder)
with open(path, "wb") as file:
    file.write(os.urandom(4096))
kept = []
{"; ".join(ways)}
if {is_deleted}:
    os.unlink(path)
checkpoint()
""")
    report = plan(*job.option)
    job.kill()
    is_owned = is_deleted or any(WAYS[way] for way in ways)
    is_reported = "Not counted: " in report
    is_mapped_without_a_name = any("map_file" in way for way in ways) and (is_deleted or path != "plain")
    if is_reported and is_mapped_without_a_name and not may_follow_mappings():
        return  # Only root can measure it.
    held = "It holds 4.0 KiB" if is_owned else "It holds 0 B"
    expect(held in report and not is_reported, (ways, path[:20], is_deleted, report))


pairs = itertools.combinations_with_replacement(WAYS, 2)
for case in itertools.product(pairs, PATHS, [False, True]):
    test_a_file(*case)
