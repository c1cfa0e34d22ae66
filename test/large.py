#!/usr/bin/env python3
"""Plans for far more jobs and files than one machine's night should have."""
import os
from harness import Job, expect_in, plan, start_afresh

start_afresh()
options = []
for number in range(50):
    name, folder = f"job{number}", f"scratch/{number}"
    os.mkdir(folder)
    for file in range(1000):
        open(f"{folder}/{file}", "w").close()
    options += [*Job(name, "1M").option, "--folder", name, folder]

expect_in(plan(*options, "--allowance", "2M"), "job1: keep running", "job2: pause", "(10 of 50000)")

# As many again are nobody's, and one of those takes half the allowance.
for number in range(50):
    os.mkdir(f"scratch/old{number}")
    for file in range(1000):
        open(f"scratch/old{number}/{file}", "w").close()
with open("scratch/old49/999", "wb") as file:
    file.write(os.urandom(1 << 20))

expect_in(plan(*options, "--allowance", "2M"), "job1: pause", "Nobody's: 1.0 MiB", "(10 of 50000)")

# A job that's far down the list passes its maximum.
with open("scratch/49/999", "wb") as file:
    file.write(os.urandom(2 << 20))

report = plan(*options, "--grace", "2M")
expect_in(report, "job49: keep running", "Its maximum was raised from 1.0 MiB to 3.0 MiB.")
os.truncate("scratch/49/999", 0)

# The longest search: ten jobs that keep results share a file, and only the last of them won't fit.
open("scratch/mesh", "w").close()
for number in range(10):
    job = Job(f"keeper{number}", "1G", 'file = open("scratch/mesh", "a")\ncheckpoint()')
    options += [*job.option, "--keeps", f"keeper{number}", "1G"]

expect_in(plan(*options, "--allowance", "2M", code=1), "Short by 10.0 GiB:")
