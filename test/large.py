#!/usr/bin/env python3
"""Plans for far more jobs and files than one machine's night should have."""
import os
from harness import Job, expect_in, plan

options = []
for number in range(50):
    name, folder = f"job{number}", f"scratch/{number}"
    os.mkdir(folder)
    for file in range(1000):
        open(f"{folder}/{file}", "w").close()
    options += [*Job(name, "1M", "checkpoint()").option, "--folder", name, folder]

expect_in(plan(*options, "--allowance", "2M"), "job1: keep running", "job2: pause", "(10 of 50000)")
