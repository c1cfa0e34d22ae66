#!/usr/bin/env python3
"""Runs the examples in README.md as they're shown."""
import os
import pathlib
import re
import shutil
import subprocess
import tempfile
from harness import PROGRAM, expect, expect_in, start_afresh

README = (pathlib.Path(__file__).resolve().parents[1] / "README.md").read_text()
TWO_JOBS, UNDER_TMUX = re.findall(r"```sh\n(.*?)```", README, re.DOTALL)
[EXPLANATION] = re.findall(r"```text\n(.*?)```", README, re.DOTALL)


def test_an_example(commands, *words):
    start_afresh()
    os.mkdir("out")
    os.symlink(PROGRAM, "out/lastgig")
    with tempfile.TemporaryDirectory() as home:  # This keeps clear of the user's own tmux.
        environment = {"PATH": os.environ["PATH"], "HOME": home, "TMUX_TMPDIR": home}
        done = subprocess.run(["sh", "-ec", commands], env=environment, capture_output=True, text=True, timeout=60)
    expect(done.returncode == 0, done)
    expect_in(done.stdout, *words, "Every job has finished.")


test_an_example(TWO_JOBS, EXPLANATION, "bridge: resume.")
if shutil.which("tmux"):
    test_an_example(UNDER_TMUX, "tower: keep running.")
