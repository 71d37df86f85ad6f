#!/usr/bin/env python3
"""Runs README.md's examples in order, and checks that each prints what's shown below it."""
import os, pathlib, re, subprocess
from subprocess import PIPE, STDOUT

readme = pathlib.Path(__file__).resolve().parent.parent.joinpath("README.md").read_text("utf-8")
examples = re.findall(r"```sh\n(.*?)```\n```text\n(.*?)```", readme, re.DOTALL)
assert len(examples) == readme.count("```sh") > 0

environment = {**os.environ, "hut": os.environ["PROGRAM"]}
for commands, shown in examples:
    run = subprocess.run(["sh", "-ec", commands], env=environment, stdout=PIPE, stderr=STDOUT, text=True)
    assert (run.returncode, run.stdout) == (0, shown), run
