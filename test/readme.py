#!/usr/bin/env python3
"""Runs README.md's example with the built program, $PROGRAM, and compares what it prints."""
import os
import re
import shutil
import subprocess

from harness import ROOT


def blocks(language):
    return re.findall(rf"^```{language}\n(.*?)^```", (ROOT / "README.md").read_text(), re.M | re.S)


assert blocks("json") == [(ROOT / "example" / name).read_text() for name in ["v1.json", "v2.json"]]

shutil.copytree(ROOT / "example", "example")
os.mkdir("tmp")
os.symlink(os.environ["PROGRAM"], "tmp/layout-push")
script = "".join(blocks("sh")).replace("stet build -o tmp/layout-push\n", "")
script = script.replace("8080", os.environ["PORT"])

run = subprocess.run(["sh", "-c", script], capture_output=True, text=True, timeout=120)
assert (run.returncode, run.stdout, run.stderr) == (0, "".join(blocks("text")), ""), run
