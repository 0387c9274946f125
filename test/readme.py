#!/usr/bin/env python3
"""Runs README.md's example as it's shown there, and compares the result with what it shows."""
import os
import pathlib
import re
import subprocess

readme = (pathlib.Path(__file__).parent.parent / "README.md").read_text()


def blocks(language):
    return re.findall(rf"^```{language}\n(.*?)^```$", readme, re.MULTILINE | re.DOTALL)


os.mkdir("bin")
os.symlink(os.environ["PROGRAM"], "bin/available-since")
os.environ["PATH"] = os.path.abspath("bin") + os.pathsep + os.environ["PATH"]
run = subprocess.run(["sh", "-ec", "".join(blocks("sh"))], capture_output=True, text=True)
assert (run.returncode, run.stdout, run.stderr) == (0, "updated shapes.py\n", ""), run
assert [pathlib.Path("src/shapes.py").read_text()] == blocks("python")
