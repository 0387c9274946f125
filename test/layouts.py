#!/usr/bin/env python3
"""Annotates docstrings that are laid out in many ways, and checks the text that Python reads."""
import ast
import os
import pathlib
import random
import re
import subprocess

BACKPORT = "   Backported to 1.0.1 (1.0.x only)."
SUMMARIES = [[], ["Does a thing."], ["Does a thing.", "And does it\nvery well."]]
SECTIONS = [[], ["Parameters\n----------\nx : int or str\n    How many.", "Returns\n-------\nint"]]

# The paragraphs that are there, and those that have to take their place.
NOTES = [
    ([], [f".. versionadded:: 2\n{BACKPORT}"]),
    ([".. versionadded:: 1"], [f".. versionadded:: 2\n{BACKPORT}"]),
    ([".. versionadded:: 1\n   For speed."], [".. versionadded:: 2\n   For speed.", BACKPORT]),
]


def laid_out(text, draw):
    """One of the docstrings that Python reads as `text`."""
    literal = re.sub(r"\n(?=.)", "\n    ", text)
    prefix = draw.choice(["", "", "r"])
    openings = ["", "\n    "]
    if not prefix:
        literal = re.sub(r"(?<=\w) ", lambda _: draw.choice([" ", " ", " \\\n", "\\\n "]), literal)
        openings += ["\\\n", "\\\n    "]
    closing = draw.choice(["", "\n    ", "\n\n    "])
    return f'{prefix}"""{draw.choice(openings)}{literal}{closing}"""'


draw, history, source = random.Random(1), pathlib.Path("history"), pathlib.Path("src")
history.mkdir()
source.mkdir()

cases = {}
for number in range(600):
    summary, (old, new), sections = map(draw.choice, [SUMMARIES, NOTES, SECTIONS])
    text = "\n\n".join(summary + old + sections)
    code = f"def f():\n    {laid_out(text, draw)}\n".replace("\n", draw.choice(["\n", "\r\n"]))
    (source / f"m{number}.py").write_bytes(code.encode())
    cases[f"m{number}"] = code, "\n\n".join(summary + new + sections)

(history / "1.txt").write_text("")
for release in ["1.0.1", "2"]:
    (history / f"{release}.txt").write_text("\n".join(f"{module}.f" for module in cases))

subprocess.run([os.environ["PROGRAM"], "history", "src"], check=True, stdout=subprocess.DEVNULL)
for module, (before, expected) in cases.items():
    after = (source / f"{module}.py").read_bytes()
    found = ast.get_docstring(ast.parse(after).body[0]).rstrip()
    assert found == expected, f"{before!r} reads as {found!r}"
    assert after.count(b"\r") == (after.count(b"\n") if "\r" in before else 0), after

subprocess.run([os.environ["PROGRAM"], "--check", "history", "src"], check=True)
