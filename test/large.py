#!/usr/bin/env python3
"""Runs the built program on 200 releases of a library that grows to 20,000 methods."""
import os
import pathlib
import subprocess

RELEASES, CLASSES, METHODS = 200, 200, 100
history, source = pathlib.Path("history"), pathlib.Path("src/big.py")
history.mkdir()
source.parent.mkdir()

# Every tenth release begins a branch, and adds five methods to each class. Each release but the
# first renames a class.
for release in range(RELEASES):
    branch, patch = divmod(release, 10)
    lines = [f"moved big.Old{release} -> big.C{release}"] if release else []
    for number in range(CLASSES):
        name = f"big.C{number}" if number <= release else f"big.Old{number}"
        lines += [name] + [f"{name}.m{method}(a, b, c)" for method in range(5 * branch + 5)]
    (history / f"1.{branch}.{patch}.txt").write_text("\n".join(lines))

body = "".join(f"    def m{method}(self, a, b, c):\n        pass\n" for method in range(METHODS))
source.write_text("".join(f"class C{number}:\n{body}" for number in range(CLASSES)))

subprocess.run([os.environ["PROGRAM"], "history", "src"], check=True)
subprocess.run([os.environ["PROGRAM"], "--check", "history", "src"], check=True)

text = source.read_text()
assert text.count(".. versionchanged::") == CLASSES - 1
assert text.count(".. versionadded:: 1.0.0\n") == CLASSES
for branch in range(1, RELEASES // 10):
    assert text.count(f".. versionadded:: 1.{branch}.0\n") == 5 * CLASSES
assert "parameter" not in text

# With an older note on everything, only those of the oldest release's classes and methods stay.
older = '""".. versionadded:: 0.7"""'
body = body.replace("pass", older)
source.write_text("".join(f"class C{number}:\n    {older}\n{body}" for number in range(CLASSES)))
subprocess.run([os.environ["PROGRAM"], "--keep-older", "history", "src"], check=True)
kept = source.read_text()
assert kept.count(".. versionadded:: 0.7") == 6 * CLASSES
for branch in range(1, RELEASES // 10):
    assert kept.count(f".. versionadded:: 1.{branch}.0\n") == 5 * CLASSES

# A subclass of each class doubles the listing, and its members need neither notes nor warnings.
source.write_text(text + "".join(f"class D{n}(C{n}):\n    pass\n" for n in range(CLASSES)))
listing = subprocess.check_output([os.environ["PROGRAM"], "--list", "big", "src"], text=True)
assert len(listing.splitlines()) == 2 * CLASSES * (METHODS + 1)
assert {line for line in listing.splitlines() if ".C" in line} == set(lines[1:])

pathlib.Path("own").mkdir()
pathlib.Path("own/1.txt").write_text(listing)
assert subprocess.run([os.environ["PROGRAM"], "own", "src"], check=True, capture_output=True).stderr == b""
