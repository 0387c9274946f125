#!/usr/bin/env python3
"""Publishes a function in many ways, and checks the note on the one that Python imports."""
import importlib
import inspect
import itertools
import os
import pathlib
import subprocess
import sys

FUNCTION = "def f():\n    pass\n"

# Ways for `core` to get f from `_real`. `_decoy` has a namesake that it doesn't export.
ROUTES = [
    "from ._real import f\n",
    "from ._real import *\nfrom ._decoy import *\n",
    "from ._decoy import f\nfrom ._real import *\n",
    "try:\n    from ._real import f\nexcept ImportError:\n    f = None\n",
    "f = None\ntry:\n    from ._real import f\nexcept ImportError:\n    pass\n",
    "from ._decoy import f\n" + FUNCTION,
]
EXPORTS = [
    "__all__ = ['g']",
    "__all__: list[str] = ['g']",
    "__all__ = []\n__all__ += ['g']",
    "__all__ = []\n__all__.append('g')",
    "__all__ = []\n__all__.extend(('g',))",
]

# Other public names for the function, with the file and the line that make each.
ALIASES = [
    ("core.a", "core", "from .core import f as a\n"),
    ("core.z", "core", "from .core import f as z\n"),
    ("compat.old", "compat", "from .core import f as old\n"),
]

listings, cases = {1: [], 2: [], 3: []}, {}
for number, case in enumerate(itertools.product(ROUTES, EXPORTS, ALIASES, [1, 3])):
    route, exports, (alias, alias_file, alias_line), alias_since = case
    package = f"p{number}"
    files = {"_real": FUNCTION, "_decoy": f"{exports}\ng = 0\n{FUNCTION}", "core": route}
    files[alias_file] = files.get(alias_file, "") + alias_line
    pathlib.Path("src", package).mkdir(parents=True)
    pathlib.Path("src", f"{package}._real.py").write_text(FUNCTION)
    for module, text in files.items():
        pathlib.Path("src", package, f"{module}.py").write_text(text)

    cases[package] = case
    for name, since in [("core.f", 2), (alias, alias_since)]:
        for release in range(since, 4):
            listings[release].append(f"{package}.{name}")

pathlib.Path("history").mkdir()
for release, names in listings.items():
    pathlib.Path("history", f"{release}.txt").write_text("\n".join(names))

subprocess.run([os.environ["PROGRAM"], "history", "src"], check=True, stdout=subprocess.DEVNULL)
sys.path.insert(0, "src")
for package, case in cases.items():
    doc = importlib.import_module(f"{package}.core").f.__doc__
    _, _, (alias, _, _), alias_since = case
    expected = f".. versionadded:: 2\n   Available as ``{package}.{alias}`` since {alias_since}."
    assert inspect.cleandoc(doc or "") == expected, f"{case} gives {doc!r}"
