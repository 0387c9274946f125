#!/usr/bin/env python3
"""Compares --list with what Python finds when it imports drawn packages. Then it annotates those,
and copies of real packages, from their own listings, and lists them again.

Name other importable packages as arguments to try those.
"""
import importlib
import importlib.util
import inspect
import os
import pathlib
import random
import shutil
import subprocess
import sys

REAL = sys.argv[1:] or ["asyncio", "collections", "concurrent", "email", "logging", "unittest"]
MODULES = ["_a", "b", "_c", "d", "__init__"]
sys.dont_write_bytecode = True
sys.path.insert(0, "src")


def run(*arguments):
    return subprocess.run([os.environ["PROGRAM"], *arguments], check=True, capture_output=True, text=True)


def check_round_trip(package):
    listing = run("--list", package, "src").stdout
    lines = listing.splitlines()
    assert lines == sorted(lines, key=str.encode)
    assert len({line.split("(")[0].split()[0] for line in lines}) == len(lines)
    if lines:
        pathlib.Path("history").mkdir(exist_ok=True)
        pathlib.Path("history/1.0.txt").write_text(listing)
        assert "no definition" not in run("history", "src").stderr, package
        assert run("--list", package, "src").stdout == listing, package
    return lines


def draw_class(rng, name, bases):
    """Each method's parameter says which class it's from."""
    bases = ", ".join(rng.sample(bases, min(len(bases), rng.randrange(4))))
    methods = rng.sample(["__init__", "m", "n", "_o"], rng.randrange(3))
    body = [f"    def {method}(self, of_{name}): pass" for method in methods]
    if rng.random() < 0.2:
        body.append(f"    class N:\n        def k(self, of_{name}): pass")
    return "\n".join([f"class {name}({bases}):", *(body or ["    pass"])])


def draw_module(rng, package, module, earlier):
    """Runs each statement as it's drawn, and keeps those that Python accepts."""
    scope = {"__name__": f"{package}.{module}", "__package__": package, "TYPE_CHECKING": False}
    statements, deleted = ["from typing import TYPE_CHECKING"], set()
    for number in range(rng.randrange(12)):
        name = f"{rng.choice(['', '', '_'])}x{module.strip('_')}{number}"
        bound = [known for known in scope if "x" in known]
        bases = [known for known in bound if inspect.isclass(scope[known])]
        choices = [f"def {name}(a, *, of_{name}=1): pass", f"{name}, _ = 1, 2"]
        if earlier:
            other = importlib.import_module(f"{package}.{rng.choice(earlier)}")
            origin = rng.choice([other.__name__, other.__name__.removeprefix(package)])
            theirs = [known for known in vars(other) if "x" in known]
            choices += [f"from {origin} import *"]
            choices += [f"from {origin} import {known} as {name}" for known in theirs[-1:]]
            bases += [f"{other.__name__}.{known}" for known in theirs if inspect.isclass(vars(other)[known])]
            statements.append(f"import {other.__name__}")
            exec(statements[-1], scope)
        if bound:
            choices.append(f"del {rng.choice(bound)}")
        statement = rng.choice(choices + [draw_class(rng, name, bases) for _ in range(4)])
        if rng.random() < 0.1:
            guard = rng.choice(["TYPE_CHECKING", "__name__ == '__main__'"])
            statement = f"if {guard}:\n    " + statement.replace("\n", "\n    ")
        try:
            exec(statement, scope)
            statements.append(statement)
        except TypeError:  # Python refuses the order of those bases.
            pass
    if rng.random() < 0.3:
        statements.append(f"__all__ = {[known for known in scope if 'x' in known and rng.random() < 0.6]}")
    return "\n".join(statements) + "\n"


def lines_for(name, value, dropped=0):
    if inspect.isfunction(value):
        yield f"{name}({', '.join(list(inspect.signature(value).parameters)[dropped:])})"
    elif inspect.isclass(value):
        yield from lines_for(name, value.__init__, 1)
        for member in dir(value):
            if not member.startswith("_"):
                yield from lines_for(f"{name}.{member}", getattr(value, member), 1)
    else:
        yield name


def expected_lines(package):
    for module in [importlib.import_module(package + suffix) for suffix in ["", ".b", ".d"]]:
        own = "x" if module.__name__ == package else "x" + module.__name__[-1]
        source = pathlib.Path(module.__file__).read_text()
        default = [
            name
            for name in vars(module)
            if name.startswith(own) and (own == "x" or f" as {name}\n" not in source)
        ]
        for name in getattr(module, "__all__", default):
            yield from lines_for(f"{module.__name__}.{name}", getattr(module, name))


for seed in range(300):
    rng, package = random.Random(seed), f"p{seed}"
    folder = pathlib.Path("src", package)
    folder.mkdir(parents=True)
    for at, module in enumerate(MODULES):
        importlib.invalidate_caches()
        (folder / f"{module}.py").write_text(draw_module(rng, package, module, MODULES[:at]))

    for name in [name for name in sys.modules if name.split(".")[0] == package]:
        del sys.modules[name]
    importlib.invalidate_caches()
    expected = sorted(expected_lines(package))
    found = check_round_trip(package)
    assert found == expected, f"{package}: {sorted(set(found) ^ set(expected))}"
    shutil.rmtree(folder)

for package in REAL:
    folder = pathlib.Path(importlib.util.find_spec(package).origin).parent
    shutil.copytree(folder, f"src/{package}", ignore=shutil.ignore_patterns("__pycache__"))
    assert check_round_trip(package), package
