#!/usr/bin/env python3
"""Annotates functions and classes whose docstrings may be data, and has Python run the result."""
import inspect
import itertools
import os
import pathlib
import re
import runpy
import subprocess

NAMES = ["t_WORD", "p_sum", "t_", "tt_WORD", "at_end", "T_WORD", "p"]
SIGNATURES = [
    "t", "p", "t: Token = None", "p, /", "*, t", "\n  t,  # a, b\n",
    "", "token", "*t", "**p", "t, p", "t, _state", "p, *rest", "a=lambda t, p: 0",
]
BODIES = [" pass", r" r'\d+'", "\n  return", "\n  '''a : b\n    | c'''", "\n  '.. versionadded:: 1'"]

SLOTS = [
    "__slots__ = ('x', #)",
    "__slots__ = #",
    "__slots__: list = [\n  'x',\n  u#,\n]",
    "__slots__ = {#: 'Its text.'}",
    "__slots__ = {'x': #}",
    "__slots__ = fields = ('x',) + (#,)",
    "fields = __slots__ = #, 'x'",
    "__slots__ = ('x',); __slots__ += (#,)",
    "__slots__ = ['x']; __slots__.append(#)",
    "__slots__ = ('x',); fields = (#,)",
    "fields = (#,); __slots__ = ('x',)",
    "__slots__ = ('x ' + #).split()",
    "if True:\n  __slots__ = (#,)",
    "class Inner:\n  __slots__ = (#,)",
    "class Inner: pass\n __slots__ = (#,)",
    "def __init__(self): __slots__ = (#,)",
]
SLOT_NAMES = ["'__doc__'", '"__doc__"', "'__doc__ y'", "'__dict__'", "'my__doc__'"]


def modules():
    """Each module's source, and the name in it to list."""
    for name, signature, body in itertools.product(NAMES, SIGNATURES, BODIES):
        yield f"Token = str\ndef {name}({signature}):{body}\n", name
        yield f"Token = str\nclass L:\n async def {name}(self, {signature}):{body}\n", f"L.{name}"
    for slots, name, gap in itertools.product(SLOTS, SLOT_NAMES, ["\n ", " "]):
        yield f"class C:{gap}{slots.replace('#', name)}\n", "C"


def load(path, name):
    head, *rest = name.split(".")
    found = runpy.run_path(str(path))[head]
    return getattr(found, rest[0]) if rest else found


def has_data_for_docstring(found):
    if inspect.isclass(found):
        return inspect.ismemberdescriptor(vars(found)["__doc__"])
    others = [
        {parameter.VAR_POSITIONAL: "*", parameter.VAR_KEYWORD: "**"}.get(parameter.kind, name)
        for name, parameter in inspect.signature(found).parameters.items()
        if name != "self"
    ]
    return found.__name__.startswith(("t_", "p_")) and others in (["t"], ["p"])


history, source, cases = pathlib.Path("history"), pathlib.Path("src"), {}
history.mkdir()
source.mkdir()
for number, (code, name) in enumerate(modules()):
    path = source / f"m{number}.py"
    path.write_text(code)
    try:
        cases[f"m{number}.{name}"] = path, name, code, has_data_for_docstring(load(path, name))
    except (SyntaxError, TypeError):
        path.unlink()  # Python refuses this combination.

(history / "2.txt").write_text("\n".join(cases))
command = [os.environ["PROGRAM"], "history", "src"]
warnings = subprocess.run(command, check=True, capture_output=True, text=True).stderr
subprocess.run(command + ["--check"], check=True, capture_output=True)

for path, name, before, is_data in cases.values():
    if is_data:
        assert path.read_text() == before, f"{before!r} became {path.read_text()!r}"
    else:
        assert ".. versionadded:: 2" in (load(path, name).__doc__ or ""), f"{before!r} has no note"

expected = [listed for listed, (*_, is_data) in cases.items() if is_data]
assert sorted(re.findall(r"\.py:\d+: (\S+):", warnings)) == sorted(expected)
