#!/usr/bin/env python3
"""Annotates copies of real packages, and has Python's own parser judge the result.

Name other importable packages as arguments to try those.
"""
import ast
import importlib.util
import os
import pathlib
import re
import subprocess
import sys

PACKAGES = sys.argv[1:] or ["asyncio", "concurrent", "email", "http", "json", "logging", "xml"]
DEFINITIONS = (ast.ClassDef, ast.FunctionDef, ast.AsyncFunctionDef)
ANNOUNCEMENT = re.compile(rb"(\.\. versionchanged:: \S+)\s+Added the .* parameters?\.")


def definitions(node, prefix):
    for child in node.body:
        if isinstance(child, DEFINITIONS):
            yield f"{prefix}.{child.name}", child
        if isinstance(child, ast.ClassDef):
            yield from definitions(child, f"{prefix}.{child.name}")


def constants(tree, module):
    targets = [node.targets[0] for node in tree.body if isinstance(node, ast.Assign)]
    return [f"{module}.{t.id}" for t in targets if isinstance(t, ast.Name) and t.id.isupper()]


def code_and_docs(source):
    tree, docs = ast.parse(source), []
    for node in ast.walk(tree):
        if isinstance(node, (ast.Module, *DEFINITIONS)):
            doc = ast.get_docstring(node)
            docs.append((doc or "").split())
            if doc is not None:
                del node.body[0]
        # A string by itself may document the assignment above it.
        if isinstance(node, ast.Expr) and isinstance(getattr(node.value, "value", None), str):
            node.value.value = ""
    return ast.dump(tree), docs


def keeps_words(old, new):
    """Whether all the old words are still there in order, apart from directives' headings."""
    rest = iter(new)
    return all(
        word in rest
        for before, word in zip([""] + old, old)
        if word != ".." and not word.endswith("::") and not before.endswith("::")
    )


originals, old_names, new_names = {}, [], []
for package in PACKAGES:
    folder = pathlib.Path(importlib.util.find_spec(package).origin).parent
    for file in sorted(folder.rglob("*.py")):
        relative = file.relative_to(folder.parent)
        module = ".".join(relative.with_suffix("").parts).removesuffix(".__init__")
        if not all(part.isidentifier() for part in module.split(".")):
            continue
        path, source = "src" / relative, file.read_bytes()
        path.parent.mkdir(parents=True, exist_ok=True)
        path.write_bytes(source)
        originals[path] = module, source
        tree = ast.parse(source)
        new_names += constants(tree, module)
        for name, node in definitions(tree, module):
            (old_names if isinstance(node, ast.ClassDef) else new_names).append(name)

history = pathlib.Path("history")
history.mkdir()
(history / "99.9.txt").write_text("\n".join(old_names))
(history / "99.10.txt").write_text("\n".join(old_names + new_names))
subprocess.run([os.environ["PROGRAM"], "history", "src"], check=True, stdout=subprocess.DEVNULL)

# This history lists no parameters, so it bears out none of the packages' own announcements.
check = subprocess.run([os.environ["PROGRAM"], "--check", "history", "src"], capture_output=True)
announced = [found for _, source in originals.values() for found in ANNOUNCEMENT.findall(source)]
assert sorted(re.findall(rb"doesn't bear out '(.*)'", check.stderr)) == sorted(announced)
assert (check.returncode, check.stdout) == (1 if announced else 0, b"")

for path, (module, before) in originals.items():
    after = path.read_bytes()
    (old_code, old_docs), (new_code, new_docs) = code_and_docs(before), code_and_docs(after)
    assert old_code == new_code, f"{path}: the code changed"
    assert all(map(keeps_words, old_docs, new_docs)), f"{path}: a docstring lost words"

    is_noted = {}
    for name, node in definitions(ast.parse(after), module):
        heading = ".. versionadded:: " + ("99.9" if name in old_names else "99.10")
        is_noted[name] = is_noted.get(name) or heading in (ast.get_docstring(node) or "")
    for name, has_note in is_noted.items():
        owner = name.rpartition(".")[0]
        is_as_old_as_class = name in old_names and owner != module
        assert has_note != is_as_old_as_class, name
