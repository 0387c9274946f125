// Where a name is defined, in a package whose __init__.py is `top`.
fn located(name: Str, top: Str) -> Text? {
  files: List<(Text, Text)> = [
    ("p/__init__.py", top),
    ("p/area.py", "def area(): pass\ndef square(): pass"),
    ("p/loop.py", "from p import *\nfrom . import x\nfrom .... import y"),
    ("p/picky.py", "__all__ = ['_f']\ndef _f(): pass\ndef square(): pass"),
    ("p/more.py", "__all__ = []\n__all__ += ['f']\ndef f(): pass\ndef square(): pass"),
    ("p/sub/_impl.py", "from ..area import square\nclass A:\n def f(): pass"),
  ]

  sources = Map.of_pairs(files)
  var library = Library(sources.keys())
  found = try library.find(name, file => copy sources.get(file) else panic("no such file"))
  "{found.place.module}:{found.place.local_name}"
}

test "imports are followed to the definition" {
  expect located("p.B.f", "from .sub._impl import (square, A as B,); x = 1") == "p.sub._impl:A.f"
  expect located("p.square", "from p.sub._impl import *") == "p.area:square"
  expect located("p.square", "def f():\n from .area import square") is none
}

test "a function can have its module's name" {
  top = "from .area import {each("area", "*")}"
  expect located("p.area", top) == "p.area:area"
  expect located("p.area.square", top) == "p.area:square"
}

test "a star takes only what a module exports" {
  top = "from .area import *\nfrom .picky import *"
  expect located("p.square", top) == "p.area:square"
  expect located("p._f", top) == "p.picky:_f"
}

test "imports that go round in a circle, or out of the folder, find nothing" {
  expect located(each("p.x", "p.y"), "from .loop import *") is none
}

test "a star doesn't take what an __all__ that grows leaves out" {
  expect located("p.square", "from .area import *\nfrom .more import *") == "p.area:square"
}

test "a stand-in for an import that failed isn't the definition" {
  expect located("p.square", "try:\n from .area import square\nexcept ImportError:\n square = None")
    == "p.area:square"
}

test "a file that Python can't import isn't a module" {
  expect Library(["p/m.old.py", "p.m.py", "p/m.py"]).files.values() == ["p/m.py"]
}
