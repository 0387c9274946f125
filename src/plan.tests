import ./testing/runs { annotated_source, docstring_after, plan_for }
import ./testing/samples { Releases }

test "a class, a later member and a later parameter get notes, and nothing else does" {
  before = """
    class A:
        '''A.'''
        def f(self, x):
            '''F.'''
        def g(self):
            '''G.'''
        def h(self): pass
        def _private(self):
            '''.. versionadded:: 0.1'''
    """

  after = """
    class A:
        '''A.

        .. versionadded:: 1.9
        '''
        def f(self, x):
            '''F.

            .. versionadded:: 1.10
               The ``x`` parameter.
            '''
        def g(self):
            '''G.

            .. versionadded:: 1.10
            '''
        def h(self): pass
        def _private(self):
            '''.. versionadded:: 0.1'''
    """

  releases: Releases = ["1.9: p.A; p.A.f; p.A.h", "1.10: p.A; p.A.f(x); p.A.g; p.A.h"]
  expect plan_for(releases, [("p/__init__.py", before), ("p.py", "("), ("tests/bad.py", "(")])
    == Plan { changes: [Change { file: "p/__init__.py", before, after }] }
  expect plan_for(releases, [("p.py", after)]) == Plan {}
}

test "a member whose class is no longer listed gets its own note" {
  plan = plan_for(["1: p.A; p.A.f", "2: p.A.f"], [("p.py", "class A:\n def f():\n  ''")])
  expect plan.changes[0].after == "class A:\n def f():\n  '''\n  .. versionadded:: 1\n  '''"
}

test "what couldn't be annotated is reported" {
  source = "def f(): 'a' 'b'\ndef g():\n '''.. deprecated:: 1 Use f.'''"
  expect plan_for(["1: p.gone", "2: p.f; p.g; p.h"], [("p.py", source)]).warnings == [
    "no definition of p.h was found",
    "p.py:1: p.f: its docstring wasn't edited, because it isn't one plain string",
    "p.py:3: p.g: the history doesn't bear out '.. deprecated:: 1 Use f.'",
  ]
}

test "a broken file, or a folder that has none of the names, is refused" {
  expect plan_for(["1: p.f"], [("p.py", "\n(")]) fails library.BadSource { location: "p.py:2", .. }
  expect plan_for(["1: p.f"], [("src/p.py", "def f(): pass")]) fails NothingFound {}
}

test "a parameter's note is removed if the parameter went when its function moved" {
  stale = "def g():\n '''\n .. versionadded:: 2\n    The ``x`` parameter.\n '''"
  plan = plan_for(["1: p.f", "2: p.f(x)", "3: p.g; moved p.f -> p.g"], [("p.py", stale)])
  expect not plan.changes[0].after.contains("``x``")
  expect plan.warnings.is_empty()
}

// Annotates a method that is as old as its class, and returns the method's docstring.
fn without_its_note(docstring: Str) -> Text {
  source = "class A:\n '''.. versionadded:: 1'''\n def f():\n  '''{docstring}'''"
  docstring_after("def ", annotated_source(["1: p.A; p.A.f"], source))
}

test "an indented note stays indented when the last line at the margin goes" {
  expect without_its_note("F.\n\n    .. versionadded:: 2\n  .. versionadded:: 1\n  ")
    == "\n  F.\n\n    .. versionadded:: 2\n  "
}

test "whatever is indented below a summary, removing a note doesn't make it the item's own" {
  summary = each("F.", "\n  F.", "\\\n  F.", "Returns:", ":returns: It.")
  block = each("", "Text.\n\n    ", ":type b: int\n    ")
    + each(".. versionadded:: 0.5", ".. deprecated:: 1 Why.")
  (above, below) = each(("", "\n\n  .. versionadded:: 1"), ("\n  More.", "\n  .. deprecated:: 1"))
  expect without_its_note("{summary}{above}\n\n    {block}{below}\n  ")
    .ends_with("\n    {block}\n  ")
}

test "a name with no line of its own gets a warning in place of its note" {
  before = "a = b = 1\nc, d = 1, 2\nd = 3\nclass A:\n '.. versionadded:: 1'\n e, f = 1, 2\n"
  plan = plan_for(["1: p.a; p.b; p.c; p.d; p.A; p.A.e"], [("p.py", before)])
  note = "#: .. versionadded:: 1\n"
  expect plan.changes.map(change => change.after) == [note + before.replace("d = 3", "{note}d = 3")]
  expect plan.warnings == [
    "p.py:1: p.b: its comment wasn't edited, because it has no line of its own",
    "p.py:2: p.c: its comment wasn't edited, because it has no line of its own",
  ]
}

test "warnings give the lines that a file had before its one-line bodies moved" {
  source = "class A: x = 1; y = 2\nclass B: \\\n z = 3  #: .. deprecated:: 1 Why.\n_, c = 1, 2\n"
  plan = plan_for(["1: p.A; p.B", "2: p.A; p.A.x; p.A.y; p.B; p.B.z; p.c"], [("p.py", source)])
  expect plan.warnings == [
    "p.py:1: p.A.y: its comment wasn't edited, because it has no line of its own",
    "p.py:3: p.B.z: the history doesn't bear out '.. deprecated:: 1 Why.'",
    "p.py:4: p.c: its comment wasn't edited, because it has no line of its own",
  ]
}

test "a one-line class that needs no note stays on its line" {
  expect plan_for(["1: p.A.x"], [("p.py", "class A: x = 1")]) == Plan {
    warnings: ["p.py:1: p.A.x: its comment wasn't edited, because it has no line of its own"],
  }
}

test "a definition that is cut short in a one-line class is refused" {
  source = "class A: pass\nclass B: def f"
  expect plan_for(["1: p.A; p.B"], [("p.py", source)]) fails library.BadSource {
    location: "p.py:2",
    ..,
  }
}

// A class that has its note, and an attribute below this comment.
fn attribute_with(comment: Str) -> Text { "class C:\n '.. versionadded:: 1'\n{comment}\n f = 1" }

test "a #: comment whose first line is deeper than the rest is done in one run" {
  comment = " #:    Hi.\n #: :param a: It.\n #: .. versionadded:: 2"
  expect annotated_source(["1: p.C", "1.0.1: p.C; p.C.f", "2: p.C; p.C.f"], attribute_with(comment))
    == attribute_with("{comment}\n #:    Backported to 1.0.1 (1.0.x only).")
}

test "a #: comment that has a lone backslash is done in one run" {
  expect annotated_source(
    ["1: p.C; p.C.f"],
    attribute_with(" #: .. versionadded:: 0.5\n #:  \\\n #: .. versionadded:: 2"),
  ) == attribute_with(" #: .. versionadded:: 1\n #:  \\")
}
