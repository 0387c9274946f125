import ./testing/runs { plan_for }
import ./testing/samples { Releases }

test "a class, a later member and a later parameter get notes, and nothing else does" {
  before = """
    class A:
        '''A.'''
        def f(self, x):
            '''F.'''
        def g(self):
            '''G.'''
        def h(self): pass
        def _private(self):
            '''.. versionadded:: 0.1'''
    """

  after = """
    class A:
        '''A.

        .. versionadded:: 1.9
        '''
        def f(self, x):
            '''F.

            .. versionadded:: 1.10
               The ``x`` parameter.
            '''
        def g(self):
            '''G.

            .. versionadded:: 1.10
            '''
        def h(self): pass
        def _private(self):
            '''.. versionadded:: 0.1'''
    """

  releases: Releases = ["1.9: p.A; p.A.f; p.A.h", "1.10: p.A; p.A.f(x); p.A.g; p.A.h"]
  expect plan_for(releases, [("p/__init__.py", before), ("p.py", "("), ("tests/bad.py", "(")])
    == Plan { changes: [Change { file: "p/__init__.py", before, after }] }
  expect plan_for(releases, [("p.py", after)]) == Plan {}
}

test "a member whose class is no longer listed gets its own note" {
  plan = plan_for(["1: p.A; p.A.f", "2: p.A.f"], [("p.py", "class A:\n def f():\n  ''")])
  expect plan.changes[0].after == "class A:\n def f():\n  '''\n  .. versionadded:: 1\n  '''"
}

test "what couldn't be annotated is reported" {
  source = "def f(): 'a' 'b'\ndef g():\n '''.. deprecated:: 1 Use f.'''"
  expect plan_for(["1: p.gone", "2: p.f; p.g; p.h"], [("p.py", source)]).warnings == [
    "no definition of p.h was found",
    "p.py:1: p.f: its docstring wasn't edited, because it isn't one plain string",
    "p.py:3: p.g: the history doesn't bear out '.. deprecated:: 1 Use f.'",
  ]
}

test "a broken file, or a folder that has none of the names, is refused" {
  expect plan_for(["1: p.f"], [("p.py", "\n(")]) fails library.BadSource { location: "p.py:2", .. }
  expect plan_for(["1: p.f"], [("src/p.py", "def f(): pass")]) fails NothingFound {}
}

test "a parameter's note is removed if the parameter went when its function moved" {
  stale = "def g():\n '''\n .. versionadded:: 2\n    The ``x`` parameter.\n '''"
  plan = plan_for(["1: p.f", "2: p.f(x)", "3: p.g; moved p.f -> p.g"], [("p.py", stale)])
  expect not plan.changes[0].after.contains("``x``")
  expect plan.warnings.is_empty()
}
