fn survey_of(files: [(Text, Text)], top: Str = "p") -> Survey {
  sources = Map.of_pairs(files)
  Survey.of(top, sources.keys(), file => copy sources.get(file) else panic("no such file"))
}

// The lines for a source that deserves no warning.
fn listed(files: [(Text, Text)]) -> Text {
  survey = survey_of(files)
  expect survey.warnings.is_empty()
  survey.lines.join("; ")
}

fn listed_in(source: Str) -> Text { listed([("p.py", source)]) }

test "a lone module's functions, constants and classes are listed, sorted by bytes" {
  source = """
    from os.path import join
    LIMIT: int = 10
    _cache = \{}
    def plot(shape, /, size: tuple[int, int] = (1, 2), *, sep=", ", _depth=0, **options):
        def inner(): pass
    async def close(): pass
    class Circle:
        sides = 0
        def __init__(self, radius, *rest):
            self.radius = radius
            self._area = None
        @property
        def area(self): pass
        @staticmethod
        def parse(text): pass
        @classmethod
        def unit(cls): pass
        class Style:
            colour: str
    """

  expect survey_of([("p.py", source), ("other.py", "def f(): pass")]) == Survey {
    lines: [
      "p.Circle(radius, *rest)",
      "p.Circle.Style",
      "p.Circle.Style.colour",
      "p.Circle.area",
      "p.Circle.parse(text)",
      "p.Circle.radius",
      "p.Circle.sides",
      "p.Circle.unit()",
      "p.LIMIT",
      "p.close()",
      "p.plot(shape, size, sep, **options)",
    ],
  }
}

test "only public modules are read" {
  other = each(
    "p/_m.py",
    "p/_sub/m.py",
    "p/__main__.py",
    "p/tests.py",
    "p/sub/tests/m.py",
    "p/conftest.py",
    "p/my-script.py",
    "p/m/hidden_by_m.py",
    "p/m.pyi",
    "p.py",
    "px.py",
    "px/m.py",
  )

  files: List<(Text, Text)> = [
    ("p/__init__.py", ""),
    ("p/m.py", "a = 1"),
    ("p/sub/testsuite.py", "b = 1"),
    (other, "("),
  ]
  expect listed(files) == "p.m.a; p.sub.testsuite.b"
}

test "the top name may be one that would be private below it" {
  top = each("_p", "tests")
  expect survey_of([("{top}/m.py", "a = 1")], top).lines == ["{top}.m.a"]
}

test "only a top package or a lone module can be listed" {
  files: List<(Text, Text)> = [("p/m/n.py", "a = 1"), ("docs/a.txt", ""), ("a-b.py", "a = 1")]
  expect survey_of(files, each("q", "p.m", "p/m", "m", "docs", "a-b")) fails NoSuchPackage { .. }
}

test "the definitions that would get a name's notes are combined" {
  expect listed_in("if x:\n def f(a, b): pass\nelse:\n def f(c, a): pass\nf = wrap(f)")
    == "p.f(a, b, c)"
  overloads = "@overload\ndef f(a): ...\n@overload\ndef f(b): ...\n"
  expect listed_in(overloads) == "p.f(a, b)"
  expect listed_in("{overloads}def f(c): pass") == "p.f(c)"
  expect listed_in("if x:\n class A:\n  a = 1\nelse:\n class A:\n  b = 1") == "p.A; p.A.a; p.A.b"
}

test "every name that a statement assigns is a constant" {
  source = each(
    "a = b = 1",
    "a, b = 1, 2",
    "(a, [*b]), _ = x",
    "a = 1; b: int;",
    "if (c := 1): a = 1\nelse: b = 2",
    "if c := 1: a = b = 1",
    "type a[T] = x\ntype b = y",
    "a = x[c, d] = b = f(c, d).e = lambda c, d=1: 0",
    "a = b = c == d",
    "a = b = c, d <= e",
    "a: c = 1\nb = 1\nc += 1\nmatch c, d:\n case c, d: pass",
  )

  expect listed_in(source) == "p.a; p.b"
}

test "attributes are found in one-line bodies, and whatever __init__ calls self" {
  source = """
    class A: a = 1
    class B:
        def __init__(this, other): this.a, this.b = other.c = 1, 2
        def reset(self): self.d = 1
    """

  expect listed_in(source) == "p.A; p.A.a; p.B(other); p.B.a; p.B.b; p.B.reset()"
}

test "an __all__ offers just its names, and a definition is listed under each of its own" {
  top = """
    from . import core
    from ._impl import run as start, stop
    from .core import C
    __all__ = ["C", "core", "ghost", "start"]
    def unlisted(): pass
    """

  files: List<(Text, Text)> = [
    ("p/__init__.py", top),
    ("p/_impl.py", "def run(job): pass\ndef stop(): pass"),
    ("p/core.py", "from ._impl import stop\nclass C:\n    def m(self, a): pass"),
    ("p/tests/__init__.py", ""),
    ("p/tests/test_core.py", "def test_it(): pass"),
    ("p/conftest.py", "def fixture(): pass"),
  ]

  expect survey_of(files) == Survey {
    lines: ["p.C", "p.C.m(a)", "p.core.C", "p.core.C.m(a)", "p.start(job)"],
    warnings: ["p.ghost is in __all__, but leads to no definition or module in p"],
  }
}

test "an __all__ may offer a private name or an imported one, even in a plain module" {
  module = "from ._a import f\n__all__ = ['_g']\n__all__ += ('f',)\n_g = 1\nh = 2"
  expect listed([("p/m.py", module), ("p/_a.py", "def f(): pass")]) == "p.m._g; p.m.f()"
}

test "a module in __all__ gets neither a line nor a warning" {
  binding = each(
    "from . import _a as x",
    "import p._a as x",
    "from . import _folder as x",
    "import os, p as x",
  )

  module = "{binding}\n__all__ = ['x']"
  expect listed([("p/m.py", module), ("p/_a.py", "a = 1"), ("p/_folder/b.py", "")]) == ""
}

test "a name in __all__ that leads out of the package, or isn't a name, gets a warning" {
  leaf = each("os", "f", "A.b", "", "a b")
  module = "import os\nfrom q import f\nclass A:\n b = 1\n__all__ = ['{leaf}']"
  expect survey_of([("p.py", module), ("q.py", "def f(): pass")])
    == Survey { warnings: ["p.{leaf} is in __all__, but leads to no definition or module in p"] }
}

test "an __all__ of plain strings is understood however it's written" {
  declaration = each(
    "__all__: list[str]\n__all__ = [u'ab', r'''c''']",
    "__all__ = 'a' 'b', 'c'",
    "__all__ = ['d'] + more\n__all__ = ['ab'] + ['c']",
    "if x:\n __all__ = ['ab']\nelse: __all__ = ['c']",
    "__all__ = ['ab']\nif x: __all__.append('c')",
  )

  expect listed_in("{declaration}\nab = c = d = 1") == "p.ab; p.c"
}

test "any other __all__ is passed over" {
  declaration = each(
    "__all__ = [f'\{x}']",
    "__all__ = ['a', *more]",
    "__all__ = ['a']\n__all__ += m.__all__",
    "__all__ = more\nif x:\n __all__ = ['a']",
    "__all__: list[str]",
  )

  expect listed_in("{declaration}\na = b = 1") == "p.a; p.b"
}

test "a package offers what it imports from inside itself, and a plain module doesn't" {
  imports = "from p._a import f, g as _g, _h as h\nfrom os import sep\nfrom . import _a as a"
  files: List<(Text, Text)> = [
    ("p/__init__.py", "{imports}\n{each("", "__all__ = ['f'] + more")}"),
    ("p/m.py", imports),
    ("p/_a.py", "f = 1\ng = 2\n_h = 3"),
  ]

  expect listed(files) == "p.f; p.h"
}

test "a star brings what Python's would, even round a circle" {
  files: List<(Text, Text)> = [
    ("p/__init__.py", "from ._a import *\nfrom os import *\nfrom .... import *"),
    ("p/_a.py", "from ._b import *\nfrom ._b import named\nfrom p import *\nimport os\nown = 1"),
    ("p/_b.py", "__all__ = ['shown', '_shown', 'ghost']\nshown = 1\n_shown = 2\nnamed = 3\nx = 4"),
  ]

  expect listed(files) == "p.named; p.own; p.shown"
}

test "a stand-in for an import that failed isn't a constant" {
  statement = each("import numpy", "from x import numpy")
  expect listed_in("try:\n {statement}\nexcept ImportError:\n numpy = None\nA = None") == "p.A"
}

test "a name that is both a member and a module's has one line" {
  files: List<(Text, Text)> = [
    ("p/__init__.py", "from .C import C"),
    ("p/C.py", "class C:\n def f(self, a): pass\ndef f(b): pass"),
  ]

  expect listed(files) == "p.C; p.C.C; p.C.C.f(a); p.C.f(b)"
}

test "a private module is only read if an offered name leads to it" {
  broken: List<(Text, Text)> = [("p/_a.py", "(")]
  expect listed(broken + [("p/m.py", "from ._a import f\ng = 1")]) == "p.m.g"
  expect survey_of(broken + [("p/__init__.py", "from ._a import f")]) fails library.BadSource { .. }
}

test "what is deleted, or only bound for a type checker or a script, is left out" {
  top = """
    from typing import TYPE_CHECKING
    from ._a import *
    if TYPE_CHECKING:
        from ._a import Hint
    else:
        MODE = 1
    scratch = 1
    del scratch
    if __name__ == "__main__":
        result = f(1)
    """

  private = "__all__ = ['f']\ndef f(x): pass\ndef g(): pass\nclass Hint: pass"
  expect listed([("p/__init__.py", top), ("p/_a.py", private)]) == "p.MODE; p.f(x)"
}

test "a guard hides all of its block, and nothing else" {
  guard = each(
    "if TYPE_CHECKING",
    "if (t.TYPE_CHECKING)",
    "if x: pass\nelif TYPE_CHECKING",
    "if __name__ == '__main__'",
    `if "__main__" == __name__`,
  )

  expect listed_in(
    "a = 1\n{guard}:\n if x:\n  b = 1\n def c(): pass\n a = 2\n del a\n d = 1\nd = 2"
  ) == "p.a; p.d"
}

test "other conditions hide nothing" {
  condition = each("not TYPE_CHECKING", "TYPE_CHECKING or x", "__name__ != '__main__'")
  expect listed_in("if {condition}:\n a = 1") == "p.a"
}

test "del removes a name until it's bound again" {
  bound = "a = 1\nb = 1\nc = 1\n"
  expect listed_in("{bound}del {each("a, b", "(a, b,)", "[a], b")}") == "p.c"
  expect listed_in("{bound}del a[b, c], (a).b\ndel c\nc = 2") == "p.a; p.b; p.c"
  expect listed_in("a = 1\ndef f():\n del a") == "p.a; p.f()"
}

test "a class's members can be deleted or guarded too" {
  expect listed_in("a = 1\nclass C:\n a = 1\n b = 1\n del a\n if TYPE_CHECKING:\n  c: int")
    == "p.C; p.C.b; p.a"
}

test "an __all__ may offer a guarded name, but not a deleted one" {
  source = "__all__ = ['C', 'a']\nif TYPE_CHECKING:\n class C:\n  b = 1\na = 1\ndel a"
  expect survey_of([("p.py", source)]) == Survey {
    lines: ["p.C", "p.C.b"],
    warnings: ["p.a is in __all__, but leads to no definition or module in p"],
  }
}

test "del and guards apply to what a star brings, on both sides" {
  files: List<(Text, Text)> = [
    (
      "p/__init__.py",
      "del b\nfrom ._a import *\nfrom ._b import *\ndel a\nif TYPE_CHECKING:\n from ._c import *",
    ),
    ("p/_a.py", "a = 1\nb = 1\ndef f(x): pass"),
    ("p/_b.py", "gone = 1\ndel gone\nif __name__ == '__main__':\n f = 1\n g = 1"),
    ("p/_c.py", "c = 1"),
  ]

  expect listed(files) == "p.b; p.f(x)"
}

test "imports, guards and del are read on a block's own line" {
  top = "try: from ._a import a, b; del b\nexcept E: a = None\nif TYPE_CHECKING: from ._a import c"
  expect listed([("p/__init__.py", top), ("p/_a.py", "def a(): 0\nb = c = 1")]) == "p.a()"
}

test "a star can bring back a deleted name for an __all__" {
  module = "from ._a import *\ndel a\nfrom ._a import *\n__all__ = ['a']"
  expect listed([("p/m.py", module), ("p/_a.py", "a = 1")]) == "p.m.a"
}

test "a class has the members and the constructor that Python would find" {
  base = """
    from typing import Generic, TypeVar
    T = TypeVar("T")
    class Base(Generic[T]):
        def __init__(self, name):
            self.name = name
        def draw(self, old): pass
        def size(self): pass
    """

  shapes = """
    from . import _base
    class _Left(_base.Base[int]): pass
    class _Right(_base.Base[int]):
        def draw(self, canvas): pass
    class Both(_Left, _Right):
        def size(self, units): pass
    class Error(ValueError): pass
    """

  expect survey_of([("p/__init__.py", ""), ("p/_base.py", base), ("p/shapes.py", shapes)]).lines
    == [
      "p.shapes.Both(name)", "p.shapes.Both.draw(canvas)", "p.shapes.Both.name",
      "p.shapes.Both.size(units)", "p.shapes.Error",
    ]
}

test "a base is found however it's imported, unless it's outside the package" {
  (statement, base) = each(
    ("import p._a", "p._a.B"),
    ("import p._a as a", "a.B[int]"),
    ("from p import _a as a", "a.B"),
    ("from ._a import *", "B"),
    ("from ._a import B as C", "C"),
    ("from ._a import Heir", "Heir.Inner"),
  )

  private = "class B:\n b = 1\nclass Outer:\n class Inner(B): pass\nclass Heir(Outer): pass"
  module = "import q\n{statement}\nclass C(q.Q, {base}): pass"
  expect listed([("p/m.py", module), ("p/_a.py", private), ("q.py", "class Q:\n q = 1")])
    == "p.m.C; p.m.C.b"
}

test "a base's name means what it did when the class was defined" {
  module = """
    from ._a import A, _B
    class A(_B):
        class _B:
            def inner(self): pass
        class C(_B): pass
    class _B:
        def late(self): pass
    """

  private = "class A:\n def f(self, replaced): pass\nclass _B:\n def f(self, a): pass"
  expect listed([("p/m.py", module), ("p/_a.py", private)])
    == "p.m.A; p.m.A.C; p.m.A.C.inner(); p.m.A.f(a)"
}

test "a base may be a constant that stands for a class" {
  (constants, members) = each(
    ("_B = _A", "; p.C.a"),
    ("_X: TypeAlias = _A[int]\n_B = _X", "; p.C.a"),
    ("if TYPE_CHECKING:\n _B = _A\nelse:\n _B = object", ""),
    ("_B = _A()", ""),
    ("_B = _ if x else A", ""),
    ("_B = _X\n_X = _B", ""),
  )

  expect listed_in("class _A:\n a = 1\n{constants}\nclass C(_B): pass") == "p.C{members}"
}

test "a nested class is inherited with its members" {
  expect listed_in("class _A:\n class N:\n  a = 1\nclass B(_A): pass\nclass C(_A):\n N = 1")
    == "p.B; p.B.N; p.B.N.a; p.C; p.C.N"
}

test "a base from outside affects the order, and object doesn't" {
  classes = "class _A:\n def f(self, a): pass\nclass _B:\n def f(self, b): pass\n"
  expect listed_in("{classes}class _X(E, _A): pass\nclass _Y(_B, E): pass\nclass C(_X, _Y): pass")
    == "p.C; p.C.f(b)"
  expect listed_in(
    "{classes}class _O(object): pass\nclass _X(_O, _A): pass\nclass _Y(_B, object): pass\nclass C(_X, _Y): pass"
  ) == "p.C; p.C.f(a)"
}

test "a mixin's declaration for a type checker doesn't hide the real method" {
  mixin = "class _M:\n if TYPE_CHECKING:\n  def f(self): ...\n"
  expect listed_in("{mixin}class _B:\n def f(self, a): pass\nclass C(_M, _B): pass")
    == "p.C; p.C.f(a)"
}

test "bases that Python would refuse still give a listing" {
  files: List<(Text, Text)> = [
    ("p/a.py", "from .b import B\nclass A(B):\n class N(B): pass"),
    ("p/b.py", "from .a import A\nclass B(A): pass"),
  ]

  expect listed(files).starts_with("p.a.A; p.a.A.N; ")
  expect listed_in("class _A:\n a = 1\nclass _B(_A):\n b = 1\nclass C(_A, _B, _A): pass")
    == "p.C; p.C.a; p.C.b"
}

test "a decorator or a note marks just what it's about" {
  source = """
    import warnings
    #: .. deprecated:: 1.0
    DPI = 72
    @warnings.deprecated("Use New.")
    class Old:
        def m(self): pass
    class New(Old):
        def n(self):
            '''Does it.

            .. deprecated:: NEXT
               Use ``m``.
            '''
    def f(a, b, c):
        '''Does it.

        .. deprecated:: 2.0
           The ``b`` parameter.

        :param c: The third.

            .. deprecated:: 2.0
        '''
    """

  expect survey_of([("p.py", source)]).lines == [
    "p.DPI deprecated",
    "p.New",
    "p.New.m()",
    "p.New.n() deprecated",
    "p.Old deprecated",
    "p.Old.m()",
    "p.f(a, b deprecated, c deprecated)",
  ]
}

test "a decorator counts by its last name" {
  expect listed_in("@{each("deprecated", "a.b.deprecated", "deprecated(why=x.y)")}\n@z\ndef f(): 0")
    == "p.f() deprecated"
  expect listed_in("@{each("deprecated.x", "is_deprecated", "wrap(deprecated)")}\ndef f(): 0")
    == "p.f()"
}

test "a parameter's note marks it in each style" {
  docstring = each(
    "Hi.\n\n Args:\n   options: More.\n\n     .. deprecated:: 9",
    "Hi.\n\n Parameters\n ----------\n **options : dict\n   .. deprecated:: 1.x Why.",
    ".. deprecated:: 1 The ``**options`` argument is ignored.",
  )

  expect listed_in("def f(a, **options):\n '''{docstring}\n '''") == "p.f(a, **options deprecated)"
}

test "a note about something else marks nothing" {
  docstring = each(
    ".. deprecated:: 1\n    The ``gone`` parameter.",
    ".. note::\n\n    .. deprecated:: 1",
    ".. versionchanged:: 1\n    It's deprecated.",
  )

  expect listed_in("def f(a):\n '''\n {docstring}\n '''") == "p.f(a)"
}

test "a mark needs all of the definitions that count" {
  source = """
    import sys
    from typing import overload
    from warnings import deprecated
    @overload
    @deprecated("Pass text.")
    def read(number): ...
    @overload
    def read(text): ...
    def read(value): pass
    if sys.platform == "win32":
        @deprecated("Use read.")
        def load(path, drive): pass
    else:
        def load(path, mode): pass
    """

  expect listed_in(source) == "p.load(path, drive, mode); p.read(value)"
  expect listed_in("@deprecated\ndef f(): 0\ndef f(): '.. deprecated:: 1'") == "p.f() deprecated"

  noted = "def f(a): '.. deprecated:: 1 The ``a`` parameter.'\n"
  expect listed_in(noted + noted) == "p.f(a deprecated)"
  expect listed_in("{noted}def f({each("a", "")}): 0") == "p.f(a)"
}

test "a constructor's parameter is marked by its class's comment or its own" {
  source = """
    class A:
        '.. deprecated:: 1 The ``a`` parameter.'
        @deprecated
        def __init__(self, a, b, c):
            '.. deprecated:: 1 The ``b`` parameter.'
        @deprecated
        def m(self): pass
    class B(A): pass
    """

  expect survey_of([("p.py", source)]).lines == [
    "p.A(a deprecated, b deprecated, c)",
    "p.A.m() deprecated",
    "p.B(a, b deprecated, c)",
    "p.B.m() deprecated",
  ]
}

test "a line's comment is its first statement's" {
  note = "#: .. deprecated:: 1"
  expect listed_in("{note}\na, b = 1, 2") == "p.a deprecated; p.b deprecated"
  expect listed_in("{each("a = b = 1", "a = 1; b = 1")}  {note}") == "p.a deprecated; p.b"
  expect listed_in("class A: a = 1  {note}") == "p.A; p.A.a deprecated"
  expect listed_in("{note}\nclass A: a = 1") == "p.A; p.A.a"
}
