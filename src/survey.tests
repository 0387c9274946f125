fn survey_of(files: [(Text, Text)], top: Str = "p") -> Survey {
  sources = Map.of_pairs(files)
  Survey.of(top, sources.keys(), file => copy sources.get(file) else panic("no such file"))
}

// The lines for a source that deserves no warning.
fn listed(files: [(Text, Text)]) -> Text {
  survey = survey_of(files)
  expect survey.warnings.is_empty()
  survey.lines.join("; ")
}

fn listed_in(source: Str) -> Text { listed([("p.py", source)]) }

test "a lone module's functions, constants and classes are listed, sorted by bytes" {
  source = """
    from os.path import join
    LIMIT: int = 10
    _cache = \{}
    def plot(shape, /, size: tuple[int, int] = (1, 2), *, sep=", ", _depth=0, **options):
        def inner(): pass
    async def close(): pass
    class Circle:
        sides = 0
        def __init__(self, radius, *rest):
            self.radius = radius
            self._area = None
        @property
        def area(self): pass
        @staticmethod
        def parse(text): pass
        @classmethod
        def unit(cls): pass
        class Style:
            colour: str
    """

  expect survey_of([("p.py", source), ("other.py", "def f(): pass")]) == Survey {
    lines: [
      "p.Circle(radius, *rest)",
      "p.Circle.Style",
      "p.Circle.Style.colour",
      "p.Circle.area",
      "p.Circle.parse(text)",
      "p.Circle.radius",
      "p.Circle.sides",
      "p.Circle.unit()",
      "p.LIMIT",
      "p.close()",
      "p.plot(shape, size, sep, **options)",
    ],
  }
}

test "only public modules are read" {
  other = each(
    "p/_m.py",
    "p/_sub/m.py",
    "p/__main__.py",
    "p/tests.py",
    "p/sub/tests/m.py",
    "p/conftest.py",
    "p/my-script.py",
    "p/m/hidden_by_m.py",
    "p/m.pyi",
    "p.py",
    "px.py",
    "px/m.py",
  )

  files: List<(Text, Text)> = [
    ("p/__init__.py", ""),
    ("p/m.py", "a = 1"),
    ("p/sub/testsuite.py", "b = 1"),
    (other, "("),
  ]
  expect listed(files) == "p.m.a; p.sub.testsuite.b"
}

test "the top name may be one that would be private below it" {
  top = each("_p", "tests")
  expect survey_of([("{top}/m.py", "a = 1")], top).lines == ["{top}.m.a"]
}

test "only a top package or a lone module can be listed" {
  files: List<(Text, Text)> = [("p/m/n.py", "a = 1"), ("docs/a.txt", ""), ("a-b.py", "a = 1")]
  expect survey_of(files, each("q", "p.m", "p/m", "m", "docs", "a-b")) fails NoSuchPackage { .. }
}

test "the definitions that would get a name's notes are combined" {
  expect listed_in("if x:\n def f(a, b): pass\nelse:\n def f(c, a): pass\nf = wrap(f)")
    == "p.f(a, b, c)"
  overloads = "@overload\ndef f(a): ...\n@overload\ndef f(b): ...\n"
  expect listed_in(overloads) == "p.f(a, b)"
  expect listed_in("{overloads}def f(c): pass") == "p.f(c)"
  expect listed_in("if x:\n class A:\n  a = 1\nelse:\n class A:\n  b = 1") == "p.A; p.A.a; p.A.b"
}
