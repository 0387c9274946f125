// Annotates classes that inherit members.
import ../listing { Status }
import ../plan { Plan }
import ../testing/runs { Files, plan_for }

fn warned_of(releases: [Text], files: [(Text, Text)]) -> List<Text> {
  plan_for(releases, files).warnings
    .map(warning => copy warning.trim_prefix("no definition of ").trim_suffix(" was found"))
}

test "an inherited member is only warned of if it's later than its class and its definition" {
  noted = "    '''\n    .. versionadded:: 1.0\n    '''"
  source = """
    class Base:
    {noted}
        def m(self): pass
        def n(self):
            '''
            .. versionadded:: 2.0
            '''
    class _Mixin:
        def n(self): pass
    class Sub(Base):
    {noted}
    class Late(Base):
    {noted}
    class Own(_Mixin):
    {noted}
    """

  first = "p.Base; p.Base.m(); p.Late; p.Own; p.Sub; p.Sub.m()"
  second = "{first}; p.Base.n(); p.Late.m(); p.Late.n(); p.Own.n(); p.Sub.n()"
  expect plan_for(["1.0: {first}", "2.0: {second}"], [("p.py", source)]) == Plan {
    warnings: ["no definition of p.Late.m was found", "no definition of p.Own.n was found"],
  }
}

const heirs: Files = [
  ("p/__init__.py", "from .m import A as Alias"),
  ("p/m.py", "class A:\n f = 1\n class N:\n  g = 1\nclass B(A): pass\nclass C(A): pass"),
]

test "any current name of its definition can date an inherited member, but no other heir can" {
  (first, later) = ("1: p.m.B; p.m.C; p.m.A.f", "p.m.B; p.m.C; p.m.A.f; p.m.B.f; p.m.C.f")
  expect warned_of([first, "2: {later}; p.Alias.f"], heirs) == []
  expect warned_of([first, "2: {later}"], heirs) == ["p.m.B.f", "p.m.C.f"]
  expect warned_of([first, "2: {later}; p.Alias.f", "3: {later}"], heirs) == ["p.m.B.f", "p.m.C.f"]
}

test "an inherited member's age goes by every release, through gaps and moves" {
  both = "p.m.B; p.m.B.f"
  expect warned_of(["1: {both}", "2: p.m.B", "3: {both}"], heirs) == ["p.m.B.f"]
  expect warned_of(["1.0:", "1.0.1: p.m.B", "2: {both}"], heirs) == ["p.m.B.f"]
  expect warned_of(["1: p.X; p.X.f", "2: {both}; moved p.X -> p.m.B"], heirs) == []
  expect warned_of(["1: p.X", "2: {both}; moved p.X -> p.m.B"], heirs) == ["p.m.B.f"]
}

test "a nested class's members are inherited with it, and a name that no base has isn't" {
  expect warned_of(["1: p.m.B; p.m.B.N; p.m.B.N.g; p.m.B.typo"], heirs) == ["p.m.B.typo"]
}

test "a member that's inherited from a class of the same name gets no note either" {
  files: Files = [
    ("p/m.py", "from ._a import A\nclass A(A): pass"),
    ("p/_a.py", "class A:\n f = 1"),
  ]
  plan = plan_for(["1: p.m.A; p.m.A.f"], files)
  expect plan.changes.map(change => change.file) == ["p/m.py"] and plan.warnings.is_empty()
}

test "a base in a broken file leaves the warning, and doesn't stop the run" {
  (base, warned) = each(("class A:\n f = 1", 0), ("(", 1))
  files: Files = [("p.py", "import q\nclass B(q.A): pass"), ("q.py", base)]
  expect warned_of(["1: p.B; p.B.f"], files).size == warned
}

// What one release says of a method, and of its parameter b.
data Signature { method: Status, parameter: Status }

fn Signature.line(self, name: Str) -> Text {
  b = match @parameter {
    :absent => ""
    :available => "b"
    :deprecated => "b deprecated"
  }

  match @method {
    :absent => ""
    :available => "{name}({b})"
    :deprecated => "{name}({b}) deprecated"
  }
}

table Aspect            | suffix: Str | event: Str {
  deprecation           | ""          | "deprecated"
  parameter             | "(b)"       | "added"
  parameter_deprecation | "(b)"       | "deprecated"
}

fn Signature.has(self, aspect: Aspect) -> Bool {
  @method is not :absent and match aspect {
    :deprecation => @method is :deprecated
    :parameter => @parameter is not :absent
    :parameter_deprecation => @parameter is :deprecated
  }
}

type Signatures = [Signature; 3]

test "what an inherited method has is warned of, unless the method or its definition dates it" (
  heir: Signatures,
  original: Signatures,
  other_name: Signatures,
  other_heir: Signatures,
) {
  listings = List.filled_by(3, at => {
    "{at + 1}: p.m.B; p.m.C; {heir[at].line("p.m.B.f")}; {other_heir[at].line("p.m.C.f")};"
      + "{original[at].line("p.m.A.f")}; {other_name[at].line("p.Alias.f")}"
  })

  plan = plan_for(listings, heirs)
  expected = Aspect.all.filter(aspect => {
    lacking = [0, 1].filter(at => not heir[at].has(aspect))
    heir[2].has(aspect)
      and lacking.any(at => heir[at].method is not :absent)
      and [original, other_name].all(
        other => not other[2].has(aspect) or lacking.any(at => other[at].has(aspect))
      )
  })

  expect plan.warnings.filter(warning => warning.starts_with("p.m.B.f")) == expected.map(aspect => {
    "p.m.B.f{aspect.suffix} is inherited, so no note says when it was {aspect.event}"
  })

  expect not plan.has_doubted_note
}

test "an inherited member's parameter and deprecation keep their age through moves" {
  first = "1: p.X; p.X.f(a deprecated) deprecated"
  second = "2: p.m.B; p.m.B.f(b deprecated) deprecated; moved p.X -> p.m.B"
  expect warned_of([first, "{second}; moved p.X.f(a) -> p.m.B.f(b)"], heirs) == []
  expect warned_of([first, second], heirs) == [
    "p.m.B.f(b) is inherited, so no note says when it was added",
    "p.m.B.f(b) is inherited, so no note says when it was deprecated",
  ]
}
