import ./listing { Status }
import ./testing/reader
import ./testing/runs {
  Docstring, annotated_function, annotated_source, comment_in, docstring_after, function_with,
  plan_for, run_twice,
}
import ./testing/samples { Contents, Position, Releases, five_labels }

test "a class, a later member and a later parameter get notes, and nothing else does" {
  before = """
    class A:
        '''A.'''
        def f(self, x):
            '''F.'''
        def g(self):
            '''G.'''
        def h(self): pass
        def _private(self):
            '''.. versionadded:: 0.1'''
    """

  after = """
    class A:
        '''A.

        .. versionadded:: 1.9
        '''
        def f(self, x):
            '''F.

            .. versionadded:: 1.10
               The ``x`` parameter.
            '''
        def g(self):
            '''G.

            .. versionadded:: 1.10
            '''
        def h(self): pass
        def _private(self):
            '''.. versionadded:: 0.1'''
    """

  releases: Releases = ["1.9: p.A; p.A.f; p.A.h", "1.10: p.A; p.A.f(x); p.A.g; p.A.h"]
  expect plan_for(releases, [("p/__init__.py", before), ("p.py", "("), ("tests/bad.py", "(")])
    == Plan { changes: [Change { file: "p/__init__.py", before, after }] }
  expect plan_for(releases, [("p.py", after)]) == Plan {}
}

test "a member whose class is no longer listed gets its own note" {
  plan = plan_for(["1: p.A; p.A.f", "2: p.A.f"], [("p.py", "class A:\n def f():\n  ''")])
  expect plan.changes[0].after == "class A:\n def f():\n  '''\n  .. versionadded:: 1\n  '''"
}

test "what couldn't be annotated is reported" {
  source = "def f(): 'a' 'b'\ndef g():\n '''.. deprecated:: 1 Use f.'''"
  expect plan_for(["1: p.gone", "2: p.f; p.g; p.h"], [("p.py", source)]).warnings == [
    "no definition of p.h was found",
    "p.py:1: p.f: its docstring wasn't edited, because it isn't one plain string",
    "p.py:3: p.g: the history doesn't bear out '.. deprecated:: 1 Use f.'",
  ]
}

test "a broken file, or a folder that has none of the names, is refused" {
  expect plan_for(["1: p.f"], [("p.py", "\n(")]) fails library.BadSource { location: "p.py:2", .. }
  expect plan_for(["1: p.f"], [("src/p.py", "def f(): pass")]) fails NothingFound {}
}

test "a deprecated alias doesn't deprecate the definition that it imports" {
  plan = plan_for(
    ["1: p.old", "2: p.old deprecated; p.m.f"],
    [("p/__init__.py", "from .m import f as old"), ("p/m.py", "def f():\n ''")],
  )

  expect plan.changes.map(change => change.after)
    == ["def f():\n '''\n .. versionadded:: 2\n    Available as ``p.old`` since 1.\n '''"]
}

test "an alias that arrives later doesn't date the definition that it imports" {
  plan = plan_for(
    ["1: p.f", "2: p.f; p.m.g"],
    [("p/__init__.py", "def f():\n ''"), ("p/m.py", "from . import f as g")],
  )

  expect plan.changes.map(change => change.after)
    == ["def f():\n '''\n .. versionadded:: 1\n    Available as ``p.m.g`` since 2.\n '''"]
}

test "an alias beside a definition's own name doesn't date it, whichever sorts first" {
  plan = plan_for(
    ["1: p.a", "2: p.a; p.f"],
    [("p/__init__.py", "from .m import f, f as a"), ("p/m.py", "def f():\n ''")],
  )

  expect plan.changes.map(change => change.after)
    == ["def f():\n '''\n .. versionadded:: 2\n    Available as ``p.a`` since 1.\n '''"]
}

test "a parameter's note is removed if the parameter went when its function moved" {
  stale = "def g():\n '''\n .. versionadded:: 2\n    The ``x`` parameter.\n '''"
  plan = plan_for(["1: p.f", "2: p.f(x)", "3: p.g; moved p.f -> p.g"], [("p.py", stale)])
  expect not plan.changes[0].after.contains("``x``")
  expect plan.warnings.is_empty()
}

test "a class and its later member say since when they've had an older name" {
  before = """
    class C:
        '''C.

        .. versionadded:: 1.0
        '''
        def a(self):
            '''A.'''
        def m(self):
            '''M.

            .. versionadded:: 1.5
            '''
    """

  core = "p.core.C; p.core.C.a"
  plan = plan_for(
    ["1.0: {core}", "1.5: {core}; p.core.C.m", "2.0: {core}; p.core.C.m; p.C; p.C.a; p.C.m"],
    [("p/core.py", before), ("p/__init__.py", "from .core import C")],
  )

  after = before
    .replace(":: 1.0", ":: 2.0\n       Available as ``p.core.C`` since 1.0.")
    .replace(":: 1.5", ":: 2.0\n           Available as ``p.core.C.m`` since 1.5.")
  expect plan == Plan { changes: [Change { file: "p/core.py", before, after }] }
}

// The docstring of p.f, which is also p.compat.f, after a run.
fn with_other_name(releases: [Text], comment: Str, keeps_older: Bool = false) -> Text {
  files: List<(Text, Text)> = [
    ("p/__init__.py", function_with(comment)),
    ("p/compat.py", "from . import f"),
  ]
  comment_in(run_twice(releases, files, keeps_older).source())
}

test "a later name is dated by its main introduction, and not by its backport" {
  both = "p.f; p.compat.f"
  start = ".. versionadded:: 1.9\n   Available as ``p.compat.f`` since"
  expect with_other_name(["1.9: p.f", "1.9.3: {both}", "1.10: {both}"], "{start} 1.9.")
    == "{start} 1.10."
}

test "a name's line comes after the explanation and the backports, and goes when the name does" {
  releases: Releases = ["1: p.compat.f", "1.0.1: p.f; p.compat.f", "2: p.f; p.compat.f", "3: p.f"]
  start = ".. versionadded:: 2\n   Fast.\n\n   Backported to 1.0.1 (1.0.x only)."
  with_line = "{start}\n   Available as ``p.compat.f`` since 1."
  expect with_other_name(releases[..3], ".. versionadded:: 1\n   Fast.") == with_line
  expect with_other_name(releases, with_line) == start
}

test "the old name that a move leaves behind needs no line" {
  left = each("p.compat.f deprecated", "p.compat.f; kept p.compat.f")
  expect with_other_name(["1: p.compat.f", "2: p.f; moved p.compat.f -> p.f; {left}"], "")
    == ".. versionadded:: 1\n\n.. versionchanged:: 2\n   Named ``p.compat.f`` in earlier releases."
}

test "a name that was moved is dated from when it could be imported" {
  releases: Releases = [
    "1: p.old.f",
    "2: p.compat.f; moved p.old -> p.compat",
    "3: p.compat.f; p.f",
  ]
  expect with_other_name(releases, "")
    == ".. versionadded:: 3\n   Available as ``p.compat.f`` since 2."
}

test "outside an added-in note, a sentence about another name is an explanation" {
  comment = ".. versionadded:: 1\n\n.. deprecated:: 2\n   Available as ``p.g`` since 2.\n\n"
    + ".. versionchanged:: 2\n   Available as ``q.f`` since 2."
  expect annotated_function(["1: p.f", "2: p.f deprecated"], comment) == Docstring { comment }
}

test "a name's line is reported if it's false and has been rewrapped" {
  comment = ".. versionadded:: 1\n   Fast. Available as ``p.g``\n   since 1."
  expect annotated_function(["1: p.f"], comment)
    == Docstring { comment, doubted: [".. versionadded:: 1"] }
}

test "a parameter's other name goes in its description, or beside its announcement" {
  releases: Releases = ["1: p.f", "2: p.f(b)", "3: p.f(b); p.compat.f(b)"]
  own = ".. versionadded:: 1\n   Available as ``p.compat.f`` since 3."
  line = "Available as ``p.compat.f(b)`` since 3."

  described = "{own}\n\n:param b: It.\n  .. versionadded:: 2"
  expect with_other_name(releases, described) == "{described}\n     {line}"

  theirs = ".. versionchanged:: 2 Added the ``b`` parameter."
  expect with_other_name(releases, theirs)
    == "{own}\n\n.. versionadded:: 2\n   The ``b`` parameter.\n   {line}\n\n{theirs}"
}

test "a kept note gains and loses the line for a later name" {
  (above, margin, name) = each(
    ("", "", "p.compat.f"),
    (
      ".. versionadded:: 0.5\n   Available as ``p.compat.f`` since 2.\n\n:param b: It.\n",
      "  ",
      "p.compat.f(b)",
    ),
  )

  theirs = "{above}{margin}.. versionadded:: 0.7"
  with_line = "{theirs}\n{margin}   Available as ``{name}`` since 2."
  releases: Releases = ["1: p.f(b)", "2: p.f(b); p.compat.f(b)", "3: p.f(b)"]
  expect with_other_name(releases[..2], each(theirs, with_line), keeps_older: true)
    .starts_with(with_line)
  expect with_other_name(releases, with_line, keeps_older: true)
    == theirs.replace("\n   Available as ``p.compat.f`` since 2.", "")
}

test "a kept note's older date for another name stays only if every release lists that name" {
  (first, last, line) = each(
    ("p.compat.f", "p.compat.f", "\n   Available as ``p.compat.f`` since 0.9."),
    ("", "p.compat.f", "\n   Available as ``p.compat.f`` since 2."),
    ("p.compat.f", "", ""),
    ("p.old.f", "p.compat.f; moved p.old -> p.compat", ""),
  )

  theirs = ".. versionadded:: 0.7\n   Available as ``p.compat.f`` since 0.9."
  expect with_other_name(["1: p.f; {first}", "2: p.f; {last}"], theirs, keeps_older: true)
    == ".. versionadded:: 0.7{line}"
}

test "an older note isn't kept if only another name is that old" {
  expect with_other_name(
    ["1: p.compat.f", "2: p.f; p.compat.f"],
    ".. versionadded:: 0.7",
    keeps_older: true,
  ) == ".. versionadded:: 2\n   Available as ``p.compat.f`` since 1."
}

// The releases in which something is missing. It's often none.
type Gaps = List<Position> where it.size <= 2

test "just the notes of what every release has are kept, and all else is as without the option" (
  function: Gaps,
  parameter: Gaps,
  alias: Gaps,
) {
  releases = List.filled_by(5, at => {
    signature = if parameter.has(at) { "f" } else { "f(b)" }
    own = if function.has(at) { "" } else { "p.{signature}" }
    other = if alias.has(at) { "" } else { "p.compat.{signature}" }
    "{five_labels[at]}: {own}; {other}"
  })

  theirs = ".. versionadded:: 0.7 Fast.\n\n:param b: It.\n  .. versionadded:: 0.8 Safe."
  after = with_other_name(releases, theirs, keeps_older: true)

  // The heading describes p.f, unless the newest release lacks that.
  is_always_there = if function.has(4) { alias.is_empty() } else { function.is_empty() }
  var expected = with_other_name(releases, theirs)
  if is_always_there {
    expected = expected.replace("1.8 Fast.", "0.7 Fast.")
    if parameter.is_empty() { expected = expected.replace("1.8 Safe.", "0.8 Safe.") }
  }

  expect after == expected
}

// A class with a method and a parameter is published in each of these, in order of rank.
const publishers: List<Text> = ["p", "p.core", "p.compat"]

fn Contents.name_in(self, module: Str) -> Text {
  match self {
    :nothing => ""
    :class => "{module}.C"
    :method => "{module}.C.m"
    :parameter => "{module}.C.m(b)"
  }
}

// What each of the publishers lists in each of five releases.
data Published { contents: [[Contents; 5]; 3] }

fn Published.has(self, publisher: Size, level: Contents) -> List<Bool> {
  @contents[publisher].map(listed => Int(listed) >= Int(level))
}

// Runs the command on p/core.py, with the first `count` releases.
fn Published.annotated(self, count: Size, source: Str) -> Text {
  var listings = five_labels[..count].map(label => "{label}: p.other")
  for publisher, module in publishers {
    for level in Contents.all {
      for at, is_listed in @has(publisher, level)[..count] {
        if is_listed { listings[at] += "; {level.name_in(module)}" }
      }
    }
  }

  plan = plan_for(listings, [
    ("p/__init__.py", "from .core import C\nother = 1"),
    ("p/compat.py", "from . import C"),
    ("p/core.py", source),
  ])

  expect plan.warnings.is_empty()
  plan.changes.first_where(change => change.file == "p/core.py")?.after else source
}

// The release from which a reader can rely on a name that the newest has, leaving backports aside.
fn main_introduction(has: [Bool]) -> Size {
  first = has.find_last_where(is_listed => not is_listed).map(at => at + 1) else 0
  if five_labels[first] == "1.9.3" { first + 1 } else { first }
}

test "whichever current name a reader uses, the notes say since when it has worked" (
  published: Published,
  earlier_run: Position,
) {
  blank = "class C:\n '''C'''\n def m(b):\n  '''M'''\n"
  after = published.annotated(5, published.annotated(earlier_run + 1, blank))
  expect published.annotated(5, after) == after

  of_class = reader.notes_in(docstring_after("class ", after).trim_prefix("C"), five_labels)
  of_method = reader.notes_in(docstring_after("def ", after).trim_prefix("M"), five_labels)
  for level in Contents.all[1..] {
    found = if level is :class {
      of_class
    } else {
      of_method.filter(note => (note.parameter is none) == (level is :method))
    }

    owner = Contents.all[Int(level) - 1]
    current = [0, 1, 2].filter(publisher => published.has(publisher, level)[4])
    chosen = current.first() else {
      expect found.is_empty()
      continue
    }

    // A member without a note is also read as being as old as its class's heading says.
    has = published.has(chosen, level)
    classes = [0, 1, 2].map(publisher => published.has(publisher, :class))
    class = classes.first_where(row => row[4]) else panic("a current member has a current class")
    is_as_old = current.all(other => published.has(other, level) == published.has(other, owner))
      and (level is :parameter or [0, 1, 2, 3].all(at => has[at] or not class[at]))
    if level is not :class and is_as_old {
      expect found.is_empty()
      continue
    }

    others = current.filter(other => published.has(other, level) != has).map(other => {
      (level.name_in(publishers[other]), main_introduction(published.has(other, level)))
    })

    expect found.map(note => note.covers) == [has]
    expect found[0].other_names == others.sorted()
  }
}

// Annotates a method that is as old as its class, and returns the method's docstring.
fn without_its_note(docstring: Str) -> Text {
  source = "class A:\n '''.. versionadded:: 1'''\n def f():\n  '''{docstring}'''"
  docstring_after("def ", annotated_source(["1: p.A; p.A.f"], source))
}

test "an indented note stays indented when the last line at the margin goes" {
  expect without_its_note("F.\n\n    .. versionadded:: 2\n  .. versionadded:: 1\n  ")
    == "\n  F.\n\n    .. versionadded:: 2\n  "
}

test "whatever is indented below a summary, removing a note doesn't make it the item's own" {
  summary = each("F.", "\n  F.", "\\\n  F.", "Returns:", ":returns: It.")
  block = each("", "Text.\n\n    ", ":type b: int\n    ")
    + each(".. versionadded:: 0.5", ".. deprecated:: 1 Why.")
  (above, below) = each(("", "\n\n  .. versionadded:: 1"), ("\n  More.", "\n  .. deprecated:: 1"))
  expect without_its_note("{summary}{above}\n\n    {block}{below}\n  ")
    .ends_with("\n    {block}\n  ")
}

fn warned_of(releases: [Text], files: [(Text, Text)]) -> List<Text> {
  plan_for(releases, files).warnings
    .map(warning => copy warning.trim_prefix("no definition of ").trim_suffix(" was found"))
}

test "an inherited member is only warned of if it's later than its class and its definition" {
  noted = "    '''\n    .. versionadded:: 1.0\n    '''"
  source = """
    class Base:
    {noted}
        def m(self): pass
        def n(self):
            '''
            .. versionadded:: 2.0
            '''
    class _Mixin:
        def n(self): pass
    class Sub(Base):
    {noted}
    class Late(Base):
    {noted}
    class Own(_Mixin):
    {noted}
    """

  first = "p.Base; p.Base.m(); p.Late; p.Own; p.Sub; p.Sub.m()"
  second = "{first}; p.Base.n(); p.Late.m(); p.Late.n(); p.Own.n(); p.Sub.n()"
  expect plan_for(["1.0: {first}", "2.0: {second}"], [("p.py", source)]) == Plan {
    warnings: ["no definition of p.Late.m was found", "no definition of p.Own.n was found"],
  }
}

const heirs: List<(Text, Text)> = [
  ("p/__init__.py", "from .m import A as Alias"),
  ("p/m.py", "class A:\n f = 1\n class N:\n  g = 1\nclass B(A): pass\nclass C(A): pass"),
]

test "any current name of its definition can date an inherited member, but no other heir can" {
  (first, later) = ("1: p.m.B; p.m.C; p.m.A.f", "p.m.B; p.m.C; p.m.A.f; p.m.B.f; p.m.C.f")
  expect warned_of([first, "2: {later}; p.Alias.f"], heirs) == []
  expect warned_of([first, "2: {later}"], heirs) == ["p.m.B.f", "p.m.C.f"]
  expect warned_of([first, "2: {later}; p.Alias.f", "3: {later}"], heirs) == ["p.m.B.f", "p.m.C.f"]
}

test "an inherited member's age goes by every release, through gaps and moves" {
  both = "p.m.B; p.m.B.f"
  expect warned_of(["1: {both}", "2: p.m.B", "3: {both}"], heirs) == ["p.m.B.f"]
  expect warned_of(["1.0:", "1.0.1: p.m.B", "2: {both}"], heirs) == ["p.m.B.f"]
  expect warned_of(["1: p.X; p.X.f", "2: {both}; moved p.X -> p.m.B"], heirs) == []
  expect warned_of(["1: p.X", "2: {both}; moved p.X -> p.m.B"], heirs) == ["p.m.B.f"]
}

test "a nested class's members are inherited with it, and a name that no base has isn't" {
  expect warned_of(["1: p.m.B; p.m.B.N; p.m.B.N.g; p.m.B.typo"], heirs) == ["p.m.B.typo"]
}

test "a member that's inherited from a class of the same name gets no note either" {
  files: List<(Text, Text)> = [
    ("p/m.py", "from ._a import A\nclass A(A): pass"),
    ("p/_a.py", "class A:\n f = 1"),
  ]
  plan = plan_for(["1: p.m.A; p.m.A.f"], files)
  expect plan.changes.map(change => change.file) == ["p/m.py"] and plan.warnings.is_empty()
}

test "a base in a broken file leaves the warning, and doesn't stop the run" {
  (base, warned) = each(("class A:\n f = 1", 0), ("(", 1))
  files: List<(Text, Text)> = [("p.py", "import q\nclass B(q.A): pass"), ("q.py", base)]
  expect warned_of(["1: p.B; p.B.f"], files).size == warned
}

test "a name with no line of its own gets a warning in place of its note" {
  before = "a = b = 1\nc, d = 1, 2\nd = 3\nclass A:\n '.. versionadded:: 1'\n e, f = 1, 2\n"
  plan = plan_for(["1: p.a; p.b; p.c; p.d; p.A; p.A.e"], [("p.py", before)])
  note = "#: .. versionadded:: 1\n"
  expect plan.changes.map(change => change.after) == [note + before.replace("d = 3", "{note}d = 3")]
  expect plan.warnings == [
    "p.py:1: p.b: its comment wasn't edited, because it has no line of its own",
    "p.py:2: p.c: its comment wasn't edited, because it has no line of its own",
  ]
}

// The plan for p/core.py, all of which p/__init__.py imports.
fn plan_for_core(releases: [Text], source: Str) -> Plan {
  plan_for(releases, [("p/__init__.py", "from .core import *"), ("p/core.py", source)])
}

test "a re-export leaves a later feature's note, and corrects the item's own" {
  before = """
    def f(a):
        '''Does it.

        .. versionadded:: 1.0

        .. versionadded:: 1.5
           Support for bytes.
        '''

    def g():
        '''Does it.

        .. versionadded:: 1.0
           Ported from C.
        '''
    """

  after = before
    .replace("1.0\n\n", "2.0\n       Available as ``p.core.f`` since 1.0.\n\n")
    .replace("1.0\n       Ported", "2.0\n       Ported")
    .replace("from C.", "from C.\n\n       Available as ``p.core.g`` since 1.0.")

  core = "p.core.f(a); p.core.g()"
  releases: List<Text> = ["1.0: {core}", "1.5: {core}", "2.0: {core}; p.f(a); p.g()"]
  expect plan_for_core(releases, before)
    == Plan { changes: [Change { file: "p/core.py", before, after }] }
  expect plan_for_core(releases, after) == Plan {}
}

test "a re-export leaves the feature notes of a member and a parameter" {
  source = """
    class C:
        '''Does it.

        .. versionadded:: 2.0
           Available as ``p.core.C`` since 1.0.
        '''

        def m(self, a):
            '''Does it.

            .. versionadded:: 1.5
               Support for bytes.

            :param a: The data.

                .. versionadded:: 1.5
                   May be a path.
            '''
    """

  core = "p.core.C; p.core.C.m(a)"
  expect plan_for_core(["1.0: {core}", "1.5: {core}", "2.0: {core}; p.C; p.C.m(a)"], source)
    == Plan {}
}

// Where a note about each level goes in p/core.py.
fn with_note_on(level: Contents, note: Str) -> Text {
  (class, method) = match level {
    :nothing => ("", "")
    :class => ("\n {note}", "")
    :method => ("", "\n  {note}")
    :parameter => ("", "\n  :param b: It.\n    {note}")
  }

  "class C:\n '''C\n{class}\n '''\n def m(b):\n  '''M\n{method}\n  '''\n"
}

test "a feature's note keeps its version just if a current name had the item before that" (
  published: Published,
  dated: Position,
  has_own_note: Bool,
) {
  level = each(Contents.all[1..])
  rows = [0, 1, 2].map(publisher => published.has(publisher, level)).filter(has => has[4])
  if rows.is_empty() { return }

  theirs = ".. versionadded:: {five_labels[dated]} Bytes."
  plain = with_note_on(level, theirs)
  before = if has_own_note { plain.replace("'''C", "'''\n .. versionadded:: 1.8") } else { plain }
  after = published.annotated(5, before)
  expect published.annotated(5, after) == after

  heading = main_introduction(rows[0])
  is_feature = rows.any(has => main_introduction(has) < dated)
  expected = if is_feature { dated } else { heading }
  expect after.contains(".. versionadded:: {five_labels[expected]} Bytes.")

  // Either way, no release that it sends a reader to lacks the item.
  expect rows.any(has => not has[expected..].has(false))

  // Beside a feature's note, the item has the notes that it would have without that.
  if is_feature and dated != heading {
    notes_of = published.annotated(5, before.replace(theirs, ""))
    expect after.replace(theirs, "").words().list() == notes_of.words().list()
  }
}

test "a feature's note stays if it's from before the older name was moved" {
  releases: Releases = [
    "1: p.old.f",
    "2: p.old.f",
    "3: p.compat.f; moved p.old -> p.compat",
    "4: p.compat.f; p.f",
  ]

  theirs = ".. versionadded:: {each("2", "2.0rc1")} Bytes."
  expect with_other_name(releases, theirs)
    == ".. versionadded:: 4\n   Available as ``p.compat.f`` since 3.\n\n{theirs}"
}

test "an explained note that has been the heading follows it to a shorter name" {
  releases: Releases = ["1: p.compat.f", "2: p.compat.f", "3: p.compat.f; p.f"]
  rest = "Why.\n\n   Available as ``p.compat.f`` since 1."
  theirs = each(".. versionadded:: 2 {rest}", ".. versionadded:: 3.0rc1 Why.")
  expect with_other_name(releases, theirs) == ".. versionadded:: 3 {rest}"
}

// What one release says of a method, and of its parameter b.
data Signature { method: Status, parameter: Status }

fn Signature.line(self, name: Str) -> Text {
  b = match @parameter {
    :absent => ""
    :available => "b"
    :deprecated => "b deprecated"
  }

  match @method {
    :absent => ""
    :available => "{name}({b})"
    :deprecated => "{name}({b}) deprecated"
  }
}

table Aspect            | suffix: Str | event: Str {
  deprecation           | ""          | "deprecated"
  parameter             | "(b)"       | "added"
  parameter_deprecation | "(b)"       | "deprecated"
}

fn Signature.has(self, aspect: Aspect) -> Bool {
  @method is not :absent and match aspect {
    :deprecation => @method is :deprecated
    :parameter => @parameter is not :absent
    :parameter_deprecation => @parameter is :deprecated
  }
}

type Signatures = [Signature; 3]

test "what an inherited method has is warned of, unless the method or its definition dates it" (
  heir: Signatures,
  original: Signatures,
  alias: Signatures,
  other_heir: Signatures,
) {
  listings = List.filled_by(3, at => {
    "{at + 1}: p.m.B; p.m.C; {heir[at].line("p.m.B.f")}; {other_heir[at].line("p.m.C.f")};"
      + "{original[at].line("p.m.A.f")}; {alias[at].line("p.Alias.f")}"
  })

  plan = plan_for(listings, heirs)
  expected = Aspect.all.filter(aspect => {
    lacking = [0, 1].filter(at => not heir[at].has(aspect))
    heir[2].has(aspect)
      and lacking.any(at => heir[at].method is not :absent)
      and [original, alias].all(
        other => not other[2].has(aspect) or lacking.any(at => other[at].has(aspect))
      )
  })

  expect plan.warnings.filter(warning => warning.starts_with("p.m.B.f")) == expected.map(aspect => {
    "p.m.B.f{aspect.suffix} is inherited, so no note says when it was {aspect.event}"
  })

  expect not plan.has_unsupported_note
}

test "an inherited member's parameter and deprecation keep their age through moves" {
  first = "1: p.X; p.X.f(a deprecated) deprecated"
  second = "2: p.m.B; p.m.B.f(b deprecated) deprecated; moved p.X -> p.m.B"
  expect warned_of([first, "{second}; moved p.X.f(a) -> p.m.B.f(b)"], heirs) == []
  expect warned_of([first, second], heirs) == [
    "p.m.B.f(b) is inherited, so no note says when it was added",
    "p.m.B.f(b) is inherited, so no note says when it was deprecated",
  ]
}

test "warnings give the lines that a file had before its one-line bodies moved" {
  source = "class A: x = 1; y = 2\nclass B: \\\n z = 3  #: .. deprecated:: 1 Why.\n_, c = 1, 2\n"
  plan = plan_for(["1: p.A; p.B", "2: p.A; p.A.x; p.A.y; p.B; p.B.z; p.c"], [("p.py", source)])
  expect plan.warnings == [
    "p.py:1: p.A.y: its comment wasn't edited, because it has no line of its own",
    "p.py:3: p.B.z: the history doesn't bear out '.. deprecated:: 1 Why.'",
    "p.py:4: p.c: its comment wasn't edited, because it has no line of its own",
  ]
}

test "a one-line class that needs no note stays on its line" {
  expect plan_for(["1: p.A.x"], [("p.py", "class A: x = 1")]) == Plan {
    warnings: ["p.py:1: p.A.x: its comment wasn't edited, because it has no line of its own"],
  }
}

test "a definition that is cut short in a one-line class is refused" {
  source = "class A: pass\nclass B: def f"
  expect plan_for(["1: p.A; p.B"], [("p.py", source)]) fails library.BadSource {
    location: "p.py:2",
    ..,
  }
}

// A class that has its note, and an attribute below this comment.
fn attribute_with(comment: Str) -> Text { "class C:\n '.. versionadded:: 1'\n{comment}\n f = 1" }

test "a #: comment whose first line is deeper than the rest is done in one run" {
  comment = " #:    Hi.\n #: :param a: It.\n #: .. versionadded:: 2"
  expect annotated_source(["1: p.C", "1.0.1: p.C; p.C.f", "2: p.C; p.C.f"], attribute_with(comment))
    == attribute_with("{comment}\n #:    Backported to 1.0.1 (1.0.x only).")
}

test "a #: comment that has a lone backslash is done in one run" {
  expect annotated_source(
    ["1: p.C; p.C.f"],
    attribute_with(" #: .. versionadded:: 0.5\n #:  \\\n #: .. versionadded:: 2"),
  ) == attribute_with(" #: .. versionadded:: 1\n #:  \\")
}
