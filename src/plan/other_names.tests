// Annotates definitions that have several public names.
import ../plan { Change, Plan }
import ../testing/reader
import ../testing/runs {
  Docstring, Files, annotated_function, comment_in, docstring_after, function_with, plan_for,
  run_twice,
}
import ../testing/samples { Contents, Position, Releases, five_labels }

// The docstring of p.f, which is also p.compat.f, after a run.
fn with_other_name(releases: [Text], comment: Str, keeps_older: Bool = false) -> Text {
  files: Files = [("p/__init__.py", function_with(comment)), ("p/compat.py", "from . import f")]
  comment_in(run_twice(releases, files, keeps_older).source())
}

test "a deprecated import doesn't deprecate the definition that it imports" {
  plan = plan_for(
    ["1: p.old", "2: p.old deprecated; p.m.f"],
    [("p/__init__.py", "from .m import f as old"), ("p/m.py", "def f():\n ''")],
  )

  expect plan.changes.map(change => change.after)
    == ["def f():\n '''\n .. versionadded:: 2\n    Available as ``p.old`` since 1.\n '''"]
}

test "a name that arrives later doesn't date the definition that it imports" {
  plan = plan_for(
    ["1: p.f", "2: p.f; p.m.g"],
    [("p/__init__.py", "def f():\n ''"), ("p/m.py", "from . import f as g")],
  )

  expect plan.changes.map(change => change.after)
    == ["def f():\n '''\n .. versionadded:: 1\n    Available as ``p.m.g`` since 2.\n '''"]
}

test "another name beside a definition's own name doesn't date it, whichever sorts first" {
  plan = plan_for(
    ["1: p.a", "2: p.a; p.f"],
    [("p/__init__.py", "from .m import f, f as a"), ("p/m.py", "def f():\n ''")],
  )

  expect plan.changes.map(change => change.after)
    == ["def f():\n '''\n .. versionadded:: 2\n    Available as ``p.a`` since 1.\n '''"]
}

test "a class and its later member say since when they've had an older name" {
  before = """
    class C:
        '''C.

        .. versionadded:: 1.0
        '''
        def a(self):
            '''A.'''
        def m(self):
            '''M.

            .. versionadded:: 1.5
            '''
    """

  core = "p.core.C; p.core.C.a"
  plan = plan_for(
    ["1.0: {core}", "1.5: {core}; p.core.C.m", "2.0: {core}; p.core.C.m; p.C; p.C.a; p.C.m"],
    [("p/core.py", before), ("p/__init__.py", "from .core import C")],
  )

  after = before
    .replace(":: 1.0", ":: 2.0\n       Available as ``p.core.C`` since 1.0.")
    .replace(":: 1.5", ":: 2.0\n           Available as ``p.core.C.m`` since 1.5.")
  expect plan == Plan { changes: [Change { file: "p/core.py", before, after }] }
}

test "a later name is dated by its main introduction, and not by its backport" {
  both = "p.f; p.compat.f"
  start = ".. versionadded:: 1.9\n   Available as ``p.compat.f`` since"
  expect with_other_name(["1.9: p.f", "1.9.3: {both}", "1.10: {both}"], "{start} 1.9.")
    == "{start} 1.10."
}

test "a name's line comes after the explanation and the backports, and goes when the name does" {
  releases: Releases = ["1: p.compat.f", "1.0.1: p.f; p.compat.f", "2: p.f; p.compat.f", "3: p.f"]
  start = ".. versionadded:: 2\n   Fast.\n\n   Backported to 1.0.1 (1.0.x only)."
  with_line = "{start}\n   Available as ``p.compat.f`` since 1."
  expect with_other_name(releases[..3], ".. versionadded:: 1\n   Fast.") == with_line
  expect with_other_name(releases, with_line) == start
}

test "the old name that a move leaves behind needs no line" {
  left = each("p.compat.f deprecated", "p.compat.f; kept p.compat.f")
  expect with_other_name(["1: p.compat.f", "2: p.f; moved p.compat.f -> p.f; {left}"], "")
    == ".. versionadded:: 1\n\n.. versionchanged:: 2\n   Named ``p.compat.f`` in earlier releases."
}

test "a name that was moved is dated from when it could be imported" {
  releases: Releases = [
    "1: p.old.f",
    "2: p.compat.f; moved p.old -> p.compat",
    "3: p.compat.f; p.f",
  ]
  expect with_other_name(releases, "")
    == ".. versionadded:: 3\n   Available as ``p.compat.f`` since 2."
}

test "outside an added-in note, a sentence about another name is an explanation" {
  comment = ".. versionadded:: 1\n\n.. deprecated:: 2\n   Available as ``p.g`` since 2.\n\n"
    + ".. versionchanged:: 2\n   Available as ``q.f`` since 2."
  expect annotated_function(["1: p.f", "2: p.f deprecated"], comment) == Docstring { comment }
}

test "a name's line is reported if it's false and has been rewrapped" {
  comment = ".. versionadded:: 1\n   Fast. Available as ``p.g``\n   since 1."
  expect annotated_function(["1: p.f"], comment)
    == Docstring { comment, doubted: [".. versionadded:: 1"] }
}

test "a parameter's other name goes in its description, or beside its announcement" {
  releases: Releases = ["1: p.f", "2: p.f(b)", "3: p.f(b); p.compat.f(b)"]
  own = ".. versionadded:: 1\n   Available as ``p.compat.f`` since 3."
  line = "Available as ``p.compat.f(b)`` since 3."

  described = "{own}\n\n:param b: It.\n  .. versionadded:: 2"
  expect with_other_name(releases, described) == "{described}\n     {line}"

  theirs = ".. versionchanged:: 2 Added the ``b`` parameter."
  expect with_other_name(releases, theirs)
    == "{own}\n\n.. versionadded:: 2\n   The ``b`` parameter.\n   {line}\n\n{theirs}"
}

test "a kept note gains and loses the line for a later name" {
  (above, margin, name) = each(
    ("", "", "p.compat.f"),
    (
      ".. versionadded:: 0.5\n   Available as ``p.compat.f`` since 2.\n\n:param b: It.\n",
      "  ",
      "p.compat.f(b)",
    ),
  )

  theirs = "{above}{margin}.. versionadded:: 0.7"
  with_line = "{theirs}\n{margin}   Available as ``{name}`` since 2."
  releases: Releases = ["1: p.f(b)", "2: p.f(b); p.compat.f(b)", "3: p.f(b)"]
  expect with_other_name(releases[..2], each(theirs, with_line), keeps_older: true)
    .starts_with(with_line)
  expect with_other_name(releases, with_line, keeps_older: true)
    == theirs.replace("\n   Available as ``p.compat.f`` since 2.", "")
}

test "a kept note's older date for another name stays only if every release lists that name" {
  (first, last, line) = each(
    ("p.compat.f", "p.compat.f", "\n   Available as ``p.compat.f`` since 0.9."),
    ("", "p.compat.f", "\n   Available as ``p.compat.f`` since 2."),
    ("p.compat.f", "", ""),
    ("p.old.f", "p.compat.f; moved p.old -> p.compat", ""),
  )

  theirs = ".. versionadded:: 0.7\n   Available as ``p.compat.f`` since 0.9."
  expect with_other_name(["1: p.f; {first}", "2: p.f; {last}"], theirs, keeps_older: true)
    == ".. versionadded:: 0.7{line}"
}

test "an older note isn't kept if only another name is that old" {
  expect with_other_name(
    ["1: p.compat.f", "2: p.f; p.compat.f"],
    ".. versionadded:: 0.7",
    keeps_older: true,
  ) == ".. versionadded:: 2\n   Available as ``p.compat.f`` since 1."
}

// The releases in which something is missing. It's often none.
type Gaps = List<Position> where it.size <= 2

test "just the notes of what every release has are kept, and all else is as without the option" (
  function: Gaps,
  parameter: Gaps,
  other_name: Gaps,
) {
  releases = List.filled_by(5, at => {
    signature = if parameter.has(at) { "f" } else { "f(b)" }
    own = if function.has(at) { "" } else { "p.{signature}" }
    other = if other_name.has(at) { "" } else { "p.compat.{signature}" }
    "{five_labels[at]}: {own}; {other}"
  })

  theirs = ".. versionadded:: 0.7 Fast.\n\n:param b: It.\n  .. versionadded:: 0.8 Safe."
  after = with_other_name(releases, theirs, keeps_older: true)

  // The heading describes p.f, unless the newest release lacks that.
  is_always_there = if function.has(4) { other_name.is_empty() } else { function.is_empty() }
  var expected = with_other_name(releases, theirs)
  if is_always_there {
    expected = expected.replace("1.8 Fast.", "0.7 Fast.")
    if parameter.is_empty() { expected = expected.replace("1.8 Safe.", "0.8 Safe.") }
  }

  expect after == expected
}

// A class with a method and a parameter is published in each of these, in order of rank.
const publishers: List<Text> = ["p", "p.core", "p.compat"]

fn Contents.name_in(self, module: Str) -> Text {
  match self {
    :nothing => ""
    :class => "{module}.C"
    :method => "{module}.C.m"
    :parameter => "{module}.C.m(b)"
  }
}

// What each of the publishers lists in each of five releases.
data Published { contents: [[Contents; 5]; 3] }

fn Published.has(self, publisher: Size, level: Contents) -> List<Bool> {
  @contents[publisher].map(listed => Int(listed) >= Int(level))
}

// Runs the command on p/core.py, with the first `count` releases.
fn Published.annotated(self, count: Size, source: Str) -> Text {
  var listings = five_labels[..count].map(label => "{label}: p.other")
  for publisher, module in publishers {
    for level in Contents.all {
      for at, is_listed in @has(publisher, level)[..count] {
        if is_listed { listings[at] += "; {level.name_in(module)}" }
      }
    }
  }

  plan = plan_for(listings, [
    ("p/__init__.py", "from .core import C\nother = 1"),
    ("p/compat.py", "from . import C"),
    ("p/core.py", source),
  ])

  expect plan.warnings.is_empty()
  plan.changes.first_where(change => change.file == "p/core.py")?.after else source
}

// The release from which a reader can rely on a name that the newest has, leaving backports aside.
fn main_introduction(has: [Bool]) -> Size {
  first = has.find_last_where(is_listed => not is_listed).map(at => at + 1) else 0
  if five_labels[first] == "1.9.3" { first + 1 } else { first }
}

test "whichever current name a reader uses, the notes say since when it has worked" (
  published: Published,
  earlier_run: Position,
) {
  blank = "class C:\n '''C'''\n def m(b):\n  '''M'''\n"
  after = published.annotated(5, published.annotated(earlier_run + 1, blank))
  expect published.annotated(5, after) == after

  of_class = reader.notes_in(docstring_after("class ", after).trim_prefix("C"), five_labels)
  of_method = reader.notes_in(docstring_after("def ", after).trim_prefix("M"), five_labels)
  for level in Contents.all[1..] {
    found = if level is :class {
      of_class
    } else {
      of_method.filter(note => (note.parameter is none) == (level is :method))
    }

    owner = Contents.all[Int(level) - 1]
    current = [0, 1, 2].filter(publisher => published.has(publisher, level)[4])
    chosen = current.first() else {
      expect found.is_empty()
      continue
    }

    // A member without a note is also read as being as old as its class's heading says.
    has = published.has(chosen, level)
    classes = [0, 1, 2].map(publisher => published.has(publisher, :class))
    class = classes.first_where(row => row[4]) else panic("a current member has a current class")
    is_as_old = current.all(other => published.has(other, level) == published.has(other, owner))
      and (level is :parameter or [0, 1, 2, 3].all(at => has[at] or not class[at]))
    if level is not :class and is_as_old {
      expect found.is_empty()
      continue
    }

    others = current.filter(other => published.has(other, level) != has).map(other => {
      (level.name_in(publishers[other]), main_introduction(published.has(other, level)))
    })

    expect found.map(note => note.covers) == [has]
    expect found[0].other_names == others.sorted()
  }
}

// The plan for p/core.py, all of which p/__init__.py imports.
fn plan_for_core(releases: [Text], source: Str) -> Plan {
  plan_for(releases, [("p/__init__.py", "from .core import *"), ("p/core.py", source)])
}

test "a re-export leaves a later feature's note, and corrects the item's own" {
  before = """
    def f(a):
        '''Does it.

        .. versionadded:: 1.0

        .. versionadded:: 1.5
           Support for bytes.
        '''

    def g():
        '''Does it.

        .. versionadded:: 1.0
           Ported from C.
        '''
    """

  after = before
    .replace("1.0\n\n", "2.0\n       Available as ``p.core.f`` since 1.0.\n\n")
    .replace("1.0\n       Ported", "2.0\n       Ported")
    .replace("from C.", "from C.\n\n       Available as ``p.core.g`` since 1.0.")

  core = "p.core.f(a); p.core.g()"
  releases: List<Text> = ["1.0: {core}", "1.5: {core}", "2.0: {core}; p.f(a); p.g()"]
  expect plan_for_core(releases, before)
    == Plan { changes: [Change { file: "p/core.py", before, after }] }
  expect plan_for_core(releases, after) == Plan {}
}

test "a re-export leaves the feature notes of a member and a parameter" {
  source = """
    class C:
        '''Does it.

        .. versionadded:: 2.0
           Available as ``p.core.C`` since 1.0.
        '''

        def m(self, a):
            '''Does it.

            .. versionadded:: 1.5
               Support for bytes.

            :param a: The data.

                .. versionadded:: 1.5
                   May be a path.
            '''
    """

  core = "p.core.C; p.core.C.m(a)"
  expect plan_for_core(["1.0: {core}", "1.5: {core}", "2.0: {core}; p.C; p.C.m(a)"], source)
    == Plan {}
}

// Where a note about each level goes in p/core.py.
fn with_note_on(level: Contents, note: Str) -> Text {
  (class, method) = match level {
    :nothing => ("", "")
    :class => ("\n {note}", "")
    :method => ("", "\n  {note}")
    :parameter => ("", "\n  :param b: It.\n    {note}")
  }

  "class C:\n '''C\n{class}\n '''\n def m(b):\n  '''M\n{method}\n  '''\n"
}

test "a feature's note keeps its version just if a current name had the item before that" (
  published: Published,
  dated: Position,
  has_own_note: Bool,
) {
  level = each(Contents.all[1..])
  rows = [0, 1, 2].map(publisher => published.has(publisher, level)).filter(has => has[4])
  if rows.is_empty() { return }

  theirs = ".. versionadded:: {five_labels[dated]} Bytes."
  plain = with_note_on(level, theirs)
  before = if has_own_note { plain.replace("'''C", "'''\n .. versionadded:: 1.8") } else { plain }
  after = published.annotated(5, before)
  expect published.annotated(5, after) == after

  heading = main_introduction(rows[0])
  is_feature = rows.any(has => main_introduction(has) < dated)
  expected = if is_feature { dated } else { heading }
  expect after.contains(".. versionadded:: {five_labels[expected]} Bytes.")

  // Either way, no release that it sends a reader to lacks the item.
  expect rows.any(has => not has[expected..].has(false))

  // Beside a feature's note, the item has the notes that it would have without that.
  if is_feature and dated != heading {
    notes_of = published.annotated(5, before.replace(theirs, ""))
    expect after.replace(theirs, "").words().list() == notes_of.words().list()
  }
}

test "a feature's note stays if it's from before the older name was moved" {
  releases: Releases = [
    "1: p.old.f",
    "2: p.old.f",
    "3: p.compat.f; moved p.old -> p.compat",
    "4: p.compat.f; p.f",
  ]

  theirs = ".. versionadded:: {each("2", "2.0rc1")} Bytes."
  expect with_other_name(releases, theirs)
    == ".. versionadded:: 4\n   Available as ``p.compat.f`` since 3.\n\n{theirs}"
}

test "an explained note that has been the heading follows it to a shorter name" {
  releases: Releases = ["1: p.compat.f", "2: p.compat.f", "3: p.compat.f; p.f"]
  rest = "Why.\n\n   Available as ``p.compat.f`` since 1."
  theirs = each(".. versionadded:: 2 {rest}", ".. versionadded:: 3.0rc1 Why.")
  expect with_other_name(releases, theirs) == ".. versionadded:: 3 {rest}"
}
