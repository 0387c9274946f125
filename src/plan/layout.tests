// Annotates sources that are laid out in awkward ways: indented docstrings, statements that share
// lines, and unevenly spaced #: comments.
import ../plan { Plan }
import ../python/library
import ../testing/runs { annotated_source, docstring_after, plan_for }
import ../testing/samples { Releases }

// Annotates a method that is as old as its class, and returns the method's docstring.
fn without_its_note(docstring: Str) -> Text {
  source = "class A:\n '''.. versionadded:: 1'''\n def f():\n  '''{docstring}'''"
  docstring_after("def ", annotated_source(["1: p.A; p.A.f"], source))
}

test "an indented note stays indented when the last line at the margin goes" {
  expect without_its_note("F.\n\n    .. versionadded:: 2\n  .. versionadded:: 1\n  ")
    == "\n  F.\n\n    .. versionadded:: 2\n  "
}

test "whatever is indented below a summary, removing a note doesn't make it the item's own" {
  summary = each("F.", "\n  F.", "\\\n  F.", "Returns:", ":returns: It.")
  block = each("", "Text.\n\n    ", ":type b: int\n    ")
    + each(".. versionadded:: 0.5", ".. deprecated:: 1 Why.")
  (above, below) = each(("", "\n\n  .. versionadded:: 1"), ("\n  More.", "\n  .. deprecated:: 1"))
  expect without_its_note("{summary}{above}\n\n    {block}{below}\n  ")
    .ends_with("\n    {block}\n  ")
}

test "a name with no line of its own gets a warning in place of its note" {
  before = "a = b = 1\nc, d = 1, 2\nd = 3\nclass A:\n '.. versionadded:: 1'\n e, f = 1, 2\n"
  plan = plan_for(["1: p.a; p.b; p.c; p.d; p.A; p.A.e"], [("p.py", before)])
  note = "#: .. versionadded:: 1\n"
  expect plan.changes.map(change => change.after) == [note + before.replace("d = 3", "{note}d = 3")]
  expect plan.warnings == [
    "p.py:1: p.b: its comment wasn't edited, because it has no line of its own",
    "p.py:2: p.c: its comment wasn't edited, because it has no line of its own",
  ]
}

test "warnings give the lines that a file had before its one-line bodies moved" {
  source = "class A: x = 1; y = 2\nclass B: \\\n z = 3  #: .. deprecated:: 1 Why.\n_, c = 1, 2\n"
  plan = plan_for(["1: p.A; p.B", "2: p.A; p.A.x; p.A.y; p.B; p.B.z; p.c"], [("p.py", source)])
  expect plan.warnings == [
    "p.py:1: p.A.y: its comment wasn't edited, because it has no line of its own",
    "p.py:3: p.B.z: the history doesn't bear out '.. deprecated:: 1 Why.'",
    "p.py:4: p.c: its comment wasn't edited, because it has no line of its own",
  ]
}

test "a one-line class that needs no note stays on its line" {
  expect plan_for(["1: p.A.x"], [("p.py", "class A: x = 1")]) == Plan {
    warnings: ["p.py:1: p.A.x: its comment wasn't edited, because it has no line of its own"],
  }
}

test "a definition that is cut short in a one-line class is refused" {
  source = "class A: pass\nclass B: def f"
  expect plan_for(["1: p.A; p.B"], [("p.py", source)]) fails library.BadSource {
    location: "p.py:2",
    ..,
  }
}

table Statement | code: Str {
  plain         | "x = 1"
  declared      | "x: int"
  other         | "y = 2"
  chained       | "x = y = 3"
  pair          | "x, y = 4, 5"
  attribute     | "self.x = 6"
  nothing       | "pass"
  docstring     | "'Hi.'"
  slot          | "__slots__ = '__doc__'"
}

table Ending | text: Str {
  nothing    | ""
  comment    | "  # Hi."
  mark       | "  #: Hi."
  note       | "  #: .. versionadded:: 1"
  doubted    | "  #: .. deprecated:: 1 Why."
}

// What comes between a class's colon and its statements.
table Opening | text: Str {
  same_line   | " "
  no_space    | ""
  continued   | " \\\n  "
  next_line   | "\n "
  branch      | "\n if a: "
  constructor | "\n def __init__(self): "
}

type Statements = List<Statement> where 1 <= it.size <= 2
data Class { opening: Opening, statements: Statements, ending: Ending }
type Classes = List<Class> where 1 <= it.size <= 3

// The first of two releases that lists a name, or 3 if neither does.
type Arrival = Int where 1 <= it <= 3

fn releases_with(arrivals: [Arrival; 4]) -> Releases {
  var releases: Releases = ["1: p.last", "2: p.last"]
  for at, name in ["p.C", "p.C.x", "p.C.y", "p.C.__init__"] {
    for edit release in releases[arrivals[at] - 1..] { release += "; {name}" }
  }

  releases
}

fn without_location(warning: Str) -> Str { warning.trim_prefix("p.py:").cut(' ').1 else warning }

test "however statements share lines, a second run changes nothing and has the same warnings" (
  classes: Classes,
  arrivals: [Arrival; 4],
  uses_crlf: Bool,
  keeps_older: Bool,
) {
  lines = classes.map(class => {
    body = class.statements.map(statement => statement.code).join("; ")
    "class C:{class.opening.text}{body}{class.ending.text}\n"
  })

  text = lines.join("") + "_, last = 1, 2\n"
  source = if uses_crlf { text.replace("\n", "\r\n") } else { text }
  first = plan_for(releases_with(arrivals), [("p.py", source)], keeps_older)
  after = first.changes.first()?.after else source
  second = plan_for(releases_with(arrivals), [("p.py", after)], keeps_older)
  expect second.changes.is_empty()
  expect second.warnings.map(warning => without_location(warning))
    == first.warnings.map(warning => without_location(warning))
  expect after.count("\r") == if uses_crlf { after.count("\n") } else { 0 }

  // A warning gives a line of the file as it was, which is how a preview leaves it.
  expect first.warnings.last()?.starts_with("p.py:{source.count("\n")}: p.last:") == true
}

// A class that has its note, and an attribute below this comment.
fn attribute_with(comment: Str) -> Text { "class C:\n '.. versionadded:: 1'\n{comment}\n f = 1" }

test "a #: comment whose first line is deeper than the rest is done in one run" {
  comment = " #:    Hi.\n #: :param a: It.\n #: .. versionadded:: 2"
  expect annotated_source(["1: p.C", "1.0.1: p.C; p.C.f", "2: p.C; p.C.f"], attribute_with(comment))
    == attribute_with("{comment}\n #:    Backported to 1.0.1 (1.0.x only).")
}

test "a #: comment that has a lone backslash is done in one run" {
  expect annotated_source(
    ["1: p.C; p.C.f"],
    attribute_with(" #: .. versionadded:: 0.5\n #:  \\\n #: .. versionadded:: 2"),
  ) == attribute_with(" #: .. versionadded:: 1\n #:  \\")
}

fn any_marked_line() -> Text {
  text = each("Hi.", ":param a: It.", ".. versionadded:: 1", ".. deprecated:: 1 Why.", `\`)
  " #:{each("", " ", "  ", "    ")}{text}\n"
}

test "however a #: comment's lines are spaced, a second run changes nothing" {
  set_time_limit(120s)
  releases: Releases =
    each(["1: p.C; p.C.x"], ["1: p.C", "1.0.1: p.C; p.C.x", "2: p.C; p.C.x deprecated"])
  source = "class C:\n{any_marked_line()}{any_marked_line()}{any_marked_line()} x = 1\n"
  after = plan_for(releases, [("p.py", source)]).changes[0].after
  expect plan_for(releases, [("p.py", after)]).changes.is_empty()
}

test "an emptied #: comment stays just if another assignment has a line that begins a deprecation" {
  (other, mark) = each(
    (" #: Hi.", ""),
    (" #: .. deprecated:: NEXT", "\n #:"),
    (" #: .. note::\n #:    .. deprecated:: 1", "\n #:"),
  )

  first = attribute_with(other)
  expect annotated_source(["1: p.C; p.C.f"], "{first}\n #: .. versionadded:: 1\n f = 2")
    == "{first}{mark}\n f = 2"
}
