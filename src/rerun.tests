// Annotates a class that is laid out in many ways, and then annotates it again.
import ./testing/runs { plan_for }
import ./testing/samples { Releases }

table Statement | code: Str {
  plain         | "x = 1"
  declared      | "x: int"
  other         | "y = 2"
  chained       | "x = y = 3"
  pair          | "x, y = 4, 5"
  attribute     | "self.x = 6"
  nothing       | "pass"
  docstring     | "'Hi.'"
  slot          | "__slots__ = '__doc__'"
}

table Ending | text: Str {
  nothing    | ""
  comment    | "  # Hi."
  mark       | "  #: Hi."
  note       | "  #: .. versionadded:: 1"
  doubted    | "  #: .. deprecated:: 1 Why."
}

// What comes between a class's colon and its statements.
table Opening | text: Str {
  same_line   | " "
  no_space    | ""
  continued   | " \\\n  "
  next_line   | "\n "
  branch      | "\n if a: "
  constructor | "\n def __init__(self): "
}

type Statements = List<Statement> where 1 <= it.size <= 2
data Class { opening: Opening, statements: Statements, ending: Ending }
type Classes = List<Class> where 1 <= it.size <= 3

// The first of two releases that lists a name, or 3 if neither does.
type Arrival = Int where 1 <= it <= 3

fn releases_with(arrivals: [Arrival; 4]) -> Releases {
  var releases: Releases = ["1: p.last", "2: p.last"]
  for at, name in ["p.C", "p.C.x", "p.C.y", "p.C.__init__"] {
    for edit release in releases[arrivals[at] - 1..] { release += "; {name}" }
  }

  releases
}

fn without_location(warning: Str) -> Str { warning.trim_prefix("p.py:").cut(' ').1 else warning }

test "however statements share lines, a second run changes nothing and has the same warnings" (
  classes: Classes,
  arrivals: [Arrival; 4],
  uses_crlf: Bool,
  keeps_older: Bool,
) {
  lines = classes.map(class => {
    body = class.statements.map(statement => statement.code).join("; ")
    "class C:{class.opening.text}{body}{class.ending.text}\n"
  })

  text = lines.join("") + "_, last = 1, 2\n"
  source = if uses_crlf { text.replace("\n", "\r\n") } else { text }
  first = plan_for(releases_with(arrivals), [("p.py", source)], keeps_older)
  after = first.changes.first()?.after else source
  second = plan_for(releases_with(arrivals), [("p.py", after)], keeps_older)
  expect second.changes.is_empty()
  expect second.warnings.map(warning => without_location(warning))
    == first.warnings.map(warning => without_location(warning))
  expect after.count("\r") == if uses_crlf { after.count("\n") } else { 0 }

  // A warning gives a line of the file as it was, which is how a preview leaves it.
  expect first.warnings.last()?.starts_with("p.py:{source.count("\n")}: p.last:") == true
}

fn any_marked_line() -> Text {
  text = each("Hi.", ":param a: It.", ".. versionadded:: 1", ".. deprecated:: 1 Why.", `\`)
  " #:{each("", " ", "  ", "    ")}{text}\n"
}

test "however a #: comment's lines are spaced, a second run changes nothing" {
  set_time_limit(120s)
  releases: Releases =
    each(["1: p.C; p.C.x"], ["1: p.C", "1.0.1: p.C; p.C.x", "2: p.C; p.C.x deprecated"])
  source = "class C:\n{any_marked_line()}{any_marked_line()}{any_marked_line()} x = 1\n"
  after = plan_for(releases, [("p.py", source)]).changes[0].after
  expect plan_for(releases, [("p.py", after)]).changes.is_empty()
}
