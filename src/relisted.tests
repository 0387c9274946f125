// Lists a drawn module, annotates it from that listing, and lists it again.
import ./plan { Plan }
import ./testing/samples { history_of }
import ./survey { Survey }

table CommentLine | text: Str {
  summary         | "Hi."
  blank           | ""
  deprecated      | ".. deprecated:: 1"
  explained       | ".. deprecated:: NEXT Use g."
  added           | ".. versionadded:: 1"
  parameter       | "The ``a`` parameter."
  field           | ":param a: The first."
  arguments       | "Args:"
  entry           | "a: The first."
}

type Depth = Int where 0 <= it <= 2
type Comment = List<(Depth, CommentLine)> where it.size <= 5

table Kind  | code: Str                      | has_body: Bool {
  function  | "def f(self, a):"              | true
  other     | "def f(self, b):"              | true
  decorated | "@deprecated\ndef f(self, a):" | true
  class     | "class f(_Base):"              | true
  constant  | "f = 1"                        | false
  pair      | "f, g = 1, 2"                  | false
}

type Statements = List<(Kind, Comment)> where 1 <= it.size <= 3

fn source_of(statements: Statements, is_in_class: Bool, begins_at_quotes: Bool) -> Text {
  var lines = List<Text>()
  for (kind, comment) in statements {
    text = comment.map(((depth, line)) => "{"   ".repeat(depth)}{line.text}")
    if not kind.has_body { lines.append(text.map(line => "#: {line}")) }
    lines.push(kind.code)
    if kind.has_body {
      lines.push("  '''{if begins_at_quotes { "" } else { "\n  " }}{text.join("\n  ")}\n  '''")
    }
  }

  body = lines.join("\n")
  members = "class C:\n  {body.replace("\n", "\n  ")}\nclass D(C): pass"
  "class _Base:\n def __init__(self, a): pass\n{if is_in_class { members } else { body }}\n"
}

fn expect_same_listing(source: Str) {
  files: List<Text> = ["p.py"]
  lines = Survey.of("p", files, _ => copy source).lines

  // With --keep-older, the notes of version 1 are from before the history.
  (label, keeps_older) = each((1, false), (2, true))
  release = "{label}: {lines.join(";")}"
  history = history_of([release])
  planned = Plan.of(history, files, _ => copy source, keeps_older)
  expect not planned.warnings.any(warning => warning.contains("no definition"))

  after = planned.changes.first()?.after else copy source
  expect Survey.of("p", files, _ => copy after).lines == lines
}

test "annotating a release from its own listing leaves the listing as it was" (
  statements: Statements,
  is_in_class: Bool,
  begins_at_quotes: Bool,
) {
  expect_same_listing(source_of(statements, is_in_class, begins_at_quotes))
}

test "a needless note that goes doesn't change what a deprecation is about" {
  (added, deprecated) = (".. versionadded:: 1", ".. deprecated:: 1 Why.")
  member = each(
    "def f(self):\n  '''\n     {deprecated}\n  {added}\n  '''",
    "def f(self, a):\n  '''\n  {added}\n  Args:\n  a: The first.\n     {deprecated}\n  '''",
    "def f(self, a):\n  '''\\\n    :param a:\n    {deprecated}\n  {added}\n  '''",
    "def f(self, a):\n  '''Parameters\n    ----------\n    a\n      {deprecated}\n  {added}\n  '''",
    "#:    {added}\n #: {deprecated}\n f = 1",
    "#:    {added}\n #: Hi.\n #:    {deprecated}\n f = 1",
  )

  expect_same_listing("class C:\n {member}")
}

test "a needless note that goes doesn't leave a deprecated assignment to count alone" {
  expect_same_listing(
    "class C:\n #: .. deprecated:: 1 Why.\n f = 1\n #: .. versionadded:: 1\n f = 2"
  )
}
