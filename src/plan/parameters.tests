// Annotates functions whose parameters are announced, or have notes in their descriptions.
import ../listing { Status }
import ../testing/reader
import ../testing/runs {
  Docstring, Files, annotated_function, annotated_source, function_with, plan_for,
}
import ../testing/samples { Position, Releases, five_labels }

test "an announcement that is too early is reported, and isn't taken for the function's note" {
  before = """
    .. versionadded:: 0.5
       Added the ``b`` and ``c`` parameters.

    .. versionadded:: 2.0
       The ``b`` parameter.

    .. versionadded:: 2.0
       The ``c`` parameter.
    """

  after = ".. versionadded:: 1.0\n\n{before}"
  expect annotated_function(["1.0: p.f(a)", "2.0: p.f(a, b, c)"], before)
    == Docstring { comment: after, doubted: [".. versionadded:: 0.5"] }
}

test "a parameter that an announcement dates correctly has no note of its own" {
  right = """
    .. versionadded:: 1.0

    .. versionchanged:: 2.0
       The ``c`` parameter was added. It sets the colour.

    .. versionchanged:: 1.5
       Added the ``b`` argument.
    """

  duplicate = each("", "\n\n.. versionadded:: 1.5\n   The ``b`` parameter.")
  expect annotated_function(
    ["1.0: p.f(a)", "1.5: p.f(a, b)", "2.0: p.f(a, b, c)"],
    right + duplicate,
  ) == Docstring { comment: right }
}

test "an announcement that is right about only one of its parameters is reported" {
  comment = """
    .. versionadded:: 1.0

    .. versionchanged:: 1.5
       Added the ``b`` and ``c`` parameters.

    .. versionadded:: 2.0
       The ``c`` parameter.
    """

  releases: Releases = ["1.0: p.f(a)", "1.5: p.f(a, b)", "2.0: p.f(a, b, c)"]
  expect annotated_function(releases, comment)
    == Docstring { comment, doubted: [".. versionchanged:: 1.5"] }
}

test "an announcement is judged by all of the function's names, even one that was dropped" {
  source = function_with(".. versionchanged:: 1 Added the ``b`` parameter.")
  files: Files = [("p/__init__.py", "from .m import f"), ("p/m.py", source)]
  newest = each("2: p.f(b); p.m.f(b)", "2: p.f(b)")
  expect plan_for(["1: p.m.f(b)", newest], files).warnings.is_empty()
  expect plan_for(["1: p.m.f", newest], files).has_doubted_note
  expect plan_for(["1: p.g(b)", "2: p.f(b); moved p.g -> p.f"], files).warnings.is_empty()
}

test "an announcement is reported if its version can't be read, but not if it's still to come" {
  (label, is_doubted) = each(("1.x", true), ("1.0rc1", true), ("NEXT", false), ("2", false))
  theirs = ".. versionchanged:: {label} Added the ``b`` parameter."
  comment = ".. versionadded:: 1\n\n{theirs}"
  doubted: List<Text> = if is_doubted { [theirs] } else { [] }
  expect annotated_function(["1: p.f"], comment) == Docstring { comment, doubted }
}

test "a backport in an announcement stays, and is reported unless each parameter has it" {
  comment = """
    .. versionadded:: 1

    .. versionadded:: 2
       The ``b`` and ``c`` parameters.
       Backported to 1.0.1 (1.0.x only).
    """

  expect annotated_function(["1: p.f", "1.0.1: p.f(b, c)", "2: p.f(b, c)"], comment)
    == Docstring { comment }
  expect annotated_function(["1: p.f", "1.0.1: p.f(b)", "2: p.f(b, c)"], comment)
    == Docstring { comment, doubted: [".. versionadded:: 2"] }
}

// Which of `five_labels` have something.
type Presence = [Bool; 5]

fn run_with_parameters(b: Presence, c: Presence, comment: Str) -> Docstring {
  listings = List.filled_by(5, at => {
    "{five_labels[at]}: p.f(a, {if b[at] { "b" } else { "" }}, {if c[at] { "c" } else { "" }})"
  })

  annotated_function(listings, comment)
}

// `others` has the command's notes, beside an announcement of b and c at the release `dated`.
fn expect_announced(b: Presence, c: Presence, dated: Position, others: Str) {
  found = reader.notes_in(others, five_labels)
  expect found.filter(note => note.parameter is none).map(note => note.heading) == [0]
  for (name, has) in [("b", b), ("c", c)] {
    is_dated = five_labels[dated] != "1.9.3" and not has[..dated].has(true)
    needs_no_note = not has[4] or not has.has(false) or (is_dated and not has[dated..].has(false))
    own = found.filter(note => note.parameter == name)
    expect own.size == if needs_no_note { 0 } else { 1 }
    expect own.all(note => note.covers == has[..])
  }
}

table Wording | directive: Str   | text: Str {
  active      | "versionadded"   | "Added the ``b`` and ``c`` parameters."
  passive     | "versionadded"   | "The *b*, *c* arguments were added. They're fast."
  short       | "versionadded"   | "The `c`, and\n   `b` parameters"
  changed     | "versionchanged" | "Added the **b**,``c`` arguments.\n\n   They're fast."
  was_changed | "versionchanged" | "The ``b`` and ``c`` parameters were added."
}

test "an announcement stays, is reported just when it's false, and leaves no parameter undated" (
  b: Presence,
  c: Presence,
  dated: Position,
  has_duplicate: Bool,
) {
  wording = each(Wording.all)
  theirs = ".. {wording.directive}:: {five_labels[dated]}{each(" ", "\n   ")}{wording.text}"
  duplicate = if has_duplicate { ".. versionadded:: 1.9\n   The ``b`` parameter.\n\n" } else { "" }
  noted = run_with_parameters(b, c, duplicate + theirs)

  expect noted.comment.count(theirs) == 1
  expect noted.doubted.is_empty() != (b[dated..].has(false) or c[dated..].has(false))

  // A note about a parameter that no release lists is left to its author.
  kept = if b.has(true) { theirs } else { duplicate + theirs }
  expect noted.comment.contains(kept)
  expect_announced(b, c, dated, noted.comment.replace(kept, ""))
}

test "a note under :param: is corrected where it stands" {
  above = ".. versionadded:: 1.9\n\n:param a: The first.\n:param int b: The second.\n\n"
  expect annotated_function(
    ["1.9: p.f(a)", "1.9.3: p.f(a, b)", "1.10: p.f(a, b)"],
    "{above}    .. versionadded:: 1.9",
  )
    == Docstring {
      comment: "{above}    .. versionadded:: 1.10\n       Backported to 1.9.3 (1.9.x only).",
    }
}

test "a note in a NumPy entry takes the place of an unexplained one at the margin" {
  section = "Parameters\n----------\na : int\n    The first.\nb : int\n    The second.\n\n"
  duplicate = ".. versionadded:: 2.0\n   The ``b`` parameter.\n\n"
  expect annotated_function(
    ["1.0: p.f(a)", "2.0: p.f(a, b)"],
    ".. versionadded:: 1.0\n\n{duplicate}{section}    .. versionadded:: 1.0",
  ) == Docstring { comment: ".. versionadded:: 1.0\n\n{section}    .. versionadded:: 2.0" }
}

test "a deprecation in a Google entry gets its version" {
  above = ".. versionadded:: 1.0\n\nArgs:\n    a: The first.\n    b (int): The second.\n\n"
  expect annotated_function(
    ["1.0: p.f(a, b)", "2.0: p.f(a, b deprecated)"],
    "{above}        .. deprecated:: NEXT\n           Use ``a``.",
  ) == Docstring { comment: "{above}        .. deprecated:: 2.0\n           Use ``a``." }
}

test "a description is found even if its entry or its section begins at the quotes" {
  (entry, indent) = each((":param b: It.", "    "), ("Args:\n    b: It.", "      "))
  above = "class A:\n '.. versionadded:: 1'\n def f():\n  '''{entry}\n\n{indent}.. versionadded::"
  duplicate = each("", "\n\n  .. versionadded:: 2\n     The ``b`` parameter.")
  after = "{above} 2\n  '''"

  releases: Releases = ["1: p.A; p.A.f", "2: p.A; p.A.f(b)"]
  expect annotated_source(releases, "{above} 1{duplicate}\n  '''") == after
}

// The lines that lead up to a description of the parameters `#`, and its indentation.
table Entry    | indent: Size | text: Str {
  field        | 4            | ":param #: It."
  typed_field  | 3            | ":param c: Not it.\n:param :class:`dict`\\[str, int] #: It: like\n         this."
  numpy        | 4            | "Parameters\n----------\n#"
  typed_numpy  | 6            | "Parameters\n----------\nc\n    Not it.\n\n# : int, optional\n    It."
  other_numpy  | 2            | "Returns\n-------\nint\n\nOther Parameters\n----------------\n#: int\n  It."
  google       | 4            | "Args:\n  c: Not it.\n  #:\n    It."
  typed_google | 8            | "Args:\n    # (:obj:`int`, optional): It, as in::\n\n            f(c=1)"
}

// A comment that has `directive` in the description of the `described` parameters.
fn Entry.around(self, described: Str, directive: Str) -> Text {
  lines = directive.lines().map(line => "{" ".repeat(@indent)}{line}")
  "{@text.replace("#", described)}\n\n{lines.join("\n")}\n\nThe end."
}

// Takes such a comment apart, into what's in the description and what's at the margin.
fn Entry.split(self, described: Str, comment: Str) -> (Str, Text) {
  (above, some(rest)) = comment.cut_text(@text.replace("#", described)) else panic("text was lost")
  (inside, some(below)) = rest.cut_text("The end.") else panic("text was lost")
  (inside, above + below)
}

test "a note in a description fares as it would at the margin, but stays where it is" (
  label: Position,
  has_duplicate: Bool,
  entry: Entry,
  b: [Status; 5],
) {
  listings = List.filled_by(5, at => {
    "{five_labels[at]}: " + match b[at] {
      :absent => "p.f(c)"
      :available => "p.f(b, c)"
      :deprecated => "p.f(b deprecated, c)"
    }
  })

  heading = ".. {each("versionadded", "deprecated")}:: {five_labels[label]}"
  at_margin = "{heading}\n   The ``b`` parameter."
  expected = annotated_function(listings, at_margin)
  wanted = reader.notes_in(expected.comment, five_labels)
  is_listed = b.any(status => status is not :absent)
  duplicate = if has_duplicate and is_listed { "{at_margin}\n\n" } else { "" }

  outcome = annotated_function(listings, duplicate + entry.around("b", heading))
  expect outcome.doubted.is_empty() == expected.doubted.is_empty()

  (inside, outside) = entry.split("b", outcome.comment)
  var nested = List<reader.Note>(), others = List<reader.Note>()
  for note in wanted {
    if note.parameter == "b" and heading.contains(note.directive) {
      nested.push(reader.Note { ..note, parameter: none })
    } else {
      others.push(note)
    }
  }

  expect reader.notes_in(inside, five_labels) == nested
  expect reader.notes_in(outside, five_labels) == others
}

test "an explained note in a description keeps its words, and is never too early in silence" (
  b: Presence,
  label: Position,
) {
  entry = each(Entry.all)
  comment = entry.around("b", ".. versionadded:: {five_labels[label]}\n   For speed.")
  noted = run_with_parameters(b, [true; 5], comment)
  inside = entry.split("b", noted.comment).0
  expect inside.count("For speed.") == 1
  expect noted.doubted.is_empty() == b[4]

  [note] = reader.notes_in(inside.replace("For speed.", ""), five_labels) else panic("not one note")
  for at, is_covered in note.covers {
    expect b[at] or not is_covered or not noted.doubted.is_empty()
  }
}

test "an added-in note in an entry for several names is an announcement" (
  b: Presence,
  c: Presence,
  dated: Position,
) {
  entry = each(Entry.all)
  theirs = ".. versionadded:: {five_labels[dated]}"
  noted = run_with_parameters(b, c, entry.around("b, c", theirs))
  (inside, outside) = entry.split("b, c", noted.comment)
  expect inside.trim() == theirs
  expect noted.doubted.is_empty() != (b[dated..].has(false) or c[dated..].has(false))
  expect_announced(b, c, dated, outside)
}
