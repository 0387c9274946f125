// Merges comments that have several directives about one item or parameter.
import ../testing/drawn_comments { Label }
import ../testing/merges { merged_twice, text_for, text_twice }
import ../testing/samples { Releases }

test "every explained note that is too early is corrected" {
  expect text_for(["1:", "2: A.f", "3: A.f"], ".. versionadded:: 1 One.\n.. versionadded:: 1 Two.")
    == ".. versionadded:: 2 One.\n.. versionadded:: 2 Two."
}

test "a bare note gives way to an explained one that is corrected to the same version" {
  expect text_for(
    ["1: A.f", "2: A.f(x)"],
    ".. versionadded:: 1 *x*\n.. versionadded:: 2\n   The ``x`` parameter.",
  ) == ".. versionadded:: 1\n\n.. versionadded:: 2 *x*"
}

test "of two deprecations, a second run picks the one that the first corrected" {
  releases: Releases = ["1: A.f", "2: A.f deprecated"]
  _ = text_twice(
    releases,
    ".. deprecated:: 2.0rc1 One.\n.. deprecated:: 2.0rc1 Two.\n   Was also in release 1.",
  )
}

test "an explained note at the margin stays beside the one in the description" {
  (kind, old_x, new_x) = each(("versionadded", "", "x"), ("deprecated", "x", "x deprecated"))
  listings = ["1: A; A.f({old_x})", "1.0.1: A; A.f({new_x})", "2: A; A.f({new_x})"]
  between = "The ``x`` parameter. Why.\n\n:param x: It.\n  .. {kind}::"
  expect text_for(listings, ".. {kind}:: NEXT {between} 1")
    == ".. {kind}:: 2 {between} 2\n     Backported to 1.0.1 (1.0.x only)."
}

test "an explained note at the margin gets the details if the description's note is needless" {
  releases: Releases = ["1:", "1.0.1: A.f(x)", "2: A.f(x)"]
  (own, backport) = (".. versionadded:: 2", "   Backported to 1.0.1 (1.0.x only).")
  theirs = "{own} The ``x`` parameter. Why."
  expect text_for(releases, "{own}\n{backport}\n\n{theirs}\n\n:param x: It.\n  {own}")
    == "{own}\n{backport}\n\n{theirs}\n\n{backport}\n\n:param x: It."
}

// A note about A.f or its parameter x. `why` is its explanation, if it has one.
data Placed { heading: Text, why: Text, is_nested: Bool }

fn comment_of(placed: [Placed], is_of_parameter: Bool) -> Text {
  subject = if is_of_parameter { " The ``x`` parameter." } else { "" }
  var at_margin = "", described = ":param x: It."
  for note in placed {
    if is_of_parameter and note.is_nested {
      described += "\n  {note.heading}{note.why}"
    } else {
      at_margin += "{note.heading}{subject}{note.why}\n\n"
    }
  }

  at_margin + described
}

// # stands for the release that deprecated the item.
table Dating | label: Str {
  older      | "0.9"
  other      | "1.5"
  right      | "#"
  candidate  | "#rc1"
  next       | "NEXT"
}

data Deprecation { dating: Dating, is_explained: Bool, is_nested: Bool }
type Deprecations = List<Deprecation> where 1 <= it.size <= 4

// The version of each deprecation whose first line ends with `ending`.
fn labels_in(lines: [Text], ending: Str = "") -> List<Str> {
  lines
    .filter_map(line => if line.ends_with(ending) {
      line.cut_text("deprecated:: ").1
    } else {
      none
    })
    .map(rest => rest.cut(' ').0)
}

test "in any order, the item's own deprecation is dated, and no other loses its version" (
  drawn: Deprecations,
) {
  (keeps_older, is_of_parameter) = (each(false, true), each(false, true))
  (plain, marked) =
    ("A; A.f(x)", if is_of_parameter { "A; A.f(x deprecated)" } else { "A; A.f(x) deprecated" })
  (since, releases) = each(
    ("1.0", ["1.0: {marked}", "1.5: {marked}", "2.0: {marked}"]),
    ("2.0", ["1.0: {plain}", "1.5: {plain}", "2.0: {marked}"]),
    ("2.0", ["1.0: {marked}", "1.5: {plain}", "2.0: {marked}"]),
  )

  // An explanation has the note's position, so that it can be found again.
  placed = List.filled_by(drawn.size, at => Placed {
    heading: ".. deprecated:: {drawn[at].dating.label.replace("#", since)}",
    why: if drawn[at].is_explained { " Why {at}." } else { "" },
    is_nested: drawn[at].is_nested,
  })

  merged = merged_twice(releases, comment_of(placed, is_of_parameter), keeps_older)
  expect merged.doubted.is_empty()

  // An older note can only stand for a deprecation that every release has.
  older = drawn.filter(note => keeps_older and note.dating is :older)
  is_dated = since == "1.0" and not older.is_empty()
  labels = labels_in(merged.lines)
  expect labels.count(label => label == "0.9") >= older.count(note => is_dated or note.is_explained)
  expect is_dated or labels.has(since)

  meant = drawn.filter(note => note.dating is :right | :candidate | :next)
  var explained = 0
  for at, note in drawn {
    if not note.is_explained { continue }
    [label] = labels_in(merged.lines, "Why {at}.") else panic("an explanation was lost")
    if label != since { explained += 1 }
    if note.dating is :right | :candidate | :next {
      expect label == since or meant.size > 1
    } else if is_dated or not meant.is_empty() or (keeps_older and note.dating is :older) {
      expect label == note.dating.label
    }
  }

  // No unexplained note is left with another version, unless it's an older one that stands.
  standing = if is_dated { older.count(note => not note.is_explained) } else { 0 }
  expect labels.count(label => label != since) == explained + standing
  if is_dated and not meant.any(note => note.is_explained) { expect not labels.has(since) }
}

data ParameterNote { label: Label, is_explained: Bool, is_nested: Bool }
type ParameterNotes = List<ParameterNote> where it.size <= 4

// Which of four releases list A.f, and with what.
table Listed | text: Str {
  nothing    | ""
  function   | "A.f"
  parameter  | "A.f(x)"
  deprecated | "A.f(x deprecated)"
}

test "whatever notes a parameter has, in either place, a second merge changes nothing" (
  drawn: ParameterNotes,
  listed: [Listed; 4],
  other_name: [Listed; 4],
  keeps_older: Bool,
) {
  releases = List.filled_by(4, at => {
    "{["1", "1.0.1", "2", "3"][at]}: {listed[at].text}; {other_name[at].text.replace("A", "B")}"
  })

  kind = each("versionadded", "deprecated")
  placed = drawn.map(note => Placed {
    heading: ".. {kind}:: {note.label.text}",
    why: if note.is_explained { " Why." } else { "" },
    is_nested: note.is_nested,
  })

  _ = text_twice(releases, comment_of(placed, is_of_parameter: true), keeps_older)
}
