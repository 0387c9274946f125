import ./testing/drawn_comments { DrawnComment, DrawnDirectives }
import ./testing/merges { merged_for, text_for, text_twice }
import ./testing/samples { Releases }

fn since_2(comment: Str) -> Text { text_for(["1:", "2: A.f", "3: A.f"], comment) }

test "new notes go at the end, or before the first section" {
  expect since_2("") == ".. versionadded:: 2"
  expect since_2("Hi.\n\n\n:param x: y") == "Hi.\n\n\n:param x: y\n\n.. versionadded:: 2"
  expect since_2("Hi.\n\nReturns\n-------\nint")
    == "Hi.\n\n.. versionadded:: 2\n\nReturns\n-------\nint"
}

test "new notes go before a section that the comment begins with, but not before a title" {
  expect since_2("Returns\n-------\nint") == ".. versionadded:: 2\n\nReturns\n-------\nint"
  expect since_2("Shapes\n------\nHi.") == "Shapes\n------\nHi.\n\n.. versionadded:: 2"
}

test "new notes go in order beside those that are there" {
  expect text_for(["1: A.f", "2: A.f(x) deprecated"], "Hi.\n\n.. deprecated:: 1\n   Use g.\n\nBye.")
    == """
      Hi.

      .. versionadded:: 1

      .. deprecated:: 2
         Use g.

      .. versionadded:: 2
         The ``x`` parameter.

      Bye.
      """
}

test "a wrong version is corrected, and a duplicate is removed" {
  expect since_2(".. versionadded:: {each("1", "3", "9", "NEXT")}") == ".. versionadded:: 2"
  expect since_2(".. versionadded:: 1\n\n.. versionadded:: 2\n\nBye.")
    == ".. versionadded:: 2\n\nBye."
}

test "a note about a later feature, a change or a future release is left alone" {
  theirs =
    each(".. versionadded:: 3\n   Support for bytes.", ".. versionchanged:: 3", ".. deprecated:: 4")
  expect since_2(theirs) == ".. versionadded:: 2\n\n{theirs}"
}

test "a member as old as its class loses its note, unless that is explained" {
  releases: Releases = ["1:", "2: A; A.f"]
  expect text_for(releases, "Hi.\n\n.. versionadded:: 1") == "Hi."
  expect text_for(releases, ".. versionadded:: 1\n   Why.") == ".. versionadded:: 2\n   Why."
}

test "a note that the history doesn't bear out is removed, or reported if it's a maintainer's" {
  expect since_2(".. deprecated:: 3") == ".. versionadded:: 2"
  expect text_for(["1: A.f", "2:"], ".. versionadded:: 1\n\n.. deprecated:: 1")
    == ".. deprecated:: 1"

  theirs = each(".. deprecated:: 1\n   Use g.", ".. versionadded:: 1\n   The ``other`` parameter.")
  result = merged_for(["1: A.f"], theirs)
  expect result.lines.join("\n") == ".. versionadded:: 1\n\n{theirs}"
  expect result.doubted == [copy theirs.lines()[0]]
}

test "a pre-release counts as the release that it led to" {
  expect since_2(".. versionadded:: {each("1.0b1", "2.0rc1")} Why.") == ".. versionadded:: 2 Why."
  expect text_for(["1: A.f", "2:"], "Hi.\n\n.. versionadded:: 1.0b1") == "Hi."

  upcoming = ".. deprecated:: {each("4.0rc1", "3.x")}"
  expect since_2(upcoming) == ".. versionadded:: 2\n\n{upcoming}"
}

test "an added-in note whose version can't be read is reported" {
  theirs = ".. versionadded:: {each("1.x", "1.0-final", "1:64-bit")} Support for bytes."
  expect merged_for(["1:", "2: A.f"], theirs).doubted == [theirs]
  expect merged_for(["1: A.f", "2:"], theirs).doubted == [theirs]
  expect merged_for(["1: A.f"], ".. versionadded:: NEXT Support for bytes.").doubted.is_empty()
}

test "a parameter's note is corrected even if a comma follows the word parameter" {
  why = "The ``x`` parameter, which is fast."
  expect text_for(["1: A.f", "2: A.f", "3: A.f(x)"], ".. versionadded:: 2 {why}")
    == ".. versionadded:: 1\n\n.. versionadded:: 3 {why}"
}

test "a backport that is no longer true is reported, even if its line was rewrapped" {
  theirs = ".. versionadded:: 2\n   Fast. Backported to 1.0.1\n   (1.0.x only)."
  expect merged_for(["1:", "1.0.1:", "2: A.f"], theirs).doubted == [".. versionadded:: 2"]
}

test "however a parameter's note is worded and punctuated, it gets that parameter's version" {
  opening = each("", "The ", "Added ", "Added the ")
  name = each("x", "*x*", "`x`", "``x``")
  noun = each("parameter", "argument", "keyword", "keyword argument", "keyword-only argument")
  ending = each("", ".", ", for speed.", ": it's fast.", "; see g.", "—it's fast.", " (fast).", "!")
  (directive, releases): (Str, Releases) = each(
    ("versionadded", ["1: A; A.f", "2: A; A.f(x)"]),
    ("deprecated", ["1: A; A.f(x)", "2: A; A.f(x deprecated)"]),
  )

  why = "{opening}{name} {noun}{ending}"
  expect text_for(releases, ".. {directive}:: 1 {why}") == ".. {directive}:: 2 {why}"
}

test "however a note's sentences are wrapped, they're removed or reported just when they're false" (
  breaks: [Bool; 14],
) {
  (sentence, true_of): (Str, Releases) = each(
    ("Backported to 1.0.1 (1.0.x only).", ["1:", "1.0.1: A.f", "1.1:", "2: A.f"]),
    ("Was also in release 1.", ["1: A.f", "1.0.1:", "1.1:", "2: A.f"]),
    ("Was also in releases 1 through 1.0.1.", ["1: A.f", "1.0.1: A.f", "1.1:", "2: A.f"]),
  )

  var comment = ".. versionadded:: 2"
  for at, word in "{each("", "It's fast.")} {sentence} {each("", "See g.")}".words().list() {
    comment += "{if breaks[at] { "\n   " } else { " " }}{word}"
  }

  expect merged_for(true_of, comment).doubted.is_empty()

  merged = merged_for(["1:", "1.0.1:", "1.1:", "2: A.f"], comment)
  is_left = merged.lines.join(" ").words().list().join(" ").contains(sentence)
  expect merged.doubted.size == if is_left { 1 } else { 0 }
}

test "a later feature, a change or a shared deprecation in a description is left alone" {
  theirs = each(
    ":param x: It.\n  .. versionadded:: 3 Support for bytes.",
    ":param x: It.\n  .. versionchanged:: 1 Added the ``x`` parameter.",
    ":param x, y: Them.\n  .. deprecated:: 1",
  )

  merged = merged_for(["1: A; A.f", "2: A; A.f(x)", "3: A; A.f(x)"], theirs)
  expect merged.lines.join("\n") == "{theirs}\n\n.. versionadded:: 2\n   The ``x`` parameter."
  expect merged.doubted.is_empty()
}

table Line     | text: Str                              | is_maintainers: Bool {
  blank        | ""                                     | false
  prose        | "Prose."                               | true
  underline    | "-----"                                | true
  explanation  | "   Because."                          | true
  hand_written | "   Added the *x* argument."           | true
  field        | ":param x: It."                        | true
  section      | "Parameters"                           | true
  entry        | "x : int"                              | true
  shared_entry | "x, y : int"                           | true
  inner_added  | "  .. versionadded:: 3"                | false
  inner_ending | "  .. deprecated:: 1"                  | false
  inner_older  | "  .. versionadded:: 0.8"              | false
  older_added  | ".. versionadded:: 0.7"                | false
  older_ending | ".. deprecated:: 0.9"                  | false
  added_1      | ".. versionadded:: 1"                  | false
  added_2      | ".. versionadded:: 2"                  | false
  added_3      | ".. versionadded:: 3"                  | false
  deprecated   | ".. deprecated:: 2"                    | false
  changed      | ".. versionchanged:: 2"                | false
  parameter    | "   The ``x`` parameter."              | false
  backport     | "   Backported to 1.0.1 (1.0.x only)." | false
  other_name   | "   Available as ``g`` since 1."       | false
  former_name  | "   Named ``g`` in earlier releases."  | false
}

test "whatever a comment holds, its maintainers' lines stay, and a second merge changes nothing" (
  lines: List<Line>,
) {
  keeps_older = each(false, true)
  releases: Releases = each(
    ["1: A.f(x)", "2: A.f(x deprecated) deprecated"],
    ["1: A.f(x)", "3:"],
    ["1:", "2: A; A.f", "3: A; A.f(x)"],
    ["1:", "1.0.1: g", "2: g", "3: A.f(x deprecated) deprecated; moved g -> A.f"],
    ["1: B.f(x)", "2: B.f(x)", "3: A.f(x); B.f(x)"],
    ["1:", "1.0.1: A.f(x)", "2: A.f(x)"],
  )

  once = text_twice(releases, lines.map(line => line.text).join("\n").trim_chars("\n"), keeps_older)
  expect once.lines()
      .filter(text => Line.all.any(line => line.is_maintainers and line.text == text))
    == lines.filter(line => line.is_maintainers).map(line => line.text)
}

test "whatever a directive's explanation looks like, all of it stays, in order" (
  drawn: DrawnDirectives,
) {
  keeps_older = each(false, true)
  releases: Releases = each(
    ["1: A; A.f(x)", "3: A; A.f(x deprecated)"],
    ["1: A.f(x)", "3:"],
    ["1:", "2: A; A.f", "3: A; A.f(x)"],
    ["1: A.f", "1.1:", "2: A.f(x) deprecated", "3: A.f(x) deprecated"],
    ["1:", "1.0.1: g", "2: g", "3: A.f(x deprecated) deprecated; moved g -> A.f"],
    ["1: B.f(x)", "2: B.f(x)", "3: A.f(x); B.f(x)"],
    ["1:", "1.0.1: A.f(x)", "2: A.f(x)"],
  )

  var comment = DrawnComment {}
  for directive in drawn { comment.add(directive) }
  once = text_twice(releases, comment.lines.join("\n").trim_chars("\n"), keeps_older)

  var rest = once[..]
  for explanation in comment.explanations {
    expect rest.contains(explanation)
    rest = rest.cut_text(explanation).1 else ""
  }
}

test "an added-in note that is too early never stays without a warning" (drawn: DrawnDirectives) {
  releases: Releases = each(
    ["1:", "1.0.1:", "2: A.f(x)", "3: A.f(x)"],
    ["1: A", "2: A; A.f", "3: A; A.f(x)"],
    ["1:", "2: A.f", "3:"],
  )

  var comment = DrawnComment {}
  for directive in drawn { comment.add(directive) }
  merged = merged_for(releases, comment.lines.join("\n").trim_chars("\n"), each(false, true))
  for line in merged.lines {
    if line.starts_with(".. versionadded:: 0") or line.starts_with(".. versionadded:: 1") {
      expect merged.doubted.has(line.trim())
    }
  }
}
