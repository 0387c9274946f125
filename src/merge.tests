import ./testing/merges { lines_of, merged_for, merged_twice, text_for, text_twice }
import ./testing/samples { Releases }

fn since_2(comment: Str) -> Text { text_for(["1:", "2: A.f", "3: A.f"], comment) }

test "new notes go at the end, or before the first section" {
  expect since_2("") == ".. versionadded:: 2"
  expect since_2("Hi.\n\n\n:param x: y") == "Hi.\n\n\n:param x: y\n\n.. versionadded:: 2"
  expect since_2("Hi.\n\nReturns\n-------\nint")
    == "Hi.\n\n.. versionadded:: 2\n\nReturns\n-------\nint"
}

test "new notes go before a section that the comment begins with, but not before a title" {
  expect since_2("Returns\n-------\nint") == ".. versionadded:: 2\n\nReturns\n-------\nint"
  expect since_2("Shapes\n------\nHi.") == "Shapes\n------\nHi.\n\n.. versionadded:: 2"
}

test "new notes go in order beside those that are there" {
  expect text_for(["1: A.f", "2: A.f(x) deprecated"], "Hi.\n\n.. deprecated:: 1\n   Use g.\n\nBye.")
    == """
      Hi.

      .. versionadded:: 1

      .. deprecated:: 2
         Use g.

      .. versionadded:: 2
         The ``x`` parameter.

      Bye.
      """
}

test "a wrong version is corrected, and a duplicate is removed" {
  expect since_2(".. versionadded:: {each("1", "3", "9", "NEXT")}") == ".. versionadded:: 2"
  expect since_2(".. versionadded:: 1\n\n.. versionadded:: 2\n\nBye.")
    == ".. versionadded:: 2\n\nBye."
}

test "every explained note that is too early is corrected" {
  expect since_2(".. versionadded:: 1 One.\n.. versionadded:: 1 Two.")
    == ".. versionadded:: 2 One.\n.. versionadded:: 2 Two."
}

test "a bare note gives way to an explained one that is corrected to the same version" {
  expect text_for(
    ["1: A.f", "2: A.f(x)"],
    ".. versionadded:: 1 *x*\n.. versionadded:: 2\n   The ``x`` parameter.",
  ) == ".. versionadded:: 1\n\n.. versionadded:: 2 *x*"
}

test "a note about a later feature, a change or a future release is left alone" {
  theirs =
    each(".. versionadded:: 3\n   Support for bytes.", ".. versionchanged:: 3", ".. deprecated:: 4")
  expect since_2(theirs) == ".. versionadded:: 2\n\n{theirs}"
}

test "a member as old as its class loses its note, unless that is explained" {
  releases: Releases = ["1:", "2: A; A.f"]
  expect text_for(releases, "Hi.\n\n.. versionadded:: 1") == "Hi."
  expect text_for(releases, ".. versionadded:: 1\n   Why.") == ".. versionadded:: 2\n   Why."
}

test "a note that the history doesn't bear out is removed, or reported if it's a maintainer's" {
  expect since_2(".. deprecated:: 3") == ".. versionadded:: 2"
  expect text_for(["1: A.f", "2:"], ".. versionadded:: 1\n\n.. deprecated:: 1")
    == ".. deprecated:: 1"

  theirs = each(".. deprecated:: 1\n   Use g.", ".. versionadded:: 1\n   The ``other`` parameter.")
  result = merged_for(["1: A.f"], theirs)
  expect result.lines.join("\n") == ".. versionadded:: 1\n\n{theirs}"
  expect result.unsupported == [copy theirs.lines()[0]]
}

table Line     | text: Str                              | is_maintainers: Bool {
  blank        | ""                                     | false
  prose        | "Prose."                               | true
  underline    | "-----"                                | true
  explanation  | "   Because."                          | true
  hand_written | "   Added the *x* argument."           | true
  field        | ":param x: It."                        | true
  section      | "Parameters"                           | true
  entry        | "x : int"                              | true
  shared_entry | "x, y : int"                           | true
  inner_added  | "  .. versionadded:: 3"                | false
  inner_ending | "  .. deprecated:: 1"                  | false
  inner_older  | "  .. versionadded:: 0.8"              | false
  older_added  | ".. versionadded:: 0.7"                | false
  older_ending | ".. deprecated:: 0.9"                  | false
  added_1      | ".. versionadded:: 1"                  | false
  added_2      | ".. versionadded:: 2"                  | false
  added_3      | ".. versionadded:: 3"                  | false
  deprecated   | ".. deprecated:: 2"                    | false
  changed      | ".. versionchanged:: 2"                | false
  parameter    | "   The ``x`` parameter."              | false
  backport     | "   Backported to 1.0.1 (1.0.x only)." | false
  alias        | "   Available as ``g`` since 1."       | false
  former_name  | "   Named ``g`` in earlier releases."  | false
}

test "whatever a comment holds, its maintainers' lines stay, and a second merge changes nothing" (
  lines: List<Line>,
) {
  keeps_older = each(false, true)
  releases: Releases = each(
    ["1: A.f(x)", "2: A.f(x deprecated) deprecated"],
    ["1: A.f(x)", "3:"],
    ["1:", "2: A; A.f", "3: A; A.f(x)"],
    ["1:", "1.0.1: g", "2: g", "3: A.f(x deprecated) deprecated; moved g -> A.f"],
    ["1: B.f(x)", "2: B.f(x)", "3: A.f(x); B.f(x)"],
    ["1:", "1.0.1: A.f(x)", "2: A.f(x)"],
  )

  once = text_twice(releases, lines.map(line => line.text).join("\n").trim_chars("\n"), keeps_older)
  expect once.lines()
      .filter(text => Line.all.any(line => line.is_maintainers and line.text == text))
    == lines.filter(line => line.is_maintainers).map(line => line.text)
}

// In a maintainer's sentence, # stands for a number that no other sentence has.
table Sentence | text: Str                                     | is_maintainers: Bool {
  plain        | "Reason #."                                   | true
  unfinished   | "reason #"                                    | true
  abbreviated  | "Use e.g. g#.  It's  fast."                   | true
  numeric      | "64-bit builds only, see #."                  | true
  factor       | "2x faster than g#."                          | true
  next         | "Next year it goes, see #."                   | true
  bracketed    | "(experimental#)"                             | true
  dashed       | "—use g#"                                     | true
  escaped      | `\nUse g#.`                                   | true
  example      | "Like this, #::"                              | true
  directive    | ".. deprecated:: 1 Nested #."                 | true
  by_hand      | "Added the *x* argument. See #."              | true
  announcing   | "The *x* and *y#* parameters were added."     | true
  like_detail  | "Backported to 1.0.1 (for security only, #)." | true
  like_span    | "Was also in release 1 as g#."                | true
  parameter    | "The ``x`` parameter."                        | false
  backport     | "Backported to 1.0.1 (1.0.x only)."           | false
  like_alias   | "Available as ``g#`` since the start."        | true
  older_span   | "Was also in release 0.2."                    | false
  span         | "Was also in releases 1 through 2."           | false
  former_name  | "Named ``g`` in earlier releases."            | false
}

table Label   | text: Str {
  missing     | ""
  older       | "0.7"
  older_beta  | "0.9b1"
  one         | "1"
  patch       | "1.0.1"
  two         | "v2.0"
  three       | "3"
  future      | "4"
  placeholder | "NEXT"
  candidate   | "2.0rc1"
  early_beta  | "1.0b1"
}

table Separator | text: Str {
  space         | " "
  comma         | ", "
  colon         | ":"
  nothing       | ""
}

table Indent | text: Str {
  spaces     | "   "
  deeper     | "      "
  tab        | "\t"
}

type Sentences = List<Sentence> where it.size <= 3
data BodyLine { indent: Indent, sentences: Sentences }
type Body = List<BodyLine> where it.size <= 4

data DrawnDirective {
  kind: notes.Kind,
  label: Label,
  separator: Separator,
  remark: Sentences,
  body: Body,
}

type DrawnDirectives = List<DrawnDirective> where it.size <= 5

// `explanations` has the maintainers' text in order: whole lines, or sentences where a line also
// has something of the command's.
data DrawnComment { lines: List<Text> = [], explanations: List<Text> = [] }

fn DrawnComment.add(edit self, directive: DrawnDirective) {
  remark = @line_of("", directive.remark)
  label = directive.label.text

  // A word or a number right after the version would be part of it.
  is_joined = directive.separator is :nothing and remark.get(0) is some('(' | '\\' | 128..=255)
  separator = if label.is_empty() or is_joined {
    ""
  } else if directive.separator is :nothing {
    " "
  } else {
    directive.separator.text
  }

  @lines.push(".. {directive.kind.directive}:: {label}{separator}{remark}")
  for line in directive.body {
    text = if line.sentences.is_empty() { "" } else { @line_of(line.indent.text, line.sentences) }
    @lines.push(text)
  }
}

fn DrawnComment.line_of(edit self, indent: Str, sentences: [Sentence]) -> Text {
  texts =
    List.filled_by(sentences.size, at => sentences[at].text.replace("#", "{@lines.size}_{at}"))
  line = indent + texts.join(" ")
  if sentences.all(sentence => sentence.is_maintainers) {
    @explanations.push(line)
  } else {
    for at, sentence in sentences {
      if sentence.is_maintainers { @explanations.push(texts[at]) }
    }
  }

  line
}

test "whatever a directive's explanation looks like, all of it stays, in order" (
  drawn: DrawnDirectives,
) {
  keeps_older = each(false, true)
  releases: Releases = each(
    ["1: A; A.f(x)", "3: A; A.f(x deprecated)"],
    ["1: A.f(x)", "3:"],
    ["1:", "2: A; A.f", "3: A; A.f(x)"],
    ["1: A.f", "1.1:", "2: A.f(x) deprecated", "3: A.f(x) deprecated"],
    ["1:", "1.0.1: g", "2: g", "3: A.f(x deprecated) deprecated; moved g -> A.f"],
    ["1: B.f(x)", "2: B.f(x)", "3: A.f(x); B.f(x)"],
    ["1:", "1.0.1: A.f(x)", "2: A.f(x)"],
  )

  var comment = DrawnComment {}
  for directive in drawn { comment.add(directive) }
  once = text_twice(releases, comment.lines.join("\n").trim_chars("\n"), keeps_older)

  var rest = once[..]
  for explanation in comment.explanations {
    expect rest.contains(explanation)
    rest = rest.cut_text(explanation).1 else ""
  }
}

test "an added-in note that is too early never stays without a warning" (drawn: DrawnDirectives) {
  releases: Releases = each(
    ["1:", "1.0.1:", "2: A.f(x)", "3: A.f(x)"],
    ["1: A", "2: A; A.f", "3: A; A.f(x)"],
    ["1:", "2: A.f", "3:"],
  )

  var comment = DrawnComment {}
  for directive in drawn { comment.add(directive) }
  merged = merged_for(releases, comment.lines.join("\n").trim_chars("\n"), each(false, true))
  for line in merged.lines {
    if line.starts_with(".. versionadded:: 0") or line.starts_with(".. versionadded:: 1") {
      expect merged.unsupported.has(line.trim())
    }
  }
}

test "a pre-release counts as the release that it led to" {
  expect since_2(".. versionadded:: {each("1.0b1", "2.0rc1")} Why.") == ".. versionadded:: 2 Why."
  expect text_for(["1: A.f", "2:"], "Hi.\n\n.. versionadded:: 1.0b1") == "Hi."

  upcoming = ".. deprecated:: {each("4.0rc1", "3.x")}"
  expect since_2(upcoming) == ".. versionadded:: 2\n\n{upcoming}"
}

test "of two deprecations, a second run picks the one that the first corrected" {
  releases: Releases = ["1: A.f", "2: A.f deprecated"]
  _ = text_twice(
    releases,
    ".. deprecated:: 2.0rc1 One.\n.. deprecated:: 2.0rc1 Two.\n   Was also in release 1.",
  )
}

test "an added-in note whose version can't be read is reported" {
  theirs = ".. versionadded:: {each("1.x", "1.0-final", "1:64-bit")} Support for bytes."
  expect merged_for(["1:", "2: A.f"], theirs).unsupported == [theirs]
  expect merged_for(["1: A.f", "2:"], theirs).unsupported == [theirs]
  expect merged_for(["1: A.f"], ".. versionadded:: NEXT Support for bytes.").unsupported.is_empty()
}

test "a parameter's note is corrected even if a comma follows the word parameter" {
  why = "The ``x`` parameter, which is fast."
  expect text_for(["1: A.f", "2: A.f", "3: A.f(x)"], ".. versionadded:: 2 {why}")
    == ".. versionadded:: 1\n\n.. versionadded:: 3 {why}"
}

test "a backport that is no longer true is reported, even if its line was rewrapped" {
  theirs = ".. versionadded:: 2\n   Fast. Backported to 1.0.1\n   (1.0.x only)."
  expect merged_for(["1:", "1.0.1:", "2: A.f"], theirs).unsupported == [".. versionadded:: 2"]
}

test "however a parameter's note is worded and punctuated, it gets that parameter's version" {
  opening = each("", "The ", "Added ", "Added the ")
  name = each("x", "*x*", "`x`", "``x``")
  noun = each("parameter", "argument", "keyword", "keyword argument", "keyword-only argument")
  ending = each("", ".", ", for speed.", ": it's fast.", "; see g.", "—it's fast.", " (fast).", "!")
  (directive, releases): (Str, Releases) = each(
    ("versionadded", ["1: A; A.f", "2: A; A.f(x)"]),
    ("deprecated", ["1: A; A.f(x)", "2: A; A.f(x deprecated)"]),
  )

  why = "{opening}{name} {noun}{ending}"
  expect text_for(releases, ".. {directive}:: 1 {why}") == ".. {directive}:: 2 {why}"
}

test "however a note's sentences are wrapped, they're removed or reported just when they're false" (
  breaks: [Bool; 14],
) {
  (sentence, true_of): (Str, Releases) = each(
    ("Backported to 1.0.1 (1.0.x only).", ["1:", "1.0.1: A.f", "1.1:", "2: A.f"]),
    ("Was also in release 1.", ["1: A.f", "1.0.1:", "1.1:", "2: A.f"]),
    ("Was also in releases 1 through 1.0.1.", ["1: A.f", "1.0.1: A.f", "1.1:", "2: A.f"]),
  )

  var comment = ".. versionadded:: 2"
  for at, word in "{each("", "It's fast.")} {sentence} {each("", "See g.")}".words().list() {
    comment += "{if breaks[at] { "\n   " } else { " " }}{word}"
  }

  expect merged_for(true_of, comment).unsupported.is_empty()

  merged = merged_for(["1:", "1.0.1:", "1.1:", "2: A.f"], comment)
  is_left = merged.lines.join(" ").words().list().join(" ").contains(sentence)
  expect merged.unsupported.size == if is_left { 1 } else { 0 }
}

test "an explained note at the margin stays beside the one in the description" {
  (kind, old_x, new_x) = each(("versionadded", "", "x"), ("deprecated", "x", "x deprecated"))
  listings = ["1: A; A.f({old_x})", "1.0.1: A; A.f({new_x})", "2: A; A.f({new_x})"]
  between = "The ``x`` parameter. Why.\n\n:param x: It.\n  .. {kind}::"
  expect text_for(listings, ".. {kind}:: NEXT {between} 1")
    == ".. {kind}:: 2 {between} 2\n     Backported to 1.0.1 (1.0.x only)."
}

test "a later feature, a change or a shared deprecation in a description is left alone" {
  theirs = each(
    ":param x: It.\n  .. versionadded:: 3 Support for bytes.",
    ":param x: It.\n  .. versionchanged:: 1 Added the ``x`` parameter.",
    ":param x, y: Them.\n  .. deprecated:: 1",
  )

  merged = merged_for(["1: A; A.f", "2: A; A.f(x)", "3: A; A.f(x)"], theirs)
  expect merged.lines.join("\n") == "{theirs}\n\n.. versionadded:: 2\n   The ``x`` parameter."
  expect merged.unsupported.is_empty()
}

// Expects --keep-older to turn `before` into `after`, with no warning.
fn expect_older(releases: [Text], before: Str, after: Str) {
  expect merged_twice(releases, before, keeps_older: true)
    == Merged { lines: lines_of(after), unsupported: [] }
}

fn expect_as_without_option(releases: [Text], comment: Str) {
  expect merged_for(releases, comment, keeps_older: true) == merged_for(releases, comment)
}

test "an older version stays as it's spelled, and so does each of several" {
  theirs = ".. versionadded:: {each("0.7", "v0.10.0", "0.9rc1", "0.9+", "1", "1.0.1, for speed.")}"
  comment = theirs + each("", "\n\n.. versionadded:: 0.8\n   Bytes.", "\n.. versionadded:: 0.7")
  expect_older(each(["1.0.2: A.f", "2: A.f"], ["1.0.2: A; A.f"]), comment, comment)
}

test "an older note stays on an item that has moved, beside the move's note" {
  expect_older(
    ["1: g", "2: A.f; moved g -> A.f"],
    ".. versionadded:: 0.7",
    ".. versionadded:: 0.7\n\n.. versionchanged:: 2\n   Named ``g`` in earlier releases.",
  )
}

test "an older added-in note isn't kept if a release lacks its item" {
  expect_older(["1:", "2: A.f"], ".. versionadded:: 0.7 Why.", ".. versionadded:: 2 Why.")
  expect_as_without_option(
    each(
      ["1:", "2: A.f(x)"],
      ["1:", "2: A; A.f(x)"],
      ["1: A.f(x)", "2:"],
      ["1: A.f(x)", "2:", "3: A.f(x)"],
      ["1:", "1.0.1: A.f(x)", "2: A.f(x)"],
      ["1: A.f(x)", "1.0.1:", "2: A.f(x)"],
    ),
    ".. versionadded:: 0.7{each("", " Why.", "\n   The ``x`` parameter.")}",
  )
}

test "an older note about a parameter isn't kept if a release lacks that parameter" {
  expect_as_without_option(
    each(["1: A.f", "2: A.f(x)"], ["1: A.f(x)", "2: A.f"], ["1: A.f"]),
    each(
      ".. versionadded:: 0.7 The ``x`` parameter.",
      ".. versionadded:: 0.7 The ``other`` parameter.",
      ":param x: It.\n  .. versionadded:: 0.7",
    ),
  )
}

test "an older deprecation stands for one that every release has" {
  comment = ".. deprecated:: 0.9{each("", " Use g.")}\n\n:param x: It.\n  .. deprecated:: 0.8"
  expect_older(["1: A; A.f(x deprecated) deprecated"], comment, comment)
}

test "any other older deprecation stays just if it's explained, beside the history's note" {
  backported = ".. deprecated:: 2#\n   Backported to 1.0.1 (1.0.x only).\n\n"
  (releases, written): (Releases, Text) = each(
    (
      [
        "1: A; A.f(x)",
        "1.0.1: A; A.f(x deprecated) deprecated",
        "2: A; A.f(x deprecated) deprecated",
      ],
      backported.replace("#", "") + backported.replace("#", "\n   The ``x`` parameter."),
    ),
    (["1: A; A.f(x deprecated) deprecated", "2: A; A.f"], ""),
  )

  comment = ".. deprecated:: 0.9#\n\n:param x: It.\n  .. deprecated:: 0.8#"
  expect_as_without_option(releases, comment.replace("#", ""))

  explained = comment.replace("#", " Use g.")
  expect_older(releases, explained, written + explained)
}

test "--keep-older changes nothing for other versions, announcements or move notes" {
  expect_as_without_option(
    each(["1: A.f(x)", "2: A.f(x)"], ["1: A; A.f", "2: A; A.f(x) deprecated"]),
    each(
      ".. {each("versionadded", "deprecated")}:: {each("1.0", "1.0rc1", "1.0.dev0", "0.x", "NEXT")}",
      ".. versionadded:: 0.7 Added the ``x`` and ``y`` parameters.",
      ".. versionchanged:: 0.7 Added the ``x`` parameter.",
      ".. versionchanged:: 0.7\n   Named ``g`` in earlier releases.",
    ),
  )
}

test "an unexplained note goes if there's an older one, whichever comes first" {
  (kind, releases): (Str, Releases) =
    each(("versionadded", ["1: A.f", "2: A.f"]), ("deprecated", ["1: A; A.f deprecated"]))
  (older, other) = (".. {kind}:: 0.7{each("", " Why.")}", ".. {kind}:: {each("1", "2", "NEXT")}")
  expect_older(releases, each("{older}\n\n{other}", "{other}\n\n{older}"), older)
}

test "a parameter's older note stays where it is, and an unexplained one in the other place goes" {
  (kind, releases): (Str, Releases) =
    each(("versionadded", ["1: A; A.f(x)"]), ("deprecated", ["1: A; A.f(x deprecated)"]))
  (margin, entry) = (".. {kind}:: #\n   The ``x`` parameter.", ":param x: It.\n  .. {kind}:: #")
  (old_margin, old_entry) = (margin.replace("#", "0.7"), entry.replace("#", "0.7"))
  expect_older(
    releases,
    "{old_margin}\n\n{entry.replace("#", "1")}",
    "{old_margin}\n\n:param x: It.",
  )
  expect_older(releases, "{margin.replace("#", "1")}\n\n{old_entry}", old_entry)
  expect_older(releases, "{old_margin}\n\n{old_entry}", "{old_margin}\n\n{old_entry}")
}

test "an explained note beside an older one is corrected just as it is without the option" {
  feature = ".. versionadded:: 0.7\n\n.. versionadded:: 2 Support for bytes."
  expect_older(["1: A.f", "2: A.f"], feature, feature)

  theirs = ".. deprecated:: # Use g.\n\n.. deprecated:: 0.9 Don't pass bytes."
  expect_older(
    ["1: A; A.f", "2: A; A.f deprecated"],
    theirs.replace("#", "NEXT"),
    theirs.replace("#", "2"),
  )
}

test "a kept note's sentences about the older time stay, even if they've been rewrapped" {
  sentence = each(
    "Backported to 0.6.3 (0.6.x only).",
    "Was also in release 0.2.",
    "Was also in releases 0.2 through 0.4.",
    "Named ``g`` in earlier releases.",
  )

  body = each("\n   {sentence}", "\n   {sentence}\n   Why.", " Why. {sentence}")
  kind = each("versionadded", "deprecated")
  comment = ".. {kind}:: 0.7{body}"
  if kind == "deprecated" { expect_older(["1: A; A.f deprecated"], comment, comment) }
  if kind == "versionadded" or body.contains("Why.") {
    expect_older(["1: A; A.f"], comment, comment)
  }
}

test "a kept added-in note loses a sentence that the history doesn't bear out, or is warned of" {
  sentence = each(
    "Backported to 1.0.1 (1.0.x only).",
    "Was also in release 1.",
    "Was also in releases 0.2 through 1.",
    "Available as ``g`` since 0.5.",
  )

  start = ".. versionadded:: 0.7\n   Was also in release 0.1."
  expect_older(["1: A.f; g"], "{start}\n   {sentence}", start)

  rewrapped = ".. versionadded:: 0.7 {sentence}"
  expect merged_for(["1: A.f; g"], rewrapped, keeps_older: true).unsupported == [rewrapped]
}

// A first word such as "0.7:2x" isn't a version.
fn older_headings(lines: [Text]) -> List<Text> {
  lines.filter(
    line => line.contains(":: 0.") and not line.contains(":2x") and not line.contains(":64-bit")
  )
}

test "every older heading stays if the item was always there, and without one the option is idle" (
  drawn: DrawnDirectives,
) {
  (releases, is_always_deprecated): (Releases, Bool) = each(
    (["1: A.f(x)", "3: A.f(x deprecated)"], false),
    (["1: A; A.f(x)", "2: A; A.f(x) deprecated"], false),
    (["1: A.f(x deprecated) deprecated", "3: A.f(x deprecated) deprecated"], true),
  )

  var comment = DrawnComment {}, recent = DrawnComment {}
  for directive in drawn {
    if directive.label is not :older | :older_beta { recent.add(directive) }

    // An older move note fares as it always did, and so does an unexplained deprecation that some
    // release lacks.
    sentences = directive.remark + directive.body.flat_map(line => copy line.sentences)
    is_discarded = directive.kind is :deprecated
      and directive.label is :older | :older_beta
      and not is_always_deprecated
      and not sentences.any(sentence => sentence.is_maintainers)
    if directive.kind is not :moved and not is_discarded { comment.add(directive) }
  }

  text = comment.lines.join("\n").trim_chars("\n")
  merged = merged_for(releases, text, keeps_older: true)
  expect older_headings(merged.lines) == older_headings(comment.lines)
  expect_as_without_option(releases, recent.lines.join("\n").trim_chars("\n"))
}

// # stands for the release that deprecated the item.
table Dating | label: Str {
  older      | "0.9"
  other      | "1.5"
  right      | "#"
  candidate  | "#rc1"
  next       | "NEXT"
}

data Deprecation { dating: Dating, is_explained: Bool, is_nested: Bool }
type Deprecations = List<Deprecation> where 1 <= it.size <= 4

// A note about A.f or its parameter x. `why` is its explanation, if it has one.
data Placed { heading: Text, why: Text, is_nested: Bool }

fn comment_of(placed: [Placed], is_of_parameter: Bool) -> Text {
  subject = if is_of_parameter { " The ``x`` parameter." } else { "" }
  var at_margin = "", described = ":param x: It."
  for note in placed {
    if is_of_parameter and note.is_nested {
      described += "\n  {note.heading}{note.why}"
    } else {
      at_margin += "{note.heading}{subject}{note.why}\n\n"
    }
  }

  at_margin + described
}

// The version of each deprecation whose first line ends with `ending`.
fn labels_in(lines: [Text], ending: Str = "") -> List<Str> {
  lines
    .filter_map(line => if line.ends_with(ending) {
      line.cut_text("deprecated:: ").1
    } else {
      none
    })
    .map(rest => rest.cut(' ').0)
}

test "in any order, the item's own deprecation is dated, and no other loses its version" (
  drawn: Deprecations,
) {
  (keeps_older, is_of_parameter) = (each(false, true), each(false, true))
  (plain, marked) =
    ("A; A.f(x)", if is_of_parameter { "A; A.f(x deprecated)" } else { "A; A.f(x) deprecated" })
  (since, releases) = each(
    ("1.0", ["1.0: {marked}", "1.5: {marked}", "2.0: {marked}"]),
    ("2.0", ["1.0: {plain}", "1.5: {plain}", "2.0: {marked}"]),
    ("2.0", ["1.0: {marked}", "1.5: {plain}", "2.0: {marked}"]),
  )

  // An explanation has the note's position, so that it can be found again.
  placed = List.filled_by(drawn.size, at => Placed {
    heading: ".. deprecated:: {drawn[at].dating.label.replace("#", since)}",
    why: if drawn[at].is_explained { " Why {at}." } else { "" },
    is_nested: drawn[at].is_nested,
  })

  merged = merged_twice(releases, comment_of(placed, is_of_parameter), keeps_older)
  expect merged.unsupported.is_empty()

  // An older note can only stand for a deprecation that every release has.
  older = drawn.filter(note => keeps_older and note.dating is :older)
  is_dated = since == "1.0" and not older.is_empty()
  labels = labels_in(merged.lines)
  expect labels.count(label => label == "0.9") >= older.count(note => is_dated or note.is_explained)
  expect is_dated or labels.has(since)

  meant = drawn.filter(note => note.dating is :right | :candidate | :next)
  var explained = 0
  for at, note in drawn {
    if not note.is_explained { continue }
    [label] = labels_in(merged.lines, "Why {at}.") else panic("an explanation was lost")
    if label != since { explained += 1 }
    if note.dating is :right | :candidate | :next {
      expect label == since or meant.size > 1
    } else if is_dated or not meant.is_empty() or (keeps_older and note.dating is :older) {
      expect label == note.dating.label
    }
  }

  // No unexplained note is left with another version, unless it's an older one that stands.
  standing = if is_dated { older.count(note => not note.is_explained) } else { 0 }
  expect labels.count(label => label != since) == explained + standing
  if is_dated and not meant.any(note => note.is_explained) { expect not labels.has(since) }
}

test "an explained note at the margin gets the details if the description's note is needless" {
  releases: Releases = ["1:", "1.0.1: A.f(x)", "2: A.f(x)"]
  (own, backport) = (".. versionadded:: 2", "   Backported to 1.0.1 (1.0.x only).")
  theirs = "{own} The ``x`` parameter. Why."
  expect text_for(releases, "{own}\n{backport}\n\n{theirs}\n\n:param x: It.\n  {own}")
    == "{own}\n{backport}\n\n{theirs}\n\n{backport}\n\n:param x: It."
}

data ParameterNote { label: Label, is_explained: Bool, is_nested: Bool }
type ParameterNotes = List<ParameterNote> where it.size <= 4

// Which of four releases list A.f, and with what.
table Listed | text: Str {
  nothing    | ""
  function   | "A.f"
  parameter  | "A.f(x)"
  deprecated | "A.f(x deprecated)"
}

test "whatever notes a parameter has, in either place, a second merge changes nothing" (
  drawn: ParameterNotes,
  listed: [Listed; 4],
  other_name: [Listed; 4],
  keeps_older: Bool,
) {
  releases = List.filled_by(4, at => {
    "{["1", "1.0.1", "2", "3"][at]}: {listed[at].text}; {other_name[at].text.replace("A", "B")}"
  })

  kind = each("versionadded", "deprecated")
  placed = drawn.map(note => Placed {
    heading: ".. {kind}:: {note.label.text}",
    why: if note.is_explained { " Why." } else { "" },
    is_nested: note.is_nested,
  })

  _ = text_twice(releases, comment_of(placed, is_of_parameter: true), keeps_older)
}
