// Merges with --keep-older.
import ../merge { Merged }
import ../testing/drawn_comments { DrawnComment, DrawnDirectives }
import ../testing/merges { lines_of, merged_for, merged_twice }
import ../testing/samples { Releases }

// Expects --keep-older to turn `before` into `after`, with no warning.
fn expect_older(releases: [Text], before: Str, after: Str) {
  expect merged_twice(releases, before, keeps_older: true)
    == Merged { lines: lines_of(after), doubted: [] }
}

fn expect_as_without_option(releases: [Text], comment: Str) {
  expect merged_for(releases, comment, keeps_older: true) == merged_for(releases, comment)
}

test "an older version stays as it's spelled, and so does each of several" {
  theirs = ".. versionadded:: {each("0.7", "v0.10.0", "0.9rc1", "0.9+", "1", "1.0.1, for speed.")}"
  comment = theirs + each("", "\n\n.. versionadded:: 0.8\n   Bytes.", "\n.. versionadded:: 0.7")
  expect_older(each(["1.0.2: A.f", "2: A.f"], ["1.0.2: A; A.f"]), comment, comment)
}

test "an older note stays on an item that has moved, beside the move's note" {
  expect_older(
    ["1: g", "2: A.f; moved g -> A.f"],
    ".. versionadded:: 0.7",
    ".. versionadded:: 0.7\n\n.. versionchanged:: 2\n   Named ``g`` in earlier releases.",
  )
}

test "an older added-in note isn't kept if a release lacks its item" {
  expect_older(["1:", "2: A.f"], ".. versionadded:: 0.7 Why.", ".. versionadded:: 2 Why.")
  expect_as_without_option(
    each(
      ["1:", "2: A.f(x)"],
      ["1:", "2: A; A.f(x)"],
      ["1: A.f(x)", "2:"],
      ["1: A.f(x)", "2:", "3: A.f(x)"],
      ["1:", "1.0.1: A.f(x)", "2: A.f(x)"],
      ["1: A.f(x)", "1.0.1:", "2: A.f(x)"],
    ),
    ".. versionadded:: 0.7{each("", " Why.", "\n   The ``x`` parameter.")}",
  )
}

test "an older note about a parameter isn't kept if a release lacks that parameter" {
  expect_as_without_option(
    each(["1: A.f", "2: A.f(x)"], ["1: A.f(x)", "2: A.f"], ["1: A.f"]),
    each(
      ".. versionadded:: 0.7 The ``x`` parameter.",
      ".. versionadded:: 0.7 The ``other`` parameter.",
      ":param x: It.\n  .. versionadded:: 0.7",
    ),
  )
}

test "an older deprecation stands for one that every release has" {
  comment = ".. deprecated:: 0.9{each("", " Use g.")}\n\n:param x: It.\n  .. deprecated:: 0.8"
  expect_older(["1: A; A.f(x deprecated) deprecated"], comment, comment)
}

test "any other older deprecation stays just if it's explained, beside the history's note" {
  backported = ".. deprecated:: 2#\n   Backported to 1.0.1 (1.0.x only).\n\n"
  (releases, written): (Releases, Text) = each(
    (
      [
        "1: A; A.f(x)",
        "1.0.1: A; A.f(x deprecated) deprecated",
        "2: A; A.f(x deprecated) deprecated",
      ],
      backported.replace("#", "") + backported.replace("#", "\n   The ``x`` parameter."),
    ),
    (["1: A; A.f(x deprecated) deprecated", "2: A; A.f"], ""),
  )

  comment = ".. deprecated:: 0.9#\n\n:param x: It.\n  .. deprecated:: 0.8#"
  expect_as_without_option(releases, comment.replace("#", ""))

  explained = comment.replace("#", " Use g.")
  expect_older(releases, explained, written + explained)
}

test "--keep-older changes nothing for other versions, announcements or move notes" {
  expect_as_without_option(
    each(["1: A.f(x)", "2: A.f(x)"], ["1: A; A.f", "2: A; A.f(x) deprecated"]),
    each(
      ".. {each("versionadded", "deprecated")}:: {each("1.0", "1.0rc1", "1.0.dev0", "0.x", "NEXT")}",
      ".. versionadded:: 0.7 Added the ``x`` and ``y`` parameters.",
      ".. versionchanged:: 0.7 Added the ``x`` parameter.",
      ".. versionchanged:: 0.7\n   Named ``g`` in earlier releases.",
    ),
  )
}

test "an unexplained note goes if there's an older one, whichever comes first" {
  (kind, releases): (Str, Releases) =
    each(("versionadded", ["1: A.f", "2: A.f"]), ("deprecated", ["1: A; A.f deprecated"]))
  (older, other) = (".. {kind}:: 0.7{each("", " Why.")}", ".. {kind}:: {each("1", "2", "NEXT")}")
  expect_older(releases, each("{older}\n\n{other}", "{other}\n\n{older}"), older)
}

test "a parameter's older note stays where it is, and an unexplained one in the other place goes" {
  (kind, releases): (Str, Releases) =
    each(("versionadded", ["1: A; A.f(x)"]), ("deprecated", ["1: A; A.f(x deprecated)"]))
  (margin, entry) = (".. {kind}:: #\n   The ``x`` parameter.", ":param x: It.\n  .. {kind}:: #")
  (old_margin, old_entry) = (margin.replace("#", "0.7"), entry.replace("#", "0.7"))
  expect_older(
    releases,
    "{old_margin}\n\n{entry.replace("#", "1")}",
    "{old_margin}\n\n:param x: It.",
  )
  expect_older(releases, "{margin.replace("#", "1")}\n\n{old_entry}", old_entry)
  expect_older(releases, "{old_margin}\n\n{old_entry}", "{old_margin}\n\n{old_entry}")
}

test "an explained note beside an older one is corrected just as it is without the option" {
  feature = ".. versionadded:: 0.7\n\n.. versionadded:: 2 Support for bytes."
  expect_older(["1: A.f", "2: A.f"], feature, feature)

  theirs = ".. deprecated:: # Use g.\n\n.. deprecated:: 0.9 Don't pass bytes."
  expect_older(
    ["1: A; A.f", "2: A; A.f deprecated"],
    theirs.replace("#", "NEXT"),
    theirs.replace("#", "2"),
  )
}

test "a kept note's sentences about the older time stay, even if they've been rewrapped" {
  sentence = each(
    "Backported to 0.6.3 (0.6.x only).",
    "Was also in release 0.2.",
    "Was also in releases 0.2 through 0.4.",
    "Named ``g`` in earlier releases.",
  )

  body = each("\n   {sentence}", "\n   {sentence}\n   Why.", " Why. {sentence}")
  kind = each("versionadded", "deprecated")
  comment = ".. {kind}:: 0.7{body}"
  if kind == "deprecated" { expect_older(["1: A; A.f deprecated"], comment, comment) }
  if kind == "versionadded" or body.contains("Why.") {
    expect_older(["1: A; A.f"], comment, comment)
  }
}

test "a kept added-in note loses a sentence that the history doesn't bear out, or is warned of" {
  sentence = each(
    "Backported to 1.0.1 (1.0.x only).",
    "Was also in release 1.",
    "Was also in releases 0.2 through 1.",
    "Available as ``g`` since 0.5.",
  )

  start = ".. versionadded:: 0.7\n   Was also in release 0.1."
  expect_older(["1: A.f; g"], "{start}\n   {sentence}", start)

  rewrapped = ".. versionadded:: 0.7 {sentence}"
  expect merged_for(["1: A.f; g"], rewrapped, keeps_older: true).doubted == [rewrapped]
}

// A first word such as "0.7:2x" isn't a version.
fn older_headings(lines: [Text]) -> List<Text> {
  lines.filter(
    line => line.contains(":: 0.") and not line.contains(":2x") and not line.contains(":64-bit")
  )
}

test "every older heading stays if the item was always there, and without one the option is idle" (
  drawn: DrawnDirectives,
) {
  (releases, is_always_deprecated): (Releases, Bool) = each(
    (["1: A.f(x)", "3: A.f(x deprecated)"], false),
    (["1: A; A.f(x)", "2: A; A.f(x) deprecated"], false),
    (["1: A.f(x deprecated) deprecated", "3: A.f(x deprecated) deprecated"], true),
  )

  var comment = DrawnComment {}, recent = DrawnComment {}
  for directive in drawn {
    if directive.label is not :older | :older_beta { recent.add(directive) }

    // An older move note fares as it always did, and so does an unexplained deprecation that some
    // release lacks.
    sentences = directive.remark + directive.body.flat_map(line => copy line.sentences)
    is_discarded = directive.kind is :deprecated
      and directive.label is :older | :older_beta
      and not is_always_deprecated
      and not sentences.any(sentence => sentence.is_maintainers)
    if directive.kind is not :moved and not is_discarded { comment.add(directive) }
  }

  text = comment.lines.join("\n").trim_chars("\n")
  merged = merged_for(releases, text, keeps_older: true)
  expect older_headings(merged.lines) == older_headings(comment.lines)
  expect_as_without_option(releases, recent.lines.join("\n").trim_chars("\n"))
}
