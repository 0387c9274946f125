fn parsed(text: Str) -> Directive? { Directive.parse(text.lines().map(line => copy line), "") }

fn directive(text: Str) -> Directive { parsed(text) else panic("not a directive") }

fn topic_of(prose: Str) -> Topic { directive(".. versionadded:: 1.0\n   {prose}").topic(["x"]) }

fn release(label: Str) -> Version { Version.parse(label) else panic("not a version") }

fn corrected_to_2(text: Str, backports: [Str] = []) -> Text {
  note = Note { kind: :added, version: release("2.0"), backports: backports.map(release) }
  directive(text).corrected(note).join("\n")
}

const backport = "Backported to 1.4.7 (1.4.x only)."

test "a directive ends with its last indented line" {
  expect directive(".. deprecated:: 1.0\n   a\n\n     b\n\nc").lines.size == 4
}

test "other directives, and indented ones, aren't read" {
  expect parsed(each(".. note:: 1.0", "  .. versionadded:: 1.0", "versionadded:: 1.0", "")) is none
}

test "a parameter's note is recognized, whoever wrote it" {
  expect topic_of("The ``x`` parameter. {backport}")
    == Topic { parameter: "x", is_explained: false, may_be_a_feature: false }
  expect topic_of(each("*x*", "Added the `x` argument.", "The x parameter was added. It's fast."))
    == Topic { parameter: "x", is_explained: true, may_be_a_feature: false }
  expect topic_of("The ``**gone`` parameter.").parameter == "**gone"
}

test "only the set wordings are announcements" {
  expect topic_of("Added the x, *y* and ``**z`` parameters.").announced == ["x", "y", "**z"]
  expect topic_of(
    each(
      "Added ``x`` and ``y`` parameters.",
      "Added the ``x`` and ``y`` options.",
      "Added the ``x`` and ``y`` parameters for speed.",
      "Added the ``x`` and other parameters.",
      "Added the ``x`` ``y`` parameters.",
      "Added the parameters.",
      "Fast. The ``x`` and ``y`` parameters were added.",
    )
  ) == Topic { is_explained: true, may_be_a_feature: true }

  other = each(
    ".. versionchanged:: 1 The ``x`` and ``y`` parameters.",
    ".. deprecated:: 1 Added the ``x`` and ``y`` parameters.",
  )
  expect directive(other).topic(["x"]).announced.is_empty()
}

test "an added-in note about one parameter is its note, even in the plural" {
  expect topic_of("Added the ``**options`` arguments.")
    == Topic { parameter: "**options", is_explained: true, may_be_a_feature: false }
}

test "a backslash that joins two lines isn't part of the prose" {
  joined = Directive.parse([".. deprecated:: 1 The x \\{each("\n", "\r\n")}parameter."], "")
  expect joined?.prose() == "The x parameter."
}

test "other prose may be about a later feature" {
  expect topic_of("The ``x`` parameter takes bytes.").may_be_a_feature
  expect topic_of("The first argument takes bytes.")
    == Topic { is_explained: true, may_be_a_feature: true }
  expect topic_of("Fast. {backport}") == Topic { is_explained: true, may_be_a_feature: false }
}

test "a directive that is right stays as it's written" {
  text = ".. versionadded::   2.0.0  Why.\n\t{backport}\n\tBecause."
  expect corrected_to_2(text, ["1.4.7"]) == text
}

test "a correction keeps the explanation" {
  expect corrected_to_2(".. versionadded:: 1.0 Why.\n    Because.", ["1.4.7"])
    == ".. versionadded:: 2.0 Why.\n    Because.\n\n    {backport}"
  expect corrected_to_2(".. versionadded:: 1.0\n   Fast. {backport} See #12.\n\n   {backport}")
    == ".. versionadded:: 2.0\n   Fast. See #12."
  expect corrected_to_2(".. versionadded:: For speed.") == ".. versionadded:: 2.0 For speed."
}

test "a version or a placeholder is replaced" {
  label = each("1.4", "v1.4.", "1.4:", "1.4+", "1.x", "1.4rc1", "1.4.dev0", "1.4-beta.2", "NEXT")
  expect corrected_to_2(".. versionadded:: {label} Why.") == ".. versionadded:: 2.0 Why."
  expect corrected_to_2(".. versionadded:: Next") == ".. versionadded:: 2.0"
}

test "an explanation that begins like a version isn't replaced" {
  why = each(
    "64-bit only.",
    "2x faster.",
    "1.5x faster.",
    "50% faster.",
    "1,000 at most.",
    "Next year.",
  )
  expect corrected_to_2(".. versionadded:: {why}") == ".. versionadded:: 2.0 {why}"
}

test "an explanation that touches the version isn't replaced with it" {
  why = each("(experimental)", "—use g", `\nUse g.`)
  expect corrected_to_2(".. versionadded:: 1.0{why}") == ".. versionadded:: 2.0 {why}"
  expect corrected_to_2(".. versionadded:: 1.0:Why.") == ".. versionadded:: 2.0 Why."
}
