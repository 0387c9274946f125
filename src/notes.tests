import ./testing/samples { Releases, history_of }
import ./wording

// The notes that would be written for an item that may have the parameter x.
fn noted(name: Str, releases: [Text], class: Str? = none) -> List<Text> {
  for_item(history_of(releases), [name], ["x"], class)
    .filter(note => not note.is_implied)
    .map(note => {
      expect wording.details(note).all(sentence => wording.is_detail(sentence, note.kind))
      line = "{note.parameter else ""} {note.kind.name} {note.version.label} {wording.details(note).join(" ")}"
      copy line.trim()
    })
}

test "a backport and an earlier life are named apart from the introduction" {
  releases: Releases = ["0.8: f", "0.9: f", "1.4:", "1.4.7: f", "1.9:", "1.10: f"]
  expect noted("f", releases)
    == ["added 1.10 Backported to 1.4.7 (1.4.x only). Was also in releases 0.8 through 0.9."]
  expect noted("f", ["1: f", "2:", "3: f"]) == ["added 3 Was also in release 1."]
}

test "an item that the newest release lacks has no notes" {
  expect noted("f", ["1: f(x) deprecated", "2:"]).is_empty()
}

test "only a parameter that arrived later has a note" {
  expect noted("f", ["1: f(x)", "2: f(x)"]) == ["added 1"]
  expect noted("f", ["1: f", "2: f(x)"]) == ["added 1", "x added 2"]
}

test "only a member that arrived later has a note" {
  expect noted("A.f", ["1:", "2: A; A.f"], "A").is_empty()
  expect noted("A.f", ["1: A", "2: A; A.f"], "A") == ["added 2"]
}

test "what was left out of its owner's backport has a note" {
  releases: Releases = ["1.0:", "1.0.1: A", "2.0: A(x); A.f"]
  expect noted("A.f", releases, "A") == ["added 2.0"]
  expect noted("A", releases) == ["added 2.0 Backported to 1.0.1 (1.0.x only).", "x added 2.0"]
}

test "a deprecation counts from when it was last begun" {
  releases: Releases = ["1: f deprecated", "2: f", "3: f deprecated", "4: f deprecated"]
  expect noted("f", releases) == ["added 1", "deprecated 3"]
  expect noted("f", releases[..2]) == ["added 1"]
  expect noted("f", ["1.0: f(x)", "1.0.1: f(x deprecated)", "2.0: f(x deprecated)"])
    == ["added 1.0", "x deprecated 2.0 Backported to 1.0.1 (1.0.x only)."]
}

test "each move is noted with the former name" {
  releases: Releases = [
    "1: a(x)",
    "2: b(x); moved a -> b",
    "3: c(x); moved b -> c",
    "4:",
    "5: c(x)",
  ]
  expect noted("c", releases) == [
    "added 5 Was also in releases 1 through 3.",
    "moved 2 Named ``a`` in earlier releases.",
    "moved 3 Named ``b`` in earlier releases.",
  ]
}

test "a backported move is named apart" {
  expect noted("b", ["1.0: a", "1.0.1: b; moved a -> b", "1.1: a", "2.0: b; moved a -> b"])
    == ["added 1.0", "moved 2.0 Named ``a`` in earlier releases. Backported to 1.0.1 (1.0.x only)."]
}

test "a backported move doesn't head its note, whatever came after it" {
  moved = "b; moved a -> b"
  note = "moved 1.1 Named ``a`` in earlier releases. Backported to 1.0.1 (1.0.x only)."
  expect noted("b", ["1.0: a", "1.0.1: {moved}", "1.1: {moved}", "1.2:", "1.3: b"])[1..] == [note]
  expect noted("b", ["1.0: a", "1.0.1: {moved}", "1.0.2:", "1.1: {moved}"])[1..] == [note]

  again = "c; moved b -> c"
  expect noted("c", [
    "1.0: a",
    "1.0.1: {moved}",
    "1.0.2: {again}",
    "1.1: {moved}",
    "1.2: {again}",
  ])[1..] == [note, "moved 1.2 Named ``b`` in earlier releases. Backported to 1.0.2 (1.0.x only)."]
}

test "a member's backported move is named apart when its class moves too" {
  releases: Releases = [
    "1.0: A; A.f",
    "1.0.1: A; A.g; moved A.f -> A.g",
    "1.1: A; A.f",
    "2.0: B; B.g; moved A -> B; moved A.f -> B.g",
  ]

  expect noted("B.g", releases, "B")
    == ["moved 2.0 Named ``A.f`` in earlier releases. Backported to 1.0.1 (1.0.x only)."]
}

test "a backport belongs to the first move to a name that comes back" {
  releases: Releases = [
    "1.0: a",
    "1.0.1: b; moved a -> b",
    "1.1: b",
    "2: c; moved b -> c",
    "3: b; moved c -> b",
  ]
  expect noted("b", releases)[1..] == [
    "moved 1.1 Named ``a`` in earlier releases. Backported to 1.0.1 (1.0.x only).",
    "moved 2 Named ``b`` in earlier releases.",
    "moved 3 Named ``c`` in earlier releases.",
  ]
}

test "a member that leaves its class and comes back has both moves noted" {
  releases: Releases = ["1: A; A.f", "2: A; C.f; moved A.f -> C.f", "3: A; A.f; moved C.f -> A.f"]
  expect noted("A.f", releases, "A")
    == ["moved 2 Named ``A.f`` in earlier releases.", "moved 3 Named ``C.f`` in earlier releases."]
}

test "a member's or a parameter's move is noted only if it's more than its owner's" {
  releases: Releases = [
    "1: A; A.f(w); A.g",
    "2: B; B.f(x); B.h; moved A -> B; moved A.g -> B.h; moved A.f(w) -> B.f(x)",
  ]

  expect noted("B.f", releases, "B") == ["x moved 2 Named ``A.f(w)`` in earlier releases."]
  expect noted("B.h", releases, "B") == ["moved 2 Named ``A.g`` in earlier releases."]
}
