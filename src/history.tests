import ./testing/drawn { Life }
import ./testing/samples { Releases, history_of }
import ./testing/shuffled

// What the item is called in each release, with a dash where it's missing.
fn traced(name: Str, releases: [Text]) -> Text {
  history_of(releases).trace_of(name).map(sighting => "{sighting?.name else "-"}").join(" ")
}

test "an item is missing from the releases that don't list it" {
  expect traced("f", ["1.0: f", "1.1:", "1.2: f"]) == "f - f"
}

test "an item is followed through a chain of moves, and back again" {
  releases: Releases = ["1: a", "2: b; moved a -> b", "3: c; moved b -> c", "4: a; moved c -> a"]
  expect traced("a", releases) == "a b c a"
}

test "a move doesn't hide a gap" {
  expect traced("b", ["1: a", "2:", "3: b; moved a -> b"]) == "a - b"
}

test "two names can swap" {
  expect traced("b", ["1: a", "2: a; b", "3: a; b; moved a -> b; moved b -> a"]) == "a a b"
}

test "members and parameters move with their owner, unless they have a move of their own" {
  releases: Releases = [
    "1: A; A.f(x); A.g(y)",
    "2: B; B.f(x); B.h(z); moved A -> B; moved A.g -> B.h; moved A.g(y) -> B.h(z)",
  ]

  expect traced("B.f(x)", releases) == "A.f(x) B.f(x)"
  expect traced("B.h(z)", releases) == "A.g(y) B.h(z)"
}

test "a name that is reused doesn't get the past of the item that left it" {
  expect traced("a", ["1: a", "2: a; b; moved a -> b"]) == "- a"
  expect traced("a", ["1: a", "2: b; moved a -> b", "3: a; b"]) == "- - a"
}

test "a name that is reused while its class moves doesn't get that past either" {
  moves = "moved A -> B; moved A.f -> B.g"
  expect traced("B.f", ["1: A; A.f", "2: B; B.f; B.g; {moves}"]) == "- B.f"
  expect traced("B.f", ["1: A; A.f", "2: B; B.f deprecated; B.g; {moves}"]) == "A.f B.f"
  expect traced("B.f", ["1: A; A.f", "2: B; B.f; B.g; {moves}; moved A.f -> B.f"]) == "A.f B.f"
}

test "a deprecated class doesn't keep a member's old name that is no longer listed" {
  releases: Releases = ["1: A; A.f", "2: A deprecated; A.g; moved A.f -> A.g", "3: A; A.f; A.g"]
  expect traced("A.f", releases) == "- - A.f"
}

test "a moved item doesn't get the past of the one that it replaced" {
  releases: Releases = ["1: b(x)", "2: a; b(x)", "3: b(x); moved a -> b"]
  expect traced("b", releases) == "- a b"
  expect traced("b(x)", releases) == "- - b(x)"
}

test "an old name keeps its past if it's deprecated or kept" {
  expect traced("A.f", ["1: A; A.f", "2: A deprecated; A.f; B; B.f; moved A -> B"]) == "A.f A.f"
  expect traced("a", ["1: a", "2: a; b; moved a -> b; kept a"]) == "a a"
}

test "a module can merge into another, and leave names behind" {
  releases: Releases = ["1: u.f; u.g; v.h", "2: v.f; u.g; v.h; moved u -> v"]
  expect traced("v.f", releases) == "u.f v.f"
  expect traced("u.g", releases) == "u.g u.g"
  expect traced("v.h", releases) == "v.h v.h"
}

test "a name keeps its past if the one that would have merged into it goes elsewhere" {
  expect traced("v.f", ["1: u.f; v.f", "2: v.f; v.g; moved u -> v; moved u.f -> v.g"]) == "v.f v.f"
}

test "an item that moved ahead of its module keeps its past" {
  expect traced("v.f", [
    "1: u.f; u.g",
    "2: v.f; u.g; moved u.f -> v.f",
    "3: v.f; v.g; moved u -> v",
  ]) == "u.f v.f v.f"
}

test "a merge doesn't give an item the past of one that the old module dropped" {
  expect traced("v.f", ["1: u.f; u.g", "2: u.g", "3: u.g; v.f", "4: v.f; v.g; moved u -> v"])
    == "- - v.f v.f"
}

test "an item that is missing while its module moves twice keeps its past" {
  expect traced("v.f", ["1: t.f; t.g", "2: u.g; moved t -> u", "3: v.f; v.g; moved u -> v"])
    == "t.f - v.f"
}

test "a member goes with its class when their module moves, even while it's missing" {
  expect traced("v.B.f", [
    "1: u.A; u.A.f",
    "2: u.B; moved u.A -> u.B",
    "3: v.B; v.B.f; moved u -> v",
  ]) == "u.A.f - v.B.f"
  expect traced("u.A.f", ["1: u.A; u.A.f", "2: v.A; u.A; u.A.f; moved u -> v"]) == "- u.A.f"
}

test "a move that doesn't fit the releases is refused" {
  expect history_of(["1: a", "2: b; moved x -> b"]) fails BadLine { line_number: 2, .. }
  expect history_of(["1: a", "2: b; moved a -> x"]) fails BadLine { line_number: 2, .. }
  expect history_of(["1: a", "2: b; moved a -> b", "3: b; moved a -> b"]) fails BadLine { .. }
}

test "a move that an earlier release already made is refused" {
  moved = "b; moved a -> b{each("", "; a deprecated")}"
  unmoved = moved.replace("moved a -> b", "")
  expect history_of(["1: a", "2: {moved}", "2.0.1: {unmoved}", "2.1: {moved}"]) fails BadLine {
    line_number: 2,
    ..,
  }
}

test "a move from a name that the item had already left is refused" {
  expect history_of([
    "1: u.f; u.g",
    "2: v.g; moved u -> v",
    "3: v.f",
    "4: v.f; moved u.f -> v.f",
  ]) fails BadLine { line_number: 2, .. }
  expect history_of(["1: a", "2: b; moved a -> b", "3: c; moved a -> c"]) fails BadLine {
    line_number: 2,
    ..,
  }
}

test "a move can be backported" {
  releases: Releases = [
    "1.3: a",
    "1.3.1: b; moved a -> b",
    "1.3.2: b",
    "1.4: a",
    "1.4.1: b; moved a -> b",
    "2.0: b; moved a -> b",
  ]

  expect traced("b", releases) == "a b b a b b"
}

test "a branch can backport a member's move without its class's, or the other way around" {
  both = "2.0: B; B.g; moved A -> B; moved A.f -> B.g"
  expect traced("B.g", ["1.0: A; A.f", "1.0.1: A; A.g; moved A.f -> A.g", both]) == "A.f A.g B.g"
  expect traced("B.g", ["1.0: A; A.f", "1.0.1: B; B.f; moved A -> B", both]) == "A.f B.f B.g"
}

test "a branch can backport a module's move, though the main line takes the item elsewhere" {
  releases: Releases = [
    "1.0: u.f; u.g",
    "1.0.1: v.f; v.g; moved u -> v",
    "1.1: w.f; v.g; moved u -> v; moved u.f -> w.f",
  ]

  expect traced("w.f", releases) == "u.f v.f w.f"
}

test "a move that only a maintenance branch makes doesn't cut the item off from its past" {
  expect traced("a", ["1.0: a", "1.0.1: b; moved a -> b", "1.1: a"]) == "a b a"
}

test "a branch can backport a move that is made ahead of its module's" {
  ahead = "v.f; u.g; moved u.f -> v.f"
  expect traced("v.f", [
    "1.0: u.f; u.g",
    "1.0.1: {ahead}",
    "1.1: u.f; u.g",
    "1.2: {ahead}",
    "1.3: v.f; v.g; moved u -> v",
  ]) == "u.f v.f u.f v.f v.f"
}

test "a move can be backported after one that carries on" {
  releases: Releases = [
    "1.0: a",
    "1.0.1: b; moved a -> b",
    "1.0.2: c; moved b -> c",
    "1.1: c; moved b -> c",
  ]
  expect traced("c", releases) == "a b c c"
}

test "a new item doesn't get the past of one that a backport gave its name" {
  releases: Releases = [
    "1.0: u.f",
    "1.0.1: v.f; moved u -> v; {each("", "u.f")}",
    "1.1: v.f; v.g; moved u -> v; moved u.f -> v.g",
  ]
  expect traced("v.f", releases) == "- - v.f"
}

test "a backported merge can replace an item whose name the main line reuses" {
  releases: Releases = [
    "1.0: u.f; v.f",
    "1.0.1: u.f",
    "1.0.2: v.f; moved u -> v",
    "1.1: v.f; v.g; moved u -> v; moved u.f -> v.g",
  ]

  expect traced("v.g", releases) == "u.f u.f v.f v.g"
  expect traced("v.f", releases) == "- - - v.f"
}

test "a move and its reversal can both be backported" {
  there = "g(x); moved f -> g"
  back = "f(y); moved g -> f; moved g(x) -> f(y)"
  expect traced("f(y)", ["1.0: f(x)", "1.0.1: {there}", "1.0.2: {back}", "2: {there}", "3: {back}"])
    == "f(x) g(x) f(y) g(x) f(y)"
}

test "a move that carried on isn't taken as a backport because one follows it" {
  releases: Releases = [
    "1.0: u.f; {each("", "u.g")}",
    "1.0.1: u.g; moved u.f -> u.g",
    "1.0.2: v.g; moved u -> v",
    "2: v.f; v.g; moved u -> v",
  ]
  expect traced("v.f", releases) == "- - - v.f"
}

test "a swap can be backported" {
  swapped = "a; b; moved a -> b; moved b -> a"
  expect traced("b", ["1.0: a; b", "1.0.1: {swapped}", "1.1: a; b", "2.0: {swapped}"]) == "a b a b"
}

test "a move that carried on isn't taken as a backport when another item makes it again" {
  releases: Releases = [
    "1.0: a",
    "1.0.1: b; moved a -> b",
    "1.1: b",
    "1.2: a; b",
    "2.0: b; moved a -> b",
  ]
  expect traced("b", releases) == "- - - a b"
}

test "a move in a patch release carries on into the next branch" {
  expect traced("b", ["1.0: a", "1.0.1: b; moved a -> b", "1.1: b"]) == "a b b"
}

test "an item that is newer than its class's move is found in a backport under the old name" {
  releases: Releases = ["1.0: A", "1.0.1: A; A.f", "2.0: B; moved A -> B", "2.1: B; B.f"]
  expect traced("B.f", releases) == "- A.f - B.f"
}

fn history_with(releases: [drawn.Release]) -> History {
  listings = releases.map(release => release.listing())
  history_of(listings)
}

test "a drawn item is found in just the releases that have it, as each has it" (life: Life) {
  releases = life.releases()
  history = history_with(releases)
  for level in drawn.listed_levels {
    expect history.trace_of(releases[releases.size - 1].names[Int(level)])
      == releases.map(release => release.name(level)
        .map(name => Sighting { name, is_deprecated: release.is_deprecated(level) }))
  }
}

test "a namesake of a drawn item never gets its past" (life: Life) {
  releases = life.releases()
  history = history_with(releases)
  for namesake in releases[releases.size - 1].namesakes {
    for at, sighting in history.trace_of(namesake) {
      if sighting is some(seen) { expect not releases[at].names.has(seen.name) }
    }
  }
}

test "however classes and modules are shuffled, each class is found in just the releases that have it" (
  steps: shuffled.Steps,
) {
  releases = shuffled.releases(steps)
  listings = releases.map(release => release.listing())
  history = history_of(listings)
  for class in 0..3 {
    newest = releases[releases.size - 1].name(class) else continue
    for member in ["", ".f"] {
      found = history.trace_of("{newest}{member}").map(sighting => copy sighting?.name)
      real = releases.map(release => release.name(class).map(name => "{name}{member}"))
      for at, name in found { expect name is none or name == real[at] }
      if not shuffled.may_hide_a_past(steps) { expect found == real }
    }
  }
}

test "a stray move from any of a class's former names is refused, or costs it none of its past" (
  steps: shuffled.Steps,
  class: shuffled.Slot,
) {
  releases = shuffled.releases(steps.map(step => shuffled.Step { patches: [], event: step.event }))
  newest = releases[releases.size - 1]
  name = newest.name(class) else return
  for former in releases.filter_map(release => release.name(class)) {
    stray = shuffled.Release { ..newest, label: "2", moves: ["moved {former} -> {name}"] }
    listings = (releases + [stray]).map(release => release.listing())
    history = history_of(listings) catch BadLine { .. } {
      expect former != name
      continue
    }

    expect history.trace_of(name).map(sighting => copy sighting?.name)
      == (releases + [stray]).map(release => release.name(class))
  }
}
