// Annotates libraries whose true history is drawn, and reads the notes back as a user would.
import ../names
import ../testing/drawn { Level, Life }
import ../testing/reader
import ../testing/runs { Files, docstring_after, plan_for, run_twice }
import ../testing/samples { Contents }

// A library with one class, p.A or p.B, whose true history is known.
data ModelRelease { begins_branch: Bool, renames: Bool, has: Contents, reuses_other_name: Bool }

fn added_notes(docstring: Str, labels: [Text]) -> List<reader.Note> {
  reader.notes_in(docstring, labels).filter(note => note.directive == "versionadded")
}

test "a reader of the source is never sent to a release that lacks the item" (
  earlier: List<ModelRelease>,
  newest: ModelRelease,
) {
  releases = earlier + [ModelRelease { ..newest, has: :parameter }]
  var labels = List<Text>(), listings = List<Text>(), minor = 8, patch = 8
  var name = "p.A", other = "p.B"
  for at, release in releases {
    if release.begins_branch {
      minor += 1
      patch = 0
    } else {
      patch += 1
    }

    labels.push("1.{minor}.{patch}")
    var listing = "{labels[at]}:"
    can_move = release.has is not :nothing and releases[..at].any(past => past.has is not :nothing)
    if release.renames and release.begins_branch and can_move {
      listing += "moved {name} -> {other};"
      swap(edit name, edit other)
    }

    if release.reuses_other_name { listing += "{other}; {other}.f(x);" }
    listings.push(
      listing + match release.has {
        :nothing => ""
        :class => name
        :method => "{name}; {name}.f"
        :parameter => "{name}; {name}.f(x)"
      }
    )
  }

  source = "class {names.leaf(name)}:\n '.. versionadded:: 0.1'\n def f(x):\n  ''"
  after = plan_for(listings, [("p.py", source)]).changes[0].after

  (class_part, some(method_part)) = after.cut_text("def f(x):") else panic("the method is gone")
  of_class = added_notes(docstring_after("class ", class_part), labels)
  of_method = added_notes(method_part.trim().trim_chars("'"), labels)
  class = of_class[0]
  expect class.covers == releases.map(release => release.has is not :nothing)

  // What has no note of its own goes by its owner's.
  method = of_method.first_where(note => note.parameter is none) else class
  expect method.covers == releases.map(release => release.has is :method | :parameter)

  parameter = of_method.first_where(note => note.parameter == "x") else method
  expect parameter.covers == releases.map(release => release.has is :parameter)
}

// What a reader finds in the source once a drawn library is annotated.
data Annotated { releases: List<drawn.Release>, notes: Map<Level, List<reader.Note>> }

// The text of a drawn library's two docstrings.
data Docstrings { class: Text = "", method: Text = "" }

// Runs the command on a source that has the newest release's names, and these docstrings.
fn Docstrings.annotated(self, releases: [drawn.Release]) -> Docstrings {
  newest = releases[releases.size - 1].names
  class = "class {names.leaf(newest[1])}:\n '''{@class}'''\n"
  method = " def {names.leaf(newest[2])}(): '''{@method}'''\n"
  files: Files = if newest[2].starts_with("other.") {
    [("{newest[0]}.py", class), ("other.py", "class K:\n{method}")]
  } else {
    [("{newest[0]}.py", class + method)]
  }

  after = run_twice(releases.map(release => release.listing()), files).files
  source = after.map(file => file.1).join("")
  Docstrings { class: docstring_after("class ", source), method: docstring_after("def ", source) }
}

fn Annotated.of(life: Life) -> Annotated {
  releases = life.releases()
  newest = releases[releases.size - 1].names
  written = Docstrings {}.annotated(releases)
  labels = releases.map(release => release.label)
  of_method = reader.notes_in(written.method, labels)
  notes = Map.of_pairs([
    (Level.class, reader.notes_in(written.class, labels)),
    (Level.method, of_method.filter(note => note.parameter is none)),
    (Level.parameter, of_method.filter(note => note.parameter == names.leaf(newest[3]))),
  ])

  Annotated { releases, notes }
}

fn Annotated.notes_for(self, level: Level, directive: Str) -> List<reader.Note> {
  (@notes.get(level) else []).filter(note => note.directive == directive)
}

fn Annotated.branch_start(self, release: Size) -> Size {
  @releases.find_where(other => other.minor == @releases[release].minor) else release
}

// `has` marks the releases that have what the note is about.
fn Annotated.expect_backports_apart(self, note: reader.Note, has: [Bool]) {
  expect has[note.heading]
  is_on_last_branch =
    @releases[has.find_last_where(marked => marked) else 0].minor == @releases[note.heading].minor
  expect has[@branch_start(note.heading)] or is_on_last_branch
  for first in note.backports {
    expect has[first] and not has[@branch_start(first)]
    expect @releases[first].minor < @releases[note.heading].minor
  }
}

test "a drawn item's added-in note, or else its owner's, covers just the releases that have it" (
  life: Life,
) {
  annotated = Annotated.of(life)
  is_in_class = not annotated.releases[annotated.releases.size - 1].names[2].starts_with("other.")
  var owner_has = List<Bool>()
  for level in drawn.listed_levels {
    has = annotated.releases.map(release => release.name(level) is not none)
    found = annotated.notes_for(level, "versionadded")
    if has == owner_has and (is_in_class or level is :parameter) {
      expect found.is_empty()
    } else {
      expect found.map(note => note.covers) == [has]
      annotated.expect_backports_apart(found[0], has)
    }

    owner_has = has
  }
}

test "a drawn item's deprecation note covers its latest deprecation and the backports" (
  life: Life,
) {
  annotated = Annotated.of(life)
  releases = annotated.releases
  for level in drawn.listed_levels {
    has = releases.map(release => release.is_deprecated(level))
    found = annotated.notes_for(level, "deprecated")
    expect found.size == if has.last() == true { 1 } else { 0 }
    note = found.first() else continue
    annotated.expect_backports_apart(note, has)

    // An older deprecation is named only if it began partway through a branch, and ended with it.
    expect note.covers == List.filled_by(has.size, at => {
      end = releases.find_where(other => other.minor > releases[at].minor) else has.size
      is_backport = not has[annotated.branch_start(at)] and has.get(end) != true
      not has[at..if is_backport { end } else { has.size }].has(false)
    })
  }
}

// A member or a parameter goes by its leaf, since its owner's notes give the rest of its name.
fn own_name(level: Level, name: Str) -> Str {
  if level is :class { name } else { names.leaf(name) }
}

test "a drawn item's move notes give its name in every release that has it" (life: Life) {
  annotated = Annotated.of(life)
  releases = annotated.releases
  for level in drawn.listed_levels {
    newest = releases[releases.size - 1].names[Int(level)]
    called = releases.map(release => release.name(level).map(name => copy own_name(level, name)))
    moves = annotated.notes_for(level, "versionchanged")
    for at, name in called {
      if name is some(real) {
        expect own_name(level, reader.name_in(at, moves, newest)) == real
      }
    }

    // If the names of members and parameters never come back, each has one note, and it isn't
    // headed by a release that backported it.
    if level is :class or life.recycles_names { continue }
    expect moves.size == Set.of(called.filter_map(name => copy name)).size - 1
    for move in moves {
      heading = releases[move.heading]
      is_made_here = heading.renames[Int(level)] != releases[move.heading - 1].renames[Int(level)]
      expect not (heading.is_maintenance and is_made_here)
      annotated.expect_backports_apart(move, called.map(name => name == called[move.heading]))
    }
  }
}

// In no particular order.
fn directives_in(docstring: Str) -> List<Text> {
  docstring.split_text(".. ").map(directive => copy directive.trim()).sorted()
}

test "a library that is annotated at each release ends up with the notes of a single run" (
  life: Life,
) {
  releases = life.releases()
  var kept = Docstrings {}
  for at, release in releases {
    if not release.is_maintenance and release.name(:method) is not none {
      kept = kept.annotated(releases[..at + 1])
    }
  }

  fresh = Docstrings {}.annotated(releases)
  expect directives_in(kept.class) == directives_in(fresh.class)
  expect directives_in(kept.method) == directives_in(fresh.method)
}
