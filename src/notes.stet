// Decides which notes an item should have.
part proofs/notes

import ./availability { Availability, Naming }
import ./history { History, Sighting, Trace, deprecation_marks, presence }
import ./names
import ./version { Branch, Version }

pub table Kind | directive: Str {
  added        | "versionadded"
  moved        | "versionchanged"
  deprecated   | "deprecated"
}

pub data Note {
  kind: Kind,
  version: Version,
  // None if the note is about the item itself.
  parameter: Text? = none,
  // What a move's item was called until then.
  former_name: Text? = none,
  // The note also holds of each of these releases, and of the rest of its branch.
  backports: List<Version> = [],
  // It held from the first of each pair to the second, too.
  earlier: List<(Version, Version)> = [],
  // The item's other names that aren't available in the same releases.
  other_names: List<OtherName> = [],
  // The owner's note already says this, so it's only used to correct one that has an explanation.
  is_implied: Bool = false,
}

pub data OtherName {
  name: Text,
  // The main introduction of this very name.
  since: Version,
  // The item's, under this name or one that it was moved from.
  introduced: Version,
}

// Whether the item's main introduction, under any of its current names, is before the version.
pub fn Note.arrives_before(self, other: Version) -> Bool {
  @version.is_before(other) or @other_names.any(given => given.introduced.is_before(other))
}

// Whether a reader would take the note to hold of a release.
pub spec fn Note.covers(self, release: Version) -> Bool {
  not release.is_before(@version)
    or (any first in @backports {
      first.branch() == release.branch() and not release.is_before(first)
    })
    or any span in @earlier {
      not release.is_before(span.0) and not span.1.is_before(release)
    }
}

// Whether the note's heading is the main introduction of what `has` marks, with the backports
// apart. A main introduction is on a branch that began with it, or on the last branch to have it.
spec fn Note.is_headed_by_main_line(self, history: History, has: [Bool]) -> Bool {
  releases = history.releases
  (any release in releases { release.version == @version })
    and (branch_begins_with(history, @version.branch(), has)
      or every at in 0..min(has.size, releases.size) {
        not has[at]
          or releases[at].version.is_before(@version)
          or releases[at].version.branch() == @version.branch()
      })
    and every first in @backports {
      (any release in releases { release.version == first })
        and first.is_before(@version)
        and first.branch() != @version.branch()
        and not branch_begins_with(history, first.branch(), has)
    }
}

spec fn branch_begins_with(history: History, branch: Branch, has: [Bool]) -> Bool {
  any at in 0..min(has.size, history.releases.size) {
    has[at]
      and history.releases[at].version.branch() == branch
      and (at == 0 or history.releases[at - 1].version.branch() != branch)
  }
}

// The notes for an item and for its parameters. Each describes the first of the names in `called`
// under which the newest release has it. `class` is given if the item is a member.
pub fn for_item(history: History, called: [Text], parameters: [Text], class: Str?) -> List<Note> {
  current = called.filter_map(name => Traced.of(history, name))
  if current.is_empty() { return [] }

  chosen_class = if class is some(name) { Traced.of(history, name) } else { none }
  is_as_old = current.all(member => {
    owner = names.owner(member.name) else return false
    own_class = if owner == class or class is none { none } else { Traced.of(history, owner) }
    if own_class is some(outer) { return member.is_as_old_as(outer) }
    chosen_class is some(outer) and member.is_as_old_as(outer)
  })

  var found = for_names(history, current, chosen_class?.sightings, is_as_old)
  for parameter in parameters { found.append(for_parameter(history, current, parameter)) }
  found
}

// A name that the newest release lists, with its past.
data Traced { name: Text, sightings: Trace }

fn Traced.of(history: History, name: Str) -> Traced? {
  if history.is_current(name) { Traced { name, sightings: history.trace_of(name) } } else { none }
}

fn Traced.is_as_old_as(self, owner: Traced) -> Bool {
  availability.is_implied(presence(@sightings), presence(owner.sightings))
}

fn for_parameter(history: History, functions: [Traced], parameter: Str) -> List<Note> {
  var current = List<Traced>(), first: Size? = none, is_as_old = true
  for at, function in functions {
    found = Traced.of(history, names.of_parameter(function.name, parameter)) else continue
    if first is none { first = at }
    if not found.is_as_old_as(function) { is_as_old = false }
    current.push(found)
  }

  owner = functions[first else return []]
  for_names(history, current, owner.sightings, is_as_old).map(note => Note { ..note, parameter })
}

// The first name's notes, with the other names in its added-in note. `is_as_old` says whether the
// item is as old as its owner under each of them.
fn for_names(
  history: History,
  current: [Traced],
  owner: read Trace?,
  is_as_old: Bool,
) -> List<Note> {
  var found = for_trace(history, current[0].sightings, owner)
  if edit found.first_where(note => note.kind is :added) is some(added) {
    added.other_names = other_names_of(history, current[0], current[1..])
    if not is_as_old { added.is_implied = false }
  }

  found
}

fn other_names_of(history: History, chosen: Traced, others: [Traced]) -> List<OtherName> {
  // Just the names that are available in other releases than the chosen one are given.
  claim every other in others {
    presence(other.sightings) == presence(chosen.sightings)
      or any given in result { given.name == other.name }
  }

  claim every given in result {
    any other in others {
      other.name == given.name and presence(other.sightings) != presence(chosen.sightings)
    }
  }

  // None sends a reader to a release where that name doesn't work.
  claim every given in result {
    every at, release in history.releases {
      release.version.is_before(given.since) or history.is_listed(at, given.name)
    }
  }

  // A feature's note that is later than `introduced` sends nobody to a release that lacks the item.
  claim every given in result {
    any other in others {
      other.name == given.name and every at, release in history.releases {
        release.version.is_before(given.introduced) or other.sightings.get(at) is some(some(_))
      }
    }
  }

  others
    .filter(other => presence(other.sightings) != presence(chosen.sightings))
    .map(other => OtherName {
      name: other.name,
      since: own_introduction(history, other.name),
      introduced: main_introduction(history, presence(other.sightings)),
    })
    .sorted_by(given => given.name[..])
}

// This doesn't follow the name's moves, since no note would say what it was called before them.
fn own_introduction(history: History, name: Str) -> Version {
  claim every at, release in history.releases {
    release.version.is_before(result) or history.is_listed(at, name)
  }

  main_introduction(
    history,
    List.filled_by(history.releases.size, at => history.is_listed(at, name)),
  )
}

// `has` marks the releases that have something, which include the newest.
fn main_introduction(history: History, has: [Bool]) -> Version {
  note_since(history, :added, has)?.version else panic("the newest release lists it")
}

// Whether each release from `first` on has the parameter, under one of its function's names.
pub fn has_parameter_since(
  history: History,
  called: [Text],
  parameter: Str,
  first: Version,
) -> Bool {
  traces = called.map(name => history.trace_of(names.of_parameter(name, parameter)))
  is_found_since(history, traces, first)
}

fn is_found_since(history: History, traces: [Trace], first: Version) -> Bool {
  require every item in traces { item.size == history.releases.size }

  claim result == every at, release in history.releases {
    release.version.is_before(first) or any item in traces { item[at] is not none }
  }

  for at, release in history.releases {
    if not release.version.is_before(first) and traces.all(item => item[at] is none) {
      return false
    }
  }

  true
}

fn for_trace(history: History, item: Trace, owner: read Trace?) -> List<Note> {
  require item.size == history.releases.size, if owner is some(outer) { outer.size == item.size }

  // An item of the newest release has an added-in note, which covers just the releases that have
  // it.
  claim result.any(note => note.kind is :added) == (item.last() is some(some(_)))
  claim every note in result {
    if note.kind is :added {
      every at, release in history.releases {
        note.covers(release.version) == (item[at] is not none)
      }
    }
  }

  claim result.any(note => note.kind is :deprecated)
    == (item.last() is some(some(newest)) and newest.is_deprecated)

  var found = List<Note>()
  found.push(added_note(history, item, owner) else return [])
  found.append(move_notes(history, item, owner))
  if deprecation_note(history, item) is some(note) { found.push(note) }
  found
}

fn added_note(history: History, item: Trace, owner: read Trace?) -> Note? {
  require item.size == history.releases.size

  // There's a note just when the newest release has the item.
  claim (result is not none) == (item.size > 0 and item[item.size - 1] is not none)

  // It's left out just when the item is in every release that its owner is in.
  claim if result is some(note) {
    note.is_implied
      == (owner is some(outer)
        and every at in 0..item.size { item[at] is not none or outer[at] is none })
  }

  // With its backports and earlier spans, it covers the releases that have the item, and no other.
  claim if result is some(note) {
    note.kind is :added
      and note.is_headed_by_main_line(history, presence(item))
      and every at, release in history.releases {
        note.covers(release.version) == (item[at] is not none)
      }
  }

  // A release is only put in an earlier span if a later one lacks the item.
  claim if result is some(note) {
    every at, release in history.releases {
      Note { ..note, earlier: [] }.covers(release.version)
        or any later in at..item.size { item[later] is none }
    }
  }

  has = presence(item)
  note = try note_since(history, :added, has)
  Note {
    ..note,
    is_implied: owner is some(outer) and availability.is_implied(has, presence(outer)),
  }
}

fn deprecation_note(history: History, item: Trace) -> Note? {
  require item.size == history.releases.size

  claim (result is not none) == (item.last() is some(some(newest)) and newest.is_deprecated)
  claim if result is some(note) {
    note.kind is :deprecated
      and not note.is_implied
      and note.is_headed_by_main_line(history, deprecation_marks(item))
  }

  // It covers no release in which the item isn't deprecated. It leaves out one in which it is only
  // if a later release lifted that deprecation, or dropped the item.
  claim if result is some(note) {
    every at, release in history.releases {
      if note.covers(release.version) {
        item[at] is some(seen) and seen.is_deprecated
      } else {
        any later in at..item.size { item[later]?.is_deprecated != true }
      }
    }
  }

  Note { ..try note_since(history, :deprecated, deprecation_marks(item)), earlier: [] }
}

// A note about the releases that `has` marks. Returns none if the newest isn't one of them.
fn note_since(history: History, kind: Kind, has: [Bool]) -> Note? {
  require has.size == history.releases.size

  claim (result is not none) == (has.last() == true)
  claim if result is some(note) {
    note.kind == kind
      and not note.is_implied
      and note.is_headed_by_main_line(history, has)
      and every at, release in history.releases { note.covers(release.version) == has[at] }
  }

  // What's only in an earlier span was followed by a gap.
  claim if result is some(note) {
    every at, release in history.releases {
      Note { ..note, earlier: [] }.covers(release.version)
        or any later in at..has.size { not has[later] }
    }
  }

  branches = history.branches()
  found = try Availability.of(branches, has)
  note = note_of(history, kind, found)

  // The note says by version what `found` says by position, with or without its earlier spans.
  prove every at, release in history.releases {
    note.covers(release.version) == found.promises(branches, at)
  } by {
    covers_what_is_promised(note, history, branches, found, at)
  }

  prove every at, release in history.releases {
    Note { ..note, earlier: [] }.covers(release.version)
      == Availability { ..found, earlier: [] }.promises(branches, at)
  } by {
    covers_what_is_promised(
      Note { ..note, earlier: [] },
      history,
      branches,
      Availability { ..found, earlier: [] },
      at,
    )
  }

  proof heading_is_main(note, history, branches, has, found)
  note
}

fn note_of(history: History, kind: Kind, found: Availability) -> Note {
  claim is_note_of(result, history, found) and result.kind == kind and not result.is_implied

  releases = history.releases
  Note {
    kind,
    version: releases[found.introduced].version,
    backports: found.backports.map(at => copy releases[at].version),
    earlier: found.earlier.map(
      span => (copy releases[span.first].version, copy releases[span.last].version)
    ),
  }
}

// One note for each change of name, oldest first, apart from those that only follow the owner's.
fn move_notes(history: History, item: Trace, owner: read Trace?) -> List<Note> {
  require item.size == history.releases.size, if owner is some(outer) { outer.size == item.size }

  // Each is headed by a release that has the item, and gives a name that it had before that.
  claim every note in result { note.is_move_in(history, item) }

  // There are none just when the item always had the same name.
  claim if item.last() is some(some(_)) {
    result.is_empty() == every at in 0..item.size {
      item[at] is none or has_same_name(item, owner, at, item.size - 1)
    }
  }

  var found = List<Note>(), unexplained = presence(item)
  while unexplained.find_last_where(is_left => is_left) is some(newest) {
    invariant every at, is_left in unexplained {
      if is_left { item[at] is not none } else { item[at] is none or not found.is_empty() }
    }

    invariant found.is_empty()
      or any at in 0..item.size {
        item[at] is not none
          and item[item.size - 1] is not none
          and not has_same_name(item, owner, at, item.size - 1)
      }
      or item[item.size - 1] is none

    naming = List.filled_by(item.size, at => {
      if not unexplained[at] {
        Naming.missing
      } else if has_same_name(item, owner, at, newest) {
        Naming.current
      } else {
        Naming.former
      }
    })

    note = move_note(history, item, naming) else break
    for at, release in history.releases {
      if has_made_move(release.version, note) { unexplained[at] = false }
    }

    found.push(note)
  }

  found.reversed()
}

fn has_made_move(release: Version, move: Note) -> Bool {
  claim if move.earlier.is_empty() { result == move.covers(release) }

  not release.is_before(move.version)
    or move.backports.any(
      first => first.branch() == release.branch() and not release.is_before(first)
    )
}

spec fn Note.is_move_in(self, history: History, item: Trace) -> Bool {
  @kind is :moved and any at in 0..min(item.size, history.releases.size) {
    history.releases[at].version == @version
      and item[at] is not none
      and any before in 0..at { item[before] is some(seen) and @former_name == seen.name }
  }
}

// Whether two releases give the item the same name, or the same one inside its owner.
fn has_same_name(item: Trace, owner: read Trace?, a: Size, b: Size) -> Bool {
  require a < item.size, b < item.size, if owner is some(outer) { outer.size == item.size }

  (some(first), some(second)) = (item[a], item[b]) else return false
  first.name == second.name
    or (owner is some(outer)
      and is_member(first.name, outer[a])
      and is_member(second.name, outer[b])
      and names.leaf(first.name) == names.leaf(second.name))
}

fn is_member(name: Str, owner: Sighting?) -> Bool {
  owner is some(outer) and names.owner(name) == outer.name
}

// The note for the move that gave the item the name that `naming` calls current.
fn move_note(history: History, item: Trace, naming: [Naming]) -> Note? {
  require item.size == history.releases.size, naming.size == item.size
  require naming.last_where(name => name is not :missing) != :former
  require every at, name in naming { name is :missing or item[at] is not none }

  claim (result is not none) == naming.has(:former)
  claim if result is some(note) { note.is_move_in(history, item) }
  claim if result is some(note) {
    note.kind is :moved
      and note.is_headed_by_main_line(history, naming.map(name => name is :current))
  }

  // It covers no release that has another name, and every one that has this name since the last
  // that had another.
  claim if result is some(note) {
    every at, release in history.releases {
      if note.covers(release.version) {
        naming[at] is not :former
      } else {
        naming[at] is not :current or naming[at..].has(:former)
      }
    }
  }

  branches = history.branches()
  found = try Availability.of_name(branches, naming)
  former_at = naming.find_last_where(name => name is :former) else panic("it had another name")
  former = item[former_at] else panic("the item was seen there")
  note = Note { ..note_of(history, :moved, found), former_name: former.name }

  prove every at, release in history.releases {
    note.covers(release.version) == found.promises(branches, at)
  } by {
    covers_what_is_promised(note, history, branches, found, at)
  }

  proof heading_is_main(note, history, branches, naming.map(name => name is :current), found)
  note
}
