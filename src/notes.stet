// Decides which notes an item should have, and words them.
import ./availability { Availability, Span }
import ./history { History, Trace }
import ./names
import ./version { Version }

pub table Kind | directive: Str {
  added        | "versionadded"
  moved        | "versionchanged"
  deprecated   | "deprecated"
}

pub data Note {
  kind: Kind,
  version: Version,
  // None if the note is about the item itself.
  parameter: Text? = none,
  // Sentences about backports, earlier lives and former names.
  details: List<Text> = [],
  // The owner's note already says this, so it's only used to correct one that has an explanation.
  is_implied: Bool = false,
}

// The notes for an item and for its parameters. `class` is given if the item is a member.
pub fn for_item(history: History, name: Str, parameters: [Text], class: Str?) -> List<Note> {
  item = history.trace_of(name)
  class_trace = class.map(class_name => history.trace_of(class_name))
  var found = for_trace(history, item, class_trace)
  for parameter in parameters {
    parameter_trace = history.trace_of(names.of_parameter(name, parameter))
    for note in for_trace(history, parameter_trace, item) { found.push(Note { ..note, parameter }) }
  }

  found
}

fn for_trace(history: History, item: Trace, owner: read Trace?) -> List<Note> {
  var found = List<Note>()
  found.push(added_note(history, item, owner) else return [])
  found.append(move_notes(history, item, owner))
  if deprecation_note(history, item) is some(note) { found.push(note) }
  found
}

fn presence(item: Trace) -> List<Bool> { item.map(sighting => sighting is not none) }

fn added_note(history: History, item: Trace, owner: read Trace?) -> Note? {
  require item.size == history.releases.size

  // The note's version is a supplied release, and the item is in that and every later one.
  claim (result is not none) == (item.size > 0 and item[item.size - 1] is not none)
  claim if result is some(note) {
    any first in 0..item.size {
      history.releases[first].version == note.version
        and every at in first..item.size { item[at] is not none }
    }
  }

  // It's left out just when the item is in every release that its owner is in.
  claim if result is some(note) {
    note.is_implied
      == (owner is some(outer)
        and every at in 0..item.size { item[at] is not none or outer[at] is none })
  }

  has = presence(item)
  found = try Availability.of(history.branches(), has)
  Note {
    kind: :added,
    version: history.releases[found.introduced].version,
    details: backport_sentences(history, found.backports)
      + found.earlier.map(span => earlier_sentence(history, span)),
    is_implied: owner is some(outer) and availability.is_implied(has, presence(outer)),
  }
}

fn deprecation_note(history: History, item: Trace) -> Note? {
  is_deprecated = item.map(sighting => sighting?.is_deprecated == true)
  found = try Availability.of(history.branches(), is_deprecated)
  Note {
    kind: :deprecated,
    version: history.releases[found.introduced].version,
    details: backport_sentences(history, found.backports),
  }
}

// One note for each change of name, oldest first, apart from those that only follow the owner's.
fn move_notes(history: History, item: Trace, owner: read Trace?) -> List<Note> {
  var found = List<Note>(), past = copy item
  branches = history.branches()
  while past.last() is some(some(current)) {
    former_at = past.find_last_where(
      sighting => sighting is some(seen) and seen.name != current.name
    ) else break
    former = past[former_at] else panic("the item was seen there")
    follows_owner = owner is some(outer)
      and outer[former_at] is some(former_owner)
      and names.owner(former.name) == former_owner.name
      and names.leaf(former.name) == names.leaf(current.name)

    has_name = past.map(sighting => sighting?.name == current.name)
    if not follows_owner {
      found.push(move_note(history, has_name, former_at, former.name))
    }

    // Where an older branch took the new name partway through, that was this same move.
    past.truncate(former_at + 1)
    for at in 0..availability.branch_start(branches, former_at) {
      if has_name[at] and not has_name[availability.branch_start(branches, at)] { past[at] = none }
    }
  }

  found.reversed()
}

// `has_name` says which releases use the new name. `former_at` is the last to use the old one.
fn move_note(history: History, has_name: [Bool], former_at: Size, former_name: Str) -> Note {
  named = Availability.of(history.branches()[..has_name.size], has_name)
    else panic("the last of these releases uses the new name")

  // The item may have disappeared and returned since it moved.
  moved_at = named.earlier.first_where(span => span.first > former_at)?.first else named.introduced
  var details: List<Text> = ["Named ``{former_name}`` in earlier releases."]
  details.append(backport_sentences(history, named.backports.filter(at => at < moved_at)))
  Note { kind: :moved, version: history.releases[moved_at].version, details }
}

fn backport_sentences(history: History, backports: [Size]) -> List<Text> {
  backports.map(at => {
    first = history.releases[at].version
    "Backported to {first.label} ({first.branch().major}.{first.branch().minor}.x only)."
  })
}

fn earlier_sentence(history: History, span: Span) -> Text {
  first = history.releases[span.first].version.label
  if span.first == span.last { return "Was also in release {first}." }
  "Was also in releases {first} through {history.releases[span.last].version.label}."
}

pub fn parameter_sentence(parameter: Str) -> Text { "The ``{parameter}`` parameter." }

// Whether a sentence is one of a note's details, which a later run may replace. This is strict,
// since anything else is a maintainer's.
pub fn is_detail(sentence: Str) -> Bool {
  text = sentence.strip_suffix(".") else return false
  match text.words().list() {
    ["Backported", "to", first, branch, "only)"] =>
      is_version(first) and between(branch, "(", ".x") is some(numbers) and is_version(numbers)
    ["Was", "also", "in", "release", first] => is_version(first)
    ["Was", "also", "in", "releases", first, "through", last] =>
      is_version(first) and is_version(last)
    ["Named", quoted, "in", "earlier", "releases"] =>
      between(quoted, "``", "``") is some(name) and names.is_valid(name)
    else => false
  }
}

fn is_version(text: Str) -> Bool { Version.parse(text) is not none }

fn between(text: Str, prefix: Str, suffix: Str) -> Str? {
  (try text.strip_prefix(prefix)).strip_suffix(suffix)
}
