// Words the sentences that go below a note's heading, and recognizes them in a comment.
import ./names
import ./notes { Kind, Note }
import ./version { Version }

// The sentences that go below the note's heading.
pub fn details(note: Note) -> List<Text> {
  // Each backport, earlier span and other name has a sentence with its own releases, and there are
  // no more.
  spec backports_at = if note.former_name is none { 0 } else { 1 }
  spec earlier_at = backports_at + note.backports.size
  spec others_at = earlier_at + note.earlier.size
  claim result.size == others_at + note.other_names.size
  claim if note.former_name is some(name) { result[0] == "Named ``{name}`` in earlier releases." }
  claim every index, first in note.backports {
    result[backports_at + index]
      == "Backported to {first.label} ({first.number(0)}.{first.number(1)}.x only)."
  }

  claim every index, span in note.earlier {
    result[earlier_at + index]
      == if span.0.is_same(span.1) {
        "Was also in release {span.0.label}."
      } else {
        "Was also in releases {span.0.label} through {span.1.label}."
      }
  }

  claim every index, other in note.other_names {
    result[others_at + index] == "Available as ``{other.name}`` since {other.since.label}."
  }

  var sentences = List<Text>()
  if note.former_name is some(name) { sentences.push("Named ``{name}`` in earlier releases.") }
  sentences
    + note.backports.map(backport_sentence)
    + note.earlier.map(((first, last)) => earlier_sentence(first, last))
    + note.other_names.map(other => "Available as ``{other.name}`` since {other.since.label}.")
}

fn backport_sentence(first: Version) -> Text {
  "Backported to {first.label} ({first.branch().major}.{first.branch().minor}.x only)."
}

fn earlier_sentence(first: Version, last: Version) -> Text {
  if first.is_same(last) { return "Was also in release {first.label}." }
  "Was also in releases {first.label} through {last.label}."
}

pub fn parameter_sentence(parameter: Str) -> Text { "The ``{parameter}`` parameter." }

// Whether a sentence is one of a note's details, which a later run may replace. This is strict,
// since anything else is a maintainer's.
pub fn is_detail(sentence: Str, kind: Kind) -> Bool {
  text = sentence.strip_suffix(".") else return false
  match text.words().list() {
    ["Backported", "to", first, branch, "only)"] =>
      is_version(first) and between(branch, "(", ".x") is some(numbers) and is_version(numbers)
    ["Was", "also", "in", "release", first] => is_version(first)
    ["Was", "also", "in", "releases", first, "through", last] =>
      is_version(first) and is_version(last)
    ["Named", quoted, "in", "earlier", "releases"] =>
      between(quoted, "``", "``") is some(name) and names.is_valid(name)
    ["Available", "as", quoted, "since", first] if kind is :added =>
      between(quoted, "``", "``") is some(name) and names.is_valid(name) and is_version(first)
    else => false
  }
}

// The releases that one of those sentences names.
pub fn versions_in(detail: Str) -> List<Version> {
  detail.trim_suffix(".").words().filter_map(word => Version.parse(word))
}

// The name that it gives, if it's an "Available as" line.
pub fn other_name_in(detail: Str) -> Str? {
  ["Available", "as", quoted, ..] = detail.words().list() else return none
  between(quoted, "``", "``")
}

fn is_version(text: Str) -> Bool { Version.parse(text) is not none }

fn between(text: Str, prefix: Str, suffix: Str) -> Str? {
  (try text.strip_prefix(prefix)).strip_suffix(suffix)
}
