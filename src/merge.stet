// Merges the notes that an item should have into the lines of its comment.
part merge/older

import ./directives { details_in }
import ./existing { Existing, find_directives }
import ./history { History }
import ./names
import ./notes { Note }
import ./page { Page }
import ./sections { end_of_description }

// What the history says about one item.
pub data Facts {
  history: read History,
  // Every listed name that leads to its definition.
  names: [Text],
  // Empty if the newest release lacks the item.
  notes: List<Note>,
  // Every parameter that a release lists for it, under any name.
  parameters: List<Text>,
  // Whether to take the maintainers' word for the time before the oldest release.
  keeps_older: Bool,
}

pub data Merged {
  lines: List<Text>,
  // The first lines of maintainers' directives that the history doesn't bear out.
  unsupported: List<Text>,
}

// A merge may remove a directive that has no explanation. In any other, it may only change the
// first line and those that have details. It may not touch an announcement, and in a kept
// directive it may only change an added-in note's details. A later feature's note keeps its
// version.
spec fn may_change(found: Existing, line: Int, has_details: Bool, facts: Facts) -> Bool {
  found.start <= line < found.end
    and found.topic.announced.is_empty()
    and if is_kept(found, facts) {
      found.directive.kind is :added and line != found.start and has_details
    } else {
      not found.topic.is_explained
        or if line == found.start { not is_of_later_feature(found, facts) } else { has_details }
    }
}

// Whether it's explained, and later than its subject's main introduction under some current name,
// without having the heading's own version.
spec fn is_of_later_feature(found: Existing, facts: Facts) -> Bool {
  found.directive.kind is :added
    and found.topic.is_explained
    and found.topic.may_be_a_feature
    and found.directive.version() is some(written)
    and every note in facts.notes {
      if note.kind is :added and note.parameter == found.topic.parameter {
        not written.is_same(note.version)
          and (note.version.is_before(written)
            or any alias in note.aliases { alias.introduced.is_before(written) })
      }
    }
}

// `lines` neither begins nor ends with a blank line, and its paragraphs begin with `margin`.
pub fn merge(lines: [Text], margin: Str, facts: Facts) -> Merged {
  // Every line stays as it is, apart from blank ones and some in directives.
  spec written = find_directives(lines, margin, facts.parameters)
  claim every at, line in lines {
    line.is_blank() or result.lines.has(line) or any found in written {
      may_change(found, at, not details_in(line, found.directive.kind).is_empty(), facts)
    }
  }

  var existing = find_directives(lines, margin, facts.parameters)
  for index, note in facts.notes {
    // Matching changes nothing but which note each directive stands for.
    invariant every position, found in existing {
      found == Existing { ..written[position], note: found.note }
    }

    invariant every found in existing {
      found.note is none or not is_of_later_feature(found, facts)
    }

    // A parameter's note may be both in its description and, with an explanation, at the margin.
    if best_match(existing, note, facts, is_nested: true) is some(at) { existing[at].note = index }
    if best_match(existing, note, facts, is_nested: false) is some(at) { existing[at].note = index }
  }

  // A new note follows the note before it at the margin, so that they stay together and in order.
  var new_notes = Map<Size, List<Note>>()
  var place =
    existing.first_where(found => not found.is_nested)?.start else end_of_description(lines, margin)
  for index, note in facts.notes {
    if existing.first_where(found => found.note == index and not found.is_nested) is some(found) {
      place = found.end
    } else if needs_directive(note, existing) {
      new_notes.get_or_insert(place, []).push(note)
    }
  }

  var page = Page(), unsupported = List<Text>(), at: Size = 0
  loop {
    invariant every done, line in lines[..at] {
      line.is_blank() or page.lines.has(line) or any found in written {
        may_change(found, done, not details_in(line, found.directive.kind).is_empty(), facts)
      }
    }

    for note in new_notes.swap_remove(at) else [] {
      page.add_paragraph(directives.written(note, margin))
    }

    if at == lines.size { return Merged { lines: page.finish(), unsupported } }

    found = existing.first_where(candidate => candidate.start == at) else {
      page.add(lines[at..at + 1])
      at += 1
      continue
    }

    prove found.end <= lines.size and found.directive.lines == lines[at..found.end]

    outcome = fate(found, existing, facts)
    match outcome {
      :correct(note) => page.add(found.directive.corrected(note))
      :refresh(sentences) => page.add(found.directive.with_details(sentences))
      :remove => page.close_gap()
      :keep => page.add(found.directive.lines)
      :disown | :question => page.add(found.directive.without_details())
    }

    if outcome is :question or has_stale_details(found, facts) or announces_falsely(found, facts) {
      unsupported.push(lines[at].trim())
    }

    prove if is_of_later_feature(found, facts) { lines[at].is_blank() or page.lines.has(lines[at]) }
    prove every line in found.directive.lines[1..] {
      not found.topic.is_explained
        or line.is_blank()
        or not details_in(line, found.directive.kind).is_empty()
        or page.lines.has(line)
    }

    prove every done in at + 1..found.end {
      lines[done] == found.directive.lines[1..][done - at - 1]
        and (lines[done].is_blank()
          or page.lines.has(lines[done])
          or may_change(
            found,
            done,
            not details_in(lines[done], found.directive.kind).is_empty(),
            facts,
          ))
    }

    at = found.end
  }
}

// Whether the owner's note or an announcement says all that this one would.
fn is_needless(note: Note, existing: [Existing]) -> Bool {
  note.is_implied
    or (note.kind is :added and note.parameter is some(name) and existing.any(found => {
      found.topic.announced.has(name)
        and found.directive.version()?.is_same(note.version) == true
        and note.details().all(sentence => found.directive.details().has(sentence))
    }))
}

// The directive in its parameter's description that stands for the note.
fn in_description(note: Note, existing: [Existing]) -> read Existing? {
  existing.first_where(
    found => found.is_nested and found.note is not none and has_same_subject(found, note)
  )
}

fn needs_directive(note: Note, existing: [Existing]) -> Bool {
  not is_needless(note, existing) and in_description(note, existing) is none
}

// Picks so that the next run would pick the same one.
fn best_match(existing: [Existing], note: Note, facts: Facts, is_nested: Bool) -> Size? {
  claim if result is some(at) and facts.notes.has(note) {
    at < existing.size and not is_of_later_feature(existing[at], facts)
  }

  is_needed = needs_directive(note, existing)
  best = try existing.find_max_by(found => {
    would_stay = found.topic.is_explained or is_needed
    (
      found.is_nested == is_nested
        and found.note is none
        and can_stand_for(found, note, existing, facts),
      would_stay,
      is_in_time(found, note),
      note.kind is :deprecated and found.directive.is_meant_for(note.version),
      not found.topic.may_be_a_feature,
      -found.start,
    )
  })

  found = existing[best]
  is_free = found.is_nested == is_nested and found.note is none
  if is_free and can_stand_for(found, note, existing, facts) { best } else { none }
}

// Whether the directive has the note's version, or says that the item was added even earlier. An
// explained one isn't too early if the item had already arrived under another name.
fn is_in_time(found: Existing, note: Note) -> Bool {
  written = found.directive.version() else return false
  if note.kind is not :added { return found.directive.is_for(note.version) }
  if written.is_same(note.version) { return true }
  if found.topic.is_explained {
    not note.arrives_before(written)
  } else {
    written.is_before(note.version)
  }
}

// Whether the directive can be taken for the note, and so be given the note's version.
fn can_stand_for(found: Existing, note: Note, existing: [Existing], facts: Facts) -> Bool {
  if not has_same_subject(found, note) { return false }

  // "Added in 1.3: support for bytes" would become false if it got its function's earlier version.
  if note.kind is :added and found.topic.may_be_a_feature and not is_in_time(found, note) {
    return false
  }

  if keeping(found, facts) is some(reason) { return reason is :as_own }

  has_older_note =
    existing.any(other => has_same_subject(other, note) and keeping(other, facts) is some(:as_own))
  if not found.topic.is_explained { return not has_older_note }
  if note.kind is not :deprecated or found.directive.is_meant_for(note.version) { return true }

  // So would "Deprecated in 1.5: passing a string", which is only taken if nothing plainer is
  // there.
  not has_older_note
    and not existing.any(
      other => has_same_subject(other, note) and other.directive.is_meant_for(note.version)
    )
}

fn has_same_subject(found: Existing, note: Note) -> Bool {
  found.topic.announced.is_empty()
    and found.directive.kind == note.kind
    and found.topic.parameter == note.parameter
    and (note.kind is not :moved or found.directive.details().first() == note.details().first())
}

// The sentences for a kept added-in note. The item's other names may have come later than it did.
fn kept_details(found: Existing, existing: [Existing], facts: Facts) -> List<Text> {
  var sentences = found.directive.details().filter(sentence => is_trusted(sentence, found, facts))
  if found.note is some(index) and not is_repeat(found, facts.notes[index], existing, facts) {
    sentences.append(facts.notes[index].details())
  }

  sentences.sorted_by(sentence => notes.alias_in(sentence) else "")
}

// Whether it's at the margin, though the parameter's description has the note too, and keeps it.
fn is_repeat(found: Existing, note: Note, existing: [Existing], facts: Facts) -> Bool {
  not found.is_nested
    and in_description(note, existing) is some(other)
    and (other.topic.is_explained or is_kept(other, facts) or not is_needless(note, existing))
}

type Fate =
  | correct(Note)
  | refresh(List<Text>)  // change only the details, to these
  | remove
  | keep
  | disown    // take out the details, and leave the rest to its author
  | question  // the same, with a warning

fn fate(found: Existing, existing: [Existing], facts: Facts) -> Fate {
  // A directive that a maintainer explained is never removed.
  claim if found.topic.is_explained { result is not :remove }
  claim if not found.topic.announced.is_empty() { result is :keep }
  claim if found.note is none and is_of_later_feature(found, facts) { result is not :correct(_) }
  claim if is_kept(found, facts) {
    if found.directive.kind is :added { result is :refresh(_) } else { result is :keep }
  }

  if not found.topic.announced.is_empty() { return :keep }
  if is_kept(found, facts) {
    return if found.directive.kind is :added {
      :refresh(kept_details(found, existing, facts))
    } else {
      :keep
    }
  }

  is_explained = found.topic.is_explained
  may_mislead = found.directive.kind is :added and found.directive.is_unreadable()
  if found.note is some(index) {
    note = facts.notes[index]
    repeats = is_repeat(found, note, existing, facts)
    if not is_explained and (repeats or is_needless(note, existing)) { return :remove }
    return :correct(if repeats { heading_only(note) } else { note })
  }

  if facts.notes.first_where(note => has_same_subject(found, note)) is some(note) {
    if not is_explained { return :remove }
    if may_mislead { return :question }
    may_be_too_early = note.kind is :added and is_in_time(found, note)
    return if may_be_too_early { :correct(heading_only(note)) } else { :disown }
  }

  // The history can't judge a note about a release that is still to come.
  written = found.directive.version() else return if may_mislead { :question } else { :keep }
  if facts.history.releases[facts.history.newest()].version.is_before(written) { return :keep }

  if found.directive.kind is :moved {
    return if is_explained or found.directive.details().is_empty() { :disown } else { :remove }
  }

  // What's no longer public is still best avoided.
  if found.directive.kind is :deprecated and facts.notes.is_empty() { return :keep }

  is_unlisted = found.topic.parameter is some(name) and not facts.parameters.has(name)
  if is_explained or is_unlisted { :question } else { :remove }
}

fn heading_only(note: Note) -> Note { Note { kind: note.kind, version: note.version } }

// Whether it's an announcement that may send a reader to a release without one of its parameters.
fn announces_falsely(found: Existing, facts: Facts) -> Bool {
  if found.topic.announced.is_empty() { return false }
  written = found.directive.version() else return found.directive.is_unreadable()
  not found.topic.announced.all(
    parameter => notes.has_parameter_since(facts.history, facts.names, parameter, written)
  )
}

// Whether it has a sentence of this program's that is no longer true, and can't be taken out.
fn has_stale_details(found: Existing, facts: Facts) -> Bool {
  if not found.topic.announced.is_empty() {
    sentences = found.directive.details() + found.directive.rewrapped_details()
    return found.topic.announced.any(parameter => sentences.any(sentence => {
      not facts.notes.any(note => note.parameter == parameter and note.details().has(sentence))
    }))
  }

  var doubted = found.directive.rewrapped_details()
  if is_kept(found, facts) {
    doubted.retain(
      sentence => found.directive.kind is :added and not is_trusted(sentence, found, facts)
    )
  }

  doubted.any(sentence => not facts.notes.any(note => {
    note.kind == found.directive.kind
      and note.parameter == found.topic.parameter
      and note.details().has(sentence)
  }))
}
