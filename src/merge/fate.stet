// Decides what becomes of each directive, and which are warned of.
part of merge

type Fate =
  | correct(Note)
  | refresh(List<Text>)  // change only the details, to these
  | remove
  | keep
  | disown    // take out the details, and leave the rest to its author
  | question  // the same, with a warning

fn fate(found: Existing, matched: Match?, facts: Facts) -> Fate {
  proved require if matched?.role is some(:spare) { not found.topic.is_explained }

  // A directive that a maintainer explained is never removed.
  claim if found.topic.is_explained { result is not :remove }
  claim if not found.topic.announced.is_empty() { result is :keep }
  claim if matched is none and is_of_later_feature(found, facts) { result is not :correct(_) }
  claim if is_kept(found, facts) {
    if found.directive.kind is :added { result is :refresh(_) } else { result is :keep }
  }

  if not found.topic.announced.is_empty() { return :keep }
  if is_kept(found, facts) {
    if found.directive.kind is not :added { return :keep }
    return :refresh(kept_details(found, matched, facts))
  }

  if matched is some(Match { note: index, role }) {
    note = facts.notes[index]
    return match role {
      :own => :correct(note)
      :repeat => :correct(heading_only(note))
      :spare => :remove
    }
  }

  match facts.notes.first_where(note => has_same_subject(found, note)) {
    some(note) => fate_beside(note, found)
    none => fate_without_note(found, facts)
  }
}

// The directive is about the note's subject, but doesn't stand for the note.
fn fate_beside(note: Note, found: Existing) -> Fate {
  if not found.topic.is_explained { return :remove }
  if note.kind is not :added { return :disown }
  if found.directive.is_unreadable() { return :question }
  if timing(found, note) is :other { :disown } else { :correct(heading_only(note)) }
}

// The history calls for no note about the directive's subject.
fn fate_without_note(found: Existing, facts: Facts) -> Fate {
  directive = found.directive
  may_mislead = directive.kind is :added and directive.is_unreadable()
  written = directive.version() else return if may_mislead { :question } else { :keep }

  // The history can't judge a note about a release that is still to come.
  if facts.history.releases[facts.history.newest()].version.is_before(written) { return :keep }

  is_explained = found.topic.is_explained
  if directive.kind is :moved {
    return if is_explained or directive.details().is_empty() { :disown } else { :remove }
  }

  // What's no longer public is still best avoided.
  if directive.kind is :deprecated and facts.notes.is_empty() { return :keep }

  is_unlisted = found.topic.parameter is some(name) and not facts.parameters.has(name)
  if is_explained or is_unlisted { :question } else { :remove }
}

fn heading_only(note: Note) -> Note { Note { kind: note.kind, version: note.version } }

// Whether it's an announcement that may send a reader to a release without one of its parameters.
fn announces_falsely(found: Existing, facts: Facts) -> Bool {
  if found.topic.announced.is_empty() { return false }
  written = found.directive.version() else return found.directive.is_unreadable()
  not found.topic.announced.all(
    parameter => notes.has_parameter_since(facts.history, facts.names, parameter, written)
  )
}

// Whether it has a sentence of this program's that is no longer true, and can't be taken out.
fn has_stale_details(found: Existing, facts: Facts) -> Bool {
  if not found.topic.announced.is_empty() {
    sentences = found.directive.details() + found.directive.rewrapped_details()
    return found.topic.announced.any(parameter => sentences.any(sentence => {
      not facts.notes.any(
        note => note.parameter == parameter and wording.details(note).has(sentence)
      )
    }))
  }

  var doubted = found.directive.rewrapped_details()
  if is_kept(found, facts) {
    doubted.retain(
      sentence => found.directive.kind is :added and not is_trusted(sentence, found, facts)
    )
  }

  doubted.any(sentence => not facts.notes.any(note => {
    note.kind == found.directive.kind
      and note.parameter == found.topic.parameter
      and wording.details(note).has(sentence)
  }))
}
