// Decides what --keep-older keeps from before the history.
part of merge

// Why a directive keeps a version that is before every release.
type Keeping =
  // The history's note for its subject holds of every release, so this one takes its place.
  | as_own
  // It's an explained deprecation of something else, such as one use of a function.
  | as_aside

// Returns none if the directive fares as it would without the option.
fn keeping(found: Existing, facts: Facts) -> Keeping? {
  if not facts.keeps_older { return none }
  if not found.topic.announced.is_empty() or found.directive.kind is :moved { return none }
  if not facts.history.begins_after(try found.directive.version()) { return none }

  is_from_the_start = facts.notes.any(
    note => has_same_subject(found, note) and facts.history.is_all_since(note.version)
  )

  if is_from_the_start { return :as_own }
  if found.directive.kind is :deprecated and found.topic.is_explained { :as_aside } else { none }
}

// Whether the directive keeps a version from before the history.
fn is_kept(found: Existing, facts: Facts) -> Bool {
  spec releases = facts.history.releases
  spec is_older = found.directive.version() is some(version)
    and every release in releases { version.is_before(release.version) }
  spec is_from_the_start = any note in facts.notes {
    has_same_subject(found, note)
      and every release in releases { not release.version.is_before(note.version) }
  }

  claim result
    == (facts.keeps_older
      and is_older
      and found.topic.announced.is_empty()
      and ((found.directive.kind is :deprecated and found.topic.is_explained)
        or (found.directive.kind is not :moved and is_from_the_start)))

  // A kept added-in note sends a reader to every release, so the history's own has to cover them.
  claim if result and found.directive.kind is :added {
    any note in facts.notes {
      note.kind is :added
        and note.parameter == found.topic.parameter
        and every release in releases { note.covers(release.version) }
    }
  }

  keeping(found, facts) is not none
}

// The sentences for a kept added-in note. The item's other names may have come later than it did.
fn kept_details(found: Existing, matched: Match?, facts: Facts) -> List<Text> {
  var sentences = found.directive.details().filter(sentence => is_trusted(sentence, found, facts))
  if matched is some(Match { note, role: :own }) {
    sentences.append(wording.details(facts.notes[note]))
  }

  sentences.sorted_by(sentence => wording.other_name_in(sentence) else "")
}

// Whether one of a kept directive's details is only about the time before the history.
fn is_trusted(sentence: Str, found: Existing, facts: Facts) -> Bool {
  if not wording.versions_in(sentence).all(version => facts.history.begins_after(version)) {
    return false
  }

  // Another name is said to have worked ever since, which the history can judge.
  name = wording.other_name_in(sentence) else return true
  facts.names.has(name.cut('(').0)
    and names.parameter_in(name) == found.topic.parameter
    and facts.history.is_always_listed(name)
    and not facts.notes.any(note => note.other_names.any(other => other.name == name))
}
