// Decides which of a comment's directives stands for each note that the item should have.
part of merge

// `note` is a position among the item's notes.
data Match { note: Size, role: Role }

type Role =
  | own     // it gets the note's version and details
  | repeat  // the parameter's description has the note too, so this only gets its version
  | spare   // the note needs no directive here, and this one has nothing to keep

// Returns a match for each directive, or none where it stands for no note.
fn match_notes(existing: [Existing], facts: Facts) -> List<Match?> {
  claim result.size == existing.size
  claim every at, found in existing { result[at] is none or not is_of_later_feature(found, facts) }
  claim every at, found in existing {
    if result[at]?.role is some(:spare) { not found.topic.is_explained }
  }

  var matches: List<Match?> = List.filled(existing.size, none)
  for index, note in facts.notes {
    // A parameter's note may be both in its description, which comes first, and at the margin.
    for is_nested in [true, false] {
      has_own = matches.has(Match { note: index, role: :own })
      is_wanted = not has_own and not is_needless(note, existing)
      at = best_match(existing, matches, note, facts, is_nested, is_wanted) else continue
      stays = is_wanted or existing[at].topic.is_explained or is_kept(existing[at], facts)
      role: Role = if not stays { :spare } else if has_own { :repeat } else { :own }
      matches[at] = Match { note: index, role }
    }
  }

  matches
}

// Whether the owner's note or an announcement says all that this one would.
fn is_needless(note: Note, existing: [Existing]) -> Bool {
  note.is_implied
    or (note.kind is :added and note.parameter is some(name) and existing.any(found => {
      found.topic.announced.has(name)
        and found.directive.version()?.is_same(note.version) == true
        and wording.details(note).all(sentence => found.directive.details().has(sentence))
    }))
}

// How well a directive suits a note. Each field outweighs those below it, and they're chosen so
// that the next run would pick the same directive.
data Fit {
  would_stay: Bool,
  is_right_or_too_early: Bool,
  is_deprecation_meant_for_it: Bool,
  is_no_feature: Bool,
}

Fit is Ordered

// Picks the first of the unmatched directives that fit best, either in descriptions or at the
// margin. `is_wanted` says whether the note still needs a directive.
fn best_match(
  existing: [Existing],
  matches: [Match?],
  note: Note,
  facts: Facts,
  is_nested: Bool,
  is_wanted: Bool,
) -> Size? {
  require matches.size == existing.size

  claim if result is some(at) and facts.notes.has(note) {
    at < existing.size and not is_of_later_feature(existing[at], facts)
  }

  var candidates = List<Size>()
  for at, found in existing {
    is_free = found.is_nested == is_nested and matches[at] is none
    if is_free and can_stand_for(found, note, existing, facts) { candidates.push(at) }
  }

  candidates.max_by(at => {
    found = existing[at]
    Fit {
      would_stay: is_wanted or found.topic.is_explained,
      is_right_or_too_early: timing(found, note) is :right | :too_early,
      is_deprecation_meant_for_it: note.kind is :deprecated
        and found.directive.is_meant_for(note.version),
      is_no_feature: not found.topic.may_be_a_feature,
    }
  })
}

// Whether the directive can be taken for the note, and so be given the note's version.
fn can_stand_for(found: Existing, note: Note, existing: [Existing], facts: Facts) -> Bool {
  if not has_same_subject(found, note) { return false }

  // "Added in 1.3: support for bytes" would become false if it got its function's earlier version.
  if note.kind is :added and found.topic.may_be_a_feature and timing(found, note) is :other {
    return false
  }

  if keeping(found, facts) is some(reason) { return reason is :as_own }

  // An unexplained directive beside an older one that stands for the note is only a duplicate.
  has_older_note =
    existing.any(other => has_same_subject(other, note) and keeping(other, facts) is some(:as_own))
  if not found.topic.is_explained { return not has_older_note }
  if note.kind is not :deprecated or found.directive.is_meant_for(note.version) { return true }

  // "Deprecated in 1.5: passing a string" may be about something else, so it's only taken for the
  // function's own if no other directive plainly is that.
  not has_older_note
    and not existing.any(
      other => has_same_subject(other, note) and other.directive.is_meant_for(note.version)
    )
}

fn has_same_subject(found: Existing, note: Note) -> Bool {
  found.topic.announced.is_empty()
    and found.directive.kind == note.kind
    and found.topic.parameter == note.parameter
    and (note.kind is not :moved
      or found.directive.details().first() == wording.details(note).first())
}

// How a directive's version compares with a note's. Only an added-in note can be too early.
type Timing = right | too_early | other

fn timing(found: Existing, note: Note) -> Timing {
  if note.kind is not :added {
    return if found.directive.is_for(note.version) { :right } else { :other }
  }

  written = found.directive.version() else return :other
  if written.is_same(note.version) { return :right }

  // An explained one isn't too early if the item had already arrived under another name.
  is_too_early = if found.topic.is_explained {
    not note.arrives_before(written)
  } else {
    written.is_before(note.version)
  }

  if is_too_early { :too_early } else { :other }
}
