// Merges the notes that an item should have into the lines of its comment.
part merge/matching, merge/fate, merge/older

import ./directives { details_in }
import ./existing { Existing, find_directives }
import ./history { History }
import ./names
import ./notes { Note }
import ./page { Page }
import ./sections { end_of_description }
import ./wording

// What the history says about one item.
pub data Facts {
  history: read History,
  // Every listed name that leads to its definition.
  names: [Text],
  // Empty if the newest release lacks the item.
  notes: List<Note>,
  // Every parameter that a release lists for it, under any name.
  parameters: List<Text>,
  // Whether to take the maintainers' word for the time before the oldest release.
  keeps_older: Bool,
}

// Whether an item that has no comment would get one.
pub fn Facts.needs_comment(self) -> Bool { @notes.any(note => not note.is_implied) }

pub data Merged {
  lines: List<Text>,
  // The first lines of maintainers' directives that the history doesn't bear out.
  doubted: List<Text>,
}

// A merge may remove a directive that has no explanation. In any other, it may only change the
// first line and those that have details. It may not touch an announcement, and in a kept
// directive it may only change an added-in note's details. A later feature's note keeps its
// version.
spec fn may_change(found: Existing, line: Int, has_details: Bool, facts: Facts) -> Bool {
  found.start <= line < found.end
    and found.topic.announced.is_empty()
    and if is_kept(found, facts) {
      found.directive.kind is :added and line != found.start and has_details
    } else {
      not found.topic.is_explained
        or if line == found.start { not is_of_later_feature(found, facts) } else { has_details }
    }
}

// Whether it's explained, and later than its subject's main introduction under some current name,
// without having the heading's own version.
spec fn is_of_later_feature(found: Existing, facts: Facts) -> Bool {
  found.directive.kind is :added
    and found.topic.is_explained
    and found.topic.may_be_a_feature
    and found.directive.version() is some(written)
    and every note in facts.notes {
      if note.kind is :added and note.parameter == found.topic.parameter {
        not written.is_same(note.version)
          and (note.version.is_before(written)
            or any other in note.other_names { other.introduced.is_before(written) })
      }
    }
}

// `lines` neither begins nor ends with a blank line, and its paragraphs begin with `margin`.
pub fn merge(lines: [Text], margin: Str, facts: Facts) -> Merged {
  // Every line stays as it is, apart from blank ones and some in directives.
  spec written = find_directives(lines, margin, facts.parameters)
  claim every at, line in lines {
    line.is_blank() or result.lines.has(line) or any found in written {
      may_change(found, at, not details_in(line, found.directive.kind).is_empty(), facts)
    }
  }

  existing = find_directives(lines, margin, facts.parameters)
  matches = match_notes(existing, facts)
  first_place =
    existing.first_where(found => not found.is_nested)?.start else end_of_description(lines, margin)
  var new_notes = missing_notes(existing, matches, facts, first_place)

  var page = Page(), doubted = List<Text>(), at: Size = 0
  loop {
    invariant every done, line in lines[..at] {
      line.is_blank() or page.lines.has(line) or any found in written {
        may_change(found, done, not details_in(line, found.directive.kind).is_empty(), facts)
      }
    }

    for note in new_notes.swap_remove(at) else [] {
      page.add_paragraph(directives.written(note, margin))
    }

    if at == lines.size { return Merged { lines: page.finish(), doubted } }

    position = existing.find_where(found => found.start == at) else {
      page.add(lines[at..at + 1])
      at += 1
      continue
    }

    found = existing[position]
    prove found.end <= lines.size and found.directive.lines == lines[at..found.end]

    outcome = fate(found, matches[position], facts)
    match outcome {
      :correct(note) => page.add(found.directive.corrected(note))
      :refresh(sentences) => page.add(found.directive.with_details(sentences))
      :remove => page.close_gap()
      :keep => page.add(found.directive.lines)
      :disown | :question => page.add(found.directive.without_details())
    }

    if outcome is :question or has_stale_details(found, facts) or announces_falsely(found, facts) {
      doubted.push(lines[at].trim())
    }

    prove if is_of_later_feature(found, facts) { lines[at].is_blank() or page.lines.has(lines[at]) }
    prove every line in found.directive.lines[1..] {
      not found.topic.is_explained
        or line.is_blank()
        or not details_in(line, found.directive.kind).is_empty()
        or page.lines.has(line)
    }

    prove every done in at + 1..found.end {
      lines[done] == found.directive.lines[1..][done - at - 1]
        and (lines[done].is_blank()
          or page.lines.has(lines[done])
          or may_change(
            found,
            done,
            not details_in(lines[done], found.directive.kind).is_empty(),
            facts,
          ))
    }

    at = found.end
  }
}

// The notes that need a new directive, by the line that they go before. Each follows the note
// before it at the margin, so that they stay together and in order.
fn missing_notes(
  existing: [Existing],
  matches: [Match?],
  facts: Facts,
  first_place: Size,
) -> Map<Size, List<Note>> {
  var missing = Map<Size, List<Note>>(), place = first_place
  for index, note in facts.notes {
    for at, found in existing {
      if not found.is_nested and matches[at]?.note == index { place = found.end }
    }

    if not matches.has(Match { note: index, role: :own }) and not is_needless(note, existing) {
      missing.get_or_insert(place, []).push(note)
    }
  }

  missing
}
