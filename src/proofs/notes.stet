// Availability speaks of releases by position, and a note by version. These show that the two
// agree.
part of notes

spec fn are_branches_of(branches: [Branch], history: History) -> Bool {
  branches.size == history.releases.size
    and every at, release in history.releases { branches[at] == release.version.branch() }
}

spec fn is_version_at(number: Version, history: History, at: Int) -> Bool {
  0 <= at < history.releases.size and history.releases[at].version == number
}

spec fn is_note_of(note: Note, history: History, found: Availability) -> Bool {
  is_version_at(note.version, history, found.introduced)
    and note.backports.size == found.backports.size
    and (every index, first in found.backports {
      is_version_at(note.backports[index], history, first)
    })
    and note.earlier.size == found.earlier.size
    and every index, span in found.earlier {
      is_version_at(note.earlier[index].0, history, span.first)
        and is_version_at(note.earlier[index].1, history, span.last)
    }
}

proof fn shares_a_branch(history: History, branches: [Branch], first: Size, last: Size) {
  require are_branches_of(branches, history), first < branches.size, last < branches.size

  claim availability.on_one_branch(branches, first, last)
    == (first <= last and branches[first] == branches[last])

  if first <= last and branches[first] == branches[last] { history.is_unbroken(first, last) }
}

proof fn covers_what_is_promised(
  note: Note,
  history: History,
  branches: [Branch],
  found: Availability,
  at: Size,
) {
  require are_branches_of(branches, history), is_note_of(note, history, found), at < branches.size

  claim note.covers(history.releases[at].version) == found.promises(branches, at)

  release = history.releases[at].version
  history.is_in_order(at, found.introduced)
  prove every index, first in found.backports {
    availability.on_one_branch(branches, first, at)
      == (note.backports[index].branch() == release.branch()
        and not release.is_before(note.backports[index]))
  } by {
    shares_a_branch(history, branches, first, at)
  }

  prove every index, span in found.earlier {
    (span.first <= at <= span.last)
      == (not release.is_before(note.earlier[index].0)
        and not note.earlier[index].1.is_before(release))
  } by {
    history.is_in_order(at, span.first)
    history.is_in_order(span.last, at)
  }
}

proof fn begins_with(history: History, branches: [Branch], has: [Bool], release: Size) {
  require are_branches_of(branches, history), has.size == branches.size, release < has.size

  claim branch_begins_with(history, branches[release], has)
    == has[availability.branch_start(branches, release)]

  start = availability.branch_start(branches, release)
  prove every at in 0..has.size {
    if branches[at] == branches[release] and (at == 0 or branches[at - 1] != branches[at]) {
      at == start
    }
  } by {
    shares_a_branch(history, branches, at, start)
  }
}

proof fn heading_is_main(
  note: Note,
  history: History,
  branches: [Branch],
  has: [Bool],
  found: Availability,
) {
  require are_branches_of(branches, history),
    is_note_of(note, history, found),
    has.size == branches.size
  require has[availability.branch_start(branches, found.introduced)]
    or every at in found.introduced..has.size {
      not has[at] or availability.on_one_branch(branches, found.introduced, at)
    }

  require every first in found.backports {
    first < found.introduced
      and not availability.on_one_branch(branches, first, found.introduced)
      and not has[availability.branch_start(branches, first)]
  }

  claim note.is_headed_by_main_line(history, has)

  prove every at in 0..found.introduced {
    history.releases[at].version.is_before(note.version)
  } by {
    history.is_in_order(at, found.introduced)
  }

  prove every index, first in note.backports {
    first.is_before(note.version)
      and first.branch() != note.version.branch()
      and not branch_begins_with(history, first.branch(), has)
  } by {
    shares_a_branch(history, branches, found.backports[index], found.introduced)
    begins_with(history, branches, has, found.backports[index])
  }
}
