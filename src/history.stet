// Every release's public names, and how to follow an item back through them.
part history/tracing, history/moves, history/ancestry

import ./listing { BadLine, Listing, Move, Status }
import ./names
import ./version { Branch, Version }

pub data Release { version: Version, moves: List<Move> }

pub type History {
  // Oldest first. Other code refers to a release by its position here.
  pub readonly releases: List<Release>,
  // For each name, its status in each release, up to the last that lists it.
  statuses: Map<Text, List<Status>>,
}
  claim every at in 1..@releases.size { @releases[at - 1].version.is_before(@releases[at].version) }
  claim every _, row in @statuses { row.size <= @releases.size }

pub fn History.new() -> History { History { releases: [], statuses: Map() } }

// Fails if one of the listing's moves doesn't fit the releases.
pub fn History.add(edit self, take version: Version, listing: Listing) {
  require if @releases.last() is some(newest) { newest.version.is_before(version) }

  // The new release has just what its listing says, and the others stay as they were.
  spec added = old @releases.size
  claim if succeeds {
    @releases == old @releases + [Release { version, moves: listing.moves }]
  }

  claim if succeeds {
    every name: Text {
      @status(added, name) == (listing.items.get(name) else :absent)
    }
  }

  claim every name: Text {
    every release in 0..added { @status(release, name) == (old self).status(release, name) }
  }

  for move in listing.moves {
    if @fault_in(move, version, listing) is some(reason) {
      fail BadLine { line_number: move.line_number, reason }
    }
  }

  @releases.push(Release { version, moves: listing.moves })
  for name, status in listing.items {
    invariant every known, row in @statuses {
      row.size <= added + if listing.items.has(known) and not _rest.has(known) { 1 } else { 0 }
    }

    invariant every known: Text {
      @status(added, known)
        == if _rest.has(known) { :absent } else { listing.items.get(known) else :absent }
    }

    invariant every known: Text {
      every release in 0..added { @status(release, known) == (old self).status(release, known) }
    }

    edit row = @statuses.get_or_insert(name, [])
    row.grow_to(@releases.size - 1, :absent)
    row.push(status)
  }
}

// A mistyped or repeated move would silently cut an item off from its past.
fn History.fault_in(self, move: Move, version: Version, listing: Listing) -> Text? {
  if not @statuses.any((name, _) => names.is_within(name, move.from)) {
    "no earlier release lists {move.from}"
  } else if not listing.items.any((name, _) => names.is_within(name, move.to)) {
    "this release doesn't list {move.to}"
  } else if @is_inherited(move, version) {
    "{move.from} was already moved in the release before this one"
  } else if @is_vacant(move.from, version) or @was_made(move, version) {
    "{move.from} was already moved in an earlier release"
  } else {
    none
  }
}

// Whether `version` has to descend from the newest release so far, and that made the same move.
fn History.is_inherited(self, move: Move, version: Version) -> Bool {
  previous = @releases.last() else return false
  branch = previous.version.branch()
  (branch == version.branch() or @branches().count(other => other == branch) == 1)
    and previous.moves.any(other => other.from == move.from and other.to == move.to)
    and not previous.moves.any(other => other.to == move.from)
}

// Whether a move that `version` inherits took a listed name away, and nothing has had it since.
fn History.is_vacant(self, name: Str, version: Version) -> Bool {
  if not @statuses.has(name) { return false }
  for at, release in reverse @releases {
    if @is_listed(at, name) or release.moves.any(move => names.is_within(name, move.to)) { break }
    if @frees(at, name, version) { return true }
  }

  false
}

// Whether `version` inherits an item that has made this move, leaving at most a deprecated old
// name.
fn History.was_made(self, move: Move, version: Version) -> Bool {
  is_same_branch = @releases[@newest()].version.branch() == version.branch()
  ancestor = if is_same_branch { @newest() } else { @branch_start(@newest()) }
  if move.from == move.to or not @is_listed(ancestor, move.to) { return false }

  item = @trace_of(move.to)
  before = item[..ancestor].find_last_where(seen => seen?.name == move.from) else return false
  is_same_item = @trace_of(move.from)[before] == item[before]
  for at in ancestor..@releases.size {
    if @is_listed(at, move.from) and not (is_same_item and @is_deprecated(at, move.from)) {
      return false
    }
  }

  item[ancestor]?.name == move.to
}

// A release's position stands for its version.
pub proof fn History.is_in_order(self, a: Size, b: Size) {
  require a < @releases.size, b < @releases.size

  claim @releases[a].version.is_before(@releases[b].version) == (a < b)
}

// A branch's releases are all together.
pub proof fn History.is_unbroken(self, first: Size, last: Size) {
  require first <= last < @releases.size
  require @releases[first].version.branch() == @releases[last].version.branch()

  claim every at in first..=last {
    @releases[at].version.branch() == @releases[first].version.branch()
  }

  // A release between the two has a version between theirs.
  prove every at in first + 1..last {
    @releases[at].version.branch() == @releases[first].version.branch()
  } by {
    @is_in_order(first, at)  // It's after the first,
    @is_in_order(at, last)   // and before the last.

    // No version of another branch fits there.
    version.branches_are_unbroken(
      @releases[first].version,
      @releases[at].version,
      @releases[last].version,
    )
  }
}

pub fn History.branches(self) -> List<Branch> { @releases.map(release => release.version.branch()) }

pub fn History.status(self, release: Size, name: Str) -> Status {
  row = @statuses.get(name) else return :absent
  row.get(release) else :absent
}

pub fn History.is_listed(self, release: Size, name: Str) -> Bool {
  @status(release, name) is not :absent
}

// Every name that any release lists, in the order of their arrival.
pub fn History.all_names(self) -> List<Text> { @statuses.keys() }

pub fn History.newest(self) -> Size {
  require not @releases.is_empty()

  @releases.size - 1
}

pub fn History.begins_after(self, version: Version) -> Bool {
  require not @releases.is_empty()

  claim result == every release in @releases { version.is_before(release.version) }

  proof @has_oldest_first(version)
  version.is_before(@releases[0].version)
}

// Whether no release is before the version.
pub fn History.is_all_since(self, version: Version) -> Bool {
  require not @releases.is_empty()

  claim result == every release in @releases { not release.version.is_before(version) }

  proof @has_oldest_first(version)
  not @releases[0].version.is_before(version)
}

proof fn History.has_oldest_first(self, other: Version) {
  require not @releases.is_empty()

  spec oldest = @releases[0].version
  claim every at in 0..@releases.size {
    (not other.is_before(oldest) or other.is_before(@releases[at].version))
      and (oldest.is_before(other) or not @releases[at].version.is_before(other))
  } by {
    @is_in_order(0, at)
  }
}

pub fn History.is_current(self, name: Str) -> Bool { @is_listed(@newest(), name) }

pub fn History.is_always_listed(self, name: Str) -> Bool {
  claim result == every at in 0..@releases.size { @is_listed(at, name) }

  for at in 0..@releases.size {
    if not @is_listed(at, name) { return false }
  }

  true
}

// Whether the name, or anything that it's inside, is marked as deprecated.
pub fn History.is_deprecated(self, release: Size, name: Str) -> Bool {
  names.lineage(name).any(outer => @status(release, outer) is :deprecated)
}
