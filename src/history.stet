// Every release's public names, and how to follow an item back through them.
import ./listing { BadLine, Listing, Move, Status }
import ./names
import ./version { Branch, Version }

pub data Release { version: Version, moves: List<Move> }

pub type History {
  // Oldest first. Other code refers to a release by its position here.
  pub readonly releases: List<Release>,
  // For each name, its status in each release, up to the last that lists it.
  statuses: Map<Text, List<Status>>,
}
  claim every at in 1..@releases.size { @releases[at - 1].version.is_before(@releases[at].version) }

pub fn History.new() -> History { History { releases: [], statuses: Map() } }

// Fails if one of the listing's moves doesn't fit the releases.
pub fn History.add(edit self, take version: Version, listing: Listing) {
  require if @releases.last() is some(newest) { newest.version.is_before(version) }

  for move in listing.moves {
    if @fault_in(move, version, listing) is some(reason) {
      fail BadLine { line_number: move.line_number, reason }
    }
  }

  for name, status in listing.items {
    edit row = @statuses.get_or_insert(name, [])
    row.grow_to(@releases.size, :absent)
    row.push(status)
  }

  @releases.push(Release { version, moves: listing.moves })
}

// A mistyped or repeated move would silently cut an item off from its past.
fn History.fault_in(self, move: Move, version: Version, listing: Listing) -> Text? {
  if not @statuses.any((name, _) => names.is_within(name, move.from)) {
    "no earlier release lists {move.from}"
  } else if not listing.items.any((name, _) => names.is_within(name, move.to)) {
    "this release doesn't list {move.to}"
  } else if @is_inherited(move, version) {
    "{move.from} was already moved in the release before this one"
  } else {
    none
  }
}

// Whether `version` has to descend from the newest release so far, and that made the same move.
fn History.is_inherited(self, move: Move, version: Version) -> Bool {
  previous = @releases.last() else return false
  branch = previous.version.branch()
  (branch == version.branch() or @branches().count(other => other == branch) == 1)
    and previous.moves.any(other => other.from == move.from and other.to == move.to)
    and not previous.moves.any(other => other.to == move.from)
}

pub fn History.branches(self) -> List<Branch> { @releases.map(release => release.version.branch()) }

pub fn History.status(self, release: Size, name: Str) -> Status {
  row = @statuses.get(name) else return :absent
  row.get(release) else :absent
}

pub fn History.is_listed(self, release: Size, name: Str) -> Bool {
  @status(release, name) is not :absent
}

// Every name that any release lists, in the order of their arrival.
pub fn History.all_names(self) -> List<Text> { @statuses.keys() }

pub fn History.newest(self) -> Size {
  require not @releases.is_empty()

  @releases.size - 1
}

pub fn History.is_current(self, name: Str) -> Bool { @is_listed(@newest(), name) }

// Whether the name, or anything that it's inside, is marked as deprecated.
pub fn History.is_deprecated(self, release: Size, name: Str) -> Bool {
  names.lineage(name).any(outer => @status(release, outer) is :deprecated)
}

// An item as one release has it.
pub data Sighting { name: Text, is_deprecated: Bool }

// One item in every release. It's none in those that lack it.
pub type Trace = List<Sighting?>

// Follows the item that the newest release calls `name`.
pub fn History.trace_of(self, name: Str) -> Trace {
  claim result.size == @releases.size

  // An item is only ever seen in a release that lists it, under the name that it had there.
  claim every at, sighting in result {
    if sighting is some(seen) { @status(at, seen.name) is not :absent }
  }

  var sightings: Trace = List.filled_by(@releases.size, _ => none), current: Text = name
  var later_names = List<Text>()
  for at in reverse 0..@releases.size {
    if @backported_name(at, current, later_names) is some(backported) { current = backported }

    status = @status(at, current)
    if status is not :absent {
      sightings[at] = Sighting { name: current, is_deprecated: status is :deprecated }
    }

    if @releases[at].moves.is_empty() { continue }
    former = @name_before(at, current) else break
    if former != current { later_names.push(replace(edit current, former)) }
  }

  sightings
}

// If `last` ends a branch that backported some of an item's later moves, returns what the item is
// called there. `name` is what it would be called without them.
fn History.backported_name(self, last: Size, name: Str, later_names: [Text]) -> Text? {
  if later_names.is_empty() or @is_patch(last + 1) { return none }

  for first in @branch_start(last) + 1..last + 1 {
    for move in @releases[first].moves {
      renamed = names.rebased(name, move.from, move.to) else continue
      if renamed == name or @name_before(first, renamed) != name { continue }

      (from, to) = if @is_whole(first, move) {
        (move.from[..], move.to[..])
      } else {
        (name, renamed[..])
      }

      if @is_carried_on(first, last + 1, from, to) { continue }

      candidates = @names_after(first, last, renamed)
      if candidates.first_where(found => later_names.has(found)) is some(later) { return later }
      if anticipates(renamed, name, later_names) { return candidates.first() }
    }
  }

  none
}

// Whether `renamed` has a part that `name` lacks, and that one of the later names has. A branch
// that backports a method's new name but not its class's has a name that no later release has.
fn anticipates(renamed: Str, name: Str, later_names: [Text]) -> Bool {
  names.parts(renamed).any(part => {
    not names.parts(name).has(part) and later_names.any(later => names.parts(later).has(part))
  })
}

// Whether the branch that begins with `next` shows that it descends from `patch`, which moved
// `from` to `to`. It has the new name, then, and not just as the release before that patch had.
fn History.is_carried_on(self, patch: Size, next: Size, from: Str, to: Str) -> Bool {
  if @inherits(next, from) and @is_listed(patch - 1, to) { return false }
  for fork in patch..next {
    if @names_after(patch, fork, to).any(name => name != from and @inherits(next, name)) {
      return true
    }
  }

  false
}

// Whether the release has the item that was called `name` before its moves.
fn History.inherits(self, release: Size, name: Str) -> Bool {
  @names_after(release - 1, release, name).any(renamed => @is_listed(release, renamed))
}

// Whether there's such a release, and it's on the same branch as the one before it.
fn History.is_patch(self, release: Size) -> Bool {
  0 < release < @releases.size
    and @releases[release - 1].version.branch() == @releases[release].version.branch()
}

fn History.branch_start(self, release: Size) -> Size {
  var start = release
  while @is_patch(start) { start -= 1 }
  start
}

// What an item that `first` calls `name` is called in `last`. With aliases it has several names.
fn History.names_after(self, first: Size, last: Size, name: Str) -> List<Text> {
  var found: List<Text> = [name]
  for release in first + 1..last + 1 {
    var next = List<Text>()
    for former in found {
      renamed =
        @releases[release].moves.filter_map(move => names.rebased(former, move.from, move.to))
      for candidate in renamed + [former] {
        if @name_before(release, candidate) == former { next.push_unique(candidate) }
      }
    }

    found = next
  }

  found
}

// Undoes a release's moves, which all happen at once, so two names can swap. Returns none if the
// name belonged to something else until then.
fn History.name_before(self, release: Size, name: Str) -> Text? {
  moves = @releases[release].moves

  // The most specific move wins, so a method can be renamed while its class moves.
  for outer in names.lineage(name) {
    move = moves.first_where(candidate => candidate.to == outer) else continue
    former = names.rebased(name, move.to, move.from) else panic("a name is within its lineage")
    went_elsewhere =
      moves.any(other => overrides(other, move) and @vacates(release, other, former, name))
    if @is_whole(release, move) {
      return if went_elsewhere { none } else { former }
    }

    was_there =
      names.lineage_below(former, move.from).any(part => @was_listed_before(release, part))
    if not was_there { continue }
    if not went_elsewhere { return former }
    if not @were_side_by_side(release, move, name) { return none }
  }

  if moves.any(move => @vacates(release, move, name, name)) { none } else { name }
}

// Whether `name` was already an item of its own, beside the one that a merge of modules would give
// that name. A patch of an older branch doesn't show that, since it may have backported the merge.
fn History.were_side_by_side(self, release: Size, merge: Move, name: Str) -> Bool {
  if release == 0 { return false }
  ancestor = if @is_patch(release) { release - 1 } else { @branch_start(release - 1) }
  was_replaced = @releases[ancestor + 1..release].any(
    patch => patch.moves.any(move => names.is_within(name, move.to))
  )
  if was_replaced { return false }

  names.lineage_below(name, merge.to).any(outer => {
    names.rebased(outer, merge.to, merge.from) is some(other)
      and @is_listed(ancestor, outer)
      and @is_listed(ancestor, other)
  })
}

// What's declared `kept` stays whole, whatever moves out of it.
fn overrides(move: Move, outer: Move) -> Bool {
  outer.from != outer.to and move.from != outer.from and names.is_within(move.from, outer.from)
}

// Whether the move takes away what was called `former`, so that `name`, which it would have had
// otherwise, is a new item's.
fn History.vacates(self, release: Size, move: Move, former: Str, name: Str) -> Bool {
  successor = names.rebased(former, move.from, move.to) else return false
  is_moved = @is_whole(release, move)
    or names.lineage_below(successor, move.to).any(outer => @is_listed(release, outer))

  // A deprecated name that a move leaves behind is the old item.
  left_behind = name.trim_suffix(former.trim_prefix(move.from))
  is_alias = @is_deprecated(release, name)
    and (@is_listed(release, name) or @is_listed(release, left_behind))
  is_moved and not is_alias
}

// A listed item moves with all that's in it, and replaces whatever had its new name. A module that
// isn't listed itself may merge with another, or leave some names behind.
fn History.is_whole(self, release: Size, move: Move) -> Bool { @is_listed(release, move.to) }

fn History.was_listed_before(self, release: Size, name: Str) -> Bool {
  row = @statuses.get(name) else return false
  row.first_items(release).any(status => status is not :absent)
}
