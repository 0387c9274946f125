// Every release's public names, and how to follow an item back through them.
import ./listing { BadLine, Listing, Move, Status }
import ./names
import ./version { Branch, Version }

pub data Release { version: Version, moves: List<Move> }

pub type History {
  // Oldest first. Other code refers to a release by its position here.
  pub readonly releases: List<Release>,
  // For each name, its status in each release, up to the last that lists it.
  statuses: Map<Text, List<Status>>,
}
  claim every at in 1..@releases.size { @releases[at - 1].version.is_before(@releases[at].version) }
  claim every _, row in @statuses { row.size <= @releases.size }

pub fn History.new() -> History { History { releases: [], statuses: Map() } }

// Fails if one of the listing's moves doesn't fit the releases.
pub fn History.add(edit self, take version: Version, listing: Listing) {
  require if @releases.last() is some(newest) { newest.version.is_before(version) }

  // The new release has just what its listing says, and the others stay as they were.
  spec added = old @releases.size
  claim if succeeds {
    @releases == old @releases + [Release { version, moves: listing.moves }]
  }

  claim if succeeds {
    every name: Text {
      @status(added, name) == (listing.items.get(name) else :absent)
    }
  }

  claim every name: Text {
    every release in 0..added { @status(release, name) == (old self).status(release, name) }
  }

  for move in listing.moves {
    if @fault_in(move, version, listing) is some(reason) {
      fail BadLine { line_number: move.line_number, reason }
    }
  }

  @releases.push(Release { version, moves: listing.moves })
  for name, status in listing.items {
    invariant every known, row in @statuses {
      row.size <= added + if listing.items.has(known) and not _rest.has(known) { 1 } else { 0 }
    }

    invariant every known: Text {
      @status(added, known)
        == if _rest.has(known) { :absent } else { listing.items.get(known) else :absent }
    }

    invariant every known: Text {
      every release in 0..added { @status(release, known) == (old self).status(release, known) }
    }

    edit row = @statuses.get_or_insert(name, [])
    row.grow_to(@releases.size - 1, :absent)
    row.push(status)
  }
}

// A mistyped or repeated move would silently cut an item off from its past.
fn History.fault_in(self, move: Move, version: Version, listing: Listing) -> Text? {
  if not @statuses.any((name, _) => names.is_within(name, move.from)) {
    "no earlier release lists {move.from}"
  } else if not listing.items.any((name, _) => names.is_within(name, move.to)) {
    "this release doesn't list {move.to}"
  } else if @is_inherited(move, version) {
    "{move.from} was already moved in the release before this one"
  } else {
    none
  }
}

// Whether `version` has to descend from the newest release so far, and that made the same move.
fn History.is_inherited(self, move: Move, version: Version) -> Bool {
  previous = @releases.last() else return false
  branch = previous.version.branch()
  (branch == version.branch() or @branches().count(other => other == branch) == 1)
    and previous.moves.any(other => other.from == move.from and other.to == move.to)
    and not previous.moves.any(other => other.to == move.from)
}

pub fn History.branches(self) -> List<Branch> { @releases.map(release => release.version.branch()) }

pub fn History.status(self, release: Size, name: Str) -> Status {
  row = @statuses.get(name) else return :absent
  row.get(release) else :absent
}

pub fn History.is_listed(self, release: Size, name: Str) -> Bool {
  @status(release, name) is not :absent
}

// Every name that any release lists, in the order of their arrival.
pub fn History.all_names(self) -> List<Text> { @statuses.keys() }

pub fn History.newest(self) -> Size {
  require not @releases.is_empty()

  @releases.size - 1
}

pub fn History.is_current(self, name: Str) -> Bool { @is_listed(@newest(), name) }

// Whether the name, or anything that it's inside, is marked as deprecated.
pub fn History.is_deprecated(self, release: Size, name: Str) -> Bool {
  names.lineage(name).any(outer => @status(release, outer) is :deprecated)
}

// An item as one release has it.
pub data Sighting { name: Text, is_deprecated: Bool }

// One item in every release. It's none in those that lack it.
pub type Trace = List<Sighting?>

// Follows the item that the newest release calls `name`.
pub fn History.trace_of(self, name: Str) -> Trace {
  claim result.size == @releases.size

  // An item is only ever seen in a release that lists it, under the name that it had there.
  claim every at, sighting in result {
    if sighting is some(seen) { @status(at, seen.name) is not :absent }
  }

  // It's seen in every release that does, and is deprecated just where the listing says so.
  claim every at, called in @names_of(name) {
    if called is some(known) { @is_sighting(at, known, result[at]) } else { result[at] is none }
  }

  // It keeps its name as far back as no move involves it.
  claim every at in 0..@releases.size {
    if @is_unmoved_after(at, name) { @is_sighting(at, name, result[at]) }
  }

  var sightings = Trace()
  for at, called in take @names_of(name) {
    sightings.push(if take called is some(known) { @sighting(at, known) } else { none })
  }

  sightings
}

fn History.sighting(self, release: Size, take name: Text) -> Sighting? {
  status = @status(release, name)
  if status is :absent { none } else { Sighting { name, is_deprecated: status is :deprecated } }
}

pub spec fn History.is_sighting(self, release: Size, name: Str, sighting: Sighting?) -> Bool {
  match sighting {
    some(seen) => seen.name == name
      and @status(release, name) == if seen.is_deprecated { :deprecated } else { :available }
    none => @status(release, name) is :absent
  }
}

pub spec fn History.is_unmoved_after(self, release: Int, name: Str) -> Bool {
  every later in max(release + 1, 0)..@releases.size { @leaves_alone(later, name) }
}

pub spec fn History.leaves_alone(self, release: Int, name: Str) -> Bool {
  0 <= release < @releases.size and every move in @releases[release].moves {
    not names.is_within(name, move.from) and not names.is_within(name, move.to)
  }
}

// What each release would call the item that the newest calls `name`, whether or not it lists it.
// It's none from where that name belonged to something else.
pub fn History.names_of(self, name: Str) -> List<Text?> {
  claim result.size == @releases.size
  claim every at, called in result {
    if @is_unmoved_after(at, name) { called == name }
  }

  claim every at in 1..result.size { @is_step_back(at, result[at], result[at - 1]) }

  var called: List<Text?> = List.filled_by(@releases.size, _ => none), current: Text = name
  var later_names = List<Text>()
  for at in reverse 0..@releases.size {
    invariant called.size == @releases.size
    invariant every before in 0..at { called[before] is none }
    invariant if @is_unmoved_after(at - 1, name) { current == name and later_names.is_empty() }
    invariant every done in at..called.size {
      if @is_unmoved_after(done, name) { called[done] == name }
    }

    invariant every done in at + 1..called.size {
      @is_step_back(done, called[done], called[done - 1])
    }

    invariant at == called.size
      or (called[at] is some(known) and @name_before(at, known) == current)

    if @backported_name(at, current, later_names) is some(backported) { current = backported }
    former = @name_before(at, current) else {
      called[at] = current
      break
    }

    if former != current { later_names.push(current) }
    called[at] = replace(edit current, former)
  }

  called
}

// Whether an item that `release` calls `name` can be called `earlier` in the release before. Its
// name changes only as the moves between the two say, and it's never given up without a reason.
pub spec fn History.is_step_back(self, release: Size, name: Text?, earlier: Text?) -> Bool {
  known = name else return earlier is none
  former = @name_before(release, known) else return earlier is none
  found = earlier else return false
  found == former or (release > 0 and @is_backported_name(release - 1, found, former))
}

// Whether `last` ends a branch whose last patches renamed `former` to `name`.
pub spec fn History.is_backported_name(self, last: Size, name: Str, former: Str) -> Bool {
  not @is_patch(last + 1) and any fork in 0..last {
    (every at in fork + 1..=last { @is_patch(at) }) and @leads_back(fork, last, name, former)
  }
}

// Whether undoing the moves of each release from `last` down to the one after `first` turns `name`
// into `former`.
pub spec fn History.leads_back(self, first: Int, last: Size, name: Text, former: Text) -> Bool {
  decreases last

  if last <= max(first, 0) or last >= @releases.size { return name == former }
  @name_before(last, name) is some(before) and @leads_back(first, last - 1, before, former)
}

proof fn History.leads_further(
  self,
  first: Size,
  last: Size,
  name: Text,
  middle: Text,
  former: Text,
) {
  require 0 < first <= last < @releases.size
  require @leads_back(first, last, name, middle), @name_before(first, middle) == former
  decreases last

  claim @leads_back(first - 1, last, name, former)

  if first < last and @name_before(last, name) is some(before) {
    @leads_further(first, last - 1, before, middle, former)
  }
}

// If `last` ends a branch that backported some of an item's later moves, returns what the item is
// called there. `name` is what it would be called without them.
fn History.backported_name(self, last: Size, name: Str, later_names: [Text]) -> Text? {
  require last < @releases.size

  claim if result is some(found) {
    not later_names.is_empty() and @is_backported_name(last, found, name)
  }

  if later_names.is_empty() or @is_patch(last + 1) { return none }

  for first in @branch_start(last) + 1..last + 1 {
    for move in @releases[first].moves {
      renamed = names.rebased(name, move.from, move.to) else continue
      if renamed == name or @name_before(first, renamed) != name { continue }

      (from, to) = if @is_whole(first, move) {
        (move.from[..], move.to[..])
      } else {
        (name, renamed[..])
      }

      if @is_carried_on(first, last + 1, from, to) { continue }

      candidates = @names_after(first, last, renamed)
      prove every found in candidates { @leads_back(first - 1, last, found, name) } by {
        @leads_further(first, last, found, renamed, name)
      }

      prove every at in first..=last { @is_patch(at) }
      prove every found in candidates { @is_backported_name(last, found, name) }
      if candidates.first_where(found => later_names.has(found)) is some(later) { return later }
      if anticipates(renamed, name, later_names) { return candidates.first() }
    }
  }

  none
}

// Whether `renamed` has a part that `name` lacks, and that one of the later names has. A branch
// that backports a method's new name but not its class's has a name that no later release has.
fn anticipates(renamed: Str, name: Str, later_names: [Text]) -> Bool {
  names.parts(renamed).any(part => {
    not names.parts(name).has(part) and later_names.any(later => names.parts(later).has(part))
  })
}

// Whether the branch that begins with `next` shows that it descends from `patch`, which moved
// `from` to `to`. It has the new name, then, and not just as the release before that patch had.
fn History.is_carried_on(self, patch: Size, next: Size, from: Str, to: Str) -> Bool {
  if @inherits(next, from) and @is_listed(patch - 1, to) { return false }
  for fork in patch..next {
    if @names_after(patch, fork, to).any(name => name != from and @inherits(next, name)) {
      return true
    }
  }

  false
}

// Whether the release has the item that was called `name` before its moves.
fn History.inherits(self, release: Size, name: Str) -> Bool {
  @names_after(release - 1, release, name).any(renamed => @is_listed(release, renamed))
}

// Whether there's such a release, and it's on the same branch as the one before it.
fn History.is_patch(self, release: Size) -> Bool {
  0 < release < @releases.size
    and @releases[release - 1].version.branch() == @releases[release].version.branch()
}

fn History.branch_start(self, release: Size) -> Size {
  claim result <= release and every at in result + 1..=release { @is_patch(at) }

  var start = release
  while @is_patch(start) { start -= 1 }
  start
}

// What an item that `first` calls `name` is called in `last`. With aliases it has several names.
fn History.names_after(self, first: Size, last: Size, name: Str) -> List<Text> {
  require first <= last

  claim every found in result { @leads_back(first, last, found, name) }

  var found: List<Text> = [name]
  for release in first + 1..last + 1 {
    var next = List<Text>()
    for former in found {
      renamed =
        @releases[release].moves.filter_map(move => names.rebased(former, move.from, move.to))
      for candidate in renamed + [former] {
        if @name_before(release, candidate) == former { next.push_unique(candidate) }
      }
    }

    found = next
  }

  found
}

// Undoes a release's moves, which all happen at once, so two names can swap. Returns none if the
// name belonged to something else until then.
pub fn History.name_before(self, release: Size, name: Str) -> Text? {
  require release < @releases.size

  claim if @leaves_alone(release, name) { result == name }

  // Only a declared move changes a name.
  claim if result is some(former) and former != name {
    any move in @releases[release].moves { names.rebased(name, move.to, move.from) == former }
  }

  // The most specific move of a listed item is undone, for it and all that's in it.
  claim every move in @releases[release].moves {
    if @is_listed(release, move.to) and is_most_specific(move, @releases[release].moves, name) {
      result == names.rebased(name, move.to, move.from)
    }
  }

  // A name that a listed item left is a new item's, unless it's deprecated or a move leads to it.
  claim every move in @releases[release].moves {
    if @is_listed(release, move.to)
        and names.is_within(name, move.from)
        and not @is_deprecated(release, name)
        and not (any other in @releases[release].moves { names.is_within(name, other.to) }) {
      result is none
    }
  }

  moves = @releases[release].moves
  if moves.is_empty() { return name }

  // The most specific move wins, so a method can be renamed while its class moves.
  for move in moves_to(moves, name) {
    former = names.rebased(name, move.to, move.from) else panic("the move leads to this name")
    went_elsewhere =
      moves.any(other => overrides(other, move) and @vacates(release, other, former, name))
    if @is_whole(release, move) {
      return if went_elsewhere { none } else { former }
    }

    was_there =
      names.lineage_below(former, move.from).any(part => @was_listed_before(release, part))
    if not was_there { continue }
    if not went_elsewhere { return former }
    if not @were_side_by_side(release, move, name) { return none }
  }

  if moves.any(move => @vacates(release, move, name, name)) { none } else { name }
}

// Whether the move leads to `name`, and no other says more about that name or its former one.
pub spec fn is_most_specific(move: Move, moves: [Move], name: Str) -> Bool {
  names.rebased(name, move.to, move.from) is some(former) and every other in moves {
    other == move
      or not ((names.is_within(name, other.to) and other.to.size >= move.to.size)
        or (names.is_within(former, other.from) and other.from.size > move.from.size))
  }
}

// The moves that lead to `name` or to one of its owners, innermost first.
fn moves_to(moves: [Move], name: Str) -> List<Move> {
  claim every move in result { moves.has(move) and names.is_within(name, move.to) }
  claim every move in moves {
    if names.is_within(name, move.to) { result.size > 0 and result[0].to.size >= move.to.size }
  }

  moves.filter(move => names.is_within(name, move.to)).sorted_by(move => -move.to.size)
}

// Whether `name` was already an item of its own, beside the one that a merge of modules would give
// that name. A patch of an older branch doesn't show that, since it may have backported the merge.
fn History.were_side_by_side(self, release: Size, merge: Move, name: Str) -> Bool {
  if release == 0 { return false }
  ancestor = if @is_patch(release) { release - 1 } else { @branch_start(release - 1) }
  was_replaced = @releases[ancestor + 1..release].any(
    patch => patch.moves.any(move => names.is_within(name, move.to))
  )
  if was_replaced { return false }

  names.lineage_below(name, merge.to).any(outer => {
    names.rebased(outer, merge.to, merge.from) is some(other)
      and @is_listed(ancestor, outer)
      and @is_listed(ancestor, other)
  })
}

// What's declared `kept` stays whole, whatever moves out of it.
fn overrides(move: Move, outer: Move) -> Bool {
  outer.from != outer.to and move.from != outer.from and names.is_within(move.from, outer.from)
}

// Whether the move takes away what was called `former`, so that `name`, which it would have had
// otherwise, is a new item's.
fn History.vacates(self, release: Size, move: Move, former: Str, name: Str) -> Bool {
  successor = names.rebased(former, move.from, move.to) else return false
  is_moved = @is_whole(release, move)
    or names.lineage_below(successor, move.to).any(outer => @is_listed(release, outer))

  // A deprecated name that a move leaves behind is the old item.
  left_behind = name.trim_suffix(former.trim_prefix(move.from))
  is_alias = @is_deprecated(release, name)
    and (@is_listed(release, name) or @is_listed(release, left_behind))
  is_moved and not is_alias
}

// A listed item moves with all that's in it, and replaces whatever had its new name. A module that
// isn't listed itself may merge with another, or leave some names behind.
fn History.is_whole(self, release: Size, move: Move) -> Bool { @is_listed(release, move.to) }

fn History.was_listed_before(self, release: Size, name: Str) -> Bool {
  row = @statuses.get(name) else return false
  row.first_items(release).any(status => status is not :absent)
}
