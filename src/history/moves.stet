// What one release's moves do to a name.
part of history

// Undoes a release's moves, which all happen at once, so two names can swap. Returns none if the
// name belonged to something else until then.
pub fn History.name_before(self, release: Size, name: Str) -> Text? {
  require release < @releases.size

  claim if @leaves_alone(release, name) { result == name }

  // Only a declared move changes a name.
  claim if result is some(former) and former != name {
    any move in @releases[release].moves { names.rebased(name, move.to, move.from) == former }
  }

  // The most specific move of a listed item is undone, for it and all that's in it.
  claim every move in @releases[release].moves {
    if @is_listed(release, move.to) and is_most_specific(move, @releases[release].moves, name) {
      result == names.rebased(name, move.to, move.from)
    }
  }

  // A name that a listed item left is a new item's, unless it's deprecated or a move leads to it.
  claim every move in @releases[release].moves {
    if @is_listed(release, move.to)
        and names.is_within(name, move.from)
        and not @is_deprecated(release, name)
        and not (any other in @releases[release].moves { names.is_within(name, other.to) }) {
      result is none
    }
  }

  moves = @releases[release].moves
  if moves.is_empty() { return name }

  // The most specific move wins, so a method can be renamed while its class moves.
  for move in moves_to(moves, name) {
    former = names.rebased(name, move.to, move.from) else panic("the move leads to this name")
    went_elsewhere =
      moves.any(other => overrides(other, move) and @vacates(release, other, former, name))
    if @is_whole(release, move) {
      return if went_elsewhere { none } else { former }
    }

    if not @merges_in(release, move, former) { continue }
    if not went_elsewhere { return former }
    if not @were_side_by_side(release, move, name) { return none }
  }

  if moves.any(move => @vacates(release, move, name, name)) { none } else { name }
}

// Whether the move leads to `name`, and no other says more about that name or its former one.
pub spec fn is_most_specific(move: Move, moves: [Move], name: Str) -> Bool {
  names.rebased(name, move.to, move.from) is some(former) and every other in moves {
    other == move
      or not ((names.is_within(name, other.to) and other.to.size >= move.to.size)
        or (names.is_within(former, other.from) and other.from.size > move.from.size))
  }
}

// The moves that lead to `name` or to one of its owners, innermost first.
fn moves_to(moves: [Move], name: Str) -> List<Move> {
  claim every move in result { moves.has(move) and names.is_within(name, move.to) }
  claim every move in moves {
    if names.is_within(name, move.to) { result.size > 0 and result[0].to.size >= move.to.size }
  }

  moves.filter(move => names.is_within(name, move.to)).sorted_by(move => -move.to.size)
}

// Whether a module that isn't listed itself brings along an item that it called `former`.
fn History.merges_in(self, release: Size, merge: Move, former: Str) -> Bool {
  require release < @releases.size

  parts = names.lineage_below(former, merge.from)
  if not parts.any(part => @was_listed_before(release, part) or @was_taken(release, part)) {
    return false
  }

  // The other module may have an item of that name too, which stays if this one is gone.
  member = names.member_of(merge.from, former)
  (arrival, resident) = ("{merge.from}.{member}", "{merge.to}.{member}")
  if not @was_taken(release, resident) or @may_be_backported(release, resident) { return true }
  @was_taken(release, arrival) and not @was_outlived(release, merge, arrival, resident)
}

// Whether the releases that `release` may directly descend from have `resident` and not `arrival`.
fn History.was_outlived(self, release: Size, merge: Move, arrival: Str, resident: Str) -> Bool {
  require release > 0

  var last_seen: Size? = none
  for at in @newest_ancestor(release)..release {
    if @is_listed(at, arrival) { return false }
    if @is_listed(at, resident) { last_seen = at }
  }

  // If the old module had nothing left, its move can only mean that its items have returned.
  last_seen is some(at)
    and @statuses.any((other, _) => names.is_within(other, merge.from) and @is_listed(at, other))
}

// Whether `name` was already an item of its own, beside the one that a merge of modules would give
// that name. A patch of an older branch doesn't show that, since it may have backported the merge.
fn History.were_side_by_side(self, release: Size, merge: Move, name: Str) -> Bool {
  if release == 0 { return false }
  ancestor = @newest_ancestor(release)
  was_replaced = @releases[ancestor + 1..release].any(
    patch => patch.moves.any(move => names.is_within(name, move.to))
  )
  if was_replaced { return false }

  names.lineage_below(name, merge.to).any(outer => {
    names.rebased(outer, merge.to, merge.from) is some(other)
      and @is_listed(ancestor, outer)
      and @is_listed(ancestor, other)
  })
}

// What's declared `kept` stays whole, whatever moves out of it.
fn overrides(move: Move, outer: Move) -> Bool {
  outer.from != outer.to and move.from != outer.from and names.is_within(move.from, outer.from)
}

// Whether the move takes away what was called `former`, so that `name`, which it would have had
// otherwise, is a new item's.
fn History.vacates(self, release: Size, move: Move, former: Str, name: Str) -> Bool {
  successor = names.rebased(former, move.from, move.to) else return false
  is_moved = @is_whole(release, move)
    or names.lineage_below(successor, move.to).any(outer => @is_listed(release, outer))

  // A deprecated name that a move leaves behind is the old item.
  left_behind = name.trim_suffix(former.trim_prefix(move.from))
  is_old_item = @is_deprecated(release, name)
    and (@is_listed(release, name) or @is_listed(release, left_behind))
  is_moved and not is_old_item
}

// A listed item moves with all that's in it, and replaces whatever had its new name. A module that
// isn't listed itself may merge with another, or leave some names behind.
fn History.is_whole(self, release: Size, move: Move) -> Bool { @is_listed(release, move.to) }

fn History.was_listed_before(self, release: Size, name: Str) -> Bool {
  row = @statuses.get(name) else return false
  row.first_items(release).any(status => status is not :absent)
}
