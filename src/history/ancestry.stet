// What a release inherits from those before it. The patches of an older branch may be backports,
// which it doesn't descend from.
part of history

// The newest release that `release` has to descend from.
fn History.newest_ancestor(self, release: Size) -> Size {
  require release > 0

  if @is_patch(release) { release - 1 } else { @branch_start(release - 1) }
}

// Whether the later `version` surely inherits the move by which `release` gave out `name`. For a
// patch of an older branch, the next branch has to have begun with that name.
fn History.passes_on(self, release: Size, name: Str, version: Version) -> Bool {
  if not @is_patch(release) or @releases[release].version.branch() == version.branch() {
    return true
  }

  var next = release + 1
  while @is_patch(next) { next += 1 }
  @releases.get(next)?.version.is_before(version) == true
    and @is_listed(next, name)
    and not @is_listed(release - 1, name)
}

// Whether the name may only be in use because of a move that `release` doesn't inherit.
fn History.may_be_backported(self, release: Size, name: Str) -> Bool {
  require 0 < release < @releases.size

  if @is_listed(@newest_ancestor(release), name) { return false }
  for at, earlier in @releases[..release] {
    if earlier.moves.any(move => names.is_within(name, move.to))
        and not @passes_on(at, name, @releases[release].version) {
      return true
    }
  }

  false
}

// Whether an item that an earlier release lists may still have had this name just before `release`,
// even if it was missing by then.
fn History.was_taken(self, release: Size, name: Str) -> Bool {
  require release < @releases.size

  claim if result { release > 0 }

  // A move may be a merge, so the item may have been on either side of it.
  var candidates: List<Text> = [name]
  for at in reverse 0..release {
    if candidates.any(called => @is_listed(at, called)) { return true }

    var earlier = List<Text>()
    for called in candidates {
      if not @frees(at, called, @releases[release].version) { earlier.push_unique(called) }
      for move in @releases[at].moves {
        former = names.rebased(called, move.to, move.from) else continue

        // Without this test, each module that merged into its package would double the candidates.
        if move.from.count(".") <= move.to.count(".") or @statuses.has(former) {
          earlier.push_unique(former)
        }
      }
    }

    candidates = earlier
  }

  false
}

// Whether one of a release's moves takes `name` away, and the later `version` surely inherits that.
fn History.frees(self, release: Size, name: Str, version: Version) -> Bool {
  require release < @releases.size

  @releases[release].moves.any(move => {
    names.rebased(name, move.from, move.to) is some(successor)
      and @vacates(release, move, name, name)
      and @passes_on(release, successor, version)
  })
}
