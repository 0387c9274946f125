// Follows an item back through the releases, and into the branches that backported its moves.
part of history

// An item as one release has it.
pub data Sighting { name: Text, is_deprecated: Bool }

// One item in every release. It's none in those that lack it.
pub type Trace = List<Sighting?>

// For each release, whether it has the item.
pub fn presence(item: Trace) -> List<Bool> { item.map(sighting => sighting is not none) }

// For each release, whether it deprecates the item.
pub fn deprecation_marks(item: Trace) -> List<Bool> {
  item.map(sighting => sighting?.is_deprecated == true)
}

// Follows the item that the newest release calls `name`.
pub fn History.trace_of(self, name: Str) -> Trace {
  claim result.size == @releases.size

  // An item is only ever seen in a release that lists it, under the name that it had there.
  claim every at, sighting in result {
    if sighting is some(seen) { @status(at, seen.name) is not :absent }
  }

  // It's seen in every release that does, and is deprecated just where the listing says so.
  claim every at, called in @names_of(name) {
    if called is some(known) { @is_sighting(at, known, result[at]) } else { result[at] is none }
  }

  // It keeps its name as far back as no move involves it, even in a patch of that release's branch.
  claim every at in 0..@releases.size {
    if @is_unmoved_after(at, name) { @is_sighting(at, name, result[at]) }
  }

  var sightings = Trace()
  for at, called in take @names_of(name) {
    sightings.push(if take called is some(known) { @sighting(at, known) } else { none })
  }

  sightings
}

fn History.sighting(self, release: Size, take name: Text) -> Sighting? {
  status = @status(release, name)
  if status is :absent { none } else { Sighting { name, is_deprecated: status is :deprecated } }
}

pub spec fn History.is_sighting(self, release: Size, name: Str, sighting: Sighting?) -> Bool {
  match sighting {
    some(seen) => seen.name == name
      and @status(release, name) == if seen.is_deprecated { :deprecated } else { :available }
    none => @status(release, name) is :absent
  }
}

pub spec fn History.is_unmoved_after(self, release: Int, name: Str) -> Bool {
  every later in max(release + 1, 0)..@releases.size {
    @leaves_alone(later, name) and (@is_patch(later) or @patches_leave_alone(later - 1, name))
  }
}

// Whether the patches of a branch, up to `last`, all leave the name alone.
pub spec fn History.patches_leave_alone(self, last: Int, name: Str) -> Bool {
  every first in 0..last + 1 {
    @leaves_alone(first, name) or any at in first..=last { not @is_patch(at) }
  }
}

pub spec fn History.leaves_alone(self, release: Int, name: Str) -> Bool {
  0 <= release < @releases.size and every move in @releases[release].moves {
    not names.is_within(name, move.from) and not names.is_within(name, move.to)
  }
}

// What each release would call the item that the newest calls `name`, whether or not it lists it.
// It's none from where that name belonged to something else.
pub fn History.names_of(self, name: Str) -> List<Text?> {
  claim result.size == @releases.size
  claim every at, called in result {
    if @is_unmoved_after(at, name) { called == name }
  }

  claim every at in 1..result.size { @is_step_back(at, result[at], result[at - 1]) }

  var called: List<Text?> = List.filled_by(@releases.size, _ => none), current: Text = name
  var later_names = List<Text>()
  for at in reverse 0..@releases.size {
    invariant if @is_unmoved_after(at - 1, name) { current == name }
    invariant every done in at..called.size {
      if @is_unmoved_after(done, name) { called[done] == name }
    }

    invariant every done in at + 1..called.size {
      @is_step_back(done, called[done], called[done - 1])
    }

    invariant at == called.size
      or (called[at] is some(known) and @name_before(at, known) == current)

    if @backported_name(at, current, later_names) is some(backported) { current = backported }
    former = @name_before(at, current) else {
      called[at] = current
      break
    }

    if former != current { later_names.push(current) }
    called[at] = replace(edit current, former)
  }

  called
}

// Whether an item that `release` calls `name` can be called `earlier` in the release before. Its
// name changes only as the moves between the two say, and it's never given up without a reason.
pub spec fn History.is_step_back(self, release: Size, name: Text?, earlier: Text?) -> Bool {
  known = name else return earlier is none
  former = @name_before(release, known) else return earlier is none
  found = earlier else return false
  found == former or (release > 0 and @is_backported_name(release - 1, found, former))
}

// Whether `last` ends a branch whose last patches renamed `former` to `name`.
pub spec fn History.is_backported_name(self, last: Size, name: Str, former: Str) -> Bool {
  not @is_patch(last + 1) and any fork in 0..last {
    (every at in fork + 1..=last { @is_patch(at) }) and @leads_back(fork, last, name, former)
  }
}

// Whether undoing the moves of each release from `last` down to the one after `first` turns `name`
// into `former`.
pub spec fn History.leads_back(self, first: Int, last: Size, name: Text, former: Text) -> Bool {
  decreases last

  if last <= max(first, 0) or last >= @releases.size { return name == former }
  @name_before(last, name) is some(before) and @leads_back(first, last - 1, before, former)
}

proof fn History.leads_further(
  self,
  first: Size,
  last: Size,
  name: Text,
  middle: Text,
  former: Text,
) {
  require 0 < first <= last < @releases.size
  require @leads_back(first, last, name, middle), @name_before(first, middle) == former
  decreases last

  claim @leads_back(first - 1, last, name, former)

  if first < last and @name_before(last, name) is some(before) {
    @leads_further(first, last - 1, before, middle, former)
  }
}

// If `last` ends a branch that made moves which the next doesn't inherit, returns what the item is
// called there. `name` is what it would be called without them.
fn History.backported_name(self, last: Size, name: Str, later_names: [Text]) -> Text? {
  require last < @releases.size

  claim if result is some(found) {
    last + 1 < @releases.size
      and not @patches_leave_alone(last, name)
      and @is_backported_name(last, found, name)
  }

  if last + 1 == @releases.size or @is_patch(last + 1) { return none }
  if later_names.is_empty() and @is_listed(last, name) { return none }

  for first in @branch_start(last) + 1..last + 1 {
    for move in @releases[first].moves {
      renamed = names.rebased(name, move.from, move.to) else continue
      if renamed == name or @name_before(first, renamed) != name { continue }

      (from, to) = if @is_whole(first, move) {
        (move.from[..], move.to[..])
      } else {
        (name, renamed[..])
      }

      if @is_carried_on(first, last + 1, from, to) { continue }

      candidates = @names_after(first, last, renamed)
      prove every found in candidates { @leads_back(first - 1, last, found, name) } by {
        @leads_further(first, last, found, renamed, name)
      }

      if candidates.first_where(found => later_names.has(found)) is some(later) { return later }
      if anticipates(renamed, name, later_names) or @stays_on_branch(first, last, from, to) {
        return candidates.first()
      }
    }
  }

  none
}

// Whether `renamed` has a part that `name` lacks, and that one of the later names has. A branch
// that backports a method's new name but not its class's has a name that no later release has.
fn anticipates(renamed: Str, name: Str, later_names: [Text]) -> Bool {
  names.parts(renamed).any(part => {
    not names.parts(name).has(part) and later_names.any(later => names.parts(later).has(part))
  })
}

// Whether the branch that begins with `next` shows that it descends from `patch`, which moved
// `from` to `to`. It has the new name, then, and not just as the release before that patch had.
fn History.is_carried_on(self, patch: Size, next: Size, from: Str, to: Str) -> Bool {
  if @inherits(next, from) and @is_listed(patch - 1, to) { return false }
  for fork in patch..next {
    if @names_after(patch, fork, to).any(name => name != from and @inherits(next, name)) {
      return true
    }
  }

  false
}

// Whether later branches show that they don't descend from `patch`, which moved `from` to `to` on
// the branch that `last` ends. The next begins with the old name, and none inherits the new one.
fn History.stays_on_branch(self, patch: Size, last: Size, from: Str, to: Str) -> Bool {
  if @is_listed(last, from) or not @inherits(last + 1, from) { return false }

  var heirs = List<Text>()
  for fork in patch..=last {
    for name in @names_after(patch, fork, to) { heirs.push_unique(name) }
  }

  for release in last + 1..@releases.size {
    heirs = heirs.flat_map(name => @names_after(release - 1, release, name))
    if heirs.any(name => @is_listed(release, name)) { return false }
  }

  true
}

// Whether the release has the item that was called `name` before its moves.
fn History.inherits(self, release: Size, name: Str) -> Bool {
  @names_after(release - 1, release, name).any(renamed => @is_listed(release, renamed))
}

// Whether there's such a release, and it's on the same branch as the one before it.
fn History.is_patch(self, release: Size) -> Bool {
  0 < release < @releases.size
    and @releases[release - 1].version.branch() == @releases[release].version.branch()
}

fn History.branch_start(self, release: Size) -> Size {
  claim result <= release and every at in result + 1..=release { @is_patch(at) }

  var start = release
  while @is_patch(start) { start -= 1 }
  start
}

// What an item that `first` calls `name` is called in `last`. It may have several names.
fn History.names_after(self, first: Size, last: Size, name: Str) -> List<Text> {
  require first <= last

  claim every found in result { @leads_back(first, last, found, name) }

  var found: List<Text> = [name]
  for release in first + 1..last + 1 {
    var next = List<Text>()
    for former in found {
      renamed =
        @releases[release].moves.filter_map(move => names.rebased(former, move.from, move.to))
      for candidate in renamed + [former] {
        if @name_before(release, candidate) == former { next.push_unique(candidate) }
      }
    }

    found = next
  }

  found
}
