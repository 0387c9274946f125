// Works out since when an item has been available, from which releases have it.
//
// A release is known here by its position in version order. `branches` gives each release's
// branch, and `has` says whether it has the item.
import ./version { Branch }

// Consecutive releases that have the item, from `first` to `last`.
pub data Span { first: Size, last: Size }

pub data Availability {
  // The main introduction. This release and all that follow it have the item.
  introduced: Size,
  // Each of these releases has it, and so does the rest of its branch.
  backports: List<Size> = [],
  // The times when it was there, and then disappeared.
  earlier: List<Span> = [],
}

// Whether a reader who is told this availability would expect the item in `release`.
pub spec fn Availability.promises(self, branches: [Branch], release: Int) -> Bool {
  release >= @introduced
    or (any span in @earlier { span.first <= release <= span.last })
    or any first in @backports { on_one_branch(branches, first, release) }
}

pub spec fn on_one_branch(branches: [Branch], first: Int, last: Int) -> Bool {
  0 <= first <= last < branches.size
    and every at in first..=last { branches[at] == branches[first] }
}

// Returns none if the newest release lacks the item.
pub fn Availability.of(branches: [Branch], has: [Bool]) -> Availability? {
  require branches.size == has.size

  claim (result is not none) == (has.last() == true)

  // It promises every release that has the item, and none that lacks it.
  claim if result is some(found) {
    every release in 0..has.size { found.promises(branches, release) == has[release] }
  }

  // A backport is never passed off as the main introduction: that is on the newest branch, or on
  // one that began with the item.
  claim if result is some(found) {
    found.introduced < has.size
      and (on_one_branch(branches, found.introduced, has.size - 1)
        or has[branch_start(branches, found.introduced)])
  }

  // A backport is on an older branch, which began without the item.
  claim if result is some(found) {
    every first in found.backports {
      first < found.introduced
        and not on_one_branch(branches, first, found.introduced)
        and not has[branch_start(branches, first)]
    }
  }

  // The introduction is no later than it has to be, and an earlier span really came to an end.
  claim if result is some(found) {
    found.introduced == 0
      or not has[found.introduced - 1]
      or any first in found.backports { on_one_branch(branches, first, found.introduced - 1) }
  }

  claim if result is some(found) {
    every span in found.earlier {
      span.first <= span.last and span.last + 1 < found.introduced and not has[span.last + 1]
    }
  }

  if has.last() != true { return none }

  var backports = List<Size>(), earlier = List<Span>(), first: Size = 0
  loop {
    invariant first < has.size
    invariant every span in earlier {
      span.last < first and every at in span.first..=span.last { has[at] }
    }

    invariant every span in earlier { span.first <= span.last and not has[span.last + 1] }
    invariant first == 0 or not has[first - 1] or not has[first]

    invariant every start in backports {
      start < first
        and not on_one_branch(branches, start, first)
        and not has[branch_start(branches, start)]
        and every at in start..first { has[at] or not on_one_branch(branches, start, at) }
    }

    invariant every at in 0..first {
      not has[at]
        or (any span in earlier { span.first <= at <= span.last })
        or any start in backports { on_one_branch(branches, start, at) }
    }

    if not has[first] {
      first += 1
      continue
    }

    end = run_end(has, first)
    next_branch = run_end(branches, first)
    is_late_arrival = not has[branch_start(branches, first)]
    if end == has.size {
      if is_late_arrival and next_branch < has.size {
        backports.push(first)
        return Availability { introduced: next_branch, backports, earlier }
      }

      return Availability { introduced: first, backports, earlier }
    }

    if is_late_arrival and end == next_branch {
      backports.push(first)
    } else {
      earlier.push(Span { first, last: end - 1 })
    }

    first = end
  }
}

// How a release names an item, compared with the newest release that has it.
pub type Naming = current | former | missing

// Works out which releases took the item's current name in its last move. A release that lacks the
// item doesn't interrupt that. Returns none if it never had another name.
pub fn Availability.of_name(branches: [Branch], naming: [Naming]) -> Availability? {
  require branches.size == naming.size
  require naming.last_where(name => name is not :missing) != :former

  claim (result is not none) == naming.has(:former)

  // It promises no release that has another name, and every one that has this name since the last
  // that had another.
  claim if result is some(found) {
    found.earlier.is_empty() and every release, name in naming {
      if found.promises(branches, release) {
        name is not :former
      } else {
        name is not :current or naming[release..].has(:former)
      }
    }
  }

  // A backport is never passed off as the move itself: that is on a branch that began with the
  // name, or on the last to have it.
  claim if result is some(found) {
    found.introduced < naming.size
      and naming[found.introduced] is :current
      and (naming[branch_start(branches, found.introduced)] is :current
        or every at in found.introduced..naming.size {
          naming[at] is not :current or on_one_branch(branches, found.introduced, at)
        })
  }

  claim if result is some(found) {
    every first in found.backports {
      first < found.introduced
        and naming[first] is :current
        and not on_one_branch(branches, first, found.introduced)
        and naming[branch_start(branches, first)] is not :current
    }
  }

  former_at = try naming.find_last_where(name => name is :former)
  last = naming.find_last_where(name => name is :current) else panic("the newest name is current")
  var backports = List<Size>(), start: Size = 0
  loop {
    invariant start <= last
    invariant start == 0 or branches[start - 1] != branches[start]
    invariant every first in backports {
      first < start
        and naming[first] is :current
        and naming[branch_start(branches, first)] is not :current
        and every at in first..start {
          naming[at] is not :former or not on_one_branch(branches, first, at)
        }
    }

    invariant every at in former_at..start {
      naming[at] is not :current or any first in backports { on_one_branch(branches, first, at) }
    }

    end = run_end(branches, start)
    began_with_name = naming[start] is :current
    if settled_at(naming, start, end) is some(first) {
      if first > former_at and (began_with_name or end > last) {
        return Availability { introduced: first, backports }
      }

      if not began_with_name { backports.push(first) }
    }

    // The item has had this name before, and any backports so far were of that earlier move.
    if began_with_name { backports.clear() }
    start = end
  }
}

// Returns the first release in `start..end` that has the current name, and isn't followed there by
// one that has another.
fn settled_at(naming: [Naming], start: Size, end: Size) -> Size? {
  require start <= end <= naming.size

  claim if result is some(first) {
    start <= first < end
      and naming[first] is :current
      and every at in first..end { naming[at] is not :former }
  }

  claim every at in start..(result else end) {
    naming[at] is not :current or any later in at..end { naming[later] is :former }
  }

  var first: Size? = none
  for at in reverse start..end {
    if naming[at] is :former { break }
    if naming[at] is :current { first = at }
  }

  first
}

// Returns the position after the run of equal values that begins at `first`.
fn run_end<T: Equal>(values: [T], first: Size) -> Size {
  require first < values.size

  claim first < result <= values.size
  claim every at in first + 1..result { values[at] == values[first] }
  claim result == values.size or values[result] != values[first]

  var end = first + 1
  while end < values.size and values[end] == values[first] { end += 1 }
  end
}

// Returns the first release of the branch that `release` is on.
pub fn branch_start(branches: [Branch], release: Size) -> Size {
  require release < branches.size

  claim on_one_branch(branches, result, release)
  claim result == 0 or branches[result - 1] != branches[release]

  var start = release
  while start > 0 and branches[start - 1] == branches[release] { start -= 1 }
  start
}

// Whether a member or a parameter can do without a note, because its owner's note is true of it.
pub fn is_implied(has: [Bool], owner_has: [Bool]) -> Bool {
  require has.size == owner_has.size

  claim result == every release in 0..has.size { has[release] or not owner_has[release] }

  for release, is_in_owner in owner_has {
    if is_in_owner and not has[release] { return false }
  }

  true
}
