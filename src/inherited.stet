// An inherited member gets no note. This judges what the notes of its class, and of the definition
// that it inherits, tell a reader about it. `originals` are always that definition's names.
import ./availability
import ./history { History, Sighting, Trace, deprecation_marks, presence }
import ./listing { Status }
import ./names
import ./notes { Kind }

// Whether those notes say when the member arrived.
pub fn is_dated(history: History, member: Str, originals: [Text]) -> Bool {
  class = names.owner(member) else panic("a member has a class")
  is_as_old_as_any(history, member, [copy class] + originals)
}

// Whether a current name is in every release that one of the current names in `others` is in.
fn is_as_old_as_any(history: History, name: Str, others: [Text]) -> Bool {
  claim result
    == (history.is_current(name) and any other in others {
      history.is_current(other) and every at in 0..history.releases.size {
        history.trace_of(name)[at] is not none or history.trace_of(other)[at] is none
      }
    })

  if not history.is_current(name) { return false }

  has = presence(history.trace_of(name))
  others.any(other => {
    history.is_current(other) and availability.is_implied(has, presence(history.trace_of(other)))
  })
}

// The member's deprecation, and each arrival or deprecation of a parameter, that no note dates.
pub fn undated_changes(
  history: History,
  member: Str,
  parameters: [Text],
  originals: [Text],
) -> List<(Text, Kind)> {
  var found = List<(Text, Kind)>()
  if is_undated(history, :deprecated, member, none, originals) { found.push((member, :deprecated)) }
  for parameter in parameters {
    for kind in [Kind.added, Kind.deprecated] {
      if is_undated(history, kind, member, parameter, originals) {
        found.push((names.of_parameter(member, parameter), kind))
      }
    }
  }

  found
}

// Whether the newest release lists the member's parameter, or deprecates it if that's the kind, and
// no note tells a reader since when. With no parameter, it's about the member itself.
fn is_undated(
  history: History,
  kind: Kind,
  member: Str,
  parameter: Str?,
  originals: [Text],
) -> Bool {
  spec newest = history.releases.size - 1
  spec own = subject(member, parameter)
  claim result
    == (is_marked(history.status(newest, own), kind)
      and (any at in 0..history.releases.size {
        history.trace_of(member)[at] is not none and not shows(history.trace_of(own)[at], kind)
      })
      and every original in originals {
        other = subject(original, parameter)
        not is_marked(history.status(newest, other), kind) or any at in 0..history.releases.size {
          shows(history.trace_of(other)[at], kind) and not shows(history.trace_of(own)[at], kind)
        }
      })

  name = subject(member, parameter)
  if not holds_now(history, kind, name) { return false }

  has = releases_with(history.trace_of(name), kind)
  not availability.is_implied(has, presence(history.trace_of(member)))
    and not originals.any(original => {
      other = subject(original, parameter)
      holds_now(history, kind, other)
        and availability.is_implied(has, releases_with(history.trace_of(other), kind))
    })
}

fn subject(function: Str, parameter: Str?) -> Text {
  claim result == if parameter is some(name) { "{function}({name})" } else { function }

  if parameter is some(name) { names.of_parameter(function, name) } else { function }
}

spec fn is_marked(status: Status, kind: Kind) -> Bool {
  status is :deprecated or (status is :available and kind is not :deprecated)
}

spec fn shows(sighting: Sighting?, kind: Kind) -> Bool {
  sighting is some(seen) and (seen.is_deprecated or kind is not :deprecated)
}

fn holds_now(history: History, kind: Kind, name: Str) -> Bool {
  status = history.status(history.newest(), name)
  if kind is :deprecated { status is :deprecated } else { status is not :absent }
}

fn releases_with(item: Trace, kind: Kind) -> List<Bool> {
  if kind is :deprecated { deprecation_marks(item) } else { presence(item) }
}
