// Works out every change to a library's files, before any is made.
import ./directives { Directive, indentation }
import ./history { History }
import ./inherited
import ./merge { Facts }
import ./names
import ./notes
import ./python/comments { Edit }
import ./python/library { Found, Library, Module, Place }

pub data Change { file: Text, before: Text, after: Text }

pub data Plan {
  changes: List<Change> = [],
  warnings: List<Text> = [],
  // Whether one of the warnings is about a note that the history doesn't bear out.
  has_doubted_note: Bool = false,
}

// The source defines none of the listed names, so it's probably the wrong folder.
pub data NothingFound {}

// For each of a module's definitions, by its name there, the listed names that lead to it, in order
// of rank.
type Items = Map<Text, List<Text>>

pub fn Plan.of<E>(
  history: History,
  files: [Text],
  read_file: fn(Str) -> Text fails E,
  keeps_older: Bool = false,
) -> Plan {
  require not history.releases.is_empty()

  var plan = Plan {}, sources = Library(files), by_module = Map<Text, Items>()

  // The current names that have no definition of their own, with any that they inherit.
  var undefined = List<(Text, Place?)>()
  listed = parameters_by_name(history)
  for name, _ in listed {
    // A base can only spare a warning, so one that can't be read doesn't stop the run.
    found = sources.find(name, read_file, skips_bad_bases: true)
    some(Found { place, is_inherited: false }) = found else {
      if history.is_current(name) { undefined.push((name, found?.place)) }
      continue
    }

    edit called = by_module.get_or_insert(place.module, Map()).get_or_insert(place.local_name, [])
    at = called.partition_point(other => rank(history, place, other) < rank(history, place, name))
    called.insert(at, name)
  }

  if by_module.is_empty() { fail NothingFound {} }
  for (name, inherited) in undefined {
    if inherited is some(place) {
      originals = by_module.get(place.module)?.get(place.local_name) else []
      plan.check_inherited(history, listed, name, originals)
    } else {
      plan.warn_undefined(name)
    }
  }

  for module, items in by_module {
    plan.annotate(
      sources.module(module),
      local_name => facts_for(history, listed, items, local_name, keeps_older),
    )
  }

  plan.changes.sort_by(change => change.file[..])
  plan
}

fn Plan.warn_undefined(edit self, name: Str) { @warnings.push("no definition of {name} was found") }

// An inherited member gets no note, so this warns of all that other notes don't say of it.
// `originals` are the names of the definition that it inherits.
fn Plan.check_inherited(
  edit self,
  history: History,
  listed: Parameters,
  member: Str,
  originals: [Text],
) {
  if not inherited.is_dated(history, member, originals) { @warn_undefined(member) }

  parameters = listed.get(member) else panic("a release lists it")
  for (name, kind) in inherited.undated_changes(history, member, parameters, originals) {
    @warnings.push("{name} is inherited, so no note says when it was {kind.name}")
  }
}

// If several names lead to one definition, its headings are about the one that ranks lowest.
fn rank(history: History, place: Place, name: Str) -> (Bool, Bool, Int, Bool, Bool, Str) {
  (
    not history.is_current(name),
    history.is_deprecated(history.newest(), name),
    name.count("."),
    not name.ends_with(".{place.local_name}"),
    not names.is_within(name, place.module),
    name,
  )
}

// For each name that some release lists, every parameter that any lists for it.
type Parameters = Map<Text, List<Text>>

fn parameters_by_name(history: History) -> Parameters {
  var found = Parameters()
  for name in history.all_names() {
    edit parameters = found.get_or_insert(name.cut('(').0, [])
    if names.parameter_in(name) is some(parameter) { parameters.push(parameter) }
  }

  found
}

// An earlier run may have written a note for a parameter that the item only had under another name.
fn parameters_of(history: History, listed: Parameters, called: [Text]) -> List<Text> {
  var ever_called = copy called, found = List<Text>()
  for name in called {
    for sighting in history.trace_of(name) {
      if sighting is some(seen) and not ever_called.has(seen.name) { ever_called.push(seen.name) }
    }
  }

  for known in ever_called {
    for parameter in listed.get(known) else panic("a release lists it") {
      found.push_unique(parameter)
    }
  }

  found
}

// Returns none if no listed name leads to the definition.
fn facts_for(
  history: History,
  listed: Parameters,
  items: Items,
  local_name: Str,
  keeps_older: Bool,
) -> Facts? {
  called = try items.get(local_name)
  parameters = parameters_of(history, listed, called)
  Facts {
    history,
    names: called,
    notes: notes.for_item(history, called, parameters, class_of(history, items, local_name)),
    parameters,
    keeps_older,
  }
}

// A new docstring moves a one-line body down, which can give an attribute a line of its own. So
// those bodies are moved first, and the notes are written in what that leaves.
fn Plan.annotate(edit self, original: Module, facts_of: fn(Str) -> Facts?) {
  var line_breaks = List<Edit>()
  for local_name, definition in original.outline.definitions {
    if not definition.is_class() and names.leaf(local_name) != "__init__" { continue }
    for variant in definition.variants {
      line_break = variant.site.make_room(original.source) else continue
      facts = facts_of(local_name) else continue
      if not merge.merge([], variant.site.indent, facts).lines.is_empty() {
        line_breaks.push(line_break)
      }
    }
  }

  line_breaks.sort_by(line_break => line_break.start)
  after = if line_breaks.is_empty() {
    @with_notes(original, facts_of, at => original.location_before([], at))
  } else {
    @with_notes(
      Module.of(original.file, original.source, line_breaks),
      facts_of,
      at => original.location_before(line_breaks, at),
    )
  }

  if after is some(text) {
    @changes.push(Change { file: original.file, before: original.source, after: text })
  }
}

// Returns the module's new source, or none if it needs no edit. `locate` words a position in it
// for a warning.
fn Plan.with_notes(
  edit self,
  module: Module,
  facts_of: fn(Str) -> Facts?,
  locate: fn(Size) -> Text,
) -> Text? {
  var edits = List<Edit>()
  for local_name, definition in module.outline.definitions {
    facts = facts_of(local_name) else continue
    found = definition.variants.map(variant => variant.site.comment(module.source))
    merges = found.map(comment => merge.merge(comment.lines, comment.margin, facts))
    for at, merged in merges {
      site = definition.variants[at].site
      if not merged.doubted.is_empty() { @has_doubted_note = true }
      var problems = merged.doubted.map(line => "the history doesn't bear out '{line}'")
      if merged.lines != found[at].lines {
        // An assignment that lost its comment would stop counting, and leave the others to mark the
        // name as deprecated.
        needs_mark =
          merged.lines.is_empty() and site.form is :marked(_, _) and merges.any(is_deprecating)
        lines: List<Text> = if needs_mark { [""] } else { merged.lines }
        edits.push(site.rewrite(module.source, lines)) catch obstacle {
          problems.push(obstacle.warning)
        }
      }

      for problem in problems {
        @warnings.push("{locate(site.start)}: {facts.names[0]}: {problem}")
      }
    }
  }

  if edits.is_empty() { none } else { comments.apply(module.source, edits) }
}

fn is_deprecating(merged: merge.Merged) -> Bool {
  merged.lines.any(
    line => Directive.parse([copy line], indentation(line))?.kind is some(:deprecated)
  )
}

// Returns the public name of a member's class, if that has notes which can speak for the member.
fn class_of(history: History, items: Items, local_name: Str) -> Str? {
  class = (try items.get(try names.owner(local_name)))[0]
  if history.is_current(class) { class } else { none }
}
