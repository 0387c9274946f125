// Works out every change to a library's files, before any is made.
import ./catalog { Catalog, Undefined }
import ./directives { Directive, indentation }
import ./history { History }
import ./inherited
import ./merge { Facts }
import ./names
import ./python/comments { Edit }
import ./python/library { Library, Module }

pub data Change { file: Text, before: Text, after: Text }

pub data Plan {
  changes: List<Change> = [],
  warnings: List<Text> = [],
  // Whether one of the warnings is about a note that the history doesn't bear out.
  has_doubted_note: Bool = false,
}

// The source defines none of the listed names, so it's probably the wrong folder.
pub data NothingFound {}

pub fn Plan.of<E>(
  history: History,
  files: [Text],
  read_file: fn(Str) -> Text fails E,
  keeps_older: Bool = false,
) -> Plan {
  require not history.releases.is_empty()

  var plan = Plan {}, sources = Library(files)
  catalog = Catalog.of(history, edit sources, read_file)
  modules = catalog.modules()
  if modules.is_empty() { fail NothingFound {} }

  for undefined in catalog.undefined { plan.warn_of(undefined, catalog) }
  for module in modules {
    plan.annotate(
      sources.module(module),
      local_name => catalog.facts(module, local_name, keeps_older),
    )
  }

  plan.changes.sort_by(change => change.file[..])
  plan
}

// The name gets no note, so this warns of all that other notes don't say of it.
fn Plan.warn_of(edit self, undefined: Undefined, catalog: Catalog) {
  name = undefined.name
  not_found = "no definition of {name} was found"
  place = undefined.inherited else {
    @warnings.push(not_found)
    return
  }

  originals = catalog.names_of(place.module, place.local_name)
  if not inherited.is_dated(catalog.history, name, originals) { @warnings.push(not_found) }

  parameters = catalog.parameters_of(name)
  for (changed, kind) in inherited.undated_changes(catalog.history, name, parameters, originals) {
    @warnings.push("{changed} is inherited, so no note says when it was {kind.name}")
  }
}

// A new docstring moves a one-line body down, which can give an attribute a line of its own. So
// those bodies are moved first, and the notes are written in what that leaves.
fn Plan.annotate(edit self, original: Module, facts_of: fn(Str) -> Facts?) {
  var line_breaks = List<Edit>()
  for local_name, definition in original.outline.definitions {
    if not definition.is_class() and names.leaf(local_name) != "__init__" { continue }
    for variant in definition.variants {
      line_break = variant.site.make_room(original.source) else continue
      facts = facts_of(local_name) else continue
      if not merge.merge([], variant.site.indent, facts).lines.is_empty() {
        line_breaks.push(line_break)
      }
    }
  }

  line_breaks.sort_by(line_break => line_break.start)
  after = if line_breaks.is_empty() {
    @with_notes(original, facts_of, at => original.location_before([], at))
  } else {
    @with_notes(
      Module.of(original.file, original.source, line_breaks),
      facts_of,
      at => original.location_before(line_breaks, at),
    )
  }

  if after is some(text) {
    @changes.push(Change { file: original.file, before: original.source, after: text })
  }
}

// Returns the module's new source, or none if it needs no edit. `locate` words a position in it
// for a warning.
fn Plan.with_notes(
  edit self,
  module: Module,
  facts_of: fn(Str) -> Facts?,
  locate: fn(Size) -> Text,
) -> Text? {
  var edits = List<Edit>()
  for local_name, definition in module.outline.definitions {
    facts = facts_of(local_name) else continue
    found = definition.variants.map(variant => variant.site.comment(module.source))
    merges = found.map(comment => merge.merge(comment.lines, comment.margin, facts))
    for at, merged in merges {
      site = definition.variants[at].site
      if not merged.doubted.is_empty() { @has_doubted_note = true }
      var problems = merged.doubted.map(line => "the history doesn't bear out '{line}'")
      if merged.lines != found[at].lines {
        // An assignment that lost its comment would stop counting, and leave the others to mark the
        // name as deprecated.
        needs_mark =
          merged.lines.is_empty() and site.form is :marked(_, _) and merges.any(is_deprecating)
        lines: List<Text> = if needs_mark { [""] } else { merged.lines }
        edits.push(site.rewrite(module.source, lines)) catch obstacle {
          problems.push(obstacle.warning)
        }
      }

      for problem in problems {
        @warnings.push("{locate(site.start)}: {facts.names[0]}: {problem}")
      }
    }
  }

  if edits.is_empty() { none } else { comments.apply(module.source, edits) }
}

fn is_deprecating(merged: merge.Merged) -> Bool {
  merged.lines.any(
    line => Directive.parse([copy line], indentation(line))?.kind is some(:deprecated)
  )
}
