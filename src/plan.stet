// Works out every change to a library's files, before any is made.
import ./catalog { Catalog, Undefined }
import ./history { History }
import ./inherited
import ./merge { Facts }
import ./names
import ./python/comments { Edit }
import ./python/library { Library, Module }
import ./revision { revisions }

pub data Change { file: Text, before: Text, after: Text }

pub data Plan {
  changes: List<Change> = [],
  warnings: List<Text> = [],
  // Whether one of the warnings is about a note that the history doesn't bear out.
  has_doubted_note: Bool = false,
}

// The source defines none of the listed names, so it's probably the wrong folder.
pub data NothingFound {}

pub fn Plan.of<E>(
  history: History,
  files: [Text],
  read_file: fn(Str) -> Text fails E,
  keeps_older: Bool = false,
) -> Plan {
  require not history.releases.is_empty()

  var plan = Plan {}, sources = Library(files)
  (catalog, undefined) = Catalog.of(history, edit sources, read_file)
  modules = catalog.modules()
  if modules.is_empty() { fail NothingFound {} }

  for entry in take undefined { plan.warn_of(entry, catalog) }
  for module in modules {
    plan.annotate(
      sources.module(module),
      local_name => catalog.facts(module, local_name, keeps_older),
    )
  }

  plan.changes.sort_by(change => change.file[..])
  plan
}

// The name gets no note, so this warns of all that other notes don't say of it.
fn Plan.warn_of(edit self, undefined: Undefined, catalog: Catalog) {
  name = undefined.name
  not_found = "no definition of {name} was found"
  place = undefined.inherited else {
    @warnings.push(not_found)
    return
  }

  originals = catalog.names_of(place.module, place.local_name)
  if not inherited.is_dated(catalog.history, name, originals) { @warnings.push(not_found) }

  parameters = catalog.parameters_of(name)
  for (changed, kind) in inherited.undated_changes(catalog.history, name, parameters, originals) {
    @warnings.push("{changed} is inherited, so no note says when it was {kind.name}")
  }
}

// A new docstring moves a one-line body down, which can give an attribute a line of its own. So
// those bodies are moved first, and the notes are written in what that leaves.
fn Plan.annotate(edit self, original: Module, facts_of: fn(Str) -> Facts?) {
  line_breaks = line_breaks_for(original, facts_of)
  reread: Module? = if line_breaks.is_empty() { none } else { original.after(line_breaks) }
  module = reread else original

  var edits = List<Edit>()
  for local_name, definition in module.outline.definitions {
    facts = facts_of(local_name) else continue
    for revised in take revisions(definition, module.source, facts) {
      if not revised.doubted.is_empty() { @has_doubted_note = true }
      for problem in revised.problems() {
        location = original.location_before(line_breaks, revised.start)
        @warnings.push("{location}: {facts.names[0]}: {problem}")
      }

      if revised.action is :rewrite(change) { edits.push(change) }
    }
  }

  if edits.is_empty() { return }
  after = comments.apply(module.source, edits)
  @changes.push(Change { file: original.file, before: original.source, after })
}

// The edits, in order, that move down each one-line body which may define an attribute, and is
// about to get a docstring.
fn line_breaks_for(module: Module, facts_of: fn(Str) -> Facts?) -> List<Edit> {
  var line_breaks = List<Edit>()
  for local_name, definition in module.outline.definitions {
    if not definition.is_class() and names.leaf(local_name) != "__init__" { continue }
    for variant in definition.variants {
      line_break = variant.site.make_room(module.source) else continue
      if facts_of(local_name) is some(facts) and facts.needs_comment() {
        line_breaks.push(line_break)
      }
    }
  }

  line_breaks.sorted_by(line_break => line_break.start)
}
