// Sorts the history's names by the definition that each leads to, and gathers what the history says
// about each definition.
import ./history { History }
import ./merge { Facts }
import ./names
import ./notes
import ./python/library { Found, Library, Place }

pub type Catalog {
  pub readonly history: read History,
  parameters: Parameters,
  by_module: Map<Text, Items>,
}

// For each of a module's definitions, by its name there, the listed names that lead to it, in order
// of rank.
type Items = Map<Text, List<Text>>

// A current name that has no definition of its own, and any that it inherits.
pub data Undefined { name: Text, inherited: Place? }

// Also returns the current names that it has no definition for.
pub fn Catalog.of<E>(
  history: History,
  edit sources: Library,
  read_file: fn(Str) -> Text fails E,
) -> (Catalog, List<Undefined>) {
  parameters = parameters_by_name(history)
  var by_module = Map<Text, Items>(), undefined = List<Undefined>()
  for name, _ in parameters {
    // A base can only spare a warning, so one that can't be read doesn't stop the run.
    found = sources.find(name, read_file, skips_bad_bases: true)
    if found is some(Found { place, is_inherited: false }) {
      edit items = by_module.get_or_insert(place.module, Map())
      insert_by_rank(edit items.get_or_insert(place.local_name, []), name, history, place)
    } else if history.is_current(name) {
      undefined.push(Undefined { name, inherited: found?.place })
    }
  }

  (Catalog { history, parameters, by_module }, undefined)
}

fn insert_by_rank(edit called: List<Text>, name: Str, history: History, place: Place) {
  at = called.partition_point(other => rank(history, place, other) < rank(history, place, name))
  called.insert(at, name)
}

// If several names lead to one definition, its headings are about the one that ranks lowest.
fn rank(history: History, place: Place, name: Str) -> (Bool, Bool, Int, Bool, Bool, Str) {
  (
    not history.is_current(name),
    history.is_deprecated(history.newest(), name),
    name.count("."),
    not name.ends_with(".{place.local_name}"),
    not names.is_within(name, place.module),
    name,
  )
}

// For each name that some release lists, every parameter that any lists for it.
type Parameters = Map<Text, List<Text>>

fn parameters_by_name(history: History) -> Parameters {
  var found = Parameters()
  for name in history.all_names() {
    edit parameters = found.get_or_insert(name.cut('(').0, [])
    if names.parameter_in(name) is some(parameter) { parameters.push(parameter) }
  }

  found
}

// Those that define a listed name.
pub fn Catalog.modules(self) -> List<Text> { @by_module.keys() }

// The listed names that lead to a definition, in order of rank.
pub fn Catalog.names_of(self, module: Str, local_name: Str) -> [Text] {
  items = @by_module.get(module) else return []
  items.get(local_name) else return []
}

// Every parameter that a release lists under this very name.
pub fn Catalog.parameters_of(self, name: Str) -> [Text] {
  @parameters.get(name) else panic("a release lists it")
}

// Returns none if no listed name leads to the definition.
pub fn Catalog.facts(self, module: Str, local_name: Str, keeps_older: Bool) -> Facts? {
  called = @names_of(module, local_name)
  if called.is_empty() { return none }

  parameters = @parameters_ever(called)
  Facts {
    history: @history,
    names: called,
    notes: notes.for_item(@history, called, parameters, @class_of(module, local_name)),
    parameters,
    keeps_older,
  }
}

// An earlier run may have written a note for a parameter that the item only had under another name.
fn Catalog.parameters_ever(self, called: [Text]) -> List<Text> {
  var ever_called = copy called, found = List<Text>()
  for name in called {
    for sighting in @history.trace_of(name) {
      if sighting is some(seen) and not ever_called.has(seen.name) { ever_called.push(seen.name) }
    }
  }

  for known in ever_called {
    for parameter in @parameters_of(known) { found.push_unique(parameter) }
  }

  found
}

// Returns the public name of a member's class, if that has notes which can speak for the member.
fn Catalog.class_of(self, module: Str, local_name: Str) -> Str? {
  class = try @names_of(module, try names.owner(local_name)).first()
  if @history.is_current(class) { class } else { none }
}
