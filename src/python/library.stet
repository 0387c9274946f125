// Finds the definition that a public name stands for. A file is only read if a name leads to it, so
// tests and other packages in the same folder don't matter.
part inheritance

import ../names
import ./comments { Edit }
import ./imports { Import }
import ./outline { Definition, Outline }
import ./tokens

pub data Module { file: Text, source: Text, outline: Outline }

// `locate` words a position in the source, for a syntax error.
fn Module.of(file: Str, take source: Text, locate: fn(Str, Size) -> Text) -> Module {
  found = Outline.of(source) catch tokens.SyntaxError(e) {
    fail BadSource { location: locate(source, e.at), reason: e.reason }
  }

  Module { file, source, outline: found }
}

// The module as it would be after the edits, which are in order.
pub fn Module.after(self, edits: [Edit]) -> Module {
  Module.of(@file, comments.apply(@source, edits), (_, at) => @location_before(edits, at))
}

// FILE:LINE in this module, for the byte that the edits would leave at `at`.
pub fn Module.location_before(self, edits: [Edit], at: Size) -> Text {
  location(@file, @source, comments.position_before(edits, at))
}

// FILE:LINE, for the byte at `at`.
fn location(file: Str, source: Str, at: Size) -> Text {
  "{file}:{source.bytes[..at].count(byte => byte == '\n') + 1}"
}

pub type Library {
  // By module name.
  files: Map<Text, Text>,
  // Those that have been read.
  modules: Map<Text, Module> = Map(),
  // For each class that has been asked about, itself and then its ancestors.
  orders: Map<Place, List<Ancestor>> = Map(),
  // Each of a class's members asks for the class again.
  resolved: Map<Lead, Found> = Map(),
}

// A definition, by its module and its name there.
pub data Place { module: Text, local_name: Text }

pub fn Place.member(self, leaf: Str) -> Place {
  Place { module: @module, local_name: "{@local_name}.{leaf}" }
}

pub data BadSource { location: Text, reason: Text }

// `files` are paths such as shapes/circle.py, from the folder where imports start.
pub fn Library.new(files: [Text]) -> Library {
  var library = Library { files: Map() }
  for file in files {
    stem = file.strip_suffix(".py") else continue
    if stem.has('.') { continue }
    module = stem.trim_suffix("/__init__").replace("/", ".")

    // A package hides a module of the same name.
    if is_package(file) or not library.files.has(module) { library.files[module] = file }
  }

  library
}

pub fn is_package(file: Str) -> Bool { file.ends_with("/__init__.py") }

// Leaves out a file whose name isn't an identifier, or whose folder a module of that name hides.
pub fn Library.importable_modules(self) -> List<Text> {
  @files.keys().filter(module => {
    names.is_dotted(module)
      and names.lineage(module)[1..].all(outer => is_package(@files.get(outer) else return true))
  })
}

// A place to look. If `import *` led there, the module has to export the name.
// `is_imported` passes over the module's own definitions.
data Lead { place: Place, is_starred: Bool = false, is_imported: Bool = false }

fn Lead.to(name: Str) -> Lead {
  (top, inside) = name.cut('.')
  Lead { place: Place { module: top, local_name: inside else "" } }
}

// The definition that a name leads to, and whether it took an inherited member to get there.
pub data Found { place: Place, is_inherited: Bool }

// Follows imports, since a package often shows names that its private modules define, and then
// bases. With `skips_bad_bases`, a base that can't be read leaves the name with nothing inherited.
pub fn Library.find<E>(
  edit self,
  name: Str,
  read_file: fn(Str) -> Text fails E,
  skips_bad_bases: Bool = false,
) -> Found? {
  @look_up(Lead.to(name), sees_modules: false, skips_bad_bases, read_file)
}

fn Library.look_up<E>(
  edit self,
  lead: Lead,
  sees_modules: Bool,
  skips_bad_bases: Bool,
  read_file: fn(Str) -> Text fails E,
) -> Found? {
  direct = @search(lead, sees_modules, read_file)
  inherited = @inherited(lead, direct, read_file) catch e {
    if not skips_bad_bases { fail e }
    none
  }

  Found { place: try (inherited else direct), is_inherited: inherited is not none }
}

// Whether one of a module's own names stands for a definition, or for a module of the library.
pub fn Library.leads_somewhere<E>(
  edit self,
  module: Str,
  leaf: Str,
  read_file: fn(Str) -> Text fails E,
) -> Bool {
  place = Place { module, local_name: leaf }
  names.is_identifier(leaf)
    and @module(module).outline.namespaces.get("")?.has_lost(leaf) != true
    and (@search(Lead.to("{module}.{leaf}"), sees_modules: false, read_file) is not none
      or @search(Lead { place }, sees_modules: true, read_file)?.local_name == "")
}

// Follows a lead through imports, but not through bases.
// `sees_modules` also follows `import` statements, and finds a package that has no __init__.py.
fn Library.search<E>(
  edit self,
  start: Lead,
  sees_modules: Bool,
  read_file: fn(Str) -> Text fails E,
) -> Place? {
  var leads: List<Lead> = [start], tried = Set<Lead>()
  while leads.pop() is some(lead) {
    if tried.has(lead) { continue }
    tried.add(lead)

    place = lead.place
    (head, tail) = place.local_name.cut('.')
    var next = List<Lead>()
    @load(place.module, read_file)
    if @modules.get(place.module) is some(module) {
      if lead.is_starred and not module.outline.exports.includes(head) { continue }
      if lead.is_starred and module.outline.binding(head) is some(:guarded | :deleted) {
        // The star may not have taken it, so any other lead comes first.
        leads.insert(0, Lead { place })
        continue
      }

      if not lead.is_imported and module.outline.definitions.has(place.local_name) { return place }
      next = module.outline.imports.filter_map(entry => follow(entry, place, module.file))
      if sees_modules {
        next += module.outline.module_imports.filter_map(entry => follow(entry, place, module.file))
      }
    } else if sees_modules and head.is_empty() {
      if @files.any((inner, _) => names.is_within(inner, place.module)) { return place }
    }

    // The last lead is tried first. After `from .area import area`, `shapes.area` is the function,
    // but `shapes.area.square` is still in the module.
    if not head.is_empty() and not lead.is_starred {
      submodule = Place { module: "{place.module}.{head}", local_name: tail else "" }
      next.insert(if tail is none { 0 } else { next.size }, Lead { place: submodule })
    }

    leads.append(next)
  }

  none
}

// Returns where an import in `file` leads, if it can supply the name that's wanted at `place`.
fn follow(entry: Import, place: Place, file: Str) -> Lead? {
  is_starred = entry.name == "*"
  local_name: Text = if is_starred {
    place.local_name
  } else {
    (try names.rebased(place.local_name, entry.alias, entry.name)).trim_prefix(".")
  }

  Lead { place: Place { module: try entry.origin(file), local_name }, is_starred }
}

pub fn Library.has_file_for(self, module: Str) -> Bool { @files.has(module) }

pub fn Library.load<E>(edit self, module: Str, read_file: fn(Str) -> Text fails E) {
  if @modules.has(module) { return }
  file = @files.get(module) else return
  @modules[module] = Module.of(file, read_file(file), (source, at) => location(file, source, at))
}

// `name` is the module of a place that `find` returned.
pub fn Library.module(self, name: Str) -> read Module {
  @modules.get(name) else panic("a place's module has been read")
}

// The place's module has to have been read.
pub fn Library.definition(self, place: Place) -> read Definition? {
  @module(place.module).outline.definitions.get(place.local_name)
}
