// Works out which names a module offers to its users.
import ../names
import ./library { Library, is_package }

pub fn is_public_module(module: Str) -> Bool {
  module.split('.').list()[1..].all(part => is_public(part) and part is not "tests" | "conftest")
}

pub fn is_public(leaf: Str) -> Bool { names.is_identifier(leaf) and not leaf.starts_with("_") }

// `is_declared` says whether the names come from an `__all__`. Some may lead nowhere, or to a
// module.
pub data Offer { leaves: List<Text>, is_declared: Bool = false }

// `name` has to be one of the library's modules.
pub fn Offer.of<E>(edit sources: Library, name: Str, read_file: fn(Str) -> Text fails E) -> Offer {
  sources.load(name, read_file)
  module = sources.module(name)
  if module.outline.exports is :listed(declared) {
    return Offer { leaves: declared.keys(), is_declared: true }
  }

  if is_package(module.file) {
    var visited = Starred()
    return Offer { leaves: starred_names(edit sources, name, edit visited, read_file).keys() }
  }

  bound = module.outline.names_in("")
  Offer { leaves: bound.filter(leaf => is_public(leaf) and module.outline.definitions.has(leaf)) }
}

// What `import *` takes from each module that has been visited.
type Starred = Map<Text, Set<Text>>

fn starred_names<E>(
  edit sources: Library,
  name: Str,
  edit visited: Starred,
  read_file: fn(Str) -> Text fails E,
) -> Set<Text> {
  if visited.get(name) is some(known) { return known }
  if not sources.has_file_for(name) { return Set() }

  sources.load(name, read_file)
  module = sources.module(name)
  if module.outline.exports is :listed(declared) { return declared }

  // Imports that go round in a circle get only the module's own names.
  var found = Set.of(module.outline.names_in("").filter(leaf => is_public(leaf)))
  visited[name] = found

  file = copy module.file
  for star in copy (module.outline.namespaces.get("")?.stars else []) {
    origin = star.entry.origin(file) else continue
    taken = starred_names(edit sources, origin, edit visited, read_file)
    found.add_all(taken.filter(leaf => is_public(leaf) and not star.deleted.has(leaf)))
  }

  visited[name] = found
  found
}
