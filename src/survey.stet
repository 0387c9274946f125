// Works out a release's listing from its source.
import ./names
import ./python/library { Library, Place }
import ./python/offers { Offer }
import ./python/outline { Definition }

pub data Survey { lines: List<Text> = [], warnings: List<Text> = [] }

// The source has no top package or lone module of that name.
pub data NoSuchPackage { name: Text }

pub fn Survey.of<E>(top: Str, files: [Text], read_file: fn(Str) -> Text fails E) -> Survey {
  own_files = files.filter(file => file == "{top}.py" or file.starts_with("{top}/"))
  var sources = Library(own_files), survey = Survey {}, pending = List<Text>()
  modules = sources.importable_modules()
  if modules.is_empty() or not names.is_identifier(top) { fail NoSuchPackage { name: top } }

  for module in modules.filter(name => offers.is_public_module(name)) {
    offer = Offer.of(edit sources, module, read_file)
    for leaf in offer.leaves {
      name = "{module}.{leaf}"
      if offer.is_declared and not leads_somewhere(edit sources, module, leaf, read_file) {
        survey.warnings.push("{name} is in __all__, but leads to no definition or module in {top}")
      } else {
        pending.push(name)
      }
    }
  }

  // Each line describes what annotating would find for that name.
  var seen = Set<Text>()
  while pending.pop() is some(name) {
    if not seen.add(name) { continue }
    place = sources.find(name, read_file) else continue
    if place.local_name.is_empty() { continue }

    survey.lines.push(line_for(name, sources, place))
    for leaf in sources.module(place.module).outline.names_in(place.local_name) {
      if offers.is_public(leaf) { pending.push("{name}.{leaf}") }
    }
  }

  survey.lines.sort()
  survey
}

fn leads_somewhere<E>(
  edit sources: Library,
  module: Str,
  leaf: Str,
  read_file: fn(Str) -> Text fails E,
) -> Bool {
  names.is_identifier(leaf)
    and sources.module(module).outline.binding(leaf) is not some(:deleted)
    and (sources.find("{module}.{leaf}", read_file) is not none
      or sources.is_module(Place { module, local_name: leaf }, read_file))
}

fn line_for(name: Str, sources: Library, place: Place) -> Text {
  definition = sources.definition(place) else panic("a place that was found has a definition")
  constructor = sources.definition(place.member("__init__"))
  signatures = signatures_of(definition)
    + if constructor is some(own) { signatures_of(own) } else { [] }
  if signatures.is_empty() { name } else { "{name}({combined(signatures).join(", ")})" }
}

fn signatures_of(definition: Definition) -> List<List<Text>> {
  definition.variants.filter_map(variant => if variant.shape is :function(parameters) {
    copy parameters
  } else {
    none
  })
}

// In order of first appearance.
fn combined(signatures: [List<Text>]) -> List<Text> {
  var found = List<Text>()
  for parameter in signatures.flatten() { found.push_unique(parameter) }
  found
}
