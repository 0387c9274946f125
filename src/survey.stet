// Works out a release's listing from its source.
import ./listing_line { line_for }
import ./names
import ./python/library { Library, Place }
import ./python/offers { Offer }

pub data Survey { lines: List<Text> = [], warnings: List<Text> = [] }

// The source has no top package or lone module of that name.
pub data NoSuchPackage { name: Text }

pub fn Survey.of<E>(top: Str, files: [Text], read_file: fn(Str) -> Text fails E) -> Survey {
  claim if succeeds { result.lines.is_sorted() }

  own_files = files.filter(file => file == "{top}.py" or file.starts_with("{top}/"))
  var sources = Library(own_files), survey = Survey {}
  modules = sources.importable_modules()
  if modules.is_empty() or not names.is_identifier(top) { fail NoSuchPackage { name: top } }

  // Each name that is still to be listed, with the classes that it's inside.
  var pending = List<(Text, List<Place>)>()
  for module in modules.filter(name => offers.is_public_module(name)) {
    offer = Offer.of(edit sources, module, read_file)
    for leaf in offer.leaves {
      name = "{module}.{leaf}"
      if offer.is_declared and not sources.leads_somewhere(module, leaf, read_file) {
        survey.warnings.push("{name} is in __all__, but leads to no definition or module in {top}")
      } else {
        pending.push((name, []))
      }
    }
  }

  // Each line describes what annotating would find for that name.
  var seen = Set<Text>()
  while pending.pop() is some((name, holders)) {
    if not seen.add(name) { continue }
    found = sources.find(name, read_file) else continue
    place = found.place
    if place.local_name.is_empty() { continue }

    constructor = sources.find_member(place, "__init__", read_file)
    survey.lines.push(line_for(name, sources, place, constructor))

    // A class that inherits itself as a member would have no end of names.
    if holders.has(place) { continue }
    for leaf in sources.members(place, read_file) {
      if offers.is_public(leaf) { pending.push(("{name}.{leaf}", holders + [place])) }
    }
  }

  survey.lines.sort()
  survey
}
