// Words the line that a listing has for one definition.
import ./existing { find_directives }
import ./python/library { Library, Place }

// Which deprecation marks one statement calls for.
data Marks { is_marked: Bool, parameters: List<Text> }

// `constructor` is the `__init__` that a class has or inherits.
pub fn line_for(name: Str, sources: Library, place: Place, constructor: Place?) -> Text {
  var signatures = signatures_at(sources, place)
  if constructor is some(found) { signatures.append(signatures_at(sources, found)) }
  parameters = combined(signatures)

  var marks = marks_at(sources, place, parameters)
  if constructor is some(found) {
    from_constructor = shared(marks_at(sources, found, parameters)).parameters
    for edit own in marks { own.parameters.append(from_constructor) }
  }

  agreed = shared(marks)
  entries = parameters.map(parameter => marked(parameter, agreed.parameters.has(parameter)))
  has_brackets = constructor is not none or not signatures.is_empty()
  marked(if has_brackets { "{name}({entries.join(", ")})" } else { name }, agreed.is_marked)
}

fn marked(text: Str, is_marked: Bool) -> Text {
  if is_marked { "{text} deprecated" } else { text }
}

fn signatures_at(sources: Library, place: Place) -> List<List<Text>> {
  definition = sources.definition(place) else panic("a place that was found has a definition")
  definition.variants.filter_map(variant => {
    :function(parameters) = variant.shape else return none
    copy parameters
  })
}

// In order of first appearance.
fn combined(signatures: [List<Text>]) -> List<Text> {
  claim every name: Text {
    result.has(name) == any signature in signatures { signature.has(name) }
  }

  claim every name in result { result.count(other => other == name) == 1 }

  var found = List<Text>()
  for signature in signatures {
    for parameter in signature { found.push_unique(parameter) }
  }

  found
}

// The comments are read just as annotating would read them, so that it keeps the marks.
fn marks_at(sources: Library, place: Place, parameters: [Text]) -> List<Marks> {
  definition = sources.definition(place) else panic("a place that was found has a definition")
  definition.variants.map(variant => {
    comment = variant.site.comment(sources.module(place.module).source)
    deprecations = find_directives(comment.lines, comment.margin, parameters)
      .filter(found => found.directive.kind is :deprecated)
    Marks {
      is_marked: variant.has_deprecated_decorator
        or deprecations.any(found => found.topic.parameter is none),
      parameters: deprecations.filter_map(found => copy found.topic.parameter),
    }
  })
}

// A mark needs every one of a name's definitions.
fn shared(marks: [Marks]) -> Marks {
  require not marks.is_empty()

  claim result.is_marked == every own in marks { own.is_marked }
  claim every name: Text {
    result.parameters.has(name) == every own in marks { own.parameters.has(name) }
  }

  Marks {
    is_marked: marks.all(own => own.is_marked),
    parameters: marks[0].parameters.filter(name => marks.all(own => own.parameters.has(name))),
  }
}
