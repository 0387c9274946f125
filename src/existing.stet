// Finds the notes that a comment already has, and what each is about.
import ./directives { Directive, Topic, indentation }
import ./entries

// A directive that the comment has, at its lines `start..end`.
pub data Existing {
  start: Size,
  end: Size,
  directive: Directive,
  topic: Topic,
  // Whether it's in a parameter's description, and not at the margin.
  is_nested: Bool,
}

// `parameters` are those that some release lists for the item.
pub fn find_directives(lines: [Text], margin: Str, parameters: [Text]) -> List<Existing> {
  claim every listed in result {
    listed.start < listed.end <= lines.size
      and listed.directive.lines == lines[listed.start..listed.end]
      and Directive.parse(lines[listed.start..], indentation(lines[listed.start]))
        == listed.directive
      and listed.is_nested == (indentation(lines[listed.start]) != margin)
      and if listed.is_nested {
        described = entries.described_at(lines, listed.start, parameters)
        listed.directive.topic_under(described, parameters) == listed.topic
      } else {
        listed.topic == listed.directive.topic(parameters)
      }
  }

  var found = List<Existing>()
  for start in 0..lines.size {
    directive = Directive.parse(lines[start..], indentation(lines[start])) else continue
    is_nested = indentation(lines[start]) != margin
    topic = if is_nested {
      described = entries.described_at(lines, start, parameters)
      directive.topic_under(described, parameters) else continue
    } else {
      directive.topic(parameters)
    }

    found.push(Existing { start, end: start + directive.lines.size, topic, directive, is_nested })
  }

  found
}
