// Finds a comment's underlined headings, which begin its sections in NumPy's style.
import ./directives { indentation, is_directive }

// Returns where the first underlined heading is, or else the end. A note after that would be read
// as part of a section.
pub fn end_of_description(lines: [Text], margin: Str) -> Size {
  for at in 0..lines.size - 1 {
    is_underlined = is_underline(lines[at + 1])

    // Any other heading on the first line is a title.
    may_be_section = if at == 0 {
      numpy_sections.has(lines[0].trim())
    } else {
      lines[at - 1].is_blank() and not lines[at].is_blank()
    }

    is_example = lines[at].trim().starts_with(">>>")
    if is_underlined and may_be_section and not is_example and indentation(lines[at]) == margin {
      return at
    }
  }

  lines.size
}

const numpy_sections: List<Text> = [
  "Attributes", "Examples", "Methods", "Notes", "Other Parameters", "Parameters", "Raises",
  "Receives", "References", "Returns", "See Also", "Warnings", "Warns", "Yields",
]

// The last heading that's underlined in `from..at`, apart from any that's deeper than line `at`.
pub fn last_heading(lines: [Text], from: Size, at: Size) -> Str? {
  require at < lines.size

  for rule in reverse max(from, 1)..at {
    title = lines[rule - 1]
    if not is_underline(lines[rule]) or title.is_blank() or is_directive(title) { continue }

    depth = indentation(title).size
    if depth == indentation(lines[rule]).size and depth <= indentation(lines[at]).size {
      return title.trim()
    }
  }

  none
}

fn is_underline(line: Str) -> Bool {
  rule = line.trim()
  rule.size >= 3 and rule.bytes.all(byte => byte is '-' | '=')
}
