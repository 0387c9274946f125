// Finds whose description a line of a comment is in. A description is indented under an entry,
// which is a `:param x:` field, or a line of NumPy's Parameters or of Google's `Args:`.
import ./directives { indentation, is_directive }
import ./names
import ./sections

// Returns the parameters whose entry the line is under. There are none if it's part of another
// directive or of a literal block. `parameters` are those that some release lists.
pub fn described_at(lines: [Text], at: Size, parameters: [Text]) -> List<Text> {
  require at < lines.size

  var found = List<Text>()
  for outer in reverse enclosing(lines, at) {
    line = lines[outer].trim()
    if is_directive(line) { return [] }
    if found.is_empty() and entry_at(lines, outer, parameters) is some(described) {
      found = described
    } else if line.ends_with("::") {
      return []
    }
  }

  found
}

// The lines that this one is indented under, innermost first.
fn enclosing(lines: [Text], at: Size) -> List<Size> {
  require at < lines.size

  var found = List<Size>(), depth = indentation(lines[at]).size
  for above, line in reverse lines[..at] {
    if not line.is_blank() and indentation(line).size < depth {
      found.push(above)
      depth = indentation(line).size
    }
  }

  found
}

// Returns none if the line isn't an entry.
fn entry_at(lines: [Text], at: Size, parameters: [Text]) -> List<Text>? {
  require at < lines.size

  if field_name(lines[at]) is some(field) {
    // The names come last, after any type.
    typed = outside_brackets(try field.strip_prefix("param ")).replace(", ", ",")
    return names_in(try typed.words().last(), parameters)
  }

  line = outside_brackets(lines[at])
  found = try names_in(line.cut(':').0, parameters)
  parent = enclosing(lines, at).first()
  if parent is some(above) and lines[above].trim() == "Args:" { return found }

  // Where entries aren't indented, a line such as "Returns:" may be among them.
  is_label = found is [name] and line.trim().trim_end_chars(":") == name and line.has(':')
  if is_label and not parameters.has(found[0]) { return none }

  is_entry = match sections.last_heading(lines, parent else 0, at) {
    some(heading) => heading is "Parameters" | "Other Parameters"
    none => parent is none and begins_with_unindented_args(lines)
  }

  if is_entry { found } else { none }
}

// Returns `param int x` for ":param int x: How many."
pub fn field_name(line: Str) -> Str? {
  (name, body) = (try line.trim().strip_prefix(":")).cut_text(": ")
  if body is none { name.strip_suffix(":") } else { name }
}

// A type's own commas and colons are inside its brackets.
fn outside_brackets(text: Str) -> Text {
  var kept = "", depth = 0
  for char in text.chars {
    match char {
      '(' | '[' => depth += 1
      ')' | ']' if depth > 0 => depth -= 1
      else => if depth == 0 { kept.push_char(char) }
    }
  }

  kept
}

// Reads a list such as `x, \*rest`. A name's stars are often escaped, or left out.
fn names_in(text: Str, parameters: [Text]) -> List<Text>? {
  var found = List<Text>()
  unescaped = text.replace("\\", "")
  for part in unescaped.split(',') {
    name = part.trim()
    if not names.is_parameter(name) { return none }
    similar = parameters.first_where(known => known.trim_chars("*") == name.trim_chars("*"))
    found.push(if similar is some(known) and not parameters.has(name) { known } else { name })
  }

  found
}

// If `Args:` comes right after a docstring's quotes, its entries may be what sets the margin.
pub fn begins_with_unindented_args(lines: [Text]) -> Bool {
  require not lines.is_empty()

  lines[0].trim() == "Args:"
    and lines[1..].first_where(line => not line.is_blank()) is some(next)
    and indentation(next) == indentation(lines[0])
}
