// Reads the statements by which one module passes on another's names.
import ./statements
import ./tokens { Token }

// One name in a `from` statement. `name` and `alias` are both * for all of a module's names. In an
// `import` statement, which binds the module itself, `name` is empty.
pub data Import {
  // The number of leading dots.
  level: Size,
  module: Text,
  name: Text,
  alias: Text,
}

// The module that it names, if it's in `file`. Returns none if that's above the top folder.
pub fn Import.origin(self, file: Str) -> Text? {
  if @level == 0 { return @module }

  // The first dot stands for the file's own folder.
  var parts = file.split('/').list()
  parts.truncate(try Size.of(parts.size - @level))
  if not @module.is_empty() { parts.push(@module) }
  parts.join(".")
}

// `statement` begins with `from`.
pub fn parse(statement: [Token]) -> List<Import> {
  words = statement.map(token => token.text).filter(word => word is not "(" | ")")
  keyword = words.find("import") else return []
  path = words[1..keyword].join("")
  module = path.trim_start_chars(".")
  level = path.size - module.size

  var found = List<Import>()
  for entry in words[keyword + 1..].split_where(word => word == ",") {
    match entry {
      [name] => found.push(Import { level, module, name, alias: name })
      [name, "as", alias] => found.push(Import { level, module, name, alias })
      else => {}
    }
  }

  found
}

// `statement` begins with `import`.
pub fn parse_modules(statement: [Token]) -> List<Import> {
  words = statement[1..].map(token => token.text)
  words.split_where(word => word == ",").filter_map(entry => match entry {
    [] => none
    [_, .., "as", alias] => Import {
      level: 0,
      module: entry[..entry.size - 2].join(""),
      name: "",
      alias,
    }
    [top, ..] => Import { level: 0, module: top, name: "", alias: top }
  })
}

// Which of a module's names `import *` takes, going by its `__all__`.
pub type Exports = undeclared | listed(Set<Text>) | computed

pub fn Exports.includes(self, name: Str) -> Bool {
  match self {
    :undeclared | :computed => not name.starts_with("_")
    :listed(names) => names.has(name)
  }
}

// `statement` begins with `__all__`. Only assigning plain strings, and adding more, is understood.
// What a branch assigns is added to what the others did.
pub fn Exports.after(take self, statement: [Token], is_in_branch: Bool) -> Exports {
  words = statement.map(token => token.text)
  value = statements.value(statement)
  is_assignment = words is [_, "=" | ":", ..]
  if is_assignment and value.is_empty() { return self }

  match take self {
    :undeclared if words is [_, "+", "=", ..] or is_assignment => with_strings(Set(), value)
    _ if is_assignment and not is_in_branch => with_strings(Set(), value)
    :listed(names) if is_assignment => with_strings(names, value)
    :listed(names) if words is [_, "+", "=", ..] | [_, ".", "append" | "extend", ..] =>
      with_strings(names, statement[3..])
    else => :computed
  }
}

fn with_strings(take names: Set<Text>, value: [Token]) -> Exports {
  for run in value.chunks_by(token => token.kind) {
    if run[0].kind is :word { return :computed }
    if run[0].kind is :symbol { continue }

    // Python joins strings that have no comma between them.
    var name = ""
    for token in run { name.add(token.plain_text() else return :computed) }
    names.add(name)
  }

  :listed(names)
}
