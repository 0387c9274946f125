// Reads the statements by which one module passes on another's names.
import ./tokens { Token }

// One name in a `from` statement. `name` and `alias` are both * for all of a module's names. In an
// `import` statement, which binds the module itself, `name` is empty.
pub data Import {
  // The number of leading dots.
  level: Size,
  module: Text,
  name: Text,
  alias: Text,
}

// The module that it names, if it's in `file`. Returns none if that's above the top folder.
pub fn Import.origin(self, file: Str) -> Text? {
  if @level == 0 { return @module }

  // The first dot stands for the file's own folder.
  var parts = file.split('/').list()
  parts.truncate(try Size.of(parts.size - @level))
  if not @module.is_empty() { parts.push(@module) }
  parts.join(".")
}

// `statement` begins with `from`.
pub fn parse(statement: [Token]) -> List<Import> {
  words = statement.map(token => token.text).filter(word => word is not "(" | ")")
  keyword = words.find("import") else return []
  path = words[1..keyword].join("")
  module = path.trim_start_chars(".")
  level = path.size - module.size

  var found = List<Import>()
  for entry in words[keyword + 1..].split_where(word => word == ",") {
    match entry {
      [name] => found.push(Import { level, module, name, alias: name })
      [name, "as", alias] => found.push(Import { level, module, name, alias })
      else => {}
    }
  }

  found
}

// `statement` begins with `import`.
pub fn parse_modules(statement: [Token]) -> List<Import> {
  words = statement[1..].map(token => token.text)
  words.split_where(word => word == ",").filter_map(entry => match entry {
    [] => none
    [_, .., "as", alias] => Import {
      level: 0,
      module: entry[..entry.size - 2].join(""),
      name: "",
      alias,
    }
    [top, ..] => Import { level: 0, module: top, name: "", alias: top }
  })
}

// Which of a module's names `import *` takes, going by its `__all__`.
pub type Exports = undeclared | listed(Set<Text>) | computed

pub fn Exports.includes(self, name: Str) -> Bool {
  match self {
    :undeclared | :computed => not name.starts_with("_")
    :listed(names) => names.has(name)
  }
}

// `statement` begins with `__all__`. Only assigning plain strings once, and adding more, is
// understood.
pub fn Exports.after(take self, statement: [Token]) -> Exports {
  words = statement.map(token => token.text)
  match take self {
    :undeclared if words.find("=") is some(equals) => with_strings(Set(), statement[equals + 1..])
    :listed(names) if words is [_, "+", "=", ..] | [_, ".", "append" | "extend", ..] =>
      with_strings(names, statement[3..])
    else => :computed
  }
}

fn with_strings(take names: Set<Text>, value: [Token]) -> Exports {
  for token in value {
    if token.kind is :word { return :computed }
    if token.kind is :string { names.add(token.text.trim_chars(quotes)) }
  }

  :listed(names)
}

const quotes = ascii_set(`"'`)
