// Reads the statements by which one module passes on another's names.
import ./tokens { Token }

// One name in a `from` statement. `name` and `alias` are both * for all of a module's names.
pub data Import {
  // The number of leading dots.
  level: Size,
  module: Text,
  name: Text,
  alias: Text,
}

// `statement` begins with `from`.
pub fn parse(statement: [Token]) -> List<Import> {
  words = statement.map(token => token.text).filter(word => word is not "(" | ")")
  keyword = words.find("import") else return []
  path = words[1..keyword].join("")
  module = path.trim_start_chars(".")
  level = path.size - module.size

  var found = List<Import>()
  for entry in words[keyword + 1..].split_where(word => word == ",") {
    match entry {
      [name] => found.push(Import { level, module, name, alias: name })
      [name, "as", alias] => found.push(Import { level, module, name, alias })
      else => {}
    }
  }

  found
}

// Which of a module's names `import *` takes, going by its `__all__`.
pub type Exports = undeclared | listed(Set<Text>) | computed

pub fn Exports.includes(self, name: Str) -> Bool {
  match self {
    :undeclared | :computed => not name.starts_with("_")
    :listed(names) => names.has(name)
  }
}

// `statement` begins with `__all__`. Only a single assignment of plain strings is understood.
pub fn Exports.after(self, statement: [Token]) -> Exports {
  equals = statement.find_where(token => token.text == "=") else return :computed
  value = statement[equals + 1..]
  if self is not :undeclared or value.any(token => token.kind is :word) { return :computed }
  strings = value.filter(token => token.kind is :string)
  :listed(Set.of(strings.map(token => copy token.text.trim_chars(quotes))))
}

const quotes = ascii_set(`"'`)
