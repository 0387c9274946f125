// Reads the statements that decide which names a module ends up with.
import ./tokens { Token }

const block_keywords: List<Text> = [
  "async", "class", "def", "elif", "else", "except", "finally", "for", "if", "try", "while", "with",
]

// Where the colon is, if the line begins a block.
fn header_end(line: [Token]) -> Size? {
  if not block_keywords.any(keyword => keyword == line[0].text) { return none }
  for at, token in line {
    if token.depth == 0 and token.text == ":" and line.get(at + 1)?.text != "=" { return at }
  }

  none
}

pub fn is_header(line: [Token]) -> Bool { header_end(line) is not none }

// The statements on a line, apart from the header of a block.
pub fn split(line: [Token]) -> List<[Token]> {
  body = if header_end(line) is some(colon) { line[colon + 1..] } else { line }
  body.split_where(token => token.text == ";").filter(statement => not statement.is_empty())
}

// Whether a line begins a block that doesn't run when the module is imported.
pub fn is_guard(line: [Token]) -> Bool {
  if line[0].text is not "if" | "elif" { return false }

  colon = header_end(line) else return false
  match line[1..colon].map(token => token.text).filter(word => word is not "(" | ")") {
    ["TYPE_CHECKING"] | [_, ".", "TYPE_CHECKING"] => true
    ["__name__", "=", "=", other] | [other, "=", "=", "__name__"] =>
      other is `"__main__"` | "'__main__'"
    else => false
  }
}

// The words of what a statement assigns or declares, if it begins with a single `a` or `a.b`.
pub fn leading_target(statement: [Token]) -> List<Str>? {
  match statement.first_items(5).map(token => token.text) {
    ["lambda", ..] | [_, "=", "=", ..] | [_, ".", _, "=", "="] => none
    [leaf, "=" | ":", ..] | ["type", leaf, "=" | "[", ..] => [leaf]
    [owner, ".", leaf, "=" | ":", ..] => [owner, ".", leaf]
    else => none
  }
}

// The words of everything that a statement assigns with `=`, as `a = b, c = 1, 2` does.
pub fn assigned(statement: [Token]) -> List<List<Str>> {
  var found = List<List<Str>>(), start: Size = 0
  for at, token in statement {
    if token.depth > 0 { continue }
    if token.text is "lambda" | ":" { break }
    if token.text != "=" { continue }

    // It may be part of an operator, such as == or +=.
    if at == start or statement.get(at + 1)?.text == "=" { break }
    before = statement[at - 1]
    if before.kind is :symbol and before.text is not ")" | "]" | "," { break }

    for target in take targets(statement[start..at]) { found.push_unique(target) }
    start = at + 1
  }

  found
}

// Whether a statement on the line sets or extends `__slots__` with a string that names `__doc__`.
pub fn gives_doc_slot(line: [Token]) -> Bool {
  line.any(token => token.text == "__slots__")
    and split(line).any(statement => is_doc_slot(statement))
}

fn is_doc_slot(statement: [Token]) -> Bool {
  if statement[0].text != "__slots__" and not assigned(statement).has(["__slots__"]) {
    return false
  }

  for at in 1..statement.size {
    // A dictionary's values only describe its slots.
    if statement[at - 1].text == ":" { continue }

    // A string of several names may be split.
    text = statement[at].plain_text() else continue
    if text.replace(",", " ").words().has("__doc__") { return true }
  }

  false
}

// What follows the first `=`, if there is one.
pub fn value(statement: [Token]) -> [Token] {
  equals = statement.find_where(token => token.depth == 0 and token.text == "=")
  statement[(equals else statement.size - 1) + 1..]
}

// The words of each target in a list such as `a, (self.b, *c)`.
pub fn targets(list: [Token]) -> List<List<Str>> {
  var found = List<List<Str>>(), pending: List<[Token]> = [list]
  while pending.pop() is some(group) {
    depth = group.first()?.depth else continue
    parts = group.split_where(token => token.depth == depth and token.text is "," | "*")
    if parts.size > 1 {
      pending.append(parts.reversed())
    } else if group[0].text is "(" | "[" and group.count(token => token.depth == depth) == 2 {
      pending.push(group[1..group.size - 1])
    } else {
      found.push(group.map(token => token.text))
    }
  }

  found
}
