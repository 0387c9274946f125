// Reads the statements that decide which names a module ends up with.
import ./tokens { Token }

// Whether a line begins a block that doesn't run when the module is imported.
pub fn is_guard(line: [Token]) -> Bool {
  if line[0].text is not "if" | "elif" { return false }

  colon = line.find_where(token => token.depth == 0 and token.text == ":") else return false
  match line[1..colon].map(token => token.text).filter(word => word is not "(" | ")") {
    ["TYPE_CHECKING"] | [_, ".", "TYPE_CHECKING"] => true
    ["__name__", "=", "=", other] | [other, "=", "=", "__name__"] =>
      other is `"__main__"` | "'__main__'"
    else => false
  }
}

// The words of each target in a list such as `a, (self.b, *c)`.
pub fn targets(list: [Token]) -> List<List<Str>> {
  var found = List<List<Str>>(), pending: List<[Token]> = [list]
  while pending.pop() is some(group) {
    depth = group.first()?.depth else continue
    parts = group.split_where(token => token.depth == depth and token.text is "," | "*")
    if parts.size > 1 {
      pending.append(parts.reversed())
    } else if group[0].text is "(" | "[" and group.count(token => token.depth == depth) == 2 {
      pending.push(group[1..group.size - 1])
    } else {
      found.push(group.map(token => token.text))
    }
  }

  found
}
