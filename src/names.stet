// The names of items. A class is `shapes.Circle`, its method is `shapes.Circle.area`, and that
// method's parameter is `shapes.Circle.area(units)`.

// Every byte outside ASCII counts as a letter.
pub fn is_identifier_byte(byte: u8) -> Bool {
  byte.is_letter() or byte.is_digit() or byte == '_' or byte >= 128
}

pub fn is_identifier(text: Str) -> Bool {
  not text.is_empty()
    and not text[0].is_digit()
    and text.bytes.all(is_identifier_byte)
    and not text.char_list().any(char => char.is_space() or char.is_unsafe_to_print())
}

pub fn is_dotted(text: Str) -> Bool { text.split('.').all(part => is_identifier(part)) }

// The stars of `*args` and `**options` are part of their names.
pub fn is_parameter(text: Str) -> Bool { is_identifier(text.trim_prefix("*").trim_prefix("*")) }

pub fn is_valid(name: Str) -> Bool {
  (function, rest) = name.cut('(')
  bracketed = rest else return is_dotted(name)
  is_dotted(function) and bracketed.strip_suffix(")") is some(parameter) and is_parameter(parameter)
}

pub fn of_parameter(function: Str, parameter: Str) -> Text { "{function}({parameter})" }

// Returns none if the name isn't a parameter's.
pub fn parameter_in(name: Str) -> Str? { name.cut('(').1?.trim_suffix(")") }

// The function, class or module that holds the item.
pub fn owner(name: Str) -> Str? {
  (before, after) = if name.has('(') { name.cut('(') } else { name.cut_last('.') }
  if after is none { none } else { before }
}

// What the item is called inside its owner.
pub fn leaf(name: Str) -> Str { parameter_in(name) else name.cut_last('.').1 else name }

// The name itself, then its owner, and so on outward.
pub fn lineage(name: Str) -> List<Str> {
  var found: List<Str> = [name], current = name
  while owner(current) is some(outer) {
    found.push(outer)
    current = outer
  }

  found
}

// The leaves of its lineage.
pub fn parts(name: Str) -> List<Str> { lineage(name).map(outer => leaf(outer)) }

// The name itself, and those of its owners that are inside `outer`.
pub fn lineage_below(name: Str, outer: Str) -> List<Str> {
  lineage(name).filter(found => found == name or found.size > outer.size)
}

// What `outer` calls its member that is, or holds, `name`.
pub fn member_of(outer: Str, name: Str) -> Str {
  name.trim_prefix(outer).trim_prefix(".").cut('(').0.cut('.').0
}

// Whether `name` is `outer`, or something inside it.
pub fn is_within(name: Str, outer: Str) -> Bool {
  claim result
    == (name == outer
      or (name.size > outer.size and name.starts_with(outer) and name[outer.size] is '.' | '('))

  rest = name.strip_prefix(outer) else return false
  rest.is_empty() or rest[0] is '.' | '('
}

// What `name` becomes when `from` is renamed to `to`. Returns none if that doesn't affect it.
pub fn rebased(name: Str, from: Str, to: Str) -> Text? {
  claim (result is not none) == is_within(name, from)
  claim if result is some(renamed) { renamed.bytes == to.bytes + name.bytes[from.size..] }

  if is_within(name, from) { "{to}{name.trim_prefix(from)}" } else { none }
}

expect lineage("a.B.f(x)") == ["a.B.f(x)", "a.B.f", "a.B", "a"]
expect lineage_below("a.B.f(x)", "a") == ["a.B.f(x)", "a.B.f", "a.B"]
expect member_of("a", "a.B.f(x)") == "B" and member_of("a.B", "a.B.f(x)") == "f"
expect leaf("a.f(*x)") == "*x" and leaf("a.f") == "f" and leaf("a") == "a"
expect rebased("a.B.f(x)", "a.B", "c.D") == "c.D.f(x)"
expect rebased("a.Box", "a.B", "c.D") is none
expect is_valid("café.f(**x)") and not is_valid("a.f(x") and not is_valid("a..f")
