// Reads what a `def` or `class` line and its decorators say about the definition.
import ../names
import ./tokens { Line, Token }

pub type Shape =
  // A constant, an attribute, a property or a module.
  | value
  // The parameters are those that a listing shows.
  | function(parameters: List<Text>)
  // The bases are dotted names, as they're written.
  | class(bases: List<Text>)

// What a line defines, if it's the header of a class or a function.
pub fn defined_name(line: [Token]) -> Str? {
  match line[0].text {
    "def" | "class" => line.get(1)?.text
    "async" if line.get(1)?.text == "def" => line.get(2)?.text
    else => none
  }
}

// `name` is its last name. It's bare if nothing follows that, such as a call's brackets.
pub data Decorator { name: Str, is_bare: Bool }

// Those of the definition that follows these lines, innermost first.
pub fn decorators_after(lines: [Line]) -> List<Decorator> {
  var found = List<Decorator>()
  for line in reverse lines {
    if line.tokens[0].text != "@" { break }
    at = line.tokens.find_last_where(token => token.depth == 0 and token.kind is :word)
      else continue
    found.push(Decorator { name: line.tokens[at].text, is_bare: at == line.tokens.size - 1 })
  }

  found
}

pub fn is_deprecated(decorators: [Decorator]) -> Bool {
  decorators.any(decorator => decorator.name == "deprecated")
}

pub fn function_shape(header: [Token], decorators: [Decorator], is_method: Bool) -> Shape {
  if is_method and decorators.any(decorator => makes_property(decorator.name)) { return :value }

  :function(
    passed_parameters(header, decorators, is_method)
      .filter(name => names.is_parameter(name) and not name.trim_chars("*").starts_with("_"))
  )
}

// The parameters that a caller passes, and any bare `*`.
fn passed_parameters(header: [Token], decorators: [Decorator], is_method: Bool) -> List<Text> {
  var parameters = bracketed_entries(header).filter_map(entry => parameter_in(entry))
  is_static = decorators.any(decorator => decorator.name.ends_with("staticmethod"))

  // `*args` takes more than `self`, so it stays.
  if is_method and not is_static and parameters.first()?.starts_with("*") == false {
    _ = parameters.remove(0)
  }

  parameters
}

// Whether it looks like one of PLY's rules, whose docstring is a regular expression or a grammar.
pub fn is_parser_rule(
  leaf: Str,
  header: [Token],
  decorators: [Decorator],
  is_method: Bool,
) -> Bool {
  if not leaf.starts_with("t_") and not leaf.starts_with("p_") { return false }

  // A rule in a class may have no `self`, or call it something else.
  [false, is_method].any(has_receiver => {
    others = passed_parameters(header, decorators, has_receiver)
      .filter(name => name != "self" and name != "*")
    others is [only] and only[..] is "t" | "p"
  })
}

// What a method calls `self`.
pub fn receiver(header: [Token]) -> Text? { parameter_in(try bracketed_entries(header).first()) }

fn makes_property(decorator: Str) -> Bool {
  decorator.ends_with("property") or decorator is "getter" | "setter" | "deleter"
}

// The name that an entry begins with, and its stars. A bare `*` counts, and a `/` doesn't.
fn parameter_in(entry: [Token]) -> Text? {
  match entry.first_items(3).map(token => token.text) {
    [] | ["/"] => none
    ["*", "*", name] => "**{name}"
    ["*", name, ..] => "*{name}"
    [name, ..] => name
  }
}

pub fn class_shape(header: [Token]) -> Shape {
  :class(bracketed_entries(header).filter_map(entry => class_named_by(entry)))
}

// Reads `B`, `module.B` or `B[T]`. Returns none for anything else, such as a call or `metaclass=M`.
pub fn class_named_by(expression: [Token]) -> Text? {
  depth = (try expression.first()).depth
  outermost = expression.filter(token => token.depth == depth)
  if outermost.chunks_by(token => token.kind).any(run => run.size > 1 and run[0].kind is :word) {
    return none
  }

  joined = outermost.map(token => token.text).join("")
  name = joined.trim_suffix("[]")
  if names.is_dotted(name) { name } else { none }
}

// What's between the commas in a header's round brackets.
fn bracketed_entries(header: [Token]) -> List<[Token]> {
  var entries = List<[Token]>(), start: Size? = none, open_lambdas = 0
  for at, token in header {
    match (token.depth, token.text) {
      (0, ":") => break
      (0, "(") => start = at + 1
      // A lambda's own commas aren't in brackets.
      (1, "lambda") => open_lambdas += 1
      (1, ":") if open_lambdas > 0 => open_lambdas -= 1
      (1, ",") | (0, ")") if open_lambdas == 0 => {
        entries.push(header[(start else continue)..at])
        if token.depth == 0 { break }
        start = at + 1
      }
      else => {}
    }
  }

  entries
}
