fn split_up(source: Str) -> List<Text> {
  lines(source).map(line => "{line.indent}{line.tokens.map(token => token.text).join("|")}")
}

test "brackets and backslashes join lines, and comments and blank lines are dropped" {
  expect split_up("\u{feff}f(a,  # it's\r\n b)\r\n\r\n  # no\n\tx = \\\r\n é")
    == ["f|(|a|,|b|)", "\tx|=|é"]
}

test "a string is one token, whatever it holds" {
  literal = each(
    `"it's # ("`,
    `''`,
    `r'\''`,
    `Rb"\\"`,
    "'''a\ndef f():\n'' '''",
    "'a\\\r\nb'",
    `f"{{"`,
    `f"{x["#"]:'>{w}} \N{DASH}"`,
    `rf"\{x:#x}"`,
    "f'\{x  # it's\n}'",
  )

  expect split_up("x = {literal} or y") == ["x|=|{literal}|or|y"]
}

expect split_up(`x or"{"`) == [`x|or|"{"`]

test "what is left open is refused" {
  expect lines("x = {each("(", ")", "'a\n'", "'''a", "'\\", "f'\{", "\ry")}") fails SyntaxError {
    at: 4,
    ..,
  }
}

table Piece       | text: Str {
  quote           | "'"
  triple          | "'''"
  prefix          | "f"
  open            | `{`
  close           | "}"
  colon           | ":"
  backslash       | "\\"
  hash            | "#"
  newline         | "\n"
  carriage_return | "\r"
  accent          | "é"
}

test "any source is split or refused" (pieces: List<Piece>) {
  source = pieces.map(piece => piece.text).join("")
  found = lines(source) catch SyntaxError { .. } { return }
  expect found.all(
    line => line.tokens.all(token => line.start <= token.start < token.end() <= line.end)
  )
}
