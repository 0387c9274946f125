// Whose description the comment's last line is in.
fn described(comment: Str) -> List<Text> {
  lines = comment.lines().map(line => copy line)
  described_at(lines, lines.size - 1, ["b", "c", "**options"])
}

test "an entry may have a type with commas, or several names" {
  expect described(
    each(
      ":param Dict[str, int] b: It.\n  Here.",
      ":param int, optional b:\n  Here.",
      "Parameters\n---\nb : \{'x', 'y'}\n  Here.",
      "Args:\n  b (Union[int,\n      str]): It.\n    Here.",
    )
  ) == ["b"]
  expect described("Args:\n  b (int), gone (str): Them.\n    Here.") == ["b", "gone"]
}

test "stars may be escaped or left out" {
  name = each("options", "**options", `\*\*options`, `\\*\\*options`)
  expect described(":param {name}: Them.\n  Here.") == ["**options"]
}

test "entries and descriptions may be indented more or less than usual" {
  expect described(
    each(
      "Parameters\n---\n  b : int\n    Here.",
      "Parameters\n---\nb : int\n  It.\n\n      Here.",
      "Parameters\n---\nc : int\n  Table\n  =====\nb:\n  Here.",
      "Hi.\n\n\t:param b: It.\n\t\tHere.",
      "Args:\nb: It.\n  Here.",
    )
  ) == ["b"]
}

test "a list in a description isn't a list of entries" {
  expect described("Args:\n  b: One of these.\n    c: That.\n      Here.") == ["b"]
  expect described("Parameters\n---\nb : dict\n  c : int\n    Here.") == ["b"]
}

test "other fields and sections, directives and examples describe no parameter" {
  expect described(
    each(
      ":param b: It.\n:returns: b\n  Here.",
      ":type b: int\n  Here.",
      "b : int\n  Here.",
      "Parameters\n---\nc\n\nReturns\n---\nb : int\n  Here.",
      "Parameters\n---\nb\nSome prose.\n  Here.",
      "Parameters\n---\nb\nReturns:\n  b: It.\n    Here.",
      "Args:\n  b: It.\n  Here.",
      "Args:\n  b: It.\nAttributes:\n  b: It.\n    Here.",
      ".. method:: g(b)\n\n  :param b: It.\n    Here.",
      ":param b: It.\n  .. versionchanged:: 2\n    Here.",
      ":param b: It.\n  Write::\n\n    Here.",
      "Write::\n\n  Args:\n    b: It.\n      Here.",
    )
  ).is_empty()
}
