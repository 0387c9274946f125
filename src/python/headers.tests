// The shape of the definition on the source's last line.
fn shape_of(source: Str, is_method: Bool = false) -> Shape {
  lines = tokens.lines(source)
  last = lines.size - 1
  function_shape(lines[last].tokens, decorators_after(lines[..last]), is_method)
}

test "parameters keep their order and their stars, and lose the rest" {
  expect shape_of("def f(a, /, b: tuple[int, int] = (1, 2), *, c=', ', _d=0, **e,) -> (x): g(y)")
    == :function(["a", "b", "c", "**e"])
  expect shape_of("async def f[T: (int, str), U](\n  *a: *T,  # b, c\n  **_d\n): pass")
    == :function(["*a"])
  expect shape_of("def f(): pass") == :function([])
}

test "a lambda's parameters aren't the function's" {
  expect shape_of("def f(a=lambda x, y=lambda u, v: 0, *z: \{1: 2, 3: 4}, b: int = 0): pass")
    == :function(["a", "b"])
}

test "a method loses its first parameter, unless it's static or starred" {
  expect shape_of("def f({each("self", "_", "this, /", "*")}, a): pass", true) == :function(["a"])
  expect shape_of("@classmethod\ndef f(cls, a): pass", true) == :function(["a"])
  expect shape_of("@staticmethod\n@other\ndef f(a, b): pass", true) == :function(["a", "b"])
  expect shape_of("def f(*a): pass", true) == :function(["*a"])
  expect shape_of("def f(self): pass") == :function(["self"])
}

test "a property has no parameters" {
  decorator = each("property", "functools.cached_property", "Base.f.setter", "f.getter")
  expect shape_of("@{decorator}\ndef f(self): pass", true) == :value
  expect shape_of("@wraps({decorator})\ndef f(self): pass", true) == :function([])
}

test "a class's bases are its dotted names, with or without a subscript" {
  header = tokens.lines("class A[T](B, m.C[T, (U)], f(D), E[T].f, *g, metaclass=M): x = (y)")[0]
  expect class_shape(header.tokens) == :class(["B", "m.C"])
}

test "a rule in a class may have no self, or call it something else" {
  (code, is_rule) = each(
    ("def t_A({each("t", "cls, t", "this, p")}): pass", true),
    ("@staticmethod\ndef t_A(t): pass", true),
    ("@staticmethod\ndef t_A(a, t): pass", false),
  )

  lines = tokens.lines(code)
  last = lines.size - 1
  expect is_parser_rule("t_A", lines[last].tokens, decorators_after(lines[..last]), true) == is_rule
}
