// Changes the comments of one definition.
fn rewritten(source: Str, name: Str, change: fn(comments.Comment) -> List<Text>) -> Text {
  outline = Outline.of(source)
  definition = outline.definitions.get(name) else panic("not defined")
  comments.apply(source, definition.variants.map(variant => {
    variant.site.rewrite(source, change(variant.site.comment(source)))
  }))
}

fn with_note(source: Str, name: Str = "f") -> Text {
  rewritten(source, name, comment => comment.lines + ["{comment.margin}NOTE"])
}

fn emptied(source: Str, name: Str = "f") -> Text { rewritten(source, name, _ => []) }

const q = `"""`

test "definitions are found in classes and blocks, but not in functions or strings" {
  source = """
    class A(B, metaclass=M):
        '''
    def in_string(): pass
        '''
        class Inner:
            async def f(self): pass
        if x:
            def g(self):
                class Local:
                    def h(self): pass
    def top(): pass
    """

  expect Outline.of(source).definitions.keys() == ["", "A", "A.Inner", "A.Inner.f", "A.g", "top"]
}

test "a docstring keeps its quotes, prefix and layout" {
  expect with_note("def f():\n  r''' Hi.\n\n  More.\n\n  '''  # c\n")
    == "def f():\n  r''' Hi.\n\n  More.\n  NOTE\n\n  '''  # c\n"
  expect with_note("def f():\n  '''\\\n     Hi.'''")
    == "def f():\n  '''\\\n     Hi.\n     NOTE\n  '''"
  expect with_note("def f():\n  '''Hi.\\\n  '''") == "def f():\n  '''Hi.\\\n\n  NOTE\n  '''"
}

test "a line that a backslash joins to the one above doesn't set the margin" {
  expect with_note("def f():\n  '''Hi \\\nthere.\n\n  More.\n  '''")
    == "def f():\n  '''Hi \\\nthere.\n\n  More.\n  NOTE\n  '''"
}

test "a docstring in single quotes gets three" {
  expect with_note("def f(): 'Hi.'; pass") == "def f(): '''Hi.\n    NOTE\n    '''; pass"
}

test "a directive moves below the quotes" {
  expect with_note("def f():\n  '''.. a::\n     b\n  '''")
    == "def f():\n  '''\n  .. a::\n     b\n  NOTE\n  '''"
}

test "a missing docstring is added, with the file's line endings" {
  expect with_note("def f(a: int,\r\n  b=':') -> x[1:]:  # c\r\n\tb'x'\r\n")
    == "def f(a: int,\r\n  b=':') -> x[1:]:  # c\r\n\t{q}\r\n\tNOTE\r\n\t{q}\r\n\tb'x'\r\n"
  expect with_note("class f(E): pass  # c")
    == "class f(E):\n    {q}\n    NOTE\n    {q}\n    pass  # c"
  expect with_note("def f():\n # type: () -> int\n 1")
    == "def f():\n # type: () -> int\n {q}\n NOTE\n {q}\n 1"
}

test "an empty docstring is removed if its definition can do without it" {
  expect emptied("def f():\r\n  'Hi.'\r\n  pass") == "def f():\r\n  pass"
  rest = each("", "\nx = 1", "\n  'Next.'", "  # c\n  pass")
  expect emptied("def f():\n  'Hi.'{rest}") == "def f():\n  '''\n  '''{rest}"
}

test "a docstring in several pieces isn't edited" {
  source = "def f():\n  {each("'a' 'b'", "('a')")}"
  expect with_note(source) fails :compound_string
}

test "each implementation gets the note, and overloads and setters don't" {
  others = "@typing.overload\ndef f(): ...\n@f.setter\n@other\ndef f(): ...\n"
  expect with_note("{others}if a:\n def f():\n  ''\nelse:\n def f():\n  ''\n")
    == "{others}if a:\n def f():\n  '''\n  NOTE\n  '''\nelse:\n def f():\n  '''\n  NOTE\n  '''\n"
}

test "a decorator that is called makes no overload or setter" {
  source = "@{each("overload(len)", "x.setter()")}\ndef f():\n  ''\ndef f():\n  ''"
  expect with_note(source).count("NOTE") == 2
}

test "only a class's own statements can give it a slot for __doc__" {
  slot = "__slots__ = '__doc__'"
  own = each("class f: {slot}", "class f:\n def g(): pass\n if a:\n  b = 1; {slot}")
  expect with_note(own) fails :doc_slot
  expect with_note("class f: pass\n@overload\n{own}") fails :doc_slot

  others = each(" class g: {slot}", " def __init__(self):\n  {slot}", " pass\n{slot}")
  expect with_note("class f:\n{others}").count("NOTE") == 1
}

test "a definition that is cut short is refused" {
  expect Outline.of(each("def f", "def f():", "def f():\nx")) fails tokens.SyntaxError { at: 0, .. }
}

test "constants and attributes are found" {
  source = """
    A = 1
    b == 2
    try: pass
    class C:
        d: int
        def __init__(self):
            local = 1
            self.e = 2
        def other(self):
            self.g = 3
    """

  expect Outline.of(source).definitions.keys()
    == ["", "A", "C", "C.d", "C.__init__", "C.e", "C.other"]
}

test "an assignment's note joins the comment that it has" {
  expect with_note("# c\nf = 1  # d\nf = 2") == "# c\n#: NOTE\nf = 1  # d\nf = 2"
  expect with_note("f = 1\n#: a\n#:\n#: b\nf = 2") == "f = 1\n#: a\n#:\n#: b\n#: NOTE\nf = 2"
  expect with_note("f = (\r\n)  #: a\r\n") == "#: a\r\n#: NOTE\r\nf = (\r\n)\r\n"
  expect with_note("f = f = 1  #: a") == "#: a\n#: NOTE\nf = f = 1"
  expect with_note("f = 1\n'a'") == "f = 1\n'''a\nNOTE\n'''"
  expect with_note("x = '''\n#: a'''\nf = 1") == "x = '''\n#: a'''\n#: NOTE\nf = 1"
}

test "a module has a docstring too" {
  expect with_note("'Hi.'\nx = 1", "") == "'''Hi.\nNOTE\n'''\nx = 1"
  expect with_note("\u{feff}#!a\n#: b\nx = 1", "") == "\u{feff}#!a\n{q}\nNOTE\n{q}\n#: b\nx = 1"
  expect with_note("# a", "") == "# a\n{q}\nNOTE\n{q}\n"
}
