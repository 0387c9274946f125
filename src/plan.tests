import ./samples { history_of }

fn plan_for(releases: [Str], files: [(Text, Text)]) -> Plan {
  sources = Map.of_pairs(files)
  Plan.of(
    history_of(releases),
    sources.keys(),
    file => copy sources.get(file) else panic("no such file"),
  )
}

test "a class, a later member and a later parameter get notes, and nothing else does" {
  before = """
    class A:
        '''A.'''
        def f(self, x):
            '''F.'''
        def g(self):
            '''G.'''
        def h(self): pass
        def _private(self):
            '''.. versionadded:: 0.1'''
    """

  after = """
    class A:
        '''A.

        .. versionadded:: 1.9
        '''
        def f(self, x):
            '''F.

            .. versionadded:: 1.10
               The ``x`` parameter.
            '''
        def g(self):
            '''G.

            .. versionadded:: 1.10
            '''
        def h(self): pass
        def _private(self):
            '''.. versionadded:: 0.1'''
    """

  releases: List<Str> = ["1.9: p.A; p.A.f; p.A.h", "1.10: p.A; p.A.f(x); p.A.g; p.A.h"]
  expect plan_for(releases, [("p/__init__.py", before), ("p.py", "("), ("tests/bad.py", "(")])
    == Plan { changes: [Change { file: "p/__init__.py", before, after }] }
  expect plan_for(releases, [("p.py", after)]) == Plan {}
}

test "a member whose class is no longer listed gets its own note" {
  plan = plan_for(["1: p.A; p.A.f", "2: p.A.f"], [("p.py", "class A:\n def f():\n  ''")])
  expect plan.changes[0].after == "class A:\n def f():\n  '''\n  .. versionadded:: 1\n  '''"
}

test "what couldn't be annotated is reported" {
  source = "def f(): 'a' 'b'\ndef g():\n '''.. deprecated:: 1 Use f.'''"
  expect plan_for(["1: p.gone", "2: p.f; p.g; p.h"], [("p.py", source)]).warnings == [
    "no definition of p.h was found",
    "p.py:1: p.f: its docstring wasn't edited, because it isn't one plain string",
    "p.py:3: p.g: the history doesn't bear out '.. deprecated:: 1 Use f.'",
  ]
}

test "a broken file, or a folder that has none of the names, is refused" {
  expect plan_for(["1: p.f"], [("p.py", "\n(")]) fails library.BadSource { location: "p.py:2", .. }
  expect plan_for(["1: p.f"], [("src/p.py", "def f(): pass")]) fails NothingFound {}
}

test "a deprecated alias doesn't deprecate the definition that it imports" {
  plan = plan_for(
    ["1: p.old", "2: p.old deprecated; p.m.f"],
    [("p/__init__.py", "from .m import f as old"), ("p/m.py", "def f():\n ''")],
  )

  expect plan.changes.map(change => change.after) == ["def f():\n '''\n .. versionadded:: 2\n '''"]
}

// A library with one class, p.A or p.B, whose true history is known.
data ModelRelease { begins_branch: Bool, renames: Bool, has: Contents, reuses_other_name: Bool }
type Contents = nothing | class | method | parameter

// The releases in which a reader would expect something, going by the added-in note that `text`
// begins with. `labels` are the releases, oldest first.
fn reader_expects(text: Str, labels: [Text]) -> List<Bool> {
  var expected = List.filled(labels.size, false)
  for line in text.lines() {
    match line.trim_suffix(".").words().list() {
      [first] if first != "'''" => mark(edit expected, labels, first, labels[labels.size - 1])
      ["The", _, "parameter"] => {}
      ["Was", "also", "in", "release", only] => mark(edit expected, labels, only, only)
      ["Was", "also", "in", "releases", first, "through", last] =>
        mark(edit expected, labels, first, last)
      ["Backported", "to", first, branch, "only)"] => {
        last = labels.last_where(label => label.starts_with(branch[1..branch.size - 1]))
        mark(edit expected, labels, first, last else panic("no such branch"))
      }
      else => break
    }
  }

  expected
}

fn mark(edit expected: [Bool], labels: [Text], first: Str, last: Str) {
  from = labels.find(first) else panic("no such release")
  to = labels.find(last) else panic("no such release")
  for at in from..=to { expected[at] = true }
}

test "a reader of the source is never sent to a release that lacks the item" (
  earlier: List<ModelRelease>,
  newest: ModelRelease,
) {
  releases = earlier + [ModelRelease { ..newest, has: :parameter }]
  var labels = List<Text>(), listings = List<Text>(), minor = 8, patch = 8
  var name = "p.A", other = "p.B"
  for at, release in releases {
    if release.begins_branch {
      minor += 1
      patch = 0
    } else {
      patch += 1
    }

    labels.push("1.{minor}.{patch}")
    var listing = "{labels[at]}:"
    can_move = release.has is not :nothing and releases[..at].any(past => past.has is not :nothing)
    if release.renames and release.begins_branch and can_move {
      listing += "moved {name} -> {other};"
      swap(edit name, edit other)
    }

    if release.reuses_other_name { listing += "{other}; {other}.f(x);" }
    listings.push(
      listing + match release.has {
        :nothing => ""
        :class => name
        :method => "{name}; {name}.f"
        :parameter => "{name}; {name}.f(x)"
      }
    )
  }

  source = "class {names.leaf(name)}:\n '.. versionadded:: 0.1'\n def f(x):\n  ''"
  after = plan_for(listings.map(listing => listing[..]), [("p.py", source)]).changes[0].after

  // What has no note of its own goes by its owner's.
  (class_part, some(method_part)) = after.cut_text("def f") else panic("the method is gone")
  class = reader_expects(class_part.split_text("versionadded::")[1], labels)
  expect class == releases.map(release => release.has is not :nothing)

  found = method_part.split_text("versionadded::")
  method = found[1..]
      .first_where(text => not text.contains("``x``"))
      .map(text => reader_expects(text, labels))
    else class
  expect method == releases.map(release => release.has is :method | :parameter)

  parameter = found[1..]
      .first_where(text => text.contains("``x``"))
      .map(text => reader_expects(text, labels))
    else method
  expect parameter == releases.map(release => release.has is :parameter)
}
