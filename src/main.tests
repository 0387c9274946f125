// These tests run the real main on a simulated machine.
import sim
import server/scenarios { CommandResult, check_all_or_nothing, read_file, run_command, write_file }
import ./testing/samples { Releases, label_and_listing }

const plain = "def f():\n  '''Hi.'''\n"
const annotated = "def f():\n  '''Hi.\n\n  .. versionadded:: 1.10\n  '''\n"

fn with_tool(scene: fn()) {
  scenarios.run(
    main,
    autostart: false,
    files: [("h/1.9.txt", ""), ("h/1.10.txt", "p.m.f"), ("h/README.md", "?"), ("s/p/m.py", plain)],
    scene,
  )
}

// Runs the command on these releases and s/p.py.
fn run_on(arguments: Str, releases: [Text], source: Str) -> CommandResult {
  for release in releases {
    (label, listing) = label_and_listing(release)
    write_file("h/{label}.txt", listing)
  }

  write_file("s/p.py", source)
  run_command(arguments)
}

// A function's or a class's first line and docstring, with these paragraphs below the summary.
fn documented(header: Str, paragraphs: [Str]) -> Text {
  indent = "{header.first_bytes(header.size - header.trim_start().size)}    "
  body = paragraphs.map(text => "\n{indent}{text.replace("\n", "\n{indent}")}\n").join("")
  "{header}\n{indent}\"\"\"Does it.\n{body}{indent}\"\"\"\n"
}

// Saving, previewing and checking.

test "the notes are written once" with scenarios {
  with_tool(() => {
    expect run_command("h s") == CommandResult { stdout: "updated p/m.py\n" }
    expect read_file("s/p/m.py") == annotated
    expect run_command("h s") == CommandResult {}
  })
}

test "only the files that need notes are saved, in order of their names" with scenarios {
  done = documented("def h():", [".. versionadded:: 1.0"])
  files: List<(Str, Str)> = [
    ("h/1.0.txt", "p.z.f()\np.done.h()\n"),
    ("h/2.0.txt", "p.z.f()\np.done.h()\np.a.g()\n"),
    ("s/p/z.py", "def f():\n    \"\"\"Does it.\"\"\"\n"),
    ("s/p/a.py", "def g(): pass\n"),
    ("s/p/done.py", done),
  ]

  scenarios.run(main, autostart: false, () => {
    for (file, text) in files { write_file(file, text) }
    expect run_command("h s") == CommandResult { stdout: "updated p/a.py\nupdated p/z.py\n" }
    expect read_file("s/p/z.py") == documented("def f():", [".. versionadded:: 1.0"])
    expect read_file("s/p/a.py")
      == "def g():\n    \"\"\"\n    .. versionadded:: 2.0\n    \"\"\"\n    pass\n"
    expect read_file("s/p/done.py") == done
    expect run_command("--check --diff h s") == CommandResult {}
  })
}

test "--check and --diff only look" with scenarios {
  expected = """
    --- a/p/m.py
    +++ b/p/m.py
    @@ -1,2 +1,5 @@
     def f():
    -  '''Hi.'''
    +  '''Hi.
    +
    +  .. versionadded:: 1.10
    +  '''

    """

  with_tool(() => {
    expect run_command("--check h s")
      == CommandResult { exit_code: 1, stdout: "out of date: p/m.py\n" }
    expect run_command("--diff h s") == CommandResult { stdout: expected }
    expect run_command("--check --diff h s") == CommandResult { exit_code: 1, stdout: expected }
    expect read_file("s/p/m.py") == plain
    write_file("s/p/m.py", annotated)
    expect run_command("--check --diff h s") == CommandResult {}
  })
}

test "a warning doesn't stop the run" with scenarios {
  with_tool(() => {
    write_file("h/2.txt", "p.m.f\np.g")
    expect run_command("h s") == CommandResult {
      stdout: "updated p/m.py\n",
      stderr: "available-since: warning: no definition of p.g was found\n",
    }
  })
}

test "--check fails for a note that the history doesn't bear out" with scenarios {
  with_tool(() => {
    write_file("h/2.txt", "")
    write_file("s/p/m.py", "def f():\n  '.. versionadded:: 1.9 Fast.'\n")
    expect run_command("--check h s") == CommandResult {
      exit_code: 1,
      stderr: "available-since: warning: p/m.py:2: p.m.f: "
        + "the history doesn't bear out '.. versionadded:: 1.9 Fast.'\n",
    }
  })
}

test "only --check fails, and just for a change or a note that isn't borne out" with scenarios {
  (docstring, is_false) = each(
    ("'.. versionadded:: 2'", false),
    ("'Not one' 'string.'", false),
    ("'''.. versionadded:: 2\n  .. deprecated:: 2 Use f.'''", true),
    ("'''.. versionadded:: 2\n  .. versionadded:: 1.x Bytes.'''", true),
    ("'.. versionadded:: 2 Was also in release 1.9.'", true),
  )

  (flags, is_outdated) = (each("", "--diff", "--check", "--check --diff"), each(false, true))
  with_tool(() => {
    write_file("h/2.txt", "p.m.f\np.n.g\np.z.h\np.undefined")
    write_file("s/p/m.py", if is_outdated { plain } else { annotated })
    write_file("s/p/n.py", "def g():\n  {docstring}\n")
    write_file("s/p/z.py", "def h():\n  '.. versionadded:: 2'\n")

    outcome = run_command("{flags} h s")
    expect outcome.stderr.contains("doesn't bear out") == is_false
    expect outcome.exit_code
      == if flags.contains("--check") and (is_outdated or is_false) { 1 } else { 0 }
  })
}

// Bad input, and what can go wrong in a run.

test "bad input is refused, and changes nothing" with scenarios {
  (file, text, message) = each(
    ("h/3.0rc1.txt", "", "3.0rc1.txt: a release's file needs a name such as 1.4.7.txt"),
    ("h/v1.9.0.txt", "", "v1.9.0.txt: release 1.9 is given twice"),
    ("h/3.txt", "\np f", "3.txt:2: 'p f' isn't a name"),
    ("h/3.txt", "moved x -> y", "3.txt:1: no earlier release lists x"),
    ("s/p/z.py", "\n'", "p/z.py:2: a string is never closed"),
  )

  with_tool(() => {
    write_file("h/2.txt", "p.m.f\np.z.g")
    write_file(file, text)
    expect run_command("h s")
      == CommandResult { exit_code: 2, stderr: "available-since: {message}\n" }
    expect read_file("s/p/m.py") == plain
  })
}

test "a move from a name that no release lists is refused" with scenarios {
  releases: Releases = ["1.0: p.f()", "2.0: p.g(); moved p.typo -> p.g"]
  scenarios.run(main, autostart: false, () => {
    expect run_on("h s", releases, documented("def g():", [])) == CommandResult {
      exit_code: 2,
      stderr: "available-since: 2.0.txt:2: no earlier release lists p.typo\n",
    }
  })
}

test "the wrong folders are refused" with scenarios {
  with_tool(() => {
    expect run_command(each("h", "x s", "h x", "h s/p", "s h")).exit_code == 2
  })
}

test "whatever fails, a file is the old one or the new one" with scenarios {
  // A run that finds nothing to do doesn't sync. So after an earlier run's failed sync, a power cut
  // can bring back the whole old file, which loses nothing but notes that can be written again.
  with_tool(() => check_all_or_nothing("h s", second_run_lasts: false))
}

test "two runs at once both succeed, and write the notes once" with scenarios {
  with_tool(() => {
    operation = each(1..=80)
    (first, second) =
      sim.pause_at_file_operation(operation, 1s, () => run_command("h s"), _ => run_command("h s"))
    if operation == 80 { expect second is none }  // So no operation was left out.
    expect first.exit_code == 0
    if second is some(other) { expect other.exit_code == 0 }
    expect read_file("s/p/m.py") == annotated
  })
}

test "a file that was edited since it was read isn't overwritten"
    with Fs, Disk, FileInfo, FileControl = system.FakeDisk.new() {
  Fs.files["s/m.py"] = copy "edited".bytes
  expect save("s", Change { file: "m.py", before: plain, after: annotated }) fails io.Error {
    reason: :changed,
    ..,
  }

  expect io.read_text("s/m.py") == "edited"
}

// Which notes are written.

// Expects --diff to print just these hunks for p.py, and this warning if there is one.
fn expect_patch(releases: [Text], source: Str, hunks: Str, warning: Str? = none) {
  scenarios.run(main, autostart: false, () => {
    expect run_on("--diff h s", releases, source) == CommandResult {
      stdout: "--- a/p.py\n+++ b/p.py\n{hunks}",
      stderr: if warning is some(text) { "available-since: warning: {text}\n" } else { "" },
    }
  })
}

test "a constant gets a comment, and an item that returned counts from its return" with scenarios {
  expect_patch(
    ["1.8: p.LIMIT; p.f()", "1.9: p.LIMIT; p.f()", "1.10: p.LIMIT", "1.11: p.LIMIT; p.f()"],
    "LIMIT = 10\n\n" + documented("def f():", ["Returns\n-------\nint"]),
    "@@ -1,8 +1,12 @@\n+#: .. versionadded:: 1.8\n LIMIT = 10\n \n def f():\n"
      + "     \"\"\"Does it.\n \n+    .. versionadded:: 1.11\n"
      + "+       Was also in releases 1.8 through 1.9.\n+\n     Returns\n     -------\n"
      + "     int\n",
  )
}

test "a function's backported move and its parameter's move each get a note" with scenarios {
  expect_patch(
    [
      "1.0: p.old(res)",
      "1.0.1: p.new(res); moved p.old -> p.new",
      "2.0: p.new(dpi); moved p.old -> p.new; moved p.old(res) -> p.new(dpi)",
    ],
    "def new(dpi):\n    \"\"\"Does it.\"\"\"\n",
    "@@ -1,2 +1,13 @@\n def new(dpi):\n-    \"\"\"Does it.\"\"\"\n+    \"\"\"Does it.\n"
      + "+\n+    .. versionadded:: 1.0\n+\n+    .. versionchanged:: 2.0\n"
      + "+       Named ``p.old`` in earlier releases.\n"
      + "+       Backported to 1.0.1 (1.0.x only).\n+\n+    .. versionchanged:: 2.0\n"
      + "+       The ``dpi`` parameter.\n+       Named ``p.new(res)`` in earlier releases.\n"
      + "+    \"\"\"\n",
  )
}

test "the name that a move leaves behind is a new item's" with scenarios {
  expect_patch(
    ["1.0: p.a()", "2.0: p.a(); p.b(); moved p.a -> p.b"],
    "def a():\n    \"\"\"Does it.\"\"\"\n\ndef b():\n    \"\"\"Does it.\"\"\"\n",
    "@@ -1,5 +1,14 @@\n def a():\n-    \"\"\"Does it.\"\"\"\n+    \"\"\"Does it.\n+\n"
      + "+    .. versionadded:: 2.0\n+    \"\"\"\n \n def b():\n-    \"\"\"Does it.\"\"\"\n"
      + "+    \"\"\"Does it.\n+\n+    .. versionadded:: 1.0\n+\n"
      + "+    .. versionchanged:: 2.0\n+       Named ``p.a`` in earlier releases.\n"
      + "+    \"\"\"\n",
  )
}

test "an inherited method's later parameter or deprecation is warned of" with scenarios {
  (newest, warning) = each(
    ("p.Sub.m(a, b)", "p.Sub.m(b) is inherited, so no note says when it was added"),
    ("p.Sub.m(a) deprecated", "p.Sub.m is inherited, so no note says when it was deprecated"),
    ("p.Sub.m(a deprecated)", "p.Sub.m(a) is inherited, so no note says when it was deprecated"),
  )

  source = "class _Base:\n    def m(self, a, b=None):\n        pass\n\n"
    + documented("class Sub(_Base):", [".. versionadded:: 1.0"])
  scenarios.run(main, autostart: false, () => {
    expect run_on("--check h s", ["1.0: p.Sub; p.Sub.m(a)", "2.0: p.Sub; {newest}"], source)
      == CommandResult { stderr: "available-since: warning: {warning}\n" }
  })
}

const passing = ".. deprecated:: #\n   Passing a string."
const use_z = ".. deprecated:: #\n   Use ``z``."

// A function of `a` that was added in 1.0, with these notes below that one.
fn since_1(name: Str, notes: [Text]) -> Text {
  documented("def {name}(a):", [".. versionadded:: 1.0"] + notes.map(note => note[..]))
}

test "NEXT or a pre-release is corrected, and not the deprecation above it" with scenarios {
  (listing, last) = ("p.f(a); p.g(a)", "p.f(a) deprecated; p.g(a) deprecated")
  source = since_1("f", [passing.replace("#", "1.5"), use_z.replace("#", "NEXT")])
    + "\n"
    + since_1("g", [passing.replace("#", "1.5"), use_z.replace("#", "2.0rc1")])

  scenarios.run(main, autostart: false, () => {
    expect run_on("h s", ["1.0: {listing}", "1.5: {listing}", "2.0: {last}"], source)
      == CommandResult { stdout: "updated p.py\n" }
    expect read_file("s/p.py") == source.replace("NEXT", "2.0").replace("2.0rc1", "2.0")
    expect run_command("--check h s") == CommandResult {}
  })
}

// Where they go, and where they can't.

test "overloads and setters get no note, and a docstring of several strings gets a warning"
    with scenarios {
  source = `
    @overload
    def f(a): ...
    def f(a):
        """Does it."""

    def g():
        "Does " "it."

    class C:
        """Does it.

        .. versionadded:: 1.0
        """

        @property
        def size(self):
            """Does it."""

        @size.setter
        def size(self, value): ...

    `

  expect_patch(
    ["1.0: p.C", "2.0: p.C; p.C.size; p.f(a); p.g()"],
    source,
    "@@ -1,7 +1,10 @@\n @overload\n def f(a): ...\n def f(a):\n"
      + "-    \"\"\"Does it.\"\"\"\n+    \"\"\"Does it.\n+\n+    .. versionadded:: 2.0\n"
      + "+    \"\"\"\n \n def g():\n     \"Does \" \"it.\"\n@@ -14,7 +17,10 @@\n \n"
      + "     @property\n     def size(self):\n-        \"\"\"Does it.\"\"\"\n"
      + "+        \"\"\"Does it.\n+\n+        .. versionadded:: 2.0\n+        \"\"\"\n \n"
      + "     @size.setter\n     def size(self, value): ...\n",
    "p.py:7: p.g: its docstring wasn't edited, because it isn't one plain string",
  )
}

test "an assignment that loses its note keeps an empty #: beside a deprecated one" with scenarios {
  source = `
    class C:
        """Does it.

        .. versionadded:: 1.0
        """

        if POSIX:
            #: .. deprecated:: 1.0 Use ``sep``.
            slash = 1
        else:
            #: .. versionadded:: 1.0
            slash = 2

    `

  expect_patch(
    ["1.0: p.C; p.C.slash", "2.0: p.C; p.C.slash"],
    source,
    "@@ -8,5 +8,5 @@\n         #: .. deprecated:: 1.0 Use ``sep``.\n         slash = 1\n"
      + "     else:\n-        #: .. versionadded:: 1.0\n+        #:\n         slash = 2\n",
    "p.py:8: p.C.slash: the history doesn't bear out '.. deprecated:: 1.0 Use ``sep``.'",
  )
}

test "a one-line class and its attribute get their notes in one run" with scenarios {
  scenarios.run(main, autostart: false, () => {
    expect run_on("h s", ["1.0: p.C", "2.0: p.C; p.C.x"], "class C: x = 1\n")
      == CommandResult { stdout: "updated p.py\n" }
    expect read_file("s/p.py")
      == "class C:\n    \"\"\"\n    .. versionadded:: 1.0\n    \"\"\"\n"
        + "    #: .. versionadded:: 2.0\n    x = 1\n"
    expect run_command("--check h s") == CommandResult {}
  })
}

test "a lexer's and a parser's rules get a warning in place of a note" with scenarios {
  releases: Releases = [
    "1.0: p.L",
    "2.0: p.L; p.L.t_NUMBER(t); p.L.p_sum(p); p.L.p_empty(p); p.p_value(sample)",
  ]

  rules = [
    documented("class L:", [".. versionadded:: 1.0"]),
    "    def t_NUMBER(self, t):\n        r'-?\\d+'\n        return t\n",
    "    def p_sum(self, p):\n        \"sum : sum PLUS NUMBER\"\n",
    "    def p_empty(self, p):\n        pass\n\n",
  ].join("\n")

  why = "its docstring wasn't edited, because a lexer or a parser may read it as a rule"
  warnings = ["8: p.L.t_NUMBER", "12: p.L.p_sum", "14: p.L.p_empty"]
    .map(place => "available-since: warning: p.py:{place}: {why}\n")
    .join("")

  scenarios.run(main, autostart: false, () => {
    expect run_on("h s", releases, "{rules}def p_value(sample):\n    \"\"\"Does it.\"\"\"\n")
      == CommandResult { stdout: "updated p.py\n", stderr: warnings }
    expect read_file("s/p.py")
      == rules + documented("def p_value(sample):", [".. versionadded:: 2.0"])
    expect run_command("--check h s") == CommandResult { stderr: warnings }
  })
}

test "a class with a slot for __doc__ gets a warning in place of a note" with scenarios {
  releases: Releases = ["1.0: p.Slotted", "2.0: p.Slotted"]
  source = "class Slotted:\n    __slots__ = (\"__doc__\", \"x\")\n"
  scenarios.run(main, autostart: false, () => {
    expect run_on("{each("--check", "")} h s", releases, source) == CommandResult {
      stderr: "available-since: warning: p.py:1: p.Slotted: "
        + "its docstring wasn't edited, because its __slots__ names __doc__\n",
    }
  })
}

// --keep-older.

// Expects --keep-older to preview these hunks, then to save the file, and then to leave it so.
fn expect_older_patch(releases: [Text], source: Str, hunks: Str) {
  scenarios.run(main, autostart: false, () => {
    expect run_on("--keep-older --diff h s", releases, source)
      == CommandResult { stdout: "--- a/p.py\n+++ b/p.py\n{hunks}" }
    expect run_command("--keep-older --check h s").exit_code == 1
    expect run_command("--keep-older h s") == CommandResult { stdout: "updated p.py\n" }
    expect run_command("--keep-older h s") == CommandResult {}
  })
}

test "older versions are kept with --keep-older, and corrected without it" with scenarios {
  releases: Releases = ["1.0: p.LIMIT; p.f()", "2.0: p.LIMIT; p.f()"]
  source =
    "#: .. versionadded:: 0.7\nLIMIT = 10\n\n" + documented("def f():", [".. versionadded:: 0.7"])
  scenarios.run(main, autostart: false, () => {
    expect run_on("--keep-older {each("--check", "--diff", "")} h s", releases, source)
      == CommandResult {}
    expect run_command("--diff h s") == CommandResult {
      stdout: "--- a/p.py\n+++ b/p.py\n@@ -1,8 +1,8 @@\n"
        + "-#: .. versionadded:: 0.7\n+#: .. versionadded:: 1.0\n LIMIT = 10\n \n"
        + " def f():\n     \"\"\"Does it.\n \n"
        + "-    .. versionadded:: 0.7\n+    .. versionadded:: 1.0\n     \"\"\"\n",
    }
  })
}

test "--keep-older keeps the notes of members and parameters" with scenarios {
  listing = "p.C; p.C.m(a, b, c)"
  source = documented("class C:", [".. versionadded:: 0.3"])
    + "\n"
    + documented("    def m(self, a, b, c):", [
      ".. versionadded:: 0.5",
      ".. versionadded:: 0.8\n   The ``b`` parameter.",
      ":param c: The third.",
      "    .. versionadded:: 0.9",
    ])

  scenarios.run(main, autostart: false, () => {
    expect run_on("--keep-older --check h s", ["1.0: {listing}", "2.0: {listing}"], source)
      == CommandResult {}
  })
}

test "a later parameter gets its note beside the kept ones" with scenarios {
  expect_older_patch(
    ["1.0: p.f(a) deprecated", "2.0: p.f(a, b) deprecated"],
    documented("def f(a, b):", [
      ".. versionadded:: 0.2\n   Ported from C.",
      ".. deprecated:: 0.9\n   Use ``g``.",
    ]),
    "@@ -6,4 +6,7 @@\n \n     .. deprecated:: 0.9\n        Use ``g``.\n"
      + "+\n+    .. versionadded:: 2.0\n+       The ``b`` parameter.\n     \"\"\"\n",
  )
}

test "--keep-older compares versions as numbers, and still writes the other notes" with scenarios {
  listing = "p.f(); p.g(); p.h()"
  expect_older_patch(
    ["1.10: {listing}", "1.11: {listing}"],
    documented("def f():", [".. versionadded:: 1.9"])
      + "\n"
      + documented("def g():", [".. versionadded:: 1.11"])
      + "\ndef h():\n    \"\"\"Does it.\"\"\"\n",
    "@@ -7,8 +7,11 @@\n def g():\n     \"\"\"Does it.\n \n"
      + "-    .. versionadded:: 1.11\n+    .. versionadded:: 1.10\n     \"\"\"\n \n def h():\n"
      + "-    \"\"\"Does it.\"\"\"\n+    \"\"\"Does it.\n+\n+    .. versionadded:: 1.10\n+    \"\"\"\n",
  )
}

test "neither the oldest release nor its pre-release is older" with scenarios {
  listing = "p.C; p.C.m(); p.C.n()"
  expect_older_patch(
    ["1.0: {listing}", "2.0: {listing}"],
    [
      documented("class C:", [".. versionadded:: 0.3"]),
      documented("    def m(self):", [".. versionadded:: 1.0"]),
      documented("    def n(self):", [".. versionadded:: 1.0rc1"]),
    ].join("\n"),
    "@@ -6,12 +6,8 @@\n \n     def m(self):\n         \"\"\"Does it.\n"
      + "-\n-        .. versionadded:: 1.0\n         \"\"\"\n \n     def n(self):\n         \"\"\"Does it.\n"
      + "-\n-        .. versionadded:: 1.0rc1\n         \"\"\"\n",
  )
}

test "an older deprecation doesn't stand for a later one, or for none" with scenarios {
  releases: Releases = [
    "1.0: p.f(a); p.g(a); p.k()",
    "1.1: p.f(a); p.g(a); p.h(); p.k()",
    "2.0: p.f(a) deprecated; p.g(a) deprecated; p.h() deprecated; p.k()",
  ]

  source = [
    since_1("f", [passing.replace("#", "0.9"), use_z.replace("#", "NEXT")]),
    since_1("g", [passing.replace("#", "0.9"), ".. deprecated:: 2.0"]),
    documented("def h():", [".. versionadded:: 1.1", ".. deprecated:: 0.9"]),
    documented("def k():", [".. versionadded:: 0.7", ".. deprecated:: 0.9"]),
  ].join("\n")

  expect_older_patch(
    releases,
    source,
    "@@ -6,7 +6,7 @@\n     .. deprecated:: 0.9\n        Passing a string.\n \n"
      + "-    .. deprecated:: NEXT\n+    .. deprecated:: 2.0\n        Use ``z``.\n     \"\"\"\n \n"
      + "@@ -26,13 +26,11 @@\n \n     .. versionadded:: 1.1\n \n"
      + "-    .. deprecated:: 0.9\n+    .. deprecated:: 2.0\n     \"\"\"\n \n"
      + " def k():\n     \"\"\"Does it.\n \n     .. versionadded:: 0.7\n"
      + "-\n-    .. deprecated:: 0.9\n     \"\"\"\n",
  )
}

// --list.

test "--list prints a listing, and changes no file" with scenarios {
  with_tool(() => {
    write_file("s/p/__init__.py", "A = 1")
    expect run_command("--list p s") == CommandResult { stdout: "p.A\np.m.f()\n" }
    expect read_file("s/p/m.py") == plain
  })
}

test "--list prints nothing if a file that it needs is bad" with scenarios {
  with_tool(() => {
    write_file("s/p/z.py", "def g():\n    \"\"\"Never closed.\n")
    expect run_command("--list p s") == CommandResult {
      exit_code: 2,
      stderr: "available-since: p/z.py:2: a string is never closed\n",
    }

    not_utf8: List<u8> = [0xff]
    write_file("s/p/z.py", not_utf8)
    outcome = run_command("--list p s")
    expect outcome.exit_code == 2 and outcome.stdout == "" and outcome.stderr.contains("z.py")
  })
}

test "--list refuses a name that isn't in SOURCE, and the other flags" with scenarios {
  arguments = each("q s", "p.m s", "p x", "p", "--check p s", "p s --diff", "--keep-older p s")
  with_tool(() => {
    outcome = run_command("--list {arguments}")
    expect outcome.exit_code == 2 and outcome.stdout == "" and outcome.stderr != ""
  })
}
