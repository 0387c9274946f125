// Annotates sources that are held in memory.
import ../plan { Plan }
import ./samples { history_of, twice }

// Each file's name and text.
pub type Files = List<(Text, Text)>

pub fn plan_for(releases: [Text], files: [(Text, Text)], keeps_older: Bool = false) -> Plan {
  sources = Map.of_pairs(files)
  Plan.of(
    history_of(releases),
    sources.keys(),
    file => copy sources.get(file) else panic("no such file"),
    keeps_older,
  )
}

// The files as a run leaves them, and what it warns of.
pub data Outcome { files: Files, warnings: List<Text> = [], has_doubted_note: Bool = false }

// The text of the first file.
pub fn Outcome.source(self) -> Text { @files[0].1 }

// Expects a second run to change nothing, and to give the same warnings.
pub fn run_twice(releases: [Text], files: [(Text, Text)], keeps_older: Bool = false) -> Outcome {
  twice(Outcome { files }, last => {
    plan = plan_for(releases, last.files, keeps_older)
    expect plan.changes.all(change => change.after != change.before)
    after = last.files.map(((file, before)) => {
      (file, plan.changes.first_where(change => change.file == file)?.after else before)
    })

    Outcome { files: after, warnings: plan.warnings, has_doubted_note: plan.has_doubted_note }
  })
}

// The same, for a p.py that deserves no warning.
pub fn annotated_source(releases: [Text], source: Str) -> Text {
  outcome = run_twice(releases, [("p.py", source)])
  expect outcome.warnings.is_empty() and not outcome.has_doubted_note
  outcome.source()
}

// A docstring's lines after a run, and the first line of each note that the run warns of.
pub data Docstring { comment: Text, doubted: List<Text> = [] }

// The same, for a p.py that has only f, with this comment.
pub fn annotated_function(releases: [Text], comment: Str) -> Docstring {
  outcome = run_twice(releases, [("p.py", function_with(comment))])
  doubted = outcome.warnings.map(warning => {
    opening = "p.py:2: p.f: the history doesn't bear out '"
    expect warning.starts_with(opening) and warning.ends_with("'")
    copy warning.trim_prefix(opening).trim_suffix("'")
  })

  expect outcome.has_doubted_note != doubted.is_empty()
  Docstring { comment: comment_in(outcome.source()), doubted }
}

// `def f():` with a docstring that has these lines.
pub fn function_with(comment: Str) -> Text {
  lines = comment.lines().map(line => copy "  {line}".trim_end())
  "def f():\n  '''\n{lines.join("\n")}\n  '''\n"
}

// Undoes `function_with`.
pub fn comment_in(source: Str) -> Text {
  comment: Text = docstring_after("def ", source).replace("\n  ", "\n").trim()
  expect comment.is_empty() or function_with(comment) == source
  comment
}

pub fn docstring_after(keyword: Str, source: Str) -> Str {
  rest = source.cut_text(keyword).1 else panic("the definition is gone")
  rest.split_text("'''").get(1) else panic("the docstring is gone")
}
