// Merges notes into a comment that belongs to no source.
import ../merge { Facts, Merged }
import ../notes
import ./samples { history_of, twice }

pub fn lines_of(comment: Str) -> List<Text> { comment.lines().map(line => copy line) }

// Merges the notes for A.f, which may be a member of A, may also be called B.f, and may have the
// parameter x.
pub fn merged_for(releases: [Text], comment: Str, keeps_older: Bool = false) -> Merged {
  history = history_of(releases)
  newest = history.releases.size - 1
  class: Str? = if history.status(newest, "A") is :absent { none } else { "A" }
  called: List<Text> = ["A.f", "B.f"]
  facts = Facts {
    history,
    names: called,
    notes: notes.for_item(history, called, ["x"], class),
    parameters: ["x"],
    keeps_older,
  }

  merge.merge(lines_of(comment), "", facts)
}

pub fn text_for(releases: [Text], comment: Str, keeps_older: Bool = false) -> Text {
  merged_for(releases, comment, keeps_older).lines.join("\n")
}

// Expects a second merge to change nothing, and to warn of the same lines.
pub fn merged_twice(releases: [Text], comment: Str, keeps_older: Bool = false) -> Merged {
  start = Merged { lines: lines_of(comment), doubted: [] }
  twice(start, last => merged_for(releases, last.lines.join("\n"), keeps_older))
}

// Expects a second merge to change nothing. Its warnings may quote a line that the first corrected.
pub fn text_twice(releases: [Text], comment: Str, keeps_older: Bool = false) -> Text {
  start: Text = comment
  twice(start, last => text_for(releases, last, keeps_older))
}
