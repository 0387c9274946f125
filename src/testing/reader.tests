// Reads the notes in a comment as a library's user would. This shares no code with the program.

pub data Note {
  directive: Text,
  parameter: Text? = none,
  former_name: Text? = none,
  // Positions among the releases.
  heading: Size,
  backports: List<Size> = [],
  other_names: List<(Text, Size)> = [],
  // For each release, whether the note holds of it.
  covers: List<Bool>,
}

// `labels` are the releases, oldest first. The comment has nothing but notes.
pub fn notes_in(comment: Str, labels: [Text]) -> List<Note> {
  var found = List<Note>()
  for line in comment.lines() {
    words = line.trim_suffix(".").words().list()
    if words is ["..", directive, label] {
      heading = position(labels, label)
      covers = List.filled_by(labels.size, at => at >= heading)
      found.push(Note { directive: directive.trim_suffix("::"), heading, covers })
    } else if not words.is_empty() {
      found[found.size - 1].read_sentence(words, labels)
    }
  }

  found
}

fn Note.read_sentence(edit self, words: [Str], labels: [Text]) {
  match words {
    ["The", name, "parameter"] => @parameter = copy name.trim_chars("`")
    ["Named", name, "in", "earlier", "releases"] => @former_name = copy name.trim_chars("`")
    ["Available", "as", name, "since", first] =>
      @other_names.push((name.trim_chars("`"), position(labels, first)))
    ["Was", "also", "in", "release", only] => @covers[position(labels, only)] = true
    ["Was", "also", "in", "releases", first, "through", last] => for at in position(
      labels, first,
    )..=position(labels, last) {
      @covers[at] = true
    }
    ["Backported", "to", first, branch, "only)"] => {
      prefix = branch.trim_prefix("(").trim_suffix("x")
      expect first.starts_with(prefix)
      @backports.push(position(labels, first))
      for at in position(labels, first)..labels.size {
        if labels[at].starts_with(prefix) { @covers[at] = true }
      }
    }
    else => panic("a reader wouldn't understand this")
  }
}

fn position(labels: [Text], label: Str) -> Size { labels.find(label) else panic("no such release") }

// What a release calls the item, going by its move notes. `name` is what it's called now.
pub fn name_in(release: Size, moves: [Note], name: Str) -> Text {
  var called: Text = name
  for move in reverse moves {
    if move.covers[release] { break }
    called = move.former_name else panic("a move gives the former name")
  }

  called
}
