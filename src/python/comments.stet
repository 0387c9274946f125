// Takes the lines out of a definition's comment, and puts new ones back.
import ../directives { indentation }
import ./tokens

// Replaces the bytes `start..end` of a source file.
pub data Edit { start: Size, end: Size, text: Text }

// Where a definition's comment is, or would go.
pub data Site { start: Size, end: Size, indent: Text, form: Form }

pub type Form =
  // `removal` takes the whole docstring out, if its definition can do without one.
  | docstring(removal: Edit?)
  // A new docstring needs this much white space around it.
  | missing(before: Text, after: Text)
  // An assignment's `#:` comments, without that mark. If one is after the code, the site covers the
  // code too, so that the comment can move above it.
  | marked(lines: List<Text>, code: Text)
  // The docstring is in brackets, or is made of several strings.
  | unsupported

// `lines` neither begins nor ends with a blank line, and its paragraphs begin with `margin`.
pub data Comment { lines: List<Text>, margin: Text }

// A comment's lines as they're written. Those outside `first..end` are blank.
data Layout { lines: List<Str>, first: Size, end: Size }

fn Layout.of(take lines: List<Str>) -> Layout {
  first = lines.find_where(has_text) else return Layout { lines: [], first: 0, end: 0 }
  last = lines.find_last_where(has_text) else panic("one line has text")
  Layout { lines, first, end: last + 1 }
}

fn has_text(line: Str) -> Bool { line.trim() is not "" | "\\" }

fn Site.opening(self, source: Str) -> tokens.Opening {
  tokens.opening_at(source, @start) else panic("a docstring is a string")
}

fn Site.docstring_layout(self, source: Str) -> Layout {
  opening = @opening(source)
  inside = source[@start + opening.size()..@end - opening.quote.size]
  Layout.of(inside.split('\n').map(line => line.trim_suffix("\r")))
}

pub fn Site.comment(self, source: Str) -> Comment {
  match @form {
    :docstring(_) => docstring_comment(@docstring_layout(source), @indent)
    :marked(lines, _) => marked_comment(Layout.of(lines.map(line => line[..])))
    :missing(_, _) | :unsupported => Comment { lines: [], margin: @indent }
  }
}

fn marked_comment(layout: Layout) -> Comment {
  lines = layout.lines[layout.first..layout.end]
  Comment { lines: lines.map(line => copy line), margin: indentation(lines.first() else " ") }
}

// As in Python, the margin is the least indentation below the line of the opening quotes.
fn docstring_comment(layout: Layout, indent: Str) -> Comment {
  opening_line = layout.lines.first() else return Comment { lines: [], margin: indent }
  var indents = layout.lines[1..].filter(has_text).map(line => indentation(line))
  if is_directive(opening_line) { indents.push(indent) }
  margin = indents.min_by(candidate => candidate.size) else indent

  var lines = layout.lines[layout.first..layout.end].map(line => copy line)
  if layout.first == 0 { lines[0] = "{margin}{opening_line.trim_start()}" }
  Comment { lines, margin }
}

fn is_directive(line: Str) -> Bool { line.trim_start().starts_with(".. ") }

// Returns the edit that gives the comment these lines, or none if its form is unsupported.
pub fn Site.rewrite(self, source: Str, lines: [Text]) -> Edit? {
  text = match @form {
    :docstring(some(removal)) if lines.is_empty() => return removal
    :docstring(_) => @docstring_with(source, lines)
    :missing(before, after) => "{before}\"\"\"\n{lines.join("\n")}\n{@indent}\"\"\"{after}"
    :marked(_, _) => lines.map(line => "{@indent}#:{line}\n").join("")
    :unsupported => return none
  }

  uses_crlf = source.cut('\n').0.ends_with("\r")
  comment = if uses_crlf { text.replace("\n", "\r\n") } else { text }
  code = if @form is :marked(_, kept) { kept[..] } else { "" }
  Edit { start: @start, end: @end, text: comment + code }
}

fn Site.docstring_with(self, source: Str, new_lines: [Text]) -> Text {
  layout = @docstring_layout(source)
  old_lines = docstring_comment(layout, @indent).lines
  var lines = copy new_lines

  // A backslash at the old end would swallow the blank line that comes before a new note.
  if old_lines.last() is some(last) and last.ends_with("\\") and lines.last() != last {
    if lines.find_last_where(line => line == last) is some(at) { lines.insert(at + 1, "") }
  }

  // A directive goes below the quotes, so that Python leaves its body indented.
  var above = layout.lines[..layout.first].map(line => copy line)
  if above.is_empty() {
    if lines.first() is some(first) and old_lines.first() == first and not is_directive(first) {
      lines[0] = layout.lines[0]
    } else {
      above.push("")
    }
  }

  var below = layout.lines[layout.end..].map(line => copy line)
  if below.is_empty() { below.push(@indent) }

  opening = @opening(source)
  quotes = opening.quote[..1].repeat(3)
  "{opening.prefix}{quotes}{(above + lines + below).join("\n")}{quotes}"
}

// The edits mustn't overlap.
pub fn apply(source: Str, take edits: List<Edit>) -> Text {
  edits.sort_by(change => (change.start, change.end))
  var output = "", at: Size = 0
  for change in edits {
    output.add(source[at..change.start])
    output.add(change.text)
    at = change.end
  }

  output + source[at..]
}
