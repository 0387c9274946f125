// Takes the lines out of a definition's comment, and puts new ones back.
import ../directives { indentation, is_directive }
import ../entries { begins_with_unindented_args, described_at, field_name }
import ./tokens

// Replaces the bytes `start..end` of a source file.
pub data Edit { start: Size, end: Size, text: Text }

// Where a definition's comment is, or would go. If there's an obstacle, it's only read.
pub data Site {
  start: Size,
  end: Size,
  indent: Text,
  form: Form,
  obstacle: Obstacle? = none,
  // Whether the body is on the header's line, and has to move down for a new docstring.
  displaces_body: Bool = false,
}

pub table Obstacle | warning: Str {
  // A comment there would also be about another name or statement.
  shared_line      | "its comment wasn't edited, because it has no line of its own"
  parser_rule      | "its docstring wasn't edited, because a lexer or a parser may read it as a rule"
  // Python refuses such a class if it has a docstring.
  doc_slot         | "its docstring wasn't edited, because its __slots__ names __doc__"
  // It's in brackets, or is made of several strings. It isn't read either, so it counts as missing.
  compound_string  | "its docstring wasn't edited, because it isn't one plain string"
}

pub type Form =
  // `removal` takes the whole docstring out, if its definition can do without one.
  | docstring(removal: Edit?)
  // A new docstring needs this much white space around it.
  | missing(before: Text, after: Text)
  // An assignment's `#:` comments, without that mark. If one is after the code, the site covers the
  // code too, so that the comment can move above it.
  | marked(lines: List<Text>, code: Text)

// `lines` neither begins nor ends with a blank line, and its paragraphs begin with `margin`.
pub data Comment { lines: List<Text>, margin: Text }

// A comment's lines as they're written. Those outside `first..end` are blank.
data Layout { lines: List<Str>, first: Size, end: Size }

fn Layout.of(take lines: List<Str>) -> Layout {
  first = lines.find_where(has_text) else return Layout { lines: [], first: 0, end: 0 }
  last = lines.find_last_where(has_text) else panic("one line has text")
  Layout { lines, first, end: last + 1 }
}

// Whether the text comes right after the opening quotes, or a backslash joins it to them.
fn Layout.begins_at_quotes(self) -> Bool { @first == 0 or (@first == 1 and @lines[0] == "\\") }

fn has_text(line: Str) -> Bool { line.trim() is not "" | "\\" }

fn Site.opening(self, source: Str) -> tokens.Opening {
  tokens.opening_at(source, @start) else panic("a docstring is a string")
}

fn Site.docstring_layout(self, source: Str) -> Layout {
  opening = @opening(source)
  inside = source[@start + opening.size()..@end - opening.quote.size]
  is_raw = opening.prefix.lower_ascii() == "r"

  // Lines that a backslash joins are kept as one, with the break inside it.
  var lines = List<Str>(), start: Size = 0, end: Size = 0
  written = inside.split('\n').list()
  for at, line in written {
    end += line.size + 1
    if not is_raw and is_continued(line) and has_text(written.get(at + 1) else "") { continue }
    lines.push(inside[start..end - 1].trim_suffix("\r"))
    start = end
  }

  Layout.of(lines)
}

fn is_continued(line: Str) -> Bool {
  text = line.trim_suffix("\r")
  has_text(text) and (text.size - text.trim_end_chars("\\").size) % 2 == 1
}

pub fn Site.comment(self, source: Str) -> Comment {
  match @form {
    :docstring(_) => docstring_comment(@docstring_layout(source), @indent)
    :marked(lines, _) => marked_comment(lines)
    :missing(_, _) => Comment { lines: [], margin: @indent }
  }
}

// Outside a string, a lone backslash is text like any other.
fn marked_comment(lines: [Text]) -> Comment {
  first = lines.find_where(line => not line.is_blank())
    else return Comment { lines: [], margin: " " }
  last = lines.find_last_where(line => not line.is_blank()) else panic("one line has text")
  Comment { lines: lines[first..last + 1], margin: marked_margin(lines[first..]) }
}

// The least indentation. A later line with no space after its `#:` is taken for a slip.
fn marked_margin(lines: [Text]) -> Str {
  indents = lines.filter_map(line => if line.is_blank() { none } else { indentation(line) })
  var margin = indents[0]
  for indent in indents {
    if 0 < indent.size < margin.size { margin = indent }
  }

  margin
}

// As in Python, the margin is the least indentation below the line of the opening quotes.
fn docstring_comment(layout: Layout, indent: Str) -> Comment {
  var lines = layout.lines[layout.first..layout.end].map(line => copy line)
  if lines.is_empty() { return Comment { lines, margin: indent } }

  below = if layout.begins_at_quotes() { lines[1..] } else { lines[..] }
  var indents = below.filter(line => has_text(line)).map(line => copy indentation(line))

  // Below the quotes, the first line counts too, unless it alone was put in the first column.
  own = copy indentation(lines[0])
  if layout.first > 0 and (not own.is_empty() or indents.any(other => other.size < indent.size)) {
    indents.push(own)
  } else if is_directive(lines[0]) or is_lone_entry(lines) {
    indents.push(indent)
  }

  margin: Text = indents.min_by(candidate => candidate.size) else indent

  if layout.begins_at_quotes() { lines[0] = "{margin}{lines[0].trim_start()}" }
  Comment { lines, margin }
}

// Whether it's a `:param x:` with no other field, so that what's indented below it is its own.
fn is_lone_entry(lines: [Text]) -> Bool {
  lines[0].trim_start().starts_with(":param ") and lines[1..].all(line => field_name(line) is none)
}

// Returns the edit that gives the comment these lines, or fails with the site's obstacle.
pub fn Site.rewrite(self, source: Str, new_lines: [Text]) -> Edit {
  if @obstacle is some(obstacle) { fail obstacle }

  lines = @with_placeholder(source, new_lines)
  text = match @form {
    :docstring(some(removal)) if lines.is_empty() => return removal
    :docstring(_) => @docstring_with(source, lines)
    :missing(before, after) => "{before}\"\"\"\n{lines.join("\n")}\n{@indent}\"\"\"{after}"
    :marked(_, _) => lines.map(line => "{@indent}#:{line}\n").join("")
  }

  code = if @form is :marked(_, kept) { kept[..] } else { "" }
  Edit { start: @start, end: @end, text: with_line_endings_of(source, text) + code }
}

// Returns the edit that only moves the body to where a new docstring would leave it, if it would.
pub fn Site.make_room(self, source: Str) -> Edit? {
  if not @displaces_body or @obstacle is not none { return none }
  Edit { start: @start, end: @end, text: with_line_endings_of(source, "\n{@indent}") }
}

fn with_line_endings_of(source: Str, text: Str) -> Text {
  uses_crlf = source.cut('\n').0.ends_with("\r")
  if uses_crlf { text.replace("\r\n", "\n").replace("\n", "\r\n") } else { text }
}

// Losing a note can change what another directive is about. If it would, an empty reStructuredText
// comment takes the note's place.
fn Site.with_placeholder(self, source: Str, lines: [Text]) -> List<Text> {
  Comment { lines: old_lines, margin } = @comment(source)
  indents = lines.filter(line => has_text(line)).map(line => copy indentation(line))
  if indents.is_empty() { return lines }

  new_margin = if @form is :marked(_, _) {
    marked_margin(lines)
  } else {
    indents.first_where(indent => indent == margin) else indents.sorted_by(indent => indent.size)[0]
  }

  becomes_entries = not old_lines.is_empty()
    and begins_with_unindented_args(lines)
    and not begins_with_unindented_args(old_lines)
  changes_a_directive = lines.any(line => {
    is_at_margin = indentation(line) == margin
    is_directive(line)
      and (is_at_margin != (indentation(line) == new_margin)
        or (becomes_entries and not is_at_margin))
  })

  if changes_a_directive { ["{margin}..", ""] + lines } else { lines }
}

fn Site.docstring_with(self, source: Str, new_lines: [Text]) -> Text {
  layout = @docstring_layout(source)
  Comment { lines: old_lines, margin } = docstring_comment(layout, @indent)
  var lines = copy new_lines

  // A backslash at the old end would swallow the blank line that comes before a new note.
  if old_lines.last() is some(last) and last.ends_with("\\") and lines.last() != last {
    if lines.find_last_where(line => line == last) is some(at) { lines.insert(at + 1, "") }
  }

  // A directive goes below the quotes, so that Python leaves its body indented. So does a
  // summary, if a new margin would otherwise change what an indented directive is about.
  var above = layout.lines[..layout.first].map(line => copy line)
  if layout.begins_at_quotes() {
    if lines.first() is some(first)
        and old_lines.first() == first
        and not is_directive(first)
        and not layout.shifts_directive(lines, margin, @indent) {
      lines[0] = layout.lines[layout.first]
    } else {
      above = [""]
    }
  }

  var below = layout.lines[layout.end..].map(line => copy line)
  if below.is_empty() { below.push(@indent) }

  opening = @opening(source)
  quotes = opening.quote[..1].repeat(3)
  "{opening.prefix}{quotes}{(above + lines + below).join("\n")}{quotes}"
}

// Whether a directive would come to the margin, or change whose description it's in, if the first
// of these lines stayed as it's written.
fn Layout.shifts_directive(self, lines: [Text], margin: Str, indent: Str) -> Bool {
  written = @lines[..@first + 1] + lines[1..].map(line => line[..])
  reread = docstring_comment(Layout.of(written), indent)
  if reread.margin == margin { return false }

  for at, line in reread.lines {
    if not is_directive(line) { continue }
    if indentation(line) == reread.margin { return true }
    if described_at(reread.lines, at, []) != described_at(lines, at, []) { return true }
  }

  false
}

// The edits mustn't overlap.
pub fn apply(source: Str, take edits: List<Edit>) -> Text {
  edits.sort_by(change => (change.start, change.end))
  var output = "", at: Size = 0
  for change in edits {
    output.add(source[at..change.start])
    output.add(change.text)
    at = change.end
  }

  output + source[at..]
}

// Where a position was before the edits, which are in order. One inside an edit's text goes to the
// end of what that replaced.
pub fn position_before(edits: [Edit], at: Size) -> Size {
  var position = at
  for change in edits {
    if position <= change.start { break }
    if position < change.start + change.text.size { return change.end }
    position = position - change.text.size + (change.end - change.start)
  }

  position
}
