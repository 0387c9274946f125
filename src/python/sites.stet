// Works out where a definition's comment is, or would go.
import ./comments { Edit, Obstacle, Site }
import ./tokens { Line, Token }

pub fn of_module(source: Str, lines: [Line]) -> Site {
  if lines.first() is some(first) {
    if docstring_site(first.tokens, "", removal(source, lines)) is some(site) { return site }
  }

  // A new docstring goes below any #! line, encoding and license.
  var at = tokens.code_start(source), before = ""
  for line in source[at..].split_inclusive('\n') {
    if not line.starts_with("#") or line.starts_with("#:") { break }
    at += line.size
    if not line.ends_with("\n") { before = "\n" }
  }

  Site { start: at, end: at, indent: "", form: :missing(before, "\n") }
}

// The docstring's site in the class or function that `lines` begins with. `obstacle` is given if
// the docstring is data.
pub fn of_body(source: Str, lines: [Line], obstacle: Obstacle?) -> Site {
  var site = body_site(source, lines)
  if obstacle is not none { site.obstacle = obstacle }
  site
}

fn body_site(source: Str, lines: [Line]) -> Site {
  header = lines[0]
  colon = header.tokens.find_where(token => token.depth == 0 and token.text == ":")
    else fail tokens.SyntaxError { at: header.start, reason: "a definition has no colon" }

  if header.tokens.get(colon + 1) is some(first) {
    indent = "{header.indent}{if header.indent.has('\t') { "\t" } else { "    " }}"
    return docstring_site(header.tokens[colon + 1..], indent, none) else Site {
      start: header.tokens[colon].end(),
      end: first.start,
      indent,
      form: :missing("\n{indent}", "\n{indent}"),
      displaces_body: true,
    }
  }

  if lines.size < 2 or lines[1].indent.size <= header.indent.size {
    fail tokens.SyntaxError { at: header.start, reason: "a definition has no body" }
  }

  body = lines[1]
  if docstring_site(body.tokens, body.indent, removal(source, lines[1..])) is some(site) {
    return site
  }

  // A type comment has to stay above the docstring.
  gap = source[header.end..body.start].trim_start()
  end = if gap.starts_with("# type:") {
    tokens.line_end(source, body.start - gap.size)
  } else {
    header.end
  }

  Site { start: end, end, indent: body.indent, form: :missing("\n{body.indent}", "") }
}

// The site for a name that gets the comment of `lines[at]`, whose first statement assigns it.
// `is_leading` says whether that begins with the name alone, and not with a group such as `a, b`.
pub fn of_assignment(
  source: Str,
  lines: [Line],
  at: Size,
  statement: [Token],
  is_leading: Bool,
) -> Site {
  line = lines[at]
  is_after_header = statement[0].start != line.tokens[0].start
  if is_after_header { return shared(statement, mark_after(source, line)) }

  site = own_line_site(source, lines, at)
  if is_leading { site } else { Site { ..site, obstacle: :shared_line } }
}

// Sphinx reads a string below an assignment, or `#:` comments above or after it.
fn own_line_site(source: Str, lines: [Line], at: Size) -> Site {
  line = lines[at]
  if lines.get(at + 1) is some(next) and next.indent == line.indent {
    if docstring_site(next.tokens, next.indent, none) is some(site) { return site }
  }

  gap_start = if at == 0 { tokens.code_start(source) } else { lines[at - 1].end }
  var marks = List<Text>(), start = line.start
  for above in reverse source[gap_start..line.start].split_inclusive('\n') {
    marks.push(above.trim().strip_prefix("#:") else break)
    start -= above.size
  }

  marks.reverse()
  code_end = line.tokens[line.tokens.size - 1].end()
  after = mark_after(source, line)
    else return Site { start, end: line.start, indent: line.indent, form: :marked(marks, "") }

  marks.push(after)
  Site {
    start,
    end: line.end,
    indent: line.indent,
    form: :marked(marks, source[line.start..code_end]),
  }
}

// The text of a `#:` comment that follows a line's code.
fn mark_after(source: Str, line: Line) -> Str? {
  source[line.tokens[line.tokens.size - 1].end()..line.end].trim().strip_prefix("#:")
}

// The site for a name that has no line of its own. `mark` is its `#:` comment, if it has one.
pub fn shared(statement: [Token], mark: Str?) -> Site {
  start = statement[0].start
  marks: List<Text> = if mark is some(text) { [text] } else { [] }
  Site { start, end: start, indent: "", form: :marked(marks, ""), obstacle: :shared_line }
}

// Returns none if the first statement in `body` isn't a docstring.
fn docstring_site(body: [Token], indent: Str, take without: Edit?) -> Site? {
  statement = first_statement(body)
  if not statement.any(is_plain_string) { return none }
  if not statement.all(token => is_plain_string(token) or token.text is "(" | ")") { return none }

  (start, end) = (statement[0].start, statement[0].end())
  if statement.size == 1 {
    return Site { start, end, indent, form: :docstring(without) }
  }

  Site { start, end, indent, form: :missing("", ""), obstacle: :compound_string }
}

fn first_statement(line: [Token]) -> [Token] {
  line[..line.find_where(token => token.text == ";") else line.size]
}

fn is_plain_string(token: Token) -> Bool { token.plain_text() is not none }

// Removes the docstring that `lines` begins with, unless that would take something else with it,
// empty its body, or turn the next statement into a docstring.
fn removal(source: Str, lines: [Line]) -> Edit? {
  [line, next, ..] = lines else return none
  if line.tokens[0].end() != line.end or next.indent != line.indent { return none }
  if docstring_site(next.tokens, next.indent, none) is not none { return none }
  Edit {
    start: line.start,
    end: line.end + source.bytes[line.end..].find_or_end('\n') + 1,
    text: "",
  }
}
