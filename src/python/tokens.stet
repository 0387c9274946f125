// Splits Python source into logical lines of tokens. It knows just enough to tell code from strings
// and comments.
import ../names

// A word is a name, a keyword or digits, and a symbol is any other single byte.
pub type TokenKind = word | string | symbol

// `depth` counts the brackets around it.
pub data Token { kind: TokenKind, text: Str, start: Size, depth: Size }

pub fn Token.end(self) -> Size { @start + @text.size }

// What's between the quotes, unless it's bytes, an f-string or no string at all.
pub fn Token.plain_text(self) -> Str? {
  opening = try opening_at(@text, 0)
  if opening.prefix.lower_ascii() is not "" | "r" | "u" { return none }
  @text[opening.size()..@text.size - opening.quote.size]
}

// A line of code, along with those that brackets, strings and backslashes join to it.
pub data Line {
  // Where its indentation begins.
  start: Size,
  indent: Str,
  tokens: List<Token>,
  // Where its line break begins, which is after any comment.
  end: Size,
}

pub data SyntaxError { at: Size, reason: Text }

// Where the code begins, after any byte-order mark.
pub fn code_start(source: Str) -> Size { source.size - source.trim_prefix("\u{feff}").size }

pub fn lines(source: Str) -> List<Line> {
  var found = List<Line>(), tokens = List<Token>(), brackets = List<Size>()
  var at = code_start(source), start = at
  while at <= source.size {
    if break_size(source, at) is some(size) {
      if brackets.is_empty() {
        if not tokens.is_empty() {
          before = source[start..tokens[0].start]
          indent = before.first_bytes(before.bytes.skip(0, spaces))
          found.push(Line { start, indent, tokens: replace(edit tokens, []), end: at })
        }

        start = at + size
      }

      at += size
      continue
    }

    match source[at] {
      ' ' | '\t' => at += 1
      0x0c => {
        at += 1
        if tokens.is_empty() { start = at }  // A form feed isn't indentation.
      }
      '#' => at = line_end(source, at)
      '\r' => fail SyntaxError { at, reason: "a line ends with a carriage return alone" }
      '\\' => at = min(at + 1 + (break_size(source, at + 1) else 0), source.size)
      else => {
        if source[at] is ')' | ']' | '}' {
          _ = brackets.pop() else fail SyntaxError { at, reason: "a bracket was never opened" }
        }

        (kind, end) = scan_token(source, at)
        tokens.push(Token { kind, text: source[at..end], start: at, depth: brackets.size })
        if source[at] is '(' | '[' | '{' { brackets.push(at) }
        at = end
      }
    }
  }

  if brackets.last() is some(open) {
    fail SyntaxError { at: open, reason: "a bracket is never closed" }
  }

  found
}

const spaces = ascii_set(" \t")
const line_breaks = ascii_set("\r\n")

// The end of the source counts as a line break.
fn break_size(source: Str, at: Size) -> Size? {
  if at == source.size or source[at] == '\n' { return 1 }
  if source.bytes[at..].starts_with("\r\n") { 2 } else { none }
}

pub fn line_end(source: Str, at: Size) -> Size {
  at + (source.bytes[at..].find_in(line_breaks) else return source.size)
}

fn word_end(source: Str, start: Size) -> Size {
  var end = start
  while end < source.size and names.is_identifier_byte(source[end]) { end += 1 }
  end
}

fn scan_token(source: Str, start: Size) -> (TokenKind, Size) {
  if opening_at(source, start) is some(opening) {
    return (:string, string_end(source, start, opening))
  }

  end = word_end(source, start)
  if end > start { (:word, end) } else { (:symbol, start + 1) }
}

// How a string literal begins, as `r` and `"""` do.
pub data Opening { prefix: Str, quote: Str }

pub fn Opening.size(self) -> Size { @prefix.size + @quote.size }

fn Opening.has_fields(self) -> Bool { @prefix.bytes.any(letter => letter is 'f' | 'F' | 't' | 'T') }

pub fn opening_at(source: Str, start: Size) -> Opening? {
  at = word_end(source, start)
  mark = try source.get(at)
  if mark is not '"' | '\'' { return none }
  prefix = source[start..at]
  if prefix.lower_ascii().trim_chars("r") is not "" | "u" | "b" | "f" | "t" { return none }
  is_triple = source.get(at + 1) == mark and source.get(at + 2) == mark
  Opening { prefix, quote: source[at..at + if is_triple { 3 } else { 1 }] }
}

// An f-string's fields hold code, which can hold strings with the same quotes.
type Nesting = text(Opening) | field | brackets | format

fn string_end(source: Str, start: Size, outermost: Opening) -> Size {
  var open: List<Nesting> = [:text(outermost)], at = start + outermost.size()
  while open.last() is some(innermost) {
    rest = source.bytes[min(at, source.size)..]
    byte = rest.first() else fail SyntaxError { at: start, reason: "a string is never closed" }
    var step = 1
    match innermost {
      :text(opening) => if rest.starts_with(opening.quote) {
        step = opening.quote.size
        _ = open.pop()
      } else if byte == '\\' and rest.get(1) != '{' {
        step = 1 + (break_size(source, at + 1) else 1)
      } else if byte == '\n' and opening.quote.size == 1 {
        fail SyntaxError { at: start, reason: "a string is never closed" }
      } else if byte == '{' and opening.has_fields() {
        if rest.get(1) == '{' { step = 2 } else { open.push(:field) }
      }
      :format => if byte == '{' { open.push(:field) } else if byte == '}' { _ = open.pop() }
      :field | :brackets => if opening_at(source, at) is some(opening) {
        step = opening.size()
        open.push(:text(opening))
      } else {
        match byte {
          '(' | '[' | '{' => open.push(:brackets)
          ')' | ']' | '}' => _ = open.pop()
          ':' if innermost is :field => open[open.size - 1] = :format
          '#' => step = line_end(source, at) - at
          else => step = max(word_end(source, at) - at, 1)
        }
      }
    }

    at += step
  }

  at
}
