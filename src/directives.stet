// Reads and corrects the Sphinx directives that a comment already has, such as
//
//     .. versionadded:: 2.0
//        Backported to 1.4.7 (1.4.x only).
//        Anything else is a maintainer's explanation.
import ./names
import ./notes { Kind, Note }
import ./version { Version }
import ./wording

pub data Directive {
  kind: Kind,
  // What comes before the two dots.
  margin: Text,
  // The version as it's written, which may be empty or a placeholder such as 2.0rc1.
  label: Text,
  // The rest of the first line.
  remark: Text,
  // As they're written, including the first.
  lines: List<Text>,
} where not lines.is_empty()

pub fn indentation(line: Str) -> Str { line.first_bytes(line.size - line.trim_start().size) }

pub fn is_directive(line: Str) -> Bool { line.trim_start().starts_with(".. ") }

// Reads the directive that `lines` begins with, if it begins at the margin.
pub fn Directive.parse(lines: [Text], margin: Str) -> Directive? {
  // Apart from its name and its label, all of the first line is in the remark.
  claim if result is some(found) {
    found.lines.is_prefix_of(lines)
      and lines[0].trim().cut_text("::").1 is some(arguments)
      and arguments.trim().starts_with(found.label)
      and found.remark == arguments.trim().trim_prefix(found.label).trim()
  }

  first = try lines.first()
  if indentation(first) != margin { return none }
  (kind, arguments) = try split_heading(first)
  label = leading_label(arguments.trim())

  var end = 1
  for at in 1..lines.size {
    if lines[at].is_blank() { continue }
    if indentation(lines[at]).size <= margin.size { break }
    end = at + 1
  }

  remark = arguments.trim().trim_prefix(label).trim()
  Directive { kind, margin, label, remark, lines: lines[..end] }
}

// The kind of note that a line begins, and what follows its two colons.
fn split_heading(line: Str) -> (Kind, Str)? {
  (name, some(arguments)) = (try line.trim().strip_prefix(".. ")).cut_text("::") else return none
  (try Kind.all.first_where(known => known.directive == name.trim()), arguments)
}

// However it's indented, and whatever it's under.
pub fn begins_deprecation(line: Str) -> Bool { split_heading(line) is some((:deprecated, _)) }

const word_bytes =
  ascii_set_where(byte => byte.is_letter() or byte.is_digit() or byte is '.' | '+' | '-' | '_')

// Returns the version or placeholder that `text` begins with, if any, with its punctuation. This is
// strict, since a correction replaces it, and "64-bit" or "50%" begins an explanation.
fn leading_label(text: Str) -> Str {
  rest = text.trim_start_chars(word_bytes)
  word = text.first_bytes(text.size - rest.size)
  if word == "Next" and not rest.is_empty() { return "" }
  if not is_label(word.trim_suffix(".")) { return "" }

  match rest.char_list().first_items(2) {
    [',' | ':' | ';', '0'..='9'] => ""
    [',' | ':' | ';', ..] => text.first_bytes(word.size + 1)
    [] | [' ' | '\t' | '(' | '\\' | '–' | '—', ..] => word
    else => ""
  }
}

// Such as 1.4, v1.4, 1.4+, 1.x, 1.4rc1, 1.4-beta.2 or NEXT.
fn is_label(word: Str) -> Bool {
  if word.lower_ascii() == "next" { return true }

  (numbers, suffix) = split_label(word)
  numbers.get(0)?.is_digit() == true
    and (suffix is "" | "+"
      or (numbers.ends_with(".") and suffix is "x" | "X")
      or (numbers.has('.') and is_stage(suffix)))
}

// Returns the numbers and dots that a label begins with, and the rest.
fn split_label(label: Str) -> (Str, Str) {
  text = label.trim_prefix("v")
  suffix = text.trim_start_chars(number_bytes)
  (text.trim_suffix(suffix), suffix)
}

fn is_stage(suffix: Str) -> Bool { stages.has(suffix.trim_chars(filler_bytes).lower_ascii()) }

const number_bytes = ascii_set("0123456789.")
const filler_bytes = ascii_set("0123456789.+-_")
const stages: List<Text> = ["a", "alpha", "b", "beta", "c", "rc", "pre", "dev", "post"]

// A pre-release counts as the release that it led to.
pub fn Directive.version(self) -> Version? {
  (numbers, suffix) = split_label(@label.trim_end_chars(punctuation))
  if suffix is "" | "+" or is_stage(suffix) {
    Version.parse(numbers.trim_suffix("."))
  } else {
    none
  }
}

// Whether it names neither a release nor the next one.
pub fn Directive.is_unreadable(self) -> Bool { @version() is none and not @says_next() }

fn Directive.says_next(self) -> Bool { @label.trim_end_chars(punctuation).lower_ascii() == "next" }

// Whether it names the release, or was written ahead of it, with NEXT or a pre-release.
pub fn Directive.is_meant_for(self, release: Version) -> Bool {
  @says_next() or @version()?.is_same(release) == true
}

const punctuation = ascii_set(".,:;")

// Whether its label needs no correction.
pub fn Directive.is_for(self, release: Version) -> Bool {
  Version.parse(@label.trim_end_chars(punctuation))?.is_same(release) == true
}

fn sentences_in(line: Str) -> List<Text> {
  claim result.join(" ") == line.trim()

  var sentences = List<Text>(), rest = line.trim()
  while rest.cut_text(". ") is (sentence, some(after)) {
    invariant line.trim().bytes
      == if sentences.is_empty() {
        rest.bytes
      } else {
        sentences.join(" ").bytes + " " + rest.bytes
      }

    sentences.push("{sentence}.")
    rest = after
  }

  sentences.push(rest)
  sentences
}

// The sentences on a line that this program writes in a directive of that kind.
pub fn details_in(line: Str, kind: Kind) -> List<Text> {
  sentences_in(line)
    .filter(sentence => wording.is_detail(sentence, kind))
    .map(sentence => copy sentence.trim())
}

// What a maintainer wrote on a line.
pub fn explanation_in(line: Str, kind: Kind) -> Text {
  // A line with no details stays as it is. Any other keeps the rest of its sentences, in order.
  claim if details_in(line, kind).is_empty() {
    result == line
  } else {
    result.ends_with(
      sentences_in(line).filter(sentence => not wording.is_detail(sentence, kind)).join(" ").trim()
    )
  }

  if details_in(line, kind).is_empty() { return line }
  others = sentences_in(line).filter(sentence => not wording.is_detail(sentence, kind))
  "{indentation(line)}{others.join(" ").trim()}"
}

pub fn Directive.details(self) -> List<Text> {
  @lines[1..].flat_map(line => details_in(line, @kind))
}

pub spec fn with_text(lines: [Text]) -> [Text] { lines.filter(line => not line.is_blank()) }

// The lines below the first, without the details.
pub fn Directive.other_lines(self) -> List<Text> {
  claim with_text(result) == with_text(@lines[1..].map(line => explanation_in(line, @kind)))
  claim every line in @lines[1..] {
    line.is_blank() or not details_in(line, @kind).is_empty() or result.has(line)
  }

  var kept = List<Text>()
  for line in @lines[1..] {
    rest = explanation_in(line, @kind)
    if rest == line or not rest.is_blank() { kept.push(rest) }
  }

  while kept.last()?.is_blank() == true { _ = kept.pop() }
  kept
}

pub fn Directive.without_details(self) -> List<Text> {
  claim result == [@lines[0]] + @other_lines()
  claim every line in @lines[1..] {
    line.is_blank() or not details_in(line, @kind).is_empty() or result.has(line)
  }

  @lines[..1] + @other_lines()
}

// All that it says apart from its details, on one line, and without the backslashes that join
// lines.
pub fn Directive.prose(self) -> Text {
  text = "{@remark} {@other_lines().join(" ")}"
  text.replace("\\\r\n", "").replace("\\\n", "").words().list().join(" ")
}

// Sentences of this program's that have been wrapped into the explanation, which it doesn't edit.
pub fn Directive.rewrapped_details(self) -> List<Text> { details_in(@prose(), @kind) }

// What a directive's prose is about.
pub data Topic {
  parameter: Text? = none,
  // An announcement's parameters. It's the maintainers' own, and is only checked.
  announced: List<Text> = [],
  // Whether a maintainer wrote any of it.
  is_explained: Bool,
  // Whether it might describe some later feature, and not the arrival of the item or parameter.
  may_be_a_feature: Bool,
}

// Recognizes "The ``x`` parameter." and the usual ways to say so by hand, such as "Added the *x*
// argument." `parameters` are the ones that the item has now.
pub fn Directive.topic(self, parameters: [Text]) -> Topic {
  // It's unexplained only if it says nothing, or just what this program would.
  claim result.is_explained == match result.parameter {
    some(name) => @prose() != "The ``{name}`` parameter."
    none => not @remark.is_blank() or not with_text(@other_lines()).is_empty()
  }

  prose = @prose()
  about_item = @item_topic()

  sentence = prose.cut_text(". ").0.trim_suffix(".")
  if announced_in(sentence, @kind, parameters) is some(announced) {
    if @kind is :added and announced is [only] {
      return Topic {
        parameter: only,
        is_explained: prose != wording.parameter_sentence(only),
        may_be_a_feature: false,
      }
    }

    return Topic { ..about_item, announced }
  }

  words = sentence.words().list()
  name_at =
    words.find_where(word => word.lower_ascii() is not "added" | "the") else return about_item
  quoted = words[name_at]
  name = unquoted(quoted)
  rest = words[name_at + 1..]
  is_called_a_parameter =
    leading_letters(rest.first() else "") is "parameter" | "argument" | "keyword"
  is_about_parameter = if rest.is_empty() {
    parameters.has(name)
  } else {
    is_called_a_parameter and names_parameter(quoted, parameters)
  }

  if not is_about_parameter { return about_item }
  Topic {
    parameter: name,
    is_explained: prose != wording.parameter_sentence(name),
    may_be_a_feature: about_item.may_be_a_feature
      and rest.any(word => word is not "parameter" | "argument" | "keyword" | "was" | "added"),
  }
}

// What it's about if it's under the entry for the `described` parameters. Returns none if it's to
// be left alone.
pub fn Directive.topic_under(self, described: [Text], parameters: [Text]) -> Topic? {
  // Here too, it's unexplained only if it says nothing, or just which parameter it's under.
  claim if result is some(found) and not found.is_explained {
    (@remark.is_blank() and with_text(@other_lines()).is_empty())
      or (found.parameter is some(name) and @prose() == "The ``{name}`` parameter.")
  }

  match described {
    [] => none
    [name] if @kind is not :moved => {
      by_wording = @topic(parameters)
      if by_wording.parameter == name {
        by_wording
      } else {
        Topic { ..@item_topic(), parameter: name }
      }
    }
    else => if @kind is :added { Topic { ..@item_topic(), announced: described } } else { none }
  }
}

// Its topic if its prose names no parameter.
fn Directive.item_topic(self) -> Topic {
  is_explained = not @remark.is_blank() or @other_lines().any(line => not line.is_blank())
  Topic { is_explained, may_be_a_feature: is_explained and @details().is_empty() }
}

// Returns the names in a sentence such as "Added the ``x`` and ``y`` parameters".
fn announced_in(sentence: Str, kind: Kind, parameters: [Text]) -> List<Text>? {
  if kind is :deprecated { return none }

  spaced = sentence.replace(",", " , ")
  words = spaced.words().list()
  phrase = match words {
    ["Added" | "added", "the", ..] => words[2..]
    ["The" | "the", .., "was" | "were", "added"] => words[1..words.size - 2]
    ["The" | "the", ..] if kind is :added => words[1..]
    else => return none
  }

  if phrase is not [_, .., "parameter" | "parameters" | "argument" | "arguments"] { return none }

  var found = List<Text>(), needs_name = true
  for word in phrase[..phrase.size - 1] {
    if word is "," | "and" and not found.is_empty() {
      needs_name = true
    } else if needs_name and names_parameter(word, parameters) {
      found.push(unquoted(word))
      needs_name = false
    } else {
      return none
    }
  }

  if needs_name { none } else { found }
}

fn unquoted(word: Str) -> Str {
  if word.has('`') { word.trim_chars("`") } else { word.trim_chars("*") }
}

// A name that no release lists has to be quoted, or it might be any word.
fn names_parameter(word: Str, parameters: [Text]) -> Bool {
  name = unquoted(word)
  parameters.has(name) or (name != word and names.is_parameter(name))
}

fn leading_letters(word: Str) -> Str { word.first_bytes(word.bytes.skip(0, letters)) }

const letters = ascii_set_where(byte => byte.is_letter())

// Returns its lines with the note's version and details, and with the explanation that it had.
pub fn Directive.corrected(self, note: Note) -> List<Text> {
  // The first line has the note's version, and keeps its remark.
  claim if @is_for(note.version) {
    result[0] == @lines[0]
  } else {
    result[0].starts_with("{@margin}.. {note.kind.directive}:: {note.version.label}")
      and result[0].ends_with(@remark)
  }

  // Below it, either nothing changes, or the explanation comes first.
  claim result[1..] == @lines[1..] or @other_lines().is_prefix_of(result[1..])
  claim every line in @lines[1..] {
    line.is_blank() or not details_in(line, @kind).is_empty() or result.has(line)
  }

  lines = @with_details(wording.details(note))
  if @is_for(note.version) { lines } else { [heading(note, @margin, @remark)] + lines[1..] }
}

// Returns its lines with these details in place of its own.
pub fn Directive.with_details(self, sentences: [Text]) -> List<Text> {
  claim result.first() == @lines[0]
  claim if @details() == sentences { result == @lines }
  claim result[1..] == @lines[1..] or @other_lines().is_prefix_of(result[1..])
  claim every line in @lines[1..] {
    line.is_blank() or not details_in(line, @kind).is_empty() or result[1..].has(line)
  }

  if @details() == sentences { return @lines }

  var body = @other_lines()
  body_margin = if @lines[1..].first_where(line => not line.is_blank()) is some(first) {
    copy indentation(first)
  } else {
    "{@margin}   "
  }

  // An explanation may end with a list or an example, which has to be closed.
  if not sentences.is_empty() and @topic([]).is_explained { body.push("") }
  @lines[..1] + (body + sentences.map(sentence => "{body_margin}{sentence}"))
}

// The lines of a note that the comment doesn't have yet.
pub fn written(note: Note, margin: Str) -> List<Text> {
  // The heading has the note's own version, and nothing else. The details come last.
  claim result.size == wording.details(note).size + if note.parameter is none { 1 } else { 2 }
  claim result[0] == "{margin}.. {note.kind.directive}:: {note.version.label}"
  claim every index, sentence in wording.details(note) {
    result[result.size - wording.details(note).size + index] == "{margin}   {sentence}"
  }

  var lines: List<Text> = [heading(note, margin, "")]
  if note.parameter is some(name) { lines.push("{margin}   {wording.parameter_sentence(name)}") }
  lines + wording.details(note).map(sentence => "{margin}   {sentence}")
}

fn heading(note: Note, margin: Str, remark: Str) -> Text {
  line = "{margin}.. {note.kind.directive}:: {note.version.label}"
  if remark.is_empty() { line } else { "{line} {remark}" }
}
