// Draws a comment's directives, with sentences of the maintainers' and of the command's.
import ../notes

// In a maintainer's sentence, # stands for a number that no other sentence has.
pub table Sentence | text: Str                                     | is_maintainers: Bool {
  plain            | "Reason #."                                   | true
  unfinished       | "reason #"                                    | true
  abbreviated      | "Use e.g. g#.  It's  fast."                   | true
  numeric          | "64-bit builds only, see #."                  | true
  factor           | "2x faster than g#."                          | true
  next             | "Next year it goes, see #."                   | true
  bracketed        | "(experimental#)"                             | true
  dashed           | "—use g#"                                     | true
  escaped          | `\nUse g#.`                                   | true
  example          | "Like this, #::"                              | true
  directive        | ".. deprecated:: 1 Nested #."                 | true
  by_hand          | "Added the *x* argument. See #."              | true
  announcing       | "The *x* and *y#* parameters were added."     | true
  like_detail      | "Backported to 1.0.1 (for security only, #)." | true
  like_span        | "Was also in release 1 as g#."                | true
  parameter        | "The ``x`` parameter."                        | false
  backport         | "Backported to 1.0.1 (1.0.x only)."           | false
  like_other_name  | "Available as ``g#`` since the start."        | true
  older_span       | "Was also in release 0.2."                    | false
  span             | "Was also in releases 1 through 2."           | false
  former_name      | "Named ``g`` in earlier releases."            | false
}

pub table Label | text: Str {
  missing       | ""
  older         | "0.7"
  older_beta    | "0.9b1"
  one           | "1"
  patch         | "1.0.1"
  two           | "v2.0"
  three         | "3"
  future        | "4"
  placeholder   | "NEXT"
  candidate     | "2.0rc1"
  early_beta    | "1.0b1"
}

pub table Separator | text: Str {
  space             | " "
  comma             | ", "
  colon             | ":"
  nothing           | ""
}

pub table Indent | text: Str {
  spaces         | "   "
  deeper         | "      "
  tab            | "\t"
}

pub type Sentences = List<Sentence> where it.size <= 3
pub data BodyLine { indent: Indent, sentences: Sentences }
pub type Body = List<BodyLine> where it.size <= 4

pub data DrawnDirective {
  kind: notes.Kind,
  label: Label,
  separator: Separator,
  remark: Sentences,
  body: Body,
}

pub type DrawnDirectives = List<DrawnDirective> where it.size <= 5

// `explanations` has the maintainers' text in order: whole lines, or sentences where a line also
// has something of the command's.
pub data DrawnComment { lines: List<Text> = [], explanations: List<Text> = [] }

pub fn DrawnComment.add(edit self, directive: DrawnDirective) {
  remark = @line_of("", directive.remark)
  label = directive.label.text

  // A word or a number right after the version would be part of it.
  is_joined = directive.separator is :nothing and remark.get(0) is some('(' | '\\' | 128..=255)
  separator = if label.is_empty() or is_joined {
    ""
  } else if directive.separator is :nothing {
    " "
  } else {
    directive.separator.text
  }

  @lines.push(".. {directive.kind.directive}:: {label}{separator}{remark}")
  for line in directive.body {
    text = if line.sentences.is_empty() { "" } else { @line_of(line.indent.text, line.sentences) }
    @lines.push(text)
  }
}

fn DrawnComment.line_of(edit self, indent: Str, sentences: [Sentence]) -> Text {
  texts =
    List.filled_by(sentences.size, at => sentences[at].text.replace("#", "{@lines.size}_{at}"))
  line = indent + texts.join(" ")
  if sentences.all(sentence => sentence.is_maintainers) {
    @explanations.push(line)
  } else {
    for at, sentence in sentences {
      if sentence.is_maintainers { @explanations.push(texts[at]) }
    }
  }

  line
}
