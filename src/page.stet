// Collects a comment's lines, and tidies the blank ones only where a paragraph is added or removed.
import ./directives { with_text }

pub type Page { pub readonly lines: List<Text> = [], gap: Gap = :as_written }
type Gap = as_written | one_blank_line

pub fn Page.new() -> Page { Page {} }

pub fn Page.add(edit self, lines: [Text]) {
  claim (old @lines).is_prefix_of(@lines)
  claim every line in lines { line.is_blank() or @lines.has(line) }
  claim with_text(@lines) == with_text(old @lines) + with_text(lines)

  for line in lines {
    if @gap is :one_blank_line {
      if line.is_blank() { continue }
      if @lines.last()?.is_blank() == false { @lines.push("") }
      @gap = :as_written
    }

    @lines.push(line)
  }
}

pub fn Page.close_gap(edit self) { @gap = :one_blank_line }

pub fn Page.add_paragraph(edit self, lines: [Text]) {
  claim (old @lines).is_prefix_of(@lines)

  @close_gap()
  @add(lines)
  @close_gap()
}

pub fn Page.finish(take self) -> List<Text> {
  claim every line in old @lines { line.is_blank() or result.has(line) }

  while @lines.last()?.is_blank() == true { _ = @lines.pop() }
  @lines
}
