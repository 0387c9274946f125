// Works out what a run does to the comments of one definition.
import ./directives { begins_deprecation }
import ./merge { Facts, Merged }
import ./python/comments { Edit, Obstacle, Site }
import ./python/outline { Definition }

// What becomes of the comment at the byte `start`. `doubted` is as in `Merged`.
pub data Revision { start: Size, action: Action, doubted: List<Text> }

pub type Action = up_to_date | rewrite(Edit) | blocked(Obstacle)

// There is one for each statement that gets the definition's notes.
pub fn revisions(definition: Definition, source: Str, facts: Facts) -> List<Revision> {
  before = definition.variants.map(variant => variant.site.comment(source))
  merges = before.map(comment => merge.merge(comment.lines, comment.margin, facts))
  List.filled_by(merges.size, at => {
    site = definition.variants[at].site
    merged = merges[at]
    action: Action = if merged.lines == before[at].lines {
      :up_to_date
    } else if needs_empty_mark(site, merged, merges) {
      rewriting(site, source, [""])
    } else {
      rewriting(site, source, merged.lines)
    }

    Revision { start: site.start, action, doubted: merged.doubted }
  })
}

fn rewriting(site: Site, source: Str, lines: [Text]) -> Action {
  change = site.rewrite(source, lines) catch obstacle { return :blocked(obstacle) }
  :rewrite(change)
}

// An assignment that lost its comment would stop counting, and leave the others to mark the name as
// deprecated. So it keeps a `#:` if any of their lines might do that.
fn needs_empty_mark(site: Site, merged: Merged, merges: [Merged]) -> Bool {
  merged.lines.is_empty()
    and site.form is :marked(_, _)
    and merges.any(other => other.lines.any(line => begins_deprecation(line)))
}

// What to warn of.
pub fn Revision.problems(self) -> List<Text> {
  var found = @doubted.map(line => "the history doesn't bear out '{line}'")
  if @action is :blocked(obstacle) { found.push(obstacle.warning) }
  found
}
