import ./history { History }
import ./listing { Listing }
import ./version { Version }

// Builds a history from entries such as "1.0: a.f; a.g", oldest first.
pub fn history_of(releases: [Str]) -> History {
  var built = History()
  for release in releases {
    (label, some(lines)) = release.cut(':') else panic("expected a colon")
    number = Version.parse(label) else panic("expected a version")
    built.add(number, Listing.parse(lines.replace(";", "\n")))
  }

  built
}
