// A test writes a history as a list of releases, oldest first, such as ["1.0: a.f; a.g", "2: a.f"].
import ../history { History }
import ../listing { Listing }
import ../version { Version }

pub type Releases = List<Text>

// A release's label, and the text of its listing.
pub fn label_and_listing(release: Str) -> (Str, Text) {
  (label, some(lines)) = release.cut(':') else panic("expected a colon")
  (label, lines.replace(";", "\n"))
}

pub fn history_of(releases: [Text]) -> History {
  var built = History()
  for release in releases {
    (label, text) = label_and_listing(release)
    built.add(Version.parse(label) else panic("expected a version"), Listing.parse(text))
  }

  built
}

// Takes a step, and expects that taking it again changes nothing.
pub fn twice<T: Equal + Copy>(start: T, step: fn(T) -> T) -> T {
  once = step(start)
  expect step(once) == once
  once
}

// Only 1.9.3 is a patch, so what arrives there is a backport.
pub const five_labels: List<Text> = ["1.8", "1.9", "1.9.3", "1.10", "2.0"]

pub type Position = Int where 0 <= it < 5

// How much a release has of a class, its method and that method's parameter.
pub type Contents = nothing | class | method | parameter
