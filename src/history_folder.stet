// Reads the folder that has a file for each release, such as 1.4.7.txt.
import io
import ./history { History }
import ./listing { BadLine, Listing }
import ./version { Version }

pub data BadHistory { message: Text }

pub fn read_history(folder: Path) -> History {
  var loaded = History()
  for (number, file) in release_files(io.list_names(folder)) {
    if loaded.releases.last() is some(previous) and not previous.version.is_before(number) {
      fail BadHistory { message: "{file}: release {previous.version.label} is given twice" }
    }

    loaded.add(number, Listing.parse(io.read_text("{folder}/{file}"))) catch BadLine(e) {
      fail BadHistory { message: "{file}:{e.line_number}: {e.reason}" }
    }
  }

  if loaded.releases.is_empty() { fail BadHistory { message: "HISTORY has no releases" } }
  loaded
}

// Oldest first. A stray file is refused, since a note could be wrong about a release that was
// skipped.
fn release_files(files: [Text]) -> List<(Version, Text)> {
  var found = List<(Version, Text)>()
  for file in files {
    if file.starts_with(".") or file.starts_with("README") { continue }
    if file.strip_suffix(".txt") is some(stem) and Version.parse(stem) is some(number) {
      found.push((number, file))
    } else {
      fail BadHistory { message: "{file}: a release's file needs a name such as 1.4.7.txt" }
    }
  }

  found.sort_with((a, b) => a.0.is_before(b.0))
  found
}
