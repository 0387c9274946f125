// Draws the life of one parameter, with its method, class and module. What each was called in each
// release is known, and the listings are written from that. This shares no code with the program.

// Outermost first. The module isn't listed itself.
pub table Level | stem: Str {
  module        | "m"
  class         | "C"
  method        | "f"
  parameter     | "x"
}

pub const listed_levels: List<Level> = [:class, :method, :parameter]

pub data Step {
  begins_branch: Bool,
  // From this patch on, the branch only takes backports, and the next one doesn't descend from it.
  forks: Bool,
  // Whether each level gets its next name.
  renames: [Bool; 4],
  // The release has this level and those outside it. With only the module, it lists nothing.
  innermost: Level,
  deprecates: [Bool; 4],
  namesake: Namesake?,
}

// An unrelated item, which has the name that a level had last, or the one that it will get next.
pub data Namesake { level: Level, has_next_name: Bool }

pub type Steps = List<Step> where it.size <= 12

pub data Life {
  earlier: Steps,
  // It has every level.
  newest: Step,
  // Whether each level swaps between two names.
  recycles_names: Bool,
  // Whether the method is in another class until it's first renamed.
  began_elsewhere: Bool,
}

// How many times each level has been renamed.
pub type Renames = [Int; 4]

pub data Release {
  label: Text,
  // The second number of its version, which is all that tells branches apart.
  minor: Int,
  is_maintenance: Bool,
  renames: Renames,
  // For each level, its whole name here, even if the release lacks it.
  names: List<Text>,
  innermost: Level,
  deprecates: [Bool; 4],
  namesakes: List<Text>,
  moves: List<Text>,
}

pub fn Release.name(self, level: Level) -> Text? {
  if Int(level) <= Int(@innermost) { @names[Int(level)] } else { none }
}

pub fn Release.is_deprecated(self, level: Level) -> Bool {
  @name(level) is not none and @deprecates[Int(level)]
}

// In the form that `samples.history_of` takes.
pub fn Release.listing(self) -> Text {
  var lines = @moves + @namesakes
  marks = Level.all.map(level => if @is_deprecated(level) { " deprecated" } else { "" })
  if @name(:class) is some(class) { lines.push("{class}{marks[1]}") }
  if @name(:method) is some(method) { lines.push("{method}{marks[2]}") }
  if @name(:parameter) is some(name) { lines.push("{name.trim_suffix(")")}{marks[3]}){marks[2]}") }
  "{@label}: {lines.join("; ")}"
}

fn Life.names(self, renames: Renames) -> List<Text> {
  leaves = Level.all.map(level => {
    count = renames[Int(level)]
    "{level.stem}{if @recycles_names { count % 2 } else { count }}"
  })

  class = "{leaves[0]}.{leaves[1]}"
  method = "{if @began_elsewhere and renames[2] == 0 { "other.K" } else { class }}.{leaves[2]}"
  [leaves[0], class, method, "{method}({leaves[3]})"]
}

// Oldest first. The main line is drawn first, to see which moves there are to backport.
pub fn Life.releases(self) -> List<Release> {
  main_line = @releases_backporting([0; 4])
  @releases_backporting(main_line[main_line.size - 1].renames)
}

// The numbers pass 9, so that the labels don't sort as text.
fn Life.releases_backporting(self, limits: Renames) -> List<Release> {
  steps = @earlier + [Step { ..@newest, innermost: :parameter }]
  var found = List<Release>(), minor = 8, patch = 7
  for at, step in steps {
    minor += if step.begins_branch { 1 } else { 0 }
    patch = if step.begins_branch { 0 } else { patch + 1 }
    is_maintenance = at > 0
      and not step.begins_branch
      and (step.forks or found[at - 1].is_maintenance)
      and steps[at..].any(later => later.begins_branch)

    past = found.filter(release => is_maintenance or not release.is_maintenance)
    var renames: Renames = past.last()?.renames else [0; 4]
    before = @names(renames)
    renamed = Level.all.filter(level => {
      // A move in a patch release that a later branch makes again is taken as a backport. So with
      // only two names, the main line's patch releases can't make any.
      may_rename = if is_maintenance {
        renames[Int(level)] < limits[Int(level)]
      } else {
        step.begins_branch or not @recycles_names
      }

      step.renames[Int(level)] and may_rename and is_accepted(level, step, before, past)
    })

    for level in renamed { renames[Int(level)] += 1 }
    names = @names(renames)
    found.push(Release {
      label: "1.{minor}.{patch}",
      minor,
      is_maintenance,
      renames,
      names,
      innermost: step.innermost,
      deprecates: step.deprecates,
      namesakes: @namesakes(step, renames, found),
      moves: renamed.map(level => "moved {before[Int(level)]} -> {names[Int(level)]}"),
    })
  }

  found
}

// A move is refused unless its release has the new name, and an earlier one had the old name.
fn is_accepted(level: Level, step: Step, before: [Text], past: [Release]) -> Bool {
  listed: Level = if level is :module { :class } else { level }
  Int(listed) <= Int(step.innermost)
    and past.any(release => release.name(listed) == before[Int(listed)])
}

fn Life.namesakes(self, step: Step, renames: Renames, past: [Release]) -> List<Text> {
  namesake = step.namesake else return []
  level = Int(namesake.level)

  // Inside something that's deprecated, a name that a move leaves behind is the old item.
  if level > Int(step.innermost) + 1 or step.deprecates[1..max(level, 1)].has(true) { return [] }

  var others = renames
  others[level] += if namesake.has_next_name or renames[level] == 0 { 1 } else { -1 }
  taken = @names(others)

  // A name that is listed again, with no move away from it, is the same item. So a namesake can't
  // take one that a backport has given out early, or that a backport gave a class in an old module.
  is_early = past.any(release => release.renames[level] > renames[level])
  is_left_behind = namesake.level is :module and past.any(release => {
    release.is_maintenance and release.renames[0] < renames[0] and release.renames[1] == renames[1]
  })

  if is_early or is_left_behind { return [] }

  taken[max(level, 1)..].filter(name => not @names(renames).has(name))
}
