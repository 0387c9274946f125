// Draws the life of one parameter, with its method, class and module. What each was called in each
// release is known, and the listings are written from that. This shares no code with the program.

// Outermost first. The module isn't listed itself.
pub table Level | stem: Str {
  module        | "m"
  class         | "C"
  method        | "f"
  parameter     | "x"
}

pub const listed_levels: List<Level> = [:class, :method, :parameter]

pub data Step {
  begins_branch: Bool,
  // Whether each level gets its next name.
  renames: [Bool; 4],
  // The release has this level and those outside it. With only the module, it lists nothing.
  innermost: Level,
  deprecates: [Bool; 4],
  namesake: Namesake?,
}

// An unrelated item, which has the name that a level had last, or the one that it will get next.
pub data Namesake { level: Level, has_next_name: Bool }

pub type Steps = List<Step> where it.size <= 12

pub data Life {
  earlier: Steps,
  // It has every level.
  newest: Step,
  // Whether each level swaps between two names.
  recycles_names: Bool,
  // Whether the method is in another class until it's first renamed.
  began_elsewhere: Bool,
}

// How many times each level has been renamed.
type Renames = [Int; 4]

pub data Release {
  label: Text,
  // The second number of its version, which is all that tells branches apart.
  minor: Int,
  // For each level, its whole name here, even if the release lacks it.
  names: List<Text>,
  innermost: Level,
  deprecates: [Bool; 4],
  namesakes: List<Text>,
  moves: List<Text>,
}

pub fn Release.name(self, level: Level) -> Text? {
  if Int(level) <= Int(@innermost) { @names[Int(level)] } else { none }
}

pub fn Release.is_deprecated(self, level: Level) -> Bool {
  @name(level) is not none and @deprecates[Int(level)]
}

// In the form that `samples.history_of` takes.
pub fn Release.listing(self) -> Text {
  var lines = @moves + @namesakes
  marks = Level.all.map(level => if @is_deprecated(level) { " deprecated" } else { "" })
  if @name(:class) is some(class) { lines.push("{class}{marks[1]}") }
  if @name(:method) is some(method) { lines.push("{method}{marks[2]}") }
  if @name(:parameter) is some(name) { lines.push("{name.trim_suffix(")")}{marks[3]}){marks[2]}") }
  "{@label}: {lines.join("; ")}"
}

fn Life.names(self, renames: Renames) -> List<Text> {
  leaves = Level.all.map(level => {
    count = renames[Int(level)]
    "{level.stem}{if @recycles_names { count % 2 } else { count }}"
  })

  class = "{leaves[0]}.{leaves[1]}"
  method = "{if @began_elsewhere and renames[2] == 0 { "other.K" } else { class }}.{leaves[2]}"
  [leaves[0], class, method, "{method}({leaves[3]})"]
}

// Oldest first. The numbers pass 9, so that the labels don't sort as text.
pub fn Life.releases(self) -> List<Release> {
  var found = List<Release>(), renames: Renames = [0; 4], minor = 8, patch = 7
  for step in @earlier + [Step { ..@newest, innermost: :parameter }] {
    minor += if step.begins_branch { 1 } else { 0 }
    patch = if step.begins_branch { 0 } else { patch + 1 }

    before = @names(renames)
    renamed = Level.all.filter(level => @is_renamed(level, step, before, found))
    for level in renamed { renames[Int(level)] += 1 }
    names = @names(renames)
    found.push(Release {
      label: "1.{minor}.{patch}",
      minor,
      names,
      innermost: step.innermost,
      deprecates: step.deprecates,
      namesakes: @namesakes(step, renames),
      moves: renamed.map(level => "moved {before[Int(level)]} -> {names[Int(level)]}"),
    })
  }

  found
}

// A move is refused unless its release has the new name, and an earlier one had the old name.
fn Life.is_renamed(self, level: Level, step: Step, before: [Text], past: [Release]) -> Bool {
  listed: Level = if level is :module { :class } else { level }

  // If a patch release made a move that a later branch makes again, it would be a backport.
  step.renames[Int(level)]
    and (step.begins_branch or not @recycles_names)
    and Int(listed) <= Int(step.innermost)
    and past.any(release => release.name(listed) == before[Int(listed)])
}

fn Life.namesakes(self, step: Step, renames: Renames) -> List<Text> {
  namesake = step.namesake else return []
  level = Int(namesake.level)

  // Inside something that's deprecated, a name that a move leaves behind is the old item.
  if level > Int(step.innermost) + 1 or step.deprecates[1..max(level, 1)].has(true) { return [] }

  var others = renames
  others[level] += if namesake.has_next_name or renames[level] == 0 { 1 } else { -1 }
  if level == Int(Level.parameter) and step.innermost is :class { return [] }
  @names(others)[max(level, 1)..].filter(name => not @names(renames).has(name))
}
