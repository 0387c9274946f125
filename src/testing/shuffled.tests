// Draws a library whose classes are shuffled among modules, which are themselves renamed and
// merged. No name ever passes from one class to another.
// This shares no code with the program.

pub type Slot = Int where 0 <= it < 3

pub type Event =
  | add(class: Slot)
  | drop(class: Slot)
  | rename_class(class: Slot)
  | move_class(class: Slot, module: Slot)
  | rename_module(module: Slot)
  | merge_module(module: Slot, into: Slot)

// `event` begins a branch. Before that, the old branch gets a patch for each of `patches`, which
// the main line doesn't inherit.
pub data Step { patches: Patches, event: Event }
pub type Steps = List<Step> where it.size <= 8

pub type Patch = backport(steps_ahead: Slot) | own(Event)

pub type Patches = List<Patch> where it.size <= 2

pub data Class { module: Slot, leaf: Text, is_listed: Bool }

pub data Release { label: Text, modules: List<Text>, classes: List<Class>, moves: List<Text> = [] }

// What the class is called, if the release has it. It always has the method f.
pub fn Release.name(self, class: Slot) -> Text? {
  found = @classes[class]
  if found.is_listed { "{@modules[found.module]}.{found.leaf}" } else { none }
}

// In the form that `samples.history_of` takes.
pub fn Release.listing(self) -> Text {
  var lines = copy @moves
  for class in 0..3 {
    if @name(class) is some(name) { lines.push("{name}; {name}.f") }
  }

  "{@label}: {lines.join("; ")}"
}

// Oldest first.
pub fn releases(steps: [Step]) -> List<Release> {
  var main = Release {
    label: "1.0",
    modules: ["t", "u", "v"],
    classes: [
      Class { module: 0, leaf: "A", is_listed: true },
      Class { module: 0, leaf: "B", is_listed: true },
      Class { module: 1, leaf: "C", is_listed: true },
    ],
  }

  var found: List<Release> = [main]
  for at, step in steps {
    var branch = copy main
    for number, patch in step.patches {
      (event, serial) = match patch {
        :backport(ahead) => (steps.get(at + ahead)?.event else continue, at + ahead)
        :own(own) => (own, steps.size + found.size)
      }

      if event is :add(_) | :drop(_) { continue }  // The patches only make moves.
      branch = branch.after(event, serial, "1.{at}.{number + 1}")
      found.push(branch)
    }

    main = main.after(step.event, at, "1.{at + 1}")
    found.push(main)
  }

  found
}

// Whether a class may lose some of its past, in one of the ways among README.md's limits: after a
// patch has moved it, the next branch begins without it, or modules merge.
pub fn may_hide_a_past(steps: [Step]) -> Bool {
  if steps.any(step => not step.patches.is_empty() and step.event is :drop(_)) { return true }
  first = steps.find_where(step => not step.patches.is_empty()) else return false
  steps[first..].any(step => {
    is_merge(step.event) or step.patches.any(patch => patch is :own(event) and is_merge(event))
  })
}

fn is_merge(event: Event) -> Bool { event is :merge_module(module, into) and module != into }

// `serial` tells the names that an event gives from any other event's. A move of nothing is
// skipped.
fn Release.after(self, event: Event, serial: Int, label: Str) -> Release {
  var next = Release { ..self, label, moves: [] }
  match event {
    :add(class) => next.classes[class].is_listed = true
    :drop(class) => next.classes[class].is_listed = false
    :rename_class(class) => next.move_class(class, Class { ..@classes[class], leaf: "C{serial}" })
    :move_class(class, module) => next.move_class(class, Class { ..@classes[class], module })
    :rename_module(module) => next.move_module(module, module, "m{serial}")
    :merge_module(module, into) => next.move_module(module, into, "m{serial}")
  }

  next
}

fn Release.move_class(edit self, class: Slot, take moved: Class) {
  from = @name(class) else return
  @classes[class] = moved
  if @name(class) is some(to) and to != from { @moves.push("moved {from} -> {to}") }
}

// The old module's slot gets a name that has never been used.
fn Release.move_module(edit self, module: Slot, into: Slot, unused: Str) {
  if not @classes.any(class => class.is_listed and class.module == module) { return }
  from = replace(edit @modules[module], unused)
  @moves.push("moved {from} -> {@modules[into]}")
  for edit class in @classes {
    if class.module == module { class.module = into }
  }
}
