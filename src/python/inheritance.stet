// Finds the members that a class inherits, in the order in which Python looks for them.
part of library

// A base that the library doesn't define has no members here, but it still affects the order.
type Ancestor = inside(Place) | outside(last_name: Text)

// Returns none unless the lead is to an inherited member, or to something inside one. `direct` is
// where imports alone take it.
fn Library.inherited<E>(
  edit self,
  lead: Lead,
  direct: Place?,
  read_file: fn(Str) -> Text fails E,
) -> Place? {
  (outer, some(leaf)) = lead.place.local_name.cut_last('.') else return none
  if direct?.local_name.has('.') == false { return none }

  // Even if `direct` is a member, it may belong to an imported class that this one has replaced.
  class = try @resolve(Lead { ..lead, place: Place { ..lead.place, local_name: outer } }, read_file)
  member = try @find_member(class.place, leaf, read_file)
  if class.is_inherited or member != class.place.member(leaf) { member } else { none }
}

// Follows a lead that may be to a class. Returns none for a module.
fn Library.resolve<E>(edit self, lead: Lead, read_file: fn(Str) -> Text fails E) -> Found? {
  if @resolved.get(lead) is some(known) { return known }

  found = try @look_up(lead, sees_modules: true, skips_bad_bases: false, read_file)
  if found.place.local_name.is_empty() { return none }

  @resolved[lead] = found
  found
}

// Finds a class's own member, or else the one that it inherits.
pub fn Library.find_member<E>(
  edit self,
  class: Place,
  leaf: Str,
  read_file: fn(Str) -> Text fails E,
) -> Place? {
  if @definition(class.member(leaf)) is not none { return class.member(leaf) }

  // Python passes over a member that was deleted, or is only there for a type checker.
  owners = @classes_behind(class, read_file)
  owner = owners.first_where(known => @module(known.module).outline.has(known.local_name, leaf))
    else try owners.first_where(known => @definition(known.member(leaf)) is not none)
  owner.member(leaf)
}

// The names of a class's members, with those that it inherits.
pub fn Library.members<E>(
  edit self,
  class: Place,
  read_file: fn(Str) -> Text fails E,
) -> List<Text> {
  owners = @classes_behind(class, read_file)
  owners.flat_map(owner => @module(owner.module).outline.names_in(owner.local_name))
}

// The class itself, and then its ancestors in the library. It's empty for anything but a class.
fn Library.classes_behind<E>(
  edit self,
  class: Place,
  read_file: fn(Str) -> Text fails E,
) -> List<Place> {
  if @definition(class)?.is_class() != true { return [] }
  order = @resolution_order(class, read_file)
  order.filter_map(ancestor => if ancestor is :inside(place) { copy place } else { none })
}

fn Library.resolution_order<E>(
  edit self,
  class: Place,
  read_file: fn(Str) -> Text fails E,
) -> List<Ancestor> {
  if @orders.get(class) is some(known) { return known }

  // Bases that go round in a circle end here.
  own: List<Ancestor> = [:inside(class)]
  @orders[class] = own

  var bases = List<Ancestor>(), orders = List<List<Ancestor>>()
  for variant in copy (@definition(class) else panic("a class is defined")).variants {
    :class(written) = variant.shape else continue
    for name in written.filter(base => base != "object") {
      if @find_base(class, variant.site.start, name, read_file) is some(base) {
        bases.push(:inside(base))
        orders.push(@resolution_order(base, read_file))
      } else {
        bases.push(:outside(names.leaf(name)))
        orders.push([:outside(names.leaf(name))])
      }
    }
  }

  ancestors = if orders is [only] { copy only } else { linearized(orders + [bases]) }
  order = own + ancestors.filter(ancestor => ancestor != own[0])
  @orders[class] = order
  order
}

// Python's C3 merge. Where the orders conflict, which Python refuses, the first one wins.
fn linearized(take orders: List<List<Ancestor>>) -> List<Ancestor> {
  // No ancestor is lost or made up, even then.
  claim every ancestor: Ancestor {
    result.has(ancestor) == any order in old orders { order.has(ancestor) }
  }

  var found = List<Ancestor>()
  loop {
    invariant every ancestor: Ancestor {
      (found.has(ancestor) or any order in orders { order.has(ancestor) })
        == any order in old orders { order.has(ancestor) }
    }

    orders.retain(order => not order.is_empty())
    if orders.is_empty() { return found }

    free = orders.find_where(order => orders.all(other => not other[1..].has(order[0])))
    next = copy orders[free else 0][0]
    for edit order in orders { order.retain(ancestor => ancestor != next) }
    found.push(next)
  }
}

// Finds the class that a base's name stands for, in the definition of `class` at the byte `at`.
fn Library.find_base<E>(
  edit self,
  class: Place,
  at: Size,
  name: Str,
  read_file: fn(Str) -> Text fails E,
) -> Place? {
  // A name that is only defined later, as in `class A(A)`, has to come from an import.
  head = name.cut('.').0
  outline = @module(class.module).outline
  lead = if names.owner(class.local_name) is some(outer)
      and outline.defines_before("{outer}.{head}", at) {
    Lead { place: Place { ..class, local_name: "{outer}.{name}" } }
  } else {
    is_imported = names.is_within(class.local_name, head) or not outline.defines_before(head, at)
    Lead { place: Place { ..class, local_name: name }, is_imported }
  }

  @class_at(lead, read_file)
}

// Follows constants such as `Base = _impl.Base`. Returns none for anything but a class.
fn Library.class_at<E>(edit self, take start: Lead, read_file: fn(Str) -> Text fails E) -> Place? {
  var lead = start, tried = Set<Place>()
  loop {
    place = (try @resolve(lead, read_file)).place
    if not tried.add(place) { return none }
    if @definition(place)?.is_class() == true { return place }

    other = try @module(place.module).outline.referents.get(place.local_name)
    is_imported = other == place.local_name
    lead = Lead { place: Place { ..place, local_name: other }, is_imported }
  }
}
