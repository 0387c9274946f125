// Finds what a Python module defines, imports and deletes.
import ../names
import ./comments { Site }
import ./headers { Decorator, Shape }
import ./imports { Exports, Import }
import ./namespaces { Binding, Namespace }
import ./sites
import ./statements
import ./tokens { Line, Token }

pub data Definition {
  // There are several if it's defined more than once, as in the branches of an `if`.
  variants: List<Variant>,
  role: Role,
}

pub fn Definition.is_class(self) -> Bool { @variants.any(variant => variant.shape is :class(_)) }

// One statement that defines a name.
pub data Variant { site: Site, shape: Shape = :value, has_deprecated_decorator: Bool = false }

// Of the statements that define one name, only those with the strongest role get its notes. Of
// bare or shared assignments, only the first does.
pub table Role         | strength: Int {
  shared_assignment    | 0
  assignment           | 1
  commented_assignment | 2
  overload             | 3
  accessor             | 4
  implementation       | 5
}

pub data Outline {
  // By their names inside the module, such as `Circle.area`. The module's own is empty.
  definitions: Map<Text, Definition> = Map(),
  // The module's and its classes', by those same names.
  namespaces: Map<Text, Namespace> = Map(),
  imports: List<Import> = [],
  module_imports: List<Import> = [],
  exports: Exports = :undeclared,
  // For each constant that is only ever set to one name, which may be a class's, that name.
  referents: Map<Text, Text> = Map(),
}

// The names that a class has, or the module if `owner` is empty, apart from what `import *` brings.
pub fn Outline.names_in(self, owner: Str) -> List<Text> { @namespaces.get(owner)?.names() else [] }

// Whether `names_in(owner)` has it.
pub fn Outline.has(self, owner: Str, leaf: Str) -> Bool {
  @namespaces.get(owner)?.bindings.get(leaf) is some(:present)
}

pub fn Outline.defines_before(self, name: Str, at: Size) -> Bool {
  @definitions.get(name) is some(definition) and definition.variants[0].site.start < at
}

// What has become of one of the module's own names.
pub fn Outline.binding(self, leaf: Str) -> Binding? { @namespaces.get("")?.bindings.get(leaf) }

// A class or a function whose body is being read. `name` is none for what's inside a function.
data Scope {
  indent: Size,
  name: Text?,
  is_class: Bool,
  // What an `__init__` calls `self`.
  receiver: Text?,
}

// An outline as far as it has been read.
data Reader {
  outline: Outline = Outline {},
  scopes: List<Scope> = [],
  // The indents of the open blocks that importing doesn't run.
  guards: List<Size> = [],
  // The names that are set to anything but None.
  given_values: Set<Text> = Set(),
}

pub fn Outline.of(source: Str) -> Outline {
  lines = tokens.lines(source)
  var reader = Reader {}
  reader.outline.define("", Variant { site: sites.of_module(source, lines) }, :implementation)
  for at in 0..lines.size { reader.read_line(source, lines, at) }
  reader.finish()
}

fn Reader.read_line(edit self, source: Str, lines: [Line], at: Size) {
  line = lines[at]
  @close_blocks(line.indent.size)
  if headers.defined_name(line.tokens) is some(leaf) {
    @read_definition(source, lines, at, leaf)
  } else if statements.is_guard(line.tokens) {
    @guards.push(line.indent.size)
  }

  // No other function defines anything public.
  if @scopes.last() is some(scope) and not scope.is_class and scope.receiver is none { return }

  for index, statement in statements.split(line.tokens) {
    match statement[0].text {
      "del" => @read_deletion(statement)
      "from" | "import" if @scopes.is_empty() => @read_import(statement)
      "__all__" if @scopes.is_empty() => @read_exports(line, statement)
      else => @read_assignment(source, lines, at, statement, is_first: index == 0)
    }
  }
}

// Closes the blocks that a line with this much indentation is outside of.
fn Reader.close_blocks(edit self, depth: Size) {
  while @scopes.last() is some(scope) and scope.indent >= depth { _ = @scopes.pop() }
  while @guards.last() is some(indent) and indent >= depth { _ = @guards.pop() }
}

// `lines[at]` is the header of a class or a function.
fn Reader.read_definition(edit self, source: Str, lines: [Line], at: Size, leaf: Str) {
  header = lines[at]
  is_class = header.tokens[0].text == "class"
  name = qualified(@scopes, leaf)
  if name is some(known) {
    decorators = headers.decorators_after(lines[..at])
    is_method = not @scopes.is_empty()
    variant = if is_class {
      class_variant(source, lines[at..], decorators)
    } else {
      function_variant(source, lines[at..], leaf, decorators, is_method)
    }

    @given_values.add(known)
    @define(known, variant, role_of(decorators))
  }

  receiver = if leaf == "__init__" { headers.receiver(header.tokens) } else { none }
  @scopes.push(Scope { indent: header.indent.size, name, is_class, receiver })
}

// `lines` begins with the header, here and below.
fn class_variant(source: Str, lines: [Line], decorators: [Decorator]) -> Variant {
  Variant {
    site: sites.of_body(source, lines, if has_doc_slot(lines) { :doc_slot } else { none }),
    shape: headers.class_shape(lines[0].tokens),
    has_deprecated_decorator: headers.is_deprecated(decorators),
  }
}

fn function_variant(
  source: Str,
  lines: [Line],
  leaf: Str,
  decorators: [Decorator],
  is_method: Bool,
) -> Variant {
  is_rule = headers.is_parser_rule(leaf, lines[0].tokens, decorators, is_method)
  Variant {
    site: sites.of_body(source, lines, if is_rule { :parser_rule } else { none }),
    shape: headers.function_shape(lines[0].tokens, decorators, is_method),
    has_deprecated_decorator: headers.is_deprecated(decorators),
  }
}

// Whether the class that `lines` begins with has a slot for `__doc__`. What its methods and nested
// classes do doesn't count.
fn has_doc_slot(lines: [Line]) -> Bool {
  if statements.gives_doc_slot(lines[0].tokens) { return true }

  var nested_depth: Size? = none
  for line in lines[1..] {
    depth = line.indent.size
    if depth <= lines[0].indent.size { break }
    if nested_depth is some(outer) and depth > outer { continue }

    nested_depth = if headers.defined_name(line.tokens) is none { none } else { depth }
    if nested_depth is none and statements.gives_doc_slot(line.tokens) { return true }
  }

  false
}

// Only a bare decorator counts, since `typing.overload` and a property's `setter` and `deleter` are
// never called first. `@overload(len)` is some other library's.
fn role_of(decorators: [Decorator]) -> Role {
  for decorator in decorators {
    if not decorator.is_bare { continue }
    if decorator.name == "overload" { return :overload }
    if decorator.name is "setter" | "deleter" { return :accessor }
  }

  :implementation
}

fn Reader.read_import(edit self, statement: [Token]) {
  if statement[0].text == "from" {
    for entry in take imports.parse(statement) { @add_import(entry) }
  } else {
    @outline.module_imports.append(imports.parse_modules(statement))
  }
}

fn Reader.read_exports(edit self, line: Line, statement: [Token]) {
  is_in_branch = not line.indent.is_empty() or statements.is_header(line.tokens)
  @outline.exports = @outline.exports.after(statement, is_in_branch)
}

// `statement` is on `lines[at]`. The line's comment belongs to its first statement, and there to a
// leading target, if it has one.
fn Reader.read_assignment(
  edit self,
  source: Str,
  lines: [Line],
  at: Size,
  statement: [Token],
  is_first: Bool,
) {
  leading = statements.leading_target(statement)
  var targets = statements.assigned(statement)
  if leading is some(own) { targets.push_unique(own) }
  for target in targets {
    name = assigned_name(@scopes, target) else continue
    site = if is_first and (leading is none or leading == target) {
      sites.of_assignment(source, lines, at, statement, is_leading: leading is not none)
    } else {
      sites.shared(statement, none)
    }

    @assign(name, site, statement)
  }
}

fn Reader.assign(edit self, name: Str, take site: Site, statement: [Token]) {
  role = assignment_role(site)
  is_new_constant = @scopes.is_empty() and not @outline.definitions.has(name)
  @define(name, Variant { site }, role)
  if role is :shared_assignment { return }

  is_stand_in = statement.first_items(4).map(token => token.text) is [_, "=", "None"]
  if not is_stand_in { @given_values.add(name) }
  if is_new_constant and headers.class_named_by(statements.value(statement)) is some(other) {
    @outline.referents[name] = other
  }
}

fn assignment_role(site: Site) -> Role {
  if site.obstacle is some(:shared_line) { return :shared_assignment }
  if site.form is :marked(marks, _) and marks.is_empty() {
    :assignment
  } else {
    :commented_assignment
  }
}

// A guard around a class hides the class, and not its members from whoever has it.
fn Reader.is_guarded(self) -> Bool {
  guard = @guards.last() else return false
  class = @scopes.last_where(scope => scope.is_class) else return true
  class.indent < guard
}

fn Reader.define(edit self, name: Str, take variant: Variant, role: Role) {
  @outline.referents.swap_remove(name)
  @outline.define(name, variant, role)
  @bind(name)
}

fn Reader.bind(edit self, name: Str) {
  is_guarded = @is_guarded()
  edit namespace = @outline.namespaces.get_or_insert(names.owner(name) else "", Namespace())
  namespace.bind(names.leaf(name), is_guarded)
}

fn Reader.add_import(edit self, take entry: Import) {
  if entry.name != "*" {
    @bind(entry.alias)
  } else if not @is_guarded() {
    @outline.namespaces.get_or_insert("", Namespace()).import_all(entry)
  }

  @outline.imports.push(entry)
}

fn Reader.read_deletion(edit self, statement: [Token]) {
  if @is_guarded() { return }
  for target in statements.targets(statement[1..]) {
    if target is [leaf] and qualified(@scopes, leaf) is some(name) { @outline.delete(name) }
  }
}

fn Outline.delete(edit self, name: Str) {
  @namespaces.get_or_insert(names.owner(name) else "", Namespace()).delete(names.leaf(name))
}

fn Reader.finish(take self) -> Outline {
  Reader { outline: found, given_values, .. } = take self
  var outline = found

  // An imported name that is otherwise only set to None is defined where it came from.
  for entry in outline.imports {
    if not given_values.has(entry.alias) { _ = outline.definitions.swap_remove(entry.alias) }
  }

  // Nor is such a stand-in for a module one of the module's constants.
  for entry in copy outline.module_imports {
    if outline.definitions.has(entry.alias) and not given_values.has(entry.alias) {
      outline.delete(entry.alias)
    }
  }

  outline
}

// Returns none for a function's local name.
fn qualified(scopes: [Scope], leaf: Str) -> Text? {
  scope = scopes.last() else return leaf
  if scope.is_class { "{try scope.name}.{leaf}" } else { none }
}

// Returns the constant or attribute that an assignment's target stands for.
fn assigned_name(scopes: [Scope], target: [Str]) -> Text? {
  match target {
    [leaf] if names.is_identifier(leaf) => qualified(scopes, leaf)
    [owner, ".", leaf] => {
      method = try scopes.last()
      if owner != "self" and method.receiver != owner { return none }
      "{try (try method.name).strip_suffix(".__init__")}.{leaf}"
    }
    else => none
  }
}

fn Outline.define(edit self, name: Str, take variant: Variant, role: Role) {
  edit known = @definitions.get_or_insert(name, Definition { variants: [], role })
  if role.strength > known.role.strength {
    known = Definition { variants: [variant], role }
  } else if role == known.role
      and (role is not :assignment | :shared_assignment or known.variants.is_empty()) {
    known.variants.push(variant)
  } else if variant.site.obstacle is some(:doc_slot) {
    // A class that is an overload or an accessor doesn't count, but its slot still does.
    known.variants[known.variants.size - 1].site.obstacle = :doc_slot
  }
}
