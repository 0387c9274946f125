// Finds what a Python module defines, imports and deletes.
import ../names
import ./comments { Site }
import ./headers { Shape }
import ./imports { Exports, Import }
import ./namespaces { Binding, Namespace }
import ./sites
import ./statements
import ./tokens { Line, Token }

pub data Definition {
  // There are several if it's defined more than once, as in the branches of an `if`.
  variants: List<Variant>,
  role: Role,
}

pub fn Definition.is_class(self) -> Bool { @variants.any(variant => variant.shape is :class(_)) }

// One statement that defines a name.
pub data Variant { site: Site, shape: Shape = :value, has_deprecated_decorator: Bool = false }

// Of the statements that define one name, only those with the strongest role get its notes. Of
// bare or shared assignments, only the first does.
pub table Role         | strength: Int {
  shared_assignment    | 0
  assignment           | 1
  commented_assignment | 2
  overload             | 3
  accessor             | 4
  implementation       | 5
}

pub data Outline {
  // By their names inside the module, such as `Circle.area`. The module's own is empty.
  definitions: Map<Text, Definition> = Map(),
  // The module's and its classes', by those same names.
  namespaces: Map<Text, Namespace> = Map(),
  imports: List<Import> = [],
  module_imports: List<Import> = [],
  exports: Exports = :undeclared,
  // For each constant that is only ever set to one name, which may be a class's, that name.
  referents: Map<Text, Text> = Map(),
}

// The names that a class has, or the module if `owner` is empty, apart from what `import *` brings.
pub fn Outline.names_in(self, owner: Str) -> List<Text> { @namespaces.get(owner)?.names() else [] }

// Whether `names_in(owner)` has it.
pub fn Outline.has(self, owner: Str, leaf: Str) -> Bool {
  @namespaces.get(owner)?.bindings.get(leaf) is some(:present)
}

pub fn Outline.defines_before(self, name: Str, at: Size) -> Bool {
  @definitions.get(name) is some(definition) and definition.variants[0].site.start < at
}

// What has become of one of the module's own names.
pub fn Outline.binding(self, leaf: Str) -> Binding? { @namespaces.get("")?.bindings.get(leaf) }

// A class or a function whose body is being read. `name` is none for what's inside a function.
data Scope {
  indent: Size,
  name: Text?,
  is_class: Bool,
  // What an `__init__` calls `self`.
  receiver: Text?,
}

// An outline as far as it has been read.
data Reader {
  outline: Outline = Outline {},
  scopes: List<Scope> = [],
  // The indents of the open blocks that importing doesn't run.
  guards: List<Size> = [],
  // The names that are set to anything but None.
  given_values: Set<Text> = Set(),
}

pub fn Outline.of(source: Str) -> Outline {
  lines = tokens.lines(source)
  var reader = Reader {}
  reader.outline.define("", Variant { site: sites.of_module(source, lines) }, :implementation)
  for at in 0..lines.size { reader.read_line(source, lines, at) }
  reader.finish()
}

fn Reader.read_line(edit self, source: Str, lines: [Line], at: Size) {
  line = lines[at]
  while @scopes.last() is some(scope) and scope.indent >= line.indent.size { _ = @scopes.pop() }
  while @guards.last() is some(indent) and indent >= line.indent.size { _ = @guards.pop() }

  words = line.tokens.first_items(3).map(token => token.text)
  if words is ["def" | "class", leaf, ..] | ["async", "def", leaf, ..] {
    name = qualified(@scopes, leaf)
    is_class = words[0] == "class"
    if name is some(known) {
      @given_values.add(known)
      decorators = headers.decorators_after(lines[..at])
      is_method = not @scopes.is_empty()
      shape: Shape = if is_class {
        headers.class_shape(line.tokens)
      } else {
        headers.function_shape(line.tokens, decorators, is_method)
      }

      var site = sites.of_body(source, lines[at..])
      if not is_class and headers.is_parser_rule(leaf, line.tokens, decorators, is_method) {
        site.obstacle = :parser_rule
      }

      variant = Variant { site, shape, has_deprecated_decorator: decorators.has("deprecated") }
      @define(known, variant, role_after(lines[..at]))
    }

    receiver = if leaf == "__init__" { headers.receiver(line.tokens) } else { none }
    @scopes.push(Scope { indent: line.indent.size, name, is_class, receiver })
  } else if statements.is_guard(line.tokens) {
    @guards.push(line.indent.size)
  }

  // No other function defines anything public.
  if @scopes.last() is some(scope) and not scope.is_class and scope.receiver is none { return }

  for index, statement in statements.split(line.tokens) {
    if statements.gives_doc_slot(statement) { @keep_class_docstring() }
    match statement[0].text {
      "del" => @read_deletion(statement)
      "from" if @scopes.is_empty() => for entry in take imports.parse(statement) {
        @add_import(entry)
      }
      "import" if @scopes.is_empty() =>
        @outline.module_imports.append(imports.parse_modules(statement))
      "__all__" if @scopes.is_empty() => {
        is_in_branch = not line.indent.is_empty() or statements.is_header(line.tokens)
        @outline.exports = @outline.exports.after(statement, is_in_branch)
      }
      else => @read_assignment(source, lines, at, statement, is_first: index == 0)
    }
  }
}

fn Reader.keep_class_docstring(edit self) {
  some(Scope { name: some(name), is_class: true, .. }) = @scopes.last() else return
  edit class = @outline.definitions.get(name) else panic("a scope that has a name is defined")
  class.variants[class.variants.size - 1].site.obstacle = :doc_slot
}

// `statement` is on `lines[at]`. The line's comment belongs to its first statement, and there to a
// leading target, if it has one.
fn Reader.read_assignment(
  edit self,
  source: Str,
  lines: [Line],
  at: Size,
  statement: [Token],
  is_first: Bool,
) {
  leading = statements.leading_target(statement)
  var targets = statements.assigned(statement)
  if leading is some(own) { targets.push_unique(own) }
  for target in targets {
    name = assigned_name(@scopes, target) else continue
    site = if is_first and (leading is none or leading == target) {
      sites.of_assignment(source, lines, at, statement, is_leading: leading is not none)
    } else {
      sites.shared(statement, none)
    }

    @assign(name, site, statement)
  }
}

fn Reader.assign(edit self, name: Str, take site: Site, statement: [Token]) {
  role = assignment_role(site)
  is_new_constant = @scopes.is_empty() and not @outline.definitions.has(name)
  @define(name, Variant { site }, role)
  if role is :shared_assignment { return }

  is_stand_in = statement.first_items(4).map(token => token.text) is [_, "=", "None"]
  if not is_stand_in { @given_values.add(name) }
  if is_new_constant and headers.class_named_by(statements.value(statement)) is some(other) {
    @outline.referents[name] = other
  }
}

fn assignment_role(site: Site) -> Role {
  if site.obstacle is some(:shared_line) { return :shared_assignment }
  if site.form is :marked(marks, _) and marks.is_empty() {
    :assignment
  } else {
    :commented_assignment
  }
}

// A guard around a class hides the class, and not its members from whoever has it.
fn Reader.is_guarded(self) -> Bool {
  guard = @guards.last() else return false
  class = @scopes.last_where(scope => scope.is_class) else return true
  class.indent < guard
}

fn Reader.define(edit self, name: Str, take variant: Variant, role: Role) {
  @outline.referents.swap_remove(name)
  @outline.define(name, variant, role)
  @bind(name)
}

fn Reader.bind(edit self, name: Str) {
  is_guarded = @is_guarded()
  edit namespace = @outline.namespaces.get_or_insert(names.owner(name) else "", Namespace())
  namespace.bind(names.leaf(name), is_guarded)
}

fn Reader.add_import(edit self, take entry: Import) {
  if entry.name != "*" {
    @bind(entry.alias)
  } else if not @is_guarded() {
    @outline.namespaces.get_or_insert("", Namespace()).import_all(entry)
  }

  @outline.imports.push(entry)
}

fn Reader.read_deletion(edit self, statement: [Token]) {
  if @is_guarded() { return }
  for target in statements.targets(statement[1..]) {
    if target is [leaf] and qualified(@scopes, leaf) is some(name) { @outline.delete(name) }
  }
}

fn Outline.delete(edit self, name: Str) {
  @namespaces.get_or_insert(names.owner(name) else "", Namespace()).delete(names.leaf(name))
}

fn Reader.finish(take self) -> Outline {
  Reader { outline: found, given_values, .. } = take self
  var outline = found

  // An imported name that is otherwise only set to None is defined where it came from.
  for entry in outline.imports {
    if not given_values.has(entry.alias) { _ = outline.definitions.swap_remove(entry.alias) }
  }

  // Nor is such a stand-in for a module one of the module's constants.
  for entry in copy outline.module_imports {
    if outline.definitions.has(entry.alias) and not given_values.has(entry.alias) {
      outline.delete(entry.alias)
    }
  }

  outline
}

// Returns none for a function's local name.
fn qualified(scopes: [Scope], leaf: Str) -> Text? {
  scope = scopes.last() else return leaf
  if scope.is_class { "{try scope.name}.{leaf}" } else { none }
}

// Returns the constant or attribute that an assignment's target stands for.
fn assigned_name(scopes: [Scope], target: [Str]) -> Text? {
  match target {
    [leaf] if names.is_identifier(leaf) => qualified(scopes, leaf)
    [owner, ".", leaf] => {
      method = try scopes.last()
      if owner != "self" and method.receiver != owner { return none }
      "{try (try method.name).strip_suffix(".__init__")}.{leaf}"
    }
    else => none
  }
}

fn Outline.define(edit self, name: Str, take variant: Variant, role: Role) {
  edit known = @definitions.get_or_insert(name, Definition { variants: [], role })
  if role.strength > known.role.strength {
    known = Definition { variants: [variant], role }
  } else if role == known.role
      and (role is not :assignment | :shared_assignment or known.variants.is_empty()) {
    known.variants.push(variant)
  }
}

// The role of the definition that follows these lines, going by its decorators.
fn role_after(lines: [Line]) -> Role {
  for line in reverse lines {
    if line.tokens[0].text != "@" { break }
    last_word = line.tokens[line.tokens.size - 1].text
    if last_word == "overload" { return :overload }
    if last_word is "setter" | "deleter" { return :accessor }
  }

  :implementation
}
