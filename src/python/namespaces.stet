// Keeps track of the names that a module or a class has, once its body has run.
import ./imports { Import }

// An `import *`, and the names that `del` removes below it.
pub data Star { entry: Import, deleted: Set<Text> = Set() }

// A name is `guarded` if it's only bound in blocks that importing doesn't run.
pub type Binding = present | guarded | deleted

pub type Namespace {
  pub readonly bindings: Map<Text, Binding> = Map(),
  pub readonly stars: List<Star> = [],
}

pub fn Namespace.new() -> Namespace { Namespace {} }

pub fn Namespace.bind(edit self, leaf: Str, is_guarded: Bool) {
  edit binding = @bindings.get_or_insert(leaf, :guarded)
  if not is_guarded { binding = :present }
}

pub fn Namespace.import_all(edit self, take entry: Import) { @stars.push(Star { entry }) }

pub fn Namespace.delete(edit self, leaf: Str) {
  @bindings[leaf] = :deleted
  for edit star in @stars { star.deleted.add(leaf) }
}

// Apart from those that the stars bring.
pub fn Namespace.names(self) -> List<Text> {
  @bindings.filter_map((leaf, binding) => if binding is :present { copy leaf } else { none })
}

// Whether `del` has removed it, and no star below that could bring it back.
pub fn Namespace.has_lost(self, leaf: Str) -> Bool {
  @bindings.get(leaf) is some(:deleted) and @stars.all(star => star.deleted.has(leaf))
}
