// Finds the definition that a public name stands for. A file is only read if a name leads to it, so
// tests and other packages in the same folder don't matter.
import ../names
import ./outline { Outline }
import ./tokens

pub data Module { file: Text, source: Text, outline: Outline }

pub type Library {
  // By module name.
  files: Map<Text, Text>,
  // Those that have been read.
  modules: Map<Text, Module> = Map(),
}

// A definition, by its module and its name there.
pub data Place { module: Text, local_name: Text }

pub data BadSource { location: Text, reason: Text }

// `files` are paths such as shapes/circle.py, from the folder where imports start.
pub fn Library.new(files: [Text]) -> Library {
  var library = Library { files: Map() }
  for file in files {
    stem = file.strip_suffix(".py") else continue
    module = stem.trim_suffix("/__init__").replace("/", ".")

    // A package hides a module of the same name.
    if is_package(file) or not library.files.has(module) { library.files[module] = file }
  }

  library
}

fn is_package(file: Str) -> Bool { file.ends_with("/__init__.py") }

pub fn Library.find<E>(edit self, name: Str, read_file: fn(Str) -> Text fails E) -> Place? {
  for module_name in names.lineage(name) {
    @load(module_name, read_file)
    module = @modules.get(module_name) else continue
    local_name = name.trim_prefix(module_name).trim_prefix(".")
    if module.outline.definitions.has(local_name) {
      return Place { module: module_name, local_name }
    }
  }

  none
}

fn Library.load<E>(edit self, module: Str, read_file: fn(Str) -> Text fails E) {
  if @modules.has(module) { return }
  file = @files.get(module) else return
  source = read_file(file)
  found = Outline.of(source) catch tokens.SyntaxError(e) {
    fail BadSource { location: location(file, source, e.at), reason: e.reason }
  }

  @modules[module] = Module { file, source, outline: found }
}

// `name` is the module of a place that `find` returned.
pub fn Library.module(self, name: Str) -> read Module {
  @modules.get(name) else panic("a place's module has been read")
}

// FILE:LINE, for the byte at `at`.
pub fn location(file: Str, source: Str, at: Size) -> Text {
  "{file}:{source.bytes[..at].count(byte => byte == '\n') + 1}"
}
