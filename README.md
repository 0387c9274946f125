# Available Since Annotator

Users of a library keep asking which release they need for a function. This command puts the answer in a Python library's docstrings and comments, as Sphinx notes such as `.. versionadded:: 1.10` and `.. deprecated:: 2.0`.

You give it the public names of every release. It follows each item through renames, backports and gaps, and writes or corrects its notes. It keeps your explanations, and never runs your code.

## Annotating a library
Build the command in this folder, put it on your PATH, and go to an empty folder:

    stet build
    cp tmp/main tmp/available-since
    export PATH="$PWD/tmp:$PATH"
    cd "$(mktemp -d)"

This makes a small library to try it on. The folder v1.0 holds release 1.0, and src is about to be 2.0, in which `size` has become `area` and gained a parameter.

```sh
mkdir v1.0 src history
cat > v1.0/shapes.py <<'END'
class Circle:
    def draw(self): ...
    def size(self): ...
END
cat > src/shapes.py <<'END'
class Circle:
    """A circle."""

    def draw(self):
        """Draws it."""

    def area(self, units=None):
        """Returns its area."""
END
```

List each release's names in the history folder. Only you know that `area` used to be `size`, so add that move by hand, and then annotate the source:

```sh
available-since --list shapes v1.0 > history/1.0.txt
available-since --list shapes src > history/2.0.txt
echo 'moved shapes.Circle.size -> shapes.Circle.area' >> history/2.0.txt
available-since history src
```

The command prints `updated shapes.py`, and leaves src/shapes.py like this. `draw` gets no note, because it's as old as its class.

```python
class Circle:
    """A circle.

    .. versionadded:: 1.0
    """

    def draw(self):
        """Draws it."""

    def area(self, units=None):
        """Returns its area.

        .. versionchanged:: 2.0
           Named ``shapes.Circle.size`` in earlier releases.

        .. versionadded:: 2.0
           The ``units`` parameter.
        """
```

On a real library, read the [limits](#limits) and try `--diff` first.

    available-since HISTORY SOURCE           # edits the files
    available-since --diff HISTORY SOURCE    # prints a patch instead
    available-since --check HISTORY SOURCE   # only says whether the notes need work
    available-since --list NAME SOURCE       # prints a release's listing

SOURCE is the folder that holds the library's top package or lone module, and NAME is that one's name. Bad input, or a file that can't be read or saved, exits with 2. `--check` exits with 1 if a file is out of date, or if the history "doesn't bear out" a note. Warnings go to standard error, and don't otherwise change the exit code.

## Finer points
[NOTES.md](NOTES.md) has the rules that are finer still.

### The history
HISTORY has a file for every release, on every branch, such as `1.9.txt`, `1.9.3.txt` and `1.10.txt`. Each lists all of that release's public names, and any moves that were made in it.

| Line | Meaning |
|-|-|
| `shapes.Circle` | The release has this module, class, function, constant or attribute. |
| `shapes.Circle.area(units, **options)` | It has these parameters too. |
| `shapes.Circle.draw deprecated` | It deprecates the item. |
| `shapes.plot(shape, dpi deprecated)` | It deprecates a parameter. |
| `moved shapes.util -> shapes.math` | It renames the item, with all that's in it, or merges one module into another. |
| `moved shapes.plot(res) -> shapes.plot(dpi)` | It renames a parameter. |
| `kept shapes.util` | A name that a move affects is still the same item. |
| `# Text` | This is a comment. |

`--list` writes a release's names for you, but not its moves. It lists what each public module's `__all__` offers, or else the names without a leading underscore that the module defines, and those that a package imports from inside itself. A class brings its own and its inherited members. A name is deprecated if it has a `@deprecated` decorator or a deprecation note.

### The notes
A note's heading gives the main introduction, and an item that disappeared counts from its return. The command keeps the sentences below the heading up to date:

    .. versionadded:: 1.10
       Backported to 1.9.3 (1.9.x only).
       Was also in releases 1.0 through 1.2.
       Available as ``shapes.core.Circle`` since 1.9.

If a definition has several names, the heading describes one, usually the shortest. Each other current name gets an "Available as" line, unless it's available in just the same releases.

An inherited member gets no note. It gets a warning if the notes of its class and of the inherited definition don't tell a reader when it arrived, gained a parameter or was deprecated.

### Your own notes
The command corrects a wrong version, and fills in `.. deprecated:: NEXT`. It never removes a note that you explained, and warns if the history doesn't bear one out. An explained added-in note that is later than its item, such as "Support for bytes.", describes a later feature and stays as it is.

A note that is indented under a parameter's entry is that parameter's. The entry may be `:param b:`, or a line of NumPy's Parameters or Google's `Args:`.

An *announcement* is a `versionadded` or `versionchanged` that begins like "Added the ``b`` and ``c`` parameters." It's never edited, but it gets a warning if a release from its version on lacks one of those parameters.

### Notes that are older than the history
If HISTORY begins at 1.0, a run changes `.. versionadded:: 0.7` to 1.0, or removes it from a member or a parameter. With `--keep-older`, the command takes your word for the time before the oldest release. Give the option on every run, since one without it discards the older versions.

The history still decides what its own releases have. So an older added-in note is kept only if every release has the item. An older deprecation is kept only if every release deprecates the item, or if you explained it.

## Limits
Most of these give no warning, and let `--check` pass.

**A run can change what your code does.**
- A note can break code that reads `__doc__`, as a usage message or a template does, so leave such names out of the listings. Only PLY's rules, such as `t_NUMBER(t)`, and classes whose `__slots__` names `__doc__` are recognized, and get a warning in place of a note.
- A doctest's output is edited if it looks like a note.

**A false note can stay.**
- Notes aren't read in `property(doc=…)`, in an assignment to `__doc__`, in a setter's docstring, or in the `#:` comment of a constant that also has a string below it.
- A constructor's parameters are dated in the class's docstring, and their notes in `__init__`'s aren't checked.
- A `#:` comment's notes may not be read if its first line has no space, as in `#:The limit.`
- A note about parameters in other words, such as "New ``b`` and ``c`` options.", is taken to be about the function. A `versionchanged` in other words, or a note that is indented under anything but a parameter's entry, is left alone.
- If each branch of an `if` or a `try` imports a name, only the last branch's definition is listed and annotated.
- A stand-in, such as a stub class under `except ImportError:`, is listed and annotated in place of what is really imported.

**A run can write a false note, or lose a true one.**
- An empty listing, such as a failed `--list` leaves, is accepted. If it's the newest, a run removes the unexplained added-in notes, even with `--keep-older`.
- `--keep-older` doesn't keep a note that still uses a renamed parameter's old name.
- An "Available as" line can name a release that lacks the item, if another item had that name then.
- Renaming a function that has its module's name dates the rest of that module from the rename.
- A hand-written backport, such as `.. versionadded:: 1.9.3 and 1.10`, becomes "1.10 and 1.10".

**A listing can't say which release it follows,** so that is worked out from the names.
- Two names that swap in 1.0.1 and again in 2.0 are taken to have swapped once.
- If 1.0.1 renames `a` to `b`, 1.1 has `a`, and `b` is never seen again, 1.1's `a` is taken to be the same item. If 1.1 has both, its `b` is, even if that is unrelated.
- An item that a patch moved can lose its past if the next branch begins without it, or if a module that the patch put it in later merges with another.
- A new item's backport isn't named if it arrives under a name that a move has just freed, or under one that the main line only gives it by a later move.

**`--list` only reads your code,** so check these, and edit the listing if they matter.
- It misses names that are made at run time, by `__getattr__`, `setattr`, `__slots__` or a metaclass. It also misses attributes that are set outside `__init__`, and methods that a class imports.
- It passes over a computed `__all__`, and misses names that a decorator adds to `__all__`.
- It doesn't see `__new__` or a generated constructor, such as a dataclass's. The class gets no brackets, or wrongly gets its base's parameters.
- It takes `f = wrap(g)` for a constant, doesn't see what a decorator returns, and ignores a base that is written as a call.
- It ignores other packages' bases, compiled modules, `.pyi` stubs and symbolic links.
- It lists the names of every platform, and notices few syntax errors.
- It misses deprecations that only call `warnings.warn`, or whose decorator has another name.
- A deprecation outlives its decorator, since `--list` reads the note that a run wrote for it. Delete that note by hand.
- A deprecation that says "The ``a`` and ``b`` parameters." marks the whole function, so give each parameter its own note.

**Thousands of moves are slow.** A release of SymPy with 8,853 moves took two minutes. By comparison, a history of 200 releases and 20,000 methods (45 MB) takes about 5 seconds and 85 MB of memory, and listing SymPy's 308,000 names takes a few seconds and 100 MB.

## What's proved, and what's only tested
The proofs cover steps of a run, and say nothing if a step crashes or never ends. Reading listings and Python files, finding an item's comment and its notes, and putting the edited comment back are only tested. So no proof says that a file ends up with the right notes, or that `--check` fails if it doesn't. `stet prove --list-claims` lists the exact claims.

**Versions** are proved to compare as numbers.

**Following an item.** It's proved that a release has an item just when it lists the name that was worked out for it, and that only a declared move changes that name. Whether a patch's move is a backport, which moves are refused, and what becomes of merged modules and deprecated old names are only tested.

**Working out the notes.** Given the releases that have an item, these are proved:
- It has an added-in note just when the newest release has it. With its backports and "Was also in" lines, the note covers every release that has the item, and no other.
- Under one name, a member or a parameter can do without that note just when it's in every release that its class or function is in.
- It has a deprecation note just when the newest release deprecates it, and the note covers no release that doesn't.
- It has move notes just when its name has changed, other than along with its owner's. Each gives a name that it had before.
- A note's own version is never a backport.
- Another name gets an "Available as" line just when it's available in different releases. That name is listed in every release from the line's version on.
- A new note's text names just the releases that were worked out.
- A parameter bears out an announcement just when every release from that version on has it.

Pairing an item with its owner, its other names and its parameters is only tested. So is judging a member or a parameter that has several names, that several move notes add up to the right name in every release, and that an "Available as" line is no later than it should be.

**Your explanations.** It's proved that editing a comment keeps each line that has text, apart from an unexplained note, a note's first line, and a line of a note that has one of the command's own sentences. Correcting a note keeps what follows its version, and all of your sentences in order. An announcement keeps all of its lines, and a later feature's note keeps its version. Telling those notes and sentences apart, finding where a version ends, choosing which other note is corrected, and keeping a comment's lines in order are only tested.

**Older notes.** It's proved which notes `--keep-older` keeps, that they keep their versions, and that a kept added-in note's item is in every release. Passing the option on, writing no second note, and what becomes of the notes beside a kept one are only tested.

**Inherited members.** Given the names that a member is compared with, it's proved whether it's as old as one of them, and whether a note dates a given parameter or deprecation. Finding those names, and giving the warnings, are only tested.

**Listings.** It's proved that the lines are sorted, and that nothing is printed until all are worked out. Combining a name's definitions keeps every parameter, and merging a class's bases loses no ancestor. Which names are listed, and the order of parameters and ancestors, are only tested.

**Files.** It's proved that nothing is written with `--check`, `--diff` or `--list`, or before all of the input has been accepted, and that no other program is run. That a crash, another run or an edit made meanwhile doesn't damage a file is only tested.

**Whole runs** are only tested, by `stet test --scripts`:
- Tests draw histories with moves, backports, gaps and reused names, and read the notes back as a user would. They excuse a lost past only where a patch's move meets the [limits](#limits) above.
- On drawn comments and layouts, explanations stay in order, no added-in note stays too early without a warning, and a second run changes nothing.
- Python imports drawn packages to check their listings, and checks that annotating real packages changes no code. Listing again gives the same lines.
