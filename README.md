# Available Since Annotator

Writes added-in and deprecated-since notes into a Python library's docstrings and comments, from its release history. The notes are Sphinx directives.

    stet build                               # writes tmp/main, to install as available-since

    available-since HISTORY SOURCE           # edits the files
    available-since --diff HISTORY SOURCE    # prints a patch instead
    available-since --check HISTORY SOURCE   # only says whether the notes need work
    available-since --list NAME SOURCE       # prints a release's listing, for HISTORY

SOURCE is the folder that holds the library's top package. Add `--keep-older` to any of the first three if you have [notes that are older than your history](#notes-that-are-older-than-the-history). Bad input, or a file that can't be read or saved, exits with 2. `--check` exits with 1 if a file is out of date, or if there's a warning that the history "doesn't bear out" a note. Warnings go to standard error, and don't otherwise change the exit code.

## From two releases' sources to notes
Say that v1.0 is a checkout of release 1.0, and src is about to be 2.0. In both, `shapes/__init__.py` imports `Circle` from a private module. Since 1.0, its `size(self)` has become `area(self, units=None)`.

    mkdir history
    available-since --list shapes v1.0 > history/1.0.txt
    available-since --list shapes src > history/2.0.txt

The listings differ in one line:

    1.0.txt                    2.0.txt
    shapes.Circle(radius)      shapes.Circle(radius)
    shapes.Circle.size()       shapes.Circle.area(units)

Only you know that this was a move, so add it by hand, and then annotate:

    echo 'moved shapes.Circle.size -> shapes.Circle.area' >> history/2.0.txt
    available-since history src

```python
class Circle:
    """
    .. versionadded:: 1.0
    """
    def __init__(self, radius): ...
    def area(self, units=None):
        """
        .. versionchanged:: 2.0
           Named ``shapes.Circle.size`` in earlier releases.

        .. versionadded:: 2.0
           The ``units`` parameter.
        """
        ...
```

## Listing a release
NAME is a top package or a lone module in SOURCE. `--list` exits with 2, and prints no listing, if NAME isn't there, if a file that it needs is unreadable or bad source, or if `--check`, `--diff` or `--keep-older` is given too.

**Which names.** A module is public unless a part of its name below NAME begins with an underscore, or is `tests` or `conftest`. Modules get no line.
- One with an `__all__` of plain strings offers just those names. A name there that leads to no definition or module inside NAME gets a warning in place of a line.
- Any other offers the classes, functions and constants that it defines, and a package also offers what it takes from inside NAME by `from` imports. That leaves out names with a leading underscore, those that `del` removes, and those bound only under `if TYPE_CHECKING:` or `if __name__ == "__main__":`.
- A class brings its methods, properties, nested classes and attributes, unless they begin with an underscore. That includes what `__init__` sets, and what it inherits from bases inside NAME, in Python's order.

**The lines.** A definition has a line under each name that offers it, and the lines are sorted by bytes.
- A function shows its parameters, apart from underscored ones and a method's `self` or `cls`. A class shows those of the `__init__` that it has or inherits.
- A name is `deprecated` if it has a decorator whose last name is `deprecated`, or a `deprecated` note of its own, whatever the version. A parameter's note marks only that parameter. Members and subclasses aren't marked along with a class.
- If a name has several definitions, those that would get its notes count. Their parameters are combined, and a mark needs them all.

### What `--list` can't see
It reads your code, and never runs it. So check these, and edit the listing if they matter:
- **Generated constructors,** such as a dataclass's or a named tuple's, and `__new__`. The class has its fields, but no brackets.
- **Deprecations that only warn when run,** such as a call of `warnings.warn`, and decorators with other names.
- **Names that are made at run time,** by `__getattr__`, `setattr`, `__slots__` or a metaclass, and attributes that other methods set. A computed `__all__` is passed over.
- **What a call or a decorator returns.** `f = wrap(g)` is a constant, and a base that is written as a call brings nothing.
- **Anything outside NAME's `.py` files,** such as another package's bases, compiled modules, `.pyi` stubs and symbolic links.
- **Which branch runs.** Names for every platform are listed.
- **A parameter's deprecation in other words** than those under "Notes about parameters". At the margin, "The ``a`` and ``b`` parameters." marks the whole function, so give each its own note.
- **Most syntax errors.** Bad source is an unclosed string or bracket, or a definition that is cut short.

## The history
HISTORY is a folder with a file for every release, on every branch: `1.9.txt`, `1.9.3.txt`, `1.10.txt` and so on. Each lists all of that release's public names, and any moves that were made in it.

| Line | Meaning |
|-|-|
| `shapes.Circle` | A module, class, function, constant or attribute |
| `shapes.Circle.area(units, **options)` | One with parameters |
| `shapes.Circle.draw deprecated` | It's deprecated in this release |
| `shapes.plot(shape, dpi deprecated)` | A parameter is |
| `moved shapes.util -> shapes.math` | This release renames it, with all that's in it |
| `moved shapes.plot(res) -> shapes.plot(dpi)` | It renames a parameter |
| `kept shapes.util` | The old name of a move is still the same item |
| `# Text` | A comment |

### Merging one module into another
Declare it as a move, in the release that merged them. If the listings don't name the modules themselves, that's all it takes:

    moved shapes.util -> shapes.math

If they do list `shapes.math`, the move replaces it, and its own names count as new unless each is `kept`:

    moved shapes.util -> shapes.math
    kept shapes.math.sqrt

A release can merge only one module into any other. For a second, move each of its names, as in `moved shapes.extra.cube -> shapes.math.cube`.

### What a listing can't say
- **Which release it follows.** Whether the next branch inherited a patch's move is worked out from the names. So two names that swap in 1.0.1 and again in 2.0 are taken to have swapped once. If 1.0.1 renames `a` to `b`, 1.1 has `a`, and `b` is never seen again, 1.1's `a` is taken to be the same item. If 1.1 has both, its `b` is, even if that is unrelated. An item that a patch moved can also lose its past if the next branch begins without it, or if a module that the patch put it in later merges with another.
- **That a patch's new name is a backport.** A new item's backport isn't named if it arrives under a name that a move has just freed, or under one that the main line only gives it by a later move.

## An example
Say that 1.9 lists `shapes.Circle` and `shapes.Circle.draw`, that 1.9.3 and 1.10 also list `shapes.Circle.size()`, and that history/2.0.txt is:

    shapes.Circle
    shapes.Circle.draw deprecated
    shapes.Circle.area(units)
    moved shapes.Circle.size -> shapes.Circle.area

Then `available-since history src` leaves `src/shapes/__init__.py` like this. `draw` is as old as its class. A maintainer had written "Use a canvas." below `.. deprecated:: NEXT`.

```python
class Circle:
    """A circle.

    .. versionadded:: 1.9
    """

    def draw(self):
        """Draws it.

        .. deprecated:: 2.0
           Use a canvas.
        """

    def area(self, units=None):
        """Returns its area.

        .. versionadded:: 1.10
           Backported to 1.9.3 (1.9.x only).

        .. versionchanged:: 2.0
           Named ``shapes.Circle.size`` in earlier releases.

        .. versionadded:: 2.0
           The ``units`` parameter.
        """
```

An item that disappeared and returned counts from its return, with a line such as "Was also in releases 1.0 through 1.2." If a comment has several deprecations, and none says the right version, one that says NEXT or a pre-release of that version is corrected before any other. NOTES.md has the finer rules.

## Notes that are older than the history
If HISTORY begins at 1.0, a run changes `.. versionadded:: 0.7` to 1.0, or removes it from a member or a parameter. With `--keep-older`, the command takes your word for the time before the oldest release:

    available-since --keep-older history src

An added-in or deprecation note from that time keeps its version and its explanation, on a member or a parameter too. It gets no second note, and doesn't make its file out of date. 1.0 itself isn't from that time, and nor is 1.0rc1. Other notes, announcements and move notes fare as they do without the option, except that an unexplained duplicate of a kept note goes, whichever comes first. Give the option on every run, since one without it discards the older versions.

The history still decides what its own releases have, so try `--diff` first:
- **If a release lacks the item, its older added-in note isn't kept.** "Added in 0.7" would send a reader to that release, so it's corrected, removed or warned of as usual.
- A kept added-in note still gains a line for another name that came later, and loses a sentence of the command's that the history doesn't bear out. Either makes its file out of date.
- **An older deprecation stands for the item's own only if every release deprecates the item.** Otherwise, an unexplained one is corrected or removed as usual. An explained one stays, with no warning, and any note that the history calls for is written or corrected beside it. The same goes for parameters.

## Several names for one definition
The heading describes one name, usually the shortest. Each other name that the newest release lists, and that isn't available in just the same releases, adds a line with its own main introduction:

    .. versionadded:: 2.0
       Available as ``p.core.f`` since 1.0.

These lines come last, sorted by name, and the command keeps them up to date. Members and parameters get them too, as `p.core.C.m` and `p.core.f(b)`. One goes without an added-in note only if it's as old as its owner under each of its current names.

An explained added-in note describes a later feature, and stays as it is, if it's later than the item's main introduction under any current name. So `.. versionadded:: 1.5`, with "Support for bytes." below it, stays beside the note above. One with the heading's own version can be taken for the item's own.

## Inherited members
An inherited member gets no note. It gets a "no definition" warning unless it's as old as its class, or as a current name of the definition that it inherits, since no other note would tell a reader when it arrived.

Each parameter and each deprecation that the newest release gives it gets a warning too, as `p.Sub.m(b)` or `p.Sub.m`, and so does a parameter's deprecation. One is spared if it's as old as the member, or as the same parameter or deprecation under a current name of the inherited definition.

## Notes about parameters
An *announcement* is a `versionadded` or `versionchanged` at the comment's margin whose first sentence is one of these:

    Added the ``b`` and ``c`` parameters.
    The ``b`` and ``c`` parameters were added.
    The ``b`` and ``c`` parameters.              (only in a versionadded)

The singular and "arguments" count too, and commas or "and" join the names. An announcement is never edited. It gets a warning if a release from its version on lacks one of its parameters under all of the function's names. A parameter that it dates correctly has no note of its own, unless that would say more, such as a backport. But a `versionadded` about one parameter is simply that parameter's note, and is corrected.

A `versionadded` or `deprecated` is also a parameter's note if it's indented under that parameter's entry, with or without a type: `:param b:`, a line of NumPy's Parameters or Other Parameters, or one of Google's `Args:`. It's corrected, removed or warned of where it stands, and an unexplained duplicate at the margin goes. A `versionadded` under an entry for several names, such as `b, c : int`, is an announcement.

**Other forms aren't checked against a parameter,** so they can be wrong while `--check` passes. Any other indented note is left alone, and so is a `versionchanged` in other words. A `versionadded` at the margin in other words, such as "New ``b`` and ``c`` options.", is taken to be about the function.

## Docstrings that are data
A note changes a docstring, or adds one, so it can break code that reads `__doc__`. The source can't always tell which code does. These two keep their docstring, or their lack of one, and get a warning if they need a note:
- A function or method whose name begins with `t_` or `p_`, and whose only parameter, apart from `self`, is `t` or `p`. That's how PLY's lexers and parsers write their rules.
- A class whose `__slots__` names `__doc__`, in a string in the statement that sets or extends it.

**Every other docstring is taken to be documentation.** So a run can still change what your code does if a rule is written another way, as `t_NUMBER(token)` is, if `__slots__` gets `__doc__` from a variable, or if a docstring is a usage message, a template or some other data. Try `--diff` first, and leave such names out of the listings.

## What's proved
The proofs cover steps of a run, and say nothing if a step crashes or never ends. Each part says where its proofs stop. These are only tested throughout: reading listings and Python files, finding an item's comment and the notes in it, and putting the edited comment back. So no proof says that a file ends up with the right notes, or that `--check` fails if it doesn't.

**Versions.** They compare as numbers, from the left, and a number that isn't written is 0. Two releases share a branch just when their first two numbers match.

**Following an item.** The command works out what each release would call an item, going back from the newest.
- The history holds just what was read from each listing.
- A release has the item just when it lists that name, and deprecates it just when it says so.
- Only a declared move changes the name, though it may be a move in an older branch's patch. The name stays the same as far back as no such move involves it.
- A listed item that moves takes along all that's in it, unless a more specific move applies. If its old name is still listed, that's a new item, unless it's deprecated or another move leads to it.

Only tested: whether a patch's move is a backport or stays on its branch, which moves are refused, and what becomes of deprecated old names, merged modules and a name that's reused while its owner moves.

**Working out an item's notes,** given the releases that have it:
- It has an added-in note just when the newest release has it. With its backports and "Was also in" lines, the note covers every release that has the item, and no other. "Was also in" is only for releases that came before a gap.
- Under one name, a member or a parameter can do without that note just when it's in every release that its class or function is in.
- It has a deprecation note just when the newest release deprecates it. The note covers no release that doesn't. It leaves one out only if a later release lifted the deprecation or dropped the item.
- It has move notes just when its name has changed, other than along with its owner's. Each is dated by a release that has the item, and gives a name that it had before. A single move's note covers no release with another name, and every one with the new name since the last that had another.
- A note's own version is never a backport: its branch began with what the note describes, or is the last to have that. Each backport is on an older branch that began without it.
- Another name gets an "Available as" line just when it's available in different releases. Its former names count, so one that only moved gets no line. The name is listed in every release from the line's version on. The item is in every release from the introduction that feature notes are compared with.
- A new note's text names just the releases that were worked out.
- A parameter bears out an announcement just when every release from that version on has it, under some name.

Only tested: pairing an item with its owner, its other names and its parameters, and judging a member or a parameter that has several names. So is that a deprecation's backport is still named after a gap, that several move notes add up to the right name in every release, that "Available as" lines are sorted, and that they and those introductions are no later than they should be.

**Explanations.**
- Editing a comment keeps each line that has text, as it is, with three exceptions: a note with no explanation, a note's first line, and a line in a note that has one of the command's own sentences. An announcement keeps all of its lines.
- A note counts as unexplained only if it has nothing but those sentences, or "The ``x`` parameter." An explained one is never chosen for removal.
- Correcting a note, or taking the command's sentences out of it, keeps what follows the version on its first line, and all of its other sentences in order.
- A feature's note keeps its first line, and so its version. That's an explained added-in note that is later than its item's main introduction under some current name, and doesn't have the heading's own version. This leaves out one that only says that a parameter was added, or that has one of the command's sentences, and telling those apart is only tested.

That protects your words, but no other version above them. Only tested: which of the other notes is corrected, where its version ends, which sentences are the command's, which notes are announcements, and what a note is about. So is that a comment's lines keep their order and their repeats, in a kept note too.

**Older notes.** With `--keep-older`, a note is kept just when its version is before every release, and it's one of these. Announcements are apart, since they're never edited.
- An explained deprecation, whatever the history says. The rules above for a deprecation note don't apply to it.
- An added-in note whose item is in every release, or a deprecation whose item is deprecated in every release. That goes by the name that the heading describes, and a parameter's note has to use the parameter's current name. So one that still has a renamed parameter's old name isn't kept, and can be removed with no warning.

A kept note's lines of text stay as they are, including its version. The exception is a later line of an added-in note that has one of the command's own sentences.

Only tested: reading the version, passing the option on, which of those sentences stay or are added, and that no second note is written. So is what becomes of the notes beside a kept one.

**Inherited members.** One counts as being as old as another name just when the newest release lists both, and it's in every release that the other is in. A parameter or a deprecation that the newest release gives it is spared just when it's in every release that the member is in, or that the same one is in under a current name of the inherited definition. Finding what it inherits, which names it's compared with, and that the warnings follow, are only tested.

**Listings.** The lines are sorted. Given what each of a name's definitions says, combining them keeps every parameter, once, and keeps a mark just when they all have it. Merging the ancestors of a class's bases loses none and adds none. Nothing is printed until the whole listing has been worked out. Which names are listed, the order of parameters and of ancestors, and reading the definitions, are only tested.

**Files.** Nothing is written with `--check`, `--diff` or `--list`, or before all of the input has been accepted. No other program is ever run.

## What else is only tested
- The whole way from listings to source. Drawn histories rename a module, a class, a method and a parameter, backport some of those moves, drop and deprecate the items, and reuse their names. A test reads the added-in, deprecation and move notes back as a user would, and compares them with what was drawn.
- That a class is never found where it isn't, in drawn histories that move classes among modules, merge those, and make moves in patches. It's found wherever it is, apart from the cases that NOTES.md leaves open.
- That annotating a drawn library at each release gives the same notes as a single run.
- Parsing listings, and following imports. Python imports a function that's published in many ways, and has to find its note.
- On drawn comments, that all of an explanation stays in order, that no added-in note stays too early without a warning, and that a second run changes nothing, with or without `--keep-older`.
- That of several drawn deprecations, in any order, the item's own is dated, and an explained one about something else keeps its version.
- That a second run changes nothing in drawn classes whose statements share lines, or in `#:` comments that are unevenly spaced.
- On drawn histories, that an announcement is reported just when it's false, that a note in a parameter's description fares as it would at the margin, that each of three names of a class, its method and its parameter is dated correctly, and that their feature notes keep their versions.
- That a listing has just the names and parameters that Python finds when it imports drawn packages, with stars, `del`, `__all__` and multiple inheritance.
- On those, on real packages and on drawn comments, that HISTORY accepts the listing, that each name leads to a definition, and that annotating leaves the listing the same.
- That the code stays the same. Python's own parser compares real packages before and after, and reads back docstrings that are laid out in many ways.
- That the two kinds of docstring that are data stay as they are, and no others. Python runs functions and classes that are written in many ways, before and after.
- That a crash, another run or an edit made meanwhile doesn't damage a file.

A history of 200 releases and 20,000 methods (45 MB) takes about 5 seconds and 85 MB of memory. With a second name for each, it takes about 9 seconds and 130 MB. Listing SymPy, which has 308,000 names, takes about 2 seconds and 100 MB.
