# Notes

## Rules that must always hold
README.md's limits say where the program is known to fall short of these.

1. A note never sends me to a release that lacks the item.
2. A backport is named apart from the main introduction, and never passed off as it.
3. A member or a parameter has no added-in note only if it's in every release that its class or function is in, under each of its current names.
4. Versions compare as numbers: 1.10 is after 1.9.
5. My explanations are never lost, and my code does what it did, within the limit that README.md gives for code that reads `__doc__`.
6. Running the command again changes nothing.
7. A listing, a preview or a refused input changes no file, a crash never leaves half a file, and none of my code is run.
8. HISTORY accepts every printed listing, and each of its names leads to a definition, its own or inherited, in that source.
9. After I annotate a release from its own listing, `--list` prints the same listing.

## Other rules
### The history
- A version is numbers and dots, with an optional `v`, and 1.2 is 1.2.0. A pre-release, a version given twice or a stray file in HISTORY is refused. Hidden files and a README are skipped.
- The source is taken to follow the newest release. To annotate a maintenance branch, leave out the newer branches.
- A name may be listed several times, as overloads are. It's deprecated only if every line says so.
- A branch is the releases that share their first two numbers. An item that arrives partway through one counts as backported if a newer branch exists, even if the patch came out first. One that a patch dropped, and a later patch restored, has returned instead.
- A deprecation counts from when it was last begun.

### Moves
- A release has an item that it lists under an older name, if the move is declared. The move gets a note of its own, even on a member that is as old as its class. That note is about names, so its releases may include some that lack the item.
- A release's moves happen at once, and the most specific wins. Each goes from the whole old name to the whole new one.
- A move is declared in the release that made it, and again in each release that backported it. A branch may backport only some of an item's moves, such as a method's without its class's.
- A move in a patch release carries on into later branches, unless it's a backport. It's one if a later branch gives the item that new name too, unless the next branch began with the new name in a way that only the patch explains. It also stays on its branch if that ends without the old name, the next begins with it, and no later release inherits the new one.
- A move is refused if no earlier release has its old name, if its own release lacks the new one, if another leads to the same name, if it only repeats the previous release's, or if a release that it descends from already moved that item away. So a second module that merges into the same one needs a move for each of its names.
- An old name that is still listed after a move is a new item, unless it's deprecated in that release or declared `kept`. So is `B.f` after `moved A -> B` and `moved A.f -> B.g`, unless it's deprecated or `moved A.f -> B.f` is declared too.
- A listed item that moves replaces whatever had its new name, so a listed module's own names count as new unless each is `kept`. A module that isn't listed itself can merge into another, and leave names behind, but a class still takes all its members with it. An item that the other module already has keeps its past, unless the merge brings one of that name.

### Other names and inherited members
- A definition's headings describe a current name before a former one, then one that isn't deprecated, then the one with fewest dots, then the one most like the definition's own. A member's or a parameter's describe the first such name that the newest release lists it under.
- "Available as" lines come last, sorted by name, and members and parameters get them too. Each is dated from that spelling's main introduction, but whether a name needs one goes by its whole past, through its moves.
- A member also gets a note if it's missing from a release that its class's heading covers.
- A current name without a definition of its own gets no note, and a warning. An inherited member is spared that if it's in every release that its class is in, or that a current name of the inherited definition is in. A base may be anywhere in SOURCE, and if its file can't be read, the warning stays.
- An inherited member's deprecation, each of its parameters and each parameter's deprecation get a warning apiece. One is spared if it's in every release that the member is in, or that the same one is in under a current name of the inherited definition.

### Reading notes
- Only directives on items that some release lists are touched. One with another spelling, or after a `\n` escape, isn't read.
- A directive's version is numbers, perhaps with an ending such as `rc1` or `.x`, or else `NEXT`. Any other first word, such as "64-bit", is part of the explanation. A pre-release is judged as the release that it led to.
- The sentences about backports, earlier spans and former names belong to the command, in their exact wording, and so does "Available as" in a `versionadded`. All other text is the maintainers'. One that has been wrapped over two lines, or onto the directive's first, is left as it is: it's written again if it's true, and gets a warning if it isn't.
- A `versionadded` or `deprecated` is a parameter's note if it begins like "Added the `x` parameter.", or if it's under that parameter's entry. There it may say anything, and be at any depth, unless it's inside another directive or a literal block. An entry may have a type, be among NumPy's Other Parameters, and escape or leave out the stars of `**options`.
- An announcement is at the margin, and its first sentence is "Added the `b` and `c` parameters.", "The `b` and `c` parameters were added." or, in a `versionadded`, "The `b` and `c` parameters." The singular and "arguments" count too, but a `versionadded` about one parameter is that parameter's note. Commas or "and" join the names, which are in backticks or asterisks, or bare if some release lists them. A `versionadded` under an entry for several names, such as `b, c : int`, is an announcement too.

### Correcting notes
- An announcement is judged under all of the function's names, including those that are no longer listed but still lead to it. It also gets a warning if its version can't be read, if one of its parameters was later renamed, or if it has one of the command's sentences that isn't in each of its parameters' notes. A parameter that it dates correctly has no note of its own, unless that would say more, such as a backport.
- An explained added-in note is a later feature's if it's later than its item's main introduction under any current name, through that name's moves. The item gets its own note beside it. It isn't a feature's if it has the heading's own version, or only says that a parameter was added. Nor is one that has a sentence of the command's, unless another note can be the item's own.
- Of several deprecations of one item or parameter, wherever they stand, its own is one that says the right version, or else NEXT or a pre-release of that version. If there is one, an explained deprecation with any other version keeps it. A lone deprecation is taken for the item's own.
- A parameter's note in its description is corrected, removed or warned of where it stands, and an unexplained duplicate at the margin goes. An explained one there is corrected too, subject to the rule above, but only the description's gets the command's sentences.
- A needless note is removed if it has no explanation, and otherwise corrected.
- An unexplained note that the history doesn't bear out is removed, but one about a parameter that no release lists stays, with a warning. So does an added-in note whose version can't be read, such as `1.x`, unless it can be corrected or removed as above.
- A deprecation stays if it names a release that is still to come, or if its item is no longer listed.

### With `--keep-older`
These come before the rules above.
- A version is older if it's before the oldest release. A pre-release of an older version, such as `0.9rc1`, is older, and keeps its spelling. The oldest release's own pre-release isn't, and nor is a version that can't be read, such as `0.x`. Announcements and move notes are never kept as older.
- An older note stands for the item's own just if every release has the item, or for a deprecation deprecates it, under the name that the heading describes or a former one. Then all of its older notes of that kind are kept, even if they repeat or contradict each other. It gets no second note, and an unexplained one that would otherwise be its own goes. An explained deprecation that says NEXT is still corrected.
- Any other explained older deprecation stays with no warning, and the history's note goes beside it.
- A kept added-in note gains and loses "Available as" lines, as rule 1 needs, and loses the command's other sentences unless every version that they name is older. Only that makes its file out of date. "Available as" with an older version stays if every release lists that name for the item.

### The source
- Only `.py` files that a listed name leads to are read, and they have to be UTF-8. Symbolic links aren't followed.
- `from` imports are followed. An imported name that is also set to `None`, in case the import fails, is defined where it came from. If an `__all__` isn't built from plain strings, `import *` is taken to bring every name that has no leading underscore.
- Every branch's version of a function gets the notes. Overloads and property setters don't, if there's an implementation.
- A missing docstring is added, so a method that inherited its documentation stops doing so. An assignment gets a `#:` comment, unless a string follows it.
- These get a warning in place of an edit, which doesn't fail `--check`:
  - A docstring that is in brackets, or made of several strings. It isn't read either.
  - A function or method whose name begins with `t_` or `p_`, and whose only parameter, apart from a `self` of any name, is `t` or `p`. A `*t` isn't `t`.
  - A class whose `__slots__` names `__doc__`, in a string in the statement that sets or extends it.
  - A name with no line of its own, such as `b` in `a = b = 1`, either in `a, b = 1, 2` or `x` in `if c: x = 1`. Any plain assignment to it counts first. The `x` in `class C: x = 1` gets a line of its own just if `C` gets a docstring.
- A `#:` comment's margin is its least indentation, leaving aside any line after the first that has no space after its `#:`.
- New notes go at the margin, beside any that are there, or else before the first underlined section, or else at the end. A heading on the first line is a title, unless it's one of NumPy's, such as Parameters.
- A summary moves below the opening quotes if removing a note would otherwise change what an indented directive is about. If removing it would still change what another directive is about, a `..` line, which Sphinx ignores, begins the comment.
- An assignment that loses its only note keeps an empty `#:`, if another assignment to that name still has a deprecation note.
- Files are saved one at a time. If one fails, or was edited meanwhile, the run stops, and running it again finishes the job.

### Listing a release
- `--list` exits with 2, and prints no listing, if NAME isn't there, if a folder in it or a file that it needs is unreadable, if such a file is bad source, or if another option is given too. Bad source is an unclosed string or bracket, or a definition that is cut short.
- A module is public unless a part of its name below NAME begins with an underscore, or is `tests` or `conftest`. Modules get no line. A private one is read only to find an offered name or a base. A file that Python couldn't import by its name is skipped, and a folder needs no `__init__.py`.
- An `__all__` counts if plain strings are only assigned to it, or added by `+=`, `append` or `extend`. What its branches assign is combined. It may offer a name that has a leading underscore, or that is only bound under `if TYPE_CHECKING:`. One that `del` removes, or that leads to no definition or module inside NAME, gets a warning in place of a line.
- Otherwise a module or a class leaves out names that `del` removes, even in a branch, unless they're bound again below. It also leaves out those bound only under `if TYPE_CHECKING:` or `if __name__ == "__main__":`.
- A package's imports count only if they're `from` imports. `import *` brings what it would in Python, so a module's own imports come along unless its `__all__` leaves them out.
- A class's members are its methods, properties, nested classes and attributes that have no leading underscore. That includes what `__init__` sets, and what it inherits from bases inside NAME, in Python's order. A base may be a constant that is only ever set to a class, as `Base = _impl.Base` is, and that is still listed as a constant.
- A definition has a line under each name that offers it, and the lines are sorted by bytes. If a class has its module's name, and both have an `f`, the line describes the module's, which would get the notes.
- A function shows its parameters, apart from underscored ones and a method's first, unless that is `*args` or the method is static. A class shows those of the `__init__` that it has or inherits. A method is a property, with no brackets, if a decorator's last name ends with `property`, or is `getter`, `setter` or `deleter`.
- A decorator marks a name if its last name is `deprecated`, and a note does whatever its version. A parameter's note marks only that parameter, and a constructor's may be in the class's own comment or in that of the `__init__` that it shows. Members and subclasses aren't marked along with a class.
- If a name has several definitions, those that would get its notes count. Their parameters, members and bases are combined. A mark needs them all, even one that lacks the marked parameter.
