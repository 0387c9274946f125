# Notes

## Rules that must always hold
1. A note never sends me to a release that lacks the item.
2. A backport is named apart from the main introduction, and never passed off as it.
3. A member or a parameter has no added-in note only if it's in every release that its class or function is in, under each of its current names.
4. Versions compare as numbers: 1.10 is after 1.9.
5. My explanations are never lost, and my code does what it did, within the limit that README.md gives for docstrings that are data.
6. Running the command again changes nothing.
7. A preview or a refused input changes no file, and a crash never leaves half a file.
8. HISTORY accepts every printed listing, and each of its names leads to a definition, its own or inherited, in that source.
9. After I annotate a release from its own listing, `--list` prints the same listing.
10. Listing changes no file, and runs none of my code.

## Other rules
The history:
- A version is numbers and dots, with an optional `v`, and 1.2 is 1.2.0. A pre-release, a version given twice or a stray file in HISTORY is refused. Hidden files and a README are skipped.
- Without `--keep-older`, the history is taken as complete, so nothing was added before its oldest release.
- The source is taken to follow the newest release. To annotate a maintenance branch, leave out the newer branches.
- A name may be listed several times, as overloads are. It's deprecated only if every line says so.
- A branch is the releases that share their first two numbers. An item that arrives partway through one counts as backported if a newer branch exists, even if the patch came out first.
- An item that a patch release dropped, and a later patch of that branch restored, has returned, and wasn't backported.

Moves:
- A release doesn't lack an item that it has under an older name, if the move is declared. A second note gives the older name and the release that changed it, even on a member that is as old as its class.
- A release's moves happen at once, and the most specific wins. Each goes from the whole old name to the whole new one.
- A move is declared in the release that made it, and again in each release that backported it. A branch may backport only some of an item's moves, such as a method's without its class's.
- A move in a patch release carries on into later branches, unless it's a backport. It's one if a later branch gives the item that new name too, unless the next branch began with the new name in a way that only the patch explains. It also stays on its branch if that ends without the old name, the next begins with it, and no later release inherits the new one.
- A move is refused if no earlier release has its old name, if its own release lacks the new one, if another leads to the same name, if it only repeats the previous release's, or if a release that it descends from already moved that item away.
- An old name that is still listed after a move is a new item, unless it's deprecated in that release or declared `kept`. So is `B.f` after `moved A -> B` and `moved A.f -> B.g`, unless it's deprecated or `moved A.f -> B.f` is declared too.
- A listed item that moves replaces whatever had its new name. A module that isn't listed itself can merge into another, and leave names behind, but a class still takes all its members with it. An item that the other module already has keeps its past, unless the merge brings one of that name.
- A move's note is about names, so its releases may include some that lack the item. The added-in note says which have it.
- An "Available as" line is dated from when that spelling arrived. Whether a name needs one goes by its whole past, through its moves.

Notes that are already there:
- Only directives on items that some release lists are touched. One with another spelling, or after a `\n` escape, isn't read.
- A note under a parameter's entry is that parameter's whatever it says, and however deep it is, unless it's inside another directive or a literal block. An entry may escape or leave out the stars of `**options`.
- If a parameter has a note in its description and an explained one at the margin, both are corrected, and only the first gets the command's sentences. The rule below for several deprecations comes first.
- The sentences about backports, earlier spans and former names belong to the command, in their exact wording, and so does "Available as" in a `versionadded`. All other text is the maintainers'. One that has been wrapped over two lines, or onto the directive's first, is left as it is: it's written again if it's true, and gets a warning if it isn't.
- A directive's version is numbers, perhaps with an ending such as `rc1` or `.x`, or else `NEXT`. Any other first word, such as "64-bit", is part of the explanation. A pre-release is judged as the release that it led to.
- A wrong version is corrected, and its explanation stays. But an explained added-in note that is later than its item's main introduction under any current name is taken to describe a later feature. It stays, and gets a new note beside it. A name's introduction follows its moves.
- An added-in note isn't taken for a feature's if it has the heading's own version, or if it only says that a parameter was added. Nor is one that has a sentence of the command's, unless another note can be the item's own.
- Of several deprecations of one item or parameter, wherever they stand, its own is one that says the right version, or else one that says NEXT or a pre-release of that version. If there is one, an explained deprecation with any other version keeps it. A lone deprecation is taken for the item's own.
- A note that begins like "Added the `x` parameter." is that parameter's note.
- A name in an announcement is in backticks or asterisks, or bare if some release lists it. The function's names include those that are no longer listed but still lead to it.
- An announcement also gets a warning if its version can't be read, or if it has one of the command's sentences that isn't in each of its parameters' notes. One that names a parameter which was later renamed gets one too.
- A needless note is removed if it has no explanation, and otherwise corrected.
- A note that the history doesn't bear out, such as an added-in note on an item that the newest release lacks, is removed. If it's explained, or is about a parameter that no release lists, it's kept with a warning, for a maintainer to settle.
- An added-in note whose version can't be read, such as `1.x`, is kept with a warning, unless it can be corrected or removed as above.
- A deprecation stays if it names a release that is still to come, or if its item is no longer listed.

With `--keep-older`, these come before the rules above:
- An older added-in note is kept just if every release has its item, under the name that the heading describes or a former one. An older deprecation stands for the item's own just if every release deprecates the item, under those same names. Otherwise it's kept just if it's explained, and the history's note goes beside it.
- An explained deprecation that says NEXT is still corrected beside an older one that stands for the item's own.
- A pre-release of an older version, such as `0.9rc1`, is older, and keeps its spelling. A version that can't be read, such as `0.x`, isn't older.
- If an older note stands for the item's own, all of its older notes of that kind are kept, even if they repeat or contradict each other. An unexplained note that would otherwise be the item's own is then a duplicate, and goes.
- A kept added-in note still gets and loses "Available as" lines, as rule 1 needs, and that does make its file out of date.
- The command's other sentences stay in it if every version that they name is older. So does "Available as" with an older version, if every release lists that name for the item.

The source:
- Only `.py` files that a listed name leads to are read, and they have to be UTF-8. Symbolic links aren't followed.
- `from` imports are followed. If several listed names lead to one definition, its headings describe a current name before a former one, then one that isn't deprecated, then the one with fewest dots, then the one most like the definition's own. An imported name that is also set to `None`, in case the import fails, is defined where it came from. If an `__all__` isn't built from plain strings, `import *` is taken to bring every name that has no leading underscore.
- A member's or a parameter's heading describes the first such name that the newest release lists it under. A member also gets a note if it's missing from a release that its class's heading covers.
- A name without a definition of its own gets no note, and a warning. An inherited member is spared that if it's in every release that its class is in, or that a current name of the inherited definition is in. A base may be anywhere in SOURCE, and if its file can't be read, the warning stays.
- An inherited member's parameter or deprecation is as old as something else if it's in every release that the other is in. A parameter and its deprecation are judged apart, so a later parameter that arrives deprecated gets two warnings.
- A docstring that is in brackets or made of several strings isn't read or edited, and gets a warning if it needs a note.
- A docstring that is data is still read. A note in it that is out of date only gets the warning, which doesn't fail `--check`. A rule's `self` may have any name, and a `*t` isn't `t`.
- A name with no line of its own, such as `b` in `a = b = 1`, either in `a, b = 1, 2` or `x` in `if c: x = 1`, is listed, but gets a warning in place of a note. Any plain assignment to it counts first. The `x` in `class C: x = 1` gets a line of its own, and so its note, just if `C` gets a docstring.
- A missing docstring is added, so a method that inherited its documentation stops doing so. An assignment gets a `#:` comment, unless a string follows it.
- A `#:` comment's margin is its least indentation, leaving aside any line after the first that has no space after its `#:`.
- Every branch's version of a function gets the notes. Overloads and property setters don't, if there's an implementation.
- New notes go at the margin, beside any that are there, or else before the first underlined section, or else at the end. A heading on the first line is a title, unless it's one of NumPy's, such as Parameters.
- A summary moves below the opening quotes if removing a note would otherwise change what an indented directive is about. If removing it would still change what another directive is about, a `..` line, which Sphinx ignores, begins the comment.
- An assignment that loses its only note keeps an empty `#:`, if another assignment to that name still has a deprecation note.
- Files are saved one at a time. If one fails, or was edited meanwhile, the run stops, and running it again finishes the job.

Listing a release:
- It reads the public modules, and the private ones that it has to look in for an offered name or a base. It reads nothing outside NAME. A file that Python couldn't import by its name is skipped, and a folder needs no `__init__.py`. Every folder in NAME has to be readable.
- An `__all__` is of plain strings if they are only assigned, or added by `+=`, `append` or `extend`. What its branches assign is combined.
- An `__all__` may offer a name that has a leading underscore, or that is only bound under `if TYPE_CHECKING:`. One that `del` removes gets the warning.
- `import *` brings what it would in Python, so a module's own imports come along unless its `__all__` leaves them out.
- A `del` counts even in a branch, unless the name is bound again below it. `del` and the two `if`s also leave out a class's members.
- A method is a property if a decorator's last name ends with `property`, or is `getter`, `setter` or `deleter`. A method whose first parameter is `*args` keeps it.
- A base may be a constant that is only ever set to a class, as `Base = _impl.Base` is. That constant is still listed as a constant.
- A class that is defined in several branches has the members and the bases of them all.
- If a class has its module's name, and both have an `f`, the line describes the module's, which would get the notes.
- A parameter's mark needs every definition that counts, even one that lacks that parameter.
- A constructor's parameter is marked by the class's own comment, or by that of the `__init__` that it shows. A note in a base class's docstring doesn't reach a subclass.
