# Reviews

## 2027-01-08, of 698cd59

**Tried.** About 50 small cases, mostly where `--keep-older` meets moves, second names, inheritance and several notes on one item. Links, file modes, CRLF, a package inside a package, four runs at once, and an empty listing. Real histories of 29 standard packages, from Python 3.6 to 3.13, with the listings compared with what Python imports. Made-up histories of 35 real packages: in all of them the code stayed the same, the patch applied, a second run changed nothing, and so did listing again. I found no panic, and no damaged file.

Below, `;` separates a listing's lines, and `/` begins a directive's next line. Notes are in the function's docstring, with blank lines between them. Unless it's said otherwise, the run gives no warning, and `--check` passes afterwards.

### Bugs, worst first
1. **`--keep-older` deletes a renamed parameter's older note.**
   - Input: 1.0 is `p.f(res)`, and 2.0 is `p.f(dpi); moved p.f(res) -> p.f(dpi)`. The notes are `.. versionadded:: 0.5` and ```.. versionadded:: 0.8 / The ``res`` parameter.```
   - Right: 0.8 stays. Every release has the parameter, under its name or a former one, which is NOTES.md's test, and the ticket's whole point is that this version can't be got back.
   - Did: removed the note, so `dpi` seems to date from 0.5. Worded "Added the ``res`` parameter.", it stays, but gets a "doesn't bear out" warning and fails `--check`.
2. **`--keep-older` deletes a true deprecation that is beside an older one about something else.**
   - Input: 1.0 and 1.5 are `p.f(a)`, and 2.0 is `p.f(a) deprecated`. The notes are `.. versionadded:: 1.0`, `.. deprecated:: 0.9 / Passing a string.` and `.. deprecated:: 2.0`.
   - Right: no change, as without the option. The ticket says that other notes fare as now, and that a kept note doesn't make a file out of date. The 2.0 note is no duplicate: it alone says that `f` is deprecated, and since when.
   - Did: `--check` exited with 1, and a run removed the 2.0 note. A "Backported to" line in it goes too, and the same happens to a parameter's note.
3. **A later parameter of an inherited method gets neither a note nor a warning.**
   - Input: `class _Base` has `def m(self, a, b)`, and `class Sub(_Base): pass`. As `--list` prints them, 1.0 is `p.Sub; p.Sub.m(a)`, and 2.0 is `p.Sub; p.Sub.m(a, b)`.
   - Right: a note for `b`, or at least a warning. SPEC.md gives later parameters their own notes, and so does rule 3.
   - Did: wrote only `.. versionadded:: 1.0` on `Sub`, which sends a user of `b` to 1.0. It's as silent if 2.0 deprecates such a method, or if `Sub` drops an override and so gains a public base's old parameter.
4. **Of two deprecations, the wrong one is corrected.**
   - Input: the history of bug 2, without the option. The notes are `.. deprecated:: 1.5 / Passing a string.` and then `.. deprecated:: NEXT / Use g.`
   - Right: NEXT becomes 2.0, and 1.5 stays, as happens if the two are in the other order.
   - Did: changed 1.5 to 2.0, which is false, and left NEXT for good. `2.0rc1` in place of NEXT fares the same. With 0.9 for 1.5 and `--keep-older`, nothing changes, so no note ever says 2.0.
5. **A false parameter note in `__init__`'s docstring passes `--check`.**
   - Input: 1.0 is `p.C(a)`, and 2.0 is `p.C(a, b)`. `__init__`'s docstring has `:param b: B.`, with `.. versionadded:: 1.0` indented under it.
   - Right: it's corrected or warned of, by rule 1. README.md calls a note under `:param b:` that parameter's, and `--list` reads a constructor's notes there.
   - Did: left 1.0, and wrote a 2.0 note in the class's docstring that contradicts it. A `.. deprecated:: NEXT` there is never filled in.
6. **Many moves take minutes.**
   - Input: SymPy's listing as 2.0, and as 1.0 with `_old` after each `is_zero`, `is_real`, `is_integer`, `is_positive` and `is_negative`. Every subclass lists those five, so 2.0 declares 8,853 moves.
   - Right: seconds. Two such listings with no moves take 4 seconds, and renaming the top package takes 7.
   - Did: `--check` took 124 seconds. One such rename, of 1,886 moves, took 18.
7. **A second run changes a file** (known, but not in NOTES.md or README.md).
   - Input: `class C: x = 1`, where 1.0 is `p.C`, and 2.0 is `p.C; p.C.x`.
   - Right: a second run changes nothing, by rule 6 and the ticket.
   - Did: the first run warned that `x` has no line of its own, and gave it one. `--check` then failed, and the second run wrote `x`'s note.
8. **`--list` leaves out a method that a class imports.**
   - Input: a class whose body has `from ._it import walk`, as Python's `email.message.Message` does with `email.iterators`.
   - Right: a line for `walk`, since a class brings its methods. It isn't among what `--list` can't see.
   - Did: printed no line for `Message.walk`. Listed by hand, such a method gets a "no definition" warning.
9. **A doctest's output is edited as if it were a note.**
   - Input: 1.0 is `p.f(a)`. The docstring has these four lines together at its margin: `>>> print(note("3.0"))`, `.. versionadded:: 3.0`, `>>> print(old("0.5"))` and `.. deprecated:: 0.5`.
   - Right: the example stays, by rule 5, and `f` gets a note of its own.
   - Did: changed 3.0 to 1.0, and deleted the last line, which breaks the doctest.

### For the owner to decide
I saw each of these. They look deliberate, or the spec leaves them open, but they could hurt a user.
- **Should `--keep-older` warn when it discards an older version?** It's silent if a release lacks the item, and if the version is `0.x`. It's also silent when no release lacks it, but a shorter name came later: with `p.core.f` from 1.0 and `p.f` from 2.0, 0.7 becomes 2.0 and "Available as ``p.core.f`` since 1.0." So adding a re-export loses the 0.7.
- **Should an empty listing be refused?** A failed `--list … > history/2.0.txt` leaves one. The next run then removes the unexplained added-in notes and exits with 0, and that includes the older ones under `--keep-older`.
- **Should an older deprecation stand for a later one?** With only `.. deprecated:: 0.9 / Passing a string.`, a function that 2.0 deprecates never gets a note for that. An older deprecation also stays if no listing bears it out.
- **Should a partial deprecation mark the whole item?** `--list` calls `attr.define`, `attr.evolve` and `sympy.combinatorics.Permutation` deprecated, with no warning. And if a history first deprecates `f` in 2.0, its lone `.. deprecated:: 1.5 / Passing a string.` is changed to 2.0.
- **Should a second name's move get a note?** If `p.f` stays, and 2.0 has `moved p.a -> p.b`, `p.b.f` says only "added in 1.0", where that import fails. Declaring the move is what drops its "Available as" line.
- **Should a member from a new base get a warning?** If `Sub` is from 1.0, and gains `m` from a `Base` that is new in 2.0, `m` has no note and no warning. A reader of `Sub` sees only 1.0.
- **Should notes in other words be left as they are?** ```.. versionadded:: 0.5 / New ``b`` and ``c`` options.``` is changed to the function's 1.0, though both came in 2.0.
- **Should a bare note below a paragraph count as a duplicate?** `.. versionadded:: 1.5` below "It accepts bytes too." is removed from a function that dates from 1.0.
- **Should both of a constant's comments be read?** If it has `#:` lines above it and a string below, only the string is annotated, and a false note in the `#:` lines stays.

## 2027-01-08, of 42dee44

**Tried.** This looks where the review above didn't, and doesn't repeat its bugs. About 60 small cases, mostly of which definition a name leads to, reused names, and comments that aren't plain docstrings. On 41 real packages, I compared the docstrings' doctests and docutils' reading of them before and after a run, and found no harm. I imported 39 of those too, looked for the notes at run time, and called one. 36,000 drawn files with odd quotes, spaces and escapes all kept their code and their listing. A second run changed at least two, with odd `#:` comments: one as in bug 7, and one with a lone backslash. 37,000 runs on drawn histories with arbitrary moves gave no panic, and a second run changed nothing. 2,000 releases, 50,000 names in one file and 1,000 star imports each took 5 seconds or less. A full disk for the output, file names that aren't UTF-8 and a pipe in SOURCE did no harm.

Inputs are written as above. Every run of a bug's input gave no warning about it, and `--check` passed after each run that annotated.

### Bugs, worst first
1. **A run breaks a library that uses its docstrings as data.**
   - Input: jsonpath_ng 1.8.0, whose PLY lexer has `def t_NUMBER(self, t): r'-?\d+'`. 2.0 is what `--list` prints, and 1.0 is the same without `t_NUMBER`.
   - Right: the library still works, by rule 5 ("my code does what it did"), or at least there's a warning.
   - Did: put the note inside the regular expression. `jsonpath_ng.parse("a[1]")` worked before, and now raises `JsonPathLexerError`. With notes on more of its methods, the parser can't be built at all.
   - Also: `class C` with `__slots__ = ("__doc__", "x")` gets a docstring, and then importing it raises `ValueError`.
2. **Adding a re-export overwrites the versions of hand-written feature notes.**
   - Input: 1.0 and 1.5 are `p.core.f(a)`, and 2.0 is `p.core.f(a); p.f(a)`. The notes are `.. versionadded:: 1.0` and `.. versionadded:: 1.5 / Support for bytes.`
   - Right: 1.5 stays. It's true, and NOTES.md takes an explained note that is later than its item to describe a later feature. No listing can give that version back.
   - Did: changed it to `.. versionadded:: 2.0 / Support for bytes.`, below a line that says that `p.core.f` dates from 1.0. Every such note gets 2.0, and taking the re-export out again doesn't restore it. If both names are deprecated, a true `.. deprecated:: 1.5` becomes 2.0 as well.
3. **"Available as" names a release that lacks the item, if the name was reused.**
   - Input: 1.0 is `p.core.f(a)`. 2.0 is `p.core.f(a); p.core.old(a); moved p.core.f -> p.core.old`, so its `f` is a new function. 3.0 lists those two, and the re-export `p.f(a)`.
   - Right: "since 2.0", by rule 1. 1.0's `p.core.f` is the other function, and without 3.0 the command itself dates `f` from 2.0. NOTES.md dates the line "from when that spelling arrived", but here the spelling was another item's.
   - Did: wrote "Available as ``p.core.f`` since 1.0." on the new function.
4. **Of a name that each branch imports, only the last branch's definition is seen.**
   - Input: `p/__init__.py` has `from ._posix import f` under `if os.name == "posix":`, and `from ._win import f` under `else:`. They are `f(a, mode)`, with `.. versionadded:: 1.0`, and `f(a, drive)`. 1.0 lacks `p.f`, and 2.0 has it.
   - Right: both say 2.0, since "every branch's version of a function gets the notes". `--list` combines their parameters.
   - Did: annotated only `_win.py`, and left the false 1.0 on the function that POSIX users get. `--list` printed `p.f(a, drive)`. With `try:` and `except ImportError:`, only the fallback is listed and annotated.
5. **A stand-in hides the class or function that is really imported.**
   - Input: `from ._real import C` under `try:`, and a stub `class C` under `except ImportError:`. The real one has `__init__(self, host)`, a method `m` and `.. versionadded:: 1.0`. Only 2.0 lists `p.C`.
   - Right: the real class gets 2.0, by rule 1, and `--list` has `host` and `p.C.m()`, since a class brings its methods.
   - Did: annotated the stub, and left the false 1.0. `--list` printed only the stub's `p.C(*a)`.
   - Also: the real class is passed over if the fallback is `C = object`, or if it's `C = None` and `C: type | None` comes first, though NOTES.md provides for `None`. So is a function whose import replaces a `def` above it.
6. **Renaming a function that has its module's name re-dates the rest of the module.**
   - Input: `p/__init__.py` has `from .area import area`, so `--list` gives 1.0 as `p.area(x); p.area.area(x); p.area.square(x)`. 2.0 renames the function: `p.size(x); p.area.size(x); p.area.square(x); moved p.area -> p.size; moved p.area.area -> p.area.size`.
   - Right: `square` dates from 1.0. It's in the module, which didn't move, and both releases list it.
   - Did: changed its `.. versionadded:: 1.0` to 2.0. With `--keep-older`, a 0.5 there is lost too.
7. **A `#:` comment's notes aren't read if its first line is spaced differently.**
   - Input: `#:  The limit.` with two spaces, then `#:`, `#: .. versionadded:: 1.0` and `K = 1`. Only 2.0 lists `p.K`.
   - Right: 1.0 becomes 2.0, by rule 1. The note isn't indented under anything.
   - Did: left the false 1.0, and wrote the 2.0 note below it and one space deeper, inside its body. A new deprecation goes there too. `#:The limit.`, with no space, also leaves the 1.0.
8. **A dataclass is given its base's constructor.**
   - Input: `class B` has `__init__(self, a, b)`, and `@dataclass class S(B)` has the field `x`.
   - Right: `p.S`, with no brackets, as README.md says of generated constructors. `S` takes neither `a` nor `b`.
   - Did: listed `p.S(a, b)`. If `b` came in 2.0, `S` gets a note that it gained that parameter.
9. **`--list` leaves out names that a decorator adds to `__all__`.**
   - Input: `__all__ = []`, a function `export` that calls `__all__.append(f.__name__)`, and `@export def f(a)`.
   - Right: a line for `p.f`, since README.md says that a computed `__all__` is passed over, or else a warning.
   - Did: printed an empty listing, and exited with 0. If `__all__` begins with some names, it lists only those.
10. **A hand-written backport is garbled.**
    - Input: 1.9 lacks `p.f`, and 1.9.3 and 1.10 have it. The note is `.. versionadded:: 1.9.3 and 1.10`.
    - Right: a heading that names 1.10 once, or a warning.
    - Did: wrote `.. versionadded:: 1.10 and 1.10`, and the backport's line. `1.9.3, 1.10` becomes `1.10 1.10`.

### For the owner to decide
I saw each of these, with no warning.
- **Should a deprecation end when its decorator is removed?** The command writes a note for `@deprecated` in 2.0. If 3.0 drops the decorator, `--list` reads that note and marks the item again, so it stays deprecated until someone deletes the note by hand.
- **Should an explained `.. versionadded:: NEXT` be filled in?** On a function that is new in 2.0, `NEXT / Replaces g.` stays for good, and gets a 2.0 note beside it. So does one under `:param b:`. A deprecation's NEXT is filled in, and so is an explained `2.0rc1`.
- **Should a deprecated re-export get a note?** If `p.a.f` moves to `p.b.f`, and stays as an import that the listing deprecates, no note says so.
- **Should documentation in other places be read, or warned of?** A false `.. versionadded:: 1.0` stays in `property(get, doc="…")`, in a class's `__doc__ = …` and in a setter's docstring. The docstring that is added to such a class is overridden, so its note never shows. That happens to pyasn1's string types.
- **Should a feature's note keep its version across a gap?** If `f` is in 1.0 and 1.5, and returns in 1.7, `.. versionadded:: 1.5 / Support for bytes.` becomes 1.7. Rule 1 asks for that, but the 1.5 can't be got back.
