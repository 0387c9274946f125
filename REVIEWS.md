# Reviews

## 2027-01-08, of 698cd59

**Tried.** About 50 small cases, mostly where `--keep-older` meets moves, second names, inheritance and several notes on one item. Links, file modes, CRLF, a package inside a package, four runs at once, and an empty listing. Real histories of 29 standard packages, from Python 3.6 to 3.13, with the listings compared with what Python imports. Made-up histories of 35 real packages: in all of them the code stayed the same, the patch applied, a second run changed nothing, and so did listing again. I found no panic, and no damaged file.

Below, `;` separates a listing's lines, and `/` begins a directive's next line. Notes are in the function's docstring, with blank lines between them. Unless it's said otherwise, the run gives no warning, and `--check` passes afterwards.

### Bugs, worst first
1. **`--keep-older` deletes a renamed parameter's older note.**
   - Input: 1.0 is `p.f(res)`, and 2.0 is `p.f(dpi); moved p.f(res) -> p.f(dpi)`. The notes are `.. versionadded:: 0.5` and ```.. versionadded:: 0.8 / The ``res`` parameter.```
   - Right: 0.8 stays. Every release has the parameter, under its name or a former one, which is NOTES.md's test, and the ticket's whole point is that this version can't be got back.
   - Did: removed the note, so `dpi` seems to date from 0.5. Worded "Added the ``res`` parameter.", it stays, but gets a "doesn't bear out" warning and fails `--check`.
2. **`--keep-older` deletes a true deprecation that is beside an older one about something else.**
   - Input: 1.0 and 1.5 are `p.f(a)`, and 2.0 is `p.f(a) deprecated`. The notes are `.. versionadded:: 1.0`, `.. deprecated:: 0.9 / Passing a string.` and `.. deprecated:: 2.0`.
   - Right: no change, as without the option. The ticket says that other notes fare as now, and that a kept note doesn't make a file out of date. The 2.0 note is no duplicate: it alone says that `f` is deprecated, and since when.
   - Did: `--check` exited with 1, and a run removed the 2.0 note. A "Backported to" line in it goes too, and the same happens to a parameter's note.
3. **A later parameter of an inherited method gets neither a note nor a warning.**
   - Input: `class _Base` has `def m(self, a, b)`, and `class Sub(_Base): pass`. As `--list` prints them, 1.0 is `p.Sub; p.Sub.m(a)`, and 2.0 is `p.Sub; p.Sub.m(a, b)`.
   - Right: a note for `b`, or at least a warning. SPEC.md gives later parameters their own notes, and so does rule 3.
   - Did: wrote only `.. versionadded:: 1.0` on `Sub`, which sends a user of `b` to 1.0. It's as silent if 2.0 deprecates such a method, or if `Sub` drops an override and so gains a public base's old parameter.
4. **Of two deprecations, the wrong one is corrected.**
   - Input: the history of bug 2, without the option. The notes are `.. deprecated:: 1.5 / Passing a string.` and then `.. deprecated:: NEXT / Use g.`
   - Right: NEXT becomes 2.0, and 1.5 stays, as happens if the two are in the other order.
   - Did: changed 1.5 to 2.0, which is false, and left NEXT for good. `2.0rc1` in place of NEXT fares the same. With 0.9 for 1.5 and `--keep-older`, nothing changes, so no note ever says 2.0.
5. **A false parameter note in `__init__`'s docstring passes `--check`.**
   - Input: 1.0 is `p.C(a)`, and 2.0 is `p.C(a, b)`. `__init__`'s docstring has `:param b: B.`, with `.. versionadded:: 1.0` indented under it.
   - Right: it's corrected or warned of, by rule 1. README.md calls a note under `:param b:` that parameter's, and `--list` reads a constructor's notes there.
   - Did: left 1.0, and wrote a 2.0 note in the class's docstring that contradicts it. A `.. deprecated:: NEXT` there is never filled in.
6. **Many moves take minutes.**
   - Input: SymPy's listing as 2.0, and as 1.0 with `_old` after each `is_zero`, `is_real`, `is_integer`, `is_positive` and `is_negative`. Every subclass lists those five, so 2.0 declares 8,853 moves.
   - Right: seconds. Two such listings with no moves take 4 seconds, and renaming the top package takes 7.
   - Did: `--check` took 124 seconds. One such rename, of 1,886 moves, took 18.
7. **A second run changes a file** (known, but not in NOTES.md or README.md).
   - Input: `class C: x = 1`, where 1.0 is `p.C`, and 2.0 is `p.C; p.C.x`.
   - Right: a second run changes nothing, by rule 6 and the ticket.
   - Did: the first run warned that `x` has no line of its own, and gave it one. `--check` then failed, and the second run wrote `x`'s note.
8. **`--list` leaves out a method that a class imports.**
   - Input: a class whose body has `from ._it import walk`, as Python's `email.message.Message` does with `email.iterators`.
   - Right: a line for `walk`, since a class brings its methods. It isn't among what `--list` can't see.
   - Did: printed no line for `Message.walk`. Listed by hand, such a method gets a "no definition" warning.
9. **A doctest's output is edited as if it were a note.**
   - Input: 1.0 is `p.f(a)`. The docstring has these four lines together at its margin: `>>> print(note("3.0"))`, `.. versionadded:: 3.0`, `>>> print(old("0.5"))` and `.. deprecated:: 0.5`.
   - Right: the example stays, by rule 5, and `f` gets a note of its own.
   - Did: changed 3.0 to 1.0, and deleted the last line, which breaks the doctest.

### For the owner to decide
I saw each of these. They look deliberate, or the spec leaves them open, but they could hurt a user.
- **Should `--keep-older` warn when it discards an older version?** It's silent if a release lacks the item, and if the version is `0.x`. It's also silent when no release lacks it, but a shorter name came later: with `p.core.f` from 1.0 and `p.f` from 2.0, 0.7 becomes 2.0 and "Available as ``p.core.f`` since 1.0." So adding a re-export loses the 0.7.
- **Should an empty listing be refused?** A failed `--list … > history/2.0.txt` leaves one. The next run then removes the unexplained added-in notes and exits with 0, and that includes the older ones under `--keep-older`.
- **Should an older deprecation stand for a later one?** With only `.. deprecated:: 0.9 / Passing a string.`, a function that 2.0 deprecates never gets a note for that. An older deprecation also stays if no listing bears it out.
- **Should a partial deprecation mark the whole item?** `--list` calls `attr.define`, `attr.evolve` and `sympy.combinatorics.Permutation` deprecated, with no warning. And if a history first deprecates `f` in 2.0, its lone `.. deprecated:: 1.5 / Passing a string.` is changed to 2.0.
- **Should a second name's move get a note?** If `p.f` stays, and 2.0 has `moved p.a -> p.b`, `p.b.f` says only "added in 1.0", where that import fails. Declaring the move is what drops its "Available as" line.
- **Should a member from a new base get a warning?** If `Sub` is from 1.0, and gains `m` from a `Base` that is new in 2.0, `m` has no note and no warning. A reader of `Sub` sees only 1.0.
- **Should notes in other words be left as they are?** ```.. versionadded:: 0.5 / New ``b`` and ``c`` options.``` is changed to the function's 1.0, though both came in 2.0.
- **Should a bare note below a paragraph count as a duplicate?** `.. versionadded:: 1.5` below "It accepts bytes too." is removed from a function that dates from 1.0.
- **Should both of a constant's comments be read?** If it has `#:` lines above it and a string below, only the string is annotated, and a false note in the `#:` lines stays.
