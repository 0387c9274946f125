# Available Since Annotator

Writes added-in and deprecated-since notes into a Python library's docstrings and comments, from its release history. The notes are Sphinx directives.

    stet build                               # writes tmp/main, to install as available-since

    available-since HISTORY SOURCE           # edits the files
    available-since --diff HISTORY SOURCE    # prints a patch instead
    available-since --check HISTORY SOURCE   # exits with 1 if a file is out of date

SOURCE is the folder that holds the library's top package. Bad input, or a file that can't be read or saved, exits with 2. Warnings go to standard error, and don't change the exit code.

## The history
HISTORY is a folder with a file for every release, on every branch: `1.9.txt`, `1.9.3.txt`, `1.10.txt` and so on. Each lists all of that release's public names, and any moves that were made in it.

| Line | Meaning |
|-|-|
| `shapes.Circle` | A module, class, function, constant or attribute |
| `shapes.Circle.area(units, **options)` | One with parameters |
| `shapes.Circle.draw deprecated` | It's deprecated in this release |
| `shapes.plot(shape, dpi deprecated)` | A parameter is |
| `moved shapes.util -> shapes.math` | This release renames it, with all that's in it |
| `moved shapes.plot(res) -> shapes.plot(dpi)` | It renames a parameter |
| `kept shapes.util` | The old name of a move is still the same item |
| `# Text` | A comment |

## An example
Say that 1.9 lists `shapes.Circle` and `shapes.Circle.draw`, that 1.9.3 and 1.10 also list `shapes.Circle.size()`, and that history/2.0.txt is:

    shapes.Circle
    shapes.Circle.draw deprecated
    shapes.Circle.area(units)
    moved shapes.Circle.size -> shapes.Circle.area

Then `available-since history src` leaves `src/shapes/__init__.py` like this. `draw` is as old as its class. A maintainer had written "Use a canvas." below `.. deprecated:: NEXT`.

```python
class Circle:
    """A circle.

    .. versionadded:: 1.9
    """

    def draw(self):
        """Draws it.

        .. deprecated:: 2.0
           Use a canvas.
        """

    def area(self, units=None):
        """Returns its area.

        .. versionadded:: 1.10
           Backported to 1.9.3 (1.9.x only).

        .. versionchanged:: 2.0
           Named ``shapes.Circle.size`` in earlier releases.

        .. versionadded:: 2.0
           The ``units`` parameter.
        """
```

An item that disappeared and returned counts from its return, with a line such as "Was also in releases 1.0 through 1.2." NOTES.md has the finer rules.

## What's proved
- The introduction, backports and earlier spans that are worked out for an item cover every release in which it was found, and no other. It's only found in a release that lists the name being traced.
- The main introduction is on the newest branch or on one that began with the item. Each backport is on an older branch that began without it.
- A member's or a parameter's added-in note counts as unnecessary just when it was found in every release that its owner was.
- A directive that is recognized as having an explanation is never chosen for removal.
- Nothing is written with `--check` or `--diff`, or before all of the input has been accepted.

## What's only tested
- Comparing versions, reading the history, and following moves and imports.
- The notes' text. A test reads the added-in notes back as a user would, and compares them with generated histories.
- Recognizing explanations and keeping their text, and that a second run changes nothing.
- That the code stays the same. Python's own parser compares real packages before and after.
- That a crash, another run or an edit made meanwhile doesn't damage a file.

A history of 200 releases and 20,000 methods (45 MB) takes about 4 seconds and 85 MB of memory.
