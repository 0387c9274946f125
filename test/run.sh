#!/bin/sh
# Runs the built program, $PROGRAM, on a history with a backport, a move and a deprecation. It
# starts in an empty folder.
set -e

mkdir -p history src/shapes
printf 'shapes.Circle\nshapes.Circle.draw\n' > history/1.9.txt
printf 'shapes.Circle\nshapes.Circle.draw\nshapes.Circle.size()\n' > history/1.9.3.txt
cp history/1.9.3.txt history/1.10.txt
cat > history/2.0.txt <<'END'
shapes.Circle
shapes.Circle.draw deprecated
shapes.Circle.area(units)
moved shapes.Circle.size -> shapes.Circle.area
END

cat > src/shapes/__init__.py <<'END'
class Circle:
    """A circle."""

    def draw(self):
        """Draws it.

        .. deprecated:: NEXT
           Use a canvas.
        """

    def area(self, units=None):
        """Returns its area."""
END

cat > expected <<'END'
class Circle:
    """A circle.

    .. versionadded:: 1.9
    """

    def draw(self):
        """Draws it.

        .. deprecated:: 2.0
           Use a canvas.
        """

    def area(self, units=None):
        """Returns its area.

        .. versionadded:: 1.10
           Backported to 1.9.3 (1.9.x only).

        .. versionchanged:: 2.0
           Named ``shapes.Circle.size`` in earlier releases.

        .. versionadded:: 2.0
           The ``units`` parameter.
        """
END

chmod 755 src/shapes/__init__.py
"$PROGRAM" history src
diff expected src/shapes/__init__.py
test -x src/shapes/__init__.py

"$PROGRAM" history src > out
test ! -s out
