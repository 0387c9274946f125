#!/bin/sh
# Goes from two releases' packages to notes, and runs none of them. It starts in an empty folder.
set -e

mkdir -p history v1.0/shapes src/shapes
echo 'from ._circle import Circle' | tee v1.0/shapes/__init__.py > src/shapes/__init__.py
cat > v1.0/shapes/_circle.py <<'PYTHON'
class Circle:
    def __init__(self, radius): ...
    def size(self): ...
PYTHON

cat > src/shapes/_circle.py <<'PYTHON'
open("ran", "w")
class Circle:
    def __init__(self, radius): ...
    def area(self, units=None): ...
PYTHON

cp -r src before
"$PROGRAM" --list shapes v1.0 > history/1.0.txt
"$PROGRAM" --list shapes src > history/2.0.txt
diff -r before src
test ! -e ran

printf 'shapes.Circle(radius)\nshapes.Circle.size()\n' | diff - history/1.0.txt
printf 'shapes.Circle(radius)\nshapes.Circle.area(units)\n' | diff - history/2.0.txt

echo 'moved shapes.Circle.size -> shapes.Circle.area' >> history/2.0.txt
"$PROGRAM" history src
diff - src/shapes/_circle.py <<'PYTHON'
open("ran", "w")
class Circle:
    """
    .. versionadded:: 1.0
    """
    def __init__(self, radius): ...
    def area(self, units=None):
        """
        .. versionchanged:: 2.0
           Named ``shapes.Circle.size`` in earlier releases.

        .. versionadded:: 2.0
           The ``units`` parameter.
        """
        ...
PYTHON
