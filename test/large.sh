#!/bin/sh
# Traces and draws a spiral stair of 20,001 mirrors, and checks that the drawing is well-formed XML.
set -eu

python3 - > stair.json <<'PY'
import json, math

# The beam goes along x, y and z in turn. Every three folds bring it back to x.
steps = [(100, 0, 0), (0, 100, 0), (0, 0, 100)]
position, mirrors = [0, 0, 0], []
for index in range(20001):
    before, after = steps[index % 3], steps[(index + 1) % 3]
    position = [p + b for p, b in zip(position, before)]
    x, y, z = (a - b for a, b in zip(after, before))
    mirrors.append({
        "position": position,
        "azimuth": math.degrees(math.atan2(y, x)),
        "elevation": math.degrees(math.atan2(z, math.hypot(x, y))),
    })

beam = {"position": [0, 0, 0], "direction": [1, 0, 0], "up": [0, 0, 1], "right": [0, -1, 0]}
print(json.dumps({"beam": beam, "mirrors": mirrors}))
PY

"$PROGRAM" stair.json --svg stair.svg > out
grep -qx 'Reflections:  20001' out
grep -qx 'Mirrored:     yes' out
grep -qx 'Rotation:     -90.000° clockwise, looking along the beam' out
python3 -c 'import xml.sax; xml.sax.parse("stair.svg", xml.sax.ContentHandler())'
