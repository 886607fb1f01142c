# Reviews

## 2027-01-07, of f0ddce1
**No bug found.**

### What I tried
- 25,000 generated layouts of up to six mirrors, against a separate model that traces real rays and walks each leg. They had flat, convex and concave mirrors as deep as a hemisphere, holes, boxes, rods and double passes, both skewed and square to the axes. Hits, misses, rotation, line foci, widths, gaps, margins and exit codes agreed. About 500 were compared only in part, mostly because the beam grew to meters wide.
- 20,000 layouts that were scaled and moved toward the limits, with the thinnest holes and rings. None crashed, printed NaN or took a second.
- Both sides of the limits on a hole and a radius, a ray on a hole's rim, and a mirror at a focus.
- JSON that's cut short, doubled, nested, UTF-16 or behind a byte-order mark, and fields that are repeated, misspelled or null.
- `--svg` onto the layout by a link or a pipe, onto other links, a named pipe and a missing folder, and a report to a full disk.
- A Herriott cell of 5,000 reflections among 1,000 rods, which took a second. I also looked at four drawings with holes in a browser.

### For the owner to decide
Each of these follows the tickets, or is a gap that README.md or NOTES.md names, but could mislead a builder. The beam starts at the origin, with `direction` [1, 0, 0], `up` [0, 0, 1] and `right` [0, -1, 0].

1. **A beam can be `clear` while part of it misses a curved mirror.** Send a 17 mm beam at `{"position": [100, 0, 0], "azimuth": 135, "elevation": 0, "radius_of_curvature": -50}`. It reads `margin 0.679 mm` and `clear`, but the real rays from y = 7.9 to 8.5 miss the mirror. The margin is taken on the tangent plane, as the ticket asks. Should it be taken on the sphere?
2. **A beam can be `clear` though it strikes the same mirror again, even a shallow one.** Send a 0.1 mm beam at `{"position": [100, 0, 0.1], "azimuth": 180, "elevation": 89, "diameter": 50, "radius_of_curvature": 1000}`. It exits with 0, but the central ray hits again at x = 113.227, as listing the mirror twice shows. README.md warns of this only for a "deep bowl", and this mirror is 0.3 mm deep. Should a second strike block the leg?
3. **The rotation isn't always the picture's, and the report doesn't say so.** Two mirrors with a radius of 200, square on at x = 200 and x = 0, read `0.000°`, though the picture comes out upside down. For the four mirrors in the test "a beam is reshaped by curved mirrors that aren't in one plane", it reads `69.880°`. But a real ray that enters just above the central one leaves at 82°, and is at 118° after 150 mm. Should that line carry a warning after a curved mirror?
4. **A margin gives no warning of a near spill into a hole.** At `{"position": [100, 10, 0], "azimuth": 180, "elevation": 0, "diameter": 100, "hole_diameter": 10}`, a 10 mm beam touches the hole and reads `margin 35.000 mm`. A 10.002 mm beam reads `-0.001 mm, clipped`. This is the open question in NOTES.md. I'd print the lesser margin.
5. **A double pass that's written two ways fails.** A mirror that's listed with an azimuth of 180 and then -180 blocks its own legs. That errs on the safe side, but nothing says why.
6. **A hole can be drawn partly filled.** For `{"position": [100, 0, 0], "azimuth": 160, "elevation": 20, "diameter": 100, "radius_of_curvature": -80, "hole_diameter": 30}`, the hole stands out past the rim in the top and front views, and that part is painted as face. Its black outline is in the right place.

## 2027-01-07, of a4854ea
**No bug found.** The code is the same as in the review above, so I looked where that one didn't.

### What I tried
- 10,000 generated layouts with no holes, against a build of 2920a91, from before the ticket. The reports, drawings and exit codes were the same to the byte, also with a `hole_diameter` of 0 or -0.0.
- 10,000 layouts that were turned and moved as a whole. All but one kept their rotation, foci, gaps, margins and verdict. That one had a ray on a hemisphere's rim, as in point 4.
- 10,000 drawings, read back against the layout and the report: the beam by the scale bar, each hole's place and size, the count of amber marks, the missed mirror's label, the leaving image's arrows, and that every shape is on its panel. I looked at four more in a browser.
- 12,000 rays exactly on a rim or a hole's rim, after up to eight square folds with legs of up to 10 m. Every one hit.
- The line foci of 200 skew cells of up to 200 reflections, against real rays. All agreed.
- A double pass written with -0.0 and with its defaults, a line focus on the last mirror, and 14 odd values of `hole_diameter`.
- The command line: empty, repeated, dashed and non-UTF-8 names, closed streams, `--svg /dev/stdout`, the report piped back in, and 60 runs that save to one file at once.
- Time: 100,000 obstacles took 1.4 s with the drawing, and 1,000 drilled bowls among 1,000 rods took 2.5 s. The check on 20,001 mirrors took 105 s, which is in line with README.md.

### For the owner to decide
Each of these follows the ticket, README.md or NOTES.md. The beam is as in the review above.

1. **`--svg` can replace a layout without a word.** `sed s/150/160/ mine.json | tmp/main --svg mine.json` and `tmp/main --svg mine.json other.json` both leave a drawing in mine.json, and the layout is lost. Only a file that holds the very bytes that were read is protected. Should it refuse any file that holds a layout?
2. **A beam that's aimed at a wall can be `clear`.** Add `"obstacles": [{"min": [100, 110, 70], "max": [200, 120, 170]}]` to examples/periscope.json. It reads `Leg 3: gap 10.000 mm to obstacle 1` and `clear`, though the beam runs straight into that box. The last leg ends at the default of 100 mm, and the report doesn't say so. Should it give that length?
3. **A Cassegrain that's lit on its axis can't be checked.** Send a 40 mm beam along the axis of the two mirrors in examples/cassegrain.json. It stops with `the ray passes through its hole`, though four fifths of the beam's area lies outside the hole. The ticket asks for that, and also names this use. README.md's example enters off the axis, but doesn't say that it has to.
4. **Rounding decides a hemisphere that's hit at its center at 45°,** since that ray comes in exactly over the rim. `{"position": [100, 0, 0], "azimuth": 135, "elevation": 0, "diameter": 50, "radius_of_curvature": 25}` reads `the ray strikes its back`. With 49 and 24.5, it's a hit. README.md names this gap.
5. **A miss can read `the ray passes 0.000 mm outside its rim`,** as at `{"position": [100, 12.7001, 0], "azimuth": 180, "elevation": 0}`. It's a true miss, but it reads like a ray on the rim, which counts as a hit.
