# Reviews

## 2027-01-07, of f0ddce1
**No bug found.**

### What I tried
- 25,000 generated layouts of up to six mirrors, against a separate model that traces real rays and walks each leg. They had flat, convex and concave mirrors as deep as a hemisphere, holes, boxes, rods and double passes, both skewed and square to the axes. Hits, misses, rotation, line foci, widths, gaps, margins and exit codes agreed. About 500 were compared only in part, mostly because the beam grew to meters wide.
- 20,000 layouts that were scaled and moved toward the limits, with the thinnest holes and rings. None crashed, printed NaN or took a second.
- Both sides of the limits on a hole and a radius, a ray on a hole's rim, and a mirror at a focus.
- JSON that's cut short, doubled, nested, UTF-16 or behind a byte-order mark, and fields that are repeated, misspelled or null.
- `--svg` onto the layout by a link or a pipe, onto other links, a named pipe and a missing folder, and a report to a full disk.
- A Herriott cell of 5,000 reflections among 1,000 rods, which took a second. I also looked at four drawings with holes in a browser.

### For the owner to decide
Each of these follows the tickets, or is a gap that README.md or NOTES.md names, but could mislead a builder. The beam starts at the origin, with `direction` [1, 0, 0], `up` [0, 0, 1] and `right` [0, -1, 0].

1. **A beam can be `clear` while part of it misses a curved mirror.** Send a 17 mm beam at `{"position": [100, 0, 0], "azimuth": 135, "elevation": 0, "radius_of_curvature": -50}`. It reads `margin 0.679 mm` and `clear`, but the real rays from y = 7.9 to 8.5 miss the mirror. The margin is taken on the tangent plane, as the ticket asks. Should it be taken on the sphere?
2. **A beam can be `clear` though it strikes the same mirror again, even a shallow one.** Send a 0.1 mm beam at `{"position": [100, 0, 0.1], "azimuth": 180, "elevation": 89, "diameter": 50, "radius_of_curvature": 1000}`. It exits with 0, but the central ray hits again at x = 113.227, as listing the mirror twice shows. README.md warns of this only for a "deep bowl", and this mirror is 0.3 mm deep. Should a second strike block the leg?
3. **The rotation isn't always the picture's, and the report doesn't say so.** Two mirrors with a radius of 200, square on at x = 200 and x = 0, read `0.000°`, though the picture comes out upside down. For the four mirrors in the test "a beam is reshaped by curved mirrors that aren't in one plane", it reads `69.880°`. But a real ray that enters just above the central one leaves at 82°, and is at 118° after 150 mm. Should that line carry a warning after a curved mirror?
4. **A margin gives no warning of a near spill into a hole.** At `{"position": [100, 10, 0], "azimuth": 180, "elevation": 0, "diameter": 100, "hole_diameter": 10}`, a 10 mm beam touches the hole and reads `margin 35.000 mm`. A 10.002 mm beam reads `-0.001 mm, clipped`. This is the open question in NOTES.md. I'd print the lesser margin.
5. **A double pass that's written two ways fails.** A mirror that's listed with an azimuth of 180 and then -180 blocks its own legs. That errs on the safe side, but nothing says why.
6. **A hole can be drawn partly filled.** For `{"position": [100, 0, 0], "azimuth": 160, "elevation": 20, "diameter": 100, "radius_of_curvature": -80, "hole_diameter": 30}`, the hole stands out past the rim in the top and front views, and that part is painted as face. Its black outline is in the right place.
