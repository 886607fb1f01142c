# Notes

## Rules that must always hold
1. The image is reported mirrored exactly when the number of reflections is odd.
2. Mirrors are hit in the order that they're listed, so only the next one can be hit. The first one that the ray misses stops the trace, and I'm told its index.
3. After every reflection, the carried frame is perpendicular and of unit length to within 1e-12.
4. The rotation that I read is above -180 and at most 180 degrees.
5. The rotation and the line foci are the ones that real rays beside the central one would show, apart from the turning over at a focus. After a curved mirror at an angle, the rotation is only the carried frame's. So whenever any mirror is curved, the rotation comes with a caution.
6. A trace that stopped early never gives me a rotation, an astigmatism or a verdict on clearance.
7. I'm never told `clear` when the beam, as it's measured below, touches an obstacle or another mirror anywhere along a leg or spills over a rim, a hole's included. Nor am I if real rays, arriving from far back, miss the first curved mirror, fall into its hole, strike its back or meet it twice.
8. The clearance check never stops the trace, or changes a hit, the image or a focus.
9. No hit is ever reported inside a hole.
10. Saving a drawing never destroys a layout.

## Other rules
### The layout
- Mirrors, obstacles, legs and rims count from 1, in the report, the drawing and error messages.
- Coordinates and radii of curvature are within ±1e9 mm, a mirror's diameter is from 0.001 to 1e9 mm, and the clearance check's sizes are from 0 to 1e9 mm, so that rounding and overflow stay out of the report. A radius of curvature is at least half the diameter in size.
- An unknown field is refused, so that a misspelled one can't make a mirror flat. A `null` for one of the clearance check's fields is refused too, so that it can't turn the check off.
- The entering frame is squared up before it's traced: `direction` is kept, and then `up` as nearly as it can be. `right` may be on either side. Mirrored is relative to the frame that entered.
- A rod is everything within half its diameter of its segment. A box may be flat, and a rod's ends equal.

### Hits and misses
- A mirror is missed if the ray passes outside its rim, strikes its back first, or meets it edge on (within 1e-9 radians). It's also missed if it's less than 1e-6 mm ahead, so a beam can't start on its first mirror.
- A ray that would first meet its mirror inside the hole, from either side, misses it, even if it would go on to strike the far wall of a bowl.
- A ray on either rim counts as a hit, and so does a reflected ray that comes back to the rim. To allow for rounding, the rim reaches further by 1e-14 of the size of the leg's coordinates, and a ray that cuts a curved mirror no deeper than that is edge on. A hole's rim reaches inward as far, but never by more than a thousandth of its radius, so even the smallest hole stays open.
- Rounding can still decide a ray that's exactly on a rim, if it arrives almost edge on or after a long path, or if the mirror is about as deep as a hemisphere.
- How far a ray passes outside a rim is measured in the rim's plane, from where the ray's line crosses it. For a steeply tilted mirror, that's much more than the ray's nearest approach. A very near miss can read 0.000 mm.

### Foci
- A focus more than 1e9 mm away is at infinity. Two foci count as one if they're under 0.0005 mm or 1e-9 D apart, and that one is at infinity only if both are.
- Astigmatism in millimeters is left out if a line focus is at infinity, and in diopters if one is on the last mirror. If both happen, it's "unbounded".
- A line focus's angle is from the viewer's up, and is above -90° and at most 90°.

### Clearance
- The beam's width is the longest axis of its cross-section, which curved mirrors reshape, to first order. A beam that's clipped or blocked goes on at its full width. `too wide` replaces its leg and all that follows.
- A gap is the least, along the leg, of the distance from the central ray to a thing (0 inside it), less half the width there. A mirror counts as its face, and a curved one is filled in to its rim's plane, less any hole.
- The search for a gap is designed to come within 1e-9 mm, which grows to 2e-5 mm at the largest coordinates. Rounding can also move the rim's plane of a mirror that's almost a hemisphere, by about 2e-8 of its radius.
- A leg names the thing with the least gap as printed. Ties go to obstacles, and then to the lowest number.
- A leg needn't clear a mirror at its end that's listed again, as a double pass. That needs the very same numbers, the hole's included. So an azimuth of 180 and then -180 makes two mirrors, and each blocks the other's legs. Leaving out a field is the same as giving its default.
- The outer rim's margin is half the mirror's diameter, less the footprint's greatest distance from the axis. The hole's is the footprint's least distance from the axis, less half the hole's diameter.
- The footprint is the cross-section at the hit, slid along the central ray to that rim's own plane. So a converging or diverging beam counts as parallel, and a deep or grazed mirror can fail though no light is lost. Within 1e-9 radians of running along that plane, a beam is too oblique.
- A second strike is only looked for if the margin passes. The arriving rays count as parallel, each is reflected where it really lands, and a hole counts as filled. It doesn't matter where the next leg ends, or which mirror is next.

### The drawing
- The three views share one scale. In a crowd, a mirror's label is left out if it has no room, but never that of the missed mirror. Obstacles' labels, O1, O2 and so on, take the room that's left.
- The summary gives the verdict, and any caution under the leaving image.
- A hole is cut out of the face and the back, and outlined in black in all three views, even edge on or behind another mirror. One that's too small to see is a dot.
- The drawing shows the beam's width as the check measures it, in every view. It shows none from a leg that's too wide onward.
- After a miss, the drawing shows the obstacles and the beam's width, but marks nothing as blocked or clipped. The lost ray goes as far as the missed mirror, whatever `exit_length` is.

### Output
- `--svg` refuses, with exit 2, an ordinary file whose first character is `{`, after any byte-order mark (of UTF-8, UTF-16 or UTF-32) and any of Unicode's white space. A file that isn't empty and can't be read might be a layout, so it's left alone, with exit 3. Any other file is replaced.
- If the drawing isn't saved, no report is printed.
- If a pipe's reader stops early, as `head` does, the program ends quietly with 141.
