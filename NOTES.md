# Notes

## Open questions about the spec
- **Which rotation is wanted after a curved mirror at an angle?** Astigmatism stretches the picture unevenly, so real rays show no single angle. For examples/detour.json we report 69.880°, but a ray that enters above the center is at 82° just after the last mirror, and at 118° after another 150 mm. We report the carried frame's rotation, as the spec asks. To describe real rays there, the report would need a screen's distance, and would have to give the stretch too.
- **What is the rotation measured from?** The beam may leave in any direction, and the spec names no zero. We use a viewer who looks along the leaving beam and keeps their head as near to the entering "up" as they can. A beam that leaves within 1° of that "up", or of its opposite, has no such direction, so the viewer gets there by tipping their head back or forward from the entering beam. So the rotation can jump at that 1°: one mirror that folds the beam upward reads 0° at an elevation of 44.49°, and 180° at 44.51°. Every fixed rule jumps somewhere. The alternative is to let the layout give the viewer's up.
- **Does a focus count as a rotation?** A beam that passes through a focus also turns its picture over. The spec ties the image to the carried frame and to the number of reflections, so we leave that out.
- **How large is a mirror?** The spec lets a ray miss one, but gives it no size. Each is round, and 25.4 mm across unless the layout says otherwise.
- **Where do indexes start?** At 1, in the report, the drawing and error messages.
- **Is the entering beam collimated?** We take it to be, since the spec gives it no focus.

## Rules that must always hold
1. The image is reported mirrored exactly when the number of reflections is odd.
2. Mirrors are hit in the order that they're listed. The first one that the ray misses stops the trace, and I'm told its index.
3. After every reflection, the carried frame is perpendicular and of unit length to within 1e-12.
4. The rotation that I read is above -180 and at most 180 degrees.
5. The rotation and the line foci are the ones that real rays beside the central one would show, apart from the turning over at a focus. After a curved mirror at an angle, the rotation is only the carried frame's.
6. A trace that stopped early never gives me a rotation or an astigmatism as if it had finished.

## Other rules
- Only the next mirror in the list can be hit. The others never block the beam.
- A mirror is missed if the ray passes outside its rim, strikes its back first, or meets it edge on (within 1e-9 radians). It's also missed if it's less than 1e-6 mm ahead, so a beam can't start on its first mirror. The rim itself counts as a hit.
- To allow for rounding, the rim reaches further by 1e-14 of the size of the leg's coordinates, and a ray that cuts a curved mirror no deeper than that is edge on.
- How far a ray passes outside a rim is measured in the rim's plane, from where the ray's line crosses it. For a steeply tilted mirror, that's much more than the ray's nearest approach.
- Coordinates and radii of curvature are within ±1e9 mm, and diameters are from 0.001 to 1e9 mm, so that rounding and overflow stay out of the report. A radius of curvature is at least half the diameter in size.
- An unknown field is refused, so that a misspelled one can't make a mirror flat.
- The entering frame is squared up before it's traced: `direction` is kept, and then `up` as nearly as it can be. `right` may be on either side. Mirrored is relative to the frame that entered.
- A focus more than 1e9 mm away is at infinity. Two foci count as one if they're under 0.0005 mm or 1e-9 D apart, and that one is at infinity only if both are.
- Astigmatism in millimeters is left out if a line focus is at infinity, and in diopters if one is on the last mirror. If both happen, it's "unbounded".
- A line focus's angle is above -90° and at most 90°.
- The three views share one scale. In a crowd, a mirror's label is left out if it has no room, but never that of the missed mirror.
- `--svg` refuses a file that holds just what was read as the layout, whether that came by name or on standard input. If the drawing can't be saved, no report is printed.
