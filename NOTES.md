# Notes

## Open questions about the spec
- **What is the rotation measured from?** The beam may leave in any direction, and the spec names no zero. We use a viewer who looks along the leaving beam and keeps their head as near to the entering "up" as they can. A beam that leaves within 1° of that "up", or of its opposite, has no such direction, so the viewer gets there by tipping their head back or forward from the entering beam.
- **Does a focus count as a rotation?** A beam that passes through a focus also turns its picture over. The spec ties the image to the carried frame and to the number of reflections, so we leave that out.
- **How large is a mirror?** The spec lets a ray miss one, but gives it no size. Each is round, and 25.4 mm across unless the layout says otherwise.
- **Where do indexes start?** At 1, in the report, the drawing and error messages.
- **Is the entering beam collimated?** We take it to be, since the spec gives it no focus.

## Rules that must always hold
1. The image is reported mirrored exactly when the number of reflections is odd.
2. Mirrors are hit in the order that they're listed. The first one that the ray misses stops the trace, and I'm told its index.
3. After every reflection, the carried frame is perpendicular and of unit length to within 1e-12.
4. The rotation that I read is above -180 and at most 180 degrees.
5. The rotation and the line foci are the ones that real rays beside the central one would show.
6. A trace that stopped early never gives me a rotation or an astigmatism as if it had finished.
