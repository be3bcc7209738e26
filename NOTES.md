# Notes

## Open questions

- **Which grids?** The spec names no format. The grid has to be in degrees of latitude and longitude
  (WGS 84), as the peak list is. A grid in a projection such as MGA is refused, not converted.
- **What is "too close to call"?** The spec gives no margin. Here it means that the answer would
  change if the ground on the way were wrong by `--margin` (5 m), or that part of it has no heights.
  The heights of the eye and of the summit are taken to be right.
- **Should a wider margin ever make a peak visible?** It can, as a summit's own hilltop is forgiven
  that much. A peak whose line passes 26 m under a shoulder 111 m in front of it is too close to call
  with `--margin 5`, and visible with `--margin 30`. The alternative is a fixed allowance there.
- **Should a grid of the whole world wrap?** It doesn't, so its seam and its poles count as missing,
  and ground across the seam isn't drawn and hides nothing.
- **Does "every ground point" mean every one?** It's taken to mean every point within `--range`, so
  the SIMD loops project even ground that can't matter. That's about a fifth of the time for the
  whole horizon.

## Rules that must always hold

1. Every listed peak within range appears exactly once: as visible, hidden or too close to call.
2. A peak is called hidden only by ground that is nearer than it, and that stands above it in the view.
3. A peak is never called visible through a ridge, or across ground that the grid doesn't have.
4. Labels never overlap, and only visible peaks get one.
5. The fast bearings and angles are within 0.001° of the plain version's.
6. Every height in the grid is checked, even those out of range.
7. The answer doesn't depend on the number of cores, or on the order of their work.
8. An answer never mixes two versions of the grid's file, if its size, times or identity show the change.

## Other rules

- The ground is the net of straight lines between neighbouring grid points, less any line that ends
  within 1 m of the eye. Ground beyond `--range` isn't drawn.
- A distance is the straight line between two places at sea level. `--range` is at most 1,000 km,
  which is as far as the angles keep their tolerance. The longest views on earth are about half that.
- A peak, and a viewpoint that's named for one, stands at the higher of its listed height and the
  grid's. The list prints the listed height.
- Within 1 km of the eye, the margin shrinks in step with the distance. The angles' tolerance is
  always added to it.
- Ground within 200 m in front of a summit is its own hilltop. It never hides the summit, and makes
  it too close to call only if it's above the line by more than the margin.
- A peak that's off the grid, or behind missing heights, is too close to call, unless known ground
  hides it. A line right through a grid point (to 0.00004°) needs only that point's height.
- Of the ground that hides a peak, the highest in the view is blamed. It's named for the nearest peak
  that's listed and in range, if one is within 3 km.
- A visible peak within 200 m of the eye is listed as "you are here", and gets no label.
- Flags point right where they can, and stack up to 16 deep. A column has room for one pole.
- If labels don't all fit, higher peaks come first, and the strip says how many were left out. A name
  is cut to half the strip's width. The list has every peak in full, whatever `--facing` and `--span` are.
- Each strip shows up to 60°, on its own scale of angles, with heights stretched up to five times.
- Two rows of the list are two peaks, even if they're alike. `--from` refuses a name that's on both.
- The list's headings may be in any case, and may be `lat`, `lon`, `long`, `lng`, `ele` or `elevation`.
  A list needs its headings even if it has no peaks, so an empty file is refused.
- A height more than 12,000 m from sea level is refused, as is a name with control characters. A
  missing height is the grid's `NODATA_value` (-9999 if it has none) or `nan`.
- If the grid's file changes during a run, the run starts again. After four tries it exits with 2, as
  it does if the file is removed. A new owner, mode or link counts as a change. A write that the
  system doesn't date (through a memory mapping, or within a tick of its clock) may go unnoticed.
- Setting `NO_COLOR` turns colour off, unless `--colour` is given.
