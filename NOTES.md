# Notes

## Open questions

None.

## Rules that must always hold

1. Every listed peak within range appears exactly once: as visible, hidden or too close to call.
2. A peak is called hidden only by ground that really lies between the eye and it, at the distance
   and position given, and that stands above it in the view.
3. A peak is never called visible through a ridge, or across ground that the grid doesn't have.
4. Labels never overlap, and only visible peaks get one.
5. The fast bearings and angles are within 0.001° of the plain version's.
6. Every height in the grid is checked, even those out of range.
7. The answer doesn't depend on the number of cores, or on the order of their work.
8. An answer never mixes two versions of the grid's file, if its size, times or identity show the change.
9. Every peak that the list calls visible in the span, except "you are here", is labelled exactly once
   on the sheet, or is counted as left out of a full page. The sheet and the list never disagree.
10. Labels on the sheet never overlap.
11. The sheet's file is always either as it was or a whole sheet, and the grid and the peak list are
    never written over, however they reach the program.
12. A peak's height is marked with `~` exactly when it came from the grid, and the list and the sheet
    show it alike.
13. Allowing blank heights changes nothing in the output or the sheet for a list that has none.
14. -9999 is never taken for a height, in the grid or in the list.

## Other rules

- A grid in a projection such as MGA is refused, not converted. Degrees are taken to be WGS 84.
- A grid of the whole world doesn't wrap. Its seam and its poles count as missing, and ground across
  the seam isn't drawn and hides nothing.
- "Every ground point" means every one within `--range`, even if it can't matter.
- "Too close to call" means that the answer would change if the ground on the way were wrong by
  `--margin` (5 m), or that part of it has no heights. The eye's and the summit's are taken to be right.
- The ground is the net of straight lines between neighbouring grid points, less any line that ends
  within 1 m of the eye or runs right under it. Ground beyond `--range` isn't drawn.
- A distance is the straight line between two places at sea level. `--range` is at most 1,000 km,
  which is as far as the angles keep their tolerance. The longest views on earth are about half that.
- A peak, and a viewpoint that's named for one, stands at the higher of its listed height and the
  grid's. The list prints the listed height.
- A height is blank if its cell is empty or has only spaces, in quotes or not. Tabs count as spaces,
  as they do around any cell. The grid's height at the peak's position, with `--sea` and unrounded,
  then serves as its listed height in all of these rules. The "From" heading never has a `~`.
- Within 1 km of the eye, the margin shrinks in step with the distance. The angles' tolerance is
  always added to it.
- Ground within 200 m in front of a summit is its own hilltop. It never hides the summit, and makes
  it too close to call only if it's above the line by more than the margin. So a wider margin can
  make a peak visible.
- A peak that's off the grid, or behind missing heights, is too close to call, unless known ground
  hides it, which nothing does if it has no height at all. A line right through a grid point (to
  0.00004°) needs only that point's height.
- Of the ground that hides a peak, the highest in the view is blamed. It's named for the nearest peak
  that's listed and in range, if one is within 3 km.
- For "you are here", a nearer listed peak counts whatever its verdict, and in or out of the span. Peaks
  that are equally near, to a thousandth of a millimetre, are all the nearest.
- In the terminal, flags point right where they can, and stack up to 16 deep. A column has room for one pole.
- If flags don't all fit, higher peaks come first, and the strip says how many were left out. A name
  is cut to half the strip's width. The list has every peak in full, whatever `--facing` and `--span` are.
- Each strip shows up to 60°, on its own scale of angles, with heights stretched up to five times.
- Two rows of the list are two peaks, even if they're alike. `--from` refuses a name that's on both.
- The list's headings may be in any case, and may be `lat`, `lon`, `long`, `lng`, `ele` or `elevation`.
  A list needs its headings even if it has no peaks, so an empty file is refused.
- A height more than 12,000 m from sea level is refused, as is a name with control characters.
- In the check for a swapped header, a line ends at LF, CR LF or a lone CR, and one with only spaces
  is empty. A swap is reported in place of a wrong count, a bad height or a grid that isn't in degrees.
- If the grid's file changes during a run, the run starts again. After four tries it exits with 2, as
  it does if the file is removed. A new owner, mode or link counts as a change. A write that the
  system doesn't date (through a memory mapping, or within a tick of its clock) may go unnoticed.
- Setting `NO_COLOR` turns colour off, unless `--colour` is given.
- The sheet starts with the fewest equal pages of at most 60°. One with over 80 peaks to label is
  halved, again and again, but never to under 1°. If it still has over 80, the highest listed get
  labels, then the nearer, then the earlier in the list, and the page says how many were left out.
- Both ends of the span are on the sheet. A peak on the join of two pages is on the later one.
- A page has its own scale of angles, which takes in its skyline and its labelled summits. Heights
  are stretched up to five times, and are shrunk if they wouldn't fit. Lower ridges may be cut off.
- A label on the sheet has a name, a height and a distance, in at least 7 points. A name of over 32
  characters, as a reader counts them, is cut to 31 and an ellipsis. A label or a heading that's still
  too long is set narrower, and a pile of accents is cut off at its label's edge.
- Labels' lines cross no other line or label. Where they run together on one bearing, the labels go
  from left to right as the summits go from top to bottom.
- The index has the span's peaks that are visible or too close to call, except "you are here", by
  name without case, and then by true bearing. Letters are in Unicode's order, not a language's. A
  peak with no label has the page that its bearing is on.
- `--declination` (-180 to 180, east positive) adds magnetic bearings to the sheet's scales and index:
  true less the declination, from 0 up to 360. Every other bearing is true. It needs `--sheet`.
- With `--sheet`, the terminal gets a line of counts in place of the picture, once the file is saved.
  `--width` and `--colour` then do nothing. If the file is a link, what it leads to is replaced.
- A `--sheet` file that isn't a sheet is refused before the inputs are read. So is one that may be
  written but not read. If it may not be written either, the exit code is 3, as for any such path.
- `/dev/stdout` and `/dev/stderr` (or `/dev/fd/1` and `/dev/fd/2`) count as devices, even if the shell
  has sent them to a file. The sheet is added to what's there.
