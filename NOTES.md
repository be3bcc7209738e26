# Notes

## Rules that must always hold

1. Every listed peak within range appears exactly once: as visible, hidden or too close to call.
2. A peak is called hidden only by ground that really lies between the eye and it, at the distance
   and position given, and that stands above it in the view.
3. A peak is never called visible through a ridge, or across ground that the grid doesn't have.
4. Labels never overlap, in the terminal or on the sheet, and only visible peaks get one.
5. The sheet and the list never disagree. Every peak that the list calls visible in the span, except
   "you are here", is labelled exactly once on the sheet, or is counted as left out of a full page.
6. A peak's height is marked with `~` exactly when it came from the grid, in the list and on the sheet.
7. The fast bearings and angles are within 0.001° of the plain version's.
8. Every height in the grid is checked, even those out of range.
9. -9999 is never taken for a height, in the grid or in the list.
10. The answer doesn't depend on the number of cores, or on the order of their work.
11. An answer never mixes two versions of the grid's file, if its size, times or identity show the change.
12. The sheet's file is always either as it was or a whole sheet, and the grid and the peak list are
    never written over, however they reach the program.

## Other rules

### The grid

- A grid in a projection such as MGA is refused, not converted. Degrees are taken to be WGS 84.
- A grid of the whole world doesn't wrap. Its seam and its poles count as missing, and ground across
  the seam isn't drawn and hides nothing.
- The ground is the net of straight lines between neighbouring grid points, less any line that ends
  within 1 m of the eye or runs right under it.
- "Every ground point" means every one within `--range`, even if it can't matter. Ground beyond that
  isn't drawn.
- A distance is the straight line between two places at sea level. `--range` is at most 1,000 km,
  which is as far as the angles keep their tolerance. The longest views on earth are about half that.
- In the check for a swapped header, a line ends at LF, CR LF or a lone CR, and one with only spaces
  is empty. A swap is reported in place of a wrong count, a bad height or a grid that isn't in degrees.
- If the grid's file changes during a run, the run starts again. After four tries it exits with 2, as
  it does if the file is removed. A new owner, mode or link counts as a change. A write within a tick
  of the system's clock may go unnoticed.

### The peaks

- The list's headings may be in any case, and may be `lat`, `lon`, `long`, `lng`, `ele` or `elevation`.
  A list needs its headings even if it has no peaks, so an empty file is refused.
- Two rows of the list are two peaks, even if they're alike. `--from` refuses a name that's on both.
- A height more than 12,000 m from sea level is refused, in the list or the grid, as is a name with
  control characters.
- A viewpoint that's named for a peak stands as the peak does, at the higher of its two heights. The
  list prints the listed height, even if the grid's is higher.
- A height is blank if its cell is empty or has only spaces or tabs, in quotes or not. Spaces and tabs
  around any cell are ignored. The grid's height, with `--sea` and unrounded, then serves as the listed
  height in all of these rules. The "From" heading never has a `~`.

### The verdicts

- "Too close to call" means that the answer would change if the ground on the way were wrong by
  `--margin` (5 m), or that part of it has no heights. The eye's and the summit's are taken to be right.
- Within 1 km of the eye, the margin shrinks in step with the distance. The angles' tolerance is
  always added to it.
- Ground within 200 m in front of a summit is its own hilltop. It never hides the summit, and makes
  it too close to call only if it's above the line by more than the margin. So a wider margin can
  make a peak visible.
- A peak that's off the grid, or behind missing heights, is too close to call, unless it has a height
  and known ground hides it. A line right through a grid point (to 0.00004°) needs only that point's
  height.
- Of the ground that hides a peak, the highest in the view is blamed. It's named for the nearest peak
  that's listed and in range, if one is within 3 km. Within 200 m of another peak, it's called by
  that peak's name alone.
- For "you are here", a nearer listed peak counts whatever its verdict, and in or out of the span. Peaks
  that are equally near, to a thousandth of a millimetre, are all the nearest.

### The terminal

- Each strip shows up to 60°, on its own scale of angles, with heights stretched up to five times.
- Flags point right where they can, and stack up to 16 deep. A column has room for one pole. If flags
  don't all fit, higher peaks come first, and the strip says how many were left out.
- A flag's name is cut to half the strip's width. The list has every peak in full, whatever `--facing`
  and `--span` are.
- Setting `NO_COLOR` turns colour off, unless `--colour` is given.

### The sheet

- The sheet starts with the fewest equal pages of at most 60°, and a crowded one is halved again and
  again. Of peaks that are equally high on a full page, the nearer get labels, then the earlier in
  the list.
- Both ends of the span are on the sheet. A peak on the join of two pages is on the later one.
- A page has its own scale of angles, which takes in its skyline and its labelled summits. Heights
  are stretched up to five times, and are shrunk if they wouldn't fit. Lower ridges may be cut off.
- A label has a name, a height and a distance, in at least 7 points. A name of over 32 characters, as
  a reader counts them, is cut to 31 and an ellipsis. A label or a heading that's still too long is
  set narrower, and a pile of accents is cut off at its label's edge.
- Labels' lines cross no other line or label. Where they run together on one bearing, the labels go
  from left to right as the summits go from top to bottom.
- The index ignores the case of names, and sorts equal ones by true bearing. Letters are in Unicode's
  order, not a language's. A peak with no label has the page that its bearing is on.
- `--declination` is from -180 to 180, and needs `--sheet`. A magnetic bearing is the true one less
  the declination, from 0 up to 360.
- With `--sheet`, `--width` and `--colour` do nothing.

### The sheet's file

- If the file is a link, what it leads to is replaced.
- A file that isn't a sheet, or that can't be read to see, is refused before the inputs are read. But
  if it may not be written, the exit code is 3, whatever it holds.
- `/dev/stdout` and `/dev/stderr` (or `/dev/fd/1` and `/dev/fd/2`) count as devices, even if the shell
  has sent them to a file. The sheet is added to what's there.
