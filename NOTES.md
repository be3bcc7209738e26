# Notes

## Open questions

- **Which grids?** The spec names no format. The grid has to be in degrees of latitude and longitude
  (WGS 84), as the peak list is. A grid in a projection such as MGA is refused, not converted.
- **What is "too close to call"?** The spec gives no margin. Here it means that the answer would
  change if the grid's heights were wrong by `--margin` (5 m), or that part of the way has no heights.

## Rules that must always hold

1. Every listed peak within range appears exactly once: as visible, hidden or too close to call.
2. A peak is called hidden only by ground that is nearer than it, and that stands above it in the view.
3. A peak is never called visible through a ridge, or across ground that the grid doesn't have.
4. Labels never overlap, and only visible peaks get one.
5. The fast bearings and angles are within 0.001° of the plain version's.
