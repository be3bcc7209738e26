# Reviews

## 2027-01-09, of 2000729

One bug was found.

### Bug: a peak due north can be called hidden by ground behind the walker

`grid.asc`:

    ncols 3 nrows 5 xllcenter 145.19 yllcenter -42.01 cellsize 0.01
    900 900 900  700 700 700  800 800 800  900 900 900  1000 1000 1000

`peaks.csv`:

    name,latitude,longitude,height
    North Peak,-41.977,145.2,1000

`skyline grid.asc peaks.csv --from -41.995,145.2`

**The right answer** is Visible. The eye is at 852 m and the peak at 1000 m, and no ground between them
is above 850 m. Moving the viewpoint 1 cm east or west (145.2000001 or 145.1999999) gives Visible.
SPEC.md says that a peak is hidden only by nearer ground, and rule 2 of NOTES.md that this ground
stands above it in the view.

**The program** exits with 0, gives the peak no label, leaves it off a `--sheet` and its index, and prints:

    Hidden (1)  Height  Bearing  Distance  Angle  Behind
    North Peak  1000 m     0.0°    2.0 km  4.23°  the ridge 2.1 km S of its summit, 52 m away at -41.9957,145.2000

That "ridge" is south of the walker, who is looking north.

It happens on the demo's grid too. With the one row `North Peak,-41.905,145.96,1600`,
`--from -42.109,145.96` calls it hidden by ground "37 m away at -42.1093,145.9600", and
`--from -42.109,145.9600001` calls it visible. Other such peaks are wrongly too close to call.

It's rare. In each case seen, the viewpoint was on one of the grid's columns and between two rows, and
the peak had the same longitude, as round coordinates can give. Of 125,000 such peaks on the demo's
grid, 36 had the wrong verdict. On steady slopes it was up to 1 in 100 with cells of 0.01°, up to 1 in
2,500 at 3 seconds of arc, and none of 45,000 at 1 second.

### For the owner to decide

Each of these was seen. They follow the notes or aren't covered by them, but could mislead a walker.

- **`--sea` turns a gap in the mountains into sea.** With one missing point in a 900 m ridge, a 450 m
  peak behind it goes from too close to call to Visible. A blank peak in the gap is shown as `~0 m`,
  and Hidden. Should an inland gap stay unknown?
- **A `~` peak can be called hidden only because the grid rounds its summit off.** In the demo, from
  Barn Bluff, Mount Gould is too close to call at its listed 1485 m. With that height blank, it's
  Hidden at `~1474 m`, and so isn't in the sheet's index. Should such peaks have a wider margin?
- **A listed height is believed, however far it is from the grid's.** In the demo, from Mount Oakleigh,
  Mount Ida's height in feet (4072) takes it from Hidden to Visible. A height of `-9999`, which often
  means unknown, is printed as `-9999 m`. Should either get a warning?
- **A grid that's being written through a memory mapping gives a mixed answer.** All of 20 runs exited
  with 0, and matched neither version of the file.
- **A file that's cut short in its last cell is accepted.** The list's last height `1444` is read as
  `14`, or as blank if it's all gone. A grid cut within its last height passes too.
- **In the terminal, a peak right at the end of the span may get no label, with no word of it.** On the
  demo's grid, `NN,-41.7,146.02,3000` with `--from -41.8,146.02 --eye 300 --facing 30 --span 60` is
  listed at 0.0° and has no flag. The sheet labels it, and so does `--facing 330`.

### What was tried

- 5,000 generated grids, with about 85,000 verdicts compared with a separate slow model. They had gaps,
  `--sea`, blank heights, cells from 1 m to 5 km, the equator, the date line, high latitudes, and eyes
  and peaks on and beside the grid's lines. Apart from the bug, the two differed only in borderline
  cases: within 1 m of the line or the eye, or along a row of the grid at the equator. The `~` heights
  were right, and the same on the sheet.
- 3,000 grids with mixed forms of number and of spacing, half with one bad word. Each sampled height
  was right, and each bad word was refused at its own row and column.
- Lists with odd quoting, headings, heights and names. Files that were cut short, doubled, swapped or
  piped, the program's own output as input, and a sheet sent to a device or to an input.
- The options' limits, and a grid of the whole world at its poles and seam. 200,000 peaks took under 4 s.
- The sheet was read as text. There was no browser to look at it in.
