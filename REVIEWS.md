# Reviews

## 2027-01-09, of 2000729

One bug was found.

### Bug: a peak due north can be called hidden by ground behind the walker

`grid.asc`:

    ncols 3 nrows 5 xllcenter 145.19 yllcenter -42.01 cellsize 0.01
    900 900 900  700 700 700  800 800 800  900 900 900  1000 1000 1000

`peaks.csv`:

    name,latitude,longitude,height
    North Peak,-41.977,145.2,1000

`skyline grid.asc peaks.csv --from -41.995,145.2`

**The right answer** is Visible. The eye is at 852 m and the peak at 1000 m, and no ground between them
is above 850 m. Moving the viewpoint 1 cm east or west (145.2000001 or 145.1999999) gives Visible.
SPEC.md says that a peak is hidden only by nearer ground, and rule 2 of NOTES.md that this ground
stands above it in the view.

**The program** exits with 0, gives the peak no label, leaves it off a `--sheet` and its index, and prints:

    Hidden (1)  Height  Bearing  Distance  Angle  Behind
    North Peak  1000 m     0.0°    2.0 km  4.23°  the ridge 2.1 km S of its summit, 52 m away at -41.9957,145.2000

That "ridge" is south of the walker, who is looking north.

It happens on the demo's grid too. With the one row `North Peak,-41.905,145.96,1600`,
`--from -42.109,145.96` calls it hidden by ground "37 m away at -42.1093,145.9600", and
`--from -42.109,145.9600001` calls it visible. Other such peaks are wrongly too close to call.

It's rare. In each case seen, the viewpoint was on one of the grid's columns and between two rows, and
the peak had the same longitude, as round coordinates can give. Of 125,000 such peaks on the demo's
grid, 36 had the wrong verdict. On steady slopes it was up to 1 in 100 with cells of 0.01°, up to 1 in
2,500 at 3 seconds of arc, and none of 45,000 at 1 second.

### For the owner to decide

Each of these was seen. They follow the notes or aren't covered by them, but could mislead a walker.

- **`--sea` turns a gap in the mountains into sea.** With one missing point in a 900 m ridge, a 450 m
  peak behind it goes from too close to call to Visible. A blank peak in the gap is shown as `~0 m`,
  and Hidden. Should an inland gap stay unknown?
- **A `~` peak can be called hidden only because the grid rounds its summit off.** In the demo, from
  Barn Bluff, Mount Gould is too close to call at its listed 1485 m. With that height blank, it's
  Hidden at `~1474 m`, and so isn't in the sheet's index. Should such peaks have a wider margin?
- **A listed height is believed, however far it is from the grid's.** In the demo, from Mount Oakleigh,
  Mount Ida's height in feet (4072) takes it from Hidden to Visible. A height of `-9999`, which often
  means unknown, is printed as `-9999 m`. Should either get a warning?
- **A grid that's being written through a memory mapping gives a mixed answer.** All of 20 runs exited
  with 0, and matched neither version of the file.
- **A file that's cut short in its last cell is accepted.** The list's last height `1444` is read as
  `14`, or as blank if it's all gone. A grid cut within its last height passes too.
- **In the terminal, a peak right at the end of the span may get no label, with no word of it.** On the
  demo's grid, `NN,-41.7,146.02,3000` with `--from -41.8,146.02 --eye 300 --facing 30 --span 60` is
  listed at 0.0° and has no flag. The sheet labels it, and so does `--facing 330`.

### What was tried

- 5,000 generated grids, with about 85,000 verdicts compared with a separate slow model. They had gaps,
  `--sea`, blank heights, cells from 1 m to 5 km, the equator, the date line, high latitudes, and eyes
  and peaks on and beside the grid's lines. Apart from the bug, the two differed only in borderline
  cases: within 1 m of the line or the eye, or along a row of the grid at the equator. The `~` heights
  were right, and the same on the sheet.
- 3,000 grids with mixed forms of number and of spacing, half with one bad word. Each sampled height
  was right, and each bad word was refused at its own row and column.
- Lists with odd quoting, headings, heights and names. Files that were cut short, doubled, swapped or
  piped, the program's own output as input, and a sheet sent to a device or to an input.
- The options' limits, and a grid of the whole world at its poles and seam. 200,000 peaks took under 4 s.
- The sheet was read as text. There was no browser to look at it in.

## 2027-01-09, second review, of 9395e64

No separate bug was found. The one above isn't fixed yet, and it has a form that wasn't described.

### The same bug: the ground that's blamed can also be in front of the walker

`grid.asc`, an even slope down to the north:

    ncols 3 nrows 5 xllcenter 146.53 yllcenter -42.01 cellsize 0.01
    600 600 600  700 700 700  800 800 800  900 900 900  1000 1000 1000

`peaks.csv`:

    name,latitude,longitude,height
    North Peak,-41.973,146.54,670

`skyline grid.asc peaks.csv --from -41.996,146.54`

**The right answer** is Visible. The eye is 2 m above the slope and the summit is 40 m above it, so
the line is clear all the way. Moving the viewpoint 1 cm east or west gives Visible.

**The program** exits with 0, leaves the peak off a `--sheet`, and prints:

    Hidden (1)  Height  Bearing  Distance   Angle  Behind
    North Peak   670 m     0.0°    2.6 km  -4.31°  the ridge 2.5 km S of its summit, 319 m away at -41.9952,146.5400

That position is 89 m north of the walker, not 319 m, and is under the line. So a fix has to pass
this case as well as the one above.

### For the owner to decide

Each of these was seen. They follow the notes or aren't covered by them.

- **A sharp ridge that runs diagonally across the grid has notches, and a peak can be visible through
  one.** Here the crest is 900 m at every grid point, and the line passes about 21 m below that. With
  `Far,-41.994,146.006,880` and `--from -42,146`, the peak is Visible. On a 3-second grid, a crest with
  35° sides let through a line that was 10 m below it. Should that be too close to call?

      ncols 4 nrows 4 xllcenter 146 yllcenter -42 cellsize 0.002
      900 840 780 875  840 900 840 780  780 840 900 840  875 780 840 900

- **`-9999` in a grid is real ground, 10 km deep, if `NODATA_value` is something else,** as it may be
  when tiles from two sources are joined. With one such point in a 900 m ridge and `NODATA_value -32768`,
  a 450 m peak behind it goes from too close to call to Visible. Should such a depth be refused?
- **A header with `ncols` and `nrows` swapped is accepted,** though no line has `ncols` heights. In the
  demo, from Mount Oakleigh, Mounts Ida, Olympus and Jerusalem then go from Hidden to Visible.
- **A grid that's overwritten in place by ordinary writes can give a mixed answer, with exit code 0.**
  The notes name only memory mappings and writes within a tick of the clock. If one long write had
  begun just before the run, 7 of 30 runs on a 52 MB grid matched neither version, and 10 of 10 at
  400 MB. So did about a third or more of the runs on a 58 KB grid that was being rewritten nonstop.
- **A second summit within 200 m is "you are here", even if it towers over the walker.** In the demo,
  from Mount Geryon, `Geryon South,-41.9217,146.063,1560` is 189 m away and 12.5° up. It has no label,
  and isn't in the sheet's index.
- **A grid that's piped in isn't kept safe from `--sheet`.**
  `cat grid.asc | skyline /dev/stdin peaks.csv --from "Mount Ossa" --sheet grid.asc` replaces the grid,
  and exits with 0. The program can't know where a pipe came from. Should it replace only a sheet?

### What was tried

- The pictures, against a separate slow model, on the demo's grid and on the 155 million points from
  `bench/`: the skyline on a million of the sheet's bearings and in 275,000 of the terminal's columns,
  and the sheet's summits and scales. Also 160,000 verdicts, and the ridge and name blamed for 106,000.
  Twelve results differed. Those that were followed up were near ties, at the margin's very edge, or on
  a line right along a column of the grid.
- 1.3 million peaks due north, south, east and west of an eye on or beside a grid line, with headers
  rounded as GDAL rounds them, against the same view from 1 cm away. About 240 due north differed,
  which fits the bug. So did 47 others, and those that were looked at had ground close to the line.
  The sheet's skyline on those bearings had no spikes.
- 150 sheets of up to 4,000 peaks, with many ties in height and bearing. The pages, the choice of
  labels, the counts, the order of the labels' lines and the index were all as the notes say.
- Ten grids of 1 to 3 million points, with 20-digit floats, exponents, CR LF, long gaps and nine forms
  of `NODATA_value`. Every sampled height was right, and the output was the same on 1, 3 and 4 cores.
- Names with markup, other scripts, emoji and invisible characters. Repeated headings are refused.
- Terminals of 0 to 700 columns, and `NO_COLOR`. Two runs saving one sheet, a limit on file size, odd
  paths for the sheet, and a closed output.
- 100,000 peaks on the large grid, clustered, blank or with awkward names. The slowest run took 5 s.
- There was still no browser to look at the sheet in, and no real height grid.
