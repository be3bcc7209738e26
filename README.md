# Names Along the Skyline

Draws the view from a summit out of a height grid, labels the peaks that can really be seen, and says
which ridge hides each of the others. It allows for the earth's curve and the bending of light.

    stet build -o tmp/skyline
    python3 demo/make_grid.py > tmp/demo.asc
    tmp/skyline tmp/demo.asc demo/peaks.csv --from "Mount Oakleigh" --facing 185 --span 50 --width 88 --range 30

```text
From Mount Oakleigh, 1286 m, looking out to 30 km

                     ┌Mount Massif   ┌Mount Gould
                     │  ┌Mount Geryon│      ┌Mount Ossa            Mount Thetis┐
       │             │  │            │      │                                  │
  2.39°┤             │  │            │    ⢠⠒⠓⢆                                 │
       │             │  │            │   ⢠⠃  ⠈⢆                                │
       │             │  │            │  ⢠⠃    ⠈⢆                               ⣀⡀
  1.22°┤             ⢀⡀ │            │ ⢀⠎      ⠘⡄                           ⢀⠔⠉ ⠈⠢⡀
       │           ⢀⠎⠁⠈⠒⠉⠣⡀          │⢀⠎        ⠘⡄                         ⢀⠎     ⠑⡄
       │          ⢠⠊      ⠈⠢⡀       ⡠⢒⠎          ⠸⡀                       ⢠⠃       ⠘⢄
  0.06°┤       ⣀⣀⡴⠁         ⠑⢄    ⢀⠜⢀⠎            ⠱⡀                     ⡠⠃         ⠈⠢⡀
       │⢖⠢⠤⠔⠒⠒⠉⡠⠊            ⠈⠢⡀ ⡠⠃⢀⠎              ⠱⡀                   ⡰⠁            ⠈⠢
       │⠘⡄ ⢀⡠⠔⠉                ⠈⠊ ⢠⠃                ⠑⡤⠤⠤⠤⠤⠤⠤⠤⠤⠤⠒⠒⠢⠤⠤⠤⢄⣀⡔⠁
 -1.11°┤ ⠘⡎⠁                     ⡰⠁                  ⠘⢄              ⢀⠜
       │  ⠈⢆                   ⡠⠊                     ⠈⢆            ⢠⠊
       └┬───────┬───────┬───────┬───────┬───────┬───────┬───────┬───────┬───────┬──────┬
        160°    165°    170°    175°    S       185°    190°    195°    200°    205°

Visible (15)        Height  Bearing  Distance   Angle
Mount Oakleigh      1286 m                0 m          you are here
King Davids Peak    1499 m    93.5°   20.4 km   0.51°
…

Hidden (5)       Height  Bearing  Distance   Angle  Behind
Mount Jerusalem  1459 m    93.3°   23.6 km   0.32°  King Davids Peak, 20.4 km away at -41.8154,146.2820
Mount Ida        1241 m   158.0°   25.9 km  -0.21°  Mount Pelion East, 6.3 km away at -41.8580,146.0656
Mount Olympus    1472 m   167.6°   27.4 km   0.28°  the ridge 223 m E of Mount Massif, 11.5 km away at -41.9060,146.0667
…
```

Leave out `--facing` and `--span` for the whole horizon. On a terminal, ridges are coloured by
distance. The demo's peaks are roughly in their places, but its ground is invented: don't walk by it.

## A sheet to print and carry

    tmp/skyline tmp/demo.asc demo/peaks.csv --from "Mount Oakleigh" --range 30 --sheet view.html --declination 14.5

```text
From Mount Oakleigh, 1286 m, looking out to 30 km

Wrote view.html: panorama pages 6, labels 14, left out 0

Visible (15)        Height  Bearing  Distance   Angle
…
```

Open `view.html` in a browser, and print it on A4 landscape at 100%. It has no scripts, needs nothing
else, and is all black and white.

- **The panorama** covers `--facing` and `--span`, with up to 60° and 80 labels on a page. A crowded
  page is halved, but never to under 1°. If it's still too full, the highest peaks get the labels, and
  it says how many were left out.
- **The index** follows it, with the span's peaks that are visible or too close to call, by name.
- **`--declination N`**, with east positive, adds magnetic bearings to each page and to the index.
  Every other bearing stays true.

`--sheet` replaces a file only if it's empty or starts with exactly `<!doctype html>`, as every sheet
does. Any other file is left untouched, and the run exits with 2. So your grid and your peak list are
safe even if they're piped in. The rule can't tell a sheet from any other file that starts that way,
such as a web page of your own, a sheet that you've edited or a piped list with that as its first
heading, and it replaces those. Nor can it stop the shell, which empties a file that's named after `>`
before the program starts.

## What it takes

- **The grid** is an Esri ASCII file of heights in metres, in degrees of latitude and longitude.
  GDAL writes one from most other formats (`gdalwarp -t_srs EPSG:4326`, then
  `gdal_translate -of AAIGrid`). If the grid leaves the sea blank or has its depths, add `--sea`.
  - A height is missing if it's the header's `NODATA_value`, `nan` or -9999. That number always means
    no height, however it's written (`-9999.0` too) and whatever the header says.
  - If `ncols` and `nrows` differ, and every line of heights holds exactly `nrows` of them, the grid is
    refused with exit code 1, as the two look swapped. Empty lines don't count. Lines may break in any
    other way, so this can't catch a swap if the heights are all on one line, or the rows are wrapped.
    It also refuses a right header if every line happens to be wrapped at `nrows` heights. Put each row
    on a line of its own to avoid both.
- **The peak list** is a CSV file with the columns `name`, `latitude`, `longitude` and `height`.
  A height may be blank, or -9999, which means the same. The peak then stands at the grid's height for
  its position. That's shown with `~` in front, as in `~1234 m`, in the list and on the sheet. A grid
  rounds summits off, so the real peak may be higher. If the grid has no height there either, the peak
  is listed as too close to call, with no height or angle, and can't be the viewpoint.
- **The viewpoint** is `--from NAME` or `--from LATITUDE,LONGITUDE`. If ground a few steps away hides
  everything, the point isn't quite on the grid's summit, so raise `--eye`.
  A visible peak is listed as "you are here", and gets no label, if it's within 50 m, or if it's within
  200 m and no listed peak is nearer.

`--help` lists the options. The exit code is 1 for a mistake in a file or the viewpoint, 2 for a bad
option, a file that can't be read or a `--sheet` file that mustn't be replaced, and 3 if the output or
the sheet can't be written.

## How it works

The grid stays in its file. `pages` checks every height and keeps a small index, and `heights` then
reads just the parts that are in range. `words` has the SIMD loops that check and read the text.

`projection` turns every point in range into a bearing, a distance and an angle in SIMD loops, a tile
at a time, and `earth` is its plain version. `sweep` finds where each ray passes between neighbouring
points, and passes over ground that's too low to change an answer. Each peak has a ray of its own,
which `verdict` judges, and each column of dots has one, from which `layers` picks the ridges.
`labels`, `flags`, `panorama` and `report` make the output.

For a sheet, `sheet_plan` chooses the pages from the verdicts, and a second sweep finds their ridges.
`sheet` and the other `sheet_` modules draw it.

These are the times for a grid the size of Tasmania at one second of arc (155 million points), with
3,000 peaks and `--sea`, on four cores with AVX-512 and with the file already in the system's cache.
`bench/` makes that load and times it.

| Heights | Whole horizon, 200 km | 60°, 50 km |
|-|-|-|
| Whole metres, 725 MB of text | 72 ms | 27 ms |
| Two decimals, 1,030 MB | 79 ms | 32 ms |
| Memory | 16 MB | 8 MB |

Without AVX-512, the whole horizon takes about 40% longer. With 100,000 peaks it takes 0.4 s and
98 MB. A grid that comes through a pipe is held in memory whole.

A sheet of the whole horizon takes two to three times as long as the picture. The longest there can
be, with 192 pages, takes about ten times as long for 100,000 peaks, and 160 MB.

## What's proved, and what's tested

**No proof covers the geometry.** Every bearing, distance and angle is only tested, as is where a line
of sight meets the ground. The proofs take those numbers as given, so a verdict can still be wrong.
Reading the peak list and finding the viewpoint are only tested too, and no proof rules out a crash.

Proved, with where each proof stops:

- **The list.** Each listed peak within `--range` gets one verdict, on the line to its own summit. It
  has one row, with its name, in that verdict's section. The rest of the printed row is only tested.
- **"You are here".** A visible peak gets that note exactly if it's within 50 m, or is within 200 m and
  no listed peak is nearer. It then has no label, in the terminal or on the sheet. That the note reaches
  the printed list is only tested.
- **Blank heights.** A peak is judged at the higher of its listed height and the grid's, or at the only
  one that it has. With neither, it's never called visible or hidden. The text that's made for its
  height, for the list and for its label on the sheet, starts with `~` exactly when it's the grid's.
  That this text reaches the printed list, label and index is only tested. So are looking up the
  grid's height, and using it for `--from` and for choosing the terminal's labels. No peak is read from
  the list with a height of -9999. That it's then blank, and is missing in a grid, is only tested.
- **Hidden.** A peak is called hidden only by ground that was worked out to be nearer than it, and
  higher in the view. That this ground really lies between the eye and the peak is only tested.
- **Visible.** A peak isn't called visible if ground that's found in front of it has no height, or
  reaches the line of sight. The last 200 m, which are its own hilltop, may be a little above the line.
- **The margin.** Ground that's within the margin of the line neither hides a peak nor, unless it's the
  hilltop, lets it be called visible. The hilltop may be at most the margin above the line. That the
  margin comes to `--margin` metres, and shrinks within 1 km of the eye, is only tested.
- **Skipping low ground.** The grid is searched in small tiles. Within a tile, ground is skipped only
  if it couldn't change a peak's verdict or the ridge to blame. That relies on limits for how near and
  how high the ground between two grid points can look, which are only tested. So are that the tiles
  cover all the ground in range, and that every core's findings are gathered.
- **The order of the work.** The same ground gives the same verdict, in any order and on any number of
  cores. It blames the same ridge too. Choosing between two that look exactly as high is only tested.
- **The terminal's labels.** Only a visible peak gets a label, in the column that was worked out for
  its bearing. No label or pole is written over by another, or runs off the side. Measuring a name's
  width and printing the lines are only tested. So is that a peak gets a label whenever there's room,
  though some room may go unused where labels would stack more than 16 deep.
- **The sheet's peaks.** The sheet uses the same verdicts as the list. Each visible peak in the span,
  except "you are here", is chosen for one label or is left out of one page, and no other peak is. A
  page has at most 80 labels, and only leaves a peak out if it has 80 that are at least as high. Those
  peaks, and the span's that are too close to call, have one entry each in the index. Only tested:
  whether a bearing is in the span and on which page, halving a page, ties in height, the index's
  order, and writing the labels, rows and counts out.
- **The sheet's labels.** Each label gets one box. A page's boxes don't overlap or run off its sides,
  and are in the same order as their summits. Only tested: that the text is drawn in its box, the
  boxes' height, and that the labels' lines cross nothing and end on their summits.
- **The sheet's file.** It's the only file that's changed, by one all-or-nothing save of the whole
  sheet, after a check that it's neither the grid nor the peak list. An ordinary file is only replaced
  if it was empty or started with `<!doctype html>`. That such a file does get replaced is only tested.
  The heading and the list aren't printed until it's saved. That doesn't cover a file or a link that
  another program changes just after the check, or a power cut on a FAT or exFAT disk, such as a USB
  stick, which can lose the old sheet too.
- **Ridges.** On each bearing, each ridge is higher in the view than the one in front.
- **The grid.** It's only accepted if the check reached the end of the file, counted exactly its rows
  times its columns of heights, and found none bad. Counting, checking and reading the numbers
  themselves are only tested.
- **A grid that changes.** Once a grid is accepted, a core's search only gives an error if the system
  refuses the file or it's seen to change. The file is checked again before anything is drawn, and a
  run tries four times before it gives up. Noticing a change is only tested. It goes by the file's
  size, times and identity, so a write through a memory mapping can be missed and give a mixed answer.

Checked on every run: the cores' shares of the grid's text join up, with none left out, and each
bearing that's searched is from 0 to 360.

Only tested:

- The SIMD bearings and angles are within 0.001° of the plain version's, from 1 m to 1,000 km. The
  plain version is tested against a published survey example.
- The sweep and the verdicts agree with a slow version that tries every edge, on generated ground, and
  with the surveyor's rule on a tile of 13 million points.
- Ground that a line of sight meets is really on that line, within 5 cm of the distance and position
  given, on grids with points up to 1 km apart. That includes a line along a row or a column.
- A blank height gives the same verdicts, picture, pages and rows as listing the grid's, but for its `~`.
- A verdict needs no heights but those under the line to its peak.
- Passing over low ground changes none of the picture's ridges, and nor does the number of cores. The
  tests compare ridges and verdicts exactly with a plain sweep that works out every crossing.
- The SIMD readers give the same heights as reading a word at a time, and refuse the same word.
- A grid that's rewritten, replaced or removed before any one of a run's file operations gives the old
  answer, the new one or exit code 2, and never a mixture, if its size, times or identity show it.
- The sheet, read back from its HTML, agrees with the printed list, and shows names as they're written.
  Its scales and magnetic bearings are right.
- A kill, a power cut or a failing disk at any file operation leaves the old file or a whole sheet.
- A grid is refused for a swapped header just when its lines say so.
- Ridges get the right names, and damaged files are refused.

It hasn't been compared with a real height grid or a photograph. The sheet's pages have been looked at
as SVG, but not in a browser or on paper.
