# Names Along the Skyline

From a summit, a walker sees ridge behind ridge and wants their names. This command takes a grid of
heights, a list of peaks and a viewpoint. It draws the view, labels the peaks that can be seen, and says
which ridge hides each of the others. It allows for the earth's curve and the bending of light. The
view is printed in the terminal, or saved as a sheet to print and carry.

## Try it

Run these from the top of the project. They need `stet` and Python 3.

    stet build -o tmp/skyline
    python3 demo/make_grid.py > tmp/demo.asc
    tmp/skyline tmp/demo.asc demo/peaks.csv --from "Mount Oakleigh" --facing 185 --span 50 --width 88 --range 15

```text
From Mount Oakleigh, 1286 m, looking out to 15 km

                     ┌Mount Massif
                     │  ┌Mount Geryon       ┌Mount Ossa            Mount Thetis┐
       │             │  │                   │                                  │
  2.34°┤             │  │                 ⡠⠒⠓⢢                                 │
       │             │  │                ⡔⠁   ⠱⡀                               │
       │             ⢀⡀ │              ⢀⠎      ⠑⡄                            ⡠⠒⠉⠑⠢⡀
  0.76°┤           ⡠⠊⠁⠈⠑⠉⠑⢄⡀          ⢠⠊        ⠘⢄                         ⡠⠊     ⠘⢄
       │         ⢀⠔⠁       ⠈⠢⡀       ⡰⠁          ⠈⢢                      ⢀⠜         ⠑⢄
       │⢄     ⢀⡠⠒⠁           ⠈⠢⡀   ⢀⠎              ⠱⡀                   ⡠⠃            ⠑⠢
 -0.83°┤⠈⢢⣀⠤⠔⠊⠁                ⠈⠒⢄⡰⠁                ⠈⢆                ⢀⠜
       │  ⠑⢄                   ⢀⠤⠊                    ⠑⢄            ⢀⠔⠁
       │    ⠣⡀               ⣀⠔⠁                        ⠑⢄⠤⠤⠤⠤⢄⢄⠤⠤⣀⡔⠁
 -2.41°┤     ⠘⢄          ⣀⠤⠒⠉                             ⠑⢄⡀   ⢀⡠⠊
       │       ⠣⡀       ⠈                                   ⠈⠉⠒⠒⠁
       └┬───────┬───────┬───────┬───────┬───────┬───────┬───────┬───────┬───────┬──────┬
        160°    165°    170°    175°    S       185°    190°    195°    200°    205°

Visible (12)        Height  Bearing  Distance   Angle
Mount Oakleigh      1286 m                0 m          you are here
Mount Pillinger     1280 m    94.2°    7.6 km  -0.09°
Cathedral Mountain  1406 m   145.9°   11.3 km   0.56°
Mount Pelion East   1461 m   156.7°    6.3 km   1.55°
Mount Massif        1514 m   168.7°   11.4 km   1.09°
Mount Geryon        1516 m   170.4°   13.0 km   0.96°
Mount Ossa          1617 m   182.6°    7.3 km   2.54°
Mount Thetis        1482 m   204.7°    7.3 km   1.49°
Mount Achilles      1363 m   222.3°    7.7 km   0.53°
Mount Pelion West   1560 m   238.5°    5.7 km   2.69°
Barn Bluff          1559 m   313.5°   13.1 km   1.14°
Mount Emmett        1410 m   341.4°   11.2 km   0.58°

Hidden (1)     Height  Bearing  Distance  Angle  Behind
The Acropolis  1481 m   171.0°   14.4 km  0.71°  Mount Geryon, 12.9 km away at -41.9200,146.0613
```

The demo's peaks are roughly in their places, but its ground is invented, so don't walk by it.

The picture shows `--span` degrees around the bearing `--facing`. Leave both out for the whole horizon.
On a terminal, ridges are coloured by distance. The list has the peaks within `--range` kilometres, in
every direction. It has a third section, "Too close to call", if a line of sight passes very near the
ground, or over ground that the grid doesn't have.

## Before you rely on it

The program hasn't been compared with a real height grid or a photograph. These limits are known:

- `--sea` also turns an inland gap in the grid into sea, and a peak may then be called visible through it.
- A sharp ridge that runs diagonally across the grid has notches, which a peak may show through.
- A peak whose height is marked with `~` may be called hidden only because the grid rounds its summit off.
- A listed height in feet is believed, as if it were in metres. So is a file that's cut short within its
  last number.
- A grid that's being written during a run, by one long write or through a memory mapping, can give a
  mixed answer.
- In the terminal, a peak exactly at the span's left end may get no label. The list and the sheet still
  have it.

## A sheet to print and carry

    tmp/skyline tmp/demo.asc demo/peaks.csv --from "Mount Oakleigh" --range 15 --sheet tmp/view.html --declination 14.5

Once the sheet is saved, this prints the same heading and list, with a line in place of the picture:

```text
Wrote tmp/view.html: panorama pages 6, labels 11, left out 0
```

Open `tmp/view.html` in a browser, and print it on A4 landscape at 100%. It has no scripts, needs nothing
else, and is all black and white. Its pages have been looked at as SVG, but not yet in a browser or on
paper.

- **The panorama** covers `--facing` and `--span`, with up to 60° and 80 labels on a page. A crowded
  page is halved, but never to under 1°. If it's still too full, the highest peaks get the labels, and
  it says how many were left out.
- **The index** follows it, with the span's peaks that are visible or too close to call, by name. It
  leaves out "you are here".
- **`--declination N`**, with east positive, adds magnetic bearings to each page and to the index.
  Every other bearing stays true.

`--sheet` replaces a file only if it's empty or starts with exactly `<!doctype html>`, as every sheet
does. Any other file is left untouched, and the run exits with 2. So your grid and your peak list are
safe even if they're piped in. The rule can't tell a sheet from any other file that starts that way,
such as a web page of your own, a sheet that you've edited or a piped list with that as its first
heading, and it replaces those. Nor can it stop the shell, which empties a file that's named after `>`
before the program starts.

## What it takes

- **The grid** is an Esri ASCII file of heights in metres, in degrees of latitude and longitude.
  GDAL writes one from most other formats (`gdalwarp -t_srs EPSG:4326`, then
  `gdal_translate -of AAIGrid`). If the grid leaves the sea blank or has its depths, add `--sea`.
  - A height is missing if it's the header's `NODATA_value`, `nan` or -9999. That number always means
    no height, however it's written (`-9999.0` too) and whatever the header says.
  - If `ncols` and `nrows` differ, and every line of heights holds exactly `nrows` of them, the grid is
    refused with exit code 1, as the two look swapped. Empty lines don't count. Lines may break in any
    other way, so this can't catch a swap if the heights are all on one line, or the rows are wrapped.
    It also refuses a right header if every line happens to be wrapped at `nrows` heights. Put each row
    on a line of its own to avoid both.
- **The peak list** is a CSV file with the columns `name`, `latitude`, `longitude` and `height`.
  A height may be blank, or -9999, which means the same. The peak then stands at the grid's height for
  its position. That's shown with `~` in front, as in `~1234 m`, in the list and on the sheet. A grid
  rounds summits off, so the real peak may be higher. If the grid has no height there either, the peak
  is listed as too close to call, with no height or angle, and can't be the viewpoint.
- **The viewpoint** is `--from NAME` or `--from LATITUDE,LONGITUDE`. If ground a few steps away hides
  everything, the point isn't quite on the grid's summit, so raise `--eye`.
  A visible peak is listed as "you are here", and gets no label, if it's within 50 m, or if it's within
  200 m and no listed peak is nearer.

`--help` lists the options. The exit code is 1 for a mistake in a file or the viewpoint, 2 for a bad
option, a file that can't be read or a `--sheet` file that mustn't be replaced, and 3 if the output or
the sheet can't be written.

## What is proved, and what is only tested

A proof holds for every input, but a test only tries some. Here the proofs cover the program's
decisions, such as which verdict some ground leads to, and which peaks get a label.

**No proof covers the geometry.** The proofs take each bearing, distance and angle as given, so a
verdict can still be wrong. Nor does any proof rule out a crash.

### Proved

- **The list.** Each listed peak within range gets one verdict, on the line to its own summit, and has
  one row, with its name, in that verdict's section.
- **Hidden.** A peak is only hidden by ground that was worked out to be nearer than it, and higher in
  the view by more than the margin.
- **Visible.** A peak isn't visible if ground that's found in front of it has no height, is above the
  line of sight or is within the margin of it. Its own hilltop, the last 200 m, may be as much as the
  margin above the line.
- **Heights.** A peak is judged at the higher of its listed height and the grid's, or at the only one
  that it has. With neither, it's too close to call. The text that's made for its height starts with
  `~` exactly when it's the grid's. No peak is read from the list with a height of -9999.
- **"You are here".** A visible peak counts as this exactly if it's within 50 m, or is within 200 m
  and no listed peak is nearer. It's then not chosen for a label.
- **The search.** The same ground gives the same verdict, in any order and on any number of cores.
  Within each small tile of the grid, ground is only skipped if it couldn't change a verdict, given the
  limits that were worked out for how near and how high it can look.
- **The terminal's picture.** Only a visible peak gets a label, in the column that was worked out for
  it. No label or pole is laid over another, or off the side. On each bearing, each ridge is higher in
  the view than the one in front.
- **The sheet.** It's planned from the list's verdicts. Each visible peak that's found to be in the
  span, except "you are here", is chosen for one label, or is left out of a page that has 80 at least
  as high. Each of those, and each in the span that's too close to call, has one entry in the index. A
  page's labels get boxes that are in their summits' order, and don't overlap or run off its sides.
- **The sheet's file.** No other file is changed. It's saved all or nothing, before the list is printed,
  and only after a check that it's neither the grid nor the peak list. An ordinary file is only replaced
  if it was empty or started with `<!doctype html>`.
- **The grid.** It's only accepted if the check reached the end of the file, counted its rows times its
  columns of heights, and found none bad. A run looks for a change in the file before it draws, and
  tries four times before it gives up.

### Only tested

- **The geometry.** The fast bearings and angles are within 0.001° of a plain version's, from 1 m to
  1,000 km, and that version matches a published survey example. Ground that a line of sight meets is
  within 5 cm of where it's said to be, on grids with points up to 1 km apart. The margin comes to
  `--margin` metres, and shrinks near the eye.
- **Finding all of the ground.** The tiles cover the range, the limits for skipping ground hold, and
  every core's findings are gathered. Verdicts and ridges match those of a sweep that skips nothing.
  Verdicts also agree with separate slow geometry, and with the surveyor's rule on 13 million points.
- **Reading the inputs.** The grid's numbers and the peak list are read correctly, and -9999 is taken
  as no height. A swapped header and other kinds of damage are refused. The viewpoint and the grid's
  height under each peak are found.
- **Making the choices.** A bearing is put in the right column or on the right page, and a crowded page
  is halved. Ties are settled, the index is sorted and ridges get the right names. A peak gets a label
  in the terminal if there's room, though some may go unused where labels would stack over 16 deep.
- **Drawing and printing.** The list's numbers, notes and `~` marks are printed, and names are measured
  correctly. The sheet, read back from its HTML, agrees with the list. Its text is in its boxes, its
  labels' lines cross nothing and end on their summits, and its scales and magnetic bearings are right.
- **Trouble with files.** A grid that's rewritten, replaced or removed during a run gives the old answer,
  the new one or exit code 2, if its size, times or identity show the change. An earlier sheet does get
  replaced. A kill, a power cut or a failing disk leaves the old file or a whole sheet.

Two more things are checked on every run: the cores' shares of the grid's text join up, and each
bearing that's searched is from 0 to 360.

Nothing protects a file or a link that another program changes just after the check on the sheet's file.
A power cut on a FAT or exFAT disk, such as a USB stick, can lose the old sheet as well as the new.

## How it works

The grid stays in its file. `pages` checks every height and keeps a small index, and `heights` then
reads just the parts that are in range. `words` has the SIMD loops that check and read the text.

`projection` turns every point in range into a bearing, a distance and an angle in SIMD loops, a tile
at a time, and `earth` is its plain version. `sweep` finds where each ray passes between neighbouring
points, and passes over ground that's too low to change an answer. Each peak has a ray of its own,
which `verdict` judges, and each column of dots has one, from which `layers` picks the ridges.
`labels`, `flags`, `panorama` and `report` make the output.

For a sheet, `sheet_plan` chooses the pages from the verdicts, and a second sweep finds their ridges.
`sheet` and its `sheet_` helpers draw it, and `sheet_file` saves it. The terminal and the sheet share
`picture`, for the span and its limits, and `format`, for the way that numbers are written.

Each module's tests are beside it. Those of the whole command are in `src/main.tests` and, by subject,
in `src/main_*.tests`. The scripts in `test/` run the built program. To check everything, run
`stet prove --thorough` and then `stet test --thorough --scripts`. NOTES.md has the finer rules.

These are the times for a grid the size of Tasmania at one second of arc (155 million points), with
3,000 peaks and `--sea`, on four cores with AVX-512 and with the file already in the system's cache.
`bench/` makes that load and times it.

| Heights | Whole horizon, 200 km | 60°, 50 km |
|-|-|-|
| Whole metres, 725 MB of text | 72 ms | 27 ms |
| Two decimals, 1,030 MB | 79 ms | 32 ms |
| Memory | 16 MB | 8 MB |

Without AVX-512, the whole horizon takes about 40% longer. With 100,000 peaks it takes 0.4 s and
98 MB. A grid that comes through a pipe is held in memory whole.

A sheet of the whole horizon takes two to three times as long as the picture. The longest there can
be, with 192 pages, takes about ten times as long for 100,000 peaks, and 160 MB.
