#!/usr/bin/env python3
"""Runs the built program on a one-second tile of 13 million points, with 2,000 peaks.

The ground is sea, with one wall from west to east. So each verdict can be worked out here by the
surveyor's rule, with none of the program's geometry.
"""
import math
import os
import random
import re
import subprocess

SIZE, WALL_ROW, WALL_HEIGHT, EYE_HEIGHT = 3601, 2160, 700, 500
EYE_LATITUDE, EYE_LONGITUDE, WALL_LATITUDE = -41.5, 146.5, -41.6
RANGE = 60_000
LEEWAY = 15  # metres: the program's margin of 5, and more for the flat map that's used here

with open("tile.asc", "w") as tile:
    tile.write(f"ncols {SIZE} nrows {SIZE} xllcenter 146 yllcenter -42 cellsize {1 / 3600}\n")
    for row in range(SIZE):
        tile.write(f"{WALL_HEIGHT if row == WALL_ROW else 0} " * SIZE + "\n")

rng = random.Random(1)
peaks = {
    f"P{i}": (rng.uniform(-41.99, -41.01), rng.uniform(146.01, 146.99), rng.uniform(200, 1600))
    for i in range(2000)
}
with open("peaks.csv", "w") as file:
    file.write("name,latitude,longitude,height\n")
    file.writelines(f"{name},{a},{b},{c}\n" for name, (a, b, c) in peaks.items())

options = f"--from {EYE_LATITUDE},{EYE_LONGITUDE} --eye {EYE_HEIGHT} --range {RANGE / 1000}"
command = [os.environ["PROGRAM"], "tile.asc", "peaks.csv", *options.split()]


def run(command, **more):
    return subprocess.check_output(command, encoding="utf-8", timeout=60, **more)


output = run(command)

# None of these may change a byte: how the cores share the work, the short cut that --sea allows on
# a grid with no gaps, or reading the grid whole from a pipe.
for cores in ["1", "3"]:
    assert run(command, env={**os.environ, "STET_CORES": cores}) == output, f"on {cores} cores"
assert run([*command, "--sea"]) == output, "with --sea"
with open("tile.asc") as tile:
    assert run([command[0], "/dev/stdin", *command[2:]], input=tile.read()) == output, "from a pipe"

# The same heights under a swapped header are refused, unless even the last line breaks another way.
for last_line, exit_code in [("0 " * SIZE, 1), ("0 " * (SIZE - 1) + "\n0", 0)]:
    with open("swapped.asc", "w") as swapped:
        swapped.write(f"ncols 2000 nrows {SIZE} xllcenter 146 yllcenter -42 cellsize {1 / 3600}\n")
        swapped.write(("0 " * SIZE + "\n") * 1999 + last_line)
    nearby = [command[0], "swapped.asc", *command[2:-1], "1"]
    result = subprocess.run(nearby, capture_output=True, timeout=60)
    assert result.returncode == exit_code, result
    assert (b"look swapped" in result.stderr) == (exit_code == 1), result

listed, labelled, section = {}, [], None
for line in output.splitlines():
    if heading := re.match(r"(Visible|Too close to call|Hidden) \(", line):
        section = heading[1]
    elif section is None:
        labelled += re.findall(r"P\d+", line)
    elif line:
        name = line.split()[0]
        assert name not in listed, f"{name} is listed twice"
        listed[name] = (section, line)


def slope(height, distance):
    return (height - EYE_HEIGHT - 0.0683 * (distance / 1000) ** 2) / distance


checked = {"Visible": 0, "Hidden": 0}
for name, (latitude, longitude, height) in peaks.items():
    middle = math.radians((latitude + EYE_LATITUDE) / 2)
    east = (longitude - EYE_LONGITUDE) * 111_484 * math.cos(middle)
    distance = math.hypot(east, (latitude - EYE_LATITUDE) * 111_064)
    if abs(distance - RANGE) > 50:
        assert (name in listed) == (distance < RANGE), f"{name} is {distance:.0f} m away"
    if name not in listed or abs(latitude - WALL_LATITUDE) < 0.003:
        continue

    expected = "Visible"
    if latitude < WALL_LATITUDE:
        to_wall = distance * (WALL_LATITUDE - EYE_LATITUDE) / (latitude - EYE_LATITUDE)
        above = (slope(WALL_HEIGHT, to_wall) - slope(height, distance)) * to_wall
        if abs(above) < LEEWAY:
            continue
        if above > 0:
            expected = "Hidden"
    section, line = listed[name]
    assert section == expected, f"expected {expected}: {line}"
    assert expected == "Visible" or " at -41.6000," in line, f"expected the wall: {line}"
    checked[expected] += 1

assert min(checked.values()) > 300, checked
assert len(labelled) == len(set(labelled)) > 100
assert all(listed[name][0] == "Visible" for name in labelled)


def check_sheet(command):
    """Makes a sheet, checks it against the list that's printed with it, and returns its counts."""
    _, summary, listing = run([*command, "--sheet", "view.html"]).split("\n\n", 2)
    assert run(command).endswith("\n\n" + listing), "the list has changed"
    with open("view.html", encoding="utf-8") as file:
        sheet = file.read()
    run([*command, "--sheet", "view.html"], env={**os.environ, "STET_CORES": "1"})
    with open("view.html", encoding="utf-8") as file:
        assert file.read() == sheet, "on one core"

    rows = listing.split("\n\n")[0].splitlines()[1:]
    visible = [row.split()[0] for row in rows if not row.endswith("you are here")]
    pages = sheet.split("<svg class='page'")[1:]
    names = [re.findall(r"<tspan[^>]*>(P\d+)<", page) for page in pages]
    left_out = re.findall(r">(P\d+)<.*<td>(\d+)</td><td>left out<", sheet)
    labels = [name for on_page in names for name in on_page]
    assert sorted(labels + [name for name, _ in left_out]) == sorted(visible)
    assert max(map(len, names)) <= 80 and all(len(names[int(n) - 1]) == 80 for _, n in left_out)
    assert sum(map(int, re.findall(r"(\d+) peaks? left out", sheet))) == len(left_out)
    counts = len(pages), len(labels), len(left_out)
    assert summary == "Wrote view.html: panorama pages %d, labels %d, left out %d" % counts
    return counts


pages, labels, left_out = check_sheet(command)
assert pages > 6 and labels > 1000 and left_out == 0

# The longest sheet that there can be, with every page full.
with open("peaks.csv", "w") as file:
    file.write("name,latitude,longitude,height\n")
    for i in range(30_000):
        turn = i * math.tau / 30_000
        file.write(f"P{i},{-41.5 + 0.06 * math.cos(turn)},{146.5 + 0.08 * math.sin(turn)},900\n")
assert check_sheet(command) == (192, 192 * 80, 30_000 - 192 * 80)

# With every height blank, the peaks are at sea level. A ring of them that's off the grid has none.
with open("peaks.csv", "w") as file:
    file.write("name,latitude,longitude,height\n")
    for i in range(800):
        turn, reach = i * math.tau / 800, 0.06 if i % 2 else 0.8
        file.write(f"P{i},{-41.5 + reach * math.cos(turn)},{146.5 + reach * 1.3 * math.sin(turn)},\n")
further = [*command[:-1], "200"]
assert check_sheet(further) == (6, 400, 0)
visible, too_close = (section.splitlines()[1:] for section in run(further).split("\n\n")[-2:])
assert len(visible) == 400 and all(row.split()[1:3] == ["~0", "m"] for row in visible)
assert len(too_close) == 400 and all(row.split()[1].endswith("°") for row in too_close)
with open("view.html", encoding="utf-8") as file:
    sheet = file.read()
assert sheet.count("</tspan> ~0 m, ") == sheet.count("<td>~0 m</td>") == 400
assert sheet.count("~") == 800
