#!/usr/bin/env python3
"""Runs the built program on a one-second tile of 13 million points, with up to 30,000 peaks.

The ground is sea, with one wall from west to east. So each verdict can be worked out here by the
surveyor's rule, with none of the program's geometry. Each input has a file of its own.
"""
import math
import os
import random
import re
import subprocess
from pathlib import Path

SIZE, WALL_ROW, WALL_HEIGHT, EYE_HEIGHT = 3601, 2160, 700, 500
EYE_LATITUDE, EYE_LONGITUDE, WALL_LATITUDE = -41.5, 146.5, -41.6
RANGE = 60_000
LEEWAY = 15  # metres: the program's margin of 5, and more for the flat map that's used here


def write_grid(path, columns, lines):
    with open(path, "w") as file:
        file.write(f"ncols {columns} nrows {SIZE} xllcenter 146 yllcenter -42 cellsize {1 / 3600}\n")
        file.writelines(lines)
    return path


def write_peaks(path, peaks):
    """Writes a peak list, from a latitude, a longitude and a height for each name."""
    with open(path, "w") as file:
        file.write("name,latitude,longitude,height\n")
        file.writelines(f"{name},{a},{b},{c}\n" for name, (a, b, c) in peaks.items())
    return path


def view(grid, peak_list, reach=RANGE):
    """Returns the command that looks this many metres from the middle of the tile."""
    options = f"--from {EYE_LATITUDE},{EYE_LONGITUDE} --eye {EYE_HEIGHT} --range {reach / 1000}"
    return [os.environ["PROGRAM"], grid, peak_list, *options.split()]


def run(command, **more):
    return subprocess.check_output(command, encoding="utf-8", timeout=60, **more)


def on_cores(count):
    return {**os.environ, "STET_CORES": str(count)}


def read_output(output):
    """Returns the names on the picture's labels, and the section and row of each listed peak."""
    labelled, listed, section = [], {}, None
    for line in output.splitlines():
        if heading := re.match(r"(Visible|Too close to call|Hidden) \(", line):
            section = heading[1]
        elif section is None:
            labelled += re.findall(r"P\d+", line)
        elif line:
            name = line.split()[0]
            assert name not in listed, f"{name} is listed twice"
            listed[name] = (section, line)
    return labelled, listed


def distance_to(latitude, longitude):
    middle = math.radians((latitude + EYE_LATITUDE) / 2)
    east = (longitude - EYE_LONGITUDE) * 111_484 * math.cos(middle)
    return math.hypot(east, (latitude - EYE_LATITUDE) * 111_064)


def slope(height, distance):
    return (height - EYE_HEIGHT - 0.0683 * (distance / 1000) ** 2) / distance


def surveyors_verdict(latitude, height, distance):
    """Returns None if the peak or the line to it is too near the wall's top to tell."""
    if abs(latitude - WALL_LATITUDE) < 0.003:
        return None
    if latitude > WALL_LATITUDE:
        return "Visible"
    to_wall = distance * (WALL_LATITUDE - EYE_LATITUDE) / (latitude - EYE_LATITUDE)
    above = (slope(WALL_HEIGHT, to_wall) - slope(height, distance)) * to_wall
    if abs(above) < LEEWAY:
        return None
    return "Hidden" if above > 0 else "Visible"


def make_sheet(command, path):
    """Makes a sheet, and checks it against its list. Returns its text and its summary's counts."""
    _, summary, listing = run([*command, "--sheet", path]).split("\n\n", 2)
    assert run(command).endswith("\n\n" + listing), "the list has changed"
    sheet = Path(path).read_text(encoding="utf-8")
    run([*command, "--sheet", path], env=on_cores(1))
    assert Path(path).read_text(encoding="utf-8") == sheet, "on one core"

    rows = listing.split("\n\n")[0].splitlines()[1:]
    visible = [row.split()[0] for row in rows if not row.endswith("you are here")]
    pages = sheet.split("<svg class='page'")[1:]
    names = [re.findall(r"<tspan[^>]*>(P\d+)<", page) for page in pages]
    left_out = re.findall(r">(P\d+)<.*<td>(\d+)</td><td>left out<", sheet)
    labels = [name for on_page in names for name in on_page]
    assert sorted(labels + [name for name, _ in left_out]) == sorted(visible)
    assert max(map(len, names)) <= 80 and all(len(names[int(n) - 1]) == 80 for _, n in left_out)
    assert sum(map(int, re.findall(r"(\d+) peaks? left out", sheet))) == len(left_out)
    counts = len(pages), len(labels), len(left_out)
    assert summary == f"Wrote {path}: panorama pages %d, labels %d, left out %d" % counts
    return sheet, counts


def test_verdicts_follow_the_surveyors_rule(tile, peak_list, peaks):
    labelled, listed = read_output(run(view(tile, peak_list)))
    checked = {"Visible": 0, "Hidden": 0}
    for name, (latitude, longitude, height) in peaks.items():
        distance = distance_to(latitude, longitude)
        if abs(distance - RANGE) > 50:
            assert (name in listed) == (distance < RANGE), f"{name} is {distance:.0f} m away"
        expected = surveyors_verdict(latitude, height, distance)
        if name not in listed or expected is None:
            continue

        section, line = listed[name]
        assert section == expected, f"expected {expected}: {line}"
        assert expected == "Visible" or " at -41.6000," in line, f"expected the wall: {line}"
        checked[expected] += 1

    assert min(checked.values()) > 300, checked
    assert len(labelled) == len(set(labelled)) > 100
    assert all(listed[name][0] == "Visible" for name in labelled)


def test_the_way_of_working_changes_no_byte(tile, peak_list):
    command = view(tile, peak_list)
    output = run(command)
    for cores in [1, 3]:
        assert run(command, env=on_cores(cores)) == output, f"on {cores} cores"

    # --sea allows a short cut on a grid with no gaps, and a pipe is read whole.
    assert run([*command, "--sea"]) == output, "with --sea"
    assert run(view("/dev/stdin", peak_list), input=Path(tile).read_text()) == output, "from a pipe"


def test_a_swapped_header_is_refused_unless_any_line_differs(peak_list):
    for path, last_line, exit_code in [
        ("swapped.asc", "0 " * SIZE, 1),
        ("last_line_differs.asc", "0 " * (SIZE - 1) + "\n0", 0),
    ]:
        grid = write_grid(path, 2000, ["0 " * SIZE + "\n"] * 1999 + [last_line])
        result = subprocess.run(view(grid, peak_list, 1000), capture_output=True, timeout=60)
        assert result.returncode == exit_code, result
        assert (b"look swapped" in result.stderr) == (exit_code == 1), result


def test_crowded_pages_are_halved(tile, peak_list):
    _, (pages, labels, left_out) = make_sheet(view(tile, peak_list), "scattered.html")
    assert pages > 6 and labels > 1000 and left_out == 0


def test_the_longest_sheet_has_every_page_full(tile):
    ring = {}
    for i in range(30_000):
        turn = i * math.tau / 30_000
        north, east = 0.06 * math.cos(turn), 0.08 * math.sin(turn)
        ring[f"P{i}"] = (EYE_LATITUDE + north, EYE_LONGITUDE + east, 900)
    _, counts = make_sheet(view(tile, write_peaks("ring.csv", ring)), "ring.html")
    assert counts == (192, 192 * 80, 30_000 - 192 * 80)


def test_blank_heights_are_at_sea_level_or_unknown_off_the_grid(tile):
    rings = {}
    for i in range(800):
        turn, reach = i * math.tau / 800, 0.06 if i % 2 else 0.8
        north, east = reach * math.cos(turn), reach * 1.3 * math.sin(turn)
        rings[f"P{i}"] = (EYE_LATITUDE + north, EYE_LONGITUDE + east, "")
    command = view(tile, write_peaks("blank.csv", rings), 200_000)
    sheet, counts = make_sheet(command, "blank.html")
    assert counts == (6, 400, 0)
    assert sheet.count("</tspan> ~0 m, ") == sheet.count("<td>~0 m</td>") == 400
    assert sheet.count("~") == 800

    visible, too_close = (section.splitlines()[1:] for section in run(command).split("\n\n")[-2:])
    assert len(visible) == 400 and all(row.split()[1:3] == ["~0", "m"] for row in visible)
    assert len(too_close) == 400 and all(row.split()[1].endswith("°") for row in too_close)


def main():
    rows = (f"{WALL_HEIGHT if row == WALL_ROW else 0} " * SIZE + "\n" for row in range(SIZE))
    tile = write_grid("tile.asc", SIZE, rows)
    rng = random.Random(1)
    peaks = {
        f"P{i}": (rng.uniform(-41.99, -41.01), rng.uniform(146.01, 146.99), rng.uniform(200, 1600))
        for i in range(2000)
    }
    peak_list = write_peaks("scattered.csv", peaks)

    test_verdicts_follow_the_surveyors_rule(tile, peak_list, peaks)
    test_the_way_of_working_changes_no_byte(tile, peak_list)
    test_a_swapped_header_is_refused_unless_any_line_differs(peak_list)
    test_crowded_pages_are_halved(tile, peak_list)
    test_the_longest_sheet_has_every_page_full(tile)
    test_blank_heights_are_at_sea_level_or_unknown_off_the_grid(tile)


main()
