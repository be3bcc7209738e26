"""Prints an Esri ASCII grid of made-up mountains under the peaks in peaks.csv.

The peaks are Tasmanian, and roughly in their places. The ground between them is invented.
"""
import csv
import math
import pathlib
import random

WEST, SOUTH, STEP, COLUMNS, ROWS = 145.4, -42.4, 0.002, 601, 551
KM_EAST, KM_NORTH = 82.9, 111.1  # in a degree
SUMMIT_KM, FOOTHILLS_KM = 0.12, 9

rng = random.Random(1)
LATTICE = [[rng.random() for _ in range(64)] for _ in range(64)]


def noise(x, y):
    """Returns smooth noise from 0 to 1, with bumps about 1 apart."""
    i, j = math.floor(x), math.floor(y)
    s, t = (f * f * (3 - 2 * f) for f in (x - i, y - j))
    low, high = LATTICE[j % 64], LATTICE[(j + 1) % 64]
    i, k = i % 64, (i + 1) % 64
    return (low[i] * (1 - s) + low[k] * s) * (1 - t) + (high[i] * (1 - s) + high[k] * s) * t


def ridges(x, y):
    """Returns creased noise from 0 to 1."""
    octaves = [(13, 0.55), (5.7, 0.28), (2.3, 0.12), (0.9, 0.05)]
    return sum(
        share * (1 - abs(2 * noise((0.8 * x + 0.6 * y) / km, (0.8 * y - 0.6 * x) / km) - 1))
        for km, share in octaves
    )


def height(x, y, peaks):
    roughness = ridges(x, y)
    lowland = 250 + 950 * roughness**2
    best = lowland
    for peak_x, peak_y, top in peaks:
        km = max(0, math.hypot(x - peak_x, y - peak_y) - SUMMIT_KM)
        if km < FOOTHILLS_KM:
            share = math.exp(-km / (0.3 + 2.6 * roughness)) * (1 - km / FOOTHILLS_KM)
            best = max(best, lowland + (top - lowland) * share)
    return best


with open(pathlib.Path(__file__).with_name("peaks.csv")) as file:
    PEAKS = [
        (float(row["longitude"]) * KM_EAST, float(row["latitude"]) * KM_NORTH, float(row["height"]))
        for row in csv.DictReader(file)
    ]

print(f"ncols {COLUMNS}\nnrows {ROWS}\nxllcenter {WEST}\nyllcenter {SOUTH}\ncellsize {STEP}")
for row in reversed(range(ROWS)):
    y = (SOUTH + row * STEP) * KM_NORTH
    near = [peak for peak in PEAKS if abs(peak[1] - y) < SUMMIT_KM + FOOTHILLS_KM]
    print(*(round(height((WEST + column * STEP) * KM_EAST, y, near)) for column in range(COLUMNS)))
