// Writes the load that the program is timed on, into the current folder (1.8 GB):
//
//   whole.asc, decimal.asc  an invented island of Tasmania's size, at one second of arc
//   peaks.csv               3,000 of its summits
//   views.txt               ten of those to stand on, five inland and five by the sea
//
// cc -O2 -fopenmp make_load.c -lm
#include <math.h>
#include <stdint.h>
#include <stdio.h>
#include <stdlib.h>

enum { COLUMNS = 14401, ROWS = 10801, PEAKS = 3000, BLOCK = 100 };
static const double WEST = 144.5, NORTH = -40.7, KM_EAST = 0.0230, KM_SOUTH = 0.03085;
static float heights[ROWS][COLUMNS];  // 0 or less is the sea

static double lattice(int x, int y) {
  uint32_t h = (uint32_t)x * 0x9e3779b1u ^ (uint32_t)y * 0x85ebca77u;
  h = (h ^ h >> 15) * 0x2c1b3c6du;
  h = (h ^ h >> 13) * 0x297a2d39u;
  return (h ^ h >> 16) / 4294967296.0;
}

// Smooth noise from 0 to 1, with bumps about 1 apart.
static double noise(double x, double y) {
  int i = floor(x), j = floor(y);
  double s = x - i, t = y - j;
  s = s * s * (3 - 2 * s), t = t * t * (3 - 2 * t);
  return (lattice(i, j) * (1 - s) + lattice(i + 1, j) * s) * (1 - t)
    + (lattice(i, j + 1) * (1 - s) + lattice(i + 1, j + 1) * s) * t;
}

// x and y are kilometres from the north-west corner.
static double height_at(double x, double y) {
  double ridges = 0, share = 0.5, u = x / 19, v = y / 19;
  for (int octave = 0; octave < 8; octave++, share /= 2) {
    ridges += share * (1 - fabs(2 * noise(u, v) - 1));
    double turned = 1.6 * u + 1.2 * v + 7;
    v = 1.6 * v - 1.2 * u, u = turned;
  }
  double inland = fmin(fmin(y - 22, 322 - y), 165 - 0.3 * y - fabs(x - 168));
  inland += 36 * (noise(x / 37, y / 37) - 0.5) + 14 * (ridges - 0.55);
  if (inland <= 0) return 0;
  double massif = 0.45 + 0.55 * noise(x / 61 + 3, y / 61);
  return 0.5 + (1 - exp(-inland / 9)) * massif * (120 + 1750 * ridges * ridges * ridges);
}

static void write_grid(const char *name, int places) {
  FILE *file = fopen(name, "w");
  fprintf(file, "ncols %d\nnrows %d\nxllcenter %.1f\nyllcenter %.1f\n", COLUMNS, ROWS, WEST, NORTH - 3);
  fprintf(file, "cellsize %.15f\nNODATA_value -9999\n", 1 / 3600.0);
  for (int row = 0; row < ROWS; row++)
    for (int column = 0; column < COLUMNS; column++) {
      float height = heights[row][column];
      if (height > 0) fprintf(file, "%.*f", places, height); else fputs("-9999", file);
      fputc(column + 1 < COLUMNS ? ' ' : '\n', file);
    }
  fclose(file);
}

typedef struct { int row, column, is_coastal; } Summit;

// Finds the highest point of a block, unless that's on its rim or in the sea.
static int find_summit(int top, int left, Summit *summit) {
  int r = top, c = left;
  for (int row = top; row < top + BLOCK; row++)
    for (int column = left; column < left + BLOCK; column++)
      if (heights[row][column] > heights[r][c]) r = row, c = column;
  if (r % BLOCK % (BLOCK - 1) == 0 || c % BLOCK % (BLOCK - 1) == 0) return 0;
  *summit = (Summit){r, c, c < 300 || c >= COLUMNS - 300 || heights[r][c - 300] <= 0 || heights[r][c + 300] <= 0};
  return 1;
}

int main(void) {
#pragma omp parallel for schedule(dynamic)
  for (int row = 0; row < ROWS; row++)
    for (int column = 0; column < COLUMNS; column++)
      heights[row][column] = height_at(column * KM_EAST, row * KM_SOUTH);
#pragma omp parallel for
  for (int places = 0; places <= 2; places += 2) write_grid(places ? "decimal.asc" : "whole.asc", places);

  static Summit summits[ROWS / BLOCK * (COLUMNS / BLOCK)];
  int count = 0;
  for (int top = 0; top + BLOCK <= ROWS; top += BLOCK)
    for (int left = 0; left + BLOCK <= COLUMNS; left += BLOCK) count += find_summit(top, left, &summits[count]);
  if (count < PEAKS) return fprintf(stderr, "there are only %d summits\n", count), 1;

  // Each fifth of the list gives its highest inland summit, and its highest coastal one.
  int views[10] = {0};
  float highest[10] = {0};
  FILE *file = fopen("peaks.csv", "w");
  fputs("name,latitude,longitude,height\n", file);
  for (int i = 0; i < PEAKS; i++) {
    Summit summit = summits[i * count / PEAKS];
    float height = heights[summit.row][summit.column];
    fprintf(file, "Mount %d,%.5f,%.5f,%.0f\n", i, NORTH - summit.row / 3600.0, WEST + summit.column / 3600.0, height);
    int view = i * 5 / PEAKS * 2 + summit.is_coastal;
    if (height > highest[view]) highest[view] = height, views[view] = i;
  }
  fclose(file);
  file = fopen("views.txt", "w");
  for (int view = 0; view < 10; view++) fprintf(file, "Mount %d\n", views[view]);
  fclose(file);
}
