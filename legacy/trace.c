#include "warnarea.h"

#include <stdlib.h>

enum { EAST, NORTH, WEST, SOUTH };

static const wa_point forward[4] = {{1, 0}, {0, 1}, {-1, 0}, {0, -1}};

// For each heading, where the cell that's ahead and to the left lies, seen from a grid corner.
static const wa_point ahead_left[4] = {{0, 0}, {-1, 0}, {-1, -1}, {0, -1}};

typedef struct {
  const bool *cells;
  int64_t columns, rows, cell_size;
  bool *walls;  // Whether a ring runs along each cell's west side. Each row has one extra.
  wa_point *ring;
  size_t count, capacity;
} tracer;

static bool is_marked_ahead_left(const tracer *t, wa_point at, int heading) {
  int64_t x = at.x + ahead_left[heading].x, y = at.y + ahead_left[heading].y;
  return x >= 0 && x < t->columns && y >= 0 && y < t->rows && t->cells[y * t->columns + x];
}

static bool add_corner(tracer *t, wa_point at) {
  if (t->count == t->capacity) {
    size_t capacity = t->capacity * 2 + 64;
    wa_point *ring = realloc(t->ring, capacity * sizeof *ring);
    if (!ring) return false;
    t->ring = ring;
    t->capacity = capacity;
  }
  t->ring[t->count++] = (wa_point){at.x * t->cell_size, at.y * t->cell_size};
  return true;
}

// Walks around a patch with its cells on the left, from the south-west corner of its first cell.
static bool walk(tracer *t, wa_point start) {
  wa_point at = start;
  int heading = SOUTH;
  t->count = 0;
  do {
    int left = (heading + 1) % 4, right = (heading + 3) % 4;
    if (is_marked_ahead_left(t, at, right)) {
      heading = right;
      if (!add_corner(t, at)) return false;
    } else if (!is_marked_ahead_left(t, at, heading)) {
      heading = left;
      if (!add_corner(t, at)) return false;
    }

    if (heading == NORTH) t->walls[at.y * (t->columns + 1) + at.x] = true;
    if (heading == SOUTH) t->walls[(at.y - 1) * (t->columns + 1) + at.x] = true;
    at.x += forward[heading].x;
    at.y += forward[heading].y;
  } while (at.x != start.x || at.y != start.y);
  return true;
}

bool wa_trace(const bool *cells, int64_t columns, int64_t rows, int64_t cell_size,
              wa_ring_handler *handle, void *context) {
  tracer t = {.cells = cells, .columns = columns, .rows = rows, .cell_size = cell_size};
  t.walls = calloc((size_t)((columns + 1) * rows), sizeof *t.walls);
  bool has_memory = t.walls != NULL;

  for (int64_t y = 0; has_memory && y < rows; y++) {
    bool is_inside = false;
    for (int64_t x = 0; has_memory && x < columns; x++) {
      if (t.walls[y * (columns + 1) + x]) is_inside = !is_inside;
      if (is_inside || !cells[y * columns + x]) continue;

      has_memory = walk(&t, (wa_point){x, y});
      if (has_memory) handle(t.ring, t.count, context);
      is_inside = true;
    }
  }

  free(t.walls);
  free(t.ring);
  return has_memory;
}
