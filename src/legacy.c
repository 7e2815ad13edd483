// Answers the port in legacy.stet by calling the old module.
// files: legacy
// cc: -Ilegacy legacy/trace.c legacy/convex.c
#include <stdlib.h>
#include "stet.h"
#include "warnarea.h"

static PointList to_point_list(const wa_point *points, size_t count) {
  PointList list = {0};
  for (size_t i = 0; i < count; i++) stet_push(&list, (Point){points[i].x, points[i].y});
  return list;
}

static void collect_ring(const wa_point *points, size_t count, void *context) {
  PointListList *rings = context;
  stet_push(rings, to_point_list(points, count));
}

static PointListList legacy_trace(BoolList cells, int64_t columns, int64_t rows, int64_t cell_size) {
  PointListList rings = {0};
  if (!wa_trace(cells.data, columns, rows, cell_size, collect_ring, &rings)) abort();
  return rings;
}

static PointList legacy_convex_outline(PointList ring, int64_t limit) {
  wa_point *points = stet_allocate(ring.size * sizeof *points);
  for (size_t i = 0; i < ring.size; i++) points[i] = (wa_point){ring.data[i].x, ring.data[i].y};

  size_t count = wa_convex_outline(points, ring.size, (size_t)limit);
  if (count == 0) abort();
  return to_point_list(points, count);
}
