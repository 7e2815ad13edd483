#include "warnarea.h"

#include <stdlib.h>
#include <string.h>

// A convex polygon with five corners or more has an edge whose neighbours meet at 36 degrees or
// more, and a wedge that wide has a whole point within this distance of its tip.
#define SEARCH_RADIUS 4

// Twice the area of the triangle, which is positive if it's counterclockwise.
static int64_t turn(wa_point a, wa_point b, wa_point c) {
  return (b.x - a.x) * (c.y - a.y) - (b.y - a.y) * (c.x - a.x);
}

static bool is_in_range(double x, double y) {
  double most = WA_MAX_COORDINATE - SEARCH_RADIUS;
  return x >= -most && x <= most && y >= -most && y <= most;
}

static int compare_points(const void *left, const void *right) {
  const wa_point *a = left, *b = right;
  if (a->x != b->x) return a->x < b->x ? -1 : 1;
  return (a->y > b->y) - (a->y < b->y);
}

// Replaces the points with their convex hull, by Andrew's monotone chain. `chain` has room for
// twice as many.
static size_t keep_hull(wa_point *points, size_t count, wa_point *chain) {
  qsort(points, count, sizeof *points, compare_points);
  size_t size = 0;
  for (size_t i = 0; i < count; i++) {
    while (size >= 2 && turn(chain[size - 2], chain[size - 1], points[i]) <= 0) size--;
    chain[size++] = points[i];
  }
  for (size_t i = count - 1, lower = size; i-- > 0;) {
    while (size > lower && turn(chain[size - 2], chain[size - 1], points[i]) <= 0) size--;
    chain[size++] = points[i];
  }

  memcpy(points, chain, (size - 1) * sizeof *points);
  return size - 1;
}

// One way to lose a corner: the points at `at` and after it are replaced with `first` and `second`.
typedef struct {
  size_t at;
  wa_point first, second;
  int64_t added_area;
} reduction;

// Tries dropping the edge from b to c, by extending its neighbours until they meet. They seldom
// meet at a whole point, so this looks for one just beyond.
static void try_dropping_edge(const wa_point *hull, size_t count, size_t at, reduction *best) {
  wa_point a = hull[(at + count - 1) % count], b = hull[at];
  wa_point c = hull[(at + 1) % count], d = hull[(at + 2) % count];
  int64_t convergence = turn(a, b, d) - turn(a, b, c);
  if (convergence <= 0) return;

  double reach = (double)turn(b, c, d) / (double)convergence;
  double x = (double)b.x + reach * (double)(b.x - a.x);
  double y = (double)b.y + reach * (double)(b.y - a.y);
  if (!is_in_range(x, y)) return;

  for (int dy = -SEARCH_RADIUS; dy <= SEARCH_RADIUS; dy++) {
    for (int dx = -SEARCH_RADIUS; dx <= SEARCH_RADIUS; dx++) {
      wa_point tip = {(int64_t)x + dx, (int64_t)y + dy};
      if (turn(a, b, tip) > 0 || turn(b, c, tip) > 0 || turn(c, d, tip) > 0) continue;
      int64_t added_area = -turn(a, b, tip) - turn(b, c, tip) - turn(c, d, tip);
      if (added_area < best->added_area) *best = (reduction){at, tip, tip, added_area};
    }
  }
}

// A parallelogram has no edge to drop. But the triangle that doubles the two sides at one corner
// holds any four-sided polygon, if that corner's half of it is the larger.
static void try_doubling_sides(const wa_point *hull, size_t at, reduction *best) {
  wa_point a = hull[(at + 3) % 4], b = hull[at], c = hull[(at + 1) % 4], d = hull[(at + 2) % 4];
  if (turn(a, b, d) < turn(b, c, d)) return;

  wa_point far_b = {2 * b.x - a.x, 2 * b.y - a.y}, far_d = {2 * d.x - a.x, 2 * d.y - a.y};
  if (!is_in_range((double)far_b.x, (double)far_b.y)) return;
  if (!is_in_range((double)far_d.x, (double)far_d.y)) return;

  int64_t added_area = 3 * turn(a, b, d) - turn(b, c, d);
  if (added_area < best->added_area) *best = (reduction){at, far_b, far_d, added_area};
}

size_t wa_convex_outline(wa_point *points, size_t count, size_t limit) {
  wa_point *chain = malloc(2 * count * sizeof *chain);
  if (!chain) return 0;

  count = keep_hull(points, count, chain);
  while (count > limit) {
    reduction best = {.added_area = INT64_MAX};
    for (size_t at = 0; at < count; at++) {
      try_dropping_edge(points, count, at, &best);
      if (count == 4) try_doubling_sides(points, at, &best);
    }
    if (best.added_area == INT64_MAX) break;

    // Taking the hull again removes the point that's now repeated or inside.
    points[best.at] = best.first;
    points[(best.at + 1) % count] = best.second;
    count = keep_hull(points, count, chain);
  }

  free(chain);
  return count;
}
