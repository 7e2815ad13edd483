// The agency's old module for warning areas. It's plain C99, and needs nothing but libc.
#ifndef WARNAREA_H
#define WARNAREA_H

#include <stdbool.h>
#include <stddef.h>
#include <stdint.h>

#define WA_MAX_COORDINATE 250000000

// x grows to the east and y to the north. Neither is further from 0 than WA_MAX_COORDINATE.
typedef struct { int64_t x, y; } wa_point;

// Receives one ring, whose points are only valid during the call.
typedef void wa_ring_handler(const wa_point *points, size_t count, void *context);

// Traces the outer boundary of each patch of marked cells, counterclockwise. The cells go row by
// row from the south-west corner, and each is cell_size units wide.
//
// Cells that share only a corner are in the same patch, and its ring passes that corner twice.
// Holes aren't traced, and nor are patches inside them. Returns false if memory runs out.
bool wa_trace(const bool *cells, int64_t columns, int64_t rows, int64_t cell_size,
              wa_ring_handler *handle, void *context);

// Replaces the points with a counterclockwise convex polygon that holds them all, and has at most
// `limit` corners. The limit has to be at least 3, and the points mustn't all be on one line.
//
// Returns the number of corners, or 0 if memory runs out. That's over the limit only if no more
// corners could be removed without passing WA_MAX_COORDINATE.
size_t wa_convex_outline(wa_point *points, size_t count, size_t limit);

#endif
