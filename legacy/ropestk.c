/* Keeps the stock records. */
#define _XOPEN_SOURCE 700
#include "ropestk.h"

#include <stdlib.h>
#include <string.h>

void *stk_or_abort(void *allocated) {
  if (!allocated) abort();
  return allocated;
}

void *stk_grow(void *items, size_t count, size_t item_size) {
  /* The room doubles each time that the count reaches a power of two. */
  if (count & (count - 1)) return items;
  return stk_or_abort(realloc(items, (count ? 2 * count : 1) * item_size));
}

void stk_free(Stock *stock) {
  for (size_t r = 0; r < stock->rope_count; r++) {
    StkRope *rope = &stock->ropes[r];
    for (size_t i = 0; i < rope->piece_count; i++) {
      free(rope->pieces[i].name);
      free(rope->pieces[i].batch);
    }
    for (size_t i = 0; i < rope->reservation_count; i++) free(rope->reservations[i].name);
    free(rope->pieces);
    free(rope->reservations);
    free(rope->name);
  }
  free(stock->ropes);
  free(stock);
}

StkReservation *stk_reserve(StkRope *rope, const char *name, int32_t length, int count) {
  rope->reservations = stk_grow(rope->reservations, rope->reservation_count, sizeof(StkReservation));
  StkReservation *added = &rope->reservations[rope->reservation_count++];
  *added = (StkReservation){.name = stk_or_abort(strdup(name)), .length = length, .count = count};
  return added;
}
