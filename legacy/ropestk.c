/* Keeps the stock records. */
#define _XOPEN_SOURCE 700
#include "ropestk.h"

#include <stdlib.h>
#include <string.h>

void *stk_or_abort(void *allocated) {
  if (!allocated) abort();
  return allocated;
}

void *stk_grow(void *items, size_t count, size_t item_size) {
  /* The room doubles each time that the count reaches a power of two. */
  if (count & (count - 1)) return items;
  return stk_or_abort(realloc(items, (count ? 2 * count : 1) * item_size));
}

void stk_free(Stock *stock) {
  for (size_t r = 0; r < stock->rope_count; r++) {
    StkRope *rope = &stock->ropes[r];
    for (size_t i = 0; i < rope->piece_count; i++) {
      free(rope->pieces[i].name);
      free(rope->pieces[i].batch);
    }
    for (size_t i = 0; i < rope->reservation_count; i++) free(rope->reservations[i].name);
    free(rope->pieces);
    free(rope->reservations);
    free(rope->name);
  }
  free(stock->ropes);
  free(stock);
}

int64_t stk_on_hand(const StkRope *rope) {
  int64_t total = 0;
  for (size_t i = 0; i < rope->piece_count; i++) total += rope->pieces[i].length;
  return total;
}

static void shorten(StkRope *rope, size_t number, int64_t by) {
  if (number >= rope->piece_count || by > rope->pieces[number].length) abort();
  StkPiece *piece = &rope->pieces[number];
  piece->length -= by;
  if (piece->length < STK_REEL_END) piece->is_reel = 0;
}

void stk_cut(StkRope *rope, StkCut cut) {
  int64_t scrap = (int64_t)cut.trim + cut.stub;
  shorten(rope, cut.piece, cut.length + scrap);
  rope->sold += cut.length;
  rope->scrapped += scrap;
}

void stk_write_down(StkRope *rope, size_t piece, int32_t shortfall) { shorten(rope, piece, shortfall); }

StkReservation *stk_reserve(StkRope *rope, const char *name, int32_t length, int count) {
  rope->reservations = stk_grow(rope->reservations, rope->reservation_count, sizeof(StkReservation));
  StkReservation *added = &rope->reservations[rope->reservation_count++];
  *added = (StkReservation){.name = stk_or_abort(strdup(name)), .length = length, .count = count};
  return added;
}

StkReservation *stk_find_reservation(const StkRope *rope, const char *name) {
  for (size_t i = 0; i < rope->reservation_count; i++) {
    if (strcmp(rope->reservations[i].name, name) == 0) return &rope->reservations[i];
  }
  return NULL;
}

void stk_release(StkRope *rope, StkReservation *reservation) {
  size_t later = rope->reservations + --rope->reservation_count - reservation;
  free(reservation->name);
  memmove(reservation, reservation + 1, later * sizeof *reservation);
}
