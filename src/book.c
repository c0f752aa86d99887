// The glue between book.stet and the stock module. A Book is that module's Stock.
// files: legacy
// cc: -Ilegacy legacy/ropestk.c legacy/stkfile.c
#include "ropestk.h"
#include "stet.h"

static void book_free_Book(Book *self) { stk_free((Stock *)self); }

static StetOutcome book_Book_open(Text records, StetOutcome ok(Book *result)) {
  StkError error;
  Stock *stock = stk_read(records.data, records.size, &error);
  if (!stock) return fail_with_BadRecord((BadRecord){.line = error.line, .problem = stet_string(error.problem)});
  return ok((Book *)stock);
}

static Piece copy_piece(const StkPiece *piece) {
  return (Piece){
    .name = stet_string(piece->name),
    .batch = stet_string(piece->batch),
    .is_reel = piece->is_reel,
    .length = piece->length,
  };
}

static Reservation copy_reservation(const StkReservation *reservation) {
  Reservation copy = {
    .name = stet_string(reservation->name),
    .demand = {.length = reservation->length, .is_pair = reservation->count == 2},
  };
  for (int i = 0; reservation->is_tagged && i < reservation->count; i++) stet_push(&copy.pieces, reservation->tags[i]);
  return copy;
}

static Rope copy_rope(const StkRope *rope) {
  Rope copy = {.name = stet_string(rope->name), .trim = rope->trim, .shortest_offcut = rope->shortest_offcut};
  for (size_t i = 0; i < rope->piece_count; i++) stet_push(&copy.pieces, copy_piece(&rope->pieces[i]));
  for (size_t i = 0; i < rope->reservation_count; i++) {
    stet_push(&copy.reservations, copy_reservation(&rope->reservations[i]));
  }
  return copy;
}

static RopeList book_Book_ropes(Book *self) {
  const Stock *stock = (Stock *)self;
  RopeList ropes = {0};
  for (size_t i = 0; i < stock->rope_count; i++) stet_push(&ropes, copy_rope(&stock->ropes[i]));
  return ropes;
}
