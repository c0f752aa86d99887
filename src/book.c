// The glue between book.stet and the stock module. A Book is that module's Stock.
// files: legacy
// cc: -Ilegacy legacy/ropestk.c legacy/stkfile.c legacy/stkpick.c
#include <stdlib.h>
#include "ropestk.h"
#include "stet.h"

static void book_free_Book(Book *self) { stk_free((Stock *)self); }

static StetOutcome book_Book_open(Text records, StetOutcome ok(Book *result)) {
  StkError error;
  Stock *stock = stk_read(records.data, records.size, &error);
  if (!stock) return fail_with_BadRecord((BadRecord){.line = error.line, .problem = stet_string(error.problem)});
  return ok((Book *)stock);
}

static Piece copy_piece(const StkPiece *piece) {
  return (Piece){
    .name = stet_string(piece->name),
    .batch = stet_string(piece->batch),
    .is_reel = piece->is_reel,
    .length = piece->length,
  };
}

static Reservation copy_reservation(const StkReservation *reservation) {
  Reservation copy = {
    .name = stet_string(reservation->name),
    .demand = {.length = reservation->length, .is_pair = reservation->count == 2},
  };
  for (int i = 0; reservation->is_tagged && i < reservation->count; i++) stet_push(&copy.pieces, reservation->tags[i]);
  return copy;
}

static Rope copy_rope(const StkRope *rope) {
  Rope copy = {.name = stet_string(rope->name), .trim = rope->trim, .shortest_offcut = rope->shortest_offcut};
  for (size_t i = 0; i < rope->piece_count; i++) stet_push(&copy.pieces, copy_piece(&rope->pieces[i]));
  for (size_t i = 0; i < rope->reservation_count; i++) {
    stet_push(&copy.reservations, copy_reservation(&rope->reservations[i]));
  }
  return copy;
}

static RopeList book_Book_ropes(Book *self) {
  const Stock *stock = (Stock *)self;
  RopeList ropes = {0};
  for (size_t i = 0; i < stock->rope_count; i++) stet_push(&ropes, copy_rope(&stock->ropes[i]));
  return ropes;
}

static Text book_Book_text(Book *self) {
  char *written = stk_write((Stock *)self);
  Text text = stet_string(written);
  free(written);
  return text;
}

// Only a bug in the caller can make these two abort, which it sees as a panic.
static StkRope *rope_at(Book *self, size_t rope) {
  Stock *stock = (Stock *)self;
  if (rope >= stock->rope_count) abort();
  return &stock->ropes[rope];
}

static StkReservation *reservation_named(StkRope *rope, Text name) {
  return stk_or_abort(stk_find_reservation(rope, name.data));
}

static Totals book_Book_totals(Book *self, int64_t rope) {
  const StkRope *found = rope_at(self, rope);
  return (Totals){.sold = found->sold, .scrapped = found->scrapped, .remaining = stk_on_hand(found)};
}

static int64_t book_Book_length(Book *self, int64_t rope, int64_t piece) {
  const StkRope *found = rope_at(self, rope);
  if ((size_t)piece >= found->piece_count) abort();
  return found->pieces[piece].length;
}

static DemandOrNone book_Book_reservation(Book *self, int64_t rope, Text name) {
  const StkReservation *found = stk_find_reservation(rope_at(self, rope), name.data);
  if (!found) return (DemandOrNone){0};
  return (DemandOrNone){.is_some = true, .value = {.length = found->length, .is_pair = found->count == 2}};
}

static void book_Book_cut(Book *self, int64_t rope, Cut cut) {
  stk_cut(rope_at(self, rope), (StkCut){.piece = cut.piece, .length = cut.length, .trim = cut.trim, .stub = cut.stub});
}

static void book_Book_write_down(Book *self, int64_t rope, int64_t piece, int64_t shortfall) {
  stk_write_down(rope_at(self, rope), piece, shortfall);
}

static void book_Book_reserve(Book *self, int64_t rope, Text name, Demand demand) {
  stk_reserve(rope_at(self, rope), name.data, demand.length, demand.is_pair ? 2 : 1);
}

static void book_Book_tag(Book *self, int64_t rope, Text name, IntList pieces) {
  StkRope *found = rope_at(self, rope);
  StkReservation *reservation = reservation_named(found, name);
  reservation->is_tagged = pieces.size > 0;
  if (reservation->is_tagged && pieces.size != (size_t)reservation->count) abort();
  for (size_t i = 0; i < pieces.size; i++) {
    if ((size_t)pieces.data[i] >= found->piece_count) abort();
    reservation->tags[i] = pieces.data[i];
  }
}

static void book_Book_release(Book *self, int64_t rope, Text name) {
  StkRope *found = rope_at(self, rope);
  stk_release(found, reservation_named(found, name));
}

static int64_t book_Book_unreserved(Book *self, int64_t rope) { return stk_unreserved(rope_at(self, rope)); }

static CutListList book_Book_old_choice(Book *self, int64_t rope, Demand demand) {
  int count = demand.is_pair ? 2 : 1;
  StkCutList picked[2];
  int is_found = stk_pick(rope_at(self, rope), demand.length, count, picked);

  CutListList lengths = {0};
  for (int i = 0; i < count; i++) {
    CutList cuts = {0};
    for (size_t j = 0; j < picked[i].count; j++) {
      StkCut cut = picked[i].cuts[j];
      stet_push(&cuts, (Cut){.piece = cut.piece, .length = cut.length, .trim = cut.trim, .stub = cut.stub});
    }
    if (is_found) stet_push(&lengths, cuts);
    free(picked[i].cuts);
  }
  return lengths;
}
