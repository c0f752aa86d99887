/* The chandler's rope stock: reels, offcuts and reserved lengths.
 *
 * Lengths are in centimeters. A stock shares nothing with any other, and the module aborts if
 * memory runs out. */
#ifndef ROPESTK_H
#define ROPESTK_H

#include <stddef.h>
#include <stdint.h>

/* What's left of a reel comes off its drum, and becomes an offcut, once it's shorter than this. */
#define STK_REEL_END 2000

typedef struct {
  char *name;
  char *batch;
  int is_reel;    /* otherwise it's an offcut */
  int32_t length; /* 0 once it's used up, since a piece keeps its number */
} StkPiece;

typedef struct {
  char *name; /* one word, or for an item of a job, such as "Gull item 2" */
  int32_t length;
  int count;   /* 1, or 2 for a pair */
  int is_tagged;
  size_t tags[2]; /* the piece for each length. They're kept on file, but nothing here heeds them */
} StkReservation;

typedef struct {
  char *name;
  int32_t trim;
  int32_t shortest_offcut;
  StkPiece *pieces;
  size_t piece_count;
  StkReservation *reservations; /* oldest first */
  size_t reservation_count;
  int64_t sold, scrapped; /* since the file was read */
} StkRope;

typedef struct {
  StkRope *ropes;
  size_t rope_count;
} Stock;

typedef struct {
  size_t piece;
  int32_t length; /* sold */
  int32_t trim;   /* wasted by the cut */
  int32_t stub;   /* left over, and too short to keep */
} StkCut;

typedef struct {
  StkCut *cuts;
  size_t count;
} StkCutList;

typedef struct {
  size_t line;
  const char *problem; /* a constant string */
} StkError;

/* Reads the text of a stock file. Returns NULL and fills in the error if a record is bad. */
Stock *stk_read(const char *text, size_t size, StkError *error);
void stk_free(Stock *stock);

/* Returns the text of a stock file, without the pieces that are used up. The caller frees it. */
char *stk_write(const Stock *stock);

int64_t stk_on_hand(const StkRope *rope);

/* These two abort unless the piece exists and has that much rope. */
void stk_cut(StkRope *rope, StkCut cut);
void stk_write_down(StkRope *rope, size_t piece, int32_t shortfall);

/* Records a reservation, with no tags, whether or not there's rope for it. */
StkReservation *stk_reserve(StkRope *rope, const char *name, int32_t length, int count);

/* Returns NULL if there's none by that name. */
StkReservation *stk_find_reservation(const StkRope *rope, const char *name);
void stk_release(StkRope *rope, StkReservation *reservation);

/* The total on hand, less the total that's reserved. It can be negative. */
int64_t stk_unreserved(const StkRope *rope);

/* Chooses the cuts for `count` lengths, with a list for each, and changes nothing. Returns 0 if the
 * rope runs out. The caller frees each list's cuts either way. */
int stk_pick(const StkRope *rope, int32_t length, int count, StkCutList *lists);

/* Returns the array with room for one more item. It must only ever have grown through this. */
void *stk_grow(void *items, size_t count, size_t item_size);
void *stk_or_abort(void *allocated);

#endif
