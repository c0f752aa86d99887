/* The old choice of where to cut.
 *
 * It goes by totals. A length comes off the first reel that's long enough. If there's none, as much
 * as possible comes off the longest piece, and the rest is chosen in the same way, however many
 * pieces that takes. So the last part comes off the first reel that's long enough for it, if there
 * is one. Batches aren't looked at. */
#include "ropestk.h"

#include <stdlib.h>

int64_t stk_unreserved(const StkRope *rope) {
  int64_t total = stk_on_hand(rope);
  for (size_t i = 0; i < rope->reservation_count; i++) {
    total -= (int64_t)rope->reservations[i].length * rope->reservations[i].count;
  }
  return total;
}

static size_t next_piece(const StkRope *rope, const int32_t *left, int32_t wanted) {
  size_t longest = 0;
  for (size_t i = 0; i < rope->piece_count; i++) {
    if (rope->pieces[i].is_reel && left[i] >= wanted) return i;
    if (left[i] > left[longest]) longest = i;
  }
  return longest;
}

static int32_t smaller(int32_t a, int32_t b) { return a < b ? a : b; }

static int pick_length(const StkRope *rope, int32_t *left, int32_t wanted, StkCutList *list) {
  while (wanted > 0) {
    StkCut cut = {.piece = next_piece(rope, left, wanted)};
    int32_t *rest = &left[cut.piece];
    if (*rest == 0) return 0;

    *rest -= cut.length = smaller(wanted, *rest);
    *rest -= cut.trim = smaller(rope->trim, *rest);
    *rest -= cut.stub = *rest < rope->shortest_offcut ? *rest : 0;
    wanted -= cut.length;
    list->cuts = stk_grow(list->cuts, list->count, sizeof cut);
    list->cuts[list->count++] = cut;
  }
  return 1;
}

int stk_pick(const StkRope *rope, int32_t length, int count, StkCutList *lists) {
  for (int i = 0; i < count; i++) lists[i] = (StkCutList){0};
  if (rope->piece_count == 0) return 0;

  int32_t *left = stk_or_abort(malloc(rope->piece_count * sizeof *left));
  for (size_t i = 0; i < rope->piece_count; i++) left[i] = rope->pieces[i].length;
  int is_found = 1;
  for (int i = 0; i < count && is_found; i++) is_found = pick_length(rope, left, length, &lists[i]);
  free(left);
  return is_found;
}
