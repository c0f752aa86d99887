/* The stock file, which has one record on each line, with its lengths in meters:
 *
 *   ROPE     name trim shortest-offcut
 *   REEL     name rope batch length
 *   OFFCUT   name rope batch length
 *   RESERVED name rope length [piece]
 *   RESERVED name rope 2xlength [piece piece]
 *
 * RESERVED lines that share a name are the items of one job.
 * Blank lines and lines that begin with # are skipped. */
#define _XOPEN_SOURCE 700
#include "ropestk.h"

#include <search.h>
#include <stdio.h>
#include <stdlib.h>
#include <string.h>

#define MAX_WORDS 6
#define ITEM_NAME "%s item %zu"
#define BAD_LENGTH "expected a length in meters, such as 12.50, up to 21474836.47"

/* An entry in a search tree of the names that have been read. */
typedef struct {
  const char *text;
  size_t rope, piece;
  size_t items, numbered; /* the reservations with this name, and how many have their numbers */
} Name;

typedef struct {
  Stock *stock;
  void *ropes, *pieces, *reservations;
} Reader;

static int compare_names(const void *a, const void *b) {
  return strcmp(((const Name *)a)->text, ((const Name *)b)->text);
}

static Name *find_name(void *const *tree, const char *text) {
  Name **found = tfind(&(Name){.text = text}, tree, compare_names);
  return found ? *found : NULL;
}

static void add_name(void **tree, Name name) {
  Name *entry = stk_or_abort(malloc(sizeof name));
  *entry = name;
  stk_or_abort(tsearch(entry, tree, compare_names));
}

static void free_names(void **tree) {
  while (*tree) {
    Name *root = *(Name **)*tree;
    tdelete(root, tree, compare_names);
    free(root);
  }
}

static int is_digit(char c) { return c >= '0' && c <= '9'; }

/* Accepts 12, 12.5 and 12.50. */
static int read_length(const char *word, int32_t *length) {
  int64_t centimeters = 0;
  if (!is_digit(*word)) return 0;
  while (is_digit(*word) && centimeters <= INT32_MAX) centimeters = centimeters * 10 + (*word++ - '0') * 100;
  if (word[0] == '.' && is_digit(word[1])) {
    centimeters += (word[1] - '0') * 10;
    word += 2;
    if (is_digit(*word)) centimeters += *word++ - '0';
  }
  if (*word || centimeters > INT32_MAX) return 0;
  *length = (int32_t)centimeters;
  return 1;
}

/* Each of the next four functions returns what's wrong with the record, or NULL. */

static const char *read_rope(Reader *reader, char **words, int count) {
  StkRope rope = {0};
  if (count != 4) return "expected ROPE NAME TRIM SHORTEST-OFFCUT";
  if (find_name(&reader->ropes, words[1])) return "another rope has that name";
  if (!read_length(words[2], &rope.trim) || !read_length(words[3], &rope.shortest_offcut)) return BAD_LENGTH;

  Stock *stock = reader->stock;
  rope.name = stk_or_abort(strdup(words[1]));
  add_name(&reader->ropes, (Name){.text = words[1], .rope = stock->rope_count});
  stock->ropes = stk_grow(stock->ropes, stock->rope_count, sizeof rope);
  stock->ropes[stock->rope_count++] = rope;
  return NULL;
}

static const char *read_piece(Reader *reader, char **words, int count, int is_reel) {
  StkPiece piece = {.is_reel = is_reel};
  if (count != 5) return "expected REEL or OFFCUT, and then NAME ROPE BATCH LENGTH";
  if (find_name(&reader->pieces, words[1])) return "another piece has that name";
  const Name *owner = find_name(&reader->ropes, words[2]);
  if (!owner) return "no ROPE record above has that name";
  if (!read_length(words[4], &piece.length)) return BAD_LENGTH;

  StkRope *rope = &reader->stock->ropes[owner->rope];
  piece.name = stk_or_abort(strdup(words[1]));
  piece.batch = stk_or_abort(strdup(words[3]));
  add_name(&reader->pieces, (Name){.text = words[1], .rope = owner->rope, .piece = rope->piece_count});
  rope->pieces = stk_grow(rope->pieces, rope->piece_count, sizeof piece);
  rope->pieces[rope->piece_count++] = piece;
  return NULL;
}

static const char *read_reservation(Reader *reader, char **words, int count) {
  if (count < 4) return "expected RESERVED NAME ROPE LENGTH";
  const Name *owner = find_name(&reader->ropes, words[2]);
  if (!owner) return "no ROPE record above has that name";
  int is_pair = strncmp(words[3], "2x", 2) == 0, lengths = is_pair ? 2 : 1;
  int32_t length;
  if (!read_length(words[3] + (is_pair ? 2 : 0), &length)) return BAD_LENGTH;
  if (length == 0) return "a reserved length can't be zero";
  if (count != 4 && count != 4 + lengths) return "expected a piece for each length, or none";

  Name *job = find_name(&reader->reservations, words[1]);
  if (job) job->items++;
  else add_name(&reader->reservations, (Name){.text = words[1], .items = 1});

  StkReservation *reservation = stk_reserve(&reader->stock->ropes[owner->rope], words[1], length, lengths);
  for (int i = 4; i < count; i++) {
    const Name *tag = find_name(&reader->pieces, words[i]);
    if (!tag || tag->rope != owner->rope) return "no piece of that rope above has that name";
    reservation->tags[i - 4] = tag->piece;
    reservation->is_tagged = 1;
  }
  return NULL;
}

/* Whether UTF-8 text, which ends in a NUL, begins with a character that could garble the report. */
static int begins_with_control(const char *text) {
  const unsigned char *c = (const unsigned char *)text;
  if (c[0] == 0xc2) return c[1] >= 0x80 && c[1] <= 0x9f;                 /* U+0080 to U+009F */
  if (c[0] == 0xe2 && c[1] == 0x80) return c[2] >= 0xa8 && c[2] <= 0xae; /* U+2028 to U+202E */
  if (c[0] == 0xe2 && c[1] == 0x81) return c[2] >= 0xa6 && c[2] <= 0xa9; /* U+2066 to U+2069 */
  return (c[0] < ' ' && c[0] != '\t') || c[0] == 0x7f;
}

static const char *read_record(Reader *reader, char *line, size_t size) {
  for (size_t i = 0; i < size; i++) {
    if (begins_with_control(line + i)) return "the line has a control character";
  }

  /* One word too many is enough to refuse the record. */
  char *words[MAX_WORDS + 1], *rest, *word = strtok_r(line, " \t", &rest);
  int count = 0;
  for (; word && count <= MAX_WORDS; word = strtok_r(NULL, " \t", &rest)) words[count++] = word;

  if (count == 0 || words[0][0] == '#') return NULL;
  if (strcmp(words[0], "ROPE") == 0) return read_rope(reader, words, count);
  if (strcmp(words[0], "REEL") == 0) return read_piece(reader, words, count, 1);
  if (strcmp(words[0], "OFFCUT") == 0) return read_piece(reader, words, count, 0);
  if (strcmp(words[0], "RESERVED") == 0) return read_reservation(reader, words, count);
  return "expected ROPE, REEL, OFFCUT or RESERVED";
}

/* Gives each item of a job its own name, counting through the ropes in order. */
static void number_items(Reader *reader) {
  for (size_t r = 0; r < reader->stock->rope_count; r++) {
    StkRope *rope = &reader->stock->ropes[r];
    for (size_t i = 0; i < rope->reservation_count; i++) {
      char **name = &rope->reservations[i].name;
      Name *job = find_name(&reader->reservations, *name);
      if (job->items == 1) continue;

      size_t number = ++job->numbered;
      size_t size = (size_t)snprintf(NULL, 0, ITEM_NAME, job->text, number) + 1;
      *name = stk_or_abort(realloc(*name, size));
      snprintf(*name, size, ITEM_NAME, job->text, number);
    }
  }
}

Stock *stk_read(const char *text, size_t size, StkError *error) {
  Reader reader = {.stock = stk_or_abort(calloc(1, sizeof(Stock)))};
  char *copy = stk_or_abort(malloc(size + 1));
  memcpy(copy, text, size);
  copy[size] = '\n';

  *error = (StkError){0};
  for (char *line = copy, *end; line < copy + size && !error->problem; line = end + 1) {
    end = memchr(line, '\n', copy + size + 1 - line);
    size_t line_size = end - line - (end > line && end[-1] == '\r');
    line[line_size] = '\0';
    error->line++;
    error->problem = read_record(&reader, line, line_size);
  }

  if (!error->problem) number_items(&reader);
  free_names(&reader.ropes);
  free_names(&reader.pieces);
  free_names(&reader.reservations);
  free(copy);
  if (!error->problem) return reader.stock;
  stk_free(reader.stock);
  return NULL;
}

#define METERS "%ld.%02ld"
#define IN_METERS(length) (long)(length) / 100, (long)(length) % 100

static void write_reservation(FILE *out, const StkRope *rope, const StkReservation *reservation) {
  const char *count = reservation->count == 2 ? "2x" : "";
  fputs("RESERVED ", out);
  fwrite(reservation->name, 1, strcspn(reservation->name, " "), out); /* without any item number */
  fprintf(out, " %s %s" METERS, rope->name, count, IN_METERS(reservation->length));

  /* A tag can't name a piece that isn't in the file. */
  int is_tagged = reservation->is_tagged;
  for (int i = 0; is_tagged && i < reservation->count; i++) is_tagged = rope->pieces[reservation->tags[i]].length > 0;
  for (int i = 0; is_tagged && i < reservation->count; i++) fprintf(out, " %s", rope->pieces[reservation->tags[i]].name);
  fputc('\n', out);
}

char *stk_write(const Stock *stock) {
  char *text;
  size_t size;
  FILE *out = stk_or_abort(open_memstream(&text, &size));
  for (size_t r = 0; r < stock->rope_count; r++) {
    const StkRope *rope = &stock->ropes[r];
    if (r > 0) fputc('\n', out);
    fprintf(out, "ROPE %s " METERS " " METERS "\n", rope->name, IN_METERS(rope->trim), IN_METERS(rope->shortest_offcut));
    for (size_t i = 0; i < rope->piece_count; i++) {
      const StkPiece *piece = &rope->pieces[i];
      if (piece->length == 0) continue;
      const char *kind = piece->is_reel ? "REEL" : "OFFCUT";
      fprintf(out, "%s %s %s %s " METERS "\n", kind, piece->name, rope->name, piece->batch, IN_METERS(piece->length));
    }
    for (size_t i = 0; i < rope->reservation_count; i++) write_reservation(out, rope, &rope->reservations[i]);
  }
  if (ferror(out) || fclose(out) != 0) abort();
  return text;
}
