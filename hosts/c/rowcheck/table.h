// A hash table of rows.
#pragma once

#include "export.h"

#include <string.h>

// A row and its key, which both point into `bytes`.
typedef struct Entry {
  struct Entry *next;
  Row row;
  rowlit_Bytes key;
  uint8_t bytes[];
} Entry;

// A file's good rows, listed in its order and hashed by key. They're kept in memory, since a pipe
// can only be read once. The number of slots is a power of two, and at least half of them are empty.
typedef struct {
  Entry *first, *last;
  size_t count;
  Entry **slots;
  size_t slot_count;
} Table;

Table new_table(void);
void drop_table(Table *table);

// Returns NULL if no row has the key.
const Entry *find(const Table *table, rowlit_Bytes key);

// Copies in a row, with a key that the table doesn't have yet.
void insert(Table *table, const Row *row, rowlit_Bytes key);

static inline bool are_same_bytes(rowlit_Bytes a, rowlit_Bytes b) {
  return a.size == b.size && memcmp(a.data, b.data, a.size) == 0;
}
