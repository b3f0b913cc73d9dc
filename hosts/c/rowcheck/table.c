#include "table.h"
#include "output.h"

#include <stdlib.h>
#include <string.h>

// This is FNV-1a, with its high bits folded in, since they're the better mixed.
static uint64_t hash(rowlit_Bytes key) {
  uint64_t state = 0xcbf29ce484222325;
  for (size_t at = 0; at < key.size; at++) state = (state ^ key.data[at]) * 0x100000001b3;
  return state ^ (state >> 32);
}

// Returns the slot that has this key, or else the empty one where it belongs.
static Entry **slot_for(const Table *table, rowlit_Bytes key) {
  for (uint64_t at = hash(key);; at++) {
    Entry **slot = &table->slots[at & (table->slot_count - 1)];
    if (!*slot || are_same_bytes((*slot)->key, key)) return slot;
  }
}

const Entry *find(const Table *table, rowlit_Bytes key) { return *slot_for(table, key); }

static void resize(Table *table, size_t slot_count) {
  free(table->slots);
  table->slots = allocated(calloc(slot_count, sizeof *table->slots));
  table->slot_count = slot_count;
  for (Entry *entry = table->first; entry; entry = entry->next) *slot_for(table, entry->key) = entry;
}

Table new_table(void) {
  Table table = {0};
  resize(&table, 16);
  return table;
}

void insert(Table *table, const Row *row, rowlit_Bytes key) {
  Entry *entry = allocated(malloc(sizeof *entry + key.size + row->text.size));
  *entry = (Entry){.row = *row, .key = key};
  entry->key.data = memcpy(entry->bytes, key.data, key.size);
  entry->row.text.data = memcpy(entry->bytes + key.size, row->text.data, row->text.size);

  *(table->last ? &table->last->next : &table->first) = entry;
  table->last = entry;
  *slot_for(table, key) = entry;
  if (++table->count > table->slot_count / 2) resize(table, table->slot_count * 2);
}

void drop_table(Table *table) {
  for (Entry *entry = table->first, *next; entry; entry = next) {
    next = entry->next;
    free(entry);
  }

  free(table->slots);
}
