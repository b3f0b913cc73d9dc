// Pairs two exports' rows by key.
#pragma once

#include "commands.h"
#include "table.h"

// Both exports' good rows. `status` is TROUBLE if either had a bad one.
typedef struct {
  const rowlit_Schema *schema;
  const rowlit_Key *key;
  Table main, copy;
  Status status;
} Tables;

// Reports MAIN's bad rows, and then COPY's.
Tables load_tables(KeyedJob job);

void drop_tables(Tables *tables);

// A row is only kept in a table if it decoded to give its key, so decoding it again can't fail.
rowlit_ValueList values_of_kept_row(rowlit_ValueListOrRowError values);

// Nor can comparing two such rows.
rowlit_DifferenceList compare_kept_rows(const rowlit_Schema *schema, const Row *row,
                                        const Row *copy);
