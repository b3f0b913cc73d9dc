// What rowcheck does with a single row, or a pair.
#pragma once

#include "export.h"
#include "output.h"

// Reports a line if it's cut or damaged. It's for those that `rowlit_Schema_compare` doesn't check.
Status check_line(const rowlit_Schema *schema, Reading reading, const Row *row);

// Prints two rows' differences under their line number, or reports each one that's damaged.
Status compare_rows(const rowlit_Schema *schema, const Row *left, const Row *right);

// Prints a row for reloading, or reports why it can't.
Status rewrite_row(const rowlit_Schema *schema, const Row *row);

// A row that reloads as some values, or else why there's none.
typedef rowlit_U8ListOrEncodeError Encoded;

Encoded encode_and_drop(const rowlit_Schema *schema, rowlit_ValueList *values);
