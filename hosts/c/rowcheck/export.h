// Reads an export a line at a time, and gives up if it can't.
#pragma once

#include "rowlit.h"

#include <stdio.h>

typedef enum { END_OF_FILE, WHOLE_ROW, CUT_ROW } Reading;

typedef struct {
  const char *file_name;
  size_t line;
  rowlit_Bytes text;
} Row;

typedef struct {
  FILE *file;
  char *buffer;
  size_t capacity;
  Row row;
} Export;

Export open_export(const char *name);
void close_export(Export *export);

// Call this before reading any row. It peeks at the first byte, since a pipe has no size.
bool is_empty(Export *export);

// Leaves the line in `export->row`. A cut one mustn't be given to the library, since that takes a
// row without its line feed, and what's left of it may well decode.
Reading next_row(Export *export);
