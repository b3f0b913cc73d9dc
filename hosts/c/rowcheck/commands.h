// rowcheck's commands, which are in by_line.c, by_key.c and repair.c.
#pragma once

#include "export.h"
#include "output.h"

Status compare_by_line(const rowlit_Schema *schema, const char *first, const char *second);

// Stops at the first bad row, so that what's written never has a gap in it.
Status rewrite_file(const rowlit_Schema *schema, const char *name);

// What a command with a key is given. It closes both exports.
typedef struct {
  const rowlit_Schema *schema;
  const rowlit_Key *key;
  Export main, copy;
} KeyedJob;

Status compare_by_key(KeyedJob job);
Status print_reload(KeyedJob job);
Status print_surplus(KeyedJob job);
