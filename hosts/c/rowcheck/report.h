// Puts errors and differences into words.
#pragma once

#include "export.h"
#include "output.h"

// ---- Errors, which go to standard error. A Status is always TROUBLE. ----

Status report_cut_row(const Row *row);
void report_bad_row(const Row *row, const rowlit_RowError *error);

// This one also drops its error.
Status report_unwritable(const Row *row, rowlit_EncodeError *error);

Status report_bad_declaration(const char *what, rowlit_Fault fault);

// ---- Differences, which go to standard output ----

// What a report calls a row, which is its line number, or else its key's names and values.
typedef struct {
  enum { LINE_LABEL, KEY_LABEL } kind;
  union {
    size_t line;
    struct {
      rowlit_TextList names;
      rowlit_ValueList values;
    };
  };
} Label;

static inline Label line_label(const Row *row) {
  return (Label){.kind = LINE_LABEL, .line = row->line};
}

// Each of these drops its label, and returns DIFFERENT.
Status print_unpaired(Label label, const char *file_name);
Status print_differences(Label label, const rowlit_DifferenceList *differences);
