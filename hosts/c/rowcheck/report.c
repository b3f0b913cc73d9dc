#include "report.h"
#include "sql.h"

#include <inttypes.h>

// ---- Errors ----

// Begins the report of a bad row, after the output that came before it.
static void report_position(const Row *row, int64_t offset) {
  flush_output();
  fprintf(stderr, "%s, line %zu, byte %" PRId64 ": ", row->file_name, row->line, offset);
}

Status report_cut_row(const Row *row) {
  report_position(row, (int64_t)row->text.size);
  fputs("the export is cut short\n", stderr);
  return TROUBLE;
}

static void report_problem(rowlit_Text path, rowlit_Problem problem) {
  rowlit_Str message = rowlit_describe(problem);
  if (path.size > 0) fprintf(stderr, "%.*s: ", (int)path.size, path.data);
  fprintf(stderr, "%.*s\n", (int)message.size, message.data);
}

void report_bad_row(const Row *row, const rowlit_RowError *error) {
  report_position(row, error->offset);
  report_problem(error->path, error->problem);
}

Status report_unwritable(const Row *row, rowlit_EncodeError *error) {
  fprintf(stderr, "%s, line %zu: ", row->file_name, row->line);
  report_problem(error->path, error->problem);
  rowlit_drop_EncodeError(error);
  return TROUBLE;
}

Status report_bad_declaration(const char *what, rowlit_Fault fault) {
  fprintf(stderr, "%s, byte %" PRId64 ": ", what, fault.offset);
  report_problem((rowlit_Text){0}, fault.problem);
  return TROUBLE;
}

// ---- Differences ----

static void print_label(const Label *label) {
  if (label->kind == LINE_LABEL) {
    print("line %zu", label->line);
    return;
  }

  for (size_t index = 0; index < label->names.size; index++) {
    rowlit_Text name = label->names.data[index];
    print("%s%.*s=", index > 0 ? ", " : "", (int)name.size, name.data);
    print_value(&label->values.data[index]);
  }
}

static void drop_label(Label *label) {
  if (label->kind == LINE_LABEL) return;
  rowlit_drop_TextList(&label->names);
  rowlit_drop_ValueList(&label->values);
}

Status print_unpaired(Label label, const char *file_name) {
  print_label(&label);
  print(": only in %s\n", file_name);
  drop_label(&label);
  return DIFFERENT;
}

Status print_differences(Label label, const rowlit_DifferenceList *differences) {
  for (size_t index = 0; index < differences->size; index++) {
    const rowlit_Difference *difference = &differences->data[index];
    print_label(&label);
    print(": %.*s: ", (int)difference->path.size, difference->path.data);
    print_value(&difference->left);
    print(" <> ");
    print_value(&difference->right);
    print("\n");
  }

  drop_label(&label);
  return DIFFERENT;
}
