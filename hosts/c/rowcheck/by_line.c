// The commands without a key, which hold one line of each file at a time.
#include "commands.h"
#include "report.h"
#include "rows.h"

Status compare_by_line(const rowlit_Schema *schema, const char *first, const char *second) {
  Export left = open_export(first), right = open_export(second);
  Status status = ALL_WELL;
  for (;;) {
    Reading on_left = next_row(&left), on_right = next_row(&right);
    if (on_left == END_OF_FILE && on_right == END_OF_FILE) break;

    if (on_left == WHOLE_ROW && on_right == WHOLE_ROW) {
      status = worse(status, compare_rows(schema, &left.row, &right.row));
      continue;
    }

    Status of_left = check_line(schema, on_left, &left.row);
    Status of_right = check_line(schema, on_right, &right.row);
    if (of_left == TROUBLE || of_right == TROUBLE) {
      status = TROUBLE;
    } else {
      const Row *alone = on_left == WHOLE_ROW ? &left.row : &right.row;
      status = worse(status, print_unpaired(line_label(alone), alone->file_name));
    }
  }

  close_export(&left);
  close_export(&right);
  return status;
}

Status rewrite_file(const rowlit_Schema *schema, const char *name) {
  Export export = open_export(name);
  Status status = ALL_WELL;
  while (status == ALL_WELL) {
    Reading next = next_row(&export);
    if (next == END_OF_FILE) break;
    status = next == WHOLE_ROW ? rewrite_row(schema, &export.row) : report_cut_row(&export.row);
  }

  close_export(&export);
  return status;
}
