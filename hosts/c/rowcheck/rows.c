// Decodes, compares and encodes rows with the library. Start here to see how it's called, and how each
// result and failure is dropped.
#include "rows.h"
#include "report.h"

// Gives a row's values, for the caller to drop, or else reports the row and returns false.
static bool decode_row(const rowlit_Schema *schema, const Row *row, rowlit_ValueList *values) {
  rowlit_ValueListOrRowError result = rowlit_Schema_decode(schema, row->text);
  if (result.kind == rowlit_ValueListOrRowError_failed) {
    report_bad_row(row, &result.failed);
    rowlit_drop_RowError(&result.failed);
    return false;
  }

  *values = result.ok;
  return true;
}

Status check_line(const rowlit_Schema *schema, Reading reading, const Row *row) {
  if (reading == END_OF_FILE) return ALL_WELL;
  if (reading == CUT_ROW) return report_cut_row(row);

  rowlit_ValueList values;
  if (!decode_row(schema, row, &values)) return TROUBLE;
  rowlit_drop_ValueList(&values);
  return ALL_WELL;
}

Status compare_rows(const rowlit_Schema *schema, const Row *left, const Row *right) {
  rowlit_DifferenceListOrCompareError result =
      rowlit_Schema_compare(schema, left->text, right->text);
  if (result.kind == rowlit_DifferenceListOrCompareError_failed) {
    if (result.failed.kind == rowlit_CompareError_left) {
      report_bad_row(left, &result.failed.left);
      check_line(schema, WHOLE_ROW, right);  // The library stops at the first damaged row.
    } else {
      report_bad_row(right, &result.failed.right);
    }
    rowlit_drop_CompareError(&result.failed);
    return TROUBLE;
  }

  Status status = result.ok.size > 0 ? print_differences(line_label(left), &result.ok) : ALL_WELL;
  rowlit_drop_DifferenceList(&result.ok);
  return status;
}

Encoded encode_and_drop(const rowlit_Schema *schema, rowlit_ValueList *values) {
  Encoded encoded = rowlit_Schema_encode(schema, (rowlit_ValueSlice){values->data, values->size});
  rowlit_drop_ValueList(values);
  return encoded;
}

Status rewrite_row(const rowlit_Schema *schema, const Row *row) {
  rowlit_ValueList values;
  if (!decode_row(schema, row, &values)) return TROUBLE;

  Encoded line = encode_and_drop(schema, &values);
  if (line.kind == rowlit_U8ListOrEncodeError_failed) return report_unwritable(row, &line.failed);
  put(line.ok.data, line.ok.size);
  rowlit_drop_U8List(&line.ok);
  return ALL_WELL;
}
