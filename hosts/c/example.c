#include "rowlit.h"

#include <stdio.h>
#include <string.h>

static rowlit_Bytes bytes(const char *s) { return (rowlit_Bytes){(const uint8_t *)s, strlen(s)}; }

static void compare(const rowlit_Schema *schema, const char *row, const char *copy) {
  rowlit_DifferenceListOrCompareError found = rowlit_Schema_compare(schema, bytes(row), bytes(copy));
  if (found.kind == rowlit_DifferenceListOrCompareError_failed) {
    bool is_left = found.failed.kind == rowlit_CompareError_left;
    const rowlit_RowError *error = is_left ? &found.failed.left : &found.failed.right;
    rowlit_Str problem = rowlit_describe(error->problem);
    printf("the %s is damaged at byte %lld: %.*s\n", is_left ? "row" : "copy",
           (long long)error->offset, (int)problem.size, problem.data);
    rowlit_drop_CompareError(&found.failed);
    return;
  }

  if (found.ok.size == 0) puts("equal");
  for (size_t i = 0; i < found.ok.size; i++) {
    rowlit_Text path = found.ok.data[i].path;
    printf("different at %.*s\n", (int)path.size, path.data);
  }
  rowlit_drop_DifferenceList(&found.ok);
}

int main(void) {
  rowlit_SchemaOrFault schema = rowlit_Schema_parse(bytes("id int, lots text[]"));
  if (schema.kind == rowlit_SchemaOrFault_failed) return 2;

  const char *row = "7\t{A1,NULL}";
  compare(&schema.ok, row, "7\t{\"A1\",null}");      // Only the spelling differs.
  compare(&schema.ok, row, "7\t{A1,\"NULL\"}");      // The word NULL isn't a null.
  compare(&schema.ok, row, "7\t{A1,\"never ends}");  // A quote isn't closed.
  rowlit_drop_Schema(&schema.ok);
}
