#include "sql.h"
#include "output.h"

static bool is_control(uint8_t byte) { return byte < 32 || byte == 127; }

static bool has_control(const uint8_t *data, size_t size) {
  for (size_t at = 0; at < size; at++) {
    if (is_control(data[at])) return true;
  }

  return false;
}

static void print_control(uint8_t byte) {
  switch (byte) {
    case '\n': print("\\n"); break;
    case '\r': print("\\r"); break;
    case '\t': print("\\t"); break;
    default: print("\\x%02x", byte);
  }
}

// A control byte could split a report's line or act on a terminal, so text that has one is printed as
// SQL's E'...'. A byte that's doubled ends one run of bytes and begins the next.
static void print_quoted(const uint8_t *data, size_t size) {
  bool uses_backslashes = has_control(data, size);
  if (uses_backslashes) print("E");

  size_t start = 0;
  put((const uint8_t *)"'", 1);
  for (size_t at = 0; at < size; at++) {
    if (data[at] == '\'' || (uses_backslashes && data[at] == '\\')) {
      put(data + start, at + 1 - start);
      start = at;
    } else if (is_control(data[at])) {
      put(data + start, at - start);
      print_control(data[at]);
      start = at + 1;
    }
  }

  if (start < size) put(data + start, size - start);
  put((const uint8_t *)"'", 1);
}

void print_value(const rowlit_Value *value) {
  rowlit_U8ListOrNoneOrProblem text = rowlit_literal(value);
  if (text.kind == rowlit_U8ListOrNoneOrProblem_failed) {
    print("(too large to show)");
  } else if (!text.ok.is_some) {
    print("NULL");
  } else {
    print_quoted(text.ok.value.data, text.ok.value.size);
    rowlit_drop_U8ListOrNone(&text.ok);
  }
}
