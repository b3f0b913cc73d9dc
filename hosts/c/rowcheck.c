// A small checker that uses the library. It pairs two files' rows by their line numbers.
// It exits with 0 if all is well, 1 if rows differ, and 2 if something couldn't be read or written.
#include "rowlit.h"

#include <inttypes.h>
#include <stdarg.h>
#include <stdio.h>
#include <stdlib.h>
#include <string.h>

typedef enum { ALL_WELL, DIFFERENT, TROUBLE } Status;

typedef enum { END_OF_FILE, WHOLE_ROW, CUT_ROW } Reading;

typedef struct {
  const char *file_name;
  size_t line;
  rowlit_Bytes text;
} Row;

typedef struct {
  FILE *file;
  char *buffer;
  size_t capacity;
  Row row;
} Export;

static Status worse(Status a, Status b) { return a > b ? a : b; }

static _Noreturn void give_up(const char *name) {
  perror(name);
  exit(TROUBLE);
}

// Stdio drops what it fails to write, so carrying on would join parts of two different lines. All
// output goes through the three functions after this one.
static void check_output(void) {
  if (ferror(stdout)) give_up("standard output");
}

static void put(const uint8_t *data, size_t size) {
  fwrite(data, 1, size, stdout);
  check_output();
}

__attribute__((format(printf, 1, 2))) static void print(const char *format, ...) {
  va_list arguments;
  va_start(arguments, format);
  vprintf(format, arguments);
  va_end(arguments);
  check_output();
}

static void flush_output(void) {
  fflush(stdout);
  check_output();
}

static Export open_export(const char *name) {
  FILE *file = fopen(name, "rb");
  if (!file) give_up(name);
  return (Export){.file = file, .row.file_name = name};
}

static void close_export(Export *export) {
  fclose(export->file);
  free(export->buffer);
}

// Begins the report of a bad row, after the output that came before it.
static void report_position(const Row *row, int64_t offset) {
  flush_output();
  fprintf(stderr, "%s, line %zu, byte %" PRId64 ": ", row->file_name, row->line, offset);
}

// Only a whole row is left in `export->row`. A cut one is reported here, since the library takes a
// row without its line feed, and what's left of it may well decode.
static Reading next_row(Export *export) {
  ssize_t size = getline(&export->buffer, &export->capacity, export->file);
  if (ferror(export->file) || (size < 0 && !feof(export->file))) give_up(export->row.file_name);
  if (size < 0) return END_OF_FILE;

  export->row.line++;
  if (export->buffer[size - 1] != '\n') {
    report_position(&export->row, size);
    fputs("the export is cut short\n", stderr);
    return CUT_ROW;
  }

  export->row.text = (rowlit_Bytes){(const uint8_t *)export->buffer, (size_t)size};
  return WHOLE_ROW;
}

static void report_problem(rowlit_Text path, rowlit_Problem problem) {
  rowlit_Str message = rowlit_describe(problem);
  if (path.size > 0) fprintf(stderr, "%.*s: ", (int)path.size, path.data);
  fprintf(stderr, "%.*s\n", (int)message.size, message.data);
}

static void report_bad_row(const Row *row, const rowlit_RowError *error) {
  report_position(row, error->offset);
  report_problem(error->path, error->problem);
}

// Prints a value as SQL would, so that NULL, '' and 'NULL' look different.
static void print_value(const rowlit_Value *value) {
  rowlit_U8ListOrNoneOrProblem text = rowlit_literal(value);
  if (text.kind == rowlit_U8ListOrNoneOrProblem_failed) {
    print("(too large to show)");
  } else if (!text.ok.is_some) {
    print("NULL");
  } else {
    print("'");
    for (size_t at = 0; at < text.ok.value.size; at++) {
      if (text.ok.value.data[at] == '\'') print("'");
      put(&text.ok.value.data[at], 1);
    }
    print("'");
    rowlit_drop_U8ListOrNone(&text.ok);
  }
}

static Status compare_rows(const rowlit_Schema *schema, const Row *left, const Row *right) {
  rowlit_DifferenceListOrCompareError result =
      rowlit_Schema_compare(schema, left->text, right->text);
  if (result.kind == rowlit_DifferenceListOrCompareError_failed) {
    if (result.failed.kind == rowlit_CompareError_left) {
      report_bad_row(left, &result.failed.left);
    } else {
      report_bad_row(right, &result.failed.right);
    }
    rowlit_drop_CompareError(&result.failed);
    return TROUBLE;
  }

  for (size_t index = 0; index < result.ok.size; index++) {
    const rowlit_Difference *difference = &result.ok.data[index];
    print("line %zu: %.*s: ", left->line, (int)difference->path.size, difference->path.data);
    print_value(&difference->left);
    print(" <> ");
    print_value(&difference->right);
    print("\n");
  }

  Status status = result.ok.size > 0 ? DIFFERENT : ALL_WELL;
  rowlit_drop_DifferenceList(&result.ok);
  return status;
}

static Status compare_files(const rowlit_Schema *schema, const char *first, const char *second) {
  Export left = open_export(first), right = open_export(second);
  Status status = ALL_WELL;
  for (;;) {
    Reading on_left = next_row(&left), on_right = next_row(&right);
    if (on_left == END_OF_FILE && on_right == END_OF_FILE) break;

    if (on_left == CUT_ROW || on_right == CUT_ROW) {
      status = TROUBLE;
    } else if (on_left == WHOLE_ROW && on_right == WHOLE_ROW) {
      status = worse(status, compare_rows(schema, &left.row, &right.row));
    } else {
      const Row *extra = on_left == WHOLE_ROW ? &left.row : &right.row;
      print("line %zu: only in %s\n", extra->line, extra->file_name);
      status = worse(status, DIFFERENT);
    }
  }

  close_export(&left);
  close_export(&right);
  return status;
}

// Makes the `line` that reloads as the values that were read from a row, or else reports why there's
// none. It frees the values.
static bool encode(const rowlit_Schema *schema, const Row *row, rowlit_ValueListOrRowError values,
                   rowlit_U8List *line) {
  if (values.kind == rowlit_ValueListOrRowError_failed) {
    report_bad_row(row, &values.failed);
    rowlit_drop_RowError(&values.failed);
    return false;
  }

  rowlit_U8ListOrEncodeError result =
      rowlit_Schema_encode(schema, (rowlit_ValueSlice){values.ok.data, values.ok.size});
  rowlit_drop_ValueList(&values.ok);
  if (result.kind == rowlit_U8ListOrEncodeError_failed) {
    fprintf(stderr, "%s, line %zu: ", row->file_name, row->line);
    report_problem(result.failed.path, result.failed.problem);
    rowlit_drop_EncodeError(&result.failed);
    return false;
  }

  *line = result.ok;
  return true;
}

static Status rewrite_row(const rowlit_Schema *schema, const Row *row) {
  rowlit_U8List line;
  if (!encode(schema, row, rowlit_Schema_decode(schema, row->text), &line)) return TROUBLE;
  put(line.data, line.size);
  rowlit_drop_U8List(&line);
  return ALL_WELL;
}

// Stops at the first bad row, so that what's written never has a gap in it.
static Status rewrite_file(const rowlit_Schema *schema, const char *name) {
  Export export = open_export(name);
  Status status = ALL_WELL;
  while (status == ALL_WELL) {
    Reading next = next_row(&export);
    if (next == END_OF_FILE) break;
    status = next == WHOLE_ROW ? rewrite_row(schema, &export.row) : TROUBLE;
  }

  close_export(&export);
  return status;
}

int main(int argc, char **argv) {
  bool is_compare = argc == 5 && strcmp(argv[1], "compare") == 0;
  if (!is_compare && !(argc == 4 && strcmp(argv[1], "rewrite") == 0)) {
    fputs("usage: rowcheck compare COLUMNS FILE FILE\n"
          "       rowcheck rewrite COLUMNS FILE\n", stderr);
    return TROUBLE;
  }

  rowlit_SchemaOrFault schema =
      rowlit_Schema_parse((rowlit_Bytes){(const uint8_t *)argv[2], strlen(argv[2])});
  if (schema.kind == rowlit_SchemaOrFault_failed) {
    fprintf(stderr, "columns, byte %" PRId64 ": ", schema.failed.offset);
    report_problem((rowlit_Text){0}, schema.failed.problem);
    return TROUBLE;
  }

  Status status = is_compare ? compare_files(&schema.ok, argv[3], argv[4])
                             : rewrite_file(&schema.ok, argv[3]);
  rowlit_drop_Schema(&schema.ok);
  flush_output();
  return status;
}
