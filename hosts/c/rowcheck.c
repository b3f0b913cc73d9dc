// A small checker that uses the library. It pairs two files' rows by line number or by key.
// It exits with 0 if all is well, 1 if `compare` finds that rows differ, and 2 if something couldn't
// be read or written.
#include "rowlit.h"

#include <assert.h>
#include <errno.h>
#include <inttypes.h>
#include <pthread.h>
#include <stdarg.h>
#include <stdio.h>
#include <stdlib.h>
#include <string.h>

typedef enum { ALL_WELL, DIFFERENT, TROUBLE } Status;

typedef enum { END_OF_FILE, WHOLE_ROW, CUT_ROW } Reading;

typedef struct {
  const char *file_name;
  size_t line;
  rowlit_Bytes text;
} Row;

typedef struct {
  FILE *file;
  char *buffer;
  size_t capacity;
  Row row;
} Export;

static Status worse(Status a, Status b) { return a > b ? a : b; }

static _Noreturn void give_up(const char *name) {
  perror(name);
  exit(TROUBLE);
}

// Stdio drops what it fails to write, so carrying on would join parts of two different lines. All
// output goes through the three functions after this one.
static void check_output(void) {
  if (ferror(stdout)) give_up("standard output");
}

static void put(const uint8_t *data, size_t size) {
  fwrite(data, 1, size, stdout);
  check_output();
}

__attribute__((format(printf, 1, 2))) static void print(const char *format, ...) {
  va_list arguments;
  va_start(arguments, format);
  vprintf(format, arguments);
  va_end(arguments);
  check_output();
}

static void flush_output(void) {
  fflush(stdout);
  check_output();
}

static Export open_export(const char *name) {
  FILE *file = fopen(name, "rb");
  if (!file) give_up(name);
  return (Export){.file = file, .row.file_name = name};
}

static void close_export(Export *export) {
  fclose(export->file);
  free(export->buffer);
}

// Whether there's a byte left to read. It's peeked at, since a pipe has no size.
static bool has_more(Export *export) {
  int byte = getc(export->file);
  if (ferror(export->file)) give_up(export->row.file_name);
  return ungetc(byte, export->file) != EOF;
}

// Begins the report of a bad row, after the output that came before it.
static void report_position(const Row *row, int64_t offset) {
  flush_output();
  fprintf(stderr, "%s, line %zu, byte %" PRId64 ": ", row->file_name, row->line, offset);
}

// Leaves the line in `export->row`. A cut one mustn't be given to the library, since that takes a
// row without its line feed, and what's left of it may well decode.
static Reading next_row(Export *export) {
  ssize_t size = getline(&export->buffer, &export->capacity, export->file);
  if (ferror(export->file) || (size < 0 && !feof(export->file))) give_up(export->row.file_name);
  if (size < 0) return END_OF_FILE;

  export->row.line++;
  export->row.text = (rowlit_Bytes){(const uint8_t *)export->buffer, (size_t)size};
  return export->buffer[size - 1] == '\n' ? WHOLE_ROW : CUT_ROW;
}

static Status report_cut_row(const Row *row) {
  report_position(row, (int64_t)row->text.size);
  fputs("the export is cut short\n", stderr);
  return TROUBLE;
}

static void report_problem(rowlit_Text path, rowlit_Problem problem) {
  rowlit_Str message = rowlit_describe(problem);
  if (path.size > 0) fprintf(stderr, "%.*s: ", (int)path.size, path.data);
  fprintf(stderr, "%.*s\n", (int)message.size, message.data);
}

static void report_bad_row(const Row *row, const rowlit_RowError *error) {
  report_position(row, error->offset);
  report_problem(error->path, error->problem);
}

// Reports a line if it's cut or damaged. It's for those that `rowlit_Schema_compare` doesn't check.
static Status check_line(const rowlit_Schema *schema, Reading reading, const Row *row) {
  if (reading == END_OF_FILE) return ALL_WELL;
  if (reading == CUT_ROW) return report_cut_row(row);

  rowlit_ValueListOrRowError values = rowlit_Schema_decode(schema, row->text);
  if (values.kind == rowlit_ValueListOrRowError_failed) {
    report_bad_row(row, &values.failed);
    rowlit_drop_RowError(&values.failed);
    return TROUBLE;
  }

  rowlit_drop_ValueList(&values.ok);
  return ALL_WELL;
}

static bool is_control(uint8_t byte) { return byte < 32 || byte == 127; }

static bool has_control(const uint8_t *data, size_t size) {
  for (size_t at = 0; at < size; at++) {
    if (is_control(data[at])) return true;
  }

  return false;
}

static void print_control(uint8_t byte) {
  switch (byte) {
    case '\n': print("\\n"); break;
    case '\r': print("\\r"); break;
    case '\t': print("\\t"); break;
    default: print("\\x%02x", byte);
  }
}

// A control byte could split a report's line or act on a terminal, so text that has one is printed as
// SQL's E'...'. A byte that's doubled ends one run of bytes and begins the next.
static void print_quoted(const uint8_t *data, size_t size) {
  bool uses_backslashes = has_control(data, size);
  if (uses_backslashes) print("E");

  size_t start = 0;
  put((const uint8_t *)"'", 1);
  for (size_t at = 0; at < size; at++) {
    if (data[at] == '\'' || (uses_backslashes && data[at] == '\\')) {
      put(data + start, at + 1 - start);
      start = at;
    } else if (is_control(data[at])) {
      put(data + start, at - start);
      print_control(data[at]);
      start = at + 1;
    }
  }

  if (start < size) put(data + start, size - start);
  put((const uint8_t *)"'", 1);
}

// Prints a value as SQL would, so that NULL, '' and 'NULL' look different.
static void print_value(const rowlit_Value *value) {
  rowlit_U8ListOrNoneOrProblem text = rowlit_literal(value);
  if (text.kind == rowlit_U8ListOrNoneOrProblem_failed) {
    print("(too large to show)");
  } else if (!text.ok.is_some) {
    print("NULL");
  } else {
    print_quoted(text.ok.value.data, text.ok.value.size);
    rowlit_drop_U8ListOrNone(&text.ok);
  }
}

// What a report calls a row. That's its line number, unless there's a key to give names and values.
typedef struct {
  size_t line;
  rowlit_TextList names;
  rowlit_ValueList values;
} Label;

// A row is only kept in a table if it has a key, so decoding it again can't fail.
static rowlit_ValueList values_of_kept_row(rowlit_ValueListOrRowError values) {
  assert(values.kind == rowlit_ValueListOrRowError_ok);
  return values.ok;
}

static Label label_of(const rowlit_Key *key, const Row *row) {
  if (!key) return (Label){.line = row->line};
  rowlit_ValueList values = values_of_kept_row(rowlit_Key_decode(key, row->text));
  return (Label){.names = rowlit_Key_names(key), .values = values};
}

static void print_label(const Label *label) {
  if (label->names.size == 0) print("line %zu", label->line);
  for (size_t index = 0; index < label->names.size; index++) {
    rowlit_Text name = label->names.data[index];
    print("%s%.*s=", index > 0 ? ", " : "", (int)name.size, name.data);
    print_value(&label->values.data[index]);
  }
}

static void drop_label(Label *label) {
  if (label->names.size == 0) return;
  rowlit_drop_TextList(&label->names);
  rowlit_drop_ValueList(&label->values);
}

// Here and in `compare_rows`, `key` is NULL if rows are paired by line number.
static Status print_unpaired(const rowlit_Key *key, const Row *row) {
  Label label = label_of(key, row);
  print_label(&label);
  print(": only in %s\n", row->file_name);
  drop_label(&label);
  return DIFFERENT;
}

static Status compare_rows(const rowlit_Schema *schema, const rowlit_Key *key, const Row *left,
                           const Row *right) {
  rowlit_DifferenceListOrCompareError result =
      rowlit_Schema_compare(schema, left->text, right->text);
  if (result.kind == rowlit_DifferenceListOrCompareError_failed) {
    if (result.failed.kind == rowlit_CompareError_left) {
      report_bad_row(left, &result.failed.left);
      check_line(schema, WHOLE_ROW, right);  // The library stops at the first damaged row.
    } else {
      report_bad_row(right, &result.failed.right);
    }
    rowlit_drop_CompareError(&result.failed);
    return TROUBLE;
  }

  Label label = result.ok.size > 0 ? label_of(key, left) : (Label){0};
  for (size_t index = 0; index < result.ok.size; index++) {
    const rowlit_Difference *difference = &result.ok.data[index];
    print_label(&label);
    print(": %.*s: ", (int)difference->path.size, difference->path.data);
    print_value(&difference->left);
    print(" <> ");
    print_value(&difference->right);
    print("\n");
  }

  Status status = result.ok.size > 0 ? DIFFERENT : ALL_WELL;
  drop_label(&label);
  rowlit_drop_DifferenceList(&result.ok);
  return status;
}

static Status compare_files(const rowlit_Schema *schema, const char *first, const char *second) {
  Export left = open_export(first), right = open_export(second);
  Status status = ALL_WELL;
  for (;;) {
    Reading on_left = next_row(&left), on_right = next_row(&right);
    if (on_left == END_OF_FILE && on_right == END_OF_FILE) break;

    if (on_left == WHOLE_ROW && on_right == WHOLE_ROW) {
      status = worse(status, compare_rows(schema, NULL, &left.row, &right.row));
      continue;
    }

    Status of_left = check_line(schema, on_left, &left.row);
    Status of_right = check_line(schema, on_right, &right.row);
    if (of_left == TROUBLE || of_right == TROUBLE) {
      status = TROUBLE;
    } else {
      status = worse(status, print_unpaired(NULL, on_left == WHOLE_ROW ? &left.row : &right.row));
    }
  }

  close_export(&left);
  close_export(&right);
  return status;
}

// A row that reloads as some values, or else why there's none.
typedef rowlit_U8ListOrEncodeError Encoded;

static Encoded encode_and_drop(const rowlit_Schema *schema, rowlit_ValueList *values) {
  Encoded encoded = rowlit_Schema_encode(schema, (rowlit_ValueSlice){values->data, values->size});
  rowlit_drop_ValueList(values);
  return encoded;
}

static Status report_unwritable(const Row *row, rowlit_EncodeError *error) {
  fprintf(stderr, "%s, line %zu: ", row->file_name, row->line);
  report_problem(error->path, error->problem);
  rowlit_drop_EncodeError(error);
  return TROUBLE;
}

static Status rewrite_row(const rowlit_Schema *schema, const Row *row) {
  rowlit_ValueListOrRowError values = rowlit_Schema_decode(schema, row->text);
  if (values.kind == rowlit_ValueListOrRowError_failed) {
    report_bad_row(row, &values.failed);
    rowlit_drop_RowError(&values.failed);
    return TROUBLE;
  }

  Encoded line = encode_and_drop(schema, &values.ok);
  if (line.kind == rowlit_U8ListOrEncodeError_failed) return report_unwritable(row, &line.failed);
  put(line.ok.data, line.ok.size);
  rowlit_drop_U8List(&line.ok);
  return ALL_WELL;
}

// Stops at the first bad row, so that what's written never has a gap in it.
static Status rewrite_file(const rowlit_Schema *schema, const char *name) {
  Export export = open_export(name);
  Status status = ALL_WELL;
  while (status == ALL_WELL) {
    Reading next = next_row(&export);
    if (next == END_OF_FILE) break;
    status = next == WHOLE_ROW ? rewrite_row(schema, &export.row) : report_cut_row(&export.row);
  }

  close_export(&export);
  return status;
}

// ---- Pairing rows by key ----

// A row and its key, which both point into `bytes`.
typedef struct Entry {
  struct Entry *next;
  Row row;
  rowlit_Bytes key;
  uint8_t bytes[];
} Entry;

// A file's good rows, listed in its order and hashed by key. They're kept in memory, since a pipe
// can only be read once. The number of slots is a power of two, and at least half of them are empty.
typedef struct {
  Entry *first, *last;
  size_t count;
  Entry **slots;
  size_t slot_count;
} Table;

static void *allocated(void *memory) {
  if (!memory) give_up("rowcheck");
  return memory;
}

static bool are_same_bytes(rowlit_Bytes a, rowlit_Bytes b) {
  return a.size == b.size && memcmp(a.data, b.data, a.size) == 0;
}

// This is FNV-1a, with its high bits folded in, since they're the better mixed.
static uint64_t hash(rowlit_Bytes key) {
  uint64_t state = 0xcbf29ce484222325;
  for (size_t at = 0; at < key.size; at++) state = (state ^ key.data[at]) * 0x100000001b3;
  return state ^ (state >> 32);
}

// Returns the slot that has this key, or else the empty one where it belongs.
static Entry **slot_for(const Table *table, rowlit_Bytes key) {
  for (uint64_t at = hash(key);; at++) {
    Entry **slot = &table->slots[at & (table->slot_count - 1)];
    if (!*slot || are_same_bytes((*slot)->key, key)) return slot;
  }
}

static const Entry *find(const Table *table, rowlit_Bytes key) { return *slot_for(table, key); }

static void resize(Table *table, size_t slot_count) {
  free(table->slots);
  table->slots = allocated(calloc(slot_count, sizeof *table->slots));
  table->slot_count = slot_count;
  for (Entry *entry = table->first; entry; entry = entry->next) *slot_for(table, entry->key) = entry;
}

static void insert(Table *table, const Row *row, rowlit_Bytes key) {
  Entry *entry = allocated(malloc(sizeof *entry + key.size + row->text.size));
  *entry = (Entry){.row = *row, .key = key};
  entry->key.data = memcpy(entry->bytes, key.data, key.size);
  entry->row.text.data = memcpy(entry->bytes + key.size, row->text.data, row->text.size);

  *(table->last ? &table->last->next : &table->first) = entry;
  table->last = entry;
  *slot_for(table, key) = entry;
  if (++table->count > table->slot_count / 2) resize(table, table->slot_count * 2);
}

static void drop_table(Table *table) {
  for (Entry *entry = table->first, *next; entry; entry = next) {
    next = entry->next;
    free(entry);
  }

  free(table->slots);
}

// Reports a row that has no key or repeats one, and adds any other.
static Status add_row(Table *table, const rowlit_Key *key, const Row *row) {
  rowlit_U8ListOrRowError result = rowlit_Key_bytes(key, row->text);
  if (result.kind == rowlit_U8ListOrRowError_failed) {
    report_bad_row(row, &result.failed);
    rowlit_drop_RowError(&result.failed);
    return TROUBLE;
  }

  rowlit_Bytes bytes = {result.ok.data, result.ok.size};
  const Entry *earlier = find(table, bytes);
  if (earlier) {
    fprintf(stderr, "%s, line %zu: the same key as line %zu\n", row->file_name, row->line,
            earlier->row.line);
  } else {
    insert(table, row, bytes);
  }

  rowlit_drop_U8List(&result.ok);
  return earlier ? TROUBLE : ALL_WELL;
}

// Reads all of an export into a new table, and closes it.
static Status load(Table *table, const rowlit_Key *key, Export *export) {
  *table = (Table){0};
  resize(table, 16);

  Status status = ALL_WELL;
  for (Reading next; (next = next_row(export)) != END_OF_FILE;) {
    const Row *row = &export->row;
    status = worse(status, next == WHOLE_ROW ? add_row(table, key, row) : report_cut_row(row));
  }

  close_export(export);
  return status;
}

// What a command with a key works on. `status` is TROUBLE if either file had a bad row.
typedef struct {
  const rowlit_Schema *schema;
  const rowlit_Key *key;
  Table main, copy;
  Status status;
} Tables;

typedef Status KeyedCommand(const Tables *tables);

static Status compare_tables(const Tables *tables) {
  Status status = tables->status;
  for (const Entry *entry = tables->main.first; entry; entry = entry->next) {
    const Entry *twin = find(&tables->copy, entry->key);
    if (twin && are_same_bytes(entry->row.text, twin->row.text)) continue;
    status = worse(status, twin ? compare_rows(tables->schema, tables->key, &entry->row, &twin->row)
                                : print_unpaired(tables->key, &entry->row));
  }

  for (const Entry *entry = tables->copy.first; entry; entry = entry->next) {
    if (find(&tables->main, entry->key)) continue;
    status = worse(status, print_unpaired(tables->key, &entry->row));
  }

  return status;
}

// ---- Repairing a copy ----

// Comparing and encoding every row takes about three times as long as loading both files, so threads
// share that work.
enum { THREAD_COUNT = 4 };

// Returns the values to print for a row, or an empty list if it needs no repair.
typedef rowlit_ValueList Selector(const Tables *tables, const Entry *entry);

// `lines` has an item for each of `table`'s rows, which is left empty if there's nothing to print.
typedef struct {
  const Tables *tables;
  const Table *table;
  Selector *select;
  const rowlit_Schema *columns;
  Encoded *lines;
} Repair;

typedef struct {
  const Repair *repair;
  size_t number;
  pthread_t thread;
} Worker;

// Each worker fills in its own items of `lines`, and changes and prints nothing else.
static void *encode_share(void *argument) {
  const Worker *worker = argument;
  const Repair *repair = worker->repair;
  size_t index = 0;
  for (const Entry *entry = repair->table->first; entry; entry = entry->next, index++) {
    if (index % THREAD_COUNT != worker->number) continue;
    rowlit_ValueList values = repair->select(repair->tables, entry);
    repair->lines[index] = values.size > 0 ? encode_and_drop(repair->columns, &values)
                                           : (Encoded){.kind = rowlit_U8ListOrEncodeError_ok};
  }

  return NULL;
}

static void encode_all(const Repair *repair) {
  Worker workers[THREAD_COUNT];
  for (size_t number = 0; number < THREAD_COUNT; number++) {
    workers[number] = (Worker){.repair = repair, .number = number};
    errno = pthread_create(&workers[number].thread, NULL, encode_share, &workers[number]);
    if (errno != 0) give_up("rowcheck");
  }

  for (size_t number = 0; number < THREAD_COUNT; number++) {
    pthread_join(workers[number].thread, NULL);
  }
}

// Prints nothing until every line is known to be good, since part of a repair is harmful.
static Status print_repair(const Tables *tables, const Table *table, Selector *select,
                           const rowlit_Schema *columns) {
  if (table->count == 0) return tables->status;
  Encoded *lines = allocated(calloc(table->count, sizeof *lines));
  encode_all(&(Repair){tables, table, select, columns, lines});

  Status status = tables->status;
  Encoded *line = lines;
  for (const Entry *entry = table->first; entry; entry = entry->next, line++) {
    if (line->kind == rowlit_U8ListOrEncodeError_ok) continue;
    status = report_unwritable(&entry->row, &line->failed);
  }

  for (line = lines; line < lines + table->count; line++) {
    if (line->kind == rowlit_U8ListOrEncodeError_failed || line->ok.size == 0) continue;
    if (status == ALL_WELL) put(line->ok.data, line->ok.size);
    rowlit_drop_U8List(&line->ok);
  }

  free(lines);
  return status;
}

static bool is_good_copy(const rowlit_Schema *schema, const Row *row, const Row *copy) {
  if (are_same_bytes(row->text, copy->text)) return true;

  rowlit_DifferenceListOrCompareError result = rowlit_Schema_compare(schema, row->text, copy->text);
  assert(result.kind == rowlit_DifferenceListOrCompareError_ok);  // Each decoded to give its key.
  bool is_equal = result.ok.size == 0;
  rowlit_drop_DifferenceList(&result.ok);
  return is_equal;
}

static rowlit_ValueList row_to_reload(const Tables *tables, const Entry *entry) {
  const Entry *twin = find(&tables->copy, entry->key);
  if (twin && is_good_copy(tables->schema, &entry->row, &twin->row)) return (rowlit_ValueList){0};
  return values_of_kept_row(rowlit_Schema_decode(tables->schema, entry->row.text));
}

static rowlit_ValueList key_to_delete(const Tables *tables, const Entry *entry) {
  if (find(&tables->main, entry->key)) return (rowlit_ValueList){0};
  return values_of_kept_row(rowlit_Key_decode(tables->key, entry->row.text));
}

static Status print_reload(const Tables *tables) {
  return print_repair(tables, &tables->main, row_to_reload, tables->schema);
}

static Status print_surplus(const Tables *tables) {
  rowlit_Schema columns;
  rowlit_Key_schema(tables->key, &columns);
  Status status = print_repair(tables, &tables->copy, key_to_delete, &columns);
  rowlit_drop_Schema(&columns);
  return status;
}

// ---- The command line ----

static rowlit_Bytes bytes_of(const char *argument) {
  return (rowlit_Bytes){(const uint8_t *)argument, strlen(argument)};
}

static Status report_bad_declaration(const char *what, rowlit_Fault fault) {
  fprintf(stderr, "%s, byte %" PRId64 ": ", what, fault.offset);
  report_problem((rowlit_Text){0}, fault.problem);
  return TROUBLE;
}

static KeyedCommand *keyed_command(const char *name) {
  if (strcmp(name, "compare") == 0) return compare_tables;
  if (strcmp(name, "reload") == 0) return print_reload;
  if (strcmp(name, "surplus") == 0) return print_surplus;
  return NULL;
}

static Status run_with_key(KeyedCommand *command, const rowlit_Schema *schema, const char *names,
                           const char *main_name, const char *copy_name) {
  rowlit_KeyOrFault key = rowlit_Key_parse(schema, bytes_of(names));
  if (key.kind == rowlit_KeyOrFault_failed) return report_bad_declaration("key", key.failed);

  Export main_export = open_export(main_name), copy_export = open_export(copy_name);
  Tables tables = {.schema = schema, .key = &key.ok};
  Status of_main = load(&tables.main, &key.ok, &main_export);

  // An export that failed may have written nothing, and then all of the copy would look surplus.
  bool is_refused = command == print_surplus && main_export.row.line == 0 && has_more(&copy_export);
  if (is_refused) fprintf(stderr, "%s: the export is empty\n", main_name);
  tables.status = worse(of_main, load(&tables.copy, &key.ok, &copy_export));

  Status status = is_refused ? TROUBLE : command(&tables);
  drop_table(&tables.main);
  drop_table(&tables.copy);
  rowlit_drop_Key(&key.ok);
  return status;
}

int main(int argc, char **argv) {
  KeyedCommand *keyed = argc == 7 && strcmp(argv[2], "--key") == 0 ? keyed_command(argv[1]) : NULL;
  bool is_compare = argc == 5 && strcmp(argv[1], "compare") == 0;
  if (!keyed && !is_compare && !(argc == 4 && strcmp(argv[1], "rewrite") == 0)) {
    fputs("usage: rowcheck compare COLUMNS FILE FILE\n"
          "       rowcheck rewrite COLUMNS FILE\n"
          "       rowcheck compare|reload|surplus --key KEY COLUMNS MAIN COPY\n", stderr);
    return TROUBLE;
  }

  rowlit_SchemaOrFault schema = rowlit_Schema_parse(bytes_of(argv[keyed ? 4 : 2]));
  if (schema.kind == rowlit_SchemaOrFault_failed) {
    return report_bad_declaration("columns", schema.failed);
  }

  Status status = keyed        ? run_with_key(keyed, &schema.ok, argv[3], argv[5], argv[6])
                  : is_compare ? compare_files(&schema.ok, argv[3], argv[4])
                               : rewrite_file(&schema.ok, argv[3]);
  rowlit_drop_Schema(&schema.ok);
  flush_output();
  return status;
}
