// A small checker that uses the library. It pairs two files' rows by line number or by key.
// It exits with 0 if all is well, 1 if `compare` finds that rows differ, and 2 if something couldn't
// be read or written.
#include "export.h"
#include "output.h"
#include "report.h"
#include "rowlit.h"

#include <assert.h>
#include <errno.h>
#include <pthread.h>
#include <stdlib.h>
#include <string.h>

// Gives a row's values, for the caller to drop, or else reports the row and returns false.
static bool decode_row(const rowlit_Schema *schema, const Row *row, rowlit_ValueList *values) {
  rowlit_ValueListOrRowError result = rowlit_Schema_decode(schema, row->text);
  if (result.kind == rowlit_ValueListOrRowError_failed) {
    report_bad_row(row, &result.failed);
    rowlit_drop_RowError(&result.failed);
    return false;
  }

  *values = result.ok;
  return true;
}

// Reports a line if it's cut or damaged. It's for those that `rowlit_Schema_compare` doesn't check.
static Status check_line(const rowlit_Schema *schema, Reading reading, const Row *row) {
  if (reading == END_OF_FILE) return ALL_WELL;
  if (reading == CUT_ROW) return report_cut_row(row);

  rowlit_ValueList values;
  if (!decode_row(schema, row, &values)) return TROUBLE;
  rowlit_drop_ValueList(&values);
  return ALL_WELL;
}

static Label line_label(const Row *row) { return (Label){.kind = LINE_LABEL, .line = row->line}; }

static Status compare_rows(const rowlit_Schema *schema, const Row *left, const Row *right) {
  rowlit_DifferenceListOrCompareError result =
      rowlit_Schema_compare(schema, left->text, right->text);
  if (result.kind == rowlit_DifferenceListOrCompareError_failed) {
    if (result.failed.kind == rowlit_CompareError_left) {
      report_bad_row(left, &result.failed.left);
      check_line(schema, WHOLE_ROW, right);  // The library stops at the first damaged row.
    } else {
      report_bad_row(right, &result.failed.right);
    }
    rowlit_drop_CompareError(&result.failed);
    return TROUBLE;
  }

  Status status = result.ok.size > 0 ? print_differences(line_label(left), &result.ok) : ALL_WELL;
  rowlit_drop_DifferenceList(&result.ok);
  return status;
}

static Status compare_by_line(const rowlit_Schema *schema, const char *first, const char *second) {
  Export left = open_export(first), right = open_export(second);
  Status status = ALL_WELL;
  for (;;) {
    Reading on_left = next_row(&left), on_right = next_row(&right);
    if (on_left == END_OF_FILE && on_right == END_OF_FILE) break;

    if (on_left == WHOLE_ROW && on_right == WHOLE_ROW) {
      status = worse(status, compare_rows(schema, &left.row, &right.row));
      continue;
    }

    Status of_left = check_line(schema, on_left, &left.row);
    Status of_right = check_line(schema, on_right, &right.row);
    if (of_left == TROUBLE || of_right == TROUBLE) {
      status = TROUBLE;
    } else {
      const Row *alone = on_left == WHOLE_ROW ? &left.row : &right.row;
      status = worse(status, print_unpaired(line_label(alone), alone->file_name));
    }
  }

  close_export(&left);
  close_export(&right);
  return status;
}

// A row that reloads as some values, or else why there's none.
typedef rowlit_U8ListOrEncodeError Encoded;

static Encoded encode_and_drop(const rowlit_Schema *schema, rowlit_ValueList *values) {
  Encoded encoded = rowlit_Schema_encode(schema, (rowlit_ValueSlice){values->data, values->size});
  rowlit_drop_ValueList(values);
  return encoded;
}

static Status rewrite_row(const rowlit_Schema *schema, const Row *row) {
  rowlit_ValueList values;
  if (!decode_row(schema, row, &values)) return TROUBLE;

  Encoded line = encode_and_drop(schema, &values);
  if (line.kind == rowlit_U8ListOrEncodeError_failed) return report_unwritable(row, &line.failed);
  put(line.ok.data, line.ok.size);
  rowlit_drop_U8List(&line.ok);
  return ALL_WELL;
}

// Stops at the first bad row, so that what's written never has a gap in it.
static Status rewrite_file(const rowlit_Schema *schema, const char *name) {
  Export export = open_export(name);
  Status status = ALL_WELL;
  while (status == ALL_WELL) {
    Reading next = next_row(&export);
    if (next == END_OF_FILE) break;
    status = next == WHOLE_ROW ? rewrite_row(schema, &export.row) : report_cut_row(&export.row);
  }

  close_export(&export);
  return status;
}

// ---- Pairing rows by key ----

// A row and its key, which both point into `bytes`.
typedef struct Entry {
  struct Entry *next;
  Row row;
  rowlit_Bytes key;
  uint8_t bytes[];
} Entry;

// A file's good rows, listed in its order and hashed by key. They're kept in memory, since a pipe
// can only be read once. The number of slots is a power of two, and at least half of them are empty.
typedef struct {
  Entry *first, *last;
  size_t count;
  Entry **slots;
  size_t slot_count;
} Table;

static bool are_same_bytes(rowlit_Bytes a, rowlit_Bytes b) {
  return a.size == b.size && memcmp(a.data, b.data, a.size) == 0;
}

// This is FNV-1a, with its high bits folded in, since they're the better mixed.
static uint64_t hash(rowlit_Bytes key) {
  uint64_t state = 0xcbf29ce484222325;
  for (size_t at = 0; at < key.size; at++) state = (state ^ key.data[at]) * 0x100000001b3;
  return state ^ (state >> 32);
}

// Returns the slot that has this key, or else the empty one where it belongs.
static Entry **slot_for(const Table *table, rowlit_Bytes key) {
  for (uint64_t at = hash(key);; at++) {
    Entry **slot = &table->slots[at & (table->slot_count - 1)];
    if (!*slot || are_same_bytes((*slot)->key, key)) return slot;
  }
}

static const Entry *find(const Table *table, rowlit_Bytes key) { return *slot_for(table, key); }

static void resize(Table *table, size_t slot_count) {
  free(table->slots);
  table->slots = allocated(calloc(slot_count, sizeof *table->slots));
  table->slot_count = slot_count;
  for (Entry *entry = table->first; entry; entry = entry->next) *slot_for(table, entry->key) = entry;
}

static void insert(Table *table, const Row *row, rowlit_Bytes key) {
  Entry *entry = allocated(malloc(sizeof *entry + key.size + row->text.size));
  *entry = (Entry){.row = *row, .key = key};
  entry->key.data = memcpy(entry->bytes, key.data, key.size);
  entry->row.text.data = memcpy(entry->bytes + key.size, row->text.data, row->text.size);

  *(table->last ? &table->last->next : &table->first) = entry;
  table->last = entry;
  *slot_for(table, key) = entry;
  if (++table->count > table->slot_count / 2) resize(table, table->slot_count * 2);
}

static void drop_table(Table *table) {
  for (Entry *entry = table->first, *next; entry; entry = next) {
    next = entry->next;
    free(entry);
  }

  free(table->slots);
}

// Reports a row that has no key or repeats one, and adds any other.
static Status add_row(Table *table, const rowlit_Key *key, const Row *row) {
  rowlit_U8ListOrRowError result = rowlit_Key_bytes(key, row->text);
  if (result.kind == rowlit_U8ListOrRowError_failed) {
    report_bad_row(row, &result.failed);
    rowlit_drop_RowError(&result.failed);
    return TROUBLE;
  }

  rowlit_Bytes bytes = {result.ok.data, result.ok.size};
  const Entry *earlier = find(table, bytes);
  if (earlier) {
    fprintf(stderr, "%s, line %zu: the same key as line %zu\n", row->file_name, row->line,
            earlier->row.line);
  } else {
    insert(table, row, bytes);
  }

  rowlit_drop_U8List(&result.ok);
  return earlier ? TROUBLE : ALL_WELL;
}

// Reads all of an export into a new table, and closes it.
static Status load(Table *table, const rowlit_Key *key, Export export) {
  *table = (Table){0};
  resize(table, 16);

  Status status = ALL_WELL;
  for (Reading next; (next = next_row(&export)) != END_OF_FILE;) {
    const Row *row = &export.row;
    status = worse(status, next == WHOLE_ROW ? add_row(table, key, row) : report_cut_row(row));
  }

  close_export(&export);
  return status;
}

// What a command with a key is given. It closes both exports.
typedef struct {
  const rowlit_Schema *schema;
  const rowlit_Key *key;
  Export main, copy;
} KeyedJob;

// Both exports' good rows. `status` is TROUBLE if either had a bad one.
typedef struct {
  const rowlit_Schema *schema;
  const rowlit_Key *key;
  Table main, copy;
  Status status;
} Tables;

static Tables load_tables(KeyedJob job) {
  Tables tables = {.schema = job.schema, .key = job.key};
  Status of_main = load(&tables.main, job.key, job.main);
  tables.status = worse(of_main, load(&tables.copy, job.key, job.copy));
  return tables;
}

static void drop_tables(Tables *tables) {
  drop_table(&tables->main);
  drop_table(&tables->copy);
}

// A row is only kept in a table if it decoded to give its key, so decoding it again can't fail.
static rowlit_ValueList values_of_kept_row(rowlit_ValueListOrRowError values) {
  assert(values.kind == rowlit_ValueListOrRowError_ok);
  return values.ok;
}

// Nor can comparing two such rows.
static rowlit_DifferenceList compare_kept_rows(const rowlit_Schema *schema, const Row *row,
                                               const Row *copy) {
  rowlit_DifferenceListOrCompareError result = rowlit_Schema_compare(schema, row->text, copy->text);
  assert(result.kind == rowlit_DifferenceListOrCompareError_ok);
  return result.ok;
}

static Label key_label(const rowlit_Key *key, const Row *row) {
  rowlit_ValueList values = values_of_kept_row(rowlit_Key_decode(key, row->text));
  return (Label){.kind = KEY_LABEL, .names = rowlit_Key_names(key), .values = values};
}

// `twin` is COPY's entry for the key of MAIN's `row`, or NULL if it has none.
static Status compare_with_twin(const Tables *tables, const Row *row, const Entry *twin) {
  if (!twin) return print_unpaired(key_label(tables->key, row), row->file_name);
  if (are_same_bytes(row->text, twin->row.text)) return ALL_WELL;

  rowlit_DifferenceList found = compare_kept_rows(tables->schema, row, &twin->row);
  Status status = found.size > 0 ? print_differences(key_label(tables->key, row), &found) : ALL_WELL;
  rowlit_drop_DifferenceList(&found);
  return status;
}

static Status compare_by_key(KeyedJob job) {
  Tables tables = load_tables(job);
  Status status = tables.status;
  for (const Entry *entry = tables.main.first; entry; entry = entry->next) {
    status = worse(status, compare_with_twin(&tables, &entry->row, find(&tables.copy, entry->key)));
  }

  for (const Entry *entry = tables.copy.first; entry; entry = entry->next) {
    if (find(&tables.main, entry->key)) continue;
    status = worse(status, print_unpaired(key_label(tables.key, &entry->row), entry->row.file_name));
  }

  drop_tables(&tables);
  return status;
}

// ---- Repairing a copy ----

// Comparing and encoding every row takes about three times as long as loading both files, so threads
// share that work.
enum { THREAD_COUNT = 4 };

// Returns the values to print for a row, or an empty list if it needs no repair.
typedef rowlit_ValueList Selector(const Tables *tables, const Entry *entry);

// `lines` has an item for each of `table`'s rows, which is left empty if there's nothing to print.
typedef struct {
  const Tables *tables;
  const Table *table;
  Selector *select;
  const rowlit_Schema *columns;
  Encoded *lines;
} Repair;

typedef struct {
  const Repair *repair;
  size_t number;
  pthread_t thread;
} Worker;

// Each worker fills in its own items of `lines`, and changes and prints nothing else.
static void *encode_share(void *argument) {
  const Worker *worker = argument;
  const Repair *repair = worker->repair;
  size_t index = 0;
  for (const Entry *entry = repair->table->first; entry; entry = entry->next, index++) {
    if (index % THREAD_COUNT != worker->number) continue;
    rowlit_ValueList values = repair->select(repair->tables, entry);
    repair->lines[index] = values.size > 0 ? encode_and_drop(repair->columns, &values)
                                           : (Encoded){.kind = rowlit_U8ListOrEncodeError_ok};
  }

  return NULL;
}

static void encode_all(const Repair *repair) {
  Worker workers[THREAD_COUNT];
  for (size_t number = 0; number < THREAD_COUNT; number++) {
    workers[number] = (Worker){.repair = repair, .number = number};
    errno = pthread_create(&workers[number].thread, NULL, encode_share, &workers[number]);
    if (errno != 0) give_up("rowcheck");
  }

  for (size_t number = 0; number < THREAD_COUNT; number++) {
    pthread_join(workers[number].thread, NULL);
  }
}

// Prints nothing until every line is known to be good, since part of a repair is harmful.
static Status print_repair(const Tables *tables, const Table *table, Selector *select,
                           const rowlit_Schema *columns) {
  if (table->count == 0) return tables->status;
  Encoded *lines = allocated(calloc(table->count, sizeof *lines));
  encode_all(&(Repair){tables, table, select, columns, lines});

  Status status = tables->status;
  Encoded *line = lines;
  for (const Entry *entry = table->first; entry; entry = entry->next, line++) {
    if (line->kind == rowlit_U8ListOrEncodeError_ok) continue;
    status = report_unwritable(&entry->row, &line->failed);
  }

  for (line = lines; line < lines + table->count; line++) {
    if (line->kind == rowlit_U8ListOrEncodeError_failed || line->ok.size == 0) continue;
    if (status == ALL_WELL) put(line->ok.data, line->ok.size);
    rowlit_drop_U8List(&line->ok);
  }

  free(lines);
  return status;
}

static bool is_good_copy(const rowlit_Schema *schema, const Row *row, const Row *copy) {
  if (are_same_bytes(row->text, copy->text)) return true;

  rowlit_DifferenceList found = compare_kept_rows(schema, row, copy);
  bool is_equal = found.size == 0;
  rowlit_drop_DifferenceList(&found);
  return is_equal;
}

static rowlit_ValueList row_to_reload(const Tables *tables, const Entry *entry) {
  const Entry *twin = find(&tables->copy, entry->key);
  if (twin && is_good_copy(tables->schema, &entry->row, &twin->row)) return (rowlit_ValueList){0};
  return values_of_kept_row(rowlit_Schema_decode(tables->schema, entry->row.text));
}

static rowlit_ValueList key_to_delete(const Tables *tables, const Entry *entry) {
  if (find(&tables->main, entry->key)) return (rowlit_ValueList){0};
  return values_of_kept_row(rowlit_Key_decode(tables->key, entry->row.text));
}

static Status print_reload(KeyedJob job) {
  Tables tables = load_tables(job);
  Status status = print_repair(&tables, &tables.main, row_to_reload, tables.schema);
  drop_tables(&tables);
  return status;
}

static Status refuse_empty_main(KeyedJob job) {
  fprintf(stderr, "%s: the export is empty\n", job.main.row.file_name);
  Tables tables = load_tables(job);  // This reports COPY's bad rows.
  drop_tables(&tables);
  return TROUBLE;
}

static Status print_surplus(KeyedJob job) {
  // An export that failed may have written nothing, and then all of the copy would look surplus.
  if (is_empty(&job.main) && !is_empty(&job.copy)) return refuse_empty_main(job);

  Tables tables = load_tables(job);
  rowlit_Schema key_columns;
  rowlit_Key_schema(tables.key, &key_columns);
  Status status = print_repair(&tables, &tables.copy, key_to_delete, &key_columns);
  rowlit_drop_Schema(&key_columns);
  drop_tables(&tables);
  return status;
}

// ---- The command line ----

static rowlit_Bytes bytes_of(const char *argument) {
  return (rowlit_Bytes){(const uint8_t *)argument, strlen(argument)};
}

typedef struct {
  const char *key, *columns, *main_name, *copy_name;
} Arguments;

static Status run_with_key(Status command(KeyedJob), const rowlit_Schema *schema,
                           const Arguments *arguments) {
  rowlit_KeyOrFault key = rowlit_Key_parse(schema, bytes_of(arguments->key));
  if (key.kind == rowlit_KeyOrFault_failed) return report_bad_declaration("key", key.failed);

  KeyedJob job = {.schema = schema, .key = &key.ok};
  job.main = open_export(arguments->main_name);
  job.copy = open_export(arguments->copy_name);
  Status status = command(job);
  rowlit_drop_Key(&key.ok);
  return status;
}

typedef enum { COMPARE_BY_LINE, REWRITE, COMPARE_BY_KEY, RELOAD, SURPLUS } Command;

static Status run(Command command, const Arguments *arguments) {
  rowlit_SchemaOrFault parsed = rowlit_Schema_parse(bytes_of(arguments->columns));
  if (parsed.kind == rowlit_SchemaOrFault_failed) {
    return report_bad_declaration("columns", parsed.failed);
  }

  const rowlit_Schema *schema = &parsed.ok;
  Status status = TROUBLE;
  switch (command) {
    case COMPARE_BY_LINE:
      status = compare_by_line(schema, arguments->main_name, arguments->copy_name);
      break;
    case REWRITE: status = rewrite_file(schema, arguments->main_name); break;
    case COMPARE_BY_KEY: status = run_with_key(compare_by_key, schema, arguments); break;
    case RELOAD: status = run_with_key(print_reload, schema, arguments); break;
    case SURPLUS: status = run_with_key(print_surplus, schema, arguments); break;
  }

  rowlit_drop_Schema(&parsed.ok);
  flush_output();
  return status;
}

// How a command is written, which is NAME [--key KEY] COLUMNS MAIN [COPY].
typedef struct {
  Command command;
  const char *name;
  bool has_key, has_copy;
} Form;

static const Form forms[] = {
    {COMPARE_BY_LINE, "compare", .has_key = false, .has_copy = true},
    {REWRITE, "rewrite", .has_key = false, .has_copy = false},
    {COMPARE_BY_KEY, "compare", .has_key = true, .has_copy = true},
    {RELOAD, "reload", .has_key = true, .has_copy = true},
    {SURPLUS, "surplus", .has_key = true, .has_copy = true},
};

// These two step over the next of some words that end with NULL, or return false if they can't.
static bool take(char ***words, const char **word) {
  if (!**words) return false;
  *word = *(*words)++;
  return true;
}

static bool take_exactly(char ***words, const char *expected) {
  const char *word;
  return take(words, &word) && strcmp(word, expected) == 0;
}

// Returns whether the command line has this form, and if so, fills in the form's arguments.
static bool read_form(const Form *form, char **words, Arguments *arguments) {
  const char *program;
  if (!take(&words, &program) || !take_exactly(&words, form->name)) return false;
  if (form->has_key && !(take_exactly(&words, "--key") && take(&words, &arguments->key))) return false;
  if (!take(&words, &arguments->columns) || !take(&words, &arguments->main_name)) return false;
  if (form->has_copy && !take(&words, &arguments->copy_name)) return false;
  return *words == NULL;
}

int main(int argc, char **argv) {
  (void)argc;  // `argv` ends with NULL.
  for (size_t index = 0; index < sizeof forms / sizeof *forms; index++) {
    Arguments arguments = {0};
    if (read_form(&forms[index], argv, &arguments)) return run(forms[index].command, &arguments);
  }

  fputs("usage: rowcheck compare COLUMNS FILE FILE\n"
        "       rowcheck rewrite COLUMNS FILE\n"
        "       rowcheck compare|reload|surplus --key KEY COLUMNS MAIN COPY\n", stderr);
  return TROUBLE;
}
