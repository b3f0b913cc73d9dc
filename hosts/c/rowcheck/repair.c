// `reload` and `surplus`, which print what it takes to repair a copy.
#include "by_key.h"
#include "report.h"
#include "rows.h"

#include <errno.h>
#include <pthread.h>
#include <stdlib.h>

// Comparing and encoding every row takes about three times as long as loading both files, so threads
// share that work.
enum { THREAD_COUNT = 4 };

// Returns the values to print for a row, or an empty list if it needs no repair.
typedef rowlit_ValueList Selector(const Tables *tables, const Entry *entry);

// `lines` has an item for each of `table`'s rows, which is left empty if there's nothing to print.
typedef struct {
  const Tables *tables;
  const Table *table;
  Selector *select;
  const rowlit_Schema *columns;
  Encoded *lines;
} Repair;

typedef struct {
  const Repair *repair;
  size_t number;
  pthread_t thread;
} Worker;

// Each worker fills in its own items of `lines`, and changes and prints nothing else.
static void *encode_share(void *argument) {
  const Worker *worker = argument;
  const Repair *repair = worker->repair;
  size_t index = 0;
  for (const Entry *entry = repair->table->first; entry; entry = entry->next, index++) {
    if (index % THREAD_COUNT != worker->number) continue;
    rowlit_ValueList values = repair->select(repair->tables, entry);
    repair->lines[index] = values.size > 0 ? encode_and_drop(repair->columns, &values)
                                           : (Encoded){.kind = rowlit_U8ListOrEncodeError_ok};
  }

  return NULL;
}

static void encode_all(const Repair *repair) {
  Worker workers[THREAD_COUNT];
  for (size_t number = 0; number < THREAD_COUNT; number++) {
    workers[number] = (Worker){.repair = repair, .number = number};
    errno = pthread_create(&workers[number].thread, NULL, encode_share, &workers[number]);
    if (errno != 0) give_up("rowcheck");
  }

  for (size_t number = 0; number < THREAD_COUNT; number++) {
    pthread_join(workers[number].thread, NULL);
  }
}

// Prints nothing until every line is known to be good, since part of a repair is harmful.
static Status print_repair(const Tables *tables, const Table *table, Selector *select,
                           const rowlit_Schema *columns) {
  if (table->count == 0) return tables->status;
  Encoded *lines = allocated(calloc(table->count, sizeof *lines));
  encode_all(&(Repair){tables, table, select, columns, lines});

  Status status = tables->status;
  Encoded *line = lines;
  for (const Entry *entry = table->first; entry; entry = entry->next, line++) {
    if (line->kind == rowlit_U8ListOrEncodeError_ok) continue;
    status = report_unwritable(&entry->row, &line->failed);
  }

  for (line = lines; line < lines + table->count; line++) {
    if (line->kind == rowlit_U8ListOrEncodeError_failed || line->ok.size == 0) continue;
    if (status == ALL_WELL) put(line->ok.data, line->ok.size);
    rowlit_drop_U8List(&line->ok);
  }

  free(lines);
  return status;
}

static bool is_good_copy(const rowlit_Schema *schema, const Row *row, const Row *copy) {
  if (are_same_bytes(row->text, copy->text)) return true;

  rowlit_DifferenceList found = compare_kept_rows(schema, row, copy);
  bool is_equal = found.size == 0;
  rowlit_drop_DifferenceList(&found);
  return is_equal;
}

static rowlit_ValueList row_to_reload(const Tables *tables, const Entry *entry) {
  const Entry *twin = find(&tables->copy, entry->key);
  if (twin && is_good_copy(tables->schema, &entry->row, &twin->row)) return (rowlit_ValueList){0};
  return values_of_kept_row(rowlit_Schema_decode(tables->schema, entry->row.text));
}

static rowlit_ValueList key_to_delete(const Tables *tables, const Entry *entry) {
  if (find(&tables->main, entry->key)) return (rowlit_ValueList){0};
  return values_of_kept_row(rowlit_Key_decode(tables->key, entry->row.text));
}

Status print_reload(KeyedJob job) {
  Tables tables = load_tables(job);
  Status status = print_repair(&tables, &tables.main, row_to_reload, tables.schema);
  drop_tables(&tables);
  return status;
}

static Status refuse_empty_main(KeyedJob job) {
  fprintf(stderr, "%s: the export is empty\n", job.main.row.file_name);
  Tables tables = load_tables(job);  // This reports COPY's bad rows.
  drop_tables(&tables);
  return TROUBLE;
}

Status print_surplus(KeyedJob job) {
  // An export that failed may have written nothing, and then all of the copy would look surplus.
  if (is_empty(&job.main) && !is_empty(&job.copy)) return refuse_empty_main(job);

  Tables tables = load_tables(job);
  rowlit_Schema key_columns;
  rowlit_Key_schema(tables.key, &key_columns);
  Status status = print_repair(&tables, &tables.copy, key_to_delete, &key_columns);
  rowlit_drop_Schema(&key_columns);
  drop_tables(&tables);
  return status;
}
