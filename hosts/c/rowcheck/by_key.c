#include "by_key.h"
#include "report.h"

#include <assert.h>

// Reports a row that has no key or repeats one, and adds any other.
static Status add_row(Table *table, const rowlit_Key *key, const Row *row) {
  rowlit_U8ListOrRowError result = rowlit_Key_bytes(key, row->text);
  if (result.kind == rowlit_U8ListOrRowError_failed) {
    report_bad_row(row, &result.failed);
    rowlit_drop_RowError(&result.failed);
    return TROUBLE;
  }

  rowlit_Bytes bytes = {result.ok.data, result.ok.size};
  const Entry *earlier = find(table, bytes);
  if (earlier) {
    fprintf(stderr, "%s, line %zu: the same key as line %zu\n", row->file_name, row->line,
            earlier->row.line);
  } else {
    insert(table, row, bytes);
  }

  rowlit_drop_U8List(&result.ok);
  return earlier ? TROUBLE : ALL_WELL;
}

// Reads all of an export into a new table, and closes it.
static Status load(Table *table, const rowlit_Key *key, Export export) {
  *table = new_table();
  Status status = ALL_WELL;
  for (Reading next; (next = next_row(&export)) != END_OF_FILE;) {
    const Row *row = &export.row;
    status = worse(status, next == WHOLE_ROW ? add_row(table, key, row) : report_cut_row(row));
  }

  close_export(&export);
  return status;
}

Tables load_tables(KeyedJob job) {
  Tables tables = {.schema = job.schema, .key = job.key};
  Status of_main = load(&tables.main, job.key, job.main);
  tables.status = worse(of_main, load(&tables.copy, job.key, job.copy));
  return tables;
}

void drop_tables(Tables *tables) {
  drop_table(&tables->main);
  drop_table(&tables->copy);
}

rowlit_ValueList values_of_kept_row(rowlit_ValueListOrRowError values) {
  assert(values.kind == rowlit_ValueListOrRowError_ok);
  return values.ok;
}

rowlit_DifferenceList compare_kept_rows(const rowlit_Schema *schema, const Row *row,
                                        const Row *copy) {
  rowlit_DifferenceListOrCompareError result = rowlit_Schema_compare(schema, row->text, copy->text);
  assert(result.kind == rowlit_DifferenceListOrCompareError_ok);
  return result.ok;
}

static Label key_label(const rowlit_Key *key, const Row *row) {
  rowlit_ValueList values = values_of_kept_row(rowlit_Key_decode(key, row->text));
  return (Label){.kind = KEY_LABEL, .names = rowlit_Key_names(key), .values = values};
}

// `twin` is COPY's entry for the key of MAIN's `row`, or NULL if it has none.
static Status compare_with_twin(const Tables *tables, const Row *row, const Entry *twin) {
  if (!twin) return print_unpaired(key_label(tables->key, row), row->file_name);
  if (are_same_bytes(row->text, twin->row.text)) return ALL_WELL;

  rowlit_DifferenceList found = compare_kept_rows(tables->schema, row, &twin->row);
  Status status = found.size > 0 ? print_differences(key_label(tables->key, row), &found) : ALL_WELL;
  rowlit_drop_DifferenceList(&found);
  return status;
}

Status compare_by_key(KeyedJob job) {
  Tables tables = load_tables(job);
  Status status = tables.status;
  for (const Entry *entry = tables.main.first; entry; entry = entry->next) {
    status = worse(status, compare_with_twin(&tables, &entry->row, find(&tables.copy, entry->key)));
  }

  for (const Entry *entry = tables.copy.first; entry; entry = entry->next) {
    if (find(&tables.main, entry->key)) continue;
    status = worse(status, print_unpaired(key_label(tables.key, &entry->row), entry->row.file_name));
  }

  drop_tables(&tables);
  return status;
}
