// Tests the values that cross between C and the library, in both directions.
#include "rowlit.h"

#include <assert.h>
#include <pthread.h>
#include <string.h>

static rowlit_Bytes bytes(const char *text) {
  return (rowlit_Bytes){(const uint8_t *)text, strlen(text)};
}

static bool equals(const void *data, size_t size, const char *text) {
  return size == strlen(text) && (size == 0 || memcmp(data, text, size) == 0);
}

#define EQUALS(list, text) equals((list).data, (list).size, text)

static rowlit_Schema schema_of(const char *declaration) {
  rowlit_SchemaOrFault schema = rowlit_Schema_parse(bytes(declaration));
  assert(schema.kind == rowlit_SchemaOrFault_ok);
  return schema.ok;
}

static rowlit_Value text_value(char *text) {
  return (rowlit_Value){.kind = rowlit_Value_text, .text = {(uint8_t *)text, strlen(text), 0}};
}

static void test_reading_typed_values(void) {
  rowlit_Schema schema = schema_of("price numeric, lots (label text, usable daterange)[]");
  rowlit_ValueListOrRowError row =
      rowlit_Schema_decode(&schema, bytes("-1.50\t[0:1]={NULL,\"(x,\\\\\"(,2000-01-02]\\\\\")\"}"));
  assert(row.kind == rowlit_ValueListOrRowError_ok && row.ok.size == 2);

  rowlit_Decimal price = row.ok.data[0].numeric.finite;
  assert(price.is_negative && EQUALS(price.digits, "150") && price.exponent == -2);

  rowlit_Array lots = row.ok.data[1].array;
  assert(lots.first_index == 0 && lots.items.size == 2);
  assert(lots.items.data[0].kind == rowlit_Value_null);

  rowlit_ValueList lot = lots.items.data[1].record;
  const rowlit_Range *usable = lot.data[1].range.value;
  assert(EQUALS(lot.data[0].text, "x"));
  assert(usable->lower.kind == rowlit_Bound_unbounded);
  assert(usable->upper.kind == rowlit_Bound_exclusive);
  assert(usable->upper.exclusive.value->date.finite == 2);

  rowlit_drop_ValueList(&row.ok);
  rowlit_drop_Schema(&schema);
}

static void test_writing_values_that_c_built(void) {
  rowlit_Schema schema = schema_of("labels text[], shelves int4range");
  rowlit_Value labels[] = {{.kind = rowlit_Value_null}, text_value(""), text_value("NULL")};
  rowlit_Value three = {.kind = rowlit_Value_integer, .integer = 3};
  rowlit_Range shelves = {
      .lower = {.kind = rowlit_Bound_inclusive, .inclusive = rowlit_ValueBox_of(three)},
      .upper = {.kind = rowlit_Bound_unbounded},
  };
  rowlit_Value fields[] = {
      {.kind = rowlit_Value_array, .array = {.first_index = 1, .items = {labels, 3, 0}}},
      {.kind = rowlit_Value_range, .range = rowlit_RangeBox_of(shelves)},
  };

  rowlit_U8ListOrEncodeError row = rowlit_Schema_encode(&schema, (rowlit_ValueSlice){fields, 2});
  assert(row.kind == rowlit_U8ListOrEncodeError_ok);
  assert(EQUALS(row.ok, "{NULL,\"\",\"NULL\"}\t[3,)\n"));
  rowlit_drop_U8List(&row.ok);

  labels[1] = three;
  row = rowlit_Schema_encode(&schema, (rowlit_ValueSlice){fields, 2});
  assert(row.kind == rowlit_U8ListOrEncodeError_failed);
  assert(row.failed.problem == rowlit_Problem_would_change && EQUALS(row.failed.path, "labels[2]"));

  rowlit_drop_EncodeError(&row.failed);
  rowlit_drop_RangeBox(&fields[1].range);
  rowlit_drop_Schema(&schema);
}

static rowlit_Key key_of(const rowlit_Schema *schema, const char *names) {
  rowlit_KeyOrFault key = rowlit_Key_parse(schema, bytes(names));
  assert(key.kind == rowlit_KeyOrFault_ok);
  return key.ok;
}

static void run_on_four_threads(void *(*work)(void *), void *shared) {
  pthread_t threads[4];
  for (int index = 0; index < 4; index++) {
    int error = pthread_create(&threads[index], NULL, work, shared);
    assert(error == 0);
  }

  for (int index = 0; index < 4; index++) pthread_join(threads[index], NULL);
}

static void *compare_many_rows(void *schema) {
  for (int round = 0; round < 1000; round++) {
    rowlit_DifferenceListOrCompareError result =
        rowlit_Schema_compare(schema, bytes("{(1),(2)}"), bytes("{\"(1)\",(3)}"));
    assert(result.kind == rowlit_DifferenceListOrCompareError_ok && result.ok.size == 1);
    assert(EQUALS(result.ok.data[0].path, "a[2].b") && result.ok.data[0].right.integer == 3);
    rowlit_drop_DifferenceList(&result.ok);

    result = rowlit_Schema_compare(schema, bytes("{(1)}"), bytes("{(x)}"));
    assert(result.kind == rowlit_DifferenceListOrCompareError_failed);
    assert(result.failed.kind == rowlit_CompareError_right && result.failed.right.offset == 2);
    rowlit_drop_CompareError(&result.failed);
  }

  return NULL;
}

static void test_threads_that_share_a_schema(void) {
  rowlit_Schema schema = schema_of("a (b int)[]");
  run_on_four_threads(compare_many_rows, &schema);
  rowlit_drop_Schema(&schema);
}

static void *find_many_keys(void *key) {
  for (int round = 0; round < 1000; round++) {
    rowlit_U8ListOrRowError one = rowlit_Key_bytes(key, bytes("1\t{1.50}"));
    rowlit_U8ListOrRowError other = rowlit_Key_bytes(key, bytes("2\t{15e-1}"));
    assert(one.kind == rowlit_U8ListOrRowError_ok && other.kind == rowlit_U8ListOrRowError_ok);
    assert(one.ok.size == other.ok.size && memcmp(one.ok.data, other.ok.data, one.ok.size) == 0);
    rowlit_drop_U8List(&one.ok);
    rowlit_drop_U8List(&other.ok);

    one = rowlit_Key_bytes(key, bytes("1\t\\N"));
    assert(one.kind == rowlit_U8ListOrRowError_failed);
    assert(one.failed.problem == rowlit_Problem_null_key);
    assert(one.failed.offset == 2 && EQUALS(one.failed.path, "doses"));
    rowlit_drop_RowError(&one.failed);
  }

  return NULL;
}

static void test_threads_that_share_a_key(void) {
  rowlit_Schema schema = schema_of("n int, doses numeric[]");
  rowlit_Key key = key_of(&schema, "doses");
  rowlit_drop_Schema(&schema);  // A key may outlive its schema.
  run_on_four_threads(find_many_keys, &key);
  rowlit_drop_Key(&key);
}

static void expect_refusal(rowlit_Schema *schema, rowlit_Value *value, rowlit_Problem problem) {
  rowlit_U8ListOrEncodeError row = rowlit_Schema_encode(schema, (rowlit_ValueSlice){value, 1});
  assert(row.kind == rowlit_U8ListOrEncodeError_failed && row.failed.problem == problem);
  rowlit_drop_EncodeError(&row.failed);
}

// A column of arrays of records, `depth` types deep.
static rowlit_Schema nested_schema(int depth) {
  char declaration[400] = "a ";
  for (int level = 1; level < depth; level++) strcat(declaration, "(a ");
  strcat(declaration, "int[]");
  for (int level = 1; level < depth; level++) strcat(declaration, ")[]");
  return schema_of(declaration);
}

// Each type quadruples a row's quotes, so a row can't be as deep as the deepest type.
enum { DEEP_ROW = 10, DEEPEST_TYPE = 32, TOO_DEEP = 300 };

static void *make_the_deepest_calls(void *unused) {
  // Each value holds the one before it, with six dimensions of array between two records.
  static rowlit_Value values[TOO_DEEP] = {{.kind = rowlit_Value_integer}};
  for (int index = 1; index < TOO_DEEP; index++) {
    rowlit_ValueList inner = {&values[index - 1], 1, 0};
    values[index] = index % 7 == 0 ? (rowlit_Value){.kind = rowlit_Value_record, .record = inner}
                                   : (rowlit_Value){.kind = rowlit_Value_array, .array = {1, inner}};
  }

  rowlit_Schema schema = nested_schema(DEEP_ROW);
  rowlit_U8ListOrEncodeError row =
      rowlit_Schema_encode(&schema, (rowlit_ValueSlice){&values[DEEP_ROW * 7 - 1], 1});
  assert(row.kind == rowlit_U8ListOrEncodeError_ok);  // So it was decoded and compared too.

  rowlit_Key key = key_of(&schema, "a");
  rowlit_U8ListOrRowError found = rowlit_Key_bytes(&key, (rowlit_Bytes){row.ok.data, row.ok.size});
  assert(found.kind == rowlit_U8ListOrRowError_ok);
  rowlit_drop_U8List(&found.ok);
  rowlit_drop_Key(&key);
  rowlit_drop_U8List(&row.ok);
  rowlit_drop_Schema(&schema);

  schema = nested_schema(DEEPEST_TYPE);
  expect_refusal(&schema, &values[DEEPEST_TYPE * 7 - 1], rowlit_Problem_too_large);
  expect_refusal(&schema, &values[TOO_DEEP - 1], rowlit_Problem_too_deep);
  rowlit_drop_Schema(&schema);
  return unused;
}

// The proofs leave out running out of stack, so this tries the size that README.md asks for.
static void test_a_small_stack(void) {
  pthread_attr_t options;
  pthread_t thread;
  int error = pthread_attr_init(&options) ||
              pthread_attr_setstacksize(&options, 256 * 1024) ||
              pthread_create(&thread, &options, make_the_deepest_calls, NULL);
  assert(error == 0);
  pthread_join(thread, NULL);
  pthread_attr_destroy(&options);
}

int main(void) {
  test_reading_typed_values();
  test_writing_values_that_c_built();
  test_threads_that_share_a_schema();
  test_threads_that_share_a_key();
  test_a_small_stack();
}
