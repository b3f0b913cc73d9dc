// rowcheck's command line. It compares two exports, by line number or by key, and prints rows to reload.
// It exits with 0 if all is well, 1 if `compare` finds that rows differ, and 2 if something couldn't
// be read or written. To learn how the library is called, read rows.c.
#include "commands.h"
#include "report.h"

#include <string.h>

static rowlit_Bytes bytes_of(const char *argument) {
  return (rowlit_Bytes){(const uint8_t *)argument, strlen(argument)};
}

typedef struct {
  const char *key, *columns, *main_name, *copy_name;
} Arguments;

static Status run_with_key(Status command(KeyedJob), const rowlit_Schema *schema,
                           const Arguments *arguments) {
  rowlit_KeyOrFault key = rowlit_Key_parse(schema, bytes_of(arguments->key));
  if (key.kind == rowlit_KeyOrFault_failed) return report_bad_declaration("key", key.failed);

  KeyedJob job = {.schema = schema, .key = &key.ok};
  job.main = open_export(arguments->main_name);
  job.copy = open_export(arguments->copy_name);
  Status status = command(job);
  rowlit_drop_Key(&key.ok);
  return status;
}

typedef enum { COMPARE_BY_LINE, REWRITE, COMPARE_BY_KEY, RELOAD, SURPLUS } Command;

static Status run(Command command, const Arguments *arguments) {
  rowlit_SchemaOrFault parsed = rowlit_Schema_parse(bytes_of(arguments->columns));
  if (parsed.kind == rowlit_SchemaOrFault_failed) {
    return report_bad_declaration("columns", parsed.failed);
  }

  const rowlit_Schema *schema = &parsed.ok;
  Status status = TROUBLE;
  switch (command) {
    case COMPARE_BY_LINE:
      status = compare_by_line(schema, arguments->main_name, arguments->copy_name);
      break;
    case REWRITE: status = rewrite_file(schema, arguments->main_name); break;
    case COMPARE_BY_KEY: status = run_with_key(compare_by_key, schema, arguments); break;
    case RELOAD: status = run_with_key(print_reload, schema, arguments); break;
    case SURPLUS: status = run_with_key(print_surplus, schema, arguments); break;
  }

  rowlit_drop_Schema(&parsed.ok);
  flush_output();
  return status;
}

// How a command is written, which is NAME [--key KEY] COLUMNS MAIN [COPY].
typedef struct {
  Command command;
  const char *name;
  bool has_key, has_copy;
} Form;

static const Form forms[] = {
    {COMPARE_BY_LINE, "compare", .has_key = false, .has_copy = true},
    {REWRITE, "rewrite", .has_key = false, .has_copy = false},
    {COMPARE_BY_KEY, "compare", .has_key = true, .has_copy = true},
    {RELOAD, "reload", .has_key = true, .has_copy = true},
    {SURPLUS, "surplus", .has_key = true, .has_copy = true},
};

// These two step over the next of some words that end with NULL, or return false if they can't.
static bool take(char ***words, const char **word) {
  if (!**words) return false;
  *word = *(*words)++;
  return true;
}

static bool take_exactly(char ***words, const char *expected) {
  const char *word;
  return take(words, &word) && strcmp(word, expected) == 0;
}

// Returns whether the command line has this form, and if so, fills in the form's arguments.
static bool read_form(const Form *form, char **words, Arguments *arguments) {
  const char *program;
  if (!take(&words, &program) || !take_exactly(&words, form->name)) return false;
  if (form->has_key && !(take_exactly(&words, "--key") && take(&words, &arguments->key))) return false;
  if (!take(&words, &arguments->columns) || !take(&words, &arguments->main_name)) return false;
  if (form->has_copy && !take(&words, &arguments->copy_name)) return false;
  return *words == NULL;
}

int main(int argc, char **argv) {
  (void)argc;  // `argv` ends with NULL.
  for (size_t index = 0; index < sizeof forms / sizeof *forms; index++) {
    Arguments arguments = {0};
    if (read_form(&forms[index], argv, &arguments)) return run(forms[index].command, &arguments);
  }

  fputs("usage: rowcheck compare COLUMNS FILE FILE\n"
        "       rowcheck rewrite COLUMNS FILE\n"
        "       rowcheck compare|reload|surplus --key KEY COLUMNS MAIN COPY\n", stderr);
  return TROUBLE;
}
