#include "export.h"
#include "output.h"

#include <stdlib.h>

Export open_export(const char *name) {
  FILE *file = fopen(name, "rb");
  if (!file) give_up(name);
  return (Export){.file = file, .row.file_name = name};
}

void close_export(Export *export) {
  fclose(export->file);
  free(export->buffer);
}

bool is_empty(Export *export) {
  int byte = getc(export->file);
  if (ferror(export->file)) give_up(export->row.file_name);
  return ungetc(byte, export->file) == EOF;
}

Reading next_row(Export *export) {
  ssize_t size = getline(&export->buffer, &export->capacity, export->file);
  if (ferror(export->file) || (size < 0 && !feof(export->file))) give_up(export->row.file_name);
  if (size < 0) return END_OF_FILE;

  export->row.line++;
  export->row.text = (rowlit_Bytes){(const uint8_t *)export->buffer, (size_t)size};
  return export->buffer[size - 1] == '\n' ? WHOLE_ROW : CUT_ROW;
}
