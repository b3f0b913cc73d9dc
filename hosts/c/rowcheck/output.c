#include "output.h"

#include <stdarg.h>
#include <stdio.h>
#include <stdlib.h>

_Noreturn void give_up(const char *name) {
  perror(name);
  exit(TROUBLE);
}

void *allocated(void *memory) {
  if (!memory) give_up("rowcheck");
  return memory;
}

// Stdio drops what it fails to write, so carrying on would join parts of two different lines.
static void check_output(void) {
  if (ferror(stdout)) give_up("standard output");
}

void put(const uint8_t *data, size_t size) {
  fwrite(data, 1, size, stdout);
  check_output();
}

void print(const char *format, ...) {
  va_list arguments;
  va_start(arguments, format);
  vprintf(format, arguments);
  va_end(arguments);
  check_output();
}

void flush_output(void) {
  fflush(stdout);
  check_output();
}
