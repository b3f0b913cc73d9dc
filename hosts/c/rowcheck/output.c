#include "output.h"

#include <stdarg.h>
#include <stdio.h>
#include <stdlib.h>

_Noreturn void give_up(const char *name) {
  perror(name);
  exit(TROUBLE);
}

void *allocated(void *memory) {
  if (!memory) give_up("rowcheck");
  return memory;
}

void print(const char *format, ...) {
  va_list arguments;
  va_start(arguments, format);
  vprintf(format, arguments);
  va_end(arguments);
  check_output();
}

void flush_output(void) {
  fflush(stdout);
  check_output();
}
