// How rowcheck prints, and how it exits.
#pragma once

#include <stdint.h>
#include <stdio.h>

// These are the exit codes.
typedef enum { ALL_WELL, DIFFERENT, TROUBLE } Status;

static inline Status worse(Status a, Status b) { return a > b ? a : b; }

// Reports `errno` after a name, and exits.
_Noreturn void give_up(const char *name);

// Returns what an allocation gave, or gives up if it failed.
void *allocated(void *memory);

// Stdio drops what it fails to write, so carrying on would join parts of two different lines. All
// output goes through the three functions after this one.
static inline void check_output(void) {
  if (ferror(stdout)) give_up("standard output");
}

static inline void put(const uint8_t *data, size_t size) {
  fwrite(data, 1, size, stdout);
  check_output();
}

__attribute__((format(printf, 1, 2))) void print(const char *format, ...);
void flush_output(void);
