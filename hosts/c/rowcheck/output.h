// How rowcheck prints, and how it exits.
#pragma once

#include <stddef.h>
#include <stdint.h>

// These are the exit codes.
typedef enum { ALL_WELL, DIFFERENT, TROUBLE } Status;

static inline Status worse(Status a, Status b) { return a > b ? a : b; }

// Reports `errno` after a name, and exits.
_Noreturn void give_up(const char *name);

// Returns what an allocation gave, or gives up if it failed.
void *allocated(void *memory);

// All output goes through these three, which give up at the first write that fails.
void put(const uint8_t *data, size_t size);
__attribute__((format(printf, 1, 2))) void print(const char *format, ...);
void flush_output(void);
