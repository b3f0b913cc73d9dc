#pragma once

#include "rowlit.h"

// Prints a value as SQL would, so that NULL, '' and 'NULL' look different.
void print_value(const rowlit_Value *value);
