// The C side of strtod.stet.
#include "stet.h"
#include <stdlib.h>

// Nothing here calls setlocale, so the decimal point is "." whatever the user's locale is.
// strtod stops at a zero byte inside the text, which the caller sees as text that wasn't consumed.
static Parsed strtod_parse(Text text) {
  char *end;
  double value = strtod(text.data, &end);
  return (Parsed){.value = value, .consumed = end - text.data};
}
