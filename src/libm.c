// The C side of libm.stet.
// cc: -lm
#define _DEFAULT_SOURCE
#include <math.h>
#include "stet.h"

static double libm_erfc(double x) { return erfc(x); }

// Plain lgamma writes its sign to a global, and glue may be called on several threads at once.
static double libm_lgamma(double x) {
  int sign;
  return lgamma_r(x, &sign);
}
