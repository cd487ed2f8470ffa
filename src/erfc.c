// The C side of erfc.stet.
// cc: -lm
#include <math.h>
#include "stet.h"

static double erfc_erfc(double z) { return erfc(z); }
