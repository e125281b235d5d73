#include "lib/streetmatch_rt.c"
#include "lib/streetmatch_try.c"
