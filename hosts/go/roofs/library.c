#include "lib/roofs_rt.c"
#include "lib/roofs_try.c"
