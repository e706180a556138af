#include "lib/peaks_rt.c"
#include "lib/peaks_try.c"
