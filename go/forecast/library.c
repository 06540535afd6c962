#include "lib/forecast_rt.c"
#include "lib/forecast_try.c"
