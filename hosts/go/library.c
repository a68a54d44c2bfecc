// cgo only compiles the C files that are in the package's own folder.
#include "lib/cupboard_rt.c"
#include "lib/cupboard_try.c"
