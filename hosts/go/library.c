// Has cgo compile the C that comes with the library.
#include "lib/canalboats_rt.c"
#include "lib/canalboats_try.c"
