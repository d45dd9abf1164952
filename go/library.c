// Has cgo compile the C files that come with the built library.
#include "lib/outbox_rt.c"
#include "lib/outbox_try.c"
