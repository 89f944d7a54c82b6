// Package cmemory lets tests measure and ration C's memory, since a test file can't use cgo itself.
package cmemory

// #include <stdlib.h>
// #if __GLIBC__ * 100 + __GLIBC_MINOR__ >= 233
// #include <malloc.h>
// static long long in_use(void) {
//   struct mallinfo2 info = mallinfo2();
//   return info.uordblks + info.hblkhd;
// }
// #else
// static long long in_use(void) { return -1; }
// #endif
import "C"

// InUse returns how many bytes have come from malloc and not been freed, if the C library can tell.
func InUse() (bytes int, known bool) {
	bytes = int(C.in_use())
	return bytes, bytes >= 0
}
