package cmemory

// #cgo LDFLAGS: -Wl,--wrap=calloc
// #include <stdlib.h>
//
// static __thread size_t largest; // There is no ration while this is 0.
// static void ration(size_t bytes) { largest = bytes; }
//
// void *__real_calloc(size_t count, size_t size);
// void *__wrap_calloc(size_t count, size_t size) {
//   return largest && count * size > largest ? NULL : __real_calloc(count, size);
// }
import "C"

import "runtime"

// Ration runs call, in which calloc refuses any block of more than this many bytes. Unlike a limit on
// the address space, that is the same on every machine.
func Ration(bytes int, call func()) {
	runtime.LockOSThread()
	defer runtime.UnlockOSThread()
	C.ration(C.size_t(bytes))
	defer C.ration(0)
	call()
}
