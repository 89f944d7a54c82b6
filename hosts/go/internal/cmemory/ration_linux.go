package cmemory

// #cgo LDFLAGS: -Wl,--wrap=calloc -Wl,--wrap=free
// #include <stdlib.h>
//
// static __thread size_t largest; // There is no ration while this is 0.
// static __thread long refused_at, asked, held;
//
// static void ration(size_t bytes, long at) { largest = bytes, refused_at = at, asked = held = 0; }
// static long blocks_asked(void) { return asked; }
// static long blocks_held(void) { return held; }
//
// void *__real_calloc(size_t count, size_t size);
// void *__wrap_calloc(size_t count, size_t size) {
//   if (largest && (++asked == refused_at || count * size > largest)) return NULL;
//   held++;
//   return __real_calloc(count, size);
// }
//
// void __real_free(void *block);
// void __wrap_free(void *block) {
//   held -= block != NULL;
//   __real_free(block);
// }
import "C"

import (
	"math"
	"runtime"
)

// Ration runs call, in which calloc refuses any block of more than this many bytes. Unlike a limit on
// the address space, that is the same on every machine.
func Ration(bytes int, call func()) { run(bytes, 0, call) }

// RefuseBlock runs call, in which calloc refuses the nth block, counting from 1. It returns whether
// call asked for that many, and how many more blocks calloc gave it than it freed.
func RefuseBlock(n int, call func()) (refused bool, held int) {
	asked, held := run(math.MaxInt, n, call)
	return asked >= n, held
}

func run(bytes, refusedAt int, call func()) (asked, held int) {
	runtime.LockOSThread()
	defer runtime.UnlockOSThread()
	C.ration(C.size_t(bytes), C.long(refusedAt))
	defer C.ration(0, 0)
	call()
	return int(C.blocks_asked()), int(C.blocks_held())
}
