//go:build slow

package roofs

import "testing"

// This takes gigabytes, so only slow/too_large.sh runs it.
func TestAnOrderTooLargeForAnIntIsRefused(t *testing.T) {
	recovery, outlook := mostCover(t, 4_121_850)
	_, err := recovery.Order(outlook)
	expectRefusal(t, err, "the need for tarps is too large to count")

	outlook.RainMM = outlook.RainMM[:519]
	expect(t, must(recovery.Order(outlook))[0].Buy, 4_121_850*520*4_294_967_295)
}
