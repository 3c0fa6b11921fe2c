// Tests src/noise.go with coins that are chosen, and not random. A sample can't show an event that
// is rarer than one in its size, but a bound anywhere in the tail would break the privacy promise.
// So these steer the sampler down each branch, and far along each loop. sampler.sh runs them.
package main

import (
	"math/big"
	"math/bits"
	"math/rand/v2"
	"slices"
	"testing"
)

// These stand in for the types that stet adds to the package.
type (
	Int     = int
	Epsilon int64
	Scale   struct {
		Sensitivity Int
		Epsilon     Epsilon
	}
)

func (e Epsilon) Units() int64 { return int64(e) }

// script is a stream of chosen bytes. Past its end it gives arbitrary ones, so that a sampler that
// wants more still returns.
type script struct {
	bytes   []byte
	overran bool
}

func (s *script) XORKeyStream(dst, src []byte) {
	for i := range src {
		if len(s.bytes) == 0 {
			s.bytes, s.overran = []byte{byte(rand.Uint32())}, true
		}
		dst[i], s.bytes = src[i]^s.bytes[0], s.bytes[1:]
	}
}

func (s *script) isUsedExactly() bool { return len(s.bytes) == 0 && !s.overran }

// roll adds the bytes that offer `value` to a call of below(limit).
func (s *script) roll(value, limit int64) {
	width := bits.Len64(uint64(limit - 1))
	if width == 0 {
		return
	}
	added := big.NewInt(value).FillBytes(make([]byte, (width+7)/8))
	added[0] <<= 8*len(added) - width
	s.bytes = append(s.bytes, added...)
}

// flips adds a run of bernoulliExp(x) whose first miss is at the given flip. The flip numbered k
// should hit with a chance of x/k, so each hit is the highest roll that does, and the miss is the
// lowest that doesn't.
func (s *script) flips(x *big.Rat, firstMiss int64) {
	hits, outOf := x.Num().Int64(), x.Denom().Int64()
	for k := int64(1); k < firstMiss; k++ {
		s.roll(hits-1, k*outOf)
	}
	s.roll(hits, firstMiss*outOf)
}

// geometric adds a run of geometric(t) that should return x.
func (s *script) geometric(x, t int64) {
	s.roll(x%t, t)
	s.flips(big.NewRat(x%t, t), 1)
	for range x / t {
		s.flips(big.NewRat(1, 1), 3)
	}
	s.flips(big.NewRat(1, 1), 2)
}

func (s *script) sign(isNegative bool) {
	if isNegative {
		s.roll(1, 2)
	} else {
		s.roll(0, 2)
	}
}

// How many times to go around a loop that has no bound. The chance of the last is below 2^-100000.
var loopCounts = []int64{0, 1, 2, 3, 13, 100, 1000, 100_000}

func TestBelowGivesEachValueForTheSameNumberOfBytes(t *testing.T) {
	for _, limit := range []int64{2, 3, 5, 127, 128, 129, 255, 256, 257, 1000, 40_000, 65_536} {
		ways := make([]int, limit)
		for coin := range 1 << 16 {
			s := &script{bytes: []byte{byte(coin >> 8), byte(coin)}}
			if limit <= 256 {
				s.bytes = s.bytes[:1]
			}
			if value := (coins{s}).below(big.NewInt(limit)); s.isUsedExactly() {
				ways[value.Int64()]++
			}
		}
		if slices.Min(ways) == 0 || slices.Min(ways) != slices.Max(ways) {
			t.Errorf("below %d: from %d to %d ways", limit, slices.Min(ways), slices.Max(ways))
		}
	}
}

func TestBelowNeverSettlesForANumberThatIsTooLarge(t *testing.T) {
	for _, limit := range []int64{3, 257, 2_000_000_000_000, 1<<62 + 1} {
		for _, retries := range loopCounts {
			s := &script{}
			for range retries {
				s.roll(limit, limit)
			}
			s.roll(limit-1, limit)
			got := coins{s}.below(big.NewInt(limit))
			if got.Int64() != limit-1 || !s.isUsedExactly() {
				t.Errorf("below %d, after %d retries: got %v", limit, retries, got)
			}
		}
	}
}

func TestTheSeriesForExpHasEveryTerm(t *testing.T) {
	for _, x := range []*big.Rat{
		big.NewRat(1, 1), big.NewRat(1, 2), big.NewRat(2, 3), big.NewRat(256, 257),
		big.NewRat(1, 2_000_000_000_000), big.NewRat(1_999_999_999_999, 2_000_000_000_000),
	} {
		for _, hits := range loopCounts {
			for firstMiss := hits + 1; firstMiss <= hits+2; firstMiss++ {
				if x.IsInt() && firstMiss == 1 {
					continue // That flip can't miss.
				}
				s := &script{}
				s.flips(x, firstMiss)
				got := coins{s}.bernoulliExp(x)
				if got != (firstMiss%2 == 1) || !s.isUsedExactly() {
					t.Errorf("exp(-%v), first missing at flip %d: got %v", x, firstMiss, got)
				}
			}
		}
	}
}

func TestGeometricHasNoBound(t *testing.T) {
	for _, width := range []int64{1, 2, 80, 257, 2_000_000_000_000} {
		for _, quotient := range loopCounts {
			for _, remainder := range []int64{0, width / 2, width - 1} {
				want := quotient*width + remainder
				s := &script{}
				s.geometric(want, width)
				got := coins{s}.geometric(big.NewInt(width))
				if got.Int64() != want || !s.isUsedExactly() {
					t.Errorf("geometric(%d): got %v, and not %d", width, got, want)
				}
			}
		}
	}
}

func TestGeometricNeverSettlesForARejectedRemainder(t *testing.T) {
	for _, retries := range loopCounts {
		s := &script{}
		for range retries {
			s.roll(79, 80)
			s.flips(big.NewRat(79, 80), 2)
		}
		s.geometric(7, 80)
		if got := (coins{s}).geometric(big.NewInt(80)); got.Int64() != 7 || !s.isUsedExactly() {
			t.Errorf("after %d retries: got %v", retries, got)
		}
	}
}

func TestANegativeZeroIsAlwaysDrawnAgain(t *testing.T) {
	for _, retries := range loopCounts {
		s := &script{}
		for range retries {
			s.geometric(2, 80) // This is zero once it's divided by 3.
			s.sign(true)
		}
		s.geometric(15, 80)
		s.sign(true)
		got := coins{s}.discreteLaplace(big.NewRat(80, 3))
		if got.Int64() != -5 || !s.isUsedExactly() {
			t.Errorf("after %d retries: got %v", retries, got)
		}
	}
}

// Each scale's list is one draw, so this also shows that every value has coins of its own.
func TestADrawReachesFarIntoBothTails(t *testing.T) {
	for _, each := range []struct {
		scale                  Scale
		numerator, denominator int64 // The scale, in lowest terms.
	}{
		{Scale{2, 6_000_000}, 1, 3},
		{Scale{2, 2_000_000}, 1, 1},
		{Scale{20, 750_000}, 80, 3},
		{Scale{10, 333_333}, 10_000_000, 333_333},
		{Scale{2_000_000, 1}, 2_000_000_000_000, 1},
	} {
		s := &script{}
		var want []Int
		for _, quotient := range loopCounts {
			for _, remainder := range []int64{0, each.numerator / 2, each.numerator - 1} {
				x := quotient*each.numerator + remainder
				magnitude := Int(x / each.denominator)
				for _, value := range []Int{magnitude, -magnitude} {
					s.geometric(x, each.numerator)
					s.sign(value < 0)
					want = append(want, value)
				}
			}
		}
		got := coins{s}.draw(each.scale, len(want))
		if !slices.Equal(got, want) || !s.isUsedExactly() {
			t.Errorf("at %v: got %v, and not %v", each.scale, got, want)
		}
	}
}
