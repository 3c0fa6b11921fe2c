// The Go side of noise.stet. It follows Algorithms 1 and 2 of Canonne, Kamath and Steinke, "The
// Discrete Gaussian for Differential Privacy" (2020). There are no floats here, because the gaps
// that rounding leaves in a distribution can give a true count away.
package main

import (
	"crypto/aes"
	"crypto/cipher"
	"crypto/hmac"
	"crypto/sha256"
	"math/big"
)

var (
	one   = big.NewInt(1)
	two   = big.NewInt(2)
	whole = big.NewRat(1, 1)
)

func Draw(secret []byte, label []byte, scale Scale, count Int) []Int {
	return newCoins(secret, label).draw(scale, count)
}

func (c coins) draw(scale Scale, count Int) []Int {
	epsilon := big.NewRat(scale.Epsilon.Units(), 1_000_000)
	ratio := new(big.Rat).Quo(big.NewRat(int64(scale.Sensitivity), 1), epsilon)
	values := make([]Int, count)
	for i := range values {
		value := c.discreteLaplace(ratio)
		if !value.IsInt64() {
			panic("the noise doesn't fit in 64 bits")
		}
		values[i] = Int(value.Int64())
	}
	return values
}

// coins is an endless stream of random bytes: AES-256 in counter mode, under the key
// HMAC-SHA-256(secret, label).
type coins struct{ stream cipher.Stream }

func newCoins(secret, label []byte) coins {
	mac := hmac.New(sha256.New, secret)
	mac.Write(label)
	block, err := aes.NewCipher(mac.Sum(nil))
	if err != nil {
		panic(err) // A digest is always the size of a key.
	}
	return coins{cipher.NewCTR(block, make([]byte, aes.BlockSize))}
}

// below returns each of 0 to limit-1 with the same chance. A number that's too large is thrown
// away, since taking a remainder would favor the small ones.
func (c coins) below(limit *big.Int) *big.Int {
	value := new(big.Int)
	bits := value.Sub(limit, one).BitLen()
	if bits == 0 {
		return value
	}
	buffer := make([]byte, (bits+7)/8)
	for {
		clear(buffer)
		c.stream.XORKeyStream(buffer, buffer)
		buffer[0] >>= 8*len(buffer) - bits
		if value.SetBytes(buffer).Cmp(limit) < 0 {
			return value
		}
	}
}

// bernoulliExp returns true with a chance of exp(-x), for x from 0 to 1. It flips coins whose
// chances are x, x/2, x/3 and so on, and the chance that the first miss is an odd-numbered flip is
// the Taylor series of exp(-x).
func (c coins) bernoulliExp(x *big.Rat) bool {
	denominator := new(big.Int).Set(x.Denom())
	isOdd := true
	for c.below(denominator).Cmp(x.Num()) < 0 {
		denominator.Add(denominator, x.Denom())
		isOdd = !isOdd
	}
	return isOdd
}

// geometric returns x >= 0 with a chance proportional to exp(-x / t). It draws the remainder and
// the quotient of x by t separately, so the work doesn't grow with t.
func (c coins) geometric(t *big.Int) *big.Int {
	x := c.below(t)
	for !c.bernoulliExp(new(big.Rat).SetFrac(x, t)) {
		x = c.below(t)
	}
	for c.bernoulliExp(whole) {
		x.Add(x, t)
	}
	return x
}

// discreteLaplace returns x with a chance proportional to exp(-|x| / scale).
func (c coins) discreteLaplace(scale *big.Rat) *big.Int {
	for {
		magnitude := c.geometric(scale.Num())
		magnitude.Quo(magnitude, scale.Denom())
		if c.below(two).Sign() == 0 {
			return magnitude
		}
		// Keeping a negative zero would make zero twice as likely as it should be.
		if magnitude.Sign() != 0 {
			return magnitude.Neg(magnitude)
		}
	}
}
