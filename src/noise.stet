// Whole-number noise from the discrete Laplace distribution. noise.go answers the port.

// An amount of privacy loss.
pub type Epsilon = Decimal(6)

// The most that one person can change a list of counts by, all added together. The limit keeps a
// scale at or below 2 * 10^12, so that noise fits in 64 bits.
pub type Sensitivity = Int where 1 <= it <= 2_000_000

// The distribution has no bounds, but even at the widest scale the chance of passing these is
// e^-500. Noise that did would stop the program, whatever the counts are.
pub type Noise = Int where -1_000_000_000_000_000 <= it <= 1_000_000_000_000_000

// Noise of scale sensitivity / epsilon hides one person at a cost of `epsilon`.
pub data Scale { sensitivity: Sensitivity, epsilon: Epsilon } where epsilon > 0

pub port Sampler {
  // Draws `count` values, each being x with a chance proportional to exp(-|x| / scale). The same
  // arguments give the same values, and each label gives independent ones.
  draw(secret: [u8], label: [u8], scale: Scale, count: Size) readonly -> List<Noise>
    guarded claim result.size == count
}

// Returns a distance from zero that at least 95% of the noise stays within.
//
// With q = exp(-1 / scale), the chance of passing m is 2 q^(m + 1) / (1 + q), which is at most
// q^(m + 1/2). That's below 1/20 once m + 1/2 reaches 3 scales, since e^3 > 20.
pub fn Scale.margin(self) -> Int {
  claim 0 <= result <= 6_000_000_000_000
  claim (2 * result - 1) * @epsilon.units
    < 6_000_000 * @sensitivity
    <= (2 * result + 1) * @epsilon.units

  (6_000_000 * @sensitivity).ceil_div(@epsilon.units) / 2
}
