// These call the real Go sampler. Its secrets are fixed, so a statistical test can't fail by luck.
// What's too rare for a sample to show is tested with chosen coins, in test/sampler_test.go.
import ./samples { secret }

const scales: List<Scale> = [
  Scale { sensitivity: 1, epsilon: 3 },
  Scale { sensitivity: 1, epsilon: 1 },
  Scale { sensitivity: 3, epsilon: 2 },
  Scale { sensitivity: 5, epsilon: 0.333333 },
  Scale { sensitivity: 257, epsilon: 1 },
  Scale { sensitivity: 2_000_000, epsilon: 0.000001 },
]

fn Scale.width(self) -> F64 { F64(@sensitivity) * 1e6 / F64(@epsilon.units) }

// The chance that the noise is x or more, from the distribution's definition.
fn Scale.chance_from(self, x: Int) -> F64 {
  if x <= 0 { return 1.0 - @chance_from(1 - x) }
  (-F64(x) / @width()).exp() / (1.0 + (-1.0 / @width()).exp())
}

// With this many draws, an error of 0.005 in any cumulative chance is over four standard errors.
test "the noise has the discrete Laplace distribution" {
  set_time_limit(120s)
  scale = scales[each(0..scales.size)]
  values = Sampler.draw(secret, "distribution", scale, 200_000).sorted()
  for step in -24..=24 {
    near = (F64(step) * scale.width() / 4.0).to_int() else panic("a scale fits in an Int")
    for x in [near, near + 1] {
      expected = scale.chance_from(x) * F64(values.size)
      seen = F64(values.size - values.partition_point(value => value < x))
      standard_error = (expected * (1.0 - scale.chance_from(x))).sqrt()
      expect (seen - expected).abs() <= 4.0 * standard_error
    }
  }
}

test "wide noise has no gaps in its low bits" {
  values = Sampler.draw(secret, "gaps", Scale { sensitivity: 2_000_000, epsilon: 0.000001 }, 16_000)
  for remainder in 0..16 {
    expect 880 <= values.count(value => value.floor_mod(16) == remainder) <= 1120
  }
}

// Chosen coins can't be passed through the port, so a search found these labels. Noise passes 19
// scales about once in 100 million draws.
test "noise from far out in each tail reaches the caller" {
  scale = Scale { sensitivity: 1, epsilon: 1 }
  expect Sampler.draw(secret, "tail 537498", scale, 2)[1] == -19
  expect Sampler.draw(secret, "tail 1548074", scale, 6)[5] == 19
}

// At the widest scale, two values that are equal almost surely came from the same coins.
test "no coins are used twice, within a draw or by two labels" {
  values = ["a", "b"].flat_map(label => Sampler.draw(secret, label, scales[5], 50_000))
  expect Set.of(values.map(value => value.abs())).size == 100_000
}

test "every byte of a long secret or label changes the noise" {
  long = List.filled(4096, u8(7))
  var seen = Set.of(Sampler.draw(long, long, scales[5], 1))
  for at in 0..long.size {
    var changed = copy long
    changed[at] = 6
    seen.extend(Sampler.draw(changed, long, scales[5], 1))
    seen.extend(Sampler.draw(long, changed, scales[5], 1))
  }

  expect seen.size == 2 * long.size + 1
}

test "a huge epsilon adds no noise" {
  scale = Scale { sensitivity: 1, epsilon: Epsilon.units(Int.max_value()) }
  expect Sampler.draw(secret, "", scale, 100) == List.filled(100, 0)
}

test "the noise is fixed by the secret and the label, and changes with either" {
  scale = Scale { sensitivity: 100, epsilon: 1 }
  values = Sampler.draw(secret, "a", scale, 20)
  expect Sampler.draw(secret, "a", scale, 20) == values
  expect Sampler.draw(secret, "b", scale, 20) != values
  expect Sampler.draw("{secret}!", "a", scale, 20) != values
}

test "at most 5% of the noise is beyond the margin" (scale: Scale) {
  expect 2.0 * scale.chance_from(scale.margin() + 1) <= 0.05
}

expect Scale { sensitivity: 10, epsilon: 0.5 }.margin() == 60
expect Scale { sensitivity: 1, epsilon: 6 }.margin() == 0
