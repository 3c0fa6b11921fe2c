// Turns a state's noisy counts into figures that add up. Nothing here is given a true count, so
// this step costs no privacy.
import bytes { Bytes }
import json { Json }

// A true count plus its noise.
pub type Noisy = Int where -max_noisy <= it <= max_noisy
pub type Count = Int where 0 <= it <= 2 * max_noisy
pub type Margin = Int where 0 <= it <= max_noisy

const max_noisy = 2_000_000_000_000_000

pub data Measurement { name: Text, noisy: Noisy }

pub data NoisyState { state: Measurement, districts: List<Measurement> where it.size > 0 }

// `low` to `high` is the range that the true count is likely to be in.
pub data Figure { name: Text, count: Count, low: Int, high: Int }

pub type StateFigures { pub readonly state: Figure, pub readonly districts: List<Figure> }
  claim @districts.sum(district => district.count) == @state.count

pub StateFigures is Bytes
pub StateFigures is Json

pub fn StateFigures.new(take state: Figure, take districts: List<Figure>) -> StateFigures {
  proved require districts.sum(district => district.count) == state.count

  StateFigures { state, districts }
}

// Both levels' noise has to be of the same scale, which `margin` is the margin of.
pub fn reconcile(measured: NoisyState, margin: Margin) -> StateFigures uses nothing {
  claim covers(result.state, measured.state, margin)
  claim result.districts.size == measured.districts.size
  claim every i, district in measured.districts { covers(result.districts[i], district, margin) }
  claim is_closest(
    result.districts.map(district => district.count),
    measured.districts.map(district => district.noisy),
    estimate_total(measured.state.noisy, measured.districts.map(district => district.noisy)),
  )

  noisy = measured.districts.map(district => district.noisy)
  total = estimate_total(measured.state.noisy, noisy)

  // The noise picks who wins ties, or the districts that are listed first would always gain.
  counts = fit_from(measured.state.noisy.floor_mod(noisy.size), noisy, total)
  StateFigures {
    state: figure(measured.state, total, margin),
    districts: List.filled_by(counts.size, i => figure(measured.districts[i], counts[i], margin)),
  }
}

// The figure is for this region, and its range holds its own count and every true count that's
// within the margin of the noisy one.
spec fn covers(figure: Figure, measured: Measurement, margin: Int) -> Bool {
  figure.name == measured.name
    and 0 <= figure.low <= figure.count <= figure.high
    and every truth: Int {
      if truth >= 0 and (truth - measured.noisy).abs() <= margin {
        figure.low <= truth <= figure.high
      }
    }
}

// The range is built around the noisy count, whose error is known exactly. One that was centered
// on the reconciled count would miss too often where many counts are near zero.
fn figure(measured: Measurement, count: Count, margin: Margin) -> Figure {
  claim result.count == count and covers(result, measured, margin)

  Figure {
    name: measured.name,
    count,
    low: min(count, max(measured.noisy - margin, 0)),
    high: max(count, measured.noisy + margin),
  }
}

// Blends the two measurements of a state. The sum of n districts has n times the variance of the
// state's own count, so it gets 1/n of the weight. A half is rounded toward the state's count.
fn estimate_total(state: Noisy, districts: [Noisy]) -> Count {
  spec parts = districts.size + 1
  spec blend = districts.size * state + districts.sum()
  claim if blend <= 0 { result == 0 } else { 2 * (result * parts - blend).abs() <= parts }

  gap = districts.sum(noisy => i128(noisy)) - state
  step = (2 * max(gap, -gap) + districts.size) / (2 * (districts.size + 1))
  Int(max(if gap < 0 { state - step } else { state + step }, 0))
}

// The counts add up to the total, and moving one from any district to another wouldn't bring them
// closer to the noisy counts, by the sum of squares.
spec fn is_closest(counts: [Count], noisy: [Noisy], total: Int) -> Bool {
  counts.size == noisy.size and counts.sum() == total and every from in 0..counts.size {
    every to in 0..counts.size {
      counts[from] == 0 or counts[from] - noisy[from] <= counts[to] - noisy[to] + 1
    }
  }
}

// Like `fit`, but ties are settled in order from `first`, around the end of the list.
fn fit_from(first: Size, noisy: [Noisy], total: Count) -> List<Count> {
  require first < noisy.size
  claim is_closest(result, noisy, total)

  counts = fit(noisy[first..] + noisy[..first], total)
  counts[noisy.size - first..] + counts[..noisy.size - first]
}

// Moves every count by the same amount, stopping at zero, and hands out what's left one at a time.
fn fit(noisy: [Noisy], total: Count) -> List<Count> {
  require noisy.size > 0
  claim is_closest(result, noisy, total)

  shift = largest_shift(noisy, total)
  var left = total - shifted_sum(noisy, shift), counts = List<Count>()
  for at, count in noisy {
    // Shifting by one more would add one for each count that has reached zero, and would pass the
    // total. So there are enough of those counts to take what's left.
    invariant 0 <= left <= noisy[at..].count(later => later + shift >= 0)
    invariant counts.sum() + left + noisy[at..].sum(later => max(later + shift, 0)) == total
    invariant counts.size == at and every i in 0..at {
      noisy[i] + shift <= counts[i] and (counts[i] == 0 or counts[i] <= noisy[i] + shift + 1)
    }

    gets_extra = left > 0 and count + shift >= 0
    if gets_extra { left -= 1 }
    counts.push(max(count + shift, 0) + if gets_extra { 1 } else { 0 })
  }

  counts
}

type Shift = Int where -max_noisy <= it <= 3 * max_noisy + 1

fn shifted_sum(noisy: [Noisy], shift: Shift) -> i128 {
  noisy.sum(count => i128(max(count + shift, 0)))
}

fn largest_shift(noisy: [Noisy], total: Count) -> Shift {
  require noisy.size > 0
  claim shifted_sum(noisy, result) <= total < shifted_sum(noisy, result + 1)

  var fits: Shift = -max_noisy, too_far: Shift = total + max_noisy + 1
  while too_far - fits > 1 {
    middle = fits + (too_far - fits) / 2
    if shifted_sum(noisy, middle) <= total { fits = middle } else { too_far = middle }
  }

  fits
}
