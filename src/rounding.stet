// Rounds figures for showing. Nothing here is given a true count, so this step costs no privacy.
import ./reconcile { Count, Figure, StateFigures }
import ./release { Table }

// Rounded figures are multiples of this.
pub type Step = Int where 1 <= it <= 1_000_000

// Every whole number is a multiple of 1, so this step leaves the figures as they are on record.
pub const not_rounded: Step = 1

pub fn round_tables(tables: [Table], step: Step) -> List<Table> uses nothing {
  claim are_tables_rounded(result, tables, step)

  tables.map(each => Table {
    name: each.name,
    cap: each.cap,
    epsilon: each.epsilon,
    margin: each.margin,
    states: each.states.map(figures => round_state(figures, step)),
  })
}

// The tables' figures are rounded, and the rest of them is as on record.
pub spec fn are_tables_rounded(shown: [Table], recorded: [Table], step: Step) -> Bool {
  shown.size == recorded.size and every at, each in recorded {
    shown[at].name == each.name
      and shown[at].cap == each.cap
      and shown[at].epsilon == each.epsilon
      and shown[at].margin == each.margin
      and shown[at].states.size == each.states.size
      and every i, figures in each.states { is_state_rounded(shown[at].states[i], figures, step) }
  }
}

// The state gets its nearest multiple, and its districts the nearest ones that add up to that.
pub fn round_state(figures: StateFigures, step: Step) -> StateFigures uses nothing {
  claim is_state_rounded(result, figures, step)

  // The rest would give the same figures, but makes a large CSV about 4% slower.
  if step == not_rounded { return figures }

  total = (figures.state.count + step / 2).round_down(step)
  counts = round_parts(figures.districts.map(district => district.count), total, step)
  StateFigures(
    round_figure(figures.state, total, step),
    List.filled_by(counts.size, i => round_figure(figures.districts[i], counts[i], step)),
  )
}

// That the districts add up is a claim of StateFigures itself.
spec fn is_state_rounded(shown: StateFigures, recorded: StateFigures, step: Step) -> Bool {
  is_rounded(shown.state, recorded.state, step)
    and -step < 2 * (shown.state.count - recorded.state.count) <= step
    and shown.districts.size == recorded.districts.size
    and (every i, district in recorded.districts { is_rounded(shown.districts[i], district, step) })
    and is_closest(
      shown.districts.map(district => district.count),
      recorded.districts.map(district => district.count),
      step,
    )
}

spec fn is_multiple_near(shown: Int, recorded: Int, step: Step) -> Bool {
  shown % step == 0 and (shown - recorded).abs() < step
}

spec fn is_rounded(shown: Figure, recorded: Figure, step: Step) -> Bool {
  shown.name == recorded.name
    and is_multiple_near(shown.count, recorded.count, step)
    and is_multiple_near(shown.low, recorded.low, step)
    and is_multiple_near(shown.high, recorded.high, step)
    and keeps_range(shown, recorded)
}

// Rounding never makes a range miss a true count that it held, or its own count.
spec fn keeps_range(shown: Figure, recorded: Figure) -> Bool {
  shown.low <= recorded.low
    and recorded.high <= shown.high
    and if recorded.low <= recorded.count <= recorded.high {
      shown.low <= shown.count <= shown.high
    }
}

// Moving one step from any district to another wouldn't bring the two closer to their counts on
// record. If they'd be just as close, it would be a move to a later district.
spec fn is_closest(shown: [Count], recorded: [Count], step: Step) -> Bool {
  shown.size == recorded.size and every from in 0..shown.size {
    every to in 0..shown.size {
      gap = (shown[from] - recorded[from]) - (shown[to] - recorded[to])
      gap < step or (gap == step and from < to)
    }
  }
}

// The range is rounded outward, since an end that moved inward could pass the true count.
fn round_figure(figure: Figure, count: Count, step: Step) -> Figure {
  claim result.count == count
  claim if is_multiple_near(count, figure.count, step) { is_rounded(result, figure, step) }

  Figure {
    name: figure.name,
    count,
    low: figure.low.round_down(step),
    high: figure.high.round_up(step),
  }
}

// Rounds the counts down, except for as many as the total needs. Those are the ones with the
// largest remainders, and the earlier of two that are equal.
fn round_parts(counts: [Count], total: Count, step: Step) -> List<Count> {
  proved require is_multiple_near(total, counts.sum(), step)
  claim result.sum() == total and is_closest(result, counts, step)
  claim every i, count in counts { is_multiple_near(result[i], count, step) }

  remainders = counts.map(count => count % step)
  raised = total / step - counts.sum(count => count / step)
  proof sum_is_within_reach(counts, step)
  prove 0 <= raised <= count_above(remainders, 0)
  cutoff = lowest_cutoff(remainders, raised, step)
  var ties_left = raised - count_above(remainders, cutoff), rounded = List<Count>()
  spec var steps_given = 0
  for at, count in counts {
    invariant 0 <= ties_left <= remainders[at..].count(later => later == cutoff)
    invariant cutoff > 0 or ties_left == 0
    invariant rounded.sum() == steps_given * step
    invariant steps_given
        + counts[at..].sum(later => later / step)
        + count_above(remainders[at..], cutoff)
        + ties_left
      == total / step
    invariant rounded.size == at and every i in 0..at {
      rounded[i] == counts[i] - remainders[i]
          and remainders[i] <= cutoff
          and (remainders[i] < cutoff or ties_left == 0)
        or rounded[i] == counts[i] - remainders[i] + step and remainders[i] >= max(cutoff, 1)
    }

    invariant every i in 0..at {
      every j in i..at {
        if remainders[i] == remainders[j] { rounded[i] - counts[i] >= rounded[j] - counts[j] }
      }
    }

    wins_tie = ties_left > 0 and remainders[at] == cutoff
    if wins_tie { ties_left -= 1 }
    goes_up = wins_tie or remainders[at] > cutoff
    steps = count / step + if goes_up { 1 } else { 0 }
    rounded.push(steps * step)
    spec steps_given += steps
  }

  rounded
}

// The counts' sum lies between what they come to when all are rounded down, and when all are up.
proof fn sum_is_within_reach(counts: [Count], step: Step) {
  spec steps = counts.sum(count => count / step)
  spec uneven = counts.map(count => count % step).count(remainder => remainder > 0)
  claim steps * step <= counts.sum() <= (steps + uneven) * step

  if counts.size > 0 { sum_is_within_reach(counts[1..], step) }
}

fn count_above(remainders: [Int], cutoff: Int) -> Int {
  remainders.count(remainder => remainder > cutoff)
}

// Returns the lowest remainder that has at most `raised` others above it.
fn lowest_cutoff(remainders: [Int], raised: Int, step: Step) -> Int {
  proved require raised >= 0, every remainder in remainders { remainder < step }
  claim 0 <= result < step and count_above(remainders, result) <= raised
  claim result == 0 or count_above(remainders, result - 1) > raised

  var too_low = -1, enough = step - 1
  while enough - too_low > 1 {
    middle = too_low + (enough - too_low) / 2
    if count_above(remainders, middle) <= raised { enough = middle } else { too_low = middle }
  }

  enough
}
