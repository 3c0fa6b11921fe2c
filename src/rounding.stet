// Rounds figures for showing. Nothing here is given a true count, so this step costs no privacy.
import ./reconcile { Count, Figure, StateFigures }
import ./release { Table }

// Rounded figures are multiples of this.
pub type Step = Int where 1 <= it <= 1_000_000

pub fn round_tables(tables: [Table], step: Step) -> List<Table> uses nothing {
  tables.map(each => Table {
    name: each.name,
    cap: each.cap,
    epsilon: each.epsilon,
    margin: each.margin,
    states: each.states.map(figures => round_state(figures, step)),
  })
}

// The state gets its nearest multiple, and its districts the nearest ones that add up to that.
pub fn round_state(figures: StateFigures, step: Step) -> StateFigures uses nothing {
  if step == 1 { return figures }  // This only saves time, when there's no --round.

  total = (figures.state.count + step / 2).round_down(step)
  counts = round_parts(figures.districts.map(district => district.count), total, step)
  StateFigures(
    round_figure(figures.state, total, step),
    List.filled_by(counts.size, i => round_figure(figures.districts[i], counts[i], step)),
  )
}

// The range is rounded outward, since an end that moved inward could pass the true count.
fn round_figure(figure: Figure, count: Count, step: Step) -> Figure {
  Figure {
    name: figure.name,
    count,
    low: figure.low.round_down(step),
    high: figure.high.round_up(step),
  }
}

// Rounds the counts down, except for as many as the total needs. Those are the ones with the
// largest remainders, and the earlier of two that are equal.
fn round_parts(counts: [Count], total: Count, step: Step) -> List<Count> {
  remainders = counts.map(count => count % step)
  raised = total / step - counts.sum(count => count / step)
  cutoff = lowest_cutoff(remainders, raised, step)
  var ties_left = raised - count_above(remainders, cutoff), rounded = List<Count>()
  for at, count in counts {
    wins_tie = ties_left > 0 and remainders[at] == cutoff
    if wins_tie { ties_left -= 1 }
    goes_up = wins_tie or remainders[at] > cutoff
    rounded.push((count / step + if goes_up { 1 } else { 0 }) * step)
  }

  rounded
}

fn count_above(remainders: [Int], cutoff: Int) -> Int {
  remainders.count(remainder => remainder > cutoff)
}

// Returns the lowest remainder that has at most `raised` others above it.
fn lowest_cutoff(remainders: [Int], raised: Int, step: Step) -> Int {
  var too_low = -1, enough = step - 1
  while enough - too_low > 1 {
    middle = too_low + (enough - too_low) / 2
    if count_above(remainders, middle) <= raised { enough = middle } else { too_low = middle }
  }

  enough
}
