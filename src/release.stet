// A release is the figures of every table in a plan, along with what they cost.
import bytes { Bytes }
import ./noise { Scale }
import ./plan { Cap, Cost, Name }
import ./reconcile { Margin, NoisyState, StateFigures }
import ./true_counts { Fingerprint, TrueCounts }

pub data Table { name: Name, cap: Cap, epsilon: Cost, margin: Margin, states: List<StateFigures> }

pub type Release {
  pub readonly name: Name,
  pub readonly epsilon: Cost,
  pub readonly fingerprint: Fingerprint,
  pub readonly tables: List<Table>,
}
  claim @tables.sum(each => each.epsilon.units) == @epsilon.units

pub Release is Bytes

// The release has the plan's tables. What each one states is true of the noise that was added to
// its counts, and its figures are worked out from those noisy counts alone.
pub spec fn Release.is_drawn_from(self, counts: TrueCounts, secret: [u8]) -> Bool {
  any TrueCounts.measure(_, scales, _) returned measured {
    @name == counts.plan.name
      and @epsilon == counts.plan.epsilon
      and @tables.size == counts.plan.tables.size
      and scales.size == @tables.size
      and measured.size == @tables.size
      and every at, each in @tables {
        each.name == counts.plan.tables[at].name
          and each.cap == counts.plan.tables[at].cap
          and each.describes(scales[at])
          and counts.is_measured(measured[at], at, scales[at], secret)
          and each.is_reconciled_from(measured[at])
      }
  }
}

// The scale is 2 × cap / epsilon, and the margin is three times that, to the nearest whole number.
spec fn Table.describes(self, scale: Scale) -> Bool {
  scale.sensitivity == 2 * @cap
    and scale.epsilon == @epsilon
    and (2 * @margin - 1) * @epsilon.units < 12_000_000 * @cap <= (2 * @margin + 1) * @epsilon.units
}

spec fn Table.is_reconciled_from(self, measured: [NoisyState]) -> Bool {
  @states.size == measured.size
    and every i, figures in @states { figures == reconcile.reconcile(measured[i], @margin) }
}

pub fn make(counts: TrueCounts, secret: [u8]) -> Release {
  claim if succeeds {
    result.name == counts.plan.name
      and result.epsilon == counts.plan.epsilon
      and result.fingerprint == counts.fingerprint()
  }

  claim if succeeds { result.is_drawn_from(counts, secret) }

  scales = counts.plan.scales()
  measured = counts.measure(scales, secret)
  Release {
    name: counts.plan.name,
    epsilon: counts.plan.epsilon,
    fingerprint: counts.fingerprint(),
    tables: List.filled_by(
      scales.size,
      i => reconcile_table(counts.plan.tables[i], scales[i], measured[i]),
    ),
  }
}

fn reconcile_table(planned: plan.Table, scale: Scale, states: [NoisyState]) -> Table uses nothing {
  margin = scale.margin()
  Table {
    name: planned.name,
    cap: planned.cap,
    epsilon: scale.epsilon,
    margin,
    states: states.map(state => reconcile.reconcile(state, margin)),
  }
}
