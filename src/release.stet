// A release is the figures of every table in a plan, along with what they cost.
import bytes { Bytes }
import ./counts { Fingerprint, TrueCounts }
import ./noise { Scale }
import ./plan { Cap, Cost, Name }
import ./reconcile { Margin, NoisyState, StateFigures }

pub data Table { name: Name, cap: Cap, epsilon: Cost, margin: Margin, states: List<StateFigures> }

pub type Release {
  pub readonly name: Name,
  pub readonly epsilon: Cost,
  pub readonly fingerprint: Fingerprint,
  pub readonly tables: List<Table>,
}
  claim @tables.sum(each => each.epsilon.units) == @epsilon.units

pub Release is Bytes

pub fn make(counts: TrueCounts, secret: [u8]) -> Release {
  claim if succeeds {
    result.name == counts.plan.name
      and result.epsilon == counts.plan.epsilon
      and result.fingerprint == counts.fingerprint()
  }

  scales = counts.plan.scales()
  measured = counts.measure(scales, secret)
  Release {
    name: counts.plan.name,
    epsilon: counts.plan.epsilon,
    fingerprint: counts.fingerprint(),
    tables: List.filled_by(
      scales.size,
      i => reconcile_table(counts.plan.tables[i], scales[i], measured[i]),
    ),
  }
}

fn reconcile_table(planned: plan.Table, scale: Scale, states: [NoisyState]) -> Table uses nothing {
  margin = scale.margin()
  Table {
    name: planned.name,
    cap: planned.cap,
    epsilon: scale.epsilon,
    margin,
    states: states.map(state => reconcile.reconcile(state, margin)),
  }
}
