// The budget, and every release that has been charged to it.
import bytes { Bytes }
import ./noise { Epsilon, Sampler }
import ./plan { Cost }
import ./release { Release }
import ./true_counts { TrueCounts }

pub type Ledger { pub readonly budget: Cost, pub readonly releases: List<Release> }
  claim cost_of(@releases) <= @budget.units
  // allow(slow-guard): a ledger has few releases, however large each one is
  claim every later in 0..@releases.size {
    every earlier in 0..later { @releases[earlier].name != @releases[later].name }
  }

pub Ledger is Bytes { is_saved = true }

spec fn cost_of(releases: [Release]) -> Int { releases.sum(each => each.epsilon.units) }

pub type Refusal = over_budget(cost: Epsilon, remaining: Epsilon) | name_taken

pub fn Refusal.message(self) -> Text {
  match self {
    :over_budget(cost, remaining) => "the release costs {cost}, and only {remaining} is left"
    :name_taken => "a release of that name was made from another plan or other counts"
  }
}

pub fn Ledger.new(budget: Cost) -> Ledger {
  claim result.budget == budget and result.releases.is_empty()

  Ledger { budget, releases: [] }
}

// Returns what the first `count` releases cost together.
pub fn Ledger.spent_by(self, count: Size) -> Epsilon {
  require count <= @releases.size
  claim result.units == cost_of(@releases[..count])

  @releases[..count].sum(each => each.epsilon)
}

pub fn Ledger.spent(self) -> Epsilon { @spent_by(@releases.size) }

pub fn Ledger.find(self, name: Str) -> Size? { @releases.find_where(each => each.name == name) }

// Returns the position of the release for these counts, after making and charging it if it's new.
pub fn Ledger.find_or_add(edit self, counts: TrueCounts, secret: [u8]) -> Size {
  spec had = old @releases
  spec is_new = every each in had { each.name != counts.plan.name }

  // A failure changes nothing, and a success keeps what was there.
  claim if fails { identical(self, old self) }
  claim @budget == old @budget and @releases.size >= had.size and @releases[..had.size] == had

  // The answer is a release of this plan and these counts.
  claim if succeeds {
    result < @releases.size
      and @releases[result].name == counts.plan.name
      and @releases[result].fingerprint == counts.fingerprint()
  }

  // A repeat gets the recorded release, and no noise is drawn for it.
  claim if not is_new { identical(self, old self) and Sampler.draw never called }
  claim every at, each in had {
    if each.name == counts.plan.name and each.fingerprint == counts.fingerprint() {
      succeeds and result == at
    }
  }

  // A new one is refused just when it costs too much, and is otherwise charged what its plan says.
  claim if is_new {
    (fails Refusal) == (cost_of(had) + counts.plan.epsilon.units > @budget.units)
  }

  claim if is_new and fails Refusal(refusal) {
    refusal == :over_budget(counts.plan.epsilon, Epsilon.units(@budget.units - cost_of(had)))
  }

  claim if is_new and succeeds {
    cost_of(@releases) == cost_of(had) + counts.plan.epsilon.units
  }

  // It's all that is added, and its figures have the noise that it was charged for.
  claim if is_new and succeeds {
    result == had.size
      and @releases.size == had.size + 1
      and @releases[result].is_drawn_from(counts, secret)
  }

  if @find(counts.plan.name) is some(at) {
    if @releases[at].fingerprint != counts.fingerprint() { fail Refusal.name_taken }
    return at
  }

  remaining = @budget - @spent()
  if counts.plan.epsilon > remaining { fail Refusal.over_budget(counts.plan.epsilon, remaining) }
  @releases.push(release.make(counts, secret))
  @releases.size - 1
}
