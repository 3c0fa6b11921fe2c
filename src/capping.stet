// Applies a table's cap to one person. Nothing here is given anyone else's uses.
import decimal
import sha256
import ./plan { Cap }

pub data District { state: Text, name: Text }

// A district's position among all of the plan's districts, in the plan's order.
pub type Place = Size

pub type Uses = Int where it >= 0

// Returns how many of the person's uses are kept in each of their districts.
pub fn keep(
  person: Str,
  uses: Map<Place, Uses>,
  cap: Cap,
  districts: [District],
) -> List<(Place, Uses)> uses nothing {
  spec total = uses.values().sum()
  claim result.sum(each => each.1) == min(total, cap)
  claim if total <= cap { result == uses.map((place, count) => (place, count)) }
  claim result.size == uses.size and every place, _ in uses { result.any(each => each.0 == place) }

  // Over the cap, each of their districts gets its exact share, rounded down or up.
  claim every each in result {
    uses.get(each.0) is some(count)
      and (total <= cap or (each.1 * total - cap * count).abs() < total)
  }

  all = uses.map((place, count) => (place, count))
  if all.sum(each => each.1) <= cap { return all }

  // The split is by largest remainder, and gives a tie to the earlier of two, so this order
  // settles ties.
  ranked =
    all.map(((place, count)) => (tie_breaker(person, districts[place]), place, count)).sorted()
  shares = decimal.split_by_weights(cap, ranked.map(each => Int(each.2)))
    else panic("the uses are over the cap, so one of them is positive")
  prove ranked.map(each => Int(each.2)).sum() == total
  prove every each in ranked { uses.get(each.1) == each.2 }
  List.filled_by(shares.size, i => (ranked[i].1, Uses(shares[i])))
}

// With the plan's order alone, the districts that are listed first would win every tie.
fn tie_breaker(person: Str, district: District) -> [u8; 32] {
  sha256.sha256("{person}\n{district.state}\n{district.name}")
}
