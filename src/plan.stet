// A release's plan says what is published and at what cost. All of it is public, so the list of
// regions comes from here: one taken from the counts would show where anybody used a service.
import json { Json }
import ./bad_input { BadInput }
import ./noise { Epsilon, Scale }

pub type Name = Text where not it.is_blank(), "can't be blank"
pub type Cost = Epsilon where it > 0, "must be above 0"

// The most that one person adds to a table, over all of its districts together.
pub type Cap = Int where 1 <= it <= 1_000_000
pub type Weight = Int where it >= 1

pub data Table { name: Name, cap: Cap, weight: Weight = 1, from: Name? = none }
pub data State { name: Name, districts: Districts }
pub data Plan { name: Name, epsilon: Cost, tables: Tables, states: States }

pub type Districts = List<Name> where it.size > 0, "can't be empty"
pub type Tables = List<Table> where it.size > 0, "can't be empty"
pub type States = List<State> where it.size > 0, "can't be empty"

pub Plan is Json

// The table takes the records that have this name in their table column.
pub fn Table.rows_name(self) -> Str { @from else @name }

pub fn parse(source: [u8]) -> Plan {
  plan = json.decode_strict<Plan>(source) catch e { fail BadInput { message: "{e}" } }
  check_distinct(plan.tables.map(each => each.name), "the tables")
  check_distinct(plan.states.map(state => state.name), "the states")
  for state in plan.states {
    check_distinct(state.districts, "the districts of {json.quote(state.name)}")
  }

  plan
}

fn check_distinct(names: [Name], list: Str) {
  var seen = Set<Text>()
  for name in names {
    if seen.has(name) {
      fail BadInput { message: "{json.quote(name)} is twice among {list}" }
    }

    seen.add(name)
  }
}

// Divides the plan's epsilon among its tables by their weights, and returns each one's noise scale.
// A person is counted in a table's districts and again in its states, so the noise has to hide
// twice the cap.
pub fn Plan.scales(self) -> List<Scale> {
  claim if succeeds {
    result.size == @tables.size
      and result.sum(scale => scale.epsilon.units) == @epsilon.units
      and every i, each in @tables { result[i].sensitivity == 2 * each.cap }
  }

  // Each share is within a millionth of its weight's part of the whole.
  spec whole = @tables.sum(each => each.weight)
  claim if succeeds {
    every i, each in @tables {
      (result[i].epsilon.units * whole - @epsilon.units * each.weight).abs() < whole
    }
  }

  claim if every each in @tables { @epsilon.units * each.weight >= whole } { succeeds }

  shares = Epsilon.units(@epsilon.units).split_by_weights(@tables.map(each => Int(each.weight)))
    else panic("there's a table, and every weight is positive")
  if shares.find_where(share => share <= 0) is some(at) {
    fail BadInput { message: "the share of {json.quote(@tables[at].name)} is below 0.000001" }
  }

  List.filled_by(shares.size, i => Scale { sensitivity: 2 * @tables[i].cap, epsilon: shares[i] })
}
