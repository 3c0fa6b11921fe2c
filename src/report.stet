// What the commands print. These records have no place for a fingerprint.
import csv
import json { Json }
import ./ledger { Ledger }
import ./noise { Epsilon }
import ./reconcile { Figure }
import ./release

data Balance { total: Epsilon, spent: Epsilon, remaining: Epsilon }
data TableCharge { name: Text, cap: Int, epsilon: Epsilon }
data Charge { name: Text, epsilon: Epsilon, tables: List<TableCharge> }
data Statement is Json { budget: Balance, releases: List<Charge> }

data Publication is Json {
  name: Text,
  epsilon: Epsilon,
  budget: Balance,
  tables: List<release.Table>,
}

// Returns the balance after the first `count` releases.
fn balance(book: Ledger, count: Size) -> Balance {
  spent = book.spent_by(count)
  Balance { total: book.budget, spent, remaining: book.budget - spent }
}

// The record of the budget: what's left, and what each release and table cost.
pub fn statement(book: Ledger) -> Text {
  releases = book.releases.map(made => Charge {
    name: made.name,
    epsilon: made.epsilon,
    tables: made.tables.map(each => TableCharge {
      name: each.name,
      cap: each.cap,
      epsilon: each.epsilon,
    }),
  })

  json.pretty(json.encode(Statement { budget: balance(book, releases.size), releases })) + "\n"
}

// A release's figures. The balance is the one just after it, so a repeat prints the same bytes.
pub fn publication(book: Ledger, at: Size) -> Text {
  require at < book.releases.size

  made = book.releases[at]
  shown = Publication {
    name: made.name,
    epsilon: made.epsilon,
    budget: balance(book, at + 1),
    tables: made.tables,
  }

  json.pretty(json.encode(shown)) + "\n"
}

// A release's figures as CSV. A state's own row has no district.
pub fn spreadsheet(book: Ledger, at: Size) -> Text {
  var out = csv.Writer.for_people(',', line_ending: :lf)
  out.write_row(["table", "state", "district", "count", "low", "high"])
  for each in book.releases[at].tables {
    for figures in each.states {
      out.write_row([each.name, figures.state.name, ""] + numbers(figures.state))
      for district in figures.districts {
        out.write_row([each.name, figures.state.name, district.name] + numbers(district))
      }
    }
  }

  "\u{feff}" + out.take_text()  // Excel needs the byte-order mark to read UTF-8.
}

fn numbers(figure: Figure) -> List<Text> { ["{figure.count}", "{figure.low}", "{figure.high}"] }
