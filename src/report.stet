// What the commands print. These records have no place for a fingerprint.
import csv
import json { Json }
import ./ledger { Ledger }
import ./noise { Epsilon }
import ./reconcile { Figure }
import ./release { Release }
import ./rounding { Step, not_rounded }

data Balance { total: Epsilon, spent: Epsilon, remaining: Epsilon }
data TableCharge { name: Text, cap: Int, epsilon: Epsilon }
data Charge { name: Text, epsilon: Epsilon, tables: List<TableCharge> }
data Statement is Json { budget: Balance, releases: List<Charge> }

data Publication is Json {
  name: Text,
  epsilon: Epsilon,
  budget: Balance,
  tables: List<release.Table>,
}

// The text is JSON for the ledger's balance, and for what every release and table cost.
pub spec fn is_statement(text: [u8], book: Ledger) -> Bool {
  any shown: Statement {
    json.means(text, shown)
      and shown.budget.is_after(book.releases, book.budget)
      and shown.releases.size == book.releases.size
      and every at, made in book.releases { shown.releases[at].is_for(made) }
  }
}

// The text is JSON for the release at `at`, rounded, with the balance just after it. That
// unrounded tables are exactly those on record is said outright, so that a repeat's figures don't
// rest on what rounding's own claims allow.
pub spec fn is_publication(text: [u8], book: Ledger, at: Size, step: Step) -> Bool {
  at < book.releases.size and any shown: Publication {
    json.means(text, shown)
      and shown.name == book.releases[at].name
      and shown.epsilon == book.releases[at].epsilon
      and shown.budget.is_after(book.releases[..at + 1], book.budget)
      and if step == not_rounded {
        shown.tables == book.releases[at].tables
      } else {
        rounding.are_tables_rounded(shown.tables, book.releases[at].tables, step)
      }
  }
}

spec fn Balance.is_after(self, releases: [Release], budget: Epsilon) -> Bool {
  @total == budget
    and @spent.units == releases.sum(made => made.epsilon.units)
    and @remaining.units == @total.units - @spent.units
    and @remaining.units >= 0
}

spec fn Charge.is_for(self, made: Release) -> Bool {
  @name == made.name
    and @epsilon == made.epsilon
    and @tables.size == made.tables.size
    and every at, each in made.tables {
      @tables[at].name == each.name
        and @tables[at].cap == each.cap
        and @tables[at].epsilon == each.epsilon
    }
}

// Returns the balance after the first `count` releases.
fn balance(book: Ledger, count: Size) -> Balance {
  spent = book.spent_by(count)
  Balance { total: book.budget, spent, remaining: book.budget - spent }
}

// The record of the budget: what's left, and what each release and table cost.
pub fn statement(book: Ledger) -> Text {
  claim is_statement(result, book)

  releases = book.releases.map(made => Charge {
    name: made.name,
    epsilon: made.epsilon,
    tables: made.tables.map(each => TableCharge {
      name: each.name,
      cap: each.cap,
      epsilon: each.epsilon,
    }),
  })

  json.pretty(json.encode(Statement { budget: balance(book, releases.size), releases })) + "\n"
}

// A release's figures. The balance is the one just after it, so a repeat prints the same bytes.
pub fn publication(book: Ledger, at: Size, step: Step) -> Text {
  require at < book.releases.size
  claim is_publication(result, book, at, step)

  recorded = book.releases[at].tables

  // Rounding would give the same tables, but copying them makes a large report a tenth slower.
  if step == not_rounded { return publication_with(book, at, recorded) }
  publication_with(book, at, rounding.round_tables(recorded, step))
}

fn publication_with(book: Ledger, at: Size, tables: List<release.Table>) -> Text {
  made = book.releases[at]
  shown = Publication {
    name: made.name,
    epsilon: made.epsilon,
    budget: balance(book, at + 1),
    tables,
  }

  json.pretty(json.encode(shown)) + "\n"
}

// A release's figures as CSV. A state's own row has no district.
pub fn spreadsheet(book: Ledger, at: Size, step: Step) -> Text {
  var out = csv.Writer.for_people(',', line_ending: :lf)
  out.write_row(["table", "state", "district", "count", "low", "high"])
  for each in book.releases[at].tables {
    for recorded in each.states {
      figures = rounding.round_state(recorded, step)
      out.write_row([each.name, figures.state.name, ""] + numbers(figures.state))
      for district in figures.districts {
        out.write_row([each.name, figures.state.name, district.name] + numbers(district))
      }
    }
  }

  "\u{feff}" + out.take_text()  // Excel needs the byte-order mark to read UTF-8.
}

fn numbers(figure: Figure) -> List<Text> { ["{figure.count}", "{figure.low}", "{figure.high}"] }
