# Private counts
This command publishes how often services are used in each district and state, while limiting what
the figures reveal about any one person.

It adds **noise**, a random whole number, to every count, so that the figures look much the same
whether or not you were counted. That only works if no person adds more than a set **cap** to a
table. **Epsilon** measures how much privacy a release gives up, and a smaller epsilon means more
noise. Epsilons add up over all tables and releases, so you set a **budget** for their total. A
**ledger** records every release, and refuses one that would go over the budget.

## Making a release
Building needs Stet, Go 1.23 or later and a C compiler. The program is tmp/main, and it needs the
folder tmp/main.foreign beside it.

    stet build
    tmp/main init --ledger data --budget 1.5
    tmp/main release --ledger data --plan example/plan.json --counts example/counts.csv --random /dev/urandom
    tmp/main show --ledger data 2026-q4 --csv --round 100
    tmp/main budget --ledger data

This starts a ledger in the folder data, makes a release that costs 1, and shows it again as CSV in
multiples of 100. The last command reports that 0.5 of the budget is left.

- **The [plan](example/plan.json)** is public. It gives the release's name and `epsilon`, its
  tables, and every state and district, whether or not anyone there used a service. A table's `cap`
  covers all of its districts together, and its `weight` (1 by default) sets its share of the
  epsilon.
- **The [counts](example/counts.csv)** have one row for each table and district. The last row needs
  a line break too, to show that the file is whole.
- **The report** looks like [this one](example/report.json), but your figures will differ, since
  your noise does. Districts add up to their state, and `low` to `high` holds a figure's true count
  at least 95 times in 100. A table's `margin` says the same of its noise before the figures were
  made to add up, so it isn't the error of a `count`. In a state with many empty districts, those
  come out too high on average and the busy ones too low. With a cap of 10 and an epsilon of 1, a
  district of 900 among 99 empty ones is published as about 840. The ranges still hold.

Showing a release or running it again is free, and gives the same figures. `--round` takes a number
N from 1 to 1,000,000, and rounds so that districts still add up and ranges only widen.

The exit code is 1 if a release is over budget or its name was used for other inputs, 2 for a bad
option or file, and 3 if the output was lost. A release of 400,000 counts takes about 2 seconds and
140 MB, and each earlier one of that size in the ledger adds about 40 MB.

## Releasing from records
If you have each person's uses, give `--records` once for each file, in place of `--counts`. The
command then applies the caps itself, over all states and files together.

    tmp/main release --ledger data --plan example/usage-plan.json --random /dev/urandom \
      --records example/october.csv --records example/november.csv --rows 6

Each file of [records](example/october.csv) needs a header, and a line break at its end. Every table
needs a row, even if its count is 0. A table with [`"from": "logins"`](example/usage-plan.json)
takes the rows for logins under its own cap, so with a cap of 1 it counts people. The ranges are for
the capped counts, and don't allow for the uses that the cap left out. Five million rows take about
3 seconds and 490 MB, or more with long identifiers, since the files are held in memory.

## Protecting privacy and the budget
- **With `--counts`, cap each person before you add them up,** since the command can't check that.
  It refuses counts with a column named exactly `person`. Records under another heading, such as
  `Person` or `user`, can't be told from counts, and would get no cap.
- **Keep the random bytes secret.** They fix the noise, so whoever has them can work out true counts
  from the report. At least 32 are needed, and /dev/urandom is the safest source. Bytes that others
  have, such as an old report, pass as random and then hide nothing.
- **Keep the ledger and the error messages private.** The ledger holds a hash of each release's true
  counts, and a message can name a row of them. What `release`, `show` and `budget` print on
  standard output may be published.
- **Keep one ledger for all releases about the same people.** Deleting it or restoring an old copy
  forgets what was spent, and a copy or a hard link that's in use has a budget of its own. A release
  that a restored ledger lacks can be made again with new noise, and both are then public for the
  cost of one.
- **Move or replace the ledger's file only between releases.** A release checks for that just before
  it saves, but can't see it in the instant after. The folder may be renamed at any time.
- **Give each person one identifier.** Someone with two gets two caps, and so less privacy. They're
  compared byte for byte, so ann and Ann are two people.
- **Give `--rows` with records,** or a file that's cut between lines will be published and charged.
  It's the total of rows in all the files, headers apart, as the exporting system reports it.
- **Give each row of records once.** A file that's given twice is refused only if its bytes are the
  same, so one that's saved again with other line endings or an extra empty line passes as another.
  Rows that are in two files count twice, up to the cap.

## What's proved
The compiler proves the following for every input, about one run at a time.

- **The budget.** A ledger's releases never cost more than its budget, and a new one is refused as
  over budget exactly when it doesn't fit. Its tables' shares add up to its charge. A repeat, which
  is known by a hash of the plan and every count, gets the recorded release and draws no noise.
- **The cap on records.** A parsed row adds only to its own person's uses. A person within the cap
  keeps them all, and anyone else keeps exactly the cap, in proportion to within rounding. So one
  more person lowers no count, and adds at most the cap to a table.
- **The noise.** With `--counts`, each count comes from its own parsed row. Every count gets its own
  value from the sampler, asked at the scale 2 × `cap` / `epsilon` of its table, and the `margin` is
  three times that, rounded. Random bytes that are found in the plan, the counts or the records are
  never used.
- **The figures.** They're worked out from the noisy counts and the margin alone. Counts are
  nonnegative whole numbers, and districts add up to their state. Moving 1 between two districts
  never brings them closer to their noisy counts. A range holds its count, and every true count
  within the margin of the noisy one.
- **Round numbers.** Each is a multiple of N, less than N from the figure on record. A state goes to
  its nearest multiple, its districts add up to it as closely as they can, and a range only widens.
- **The ledger.** A save keeps the budget and every earlier release, and adds just the new one.
  Loading gives back what was saved, and never accepts a wrong checksum. The proof stops at the
  calls that read, write and sync.
- **The output.** It comes only from a ledger that was just saved, or read and synced. The JSON has
  the release or the costs that were asked for, with the right balance. Nothing else but the CSV and
  the help goes to standard output, and the exit code is 3 if writing fails.

The compiler also checks that only [src/true_counts.stet](src/true_counts.stet) can draw noise, or
read the true counts once they're handed to it. The code that reads the files sees them before that.

Two things are checked as the program runs. The sampler must return as many values as were asked
for, each within ±10^15. A ledger that's read must be within its budget, have no name twice, and add
up.

## What's only tested
- The [sampler](src/noise.go) draws discrete Laplace noise with the integers and rationals of Go's
  math/big, and nothing is proved of it. Tests check its distribution, that different draws are
  unrelated, and that the margin covers 95% of it. The privacy guarantee itself is the standard one
  for this noise, and isn't proved here.
- Reading the files is tested. That covers matching records to their tables and districts, skipping
  empty lines, refusing bad input, and keeping true counts and people out of messages.
- Tests check that a release divides its epsilon by the plan's weights, which of a capped person's
  districts round up, and that a range is no wider than it has to be.
- Tests check that the CSV has the same figures as the JSON, and that rounding leaves the ledger
  alone.
- The ledger's file is tested under damage, failing disks, kills, power cuts and switched paths. So
  is the lock that keeps two runs from spending the same budget, and that the first version's file
  reads.
- The commands, their messages and their exit codes are tested. Plain models check histories of 100
  releases, [400,000 counts](test/large.py) and [five million records](test/quarter.py).

To check all of this, run `stet prove --thorough` and `stet test --thorough --scripts`.
[NOTES.md](NOTES.md) has the rules that must always hold, and the smaller ones.
