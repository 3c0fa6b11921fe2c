# Private counts
Publishes how often services are used, by district and state, while limiting what the figures reveal
about any one person. It adds exactly sampled whole-number noise, makes the districts add up to their
state, and charges each release to a privacy budget.

## Running it
`stet build` writes tmp/main, which needs the folder tmp/main.foreign beside it. Building needs Go
1.23 or later and a C compiler.

    tmp/main init --ledger data --budget 1.5
    tmp/main release --ledger data --plan example/plan.json --counts example/counts.csv --random /dev/urandom
    tmp/main show --ledger data 2026-q4 --csv
    tmp/main budget --ledger data

- **The plan** ([example](example/plan.json)) is public. It has the release's name, its cost
  `epsilon`, its tables, and every state and district, whether or not anyone there used a service.
  A table's `cap` is the most that one person adds to it over all districts, and its `weight`
  (1 by default) sets its share of the cost.
- **The counts** ([example](example/counts.csv)) have one row for each table and district. **Cap each
  person's contribution before you add them up,** since the command can't check that.
- **The random bytes** must be secret, because they fix the noise. At least 32 are needed.
- **The report** ([example](example/report.json)) has the budget's balance and each figure's `count`.
  `low` to `high` holds that figure's true count at least 95 times in 100. A table's `margin` says
  the same of its noise before reconciliation. `show` prints a report again, and `budget` prints
  what every release and table cost. All of this output may be published.
- **The ledger** is private, since it holds a hash of each release's true counts. Keep one for all
  releases about the same people. Deleting it or restoring an old copy forgets what was spent.

Running a release again prints the same report and costs nothing, whatever the random bytes. The exit
code is 1 if a release is over budget or its name was used for other inputs, 2 for a bad option or
file, and 3 if the output was lost.

## How it works
A person is counted in a table's districts and again in its states, so every count gets discrete
Laplace noise of scale 2 × cap / share. [Go code](src/noise.go) samples it with the integers and
rationals of math/big. A state's figure blends its own noisy count with the sum of its districts',
and the districts then get the closest nonnegative whole numbers that add up to it. A release of
400,000 counts takes about 2 seconds and 140 MB.

## What's proved
- A ledger's releases never cost more than its budget. A new release is refused as over budget
  exactly when it doesn't fit, and its tables' shares add up to its charge.
- A repeat gets the recorded release, draws no noise and leaves the ledger as it was. Inputs are
  compared by their hash, and what goes into that hash is only tested.
- A report is only made from a ledger that was just saved, or read and synced. Saving a release
  keeps the budget and every earlier release.
- Every published count is a nonnegative whole number, and a state's districts add up to the state.
  Moving one count between its districts never brings them closer to their noisy counts.
- A figure's range holds its count, and every true count within the margin of the noisy one.

The compiler also checks that only src/counts.stet can read the parsed true counts or draw noise, and
that reconciliation reaches nothing but its arguments.

## What's only tested
- The Go sampler's distribution, at six scales, and that the margin covers 95% of it. The size and
  range of its answers are checked on every call. The privacy guarantee itself is the standard one
  for this noise, and isn't proved here.
- That each table's noise is drawn at that table's scale, and that no two draws share their coins.
- Reading the plan and the counts, and writing the JSON and the CSV.
- The ledger's file, under damage, failing disks, kills, power cuts and runs at the same time.

[NOTES.md](NOTES.md) has the open questions and the smaller rules.
