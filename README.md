# Private counts
Publishes how often services are used, by district and state, while limiting what the figures reveal
about any one person. It adds exactly sampled whole-number noise, makes the districts add up to their
state, and charges each release to a privacy budget.

## Running it
`stet build` writes tmp/main, which needs the folder tmp/main.foreign beside it. Building needs Go
1.23 or later and a C compiler.

    tmp/main init --ledger data --budget 1.5
    tmp/main release --ledger data --plan example/plan.json --counts example/counts.csv --random /dev/urandom
    tmp/main show --ledger data 2026-q4 --csv
    tmp/main budget --ledger data

- **The plan** ([example](example/plan.json)) is public. It has the release's name, its cost
  `epsilon`, its tables, and every state and district, whether or not anyone there used a service.
  A table's `cap` is the most that one person adds to it over all districts, and its `weight`
  (1 by default) sets its share of the cost.
- **The counts** ([example](example/counts.csv)) have one row for each table and district. The last
  row needs a line break too, to show that the file is whole. **Cap each person's contribution before
  you add them up,** since the command can't check that.
- **The random bytes** must be secret, because they fix the noise. At least 32 are needed.
  Whoever has them can work out true counts from the report, so /dev/urandom is the safest source.
- **The report** ([example](example/report.json)) has the budget's balance and each figure's `count`.
  `low` to `high` holds that figure's true count at least 95 times in 100. A table's `margin` says
  the same of its noise before reconciliation, so it isn't the error of a `count`. `show` prints a
  report again, and `budget` prints what every release and table cost. All of this output may be
  published. Error messages are private, since they can name a row of the counts.
- **The ledger** is private, since it holds a hash of each release's true counts. Keep one for all
  releases about the same people. Deleting it or restoring an old copy forgets what was spent, and
  a copy that's in use has a budget of its own.

Running a release again prints the same report and costs nothing. It still asks for random bytes, but
they needn't be the same ones. The exit code is 1 if a release is over budget or its name was used
for other inputs, 2 for a bad option or file, and 3 if the output was lost.

## How it works
A person is counted in a table's districts and again in its states, so every count gets discrete
Laplace noise of scale 2 × cap / share. [Go code](src/noise.go) samples it with the integers and
rationals of math/big. A state's figure blends its own noisy count with the sum of its districts',
and the districts then get the closest nonnegative whole numbers that add up to it. A release of
400,000 counts takes about 2 seconds and 140 MB. Every command reads the whole ledger, so each
earlier release of that size adds about 40 MB.

## What's proved
**The budget**
- A ledger's releases never cost more than its budget. A new release is refused as over budget
  exactly when it doesn't fit. Its tables' shares add up to its charge, and each is within a
  millionth of what its weight calls for.
- A repeat gets the recorded release, draws no noise and leaves the ledger as it was. Inputs are
  compared by their SHA-256 hash, which covers the plan and every count.

**The figures**
- Each count comes from the parsed row for its own table, state and district.
- Each count gets a value of its own from the sampler, asked at the scale 2 × `cap` / `epsilon` that
  its table states. The table's `margin` is three times that scale, to the nearest whole number.
  Each state of each table is drawn under a label of its own. The proof stops at the sampler's
  answers, since nothing is proved of the Go code.
- Random bytes that are found in the plan or the counts are never used. Nothing can show that any
  others are secret.
- The figures are worked out from those noisy counts and the margin alone.
- Every published count is a nonnegative whole number, and a state's districts add up to the state.
  Moving one count between its districts never brings them closer to their noisy counts.
- A figure's range holds its count, and every true count within the margin of the noisy one. That
  it's no wider is only tested.

**What's saved and printed**
- A save keeps the budget and every earlier release, and adds just the release that was asked for.
  The bytes that go to the ledger's file are that ledger's, and loading them gives it back. A file
  whose checksum is wrong is never loaded. The proof stops at the calls that read, write and sync.
- A report is only made from a ledger that was just saved, or read and synced.
- `release` prints the release that has the given plan's name and the given inputs' hash, and `show`
  the one that was named. The JSON has that release's tables as they are on record, and the
  ledger's balance just after it. For `--csv`, only the choice of release is proved.
- `budget` prints the ledger's balance, and the cost of every release and table.
- Nothing else goes to standard output, apart from the help.

The compiler also checks that only src/counts.stet can read the parsed true counts or draw noise, and
that reconciliation reaches nothing but its arguments.

## What's checked at run time
- The sampler returns as many values as were asked for, each within ±10^15. One beyond that would
  stop the program before anything is saved or shown. Its chance is e^-500 at the widest scale.
- A ledger that's read is within its budget, has no name twice, and has shares and districts that
  add up.

## What's only tested
- The Go sampler. Samples at six scales match the distribution. [Chosen coins](test/sampler_test.go)
  take it 100,000 times around each of its loops, so that a bound on the noise or on its retries
  would show unless it lay further out still. Those tests need `go` on the PATH.
- That different labels and random bytes give unrelated noise, and that the margin covers 95% of it.
  The privacy guarantee itself is the standard one for this noise, and isn't proved here.
- Parsing the plan and the rows of counts, reading the random bytes, and writing the CSV.
- That counts which are cut short are refused, and that error messages leave out the true counts.
- That a valid command succeeds, and the messages and exit codes of those that don't. The commands
  are compared with a plain model, on histories of up to 100 releases.
- The ledger's file, under damage, failing disks, kills, power cuts and runs at the same time, and
  that a file from the first version still reads.

[NOTES.md](NOTES.md) has the open questions and the smaller rules.
