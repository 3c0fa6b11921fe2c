# Private counts
Publishes how often services are used, by district and state, while limiting what the figures reveal
about any one person. It caps each person's records, or takes counts that are capped already. It adds
exactly sampled whole-number noise, makes the districts add up to their state, and charges each
release to a privacy budget.

## Running it
`stet build` writes tmp/main, which needs the folder tmp/main.foreign beside it. Building needs Go
1.23 or later and a C compiler.

    tmp/main init --ledger data --budget 1.5
    tmp/main release --ledger data --plan example/plan.json --counts example/counts.csv --random /dev/urandom
    tmp/main show --ledger data 2026-q4 --csv
    tmp/main budget --ledger data

- **The plan** ([example](example/plan.json)) is public. It has the release's name, its cost
  `epsilon`, its tables, and every state and district, whether or not anyone there used a service.
  A table's `cap` is the most that one person adds to it over all districts, and its `weight`
  (1 by default) sets its share of the cost.
- **The counts** ([example](example/counts.csv)) have one row for each table and district. The last
  row needs a line break too, to show that the file is whole. **Cap each person's contribution before
  you add them up,** since the command can't check that. Or give it the records, as below. Counts
  with a column named exactly `person` are refused, as records given by mistake. Records under another
  heading, such as `Person` or `user`, can't be told from counts, and would get no cap.
- **The random bytes** must be secret, because they fix the noise. At least 32 are needed.
  Whoever has them can work out true counts from the report, so /dev/urandom is the safest source.
  Bytes that others have, such as an old report, pass as random and then hide nothing.
- **The report** ([example](example/report.json)) has the budget's balance and each figure's `count`.
  `low` to `high` holds that figure's true count at least 95 times in 100. A table's `margin` says
  the same of its noise before reconciliation, so it isn't the error of a `count`. `show` prints a
  report again, and `budget` prints what every release and table cost. All of this output may be
  published. Error messages are private, since they can name a row of the counts.
- **The ledger** is private, since it holds a hash of each release's true counts. Keep one for all
  releases about the same people. Deleting it or restoring an old copy forgets what was spent, and
  a copy or a hard link that's in use has a budget of its own. A release that a restored ledger lacks
  can be made again with new noise, and both are then public for the cost of one. The folder may be
  reached by a link, and may be renamed at any time. Move or replace the file inside it only between
  releases: a release checks for that just before it saves, but can't see it in the instant after.

Running a release again prints the same report and costs nothing. It still asks for random bytes, but
they needn't be the same ones. The exit code is 1 if a release is over budget or its name was used
for other inputs, 2 for a bad option or file, and 3 if the output was lost. An option that takes a
value is refused if it's given twice, even with the same value, unless it's `--records`.

## Releasing from records
Give `--records` once for each export, in place of `--counts`, and the command applies the caps.

    tmp/main release --ledger data --plan example/usage-plan.json --random /dev/urandom \
      --records example/october.csv --records example/november.csv --rows 6

- **The records** ([example](example/october.csv)) have the columns person, table, state, district
  and count. Each file needs its own header, and a line break at its end. Every table needs a row,
  even if its count is 0.
- **A table with `"from": "logins"`** ([example](example/usage-plan.json)) takes the rows for logins
  in place of its own, and applies its own cap. With a cap of 1, it counts people.
- **The cap** covers a person's uses in all states, districts and files. Someone who is over it keeps
  exactly the cap, divided among their districts in proportion. The release is the one that
  `--counts` would give for the capped counts, and either form repeats the other for free.
- **Ranges are for the capped counts,** and don't allow for the uses that the cap left out.
- **Someone with two identifiers gets two caps,** and so less privacy. Identifiers are compared byte
  for byte, so ann and Ann are two people.
- **Without `--rows`, a file that's cut between lines goes unnoticed,** and is published and charged.
  Give it the total of rows in all the files, headers apart, as the exporting system reports it.
- **A file that's given twice is refused,** but only if its bytes are the same. An export that's
  saved again, with other line endings or one more empty line, passes as another. Rows that are in two
  different exports count twice, up to the cap.
- **Blank lines and lines of only commas are skipped,** here and in the counts, and aren't rows.

Five million rows from half a million people (230 MB in three files, for three tables) take about 3
seconds and 490 MB. The files are held in memory. With long identifiers, and every row in a random
district (330 MB), it's about 7 seconds and 750 MB.

## Showing round numbers
With `--round N`, from 1 to 1,000,000, `show` prints every count, low and high as a multiple of N
that's less than N from the figure on record. It's free, changes nothing on record, and works with or
without `--csv`.

    tmp/main show --ledger data 2026-q4 --csv --round 100

For the [example's report](example/report.json), that begins:

    table,state,district,count,low,high
    logins,Ohio,,27600,27500,27800
    logins,Ohio,North,18300,18100,18400
    logins,Ohio,South,9300,9100,9400

- **Districts still add up to their state.** A state goes to its nearest multiple, and a half goes up.
  So do its districts, unless they then wouldn't add up, when as few as possible go the other way. At
  `--round 10`, a state of 27 with districts of 14 and 13 is 30, with 20 and 10. So two districts
  with the same count can be shown N apart, and a spreadsheet's rounding won't always agree.
- **Ranges still hold.** A low is rounded down and a high up, so a range is never narrower than on
  record. The `margin` stays as it is, and doesn't allow for rounding.

Showing 400,000 counts takes about 0.15 seconds, rounded or not.

## How it works
A person is counted in a table's districts and again in its states, so every count gets discrete
Laplace noise of scale 2 × cap / share. [Go code](src/noise.go) samples it with the integers and
rationals of math/big. A state's figure blends its own noisy count with the sum of its districts',
and the districts then get the closest nonnegative whole numbers that add up to it. A release of
400,000 counts takes about 2 seconds and 140 MB. Every command reads the whole ledger, so each
earlier release of that size adds about 40 MB.

In a sparse state, districts near zero gain on average, and the busy ones pay for it. With a cap of
10 and an epsilon of 1, a district of 900 among 99 empty ones is published as about 840, and among
1,999 as about 800, though the margin is 60. The ranges still hold.

## What's proved
The proofs are about one run at a time. That runs take turns with a ledger, so that two can't spend
the same budget or save over each other, is only tested. Figures are proved as far as the JSON. That
the CSV has the same ones, rounded or not, is only tested.

**The budget**
- A ledger's releases never cost more than its budget. A new release is refused as over budget
  exactly when it doesn't fit. Its tables' shares add up to its charge.
- Dividing a cost by the plan's weights gives each table its share to within a millionth. That a
  release uses those shares is only tested.
- A repeat gets the recorded release, draws no noise and leaves the ledger as it was. Inputs are
  compared by their SHA-256 hash, which covers the plan and every count.

**The cap, in a release from records**
- A parsed row adds to its own person's uses, and to nobody else's.
- A person who is within the cap keeps all their uses. Anyone else keeps exactly the cap, and each of
  their districts gets its exact share, rounded down or up. Which ones round up is only tested.
- A table's counts before noise are the sum of what each person keeps, which depends on nobody else's
  uses. So one more person lowers no count, and adds at most that table's cap in all. Getting from
  the files to each person's uses is only tested.

**The figures**
- With `--counts`, each count comes from the parsed row for its own table, state and district.
- Each count gets a value of its own from the sampler, asked at the scale 2 × `cap` / `epsilon` that
  its table states. The table's `margin` is three times that scale, to the nearest whole number.
  Each state of each table is drawn under a different label, which is there to keep their noise
  unrelated. Nothing is proved of the sampler itself, which is in Go.
- Random bytes that are found in the plan, the counts or any file of records are never used.
  Nothing can show that any others are secret.
- The figures are worked out from the noisy counts and the margin alone.
- Every published count is a nonnegative whole number, and a state's districts add up to the state.
  Moving 1 from one district to another never brings them closer to their noisy counts.
- A figure's range holds its count, and every true count within the margin of the noisy one. That
  it's no wider is only tested.

**Round numbers**
- Every rounded count, low and high is a multiple of N, and less than N from the one on record.
- A state's count goes to its nearest multiple, and a half goes up. Its districts add up to it, and
  are as close to their counts on record as that allows. In a tie, the earlier district goes up.
- A rounded range holds all of the range on record. A count that's in its range stays in it.
- The names and their order, the caps, the margins and the epsilons are as on record.

**What's saved and printed**
- A save keeps the budget and every earlier release, and adds just the release that was asked for.
  The bytes that go to the ledger's file are that ledger's, and loading them gives it back. A file
  whose checksum is wrong is never loaded. The proof stops at the calls that read, write and sync.
- A report is only made from a ledger that was just saved, or read and synced.
- `release` prints the release that has the given plan's name and the given inputs' hash, and `show`
  the one that was named. The JSON has that release's tables as they are on record, or rounded as
  above for `--round`, and the ledger's balance just after it.
- `budget` prints the ledger's balance, and the cost of every release and table.
- Nothing else goes to standard output, apart from the help. If writing any of it fails, the exit code
  is 3.

The compiler also checks that only src/true_counts.stet can draw noise, or read the true counts that are
handed to it. The code that reads the files and adds up the records sees them before that.
Reconciliation, rounding and the capping of one person can use nothing but their arguments. A release
is made from the plan and the true counts, and neither has a place for a person's identifier.

## What's checked at run time
- The sampler returns as many values as were asked for, each within ±10^15. One beyond that would
  stop the program before anything is saved or shown. Its chance is e^-500 at the widest scale.
- A ledger that's read is within its budget, has no name twice, and has shares and districts that
  add up.

## What's only tested
- The Go sampler. Samples at six scales match the distribution. [Chosen coins](test/sampler_test.go)
  take it 100,000 times around each of its loops, so that a bound on the noise or on its retries
  would show unless it lay further out still. Those tests need `go` on the PATH.
- That different labels and random bytes give unrelated noise, and that the margin covers 95% of it.
  The privacy guarantee itself is the standard one for this noise, and isn't proved here.
- Parsing the plan and the rows of counts, reading the random bytes, and writing the CSV.
- That counts which are cut short or have a person column are refused, and that error messages leave
  out the true counts.
- Parsing the records, and matching each row to its tables and its district. The capped counts are
  compared with a plain model in any order of rows and files, and with [another](test/quarter.py)
  on five million rows, where `--counts` has to give the same report and the same ledger.
- That blank lines and lines of only commas change nothing, in counts or in records.
- That bad records are refused, and that no message quotes them or says how many there are.
- That the CSV has the same rounded figures as the JSON, that rounding leaves the ledger as it was,
  and that a bad N is refused. Rounded figures are compared with a plain model, and with
  [another](test/large.py) on 400,000 counts.
- That a valid command succeeds, and the messages and exit codes of those that don't. The commands
  are compared with a plain model, on histories of up to 100 releases.
- The ledger's file, under damage, failing disks, kills, power cuts and runs at the same time, and
  that a file from the first version still reads.
- That a release changes no other ledger when a link, the folder or the file is switched under it.

[NOTES.md](NOTES.md) has the rules that must always hold, and the smaller ones.
