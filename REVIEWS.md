# Reviews
## 2027-01-07, a second review, at 950c14f
This one looked where the review below didn't. It found one bug, which loses a ledger but needs
unlucky timing. The code hasn't changed since that review, so its bug and its questions still stand.

### Bugs
1. **If the ledger's folder is switched during a release, the run overwrites the other ledger.** That
   ledger's releases are lost, and its budget changes, without a word.
   - Input: a plan that takes a while, here big.json, with the name "big", an epsilon of 1, one table
     with a cap of 10, and one state of 400,000 districts. big.csv has a count of 5 for each.

         tmp/main init --ledger a --budget 5
         tmp/main init --ledger b --budget 1
         tmp/main release --ledger b --plan example/plan.json --counts example/counts.csv --random /dev/urandom
         ln -s a current
         tmp/main release --ledger current --plan big.json --counts big.csv --random /dev/urandom > out &
         sleep 1; ln -sfn b current; wait
         tmp/main budget --ledger b

   - Right answer: "big" is charged to a, or the run fails and prints nothing. Either way b keeps its
     budget of 1 and its release 2026-q4. NOTES.md says "nothing on record is changed or lost" (rule
     2) and "A ledger's budget can't be changed".
   - What it did, 5 times out of 5: exit 0, with the figures printed and no message.
     - b has a budget of 5 and only "big", and `show --ledger b 2026-q4` finds no such release.
     - Running 2026-q4 on b again is accepted, and gives other figures for the same counts (Ohio was
       27,625 and is now 27,663). That breaks rules 1 and 3.
     - a has spent 0.
   - No link is needed. In the same second, `mv data old`, then `init --ledger data` and a release on
     it, all succeed. The first run then overwrites the new ledger, and old isn't charged.
   - The switch has to fall within the run. Here it did harm 0.6 to 1.2 seconds after the start, and
     not at 0.4 or 1.5. A small release takes about 0.01 seconds in all.

### For the owner to decide
- **Should any option but `--records` be refused when it's given twice?** The review below asks this
  of `--counts`. The last one wins for these too, without a word:
  - `init --budget 1 --budget 100` sets 100, which can't be changed afterward.
  - With two of `--plan`, only the second is released. With two of `--ledger`, the second is used.
  - `--rows` looks as if it could follow each file. `--records A --rows 3 --records B --rows 3` was
    published and charged with A cut down to its header. It would be refused with both files whole.
- **Should `--counts` refuse a file with a person column?** Records that happen to have one row for
  each table and district pass as counts, and no cap is applied. One person's 999,999 uses were
  published under a cap of 1,000. NOTES.md does say that extra columns are ignored, and records with
  any other number of rows are refused.

### What was tried
Nothing else here gave a wrong figure or lost a release.
- The ledger's folder or file moved, replaced or deleted during a release, and its file as a symbolic
  link to another folder's, which is refused. Odd folder names, and a lock held for 12 seconds.
- Signals, a pause of 40 seconds, closed standard streams, an empty environment, slow pipes, and a
  missing main.foreign. Killing the Go process, or a `ulimit -f` of about a kilobyte or less, stops the
  run with a panic and exit 101, before anything is saved or shown. That isn't counted as a bug.
- Counts as spreadsheets write them (18.000, 1.23457E+11, "18,000"), Latin-1, UTF-16, joined exports,
  repeated columns and stray quotes. Epsilons with exponents, and release names that look like options.
- One file of random bytes for three releases of 20,000 states, two of which differ in one state's
  counts alone. No noise was correlated between releases, tables, levels or neighbors.
- README.md's figures for sparse states, which came out at 842 and 798, with the ranges holding.
- 1,500 releases of 0.001, which used a budget of 1.5 exactly, after which the next was refused.
- 400,000 states (8 seconds), 5 million districts in one state at the widest noise (22), 8 million
  counts (32), 5 million people (3), 30 tables from the same 2 million rows (13) and 16,000 columns (1).

## 2027-01-07, at ac08c76
One small bug, which is a needless refusal. No wrong figure, lost release, overspent budget or panic
was found.

### Bugs
1. **Some lines of only commas in the records are refused, and not skipped.** Nothing is charged.
   - Input: example/usage-plan.json, with example/october.csv as the records, changed in either way:
     - `,,,,` as a first line above the header, which is how a spreadsheet saves an empty top row
     - `,,` or `,,,,,` as a last line
   - Right answer: the same release as without that line. NOTES.md says "Blank lines and lines of
     only commas are skipped", and TICKET.md "a line of only commas in the records is skipped". A
     blank line is skipped in both places.
   - What it did: exit 2, with "person: there's no column with this name, on line 1" for the first,
     and "a row has a different number of cells than the header, on line 5" for the second. Only a
     line below the header, and of just its width, is skipped.

### For the owner to decide
- **Should `--counts` given twice be refused?** The first file is ignored without a word. With two
  months' counts, where North has 18,250 logins and then 5,000, it published 5,038 and spent the
  whole budget. `--records` given twice adds the files up, so the mistake is easy to make. The last
  `--round` wins too, so `--round 0 --round 10` is accepted.
- **May the CSV put a ' inside a name?** `North;-East` is written as `North;'-East`, and `a,-b` as
  `a,'-b`. That guards a spreadsheet that's set to another separator, but the name no longer matches
  the JSON's. NOTES.md only allows a ' before a name.
- **Gaps that README.md names, and that are as it says.** Earlier tickets accepted them.
  - An export that's saved again with a byte-order mark or CR LF isn't seen as the same file. Given
    beside the original, it's accepted and charged.
  - A published report is accepted as `--random`, and so is a new ledger's own file, which anyone
    who knows the budget can make.
  - A copy of the ledger has a budget of its own. So does a hard link to its file: a budget of 1 paid
    for two releases of 1.

### What was tried
- 400 random plans against a separate model in Python, with odd names, ties, `from`, and shuffled
  rows and columns. Capping, repeats from counts, and rounding at four values of N in JSON and CSV
  all agreed, and `show` never changed the ledger.
- 100,000 values of noise at each of five scales. Their variance and share of zeros were right, and
  at least 95% of the ranges held at each scale.
- The ends of epsilon, cap, weight, count and N; malformed plans, numbers and CSV; and the inputs or
  the program's own output given in each other's places, through pipes and through links.
- A ledger cut or changed at every byte, 60 runs killed at random times, a full disk for the output,
  rival runs through a linked folder, and a repeat on a ledger from before `--records`.
- 400,000 counts in one state or in 400 tables, 100,000 tables, and one person in 400,000 districts,
  each in under 5 seconds. Records in 9,000 nearly identical files took 10 seconds.

### What's called proved
Three slips were put into a scratch copy, and `stet prove` still passed. The program has none of
them. README.md now says that these parts are only tested.
- A release ignores the plan's weights, and gives every table the same share.
- A release doesn't lock the ledger.
- The CSV is rounded to another N than the one that it's handed.
