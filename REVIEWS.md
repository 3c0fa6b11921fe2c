# Reviews
## 2027-01-07, at ac08c76
One small bug, which is a needless refusal. No wrong figure, lost release, overspent budget or panic
was found.

### Bugs
1. **Some lines of only commas in the records are refused, and not skipped.** Nothing is charged.
   - Input: example/usage-plan.json, with example/october.csv as the records, changed in either way:
     - `,,,,` as a first line above the header, which is how a spreadsheet saves an empty top row
     - `,,` or `,,,,,` as a last line
   - Right answer: the same release as without that line. NOTES.md says "Blank lines and lines of
     only commas are skipped", and TICKET.md "a line of only commas in the records is skipped". A
     blank line is skipped in both places.
   - What it did: exit 2, with "person: there's no column with this name, on line 1" for the first,
     and "a row has a different number of cells than the header, on line 5" for the second. Only a
     line below the header, and of just its width, is skipped.

### For the owner to decide
- **Should `--counts` given twice be refused?** The first file is ignored without a word. With two
  months' counts, where North has 18,250 logins and then 5,000, it published 5,038 and spent the
  whole budget. `--records` given twice adds the files up, so the mistake is easy to make. The last
  `--round` wins too, so `--round 0 --round 10` is accepted.
- **May the CSV put a ' inside a name?** `North;-East` is written as `North;'-East`, and `a,-b` as
  `a,'-b`. That guards a spreadsheet that's set to another separator, but the name no longer matches
  the JSON's. NOTES.md only allows a ' before a name.
- **Gaps that README.md names, and that are as it says.** Earlier tickets accepted them.
  - An export that's saved again with a byte-order mark or CR LF isn't seen as the same file. Given
    beside the original, it's accepted and charged.
  - A published report is accepted as `--random`, and so is a new ledger's own file, which anyone
    who knows the budget can make.
  - A copy of the ledger has a budget of its own. So does a hard link to its file: a budget of 1 paid
    for two releases of 1.

### What was tried
- 400 random plans against a separate model in Python, with odd names, ties, `from`, and shuffled
  rows and columns. Capping, repeats from counts, and rounding at four values of N in JSON and CSV
  all agreed, and `show` never changed the ledger.
- 100,000 values of noise at each of five scales. Their variance and share of zeros were right, and
  at least 95% of the ranges held at each scale.
- The ends of epsilon, cap, weight, count and N; malformed plans, numbers and CSV; and the inputs or
  the program's own output given in each other's places, through pipes and through links.
- A ledger cut or changed at every byte, 60 runs killed at random times, a full disk for the output,
  rival runs through a linked folder, and a repeat on a ledger from before `--records`.
- 400,000 counts in one state or in 400 tables, 100,000 tables, and one person in 400,000 districts,
  each in under 5 seconds. Records in 9,000 nearly identical files took 10 seconds.

### What's called proved
Three slips were put into a scratch copy, and `stet prove` still passed. The program has none of
them. README.md now says that these parts are only tested.
- A release ignores the plan's weights, and gives every table the same share.
- A release doesn't lock the ledger.
- The CSV is rounded to another N than the one that it's handed.
