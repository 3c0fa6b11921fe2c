# Notes
## Open questions
- **Are two files of records the same file if they differ only by skipped lines?** It's taken that
  they aren't, since an export that's saved again stays a limit. So a file that's given twice is
  refused, but beside a copy with one more blank line it's accepted, and its rows count twice, up to
  the cap. That's the one place where such a line decides whether a release is made (rule 16).

## Rules that must always hold
1. Our releases never add up to more than the budget, and one that fits is never refused for cost.
2. No figure is shown until its cost is safely on record, and nothing on record is changed or lost.
3. Repeating a release gives the same figures and costs nothing.
4. Every count gets its own exactly sampled noise, as wide as its cap and its share of the budget
   call for, and the shares add up to what we're charged.
5. Published counts are whole numbers, never negative, and a state's districts add up to the state.
6. True counts reach the figures only with noise added. Reconciliation never sees them, and neither
   the plan, the counts nor any file of records may be the noise's key.
7. A figure's range holds the true count at least 95 times in 100.
8. Adding or removing one person's rows changes a table's counts before noise by at most its cap in
   all, and never changes what's kept for anyone else.
9. Records reach the output and the ledger only as their capped counts would. No identifier is
   printed or saved.
10. Every rule for a release from counts holds for one from records, whose true counts are the capped
    ones.
11. Every rounded figure is a multiple of N, and less than N away from the one on record. Rules 5 and
    7 hold for rounded figures too.
12. Rounding costs nothing and changes nothing on record. Without `--round`, `show` and a repeat print
    the figures on record.
13. The same release and N always give the same figures, in JSON and in CSV.
14. A run never changes any ledger but the one that it read, and shows no figure that isn't on that
    ledger's record.
15. No value on the command line is dropped in favor of a later one.
16. Adding or removing blank lines or lines of only commas, outside quoted cells, never changes a
    release.

## Other rules
- Epsilon is that of pure differential privacy, for adding or removing one person. It adds up over
  all tables and releases, and the budget is never renewed.
- An epsilon has at most six decimal places, and is never rounded on the way in. Shares are whole
  millionths, by largest remainder, and a plan that leaves a table none is refused.
- So that figures stay exact in 64 bits and in other people's JSON readers, a cap is at most
  1,000,000 and a state's true total at most 10^15.
- A missing, repeated or unplanned row of counts is refused, as is an unknown field in a plan. Extra
  columns in the counts are ignored, but none may be named person, even for a repeat, and no two may
  share a name. Names are compared byte for byte.
- A message quotes nothing from the counts but the table, state and district of a repeated or
  unplanned row. None quotes the records, or says how many rows or people they have.
- Records are read like the counts, and a row has 0 to 1,000,000,000 uses. Rows for the same person,
  table, state and district add up, in any order and over all files. A district with no rows counts 0.
- A person who is over a table's cap keeps exactly the cap. Each district gets cap × its uses ÷
  total, rounded down, and what's left goes one each to the largest remainders. Equal remainders go
  to the lowest SHA-256 hash of the person, state and district joined by line feeds, and then by the
  plan's order.
- Records are refused for a row with a blank person, a bad count, an unplanned state or district or a
  name that no table takes, for a table that gets no rows, for two files with the same bytes unless
  they have no rows, and for a total of rows other than `--rows`.
- A row of records counts once toward `--rows`, however many tables take it.
- In counts and records, blank lines and lines of only commas are skipped, whatever their length, even
  above the header or just after a byte-order mark. They don't count toward `--rows`, but do in a
  message's line number. Inside a quoted cell they're part of it, and a last one needs its line break.
  A row as wide as the header, whose cells are all empty, is skipped even if they're quoted.
- A table's `from` names rows and never another table, so it isn't followed further. It's ignored
  with `--counts`. Writing it makes a different plan, even if it's the table's own name.
- A repeat has the same plan, with its lists in the same order, and the same counts, in any order.
  They may be given as counts or as any records that cap to them. Corrected counts need a new name,
  and are charged again.
- The random bytes alone are the noise's key, which is stretched by HMAC-SHA-256 and AES. Only the
  first 4,096 are used. They're refused if they're all the same, or are found in the plan, the counts
  or the records. Using them again for another release gives independent noise.
- A report's balance is the one just after that release. `budget` has today's.
- A release stays charged if its output is lost.
- A ledger's budget can't be changed, and a missing or damaged ledger is never started afresh.
- A run keeps to the folder that `--ledger` led to when it started, even if that's renamed or a link
  is repointed. If the ledger's own file is moved or replaced after a release has read it, the release
  fails with exit 2. That file may be a link, but only one that never leaves its folder.
- There's no national figure. Adding up the states gives one at no cost.
- A range is built around the noisy count, so it isn't always centered on the published one.
- In the CSV, a state's own row has an empty district. The file starts with a byte-order mark.
- In the CSV, a name that a spreadsheet would run as a formula gets a ' before it. That's one which
  starts with =, @, a tab or a line break, or with + or - unless it's a number or a phone number.
  In case a spreadsheet splits cells elsewhere, such an =, @, + or - also gets a ' inside a name, when
  it follows a comma, semicolon, tab or line break. So `North;-East` is `North;'-East`. Other names,
  such as 007, `North-East` and `North;-5`, are written as they are. The JSON never adds a '.
- With `--round`, a state's count goes to the nearest multiple, and a half goes up. Its districts are
  rounded down, and then as many as it takes to add up are rounded up, by largest remainder. Of equal
  remainders, the first in the plan goes up. So wherever the nearest multiples add up, they're shown,
  and otherwise a district may be on its farther multiple.
- With `--round`, a low is rounded down and a high up, so a range only widens.
