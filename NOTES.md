# Notes
There are no open questions about the spec.

## Rules that must always hold
1. Our releases never add up to more than the budget, and one that fits is never refused for cost.
2. No figure is shown until its cost is safely on record in the ledger that the run read. A run
   changes no other ledger, and nothing on record is changed or lost. README.md gives the one limit,
   which is a ledger's file that's replaced in the instant before a save.
3. Repeating or showing a release costs nothing, and gives the figures on record. With `--round`,
   the same release and N always give the same figures, in JSON and in CSV, and the record doesn't
   change.
4. Every count gets its own exactly sampled noise, as wide as its cap and its share of the budget
   call for, and the shares add up to what we're charged.
5. Published counts are whole numbers, never negative, and a state's districts add up to the state.
   A figure's range holds the true count at least 95 times in 100. All of that holds after rounding
   too.
6. True counts reach the figures only with noise added. Reconciliation never sees them, and neither
   the plan, the counts nor any file of records may be the noise's key. A release from records is in
   every way the one from their capped counts, so no identifier is printed or saved.
7. Adding or removing one person's rows changes a table's counts before noise by at most its cap in
   all, and never changes what's kept for anyone else.
8. Every rounded figure is a multiple of N, and less than N away from the one on record.
9. No value on the command line is dropped in favor of a later one. An option that takes a value is
   refused if it's given twice, even with the same value, unless it's `--records`.
10. Adding or removing blank lines or lines of only commas, outside quoted cells, never changes a
    release. The exception is that two files of records are the same only if their bytes are, so a
    copy with one more such line isn't refused as a file that's given twice.

## Other rules
**The plan and the budget**
- Epsilon is that of pure differential privacy, for adding or removing one person.
- An epsilon has at most six decimal places, and is never rounded on the way in. Shares are whole
  millionths, by largest remainder, and a plan that leaves a table none is refused.
- So that figures stay exact in 64 bits and in other people's JSON readers, a cap is at most
  1,000,000 and a state's true total at most 10^15.
- A plan with an unknown field is refused. Names are compared byte for byte.
- A table's `from` names rows and never another table, so it isn't followed further. It's ignored
  with `--counts`. Writing it makes a different plan, even if it's the table's own name.
- A repeat has the same plan, with its lists in the same order, and the same counts, in any order.
  They may be given as counts or as any records that cap to them. Corrected counts need a new name,
  and are charged again. A repeat still needs random bytes, but they needn't be the same ones.

**The counts and the records**
- A missing, repeated or unplanned row of counts is refused. Extra columns are ignored in both kinds
  of file, and no two may share a name. A person column in the counts is refused even for a repeat.
- A row of records has 0 to 1,000,000,000 uses. Rows for the same person, table, state and district
  add up, in any order and over all files. A district with no rows counts 0.
- Records are refused for a row with a blank person, a bad count, an unplanned state or district or
  a name that no table takes. Two files with the same bytes are accepted if they have no rows.
- A row of records counts once toward `--rows`, however many tables take it.
- For a person who is over a table's cap, each district gets cap × its uses ÷ total, rounded down,
  and what's left goes one each to the largest remainders. Equal remainders go to the lowest SHA-256
  hash of the person, state and district joined by line feeds, and then by the plan's order.
- Blank lines and lines of only commas are skipped, whatever their length, even above the header or
  just after a byte-order mark. They don't count toward `--rows`, but do in a message's line number.
  Inside a quoted cell they're part of it, and a last one needs its line break. A row as wide as the
  header, whose cells are all empty, is skipped even if they're quoted.
- A last line that's cut short is reported before a bad row in the records, and after one in the
  counts.
- A message quotes nothing from the counts but the table, state and district of a repeated or
  unplanned row. None quotes the records, or says how many rows or people they have.

**The random bytes**
- They alone are the noise's key, which is stretched by HMAC-SHA-256 and AES. Only the first 4,096
  are used, and they're refused if they're all the same. Using them again for another release gives
  independent noise.

**The ledger**
- A missing or damaged ledger is never started afresh, and its budget can't be changed or renewed.
- A missing folder is reported before a bad input.
- A run keeps to the folder that `--ledger` led to when it started, even if that's renamed or a link
  is repointed. If the ledger's own file is moved or replaced after a release has read it, the
  release fails with exit 2. That file may be a link, but only one that never leaves its folder,
  even by a `..` that comes back.
- A release stays charged if its output is lost.

**The output**
- Every count's noise has the scale 2 × cap ÷ its table's share, since a person is counted in a
  table's districts and again in its states. A state's figure blends its own noisy count with the
  sum of its districts', and they then get the closest nonnegative whole numbers that add up to it.
- A report's balance is the one just after that release. `budget` has today's.
- There's no national figure. Adding up the states gives one at no cost.
- A range is built around the noisy count, so it isn't always centered on the published one.
- In the CSV, a state's own row has an empty district. The file starts with a byte-order mark.
- In the CSV, a name that a spreadsheet would run as a formula gets a ' before it. That's one which
  starts with =, @, a tab or a line break, or with + or - unless it's a number or a phone number. In
  case a spreadsheet splits cells elsewhere, such an =, @, + or - also gets a ' inside a name, when
  it follows a comma, semicolon, tab or line break. So `North;-East` is `North;'-East`. Other names,
  such as 007, `North-East` and `North;-5`, are written as they are. The JSON never adds a '.
- With `--round`, a state's count goes to the nearest multiple, and a half goes up. Its districts
  are rounded down, and then as many as it takes to add up are rounded up, by largest remainder. Of
  equal remainders, the first in the plan goes up. So wherever the nearest multiples add up, they're
  shown, and otherwise a district may be on its farther multiple, and two with the same count may be
  shown N apart. A low is rounded down and a high up. The `margin` stays, and doesn't allow for
  rounding.
