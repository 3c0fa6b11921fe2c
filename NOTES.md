# Notes
## Open questions
- **Who enforces the cap?** The input is counts, so the command can't see what one person
  contributed. It trusts that each person adds at most `cap` to a table, over all of its districts
  together. If the counts weren't capped that way, the privacy promise doesn't hold.
- **Which kind of privacy?** The spec says only "a privacy budget". It's taken as the epsilon of
  pure differential privacy, for adding or removing one person. Spending adds up over all tables and
  releases, as if the same people were in each, and the budget is never renewed.
- **Are the random bytes the coins, or a key for them?** They're a key, which is stretched by
  HMAC-SHA-256 and AES. An exact sampler has no limit on the coins that it needs, and a file of coins
  that was used twice would let a reader subtract the noise away. So sampling is exact given its
  coins, and the coins are as good as those two functions.
- **Should the machine's own randomness be mixed into that key?** It isn't, so a release can be made
  again from its inputs. But bytes that others have, such as last quarter's report or a ledger that
  was just started, pass as random, and the figures then hide nothing. Mixing would end that risk.
- **What guards the ledger against being put back?** Nothing does. After a backup is restored, a
  release that it lacks is made again with new noise if the random bytes differ, and is charged only
  once. Catching that needs a record kept somewhere else.
- **Is the pull on a sparse state's busy districts acceptable?** Districts near zero gain on average,
  and the busy ones pay. With a cap of 10 and an epsilon of 1, a district of 900 among 99 empty ones
  is published as about 840, and among 1,999 as about 800, though the margin is 60. The ranges still
  hold. Zeroing small noisy counts first would lessen this, and would hide small true counts.
- **May the counts end without a line break?** They may not, since a cut in the last number would be
  published and charged. CSV allows it, though, so some whole exports need a line break added.
- **Is the CSV for spreadsheets or for programs?** A district named 007 or 3-4 is written as it is,
  which suits programs, but a spreadsheet may open it as 7 or as a date. A ' before such names would
  prevent that, and programs would then have to remove it.

## Rules that must always hold
1. Our releases never add up to more than the budget, and one that fits is never refused for cost.
2. No figure is shown until its cost is safely on record, and nothing on record is changed or lost.
3. Repeating a release gives the same figures and costs nothing.
4. Every count gets its own exactly sampled noise, as wide as its cap and its share of the budget
   call for, and the shares add up to what we're charged.
5. Published counts are whole numbers, never negative, and a state's districts add up to the state.
6. True counts reach the figures only with noise added. Reconciliation never sees them, and neither
   the plan nor the counts may be the noise's key.
7. A figure's range holds the true count at least 95 times in 100.

## Other rules
- An epsilon has at most six decimal places, and is never rounded on the way in. Shares are whole
  millionths, by largest remainder, and a plan that leaves a table none is refused.
- So that figures stay exact in 64 bits and in other people's JSON readers, a cap is at most
  1,000,000 and a state's true total at most 10^15.
- A missing, repeated or unplanned row of counts is refused, as is an unknown field in a plan. Extra
  columns in the counts are ignored, but no two columns may share a name. Names are compared byte
  for byte.
- A message quotes nothing from the counts but the table, state and district of a repeated or
  unplanned row.
- A repeat has the same plan, with its lists in the same order, and the same counts, in any order.
  Corrected counts need a new name, and are charged again.
- Only the first 4,096 random bytes are used. They're refused if they're all the same, or are found
  in the plan or the counts. Using them again for another release gives independent noise.
- A report's balance is the one just after that release. `budget` has today's.
- A release stays charged if its output is lost.
- A ledger's budget can't be changed, and a missing or damaged ledger is never started afresh.
- There's no national figure. Adding up the states gives one at no cost.
- A range is built around the noisy count, so it isn't always centered on the published one.
- In the CSV, a state's own row has an empty district. The file starts with a byte-order mark, and a
  name that a spreadsheet would run as a formula gets a ' before it.
