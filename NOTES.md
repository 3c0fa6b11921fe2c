# Notes
## Open questions
- **Who enforces the cap?** The input is counts, so the command can't see what one person
  contributed. It trusts that each person adds at most `cap` to a table, over all of its districts
  together. If the counts weren't capped that way, the privacy promise doesn't hold.
- **Which kind of privacy?** The spec says only "a privacy budget". It's taken as the epsilon of
  pure differential privacy, for adding or removing one person. Spending adds up over all tables and
  releases, as if the same people were in each, and the budget is never renewed.
- **Are the random bytes the coins, or a key for them?** They're a key, which is stretched by
  HMAC-SHA-256 and AES. An exact sampler has no limit on the coins that it needs, and a file of coins
  that was used twice would let a reader subtract the noise away. So sampling is exact given its
  coins, and the coins are as good as those two functions.

## Rules that must always hold
1. Our releases never add up to more than the budget, and one that fits is never refused for cost.
2. No figure is shown until its cost is safely on record, and nothing on record is changed or lost.
3. Repeating a release gives the same figures and costs nothing.
4. Every count gets its own exactly sampled noise, as wide as its cap and its share of the budget
   call for, and the shares add up to what we're charged.
5. Published counts are whole numbers, never negative, and a state's districts add up to the state.
6. True counts reach the figures only with noise added. Reconciliation never sees them.
7. A figure's range holds the true count at least 95 times in 100.
