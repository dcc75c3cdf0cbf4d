# Reviews

## 2027-01-08, after `convert` was added
**No bug found.**

Tried, from programs that import the package:
- 200,000 random runs of six steps on closed sets of up to seven items, against a new model that tries every set. The steps were the three operations, merges, changes and 400,000 conversions, many with shared items, and each also asked the three comparisons. The only difference was gap 3 below.
- Open sets, full ones, and limits of 2^56, by hand.
- Converting 200,000 and 1.6 million items in 17 ways, including all to one item, and keys that differ only in their high bits or in the middle of a long text. The slowest took 1.4 s.
- Releasing a caller under `must only panic explicitly` that converts to 13 types and on again, such as Decimal, Frozen, a ranged Int and an optional.

### Gaps for the owner to decide
Each follows README.md and NOTES.md, but could hurt a user. Worst first. In 2 and 3, guests convert to households by `guest / 10`.

1. **Converting an open set forgets who declined, and its lower limit** (open question 1). `new([1], [2], [3], at_least: 3, at_most: 5, is_open: true)`, converted by adding 100, has 103 possible and sizes 1 to 5. It then merges with `exactly([101, 103])` with no contradiction, and 103 is still possible after `close()`. Even converting each item to itself turns "exactly 50" into "1 to 50". No answer is wrong, but the ticket says that replies and limits come along, and membership numbers are never shared. The README's repair works, but needs the lookups that the ticket wanted to end.
2. **Once items share a new one, a later cancellation can give a yes or a no that's false of the guests.** The result's limits count households as they stood when it was converted. The README gave no warning of this for `convert`. This review adds one, under "Where the proofs stop".
   - Convert `new([10, 11], [20, 30], at_most: 2)`, change household 1 to out, and include 2. Household 3 is a no, though one of the two seats is free. Making those changes first and then converting leaves it possible.
   - Convert `new([10, 20], [30, 31, 40], at_least: 2)`, and change households 1 and 2 to out. Both 3 and 4 are forced in, though 30 and 31 alone would do. Changing first leaves both possible.
3. **A household that must come is left in doubt** (open question 2). In `new(possible: [10, 11, 20], at_least: 2)`, converted, household 1 is unknown. `exclude(1)` is accepted, though the original could never meet its limit without 10 and 11.
4. **A negative number of seats can become no limit.** `new([1, 2], at_most: Size.of(-1))` is accepted, and told "0 or more".
5. **The conversion is called for excluded items too.** The README's `name => numbers[name]` stops the program if a guest who declined has no number. The ticket does say that the conversion can't fail.
6. **A guest who was only shut out is told out by an operation, and `==` hides it.** `new([1], [2], at_most: 1)` equals `new([1], excluded: [2])`. After 1 cancels, 2 is possible in the first, but a no in the second, and in the first's earlier union with an empty set.

The three limits that the owner has accepted act as NOTES.md says. `convert` makes the one about small types easier to meet: an open set converted to Bool accepts `limit_size(at_least: 3)`.

## 2027-01-08, a second look at the same code
**No bug found.**

Tried, from programs that import the package, where the first review didn't look:
- 1.4 million random steps against a new model that tries every set of six items and counts the unlisted ones. About 40% of the results were open. It compared every answer, what was told, the order of each list, `==` and the numbers in each contradiction, and found no difference.
- One run of 200,000 of those steps on seven item types, with odd items such as `none`, `""` and the smallest Int, both built and released. Also for Int in JavaScript and WebAssembly. All printed the same.
- 1,000 chains of 20 operations, merges and conversions on 2,000 items, each built from a known set. Every result allowed it.
- 2,000 tasks that compete for 100 seats in `shared_state`, and a web page, which redraws even after a change that `==` hides.
- Times at 50,000 and 200,000 items, with many ties, repeats and refusals, and with the description inside a Map.

### More gaps for the owner to decide
Each follows README.md and NOTES.md, but could hurt a user. Worst first.

7. **Merging with an older copy silently undoes a change that loosened it.** Copy `new([1], [2], at_most: 1)`. In the original, change 1 to maybe and raise the limit to 2. Merged with the copy, 1 is told in, the limit is 1, and 2 is a no. That's right for two descriptions of one set, but README.md doesn't warn two hosts who each keep a copy.
8. **A change accepts a misspelled item, even in a closed set.** In `new(["Ann"], ["Bo"], at_most: 1)`, `change_reply("ann", :no)` succeeds, Ann keeps her seat, and Bo stays shut out. With `:yes`, a stranger joins a closed list that has room. No call says whether an item is listed, short of searching the three lists.
9. **Combining many sets one at a time takes quadratic time.** A running union of 20,000 sets, each with ten possible items of its own and at most 2, took 81 s. Combining them in halves gave the same sizes in 0.1 s. Each call is linear, as promised, but README.md warns of this only for `merge`.
10. **The order of operations changes how much is known.** Let `a` be just one of 1 and 2, `b` just one of 3 and 4, and `c` exactly 1 and 2. `a.union(c).union(b)` has exactly 3 members, but `a.union(b).union(c)` has 2 to 4. Neither is wrong, since a result has only members and sizes.
11. **A merge with a closed list turns a maybe into an out, which reopening doesn't undo.** Merge `new(possible: [1, 2])` with `new(possible: [1])`, and reopen the result. 3, whom nobody listed, is unknown, but 2 is a no, though 2 never declined.
