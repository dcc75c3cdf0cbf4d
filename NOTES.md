# Notes

## Open questions
- **Can an open set run out of unlisted items?** The package can't tell how many values an item type has, so it assumes that there's always another. Over a small type, an open set never gives a wrong yes or no, but it falls short of the spec, and of rules 2, 4 and 5 below. An open set of at least two Bools leaves `true` in doubt, and merges with one that excludes `true`. Listing every value in a closed set avoids that. The alternative is for each item type to say how many values it has, which every user would have to supply.
- **Can two operands depend on each other?** They're taken to be independent, so `a.difference(a)` isn't known to be empty. `merge` is the way to say that two descriptions are of one set.
- **Should code under `must not panic` be able to call the package?** It can't be released today. The guards in `add_count`, `fewest_picks` and `most_picks` are proved never to fail, but an importer's check doesn't accept that proof. The alternative is to clamp those sums, which would turn a later bug into a wrong answer.

## Rules that must always hold
1. Every set that the operands could really produce is allowed by their union, intersection or difference.
2. A doubtful member becomes certain or excluded as soon as the size limits force it, and never before.
3. Merging neither loses knowledge nor invents it: the result allows just the sets that both descriptions allow.
4. A contradiction is reported exactly when no set fits, and a fact that's refused changes nothing.
5. A yes or a no is never wrong, and "unknown" means that it could still go either way.
6. A program that imports the package can be released, without proving the package's claims again for its item types.

## Other rules
- Every set is finite, even an open one with no upper limit.
- A set is closed unless it's described as open. An open one closes when its certain members reach its upper limit.
- An item that's repeated counts once. One that's certain or excluded stays so if it's also given as possible.
- A result lists every item that either operand listed, the left one's first. `excluded()` gives only listed items, though a closed set excludes all others too.
- `new` lists the certain items, then the excluded, and then the possible. An item keeps its place when it's decided.
- `sizes()` gives the limits as the members have narrowed them, and `limit_size` never widens them.
- `:no_size_fits` gives the highest lower limit and the lowest upper one, counting those that the members imply. If an item is disputed too, `:in_and_out` is reported instead.
- If an operation's upper limit would pass 2^56, the result has none, and a lower limit stops at 2^56.
- `==` compares descriptions, including which items they list. `is_same_as` asks about the sets themselves.
