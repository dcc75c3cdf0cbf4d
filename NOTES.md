# Notes

## Open questions
None.

## Rules that must always hold
1. Every set that the operands could really produce is allowed by their union, intersection or difference, and by the union of a list. Likewise, a converted description allows every set that converting the members could make.
2. A doubtful member becomes certain or excluded as soon as the size limits force it, and never before. It's in doubt again as soon as they don't.
3. Merging neither loses knowledge nor invents it: the result allows just the sets that both descriptions allow.
4. A contradiction is reported exactly when no set fits, and a fact that's refused changes nothing.
5. A yes or a no is never wrong, and "unknown" means that it could still go either way.
6. A program that imports the package can be released, without proving the package's claims again for its item types.
7. However it got there, a description answers as a new one would that was made from what it's now told, apart from the order of its lists.
8. A change alters nothing that was told but what it names, and a refused change alters nothing at all.
9. Converting leaves the original as it was, and a later change to either one doesn't reach the other.
10. A converted description is certain of every item that's in all the sets that converting could make, supposing that an open set's unlisted items could convert to anything.

They hold within three limits, which the owner has accepted:
- An open set never runs out of unlisted items, even if its type has few values.
- Operands are independent, so `a.difference(a)` isn't known to be empty.
- Callers under `must not panic` aren't supported.

## Other rules
- Every set is finite, even an open one with no upper limit.
- A description is *told* a reply for each listed item, two size limits, and whether it's open. What its limits only *force* isn't told.
- An unlisted item's reply is maybe if the set was told open, and otherwise out.
- A set is closed unless it's told open. An open one is closed while its certain members fill its upper limit.
- An item that's repeated counts once. One that's certain or excluded stays so if it's also given as possible.
- `new` is told just what it's given. `exactly` is told its items, closed, and `unknown` is told open. Neither is told any limits.
- An accepted fact is told, even if it was already forced. A fact that goes against what's forced is refused.
- A merge is told each item's more definite reply and the tighter limits, and is told open only if both sides were.
- A union, intersection or difference is told its own items, whether it's open, and each size limit that's tighter than those imply. It doesn't follow later changes to its operands.
- The union of a list is the union of its first half with its second, which gets any odd set. No sets give the empty set, and one gives its union with the empty set.
- A conversion may give several old items the same new one. That's listed in the first one's place, and is told in if any of them was, out if all were, and otherwise maybe.
- Such a maybe is told in if every set that converting could make has it, unless the result's limits force it in. The limits are worked out first, and this doesn't alter them.
- A converted description is told open if the original was. Then no new item is told out, even if the set is full, since an unlisted item might convert to it. Nor is any maybe told in, since unlisted items might convert to others. A caller can't promise that a conversion keeps items apart.
- Converting lowers the upper limit by one for each old item told in that shares its new item with an earlier one told in. It lowers the lower limit only as far as the smallest converted set, supposing that unlisted items could convert to anything.
- A change can give any item any reply, replace both limits, or reopen the set. If no set would fit, it's refused with the `:no_size_fits` that `new` would give.
- When several replies change in one step, only the end result has to fit. A repeated item gets its last reply, and if it's new, its first place.
- Reopening is never refused, and does nothing to a set that's told open. Items that were told out stay out.
- A result lists every item that either operand listed, the left one's first. `excluded()` gives only listed items, though a closed set excludes all others too.
- `new` lists the certain items, then the excluded, and then the possible. An item keeps its place when it's decided or its reply changes. A change lists an unlisted item last, even in a closed set, and even if its reply is the one that it had.
- `sizes()` gives the limits as the members have narrowed them. `limit_size` keeps, at each end, the tighter of the told limit and the given one.
- `:no_size_fits` gives the highest lower limit and the lowest upper one, counting those that the members imply. If an item is disputed too, `:in_and_out` is reported instead.
- If an operation's upper limit would pass 2^56, the result has none, and a lower limit stops at 2^56.
- `==` compares which items two descriptions list and which sets they allow, and not what they were told. `is_same_as` asks about the sets themselves.
- Changing one reply, replacing the limits, reopening, adding a fact and asking about one set take constant time, amortized. Converting and uniting a list take about linear time.
