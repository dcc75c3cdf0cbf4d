# Notes

## Rules that must always hold
1. Every set that the operands could really produce is allowed by their union, intersection or difference, and by the union of a list.
2. A converted description allows every set that converting the members could make, and is certain of every item that's in all of them, supposing that an open set's unlisted items could convert to anything.
3. Converting leaves the original as it was, and a later change to either one doesn't reach the other.
4. Merging neither loses knowledge nor invents it: the result allows just the sets that both descriptions allow.
5. However it got there, a description answers as a new one would that was made from what it's now told, apart from the order of its lists. A doubtful member is certain or excluded as soon as the size limits force it, never before, and only for as long as they do.
6. A yes or a no is never wrong, and "unknown" means that it could still go either way.
7. A contradiction is reported exactly when no set fits.
8. A fact or a change alters nothing that was told but what it names, and one that's refused alters nothing at all.
9. A program that imports the package can be released, without proving the package's claims again for its item types.

They hold within three limits, which the owner has accepted:
- An open set never runs out of unlisted items, even if its type has few values.
- Operands are independent, so `a.difference(a)` isn't known to be empty.
- Callers under `must not panic` aren't supported.

## Other rules
These are the ones that neither SPEC.md nor README.md gives.
- Every set is finite, even an open one with no upper limit.
- An item that's repeated counts once. One that's certain or excluded stays so if it's also given as possible.
- An item keeps the place where it was first listed, whatever its reply or answer becomes. `new` lists the certain items, then the excluded, and then the possible. An operation or a merge lists the left side's items first. A fact or a change lists an unlisted item last, even if its reply is the one that it had.
- The union of a list is the union of its first half with its second, which gets any odd set. No sets give the empty set, and one gives its union with the empty set.
- A conversion works out its limits before it tells in the items that must be in, and that doesn't alter them.
- Reopening is never refused, and does nothing to a set that's told open.
- `:no_size_fits` gives the highest lower limit and the lowest upper one, counting those that the members imply. If an item is disputed too, `:in_and_out` is reported instead.
- If an operation's upper limit would pass 2^56, the result has none, and a lower limit stops at 2^56.
