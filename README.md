# partset
A Stet package for sets that are only partly known: some members are certain, some are possible, and the size has limits. You can combine such sets, merge what two people know about one, change replies and limits, convert the items, and ask questions, which are answered `:yes`, `:no` or `:unknown`.

Add it to your program with `stet add DIR local/partset`, where DIR is this folder. Code under `must not panic` can't call it, but code under `must only panic explicitly` can.

```stet
import local/partset { PartialSet }

type Guests = PartialSet<Text>

fn main() {
  var dinner = Guests.new(
    certain: ["Ann", "Bo", "Cy"],
    possible: ["Di", "Ed", "Flo", "Gus", "Hal"],
    at_most: 6,
  )

  // An open set may also have items that nobody has listed.
  drivers = Guests.new(certain: ["Bo"], at_most: 2, is_open: true)
  Console.print("{dinner.intersection(drivers).sizes()}")  // 1 to 2
  Console.print("{dinner.has("Hal")}")  // unknown

  // Three more accept, which fills the table.
  dinner.include("Di")
  dinner = dinner.merge(Guests.new(certain: ["Ed", "Flo"], is_open: true))
  Console.print("{dinner.has("Hal")}")  // no
  dinner.include("Hal") catch _ { Console.print("Sorry, Hal") }

  // Hal never declined, so he's back in doubt when Ann cancels.
  dinner.change_reply("Ann", :no)
  Console.print("{dinner.possible().join(" or ")}")  // Gus or Hal
}
```

demo/main.stet is a longer example.

## Calls
An item can be of any type that can be copied and kept as a Map's key. A description *allows* each set that the real one could turn out to be.

| To | Call |
|-|-|
| Describe a set | `new(certain, possible, excluded, at_least, at_most, is_open)`, leaving out any that you like, or `exactly(items)` or `unknown()` |
| Combine two sets | `union(other)`, `intersection(other)`, `difference(other)` |
| Unite a list of sets | `PartialSet.union_of(sets)` |
| Pool two descriptions of one set | `merge(other)` |
| Convert the items, to any type | `convert(conversion)` |
| Add a fact in place | `include(item)`, `exclude(item)`, `limit_size(at_least, at_most)`, and `close()`, which rules out unlisted items |
| Change what was told, in place | `change_reply(item, reply)`, `change_replies(pairs)`, `replace_limits(at_least, at_most)`, `reopen()` |
| Get an `Answer` | `has(item)`, `is_empty()`, `has_size(at_least, at_most)`, `is_subset_of(other)`, `overlaps(other)`, `is_same_as(other)` |
| Read what's known | `certain()`, `possible()`, `excluded()`, `sizes()`, `is_open()`, `is_fully_known()`, `allows(members)` |
| Ask whether an item is among the certain, possible or excluded ones | `lists(item)` |
| Read what was told | `reply(item)`, `told_limits()`, `is_told_open()` |
| List the maybes that the limits have decided | `forced_in()`, `forced_out()` |
| Combine Answers | `both(other)`, `either(other)`, `but_not(other)`, `opposite()` |

`new`, `merge`, and the calls that add a fact or make a change fail with a `Contradiction` if no set fits. It's `:in_and_out` if an item is both certain and excluded, and `a.disputed_with(b)` lists those items for a merge. Otherwise it's `:no_size_fits(at_least, at_most)`.

A size limit is a `Size`, so one that's negative or over 2^56 is a caller's mistake, which is checked on each call. Convert a number from outside first, as in `most = Size.of(seats) else fail …`. Don't write `at_most: Size.of(seats)`: a negative number gives none, which means no limit.

Adding a fact, changing one reply, replacing the limits, reopening and asking about one set take constant time, amortized. `change_replies` is linear in the number of pairs, however large the set is. The calls that take two sets, or take or give a list of items, are linear, and `convert` and `union_of` are about linear. bench/main.stet times them: a union of two sets of a million items takes about half a second. So add replies one at a time with `include` and `exclude`, since merging each one in takes quadratic time.

## Combining many sets
**A running union, intersection or difference takes quadratic time,** since each step lists all the items so far. To unite many sets, open or closed, call `PartialSet.union_of(sets)`. It unites the two halves of the list, in order, so it handles each listed item once for each halving: about 15 times for 20,000 sets. An empty list gives the empty set, and a list of one gives its union with the empty set.

**Grouping can change how narrow the sizes are.** Let `a` be just one of 1 and 2, `b` just one of 3 and 4, and `c` exactly 3 and 4. Then `a.union(b.union(c))` has exactly 3 members, but `a.union(b).union(c)` has 2 to 4. Neither is wrong, and `union_of` doesn't look for the narrowest.

## Told and forced
A description keeps what it was *told* apart from what its limits *force*. It's told a reply for each listed item, two size limits, and whether it's open. A reply is an `Answer`: `:yes` for in, `:no` for out and `:unknown` for maybe. An unlisted item's reply is maybe if the set was told open, and otherwise out. So at a full table, `has("Hal")` is `:no` while `reply("Hal")` is still `:unknown`.

A fact only narrows, and is refused if it goes against what's told or forced. A change can undo what was told, and then whatever is no longer forced is in doubt again. It's refused only if no set would fit, with the `:no_size_fits` that `new` would give. To swap two guests at a full table in one step, write `change_replies([("Hal", :yes), ("Ann", :no)])`. A change lists an unlisted item last, even in a closed set, since that's how a late guest is added. So canceling a misspelled name succeeds, and frees no seat. Check the name first with `lists`, which takes constant time.

| The call | Tells the set |
|-|-|
| `new` | Just what it's given |
| `exactly` | Its items, and that it's closed, with no limits |
| A fact | That fact, even if it was already forced. `limit_size` keeps the tighter limit at each end |
| `merge` | Each item's more definite reply, and the tighter limits. It's told open only if both sides were |
| `union`, `union_of`, `intersection`, `difference` | Its own certain, possible and excluded items, whether it's open, and each size limit that's tighter than those imply |

**When an operand changes, change the operand and combine again.** A union, intersection or difference doesn't follow later changes to its operands, and its limits stay when its own replies change.

**Merging with an older copy silently undoes a change that loosened the set,** since a merge loses no knowledge. Say that Ann is in and there's one seat. If you keep a copy, change Ann to maybe and allow two seats, then merging with the copy puts Ann in again, with one seat. Make such a change in every copy, or after merging.

**Merging with a closed set tells out every maybe that it doesn't list, and `reopen()` doesn't undo that.** Merge a closed set where Ann and Bo are possible with one where only Ann is, and reopen the result. Cy, whom nobody listed, is unknown, but Bo is a no, though he never declined. Changing his reply brings him back: `change_reply("Bo", :unknown)`.

`==` compares which items are listed and which sets are allowed, and not what was told. So two equal descriptions may differ after the same change, and `==` can't tell you that nothing was told since you saved a copy.

## Converting items
`convert` describes the set that converting each member would make. It never fails, leaves the original alone, and lists the new items in the order of the old ones. The conversion is a `pure fn`, and is called once for each listed item, even an excluded one.

```stet
import local/partset { PartialSet }

fn main() {
  numbers = Map<Text, Int>.of_pairs([("Ann", 14), ("Bo", 3), ("Cy", 9)])
  dinner = PartialSet<Text>.new(certain: ["Ann", "Bo"], possible: ["Cy"], at_most: 2)
  var by_number = dinner.convert(name => numbers[name])
  Console.print("{by_number.certain()}")  // [14, 3]

  // Cy was only shut out, so he's back in doubt when Ann cancels.
  by_number.change_reply(14, :no)
  Console.print("{by_number.possible()}")  // [9]
}
```

If the set is told closed and no two listed items convert to the same one, its replies and limits come along unchanged. Otherwise the result keeps what still holds:
- **Items that convert to the same one count once.** It takes the first one's place, and is told in if any of them was, out if all were, and otherwise maybe, unless it must be in.
- **The upper limit drops** by one for each old item told in that shares its new item with an earlier one told in, so the maybes have as many seats left as before. The lower limit drops only as far as the smallest set that converting could make.
- **A new item that must be in is certain.** If two of Ann, Bo and Cy come, and Ann and Bo convert to one household, that household must come. It's only forced if the result's limits force it in. Otherwise it's told in, and stays in if you loosen them.
- **An open set stays open, but its outs become maybes,** even while it's full, since an unlisted item might convert to the same new item. Unlisted items might also all convert to one, so the lower limit is at most the number of new items told in, or 1 if there are none. If you know that different items never convert to the same one, put those back with `exclude` and `limit_size`.

## What a description can't know
- **Operands are independent.** `a.difference(a)` is about two sets that fit `a`, so it isn't known to be empty.
- **A result has only members and sizes.** The union of "one of Ann and Bo" with "one of Cy and Di" is "two of the four", which also allows Ann with Bo.
- **An open set never runs out of unlisted items.** For a type with few values, leave the set closed and list them all, as in `possible: Color.all`, or some answers will stay unknown that needn't, and a contradiction may go unreported.

## What's proved
- A union, intersection or difference allows every set that its operands could produce.
- That result is as narrow as a description can be. The operands can reach each of its size limits, and each item that it leaves in doubt could go either way. The one exception is a limit past 2^56, which is loosened.
- The union of a list allows every set that its descriptions could produce together. An item is certain just if one of them is certain of it, and a no just if it's a no in all.
- A converted description allows every set that converting the members could make, even if items share a new one. It lists just what the listed items convert to.
- It's certain of every item that all of those sets have, supposing that an open set's unlisted items could convert to anything.
- Its replies, openness and limits follow the rules under "Converting items", and its lower limit never rises. One part is only tested: that a closed set's lower limit drops no further than it must when items share a new one.
- If a set is told closed and no two listed items convert to the same one, converting keeps its told limits, its `sizes()`, and each listed item's reply and answer.
- A merge allows just the sets that both descriptions allow. Likewise, `new` and adding a fact allow just the sets that fit what was said.
- Each call tells a description just what the table under "Told and forced" says. A fact or a change leaves the rest of what was told alone. If `change_replies` repeats an item, its last reply counts.
- After a change, as at any other time, a description allows just the sets that fit what it's now told.
- Two descriptions that are told the same agree on `has`, `sizes()`, `is_open()` and `is_fully_known()`, however they got there. Changing a listed item's reply and then changing it back restores `has` and `sizes()`.
- `forced_in()` and `forced_out()` have just the listed items whose reply is maybe and whose answer is yes, or no.
- A contradiction is reported only if no set fits, and a fact or a change that's refused alters nothing.
- Every description, open or closed, allows some set of each size in its `sizes()`. So none hides a contradiction, and a merge succeeds only if some set fits both sides.
- Each call reports the right kind of contradiction. A `:no_size_fits` from `limit_size`, `replace_limits` or `close` has the right numbers.
- No description leaves an item in doubt that its size limits force in or out.
- A yes or a no is true of every set that the description allows, and an unknown could go either way among those sets.
- `certain()`, `possible()`, `excluded()` and `is_open()` agree with `has`, and list no item twice. `lists` is true of just the items in those three lists.
- A description lists just the items that it was given, by `new`, by a fact, by a change, by any operand or by a conversion. Those are the ones that `close()` keeps.
- No arithmetic overflows, and no index is out of range.

Where the proofs stop:
- The result of an operation or a conversion may allow sets that could never really happen. So it may say unknown where the answer was settled, or accept a fact that the originals rule out.
- Once you change such a result, its answers follow from what it's told, and may be false of the originals. If two guests convert to one household and it cancels, only one seat is freed. To keep the answers true, change the original, and combine or convert again.
- The proofs are for sets of Int, and conversions from Int to Int. Int has enough values that an open set never runs out. Over a small type, an open set may be wider than it needs to be, say unknown needlessly, or accept a size or a merge that no set fits.
- "Every set" and "no set" mean those that a `Set` can hold, which is up to 2^32 - 1 items. Where a set is proved to exist, it may be larger, if the limits ask for that.
- The proofs cover calls that return. They don't rule out running out of memory.

## What's only tested
- The numbers in a `:no_size_fits` from `new`, `merge` or a change of replies, and what `==` compares. These are checked against a model that tries every possible set, with four listed items. So are the rules above about operations, merges, facts, changes and questions.
- That a conversion is as narrow as a description can be. In particular, that a closed set's lower limit drops no further than it must when items share a new one. This is checked against the same model.
- That the union of a list is what some grouping of its sets gives, on generated lists.
- That changes don't pass between a conversion and its original, by example.
- That a description equals a new one made from what it's now told, after generated runs of facts and changes.
- That limits too large for a real `Set` act as smaller ones do, on generated descriptions.
- The order in which items are listed, on generated lists.
- That Answers combine as their possible outcomes do, in every case.
- Constant and linear time. test/growth.sh counts the work of each kind of call at two sizes, even where each step frees or fills the last seat.
- Other types of item, by example. test/importer.sh releases a program that makes every call on nine of them.
