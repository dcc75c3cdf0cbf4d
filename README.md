# partset
partset is a Stet package for sets that are only partly known. Before every reply is in, you may know that three people are coming to dinner, that five more might, and that only six will fit. A `PartialSet` holds such a *description*. You can add replies as they arrive, combine it with other sets, and ask it questions, which it answers `:yes`, `:no` or `:unknown`.

## Getting started
Add the package to your program with `stet add DIR local/partset`, where DIR is this folder. This program then runs as shown, and demo/main.stet is a longer one.

```stet
import local/partset { PartialSet }

type Guests = PartialSet<Text>

fn main() {
  var dinner = Guests.new(
    certain: ["Ann", "Bo", "Cy"],
    possible: ["Di", "Ed", "Flo", "Gus", "Hal"],
    at_most: 6,
  )

  // An open set may also have items that nobody has listed.
  drivers = Guests.new(certain: ["Bo"], at_most: 2, is_open: true)
  Console.print("{dinner.intersection(drivers).sizes()}")  // 1 to 2
  Console.print("{dinner.has("Hal")}")  // unknown

  // Three more accept, which fills the table.
  dinner.include("Di")
  dinner = dinner.merge(Guests.new(certain: ["Ed", "Flo"], is_open: true))
  Console.print("{dinner.has("Hal")}")  // no
  dinner.include("Hal") catch _ { Console.print("Sorry, Hal") }

  // Hal never declined, so he's back in doubt when Ann cancels.
  dinner.change_reply("Ann", :no)
  Console.print("{dinner.possible().join(" or ")}")  // Gus or Hal
}
```

An item can be of any type that can be copied and kept as a Map's key. Code under `must not panic` can't call the package, but code under `must only panic explicitly` can.

## Terms
- A description *allows* each set that the real one could turn out to be.
- It *lists* the items that it has been given. An *open* set may have other items too, and a *closed* one may not. A set is closed unless you say that it's open.
- It's *told* a reply for each listed item, two size limits, and whether it's open. A *reply* is an `Answer`: `:yes` for in, `:no` for out and `:unknown` for maybe. An unlisted item's reply is maybe if the set was told open, and otherwise out.
- A maybe is *forced* in or out while the limits leave no choice, and its reply stays maybe. At the full table above, Hal is forced out, or *shut out*, so `has("Hal")` is `:no` while `reply("Hal")` is still `:unknown`. Likewise, a set that's told open is closed while its certain members fill its upper limit.
- A *fact* only narrows a description, and is refused if it goes against what's told or forced.
- A *change* can undo what was told, and then whatever is no longer forced is in doubt again. It's refused only if no set would fit.
- An *operation* is a union, an intersection or a difference.

## Calls
| To | Call |
|-|-|
| Describe a set | `new(certain, possible, excluded, at_least, at_most, is_open)`, leaving out any that you like, or `exactly(items)` or `unknown()` |
| Add a fact, in place | `include(item)`, `exclude(item)`, `limit_size(at_least, at_most)`, and `close()`, which rules out unlisted items |
| Make a change, in place | `change_reply(item, reply)`, `change_replies(pairs)`, `replace_limits(at_least, at_most)`, `reopen()` |
| Get an `Answer` | `has(item)`, `is_empty()`, `has_size(at_least, at_most)`, `is_subset_of(other)`, `overlaps(other)`, `is_same_as(other)` |
| Read the listed items | `certain()`, `possible()`, `excluded()`, and `lists(item)`, which says whether an item is in any of those |
| Read what else is known | `sizes()`, which gives the limits as the members have narrowed them, `is_open()`, `is_fully_known()`, `allows(members)` |
| Read what was told | `reply(item)`, `told_limits()`, `is_told_open()` |
| Read the listed items that are forced | `forced_in()`, `forced_out()` |
| Combine sets | `union(other)`, `intersection(other)`, `difference(other)`, `PartialSet.union_of(sets)` |
| Pool two descriptions of one set | `merge(other)` |
| Convert the items, to any type | `convert(conversion)` |
| Combine Answers | `both(other)`, `either(other)`, `but_not(other)`, `opposite()` |

`new`, `merge`, a fact and a change fail with a `Contradiction` if no set fits. It's `:in_and_out` if an item is both certain and excluded, and `a.disputed_with(b)` lists those items for a merge. Otherwise it's `:no_size_fits(at_least, at_most)`, and a change gives the same numbers that `new` would. Only the end result of `change_replies` has to fit, so `change_replies([("Hal", :yes), ("Ann", :no)])` swaps two guests at a full table.

### What calls tell
| The call | Tells the set |
|-|-|
| `new` | Just what it's given |
| `exactly` | Its items, and that it's closed, with no limits |
| `unknown` | That it's open, with no limits |
| A fact | That fact, even if it was already forced. `limit_size` keeps the tighter limit at each end |
| `merge` | Each item's more definite reply, and the tighter limits. It's told open only if both sides were |
| An operation, or `union_of` | Its own certain, possible and excluded items, whether it's open, and each size limit that's tighter than those imply |

### Converting items
`convert` describes the set that converting each member would make. It never fails, leaves the original alone, and lists the new items in the order of the old ones. The conversion is a `pure fn`, and is called once for each listed item.

```stet
import local/partset { PartialSet }

fn main() {
  numbers = Map<Text, Int>.of_pairs([("Ann", 14), ("Bo", 3), ("Cy", 9)])
  dinner = PartialSet<Text>.new(certain: ["Ann", "Bo"], possible: ["Cy"], at_most: 2)
  var by_number = dinner.convert(name => numbers[name])
  Console.print("{by_number.certain()}")  // [14, 3]

  // Cy was only shut out, so he's back in doubt when Ann cancels.
  by_number.change_reply(14, :no)
  Console.print("{by_number.possible()}")  // [9]
}
```

If the set is told closed and no two listed items convert to the same one, its replies and limits come along unchanged. Otherwise the result keeps what still holds:
- **Items that convert to the same one count once.** It takes the first one's place, and is told in if any of them was, out if all were, and otherwise maybe, unless it must be in.
- **The upper limit drops** by one for each old item told in that shares its new item with an earlier one told in, so the maybes have as many seats left as before. The lower limit drops only as far as the smallest set that converting could make.
- **A new item that must be in is certain.** If two of Ann, Bo and Cy come, and Ann and Bo convert to one household, that household must come. It's only forced if the result's limits force it in. Otherwise it's told in, and stays in if you loosen them.
- **An open set stays open, and its unlisted items could convert to anything.** So its outs become maybes, even while it's full, and no maybe is told in. Its lower limit is at most the number of new items told in, or 1 if there are none.

### How long calls take
Adding a fact, changing one reply, replacing the limits, reopening and asking about one set take constant time, amortized. `change_replies` is linear in the number of pairs, however large the set is. The calls that take two sets, or take or give a list of items, are linear. `convert` is about linear, and so is `union_of`, which handles each item once for each halving of its list. In bench/main.stet, a union of two sets of a million items takes up to half a second.

## Warnings
### Passing values in
- **A size limit has to be a `Size`.** One that's negative or over 2^56 is a caller's mistake, which is checked on each call. Convert a number from outside first, as in `most = Size.of(seats) else fail …`. Don't write `at_most: Size.of(seats)`, since a negative number gives none, which means no limit.
- **Canceling a misspelled name succeeds, and frees no seat.** A change lists an unlisted item, even in a closed set, since that's how a late guest is added. Check the name first with `lists`.
- **A conversion is called for excluded items too,** so the example above needs a number even for a guest who declined.

### Changing a result
Once you change the result of an operation or a conversion, its answers follow from what it's told, and may be false of the originals. Nor does a result follow later changes to them. To keep the answers true, change the original, and combine or convert again.
- **An operation tells out a guest who was only shut out,** so a later cancellation in the result doesn't bring that guest back. If Ann has the only seat and then cancels, Bo is possible again in the original, but still out in an earlier union with the empty set.
- **An operation's limits stay when its replies change.** Unite Ann with at most one of Bo and Cy, and change Ann to out. The result now accepts both Bo and Cy.
- **A conversion's limits count the new items.** If two guests convert to one household and it cancels, only one seat is freed.

### Merging and comparing
- **Merging with an older copy silently undoes a change that loosened the set,** since a merge loses no knowledge. Say that Ann is in and there's one seat. If you keep a copy, change Ann to maybe and allow two seats, then merging with the copy puts Ann in again, with one seat. Make such a change in every copy, or after merging.
- **Merging with a closed set tells out every maybe that it doesn't list,** and `reopen()` never brings back an item that was told out. Merge a closed set where Ann and Bo are possible with one where only Ann is, and reopen the result. Cy, whom nobody listed, is unknown, but Bo is a no, though he never declined. `change_reply("Bo", :unknown)` brings him back.
- **`==` ignores what was told.** It compares which items are listed and which sets are allowed. So two equal descriptions may differ after the same change, and `==` can't tell you that nothing was told since you saved a copy. To ask about the sets themselves, call `is_same_as`.

### Combining many sets
- **A running union, intersection, difference or merge takes quadratic time,** since each step lists all the items so far. Unite many sets, open or closed, with `union_of`, and add replies with `include` and `exclude`.
- **Grouping can change how narrow the sizes are.** Let `a` be just one of 1 and 2, `b` just one of 3 and 4, and `c` exactly 3 and 4. Then `a.union(b.union(c))` has exactly 3 members, but `a.union(b).union(c)` has 2 to 4. Neither is wrong, and `union_of` doesn't look for the narrowest.

### What a description can't know
- **A result has only members and sizes.** The union of "one of Ann and Bo" with "one of Cy and Di" is "two of the four", which also allows Ann with Bo. So the result of an operation or a conversion may say unknown where the answer was settled, or accept a fact that the originals rule out.
- **Operands are independent.** `a.difference(a)` is about two sets that fit `a`, so it isn't known to be empty.
- **Converting an open set forgets who declined, and may lower its lower limit.** You can't promise that different items never convert to the same one. If you know that, put them back with `exclude` and `limit_size`.
- **An open set never runs out of unlisted items.** Over a type with few values, it may be wider than it needs to be, say unknown needlessly, or accept a size or a merge that no set fits. Leave such a set closed and list them all, as in `possible: Color.all`.

## What's proved
Answers:
- A yes or a no is true of every set that the description allows, and an unknown could go either way among those sets. No item is left in doubt that the size limits force in or out.
- `certain()`, `possible()`, `excluded()` and `is_open()` agree with `has`, and list no item twice. `lists` is true of just the items in those three lists. `forced_in()` and `forced_out()` have just the listed items whose reply is maybe and whose answer is yes, or no.
- A description lists just the items that it was given, by `new`, by a fact, by a change, by any operand or by a conversion. Those are the ones that `close()` keeps.
- Two descriptions that are told the same agree on `has`, `sizes()`, `is_open()` and `is_fully_known()`, however they got there.

Facts, changes and merges:
- `new` and adding a fact allow just the sets that fit what was said, and a merge allows just the sets that both descriptions allow. After a change, a description allows just the sets that fit what it's now told.
- Each call tells a description just what the table under "What calls tell" says. A fact or a change leaves the rest of what was told alone. If `change_replies` repeats an item, its last reply counts.
- Changing a listed item's reply and then changing it back restores `has` and `sizes()`.

Contradictions:
- A contradiction is reported only if no set fits, and a fact or a change that's refused alters nothing.
- Every description, open or closed, allows some set of each size in its `sizes()`. So none hides a contradiction, and a merge succeeds only if some set fits both sides.
- Each call reports the right kind of contradiction. A `:no_size_fits` from `limit_size`, `replace_limits` or `close` has the right numbers.

Operations:
- An operation's result allows every set that its operands could produce.
- It's as narrow as a description can be. The operands can reach each of its size limits, and each item that it leaves in doubt could go either way. The one exception is a limit past 2^56, which is loosened.
- The union of a list allows every set that its descriptions could produce together. An item is certain just if one of them is certain of it, and a no just if it's a no in all.

Conversions:
- A converted description allows every set that converting the members could make, and lists just what the listed items convert to. It's certain of every item that all of those sets have, supposing that an open set's unlisted items could convert to anything.
- Its replies, openness and limits follow the rules under "Converting items", and its lower limit never rises. One part is only tested: that a closed set's lower limit drops no further than it must when items share a new one.
- If a set is told closed and no two listed items convert to the same one, converting keeps its told limits, its `sizes()`, and each listed item's reply and answer.

It's also proved that no arithmetic overflows, and that no index is out of range.

The proofs have these limits:
- They're for sets of Int, and conversions from Int to Int. Int has enough values that an open set never runs out.
- "Every set" and "no set" mean those that a `Set` can hold, which is up to 2^32 - 1 items. Where a set is proved to exist, it may be larger, if the limits ask for that.
- They cover calls that return, and don't rule out running out of memory.

## What's only tested
- A slow model tries every possible set, with four listed items. It checks the numbers in a `:no_size_fits` from `new`, `merge` or a change of replies, what `==` compares, and that a conversion is as narrow as a description can be. It also checks the rules above about operations, merges, facts, changes and questions.
- Generated inputs check the order in which items are listed, that the union of a list is what some grouping gives, that a description equals a new one made from what it's now told, and that limits too large for a real `Set` act as smaller ones do.
- Answers are checked in every case to combine as their possible outcomes do.
- An example checks that changes don't pass between a conversion and its original.
- test/growth.sh checks for constant and linear time. It counts the work of each kind of call at two sizes, even where each step frees or fills the last seat.
- test/importer.sh checks other types of item, by releasing a program that makes every call on nine of them. It also runs this page's two examples.
