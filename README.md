# partset
A Stet package for sets that are only partly known: some members are certain, some are possible, and the size has limits. You can combine such sets, merge what two people know about one, and ask questions, which are answered `:yes`, `:no` or `:unknown`.

Add it to your program with `stet add DIR local/partset`, where DIR is this folder. Code under `must not panic` can't call it, but code under `must only panic explicitly` can.

```stet
import local/partset { PartialSet }

type Guests = PartialSet<Text>

fn main() {
  var dinner = Guests.new(
    certain: ["Ann", "Bo", "Cy"],
    possible: ["Di", "Ed", "Flo", "Gus", "Hal"],
    at_most: 6,
  )

  // An open set may also have items that nobody has listed.
  drivers = Guests.new(certain: ["Bo"], at_most: 2, is_open: true)
  Console.print("{dinner.intersection(drivers).sizes()}")  // 1 to 2
  Console.print("{dinner.has("Hal")}")  // unknown

  // Three more accept, which fills the table.
  dinner.include("Di")
  dinner = dinner.merge(Guests.new(certain: ["Ed", "Flo"], is_open: true))
  Console.print("{dinner.has("Hal")}")  // no
  dinner.include("Hal") catch _ { Console.print("Sorry, Hal") }
}
```

demo/main.stet is a longer example.

## Calls
An item can be of any type that can be copied and kept as a Map's key. A description *allows* each set that the real one could turn out to be.

| To | Call |
|-|-|
| Describe a set | `new(certain, possible, excluded, at_least, at_most, is_open)`, leaving out any that you like, or `exactly(items)` or `unknown()` |
| Combine two sets | `union(other)`, `intersection(other)`, `difference(other)` |
| Pool two descriptions of one set | `merge(other)` |
| Add a fact in place | `include(item)`, `exclude(item)`, `limit_size(at_least, at_most)`, and `close()`, which rules out unlisted items |
| Get an `Answer` | `has(item)`, `is_empty()`, `has_size(at_least, at_most)`, `is_subset_of(other)`, `overlaps(other)`, `is_same_as(other)` |
| Read what's known | `certain()`, `possible()`, `excluded()`, `sizes()`, `is_open()`, `is_fully_known()`, `allows(members)` |
| Combine Answers | `both(other)`, `either(other)`, `but_not(other)`, `opposite()` |

`new`, `merge` and the calls that add a fact fail with a `Contradiction` if no set fits. It's `:in_and_out` if an item is both certain and excluded, and `a.disputed_with(b)` lists those items for a merge. Otherwise it's `:no_size_fits(at_least, at_most)`.

A size limit is a `Size`, so one that's negative or over 2^56 is a caller's mistake, which is checked on each call. Convert a number from outside first, as in `most = Size.of(seats) else fail …`. Don't write `at_most: Size.of(seats)`: a negative number gives none, which means no limit.

Adding a fact and asking about one set take constant time, amortized. The calls that take two sets, or take or give a list, are linear. bench/main.stet times them: a union of two sets of a million items takes about half a second. So add replies one at a time with `include` and `exclude`, since merging each one in takes quadratic time.

## What a description can't know
- **Operands are independent.** `a.difference(a)` is about two sets that fit `a`, so it isn't known to be empty.
- **A result has only members and sizes.** The union of "one of Ann and Bo" with "one of Cy and Di" is "two of the four", which also allows Ann with Bo.
- **An open set never runs out of unlisted items.** For a type with few values, leave the set closed and list them all, as in `possible: Color.all`, or some answers will stay unknown that needn't, and a contradiction may go unreported.

## What's proved
- A union, intersection or difference allows every set that its operands could produce.
- That result is as narrow as a description can be. The operands can reach each of its size limits, and each item that it leaves in doubt could go either way. The one exception is a limit past 2^56, which is loosened.
- A merge allows just the sets that both descriptions allow. Likewise, `new` and adding a fact allow just the sets that fit what was said.
- A contradiction is reported only if no set fits, and a fact that's refused changes nothing.
- Every description, open or closed, allows some set of each size in its `sizes()`. So none hides a contradiction, and a merge succeeds only if some set fits both sides.
- Each call reports the right kind of contradiction, and `limit_size` and `close` give the right numbers.
- No description leaves an item in doubt that its size limits force in or out.
- A yes or a no about a set is never wrong, and an unknown could go either way.
- `certain()`, `possible()`, `excluded()` and `is_open()` agree with `has`, and list no item twice.
- A description lists just the items that it was given, by `new`, by a fact or by either operand. Those are the ones that `close()` keeps.
- Adding a fact goes through all the items to settle them only if some are in doubt, and then leaves none in doubt.
- No arithmetic overflows, and no index is out of range.

Where the proofs stop:
- They're checked for sets of Int, which has enough values that an open set never runs out. Over a small type, an open set may be wider than it needs to be, say unknown needlessly, or accept a size or a merge that no set fits.
- "Every set" and "no set" mean those that a `Set` can hold, which is up to 2^32 - 1 items. Where a set is proved to exist, it may be larger, if the limits ask for that.
- They cover calls that return, and so not running out of memory.

## What's only tested
- The numbers in a `:no_size_fits` from `new` or `merge`, and what `==` compares. These are checked against a model that tries every possible set, with four listed items. So are the rules above about operations, merges, facts and questions.
- That limits too large for a real `Set` act as smaller ones do, on generated descriptions.
- The order in which items are listed, on generated lists.
- That Answers combine as their possible outcomes do, in every case.
- Constant and linear time. test/growth.sh counts the work of each kind of call at two sizes.
- Other types of item, by example. test/importer.sh releases a program that makes every call on nine of them.
