// Limits that are too large for a real Set to reach.

import partset { Contradiction, Limits, PartialSet }
import ./helpers { Names, take_step }
import ./model { Description, Fact }

test "the largest limits don't overflow" {
  largest = Size.largest()
  huge = Names.new(excluded: ["Ann"], at_least: largest, at_most: largest, is_open: true)
  expect huge.union(huge).sizes() == Limits { at_least: largest, at_most: none }
  expect huge.union(Names.exactly(["Ann"])).sizes() == Limits { at_least: largest, at_most: none }
  expect huge.intersection(huge).sizes() == Limits { at_least: 0, at_most: largest }
  expect Names.unknown().difference(huge).sizes() == Limits { at_least: 0, at_most: none }
}

// Most claims are about sets that a real Set can hold, so they say little about larger limits. But
// once a limit is far above the number of items, making it larger still should change nothing else.
data Raised { description: Description, raises_least: Bool, raises_most: Bool }

fn Raised.limits(self, base: Size) -> Limits {
  Limits {
    at_least: @description.at_least + base * Int(@raises_least),
    at_most: @description.at_most.map(most => Size(most + base * Int(@raises_most))),
  }
}

fn Raised.describe(self, base: Size) -> PartialSet<Int> {
  limits = @limits(base)
  items = Description { ..@description, at_least: 0, at_most: none }.describe()
  PartialSet<Int>.new(
    items.certain(),
    items.possible(),
    items.excluded(),
    limits.at_least,
    limits.at_most,
    items.is_open(),
  )
}

fn in_bases(size: Size, base: Size) -> Text {
  bases = (size + base / 2) / base
  "{bases} * base + {size - bases * base}"
}

// What a call gives or reports, with each size in terms of the base.
fn outcome(base: Size, call: fn() -> PartialSet<Int> fails Contradiction) -> Text {
  set = call() catch contradiction {
    :no_size_fits(fewest, most) = contradiction else return "in and out"
    return "{in_bases(fewest, base)} is over {in_bases(most, base)}"
  }

  most = set.sizes().at_most.map(size => in_bases(size, base)) else "any"
  sizes = "{in_bases(set.sizes().at_least, base)} to {most}"
  "{set.certain()} {set.possible()} {set.excluded()} {set.is_open()} {sizes}"
}

fn outcomes(a: Raised, b: Raised, fact: Fact, base: Size) -> List<Text> {
  left = a.describe(base) catch _ { return [outcome(base, () => a.describe(base))] }
  right = b.describe(base) catch _ { PartialSet<Int>.unknown() }
  limits = b.limits(base)
  var told = copy left, limited = copy left
  [
    outcome(base, () => left),
    outcome(base, () => {
      take_step(edit told, :fact(fact))
      told
    }),
    outcome(base, () => {
      limited.limit_size(limits.at_least, limits.at_most)
      limited
    }),
    outcome(base, () => left.merge(right)),
    outcome(base, () => left.union(right)),
    outcome(base, () => left.intersection(right)),
    outcome(base, () => left.difference(right)),
    "{left.is_subset_of(right)} {left.overlaps(right)} {left.is_same_as(right)}",
  ]
}

fn each_way_raised(description: Description) -> List<Raised> {
  // Only an open set can meet a large limit.
  open = Description { ..description, is_open: true }
  [
    Raised { description, raises_least: false, raises_most: false },
    Raised { description, raises_least: true, raises_most: false },
    Raised { description: open, raises_least: false, raises_most: true },
    Raised { description: open, raises_least: true, raises_most: true },
  ]
}

test "limits that no real Set could reach act as smaller ones do" (
  a: Description,
  b: Description,
  fact: Fact,
) {
  for left in each_way_raised(a) {
    for right in each_way_raised(b) {
      expected = outcomes(left, right, fact, 1000)
      for bits in [32, 40, 54] { expect outcomes(left, right, fact, 1 << bits) == expected }
    }
  }
}
