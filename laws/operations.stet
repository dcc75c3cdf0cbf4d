// Laws about combining two sets, and comparing them.

part of proved

// A description that allows every result of an operation can't be narrower than this: some results
// reach each of its limits, and some bear out whatever it leaves room for about an item.
spec fn is_narrowest(
  set: PartialSet<Int>,
  a: PartialSet<Int>,
  b: PartialSet<Int>,
  operation: fn(SpecSet<Int>, SpecSet<Int>) -> SpecSet<Int>,
) -> Bool {
  can_produce(a, b, (x, y) => set.sizes().starts_at(operation(x, y).size()))
    and can_produce(a, b, (x, y) => set.sizes().ends_at(operation(x, y).size()))
    and every item: Int, truth: Bool {
      if set.has(item).allows(truth) {
        can_produce(a, b, (x, y) => operation(x, y).has(item) == truth)
      }
    }
}

// Whether this holds of some two sets that fit.
spec fn can_produce(
  a: PartialSet<Int>,
  b: PartialSet<Int>,
  holds: fn(SpecSet<Int>, SpecSet<Int>) -> Bool,
) -> Bool {
  any x: SpecSet<Int>, y: SpecSet<Int> { fits(a, x) and fits(b, y) and holds(x, y) }
}

pub proof fn union_is_narrowest(a: PartialSet<Int>, b: PartialSet<Int>) {
  claim is_narrowest(a.union(b), a, b, (x, y) => x.union(y))

  union_sizes_are_reached(a.overlap(b), a.roster, a.sizes(), b.roster, b.sizes())
  prove every item: Int, truth: Bool {
    if a.union(b).has(item).allows(truth) {
      can_produce(a, b, (x, y) => x.union(y).has(item) == truth)
    }
  } by {
    has_is_exact(a, item, truth and a.has(item) != :no)
    has_is_exact(b, item, truth and b.has(item) != :no)
  }
}

pub proof fn intersection_is_narrowest(a: PartialSet<Int>, b: PartialSet<Int>) {
  claim is_narrowest(a.intersection(b), a, b, (x, y) => x.intersection(y))

  intersection_sizes_are_reached(a.overlap(b), a.roster, a.sizes(), b.roster, b.sizes())
  prove every item: Int, truth: Bool {
    if a.intersection(b).has(item).allows(truth) {
      can_produce(a, b, (x, y) => x.intersection(y).has(item) == truth)
    }
  } by {
    has_is_exact(a, item, truth or a.has(item) == :yes)
    has_is_exact(b, item, truth or b.has(item) == :yes)
  }
}

pub proof fn difference_is_narrowest(a: PartialSet<Int>, b: PartialSet<Int>) {
  claim is_narrowest(a.difference(b), a, b, (x, y) => x.difference(y))

  difference_sizes_are_reached(a.overlap(b), a.roster, a.sizes(), b.roster, b.sizes())
  prove every item: Int, truth: Bool {
    if a.difference(b).has(item).allows(truth) {
      can_produce(a, b, (x, y) => x.difference(y).has(item) == truth)
    }
  } by {
    has_is_exact(a, item, truth or a.has(item) == :yes)
    has_is_exact(b, item, not truth and b.has(item) != :no)
  }
}

// A comparison leaves room for a truth only if some two sets bear it out.
pub proof fn subset_is_exact(a: PartialSet<Int>, b: PartialSet<Int>, truth: Bool) {
  require a.is_subset_of(b).allows(truth)
  claim can_produce(a, b, (x, y) => y.has_all(x) == truth)

  difference_sizes_are_reached(a.overlap(b), a.roster, a.sizes(), b.roster, b.sizes())
  prove every x: SpecSet<Int>, y: SpecSet<Int> {
    y.has_all(x) == (x.difference(y).size() == 0)
  } by {
    subset_leaves_nothing(x, y)
  }
}

proof fn subset_leaves_nothing(x: SpecSet<Int>, y: SpecSet<Int>) {
  claim y.has_all(x) == (x.difference(y).size() == 0)
}

pub proof fn overlap_is_exact(a: PartialSet<Int>, b: PartialSet<Int>, truth: Bool) {
  require a.overlaps(b).allows(truth)
  claim can_produce(a, b, (x, y) => x.has_any(y) == truth)

  intersection_sizes_are_reached(a.overlap(b), a.roster, a.sizes(), b.roster, b.sizes())
}

// Two sets are only said to be perhaps the same if some two are, and some two aren't.
pub fn sameness_is_exact(a: PartialSet<Int>, b: PartialSet<Int>) -> Answer {
  claim if result == :unknown {
    can_produce(a, b, (x, y) => x == y) and can_produce(a, b, (x, y) => x != y)
  }

  _ = merge_hides_no_contradiction(a, b) catch _ { return a.is_same_as(b) }
  proof if not a.is_fully_known() {
    can_differ(a, b)
  } else if not b.is_fully_known() {
    can_differ(b, a)
  }

  a.is_same_as(b)
}

proof fn can_differ(a: PartialSet<Int>, b: PartialSet<Int>) {
  require not a.is_fully_known()
  claim any x: SpecSet<Int>, y: SpecSet<Int> { fits(a, x) and fits(b, y) and x != y and y != x }

  item = doubtful_item(a.roster)
  y = witness_of_size(b.roster, b.sizes(), b.sizes().at_least)
  x = witness_for_item(a.roster, a.sizes(), item, not y.has(item))
  prove fits(a, x) and fits(b, y) and x != y and y != x
}
