// Proves that some two sets give a result whose size is at each end of the limits.

part of overlap

// What both sides pick. `matched` is the number of items that both of them do.
spec data Plan { left: Picks, right: Picks, matched: Int }

spec fn Overlap.can_follow(self, plan: Plan) -> Bool {
  @left.can_pick(plan.left)
    and @right.can_pick(plan.right)
    and 0 <= plan.matched <= min(plan.left.shared, plan.right.shared)
    and plan.left.shared + plan.right.shared - plan.matched <= @both_doubtful
}

// The plan that makes these numbers of picks, and has the two sets share all that they can.
spec fn Overlap.together(self, left_picks: Int, right_picks: Int) -> Plan {
  left = @left.covered_first(left_picks, @both_doubtful)
  right = @right.covered_first(right_picks, @both_doubtful)
  Plan { left, right, matched: min(left.shared, right.shared) }
}

// The plan that makes these numbers of picks, and has the two sets share no more than they must.
spec fn Overlap.apart(self, left_picks: Int, right_picks: Int) -> Plan {
  left = @left.alone_first(left_picks, @both_doubtful)
  right = @right.alone_first(right_picks, @both_doubtful)
  Plan { left, right, matched: max(left.shared + right.shared - @both_doubtful, 0) }
}

spec fn Side.covered_first(self, picks: Int, both_doubtful: Int) -> Picks {
  covered = min(picks, @doubtful_covered)
  shared = min(picks - covered, both_doubtful)
  Picks { covered, shared, alone: picks - covered - shared }
}

spec fn Side.alone_first(self, picks: Int, both_doubtful: Int) -> Picks {
  alone = min(picks, @doubtful_alone)
  shared = min(picks - alone, both_doubtful)
  Picks { alone, shared, covered: picks - alone - shared }
}

spec data Operands { x: SpecSet<Int>, y: SpecSet<Int> }

// The items that have this pair of answers. There are `endless` of them if unlisted ones do.
spec fn supply_of(left: Roster<Int>, right: Roster<Int>, a: Answer, b: Answer) -> SpecSet<Int> {
  opaque

  claim result.size() == supply(left, right, a, b)
  claim every item: Int {
    if result.has(item) { left.has(item) == a and right.has(item) == b }
  }

  claim if a == :yes or b == :yes {
    every item: Int {
      result.has(item) == (left.has(item) == a and right.has(item) == b)
    }
  }

  items = left.listed_with(right)
  listed = SpecSet.of(items.filter(item => left.has(item) == a and right.has(item) == b))
  if left.has_unlisted() == a and right.has_unlisted() == b {
    joined(listed, strangers(items, endless))
  } else {
    listed
  }
}

// Two sets that make the plan's picks.
spec fn Overlap.follow(self, left: Roster<Int>, right: Roster<Int>, plan: Plan) -> Operands {
  opaque

  require @counts(left, right), @can_follow(plan)
  claim agrees(left, result.x) and result.x.size() == left.certain_count() + plan.left.total()
  claim agrees(right, result.y) and result.y.size() == right.certain_count() + plan.right.total()
  claim result.x.intersection(result.y).size()
    == @both_certain + plan.left.covered + plan.right.covered + plan.matched

  both_doubtful = supply_of(left, right, :unknown, :unknown)
  left_shared = some_of(both_doubtful, plan.left.shared)
  matched = some_of(left_shared, plan.matched)
  right_unmatched =
    some_of(without_all(both_doubtful, left_shared), plan.right.shared - plan.matched)
  left_alone = some_of(supply_of(left, right, :unknown, :no), plan.left.alone)
  right_alone = some_of(supply_of(left, right, :no, :unknown), plan.right.alone)
  left_covered = some_of(supply_of(left, right, :unknown, :yes), plan.left.covered)
  right_covered = some_of(supply_of(left, right, :yes, :unknown), plan.right.covered)

  x = joined(joined(certain_members(left), left_shared), joined(left_alone, left_covered))
  y = joined(
    joined(certain_members(right), joined(matched, right_unmatched)),
    joined(right_alone, right_covered),
  )
  common =
    joined(joined(supply_of(left, right, :yes, :yes), matched), joined(left_covered, right_covered))
  prove x.intersection(y).same_as(common)
  Operands { x, y }
}

proof fn certain_counts_add_up(overlap: Overlap, left: Roster<Int>, right: Roster<Int>) {
  require overlap.counts(left, right)
  claim left.certain_count()
    == overlap.both_certain + overlap.left.certain_alone + overlap.right.doubtful_covered
  claim right.certain_count()
    == overlap.both_certain + overlap.right.certain_alone + overlap.left.doubtful_covered

  items = left.listed_with(right)
  counts_over(left, items)
  counts_over(right, items)
  split_by_other(items, left, right, :yes)
}

// Whether these are the overlap's operands.
pub spec fn Overlap.is_of(
  self,
  left: Roster<Int>,
  left_limits: Limits,
  right: Roster<Int>,
  right_limits: Limits,
) -> Bool {
  @counts(left, right)
    and @has_choices()
    and @left.has_limits(left_limits, left.certain_count())
    and @right.has_limits(right_limits, right.certain_count())
}

pub proof fn union_sizes_are_reached(
  overlap: Overlap,
  left: Roster<Int>,
  left_limits: Limits,
  right: Roster<Int>,
  right_limits: Limits,
) {
  require overlap.is_of(left, left_limits, right, right_limits)
  claim any x: SpecSet<Int>, y: SpecSet<Int> {
    meets(left, left_limits, x)
      and meets(right, right_limits, y)
      and overlap.union_sizes().starts_at(x.union(y).size())
  }

  claim any x: SpecSet<Int>, y: SpecSet<Int> {
    meets(left, left_limits, x)
      and meets(right, right_limits, y)
      and overlap.union_sizes().ends_at(x.union(y).size())
  }

  Overlap { left: a, right: b, .. } = overlap
  certain_counts_add_up(overlap, left, right)
  low = overlap.follow(left, right, overlap.together(a.fewest_picks, b.fewest_picks))
  high = overlap.follow(left, right, overlap.apart(a.most_picks, b.most_picks))

  // One pair reaches the lower limit.
  prove overlap.union_sizes().starts_at(low.x.union(low.y).size())

  // The other reaches the upper limit.
  prove overlap.union_sizes().ends_at(high.x.union(high.y).size())

  // Both pairs fit the operands.
  prove meets(left, left_limits, low.x)
    and meets(right, right_limits, low.y)
    and meets(left, left_limits, high.x)
    and meets(right, right_limits, high.y)
}

pub proof fn intersection_sizes_are_reached(
  overlap: Overlap,
  left: Roster<Int>,
  left_limits: Limits,
  right: Roster<Int>,
  right_limits: Limits,
) {
  require overlap.is_of(left, left_limits, right, right_limits)
  claim any x: SpecSet<Int>, y: SpecSet<Int> {
    meets(left, left_limits, x)
      and meets(right, right_limits, y)
      and overlap.intersection_sizes().starts_at(x.intersection(y).size())
  }

  claim any x: SpecSet<Int>, y: SpecSet<Int> {
    meets(left, left_limits, x)
      and meets(right, right_limits, y)
      and overlap.intersection_sizes().ends_at(x.intersection(y).size())
  }

  Overlap { left: a, right: b, .. } = overlap
  low = overlap.follow(left, right, overlap.apart(a.fewest_picks, b.fewest_picks))
  high = overlap.follow(left, right, overlap.together(a.most_picks, b.most_picks))

  // One pair reaches the lower limit.
  prove overlap.intersection_sizes().starts_at(low.x.intersection(low.y).size())

  // The other reaches the upper limit.
  prove overlap.intersection_sizes().ends_at(high.x.intersection(high.y).size())

  // Both pairs fit the operands.
  prove meets(left, left_limits, low.x)
    and meets(right, right_limits, low.y)
    and meets(left, left_limits, high.x)
    and meets(right, right_limits, high.y)
}

pub proof fn difference_sizes_are_reached(
  overlap: Overlap,
  left: Roster<Int>,
  left_limits: Limits,
  right: Roster<Int>,
  right_limits: Limits,
) {
  require overlap.is_of(left, left_limits, right, right_limits)
  claim any x: SpecSet<Int>, y: SpecSet<Int> {
    meets(left, left_limits, x)
      and meets(right, right_limits, y)
      and overlap.difference_sizes().starts_at(x.difference(y).size())
  }

  claim any x: SpecSet<Int>, y: SpecSet<Int> {
    meets(left, left_limits, x)
      and meets(right, right_limits, y)
      and overlap.difference_sizes().ends_at(x.difference(y).size())
  }

  Overlap { left: a, right: b, .. } = overlap
  certain_counts_add_up(overlap, left, right)
  low = overlap.follow(left, right, overlap.together(a.fewest_picks, b.most_picks))
  high = overlap.follow(left, right, overlap.apart(a.most_picks, b.fewest_picks))

  // One pair reaches the lower limit.
  prove overlap.difference_sizes().starts_at(low.x.difference(low.y).size())

  // The other reaches the upper limit.
  prove overlap.difference_sizes().ends_at(high.x.difference(high.y).size())

  // Both pairs fit the operands.
  prove meets(left, left_limits, low.x)
    and meets(right, right_limits, low.y)
    and meets(left, left_limits, high.x)
    and meets(right, right_limits, high.y)
}
