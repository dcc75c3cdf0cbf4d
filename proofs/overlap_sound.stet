// Proves that no two real sets give a result whose size is outside the limits.

part of overlap

// How many of these items have this pair of answers.
spec fn pair_count<T: Key + Copy + Owned>(
  items: [T],
  left: Roster<T>,
  right: Roster<T>,
  a: Answer,
  b: Answer,
) -> Int {
  items.count(item => left.has(item) == a and right.has(item) == b)
}

// The items that have an answer on one side can be counted by their answers on the other.
proof fn split_by_other<T: Key + Copy + Owned>(
  items: [T],
  left: Roster<T>,
  right: Roster<T>,
  answer: Answer,
) {
  claim items.count(item => left.has(item) == answer)
    == pair_count(items, left, right, answer, :yes)
      + pair_count(items, left, right, answer, :no)
      + pair_count(items, left, right, answer, :unknown)
  claim items.count(item => right.has(item) == answer)
    == pair_count(items, left, right, :yes, answer)
      + pair_count(items, left, right, :no, answer)
      + pair_count(items, left, right, :unknown, answer)
}

// How many of all the items, listed or not, have this pair of answers.
spec fn supply<T: Key + Copy + Owned>(
  left: Roster<T>,
  right: Roster<T>,
  a: Answer,
  b: Answer,
) -> Int {
  pair_count(left.listed_with(right), left, right, a, b)
    + if left.has_unlisted() == a and right.has_unlisted() == b { endless } else { 0 }
}

pub spec fn Overlap.counts<T: Key + Copy + Owned>(self, left: Roster<T>, right: Roster<T>) -> Bool {
  opaque

  @both_certain == supply(left, right, :yes, :yes)
    and @both_doubtful == supply(left, right, :unknown, :unknown)
    and @left.certain_alone == supply(left, right, :yes, :no)
    and @left.doubtful_alone == supply(left, right, :unknown, :no)
    and @left.doubtful_covered == supply(left, right, :unknown, :yes)
    and @right.certain_alone == supply(left, right, :no, :yes)
    and @right.doubtful_alone == supply(left, right, :no, :unknown)
    and @right.doubtful_covered == supply(left, right, :yes, :unknown)
}

spec fn Side.has_limits(self, limits: Limits, certain_count: Int) -> Bool {
  @fewest_picks == limits.at_least - certain_count
    and @most_picks == if limits.at_most is some(most) { most - certain_count } else { endless }
}

// Where one real set's picks fall. The shared ones are those that the other side doubts too.
spec data Picks { alone: Int, covered: Int, shared: Int }

spec fn Picks.total(self) -> Int { @alone + @covered + @shared }

spec fn Side.can_pick(self, picks: Picks) -> Bool {
  0 <= picks.alone <= @doubtful_alone
    and 0 <= picks.covered <= @doubtful_covered
    and @fewest_picks <= picks.total() <= @most_picks
}

// Whether all three results have room for two sets of these sizes, with this many members in
// common.
pub spec fn Overlap.has_room(self, left_size: Int, right_size: Int, common: Int) -> Bool {
  @union_sizes().spans(left_size + right_size - common)
    and @intersection_sizes().spans(common)
    and @difference_sizes().spans(left_size - common)
}

// No way of picking beats the greedy ones. `matched` is the number of items that both sides pick.
proof fn greedy_is_extreme(
  overlap: Overlap,
  x: Picks,
  y: Picks,
  matched: Int,
  x_size: Int,
  y_size: Int,
  common: Int,
) {
  require overlap.left.can_pick(x), overlap.right.can_pick(y)
  require 0 <= matched <= min(x.shared, y.shared),
    x.shared + y.shared - matched <= overlap.both_doubtful
  require x_size
    == overlap.both_certain
      + overlap.left.certain_alone
      + overlap.right.doubtful_covered
      + x.total()
  require y_size
    == overlap.both_certain
      + overlap.right.certain_alone
      + overlap.left.doubtful_covered
      + y.total()
  require common == overlap.both_certain + x.covered + y.covered + matched
  claim overlap.has_room(x_size, y_size, common)
}

spec fn picks_of<T: Key + Copy + Owned>(
  items: [T],
  own: Roster<T>,
  other: Roster<T>,
  members: Set<T>,
) -> Picks {
  Picks {
    alone: items.count(
      item => members.has(item) and own.has(item) == :unknown and other.has(item) == :no
    ),
    covered: items.count(
      item => members.has(item) and own.has(item) == :unknown and other.has(item) == :yes
    ),
    shared: items.count(
      item => members.has(item) and own.has(item) == :unknown and other.has(item) == :unknown
    ),
  }
}

// Adding some unlisted items to the listed ones can't use up the endless supply.
proof fn supply_suffices<T: Key + Copy + Owned>(
  left: Roster<T>,
  right: Roster<T>,
  extra: [T],
  a: Answer,
  b: Answer,
) {
  require extra.size <= endless,
    every item in extra { not left.listed.has(item) and not right.listed.has(item) }

  spec count = pair_count(left.listed_with(right) + extra, left, right, a, b)
  claim count <= supply(left, right, a, b)
  claim if a == :yes or b == :yes { count == supply(left, right, a, b) }
}

spec fn members_outside<T: Key + Copy + Owned>(listed: [T], x: Set<T>, y: Set<T>) -> [T] {
  claim result.size <= x.size + y.size
  claim every item: T {
    result.has(item) == (not listed.has(item) and (x.has(item) or y.has(item)))
  }

  claim if listed.all_distinct(item => item) { (listed + result).all_distinct(item => item) }

  SpecSet.of(x.keys()).union(SpecSet.of(y.keys())).keys().filter(item => not listed.has(item))
}

// Counts any two allowed sets over one list, which has every item that's listed or is in either.
pub proof fn sizes_are_sound<T: Key + Copy + Owned>(
  overlap: Overlap,
  left: Roster<T>,
  left_limits: Limits,
  right: Roster<T>,
  right_limits: Limits,
  x: Set<T>,
  y: Set<T>,
) {
  require overlap.counts(left, right)
  require overlap.left.has_limits(left_limits, left.certain_count()),
    overlap.right.has_limits(right_limits, right.certain_count())
  require left.allows(x), left_limits.has(x.size), right.allows(y), right_limits.has(y.size)
  claim overlap.has_room(x.size, y.size, x.count(item => y.has(item)))

  extra = members_outside(left.listed_with(right), x, y)
  items = left.listed_with(right) + extra
  size_is_count(x.keys(), items, item => x.has(item))
  size_is_count(y.keys(), items, item => y.has(item))
  size_is_count(x.keys().filter(item => y.has(item)), items, item => x.has(item) and y.has(item))
  counts_over(left, items)
  counts_over(right, items)
  supply_suffices(left, right, extra, :yes, :yes)
  supply_suffices(left, right, extra, :yes, :no)
  supply_suffices(left, right, extra, :yes, :unknown)
  supply_suffices(left, right, extra, :no, :yes)
  supply_suffices(left, right, extra, :no, :unknown)
  supply_suffices(left, right, extra, :unknown, :yes)
  supply_suffices(left, right, extra, :unknown, :no)
  supply_suffices(left, right, extra, :unknown, :unknown)
  split_by_other(items, left, right, :yes)
  picks_add_up(items, left, right, x)
  picks_add_up(items, right, left, y)
  picks_match(items, left, right, x, y)
  greedy_is_extreme(
    overlap,
    picks_of(items, left, right, x),
    picks_of(items, right, left, y),
    matched_count(items, left, right, x, y),
    x.size,
    y.size,
    x.count(item => y.has(item)),
  )
}

proof fn picks_add_up<T: Key + Copy + Owned>(
  items: [T],
  own: Roster<T>,
  other: Roster<T>,
  members: Set<T>,
) {
  require own.allows(members)

  spec picks = picks_of(items, own, other, members)
  claim items.count(item => members.has(item))
    == items.count(item => own.has(item) == :yes) + picks.total()
  claim 0 <= picks.alone <= pair_count(items, own, other, :unknown, :no)
  claim 0 <= picks.covered <= pair_count(items, own, other, :unknown, :yes)
  claim every a: Answer, b: Answer {
    pair_count(items, own, other, a, b) == pair_count(items, other, own, b, a)
  }
}

spec fn matched_count<T: Key + Copy + Owned>(
  items: [T],
  left: Roster<T>,
  right: Roster<T>,
  x: Set<T>,
  y: Set<T>,
) -> Int {
  items.count(
    item => x.has(item)
      and y.has(item)
      and left.has(item) == :unknown
      and right.has(item) == :unknown
  )
}

proof fn picks_match<T: Key + Copy + Owned>(
  items: [T],
  left: Roster<T>,
  right: Roster<T>,
  x: Set<T>,
  y: Set<T>,
) {
  require left.allows(x), right.allows(y)

  spec x_picks = picks_of(items, left, right, x)
  spec y_picks = picks_of(items, right, left, y)
  spec matched = matched_count(items, left, right, x, y)
  claim 0 <= matched <= x_picks.shared and matched <= y_picks.shared
  claim x_picks.shared + y_picks.shared - matched
    <= pair_count(items, left, right, :unknown, :unknown)
  claim items.count(item => x.has(item) and y.has(item))
    == pair_count(items, left, right, :yes, :yes) + x_picks.covered + y_picks.covered + matched
}
