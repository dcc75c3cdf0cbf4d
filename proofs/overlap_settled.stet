// Proves that the limits of an operation's result leave nothing to settle.

part of overlap

// Whether these are the roster's numbers of certain and doubtful items.
spec fn has_counts<T: Key + Copy + Owned>(roster: Roster<T>, certain: Int, doubtful: Int) -> Bool {
  roster.certain_count() == certain
    and if roster.is_open() { doubtful >= endless } else { doubtful == roster.possible_count() }
}

// A settled set with any doubts is free to make a pick, and free to pass one over.
spec fn Side.has_choice(self, both_doubtful: Int) -> Bool {
  doubtful = @doubtful_alone + @doubtful_covered + both_doubtful
  @fewest_picks <= @most_picks <= doubtful
    and @fewest_picks <= Size.largest()
    and (doubtful == 0 or @most_picks > 0 and @fewest_picks < doubtful)
}

pub spec fn Overlap.has_choices(self) -> Bool {
  opaque

  @left.has_choice(@both_doubtful) and @right.has_choice(@both_doubtful)
}

pub proof fn settled_sides_have_choices<T: Key + Copy + Owned>(
  overlap: Overlap,
  left: Roster<T>,
  left_limits: Limits,
  right: Roster<T>,
  right_limits: Limits,
) {
  require overlap.counts(left, right)
  require overlap.left.has_limits(left_limits, left.certain_count()),
    overlap.right.has_limits(right_limits, right.certain_count())
  require left.is_settled(left_limits), right.is_settled(right_limits)
  claim overlap.has_choices()

  items = left.listed_with(right)
  counts_over(left, items)
  counts_over(right, items)
  split_by_other(items, left, right, :unknown)
}

pub proof fn union_is_settled<T: Key + Copy + Owned>(
  overlap: Overlap,
  left: Roster<T>,
  right: Roster<T>,
  union: Roster<T>,
) {
  require overlap.counts(left, right), overlap.has_choices()
  require union.is_combination(left, right, Answer.either)
  claim union.is_settled(overlap.union_sizes())

  Overlap { both_certain, both_doubtful, left: a, right: b } = overlap
  certain =
    both_certain + a.certain_alone + b.certain_alone + a.doubtful_covered + b.doubtful_covered
  prove has_counts(union, certain, both_doubtful + a.doubtful_alone + b.doubtful_alone) by {
    counts_over(union, left.listed_with(right))
    union_counts(left.listed_with(right), left, right, union)
  }
}

proof fn union_counts<T: Key + Copy + Owned>(
  items: [T],
  left: Roster<T>,
  right: Roster<T>,
  union: Roster<T>,
) {
  require union.is_combination(left, right, Answer.either)
  claim items.count(item => union.has(item) == :yes)
    == pair_count(items, left, right, :yes, :yes)
      + pair_count(items, left, right, :yes, :no)
      + pair_count(items, left, right, :no, :yes)
      + pair_count(items, left, right, :yes, :unknown)
      + pair_count(items, left, right, :unknown, :yes)
  claim items.count(item => union.has(item) == :unknown)
    == pair_count(items, left, right, :unknown, :unknown)
      + pair_count(items, left, right, :unknown, :no)
      + pair_count(items, left, right, :no, :unknown)
}

pub proof fn intersection_is_settled<T: Key + Copy + Owned>(
  overlap: Overlap,
  left: Roster<T>,
  right: Roster<T>,
  common: Roster<T>,
) {
  require overlap.counts(left, right), overlap.has_choices()
  require common.is_combination(left, right, Answer.both)
  claim common.is_settled(overlap.intersection_sizes())

  Overlap { both_certain, both_doubtful, left: a, right: b } = overlap
  prove has_counts(
    common,
    both_certain,
    both_doubtful + a.doubtful_covered + b.doubtful_covered,
  ) by {
    counts_over(common, left.listed_with(right))
    intersection_counts(left.listed_with(right), left, right, common)
  }
}

proof fn intersection_counts<T: Key + Copy + Owned>(
  items: [T],
  left: Roster<T>,
  right: Roster<T>,
  common: Roster<T>,
) {
  require common.is_combination(left, right, Answer.both)
  claim items.count(item => common.has(item) == :yes) == pair_count(items, left, right, :yes, :yes)
  claim items.count(item => common.has(item) == :unknown)
    == pair_count(items, left, right, :unknown, :unknown)
      + pair_count(items, left, right, :unknown, :yes)
      + pair_count(items, left, right, :yes, :unknown)
}

pub proof fn difference_is_settled<T: Key + Copy + Owned>(
  overlap: Overlap,
  left: Roster<T>,
  right: Roster<T>,
  rest: Roster<T>,
) {
  require overlap.counts(left, right), overlap.has_choices()
  require rest.is_combination(left, right, Answer.but_not)
  claim rest.is_settled(overlap.difference_sizes())

  Overlap { both_doubtful, left: a, right: b, .. } = overlap
  prove has_counts(
    rest,
    a.certain_alone,
    both_doubtful + a.doubtful_alone + b.doubtful_covered,
  ) by {
    counts_over(rest, left.listed_with(right))
    difference_counts(left.listed_with(right), left, right, rest)
  }
}

proof fn difference_counts<T: Key + Copy + Owned>(
  items: [T],
  left: Roster<T>,
  right: Roster<T>,
  rest: Roster<T>,
) {
  require rest.is_combination(left, right, Answer.but_not)
  claim items.count(item => rest.has(item) == :yes) == pair_count(items, left, right, :yes, :no)
  claim items.count(item => rest.has(item) == :unknown)
    == pair_count(items, left, right, :unknown, :unknown)
      + pair_count(items, left, right, :unknown, :no)
      + pair_count(items, left, right, :yes, :unknown)
}
