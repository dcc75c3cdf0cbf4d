// Works out the smallest and largest size of a union, an intersection or a difference.
//
// A set is its certain members and some *picks* from its doubtful items. Items with the same pair
// of answers are interchangeable, so all that matters is how many there are of each pair, and each
// extreme comes from spending the picks greedily.

part proofs/overlap_reached, proofs/overlap_settled, proofs/overlap_sound

import ./answer { Answer }
import ./limits { Limits }
import ./proofs/counting { size_is_count }
import ./proofs/witnesses {
  agrees, certain_members, joined, meets, some_of, strangers, without_all,
}
import ./roster { Roster, counts_over }

// Stands for infinity: the number of unlisted items, or the picks of a set with no upper limit. It
// stays above every Size when a few are taken from it, and a few of it add up without overflow.
const endless = 1 << 59

type Count = Int where 0 <= it <= 2 * endless

// One operand, as it compares with the other. An item is *alone* if the other excludes it, and
// *covered* if the other is certain of it.
type Side {
  certain_alone: Count,
  doubtful_alone: Count,
  doubtful_covered: Count,
  fewest_picks: Count,
  most_picks: Count,
}

pub type Overlap { both_certain: Count, both_doubtful: Count, left: Side, right: Side }

internal fn Overlap.new<T: Key + Copy + Owned>(
  left: Roster<T>,
  left_limits: Limits,
  right: Roster<T>,
  right_limits: Limits,
) -> Overlap {
  proved require left.is_settled(left_limits), right.is_settled(right_limits)
  claim result.counts(left, right)
  claim result.left.has_limits(left_limits, left.certain_count())
  claim result.right.has_limits(right_limits, right.certain_count())

  pairs = Pairs {
    listed: left.listed_with(right).map(item => (left.has(item), right.has(item))),
    unlisted: (left.has_unlisted(), right.has_unlisted()),
  }

  Overlap {
    both_certain: pairs.count(:yes, :yes),
    both_doubtful: pairs.count(:unknown, :unknown),
    left: Side {
      certain_alone: pairs.count(:yes, :no),
      doubtful_alone: pairs.count(:unknown, :no),
      doubtful_covered: pairs.count(:unknown, :yes),
      fewest_picks: fewest_picks(left_limits, left.certain_count()),
      most_picks: most_picks(left_limits, left.certain_count()),
    },
    right: Side {
      certain_alone: pairs.count(:no, :yes),
      doubtful_alone: pairs.count(:no, :unknown),
      doubtful_covered: pairs.count(:yes, :unknown),
      fewest_picks: fewest_picks(right_limits, right.certain_count()),
      most_picks: most_picks(right_limits, right.certain_count()),
    },
  }
}

// The two sets' answers for each item that either lists, and for all the others.
type Pairs { listed: List<(Answer, Answer)>, unlisted: (Answer, Answer) }

fn Pairs.count(self, left: Answer, right: Answer) -> Count {
  @listed.count(pair => pair == (left, right))
    + if @unlisted == (left, right) { endless } else { 0 }
}

fn fewest_picks(limits: Limits, certain_count: Size) -> Count {
  proved require certain_count <= limits.at_least

  limits.at_least - certain_count
}

fn most_picks(limits: Limits, certain_count: Size) -> Count {
  proved require if limits.at_most is some(most) { certain_count <= most }

  if limits.at_most is some(most) { most - certain_count } else { endless }
}

// The picks that a side still has to make after taking all that the other is certain of.
fn Side.picks_past_covered(self) -> Count { max(@fewest_picks - @doubtful_covered, 0) }

// The picks that a side still has to make after taking all that the other excludes.
fn Side.picks_past_alone(self) -> Count { max(@fewest_picks - @doubtful_alone, 0) }

// The most that a side can pick from what the other excludes.
fn Side.most_alone(self) -> Count { min(@most_picks, @doubtful_alone) }

pub fn Overlap.union_sizes(self) -> Limits {
  certain = @both_certain
    + @left.certain_alone
    + @right.certain_alone
    + @left.doubtful_covered
    + @right.doubtful_covered

  // Smallest: each side picks what's already in the union, and then what the other side picks.
  left_new = @left.picks_past_covered()
  right_new = @right.picks_past_covered()
  fewest = left_new + right_new - min(@both_doubtful, min(left_new, right_new))

  // Largest: each side picks what only it can, and they share out what they both doubt.
  available = @left.most_alone() + @right.most_alone() + @both_doubtful
  most = min(@left.most_picks + @right.most_picks, available)

  limits_between(certain + fewest, certain + most)
}

pub fn Overlap.intersection_sizes(self) -> Limits {
  // Smallest: each side picks what the other excludes, and they share out what they both doubt.
  // Any pick after that is of an item that the other side has.
  fewest = max(@left.picks_past_alone() + @right.picks_past_alone() - @both_doubtful, 0)

  // Largest: each side picks the other's certain members, and then they pick the same items.
  left_sure = min(@left.most_picks, @left.doubtful_covered)
  right_sure = min(@right.most_picks, @right.doubtful_covered)
  matched = min(@both_doubtful, min(@left.most_picks - left_sure, @right.most_picks - right_sure))

  limits_between(@both_certain + fewest, @both_certain + left_sure + right_sure + matched)
}

pub fn Overlap.difference_sizes(self) -> Limits {
  // Smallest: the left picks what the right has or may have, and the right takes all that it can.
  left_new = @left.picks_past_covered()
  taken = min(@right.most_picks, @right.doubtful_covered + min(left_new, @both_doubtful))

  // Largest: the left picks what the right may lack. Once the right has picked all that the left
  // excludes, each pick that it still has to make spoils one item.
  unspoiled = @left.most_alone() + @both_doubtful - @right.picks_past_alone()

  // The left's certain members that would remain if the right made no picks.
  start = @left.certain_alone + @right.doubtful_covered
  limits_between(start + left_new - taken, start + min(@left.most_picks, unspoiled))
}

// A limit that's too large for a Size is loosened, which never rules out a set.
fn limits_between(fewest: Int, most: Int) -> Limits {
  require fewest >= 0

  Limits { at_least: min(fewest, Size.largest()), at_most: Size.of(most) }
}
