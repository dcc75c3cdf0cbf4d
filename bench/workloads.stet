// Workloads whose cost should be linear in `count`. test/growth.sh checks that it is.
import partset { PartialSet }

fn numbers(first: Int, count: Size) -> List<Int> { List.filled_by(count, n => first + n) }

// Adds every kind of fact, and asks every constant-time question, about each item. The limits
// decide the doubtful items halfway through, so the rest of the facts are about a fully known set.
pub fn replies(count: Size, are_accepting: Bool) -> Bool {
  half = count / 2
  var set = PartialSet.new(possible: numbers(0, count), at_least: half, at_most: half)
  for item in 0..count {
    if (item < half) == are_accepting { set.include(item) } else { set.exclude(item) }
    set.limit_size(at_most: count)
    set.close()
    if not is_consistent(set, item) { return false }
  }

  set.is_fully_known()
}

// Lists one new item after another in an open set, and has a fact refused for each.
pub fn strangers(count: Size) -> Bool {
  var set = PartialSet<Int>.unknown()
  for item in 0..count {
    set.include(item)
    set.exclude(-1 - item)
    set.exclude(item) catch _ {}
    set.limit_size(at_most: 0) catch _ {}
    if not is_consistent(set, item) { return false }
  }

  set.certain().size == count
}

// Frees and fills the last of 100 seats, over and over, before a long waiting list.
pub fn waiting_list(count: Size) -> Bool {
  last = 2 * count
  var set = PartialSet.new(possible: numbers(1, last), at_most: 100)
  for item in 1..=100 { set.include(item) }
  for item in 1..=count {
    set.change_reply(item, :no)
    if set.has(last) != :unknown { return false }
    set.include(item + 100)
    if set.has(last) != :no { return false }
  }

  set.certain() == numbers(count + 1, 100) and set.forced_out().size == count - 100
}

// Forces every item in or out, and frees them again, by each kind of change in turn. A step of a
// few replies mustn't pay for the size of the set, even if it's refused.
pub fn second_thoughts(count: Size) -> Bool {
  var set = PartialSet.new(possible: numbers(0, count))
  for item in 0..count {
    set.replace_limits(at_least: count)
    if set.has(item) != :yes or set.reply(item) != :unknown { return false }
    set.reopen()
    if set.has(item) != :unknown or not set.is_told_open() { return false }
    set.close()
    set.replace_limits(at_most: 0)
    set.change_replies([(item, :yes), (-1, :yes)]) catch _ {}
    set.change_replies([(item, :yes), (item, :unknown)])
    if set.has(item) != :no or set.told_limits().at_most != 0 { return false }
  }

  set.forced_out().size == count
}

fn is_consistent(set: PartialSet<Int>, decided: Int) -> Bool {
  set.has(decided) != :unknown
    and set.lists(decided)
    and not set.lists(Int.min_value())
    and set.is_empty() == :no
    and set.has_size(set.sizes().at_least) == :yes
    and not (set.is_open() and set.is_fully_known())
}

// Makes each call that takes two sets, or takes or gives a list.
pub fn whole_sets(count: Size) -> Bool {
  left = PartialSet.new(numbers(0, count), numbers(count, count), numbers(-count, count))
  right = PartialSet.new(possible: numbers(count, 2 * count), is_open: true)
  left.union(right).possible().size == 3 * count
    and left.intersection(right).excluded().size == 2 * count
    and left.difference(right).certain().is_empty()
    and left.merge(right).allows(Set.of(numbers(0, count)))
    and left.disputed_with(PartialSet.exactly(numbers(-count, count))).size == 2 * count
    and left.is_subset_of(right) == :unknown
    and left.overlaps(right) == :unknown
    and left.is_same_as(right) == :unknown
    and left.merge(right) == right.merge(left)
}

// Changes every reply in one step, and lists as many new items.
pub fn one_large_change(count: Size) -> Bool {
  var set = PartialSet.new(numbers(0, count), at_least: count)
  set.change_replies(
    numbers(0, 2 * count).map(item => (item, if item < count { :no } else { :unknown }))
  )
  set.forced_in() == numbers(count, count)
}

// Converts a set whose items stay apart, and one whose items fall into groups of mixed sizes.
pub fn conversions(count: Size) -> Bool {
  set = PartialSet.new(possible: numbers(0, 2 * count), at_least: count)
  grouped = set.convert(item => if item < count { item } else { item * item % count })
  set.convert(item => -item).sizes() == set.sizes()
    and grouped.possible().size == count
    and grouped.sizes().at_least < count / 2
}

// Converts a set that can spare only one item, so that each pair's new item has to be told in.
pub fn needed_pairs(count: Size) -> Bool {
  set = PartialSet.new(possible: numbers(0, 2 * count + 1), at_least: 2 * count)
  pairs = set.convert(item => item / 2)
  pairs.certain() == numbers(0, count) and pairs.possible() == [count]
}

// Unites one large set and many small ones. Each open one lets in what the others exclude.
pub fn many_sets(count: Size, are_open: Bool) -> Bool {
  large = PartialSet.new(excluded: numbers(-count, count))
  small = numbers(0, count)
    .map(n => PartialSet.new(possible: numbers(2 * n, 2), at_most: 1, is_open: are_open))
  all = PartialSet.union_of([large] + small)
  all.sizes().at_most == count
    and all.possible().size == if are_open { 3 * count } else { 2 * count }
}
