part of gather

// Each certain item of the roster comes from one or more old ones.
proof fn certain_items_gather<T: Key + Copy + Owned>(replies: [(T, Answer)], roster: Roster<T>) {
  require is_gathered(roster, replies)
  claim min(count_ins(replies), 1) <= roster.in_count <= count_ins(replies)

  certain = replies.filter(((_, reply)) => reply == :yes).map(((item, _)) => item)
  pigeonhole(items_with_reply(roster.listed, :yes), item => item, certain)
}

// Whether the roster is a closed one that was gathered from the replies, and these are its groups.
spec fn are_groups_of<T: Key + Copy + Owned>(
  groups: Map<T, Int>,
  replies: [(T, Answer)],
  roster: Roster<T>,
) -> Bool {
  not roster.is_told_open
    and is_gathered(roster, replies)
    and is_tally(groups, group_members(replies, roster))
}

// Each new maybe has one group, and no old item is in two, or is both in one and told in.
proof fn groups_fit_replies<T: Key + Copy + Owned>(
  groups: Map<T, Int>,
  replies: [(T, Answer)],
  roster: Roster<T>,
) {
  require are_groups_of(groups, replies, roster)
  claim groups.size == roster.maybe_count
  claim groups.values().sum() + count_ins(replies) <= count_candidates(replies)

  size_is_count(groups.keys(), items_with_reply(roster.listed, :unknown), _ => true)
}

// A set that meets the old lower limit has as many maybes as `fewest_groups_left` says.
proof fn no_set_has_fewer_maybes<T: Key + Copy + Owned>(
  groups: Map<T, Int>,
  replies: [(T, Answer)],
  roster: Roster<T>,
  at_least: Int,
  fewest: Int,
) {
  spec spare = count_candidates(replies) - at_least

  require are_groups_of(groups, replies, roster)
  require fewest == 0 or always_exceed(groups.values(), groups.size - fewest + 1, spare)

  claim every members: Set<T> {
    if can_come_from(members, replies, roster, at_least) {
      roster.in_count + fewest <= members.size
    }
  } by {
    groups_add_up(group_members(replies, roster), groups, members)
    enough_groups_are_left(groups, members, spare, fewest)
    groups_left_are_members(groups, roster, members)
  }
}

// A maybe is needed just if its group is larger than the number of old items that can be spared.
proof fn large_groups_are_needed<T: Key + Copy + Owned>(
  groups: Map<T, Int>,
  replies: [(T, Answer)],
  roster: Roster<T>,
  at_least: Int,
) {
  spec spare = count_candidates(replies) - at_least

  require are_groups_of(groups, replies, roster), spare >= 0

  claim every maybe: T {
    is_needed_maybe(maybe, replies, roster, at_least) == ((groups.get(maybe) else 0) > spare)
  }
}

// The items that aren't members can be counted group by group.
proof fn groups_add_up<T: Key + Copy + Owned>(items: [T], groups: Map<T, Int>, members: Set<T>) {
  require is_tally(groups, items)
  claim groups.entry_list().sum(group => if members.has(group.key) { 0 } else { group.value })
    == items.count(item => not members.has(item))

  counts_add_up(items, groups.entry_list(), members)
}

proof fn counts_add_up<T: Key + Copy + Owned>(
  items: [T],
  groups: [MapEntry<T, Int>],
  members: Set<T>,
) {
  require groups.all_distinct(group => group.key)
  require every group in groups { group.value == items.count(item => item == group.key) }
  claim groups.sum(group => if members.has(group.key) { 0 } else { group.value })
    == items.count(item => not members.has(item) and groups.any(group => group.key == item))

  if groups.size > 0 { counts_add_up(items, groups[..groups.size - 1], members) }
}

// No `count` of the sizes add up to less than this, whatever `typical` is. It takes each to be of
// the typical size, and then allows for all the smaller ones.
spec fn least_total(sizes: [Int], count: Int, typical: Int) -> Int {
  count * typical - sizes.sum(size => max(typical - size, 0))
}

// Whether that shows that any `count` of the sizes add up to more than `spare`.
spec fn always_exceed(sizes: [Int], count: Int, spare: Int) -> Bool {
  any typical in sizes { typical >= 1 and least_total(sizes, count, typical) > spare }
}

// The smallest sizes add up to just that total, if the largest of them is taken as typical.
proof fn smallest_make_least_total(sizes: [Int], sorted: [Int], at: Int) {
  require is_permutation(sizes, sorted), sorted.is_sorted(), 0 <= at < sorted.size
  require every size in sizes { size >= 1 }
  claim least_total(sizes, at + 1, sorted[at]) == sorted[..at].sum() + sorted[at]
  claim sizes.sum() >= sorted[..at].sum() + sorted[at] + sorted.size - at - 1
  claim sizes.has(sorted[at])

  typical = sorted[at]
  permutation_sum(sizes, sorted, size => max(typical - size, 0))
  prove sorted[at..].sum(size => max(typical - size, 0)) == 0
  shortfalls_add_up(sorted[..at], typical)
}

proof fn shortfalls_add_up(sizes: [Int], typical: Int) {
  require every size in sizes { size <= typical }
  claim sizes.sum(size => max(typical - size, 0)) == sizes.size * typical - sizes.sum()
}

proof fn no_total_is_less<T: Key + Copy + Owned>(
  groups: [MapEntry<T, Int>],
  members: Set<T>,
  typical: Int,
) {
  claim groups.sum(group => if members.has(group.key) { 0 } else { group.value })
    >= groups.count(group => not members.has(group.key)) * typical
      - groups.sum(group => max(typical - group.value, 0))
}

// If the groups that are gone had at most `spare` members between them, `fewest` groups are left.
proof fn enough_groups_are_left<T: Key + Copy + Owned>(
  groups: Map<T, Int>,
  members: Set<T>,
  spare: Int,
  fewest: Int,
) {
  require fewest == 0 or always_exceed(groups.values(), groups.size - fewest + 1, spare)
  require groups.entry_list().sum(group => if members.has(group.key) { 0 } else { group.value })
    <= spare
  claim fewest <= groups.entry_list().count(group => members.has(group.key))

  gone = groups.entry_list().count(group => not members.has(group.key))
  prove every typical in groups.values() {
    least_total(groups.values(), gone, typical) <= spare
  } by {
    no_total_is_less(groups.entry_list(), members, typical)
  }
}

// The groups that are left are members, beside the certain ones.
proof fn groups_left_are_members<T: Key + Copy + Owned>(
  groups: Map<T, Int>,
  roster: Roster<T>,
  members: Set<T>,
) {
  require roster.replies_allow(members), every item, _ in groups { roster.reply(item) == :unknown }
  claim roster.in_count + groups.entry_list().count(group => members.has(group.key)) <= members.size

  left = groups.entry_list().filter(group => members.has(group.key)).map(group => group.key)
  prove left.all_distinct(item => item)
  prove every item in left {
    members.has(item) and not items_with_reply(roster.listed, :yes).has(item)
  }

  pigeonhole(items_with_reply(roster.listed, :yes) + left, item => item, members.keys())
}
