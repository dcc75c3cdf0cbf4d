// Gathers up what a description was told once its items are converted. Each old item gives one
// pair, of its new item and its reply, so a new item may have several.

part proofs/gather

import ./answer { Answer }
import ./limits { Limits }
import ./proofs/counting { size_is_count }
import ./roster { Roster, add_count, items_with_reply }

// An item is in if any of its replies is. In an open set, an unlisted item may convert to it too,
// so it starts as a maybe and is never told out.
pub fn gathered_roster<T: Key + Copy + Owned>(
  replies: [(T, Answer)],
  is_told_open: Bool,
) -> Roster<T> {
  claim result.is_told_open == is_told_open and is_gathered(result, replies)

  var roster = Roster<T>.new(is_told_open)
  for at, (item, reply) in replies {
    invariant roster.is_told_open == is_told_open and is_gathered(roster, replies[..at])

    roster.record(item, reply.either(roster.reply(item)))
  }

  roster
}

pub spec fn is_gathered<T: Key + Copy + Owned>(roster: Roster<T>, replies: [(T, Answer)]) -> Bool {
  every item: T {
    roster.listed.get(item)
      == if replies.has((item, :yes)) {
        some(:yes)
      } else if replies.has((item, :unknown)) {
        some(:unknown)
      } else if replies.has((item, :no)) {
        some(if roster.is_told_open { :unknown } else { :no })
      } else {
        none
      }
  }
}

// Each of that roster's maybes, with the size of its *group*, the old maybes that convert to it. An
// open set has no use for them, since unlisted items could meet its lower limit.
pub fn gathered_groups<T: Key + Copy + Owned>(
  replies: [(T, Answer)],
  roster: Roster<T>,
) -> Map<T, Int> {
  claim roster.is_told_open or is_tally(result, group_members(replies, roster))

  if roster.is_told_open { Map() } else { tally(group_members(replies, roster)) }
}

// What the old limits say about that roster, where members that share an item count once.
internal fn gathered_limits<T: Key + Copy + Owned>(
  replies: [(T, Answer)],
  roster: Roster<T>,
  groups: Map<T, Int>,
  limits: Limits,
) -> Limits {
  spec in_count = replies.count(((_, reply)) => reply == :yes)
  spec candidates = replies.count(((_, reply)) => reply != :no)
  proved require is_gathered(roster, replies), limits.spans(max(limits.at_least, in_count))
  proved require roster.is_told_open or limits.at_least <= candidates
  proved require roster.is_told_open or is_tally(groups, group_members(replies, roster))
  claim not result.intersection(roster.reply_sizes()).is_empty()
  claim if limits.at_most is some(most) {
    result.at_most is some(new_most) and new_most - roster.in_count == most - in_count
  } else {
    result.at_most is none
  }

  claim result.at_least <= limits.at_least
  claim if roster.is_told_open {
    result.at_least == min(limits.at_least, max(roster.in_count, 1))
  } else if candidates == roster.in_count + roster.maybe_count {
    result.at_least == limits.at_least
  }

  claim every members: Set<T> {
    if not roster.is_told_open and can_come_from(members, replies, roster, limits.at_least) {
      result.at_least <= members.size
    }
  }

  proof certain_items_gather(replies, roster)
  fewest: Size = if roster.is_told_open {
    // Any number of unlisted items may share one new item.
    max(roster.in_count, 1)
  } else {
    add_count(roster.in_count, fewest_maybes(replies, roster, groups, limits.at_least))
  }

  // The maybes have as many seats left as they had.
  freed = replies.count(((_, reply)) => reply == :yes) - roster.in_count
  at_most = limits.at_most.map(most => add_count(most, -freed))
  Limits { at_least: min(limits.at_least, fewest), at_most }
}

// Whether the members fit the roster, and this many old items that aren't out convert to them.
pub spec fn can_come_from<T: Key + Copy + Owned>(
  members: Set<T>,
  replies: [(T, Answer)],
  roster: Roster<T>,
  at_least: Int,
) -> Bool {
  roster.replies_allow(members)
    and at_least <= replies.count(((item, reply)) => reply != :no and members.has(item))
}

// The fewest of a closed roster's maybes that make room for at least this many old items.
fn fewest_maybes<T: Key + Copy + Owned>(
  replies: [(T, Answer)],
  roster: Roster<T>,
  groups: Map<T, Int>,
  at_least: Size,
) -> Size {
  spec candidates = replies.count(((_, reply)) => reply != :no)
  proved require is_gathered(roster, replies), not roster.is_told_open, at_least <= candidates
  proved require is_tally(groups, group_members(replies, roster))
  claim roster.maybe_count - (candidates - at_least) <= result <= roster.maybe_count
  claim result <= max(at_least - replies.count(((_, reply)) => reply == :yes), 0)
  claim every members: Set<T> {
    if can_come_from(members, replies, roster, at_least) {
      roster.in_count + result <= members.size
    }
  }

  spec doubtful = group_members(replies, roster)
  spare = replies.count(((_, reply)) => reply != :no) - at_least
  fewest = fewest_groups_left(groups.values(), spare)
  proof size_is_count(groups.keys(), items_with_reply(roster.listed, :unknown), _ => true)
  prove doubtful.size + replies.count(((_, reply)) => reply == :yes) <= candidates
  prove every members: Set<T> {
    if can_come_from(members, replies, roster, at_least) {
      roster.in_count + fewest <= members.size
    }
  } by {
    groups_add_up(doubtful, groups, members)
    enough_groups_are_left(groups, members, spare, fewest)
    groups_left_are_members(groups, roster, members)
  }

  fewest
}

// Tells in each maybe that the old lower limit can't be met without.
internal fn tell_needed_in<T: Key + Copy + Owned>(
  replies: [(T, Answer)],
  edit roster: Roster<T>,
  groups: Map<T, Int>,
  at_least: Size,
) {
  proved require is_gathered(roster, replies)
  proved require roster.is_told_open or at_least <= replies.count(((_, reply)) => reply != :no)
  proved require roster.is_told_open or is_tally(groups, group_members(replies, roster))
  claim roster.is_told_open == old roster.is_told_open
  claim roster.in_count + roster.maybe_count == old roster.in_count + old roster.maybe_count
  claim 0
    <= roster.in_count - old roster.in_count
    <= if roster.is_told_open {
      0
    } else {
      max(at_least - replies.count(((_, reply)) => reply == :yes), 0)
    }

  claim every item: T {
    roster.listed.get(item)
      == if is_needed_maybe(item, replies, old roster, at_least) {
        some(:yes)
      } else {
        (old roster).listed.get(item)
      }
  }

  needed = needed_items(replies, roster, groups, at_least)
  for at, item in needed {
    invariant roster.maybe_count == old roster.maybe_count - at
    invariant every each: T {
      roster.listed.get(each)
        == if needed[..at].has(each) { some(:yes) } else { (old roster).listed.get(each) }
    }

    roster.record(item, :yes)
  }
}

// Whether there'd be too few old items without those that convert to this maybe. In an open set,
// unlisted items could make up the number.
pub spec fn is_needed_maybe<T: Key + Copy + Owned>(
  maybe: T,
  replies: [(T, Answer)],
  roster: Roster<T>,
  at_least: Int,
) -> Bool {
  not roster.is_told_open
    and roster.reply(maybe) == :unknown
    and count_others(replies, maybe) < at_least
}

// How many old items aren't out, and convert to anything but this one.
pub spec fn count_others<T: Key + Copy + Owned>(replies: [(T, Answer)], new_item: T) -> Int {
  opaque

  replies.count(((item, reply)) => reply != :no and item != new_item)
}

fn needed_items<T: Key + Copy + Owned>(
  replies: [(T, Answer)],
  roster: Roster<T>,
  groups: Map<T, Int>,
  at_least: Size,
) -> List<T> {
  proved require is_gathered(roster, replies)
  proved require roster.is_told_open or at_least <= replies.count(((_, reply)) => reply != :no)
  proved require roster.is_told_open or is_tally(groups, group_members(replies, roster))
  claim result.all_distinct(item => item)
  claim result.size <= max(at_least - replies.count(((_, reply)) => reply == :yes), 0)
  claim every item: T {
    result.has(item) == is_needed_maybe(item, replies, roster, at_least)
  }

  if roster.is_told_open { return [] }
  spec doubtful = group_members(replies, roster)
  spare = replies.count(((_, reply)) => reply != :no) - at_least
  prove doubtful.size + replies.count(((_, reply)) => reply == :yes) <= at_least + spare
  proof few_groups_exceed(groups.values(), spare)
  prove every needed: T {
    if roster.reply(needed) == :unknown {
      count_others(replies, needed) + doubtful.count(item => item == needed) == at_least + spare
    }
  } by {
    group_and_others_add_up(replies, roster, needed)
  }

  groups.filter_map((item, size) => if size > spare { item } else { none })
}

// Each of the roster's maybes, once for each old maybe that converts to it.
fn group_members<T: Key + Copy + Owned>(replies: [(T, Answer)], roster: Roster<T>) -> List<T> {
  replies
    .filter(((item, reply)) => reply == :unknown and roster.reply(item) == :unknown)
    .map(((item, _)) => item)
}

fn tally<T: Key + Copy + Owned>(items: [T]) -> Map<T, Int> {
  claim is_tally(result, items)

  var counts = Map<T, Int>()
  for at, item in items {
    invariant is_tally(counts, items[..at])

    counts.increment(item)
  }

  counts
}

// The fewest groups that still have a member after `spare` members are left out, which is when the
// smallest groups go first.
fn fewest_groups_left(group_sizes: [Int], spare: Int) -> Size {
  proved require spare >= 0, every size in group_sizes { size >= 1 }
  claim group_sizes.size - spare <= result <= group_sizes.size
  claim result <= max(group_sizes.sum() - spare, 0)
  claim result == 0 or always_exceed(group_sizes, group_sizes.size - result + 1, spare)

  sizes = group_sizes.sorted()
  var room = spare
  for at, size in sizes {
    invariant room == spare - sizes[..at].sum() and 0 <= room <= spare - at

    if size > room {
      proof smallest_make_least_total(group_sizes, sizes, at)
      return sizes.size - at
    }

    room -= size
  }

  0
}
