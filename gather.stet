// Gathers up what a description was told once its items are converted. Each old item gives one
// pair, of its new item and its reply, so a new item may have several.

import ./answer { Answer }
import ./limits { Limits }
import ./roster { Roster, add_count }

// An item is in if any of its replies is. In an open set, an unlisted item may convert to it too,
// so it starts as a maybe and is never told out.
pub fn gathered_roster<T: Key + Copy + Owned>(replies: [(T, Answer)], is_open: Bool) -> Roster<T> {
  var roster = Roster<T>.new(is_open)
  for (item, reply) in replies { roster.record(item, reply.either(roster.reply(item))) }

  roster
}

// What the old limits say about that roster, where members that share an item count once.
pub fn gathered_limits<T: Key + Copy + Owned>(
  replies: [(T, Answer)],
  roster: Roster<T>,
  limits: Limits,
) -> Limits {
  fewest: Size = if roster.is_told_open {
    // Any number of unlisted items may share one new item.
    max(roster.in_count, 1)
  } else {
    groups = tally(doubtful_items(replies, roster))
    spare = replies.count(((_, reply)) => reply != :no) - limits.at_least
    add_count(roster.in_count, fewest_groups_left(groups.values(), spare))
  }

  // The maybes have as many seats left as they had.
  freed = replies.count(((_, reply)) => reply == :yes) - roster.in_count
  at_most = limits.at_most.map(most => add_count(most, -freed))
  Limits { at_least: min(limits.at_least, fewest), at_most }
}

// Each of the roster's maybes, once for each old maybe that converts to it.
fn doubtful_items<T: Key + Copy + Owned>(replies: [(T, Answer)], roster: Roster<T>) -> List<T> {
  replies
    .filter(((item, reply)) => reply == :unknown and roster.reply(item) == :unknown)
    .map(((item, _)) => item)
}

fn tally<T: Key + Copy + Owned>(items: [T]) -> Map<T, Int> {
  var counts = Map<T, Int>()
  for item in items { counts.increment(item) }

  counts
}

// The fewest groups that still have a member after `spare` members are left out, which is when the
// smallest groups go first.
fn fewest_groups_left(group_sizes: [Int], spare: Int) -> Size {
  proved require spare >= 0, every size in group_sizes { size >= 1 }

  sizes = group_sizes.sorted()
  var room = spare
  for at, size in sizes {
    if size > room { return sizes.size - at }
    room -= size
  }

  0
}
