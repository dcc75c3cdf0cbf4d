// Gathers up what a description was told once its items are converted. Each old item gives one
// pair, of its new item and its reply, so a new item may have several.

part proofs/gather

import ./answer { Answer }
import ./limits { Limits }
import ./proofs/counting { size_is_count }
import ./roster { Roster, add_count, items_with_reply }

// What the converted description is told.
pub data Gathered<T: Key + Copy + Owned> { roster: Roster<T>, limits: Limits }

// An open set's unlisted items could meet its lower limit, so none of its maybes is needed.
internal fn gather_open<T: Key + Copy + Owned>(
  replies: [(T, Answer)],
  old_limits: Limits,
) -> Gathered<T> {
  proved require old_limits.spans(max(old_limits.at_least, count_ins(replies)))
  claim result.roster.is_told_open and is_gathered(result.roster, replies)
  claim not result.limits.intersection(result.roster.reply_sizes()).is_empty()
  claim result.limits.at_least == min(old_limits.at_least, max(result.roster.in_count, 1))
  claim keeps_free_seats(result.limits, result.roster, old_limits, replies)

  roster = gathered_roster(replies, is_told_open: true)
  proof certain_items_gather(replies, roster)

  // Any number of unlisted items may share one new item.
  limits = lowered_limits(old_limits, replies, roster, fewest: max(roster.in_count, 1))
  Gathered { roster, limits }
}

// A closed set meets its lower limit from its listed items. Each new maybe has a *group*, the old
// maybes that convert to it, and is left out only if its whole group can be spared.
internal fn gather_closed<T: Key + Copy + Owned>(
  replies: [(T, Answer)],
  old_limits: Limits,
) -> Gathered<T> {
  // The roster before any maybe is told in. The limits are worked out from this.
  spec plain = gathered_roster(replies, is_told_open: false)
  proved require old_limits.spans(max(old_limits.at_least, count_ins(replies)))
  proved require old_limits.at_least <= count_candidates(replies)
  claim not result.limits.intersection(result.roster.reply_sizes()).is_empty()
  claim keeps_free_seats(result.limits, plain, old_limits, replies)
  claim result.limits.at_least <= old_limits.at_least
  claim if plain.reply_sizes().at_most == count_candidates(replies) {
    result.limits.at_least == old_limits.at_least
  }

  claim every members: Set<T> {
    if can_come_from(members, replies, plain, old_limits.at_least) {
      result.limits.at_least <= members.size
    }
  }

  claim not result.roster.is_told_open
  claim result.roster.reply_sizes().at_most == plain.reply_sizes().at_most
  claim every item: T {
    is_told_in = is_needed_maybe(item, replies, plain, old_limits.at_least)
      and plain.forced_by(result.limits) != :yes
    result.roster.listed.get(item) == if is_told_in { some(:yes) } else { plain.listed.get(item) }
  }

  var roster = gathered_roster(replies, is_told_open: false)
  groups = tally(group_members(replies, roster))

  // How many of the old items that aren't out can stay away.
  spare = replies.count(((_, reply)) => reply != :no) - old_limits.at_least
  fewest_maybes = fewest_groups_left(groups.values(), spare)
  proof certain_items_gather(replies, roster)
  proof groups_fit_replies(groups, replies, roster)
  proof no_set_has_fewer_maybes(groups, replies, roster, old_limits.at_least, fewest_maybes)
  limits = lowered_limits(old_limits, replies, roster, add_count(roster.in_count, fewest_maybes))

  // Limits force every maybe in or none, so if only some are needed, those have to be told in.
  if roster.forced_by(limits) != :yes {
    proof large_groups_are_needed(groups, replies, roster, old_limits.at_least)
    tell_in(edit roster, needed_items(groups, spare))
  }

  Gathered { roster, limits }
}

// An item is in if any of its replies is. In an open set, an unlisted item may convert to it too,
// so it starts as a maybe and is never told out.
pub fn gathered_roster<T: Key + Copy + Owned>(
  replies: [(T, Answer)],
  is_told_open: Bool,
) -> Roster<T> {
  claim result.is_told_open == is_told_open and is_gathered(result, replies)

  var roster = Roster<T>.new(is_told_open)
  for at, (item, reply) in replies {
    invariant roster.is_told_open == is_told_open and is_gathered(roster, replies[..at])

    roster.record(item, reply.either(roster.reply(item)))
  }

  roster
}

// What the old limits say about that roster, if no converted set has fewer members than `fewest`.
fn lowered_limits<T: Key + Copy + Owned>(
  old_limits: Limits,
  replies: [(T, Answer)],
  roster: Roster<T>,
  fewest: Size,
) -> Limits {
  proved require is_gathered(roster, replies)
  proved require old_limits.spans(max(old_limits.at_least, count_ins(replies)))
  claim result.at_least == min(old_limits.at_least, fewest)
  claim keeps_free_seats(result, roster, old_limits, replies)

  proof certain_items_gather(replies, roster)
  shared_seats = replies.count(((_, reply)) => reply == :yes) - roster.in_count
  at_most = old_limits.at_most.map(most => add_count(most, -shared_seats))
  Limits { at_least: min(old_limits.at_least, fewest), at_most }
}

// Each of the roster's maybes, once for each old maybe that converts to it.
fn group_members<T: Key + Copy + Owned>(replies: [(T, Answer)], roster: Roster<T>) -> List<T> {
  replies
    .filter(((item, reply)) => reply == :unknown and roster.reply(item) == :unknown)
    .map(((item, _)) => item)
}

fn tally<T: Key + Copy + Owned>(items: [T]) -> Map<T, Int> {
  claim is_tally(result, items)

  var counts = Map<T, Int>()
  for at, item in items {
    invariant is_tally(counts, items[..at])

    counts.increment(item)
  }

  counts
}

// The fewest groups that still have a member after `spare` members are left out, which is when the
// smallest groups go first.
fn fewest_groups_left(group_sizes: [Int], spare: Int) -> Size {
  proved require spare >= 0, every size in group_sizes { size >= 1 }
  claim group_sizes.size - spare <= result <= group_sizes.size
  claim result <= max(group_sizes.sum() - spare, 0)
  claim result == 0 or always_exceed(group_sizes, group_sizes.size - result + 1, spare)

  sizes = group_sizes.sorted()
  var room = spare
  for at, size in sizes {
    invariant room == spare - sizes[..at].sum() and 0 <= room <= spare - at

    if size > room {
      proof smallest_make_least_total(group_sizes, sizes, at)
      return sizes.size - at
    }

    room -= size
  }

  0
}

// The items whose groups are too large to be spared.
fn needed_items<T: Key + Copy + Owned>(groups: Map<T, Int>, spare: Int) -> List<T> {
  proved require spare >= 0, every size in groups.values() { size >= 1 }
  claim result.all_distinct(item => item)
  claim result.size <= max(groups.values().sum() - spare, 0)
  claim every item: T { result.has(item) == ((groups.get(item) else 0) > spare) }

  groups.filter_map((item, size) => if size > spare { item } else { none })
}

fn tell_in<T: Key + Copy + Owned>(edit roster: Roster<T>, maybes: [T]) {
  proved require maybes.all_distinct(item => item)
  proved require every item in maybes { roster.listed.get(item) == :unknown }
  claim roster.is_told_open == old roster.is_told_open
  claim roster.in_count == old roster.in_count + maybes.size
  claim roster.maybe_count == old roster.maybe_count - maybes.size
  claim every item: T {
    roster.listed.get(item)
      == if maybes.has(item) { some(:yes) } else { (old roster).listed.get(item) }
  }

  for at, item in maybes {
    invariant roster.maybe_count == old roster.maybe_count - at
    invariant every each: T {
      roster.listed.get(each)
        == if maybes[..at].has(each) { some(:yes) } else { (old roster).listed.get(each) }
    }

    roster.record(item, :yes)
  }
}

// The rest of this file is the terms that those claims use.

// How many old items were told in.
pub spec fn count_ins<T: Key + Copy + Owned>(replies: [(T, Answer)]) -> Int {
  replies.count(((_, reply)) => reply == :yes)
}

// How many old items aren't out.
pub spec fn count_candidates<T: Key + Copy + Owned>(replies: [(T, Answer)]) -> Int {
  replies.count(((_, reply)) => reply != :no)
}

// How many old items aren't out, and convert to anything but this one.
pub spec fn count_others<T: Key + Copy + Owned>(replies: [(T, Answer)], new_item: T) -> Int {
  opaque

  replies.count(((item, reply)) => reply != :no and item != new_item)
}

pub spec fn is_gathered<T: Key + Copy + Owned>(roster: Roster<T>, replies: [(T, Answer)]) -> Bool {
  every item: T {
    roster.listed.get(item)
      == if replies.has((item, :yes)) {
        some(:yes)
      } else if replies.has((item, :unknown)) {
        some(:unknown)
      } else if replies.has((item, :no)) {
        some(if roster.is_told_open { :unknown } else { :no })
      } else {
        none
      }
  }
}

// Whether the upper limit leaves the maybes as many seats as the old one did.
spec fn keeps_free_seats<T: Key + Copy + Owned>(
  limits: Limits,
  roster: Roster<T>,
  old_limits: Limits,
  replies: [(T, Answer)],
) -> Bool {
  old_most = old_limits.at_most else return limits.at_most is none
  limits.at_most is some(most) and most - roster.in_count == old_most - count_ins(replies)
}

// Whether the members fit the roster, and this many old items that aren't out convert to them.
pub spec fn can_come_from<T: Key + Copy + Owned>(
  members: Set<T>,
  replies: [(T, Answer)],
  roster: Roster<T>,
  at_least: Int,
) -> Bool {
  roster.replies_allow(members)
    and at_least <= replies.count(((item, reply)) => reply != :no and members.has(item))
}

// Whether there'd be too few old items without those that convert to this maybe.
spec fn is_needed_maybe<T: Key + Copy + Owned>(
  maybe: T,
  replies: [(T, Answer)],
  roster: Roster<T>,
  at_least: Int,
) -> Bool {
  roster.reply(maybe) == :unknown and count_others(replies, maybe) < at_least
}

// Whether the counts say how often each item occurs, and so are positive and add up to them all.
spec fn is_tally<T: Key + Copy + Owned>(counts: Map<T, Int>, items: [T]) -> Bool {
  counts.values().sum() == items.size
    and counts.values().all(count => count >= 1)
    and every item: T {
      counts.has(item) == items.has(item)
        and (counts.get(item) else 0) == items.count(each => each == item)
    }
}
