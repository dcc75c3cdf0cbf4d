part of roster

// The items that have this reply, in a roster's `listed` or in a Map of changes.
pub spec fn items_with_reply<T: Key + Copy + Owned>(
  replies: Map<T, Answer>,
  wanted: Answer,
) -> [T] {
  opaque

  claim result.size == replies.values().count(reply => reply == wanted)
  claim result.all_distinct(item => item)
  claim every item: T { result.has(item) == (replies.get(item) == wanted) }

  replies.entry_list().filter(entry => entry.value == wanted).map(entry => entry.key)
}

// The listed items that aren't told out.
pub spec fn candidates_of<T: Key + Copy + Owned>(roster: Roster<T>) -> [T] {
  opaque

  claim result.size == roster.in_count + roster.maybe_count and result.all_distinct(item => item)
  claim every item: T {
    result.has(item) == (roster.listed.has(item) and roster.reply(item) != :no)
  }

  items_with_reply(roster.listed, :yes) + items_with_reply(roster.listed, :unknown)
}

// A set that fits the replies has one of the roster's sizes, and at either end there's only one.
pub proof fn size_is_bounded<T: Key + Copy + Owned>(roster: Roster<T>, members: Set<T>) {
  require roster.replies_allow(members)
  claim roster.reply_sizes().has(members.size)
  claim if members.all(item => roster.listed.has(item)) {
    roster.reply_sizes_if_closed().has(members.size)
  }

  claim if members.size == roster.in_count {
    every item in members { roster.reply(item) == :yes }
  }

  claim if not roster.is_told_open and members.size == roster.in_count + roster.maybe_count {
    every item: T { members.has(item) == (roster.reply(item) != :no) }
  }

  pigeonhole(items_with_reply(roster.listed, :yes), item => item, members.keys())
  if members.all(item => roster.listed.has(item)) {
    pigeonhole(members.keys(), item => item, candidates_of(roster))
  }
}

// A roster's counts are the same over any list that has each of its listed items once.
pub proof fn counts_over<T: Key + Copy + Owned>(roster: Roster<T>, items: [T]) {
  require items.all_distinct(item => item), every item, _ in roster.listed { items.has(item) }
  claim roster.certain_count() == items.count(item => roster.has(item) == :yes)
  claim if not roster.is_open() {
    roster.possible_count() == items.count(item => roster.has(item) == :unknown)
  }

  entries = roster.listed.entry_list()
  certain = entries.filter(entry => roster.decide(entry.value) == :yes).map(entry => entry.key)
  size_is_count(certain, items, item => roster.has(item) == :yes)
  if not roster.is_open() {
    possible =
      entries.filter(entry => roster.decide(entry.value) == :unknown).map(entry => entry.key)
    size_is_count(possible, items, item => roster.has(item) == :unknown)
  }
}

proof fn count_by_keys<T: Key + Copy + Owned>(replies: Map<T, Answer>, items: [T], wanted: Answer) {
  require items.all_distinct(item => item), every item, _ in replies { items.has(item) }
  claim replies.values().count(reply => reply == wanted)
    == items.count(item => replies.get(item) == wanted)

  size_is_count(items_with_reply(replies, wanted), items, item => replies.get(item) == wanted)
}

spec fn listed_after<T: Key + Copy + Owned>(roster: Roster<T>, changes: Map<T, Answer>) -> [T] {
  claim result.all_distinct(item => item) and result.size <= roster.listed.size + changes.size
  claim every item: T {
    result.has(item) == (roster.listed.has(item) or changes.has(item))
  }

  roster.listed.keys() + changes.keys().filter(item => not roster.listed.has(item))
}

// What's gained brings each count to what it would be after the changes.
proof fn gains_add_up<T: Key + Copy + Owned>(
  roster: Roster<T>,
  changes: Map<T, Answer>,
  items: [T],
) {
  require items.all_distinct(item => item)
  require every item: T {
    items.has(item) == (roster.listed.has(item) or changes.has(item))
  }

  claim roster.in_count + roster.gain(changes, :yes)
    == items.count(item => (changes.get(item) else roster.listed.get(item)) == :yes)
  claim roster.maybe_count + roster.gain(changes, :unknown)
    == items.count(item => (changes.get(item) else roster.listed.get(item)) == :unknown)

  gain_adds_up(roster, changes, items, :yes)
  gain_adds_up(roster, changes, items, :unknown)
}

proof fn gain_adds_up<T: Key + Copy + Owned>(
  roster: Roster<T>,
  changes: Map<T, Answer>,
  items: [T],
  wanted: Answer,
) {
  require items.all_distinct(item => item)
  require every item: T {
    items.has(item) == (roster.listed.has(item) or changes.has(item))
  }

  claim roster.listed.values().count(reply => reply == wanted) + roster.gain(changes, wanted)
    == items.count(item => (changes.get(item) else roster.listed.get(item)) == wanted)

  count_by_keys(roster.listed, items, wanted)
  count_by_keys(changes, items, wanted)
  displaced = changes.entry_list()
    .filter(entry => roster.listed.get(entry.key) == wanted)
    .map(entry => entry.key)
  size_is_count(displaced, items, item => changes.has(item) and roster.listed.get(item) == wanted)
  prove items.count(item => (changes.get(item) else roster.listed.get(item)) == wanted)
      + items.count(item => changes.has(item) and roster.listed.get(item) == wanted)
    == items.count(item => roster.listed.get(item) == wanted)
      + items.count(item => changes.get(item) == wanted)
}

// A set that would fit the replies after the changes has one of the sizes that they would make.
pub proof fn size_after_is_bounded<T: Key + Copy + Owned>(
  roster: Roster<T>,
  changes: Map<T, Answer>,
  members: Set<T>,
) {
  require every item: T {
    (changes.get(item) else roster.reply(item)).allows(members.has(item))
  }

  claim roster.reply_sizes_after(changes).has(members.size)

  items = listed_after(roster, changes)
  gains_add_up(roster, changes, items)
  certain_are_members(items, item => changes.get(item) else roster.listed.get(item), members)
  if not roster.is_told_open {
    members_are_candidates(items, item => changes.get(item) else roster.listed.get(item), members)
  }
}

proof fn certain_are_members<T: Key + Copy + Owned>(
  items: [T],
  reply_for: fn(T) -> Answer?,
  members: Set<T>,
) {
  require items.all_distinct(item => item)
  require every item: T { reply_for(item) != :yes or members.has(item) }
  claim items.count(item => reply_for(item) == :yes) <= members.size

  pigeonhole(items.filter(item => reply_for(item) == :yes), item => item, members.keys())
}

proof fn members_are_candidates<T: Key + Copy + Owned>(
  items: [T],
  reply_for: fn(T) -> Answer?,
  members: Set<T>,
) {
  require every item in members {
    items.has(item) and (reply_for(item) == :yes or reply_for(item) == :unknown)
  }

  claim members.size
    <= items.count(item => reply_for(item) == :yes)
      + items.count(item => reply_for(item) == :unknown)

  certain = items.filter(item => reply_for(item) == :yes)
  possible = items.filter(item => reply_for(item) == :unknown)
  pigeonhole(members.keys(), item => item, certain + possible)
}

// Making replies more definite never widens a roster's sizes.
pub proof fn sizes_only_narrow<T: Key + Copy + Owned>(before: Roster<T>, after: Roster<T>) {
  require every item: T {
    (before.reply(item) == :unknown or after.reply(item) == before.reply(item))
      and (after.listed.has(item) or not before.listed.has(item))
  }

  claim after.in_count >= before.in_count
  claim before.is_told_open
    or after.in_count + after.maybe_count <= before.in_count + before.maybe_count

  items = after.listed.keys()
  replies_add_up(before, items)
  replies_add_up(after, items)
  count_is_no_more(
    items,
    item => before.listed.get(item) == :yes,
    item => after.listed.get(item) == :yes,
  )
  if not before.is_told_open {
    count_is_no_more(items, item => is_candidate(after, item), item => is_candidate(before, item))
  }
}

spec fn is_candidate<T: Key + Copy + Owned>(roster: Roster<T>, item: T) -> Bool {
  roster.listed.get(item) == :yes or roster.listed.get(item) == :unknown
}

proof fn replies_add_up<T: Key + Copy + Owned>(roster: Roster<T>, items: [T]) {
  require items.all_distinct(item => item), every item, _ in roster.listed { items.has(item) }
  claim roster.in_count == items.count(item => roster.listed.get(item) == :yes)
  claim roster.in_count + roster.maybe_count == items.count(item => is_candidate(roster, item))

  count_by_keys(roster.listed, items, :yes)
  count_by_keys(roster.listed, items, :unknown)
}
