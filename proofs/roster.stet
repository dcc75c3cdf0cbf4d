part of roster

// A set that fits the replies has one of the roster's sizes, and at either end there's only one.
pub proof fn size_is_bounded<T: Key + Copy + Owned>(roster: Roster<T>, members: Set<T>) {
  require roster.replies_allow(members)
  claim roster.sizes().has(members.size)
  claim if members.all(item => roster.listed.has(item)) {
    roster.sizes_if_closed().has(members.size)
  }

  claim if members.size == roster.in_count {
    every item in members { roster.reply(item) == :yes }
  }

  claim if not roster.is_told_open and members.size == roster.in_count + roster.maybe_count {
    every item: T { members.has(item) == (roster.reply(item) != :no) }
  }

  entries = roster.listed.entry_list()
  certain = entries.filter(entry => entry.value == :yes)
  prove certain.size == roster.in_count
  pigeonhole(certain, entry => entry.key, members.keys())
  if members.all(item => roster.listed.has(item)) {
    candidates = entries.filter(entry => entry.value != :no).map(entry => entry.key)
    prove candidates.size == roster.in_count + roster.maybe_count
    prove every item: T {
      candidates.has(item) == (roster.listed.has(item) and roster.reply(item) != :no)
    }

    pigeonhole(members.keys(), item => item, candidates)
  }
}

// A list of distinct items can be counted by picking them out of any longer one.
pub proof fn size_is_count<T: Key + Copy + Owned>(
  part: [T],
  whole: [T],
  is_in_part: fn(T) -> Bool,
) {
  require part.all_distinct(item => item), whole.all_distinct(item => item)
  require every item: T { part.has(item) == (whole.has(item) and is_in_part(item)) }
  claim part.size == whole.count(is_in_part)

  pigeonhole(part, item => item, whole.filter(is_in_part))
  pigeonhole(whole.filter(is_in_part), item => item, part)
}

// A roster's counts are the same over any list that has each of its listed items once.
pub proof fn counts_over<T: Key + Copy + Owned>(roster: Roster<T>, items: [T]) {
  require items.all_distinct(item => item), every item, _ in roster.listed { items.has(item) }
  claim roster.certain_count() == items.count(item => roster.has(item) == :yes)
  claim if not roster.is_open() {
    roster.possible_count() == items.count(item => roster.has(item) == :unknown)
  }

  entries = roster.listed.entry_list()
  certain = entries.filter(entry => roster.decide(entry.value) == :yes).map(entry => entry.key)
  size_is_count(certain, items, item => roster.has(item) == :yes)
  if not roster.is_open() {
    possible =
      entries.filter(entry => roster.decide(entry.value) == :unknown).map(entry => entry.key)
    size_is_count(possible, items, item => roster.has(item) == :unknown)
  }
}
