part of roster

// An allowed set's size is among the roster's sizes, and at either end there's only one such set.
pub proof fn size_is_bounded<T: Key + Copy + Owned>(roster: Roster<T>, members: Set<T>) {
  require roster.allows(members)
  claim roster.sizes().has(members.size)
  claim if members.all(item => roster.listed.has(item)) {
    roster.sizes_if_closed().has(members.size)
  }

  claim if members.size == roster.certain_count {
    every item in members { roster.has(item) == :yes }
  }

  claim if not roster.is_open and members.size == roster.certain_count + roster.possible_count {
    every item: T { members.has(item) == (roster.has(item) != :no) }
  }

  entries = roster.listed.entry_list()
  certain = entries.filter(entry => entry.value == :yes)
  prove certain.size == roster.certain_count
  pigeonhole(certain, entry => entry.key, members.keys())
  if members.all(item => roster.listed.has(item)) {
    candidates = entries.filter(entry => entry.value != :no).map(entry => entry.key)
    prove candidates.size == roster.certain_count + roster.possible_count
    prove every item: T {
      candidates.has(item) == (roster.listed.has(item) and roster.has(item) != :no)
    }

    pigeonhole(members.keys(), item => item, candidates)
  }
}
