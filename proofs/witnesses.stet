// Builds *witnesses*: sets that fit a roster, and so show that such sets exist. Only proofs use
// this. They're SpecSets, since a size limit can be far more than a real Set holds.

import ../limits { Limits }
import ../roster { Roster }

// The same as `Roster.allows`, for a set of any size.
pub spec fn agrees(roster: Roster<Int>, members: SpecSet<Int>) -> Bool {
  every item: Int { roster.has(item).allows(members.has(item)) }
}

pub spec fn meets(roster: Roster<Int>, limits: Limits, members: SpecSet<Int>) -> Bool {
  limits.spans(members.size()) and agrees(roster, members)
}

pub spec fn some_of(pool: SpecSet<Int>, size: Int) -> SpecSet<Int> {
  opaque

  require 0 <= size <= pool.size()
  claim result.size() == size and every item: Int { pool.has(item) or not result.has(item) }

  SpecSet.of(pool.keys()[..size])
}

pub spec fn joined(a: SpecSet<Int>, b: SpecSet<Int>) -> SpecSet<Int> {
  opaque

  require every item: Int { not (a.has(item) and b.has(item)) }
  claim result.size() == a.size() + b.size()
  claim every item: Int { result.has(item) == (a.has(item) or b.has(item)) }

  prove not a.has_any(b)

  a.union(b)
}

pub spec fn without_all(whole: SpecSet<Int>, part: SpecSet<Int>) -> SpecSet<Int> {
  opaque

  require every item: Int { whole.has(item) or not part.has(item) }
  claim result.size() == whole.size() - part.size()
  claim every item: Int { result.has(item) == (whole.has(item) and not part.has(item)) }

  prove whole.intersection(part).same_as(part)

  whole.difference(part)
}

// There are so many Ints that any list leaves plenty out.
pub spec fn strangers(listed: [Int], count: Int) -> SpecSet<Int> {
  opaque

  require 0 <= count <= 1 << 60, listed.size <= 1 << 60
  claim result.size() == count and every item: Int { not (result.has(item) and listed.has(item)) }

  numbers = SpecSet.of(range_list(0, count + listed.size))
  prove numbers.intersection(SpecSet.of(listed)).size() <= listed.size by {
    prove SpecSet.of(listed).has_all(numbers.intersection(SpecSet.of(listed)))
  }

  some_of(numbers.difference(SpecSet.of(listed)), count)
}

pub spec fn certain_members(roster: Roster<Int>) -> SpecSet<Int> {
  opaque

  claim result.size() == roster.certain_count()
  claim every item: Int { result.has(item) == (roster.has(item) == :yes) }

  entries = roster.listed.entry_list()
  SpecSet.of(entries.filter(entry => roster.decide(entry.value) == :yes).map(entry => entry.key))
}

// More than any limit on size can ask for.
const plenty = 1 << 57

// All of a closed roster's doubtful items, or plenty of an open one's.
spec fn doubtful_pool(roster: Roster<Int>) -> SpecSet<Int> {
  opaque

  claim result.size() == if roster.is_open() { plenty } else { Int(roster.possible_count()) }
  claim every item: Int { roster.has(item) == :unknown or not result.has(item) }
  claim roster.is_open() or every item: Int { result.has(item) == (roster.has(item) == :unknown) }

  entries = roster.listed.entry_list()
  if roster.is_open() { return strangers(entries.map(entry => entry.key), plenty) }
  SpecSet.of(
    entries.filter(entry => roster.decide(entry.value) == :unknown).map(entry => entry.key)
  )
}

pub spec fn doubtful_item(roster: Roster<Int>) -> Int {
  opaque

  require roster.has_doubts()
  claim Int.min_value() <= result <= Int.max_value() and roster.has(result) == :unknown

  doubtful_pool(roster).keys()[0]
}

pub spec fn witness_of_size(roster: Roster<Int>, limits: Limits, size: Int) -> SpecSet<Int> {
  opaque

  require roster.is_settled(limits), limits.spans(size), size <= plenty
  claim agrees(roster, result) and result.size() == size

  joined(certain_members(roster), some_of(doubtful_pool(roster), size - roster.certain_count()))
}

// A set that has the item, or one that doesn't, wherever the roster leaves room for that.
pub spec fn witness_for_item(
  roster: Roster<Int>,
  limits: Limits,
  item: Int,
  is_member: Bool,
) -> SpecSet<Int> {
  opaque

  require roster.is_settled(limits), roster.has(item).allows(is_member)
  claim agrees(roster, result) and limits.spans(result.size()) and result.has(item) == is_member

  if roster.has(item) != :unknown { return witness_of_size(roster, limits, limits.at_least) }
  start = if is_member { certain_members(roster).with_key(item) } else { certain_members(roster) }
  others = doubtful_pool(roster).without(item)
  joined(start, some_of(others, max(limits.at_least - start.size(), 0)))
}
