// What's known about each item on its own, without regard to limits on size.

part proofs/roster

import ./answer { Answer }
import ./limits { Limits }

// Items that aren't listed may be members if the roster is open, and otherwise aren't. The counts
// are kept so that recording one answer takes constant time.
pub type Roster<T: Key + Copy + Owned> {
  pub readonly listed: Map<T, Answer>,
  pub readonly is_open: Bool,
  pub readonly certain_count: Size,
  pub readonly possible_count: Size,
}
  claim @certain_count == @listed.values().count(answer => answer == :yes)
  claim @possible_count == @listed.values().count(answer => answer == :unknown)

pub fn Roster.new(is_open: Bool) -> Roster<T> {
  Roster { listed: Map(), is_open, certain_count: 0, possible_count: 0 }
}

pub fn Roster.has(self, item: T) -> Answer { @listed.get(item) else @has_unlisted() }

// The answer for any one item that isn't listed.
pub fn Roster.has_unlisted(self) -> Answer {
  if @is_open { :unknown } else { :no }
}

pub fn Roster.has_doubts(self) -> Bool { @is_open or @possible_count > 0 }

// Only the claims about the counts show that a sum fits. An importer checks generic code again
// without them, and couldn't be released, so the sum has to be in a function that isn't generic.
fn add_count(count: Size, change: Int) -> Size {
  proved require 0 <= count + change <= Size.largest()

  count + change
}

pub fn Roster.items_with(self, wanted: Answer) -> List<T> {
  claim result.size == @listed.values().count(answer => answer == wanted)
  claim result.all_distinct(item => item)
  claim every item: T {
    result.has(item) == (@listed.has(item) and @has(item) == wanted)
  }

  @listed.filter_map((item, answer) => if answer == wanted { item } else { none })
}

// The sizes from leaving every doubtful item out to letting them all in.
pub fn Roster.sizes(self) -> Limits {
  if @is_open { Limits { at_least: @certain_count, at_most: none } } else { @sizes_if_closed() }
}

pub fn Roster.sizes_if_closed(self) -> Limits {
  Limits { at_least: @certain_count, at_most: add_count(@certain_count, @possible_count) }
}

// The limits have at least one size, and only ones that the roster can reach. If any item is in
// doubt, they leave room to add it to the certain members, and can also be met without it.
pub spec fn Roster.is_settled(self, limits: Limits) -> Bool {
  candidates = @certain_count + @possible_count
  is_reachable = @is_open or limits.at_most is some(most) and most <= candidates
  can_add = limits.at_most != @certain_count
  can_omit = @is_open or limits.at_least < candidates

  limits.spans(limits.at_least)
    and @certain_count <= limits.at_least
    and is_reachable
    and (not @has_doubts() or can_add and can_omit)
}

pub fn Roster.allows(self, members: Set<T>) -> Bool {
  claim result == every item: T { @has(item).allows(members.has(item)) }

  members.all(item => @has(item) != :no)
    and @listed.all((item, answer) => answer != :yes or members.has(item))
}

// The items that are certain here and that the other roster excludes.
pub fn Roster.denied_by(self, other: Roster<T>) -> List<T> {
  @items_with(:yes).filter(item => other.has(item) == :no)
}

// Lists an item with this answer, in place of any that it had.
pub fn Roster.record(edit self, item: T, answer: Answer) {
  claim @is_open == old @is_open and @listed.get(item) == answer
  claim every other: T {
    other == item or @listed.get(other) == (old @listed).get(other)
  }

  previous = @listed.put(item, answer)
  @certain_count = add_count(@certain_count, Int(answer == :yes) - Int(previous == :yes))
  @possible_count = add_count(@possible_count, Int(answer == :unknown) - Int(previous == :unknown))
}

// Gives this answer to those of the items that aren't listed yet.
pub fn Roster.add_unlisted(edit self, items: [T], answer: Answer) {
  claim @is_open == old @is_open
  claim every item: T {
    @listed.get(item)
      == ((old @listed).get(item) else if items.has(item) { some(answer) } else { none })
  }

  for item in items {
    if not @listed.has(item) { @record(item, answer) }
  }
}

pub fn Roster.close(edit self) { @is_open = false }

// The next two visit every listed item. Each needs a doubt and leaves none, so a set pays for one
// of them only once, which keeps adding a fact to constant time, amortized.

// Makes every listed item that's in doubt certain.
internal fn Roster.include_possible(edit self) {
  require not @is_open
  proved require @has_doubts()
  claim not @has_doubts() and @lists_same_as(old self)
  claim every item: T {
    @has(item) == if (old self).has(item) == :no { :no } else { :yes }
  }

  for _, edit answer in @listed {
    if answer == :unknown { answer = :yes }
  }

  @certain_count = add_count(@certain_count, @possible_count)
  @possible_count = 0
}

// Excludes every item that's in doubt, whether it's listed or not.
internal fn Roster.exclude_doubtful(edit self) {
  proved require @has_doubts()
  claim not @has_doubts() and @lists_same_as(old self)
  claim every item: T {
    @has(item) == if (old self).has(item) == :yes { :yes } else { :no }
  }

  for _, edit answer in @listed {
    if answer == :unknown { answer = :no }
  }

  @possible_count = 0
  @is_open = false
}

// The items that either roster lists, once each.
pub fn Roster.listed_with(self, other: Roster<T>) -> List<T> {
  claim result.all_distinct(item => item)
  claim every item: T {
    result.has(item) == (@listed.has(item) or other.listed.has(item))
  }

  @listed.keys() + other.listed.keys().filter(item => not @listed.has(item))
}

// Lists the items of both rosters, and gives every item the answer that the rule makes of its two.
pub fn Roster.combine(
  self,
  other: Roster<T>,
  rule: pure fn(Answer, Answer) -> Answer,
) -> Roster<T> {
  require rule(@has_unlisted(), other.has_unlisted()) != :yes
  claim result.is_combination(self, other, rule)

  var combined = Roster<T>.new(is_open: rule(@has_unlisted(), other.has_unlisted()) == :unknown)
  items = @listed_with(other)
  for at, item in items {
    invariant every done: T {
      combined.listed.get(done)
        == if items[..at].has(done) { rule(@has(done), other.has(done)) } else { none }
    }

    combined.record(item, rule(@has(item), other.has(item)))
  }

  combined
}

pub spec fn Roster.is_combination(
  self,
  left: Roster<T>,
  right: Roster<T>,
  rule: fn(Answer, Answer) -> Answer,
) -> Bool {
  @has_unlisted() == rule(left.has_unlisted(), right.has_unlisted()) and every item: T {
    @has(item) == rule(left.has(item), right.has(item))
      and @listed.has(item) == (left.listed.has(item) or right.listed.has(item))
  }
}

// Every yes and every no of the earlier roster still stands.
pub spec fn Roster.keeps_answers_of(self, earlier: Roster<T>) -> Bool {
  every item: T {
    earlier.has(item) == :unknown or @has(item) == earlier.has(item)
  }
}

pub spec fn Roster.lists_same_as(self, other: Roster<T>) -> Bool {
  every item: T { @listed.has(item) == other.listed.has(item) }
}
