// Each item's reply, and what's known about it once the limits on size have had their say.

part proofs/roster

import ./answer { Answer }
import ./limits { Limits }
import ./proofs/counting { count_is_no_more, size_is_count }

// A *reply* is what the roster was told about an item: in (:yes), out (:no) or maybe (:unknown).
// Limits treat every maybe alike, so what they force is kept once, and no reply is overwritten.
// That and the counts let a reply change in constant time.
pub type Roster<T: Key + Copy + Owned> {
  pub readonly listed: Map<T, Answer>,
  pub readonly is_told_open: Bool,
  pub readonly in_count: Size,
  pub readonly maybe_count: Size,
  pub readonly forced: Answer,
}
  claim @in_count == @listed.values().count(reply => reply == :yes)
  claim @maybe_count == @listed.values().count(reply => reply == :unknown)
  // Forcing in every unlisted item would make the set endless.
  claim not (@is_told_open and @forced == :yes)

pub fn Roster.new(is_told_open: Bool) -> Roster<T> {
  Roster { listed: Map(), is_told_open, in_count: 0, maybe_count: 0, forced: :unknown }
}

pub fn Roster.reply(self, item: T) -> Answer {
  @listed.get(item) else if @is_told_open { :unknown } else { :no }
}

// The answer for an item that has this reply.
pub fn Roster.decide(self, reply: Answer) -> Answer { more_definite(reply, @forced) }

fn more_definite(a: Answer, b: Answer) -> Answer {
  if a == :unknown { b } else { a }
}

pub fn Roster.has(self, item: T) -> Answer { @decide(@reply(item)) }

// The answer for any one item that isn't listed.
pub fn Roster.has_unlisted(self) -> Answer {
  if @is_open() { :unknown } else { :no }
}

pub fn Roster.is_open(self) -> Bool { @is_told_open and @forced == :unknown }

pub fn Roster.certain_count(self) -> Size {
  if @forced == :yes { add_count(@in_count, @maybe_count) } else { @in_count }
}

pub fn Roster.possible_count(self) -> Size {
  if @forced == :unknown { @maybe_count } else { 0 }
}

pub fn Roster.has_doubts(self) -> Bool { @is_open() or @possible_count() > 0 }

// Only the claims about the counts show that a sum fits. An importer checks generic code again
// without them, and couldn't be released, so the sum has to be in a function that isn't generic.
internal fn add_count(count: Size, change: Int) -> Size {
  proved require 0 <= count + change <= Size.largest()

  count + change
}

pub fn Roster.items_with(self, wanted: Answer) -> List<T> {
  claim result.size == @listed.values().count(reply => @decide(reply) == wanted)
  claim result.all_distinct(item => item)
  claim every item: T {
    result.has(item) == (@listed.has(item) and @has(item) == wanted)
  }

  @listed.filter_map((item, reply) => if @decide(reply) == wanted { item } else { none })
}

pub fn Roster.items_forced(self, wanted: Answer) -> List<T> {
  if @forced != wanted { return [] }
  @listed.filter_map((item, reply) => if reply == :unknown { item } else { none })
}

// The sizes that the replies alone can make, from leaving every maybe out to letting them all in.
// Unlike `PartialSet.sizes`, these ignore the limits.
pub fn Roster.reply_sizes(self) -> Limits { sizes_of(@in_count, @maybe_count, @is_told_open) }

pub fn Roster.reply_sizes_if_closed(self) -> Limits {
  sizes_of(@in_count, @maybe_count, is_told_open: false)
}

// The sizes if these replies were recorded. It only visits the changes.
pub fn Roster.reply_sizes_after(self, changes: Map<T, Answer>) -> Limits {
  proof gains_add_up(self, changes, listed_after(self, changes))
  sizes_of(
    add_count(@in_count, @gain(changes, :yes)),
    add_count(@maybe_count, @gain(changes, :unknown)),
    @is_told_open,
  )
}

// How many more listed items would have this reply after the changes.
fn Roster.gain(self, changes: Map<T, Answer>, wanted: Answer) -> Int {
  changes.count((_, reply) => reply == wanted)
    - changes.count((item, _) => @listed.get(item) == wanted)
}

fn sizes_of(in_count: Size, maybe_count: Size, is_told_open: Bool) -> Limits {
  proved require in_count + maybe_count <= Size.largest()

  at_most: Size? = if is_told_open { none } else { add_count(in_count, maybe_count) }
  Limits { at_least: in_count, at_most }
}

// What these limits make of every maybe, listed or not.
pub fn Roster.forced_by(self, limits: Limits) -> Answer {
  if not @is_told_open and @maybe_count == 0 {
    :unknown
  } else if limits.at_most == @in_count {
    :no
  } else if @reply_sizes().at_most == limits.at_least {
    :yes
  } else {
    :unknown
  }
}

// Forces what these limits do, in place of whatever was forced before.
pub fn Roster.settle(edit self, limits: Limits) { @forced = @forced_by(limits) }

// The limits have at least one size, and only ones that the roster can reach. If any item is in
// doubt, they leave room to add it to the certain members, and can also be met without it.
pub spec fn Roster.is_settled(self, limits: Limits) -> Bool {
  candidates = @certain_count() + @possible_count()
  is_reachable = @is_open() or limits.at_most is some(most) and most <= candidates
  can_add = limits.at_most != @certain_count()
  can_omit = @is_open() or limits.at_least < candidates

  limits.spans(limits.at_least)
    and @certain_count() <= limits.at_least
    and is_reachable
    and (not @has_doubts() or can_add and can_omit)
}

pub fn Roster.allows(self, members: Set<T>) -> Bool {
  claim result == every item: T { @has(item).allows(members.has(item)) }

  members.all(item => @has(item) != :no)
    and @listed.all((item, reply) => @decide(reply) != :yes or members.has(item))
}

pub spec fn Roster.replies_allow(self, members: Set<T>) -> Bool {
  every item: T { @reply(item).allows(members.has(item)) }
}

// Whether both rosters list the same items, with the same answers.
pub fn Roster.has_same_listed_answers(self, other: Roster<T>) -> Bool {
  @listed.size == other.listed.size
    and @listed.all(
      (item, reply) => other.listed.get(item) is some(theirs)
        and other.decide(theirs) == @decide(reply)
    )
}

// The items that are certain here and that the other roster excludes.
pub fn Roster.denied_by(self, other: Roster<T>) -> List<T> {
  @items_with(:yes).filter(item => other.has(item) == :no)
}

// Lists an item with this reply, in place of any that it had.
pub fn Roster.record(edit self, item: T, reply: Answer) {
  claim @is_told_open == old @is_told_open and @listed.get(item) == reply
  claim every other: T {
    other == item or @listed.get(other) == (old @listed).get(other)
  }

  previous = @listed.put(item, reply)
  @in_count = add_count(@in_count, Int(reply == :yes) - Int(previous == :yes))
  @maybe_count = add_count(@maybe_count, Int(reply == :unknown) - Int(previous == :unknown))
}

pub fn Roster.record_all(edit self, changes: Map<T, Answer>) {
  claim @is_told_open == old @is_told_open
  claim every item: T {
    @listed.get(item) == (changes.get(item) else (old @listed).get(item))
  }

  claim @reply_sizes() == (old self).reply_sizes_after(changes) by {
    gains_add_up(old self, changes, @listed.keys())
    count_by_keys(@listed, @listed.keys(), :yes)
    count_by_keys(@listed, @listed.keys(), :unknown)
  }

  for item, reply in changes {
    invariant every each: T {
      @listed.get(each)
        == if changes.has(each) and not _rest.has(each) {
          changes.get(each)
        } else {
          (old @listed).get(each)
        }
    }

    @record(item, reply)
  }
}

// Gives this reply to those of the items that aren't listed yet.
pub fn Roster.add_unlisted(edit self, items: [T], reply: Answer) {
  claim @is_told_open == old @is_told_open
  claim every item: T {
    @listed.get(item)
      == ((old @listed).get(item) else if items.has(item) { some(reply) } else { none })
  }

  for item in items {
    if not @listed.has(item) { @record(item, reply) }
  }
}

pub fn Roster.close(edit self) { @is_told_open = false }

// Unlisted items could now make up the number, so nothing stays forced in. The caller's `settle`
// would see to that too, but Roster's last claim has to hold as soon as this returns.
pub fn Roster.reopen(edit self) {
  @is_told_open = true
  if @forced == :yes { @forced = :unknown }
}

// The items that either roster lists, once each.
pub fn Roster.listed_with(self, other: Roster<T>) -> List<T> {
  claim result.all_distinct(item => item)
  claim every item: T {
    result.has(item) == (@listed.has(item) or other.listed.has(item))
  }

  @listed.keys() + other.listed.keys().filter(item => not @listed.has(item))
}

fn Roster.of(items: [T], is_told_open: Bool, reply_for: pure fn(T) -> Answer) -> Roster<T> {
  claim result.is_told_open == is_told_open and result.forced == :unknown
  claim every item: T {
    result.listed.get(item) == if items.has(item) { reply_for(item) } else { none }
  }

  var roster = Roster<T>.new(is_told_open)
  for item in items { roster.record(item, reply_for(item)) }

  roster
}

// Lists the items of both rosters, each with the more definite of its two replies.
pub fn Roster.pool(self, other: Roster<T>) -> Roster<T> {
  Roster.of(
    @listed_with(other),
    @is_told_open and other.is_told_open,
    item => more_definite(@reply(item), other.reply(item)),
  )
}

// Lists the items of both rosters, and gives every item the reply that the rule makes of its two
// answers.
pub fn Roster.combine(
  self,
  other: Roster<T>,
  rule: pure fn(Answer, Answer) -> Answer,
) -> Roster<T> {
  require rule(@has_unlisted(), other.has_unlisted()) != :yes
  claim result.is_combination(self, other, rule) and result.forced == :unknown

  Roster.of(
    @listed_with(other),
    rule(@has_unlisted(), other.has_unlisted()) == :unknown,
    item => rule(@has(item), other.has(item)),
  )
}

pub spec fn Roster.is_combination(
  self,
  left: Roster<T>,
  right: Roster<T>,
  rule: fn(Answer, Answer) -> Answer,
) -> Bool {
  @has_unlisted() == rule(left.has_unlisted(), right.has_unlisted()) and every item: T {
    @has(item) == rule(left.has(item), right.has(item))
      and @listed.has(item) == (left.listed.has(item) or right.listed.has(item))
  }
}

// Every yes and every no of the earlier roster still stands.
pub spec fn Roster.keeps_answers_of(self, earlier: Roster<T>) -> Bool {
  every item: T {
    earlier.has(item) == :unknown or @has(item) == earlier.has(item)
  }
}

// The same replies in the same order, and the same openness.
pub spec fn Roster.is_told_same_as(self, other: Roster<T>) -> Bool {
  identical(@listed, other.listed) and @is_told_open == other.is_told_open
}
