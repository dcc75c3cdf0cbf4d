// Sets that are only partly known: some members are certain, some are possible, and the size has
// limits. Questions about them are answered yes, no or unknown.
//
// Each call claims what it promises by itself. proved.stet has the laws that relate several calls.

pub module

must only panic explicitly

part proofs/partset

import ./answer as answers
import ./gather { count_ins, gather_closed, gather_open }
import ./limits as size_limits
import ./overlap {
  Overlap, difference_is_settled, intersection_is_settled, settled_sides_have_choices,
  sizes_are_sound, union_is_settled,
}
import ./roster { Roster, size_after_is_bounded, size_is_bounded, sizes_only_narrow }
import ./set_algebra {
  is_difference, is_intersection, is_union, is_union_of, members_in, size_of_result,
}

pub type Answer = answers.Answer
pub type Limits = size_limits.Limits

// A description of one finite set. It *allows* each set that the real one could turn out to be.
// It keeps what it was *told* apart from what its limits *force*, so `limits` is just as told.
pub type PartialSet<T: Key + Copy + Owned> { internal readonly roster: Roster<T>, limits: Limits }
  claim not @limits.intersection(@roster.reply_sizes()).is_empty()
  claim @roster.forced == @roster.forced_by(@limits)

// Two descriptions are equal if they list the same items, in any order, and allow the same sets.
// They may have been told different things, and so stop being equal after the same change.
pub PartialSet<T> is Equal {
  fn equals(self, other: Self) -> Bool {
    @sizes() == other.sizes()
      and @is_open() == other.is_open()
      and @roster.has_same_listed_answers(other.roster)
  }
}

// Why no set fits what has been said. It holds no item, since a caller's function couldn't then
// pass on the contradictions of two item types. `disputed_with` finds the items.
pub type Contradiction =
  // An item is both certain and excluded.
  | in_and_out
  // The set needs at least the first number of members, and can have at most the second.
  | no_size_fits(Size, Size)

pub Contradiction is Shown {
  fn text(self) -> Text {
    match self {
      :in_and_out => "an item would have to be both in the set and out of it"
      :no_size_fits(fewest, most) =>
        "the size would have to be at least {fewest} and at most {most}"
    }
  }
}

// Describes a set. If it's open, it may also have items that aren't in any of the lists. An item
// that's certain or excluded stays so if it's in `possible` too.
pub fn PartialSet.new(
  certain: [T] = [],
  possible: [T] = [],
  excluded: [T] = [],
  at_least: Size = 0,
  at_most: Size? = none,
  is_open: Bool = false,
) -> PartialSet<T> fails Contradiction {
  claim every members: Set<T> {
    fits = certain.all(item => members.has(item))
      and not excluded.any(item => members.has(item))
      and (is_open or members.all(item => certain.has(item) or possible.has(item)))
      and at_least <= members.size <= (at_most else members.size)

    fits == (succeeds and result.allows(members))
  }

  claim if succeeds {
    every item: T {
      result.lists(item) == (certain.has(item) or possible.has(item) or excluded.has(item))
    }
  }

  claim if succeeds {
    result.told_limits() == Limits { at_least, at_most }
      and result.is_told_open() == is_open
      and every item: T {
        (result.reply(item) == :yes) == certain.has(item)
          and (result.reply(item) == :no)
            == (excluded.has(item) or not is_open and not result.lists(item))
      }
  }

  claim (fails :in_and_out) == certain.any(item => excluded.has(item))
  claim if fails :no_size_fits(fewest, most) { at_least <= fewest and most < fewest }

  var roster = Roster<T>.new(is_told_open: is_open)
  roster.add_unlisted(certain, :yes)
  if excluded.any(item => roster.has(item) == :yes) { fail :in_and_out }
  roster.add_unlisted(excluded, :no)
  roster.add_unlisted(possible, :unknown)
  settled(roster, Limits { at_least, at_most })
}

// A set that's fully known.
pub fn PartialSet.exactly(items: [T]) -> PartialSet<T> {
  claim every item: T {
    result.has(item) == if items.has(item) { :yes } else { :no }
  }

  claim every item: T { result.lists(item) == items.has(item) }
  claim result.is_told_what_it_knows()

  var roster = Roster<T>.new(is_told_open: false)
  roster.add_unlisted(items, :yes)
  PartialSet { roster, limits: no_limits }
}

// A set of which nothing is known.
pub fn PartialSet.unknown() -> PartialSet<T> {
  claim every members: Set<T> { result.allows(members) }
  claim every item: T { not result.lists(item) }
  claim result.is_told_what_it_knows()

  PartialSet { roster: Roster<T>.new(is_told_open: true), limits: no_limits }
}

pub fn PartialSet.has(self, item: T) -> Answer { @roster.has(item) }

// These three give items in the order in which they were first listed.
pub fn PartialSet.certain(self) -> List<T> { @roster.items_with(:yes) }
pub fn PartialSet.possible(self) -> List<T> { @roster.items_with(:unknown) }
pub fn PartialSet.excluded(self) -> List<T> { @roster.items_with(:no) }

// Whether the item is in one of those three lists, in constant time. An open set allows the same
// sets whether or not it lists a possible item, but `close` keeps the item only if it does.
pub fn PartialSet.lists(self, item: T) -> Bool { @roster.listed.has(item) }

// Whether the set may have items that nobody has listed.
pub fn PartialSet.is_open(self) -> Bool { @roster.is_open() }

// The sizes that the set could turn out to have.
pub fn PartialSet.sizes(self) -> Limits {
  claim @roster.is_settled(result)

  @limits.intersection(@roster.reply_sizes())
}

// The next three read what the set was told, and leave out what its limits only force. A reply is
// in (:yes), out (:no) or maybe (:unknown). An unlisted item's is maybe if the set was told open,
// and otherwise out.
pub fn PartialSet.reply(self, item: T) -> Answer { @roster.reply(item) }
pub fn PartialSet.told_limits(self) -> Limits { @limits }
pub fn PartialSet.is_told_open(self) -> Bool { @roster.is_told_open }

// These two give the listed items whose reply is maybe, but which the limits have decided.
pub fn PartialSet.forced_in(self) -> List<T> { @roster.items_forced(:yes) }
pub fn PartialSet.forced_out(self) -> List<T> { @roster.items_forced(:no) }

// Whether the set could turn out to have just these members.
pub fn PartialSet.allows(self, members: Set<T>) -> Bool {
  // What's forced rules out no set that fits what was told.
  claim result == (@limits.has(members.size) and @roster.replies_allow(members)) by {
    if @roster.replies_allow(members) { size_is_bounded(@roster, members) }
  }

  @sizes().has(members.size) and @roster.allows(members)
}

// Whether nothing is left in doubt, so that the certain members are the whole set.
pub fn PartialSet.is_fully_known(self) -> Bool {
  claim if result {
    every item: T { @has(item) != :unknown }
  }

  claim result == (not @is_open() and @possible().is_empty())

  not @roster.has_doubts()
}

// Whether the set's size is within these limits.
pub fn PartialSet.has_size(self, at_least: Size = 0, at_most: Size? = none) -> Answer {
  is_within(@sizes(), at_least, at_most)
}

pub fn PartialSet.is_empty(self) -> Answer { @has_size(at_most: 0) }

pub fn PartialSet.is_subset_of(self, other: PartialSet<T>) -> Answer {
  claim every x: Set<T>, y: Set<T> {
    if @allows(x) and other.allows(y) { result.allows(y.has_all(x)) }
  }

  is_within(@overlap(other).difference_sizes(), 0, 0)
}

// Whether the two sets have a member in common.
pub fn PartialSet.overlaps(self, other: PartialSet<T>) -> Answer {
  claim every x: Set<T>, y: Set<T> {
    if @allows(x) and other.allows(y) { result.allows(x.has_any(y)) }
  } by {
    prove x.has_any(y) == (x.count(item => y.has(item)) > 0)
  }

  is_within(@overlap(other).intersection_sizes(), 1, none)
}

// Whether the two sets have the same members. `==` compares their descriptions instead.
pub fn PartialSet.is_same_as(self, other: PartialSet<T>) -> Answer {
  claim every x: Set<T>, y: Set<T> {
    if @allows(x) and other.allows(y) { result.allows(x == y) }
  }

  _ = @merge(other) catch _ { return :no }
  if @is_fully_known() and other.is_fully_known() { :yes } else { :unknown }
}

// The result of each of these three is the narrowest description that allows every set that the
// operands could produce. The operands are taken to be independent of each other.

pub fn PartialSet.union(self, other: PartialSet<T>) -> PartialSet<T> {
  claim result.sizes() == @overlap(other).union_sizes()
  claim every item: T { result.has(item) == @has(item).either(other.has(item)) }
  claim result.lists_items_of(self, other) and result.is_told_what_it_knows()
  claim every x: Set<T>, y: Set<T>, z: Set<T> {
    if @allows(x) and other.allows(y) and is_union(z, x, y) { result.allows(z) }
  } by {
    size_of_result(z, x, y)
  }

  roster = @roster.combine(other.roster, Answer.either)
  overlap = @overlap(other)
  proof union_is_settled(overlap, @roster, other.roster, roster)
  result_of(roster, overlap.union_sizes())
}

pub fn PartialSet.intersection(self, other: PartialSet<T>) -> PartialSet<T> {
  claim result.sizes() == @overlap(other).intersection_sizes()
  claim every item: T { result.has(item) == @has(item).both(other.has(item)) }
  claim result.lists_items_of(self, other) and result.is_told_what_it_knows()
  claim every x: Set<T>, y: Set<T>, z: Set<T> {
    if @allows(x) and other.allows(y) and is_intersection(z, x, y) { result.allows(z) }
  } by {
    size_of_result(z, x, y)
  }

  roster = @roster.combine(other.roster, Answer.both)
  overlap = @overlap(other)
  proof intersection_is_settled(overlap, @roster, other.roster, roster)
  result_of(roster, overlap.intersection_sizes())
}

pub fn PartialSet.difference(self, other: PartialSet<T>) -> PartialSet<T> {
  claim result.sizes() == @overlap(other).difference_sizes()
  claim every item: T { result.has(item) == @has(item).but_not(other.has(item)) }
  claim result.lists_items_of(self, other) and result.is_told_what_it_knows()
  claim every x: Set<T>, y: Set<T>, z: Set<T> {
    if @allows(x) and other.allows(y) and is_difference(z, x, y) { result.allows(z) }
  } by {
    size_of_result(z, x, y)
  }

  roster = @roster.combine(other.roster, Answer.but_not)
  overlap = @overlap(other)
  proof difference_is_settled(overlap, @roster, other.roster, roster)
  result_of(roster, overlap.difference_sizes())
}

// Unites a whole list, in about linear time. It goes by halves, since a running union would copy
// all the items so far for each set.
pub fn PartialSet.union_of(sets: [PartialSet<T>]) -> PartialSet<T> {
  claim every item: T {
    (result.has(item) == :yes) == sets.any(set => set.has(item) == :yes)
      and (result.has(item) == :no) == sets.all(set => set.has(item) == :no)
      and result.lists(item) == sets.any(set => set.lists(item))
  }

  claim result.is_told_what_it_knows()
  claim terminates
  claim every xs: [Set<T>], z: Set<T> {
    if each_allows(sets, xs) and is_union_of(z, xs) { result.allows(z) }
  } by {
    union_splits(sets, xs, z)
  }

  if sets.is_empty() { return PartialSet<T>.exactly([]) }
  if sets is [only] { return only.union(PartialSet<T>.exactly([])) }
  half = sets.size / 2

  // allow(deep-input): each call has half as many sets, so there are fewer than 60 levels.
  PartialSet.union_of(sets[..half]).union(PartialSet.union_of(sets[half..]))
}

// Describes the set that converting each member would make, and lists the new items in the order of
// the old ones. Replies, limits and openness come along, as far as they still hold when several old
// items, listed or not, may convert to the same new one. An item is certain if every such set has
// it. What's proved of this call is in laws/conversion.stet.
pub fn PartialSet.convert<T: Key + Copy + Owned, U: Key + Copy + Owned>(
  self,
  conversion: pure fn(T) -> U,
) -> PartialSet<U> {
  replies = @roster.listed.map((item, reply) => (conversion(item), reply))
  prove count_ins(replies) == @roster.in_count
  var gathered = if @is_told_open() {
    gather_open(replies, @limits)
  } else {
    gather_closed(replies, @limits)
  }

  gathered.roster.settle(gathered.limits)
  PartialSet { roster: gathered.roster, limits: gathered.limits }
}

// Pools two descriptions of the same set.
pub fn PartialSet.merge(self, other: PartialSet<T>) -> PartialSet<T> fails Contradiction {
  claim every members: Set<T> {
    (@allows(members) and other.allows(members)) == (succeeds and result.allows(members))
  }

  claim if succeeds { result.lists_items_of(self, other) }
  claim if succeeds { result.roster.keeps_answers_of(@roster) } by {
    sizes_only_narrow(@roster, result.roster)
  }

  claim if succeeds { result.roster.keeps_answers_of(other.roster) } by {
    sizes_only_narrow(other.roster, result.roster)
  }

  claim if succeeds {
    result.told_limits() == @told_limits().intersection(other.told_limits())
      and result.is_told_open() == (@is_told_open() and other.is_told_open())
      and every item: T {
        result.reply(item)
          == if other.reply(item) == :unknown { @reply(item) } else { other.reply(item) }
      }
  }

  claim (fails :in_and_out) == not @disputed_with(other).is_empty()
  claim if fails :no_size_fits(fewest, most) { most < fewest }

  if not @disputed_with(other).is_empty() { fail :in_and_out }
  settled(@roster.pool(other.roster), @limits.intersection(other.limits))
}

// The items that one description is certain of and the other excludes.
pub fn PartialSet.disputed_with(self, other: PartialSet<T>) -> List<T> {
  claim every item: T {
    result.has(item) == (@has(item) != :unknown and other.has(item) == @has(item).opposite())
  }

  @roster.denied_by(other.roster) + other.roster.denied_by(@roster)
}

// Each of the next four adds one fact, in amortized constant time. If it fails, nothing changes.
// Otherwise the fact is told, even if it was already forced.

pub fn PartialSet.include(edit self, item: T) fails Contradiction {
  claim if fails { fails :in_and_out and identical(self, old self) }
  claim if succeeds { @is_told_as_before_but(old self, item, :yes) }
  claim every members: Set<T> {
    ((old self).allows(members) and members.has(item)) == (succeeds and @allows(members))
  }

  if @has(item) == :no { fail :in_and_out }
  @roster.record(item, :yes)
  @roster.settle(@limits)
}

pub fn PartialSet.exclude(edit self, item: T) fails Contradiction {
  claim if fails { fails :in_and_out and identical(self, old self) }
  claim if succeeds { @is_told_as_before_but(old self, item, :no) }
  claim every members: Set<T> {
    ((old self).allows(members) and not members.has(item)) == (succeeds and @allows(members))
  }

  if @has(item) == :yes { fail :in_and_out }
  @roster.record(item, :no)
  @roster.settle(@limits)
}

// Adds to the limits that the set already has, so a looser one has no effect.
pub fn PartialSet.limit_size(edit self, at_least: Size = 0, at_most: Size? = none)
    fails Contradiction {
  claim if fails { identical(self, old self) }
  claim @roster.is_told_same_as(old @roster)
  claim if succeeds {
    @told_limits() == (old self).told_limits().intersection(Limits { at_least, at_most })
  }

  claim every members: Set<T> {
    ((old self).allows(members) and Limits { at_least, at_most }.has(members.size))
      == (succeeds and @allows(members))
  }

  claim if fails {
    fails :no_size_fits(fewest, most)
      and fewest == max(@sizes().at_least, at_least)
      and most == min(@sizes().at_most else fewest, at_most else fewest)
  }

  limits = @limits.intersection(Limits { at_least, at_most })
  @replace_limits(limits.at_least, limits.at_most)
}

// Says that the set has no items but those that have been listed.
pub fn PartialSet.close(edit self) fails Contradiction {
  claim if fails { identical(self, old self) }
  claim identical(@roster.listed, old @roster.listed) and @told_limits() == (old self).told_limits()
  claim if succeeds { not @is_told_open() }
  claim every members: Set<T> {
    ((old self).allows(members) and members.all(item => (old self).lists(item)))
      == (succeeds and @allows(members))
  } by {
    if (old @roster).replies_allow(members) { size_is_bounded(old @roster, members) }
  }

  claim if fails {
    fails :no_size_fits(fewest, most)
      and fewest == @sizes().at_least
      and most == @certain().size + @possible().size
  }

  check_fit(@roster.reply_sizes_if_closed(), @limits)
  @roster.close()
  @roster.settle(@limits)
}

// Unlike a fact, a change can undo what was told. If no set would fit, it fails as `new` would,
// and nothing changes.

// Gives the item this reply, whatever it had. An unlisted one is listed last, even in a closed set.
pub fn PartialSet.change_reply(edit self, item: T, reply: Answer) fails Contradiction {
  claim if fails { fails :no_size_fits(_, _) and identical(self, old self) }
  claim if succeeds { @is_told_as_before_but(old self, item, reply) }
  claim every members: Set<T> {
    fits = (old self).told_limits().has(members.size) and every each: T {
      (if each == item { reply } else { (old self).reply(each) }).allows(members.has(each))
    }

    fits == (succeeds and @allows(members))
  }

  @change_replies([(item, reply)])
}

// Only the end result has to fit, and a repeated item's last reply counts.
pub fn PartialSet.change_replies(edit self, replies: [(T, Answer)]) fails Contradiction {
  claim if fails { fails :no_size_fits(_, _) and identical(self, old self) }
  claim @told_limits() == (old self).told_limits() and @is_told_open() == (old self).is_told_open()
  claim if succeeds {
    every item: T {
      @reply(item) == (last_reply(replies, item) else (old self).reply(item))
        and @lists(item) == (last_reply(replies, item) is not none or (old self).lists(item))
    }
  }

  claim every members: Set<T> {
    fits = (old self).told_limits().has(members.size) and every item: T {
      (last_reply(replies, item) else (old self).reply(item)).allows(members.has(item))
    }

    fits == (succeeds and @allows(members))
  }

  var changes = Map<T, Answer>()
  for at, (item, reply) in replies {
    invariant every each: T { changes.get(each) == last_reply(replies[..at], each) }

    changes[item] = reply
  }

  prove every members: Set<T> {
    if every item: T {
      (changes.get(item) else @reply(item)).allows(members.has(item))
    } {
      @roster.reply_sizes_after(changes).has(members.size)
    }
  } by {
    size_after_is_bounded(@roster, changes, members)
  }

  check_fit(@roster.reply_sizes_after(changes), @limits)
  @roster.record_all(changes)
  @roster.settle(@limits)
}

// Replaces both limits, so one that's left out is removed.
pub fn PartialSet.replace_limits(edit self, at_least: Size = 0, at_most: Size? = none)
    fails Contradiction {
  claim if fails { identical(self, old self) }
  claim @roster.is_told_same_as(old @roster)
  claim if succeeds { @told_limits() == Limits { at_least, at_most } }
  claim every members: Set<T> {
    ((old @roster).replies_allow(members) and Limits { at_least, at_most }.has(members.size))
      == (succeeds and @allows(members))
  } by {
    if (old @roster).replies_allow(members) { size_is_bounded(old @roster, members) }
  }

  claim if fails {
    fails :no_size_fits(fewest, most)
      and fewest == max(@roster.reply_sizes().at_least, at_least)
      and most == min(@roster.reply_sizes().at_most else fewest, at_most else fewest)
  }

  limits = Limits { at_least, at_most }
  check_fit(@roster.reply_sizes(), limits)
  @limits = limits
  @roster.settle(limits)
}

// Says that the set may have items that nobody has listed. Those that were told out stay out.
pub fn PartialSet.reopen(edit self) {
  claim @is_told_open() and @told_limits() == (old self).told_limits()
  claim identical(@roster.listed, old @roster.listed)

  @roster.reopen()
  @roster.settle(@limits)
}

// The rest of this file is the helpers of those calls, and then the terms that their claims use.

const no_limits = Limits { at_least: 0, at_most: none }

// The description that was told these replies and limits, unless no set fits them.
fn settled<T: Key + Copy + Owned>(take roster: Roster<T>, limits: Limits) -> PartialSet<T> {
  claim if succeeds {
    result.roster.is_told_same_as(old roster) and result.limits == limits
  }

  claim every members: Set<T> {
    (limits.has(members.size) and (old roster).replies_allow(members))
      == (succeeds and result.allows(members))
  }

  prove every members: Set<T> {
    if roster.replies_allow(members) { roster.reply_sizes().has(members.size) }
  } by {
    size_is_bounded(roster, members)
  }

  check_fit(roster.reply_sizes(), limits)
  roster.settle(limits)
  PartialSet { roster, limits }
}

// Fails unless one of the sizes that the replies can make is within the limits.
fn check_fit(sizes: Limits, limits: Limits) fails Contradiction {
  common = sizes.intersection(limits)
  if common.at_most is some(most) and most < common.at_least {
    fail :no_size_fits(common.at_least, most)
  }
}

// Whether a size, which could be any of `sizes`, is within these limits.
fn is_within(sizes: Limits, at_least: Size, at_most: Size?) -> Answer {
  common = sizes.intersection(Limits { at_least, at_most })
  if common.is_empty() { :no } else if common == sizes { :yes } else { :unknown }
}

// An operation's result is told only those of its size limits that its items don't imply.
fn result_of<T: Key + Copy + Owned>(take roster: Roster<T>, sizes: Limits) -> PartialSet<T> {
  proved require roster.forced == :unknown, roster.is_settled(sizes)
  claim identical(result.roster, old roster) and result.sizes() == sizes
  claim result.is_told_what_it_knows()

  implied = roster.reply_sizes()
  limits = Limits {
    at_least: if sizes.at_least == implied.at_least { 0 } else { sizes.at_least },
    at_most: if sizes.at_most == implied.at_most { none } else { sizes.at_most },
  }

  PartialSet { roster, limits }
}

internal fn PartialSet.overlap(self, other: PartialSet<T>) -> Overlap {
  claim result.counts(@roster, other.roster)
  claim result.has_choices() by {
    settled_sides_have_choices(result, @roster, @sizes(), other.roster, other.sizes())
  }

  claim every x: Set<T>, y: Set<T> {
    if @allows(x) and other.allows(y) {
      result.has_room(x.size, y.size, x.count(item => y.has(item)))
    }
  } by {
    sizes_are_sound(result, @roster, @sizes(), other.roster, other.sizes(), x, y)
  }

  Overlap.new(@roster, @sizes(), other.roster, other.sizes())
}

spec fn PartialSet.lists_items_of(self, a: PartialSet<T>, b: PartialSet<T>) -> Bool {
  every item: T { @lists(item) == (a.lists(item) or b.lists(item)) }
}

// Whether nothing is only forced, and the set was told just the limits that its items don't imply.
spec fn PartialSet.is_told_what_it_knows(self) -> Bool {
  Limits { at_least, at_most } = @sizes()
  fewest = @roster.certain_count()
  is_most_implied =
    not @is_open() and at_most is some(most) and most == fewest + @roster.possible_count()

  @told_limits().at_least == (if at_least > fewest { at_least } else { 0 })
    and @told_limits().at_most == (if is_most_implied { none } else { at_most })
    and @is_told_open() == @is_open()
    and every item: T { @reply(item) == @has(item) }
}

// Whether each description allows the set in the same place.
spec fn each_allows<T: Key + Copy + Owned>(sets: [PartialSet<T>], xs: [Set<T>]) -> Bool {
  xs.size == sets.size and every at, set in sets { set.allows(xs[at]) }
}

// The last of these replies that names the item, if any does.
spec fn last_reply<T: Key + Copy + Owned>(replies: [(T, Answer)], item: T) -> Answer? {
  (last_item, reply) = replies.last() else return none
  if last_item == item { reply } else { last_reply(replies[..replies.size - 1], item) }
}

// Whether the item is listed with this reply, and all else that was told is as it was.
spec fn PartialSet.is_told_as_before_but(
  self,
  before: PartialSet<T>,
  item: T,
  reply: Answer,
) -> Bool {
  @told_limits() == before.told_limits()
    and @is_told_open() == before.is_told_open()
    and every each: T {
      @reply(each) == (if each == item { reply } else { before.reply(each) })
        and @lists(each) == (each == item or before.lists(each))
    }
}
