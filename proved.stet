// Laws that relate several calls. This file is only here for its proofs, and users can't import it.

part proofs/conversion

import ./proofs/witnesses {
  doubtful_item, witness_for_item, witness_of_size, joined, some_of, strangers,
}
import ./gather { can_come_from, count_others, gathered_roster }
import ./overlap {
  difference_sizes_are_reached, intersection_sizes_are_reached, union_sizes_are_reached,
}
import ./partset { Answer, Limits, PartialSet }
import ./proofs/counting { size_is_count }
import ./roster {
  Roster, candidates_of, counts_over, items_with_reply, size_is_bounded, sizes_only_narrow,
}

// The other claims are worded in terms of `allows`, so this one says what that means.
pub proof fn allows_just_what_fits(set: PartialSet<Int>, members: Set<Int>) {
  spec size_fits = set.sizes().at_least <= members.size <= (set.sizes().at_most else members.size)
  spec items_fit = every item: Int {
    set.has(item) != if members.has(item) { :no } else { :yes }
  }

  claim set.allows(members) == (size_fits and items_fit)
}

// The three lists say what `has` does, once for each item, and `is_open` speaks for all the others.
pub proof fn lists_agree_with_has(set: PartialSet<Int>, item: Int) {
  claim (set.certain() + set.possible() + set.excluded()).all_distinct(each => each)
  claim (set.certain() + set.possible() + set.excluded()).has(item) == set.lists(item)
  claim set.has(item)
    == if set.certain().has(item) {
      :yes
    } else if set.excluded().has(item) {
      :no
    } else if set.possible().has(item) or set.is_open() {
      :unknown
    } else {
      :no
    }
}

// An item is forced just if it's listed, its reply is maybe, and it isn't in doubt. Any other reply
// is the item's answer.
pub proof fn forced_items_are_decided_maybes(set: PartialSet<Int>, item: Int) {
  spec is_maybe = set.lists(item) and set.reply(item) == :unknown
  claim set.forced_in().has(item) == (is_maybe and set.has(item) == :yes)
  claim set.forced_out().has(item) == (is_maybe and set.has(item) == :no)
  claim set.reply(item) == :unknown or set.has(item) == set.reply(item)
  claim set.lists(item) or set.reply(item) == if set.is_told_open() { :unknown } else { :no }
}

// How a description got there makes no difference, since any other that's told the same agrees.
pub proof fn answers_follow_from_what_is_told(a: PartialSet<Int>, b: PartialSet<Int>) {
  require a.told_limits() == b.told_limits(), a.is_told_open() == b.is_told_open()
  require every item: Int {
    a.lists(item) == b.lists(item) and a.reply(item) == b.reply(item)
  }

  claim every item: Int { a.has(item) == b.has(item) }
  claim a.sizes() == b.sizes() and a.is_open() == b.is_open()
  claim a.is_fully_known() == b.is_fully_known()

  sizes_only_narrow(a.roster, b.roster)
  sizes_only_narrow(b.roster, a.roster)
  counts_over(a.roster, a.roster.listed.keys())
  counts_over(b.roster, a.roster.listed.keys())
}

// The claims about questions are worded in terms of `Answer.allows`, so this says what that means.
pub proof fn only_unknown_allows_both(answer: Answer) {
  claim answer.allows(true) == (answer != :no) and answer.allows(false) == (answer != :yes)
}

// What this adds to `every_size_can_be_met` is that a closed description's sets aren't too large to
// build, so that `allows` itself accepts one of each size.
pub fn closed_sizes_are_met_by_real_sets(set: PartialSet<Int>, size: Size) -> Set<Int> {
  require not set.is_open(), set.sizes().has(size)
  claim never panics
  claim set.allows(result) and result.size == size

  certain = set.certain()
  Set.of(certain + set.possible()[..size - certain.size])
}

// An item stays in doubt only while either reply would be accepted.
pub fn doubt_can_go_either_way(set: PartialSet<Int>, item: Int) -> Bool {
  require set.has(item) == :unknown
  claim succeeds and result

  var with_item = copy set, without_item = copy set
  with_item.include(item)
  without_item.exclude(item)
  with_item.has(item) == :yes and without_item.has(item) == :no
}

// Nobody loses by a change of mind that's taken back: that's accepted, and every answer returns.
pub fn change_can_be_undone(set: PartialSet<Int>, item: Int, reply: Answer) -> PartialSet<Int> {
  require (set.certain() + set.possible() + set.excluded()).has(item)
  claim every members: Set<Int> {
    if set.allows(members) { succeeds }
  }

  claim if succeeds {
    result.sizes() == set.sizes() and every each: Int { result.has(each) == set.has(each) }
  }

  var changed = copy set
  changed.change_reply(item, reply) catch _ { return changed }
  changed.change_reply(item, set.reply(item))
  proof answers_follow_from_what_is_told(changed, set)
  changed
}

// The same as `allows`, for a set of any size. A limit can be far more than a real Set holds.
spec fn fits(set: PartialSet<Int>, members: SpecSet<Int>) -> Bool {
  set.sizes().spans(members.size()) and every item: Int { set.has(item).allows(members.has(item)) }
}

pub proof fn fits_means_allows(set: PartialSet<Int>, members: Set<Int>) {
  claim fits(set, SpecSet.of(members.keys())) == set.allows(members)
}

// No description hides a contradiction, even if it's open: a set of each of its sizes fits it.
pub proof fn every_size_can_be_met(set: PartialSet<Int>, size: Size) {
  claim set.sizes().spans(set.sizes().at_least)
  claim set.sizes().spans(size)
      == any members: SpecSet<Int> { fits(set, members) and members.size() == size } by {
    if set.sizes().spans(size) {
      prove fits(set, witness_of_size(set.roster, set.sizes(), size))
    }
  }
}

// Incompatible descriptions are reported as a contradiction: if a merge succeeds, a set fits both.
pub fn merge_hides_no_contradiction(a: PartialSet<Int>, b: PartialSet<Int>) -> PartialSet<Int> {
  claim if succeeds {
    any members: SpecSet<Int> { fits(a, members) and fits(b, members) }
  }

  both = a.merge(b)
  spec common = witness_of_size(both.roster, both.sizes(), both.sizes().at_least)
  proof sizes_only_narrow(a.roster, both.roster)
  proof sizes_only_narrow(b.roster, both.roster)
  prove a.sizes().spans(common.size()) and b.sizes().spans(common.size())
  prove fits(a, common) and fits(b, common)
  both
}

// An answer leaves room for a truth just if some set bears it out. So "unknown" can go either way.
pub proof fn has_is_exact(set: PartialSet<Int>, item: Int, truth: Bool) {
  claim set.has(item).allows(truth)
    == any members: SpecSet<Int> { fits(set, members) and members.has(item) == truth }

  if set.has(item).allows(truth) {
    prove fits(set, witness_for_item(set.roster, set.sizes(), item, truth))
  }
}

pub proof fn has_size_is_exact(set: PartialSet<Int>, asked: Limits, truth: Bool) {
  claim set.has_size(asked.at_least, asked.at_most).allows(truth)
    == any members: SpecSet<Int> { fits(set, members) and asked.spans(members.size()) == truth }

  fewest = set.sizes().at_least
  size: Int = if truth {
    max(fewest, asked.at_least)
  } else if asked.spans(fewest) {
    (asked.at_most else 0) + 1
  } else {
    fewest
  }

  if set.has_size(asked.at_least, asked.at_most).allows(truth) {
    prove fits(set, witness_of_size(set.roster, set.sizes(), size))
  }
}

pub proof fn is_empty_is_exact(set: PartialSet<Int>, truth: Bool) {
  claim set.is_empty().allows(truth)
    == any members: SpecSet<Int> { fits(set, members) and (members.size() == 0) == truth }

  has_size_is_exact(set, Limits { at_least: 0, at_most: 0 }, truth)
}

// A description that allows every result of an operation can't be narrower than this: some results
// reach each of its limits, and some bear out whatever it leaves room for about an item.
spec fn is_narrowest(
  set: PartialSet<Int>,
  a: PartialSet<Int>,
  b: PartialSet<Int>,
  operation: fn(SpecSet<Int>, SpecSet<Int>) -> SpecSet<Int>,
) -> Bool {
  can_produce(a, b, (x, y) => set.sizes().starts_at(operation(x, y).size()))
    and can_produce(a, b, (x, y) => set.sizes().ends_at(operation(x, y).size()))
    and every item: Int, truth: Bool {
      if set.has(item).allows(truth) {
        can_produce(a, b, (x, y) => operation(x, y).has(item) == truth)
      }
    }
}

// Whether this holds of some two sets that fit.
spec fn can_produce(
  a: PartialSet<Int>,
  b: PartialSet<Int>,
  holds: fn(SpecSet<Int>, SpecSet<Int>) -> Bool,
) -> Bool {
  any x: SpecSet<Int>, y: SpecSet<Int> { fits(a, x) and fits(b, y) and holds(x, y) }
}

pub proof fn union_is_narrowest(a: PartialSet<Int>, b: PartialSet<Int>) {
  claim is_narrowest(a.union(b), a, b, (x, y) => x.union(y))

  union_sizes_are_reached(a.overlap(b), a.roster, a.sizes(), b.roster, b.sizes())
  prove every item: Int, truth: Bool {
    if a.union(b).has(item).allows(truth) {
      can_produce(a, b, (x, y) => x.union(y).has(item) == truth)
    }
  } by {
    has_is_exact(a, item, truth and a.has(item) != :no)
    has_is_exact(b, item, truth and b.has(item) != :no)
  }
}

pub proof fn intersection_is_narrowest(a: PartialSet<Int>, b: PartialSet<Int>) {
  claim is_narrowest(a.intersection(b), a, b, (x, y) => x.intersection(y))

  intersection_sizes_are_reached(a.overlap(b), a.roster, a.sizes(), b.roster, b.sizes())
  prove every item: Int, truth: Bool {
    if a.intersection(b).has(item).allows(truth) {
      can_produce(a, b, (x, y) => x.intersection(y).has(item) == truth)
    }
  } by {
    has_is_exact(a, item, truth or a.has(item) == :yes)
    has_is_exact(b, item, truth or b.has(item) == :yes)
  }
}

pub proof fn difference_is_narrowest(a: PartialSet<Int>, b: PartialSet<Int>) {
  claim is_narrowest(a.difference(b), a, b, (x, y) => x.difference(y))

  difference_sizes_are_reached(a.overlap(b), a.roster, a.sizes(), b.roster, b.sizes())
  prove every item: Int, truth: Bool {
    if a.difference(b).has(item).allows(truth) {
      can_produce(a, b, (x, y) => x.difference(y).has(item) == truth)
    }
  } by {
    has_is_exact(a, item, truth or a.has(item) == :yes)
    has_is_exact(b, item, not truth and b.has(item) != :no)
  }
}

// A comparison leaves room for a truth only if some two sets bear it out.
pub proof fn subset_is_exact(a: PartialSet<Int>, b: PartialSet<Int>, truth: Bool) {
  require a.is_subset_of(b).allows(truth)
  claim can_produce(a, b, (x, y) => y.has_all(x) == truth)

  difference_sizes_are_reached(a.overlap(b), a.roster, a.sizes(), b.roster, b.sizes())
  prove every x: SpecSet<Int>, y: SpecSet<Int> {
    y.has_all(x) == (x.difference(y).size() == 0)
  } by {
    subset_leaves_nothing(x, y)
  }
}

proof fn subset_leaves_nothing(x: SpecSet<Int>, y: SpecSet<Int>) {
  claim y.has_all(x) == (x.difference(y).size() == 0)
}

pub proof fn overlap_is_exact(a: PartialSet<Int>, b: PartialSet<Int>, truth: Bool) {
  require a.overlaps(b).allows(truth)
  claim can_produce(a, b, (x, y) => x.has_any(y) == truth)

  intersection_sizes_are_reached(a.overlap(b), a.roster, a.sizes(), b.roster, b.sizes())
}

// Two sets are only said to be perhaps the same if some two are, and some two aren't.
pub fn sameness_is_exact(a: PartialSet<Int>, b: PartialSet<Int>) -> Answer {
  claim if result == :unknown {
    can_produce(a, b, (x, y) => x == y) and can_produce(a, b, (x, y) => x != y)
  }

  _ = merge_hides_no_contradiction(a, b) catch _ { return a.is_same_as(b) }
  proof if not a.is_fully_known() {
    can_differ(a, b)
  } else if not b.is_fully_known() {
    can_differ(b, a)
  }

  a.is_same_as(b)
}

proof fn can_differ(a: PartialSet<Int>, b: PartialSet<Int>) {
  require not a.is_fully_known()
  claim any x: SpecSet<Int>, y: SpecSet<Int> { fits(a, x) and fits(b, y) and x != y and y != x }

  item = doubtful_item(a.roster)
  y = witness_of_size(b.roster, b.sizes(), b.sizes().at_least)
  x = witness_for_item(a.roster, a.sizes(), item, not y.has(item))
  prove fits(a, x) and fits(b, y) and x != y and y != x
}

// A Map stands for the caller's conversion. Sets are finite, so some Map does whatever that could.
fn look_up(new_items: Map<Int, Int>, item: Int) -> Int { new_items.get(item) else item }

// What a conversion is told, in terms of the old items that convert to each new one. The last claim
// is that it rules out no set that converting the members could make.
pub fn converted(set: PartialSet<Int>, new_items: Map<Int, Int>) -> PartialSet<Int> {
  claim result.is_told_open() == set.is_told_open() and result.is_open() == set.is_open()
  claim every new_item: Int {
    result.lists(new_item)
      == any item: Int { set.lists(item) and look_up(new_items, item) == new_item }
  }

  claim has_converted_replies(result, set, new_items)
  claim if set.told_limits().at_most is some(most) {
    result.told_limits().at_most is some(new_most)
      and new_most - converted_ins(set.roster, new_items).size() == most - set.roster.in_count
  } else {
    result.told_limits().at_most is none
  }

  claim result.told_limits().at_least <= set.told_limits().at_least
  claim if set.is_told_open() {
    result.told_limits().at_least == min(set.told_limits().at_least, max(result.roster.in_count, 1))
  } else if result.roster.reply_sizes().at_most == set.roster.reply_sizes().at_most {
    result.told_limits().at_least == set.told_limits().at_least
  }

  claim every x: Set<Int>, z: Set<Int> {
    if set.allows(x) and is_image(z, x, new_items) { result.allows(z) }
  }

  // `convert` starts from these replies too, and works out its limits from them.
  replies = set.roster.listed.map((item, reply) => (look_up(new_items, item), reply))
  gathered = gathered_roster(replies, set.is_told_open())
  prove replies.count(((_, reply)) => reply == :yes) == set.roster.in_count
  prove replies.count(((_, reply)) => reply != :no) == set.roster.in_count + set.roster.maybe_count
  prove has_shared_replies(gathered, set.roster, new_items)
  proof ins_are_gathered(set.roster, gathered, new_items)

  prove every new_item: Int {
    count_listed_others(set.roster, new_items, new_item) == count_others(replies, new_item)
  }

  after = set.convert(item => look_up(new_items, item))
  prove every new_item: Int { after.lists(new_item) == gathered.listed.has(new_item) }
  proof needed_items_are_not_out(set, new_items)
  spec are_all_forced = after.roster.reply_sizes().at_most == after.told_limits().at_least
  prove if are_all_forced {
    gathered.maybe_count == 0 or gathered.forced_by(after.told_limits()) == :yes
  }

  prove every new_item: Int {
    if gathered.listed.get(new_item) == :unknown { gathered.maybe_count > 0 }
  } by {
    prove items_with_reply(gathered.listed, :unknown).has(new_item)
  }

  prove every new_item: Int {
    after.reply(new_item)
      == if is_needed(set, new_items, new_item) and not are_all_forced {
        :yes
      } else {
        gathered.reply(new_item)
      }
  }

  prove has_converted_replies(after, set, new_items)
  prove every x: Set<Int>, z: Set<Int> {
    if set.allows(x) and is_image(z, x, new_items) { after.allows(z) }
  } by {
    image_fits_replies(set.roster, gathered, new_items, x, z)
    size_is_bounded(gathered, z)
    seats_are_kept(set.roster, gathered, new_items, x, z)
    needed_items_are_in_image(set, new_items, x, z)
    if set.is_told_open() {
      prove x.size == 0 or z.has(look_up(new_items, x.keys()[0]))
    } else {
      members_have_replies(set.roster, new_items, x, z)
      prove can_come_from(z, replies, gathered, set.told_limits().at_least)
    }

    prove after.told_limits().at_least <= z.size
    prove after.told_limits().has(z.size)
    prove after.roster.replies_allow(z)
  }

  after
}

// Whether converting each member of x makes z.
spec fn is_image(z: Set<Int>, x: Set<Int>, new_items: Map<Int, Int>) -> Bool {
  x.all(item => z.has(look_up(new_items, item)))
    and z.all(new_item => x.any(item => look_up(new_items, item) == new_item))
}

// A new item is in if any of its old ones is, and out only if all are and the set is told closed.
spec fn shared_reply(before: Roster<Int>, new_items: Map<Int, Int>, new_item: Int) -> Answer {
  is_in = any item: Int {
    before.reply(item) == :yes and look_up(new_items, item) == new_item
  }

  may_be_in = any item: Int {
    before.reply(item) != :no and look_up(new_items, item) == new_item
  }

  if is_in { :yes } else if may_be_in or before.is_told_open { :unknown } else { :no }
}

// A needed item is told in, unless the new lower limit forces it in, along with every other maybe.
spec fn has_converted_replies(
  after: PartialSet<Int>,
  before: PartialSet<Int>,
  new_items: Map<Int, Int>,
) -> Bool {
  are_all_forced = after.roster.reply_sizes().at_most == after.told_limits().at_least
  every new_item: Int {
    is_told_in = is_needed(before, new_items, new_item) and not are_all_forced
    after.reply(new_item)
      == if is_told_in { :yes } else { shared_reply(before.roster, new_items, new_item) }
  }
}

// How many listed items aren't out, and convert to anything but this one.
spec fn count_listed_others(roster: Roster<Int>, new_items: Map<Int, Int>, new_item: Int) -> Int {
  replies = roster.listed.map((item, reply) => (look_up(new_items, item), reply))
  count_others(replies, new_item)
}

// Whether those are too few for the lower limit, with no unlisted items to make up the number.
spec fn is_needed(set: PartialSet<Int>, new_items: Map<Int, Int>, new_item: Int) -> Bool {
  not set.is_told_open()
    and count_listed_others(set.roster, new_items, new_item) < set.told_limits().at_least
}

// What the items that are told in convert to.
spec fn converted_ins(roster: Roster<Int>, new_items: Map<Int, Int>) -> SpecSet<Int> {
  SpecSet.of(items_with_reply(roster.listed, :yes).map(item => look_up(new_items, item)))
}

// A conversion leaves nothing in doubt that must be in: unless a new item is certain, some set does
// without it. Nothing is known of what an open set's unlisted items convert to.
pub fn conversion_is_certain_of_what_must_be_in(
  set: PartialSet<Int>,
  new_items: Map<Int, Int>,
  new_item: Int,
) -> Answer {
  claim result == :yes
    or any x: SpecSet<Int> { fits(set, x) and does_without(x, set, new_items, new_item) }

  answer = converted(set, new_items).has(new_item)
  proof needed_items_are_not_out(set, new_items)
  proof if answer != :yes { can_do_without(set, new_items, new_item) }
  answer
}

// Whether no member of x is a listed item that converts to the new one.
spec fn does_without(
  x: SpecSet<Int>,
  set: PartialSet<Int>,
  new_items: Map<Int, Int>,
  new_item: Int,
) -> Bool {
  every item: Int {
    not (x.has(item) and set.lists(item) and look_up(new_items, item) == new_item)
  }
}

spec fn stay_apart(roster: Roster<Int>, new_items: Map<Int, Int>) -> Bool {
  every a: Int, b: Int {
    if roster.listed.has(a) and roster.listed.has(b) and a != b {
      look_up(new_items, a) != look_up(new_items, b)
    }
  }
}

// Nothing is lost if the set is told closed and its listed items stay apart.
pub fn conversion_loses_nothing_if_items_stay_apart(
  set: PartialSet<Int>,
  new_items: Map<Int, Int>,
) -> PartialSet<Int> {
  proved require not set.is_told_open(), stay_apart(set.roster, new_items)
  claim result.told_limits() == set.told_limits() and result.sizes() == set.sizes()
  claim every item: Int {
    if set.lists(item) {
      result.reply(look_up(new_items, item)) == set.reply(item)
        and result.has(look_up(new_items, item)) == set.has(item)
    }
  }

  after = converted(set, new_items)
  proof needed_items_are_not_out(set, new_items)
  proof candidates_are_kept(set.roster, after.roster, new_items)
  proof one_is_needed_only_if_all_are(set, new_items)
  prove has_shared_replies(after.roster, set.roster, new_items)
  proof count_is_kept(set.roster, after.roster, new_items, :yes)
  proof count_is_kept(set.roster, after.roster, new_items, :unknown)
  after
}
