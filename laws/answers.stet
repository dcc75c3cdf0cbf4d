// Laws about what one description answers.

part of proved

// The other claims are worded in terms of `allows`, so this one says what that means.
pub proof fn allows_just_what_fits(set: PartialSet<Int>, members: Set<Int>) {
  spec size_fits = set.sizes().at_least <= members.size <= (set.sizes().at_most else members.size)
  spec items_fit = every item: Int {
    set.has(item) != if members.has(item) { :no } else { :yes }
  }

  claim set.allows(members) == (size_fits and items_fit)
}

// The claims about questions are worded in terms of `Answer.allows`, so this says what that means.
pub proof fn only_unknown_allows_both(answer: Answer) {
  claim answer.allows(true) == (answer != :no) and answer.allows(false) == (answer != :yes)
}

// The three lists say what `has` does, once for each item, and `is_open` speaks for all the others.
pub proof fn lists_agree_with_has(set: PartialSet<Int>, item: Int) {
  claim (set.certain() + set.possible() + set.excluded()).all_distinct(each => each)
  claim (set.certain() + set.possible() + set.excluded()).has(item) == set.lists(item)
  claim set.has(item)
    == if set.certain().has(item) {
      :yes
    } else if set.excluded().has(item) {
      :no
    } else if set.possible().has(item) or set.is_open() {
      :unknown
    } else {
      :no
    }
}

// An item is forced just if it's listed, its reply is maybe, and it isn't in doubt. Any other reply
// is the item's answer.
pub proof fn forced_items_are_decided_maybes(set: PartialSet<Int>, item: Int) {
  spec is_maybe = set.lists(item) and set.reply(item) == :unknown
  claim set.forced_in().has(item) == (is_maybe and set.has(item) == :yes)
  claim set.forced_out().has(item) == (is_maybe and set.has(item) == :no)
  claim set.reply(item) == :unknown or set.has(item) == set.reply(item)
  claim set.lists(item) or set.reply(item) == if set.is_told_open() { :unknown } else { :no }
}

// How a description got there makes no difference, since any other that's told the same agrees.
pub proof fn answers_follow_from_what_is_told(a: PartialSet<Int>, b: PartialSet<Int>) {
  require a.told_limits() == b.told_limits(), a.is_told_open() == b.is_told_open()
  require every item: Int {
    a.lists(item) == b.lists(item) and a.reply(item) == b.reply(item)
  }

  claim every item: Int { a.has(item) == b.has(item) }
  claim a.sizes() == b.sizes() and a.is_open() == b.is_open()
  claim a.is_fully_known() == b.is_fully_known()

  sizes_only_narrow(a.roster, b.roster)
  sizes_only_narrow(b.roster, a.roster)
  counts_over(a.roster, a.roster.listed.keys())
  counts_over(b.roster, a.roster.listed.keys())
}

// No description hides a contradiction, even if it's open: a set of each of its sizes fits it.
pub proof fn every_size_can_be_met(set: PartialSet<Int>, size: Size) {
  claim set.sizes().spans(set.sizes().at_least)
  claim set.sizes().spans(size)
      == any members: SpecSet<Int> { fits(set, members) and members.size() == size } by {
    if set.sizes().spans(size) {
      prove fits(set, witness_of_size(set.roster, set.sizes(), size))
    }
  }
}

// What this adds to `every_size_can_be_met` is that a closed description's sets aren't too large to
// build, so that `allows` itself accepts one of each size.
pub fn closed_sizes_are_met_by_real_sets(set: PartialSet<Int>, size: Size) -> Set<Int> {
  require not set.is_open(), set.sizes().has(size)
  claim never panics
  claim set.allows(result) and result.size == size

  certain = set.certain()
  Set.of(certain + set.possible()[..size - certain.size])
}

// An answer leaves room for a truth just if some set bears it out. So "unknown" can go either way.
pub proof fn has_is_exact(set: PartialSet<Int>, item: Int, truth: Bool) {
  claim set.has(item).allows(truth)
    == any members: SpecSet<Int> { fits(set, members) and members.has(item) == truth }

  if set.has(item).allows(truth) {
    prove fits(set, witness_for_item(set.roster, set.sizes(), item, truth))
  }
}

pub proof fn has_size_is_exact(set: PartialSet<Int>, asked: Limits, truth: Bool) {
  claim set.has_size(asked.at_least, asked.at_most).allows(truth)
    == any members: SpecSet<Int> { fits(set, members) and asked.spans(members.size()) == truth }

  fewest = set.sizes().at_least
  size: Int = if truth {
    max(fewest, asked.at_least)
  } else if asked.spans(fewest) {
    (asked.at_most else 0) + 1
  } else {
    fewest
  }

  if set.has_size(asked.at_least, asked.at_most).allows(truth) {
    prove fits(set, witness_of_size(set.roster, set.sizes(), size))
  }
}

pub proof fn is_empty_is_exact(set: PartialSet<Int>, truth: Bool) {
  claim set.is_empty().allows(truth)
    == any members: SpecSet<Int> { fits(set, members) and (members.size() == 0) == truth }

  has_size_is_exact(set, Limits { at_least: 0, at_most: 0 }, truth)
}
