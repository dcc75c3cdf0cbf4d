// Laws about `PartialSet.convert`. conversion_terms.stet defines their terms.

part of proved

// A conversion rules out no set that converting the members could make.
pub proof fn conversion_allows_every_image(
  set: PartialSet<Int>,
  new_items: Map<Int, Int>,
  x: Set<Int>,
  z: Set<Int>,
) {
  require set.allows(x), is_image(z, x, new_items)
  claim converted(set, new_items).allows(z)

  after = converted(set, new_items)
  plain = plain_roster(set.roster, new_items)
  replies_are_gathered(set.roster, new_items)
  conversion_tells_each_reply(set, new_items)
  image_fits_replies(set.roster, plain, new_items, x, z)
  size_is_bounded(plain, z)
  seats_are_kept(set.roster, plain, new_items, x, z)
  needed_items_are_in_image(set, new_items, x, z)
  if set.is_told_open() {
    prove x.size == 0 or z.has(look_up(new_items, x.keys()[0]))
  } else {
    members_have_replies(set.roster, new_items, x, z)
    prove can_come_from(z, new_replies(set.roster, new_items), plain, set.told_limits().at_least)
  }

  prove after.told_limits().at_least <= z.size
  prove after.told_limits().has(z.size)
  prove after.roster.replies_allow(z)
}

// A conversion leaves nothing in doubt that must be in: unless a new item is certain, some set does
// without it. Nothing is known of what an open set's unlisted items convert to.
pub proof fn conversion_is_certain_of_what_must_be_in(
  set: PartialSet<Int>,
  new_items: Map<Int, Int>,
  new_item: Int,
) {
  spec answer = converted(set, new_items).has(new_item)
  claim answer == :yes
    or any x: SpecSet<Int> { fits(set, x) and does_without(x, set, new_items, new_item) }

  conversion_tells_each_reply(set, new_items)
  needed_items_are_not_out(set, new_items)
  if answer != :yes { can_do_without(set, new_items, new_item) }
}

pub proof fn conversion_keeps_openness(set: PartialSet<Int>, new_items: Map<Int, Int>) {
  spec after = converted(set, new_items)
  claim after.is_told_open() == set.is_told_open() and after.is_open() == set.is_open()

  replies_are_gathered(set.roster, new_items)
}

pub proof fn conversion_lists_just_the_new_items(
  set: PartialSet<Int>,
  new_items: Map<Int, Int>,
  new_item: Int,
) {
  spec after = converted(set, new_items)
  claim after.lists(new_item)
    == any item: Int { set.lists(item) and look_up(new_items, item) == new_item }

  replies_are_gathered(set.roster, new_items)
  prove after.lists(new_item) == plain_roster(set.roster, new_items).listed.has(new_item)
}

pub proof fn conversion_tells_each_reply(set: PartialSet<Int>, new_items: Map<Int, Int>) {
  spec after = converted(set, new_items)
  claim has_converted_replies(after, set, new_items)

  plain = plain_roster(set.roster, new_items)
  replies_are_gathered(set.roster, new_items)
  needed_items_are_not_out(set, new_items)
  are_all_forced = after.roster.reply_sizes().at_most == after.told_limits().at_least
  prove if are_all_forced {
    plain.maybe_count == 0 or plain.forced_by(after.told_limits()) == :yes
  }

  prove every new_item: Int {
    if plain.listed.get(new_item) == :unknown { plain.maybe_count > 0 }
  } by {
    prove items_with_reply(plain.listed, :unknown).has(new_item)
  }

  prove every new_item: Int {
    after.reply(new_item)
      == if is_needed(set, new_items, new_item) and not are_all_forced {
        :yes
      } else {
        plain.reply(new_item)
      }
  }
}

// The maybes have as many seats left as they had, and the lower limit never rises.
pub proof fn conversion_lowers_the_limits(set: PartialSet<Int>, new_items: Map<Int, Int>) {
  spec after = converted(set, new_items)
  claim if set.told_limits().at_most is some(most) {
    after.told_limits().at_most is some(new_most)
      and new_most - converted_ins(set.roster, new_items).size() == most - set.roster.in_count
  } else {
    after.told_limits().at_most is none
  }

  claim after.told_limits().at_least <= set.told_limits().at_least
  claim if set.is_told_open() {
    after.told_limits().at_least == min(set.told_limits().at_least, max(after.roster.in_count, 1))
  } else if after.roster.reply_sizes().at_most == set.roster.reply_sizes().at_most {
    after.told_limits().at_least == set.told_limits().at_least
  }

  replies_are_gathered(set.roster, new_items)
  ins_are_gathered(set.roster, plain_roster(set.roster, new_items), new_items)
}

// Nothing is lost if the set is told closed and its listed items stay apart.
pub proof fn conversion_loses_nothing_if_items_stay_apart(
  set: PartialSet<Int>,
  new_items: Map<Int, Int>,
) {
  require not set.is_told_open(), stay_apart(set.roster, new_items)

  spec after = converted(set, new_items)
  claim after.told_limits() == set.told_limits() and after.sizes() == set.sizes()
  claim every item: Int {
    if set.lists(item) {
      after.reply(look_up(new_items, item)) == set.reply(item)
        and after.has(look_up(new_items, item)) == set.has(item)
    }
  }

  conversion_keeps_openness(set, new_items)
  conversion_tells_each_reply(set, new_items)
  conversion_lowers_the_limits(set, new_items)
  needed_items_are_not_out(set, new_items)
  candidates_are_kept(set.roster, after.roster, new_items)
  one_is_needed_only_if_all_are(set, new_items)
  prove has_shared_replies(after.roster, set.roster, new_items)
  count_is_kept(set.roster, after.roster, new_items, :yes)
  count_is_kept(set.roster, after.roster, new_items, :unknown)
  prove converted_ins(set.roster, new_items).size() == set.roster.in_count by {
    ins_are_gathered(set.roster, after.roster, new_items)
  }
}
