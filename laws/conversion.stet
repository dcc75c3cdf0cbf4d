// Laws about `PartialSet.convert`. conversion_terms.stet defines their terms.

part of proved

// What a conversion is told, in terms of the old items that convert to each new one. The last claim
// is that it rules out no set that converting the members could make.
pub fn converted(set: PartialSet<Int>, new_items: Map<Int, Int>) -> PartialSet<Int> {
  claim result.is_told_open() == set.is_told_open() and result.is_open() == set.is_open()
  claim every new_item: Int {
    result.lists(new_item)
      == any item: Int { set.lists(item) and look_up(new_items, item) == new_item }
  }

  claim has_converted_replies(result, set, new_items)
  claim if set.told_limits().at_most is some(most) {
    result.told_limits().at_most is some(new_most)
      and new_most - converted_ins(set.roster, new_items).size() == most - set.roster.in_count
  } else {
    result.told_limits().at_most is none
  }

  claim result.told_limits().at_least <= set.told_limits().at_least
  claim if set.is_told_open() {
    result.told_limits().at_least == min(set.told_limits().at_least, max(result.roster.in_count, 1))
  } else if result.roster.reply_sizes().at_most == set.roster.reply_sizes().at_most {
    result.told_limits().at_least == set.told_limits().at_least
  }

  claim every x: Set<Int>, z: Set<Int> {
    if set.allows(x) and is_image(z, x, new_items) { result.allows(z) }
  }

  // `convert` starts from these replies too, and works out its limits from them.
  replies = set.roster.listed.map((item, reply) => (look_up(new_items, item), reply))
  gathered = gathered_roster(replies, set.is_told_open())
  prove replies.count(((_, reply)) => reply == :yes) == set.roster.in_count
  prove replies.count(((_, reply)) => reply != :no) == set.roster.in_count + set.roster.maybe_count
  prove has_shared_replies(gathered, set.roster, new_items)
  proof ins_are_gathered(set.roster, gathered, new_items)

  prove every new_item: Int {
    count_listed_others(set.roster, new_items, new_item) == count_others(replies, new_item)
  }

  after = set.convert(item => look_up(new_items, item))
  prove every new_item: Int { after.lists(new_item) == gathered.listed.has(new_item) }
  proof needed_items_are_not_out(set, new_items)
  spec are_all_forced = after.roster.reply_sizes().at_most == after.told_limits().at_least
  prove if are_all_forced {
    gathered.maybe_count == 0 or gathered.forced_by(after.told_limits()) == :yes
  }

  prove every new_item: Int {
    if gathered.listed.get(new_item) == :unknown { gathered.maybe_count > 0 }
  } by {
    prove items_with_reply(gathered.listed, :unknown).has(new_item)
  }

  prove every new_item: Int {
    after.reply(new_item)
      == if is_needed(set, new_items, new_item) and not are_all_forced {
        :yes
      } else {
        gathered.reply(new_item)
      }
  }

  prove has_converted_replies(after, set, new_items)
  prove every x: Set<Int>, z: Set<Int> {
    if set.allows(x) and is_image(z, x, new_items) { after.allows(z) }
  } by {
    image_fits_replies(set.roster, gathered, new_items, x, z)
    size_is_bounded(gathered, z)
    seats_are_kept(set.roster, gathered, new_items, x, z)
    needed_items_are_in_image(set, new_items, x, z)
    if set.is_told_open() {
      prove x.size == 0 or z.has(look_up(new_items, x.keys()[0]))
    } else {
      members_have_replies(set.roster, new_items, x, z)
      prove can_come_from(z, replies, gathered, set.told_limits().at_least)
    }

    prove after.told_limits().at_least <= z.size
    prove after.told_limits().has(z.size)
    prove after.roster.replies_allow(z)
  }

  after
}

// A conversion leaves nothing in doubt that must be in: unless a new item is certain, some set does
// without it. Nothing is known of what an open set's unlisted items convert to.
pub fn conversion_is_certain_of_what_must_be_in(
  set: PartialSet<Int>,
  new_items: Map<Int, Int>,
  new_item: Int,
) -> Answer {
  claim result == :yes
    or any x: SpecSet<Int> { fits(set, x) and does_without(x, set, new_items, new_item) }

  answer = converted(set, new_items).has(new_item)
  proof needed_items_are_not_out(set, new_items)
  proof if answer != :yes { can_do_without(set, new_items, new_item) }
  answer
}

// Nothing is lost if the set is told closed and its listed items stay apart.
pub fn conversion_loses_nothing_if_items_stay_apart(
  set: PartialSet<Int>,
  new_items: Map<Int, Int>,
) -> PartialSet<Int> {
  proved require not set.is_told_open(), stay_apart(set.roster, new_items)
  claim result.told_limits() == set.told_limits() and result.sizes() == set.sizes()
  claim every item: Int {
    if set.lists(item) {
      result.reply(look_up(new_items, item)) == set.reply(item)
        and result.has(look_up(new_items, item)) == set.has(item)
    }
  }

  after = converted(set, new_items)
  proof needed_items_are_not_out(set, new_items)
  proof candidates_are_kept(set.roster, after.roster, new_items)
  proof one_is_needed_only_if_all_are(set, new_items)
  prove has_shared_replies(after.roster, set.roster, new_items)
  proof count_is_kept(set.roster, after.roster, new_items, :yes)
  proof count_is_kept(set.roster, after.roster, new_items, :unknown)
  after
}
