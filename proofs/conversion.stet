part of proved

// The roster that `convert` starts from, before any maybe is told in. No law is stated in terms of
// this, since it calls the code that the laws check.
fn plain_roster(roster: Roster<Int>, new_items: Map<Int, Int>) -> Roster<Int> {
  replies = roster.listed.map((item, reply) => (look_up(new_items, item), reply))
  gathered_roster(replies, roster.is_told_open)
}

proof fn replies_are_gathered(roster: Roster<Int>, new_items: Map<Int, Int>) {
  spec replies = new_replies(roster, new_items)
  claim count_ins(replies) == roster.in_count
  claim count_candidates(replies) == roster.in_count + roster.maybe_count
  claim has_shared_replies(plain_roster(roster, new_items), roster, new_items)
}

proof fn ins_are_gathered(before: Roster<Int>, after: Roster<Int>, new_items: Map<Int, Int>) {
  require has_shared_replies(after, before, new_items)
  claim converted_ins(before, new_items).size() == after.in_count

  size_is_count(
    converted_ins(before, new_items).keys(),
    items_with_reply(after.listed, :yes),
    _ => true,
  )
}

proof fn image_fits_replies(
  before: Roster<Int>,
  after: Roster<Int>,
  new_items: Map<Int, Int>,
  x: Set<Int>,
  z: Set<Int>,
) {
  require has_shared_replies(after, before, new_items)
  require before.replies_allow(x), is_image(z, x, new_items)
  claim after.replies_allow(z)
}

// Each member that isn't told in adds at most one new member that isn't.
proof fn seats_are_kept(
  before: Roster<Int>,
  after: Roster<Int>,
  new_items: Map<Int, Int>,
  x: Set<Int>,
  z: Set<Int>,
) {
  require has_shared_replies(after, before, new_items)
  require before.replies_allow(x), is_image(z, x, new_items)
  claim z.size - after.in_count <= x.size - before.in_count

  size_is_count(items_with_reply(before.listed, :yes), x.keys(), item => before.reply(item) == :yes)
  others = x.keys().filter(item => before.reply(item) != :yes).map(item => look_up(new_items, item))
  pigeonhole(z.keys(), item => item, items_with_reply(after.listed, :yes) + others)
}

// Each member of a closed set has a reply that isn't out.
proof fn members_have_replies(
  roster: Roster<Int>,
  new_items: Map<Int, Int>,
  x: Set<Int>,
  z: Set<Int>,
) {
  require roster.replies_allow(x), not roster.is_told_open, is_image(z, x, new_items)

  spec replies = new_replies(roster, new_items)
  claim x.size <= replies.count(((item, reply)) => reply != :no and z.has(item))

  sources = roster.listed.entry_list()
    .filter(entry => entry.value != :no and z.has(look_up(new_items, entry.key)))
    .map(entry => entry.key)
  pigeonhole(x.keys(), item => item, sources)
}

proof fn needed_items_are_in_image(
  set: PartialSet<Int>,
  new_items: Map<Int, Int>,
  x: Set<Int>,
  z: Set<Int>,
) {
  require set.allows(x), is_image(z, x, new_items)
  claim every new_item: Int { z.has(new_item) or not is_needed(set, new_items, new_item) }

  if not set.is_told_open() { members_have_replies(set.roster, new_items, x, z) }
}

proof fn needed_items_are_not_out(set: PartialSet<Int>, new_items: Map<Int, Int>) {
  claim every new_item: Int {
    if is_needed(set, new_items, new_item) { shared_reply(set.roster, new_items, new_item) != :no }
  } by {
    if shared_reply(set.roster, new_items, new_item) == :no {
      pigeonhole(
        items_with_reply(set.roster.listed, :unknown),
        item => item,
        other_maybes(set.roster, new_items, new_item).keys(),
      )
    }
  }
}

// The lower limit is made up from strangers if the set is open, and otherwise from other maybes.
proof fn can_do_without(set: PartialSet<Int>, new_items: Map<Int, Int>, new_item: Int) {
  require shared_reply(set.roster, new_items, new_item) != :yes
  require not is_needed(set, new_items, new_item)
  claim any x: SpecSet<Int> { fits(set, x) and does_without(x, set, new_items, new_item) }

  missing = max(set.told_limits().at_least - set.roster.in_count, 0)
  pool = if set.is_told_open() {
    strangers(set.roster.listed.keys(), missing)
  } else {
    other_maybes(set.roster, new_items, new_item)
  }

  picks = some_of(pool, missing)
  if set.roster.forced == :yes {
    pigeonhole(picks.keys(), item => item, items_with_reply(set.roster.listed, :unknown))
  }

  witness = joined(SpecSet.of(items_with_reply(set.roster.listed, :yes)), picks)
  prove fits(set, witness) and does_without(witness, set, new_items, new_item)
}

proof fn one_is_needed_only_if_all_are(set: PartialSet<Int>, new_items: Map<Int, Int>) {
  require stay_apart(set.roster, new_items)
  claim every item: Int {
    if set.reply(item) == :unknown and is_needed(set, new_items, look_up(new_items, item)) {
      set.roster.reply_sizes().at_most == set.told_limits().at_least
    }
  } by {
    others = other_maybes(set.roster, new_items, look_up(new_items, item))
    pigeonhole(items_with_reply(set.roster.listed, :unknown), each => each, others.keys() + [item])
  }
}

proof fn candidates_are_kept(before: Roster<Int>, after: Roster<Int>, new_items: Map<Int, Int>) {
  require stay_apart(before, new_items), not before.is_told_open, not after.is_told_open
  require every new_item: Int {
    (after.reply(new_item) == :no) == (shared_reply(before, new_items, new_item) == :no)
  }

  claim after.reply_sizes().at_most == before.reply_sizes().at_most

  pigeonhole(candidates_of(before), item => look_up(new_items, item), candidates_of(after))
  pigeonhole(
    candidates_of(after),
    item => item,
    candidates_of(before).map(item => look_up(new_items, item)),
  )
}

proof fn count_is_kept(
  before: Roster<Int>,
  after: Roster<Int>,
  new_items: Map<Int, Int>,
  reply: Answer,
) {
  require has_shared_replies(after, before, new_items), stay_apart(before, new_items)
  require not before.is_told_open, not after.is_told_open, reply != :no
  claim items_with_reply(after.listed, reply).size == items_with_reply(before.listed, reply).size

  pigeonhole(
    items_with_reply(before.listed, reply),
    item => look_up(new_items, item),
    items_with_reply(after.listed, reply),
  )
  pigeonhole(
    items_with_reply(after.listed, reply),
    item => item,
    items_with_reply(before.listed, reply).map(item => look_up(new_items, item)),
  )
}
