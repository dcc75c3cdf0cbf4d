// The terms in which the laws about converting, and their lemmas, are stated.

part of proved

// A Map stands for the caller's conversion. Sets are finite, so some Map does whatever that could.
fn look_up(new_items: Map<Int, Int>, item: Int) -> Int { new_items.get(item) else item }

fn converted(set: PartialSet<Int>, new_items: Map<Int, Int>) -> PartialSet<Int> {
  set.convert(item => look_up(new_items, item))
}

// Each listed item's reply, under the item that it converts to.
spec fn new_replies(roster: Roster<Int>, new_items: Map<Int, Int>) -> [(Int, Answer)] {
  roster.listed.map((item, reply) => (look_up(new_items, item), reply))
}

// Whether converting each member of x makes z.
spec fn is_image(z: Set<Int>, x: Set<Int>, new_items: Map<Int, Int>) -> Bool {
  x.all(item => z.has(look_up(new_items, item)))
    and z.all(new_item => x.any(item => look_up(new_items, item) == new_item))
}

// A new item is in if any of its old ones is, and out only if all are and the set is told closed.
spec fn shared_reply(before: Roster<Int>, new_items: Map<Int, Int>, new_item: Int) -> Answer {
  is_in = any item: Int {
    before.reply(item) == :yes and look_up(new_items, item) == new_item
  }

  may_be_in = any item: Int {
    before.reply(item) != :no and look_up(new_items, item) == new_item
  }

  if is_in { :yes } else if may_be_in or before.is_told_open { :unknown } else { :no }
}

spec fn has_shared_replies(
  after: Roster<Int>,
  before: Roster<Int>,
  new_items: Map<Int, Int>,
) -> Bool {
  every new_item: Int {
    after.reply(new_item) == shared_reply(before, new_items, new_item)
  }
}

// How many listed items aren't out, and convert to anything but this one.
spec fn count_listed_others(roster: Roster<Int>, new_items: Map<Int, Int>, new_item: Int) -> Int {
  count_others(new_replies(roster, new_items), new_item)
}

// Whether those are too few for the lower limit, with no unlisted items to make up the number.
spec fn is_needed(set: PartialSet<Int>, new_items: Map<Int, Int>, new_item: Int) -> Bool {
  not set.is_told_open()
    and count_listed_others(set.roster, new_items, new_item) < set.told_limits().at_least
}

// A needed item is told in, unless the new lower limit forces it in, along with every other maybe.
spec fn has_converted_replies(
  after: PartialSet<Int>,
  before: PartialSet<Int>,
  new_items: Map<Int, Int>,
) -> Bool {
  are_all_forced = after.roster.reply_sizes().at_most == after.told_limits().at_least
  every new_item: Int {
    is_told_in = is_needed(before, new_items, new_item) and not are_all_forced
    after.reply(new_item)
      == if is_told_in { :yes } else { shared_reply(before.roster, new_items, new_item) }
  }
}

// What the items that are told in convert to.
spec fn converted_ins(roster: Roster<Int>, new_items: Map<Int, Int>) -> SpecSet<Int> {
  SpecSet.of(items_with_reply(roster.listed, :yes).map(item => look_up(new_items, item)))
}

// The maybes that convert to anything but this item, which nothing that's told in converts to.
spec fn other_maybes(roster: Roster<Int>, new_items: Map<Int, Int>, new_item: Int) -> SpecSet<Int> {
  opaque

  require shared_reply(roster, new_items, new_item) != :yes
  claim roster.in_count + result.size() == count_listed_others(roster, new_items, new_item)
  claim every item: Int {
    result.has(item)
      == (roster.listed.get(item) == :unknown and look_up(new_items, item) != new_item)
  }

  entries = roster.listed.entry_list()
  others = entries
    .filter(entry => entry.value == :unknown and look_up(new_items, entry.key) != new_item)
    .map(entry => entry.key)
  prove every entry in entries {
    entry.value != :yes or look_up(new_items, entry.key) != new_item
  }

  prove roster.in_count + others.size == count_listed_others(roster, new_items, new_item)
  prove others.all_distinct(item => item)
  SpecSet.of(others)
}

// Whether no member of x is a listed item that converts to the new one.
spec fn does_without(
  x: SpecSet<Int>,
  set: PartialSet<Int>,
  new_items: Map<Int, Int>,
  new_item: Int,
) -> Bool {
  every item: Int {
    not (x.has(item) and set.lists(item) and look_up(new_items, item) == new_item)
  }
}

spec fn stay_apart(roster: Roster<Int>, new_items: Map<Int, Int>) -> Bool {
  every a: Int, b: Int {
    if roster.listed.has(a) and roster.listed.has(b) and a != b {
      look_up(new_items, a) != look_up(new_items, b)
    }
  }
}
