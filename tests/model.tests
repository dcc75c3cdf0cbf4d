// A slow, obvious model, which answers a question by trying every set that fits a description.
// Items are small numbers, and a *world* is a set of them with one bit for each.

import partset { Answer, Contradiction, Limits, PartialSet }

// Descriptions only list the first four items. The others are *strangers*, which stand in for the
// endless supply of unlisted ones. Two limited sets can't have more than eight between them, and an
// unlimited set still has nine after a limited one is taken from it.
const listed_count = 4
const item_count = listed_count + 3 * listed_count + 1

// Strangers are interchangeable, so unbroken runs of them are enough to make any overlap.
const all_worlds: List<Int> = numbers_below(1 << listed_count).flat_map(with_each_run)

fn with_each_run(listed: Int) -> List<Int> {
  var worlds: List<Int> = [listed]
  for start in listed_count..item_count {
    for end in start + 1..=item_count { worlds.push(listed + (1 << end) - (1 << start)) }
  }

  worlds
}

pub type Item = Int where 0 <= it < listed_count
pub type Limit = Int where 0 <= it <= listed_count
pub type Mention = unlisted | certain | possible | excluded

pub data Description {
  mentions: [Mention; listed_count],
  at_least: Limit,
  at_most: Limit?,
  is_open: Bool,
}

pub fn is_in(item: Int, world: Int) -> Bool { (world >> item) & 1 == 1 }
pub fn size_of(world: Int) -> Int { world.count_ones() }
pub fn numbers_below(end: Int) -> List<Int> { List.filled_by(end, n => n) }

pub fn members_of(world: Int) -> Set<Int> {
  Set.of(numbers_below(item_count).filter(item => is_in(item, world)))
}

fn Description.fits(self, world: Int) -> Bool {
  if size_of(world) < @at_least { return false }
  if @at_most is some(most) and size_of(world) > most { return false }
  for item in 0..item_count {
    is_fine = match @mentions.get(item) else :unlisted {
      :certain => is_in(item, world)
      :possible => true
      :excluded => not is_in(item, world)
      :unlisted => @is_open or not is_in(item, world)
    }

    if not is_fine { return false }
  }

  true
}

pub fn Description.worlds(self) -> List<Int> { all_worlds.filter(world => @fits(world)) }

fn Description.items(self, mention: Mention) -> List<Int> {
  numbers_below(listed_count).filter(item => @mentions[item] == mention)
}

// The world of all the items that are mentioned.
pub fn Description.listed(self) -> Int {
  numbers_below(listed_count).sum(item => if @mentions[item] == :unlisted { 0 } else { 1 << item })
}

// The real package's version of this description.
pub fn Description.describe(self) -> PartialSet<Int> {
  PartialSet<Int>.new(
    @items(:certain),
    @items(:possible),
    @items(:excluded),
    @at_least,
    @at_most.map(most => Size(most)),
    @is_open,
  )
}

// The same, or none if the package reports a contradiction.
pub fn Description.build(self) -> PartialSet<Int>? {
  @describe() catch _ { none }
}

// The worlds that would fit if the description had no limits on size.
pub fn Description.worlds_of_any_size(self) -> List<Int> {
  Description { ..self, at_least: 0, at_most: none }.worlds()
}

// The worlds that have every item that all of these have, and no item that none of them has.
pub fn between(worlds: [Int]) -> List<Int> {
  var in_all = -1, in_any = 0
  for world in worlds {
    in_all &= world
    in_any |= world
  }

  all_worlds.filter(world => world & in_all == in_all and world & in_any == world)
}

// The clash between the highest of some lower limits and the lowest of some upper ones.
pub fn size_clash(lower: [Int], upper: [Int]) -> Contradiction {
  fewest = lower.max() else panic("a clash needs a lower limit")
  most = upper.min() else panic("a clash needs an upper limit")
  :no_size_fits(fewest, most)
}

pub fn smallest(worlds: [Int]) -> Int { worlds.map(size_of).min() else panic("there's no world") }
pub fn largest(worlds: [Int]) -> Int { worlds.map(size_of).max() else panic("there's no world") }

// The contradiction that a call reports, if any.
pub fn refusal(call: fn() fails Contradiction) -> Contradiction? {
  call() catch contradiction { return contradiction }
  none
}

// The honest answer to a question, given how it comes out in each case that's possible.
pub fn verdict(outcomes: [Bool]) -> Answer {
  require not outcomes.is_empty()

  if not outcomes.has(false) { :yes } else if not outcomes.has(true) { :no } else { :unknown }
}

// Expects the set to know all that these worlds agree on, about items and size, and no more.
pub fn expect_summary(set: PartialSet<Int>, worlds: [Int]) {
  for item in 0..item_count {
    expect set.has(item) == verdict(worlds.map(world => is_in(item, world)))
  }

  is_unlimited = worlds.any(world => size_of(world >> listed_count) > 2 * listed_count)
  sizes = worlds.map(size_of)
  expect sizes.min() == set.sizes().at_least
  expect set.sizes().at_most == if is_unlimited { none } else { sizes.max() }
}

// Expects the set to allow just these worlds, or to have been refused if there are none.
pub fn expect_exactly(built: PartialSet<Int>?, worlds: [Int]) {
  expect (built is none) == worlds.is_empty()
  set = built else return
  expect_summary(set, worlds)
  expect all_worlds.filter(world => set.allows(members_of(world))) == worlds
}

pub fn Description.reply(self, item: Int) -> Answer {
  match @mentions.get(item) else :unlisted {
    :certain => :yes
    :possible => :unknown
    :excluded => :no
    :unlisted => if @is_open { :unknown } else { :no }
  }
}

// Expects the set to have been told just this, and to answer as a new one made from it would.
pub fn expect_told(set: PartialSet<Int>, told: Description) {
  for item in 0..item_count { expect set.reply(item) == told.reply(item) }
  for item in 0..item_count { expect set.lists(item) == is_in(item, told.listed()) }
  expect set.told_limits().at_least == told.at_least
  expect set.told_limits().at_most == told.at_most.map(most => Size(most))
  expect set.is_told_open() == told.is_open

  worlds = told.worlds()
  maybes = told.items(:possible)
  expect set.forced_in().sorted() == maybes.filter(item => worlds.all(world => is_in(item, world)))
  expect set.forced_out().sorted()
    == maybes.filter(item => not worlds.any(world => is_in(item, world)))
  expect_exactly(set, worlds)
  expect told.build() == set
}

// Every result of an operation on one world from each list.
pub fn results(left: [Int], right: [Int], operation: fn(Int, Int) -> Int) -> List<Int> {
  var is_seen = List.filled(1 << item_count, false), found = List<Int>()
  for x in left {
    for y in right {
      world = operation(x, y)
      if not replace(edit is_seen[world], true) { found.push(world) }
    }
  }

  found
}

// The new item for each item that can be listed. Strangers may convert to anything.
pub type Conversion = [Item; listed_count]

// Every world that converting the members of one of these could make.
pub fn images(worlds: [Int], conversion: Conversion) -> List<Int> {
  sources = Set.of(worlds.map(world => {
    var image = 0
    for item, new_item in conversion {
      if is_in(item, world) { image |= 1 << new_item }
    }

    (image, size_of(world >> listed_count))
  }))

  all_worlds.filter(
    world => sources.any(
      ((image, strangers)) => world & image == image
        and size_of(world) <= size_of(image) + strangers
        and (strangers == 0 or world != 0)
    )
  )
}

// The honest answer to a question about one world from each list.
pub fn compare(left: [Int], right: [Int], holds: fn(Int, Int) -> Bool) -> Answer {
  can_hold = left.any(x => right.any(y => holds(x, y)))
  must_hold = left.all(x => right.all(y => holds(x, y)))
  if must_hold { :yes } else if can_hold { :unknown } else { :no }
}

// Every satisfiable description of up to three items, leaving out those that allow the same worlds
// as an earlier one.
pub fn small_descriptions() -> List<Description> {
  var found = List<Description>(), seen = Set<List<Int>>()
  limits: List<Limit?> = [none, 0, 1, 2, 3]
  for code in 0..64 {
    mentions = [Mention.all[code % 4], Mention.all[code / 4 % 4], Mention.all[code / 16], :excluded]
    for is_open in [false, true] {
      for at_least in 0..=3 {
        for at_most in limits {
          description = Description { mentions, at_least, at_most, is_open }
          worlds = description.worlds()
          if not worlds.is_empty() and seen.add(worlds) { found.push(description) }
        }
      }
    }
  }

  found
}

table mention_of(reply: Answer) -> Mention {
  :yes     => :certain
  :no      => :excluded
  :unknown => :possible
}

fn lower_of(a: Limit?, b: Limit?) -> Limit? {
  if a is some(x) and b is some(y) { min(x, y) } else { a else b }
}

pub type Fact = include(Item) | exclude(Item) | limit_size(Limit, Limit?) | close

pub type Change =
  | change_reply(Item, Answer)
  | change_replies(List<(Item, Answer)>)
  | replace_limits(Limit, Limit?)
  | reopen

pub type Step = fact(Fact) | change(Change)

// What a set has been told after the step, if that's accepted.
pub fn told_after(before: Description, step: Step) -> Description {
  var told = before
  match step {
    :fact(:include(item)) => told.mentions[item] = :certain
    :fact(:exclude(item)) => told.mentions[item] = :excluded
    :fact(:limit_size(fewest, most)) => {
      told.at_least = max(told.at_least, fewest)
      told.at_most = lower_of(told.at_most, most)
    }
    :fact(:close) => told.is_open = false
    :change(:reopen) => told.is_open = true
    :change(:replace_limits(at_least, at_most)) => told = Description { ..told, at_least, at_most }
    :change(:change_reply(item, reply)) => told.mentions[item] = mention_of(reply)
    :change(:change_replies(replies)) => for (item, reply) in replies {
      told.mentions[item] = mention_of(reply)
    }
  }

  told
}

// Unlike a change, a fact can't overturn a reply.
pub fn goes_against_reply(told: Description, step: Step) -> Bool {
  step is :fact(:include(item)) and told.reply(item) == :no
    or step is :fact(:exclude(item)) and told.reply(item) == :yes
}

// What a merge is told, if it's accepted.
pub fn pooled(a: Description, b: Description) -> Description {
  var both = Description {
    ..a,
    at_least: max(a.at_least, b.at_least),
    at_most: lower_of(a.at_most, b.at_most),
    is_open: a.is_open and b.is_open,
  }

  for item, edit mention in both.mentions {
    if mention == :unlisted and b.mentions[item] == :unlisted { continue }
    mention = mention_of(if b.reply(item) == :unknown { a.reply(item) } else { b.reply(item) })
  }

  both
}

// Why two lists have no world in common.
pub fn merge_clash(left: [Int], right: [Int]) -> Contradiction {
  right_by_items = Set.of(between(right))
  by_items = between(left).filter(world => right_by_items.has(world))
  if by_items.is_empty() { return :in_and_out }
  size_clash(
    [smallest(left), smallest(right), smallest(by_items)],
    [largest(left), largest(right), largest(by_items)],
  )
}

// What a conversion is told.
pub fn converted(before: Description, conversion: Conversion) -> Description {
  var after = before, shared_seats = 0
  for new_item, edit mention in after.mentions {
    sources = numbers_below(conversion.size)
      .filter(item => before.mentions[item] != :unlisted and conversion[item] == new_item)
      .map(item => before.mentions[item])
    shared_seats += max(sources.count(source => source == :certain) - 1, 0)
    mention = if sources.is_empty() {
      :unlisted
    } else if sources.has(:certain) {
      :certain
    } else if sources.has(:possible) or before.is_open {
      :possible
    } else {
      :excluded
    }
  }

  made = images(before.worlds(), conversion)
  after.at_least = min(before.at_least, smallest(made))
  if before.at_most is some(most) { after.at_most = most - shared_seats }

  // An item that every converted set has is told in, unless the new limits force it.
  allowed = after.worlds()
  for item, edit mention in after.mentions {
    is_forced = allowed.all(world => is_in(item, world))
    if made.all(world => is_in(item, world)) and not is_forced { mention = :certain }
  }

  after
}
