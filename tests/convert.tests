// Converting a description's items.

import partset { Answer }
import ./helpers { Names, Numbers, check_steps, expect_order, sizes }
import ./model {
  Conversion, Description, Item, Step, converted, expect_summary, expect_told, images, members_of,
  numbers_below, small_descriptions, verdict,
}

fn small_dinner() -> Names {
  Names.new(["Ann", "Bo", "Cy"], ["Di", "Ed"], ["Flo"], at_most: 4)
}

fn by_number(guests: Names) -> Numbers {
  numbers =
    Map<Text, Int>.of_pairs([("Ann", 14), ("Bo", 3), ("Cy", 9), ("Di", 21), ("Ed", 5), ("Flo", 8)])
  guests.convert(name => numbers[name])
}

test "a dinner converts to membership numbers, in the order of the names" {
  dinner = by_number(small_dinner())
  expect dinner.certain() == [14, 3, 9] and dinner.possible() == [21, 5]
  expect dinner.excluded() == [8] and dinner.sizes() == sizes(3, 4) and dinner.has(40) == :no
}

test "a converted dinner combines with those who have paid" {
  paid_guests = by_number(small_dinner()).intersection(Numbers.exactly([3, 21, 5, 40]))
  expect paid_guests.certain() == [3] and paid_guests.possible() == [21, 5]
  expect paid_guests.sizes() == sizes(1, 2)
}

test "whoever was only shut out still is, and changes don't pass between the two" {
  var dinner = small_dinner()
  dinner.include("Di")
  var converted = by_number(dinner)
  expect converted.forced_out() == [5] and converted.reply(5) == :unknown
  expect converted.reply(8) == :no and converted.told_limits() == sizes(0, 4)

  converted.change_reply(14, :no)
  expect converted.possible() == [5] and converted.sizes() == sizes(3, 4)
  expect dinner.has("Ann") == :yes and dinner.forced_out() == ["Ed"]

  dinner.change_reply("Bo", :no)
  expect converted.has(3) == :yes
}

test "whoever was only forced in still is" {
  var pair = Names.new(possible: ["Ann", "Bo"], at_least: 2).convert(name => name.upper_ascii())
  expect pair.forced_in() == ["ANN", "BO"]

  pair.replace_limits()
  expect pair.possible() == ["ANN", "BO"] and pair.sizes() == sizes(0, 2)
}

test "an open set converts to an open one" {
  set = Numbers.new([1], [2], at_most: 3, is_open: true).convert(item => item + 100)
  expect set.is_open() and set.certain() == [101] and set.possible() == [102]
  expect set.has(500) == :unknown and set.sizes() == sizes(1, 3)
}

test "an empty set converts to an empty one" {
  set = Numbers.exactly([]).convert(item => "{item}")
  expect set.is_empty() == :yes and set.is_fully_known()
}

test "200,000 possible numbers convert to text" {
  numbers = Numbers.new(possible: List.filled_by(200_000, n => n + 1), at_most: 100)
  texts = numbers.convert(item => "{item}")
  expect texts.has("200000") == :unknown and texts.possible().size == 200_000
  expect texts.sizes() == sizes(0, 100)
}

// Guests 10 to 19 live in household 1, and so on.
fn households(guests: Numbers) -> Numbers { guests.convert(guest => guest / 10) }

test "a shared item is in if any of its old ones is, and out only if all are" {
  set = households(Numbers.new([10], [11, 20], [12, 21, 30, 31]))
  expect set.certain() == [1] and set.possible() == [2] and set.excluded() == [3]
}

test "a shared item is listed in the place of its first old one" {
  expect households(Numbers.new(possible: [30, 10, 31], excluded: [20])).possible() == [3, 1]
  expect households(Numbers.new(possible: [30, 21], excluded: [20])).possible() == [2, 3]
}

test "a full table stays full when two of its guests share an item" {
  var set = households(Numbers.new([10, 11], [20], at_most: 2))
  expect set.forced_out() == [2] and set.told_limits() == sizes(0, 1)

  set.change_reply(1, :no)
  expect set.possible() == [2]
}

test "a household that cancels frees one seat, and its guests free two" {
  var guests = Numbers.new([10, 11], [20, 30], at_most: 2)
  var set = households(guests)
  set.change_reply(1, :no)
  set.include(2)
  expect set.forced_out() == [3] and set.sizes() == sizes(1, 1)

  guests.change_replies([(10, :no), (11, :no)])
  guests.include(20)
  again = households(guests)
  expect again.certain() == [2] and again.possible() == [3] and again.sizes() == sizes(1, 2)
}

test "a lower limit drops to the fewest new items that could meet it" {
  guests: List<Int> = [10, 20, 21, 22, 30, 31]
  for at_least, fewest in [0, 1, 1, 1, 2, 2, 3] {
    expect households(Numbers.new(possible: guests, at_least: at_least)).sizes() == sizes(fewest, 3)
  }

  expect households(Numbers.new(possible: guests, at_least: 6)).forced_in() == [1, 2, 3]
  expect households(Numbers.new([10], [11, 20], at_least: 2)).possible() == [2]
}

test "a household that must come is told in" {
  dinner = Names.new(possible: ["Ann", "Bo", "Cy"], at_least: 2, at_most: 2)
  var set = dinner.convert(name => if name == "Cy" { "Lake" } else { "Hill" })
  expect set.certain() == ["Hill"] and set.reply("Hill") == :yes and set.possible() == ["Lake"]
  expect set.sizes() == sizes(1, 2) and set.told_limits() == sizes(1, 2)
  expect set.exclude("Hill") fails :in_and_out
  expect set.merge(Names.exactly(["Lake"])) fails :in_and_out

  set.replace_limits()
  expect set.has("Hill") == :yes and dinner.has("Ann") == :unknown
}

test "a household must come only if the other guests can't make up the number" {
  var guests = Numbers.new([10], [11, 20, 21, 30], [31], at_least: 4)
  four = households(guests)
  expect four.certain() == [1, 2] and four.reply(1) == :yes and four.reply(2) == :yes
  expect four.possible() == [3] and four.sizes() == sizes(2, 3)

  guests.replace_limits(at_least: 3)
  expect households(guests).certain() == [1] and households(guests).sizes() == sizes(2, 3)

  guests.replace_limits(at_least: 4)
  guests.reopen()
  expect households(guests).certain() == [1] and households(guests).sizes() == sizes(1, none)
}

test "households that the new limits force in aren't told in" {
  var set = households(Numbers.new(possible: [10, 11, 20, 21], at_least: 3))
  expect set.forced_in() == [1, 2] and set.reply(1) == :unknown and set.reply(2) == :unknown

  set.replace_limits()
  expect set.possible() == [1, 2]
}

test "a household that must come is still told in after another conversion" {
  guests = Numbers.new(possible: [10, 11, 20], at_least: 2, at_most: 2)
  set = households(guests).convert(item => item + 100)
  expect set.certain() == [101] and set.reply(101) == :yes and set.possible() == [102]
  expect set.sizes() == sizes(1, 2) and set.told_limits() == sizes(1, 2)
  expect set.lists(101) and not set.lists(1) and not set.lists(10)
}

test "20,000 households must come if only one guest can stay away" {
  set = households(Numbers.new(possible: numbers_below(200_001), at_least: 200_000))
  expect set.possible().size == 1 and set.has(20_000) == :unknown
  expect set.certain() == numbers_below(20_000) and set.sizes() == sizes(20_000, 20_001)
}

test "an open set's unlisted items may convert to an excluded one's item, or all to one" {
  set = households(Numbers.new(excluded: [10], at_least: 3, is_open: true))
  expect set.possible() == [1] and set.sizes() == sizes(1, none)

  crowd = Numbers.new([10, 20], at_least: Size.largest(), at_most: Size.largest(), is_open: true)
  expect households(crowd).told_limits() == sizes(2, Size.largest())
}

test "a caller can put back what converting an open set forgets" {
  var set = Numbers.new([1], [2], [3], 3, 5, is_open: true).convert(item => item + 100)
  expect set.possible() == [103, 102] and set.sizes() == sizes(1, 5)

  set.exclude(103)
  set.limit_size(at_least: 3)
  expect set == Numbers.new([101], [102], [103], 3, 5, is_open: true)
}

test "an open set that's full has room for unlisted items again after a cancellation" {
  var set = households(Numbers.new([10], excluded: [20], at_most: 1, is_open: true))
  expect set.is_fully_known() and set.forced_out() == [2]

  set.change_reply(1, :no)
  expect set.is_open() and set.has(2) == :unknown
}

fn check_against_model(description: Description, conversion: Conversion) {
  set = (description.build() else return).convert(item => Int(conversion[item]))
  worlds = images(description.worlds(), conversion)
  expect worlds.all(world => set.allows(members_of(world)))
  expect_summary(set, worlds)
}

test "a conversion allows every set that it could make, and knows what they agree on" (
  description: Description,
  conversion: Conversion,
) {
  check_against_model(description, conversion)
}

test "so does each way for three items to share new ones, in every small description" {
  conversion: Conversion =
    each([2, 0, 1, 3], [0, 0, 1, 1], [0, 1, 0, 2], [1, 0, 0, 0], [3, 3, 3, 3])
  for description in small_descriptions() { check_against_model(description, conversion) }
}

test "a conversion is told what still holds, and changes like any other set" (
  start: Description,
  conversion: Conversion,
  steps: [Step],
) {
  set = (start.build() else return).convert(item => Int(conversion[item]))
  expect_told(set, converted(start, conversion))
  check_steps(set, converted(start, conversion), steps)
}

// The model lists too few items for several households to be needed while another isn't.
test "among eight guests, a household is certain just if every party has one of it" (
  guests: [(Item, Answer); 8],
) {
  var set = Numbers.exactly([])
  for guest, (_, reply) in guests { set.change_reply(guest, reply) }
  for at_least in 0..=guests.count(((_, reply)) => reply != :no) {
    set.replace_limits(at_least)
    parties = numbers_below(1 << guests.size).map(members_of).filter(party => set.allows(party))
    converted = set.convert(guest => Int(guests[guest].0))
    for household in 0..4 {
      expect converted.has(household)
        == verdict(parties.map(party => party.any(guest => guests[guest].0 == household)))
    }
  }
}

test "new items keep the order of the old ones" (replies: [(u8, Answer)]) {
  var guests = Numbers.exactly([])
  guests.change_replies(replies.map(((guest, reply)) => (Int(guest), reply)))
  expect_order(households(guests), replies.map(((guest, _)) => guest / 10))
}
