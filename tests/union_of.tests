// Uniting a whole list of descriptions.

import partset { Limits, PartialSet }
import ./helpers { Names, Numbers, sizes }
import ./model { Description, members_of, numbers_below }

test "20,000 clubs each send at most two of their ten members" {
  clubs = numbers_below(20_000)
    .map(club => Numbers.new(possible: List.filled_by(10, n => 10 * club + n), at_most: 2))

  sent = Numbers.union_of(clubs)
  expect sent.possible() == numbers_below(200_000) and sent.sizes() == sizes(0, 40_000)
}

test "a list may have both open and closed sets" {
  set = Names.union_of([
    Names.new(["Ann"], excluded: ["Bo", "Cy"]),
    Names.new(possible: ["Bo", "Di"], at_most: 1),
    Names.new(["Ed"], excluded: ["Cy"], at_most: 2, is_open: true),
  ])

  expect set.is_open() and set.certain() == ["Ann", "Ed"] and set.possible() == ["Bo", "Di"]
  expect set.excluded() == ["Cy"] and set.sizes() == sizes(2, 4)
}

test "no descriptions give the empty set" {
  set = Names.union_of([])
  expect set.is_empty() == :yes and set.is_fully_known()
}

test "one description gives its union with the empty set" {
  set = Names.union_of([Names.new(["Ann"], ["Bo"], at_most: 1)])
  expect set.reply("Ann") == :yes and set.reply("Bo") == :no and set.excluded() == ["Bo"]
  expect set.told_limits() == sizes(0, none)
}

test "the union of a list allows whatever its sets turn out to be" (choices: [(Description, u16)]) {
  var sets = List<Numbers>(), together = 0
  for (description, pick) in choices {
    sets.push(description.build() else continue)
    worlds = description.worlds()
    together |= worlds[pick % worlds.size]
  }

  expect Numbers.union_of(sets).allows(members_of(together))
}

// What uniting the sets two at a time gives, in each way of grouping them.
fn each_grouping(sets: [Numbers]) -> List<Numbers> {
  if sets.size == 1 { return [sets[0]] }
  var unions = List<Numbers>()
  for cut in 1..sets.size {
    for left in each_grouping(sets[..cut]) {
      unions += each_grouping(sets[cut..]).map(right => left.union(right))
    }
  }

  unions
}

// Unlike `==`, this shows the order of the items, and what the set was told.
fn in_full(set: Numbers) -> Text {
  lists = [set.certain(), set.possible(), set.excluded(), set.forced_in(), set.forced_out()]
  "{lists} {set.told_limits()} {set.is_told_open()}"
}

test "the union of a list is what some grouping gives" (descriptions: [Description; 7]) {
  sets = descriptions.filter_map(description => description.build())
  for count in 1..=sets.size {
    operands = if count == 1 { sets[..1] + [Numbers.exactly([])] } else { copy sets[..count] }
    expect each_grouping(operands).map(in_full).has(in_full(Numbers.union_of(sets[..count])))
  }
}

test "the largest limits don't overflow, however many sets have them" {
  huge = Numbers.new(at_least: Size.largest(), at_most: Size.largest(), is_open: true)
  expect Numbers.union_of(List.filled(1000, huge)).sizes() == sizes(Size.largest(), none)
}

test "grouping can change how narrow the sizes are" {
  a = Numbers.new(possible: [1, 2], at_least: 1, at_most: 1)
  b = Numbers.new(possible: [3, 4], at_least: 1, at_most: 1)
  c = Numbers.exactly([3, 4])
  expect a.union(b.union(c)).sizes() == sizes(3, 3) and a.union(b).union(c).sizes() == sizes(2, 4)

  // The second half of a list gets the odd set.
  narrow = Numbers.union_of([a, b, c])
  wide = Numbers.union_of([c, a, b])
  expect narrow.sizes() == sizes(3, 3) and wide.sizes() == sizes(2, 4)
  for set in [narrow, wide] { expect set.certain() == [3, 4] and set.possible() == [1, 2] }
}
