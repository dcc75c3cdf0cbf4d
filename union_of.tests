// Uniting a whole list of descriptions.

import ./model { numbers_below }
import ./partset { Limits, PartialSet }

type Names = PartialSet<Text>
type Numbers = PartialSet<Int>

fn sizes(at_least: Size, at_most: Size?) -> Limits { Limits { at_least, at_most } }

test "20,000 clubs each send at most two of their ten members" {
  clubs = numbers_below(20_000).map(
    club => Numbers.new(possible: List.filled_by(10, n => 10 * club + n), at_most: 2)
  )

  sent = Numbers.union_of(clubs)
  expect sent.possible() == numbers_below(200_000) and sent.sizes() == sizes(0, 40_000)
}

test "a list may have both open and closed sets" {
  set = Names.union_of([
    Names.new(["Ann"], excluded: ["Bo", "Cy"]),
    Names.new(possible: ["Bo", "Di"], at_most: 1),
    Names.new(["Ed"], excluded: ["Cy"], at_most: 2, is_open: true),
  ])

  expect set.is_open() and set.certain() == ["Ann", "Ed"] and set.possible() == ["Bo", "Di"]
  expect set.excluded() == ["Cy"] and set.sizes() == sizes(2, 4)
}

test "no descriptions give the empty set" {
  set = Names.union_of([])
  expect set.is_empty() == :yes and set.is_fully_known()
}

test "one description gives its union with the empty set" {
  set = Names.union_of([Names.new(["Ann"], ["Bo"], at_most: 1)])
  expect set.reply("Ann") == :yes and set.reply("Bo") == :no and set.excluded() == ["Bo"]
  expect set.told_limits() == sizes(0, none)
}
