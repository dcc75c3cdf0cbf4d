// What the tests of several subjects share, apart from the model.

import partset { Limits, PartialSet }

pub type Names = PartialSet<Text>
pub type Numbers = PartialSet<Int>

pub fn sizes(at_least: Size, at_most: Size?) -> Limits { Limits { at_least, at_most } }

pub fn one_seat_dinner() -> Names { Names.new(["Ann"], ["Bo"], at_most: 1) }

// Expects the set to list just these items, each in the place where it first appears.
pub fn expect_order(set: PartialSet<Int>, items: [Int]) {
  var order = List<Int>()
  for item in items { order.push_unique(item) }
  expect set.certain() == order.filter(item => set.has(item) == :yes)
  expect set.possible() == order.filter(item => set.has(item) == :unknown)
  expect set.excluded() == order.filter(item => set.has(item) == :no)
}
