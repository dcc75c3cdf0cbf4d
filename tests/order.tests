// The order in which items are listed.

import partset { Answer, PartialSet }
import ./helpers { Names, expect_order, take_step }
import ./model { Fact, Limit, refusal }

test "a result lists the left operand's items first" {
  left = Names.new(["Di"], ["Bo", "Flo"], ["Hal"], is_open: true)
  right = Names.new(["Cy"], ["Ann", "Bo"], ["Ed", "Hal"], is_open: true)
  expect left.union(right).certain() == ["Di", "Cy"]
  expect left.union(right).possible() == ["Bo", "Flo", "Ed", "Ann"]
  expect left.intersection(right).excluded() == ["Hal", "Ed"]
  expect left.difference(right).possible() == ["Di", "Bo", "Flo", "Ed", "Ann"]
  expect left.merge(right).possible() == ["Bo", "Flo", "Ann"]
}

test "items that a size limit decides keep their places" {
  var full = Names.new(["Cy"], ["Di", "Ann"], ["Bo"]), needed = copy full
  full.limit_size(at_most: 1)
  needed.limit_size(at_least: 3)
  expect full.excluded() == ["Bo", "Di", "Ann"] and needed.certain() == ["Cy", "Di", "Ann"]
  expect Names.exactly(["Cy", "Ann", "Cy", "Bo"]).certain() == ["Cy", "Ann", "Bo"]
}

test "forced items come in listing order" {
  expect Names.new(["Bo"], ["Di", "Ann", "Cy"], at_least: 4).forced_in() == ["Di", "Ann", "Cy"]
  expect Names.new(["Bo"], ["Di", "Ann", "Cy"], at_most: 1).forced_out() == ["Di", "Ann", "Cy"]
}

// Unlike the model's descriptions, these have items in any order, and with repeats.
data Lists { certain: List<Int>, possible: List<Int>, excluded: List<Int>, is_open: Bool }

fn Lists.truly_excluded(self) -> List<Int> { @excluded.filter(item => not @certain.has(item)) }

fn Lists.build(self) -> PartialSet<Int> {
  PartialSet<Int>.new(@certain, @possible, @truly_excluded(), is_open: @is_open)
}

fn Lists.order(self) -> List<Int> { @certain + @truly_excluded() + @possible }

test "every result lists the items of both operands, in order" (a: Lists, b: Lists) {
  left = a.build()
  right = b.build()
  order = a.order() + b.order()
  expect_order(left.union(right), order)
  expect_order(left.intersection(right), order)
  expect_order(left.difference(right), order)
  merged = left.merge(right) catch :in_and_out { return }
  expect_order(merged, order)
}

test "an item keeps its place as facts are added" (start: Lists, facts: [Fact]) {
  var set = start.build(), order = start.order()
  expect_order(set, order)
  for fact in facts {
    is_accepted = refusal(() => take_step(edit set, :fact(fact))) is none
    if is_accepted and fact is :include(item) | :exclude(item) { order.push(item) }
    expect_order(set, order)
  }
}

test "an item keeps its place as replies change" (
  start: Lists,
  at_most: Limit,
  steps: [List<(Int, Answer)>],
) {
  var set = start.build(), order = start.order()
  set.limit_size(at_most: set.certain().size + at_most)
  for replies in steps {
    if refusal(() => set.change_replies(replies)) is none { order += replies.map(pair => pair.0) }
    expect_order(set, order)
  }
}
