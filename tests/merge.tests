// Pooling two descriptions of one set.

import partset { PartialSet }
import ./helpers { Names, check_steps, one_seat_dinner, sizes }
import ./model { Description, Step, expect_exactly, expect_told, merge_clash, pooled, refusal }

test "merging can settle what neither description did" {
  host = Names.new(["Ann"], ["Bo", "Cy"], at_most: 2)
  rumor = Names.new(["Bo"], is_open: true)
  merged = host.merge(rumor)
  expect merged.certain() == ["Ann", "Bo"] and merged.excluded() == ["Cy"]
}

test "merging two open sets keeps every name" {
  first = Names.new(possible: ["Ann"], excluded: ["Bo"], is_open: true)
  merged = first.merge(Names.new(possible: ["Cy"], excluded: ["Di"], is_open: true))
  expect merged.possible() == ["Ann", "Cy"] and merged.excluded() == ["Bo", "Di"]
}

test "incompatible descriptions are a contradiction" {
  ann = Names.new(["Ann"], at_most: 2, is_open: true)
  expect ann.merge(Names.exactly([])) fails :in_and_out
  expect Names.exactly([]).merge(ann) fails :in_and_out
  expect ann.merge(Names.new(["Bo", "Cy"], is_open: true)) fails :no_size_fits(3, 2)
}

test "open descriptions are incompatible just if their limits are, however large" {
  huge = Names.new(excluded: ["Ann"], at_least: 9_000_000_000, is_open: true)
  expect huge.merge(Names.new(at_most: 9_000_000_000, is_open: true))
      .has_size(9_000_000_000, 9_000_000_000)
    == :yes
  expect huge.merge(Names.new(at_most: 5, is_open: true)) fails :no_size_fits(9_000_000_000, 5)
  expect huge.merge(Names.new(possible: ["Ann", "Bo"])) fails :no_size_fits(9_000_000_000, 1)
}

test "the items behind a contradiction can be listed" {
  host = Names.new(["Ann", "Bo"], ["Cy"])
  rumor = Names.new(["Cy", "Di"], excluded: ["Bo"], is_open: true)
  expect host.disputed_with(rumor) == ["Bo", "Di"]
}

test "a guest who was only shut out is disputed until there's room" {
  var dinner = one_seat_dinner()
  bo = Names.new(["Bo"], is_open: true)
  expect dinner.merge(bo) fails :in_and_out
  expect dinner.disputed_with(bo) == ["Bo"]

  dinner.replace_limits(at_most: 2)
  merged = dinner.merge(bo)
  expect dinner.disputed_with(bo) == []
  expect merged.certain() == ["Ann", "Bo"] and merged.is_fully_known()
}

test "a merge isn't told what was only forced" {
  cy = Names.new(possible: ["Cy"], is_open: true)
  var open = Names.new(["Ann"], ["Bo"], at_most: 1, is_open: true).merge(cy)
  expect open.forced_out() == ["Bo", "Cy"]
  open.change_reply("Ann", :no)
  expect open.is_open() and open.possible() == ["Bo", "Cy"] and open.sizes() == sizes(0, 1)

  var closed = Names.new(["Ann"], ["Bo"], at_most: 1).merge(cy)
  expect closed.reply("Cy") == :no
  closed.change_reply("Ann", :no)
  expect closed.possible() == ["Bo"]
}

test "merging with an older copy undoes a change that loosened the set" {
  var dinner = one_seat_dinner()
  older = copy dinner
  dinner.change_reply("Ann", :unknown)
  dinner.replace_limits(at_most: 2)
  merged = dinner.merge(older)
  expect merged.reply("Ann") == :yes and merged.told_limits() == sizes(0, 1)

  dinner.change_reply("Ann", :no)
  expect dinner.merge(older) fails :in_and_out
}

test "whoever a closed list leaves out of a merge stays out after reopening" {
  var set = Names.new(possible: ["Ann", "Bo"]).merge(Names.new(possible: ["Ann"]))
  set.reopen()
  expect set.has("Cy") == :unknown and set.has("Bo") == :no

  set.change_reply("Bo", :unknown)
  expect set.possible() == ["Ann", "Bo"]
}

fn check_merge(a: Description, b: Description) {
  left = a.build() else return
  right = b.build() else return
  merged: PartialSet<Int>? = left.merge(right) catch _ { none }
  right_worlds = Set.of(b.worlds())
  expect_exactly(merged, a.worlds().filter(world => right_worlds.has(world)))
  if merged is none {
    expect refusal(() => { _ = left.merge(right) }) == merge_clash(a.worlds(), b.worlds())
  }
}

test "a merge allows just the sets that fit both" (a: Description, b: Description) {
  check_merge(a, b)
}

test "merging again, or the other way round, adds nothing" (a: Description, b: Description) {
  left = a.build() else return
  right = b.build() else return
  merged = left.merge(right) catch _ { return }
  expect right.merge(left) == merged and merged.merge(left) == merged
}

test "a merge pools what both sides were told" (a: Description, b: Description, steps: [Step]) {
  left = a.build() else return
  right = b.build() else return
  merged = left.merge(right) catch _ { return }
  expect_told(merged, pooled(a, b))
  check_steps(merged, pooled(a, b), steps)
}
