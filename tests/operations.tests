// Uniting, intersecting, subtracting and comparing two sets.

import partset { Limits }
import ./helpers { Names, one_seat_dinner, sizes }
import ./model { Description, compare, expect_summary, numbers_below, results, small_descriptions }

test "two pairs out of three people have to share one" {
  pair = Names.new(possible: ["Ann", "Bo", "Cy"], at_least: 2, at_most: 2)
  expect pair.intersection(pair).sizes() == Limits { at_least: 1, at_most: 2 }
  expect pair.union(pair).sizes() == Limits { at_least: 2, at_most: 3 }
  expect pair.difference(pair).sizes() == Limits { at_least: 0, at_most: 1 }
}

test "two parties with the same five in doubt are held to their limits" {
  party = Names.new(["Ann", "Bo", "Cy"], ["Di", "Ed", "Flo", "Gus", "Hal"], at_most: 6)
  lunch = Names.new(possible: party.possible(), at_most: 1)
  expect party.union(lunch).sizes() == Limits { at_least: 3, at_most: 7 }
  expect lunch.union(lunch).sizes() == Limits { at_least: 0, at_most: 2 }
  expect party.intersection(lunch).sizes() == Limits { at_least: 0, at_most: 1 }
  expect party.difference(lunch).sizes() == Limits { at_least: 3, at_most: 6 }
}

test "taking known members from an open set leaves it open to everyone else" {
  rest = Names.unknown().difference(Names.exactly(["Ann"]))
  expect rest.has("Ann") == :no and rest.has("Bo") == :unknown
  expect rest.sizes() == Limits { at_least: 0, at_most: none }
}

test "a difference loses a certain member if the other set has to take one" {
  left = Names.new(["Ann", "Cy"], at_most: 3, is_open: true)
  right = Names.new(["Bo", "Di"], ["Ann", "Cy"], at_least: 3)
  expect left.difference(right).sizes() == Limits { at_least: 0, at_most: 2 }
}

test "a union's replies change apart from its operands'" {
  ann = Names.exactly(["Ann"])
  var pair = ann.union(Names.exactly(["Bo"]))
  expect pair.told_limits() == sizes(0, none)
  pair.change_reply("Ann", :no)
  expect pair.certain() == ["Bo"] and pair.is_fully_known() and ann.has("Ann") == :yes

  plus_one = ann.union(Names.new(possible: ["Bo", "Cy"], at_most: 1))
  expect plus_one.sizes() == sizes(1, 2) and plus_one.told_limits() == sizes(0, 2)
}

test "an operation tells out a guest who was only shut out" {
  var dinner = one_seat_dinner()
  var union = dinner.union(Names.exactly([]))
  expect union == dinner

  dinner.change_reply("Ann", :no)
  union.change_reply("Ann", :no)
  expect dinner.possible() == ["Bo"] and union.excluded() == ["Ann", "Bo"]
  expect union.is_empty() == :yes and union.is_fully_known()
}

test "a result keeps its limits when its replies change" {
  var set = Names.exactly(["Ann"]).union(Names.new(possible: ["Bo", "Cy"], at_most: 1))
  set.change_reply("Ann", :no)
  expect set.possible() == ["Bo", "Cy"] and set.sizes() == sizes(0, 2)

  set.include("Bo")
  set.include("Cy")
  expect set.certain() == ["Bo", "Cy"]
}

test "sizes can answer a question that no single member does" {
  pair = Names.new(possible: ["Ann", "Bo", "Cy"], at_least: 2, at_most: 2)
  single = Names.new(possible: ["Ann", "Bo", "Cy"], at_most: 1)
  expect pair.overlaps(pair) == :yes
  expect pair.is_subset_of(single) == :no and pair.is_same_as(single) == :no
}

fn check_operations(a: Description, b: Description) {
  left = a.build() else return
  right = b.build() else return
  expect_summary(left.union(right), results(a.worlds(), b.worlds(), (x, y) => x | y))
  expect_summary(left.intersection(right), results(a.worlds(), b.worlds(), (x, y) => x & y))
  expect_summary(left.difference(right), results(a.worlds(), b.worlds(), (x, y) => x & ~y))
}

test "an operation's result is as narrow as it can truthfully be" (a: Description, b: Description) {
  check_operations(a, b)
}

test "an operation's result is told its items, and only limits that they don't imply" (
  a: Description,
  b: Description,
) {
  left = a.build() else return
  right = b.build() else return
  for set in [left.union(right), left.intersection(right), left.difference(right)] {
    for item in numbers_below(5) { expect set.reply(item) == set.has(item) }
    expect set.is_told_open() == set.is_open() and set.forced_in() + set.forced_out() == []

    Limits { at_least, at_most } = set.sizes()
    candidates = set.certain().size + set.possible().size
    is_tighter = at_most is some(most) and (set.is_open() or most < candidates)
    expect set.told_limits().at_least == if at_least > set.certain().size { at_least } else { 0 }
    expect set.told_limits().at_most == if is_tighter { at_most } else { none }
  }
}

fn check_comparisons(a: Description, b: Description) {
  left = a.build() else return
  right = b.build() else return
  expect left.is_subset_of(right) == compare(a.worlds(), b.worlds(), (x, y) => x & ~y == 0)
  expect left.overlaps(right) == compare(a.worlds(), b.worlds(), (x, y) => x & y != 0)
  expect left.is_same_as(right) == compare(a.worlds(), b.worlds(), (x, y) => x == y)
}

test "a comparison is unknown only if it could go either way" (a: Description, b: Description) {
  check_comparisons(a, b)
}

test "every pair of small descriptions agrees with the model" {
  set_time_limit(120s)
  descriptions = small_descriptions()

  // Renaming the items changes nothing, so one order of the left side's answers is enough.
  for a in descriptions {
    left = a.build() else panic("the model can satisfy it")
    if not [0, 1, 2].map(item => Int(left.has(item))).is_sorted() { continue }
    for b in descriptions {
      check_operations(a, b)
      check_comparisons(a, b)
    }
  }
}
