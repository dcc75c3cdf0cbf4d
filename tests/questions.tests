// Asking about a set, and whether two descriptions are equal.

import ./helpers { Names }
import ./model { Description, Limit, size_of, verdict }

test "questions are answered yes, no or unknown" {
  party = Names.new(["Ann"], ["Bo", "Cy"])
  expect party.is_empty() == :no and Names.exactly([]).is_empty() == :yes
  expect party.has_size(at_most: 3) == :yes and party.has_size(at_least: 2) == :unknown
  expect Names.exactly(["Ann"]).is_subset_of(party) == :yes
  expect party.overlaps(Names.exactly(["Bo"])) == :unknown
  expect Names.exactly(["Ann", "Bo"]).is_same_as(Names.exactly(["Bo", "Ann"])) == :yes
}

test "a question about size is unknown only if it could go either way" (
  description: Description,
  at_least: Limit,
  at_most: Limit,
) {
  set = description.build() else return
  sizes = description.worlds().map(size_of)
  expect set.has_size(at_least, at_most) == verdict(sizes.map(size => at_least <= size <= at_most))
  expect set.has_size(at_least) == verdict(sizes.map(size => at_least <= size))
  expect set.is_empty() == verdict(sizes.map(size => size == 0))
  expect set.is_fully_known() == (sizes.size == 1)
}

test "equality ignores the order of the items, but not which are listed" {
  pair = Names.exactly(["Ann", "Bo"])
  without_cy = Names.new(["Ann", "Bo"], excluded: ["Cy"])
  expect pair == Names.exactly(["Bo", "Ann"])
  expect pair != without_cy and pair.is_same_as(without_cy) == :yes
}

test "equality doesn't tell a forced answer from a told one" {
  full = Names.new(["Ann"], ["Bo"], at_most: 1, is_open: true)
  expect full == Names.new(["Ann"], excluded: ["Bo"])
  expect Names.new(possible: ["Ann", "Bo"], at_least: 2) == Names.exactly(["Ann", "Bo"])
  expect [full] == [Names.new(["Ann"], excluded: ["Bo"], at_most: 9)]
  expect full != Names.new(["Ann"], excluded: ["Cy"])
}

fn check_equality(a: Description, b: Description) {
  left = a.build() else return
  right = b.build() else return
  expect (left == right) == (a.listed() == b.listed() and a.worlds() == b.worlds())
}

test "descriptions are equal just if they list the same items and allow the same sets" (
  a: Description,
  b: Description,
) {
  // Two descriptions that differ in only one way are the likeliest to be confused.
  check_equality(a, Description { ..a, mentions: b.mentions })
  check_equality(a, Description { ..a, at_least: b.at_least })
  check_equality(a, Description { ..a, at_most: b.at_most })
  check_equality(a, Description { ..a, is_open: b.is_open })
}
