// Describing a new set.

import partset { Contradiction, Limits }
import ./helpers { Names, sizes }
import ./model { Description, expect_exactly, expect_told, largest, refusal, size_clash, smallest }

test "three are coming, five might, and only six will fit" {
  party = Names.new(["Ann", "Bo", "Cy"], ["Di", "Ed", "Flo", "Gus", "Hal"], at_most: 6)
  expect party.has("Ann") == :yes and party.has("Di") == :unknown and party.has("Zed") == :no
  expect party.sizes() == Limits { at_least: 3, at_most: 6 }
}

test "a full set excludes everyone else, listed or not" {
  car = Names.new(["Ann", "Bo"], ["Cy"], at_most: 2, is_open: true)
  expect car.excluded() == ["Cy"] and car.has("Zed") == :no and not car.is_open()
}

test "a set that needs all of its possible members gets them" {
  expect Names.new(["Ann"], ["Bo", "Cy"], at_least: 3).certain() == ["Ann", "Bo", "Cy"]
}

test "a lower limit forces nobody in if strangers could make up the number" {
  expect Names.new(["Ann"], ["Bo", "Cy"], at_least: 3, is_open: true).possible() == ["Bo", "Cy"]
}

test "repeats count once, and certain or excluded outranks possible" {
  team = Names.new(["Ann", "Ann"], ["Ann", "Bo", "Cy", "Cy"], ["Bo", "Bo"])
  expect team.certain() == ["Ann"] and team.possible() == ["Cy"] and team.excluded() == ["Bo"]
  expect team.sizes() == Limits { at_least: 1, at_most: 2 }
}

test "a contradiction says what clashed" {
  expect Names.new(["Ann"], excluded: ["Ann"]) fails :in_and_out
  expect Names.new(["Ann", "Bo"], at_most: 1) fails :no_size_fits(2, 1)
  expect Names.new(["Ann"], ["Bo"], at_least: 3) fails :no_size_fits(3, 2)
  expect Names.new(at_least: 5, at_most: 4, is_open: true) fails :no_size_fits(5, 4)
}

test "a clash of sizes reads as a sentence" {
  clash: Contradiction = :no_size_fits(3, 2)
  expect "{clash}" == "the size would have to be at least 3 and at most 2"
}

test "a set may be fully known, or not known at all" {
  expect Names.exactly(["Ann", "Ann"]).sizes() == Limits { at_least: 1, at_most: 1 }
  expect Names.exactly([]).has("Ann") == :no
  expect Names.unknown().sizes() == Limits { at_least: 0, at_most: none }
  expect Names.unknown().has("Ann") == :unknown
}

test "a set that's fully known, or not known at all, is told no limits" {
  pair = Names.exactly(["Ann", "Bo"])
  expect pair.reply("Ann") == :yes and pair.reply("Zed") == :no and not pair.is_told_open()
  expect pair.told_limits() == sizes(0, none) and pair.forced_in() == []
  expect Names.unknown().is_told_open() and Names.unknown().told_limits() == sizes(0, none)
}

test "a description allows just the sets that fit it" (description: Description) {
  expect_exactly(description.build(), description.worlds())
  if description.worlds().is_empty() {
    by_items = description.worlds_of_any_size()
    expect refusal(() => { _ = description.describe() }) == size_clash(
      [description.at_least, smallest(by_items)],
      [description.at_most else largest(by_items), largest(by_items)],
    )
  }
}

test "a new description is told just what it's given" (description: Description) {
  expect_told(description.build() else return, description)
}
