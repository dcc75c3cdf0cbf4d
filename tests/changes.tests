// Adding facts, and changing what a description was told.

import ./helpers { Names, check_steps, one_seat_dinner, sizes, take_step }
import ./model {
  Description, Fact, Step, expect_exactly, is_in, largest, refusal, size_clash, size_of, smallest,
}

test "a fact that's refused says what clashed" {
  var party = Names.new(["Ann", "Bo"], ["Cy"], ["Di"], at_least: 4, at_most: 6, is_open: true)
  expect party.include("Di") fails :in_and_out
  expect party.exclude("Ann") fails :in_and_out
  expect party.limit_size(at_least: 7) fails :no_size_fits(7, 6)
  expect party.limit_size(at_most: 1) fails :no_size_fits(4, 1)
  expect party.limit_size(at_least: 6, at_most: 5) fails :no_size_fits(6, 5)
  expect party.close() fails :no_size_fits(4, 3)
}

fn full_dinner() -> Names {
  var dinner = Names.new(["Ann", "Bo", "Cy"], ["Di", "Ed", "Flo", "Gus", "Hal"], at_most: 6)
  for name in ["Di", "Ed", "Flo"] { dinner.include(name) }
  dinner.exclude("Gus")
  dinner
}

test "a cancellation frees a seat for whoever was only shut out" {
  var dinner = full_dinner()
  expect dinner.excluded() == ["Gus", "Hal"] and dinner.forced_out() == ["Hal"]
  expect dinner.reply("Gus") == :no and dinner.reply("Hal") == :unknown

  dinner.change_reply("Ann", :no)
  expect dinner.certain() == ["Bo", "Cy", "Di", "Ed", "Flo"] and dinner.possible() == ["Hal"]
  expect dinner.excluded() == ["Ann", "Gus"] and dinner.sizes() == sizes(5, 6)
  expect dinner.forced_in() == [] and dinner.forced_out() == []
}

test "a full table takes a guest only in the same step as another leaves" {
  var dinner = full_dinner()
  expect dinner.include("Hal") fails :in_and_out
  expect dinner.change_reply("Hal", :yes) fails :no_size_fits(7, 6)
  expect dinner.reply("Hal") == :unknown

  dinner.change_replies([("Hal", :yes), ("Ann", :no)])
  expect dinner.certain() == ["Bo", "Cy", "Di", "Ed", "Flo", "Hal"]
}

test "a larger room has space for more, and a smaller one can be refused" {
  var dinner = full_dinner()
  dinner.replace_limits(at_most: 8)
  dinner.change_reply("Ivy", :unknown)
  expect dinner.possible() == ["Hal", "Ivy"] and dinner.sizes() == sizes(6, 8)
  expect dinner.replace_limits(at_most: 5) fails :no_size_fits(6, 5)
  expect dinner.told_limits() == sizes(0, 8)

  dinner.replace_limits()
  expect dinner.told_limits() == sizes(0, none)
}

test "guests who were forced in are in doubt again once another could come" {
  var trio = Names.new(possible: ["Ann", "Bo", "Cy"], at_least: 3)
  expect trio.forced_in() == ["Ann", "Bo", "Cy"]

  trio.include("Ann")
  trio.limit_size(at_most: 3)
  expect trio.forced_in() == ["Bo", "Cy"]
  expect trio.change_reply("Bo", :no) fails :no_size_fits(3, 2)

  trio.change_reply("Di", :unknown)
  expect trio.certain() == ["Ann"] and trio.possible() == ["Bo", "Cy", "Di"]
  expect trio.sizes() == sizes(3, 3)
}

test "an open set that filled up opens again when there's room" {
  var car = Names.new(["Ann"], at_most: 1, is_open: true)
  expect not car.is_open() and car.is_told_open()
  expect car.has("Zed") == :no and car.reply("Zed") == :unknown

  car.change_reply("Ann", :unknown)
  expect car.is_open() and car.has("Zed") == :unknown and car.sizes() == sizes(0, 1)
}

test "a set that's closed while it's full stays closed until it's reopened" {
  var car = Names.new(["Ann"], at_most: 1, is_open: true)
  car.close()
  car.change_reply("Ann", :unknown)
  expect car.has("Zed") == :no

  car.reopen()
  expect car.has("Zed") == :unknown
}

test "reopening frees those who were forced in, but not those who were told out" {
  var pair = Names.new(possible: ["Ann", "Bo"], excluded: ["Cy"], at_least: 2)
  pair.reopen()
  expect pair.possible() == ["Ann", "Bo"] and pair.excluded() == ["Cy"]
}

test "a repeated item gets its last reply and its first place" {
  var car = Names.new(["Ann"], at_most: 2)
  car.change_replies([("Cy", :no), ("Bo", :yes), ("Bo", :unknown), ("Cy", :yes), ("Cy", :unknown)])
  expect car.possible() == ["Cy", "Bo"]
  expect car.change_replies([("Di", :no), ("Ed", :yes), ("Di", :yes)]) fails :no_size_fits(3, 2)
  expect car == Names.new(["Ann"], ["Cy", "Bo"], at_most: 2)
}

test "a caller can tell a misspelled name from a guest's" {
  var dinner = one_seat_dinner()
  expect dinner.lists("Ann") and dinner.lists("Bo") and not dinner.lists("ann")

  dinner.change_reply("ann", :no)
  expect dinner.lists("ann")
  expect dinner.change_reply("Cy", :yes) fails :no_size_fits(2, 1)
  expect not dinner.lists("Cy")

  dinner.reopen()
  expect not dinner.lists("Cy")
}

test "changes cope with no replies at all, crossed limits and the largest ones" {
  largest = Size.largest()
  var crowd = Names.unknown()
  crowd.change_replies([])
  expect crowd == Names.unknown()
  expect crowd.replace_limits(5, 4) fails :no_size_fits(5, 4)

  crowd.replace_limits(largest, largest)
  crowd.change_reply("Ann", :unknown)
  expect crowd.sizes() == sizes(largest, largest) and crowd.has("Ann") == :unknown
  expect crowd.close() fails :no_size_fits(largest, 1)
  expect crowd.union(crowd).told_limits() == sizes(largest, none)
}

test "each fact rules out just the sets that it's false of" (start: Description, facts: [Fact]) {
  var set = start.build() else return
  var worlds = start.worlds(), listed = start.listed()
  for fact in facts {
    remaining = worlds.filter(world => match fact {
      :include(item) => is_in(item, world)
      :exclude(item) => not is_in(item, world)
      :limit_size(fewest, most) => fewest <= size_of(world) <= (most else size_of(world))
      :close => world & ~listed == 0
    })

    if remaining.is_empty() {
      expect refusal(() => take_step(edit set, :fact(fact))) == match fact {
        :include(_) | :exclude(_) => :in_and_out
        :limit_size(fewest, most) =>
          size_clash([fewest, smallest(worlds)], [most else largest(worlds), largest(worlds)])
        :close => :no_size_fits(smallest(worlds), largest(worlds.map(world => world & listed)))
      }
    } else {
      take_step(edit set, :fact(fact))
      worlds = remaining
      if fact is :include(item) | :exclude(item) { listed |= 1 << item }
    }

    expect_exactly(set, worlds)
  }
}

test "each step tells just what it names, or is refused" (start: Description, steps: [Step]) {
  check_steps(start.build() else return, start, steps)
}
