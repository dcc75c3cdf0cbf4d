// Items that are neither numbers nor text.

import partset { Answer, PartialSet }
import ./helpers { Names }

test "over a small type, an open set may stay unknown where a closed one decides" {
  open = PartialSet<Bool>.new(at_least: 2, is_open: true)
  expect open.has(true) == :unknown and open.allows(Set.of([true, false]))
  expect PartialSet.new(possible: [true, false], at_least: 2).has(true) == :yes
}

type Seat { row: Text, number: Int }

test "an item can be a record, even one that can't be printed" {
  seat = Seat { row: "A", number: 1 }
  var taken = PartialSet.exactly([seat])
  expect taken.union(PartialSet<Seat>.unknown()).has(seat) == :yes
  expect taken.exclude(seat) fails :in_and_out
}

fn has_seat_for(names: [Text], seats: [Seat]) -> Answer {
  PartialSet.new(possible: seats).has_size(Names.new(names, at_most: 1).sizes().at_least)
}

test "one function can pass on contradictions about two item types" {
  expect has_seat_for(["Ann"], []) == :no
  expect has_seat_for(["Ann", "Bo"], []) fails :no_size_fits(2, 1)
}
