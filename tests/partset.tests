import partset { Answer, Contradiction, Limits, PartialSet }
import ./helpers { Names, expect_order, take_step }
import ./model {
  Description, Fact, Limit, compare, expect_exactly, expect_summary, is_in, largest, refusal,
  results, size_clash, size_of, small_descriptions, smallest, verdict,
}

test "three are coming, five might, and only six will fit" {
  party = Names.new(["Ann", "Bo", "Cy"], ["Di", "Ed", "Flo", "Gus", "Hal"], at_most: 6)
  expect party.has("Ann") == :yes and party.has("Di") == :unknown and party.has("Zed") == :no
  expect party.sizes() == Limits { at_least: 3, at_most: 6 }
}

test "a full set excludes everyone else, listed or not" {
  car = Names.new(["Ann", "Bo"], ["Cy"], at_most: 2, is_open: true)
  expect car.excluded() == ["Cy"] and car.has("Zed") == :no and not car.is_open()
}

test "a set that needs all of its possible members gets them" {
  expect Names.new(["Ann"], ["Bo", "Cy"], at_least: 3).certain() == ["Ann", "Bo", "Cy"]
}

test "a lower limit forces nobody in if strangers could make up the number" {
  expect Names.new(["Ann"], ["Bo", "Cy"], at_least: 3, is_open: true).possible() == ["Bo", "Cy"]
}

test "repeats count once, and certain or excluded outranks possible" {
  team = Names.new(["Ann", "Ann"], ["Ann", "Bo", "Cy", "Cy"], ["Bo", "Bo"])
  expect team.certain() == ["Ann"] and team.possible() == ["Cy"] and team.excluded() == ["Bo"]
  expect team.sizes() == Limits { at_least: 1, at_most: 2 }
}

test "a contradiction says what clashed" {
  expect Names.new(["Ann"], excluded: ["Ann"]) fails :in_and_out
  expect Names.new(["Ann", "Bo"], at_most: 1) fails :no_size_fits(2, 1)
  expect Names.new(["Ann"], ["Bo"], at_least: 3) fails :no_size_fits(3, 2)
  expect Names.new(at_least: 5, at_most: 4, is_open: true) fails :no_size_fits(5, 4)
}

test "a fact that's refused says what clashed" {
  var party = Names.new(["Ann", "Bo"], ["Cy"], ["Di"], at_least: 4, at_most: 6, is_open: true)
  expect party.include("Di") fails :in_and_out
  expect party.exclude("Ann") fails :in_and_out
  expect party.limit_size(at_least: 7) fails :no_size_fits(7, 6)
  expect party.limit_size(at_most: 1) fails :no_size_fits(4, 1)
  expect party.limit_size(at_least: 6, at_most: 5) fails :no_size_fits(6, 5)
  expect party.close() fails :no_size_fits(4, 3)
}

test "a set may be fully known, or not known at all" {
  expect Names.exactly(["Ann", "Ann"]).sizes() == Limits { at_least: 1, at_most: 1 }
  expect Names.exactly([]).has("Ann") == :no
  expect Names.unknown().sizes() == Limits { at_least: 0, at_most: none }
  expect Names.unknown().has("Ann") == :unknown
}

test "a description allows just the sets that fit it" (description: Description) {
  expect_exactly(description.build(), description.worlds())
  if description.worlds().is_empty() {
    by_items = description.worlds_of_any_size()
    expect refusal(() => { _ = description.describe() }) == size_clash(
      [description.at_least, smallest(by_items)],
      [description.at_most else largest(by_items), largest(by_items)],
    )
  }
}

fn check_equality(a: Description, b: Description) {
  left = a.build() else return
  right = b.build() else return
  expect (left == right) == (a.listed() == b.listed() and a.worlds() == b.worlds())
}

test "descriptions are equal just if they list the same items and allow the same sets" (
  a: Description,
  b: Description,
) {
  // Two descriptions that differ in only one way are the likeliest to be confused.
  check_equality(a, Description { ..a, mentions: b.mentions })
  check_equality(a, Description { ..a, at_least: b.at_least })
  check_equality(a, Description { ..a, at_most: b.at_most })
  check_equality(a, Description { ..a, is_open: b.is_open })
}

test "equality ignores the order of the items, but not which are listed" {
  pair = Names.exactly(["Ann", "Bo"])
  without_cy = Names.new(["Ann", "Bo"], excluded: ["Cy"])
  expect pair == Names.exactly(["Bo", "Ann"])
  expect pair != without_cy and pair.is_same_as(without_cy) == :yes
}

test "equality doesn't tell a forced answer from a told one" {
  full = Names.new(["Ann"], ["Bo"], at_most: 1, is_open: true)
  expect full == Names.new(["Ann"], excluded: ["Bo"])
  expect Names.new(possible: ["Ann", "Bo"], at_least: 2) == Names.exactly(["Ann", "Bo"])
  expect [full] == [Names.new(["Ann"], excluded: ["Bo"], at_most: 9)]
  expect full != Names.new(["Ann"], excluded: ["Cy"])
}

test "each fact rules out just the sets that it's false of" (start: Description, facts: [Fact]) {
  var set = start.build() else return
  var worlds = start.worlds(), listed = start.listed()
  for fact in facts {
    remaining = worlds.filter(world => match fact {
      :include(item) => is_in(item, world)
      :exclude(item) => not is_in(item, world)
      :limit_size(fewest, most) => fewest <= size_of(world) <= (most else size_of(world))
      :close => world & ~listed == 0
    })

    if remaining.is_empty() {
      expect refusal(() => take_step(edit set, :fact(fact))) == match fact {
        :include(_) | :exclude(_) => :in_and_out
        :limit_size(fewest, most) =>
          size_clash([fewest, smallest(worlds)], [most else largest(worlds), largest(worlds)])
        :close => :no_size_fits(smallest(worlds), largest(worlds.map(world => world & listed)))
      }
    } else {
      take_step(edit set, :fact(fact))
      worlds = remaining
      if fact is :include(item) | :exclude(item) { listed |= 1 << item }
    }

    expect_exactly(set, worlds)
  }
}

test "two pairs out of three people have to share one" {
  pair = Names.new(possible: ["Ann", "Bo", "Cy"], at_least: 2, at_most: 2)
  expect pair.intersection(pair).sizes() == Limits { at_least: 1, at_most: 2 }
  expect pair.union(pair).sizes() == Limits { at_least: 2, at_most: 3 }
  expect pair.difference(pair).sizes() == Limits { at_least: 0, at_most: 1 }
}

test "two parties with the same five in doubt are held to their limits" {
  party = Names.new(["Ann", "Bo", "Cy"], ["Di", "Ed", "Flo", "Gus", "Hal"], at_most: 6)
  lunch = Names.new(possible: party.possible(), at_most: 1)
  expect party.union(lunch).sizes() == Limits { at_least: 3, at_most: 7 }
  expect lunch.union(lunch).sizes() == Limits { at_least: 0, at_most: 2 }
  expect party.intersection(lunch).sizes() == Limits { at_least: 0, at_most: 1 }
  expect party.difference(lunch).sizes() == Limits { at_least: 3, at_most: 6 }
}

test "taking known members from an open set leaves it open to everyone else" {
  rest = Names.unknown().difference(Names.exactly(["Ann"]))
  expect rest.has("Ann") == :no and rest.has("Bo") == :unknown
  expect rest.sizes() == Limits { at_least: 0, at_most: none }
}

test "a difference loses a certain member if the other set has to take one" {
  left = Names.new(["Ann", "Cy"], at_most: 3, is_open: true)
  right = Names.new(["Bo", "Di"], ["Ann", "Cy"], at_least: 3)
  expect left.difference(right).sizes() == Limits { at_least: 0, at_most: 2 }
}

test "the largest limits don't overflow" {
  largest = Size.largest()
  huge = Names.new(excluded: ["Ann"], at_least: largest, at_most: largest, is_open: true)
  expect huge.union(huge).sizes() == Limits { at_least: largest, at_most: none }
  expect huge.union(Names.exactly(["Ann"])).sizes() == Limits { at_least: largest, at_most: none }
  expect huge.intersection(huge).sizes() == Limits { at_least: 0, at_most: largest }
  expect Names.unknown().difference(huge).sizes() == Limits { at_least: 0, at_most: none }
}

// Most claims are about sets that a real Set can hold, so they say little about larger limits. But
// once a limit is far above the number of items, making it larger still should change nothing else.
data Raised { description: Description, raises_least: Bool, raises_most: Bool }

fn Raised.limits(self, base: Size) -> Limits {
  Limits {
    at_least: @description.at_least + base * Int(@raises_least),
    at_most: @description.at_most.map(most => Size(most + base * Int(@raises_most))),
  }
}

fn Raised.describe(self, base: Size) -> PartialSet<Int> {
  limits = @limits(base)
  items = Description { ..@description, at_least: 0, at_most: none }.describe()
  PartialSet<Int>.new(
    items.certain(),
    items.possible(),
    items.excluded(),
    limits.at_least,
    limits.at_most,
    items.is_open(),
  )
}

fn in_bases(size: Size, base: Size) -> Text {
  bases = (size + base / 2) / base
  "{bases} * base + {size - bases * base}"
}

// What a call gives or reports, with each size in terms of the base.
fn outcome(base: Size, call: fn() -> PartialSet<Int> fails Contradiction) -> Text {
  set = call() catch contradiction {
    :no_size_fits(fewest, most) = contradiction else return "in and out"
    return "{in_bases(fewest, base)} is over {in_bases(most, base)}"
  }

  most = set.sizes().at_most.map(size => in_bases(size, base)) else "any"
  sizes = "{in_bases(set.sizes().at_least, base)} to {most}"
  "{set.certain()} {set.possible()} {set.excluded()} {set.is_open()} {sizes}"
}

fn outcomes(a: Raised, b: Raised, fact: Fact, base: Size) -> List<Text> {
  left = a.describe(base) catch _ { return [outcome(base, () => a.describe(base))] }
  right = b.describe(base) catch _ { PartialSet<Int>.unknown() }
  limits = b.limits(base)
  var told = copy left, limited = copy left
  [
    outcome(base, () => left),
    outcome(base, () => {
      take_step(edit told, :fact(fact))
      told
    }),
    outcome(base, () => {
      limited.limit_size(limits.at_least, limits.at_most)
      limited
    }),
    outcome(base, () => left.merge(right)),
    outcome(base, () => left.union(right)),
    outcome(base, () => left.intersection(right)),
    outcome(base, () => left.difference(right)),
    "{left.is_subset_of(right)} {left.overlaps(right)} {left.is_same_as(right)}",
  ]
}

fn each_way_raised(description: Description) -> List<Raised> {
  // Only an open set can meet a large limit.
  open = Description { ..description, is_open: true }
  [
    Raised { description, raises_least: false, raises_most: false },
    Raised { description, raises_least: true, raises_most: false },
    Raised { description: open, raises_least: false, raises_most: true },
    Raised { description: open, raises_least: true, raises_most: true },
  ]
}

test "limits that no real Set could reach act as smaller ones do" (
  a: Description,
  b: Description,
  fact: Fact,
) {
  for left in each_way_raised(a) {
    for right in each_way_raised(b) {
      expected = outcomes(left, right, fact, 1000)
      for bits in [32, 40, 54] { expect outcomes(left, right, fact, 1 << bits) == expected }
    }
  }
}

fn check_operations(a: Description, b: Description) {
  left = a.build() else return
  right = b.build() else return
  expect_summary(left.union(right), results(a.worlds(), b.worlds(), (x, y) => x | y))
  expect_summary(left.intersection(right), results(a.worlds(), b.worlds(), (x, y) => x & y))
  expect_summary(left.difference(right), results(a.worlds(), b.worlds(), (x, y) => x & ~y))
}

test "an operation's result is as narrow as it can truthfully be" (a: Description, b: Description) {
  check_operations(a, b)
}

test "a result lists the left operand's items first" {
  left = Names.new(["Di"], ["Bo", "Flo"], ["Hal"], is_open: true)
  right = Names.new(["Cy"], ["Ann", "Bo"], ["Ed", "Hal"], is_open: true)
  expect left.union(right).certain() == ["Di", "Cy"]
  expect left.union(right).possible() == ["Bo", "Flo", "Ed", "Ann"]
  expect left.intersection(right).excluded() == ["Hal", "Ed"]
  expect left.difference(right).possible() == ["Di", "Bo", "Flo", "Ed", "Ann"]
  expect left.merge(right).possible() == ["Bo", "Flo", "Ann"]
}

// Unlike the model's descriptions, these have items in any order, and with repeats.
data Lists { certain: List<Int>, possible: List<Int>, excluded: List<Int>, is_open: Bool }

fn Lists.truly_excluded(self) -> List<Int> { @excluded.filter(item => not @certain.has(item)) }

fn Lists.build(self) -> PartialSet<Int> {
  PartialSet<Int>.new(@certain, @possible, @truly_excluded(), is_open: @is_open)
}

fn Lists.order(self) -> List<Int> { @certain + @truly_excluded() + @possible }

test "every result lists the items of both operands, in order" (a: Lists, b: Lists) {
  left = a.build()
  right = b.build()
  order = a.order() + b.order()
  expect_order(left.union(right), order)
  expect_order(left.intersection(right), order)
  expect_order(left.difference(right), order)
  merged = left.merge(right) catch :in_and_out { return }
  expect_order(merged, order)
}

test "an item keeps its place as facts are added" (start: Lists, facts: [Fact]) {
  var set = start.build(), order = start.order()
  expect_order(set, order)
  for fact in facts {
    is_accepted = refusal(() => take_step(edit set, :fact(fact))) is none
    if is_accepted and fact is :include(item) | :exclude(item) { order.push(item) }
    expect_order(set, order)
  }
}

test "an item keeps its place as replies change" (
  start: Lists,
  at_most: Limit,
  steps: [List<(Int, Answer)>],
) {
  var set = start.build(), order = start.order()
  set.limit_size(at_most: set.certain().size + at_most)
  for replies in steps {
    if refusal(() => set.change_replies(replies)) is none { order += replies.map(pair => pair.0) }
    expect_order(set, order)
  }
}

test "items that a size limit decides keep their places" {
  var full = Names.new(["Cy"], ["Di", "Ann"], ["Bo"]), needed = copy full
  full.limit_size(at_most: 1)
  needed.limit_size(at_least: 3)
  expect full.excluded() == ["Bo", "Di", "Ann"] and needed.certain() == ["Cy", "Di", "Ann"]
  expect Names.exactly(["Cy", "Ann", "Cy", "Bo"]).certain() == ["Cy", "Ann", "Bo"]
}

test "questions are answered yes, no or unknown" {
  party = Names.new(["Ann"], ["Bo", "Cy"])
  expect party.is_empty() == :no and Names.exactly([]).is_empty() == :yes
  expect party.has_size(at_most: 3) == :yes and party.has_size(at_least: 2) == :unknown
  expect Names.exactly(["Ann"]).is_subset_of(party) == :yes
  expect party.overlaps(Names.exactly(["Bo"])) == :unknown
  expect Names.exactly(["Ann", "Bo"]).is_same_as(Names.exactly(["Bo", "Ann"])) == :yes
}

test "sizes can answer a question that no single member does" {
  pair = Names.new(possible: ["Ann", "Bo", "Cy"], at_least: 2, at_most: 2)
  single = Names.new(possible: ["Ann", "Bo", "Cy"], at_most: 1)
  expect pair.overlaps(pair) == :yes
  expect pair.is_subset_of(single) == :no and pair.is_same_as(single) == :no
}

test "a question about size is unknown only if it could go either way" (
  description: Description,
  at_least: Limit,
  at_most: Limit,
) {
  set = description.build() else return
  sizes = description.worlds().map(size_of)
  expect set.has_size(at_least, at_most) == verdict(sizes.map(size => at_least <= size <= at_most))
  expect set.has_size(at_least) == verdict(sizes.map(size => at_least <= size))
  expect set.is_empty() == verdict(sizes.map(size => size == 0))
  expect set.is_fully_known() == (sizes.size == 1)
}

fn check_comparisons(a: Description, b: Description) {
  left = a.build() else return
  right = b.build() else return
  expect left.is_subset_of(right) == compare(a.worlds(), b.worlds(), (x, y) => x & ~y == 0)
  expect left.overlaps(right) == compare(a.worlds(), b.worlds(), (x, y) => x & y != 0)
  expect left.is_same_as(right) == compare(a.worlds(), b.worlds(), (x, y) => x == y)
}

test "a comparison is unknown only if it could go either way" (a: Description, b: Description) {
  check_comparisons(a, b)
}

test "every pair of small descriptions agrees with the model" {
  set_time_limit(120s)
  descriptions = small_descriptions()

  // Renaming the items changes nothing, so one order of the left side's answers is enough.
  for a in descriptions {
    left = a.build() else panic("the model can satisfy it")
    if not [0, 1, 2].map(item => Int(left.has(item))).is_sorted() { continue }
    for b in descriptions {
      check_operations(a, b)
      check_comparisons(a, b)
    }
  }
}

test "over a small type, an open set may stay unknown where a closed one decides" {
  open = PartialSet<Bool>.new(at_least: 2, is_open: true)
  expect open.has(true) == :unknown and open.allows(Set.of([true, false]))
  expect PartialSet.new(possible: [true, false], at_least: 2).has(true) == :yes
}

test "a clash of sizes reads as a sentence" {
  clash: Contradiction = :no_size_fits(3, 2)
  expect "{clash}" == "the size would have to be at least 3 and at most 2"
}

type Seat { row: Text, number: Int }

test "an item can be a record, even one that can't be printed" {
  seat = Seat { row: "A", number: 1 }
  var taken = PartialSet.exactly([seat])
  expect taken.union(PartialSet<Seat>.unknown()).has(seat) == :yes
  expect taken.exclude(seat) fails :in_and_out
}

fn has_seat_for(names: [Text], seats: [Seat]) -> Answer {
  PartialSet.new(possible: seats).has_size(Names.new(names, at_most: 1).sizes().at_least)
}

test "one function can pass on contradictions about two item types" {
  expect has_seat_for(["Ann"], []) == :no
  expect has_seat_for(["Ann", "Bo"], []) fails :no_size_fits(2, 1)
}
