// Times each kind of call on sets that list a million items.
import partset { Answer, PartialSet }

const count = 1_000_000

fn timed(label: Str, work: fn() -> Text fails partset.Contradiction) {
  start = Clock.monotonic()
  outcome = work()
  Console.print("{label}: {outcome}, in {(Clock.monotonic() - start).ms()} ms")
}

// A tenth of the items are certain, and at most half are members.
fn sample(first: Int) -> PartialSet<Int> {
  items = List.filled_by(count, n => first + n)
  PartialSet.new(items[..count / 10], items, at_most: count / 2)
}

// At most two of ten items of its own.
fn club(number: Int) -> PartialSet<Int> {
  PartialSet.new(possible: List.filled_by(10, n => 10 * number + n), at_most: 2)
}

fn main() {
  var left = sample(0)
  right = sample(count / 2)
  clubs = List.filled_by(count / 10, club)
  timed("new", () => "{sample(0).sizes()}")
  timed("union", () => "{left.union(right).sizes()}")
  timed("union of many clubs", () => "{PartialSet.union_of(clubs).sizes()}")
  timed("intersection", () => "{left.intersection(right).sizes()}")
  timed("difference", () => "{left.difference(right).sizes()}")
  timed("merge", () => "{left.merge(left).sizes()}")
  timed("overlaps", () => "{left.overlaps(right)}")
  timed("convert to text", () => "{left.convert(item => "{item}").sizes()}")
  timed("one reply for each item", () => {
    for item in 0..count {
      if item < count / 2 { left.include(item) } else { left.exclude(item) }
    }

    "{left.sizes()}"
  })

  timed("one change for each item", () => {
    for item in 0..count { left.change_reply(item, :unknown) }
    "{left.sizes()}"
  })

  timed("every reply in one change", () => {
    left.change_replies(List.filled_by(count, item => (item, Answer.no)))
    "{left.sizes()}"
  })
}
