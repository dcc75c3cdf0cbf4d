// What the tests of several subjects share, apart from the model.

import partset { Limits, PartialSet }
import ./model { Description, Step, expect_told, goes_against_reply, refusal, told_after }

pub type Names = PartialSet<Text>
pub type Numbers = PartialSet<Int>

pub fn sizes(at_least: Size, at_most: Size?) -> Limits { Limits { at_least, at_most } }

pub fn one_seat_dinner() -> Names { Names.new(["Ann"], ["Bo"], at_most: 1) }

// Expects the set to list just these items, each in the place where it first appears.
pub fn expect_order(set: PartialSet<Int>, items: [Int]) {
  var order = List<Int>()
  for item in items { order.push_unique(item) }
  expect set.certain() == order.filter(item => set.has(item) == :yes)
  expect set.possible() == order.filter(item => set.has(item) == :unknown)
  expect set.excluded() == order.filter(item => set.has(item) == :no)
}

pub fn take_step(edit set: PartialSet<Int>, step: Step) {
  match step {
    :fact(:include(item)) => set.include(item)
    :fact(:exclude(item)) => set.exclude(item)
    :fact(:limit_size(fewest, most)) => set.limit_size(fewest, most.map(size => Size(size)))
    :fact(:close) => set.close()
    :change(:reopen) => set.reopen()
    :change(:replace_limits(fewest, most)) =>
      set.replace_limits(fewest, most.map(size => Size(size)))
    :change(:change_reply(item, reply)) => set.change_reply(item, reply)
    :change(:change_replies(replies)) =>
      set.change_replies(replies.map(((item, reply)) => (Int(item), reply)))
  }
}

// Expects each step to tell the set just what the model says, or else to be refused.
pub fn check_steps(take set: PartialSet<Int>, start: Description, steps: [Step]) {
  var told = start
  for step in steps {
    wanted = told_after(told, step)
    if goes_against_reply(told, step) or wanted.worlds().is_empty() {
      expected = if step is :fact(:include(_) | :exclude(_)) {
        :in_and_out
      } else {
        refusal(() => { _ = wanted.describe() })
      }

      expect refusal(() => take_step(edit set, step)) == expected
    } else {
      take_step(edit set, step)
      told = wanted
    }

    expect_told(set, told)
  }
}
