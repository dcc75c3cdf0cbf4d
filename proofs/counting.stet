// Lemmas about counting the items of any list.

// A list of distinct items can be counted by picking them out of any longer one.
pub proof fn size_is_count<T: Key + Copy + Owned>(
  part: [T],
  whole: [T],
  is_in_part: fn(T) -> Bool,
) {
  require part.all_distinct(item => item), whole.all_distinct(item => item)
  require every item: T { part.has(item) == (whole.has(item) and is_in_part(item)) }
  claim part.size == whole.count(is_in_part)

  pigeonhole(part, item => item, whole.filter(is_in_part))
  pigeonhole(whole.filter(is_in_part), item => item, part)
}

pub proof fn count_is_no_more<T: Key + Copy + Owned>(
  items: [T],
  narrow: fn(T) -> Bool,
  wide: fn(T) -> Bool,
) {
  require every item in items { wide(item) or not narrow(item) }
  claim items.count(narrow) <= items.count(wide)
}
