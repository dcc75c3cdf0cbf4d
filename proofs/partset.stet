part of partset

// Cutting the lists in two gives two smaller cases. For a lone set, the first is the empty set.
proof fn union_splits<T: Key + Copy + Owned>(sets: [PartialSet<T>], xs: [Set<T>], z: Set<T>) {
  require each_allows(sets, xs), is_union_of(z, xs)

  spec half = sets.size / 2
  spec x = members_in(z, xs[..half])
  spec y = members_in(z, xs[half..])
  claim each_allows(sets[..half], xs[..half]) and is_union_of(x, xs[..half])
  claim each_allows(sets[half..], xs[half..]) and is_union_of(y, xs[half..])
  claim is_union(z, x, y)
  claim if sets.size == 1 {
    x.size == 0 and sets[0].allows(xs[0]) and is_union(z, xs[0], x)
  }
}
