// What union, intersection and difference mean for fully known sets. Only claims use this.

import ./proofs/counting { size_is_count }

pub spec fn is_union<T: Key + Copy + Owned>(z: Set<T>, x: Set<T>, y: Set<T>) -> Bool {
  every item: T { z.has(item) == (x.has(item) or y.has(item)) }
}

pub spec fn is_intersection<T: Key + Copy + Owned>(z: Set<T>, x: Set<T>, y: Set<T>) -> Bool {
  every item: T { z.has(item) == (x.has(item) and y.has(item)) }
}

pub spec fn is_difference<T: Key + Copy + Owned>(z: Set<T>, x: Set<T>, y: Set<T>) -> Bool {
  every item: T { z.has(item) == (x.has(item) and not y.has(item)) }
}

pub spec fn is_union_of<T: Key + Copy + Owned>(z: Set<T>, xs: [Set<T>]) -> Bool {
  every item: T { z.has(item) == xs.any(x => x.has(item)) }
}

// The members of z that one of the sets has. A proof can't build that union up, since a Set might
// not have room, so this cuts z down.
pub fn members_in<T: Key + Copy + Owned>(take z: Set<T>, xs: [Set<T>]) -> Set<T> {
  claim never panics
  claim every item: T {
    result.has(item) == ((old z).has(item) and xs.any(x => x.has(item)))
  }

  z.retain(item => xs.any(x => x.has(item)))
  z
}

pub proof fn size_of_result<T: Key + Copy + Owned>(z: Set<T>, x: Set<T>, y: Set<T>) {
  spec common = x.count(item => y.has(item))
  claim if is_union(z, x, y) { z.size == x.size + y.size - common } by {
    size_is_count(x.keys(), z.keys(), item => x.has(item))
    size_is_count(y.keys(), z.keys(), item => y.has(item))
    size_is_count(
      x.keys().filter(item => y.has(item)),
      z.keys(),
      item => x.has(item) and y.has(item),
    )
  }

  claim if is_intersection(z, x, y) { z.size == common } by {
    size_is_count(z.keys(), x.keys(), item => y.has(item))
  }

  claim if is_difference(z, x, y) { z.size == x.size - common } by {
    size_is_count(z.keys(), x.keys(), item => not y.has(item))
  }
}
