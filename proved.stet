// Gathers the laws that relate several calls, which laws/ has by subject. `stet prove` looks for a
// file of this name. It's only here for its proofs, and users can't import it.

part laws/answers, laws/changes, laws/operations
part laws/conversion, laws/conversion_terms, proofs/conversion

import ./gather { can_come_from, count_candidates, count_ins, count_others, gathered_roster }
import ./overlap {
  difference_sizes_are_reached, intersection_sizes_are_reached, union_sizes_are_reached,
}
import ./partset { Answer, Limits, PartialSet }
import ./proofs/counting { size_is_count }
import ./proofs/witnesses {
  doubtful_item, joined, some_of, strangers, witness_for_item, witness_of_size,
}
import ./roster {
  Roster, candidates_of, counts_over, items_with_reply, size_is_bounded, sizes_only_narrow,
}

// The same as `allows`, for a set of any size. A limit can be far more than a real Set holds.
spec fn fits(set: PartialSet<Int>, members: SpecSet<Int>) -> Bool {
  set.sizes().spans(members.size()) and every item: Int { set.has(item).allows(members.has(item)) }
}

pub proof fn fits_means_allows(set: PartialSet<Int>, members: Set<Int>) {
  claim fits(set, SpecSet.of(members.keys())) == set.allows(members)
}
