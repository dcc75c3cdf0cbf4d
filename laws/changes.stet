// Laws about facts, changes and merges.

part of proved

// An item stays in doubt only while either reply would be accepted.
pub fn doubt_can_go_either_way(set: PartialSet<Int>, item: Int) -> Bool {
  require set.has(item) == :unknown
  claim succeeds and result

  var with_item = copy set, without_item = copy set
  with_item.include(item)
  without_item.exclude(item)
  with_item.has(item) == :yes and without_item.has(item) == :no
}

// Nobody loses by a change of mind that's taken back: that's accepted, and every answer returns.
pub fn change_can_be_undone(set: PartialSet<Int>, item: Int, reply: Answer) -> PartialSet<Int> {
  require (set.certain() + set.possible() + set.excluded()).has(item)
  claim every members: Set<Int> {
    if set.allows(members) { succeeds }
  }

  claim if succeeds {
    result.sizes() == set.sizes() and every each: Int { result.has(each) == set.has(each) }
  }

  var changed = copy set
  changed.change_reply(item, reply) catch _ { return changed }
  changed.change_reply(item, set.reply(item))
  proof answers_follow_from_what_is_told(changed, set)
  changed
}

// Incompatible descriptions are reported as a contradiction: if a merge succeeds, a set fits both.
pub fn merge_hides_no_contradiction(a: PartialSet<Int>, b: PartialSet<Int>) -> PartialSet<Int> {
  claim if succeeds {
    any members: SpecSet<Int> { fits(a, members) and fits(b, members) }
  }

  both = a.merge(b)
  spec common = witness_of_size(both.roster, both.sizes(), both.sizes().at_least)
  proof sizes_only_narrow(a.roster, both.roster)
  proof sizes_only_narrow(b.roster, both.roster)
  prove a.sizes().spans(common.size()) and b.sizes().spans(common.size())
  prove fits(a, common) and fits(b, common)
  both
}
