// A range of sizes, which includes both of its ends. It has no upper end if at_most is none.
pub data Limits { at_least: Size, at_most: Size? }

pub Limits is Shown {
  fn text(self) -> Text {
    most = @at_most else return "{@at_least} or more"
    if most == @at_least { "exactly {most}" } else { "{@at_least} to {most}" }
  }
}

pub fn Limits.has(self, size: Int) -> Bool {
  if @at_most is some(most) { @at_least <= size <= most } else { @at_least <= size }
}

// The same as `has`, for a number that a proof has worked out.
pub spec fn Limits.spans(self, size: Int) -> Bool {
  @at_least <= size and if @at_most is some(most) { size <= most } else { true }
}

// Whether the range starts or ends at this size. One that's too large for a Size leaves the lower
// limit at the largest Size, and no upper limit.
pub spec fn Limits.starts_at(self, size: Int) -> Bool { @at_least == min(size, Size.largest()) }

pub spec fn Limits.ends_at(self, size: Int) -> Bool {
  if @at_most is some(most) { size == most } else { size > Size.largest() }
}

pub fn Limits.is_empty(self) -> Bool { not @has(@at_least) }

pub fn Limits.intersection(self, other: Limits) -> Limits {
  claim every size: Int { result.has(size) == (@has(size) and other.has(size)) }

  at_most = if @at_most is some(mine) and other.at_most is some(theirs) {
    min(mine, theirs)
  } else {
    @at_most else other.at_most
  }

  Limits { at_least: max(@at_least, other.at_least), at_most }
}
