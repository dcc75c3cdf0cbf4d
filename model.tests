// A slow, obvious model, which answers a question by trying every set that fits a description.

import ./answer { Answer }

// The honest answer to a question, given how it comes out in each case that's possible.
pub fn verdict(outcomes: [Bool]) -> Answer {
  require not outcomes.is_empty()

  if not outcomes.has(false) { :yes } else if not outcomes.has(true) { :no } else { :unknown }
}
