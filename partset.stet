// Sets that are only partly known: some members are certain, some are possible, and the size has
// limits. Questions about them are answered yes, no or unknown.

pub module

import ./answer

pub type Answer = answer.Answer
