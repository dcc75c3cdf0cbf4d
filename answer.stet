// Three-valued logic, for questions that may not have an answer yet.

pub type Answer = yes | no | unknown

// Whether this answer leaves room for the truth to be as given.
pub table Answer.allows(self, truth: Bool) -> Bool {
  :yes | false => false
  :no  | true  => false
  _    | _     => true
}

// Whether both things are true.
pub table Answer.both(self, other: Answer) -> Answer {
  :no  | _    => :no
  _    | :no  => :no
  :yes | :yes => :yes
  _    | _    => :unknown
}

// Whether at least one of two things is true.
pub table Answer.either(self, other: Answer) -> Answer {
  :yes | _    => :yes
  _    | :yes => :yes
  :no  | :no  => :no
  _    | _    => :unknown
}

pub table Answer.opposite(self) -> Answer {
  :yes     => :no
  :no      => :yes
  :unknown => :unknown
}

// Whether the first thing is true and the second is false.
pub fn Answer.but_not(self, other: Answer) -> Answer { @both(other.opposite()) }
