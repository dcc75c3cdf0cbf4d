import partset { Answer }
import ./model { verdict }

table outcomes(answer: Answer) -> List<Bool> {
  :yes     => [true]
  :no      => [false]
  :unknown => [true, false]
}

test "answers combine as their possible outcomes do" {
  a = each(Answer.all)
  b = each(Answer.all)
  pairs = outcomes(a).flat_map(x => outcomes(b).map(y => (x, y)))
  expect a.both(b) == verdict(pairs.map(((x, y)) => x and y))
  expect a.either(b) == verdict(pairs.map(((x, y)) => x or y))
  expect a.but_not(b) == verdict(pairs.map(((x, y)) => x and not y))
  expect a.opposite() == verdict(outcomes(a).map(x => not x))
}
