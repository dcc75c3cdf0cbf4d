#!/bin/sh
# Adds the package to a new program, as README.md says to, and releases that. A user's release
# checks generic code again for their item types, so the package's own gate can't speak for it.
set -eu

package=$PWD
program=$(mktemp -d)
trap 'rm -rf "$program"' EXIT
cd "$program"
stet new . tool empty > /dev/null
stet add "$package" local/partset

# Releases src/main.stet, and expects it to print these lines.
expect_release() {
  stet release || { echo "FAILED: a program that imports the package can't be released"; exit 1; }
  out/main > printed.txt
  printf '%s\n' "$@" | diff - printed.txt
}

sed -n '/^```stet$/,/^```$/{/^```/!p;}' "$package/README.md" > src/main.stet
expect_release '1 to 2' 'unknown' 'no' 'Sorry, Hal'
if stet prove 2>&1 | grep '^Proved'; then
  echo "FAILED: README.md's example has to prove the package's claims"
  exit 1
fi

# Generic code is only checked if the program reaches it, so this makes every call.
cat > src/main.stet <<'END'
must only panic explicitly

import local/partset { PartialSet }

type Seat { row: Text, number: Int }

fn make_every_call<T: Key + Copy + Owned>(first: T, second: T) {
  var set = PartialSet<T>.new(certain: [first], possible: [second], is_open: true)
  other = PartialSet<T>.exactly([second])
  set = set.union(other).intersection(PartialSet<T>.unknown()).merge(set)
  set.include(first)
  set.exclude(second)
  set.limit_size(at_most: 2)
  set.close()

  lists = [set.certain(), set.possible(), set.excluded(), set.disputed_with(other)]
  facts = [set.is_open(), set.is_fully_known(), set.allows(Set.of([first])), set == other]
  alone = [set.has(first), set.is_empty(), set.has_size(1)]
  compared = [set.is_subset_of(other), set.overlaps(other), set.is_same_as(set)]
  sizes = set.difference(other).sizes()
  Console.print("{lists.map(list => list.size)} {facts} {alone} {compared} {sizes}")
}

fn main() {
  make_every_call<Int>(1, 2)
  make_every_call<Seat>(Seat { row: "A", number: 1 }, Seat { row: "A", number: 2 })
}
END

line='[1, 0, 1, 2] [false, true, true, false] [yes, no, yes] [no, no, yes] exactly 1'
expect_release "$line" "$line"
