#!/bin/sh
# Adds the package to a new program, as README.md says to, and releases that. A user's release
# checks generic code again for their item types, so the package's own gate can't speak for it.
set -eu

package=$PWD
program=$(mktemp -d)
trap 'rm -rf "$program"' EXIT
cd "$program"
stet new . tool empty > /dev/null
stet add "$package" local/partset

fail() { cat report.txt; echo "FAILED: a program that imports the package $1"; exit 1; }

# Releases src/main.stet, and expects it to print these lines, leaving out repeats. The programs
# here have no claims, so any that's proved is the package's, which is slow for each item type.
expect_release() {
  stet release > report.txt 2>&1 || fail "can't be released"
  if grep -q '^Proved .* claim' report.txt; then fail "has to prove the package's claims"; fi
  out/main > printed.txt
  printf '%s\n' "$@" > expected.txt
  uniq printed.txt | diff expected.txt -
}

# Prints README.md's first example, or its second, and so on.
readme_example() {
  awk -v wanted="$1" '
    /^```$/ { is_inside = 0 }
    is_inside { print }
    /^```stet$/ { is_inside = ++count == wanted }
  ' "$package/README.md"
}

readme_example 1 > src/main.stet
expect_release '1 to 2' 'unknown' 'no' 'Sorry, Hal' 'Gus or Hal'

readme_example 2 > src/main.stet
expect_release '[14, 3]' '[9]'

# Generic code is only checked if the program reaches it, so this makes every call.
cat > src/main.stet <<'END'
must only panic explicitly

import local/partset { PartialSet }

type Color = red | green | blue
type Digit = Int where 0 <= it <= 9
type Seat { row: Text, number: Int }
type Tree = leaf(Int) | node(Tree, Tree)

fn make_every_call<T: Key + Copy + Owned>(first: T, second: T) {
  var set = PartialSet<T>.new(certain: [first], possible: [second], is_open: true)
  other = PartialSet<T>.exactly([second])
  set = set.union(other).intersection(PartialSet<T>.unknown()).merge(set)
  set.include(first)
  set.exclude(second)
  set.limit_size(at_most: 2)
  set.close()

  var changed = copy set
  changed.reopen()
  changed.replace_limits(at_most: 1)
  changed.change_reply(first, :unknown)
  changed.change_replies([(second, :yes)])
  forced = [changed.forced_in().size, changed.forced_out().size]
  told = "{changed.reply(first)} {changed.told_limits()} {changed.is_told_open()} {forced}"

  flags = set.convert(item => item == first)
  swapped = flags.convert(is_first => if is_first { second } else { first })

  lists = [set.certain(), set.possible(), set.excluded(), set.disputed_with(other)]
  facts = [set.is_open(), set.is_fully_known(), set.allows(Set.of([first])), set == other]
  alone = [set.has(first), set.is_empty(), set.has_size(1), swapped.has(second)]
  compared = [set.is_subset_of(other), set.overlaps(other), set.is_same_as(set)]
  listed = [other.lists(first), set.lists(second)]
  sizes = PartialSet.union_of([set, other, set]).difference(other).sizes()
  Console.print("{lists.map(list => list.size)} {facts} {alone} {compared} {sizes} {told} {listed}")
}

fn main() {
  make_every_call<Int>(1, 2)
  make_every_call<Text>("Ann", "")
  make_every_call<Bool>(true, false)
  make_every_call<Color>(:red, :blue)
  make_every_call<Digit>(0, 9)
  make_every_call<Int?>(none, 2)
  make_every_call<List<Text>>([], ["Ann"])
  make_every_call<Tree>(:leaf(1), :node(:leaf(1), :leaf(2)))
  make_every_call<Seat>(Seat { row: "A", number: 1 }, Seat { row: "A", number: 2 })
}
END

answers='[1, 0, 1, 2] [false, true, true, false] [yes, no, yes, yes] [no, no, yes] exactly 1'
expect_release "$answers unknown 0 to 1 true [0, 1] [false, true]"
