#!/bin/sh
# Adds the package to a new program, as README.md says to, and releases that. A user's release
# checks generic code again for their item types, so the package's own gate can't speak for it.
set -eu

package=$PWD
program=$(mktemp -d)
trap 'rm -rf "$program"' EXIT
cd "$program"
stet new . tool empty > /dev/null
stet add "$package" local/partset

# Releases src/main.stet, and expects it to print these lines.
expect_release() {
  stet release || { echo "FAILED: a program that imports the package can't be released"; exit 1; }
  out/main > printed.txt
  printf '%s\n' "$@" | diff - printed.txt
}

sed -n '/^```stet$/,/^```$/{/^```/!p;}' "$package/README.md" > src/main.stet
expect_release '1 to 2' 'unknown' 'no' 'Sorry, Hal'
