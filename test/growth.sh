#!/bin/sh
# Checks README.md's promises about time: with eight times the items, each workload may do at most
# ten times the work. stet counts the work, so the machine's speed plays no part.
# A second argument takes the place of ten.
set -eu

expect_linear() {
  report=$(stet eval bench/workloads.stet --cost "count = each(500, 4000); $1")
  echo "$report"
  echo "$report" | awk -v most="${2:-10}" '
    /=> true \(all 2 cases\)$/ { is_right = 1 }
    /cost for 500:/ { small = $4 }
    /cost for 4000:/ { large = $4 }
    END { exit !(is_right && small > 0 && large > small && large <= most * small) }
  ' || { echo "FAILED: $1 gave a wrong answer, or isn't linear"; exit 1; }
}

expect_linear 'replies(count, are_accepting: true)'
expect_linear 'replies(count, are_accepting: false)'
expect_linear 'strangers(count)'
expect_linear 'waiting_list(count)'
expect_linear 'second_thoughts(count)'
expect_linear 'whole_sets(count)'
expect_linear 'one_large_change(count)'
expect_linear 'conversions(count)'
expect_linear 'needed_pairs(count)'

# Uniting by halves takes 12 rounds where it took 9, so 8 times the work becomes nearly 11.
expect_linear 'many_sets(count, are_open: false)' 11
expect_linear 'many_sets(count, are_open: true)' 11
