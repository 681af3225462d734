#!/bin/sh
# Checks that the work of building a graph, and of a pass, grows no faster than the graph does.
# `stet eval --cost` counts work and not time, so a busy machine can't change the result.
#
# Each check takes a call of a function in tests/linear.tests, in which SIZE and PASSES are left to
# fill in. It makes the call at the given size, and at 16 times that.
set -eu

# work CALL SIZE PASSES: prints the work at the small size, a space, and the work at the large one.
# It fails unless it gets both.
work() {
  call=$(echo "$1" | sed "s/PASSES/$3/")
  stet eval tests/linear.tests --cost \
    "$(echo "$call" | sed "s/SIZE/$2/")" "$(echo "$call" | sed "s/SIZE/$((16 * $2))/")" |
    sed -n 's/.* \([0-9][0-9]*\) units of work.*/\1/p' | paste -s -d ' ' - |
    grep -x '[0-9][0-9]* [0-9][0-9]*'
}

# compare TITLE SMALL LARGE LIMIT: fails if the large size took over LIMIT times the work.
compare() {
  echo "$1: $2, and then $3"
  if [ "$2" -le 0 ] || [ "$3" -gt $(($4 * $2)) ]; then
    echo "that grows too fast"
    exit 1
  fi
}

# The most that the work may grow by. At the sizes used here, n log n is 21 or 22 times the work,
# and comparing every pair is 256 times.
linear=17
n_log_n=21

# check_whole CALL SIZE PASSES LIMIT: checks all of a call's work, building included.
check_whole() {
  whole=$(work "$1" "$2" "$3")
  compare "$1, in all with PASSES = $3" "${whole% *}" "${whole#* }" "$4"
}

# check_passes CALL SIZE PASSES: checks that the work of the passes after the first is linear.
check_passes() {
  first=$(work "$1" "$2" 1)
  whole=$(work "$1" "$2" "$3")
  compare "$1, passes 2 to $3" \
    $((${whole% *} - ${first% *})) $((${whole#* } - ${first#* })) $linear
}

every_node=1000000

for shape in ring hub dead_ends repeated_links scattered; do
  for call in \
    "build_and_rank(:$shape, 0.85, SIZE, PASSES)" \
    "build_and_rank(:$shape, 0.9999999999999999, SIZE, PASSES)" \
    "build_and_list(:$shape, 10, SIZE, PASSES)"; do
    check_whole "$call" 1000 1 $linear
    check_passes "$call" 1000 5
  done

  # A list of every node is sorted in each pass. The sort's work for each item steps up once,
  # between 4,000 and 8,000 items, so both sizes are past that. Only the passes are checked, since
  # the places then take a binary search each.
  check_passes "build_and_list(:$shape, $every_node, SIZE, PASSES)" 8000 5

  # With boosts, the places come from one sweep at the end, even for a list of ten.
  for length in 10 $every_node; do
    check_whole "build_and_boost(:$shape, $length, SIZE, PASSES)" 8000 5 $n_log_n
  done
done

# All that boosts change in a pass is asking whether the list is settled. That's counted alone, as
# the sweep's work varies from pass to pass, and so wouldn't cancel out. Boosted scores are further
# apart than plain ones, and the sort's work for each item only levels off at 32,000 of them.
for answer in settled in_doubt; do
  for length in 10 $every_node; do
    check_passes "ask_boosted(:$answer, $length, SIZE, PASSES)" 32000 2
  done
done
