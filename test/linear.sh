#!/bin/sh
# Checks that the work of building a graph, and of a pass, grows no faster than the graph does.
# `stet eval --cost` counts work and not time, so a busy machine can't change the result.
set -eu

# Prints the work of one run, of a function in this file.
file=tests/linear.tests
work() {
  stet eval $file --cost "$1(:$2, $3, $4, $5)" |
    sed -n 's/.* \([0-9][0-9]*\) units of work.*/\1/p' | grep .
}

# The graph is 16 times as large, and n log n would be 22 times the work. The limit is 17 times,
# unless a fourth argument gives another.
check() {
  echo "$1: $2, and then $3"
  if [ "$2" -le 0 ] || [ "$3" -gt $((${4:-17} * $2)) ]; then
    echo "that grows too fast"
    exit 1
  fi
}

for shape in ring hub dead_ends repeated_links scattered; do
  for damping in 0.85 0.9999999999999999; do
    small_first=$(work build_and_rank $shape $damping 1000 1)
    large_first=$(work build_and_rank $shape $damping 16000 1)
    small_all=$(work build_and_rank $shape $damping 1000 5)
    large_all=$(work build_and_rank $shape $damping 16000 5)
    check "$shape at $damping, building and one pass" "$small_first" "$large_first"
    check "$shape at $damping, four more" $((small_all - small_first)) $((large_all - large_first))
  done

  small_first=$(work build_and_list $shape 10 1000 1)
  large_first=$(work build_and_list $shape 10 16000 1)
  small_all=$(work build_and_list $shape 10 1000 5)
  large_all=$(work build_and_list $shape 10 16000 5)
  check "$shape for ten, building and one pass" "$small_first" "$large_first"
  check "$shape for ten, four more" $((small_all - small_first)) $((large_all - large_first))

  # A list of every node is sorted in each pass. The sort's work for each item steps up once,
  # between 4,000 and 8,000 items, so both of these sizes are past that. Only the passes are
  # checked, since the places then take a binary search each.
  small_first=$(work build_and_list $shape 1000000 8000 1)
  large_first=$(work build_and_list $shape 1000000 128000 1)
  small_all=$(work build_and_list $shape 1000000 8000 5)
  large_all=$(work build_and_list $shape 1000000 128000 5)
  check "$shape for all, four more" $((small_all - small_first)) $((large_all - large_first))

  # With boosts, the places come from one sweep at the end, even for a list of ten. That takes
  # n log n, which is 21 times the work at these sizes. Comparing every pair would be 256 times.
  for length in 10 1000000; do
    small_all=$(work build_and_boost $shape $length 8000 5)
    large_all=$(work build_and_boost $shape $length 128000 5)
    check "$shape for $length boosted, in all" "$small_all" "$large_all" 21
  done
done

# All that boosts change in a pass is asking whether the list is settled. That's counted alone, as
# the sweep's work varies from pass to pass, and so wouldn't cancel out. Boosted scores are further
# apart than plain ones, and the sort's work for each item only levels off at 32,000 of them.
file=places/contest.tests
for answer in settled in_doubt; do
  for length in 10 1000000; do
    small_first=$(work ask_boosted $answer $length 32000 1)
    large_first=$(work ask_boosted $answer $length 512000 1)
    small_all=$(work ask_boosted $answer $length 32000 2)
    large_all=$(work ask_boosted $answer $length 512000 2)
    check "$length boosted and $answer, asking once more" \
      $((small_all - small_first)) $((large_all - large_first))
  done
done
