test "a tally counts as a list does" (largest: u8, drawn: List<u8>) {
  numbers = drawn.map(number => Int(number) % (Int(largest) + 1))
  var tally = Tally(largest)
  for number in numbers { tally.add(number) }
  for limit in 0..=largest {
    expect tally.count_below(limit) == numbers.count(number => number < limit)
  }
}
