// Counts how many of the numbers added so far are below a limit, in logarithmic time. It's a
// Fenwick tree, with a list for each level.

pub type Tally {
  pub readonly largest: Size,
  pub readonly numbers: ProofOnly<List<Int>>,
  levels: List<List<Int>>,
}
  claim every number in @numbers { 0 <= number <= @largest }
  claim halved(@largest, @levels.size) == 0
  claim every times, level in @levels { is_level(level, times, @largest, @numbers) }

// The numbers and the limits go from 0 to `largest`.
pub fn Tally.new(largest: u32) -> Tally {
  claim terminates
  claim never panics
  claim result.largest == largest and result.numbers.is_empty()

  var levels = List<List<Int>>(), top = Int(largest)
  while top > 0 {
    decreases top

    levels.push(List.filled(top + 1, 0))
    top /= 2
  }

  Tally { largest, numbers: proof_only([]), levels }
}

pub fn Tally.add(edit self, number: Int) {
  proved require 0 <= number <= @largest, @numbers.size < Int.max_value()

  claim never panics
  claim @largest == old @largest and @numbers == old @numbers + [number]

  var at = number
  for times in 0..@levels.size {
    invariant at == halved(number, times) and 0 <= at <= halved(@largest, times)
    invariant every other, level in @levels {
      is_level(level, other, @largest, if other < times { @numbers + [number] } else { @numbers })
    }

    @levels[times][at] += 1
    at /= 2
  }

  @numbers = proof_only(@numbers + [number])
}

// A number is below the limit if its half is below the limit's half, or else if it's the even
// number just before an odd limit.
pub fn Tally.count_below(self, limit: Int) -> Int {
  proved require 0 <= limit <= @largest, @numbers.size <= Int.max_value()

  claim never panics
  claim result == @numbers.count(number => number < limit)

  var at = limit, total = 0
  for times, level in @levels {
    invariant 0 <= at <= halved(@largest, times) and total >= 0
    invariant total + below(@numbers, times, at) == @numbers.count(number => number < limit)

    if at % 2 == 1 { total += level[at - 1] }
    at /= 2
  }

  total
}

// The claims above use these definitions.

spec fn halved(number: Int, times: Int) -> Int {
  claim if number >= 0 { 0 <= result <= number }

  if times <= 0 { number } else { halved(number, times - 1) / 2 }
}

// level[n] counts the numbers that are n once they've been halved so many times.
spec fn is_level(level: [Int], times: Int, largest: Int, numbers: [Int]) -> Bool {
  level.size == halved(largest, times) + 1 and every slot, count in level {
    count == numbers.count(number => halved(number, times) == slot)
  }
}

spec fn below(numbers: [Int], times: Int, limit: Int) -> Int {
  numbers.count(number => halved(number, times) < limit)
}
