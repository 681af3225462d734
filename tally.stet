// Counts how many of the numbers added so far are below a limit, in logarithmic time. It's a
// Fenwick tree, with a list for each level.

// levels[k][n] counts the numbers that are n once they've been halved k times.
pub type Tally { levels: List<List<Int>> }

// The numbers and the limits go from 0 to `largest`.
pub fn Tally.new(largest: Int) -> Tally {
  var levels = List<List<Int>>(), top = largest
  while top > 0 {
    levels.push(List.filled(top + 1, 0))
    top /= 2
  }

  Tally { levels }
}

pub fn Tally.add(edit self, number: Int) {
  var at = number
  for edit level in @levels {
    level[at] += 1
    at /= 2
  }
}

// A number is below the limit if its half is below the limit's half, or else if it's the even
// number just before an odd limit.
pub fn Tally.count_below(self, limit: Int) -> Int {
  var at = limit, total = 0
  for level in @levels {
    if at % 2 == 1 { total += level[at - 1] }
    at /= 2
  }

  total
}
