// Running totals, which give the sum of any range of amounts in one step.

// `running[i]` is the sum of the first i amounts.
pub type Sums { running: List<Int> }

pub fn Sums.new(amounts: [Int]) -> Sums {
  var running: List<Int> = [0], total = 0
  running.reserve(amounts.size)
  for amount in amounts {
    total += amount
    running.push(total)
  }

  Sums { running }
}

pub fn Sums.between(self, start: Size, end: Size) -> Int { @running[end] - @running[start] }

expect Sums([5, 0, 7, 2]).between(1, 3) == 7
expect Sums([]).between(0, 0) == 0
