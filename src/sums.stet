// Running totals, which give the sum of any range of amounts in one step.

pub type Sums { running: List<Int>, pub readonly amounts: ProofOnly<List<Int>> }
  claim @running.size == @amounts.size + 1
  claim every i in 0..=@amounts.size { @running[i] == @amounts[..i].sum() }

pub fn Sums.new(amounts: [Int]) -> Sums {
  claim result.amounts == amounts

  var running: List<Int> = [0], total = 0
  running.reserve(amounts.size)
  for amount in amounts {
    total += amount
    running.push(total)
  }

  Sums { running, amounts: proof_only(amounts) }
}

pub fn Sums.between(self, start: Size, end: Size) -> Int {
  proved require start <= end <= @amounts.size
  claim result == @amounts[start..end].sum()

  @running[end] - @running[start]
}

expect Sums([5, 0, 7, 2]).between(1, 3) == 7
expect Sums([]).between(0, 0) == 0
