// Follows a folder's growth down to where it came from.
import ./tally { Tally }

// Whether `part` is more than half of an increase.
fn explains_most(part: Int, increase: Int) -> Bool { increase > 0 and part > increase / 2 }

// The one entry that explains most of a folder's increase. Where others shrank, several can each
// have more than half of it, as when one of them was only moved. Then none is singled out.
fn sole_cause(totals: Tally, folder: Size) -> Size? {
  increase = totals.growth(folder)
  causes = totals.tree.children(folder).filter(at => explains_most(totals.growth(at), increase))
  if causes is [only] { only } else { none }
}

// Returns `start`, and then the sole cause of each node's increase in turn. The last may be a file.
pub fn descend(totals: Tally, start: Size) -> List<Size> {
  var steps: List<Size> = [start]
  while sole_cause(totals, steps[steps.size - 1]) is some(cause) { steps.push(cause) }
  steps
}
