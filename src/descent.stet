// Follows a folder's growth down to where it came from.
import ./tally { Tally }

// The entry grew by more than half as much as its folder did, and no other entry did.
pub spec fn is_sole_cause(totals: Tally, folder: Size, entries: [Size], at: Size) -> Bool {
  totals.total_growth(folder) > 0
    and 2 * totals.total_growth(at) > totals.total_growth(folder)
    and entries.has(at)
    and entries.count(entry => 2 * totals.total_growth(entry) > totals.total_growth(folder)) == 1
}

// Whether `growth` is an increase, and `part` is more than half of it.
fn explains_most(part: Int, growth: Int) -> Bool { growth > 0 and part > growth / 2 }

// The one entry that explains most of a folder's increase. Where others shrank, several can each
// have more than half of it, as when one was copied and then deleted. Then none is singled out.
fn sole_cause(totals: Tally, folder: Size) -> Size? {
  require folder < totals.tree.nodes.size
  claim match result {
    some(cause) => is_sole_cause(totals, folder, totals.tree.children(folder), cause)
    none => every at in totals.tree.children(folder) {
      not is_sole_cause(totals, folder, totals.tree.children(folder), at)
    }
  }

  growth = totals.growth(folder)
  causes = totals.tree.children(folder).filter(at => explains_most(totals.growth(at), growth))
  prove causes == totals.tree.children(folder)
    .filter(at => growth > 0 and 2 * totals.total_growth(at) > growth)
  if causes is [only] { only } else { none }
}

// Returns `start`, and then the sole cause of each node's increase in turn. The last may be a file.
pub fn descend(totals: Tally, start: Size) -> List<Size> {
  require start < totals.tree.nodes.size
  claim result.first() == start and every at in result { at < totals.tree.nodes.size }
  claim every i in 1..result.size {
    is_sole_cause(totals, result[i - 1], totals.tree.children(result[i - 1]), result[i])
  }

  // It doesn't stop early.
  claim result.last() is some(last) and every at in totals.tree.children(last) {
    not is_sole_cause(totals, last, totals.tree.children(last), at)
  }

  // It never leads out of the folder, to something that didn't grow, or past an entry that grew
  // more.
  claim every i in 1..result.size {
    start < result[i] < totals.tree.ends[start]
      and totals.total_growth(result[i]) > 0
      and every at in totals.tree.children(result[i - 1]) {
        totals.total_growth(at) <= totals.total_growth(result[i])
      }
  }

  var steps: List<Size> = [start]
  while sole_cause(totals, steps[steps.size - 1]) is some(cause) { steps.push(cause) }
  steps
}
