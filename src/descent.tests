import ./filter { Filter }
import ./samples { paths_of, sample }
import ./tree { Tree }

// The path at which a descent from the top ends.
fn destination(before: [Str], now: [Str], typed: Str = "") -> Text {
  merged = Tree(sample(now), sample(before))
  steps = descend(Tally(Frozen.of(merged), Filter(typed)), tree.top)
  paths_of(merged)[steps[steps.size - 1]].join("/")
}

test "the descent follows the growth, and not the size" {
  expect destination(["big/x 900", "var/log/a 1"], ["big/x 901", "var/log/a 21", "var/log/b 20"])
    == "var/log"
}

test "the descent ends at a file that explains most of the increase" {
  expect destination([], ["var/log/a 21", "var/log/b 20"]) == "var/log/a"
}

test "exactly half of an increase isn't most of it" {
  expect destination([], ["a/x 50", "b/x 25", "c/x 25"]) == ""
  expect destination([], ["a/x 51", "b/x 25", "c/x 25"]) == "a/x"
}

test "the descent doesn't leave a folder that didn't grow" {
  expect destination(["a/x 10"], ["b/x 10"]) == ""
  expect destination(["a/x 10"], ["b/x 9"]) == ""
  expect destination([], []) == ""
}

test "a large move isn't taken for the cause of a small increase" {
  expect destination(["a/x 900"], ["b/x 900", "c/x 10"]) == ""
}

test "a loss elsewhere doesn't hide the cause" {
  expect destination(["old/x 5"], ["a/x 6", "b/x 4", "c/x 3"]) == "a/x"
}

test "the descent goes by the matching files" {
  expect destination([], ["a/x.mp4 900", "b/x.log 10"], ".log") == "b/x.log"
}

test "the largest growth doesn't overflow" {
  expect destination(["b 1"], ["a/x {Int.max_value()}"]) == "a/x"
}
