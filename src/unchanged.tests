import ./samples { sample }

// The names of today's unchanged files, each with the first that it had before.
fn origins(before: [Str], now: [Str]) -> List<Text> {
  (today, older) = (sample(now), sample(before))
  ids = FileIds(today, older)
  var found = List<Text>()
  for i, id in ids.now {
    if id is none { continue }
    j = ids.before.find(id) else panic("only one scan has it")
    found.push("{older[j].name.utf8_lossy()} to {today[i].name.utf8_lossy()}")
  }

  expect ids.before.all(id => id is none or ids.now.has(id))
  found
}

test "a file is recognized under any names" {
  expect origins(["a 5 #1", "b 5 #2", "c 0 #3"], ["a 5 #2", "c 0 #3", "d/e 5 #1"])
    == ["b to a", "c to c", "a to e"]
  expect origins(["a 5 #1"], ["b 5 link 1 #1", "c 5 link 1 #1"]) == ["a to b", "a to c"]
}

test "a file with another inode number, time, length or space has changed" {
  expect origins(["a 5 #1"], [each("a 5 #2", "a 5 #1@1")]).is_empty()

  var now = sample(["a 5 #1"])
  if each(true, false) {
    now[1].content = sample(["a 6"])[1].content
  } else {
    now[1].stamp = sample(["a 6 #1"])[1].stamp
  }

  expect FileIds(now, sample(["a 5 #1"])).now == [none, none]
}

test "device numbers aren't compared" {
  before = sample(["a 5 link 1 #1"])
  var now = copy before
  now[1].content = :file(scan.File { bytes: 5, inode: Inode { device: 2, number: 1 } })
  expect FileIds(now, before).now[1] is not none
}

test "of two files in one scan that are alike, neither is unchanged" {
  clones: List<Str> = ["a 5 #1", each("b 5 #1", "b 5 link 1 #1")]
  expect origins(clones, ["a 5 #1"]).is_empty()
  expect origins(["a 5 #1"], clones).is_empty()
  expect origins(clones, clones).is_empty()
}

test "files that only share an inode number are told apart" {
  expect origins(["a 5 #1", "b 5 #1@1"], ["c 5 #1@1", "d 5 #1"]) == ["b to c", "a to d"]
}

test "a linked file that was written during a scan isn't unchanged" {
  written: List<Str> = ["a 5 link 1 #1", "b 6 link 1 #1@1"]
  other: Str = each("c 5 #1", "c 6 #1@1")
  expect origins(written, [other]).is_empty() and origins([other], written).is_empty()
}

test "a file with no stamp isn't unchanged" {
  expect origins(["a 5 link 1"], ["a 5 link 1 #1"]).is_empty()
  expect origins(["a 5"], ["a 5"]).is_empty()
}
