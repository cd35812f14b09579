fn entry(depth: Size, content: Content) -> Entry { Entry { depth, name: [], content } }

fn file(depth: Size, bytes: ByteCount = 1) -> Entry { entry(depth, :file(File { bytes })) }

test "an outline has one top folder" {
  expect is_outline([entry(0, :folder), entry(1, :folder), file(2), file(1)])
  expect not is_outline([])
  expect not is_outline([file(0)])
  expect not is_outline([entry(1, :folder)])
  expect not is_outline([entry(0, :folder), entry(0, :folder)])
}

test "every entry of an outline is directly inside a folder" {
  expect not is_outline([entry(0, :folder), file(2)])
  expect not is_outline([entry(0, :folder), file(1), file(2)])
}

fn named(lines: [(Size, Str)]) -> List<Entry> {
  lines.map(((depth, name)) => Entry { depth, name: name.bytes, content: :folder })
}

test "a folder's names have to be in order, and none may be repeated" {
  expect is_in_order(named([(0, ""), (1, "a"), (2, "z"), (1, "a.log"), (2, "a")]))
  expect not is_in_order(named([(0, ""), (1, "b"), (2, "a"), (1, "a.log")]))
  expect not is_in_order(named([(0, ""), (1, "a"), (2, "x"), (1, "a")]))
  expect not is_in_order(named([(0, "a")]))
}

test "the sizes have to add up to an Int" {
  expect has_countable_size([file(1, Int.max_value() - 1), file(1, 1)])
  expect not has_countable_size([file(1, Int.max_value()), file(1, 1)])
}
