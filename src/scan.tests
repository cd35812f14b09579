fn entry(depth: Size, content: Content) -> Entry { Entry { depth, name: [], content } }

fn file(depth: Size, bytes: ByteCount = 1) -> Entry { entry(depth, :file(File { bytes })) }

test "an outline has one top folder" {
  expect is_outline([entry(0, :folder), entry(1, :folder), file(2), file(1)])
  expect not is_outline([])
  expect not is_outline([file(0)])
  expect not is_outline([entry(1, :folder)])
  expect not is_outline([entry(0, :folder), entry(0, :folder)])
}

test "every entry of an outline is directly inside a folder" {
  expect not is_outline([entry(0, :folder), file(2)])
  expect not is_outline([entry(0, :folder), file(1), file(2)])
}

test "the sizes have to add up to an Int" {
  expect has_countable_size([file(1, Int.max_value() - 1), file(1, 1)])
  expect not has_countable_size([file(1, Int.max_value()), file(1, 1)])
}
