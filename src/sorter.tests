import system { FakeDisk }

with Fs, Disk, FileInfo, FileControl = FakeDisk.new()

type BatchSize = Size where 1 <= it <= 6

// Each row's value is its position, which shows the order of ties.
fn check_sorts(keys: [Int], batch_size: Size) {
  folder = io.Folder.open_to_edit(".")
  var sorter = new<Int>(folder, batch_size), expected = List<Row<Int>>(), found = List<Row<Int>>()
  for value, key in keys {
    sorter.add(key, value)
    expected.push(Row { key, value })
  }

  var sorted = sorter.finish()
  expect sorted.count_keys() == Set.of(keys).size
  expect sorted.peek_key() == keys.min()
  while sorted.next() is some(row) { found.push(row) }
  expect found == expected.sorted_by(row => (row.key, row.value))
  left_behind = io.list_names(".")
  expect left_behind.is_empty()
}

test "it agrees with a sort in memory" (keys: List<Int>, batch_size: BatchSize) {
  check_sorts(keys, batch_size)
}

test "runs can have several blocks, and many ties" {
  keys = List.filled_by(rows_per_block * 5, i => i * 7919 % 101 - 50)
  check_sorts(keys, each(rows_per_block, rows_per_block * 2 + 1, keys.size))
}

test "a full disk is reported" {
  Fs.free_bytes = 0
  expect check_sorts([3, 2, 1], 1) fails io.Error { reason: :full, .. }
}

test "whatever the disk does, the rows are all sorted or a failure is reported" {
  keys: List<Int> = [5, 3, 8, 3, 1, 9, 2]
  simulate(() => check_sorts(keys, 2) catch io.Error(_) {})
}

type Count = Size where it <= 6

test "the first rows are those of a whole sort, and need no room on the disk" (
  keys: List<Int>,
  count: Count,
  spare: BatchSize,
  has_ties: Bool,
) {
  Fs.free_bytes = 0
  folder = io.Folder.open_to_edit(".")
  var sorter = first<Int>(folder, count, spare), rows = List<Row<Int>>(), found = List<Row<Int>>()
  for value, drawn in keys {
    key = if has_ties { drawn % 3 } else { drawn }
    sorter.add(key, value)
    rows.push(Row { key, value })
  }

  var sorted = sorter.finish()
  while sorted.next() is some(row) { found.push(row) }
  expect found == rows.sorted_by(row => (row.key, row.value)).first_items(count)
  expect Fs.changes_tried == 0
}
