// Sorts more rows than fit in memory. Each full batch is sorted and written to a file as one run,
// and the runs are merged at the end. The file has no name, so a kill doesn't leave it behind.
// If only the first few rows are wanted, a full batch is cut down to those, and there's no file.
import bytes { Bytes }
import clock { random_id }
import io
import ./blocks { Place }

// A merge holds one block of each run in memory.
const rows_per_block = 1024

// The file has a name for just a moment. A kill right then leaves it behind, empty.
pub const file_prefix = ".sort-"

pub data Row<T> { key: Int, value: T }
pub Row<T: Bytes<For>> is Bytes

// `unread` has the places of the run's other blocks, and `rows` the rest of its current block.
// Both are in reverse order.
type Run<T> { unread: List<Place>, rows: List<Row<T>> = [] }

pub type Sorter<T> {
  folder: read io.Folder,
  batch_size: Size,
  pub readonly wanted: Size? = none,
  batch: List<Row<T>> = [],
  file: io.File? = none,
  writer: blocks.Writer,
  runs: List<Run<T>> = [],
}
  // However many rows are added, at most one batch of them is in memory.
  claim 0 < @batch_size and @batch.size <= @batch_size
  claim @writer.output.is_empty() and every run in @runs { run.rows.is_empty() }
  claim if @wanted is some(count) { count < @batch_size and @file is none }

// The file is made in `folder`, and only if there are more than `batch_size` rows.
pub fn new<T>(folder: io.Folder, batch_size: Size = 1 << 20) -> Sorter<T> {
  require batch_size > 0

  Sorter { folder, batch_size, writer: blocks.Writer() }
}

// Gives out only the first `count` rows, and never writes. It holds `spare` more between two cuts.
pub fn first<T>(folder: io.Folder, count: Size, spare: Size = 1 << 17) -> Sorter<T> {
  require spare > 0

  Sorter { folder, batch_size: count + spare, wanted: count, writer: blocks.Writer() }
}

pub fn Sorter.add<T: Bytes<bytes.Anywhere> + Plain>(edit self, key: Int, take value: T) {
  if @batch.size == @batch_size {
    if @wanted is none { @spill() } else { @sort_batch() }
  }

  @batch.push(Row { key, value })
}

// Also drops the rows that aren't wanted.
fn Sorter.sort_batch<T: Plain>(edit self) {
  @batch.sort_by_int(row => row.key)
  if @wanted is some(count) { @batch.truncate(count) }
}

fn Sorter.spill<T: Bytes<bytes.Anywhere> + Plain>(edit self) {
  require @wanted is none

  if @file is none { @file = create_unnamed(@folder) }
  file = @file else panic("the file was just made")

  @batch.sort_by_int(row => row.key)
  var unread = List<Place>()
  for rows in @batch.chunks(rows_per_block) { unread.push(@writer.add(rows.reversed())) }
  file.add(@writer.take_output())
  @runs.push(Run { unread: unread.reversed() })
  @batch.clear()
}

fn create_unnamed(folder: io.Folder) -> io.File {
  name = "{file_prefix}{random_id(Int.max_value())}"
  file = folder.create_new(name, replacing: none, mode: 0o600)
  folder.remove(name, durable: false)
  file
}

// Gives out a sorter's rows. `heads` has the next key of each run that has one, and that run's
// index. If nothing was spilled, there's no file, and one run has all its rows in memory.
pub type Sorted<T> { file: io.File?, runs: List<Run<T>>, heads: Heap<(Int, Int)> }

pub fn Sorter.finish<T: Bytes<bytes.Anywhere> + Plain>(take self) -> Sorted<T> {
  if @file is none {
    @sort_batch()
    @batch.reverse()
    @runs.push(Run { unread: [], rows: replace(edit @batch, []) })
  } else {
    @spill()
  }

  var heads = Heap<(Int, Int)>()
  for index, edit run in @runs {
    if run.next_key(@file) is some(key) { heads.push((key, index), (a, b) => a < b) }
  }

  Sorted { file: @file, runs: @runs, heads }
}

// Takes out the row with the lowest key. Rows that tie come in the order they were added.
pub fn Sorted.next<T: Bytes<bytes.Anywhere> + Plain>(edit self) -> Row<T>? {
  take_lowest(edit @runs, edit @heads, @file)
}

// The key of the row that `next` would give.
pub fn Sorted.peek_key<T>(self) -> Int? { @heads.peek()?.0 }

// Counts the different keys among the rows that are left. It reads them all, but takes none out.
pub fn Sorted.count_keys<T: Bytes<bytes.Anywhere> + Plain>(self) -> Size {
  var runs = copy @runs, heads = copy @heads, count: Size = 0, previous: Int? = none
  while take_lowest(edit runs, edit heads, @file) is some(row) {
    if row.key != previous { count += 1 }
    previous = row.key
  }

  count
}

inline fn take_lowest<T: Bytes<bytes.Anywhere> + Plain>(
  edit runs: List<Run<T>>,
  edit heads: Heap<(Int, Int)>,
  file: io.File?,
) -> Row<T>? {
  (_, index) = try heads.peek()
  edit run = runs[index]
  row = run.rows.pop() else panic("a run with a next key has a row")
  if run.next_key(file) is some(key) {
    heads.replace_first((key, index), (a, b) => a < b)
  } else {
    heads.pop((a, b) => a < b)
  }

  row
}

// Reads the run's next block if the current one is used up.
fn Run.next_key<T: Bytes<bytes.Anywhere> + Plain>(edit self, file: io.File?) -> Int? {
  if @rows.is_empty() {
    place = try @unread.pop()
    @rows = blocks.read_block<List<Row<T>>>(file else panic("the run was spilled"), place)
  }

  @rows.last()?.key
}
