import system { FakeDisk }

with Fs, Disk, FileInfo, FileControl = FakeDisk.new()

fn sample() -> List<u8> {
  var writer = Writer()
  first = writer.add(Text("first"))
  start = writer.take_output()
  second = writer.add(Text("second"))
  index: List<Place> = [first, second]
  start + writer.finish(index)
}

fn texts_in(contents: [u8]) -> List<Text> {
  io.save("file", contents)
  file = io.open("file")
  read_index<List<Place>>(file).map(place => read_block<Text>(file, place))
}

test "blocks read back, even if the file was written in pieces" {
  expect texts_in(sample()) == ["first", "second"]
}

test "a change to any byte is noticed" {
  for at in 0..sample().size {
    var contents = sample()
    contents[at] ^= 0x10
    expect texts_in(contents) fails Damaged { .. }
  }
}

test "a file that's cut short or zeroed is noticed" {
  for size in 0..sample().size {
    expect texts_in(sample()[..size]) fails Damaged { .. }
    expect texts_in(List.filled(size, u8(0))) fails Damaged { .. }
  }
}

test "an index that's checked in pieces reads back, and a change in any piece is noticed" {
  size = max_unchecked_size * each(1, 2) + each(-8..=1)
  index = Text("x").repeat(size)
  var writer = Writer()
  var contents = writer.finish(index)
  io.save("file", contents)
  expect read_index<Text>(io.open("file")) == index

  contents[each(0, size / 2, contents.size - trailer_size - 1)] ^= 1
  io.save("file", contents)
  expect read_index<Text>(io.open("file")) fails Damaged { .. }
}
