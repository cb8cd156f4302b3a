// The format of a job's files: blocks that can be read one at a time, then an index that says where
// they are, and then a trailer with the size and checksum of the index. The index has each block's
// checksum, so a block is only ever accepted from the very file that the index describes.
import bytes { Bytes }
import crc
import io

const trailer_size = 12

// Where a block is in its file.
pub data Place is Bytes { at: Size, size: Size, checksum: u32 }

// The job's files don't hold what was written to them.
pub data Damaged { problem: LogLine }

// `size` counts every byte so far, including those that were taken.
pub type Writer { output: List<u8> = [], size: Size = 0 }

pub fn Writer.new() -> Writer { Writer {} }

pub fn Writer.add<T: Bytes<bytes.Anywhere>>(edit self, value: T) -> Place {
  start = @output.size
  bytes.encode_to(value, edit @output)
  place = Place { at: @size, size: @output.size - start, checksum: crc.crc32c(0, @output[start..]) }
  @size += place.size
  place
}

// Takes the bytes so far, so that a large file can be written as it's made.
pub fn Writer.take_output(edit self) -> List<u8> { replace(edit @output, []) }

// Ends the file, and returns the bytes that haven't been taken.
pub fn Writer.finish<T: Bytes<bytes.Anywhere>>(edit self, index: T) -> List<u8> {
  place = @add(index)
  @output.put_le64(u64(place.size))
  @output.put_le32(place.checksum)
  @take_output()
}

pub fn read_block<T: Bytes<bytes.Anywhere> + Owned>(file: io.File, place: Place) -> T {
  block = file.read_exact(place.at, place.size) else fail damaged(file, "is cut short")
  if crc.crc32c(0, block) != place.checksum { fail damaged(file, "has a wrong checksum") }
  bytes.try_decode<T>(block) else fail damaged(file, "is in an unknown format")
}

pub fn read_index<T: Bytes<bytes.Anywhere> + Owned>(file: io.File) -> T {
  end = Size.of(file.size() - trailer_size) else fail damaged(file, "is cut short")
  trailer = file.read_exact(end, trailer_size) else fail damaged(file, "is cut short")
  size = trailer.load_le64(0)
  if size > u64(end) { fail damaged(file, "has a wrong trailer") }
  read_block<T>(file, Place {
    at: end - Int(size),
    size: Int(size),
    checksum: trailer.load_le32(8),
  })
}

pub fn damaged(file: io.File, problem: LogLine) -> Damaged {
  Damaged { problem: "{file.name} {problem}" }
}
