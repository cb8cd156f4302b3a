// The format of a job's files: blocks that can be read one at a time, then an index that says where
// they are, and then a trailer with the size and checksum of the index. The index has each block's
// checksum, so a block is only ever accepted from the very file that the index describes.
import bytes { Bytes }
import crc
import io

const trailer_size = 12

// The most that's read at once on the word of a size that may be damaged.
const max_unchecked_size = 1 << 16

// Where a block is in its file.
pub data Place is Bytes { at: Size, size: Size, checksum: u32 }

// The job's files don't hold what was written to them.
pub data Damaged { problem: LogLine }

// Whether a file with these contents has the value at that place, with the right checksum.
pub spec fn has_block<T: Bytes<bytes.Anywhere>>(contents: [u8], place: Place, value: T) -> Bool {
  place.at + place.size <= contents.size
    and is_block(contents[place.at..place.at + place.size], place.checksum, value)
}

// Whether a file with these contents ends with this index and its trailer.
pub spec fn has_index<T: Bytes<bytes.Anywhere>>(contents: [u8], index: T) -> Bool {
  end = contents.size - trailer_size
  if end < 0 { return false }
  start = end - Int(contents.load_le64(end))
  start >= 0 and is_block(contents[start..end], contents.load_le32(end + 8), index)
}

spec fn is_block<T: Bytes<bytes.Anywhere>>(block: [u8], checksum: u32, value: T) -> Bool {
  bytes.spells(block, value) and crc.crc32c_of(0, block) == checksum
}

// `size` counts every byte so far, including those that were taken.
pub type Writer { pub readonly output: List<u8> = [], pub readonly size: Size = 0 }

pub fn Writer.new() -> Writer { Writer {} }

pub fn Writer.add<T: Bytes<bytes.Anywhere>>(edit self, value: T) -> Place {
  claim (old @output).is_prefix_of(@output) and @size - @output.size == old @size - old @output.size
  claim if bytes.is_lossless<T>() and @size == @output.size { has_block(@output, result, value) }

  start = @output.size
  bytes.encode_to(value, edit @output)
  place = Place { at: @size, size: @output.size - start, checksum: crc.crc32c(0, @output[start..]) }
  @size += place.size
  place
}

// Takes the bytes so far, so that a large file can be written as it's made.
pub fn Writer.take_output(edit self) -> List<u8> { replace(edit @output, []) }

// Ends the file, and returns the bytes that haven't been taken.
pub fn Writer.finish<T: Bytes<bytes.Anywhere>>(edit self, index: T) -> List<u8> {
  claim (old @output).is_prefix_of(result)
  claim if bytes.is_lossless<T>() and old @size == old @output.size { has_index(result, index) }

  place = @add(index)
  @output.put_le64(u64(place.size))
  @output.put_le32(place.checksum)
  @take_output()
}

pub fn read_block<T: Bytes<bytes.Anywhere> + Owned>(file: io.File, place: Place) -> T {
  claim never uses files except [files.read]
  claim every contents: List<u8> {
    every value: T {
      if bytes.is_lossless<T>()
          and io.holds(file.name, contents)
          and has_block(contents, place, value) {
        fails io.Error or (succeeds and bytes.is_copy(some(result), value))
      }
    }
  }

  // A block with any other checksum is refused.
  claim every contents: List<u8> {
    if succeeds and io.holds(file.name, contents) {
      crc.crc32c_of(
        0,
        contents[min(place.at, contents.size)..min(place.at + place.size, contents.size)],
      ) == place.checksum
    }
  }

  block = file.read_exact(place.at, place.size) else fail damaged(file, "is cut short")
  if crc.crc32c(0, block) != place.checksum { fail damaged(file, "has a wrong checksum") }
  bytes.try_decode<T>(block) else fail damaged(file, "is in an unknown format")
}

pub fn read_index<T: Bytes<bytes.Anywhere> + Owned>(file: io.File) -> T {
  claim never uses files except [files.read]
  claim every contents: List<u8> {
    every index: T {
      if bytes.is_lossless<T>() and io.holds(file.name, contents) and has_index(contents, index) {
        fails io.Error or (succeeds and bytes.is_copy(some(result), index))
      }
    }
  }

  // Nothing vouches for the trailer. So a large read is only of bytes that have its checksum.
  claim never uses files except [io.File.size, io.File.read_exact]
  claim before io.File.read_exact(_, at, size) {
    every contents: List<u8> {
      if size > 64 * 1024 and io.holds(file.name, contents) {
        0 <= at
          and at + size == contents.size - trailer_size
          and crc.crc32c_of(0, contents[at..at + size]) == contents.load_le32(contents.size - 4)
      }
    }
  }

  end = Size.of(file.size() - trailer_size) else fail damaged(file, "is cut short")
  trailer = file.read_exact(end, trailer_size) else fail damaged(file, "is cut short")
  size = trailer.load_le64(0)
  if size > u64(end) { fail damaged(file, "has a wrong trailer") }
  place = Place { at: end - Int(size), size: Int(size), checksum: trailer.load_le32(8) }
  if place.size > max_unchecked_size and checksum_in_pieces(file, place) != place.checksum {
    fail damaged(file, "has a wrong checksum")
  }

  read_block<T>(file, place)
}

// Works out the checksum of the bytes at that place, without holding them all.
fn checksum_in_pieces(file: io.File, place: Place) -> u32 {
  claim never uses files except [io.File.read_exact]
  claim before io.File.read_exact(_, _, size) { size <= max_unchecked_size }
  claim every contents: List<u8> {
    if io.holds(file.name, contents) and place.at + place.size <= contents.size {
      fails io.Error
        or (succeeds and result == crc.crc32c_of(0, contents[place.at..place.at + place.size]))
    }
  }

  var checksum: u32 = 0, done: Size = 0
  while done < place.size {
    size = min(place.size - done, max_unchecked_size)
    piece = file.read_exact(place.at + done, size) else fail damaged(file, "is cut short")
    checksum = crc.crc32c(checksum, piece)
    done += size
  }

  checksum
}

pub fn damaged(file: io.File, problem: LogLine) -> Damaged {
  Damaged { problem: "{file.name} {problem}" }
}
