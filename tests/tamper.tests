// Changes the bytes of an image, for the tests. The offsets are worked out from the format that's
// described at the top of src/image.stet, and aren't the code's own.
import crc

// Where each field starts. A number's lowest byte comes first.
pub const name = 0
pub const zero = 8
pub const version = 9
pub const number = 10
pub const count = 18
pub const interval = 26
pub const sudden_change = 30
pub const sudden_margin = 34
pub const margin_left = 42
pub const sweep_position = 50
pub const cut_short = 58

// Where the fields of the reading at a position start.
pub fn time(position: Size) -> Int { 66 + 21 * position }
pub fn level(position: Size) -> Int { time(position) + 4 }
pub fn mark(position: Size) -> Int { time(position) + 20 }

// Returns the image with these bytes written at an offset, as if it had been saved that way. So its
// checksum matches, and so does the copy of the save's number that comes after it.
pub fn forged(take image: List<u8>, at: Int, bytes: [u8]) -> List<u8> {
  image[at..at + bytes.size].copy_from(bytes)
  end = image.size - 16
  image.store_le64(end, crc.crc64(0, image[..end]))
  image.store_le64(end + 8, image.load_le64(number))
  image
}
