// How records are laid out in the journal, so that a write that was cut short can be told from a
// whole one. A frame is a header and then its record. The header has:
//
//   8 bytes  the record's size
//   4 bytes  the record's checksum
//   4 bytes  a checksum of those 12 bytes and of the frame's offset in the file
import crc

pub const header_size = 16

pub data Damaged { offset: Int }

pub fn frame(offset: Size, record: [u8]) -> List<u8> {
  fields = concat([u64(record.size).le_bytes(), crc.crc32c(0, record).le_bytes()])
  concat([fields, header_checksum(offset, fields).le_bytes(), record])
}

fn header_checksum(offset: Int, fields: [u8]) -> u32 {
  crc.crc32c(crc.crc32c(0, u64(offset).le_bytes()), fields)
}

// Returns the record's size if `bytes`, which are at `offset` in the file, begin with a header that
// was written there.
fn size_in_header(offset: Int, bytes: [u8]) -> Size? {
  if bytes.size < header_size { return none }
  size = try Size.of(try bytes.le64(0))
  if bytes.le32(12) != header_checksum(offset, bytes[..12]) { return none }
  size
}

// Returns the record if `bytes`, which are at `offset` in the file, begin with a whole frame.
pub fn first_record(offset: Int, bytes: [u8]) -> [u8]? {
  size = try size_in_header(offset, bytes)
  if size > bytes.size - header_size { return none }
  record = bytes[header_size..header_size + size]
  if bytes.le32(8) != crc.crc32c(0, record) { return none }
  record
}

// Passes on each whole record in `bytes`, which run from `offset` to the end of the file, and
// returns the offset at which the last one ends. `accept` says whether a record makes sense.
pub fn read_all(offset: Size, bytes: [u8], accept: fn([u8]) -> Bool) -> Size {
  var at = 0
  while first_record(offset + at, bytes[at..]) is some(record) {
    if not accept(record) { fail Damaged { offset: offset + at } }
    at += header_size + record.size
  }

  if not could_be_unfinished(offset + at, bytes[at..]) { fail Damaged { offset: offset + at } }
  offset + at
}

// Each frame is synced before the next is written, so a crash can only spoil the last. Any sign of
// a second write after the last good frame means damage, and dropping the rest of the file would
// lose work that was reported as saved.
fn could_be_unfinished(offset: Int, rest: [u8]) -> Bool {
  if size_in_header(offset, rest) is some(size) and size < rest.size - header_size { return false }
  for at in 1..rest.size {
    later = rest[at..]
    if size_in_header(offset + at, later) is not none or is_one_frame(later) { return false }
  }

  true
}

// Whether these bytes are one whole frame, wherever it was written. Adding or removing a byte moves
// all the later frames. Zeros would pass for an empty record, but the journal has none of those.
fn is_one_frame(bytes: [u8]) -> Bool {
  bytes.size > header_size
    and bytes.le64(0) == u64(bytes.size - header_size)
    and bytes.le32(8) == crc.crc32c(0, bytes[header_size..])
}
