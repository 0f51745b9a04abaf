// What surrounds a saved table: the format's number and the whole size before it, and a CRC-32 of
// everything after it. With the size, bytes that were cut short or added to can't pass by chance.

import crc

// A change to what's saved needs a new number, and `load` has to go on reading the old ones.
const format: u32 = 1

const size_at = 4
const header_size = size_at + 8
const checksum_size = 4

// Returns room for the header. The caller adds the contents, and then calls `seal`.
pub fn start() -> List<u8> { List.filled(header_size, u8(0)) }

pub fn seal(edit out: List<u8>) {
  proved require out.size >= header_size
  claim is_sealed(out)
  claim out[header_size..out.size - checksum_size] == (old out)[header_size..]
  claim never panics

  out.store_le32(0, format)
  out.store_le64(size_at, u64(out.size + checksum_size))
  out.put_le32(crc.crc32(0, out))
}

// Returns the contents, or none if the bytes aren't as `seal` left them.
pub fn open(saved: [u8]) -> [u8]? {
  claim (result is not none) == is_sealed(saved)
  claim if result is some(contents) { contents == saved[header_size..saved.size - checksum_size] }
  claim never panics

  end = saved.size - checksum_size
  if end < header_size
      or saved.load_le32(0) != format
      or saved.load_le64(size_at) != u64(saved.size)
      or saved.load_le32(end) != crc.crc32(0, saved[..end]) {
    return none
  }

  saved[header_size..end]
}

pub spec fn is_sealed(saved: [u8]) -> Bool {
  end = saved.size - checksum_size
  end >= header_size
    and little_endian(saved[..size_at]) == format
    and little_endian(saved[size_at..header_size]) == saved.size
    and little_endian(saved[end..]) == crc.crc32_of(0, saved[..end])
}

pub proof fn changed_byte_breaks_seal(saved: [u8], at: Int, byte: u8) {
  require is_sealed(saved), 0 <= at < saved.size, byte != saved[at]

  claim not is_sealed(saved.with_item_at(at, byte))

  end = saved.size - checksum_size
  if at < end { crc.crc32_shows_change(0, saved[..end], at, byte) }
}
