fn sealed(contents: [u8]) -> List<u8> {
  var out = start()
  out.extend(contents)
  seal(edit out)
  out
}

test "what was sealed opens" (contents: List<u8>) {
  saved = sealed(contents)
  expect open(saved) == contents[..]
}

test "an unknown format is refused, even with the right checksum" {
  var saved = sealed("orders")
  end = saved.size - checksum_size
  number: u32 = each(0, 1, 2, 0x0100_0001)
  saved.store_le32(0, number)
  saved.store_le32(end, crc.crc32(0, saved[..end]))
  expect (open(saved) is not none) == (number == 1)
}

test "bytes that were cut short or added to are refused, even with the right checksum" {
  whole = sealed("orders")
  size = each(0..2 * whole.size)
  var saved = whole + whole
  saved.truncate(size)
  saved.put_le32(crc.crc32(0, saved))
  expect (open(saved) is not none) == (saved == whole)
}
