// The limits that no call refuses, since a machine would run out of memory or time first.

// This is the only panic that the claims allow. It takes a row of 4 GB, 2^36 chunks or long texts
// in one field, or 2^56 writes to one.
pub fn out_of_room() -> never { panic("a table has outgrown the numbers that index it") }

pub inline fn count_one(edit count: Size) { count = Size.of(count + 1) else out_of_room() }

pub const id_limit = 1 << 32

pub spec fn for_each_id<T: Exact>(item: T) -> List<T> {
  opaque

  claim result.size == id_limit
  claim every each in result { identical(each, item) }

  range_list(0, id_limit).map(_ => item)
}
