import ./schema { Schema }

// Rows 0 to 599 are at home in version 2, and each is 11 copies of its id's low byte.
fn two_pages() -> Pages {
  var schema = Schema.new(), pages = Pages.new()
  _ = schema.add("code", :text(10), :text(""))
  for id in 0..600 {
    if id % rows_per_page == 0 { pages.add_page(Frozen.of(Plan.of(schema))) }
    pages.add_resident([u8.wrap(id); 11])
  }

  pages
}

test "a row can leave its home and come back, without disturbing its neighbors" {
  var pages = two_pages()
  id: u32 = each(1, 63, 64, 511, 512)
  address = Address { version: 0xffff_ffff, position: 0xffff_fffe }
  pages.move_out(id, address)
  expect pages.address(id) == address and pages.stamp(id) == address.version
  pages.move_in(id, [u8(7); 11])
  expect pages.stamp(id) == 2 and pages.home(id) == [u8(7); 11] and not pages.is_stray(id)
  for other in [id - 1, id + 1] { expect pages.home(other) == [u8.wrap(other); 11] }
}

test "a page's residents leave out its strays and its removed rows" {
  var pages = two_pages(), seen = List<u32>()
  pages.add_stray(Address { version: 3, position: 0 })
  for id in u32(514)..599 { pages.remove(id) }
  for at in 0..ids.words_per_page {
    var batch = pages.resident_batch(1, at)
    while batch.pop() is some(id) {
      if pages.home(id)[0] == u8.wrap(id) { seen.push(id) }
    }
  }

  expect seen == [512, 513, 599] and pages.residents(1) == 3
  expect pages.stamp(600) == 3 and pages.used_ids(1) == 89
  expect pages.stamp(each(514, 601, 0xffff_ffff)) is none
}

test "a page keeps its strays' addresses when its layout changes" {
  var pages = two_pages()
  for id in u32(512)..600 { pages.move_out(id, Address { version: 2, position: id }) }
  pages.replace_page(1, Frozen.of(Plan.for_addresses()), Packed.zeros(8, 88))
  for id in u32(512)..600 {
    expect pages.address(id) == Address { version: 2, position: id }
  }
}
