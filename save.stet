// Writing a table as bytes. Inside the envelope are:
// - The version and the fields.
// - The older layouts, newest first. Each has a kind for each of its columns.
// - The number of ids that have been used, and then each page of them.
//
// A page has its layout, and then runs of ids. A run has a stamp and a length, and then each row's
// values, oldest field first. Rows are written value by value, since their own bytes and the stores
// of texts still have what was dropped or overwritten.

part of rows

// The numbers of the shared texts that have been written, by column, and how many there are.
type SharedTexts { numbers: List<TextNumbers>, count: Size = 0 }

// Returns the table as bytes, for `Table.load`. They hold nothing that was removed, overwritten or
// dropped.
pub fn Table.save(self) -> List<u8> {
  claim envelope.is_sealed(result)
  claim never panics
  claim terminates

  var out = envelope.start()
  put_schema(edit out, @schema)
  put_size(edit out, @store.older.size)
  for at in reverse 0..@store.older.size { @put_plan(edit out, @store.older[at].plan) }
  put_size(edit out, @store.pages.id_count)
  listed = @schema.fields()
  var shared = SharedTexts { numbers: @texts.map(stored => TextNumbers.of(stored.slots)) }
  for number in 0..@store.pages.id_count.ceil_div(rows_per_page) {
    @put_page(edit out, u32(number), listed, edit shared)
  }

  envelope.seal(edit out)
  out
}

fn Table.put_plan(self, edit out: List<u8>, own: Plan) {
  claim out.size >= old out.size
  claim never panics

  put_size(edit out, own.cells.size)
  for column, entry in own.cells {
    is_live = @schema.columns.get(column) is some(some(found)) and found.added_in <= own.version
    put_kind(edit out, if is_live { entry?.kind } else { none })
  }
}

// A version is written as 1 more than its age. A removed row has none, which is written as 0.
fn Table.put_version(self, edit out: List<u8>, version: u32?) {
  proved require if version is some(own) { own <= @schema.version }
  claim out.size >= old out.size
  claim never panics

  put_size(edit out, if version is some(own) { 1 + Int(@schema.version - own) } else { 0 })
}

fn Table.put_page(
  self,
  edit out: List<u8>,
  number: u32,
  listed: [Field],
  edit shared: SharedTexts,
) {
  proved require number < @store.pages.plans.size
    and @schema.are_listed(listed, @schema.columns.size)
  proved require shared.numbers.size == @texts.size and shared.count <= out.size
  claim out.size >= old out.size and shared.count <= out.size
  claim never panics

  owner = if @store.page_state(number) is :owned(version) { some(version) } else { none }
  @put_version(edit out, owner)

  var start = Int(number) * rows_per_page
  page_end = start + @store.pages.used_ids(number)
  while start < page_end {
    stamp = @store.pages.stamp(u32(start))
    var end = start + 1
    while end < page_end and @store.pages.stamp(u32(end)) == stamp { end += 1 }
    @put_version(edit out, stamp)
    put_size(edit out, end - start)
    if stamp is not none {
      for id in start..end { @put_row(edit out, u32(id), listed, edit shared) }
    }

    start = end
  }
}

inline fn Table.put_row(
  self,
  edit out: List<u8>,
  id: u32,
  listed: [Field],
  edit shared: SharedTexts,
) {
  proved require @has(RowId(id)) and @schema.are_listed(listed, @schema.columns.size)
  proved require shared.numbers.size == @texts.size and shared.count <= out.size
  claim out.size >= old out.size and shared.count <= out.size
  claim never panics

  proof row_is_sound(@store, id)
  found = @store.find(id) else panic("an id with a stamp has a row")
  for field in listed {
    // Each shared text has added a byte, so their count can't overflow.
    invariant shared.numbers.size == @texts.size and shared.count <= out.size

    proof value_is_stored(self, RowId(id), field)
    cell = found.plan.cell(field) else break
    if cell.has_ticket() {
      form =
        form_of(id, cell.column, cell.load_ticket(found.bytes), @texts[cell.column], edit shared)
      put_form(edit out, form)
      if form is :shared { shared.count += 1 }
      if form is not :own | :shared { continue }
    }

    @put_shown(edit out, id, field, cell.kind, cell.read(id, found.bytes, @texts))
  }
}

// A row's value is saved only if `get` would return it.
inline fn Table.put_shown(
  self,
  edit out: List<u8>,
  _id: u32,
  _field: Field,
  kind: Kind,
  value: Value,
) {
  proved require @value(RowId(_id), _field) == value.datum() and kind.holds(value)

  put_value(edit out, kind, value)
}

inline fn form_of(
  id: u32,
  column: u32,
  ticket: Ticket,
  stored: Texts,
  edit shared: SharedTexts,
) -> TextForm {
  proved require stored.held[id].ticket == ticket and column < shared.numbers.size
  claim never panics

  if ticket == stored.first_default { return :first_default }
  if ticket == stored.default { return :default }
  if not stored.is_shared(id, ticket) { return :own }
  earlier = shared.numbers[column].find_or_give(ticket, shared.count)
  if earlier is some(number) { :repeat(number) } else { :shared }
}
