// Reading what save.stet writes. A checksum is easy to forge, so this trusts nothing that it reads.

part of rows

// Returns a copy of a table, as it was when `save` returned these bytes.
pub fn Table.load(saved: [u8]) -> Table fails Problem {
  claim if succeeds { envelope.is_sealed(saved) } else { fails :damaged }
  claim never panics except [out_of_room]
  claim terminates

  contents = envelope.open(saved) else fail :damaged
  var input = cursor.new(contents)
  loaded = read_table(edit input) catch _ { fail :damaged }
  if not input.is_at_end() { fail :damaged }
  loaded
}

fn read_table(edit input: Cursor) -> Table {
  claim never panics except [out_of_room]

  fields = read_schema(edit input)
  var loader = Loader {
    listed: fields.fields(),
    store: read_layouts(edit input, fields),
    texts: default_texts(fields),
  }

  id_count = input.varint_size()
  if id_count > id_limit { fail Problem.damaged }
  loader.read_pages(edit input, id_count)
  Loader { store: stored, texts, size, .. } = take loader
  Table.assemble(fields, stored, texts, size)
}

fn default_texts(fields: Schema) -> List<Texts> {
  claim templates.have_defaults(result, fields)
  claim every id: u32 { has_no_texts(result, id) }
  claim never panics except [out_of_room]

  var texts = List<Texts>()
  for at, column in fields.columns {
    invariant texts.size == at and every id: u32 { has_no_texts(texts, id) }
    invariant every done, stored in texts {
      if fields.columns[done] is some(found) and found.kind is :text(_) {
        found.first_default.value().datum() == :text(stored.first.bytes)
          and found.default.value().datum() == :text(stored.latest.bytes)
      }
    }

    if column is some(found) and found.first_default is :text(first) {
      var made = Texts.new(first)
      if found.default is :text(latest) and latest != first { made.set_default(latest) }
      texts.push(made)
    } else {
      texts.push(Texts.new())
    }
  }

  texts
}

// Returns a store that has every layout, and no rows yet.
fn read_layouts(edit input: Cursor, fields: Schema) -> Store {
  claim if succeeds {
    result.current.plan.is_for(fields) and result.pages.plans.is_empty()
  }

  claim never panics except [out_of_room]

  listed = fields.fields()
  var stored = Store.new(fields)
  older = input.varint_size()
  if older >= fields.version { fail Problem.damaged }
  for done in 0..older {
    var kinds = List<Kind?>()
    for _ in 0..input.varint_size() { kinds.push(read_kind(edit input)) }
    version = fields.version - u32(done) - 1
    own = stored.current.plan.earlier(version, kinds, listed) else fail Problem.damaged
    stored.restore_layout(own)
  }

  stored
}

fn read_version(edit input: Cursor, stored: Store) -> u32? {
  claim if succeeds and result is some(version) { stored.view().has(version) }
  claim never panics

  age = try Size.of(input.varint_size() - 1)
  if age > stored.older.size { fail Problem.damaged }
  stored.current.version - u32(age)
}

// The parts of a table whose rows are being read. A failure may leave it with half of a row.
type Loader {
  listed: List<Field>,
  store: Store,
  texts: List<Texts>,
  size: Size = 0,
  shared: List<Ticket> = [],  // The ticket of each shared text so far.
}

spec fn Loader.is_sound(self) -> Bool {
  @store.current.plan.has_just(@listed)
    and @texts.size == @store.current.plan.cells.size
    and @store.view().is_whole(@texts)
    and @size == @store.view().row_count()
}

spec fn Loader.grows_to(self, after: Loader) -> Bool {
  after.is_sound()
    and after.store.current.plan.value == @store.current.plan.value
    and keeps_defaults(@texts, after.texts)
}

spec fn Loader.fills_page(self, after: Loader, end: Int) -> Bool {
  @grows_to(after)
    and after.store.pages.id_count == end
    and after.store.pages.plans.size == @store.pages.plans.size
}

fn Loader.read_pages(edit self, edit input: Cursor, id_count: Size) {
  proved require @is_sound() and @store.pages.plans.is_empty() and id_count <= id_limit
  claim if succeeds { (old self).grows_to(self) }
  claim never panics except [out_of_room]

  for number in 0..id_count.ceil_div(rows_per_page) {
    invariant @store.pages.id_count == min(number * rows_per_page, id_count)

    @read_page(edit input, u32(number), id_count)
  }
}

// `id_count` is the number of ids that the whole table has used.
fn Loader.read_page(edit self, edit input: Cursor, number: u32, id_count: Size) {
  proved require @is_sound() and @store.pages.plans.size == number
  proved require @store.pages.id_count == number * rows_per_page < id_count <= id_limit
  claim if succeeds {
    (old self).grows_to(self)
      and @store.pages.plans.size == number + 1
      and @store.pages.id_count == min((number + 1) * rows_per_page, id_count)
  }

  claim never panics except [out_of_room]

  @store.start_page(read_version(edit input, @store))
  proof values_stay((old @store).view(), @store.view(), @texts, @texts)
  @read_runs(edit input, min((Int(number) + 1) * rows_per_page, id_count))

  // A table rebuilds a sparse page before it starts the next, so `save` never writes one here. Its
  // few bytes don't pay for the homes that were just made for it.
  is_last = @store.pages.id_count == id_count
  if not is_last and @store.has_sparse_homes(number) { fail Problem.damaged }
  spec filled = @store.view()
  @store.finish_page(number)
  proof values_stay(filled, @store.view(), @texts, @texts)
}

// Fills the last page, up to the id `end`.
fn Loader.read_runs(edit self, edit input: Cursor, end: Size) {
  proved require @is_sound()
    and @store.pages.id_count <= end <= @store.pages.plans.size * rows_per_page
  claim if succeeds { (old self).fills_page(self, end) }
  claim never panics except [out_of_room]

  while @store.pages.id_count < end {
    invariant (old self).fills_page(self, @store.pages.id_count) and @store.pages.id_count <= end
    decreases end - @store.pages.id_count

    stamp = read_version(edit input, @store)
    count = input.varint_size()
    if not (0 < count <= end - @store.pages.id_count) { fail Problem.damaged }
    match stamp {
      some(version) => @read_rows(edit input, version, count)
      none => @store.skip_ids(count)
    }
  }
}

fn Loader.read_rows(edit self, edit input: Cursor, version: u32, count: Size) {
  spec first = old @store.pages.id_count

  proved require @is_sound() and @store.view().has(version)
  proved require first + count <= @store.pages.plans.size * rows_per_page
  claim if succeeds { (old self).fills_page(self, first + count) }
  claim never panics except [out_of_room]

  var row = List.filled(@store.layout(version).plan.row_size, u8(0))
  for done in 0..count {
    invariant (old self).fills_page(self, first + done) and @store.has_row_size(version, row.size)

    @read_row(edit input, version, edit row)
  }
}

// `row` is only room to work in.
inline fn Loader.read_row(edit self, edit input: Cursor, version: u32, edit row: [u8]) {
  proved require @is_sound() and @store.has_row_size(version, row.size)
  proved require @store.pages.id_count < @store.pages.plans.size * rows_per_page
  claim if succeeds {
    (old self).fills_page(self, old @store.pages.id_count + 1)
      and @store.has_row_size(version, row.size)
  }

  claim never panics except [out_of_room]

  id = u32(@store.pages.id_count)
  spec before = @store.view()
  proof {
    row_is_sound(@store, id)
    pages.one_is_restamped(@store.pages.stamps, id, version)
    prove are_whole(before.values(id, @texts))
  }

  own = @store.layout(version).plan.value
  read_cells(edit input, own, @listed, id, edit row, edit @texts, edit @shared, @store.current.plan)
  @store.add_row(version, row)
  @size += 1
  proof values_stay(before, @store.view(), old @texts, @texts)
}

inline fn read_cells(
  edit input: Cursor,
  own: Plan,
  listed: [Field],
  id: u32,
  edit row: [u8],
  edit texts: [Texts],
  edit shared: List<Ticket>,
  _current: Plan,
) {
  proved require own.precedes(_current) and _current.has_just(listed) and row.size == own.row_size
  proved require texts.size == _current.cells.size and has_no_texts(texts, id)
  claim if succeeds {
    are_whole(own.values(_current, id, row, texts)) and keeps_others(old texts, texts, id)
  }

  claim never panics except [out_of_room]

  for at, field in listed {
    invariant every column, stored in texts {
      if any done in 0..at { listed[done].column == column } {
        own.value(_current, id, row, texts, column) is not none
      } else {
        stored.held[id] == stored.first
      }
    }

    cell = own.cell(field) else break
    spec before = row
    read_cell(edit input, cell, id, edit row, edit texts[cell.column], edit shared)
    prove every column, entry in own.cells {
      if column != cell.column and entry is some(other) { other.peek(row) == other.peek(before) }
    } by {
      if entry is some(other) { neighbor_stays(cell, other, before, row) }
    }
  }
}

inline fn read_cell(
  edit input: Cursor,
  cell: Cell,
  id: u32,
  edit row: [u8],
  edit stored: Texts,
  edit shared: List<Ticket>,
) {
  proved require cell.end() <= row.size and stored.held[id] == stored.first
  claim if succeeds {
    cell.value(row, stored.held[id], stored.first) is not none
      and cell.is_only_change(old row, row)
      and gives(old stored, stored, id, stored.held[id])
  }

  claim never panics except [out_of_room]

  if cell.has_ticket() {
    cell.store_ticket(edit row, read_ticket(edit input, cell.kind, id, edit stored, edit shared))
  } else {
    cell.store(edit row, read_value(edit input, cell.kind))
  }
}

// Reads a text that's stored apart, and gives it to a row.
inline fn read_ticket(
  edit input: Cursor,
  kind: Kind,
  id: u32,
  edit stored: Texts,
  edit shared: List<Ticket>,
) -> Ticket {
  proved require kind is :text(_) and stored.held[id] == stored.first
  claim if succeeds {
    now = stored.held[id]
    gives(old stored, stored, id, now)
      and now.ticket == result
      and kind is :text(capacity)
      and now.bytes.size <= capacity
  }

  claim never panics except [out_of_room]

  form = read_form(edit input)
  ticket = match form {
    :first_default => stored.first_default
    :default => stored.default
    :repeat(number) => shared.get(number) else fail Problem.damaged
    :own | :shared => {
      :text(text) = read_value(edit input, kind) else panic("only a text has a ticket")
      added = stored.put(id, stored.first_default, text)
      if form is :shared { shared.push(added) }
      return added
    }
  }

  // Crafted bytes may name another field's text, or one that's too long for this row's layout.
  text = stored.slots.find(ticket) else fail Problem.damaged
  if not kind.holds(:text(text)) { fail Problem.damaged }
  stored.give_stored(id, ticket)
  ticket
}
