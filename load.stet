// Reading what save.stet writes. A checksum is easy to forge, so this trusts nothing that it reads.

part of rows

// Returns a copy of a table, as it was when `save` returned these bytes.
pub fn Table.load(saved: [u8]) -> Table fails Problem {
  claim never panics except [out_of_room]

  contents = envelope.open(saved) else fail :damaged
  var input = cursor.new(contents)
  loaded = read_table(edit input) catch cursor.Error(_) { fail :damaged }
  if not input.is_at_end() { fail :damaged }
  loaded
}

fn read_table(edit input: Cursor) -> Table {
  fields = read_schema(edit input)
  listed = fields.fields()
  var stored = Store.new(fields), texts = fields.columns.map(texts_for)
  for _ in 0..input.varint_size() { read_layout(edit input, edit stored, listed, fields) }
  id_count = input.varint_size()
  if id_count > id_limit { fail Problem.damaged }
  var shared = List<Ticket>()
  while stored.pages.id_count < id_count {
    end = min(stored.pages.id_count + rows_per_page, id_count)
    read_page(edit input, end, listed, edit stored, edit texts, edit shared)
  }

  Table {
    templates: Templates.of(fields, stored.current.plan, texts),
    size: stored.current.size + stored.older.map(own => own.size).sum(),
    schema: fields,
    store: stored,
    texts,
  }
}

fn texts_for(column: schema.Definition?) -> Texts {
  found = column else return Texts.new()
  :text(first) = found.first_default else return Texts.new()
  var made = Texts.new(first)
  if found.default is :text(latest) and latest != first { made.set_default(latest) }
  made
}

fn read_layout(edit input: Cursor, edit stored: Store, listed: [Field], fields: Schema) {
  version = stored.current.version - u32(stored.older.size) - 1
  if version == 0 { fail Problem.damaged }
  var kinds = List<Kind?>()
  for _ in 0..input.varint_size() { kinds.push(read_kind(edit input)) }
  own = stored.current.plan.earlier(version, kinds, listed, fields) else fail Problem.damaged
  stored.restore_layout(own)
}

fn read_version(edit input: Cursor, stored: Store) -> u32? {
  age = try Size.of(input.varint_size() - 1)
  if age > stored.older.size { fail Problem.damaged }
  stored.current.version - u32(age)
}

fn read_page(
  edit input: Cursor,
  end: Size,
  listed: [Field],
  edit stored: Store,
  edit texts: [Texts],
  edit shared: List<Ticket>,
) {
  stored.restore_page(read_version(edit input, stored))
  while stored.pages.id_count < end {
    stamp = read_version(edit input, stored)
    count = input.varint_size()
    if not (0 < count <= end - stored.pages.id_count) { fail Problem.damaged }
    match stamp {
      some(version) =>
        read_run(edit input, version, count, listed, edit stored, edit texts, edit shared)
      none => stored.skip_ids(count)
    }
  }
}

fn read_run(
  edit input: Cursor,
  version: u32,
  count: Size,
  listed: [Field],
  edit stored: Store,
  edit texts: [Texts],
  edit shared: List<Ticket>,
) {
  var row = List.filled(stored.layout(version).plan.row_size, u8(0))
  for _ in 0..count {
    id = u32(stored.pages.id_count)
    read_row(edit input, stored.layout(version).plan, id, listed, edit row, edit texts, edit shared)
    stored.restore_row(version, row)
  }
}

inline fn read_row(
  edit input: Cursor,
  own: Plan,
  id: u32,
  listed: [Field],
  edit row: [u8],
  edit texts: [Texts],
  edit shared: List<Ticket>,
) {
  for field in listed {
    cell = own.cell(field) else break
    if cell.has_ticket() {
      ticket = read_ticket(edit input, cell.kind, id, edit texts[cell.column], edit shared)
      cell.store_ticket(edit row, ticket)
    } else {
      cell.store(edit row, read_value(edit input, cell.kind))
    }
  }
}

// Reads a text that's stored apart, and gives it to a row. `shared` has the ticket of each shared
// text so far.
inline fn read_ticket(
  edit input: Cursor,
  kind: Kind,
  id: u32,
  edit stored: Texts,
  edit shared: List<Ticket>,
) -> Ticket {
  form = read_form(edit input)
  ticket = match form {
    :first_default => stored.first_default
    :default => stored.default
    :repeat(number) => shared.get(number) else fail Problem.damaged
    :own | :shared => {
      :text(text) = read_value(edit input, kind) else panic("only a text has a ticket")
      added = stored.put(id, stored.first_default, text)
      if form is :shared { shared.push(added) }
      return added
    }
  }

  // Crafted bytes may name another field's text, or one that's too long for this row's layout.
  text = stored.slots.find(ticket) else fail Problem.damaged
  if not kind.holds(:text(text)) { fail Problem.damaged }
  stored.give_stored(id, ticket)
  ticket
}
