// Reading what save.stet writes. A checksum is easy to forge, so this trusts nothing that it reads.

part of rows

// Returns a copy of a table, as it was when `save` returned these bytes.
pub fn Table.load(saved: [u8]) -> Table fails Problem {
  claim never panics except [out_of_room]

  contents = envelope.open(saved) else fail :damaged
  var input = cursor.new(contents)
  loaded = read_table(edit input) catch cursor.Error(_) { fail :damaged }
  if not input.is_at_end() { fail :damaged }
  loaded
}

fn read_table(edit input: Cursor) -> Table {
  fields = read_schema(edit input)
  listed = fields.fields()
  var stored = Store.new(fields), texts = fields.columns.map(texts_for)
  for _ in 0..input.varint_size() { read_layout(edit input, edit stored, listed, fields) }
  id_count = input.varint_size()
  if id_count > id_limit { fail Problem.damaged }
  while stored.pages.id_count < id_count {
    end = min(stored.pages.id_count + rows_per_page, id_count)
    read_page(edit input, end, listed, edit stored, edit texts)
  }

  Table {
    templates: Templates.of(fields, stored.current.plan, texts),
    size: stored.current.size + stored.older.map(own => own.size).sum(),
    schema: fields,
    store: stored,
    texts,
  }
}

fn texts_for(column: schema.Definition?) -> Texts {
  found = column else return Texts.new()
  :text(first) = found.first_default else return Texts.new()
  var made = Texts.new(first)
  if found.default is :text(latest) and latest != first { made.set_default(latest) }
  made
}

fn read_layout(edit input: Cursor, edit stored: Store, listed: [Field], fields: Schema) {
  version = stored.current.version - u32(stored.older.size) - 1
  if version == 0 { fail Problem.damaged }
  var kinds = List<Kind?>()
  for _ in 0..input.varint_size() { kinds.push(read_kind(edit input)) }
  own = stored.current.plan.earlier(version, kinds, listed, fields) else fail Problem.damaged
  stored.restore_layout(own)
}

fn read_version(edit input: Cursor, stored: Store) -> u32? {
  age = try Size.of(input.varint_size() - 1)
  if age > stored.older.size { fail Problem.damaged }
  stored.current.version - u32(age)
}

fn read_page(
  edit input: Cursor,
  end: Size,
  listed: [Field],
  edit stored: Store,
  edit texts: [Texts],
) {
  stored.restore_page(read_version(edit input, stored))
  while stored.pages.id_count < end {
    stamp = read_version(edit input, stored)
    count = input.varint_size()
    if not (0 < count <= end - stored.pages.id_count) { fail Problem.damaged }
    match stamp {
      some(version) => read_run(edit input, version, count, listed, edit stored, edit texts)
      none => stored.skip_ids(count)
    }
  }
}

fn read_run(
  edit input: Cursor,
  version: u32,
  count: Size,
  listed: [Field],
  edit stored: Store,
  edit texts: [Texts],
) {
  var row = List.filled(stored.layout(version).plan.row_size, u8(0))
  for _ in 0..count {
    id = u32(stored.pages.id_count)
    read_row(edit input, stored.layout(version).plan, id, listed, edit row, edit texts)
    stored.restore_row(version, row)
  }
}

inline fn read_row(
  edit input: Cursor,
  own: Plan,
  id: u32,
  listed: [Field],
  edit row: [u8],
  edit texts: [Texts],
) {
  for field in listed {
    cell = own.cell(field) else break
    if cell.has_ticket() {
      cell.store_ticket(edit row, texts[cell.column].first_default)
    }

    cell.write(id, edit row, edit texts, read_value(edit input, cell.kind))
  }
}
