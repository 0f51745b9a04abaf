// The private steps that the calls in rows.stet are made of.

part of rows

// Makes a table from parts that agree with each other.
inline fn Table.assemble(
  take fields: Schema,
  take stored: Store,
  take texts: List<Texts>,
  size: Size,
) -> Table {
  proved require stored.current.plan.is_for(fields) and templates.have_defaults(texts, fields)
  proved require stored.view().is_whole(texts) and size == stored.view().row_count()

  made = Templates.of(fields, stored.current.plan, texts)
  Table { schema: fields, store: stored, texts, templates: made, size }
}

inline fn Table.check_fit(self, values: [(Field, Value)]) fails Problem {
  claim succeeds == every pair in values { @takes(pair.0, pair.1) }
  claim if succeeds { all_fit(@store.current.plan.value, values) }

  for (field, value) in values {
    if value is :text(text) { text.bytes.prefetch(0) }
    definition = @schema.definition(field) else fail :no_such_field
    if not definition.kind.holds(value) { fail :does_not_fit }
  }
}

// Adds a row of defaults under the next id.
inline fn Table.add_row(edit self, id: u32) {
  proved require id == @store.pages.id_count
  claim @store.view().values(id, @texts) == templates.defaults_of(@schema)
  claim keeps_values(old self, self, RowId(id), none)
    and stamps_only(old self, self, RowId(id), @schema.version)
  claim @store.pages.id_count == id + 1
  claim never panics

  spec before = @store.view()
  proof {
    they_suit(@templates, @schema, @store.current.plan.value, @texts, @texts)
    row_is_sound(@store, id)
    pages.one_is_restamped(@store.pages.stamps, id, @schema.version)
    prove are_whole(before.values(id, @texts))
  }

  @store.make_room()
  @store.add_row(@store.current.version, @templates.inserted)
  @templates.count_copy(id, edit @texts, @schema, @store.current.plan)
  @size += 1
  proof {
    they_suit(@templates, @schema, @store.current.plan.value, old @texts, @texts)
    values_stay(before, @store.view(), old @texts, @texts)
  }
}

// Writes values that fit, to a row of the current layout.
inline fn Table.write_current(edit self, id: u32, values: [(Field, Value)]) {
  spec before = (old @store).view()

  proved require @store.pages.stamps[id] == @schema.version
    and all_fit(@store.current.plan.value, values)
  claim @store.view().values(id, @texts)
    == writes.with_given(before.values(id, old @texts), values, values.size)
  claim keeps_values(old self, self, RowId(id), none)
    and @store.pages.stamps == old @store.pages.stamps
  claim never panics except [out_of_room]

  @store.write_all(id, values, edit @texts)
  proof {
    they_suit(@templates, @schema, @store.current.plan.value, old @texts, @texts)
    values_stay(before, @store.view(), old @texts, @texts)
  }
}

inline fn Table.write_in_place(
  edit self,
  id: u32,
  target: Cell,
  value: Value,
  own: ProofOnly<Plan>,
) {
  spec before = (old @store).view()

  proved require before.row(id)?.plan == own and target.kind.holds(value)
  proved require own.carried(@store.current.plan.value, target.column) == target
  claim @store.view().values(id, @texts)
    == before.values(id, old @texts).with_item_at(target.column, value.datum())
  claim keeps_values(old self, self, RowId(id), none)
    and @store.pages.stamps == old @store.pages.stamps
  claim never panics except [out_of_room]

  prove are_whole(before.values(id, @texts))
  write = CellWrite { own, current: proof_only(@store.current.plan.value), id, target, value }
  @store.write(write, edit @texts)
  proof {
    they_suit(@templates, @schema, @store.current.plan.value, old @texts, @texts)
    values_stay(before, @store.view(), old @texts, @texts)
  }
}

inline fn Table.upgrade_and_write(edit self, id: u32, version: u32, field: Field, value: Value) {
  proved require @store.pages.stamps[id] == version
    and version < @schema.version
    and @takes(field, value)
  claim @value(RowId(id), field) == value.datum()
    and stamps_only(old self, self, RowId(id), @schema.version)
  claim keeps_values(old self, self, RowId(id), none) and keeps_values(old self, self, none, field)
  claim never panics except [out_of_room]

  @store.upgrade(id, version, @schema, @templates.blank, edit @texts)
  proof they_suit(@templates, @schema, @store.current.plan.value, old @texts, @texts)
  @write_current(id, [(field, value)])
}

fn use_of(used: Layout) -> LayoutUse { LayoutUse { version: used.version, rows: used.size } }
