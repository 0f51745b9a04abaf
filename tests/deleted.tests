// Every name and value here is made of a mark that's used only once. A mark has to be in the saved
// bytes just when the table still has it.

import random
import rows { Field, Kind, RowId, Table, Value }

const kinds: [Kind] = [:int64, :text(16), :text(60), :text(300)]

type Marked {
  orders: Table = Table.new(),
  rng: random.Rng,
  marks: List<Text> = [],
  first_defaults: List<(Field, Text)> = [],
  inserted: List<RowId> = [],
}

// A text repeats its mark, so that the end of one that was partly overwritten would be found.
fn Marked.new_text(edit self, kind: Kind) -> Text {
  mark = "<{@marks.size.zero_pad(6)}>"
  @marks.push(mark)
  mark.repeat(if kind is :text(capacity) { 1 + @rng.below(capacity / 8) } else { 1 })
}

fn value_of(text: Str, kind: Kind) -> Value {
  if kind is :int64 { :int(Int(text.bytes.load_le64(0))) } else { :text(text) }
}

fn bytes_of(value: Value) -> List<u8> {
  if value is :int(number) { copy u64(number).le_bytes()[..] } else { "{value}".into_bytes() }
}

fn Marked.add_field(edit self) {
  kind = kinds[@rng.below(kinds.size)]
  (name, text) = (@new_text(kind), @new_text(kind))
  @first_defaults.push((@orders.add_field(name, kind, value_of(text, kind)), text))
}

fn Marked.step(edit self) {
  fields = @orders.fields().map(info => (info.field, info.kind))
  (field, kind) = @rng.choice(fields) else return @add_field()
  text = @new_text(kind)
  value = value_of(text, kind)
  match @rng.below(if @inserted.is_empty() { 12 } else { 20 }) {
    0..=1 => @add_field()
    2 => @orders.drop_field(field)
    3 => if kind is :text(capacity) { @orders.widen_field(field, :text(capacity + 8)) }
    4..=5 => @orders.set_default(field, value)
    6 => _ = @orders.sweep(@rng.below(6))
    7..=11 => @inserted.push(@orders.insert([(field, value)]))
    12..=14 => @orders.remove(@inserted.swap_remove(@rng.below(@inserted.size)))
    else => @orders.set(@inserted[@rng.below(@inserted.size)], field, value)
  }
}

fn Marked.live_bytes(self) -> List<u8> {
  var live = List<u8>()
  for info in @orders.fields() {
    live.extend(info.name)
    live.extend(bytes_of(info.default))
    @orders.scan(info.field, (_, value) => live.extend(bytes_of(value)))
    for (field, text) in @first_defaults {
      if field == info.field { live.extend(text) }
    }
  }

  live
}

test "after any history, saved bytes have just the names and values that are live" (seed: u64) {
  var marked = Marked { rng: random.new(seed) }
  for _ in 0..4 {
    for _ in 0..25 { marked.step() }
    (saved, live) = (marked.orders.save(), marked.live_bytes())
    for mark in marked.marks { expect saved.contains(mark) == live.contains(mark) }
  }
}
