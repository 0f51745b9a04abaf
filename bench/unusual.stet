// Loads that are unlike the retailer's, so that tuning for that one doesn't quietly cost others.
// Its arguments name the loads to run, and with none it runs them all.

import io
import random
import rows { Field, RowId, Table }

type Load =
  | tiny_tables
  | unique_texts
  | unique_addresses
  | long_texts
  | rewritten_texts
  | queue
  | few_survivors
  | many_versions
  | many_fields
  | upgraded_by_writes
  | swept_singly

type Notes { table: Table, number: Field, text: Field }

fn Notes.new(capacity: u16) -> Notes {
  var table = Table.new()
  number = table.add_field("number", :int32, :int(0))
  text = table.add_field("text", :text(capacity), :text(""))
  _ = table.add_field("time", :int64, :int(-1))
  Notes { table, number, text }
}

fn Notes.of(count: Int, capacity: u16, text_of: fn(Int) -> Text) -> Notes {
  var notes = Notes.new(capacity)
  for id in 0..count { notes.add(id, text_of(id)) }
  notes
}

fn Notes.add(edit self, number: Int, text: Str) {
  _ = @table.insert([(@number, :int(number)), (@text, :text(text))])
}

fn Notes.checksum(self) -> Int {
  var sum = 0
  @table.scan(@number, (row, value) => if value is :int(number) {
    sum += number + @table.get_text(row, @text).size
  })

  sum
}

// Reads every row, widens a field, sweeps, and reads them all again.
fn Notes.finish(edit self, budget: Size = 1000) -> Int {
  before = @checksum()
  @table.widen_field(@number, :int64)
  while not @table.sweep(budget).is_done {}
  before + @checksum()
}

fn run(load: Load) -> Int {
  var rng = random.new(1)
  match load {
    :tiny_tables => {
      var sum = 0
      for _ in 0..100_000 {
        var notes = Notes.of(3, 12, _ => "tea")
        sum += notes.finish()
      }

      sum
    }
    :unique_texts => {
      var notes = Notes.of(5_000_000, 12, id => id.zero_pad(12))
      notes.finish()
    }
    :unique_addresses => {
      var notes = Notes.of(5_000_000, 40, id => "shopper{id}@example.com")
      notes.finish()
    }
    :long_texts => {
      filler = "x".repeat(3000)
      var notes = Notes.of(100_000, 4000, id => "{filler[..id % 3000]}{id}{filler[..900]}")
      notes.finish()
    }
    :rewritten_texts => {
      filler = "x".repeat(50)
      var notes = Notes.of(1000, 60, _ => "")
      for at in 0..5_000_000 {
        notes.table.set(RowId(u32(at % 1000)), notes.text, :text("{at}{filler[..rng.below(50)]}"))
      }

      notes.finish()
    }
    :queue => {
      var notes = Notes.of(1000, 12, _ => "tea")
      for id in 0..10_000_000 {
        notes.add(id, "tea")
        notes.table.remove(RowId(u32(id)))
      }

      notes.finish()
    }
    :few_survivors => {
      var notes = Notes.of(1000, 12, _ => "tea")
      for id in 0..10_000_000 {
        notes.add(id, "tea")
        if id % 50 != 0 { notes.table.remove(RowId(u32(id))) }
      }

      notes.finish()
    }
    :many_versions => {
      var notes = Notes.new(12)
      for id in 0..200_000 {
        notes.add(id, "tea")
        notes.table.drop_field(notes.table.add_field("trial", :text(8), :text("none")))
      }

      notes.finish()
    }
    :many_fields => {
      var notes = Notes.new(12)
      for at in 0..1000 { _ = notes.table.add_field("extra {at}", :int16, :int(at)) }
      for id in 0..200_000 { notes.add(id, "tea") }
      notes.finish()
    }
    :upgraded_by_writes => {
      var notes = Notes.of(3_000_000, 12, _ => "tea")
      is_seen = notes.table.add_field("is_seen", :bool, :bool(false))
      for at in 0..3_000_000 {
        notes.table.set(RowId(u32(at * 2_654_435_761 % 3_000_000)), is_seen, :bool(true))
      }

      notes.finish()
    }
    :swept_singly => {
      var notes = Notes.of(5_000_000, 12, _ => "tea")
      notes.finish(budget: 1)
    }
  }
}

data UnknownLoad {}

UnknownLoad is Shown {
  fn text(self) -> Text { "the loads are {Load.all.map(load => load.name).join(", ")}" }
}

fn main() {
  named = Env.args().map(name => Load.from_name(name.utf8_lossy()) else fail UnknownLoad {})
  for load in Load.all {
    if named.is_empty() or named.has(load) {
      start = Clock.monotonic()
      Console.print("{load.name}: checksum {run(load)}")
      io.print_error("{load.name.pad_end(20)}{(Clock.monotonic() - start).ms()} ms")
    }
  }
}
