import random
import ./texts { Texts }

// Texts often repeat, and have characters of every width on both sides of each slot's end.
fn likely_text(edit rng: random.Rng) -> Text {
  letters: [Str] = ["a", " ", "é", "€", "🍵"]
  letters[rng.below(5)].repeat(rng.below(20)) + letters[rng.below(5)].repeat(rng.below(3))
}

test "a ticket finds its text until it's released, whatever others do" (seed: u64) {
  var rng = random.new(seed), stored = Slots.new(), held = List<(Ticket, Text)>()
  for target in [300, 20, 300, 0] {
    while held.size < target {
      text = likely_text(edit rng)
      ticket = stored.add(text)
      held.push((ticket, text))
      if rng.below(4) == 0 {
        stored.share(ticket)
        held.push((ticket, text))
      }
    }

    while held.size > target { stored.release(held.swap_remove(rng.below(held.size)).0) }
    for (ticket, text) in held { expect stored.text(ticket) == text }
  }

  // Everything has been given back.
  free_chunks =
    List.filled_by(max_chunks, class => (class + 1) * (stored.free.classes.get(class)?.size else 0))
  expect free_chunks.sum() == stored.holders.size
  expect shelves.shelved_count(stored.long) == 0
}

test "a text of any size reads back" {
  size: u16 = each(0, 1, 15, 16, 17, 63, 64, 65, 127, 128, 65_535)
  var stored = Slots.new()
  ticket = stored.add("x".repeat(size))
  expect stored.text(ticket) == "x".repeat(size)
}

test "rewriting a text again and again takes no more room" {
  var stored = Slots.new()
  for at in 0..1000 { stored.release(stored.add("{at}".pad_end(at % 100))) }
  expect stored.holders.size == 1 + 2 + 3 + 4 and stored.long_holders.size == 1
}

test "a text with more holders than can be counted outlasts them" {
  text = "é".repeat(each(1, 40))
  var stored = Slots.new()
  ticket = stored.add(text)
  for _ in 0..70_000 { stored.share(ticket) }
  for _ in 0..70_000 { stored.release(ticket) }
  _ = stored.add("x".repeat(text.size))
  expect stored.text(ticket) == text
}

test "the first default outlasts copies of its ticket that weren't counted" {
  var field = Texts.new("none")
  ticket = field.first_default
  field.set_default("later")
  var stored = copy field.slots
  for _ in 0..3 { stored.release(ticket) }
  _ = stored.add("some")
  expect stored.text(ticket) == "none"
}

test "equal texts share their room" {
  var stored = Slots.new()
  for at in 0..1000 {
    _ = stored.add(if at % 2 == 0 { "Zürich" } else { "Malmö" })
  }

  expect stored.holders.size < 12
}

// Releasing either would free a slot that isn't the ticket's to free.
test "a guess is wrong if its slot is free, or only starts with the text" {
  var stored = Slots.new()
  ticket = stored.add("Frankfurt am Main")
  expect stored.has_at(0, "Frankfurt am Main") and not stored.has_at(0, "Frankfurt")
  stored.release(ticket)
  expect not stored.has_at(0, "Frankfurt am Main")
}

test "texts are shared again after a long run of different ones" {
  var stored = Slots.new()
  for at in 0..3 * patience { _ = stored.add("{at}") }
  for _ in 0..1000 { _ = stored.add("Zürich") }
  expect stored.holders.size < 3 * patience + 50
}

fn drawn_holders(edit rng: random.Rng, most: Int) -> List<u16> {
  List.filled_by(1 + rng.below(200), _ => u16(rng.below(most)))
}

test "a shared text keeps the first number that it's given, and no other text has one" (seed: u64) {
  var rng = random.new(seed), given = Map<Ticket, Size>()
  most = each(2, 3, 100, 1 << 16)
  (short, long) = (drawn_holders(edit rng, most), drawn_holders(edit rng, most))
  var numbers = TextNumbers { short: Numbering.of(short), long: Numbering.of(long) }
  var texts: List<(Ticket, u16)> = [(empty_ticket, pinned)]
  for place, holders in short { texts.push((ticket_for(1, place), holders)) }
  for place, holders in long { texts.push((ticket_for(long_mark, place), holders)) }
  for next in 0..3 * 600 {
    (ticket, holders) = texts[rng.below(texts.size)]
    expect numbers.find_or_give(ticket, next) == given.get(ticket)
    if holders > 1 and not given.has(ticket) { given[ticket] = next }
  }
}
