import random

// Texts often repeat, and have characters of every width on both sides of each slot's end.
fn likely_text(edit rng: random.Rng) -> Text {
  letters: [Str] = ["a", " ", "é", "€", "🍵"]
  letters[rng.below(5)].repeat(rng.below(20)) + letters[rng.below(5)].repeat(rng.below(3))
}

test "a ticket finds its text until it's released, whatever others do" (seed: u64) {
  var rng = random.new(seed), texts = Texts.new(), held = List<(Ticket, Text)>()
  for target in [300, 20, 300, 0] {
    while held.size < target {
      text = likely_text(edit rng)
      ticket = texts.add(text)
      held.push((ticket, text))
      if rng.below(4) == 0 {
        texts.share(ticket)
        held.push((ticket, text))
      }
    }

    while held.size > target { texts.release(held.swap_remove(rng.below(held.size)).0) }
    for (ticket, text) in held { expect texts.text(ticket) == text }
  }

  // Everything has been given back.
  free_chunks =
    List.filled_by(max_chunks, class => (class + 1) * (texts.free.get(class)?.size else 0))
  expect free_chunks.sum() == texts.holders.size
  expect texts.long.all(long => long.text.is_empty())
}

test "a text of any size reads back" {
  size: u16 = each(0, 1, 15, 16, 17, 63, 64, 65, 127, 128, 65_535)
  var texts = Texts.new()
  ticket = texts.add("x".repeat(size))
  expect texts.text(ticket) == "x".repeat(size)
}

test "rewriting a text again and again takes no more room" {
  var texts = Texts.new()
  for at in 0..1000 { texts.release(texts.add("{at}".pad_end(at % 100))) }
  expect texts.holders.size == 1 + 2 + 3 + 4 and texts.long.size == 1
}

test "a text with more holders than can be counted outlasts them" {
  text = "é".repeat(each(1, 40))
  var texts = Texts.new()
  ticket = texts.add(text)
  for _ in 0..70_000 { texts.share(ticket) }
  for _ in 0..70_000 { texts.release(ticket) }
  _ = texts.add("x".repeat(text.size))
  expect texts.text(ticket) == text
}

test "the first default outlasts copies of its ticket that weren't counted" {
  var texts = Texts.new("none")
  ticket = texts.first_default
  texts.set_default("later")
  for _ in 0..3 { texts.release(ticket) }
  _ = texts.add("some")
  expect texts.text(ticket) == "none"
}

test "equal texts share their room" {
  var texts = Texts.new()
  for at in 0..1000 {
    _ = texts.add(if at % 2 == 0 { "Zürich" } else { "Malmö" })
  }

  expect texts.holders.size < 12
}

// Releasing either would free a slot that isn't the ticket's to free.
test "a guess is wrong if its slot is free, or only starts with the text" {
  var texts = Texts.new()
  ticket = texts.add("Frankfurt am Main")
  expect texts.has_at(0, "Frankfurt am Main") and not texts.has_at(0, "Frankfurt")
  texts.release(ticket)
  expect not texts.has_at(0, "Frankfurt am Main")
}

test "texts are shared again after a long run of different ones" {
  var texts = Texts.new()
  for at in 0..3 * patience { _ = texts.add("{at}") }
  for _ in 0..1000 { _ = texts.add("Zürich") }
  expect texts.holders.size < 3 * patience + 50
}
