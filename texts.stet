// The texts of one field. A row holds only a ticket for its text, so an empty text takes no room
// here, and an upgrade moves no text.
//
// Proofs also know which ticket each row has, which is what the rows' ids are passed in for.

import ./limits { id_limit, out_of_room }
import ./shelves { max_long }
import ./slots { Dropped, Slots, Ticket, pinned }

// A ticket, and the text that it stands for.
pub spec data Held { ticket: Ticket, bytes: List<u8> }

pub type Texts {
  pub readonly slots: Slots,
  pub readonly first_default: Ticket,
  pub readonly default: Ticket,

  // These are the two defaults, and the text of each row id. An id that has no ticket for this
  // field is listed with the first default.
  pub readonly first: ProofOnly<Held>,
  pub readonly latest: ProofOnly<Held>,
  pub readonly held: ProofOnly<List<Held>>,
}
  claim @held.size == id_limit
  claim @first.ticket == @first_default and @slots.count(@first_default) == pinned
  claim @latest.ticket == @default
  claim @default != @first_default or @latest == @first
  claim are_counted(@slots, @first, @latest, @held)

// Each ticket finds its text. A text's count is exact, so it's given up when its last holder lets
// go, and no sooner.
spec fn are_counted(stored: Slots, first: Held, latest: Held, held: [Held]) -> Bool {
  opaque

  first.is_in(stored)
    and latest.is_in(stored)
    and (every each in held { each.is_in(stored) })
    and every ticket: Ticket {
      stored.count(ticket) == pinned
        or stored.count(ticket) == holder_count(held, ticket) + Int(latest.ticket == ticket)
    }
}

spec fn Held.is_in(self, stored: Slots) -> Bool { stored.content(@ticket) == @bytes }

spec fn holder_count(held: [Held], ticket: Ticket) -> Int {
  opaque

  claim result >= 0

  held.count(each => each.ticket == ticket)
}

proof fn holders_are_counted(held: [Held]) {
  claim every each in held { holder_count(held, each.ticket) > 0 }
}

proof fn one_holder_changes(held: [Held], id: Int, now: Held) {
  require 0 <= id < held.size

  claim every ticket: Ticket {
    holder_count(held.with_item_at(id, now), ticket)
      == holder_count(held, ticket) - Int(held[id].ticket == ticket) + Int(now.ticket == ticket)
  }
}

// One row has a new text, and every other row and both defaults have the ones that they had.
pub spec fn gives(before: Texts, after: Texts, id: u32, now: Held) -> Bool {
  after.held == before.held.with_item_at(id, now)
    and after.first == before.first
    and after.latest == before.latest
}

// The first default is pinned, so that upgrades can copy its ticket without counting.
pub fn Texts.new(first_default: Str = "") -> Texts {
  proved require first_default.size <= max_long
  claim result.first.bytes == first_default.bytes and result.latest == result.first
  claim every each in result.held { each == result.first }
  claim never panics except [out_of_room]

  var stored = Slots.new()
  ticket = stored.add(first_default)
  stored.pin(ticket)
  spec first = Held { ticket, bytes: first_default.bytes }
  Texts {
    slots: stored,
    first_default: ticket,
    default: ticket,
    first: proof_only(first),
    latest: proof_only(first),
    held: proof_only(limits.for_each_id(first)),
  }
}

pub fn Texts.set_default(edit self, text: Str) {
  proved require text.size <= max_long
  claim @latest.bytes == text.bytes and @first == old @first and @held == old @held
  claim never panics except [out_of_room]

  proof holders_are_counted(@held)
  @slots.release(@default)
  @default = @slots.add(text)
  @latest = proof_only(Held { ticket: @default, bytes: text.bytes })
}

pub inline fn Texts.text(self, _id: u32, ticket: Ticket) -> Str {
  proved require @held[_id].ticket == ticket
  claim result.bytes == @held[_id].bytes
  claim never panics

  @slots.text(ticket)
}

pub inline fn Texts.is_shared(self, _id: u32, ticket: Ticket) -> Bool {
  proved require @held[_id].ticket == ticket
  claim never panics

  @slots.is_shared(ticket)
}

// Gives a row a text in place of the one that it had, and returns its new ticket.
pub inline fn Texts.put(edit self, id: u32, was: Ticket, text: Str) -> Ticket {
  proved require @held[id].ticket == was and text.size <= max_long
  claim gives(old self, self, id, Held { ticket: result, bytes: text.bytes })
  claim never panics except [out_of_room]

  ticket = @slots.add(text)
  spec now = Held { ticket, bytes: text.bytes }
  proof {
    one_holder_changes(@held, id, now)
    holders_are_counted(@held.with_item_at(id, now))
  }

  @slots.release(was)
  @held = proof_only(@held.with_item_at(id, now))
  ticket
}

// Counts a new row's copy of the default's ticket.
pub inline fn Texts.give_default(edit self, id: u32) {
  proved require @held[id] == @first
  claim gives(old self, self, id, @latest)
  claim never panics

  proof one_holder_changes(@held, id, @latest)
  @slots.share(@default)
  @held = proof_only(@held.with_item_at(id, @latest))
}

// Gives a row that's being loaded a text that's stored already.
pub inline fn Texts.give_stored(edit self, id: u32, ticket: Ticket) {
  spec now = Held { ticket, bytes: (old @slots).content(ticket) else [] }

  proved require @held[id] == @first and @slots.content(ticket) is not none
  claim gives(old self, self, id, now)
  claim never panics

  proof one_holder_changes(@held, id, now)
  @slots.share(ticket)
  @held = proof_only(@held.with_item_at(id, now))
}

// Takes back the ticket of a row that's removed.
pub inline fn Texts.release(edit self, id: u32, was: Ticket) {
  proved require @held[id].ticket == was
  claim gives(old self, self, id, @first)
  claim never panics

  proof {
    one_holder_changes(@held, id, @first)
    holders_are_counted(@held.with_item_at(id, @first))
  }

  @slots.release(was)
  @held = proof_only(@held.with_item_at(id, @first))
}

pub fn Texts.into_dropped(take self) -> Dropped { @slots.into_dropped() }

pub spec fn keeps_first_defaults(before: [Texts], after: [Texts]) -> Bool {
  after.size == before.size
    and every column in 0..before.size { after[column].first == before[column].first }
}

// In every field, the defaults are as they were.
pub spec fn keeps_defaults(before: [Texts], after: [Texts]) -> Bool {
  after.size == before.size and every column in 0..before.size {
    after[column].first == before[column].first and after[column].latest == before[column].latest
  }
}

// So is this row's text.
pub spec fn keeps_row(before: [Texts], after: [Texts], id: u32) -> Bool {
  after.size == before.size
    and every column in 0..before.size { after[column].held[id] == before[column].held[id] }
}

// No text has changed, unless it's this row's.
pub spec fn keeps_others(before: [Texts], after: [Texts], id: u32) -> Bool {
  keeps_defaults(before, after)
    and every other: u32 { other == id or keeps_row(before, after, other) }
}

pub spec fn has_no_texts(texts: [Texts], id: u32) -> Bool {
  every each in texts { each.held[id] == each.first }
}
