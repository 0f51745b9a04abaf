// The texts of one field. A row holds only a ticket for its text, so an empty text takes no room
// here, and an upgrade moves no text.

import ./slots { Dropped, Slots, Ticket }

pub type Texts {
  pub slots: Slots,
  pub readonly first_default: Ticket,
  pub readonly default: Ticket,
}

// The first default is pinned, so that upgrades can copy its ticket without counting.
pub fn Texts.new(first_default: Str = "") -> Texts {
  var stored = Slots.new()
  ticket = stored.add(first_default)
  stored.pin(ticket)
  Texts { slots: stored, first_default: ticket, default: ticket }
}

pub fn Texts.set_default(edit self, text: Str) {
  @slots.release(@default)
  @default = @slots.add(text)
}

pub fn Texts.into_dropped(take self) -> Dropped { @slots.into_dropped() }
