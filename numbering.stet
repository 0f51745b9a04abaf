// The numbers that a save gives to shared texts, found by where each text is stored. There may be
// one for every other row, so they take just 8 bytes each, where a Map would take five times that.

const group_size = 64

// A `Size?` would take a byte more.
pub const no_number = -1

// For 64 places, this has a bit for each whose text is shared. Their numbers lie side by side.
data Group { shared: u64, start: Size }

pub type Numbering { groups: List<Group>, numbers: List<Int> }
  claim every group in @groups { group.start + group.shared.count_ones() <= @numbers.size }

// `holders` counts the holders of the text in each place. No text has a number yet.
pub fn Numbering.of(holders: [u16]) -> Numbering {
  claim never panics

  var groups = List<Group>(), total: Size = 0
  for counts in holders.chunks(group_size) {
    var shared: u64 = 0
    for at, count in counts { shared |= u64(Int(count > 1)) << at }
    groups.push(Group { shared, start: total })
    total += shared.count_ones()
  }

  Numbering { groups, numbers: List.filled(total, no_number) }
}

// Finds where the number of the text in this place is kept, if that text is shared.
pub fn Numbering.number_at(self, place: Size) -> edit Int? {
  group = try @groups.get(place / group_size)
  rank = try rank_of(group.shared, place % group_size)
  @numbers[group.start + rank]
}

// If a word has this bit, returns how many it has above it.
inline fn rank_of(word: u64, at: Size) -> Size? {
  require at < group_size

  claim if result is some(rank) { rank < word.count_ones() }

  if (word >> at) & 1 == 0 { return none }
  prove 0 < (word >> at).count_ones() <= word.count_ones() by bits
  (word >> at).count_ones() - 1
}
