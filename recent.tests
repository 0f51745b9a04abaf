test "any one byte tells two texts apart" {
  for size in 1..=40 {
    plain = List.filled(size, u8('a'))
    expect are_equal(plain, plain)
    for at in 0..size {
      var changed = copy plain
      changed[at] = 'b'
      expect not are_equal(plain, changed) and hash_of(plain) != hash_of(changed)
    }
  }
}

test "nearly all of many similar texts are remembered, once it has grown" {
  var recent = Recent.new(), missed = 0
  for _ in 0..3 {
    missed = 0
    for place in 0..3000 {
      hash = hash_of("SKU-{place.zero_pad(8)}")
      if recent.find(hash, guess => guess == place) is none {
        recent.add(hash, u32(place))
        missed += 1
      }
    }
  }

  expect missed < 10
}

test "texts that all have one hash take few guesses, and the latest is found" {
  var recent = Recent.new(), guesses = 0
  for place in 0..1000 { recent.add(7, u32(place)) }
  expect recent.find(7, guess => guess == 999) == 999
  expect recent.find(7, _ => {
    guesses += 1
    false
  }) is none

  expect guesses == ways
}
