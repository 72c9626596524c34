// Returns the bytes that each crew gets in this many turns.
fn serve(edit shares: [Share], wants: [Length?], turns: Int) -> List<Int> {
  var bytes = List.filled(shares.size, 0)
  for _ in 0..turns {
    turn = take_turn(edit shares, wants) else break
    bytes[turn.crew] += wants[turn.crew] else panic("a crew that isn't waiting got a turn")
  }

  bytes
}

test "crews get chunks by weight" {
  var shares = [Share { weight: 1 }, Share { weight: 2 }, Share { weight: 5 }]
  expect serve(edit shares, [chunk_size, chunk_size, chunk_size], 80)
    == [10 * chunk_size, 20 * chunk_size, 50 * chunk_size]
}

test "it's bytes that are shared, and not requests" {
  var shares = [Share { weight: 1 }, Share { weight: 1 }]
  expect serve(edit shares, [64_000, 1000], 130) == [128_000, 128_000]
}

test "the lightest crew is served at the start, and again when its share is due" {
  var shares = [Share { weight: max_weight }, Share { weight: 1 }]
  expect serve(edit shares, [chunk_size, chunk_size], 2) == [chunk_size, chunk_size]
  expect serve(edit shares, [chunk_size, chunk_size], max_weight + 1)[1] == chunk_size
}

test "a crew that was idle has saved nothing up" {
  var shares = [Share { weight: 1 }, Share { weight: 1 }]
  expect serve(edit shares, [chunk_size, none], 100) == [100 * chunk_size, 0]
  expect serve(edit shares, [chunk_size, chunk_size], 10) == [5 * chunk_size, 5 * chunk_size]
}
