// A crew pays for a chunk when it gets its turn. If the request is then cut off or finds the server
// busy, the chunk is owed that turn: it's asked for again ahead of any new one, and for nothing.
import ./jobs { Edition }
import ./steps { Outcome }

// A turn whose request is in flight, or has come to nothing. Owed turns go in order of number.
data Turn { number: Size? = none, is_owed: Bool = false }

pub type Line {
  turns: Map<Edition, Map<Int, Turn>> = Map(),  // by map, and then by chunk

  // Turns only get numbers once the server has been busy, and a refused one with none is lost. The
  // first crew to search the rack may take every worker, and all those refused requests would
  // otherwise keep the other crews waiting.
  has_been_busy: Bool = false,
  next_number: Size = 0,
}

pub fn Line.new() -> Line { Line {} }

fn Line.turn_of(self, edition: Edition, chunk: Int) -> Turn? {
  try (try @turns.get(edition)).get(chunk)
}

pub fn Line.is_owed(self, edition: Edition, chunk: Int) -> Bool {
  @turn_of(edition, chunk) is some(turn) and turn.is_owed
}

// A turn with no number comes after all that have one.
pub fn Line.place_of(self, edition: Edition, chunk: Int) -> Size {
  @turn_of(edition, chunk)?.number else @next_number
}

pub fn Line.note_busy(edit self) {
  claim identical(self, Line { ..old self, has_been_busy: true })

  @has_been_busy = true
}

pub fn Line.note_request(edit self, edition: Edition, chunk: Int) {
  claim every map: Edition {
    every other: Int {
      @is_owed(map, other) == ((old self).is_owed(map, other) and (map, other) != (edition, chunk))
    }
  }

  edit turn = @turns.get_or_insert(edition, Map()).get_or_insert(chunk, Turn {})
  turn.is_owed = false
  if @has_been_busy and turn.number is none {
    turn.number = @next_number
    @next_number += 1
  }
}

// Says whether a request that ends in this way leaves its turn unused.
pub fn Line.keeps_turn(self, edition: Edition, chunk: Int, outcome: Outcome) -> Bool {
  claim if result { outcome is :interrupted | :server_busy }
  claim if outcome is :interrupted { result }

  outcome is :interrupted
    or (outcome is :server_busy and @turn_of(edition, chunk)?.number is not none)
}

pub fn Line.owe(edit self, edition: Edition, chunk: Int) {
  claim every map: Edition {
    every other: Int {
      @is_owed(map, other) == ((old self).is_owed(map, other) or (map, other) == (edition, chunk))
    }
  }

  @turns.get_or_insert(edition, Map()).get_or_insert(chunk, Turn {}).is_owed = true
}

pub fn Line.end_turn(edit self, edition: Edition, chunk: Int) {
  claim every map: Edition {
    every other: Int {
      @is_owed(map, other) == ((old self).is_owed(map, other) and (map, other) != (edition, chunk))
    }
  }

  edit turns = @turns.get(edition) else return
  _ = turns.swap_remove(chunk)
  if turns.is_empty() { _ = @turns.swap_remove(edition) }
}

// These maps' downloads start afresh, so they're owed nothing.
pub fn Line.write_off(edit self, editions: [Edition]) {
  claim every map: Edition {
    every chunk: Int {
      @is_owed(map, chunk) == ((old self).is_owed(map, chunk) and not editions.has(map))
    }
  }

  for at, edition in editions {
    invariant every map: Edition {
      every chunk: Int {
        @is_owed(map, chunk) == ((old self).is_owed(map, chunk) and not editions[..at].has(map))
      }
    }

    if edit @turns.get(edition) is some(turns) { owe_none(edit turns) }
  }
}

fn owe_none(edit turns: Map<Int, Turn>) {
  claim every _, turn in turns { not turn.is_owed }

  for _, edit turn in turns { turn.is_owed = false }
}

pub fn Line.editions(self) -> List<Edition> { @turns.keys() }
