// Shares the connection among crews by weight, as a deficit round robin does. In each round, every
// crew earns as many bytes as its weight. A crew is served once it has earned back what it has had.
import ./chunks { Length, chunk_size }
import ./jobs { Weight, max_weight }

const max_lead = chunk_size + max_weight

// The bytes that a crew has had and not yet earned. It's never negative, so a crew that has been
// idle has nothing saved up with which to shut the others out.
pub type Lead = Int where 0 <= it < max_lead

pub data Share { weight: Weight, lead: Lead = 0 }

// `rounds` went by before it was this crew's turn.
pub data Turn { crew: Size, rounds: Size }

// Chooses who gets the next chunk, and charges them for it. `wants` has the length of each crew's
// next chunk, or none if the crew has nothing waiting.
pub fn take_turn(edit shares: [Share], wants: [Length?]) -> Turn? {
  require wants.size == shares.size

  // The connection never idles while a crew is waiting.
  claim (result is none) == every want in wants { want is none }
  claim if result is some(turn) { turn.crew < wants.size and wants[turn.crew] is not none }
  claim every crew in 0..shares.size { shares[crew].weight == (old shares)[crew].weight }

  // Every waiting crew earns by its weight, and only the chosen one pays.
  claim if result is some(turn) {
    every crew in 0..shares.size {
      if wants[crew] is some(length) {
        shares[crew].lead
          == (old shares)[crew].lead
            - turn.rounds * shares[crew].weight
            + if crew == turn.crew { length } else { 0 }
      }
    }
  }

  turn = try soonest_turn(shares, wants)
  for edit share in shares { share.lead = max(share.lead - turn.rounds * share.weight, 0) }
  shares[turn.crew].lead += wants[turn.crew] else panic("the chosen crew is waiting")
  turn
}

fn soonest_turn(shares: [Share], wants: [Length?]) -> Turn? {
  require wants.size == shares.size
  claim (result is none) == every want in wants { want is none }

  // The chosen crew has less than a round's earnings left to make up, and no waiting crew is
  // overdue.
  claim if result is some(turn) {
    turn.crew < shares.size
      and wants[turn.crew] is not none
      and turn.rounds == shares[turn.crew].lead / shares[turn.crew].weight
      and every crew in 0..shares.size {
        wants[crew] is none or turn.rounds * shares[crew].weight <= shares[crew].lead
      }
  }

  var soonest: Turn? = none
  for crew, share in shares {
    if wants[crew] is none { continue }
    rounds = share.lead / share.weight
    if soonest is some(turn) and turn.rounds <= rounds { continue }
    soonest = Turn { crew, rounds }
  }

  soonest
}

// Only the proof uses this. Take any stretch of turns, however long, throughout which two crews are
// waiting while others come and go. Each of the two gets its weight times the same number of
// rounds, to within 76 KB. So their bytes are in proportion, and neither can be passed over
// forever.
pub fn bytes_follow_weights(
  take shares: List<Share>,
  stretch: [List<Length?>],
  a: Size,
  b: Size,
) -> Bool {
  require a < shares.size and b < shares.size
  require every wants in stretch {
    wants.size == shares.size and wants[a] is not none and wants[b] is not none
  }

  claim result

  (first_a, first_b) = (shares[a], shares[b])
  var rounds = 0, bytes_a = 0, bytes_b = 0
  for wants in stretch {
    invariant bytes_a == rounds * first_a.weight + shares[a].lead - first_a.lead
    invariant bytes_b == rounds * first_b.weight + shares[b].lead - first_b.lead

    turn = take_turn(edit shares, wants) else return false
    length = wants[turn.crew] else return false
    rounds += turn.rounds
    if turn.crew == a { bytes_a += length }
    if turn.crew == b { bytes_b += length }
  }

  (bytes_a - rounds * first_a.weight).abs() < 76_000
    and (bytes_b - rounds * first_b.weight).abs() < 76_000
}
