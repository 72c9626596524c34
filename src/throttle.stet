// How many requests the map server is sent at once. That's --parallel, unless it says it's busy.

// A server that stays busy refuses about one request for this many chunks.
const chunks_before_rise = 8

pub type Throttle {
  pub readonly parallel: Int,
  pub readonly limit: Int,
  arrivals: Size = 0,  // since the limit was last lowered

  // The requests in flight have had company. If not, there's just one, which has been alone.
  pub readonly is_crowded: Bool = false,
}
  claim 1 <= @limit <= @parallel

pub fn Throttle.new(parallel: Int) -> Throttle {
  require parallel >= 1
  claim result.parallel == parallel and result.limit == parallel

  Throttle { parallel, limit: parallel }
}

// Here and below, `others` is the number of other requests in flight.
pub fn Throttle.note_request(edit self, others: Int) {
  claim @is_crowded == (others > 0) and @limit == old @limit and @parallel == old @parallel

  @is_crowded = others > 0
}

// The server has answered 503 or 429. Returns whether that may be the run's own doing.
pub fn Throttle.note_busy(edit self, others: Int) -> Bool {
  claim result == @is_crowded and @is_crowded == old @is_crowded and @parallel == old @parallel

  // Each answer that's excused brings the run closer to sending the request alone.
  claim if result { @limit == 1 or (@limit < old @limit and @limit <= others) }

  if not @is_crowded { return false }
  (@limit, @arrivals) = (max(min(@limit - 1, others), 1), 0)
  true
}

pub fn Throttle.note_arrival(edit self) {
  claim @parallel == old @parallel and @limit >= old @limit
  claim if @arrivals >= 8 and old @limit < @parallel { @limit == old @limit + 1 }
  claim @arrivals == old @arrivals + 1

  @arrivals += 1
  if @arrivals >= chunks_before_rise { @rise() }
}

// No chunk can arrive while stalled requests have all the places, so they mustn't keep those few.
pub fn Throttle.note_timeout(edit self) { @rise() }

fn Throttle.rise(edit self) { @limit = min(@limit + 1, @parallel) }
