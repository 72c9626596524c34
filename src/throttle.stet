// How many requests the map server is sent at once. That's --parallel, unless it says it's busy.
import ./jobs { Edition }

// A server that stays busy refuses about one request for this many chunks.
const chunks_before_rise = 8

pub data Request { edition: Edition, chunk: Int }

pub type Throttle {
  pub readonly parallel: Int,
  pub readonly limit: Int,
  arrivals: Size = 0,  // since the limit was last lowered

  // The requests in flight have had company. If not, there's just one, which has been alone.
  pub readonly is_crowded: Bool = false,

  // When each request that's in flight or owed was first sent, as a count of those before it. The
  // line only forms once the server has been busy. The first crew to search the rack may take every
  // worker, and all those refused requests would otherwise keep the other crews waiting.
  has_been_busy: Bool = false,
  line: Map<Request, Size> = Map(),
  sent: Size = 0,
}
  claim 1 <= @limit <= @parallel

pub fn Throttle.new(parallel: Int) -> Throttle {
  require parallel >= 1
  claim result.parallel == parallel and result.limit == parallel

  Throttle { parallel, limit: parallel }
}

// Here and below, `others` is the number of other requests in flight.
pub fn Throttle.note_request(edit self, request: Request, others: Int) {
  claim @is_crowded == (others > 0) and @limit == old @limit and @parallel == old @parallel

  @is_crowded = others > 0
  if @has_been_busy { _ = @line.get_or_insert(request, @sent) }
  @sent += 1
}

// The request won't be repeated in the same turn.
pub fn Throttle.note_end(edit self, request: Request) {
  claim identical(self, Throttle { ..old self, line: @line })

  _ = @line.swap_remove(request)
}

pub fn Throttle.is_in_line(self, request: Request) -> Bool { @line.has(request) }

pub fn Throttle.place_in_line(self, request: Request) -> Size { @line.get(request) else @sent }

// The server has answered 503 or 429. Returns whether that may be the run's own doing.
pub fn Throttle.note_busy(edit self, others: Int) -> Bool {
  claim result == @is_crowded and @is_crowded == old @is_crowded and @parallel == old @parallel

  // Each answer that's excused brings the run closer to sending the request alone.
  claim if result { @limit == 1 or (@limit < old @limit and @limit <= others) }

  if not @is_crowded { return false }
  (@limit, @arrivals, @has_been_busy) = (max(min(@limit - 1, others), 1), 0, true)
  true
}

pub fn Throttle.note_arrival(edit self) {
  claim @parallel == old @parallel and @limit >= old @limit
  claim if @arrivals >= 8 and old @limit < @parallel { @limit == old @limit + 1 }
  claim @arrivals == old @arrivals + 1

  @arrivals += 1
  if @arrivals >= chunks_before_rise { @rise() }
}

// No chunk can arrive while stalled requests have all the places, so they mustn't keep those few.
pub fn Throttle.note_timeout(edit self) { @rise() }

fn Throttle.rise(edit self) { @limit = min(@limit + 1, @parallel) }
