// The pieces of work that the schedule hands out, and how they can end.
import ./chunk_files { Stock }
import ./jobs { Edition, Target }
import ./joining { Source }
import ./rack { Shelf }
import ./retries

// A job looks at its own tablet. If that lacks the map, one twin searches the rack. Unless that
// has it whole, they all fetch the chunks that are missing. Then each publishes it on its tablet.
pub type Action = inspect | search(passed_over: List<Shelf>) | fetch(chunk: Int) | publish(Source)

// A fetch belongs to the twins' download, and `target` only says whose turn it was. Any other step
// is that job's own.
pub data Step { target: Target, edition: Edition, place: Text, action: Action }

pub spec fn Step.fetches(self, edition: Edition, chunk: Int) -> Bool {
  @edition == edition and @action == :fetch(chunk)
}

pub type Outcome =
  | map_missing
  | found_copy(Shelf)
  | found_chunks(Stock)
  | new_chunks  // A file has been saved as chunks since the search.
  | saved_chunk(Shelf)
  | map_ready
  | damaged
  | bad_copy
  | lost_chunks(Set<Int>)
  | failed(reason: Text)
  | interrupted  // It was cut off by an emergency, a change to the list or a stop.
  // The server refused it, and may only have been busy with the run's other requests.
  | server_busy

// Something has failed this many times in a row, and isn't to be tried again before this time.
pub data Setback { failures: Size, retry_at: MonotonicTime }

// Counts one more failure. Returns none if that was the last attempt.
pub fn next_setback(last: Setback?, now: MonotonicTime, max_attempts: Int) -> Setback? {
  // Each attempt that fails leads to the next wait, until the attempts run out.
  claim (result is not none) == ((last?.failures else 0) + 1 < max_attempts)
  claim if result is some(next) {
    next.failures == (last?.failures else 0) + 1
      and next.retry_at == now + retries.wait_after(next.failures)
  }

  failures = (last?.failures else 0) + 1
  if failures >= max_attempts { return none }
  Setback { failures, retry_at: now + retries.wait_after(failures) }
}

// What has failed has to sit out its wait.
pub fn is_due(setback: Setback?, now: MonotonicTime) -> Bool {
  claim result == not (setback is some(last) and now < last.retry_at)

  last = setback else return true
  last.retry_at <= now
}
