// The progress that twins share: which of their map's chunks are in the rack, and which to fetch.
import ./chunks { chunk_size }
import ./jobs { Edition }
import ./rack { Shelf }
import ./steps { Action, Outcome, Setback, Step, is_due, next_setback }

// It's `copying` as soon as the rack is known to have the whole map.
pub type Phase = unsearched | fetching | copying(Shelf) | given_up(reason: Text)

// A map that's wrong twice is probably wrong at the source, and the connection is too slow to
// waste.
const max_damaged_copies = 2

// Fewer failures in a row than this are taken for lost requests, which mustn't cost a crew its
// share. One break in the connection loses every request that's in flight.
const failures_in_an_outage = 8

pub type Download {
  pub readonly edition: Edition,
  pub readonly phase: Phase = :unsearched,
  pub readonly saved: Set<Int> = Set(),
  shelves: List<Shelf> = [],             // where the saved chunks are
  passed_over: List<Shelf> = [],         // shelves whose file couldn't be copied
  pub readonly has_begun: Bool = false,  // It's too late to look for a copy.
  first_missing: Size = 0,
  damaged_copies: Size = 0,
  losses: Size = 0,                                  // how often saved chunks have gone missing
  pub readonly setbacks: Map<Int, Setback> = Map(),  // by chunk
  failures: Size = 0,                                // in a row, of any of its chunks
}
  claim not @saved.has(@first_missing) and every chunk in 0..@first_missing { @saved.has(chunk) }

pub fn Download.new(edition: Edition) -> Download {
  claim result.edition == edition and result.is_fresh()

  Download { edition }
}

// It knows nothing of the rack, and nothing has gone wrong for it.
pub spec fn Download.is_fresh(self) -> Bool {
  @phase is :unsearched and @saved.is_empty() and @has_all_attempts()
}

pub spec fn Download.has_all_attempts(self) -> Bool {
  @damaged_copies == 0 and @losses == 0 and @failures == 0 and @setbacks.is_empty()
}

// It's what a new emergency twin makes of `prior`. One that was given up on finds its chunks on the
// disk. One that's failing stays in its phase, so its requests aren't cut off.
pub spec fn Download.is_revival_of(self, prior: Download) -> Bool {
  @edition == prior.edition
    and if prior.phase is :given_up(_) {
      @is_fresh()
    } else if prior.setbacks.is_empty() {
      identical(self, prior)
    } else {
      @has_all_attempts() and @phase == prior.phase and identical(@saved, prior.saved)
    }
}

pub fn Download.revive(edit self) {
  claim @is_revival_of(old self)

  if @phase is :given_up(_) {
    self = Download(@edition)
  } else if not @setbacks.is_empty() {
    (@setbacks, @failures, @damaged_copies, @losses) = (Map(), 0, 0, 0)
  }
}

// The chunk is part of the map, and is neither saved nor on its way for any twin.
pub spec fn Download.needs(self, chunk: Int, running: [Step]) -> Bool {
  0 <= chunk * chunk_size < @edition.size
    and not @saved.has(chunk)
    and every step in running { step.edition != @edition or step.action != :fetch(chunk) }
}

// No twin has a step running.
pub fn Download.is_idle(self, running: [Step]) -> Bool {
  claim result == every step in running { step.edition != @edition }

  running.all(step => step.edition != @edition)
}

pub spec fn Download.has_chunks_before(self, end: Int) -> Bool {
  every chunk in 0..end { @saved.has(chunk) }
}

// After eight failures in a row, a download tries nothing but its first missing chunk.
pub spec fn Download.may_fetch(self, chunk: Int, running: [Step], now: MonotonicTime) -> Bool {
  @needs(chunk, running)
    and is_due(@setbacks.get(chunk), now)
    and (@failures < 8 or (@is_idle(running) and @has_chunks_before(chunk)))
}

// There's a chunk to fetch, and nothing holds it back.
pub spec fn Download.can_fetch(self, running: [Step], now: MonotonicTime) -> Bool {
  @phase is :fetching
    and any chunk in 0..chunks.count(@edition.size) { @may_fetch(chunk, running, now) }
}

// `running` has the steps that are under way, for every map.
pub fn Download.next_chunk(self, running: [Step], now: MonotonicTime) -> Int? {
  claim (result is not none) == @can_fetch(running, now)
  claim if result is some(chunk) { @phase is :fetching and @may_fetch(chunk, running, now) }

  count = chunks.count(@edition.size)
  if @phase is not :fetching or @first_missing >= count { return none }

  // Trying one chunk is enough to see when an outage ends, and leaves the workers to healthy maps.
  if @failures >= failures_in_an_outage {
    is_time = @is_idle(running) and is_due(@setbacks.get(@first_missing), now)
    return if is_time { @first_missing } else { none }
  }

  for chunk in @first_missing..count {
    if @saved.has(chunk) or not is_due(@setbacks.get(chunk), now) { continue }
    is_running = running.any(step => step.action == :fetch(chunk) and step.edition == @edition)
    if not is_running { return chunk }
  }

  none
}

// Returns `forever` if no chunk is waiting for its retry.
pub fn Download.time_to_next_retry(self, now: MonotonicTime) -> Duration {
  claim result > 0s
  claim result == forever or any _, setback in @setbacks { result == setback.retry_at - now }
  claim every _, setback in @setbacks {
    if now < setback.retry_at { result <= setback.retry_at - now }
  }

  var soonest = forever
  for _, setback in @setbacks {
    if now < setback.retry_at { soonest = min(soonest, setback.retry_at - now) }
  }

  soonest
}

pub spec fn Download.has_disk_work(self) -> Bool {
  @phase is :unsearched | :copying(_)
    or (@phase is :fetching and @has_chunks_before(chunks.count(@edition.size)))
}

// What a twin that lacks the map has to do on the disk, once it's the only one at work.
pub fn Download.disk_work(self) -> Action? {
  claim (result is not none) == @has_disk_work()
  claim result is not some(:inspect | :fetch(_))

  // A map is only published from its chunks once they're all saved.
  claim if result is some(:publish(:chunks(_))) { @has_chunks_before(chunks.count(@edition.size)) }

  match @phase {
    :unsearched => :search(@passed_over)
    :copying(shelf) => :publish(:file(shelf))
    :fetching if @first_missing >= chunks.count(@edition.size) => :publish(:chunks(@shelves))
    :fetching | :given_up(_) => none
  }
}

// A step may end after the download has moved on, and its outcome is then of no use.
pub fn Download.is_waiting_for(self, step: Step) -> Bool {
  claim result
    == (step.edition == @edition
      and step.action is not :inspect
      and @phase == match step.action {
        :search(_) => Phase.unsearched
        :publish(:file(shelf)) => Phase.copying(shelf)
        else => Phase.fetching
      })

  step.edition == @edition and match step.action {
    :inspect => false
    :search(_) => @phase is :unsearched
    :fetch(_) | :publish(:chunks(_)) => @phase is :fetching
    :publish(:file(shelf)) => @phase == :copying(shelf)
  }
}

pub fn Download.finish(
  edit self,
  step: Step,
  outcome: Outcome,
  now: MonotonicTime,
  max_attempts: Int,
) {
  claim @edition == old @edition

  // Once one twin has the map, the others copy it, however the download stood.
  claim if outcome is :map_ready and step.edition == @edition {
    @phase == :copying(:tablet(step.target.tablet))
  } else if not (old self).is_waiting_for(step) {
    identical(self, old self)
  }

  // Trouble with a tablet costs the twins' download nothing.
  claim if outcome is :failed(_) and step.action is not :fetch(_) { identical(self, old self) }

  // Only the disk's own word makes it forget a chunk.
  claim outcome is :found_chunks(_) | :damaged | :lost_chunks(_) or @saved.has_all(old @saved)

  // A chunk is only taken for saved once the disk has it.
  claim every chunk in @saved {
    (old @saved).has(chunk)
      or (outcome is :found_chunks(found) and found.chunks.has(chunk))
      or (outcome is :saved_chunk(_) and step.action == :fetch(chunk))
  }

  claim if (old self).is_waiting_for(step) {
    match outcome {
      :found_chunks(found) =>
        @phase is :fetching and identical(@saved, found.chunks) and not @has_begun
      // A good attempt ends its own run of failures, and the download's.
      :saved_chunk(_) => @phase == old @phase
        and if step.action is :fetch(chunk) {
          @saved.has(chunk) and @failures == 0 and not @setbacks.has(chunk)
        }
      // The second try at the checksum has nothing from the first, and there's no third.
      :damaged => @saved.is_empty()
        and @shelves.is_empty()
        and not @has_begun
        and @damaged_copies == old @damaged_copies + 1
        and if @damaged_copies < 2 { @phase == old @phase } else { @phase is :given_up(_) }
      :lost_chunks(lost) => @damaged_copies == old @damaged_copies
        and every chunk in old @saved { @saved.has(chunk) != lost.has(chunk) }
      // An emergency, a stop or a busy server is no fault of the download's.
      :interrupted | :server_busy =>
        @phase == old @phase and @failures == old @failures and identical(@setbacks, old @setbacks)
      :failed(reason) => if step.action is :fetch(chunk) {
        if next_setback((old @setbacks).get(chunk), now, max_attempts) is some(setback) {
          @phase == old @phase
            and @failures == old @failures + 1
            and @setbacks.get(chunk) == setback
        } else {
          @phase == :given_up(reason)
        }
      }
      :found_copy(shelf) => @phase == :copying(shelf)
      :new_chunks => @phase is :unsearched
      // A file that can't be copied is passed over, and uses up no try at the checksum.
      :bad_copy => if old @phase is :copying(shelf) {
        @phase is :unsearched and @passed_over.has(shelf) and @damaged_copies == old @damaged_copies
      }
      :map_missing | :map_ready => true
    }
  }

  // A chunk that fails makes no other wait, and good chunks can't hide one that always fails.
  claim @phase is :given_up(_) or every other: Int {
    step.action == :fetch(other) or @setbacks.get(other) == (old @setbacks).get(other)
  }

  if outcome is :map_ready and step.edition == @edition {
    @phase = :copying(:tablet(step.target.tablet))
    @passed_over.retain(shelf => shelf != :tablet(step.target.tablet))
  }

  if not @is_waiting_for(step) { return }
  if step.action is :fetch(_) and outcome is :saved_chunk(_) | :failed(_) { @has_begun = true }
  match outcome {
    :found_chunks(found) => {
      (@phase, @saved, @first_missing) = (:fetching, found.chunks, 0)
      (@shelves, @passed_over, @has_begun) = (found.shelves, [], false)
    }
    :new_chunks => @phase = :unsearched
    :saved_chunk(shelf) => if step.action is :fetch(chunk) {
      @saved.add(chunk)
      @shelves.push_unique(shelf)
      @failures = 0
      _ = @setbacks.swap_remove(chunk)
    }
    :found_copy(shelf) => @phase = :copying(shelf)
    :bad_copy => if @phase is :copying(shelf) {
      @passed_over.push(shelf)
      @phase = :unsearched
    }
    :damaged => @start_over()
    :lost_chunks(lost) => @forget(lost, max_attempts)
    :failed(reason) => if step.action is :fetch(chunk) {
      @count_failure(chunk, reason, now, max_attempts)
    }
    :map_missing | :map_ready | :interrupted | :server_busy => {}
  }

  while @saved.has(@first_missing) { @first_missing += 1 }
}

fn Download.count_failure(
  edit self,
  chunk: Int,
  reason: Str,
  now: MonotonicTime,
  max_attempts: Int,
) {
  @failures += 1
  if next_setback(@setbacks.get(chunk), now, max_attempts) is some(setback) {
    @setbacks[chunk] = setback
  } else {
    (@phase, @setbacks) = (:given_up(reason), Map())
  }
}

// It doesn't look for chunks again, since a tablet may not have let go of its wrong ones.
fn Download.start_over(edit self) {
  (@saved, @shelves, @first_missing, @has_begun) = (Set(), [], 0, false)
  @damaged_copies += 1
  if @damaged_copies >= max_damaged_copies {
    @phase = :given_up("its chunks don't match its checksum")
  }
}

// A tablet that leaves with some chunks doesn't use up a try at the checksum. But a disk that keeps
// losing them mustn't keep the run going forever.
fn Download.forget(edit self, lost: Set<Int>, max_attempts: Int) {
  (@saved, @first_missing) = (@saved.difference(lost), 0)
  while @saved.has(@first_missing) { @first_missing += 1 }
  @losses += 1
  if @losses > max_attempts { @phase = :given_up("its saved chunks keep going missing") }
}
