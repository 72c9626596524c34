// One job's progress, and what it needs next.
import ./chunks { chunk_size }
import ./jobs { Edition, Job, Target }
import ./rack { Shelf, Stock }
import ./retries

pub type Phase = unchecked | fetching | ready | given_up(reason: Text)

// A job looks at what the tablet has, fetches the chunks that are missing, and publishes the map.
pub type Action = inspect | fetch(chunk: Int) | publish(List<Shelf>)

pub data Step { target: Target, edition: Edition, place: Text, action: Action }

// An action has failed this many times in a row, and isn't to be tried again before this time.
pub data Setback { failures: Size, retry_at: MonotonicTime }

pub type Outcome =
  | found_chunks(Stock)
  | saved_chunk(Shelf)
  | map_ready
  | damaged
  | lost_chunks(Set<Int>)
  | failed(reason: Text)
  | interrupted

// A map that's wrong twice is probably wrong at the source, and the connection is too slow to
// waste.
const max_damaged_copies = 2

// Fewer failures in a row than this are taken for lost requests, which mustn't cost a crew its
// share. One break in the connection loses every request that's in flight.
const failures_in_an_outage = 8

pub type Download {
  pub readonly job: Job,
  pub readonly edition: Edition,
  pub readonly place: Text,
  pub readonly phase: Phase = :unchecked,
  pub readonly saved: Set<Int> = Set(),
  shelves: List<Shelf> = [],  // where the saved chunks are
  first_missing: Size = 0,
  damaged_copies: Size = 0,
  losses: Size = 0,                        // how often saved chunks have gone missing
  pub readonly cut_off: Set<Int> = Set(),  // chunks that were interrupted, and are still owed
  pub readonly setbacks: Map<Action, Setback> = Map(),
  failures: Size = 0,  // in a row, of any of its steps
}
  claim @edition == @job.target.edition() and @place == @job.target.place()
  claim not @saved.has(@first_missing) and every chunk in 0..@first_missing { @saved.has(chunk) }

pub fn Download.new(job: Job) -> Download {
  claim result.job == job and result.is_fresh()

  Download { job, edition: job.target.edition(), place: job.target.place() }
}

// It knows nothing of the tablet, and may look at once.
pub spec fn Download.is_fresh(self) -> Bool {
  @phase is :unchecked
    and @saved.is_empty()
    and @damaged_copies == 0
    and @cut_off.is_empty()
    and @failures == 0
    and @setbacks.is_empty()
}

// It's for the same map as `prior`, and has all of its progress.
pub spec fn Download.continues(self, prior: Download) -> Bool {
  @job.target == prior.job.target and identical(self, Download { ..prior, job: @job })
}

// It's failing, and `job` makes it an emergency.
pub spec fn Download.is_revived_by(self, job: Job) -> Bool {
  job.is_emergency
    and not @job.is_emergency
    and (not @setbacks.is_empty() or @phase is :given_up(_))
}

// Takes in the job that a newer list has for the same place.
pub fn Download.relist(edit self, job: Job) {
  // The list has the last word on everything about a job, such as whether it's an emergency.
  claim @job == job

  // Nothing carries over to a map that differs in any way, even under the same revision name.
  claim if job.target != old @job.target { @is_fresh() }

  // The same map keeps all its progress, unless it's a failing job that has become an emergency.
  claim if job.target == old @job.target {
    if (old self).is_revived_by(job) { @is_fresh() } else { @continues(old self) }
  }

  // A failing job that becomes an emergency is tried at once. It finds its chunks on the disk.
  is_promoted = job.is_emergency and not @job.is_emergency
  is_failing = not @setbacks.is_empty() or @phase is :given_up(_)
  if job.target != @job.target or (is_promoted and is_failing) {
    self = Download(job)
  } else {
    @job = job
  }
}

pub fn Download.is_finished(self) -> Bool { @phase is :ready | :given_up(_) }

// The chunk is part of the map, and is neither saved nor on its way.
pub spec fn Download.needs(self, chunk: Int, running: [Step]) -> Bool {
  0 <= chunk * chunk_size < @job.target.size
    and not @saved.has(chunk)
    and every step in running { step.place != @place or step.action != :fetch(chunk) }
}

pub spec fn Download.is_idle(self, running: [Step]) -> Bool {
  every step in running { step.place != @place }
}

// An action that failed has to sit out its wait.
pub fn Download.is_due(self, action: Action, now: MonotonicTime) -> Bool {
  claim result == not (@setbacks.get(action) is some(setback) and now < setback.retry_at)

  setback = @setbacks.get(action) else return true
  setback.retry_at <= now
}

pub spec fn Download.has_chunks_before(self, end: Int) -> Bool {
  every chunk in 0..end { @saved.has(chunk) }
}

// After eight failures in a row, a job tries nothing but its first missing chunk.
pub spec fn Download.may_fetch(self, chunk: Int, running: [Step], now: MonotonicTime) -> Bool {
  @needs(chunk, running)
    and @is_due(:fetch(chunk), now)
    and (@failures < 8 or (@is_idle(running) and @has_chunks_before(chunk)))
}

// The job has a chunk to fetch, and nothing holds it back.
pub spec fn Download.can_fetch(self, running: [Step], now: MonotonicTime) -> Bool {
  @phase is :fetching
    and any chunk in 0..chunks.count(@job.target.size) { @may_fetch(chunk, running, now) }
}

// The job has a step of some kind to take.
pub spec fn Download.can_act(self, running: [Step], now: MonotonicTime) -> Bool {
  @can_fetch(running, now)
    or (@is_idle(running) and match @phase {
      :unchecked => @is_due(:inspect, now)
      :fetching =>
        @has_chunks_before(chunks.count(@job.target.size)) and @is_due(:publish(@shelves), now)
      :ready | :given_up(_) => false
    })
}

// `running` has the steps that are under way, for every job.
pub fn Download.next_action(self, running: [Step], now: MonotonicTime) -> Action? {
  claim (result is not none) == @can_act(running, now)
  claim (result is some(:fetch(_))) == @can_fetch(running, now)
  claim if result is some(:fetch(chunk)) { @needs(chunk, running) }
  claim if result is some(:inspect) { @phase is :unchecked }

  // A map is only published once all its chunks are saved, and no other step can touch its file.
  claim if result is some(:publish(_)) {
    @phase is :fetching
      and @is_idle(running)
      and every chunk in 0..chunks.count(@job.target.size) { @saved.has(chunk) }
  }

  claim if result is some(action) { @is_due(action, now) }

  if @is_finished() { return none }
  if @sole_action() is some(action) {
    is_idle = running.all(step => step.place != @place)
    return if is_idle and @is_due(action, now) { action } else { none }
  }

  for chunk in @first_missing..chunks.count(@job.target.size) {
    if @saved.has(chunk) or not @is_due(:fetch(chunk), now) { continue }
    is_running = running.any(step => step.place == @place and step.action == :fetch(chunk))
    if not is_running { return :fetch(chunk) }
  }

  none
}

// Returns the next action if it's one that no other step for the file may run beside.
fn Download.sole_action(self) -> Action? {
  // An older revision's last steps end before this one begins, so it can't be published on top.
  if @phase is :unchecked { return :inspect }
  if @first_missing >= chunks.count(@job.target.size) { return :publish(@shelves) }

  // Trying one chunk is enough to see when an outage ends, and leaves the workers to healthy jobs.
  if @failures >= failures_in_an_outage { :fetch(@first_missing) } else { none }
}

// Whether the action can begin without a turn. Work on the disk costs the connection nothing.
pub fn Download.is_free(self, action: Action) -> Bool {
  if action is :fetch(chunk) { @cut_off.has(chunk) } else { true }
}

// It's `prior`, except that the action's chunk isn't owed.
pub spec fn Download.has_started(self, action: Action, prior: Download) -> Bool {
  identical(self, Download { ..prior, cut_off: @cut_off }) and every chunk: Int {
    @cut_off.has(chunk) == (prior.cut_off.has(chunk) and action != :fetch(chunk))
  }
}

pub fn Download.note_start(edit self, action: Action) {
  claim @has_started(action, old self)

  if action is :fetch(chunk) { @cut_off.swap_remove(chunk) }
}

pub fn Download.step(self, action: Action) -> Step {
  Step { target: @job.target, edition: @edition, place: @place, action }
}

// A step may end after its job has moved on, and its outcome is then of no use.
pub fn Download.is_waiting_for(self, step: Step) -> Bool {
  claim result
    == (step.target == @job.target
      and @phase == if step.action is :inspect { Phase.unchecked } else { Phase.fetching })

  step.target == @job.target and match step.action {
    :inspect => @phase is :unchecked
    :fetch(_) | :publish(_) => @phase is :fetching
  }
}

spec fn Download.failures_of(self, action: Action) -> Int {
  if @setbacks.get(action) is some(setback) { setback.failures } else { 0 }
}

pub fn Download.finish(
  edit self,
  step: Step,
  outcome: Outcome,
  now: MonotonicTime,
  max_attempts: Int,
) {
  // Only the disk's own word makes a job ready, or makes it forget a chunk.
  claim if @phase is :ready {
    old @phase is :ready or (outcome is :map_ready and step.target == @job.target)
  }

  claim outcome is :found_chunks(_) | :damaged | :lost_chunks(_) or @saved.has_all(old @saved)
  claim if old @phase is :fetching
      and step.target == @job.target
      and outcome is :saved_chunk(_)
      and step.action is :fetch(chunk) {
    @saved.has(chunk)
  }

  claim @job == old @job
  claim if not (old self).is_waiting_for(step) { identical(self, old self) }

  // A chunk is only taken for saved once the disk has it, and only owed once it has been cut off.
  claim every chunk in @saved {
    (old @saved).has(chunk)
      or (outcome is :found_chunks(found) and found.chunks.has(chunk))
      or (outcome is :saved_chunk(_) and step.action == :fetch(chunk))
  }

  claim every chunk: Int {
    @cut_off.has(chunk)
      == ((old @cut_off).has(chunk)
        or ((old self).is_waiting_for(step)
          and outcome is :interrupted
          and step.action == :fetch(chunk)))
  }

  claim if (old self).is_waiting_for(step) {
    match outcome {
      :found_chunks(found) => @phase is :fetching and identical(@saved, found.chunks)
      :map_ready => @phase is :ready
      :damaged => @saved.is_empty() and @shelves.is_empty()
      :lost_chunks(lost) => @saved == (old @saved).difference(lost)
      :saved_chunk(_) => @phase == old @phase
      // An emergency or a stop is no fault of the job's.
      :interrupted =>
        @phase == old @phase and @failures == old @failures and identical(@setbacks, old @setbacks)
      // Each attempt that fails leads to the next wait, until the attempts run out.
      :failed(reason) => if (old self).failures_of(step.action) + 1 < max_attempts {
        @phase == old @phase
          and @failures == old @failures + 1
          and @setbacks.get(step.action) is some(setback)
          and setback.failures == (old self).failures_of(step.action) + 1
          and setback.retry_at == now + retries.wait_after(setback.failures)
      } else {
        @phase == :given_up(reason)
      }
    }
  }

  // A good attempt ends its own run of failures, and the job's.
  claim if (old self).is_waiting_for(step) and outcome is not :failed(_) | :interrupted {
    @failures == 0 and not @setbacks.has(step.action)
  }

  // A chunk that fails makes no other wait, and good chunks can't hide one that always fails.
  claim @phase is :given_up(_) or every other: Action {
    other == step.action or @setbacks.get(other) == (old @setbacks).get(other)
  }

  if not @is_waiting_for(step) { return }
  if outcome is not :failed(_) | :interrupted {
    @failures = 0
    _ = @setbacks.swap_remove(step.action)
  }

  match outcome {
    :found_chunks(found) =>
      (@phase, @saved, @shelves, @first_missing) = (:fetching, found.chunks, found.shelves, 0)
    :saved_chunk(shelf) => if step.action is :fetch(chunk) {
      @saved.add(chunk)
      @shelves.push_unique(shelf)
    }
    :lost_chunks(lost) => @forget(lost, max_attempts)
    :map_ready => @phase = :ready
    :damaged => @start_over()
    :failed(reason) => @count_failure(step.action, reason, now, max_attempts)
    :interrupted => if step.action is :fetch(chunk) { @cut_off.add(chunk) }
  }

  while @saved.has(@first_missing) { @first_missing += 1 }
}

// The map was ready, and can't be vouched for now.
pub fn Download.lose_map(edit self, problem: Str) {
  claim @phase is :given_up(_)

  @phase = :given_up("it was delivered, but {problem}")
}

fn Download.count_failure(
  edit self,
  action: Action,
  reason: Str,
  now: MonotonicTime,
  max_attempts: Int,
) {
  @failures += 1
  failures = (@setbacks.get(action)?.failures else 0) + 1
  if failures < max_attempts {
    @setbacks[action] = Setback { failures, retry_at: now + retries.wait_after(failures) }
  } else {
    (@phase, @setbacks) = (:given_up(reason), Map())
  }
}

// It doesn't look for chunks again, since a tablet may not have let go of its wrong ones.
fn Download.start_over(edit self) {
  (@saved, @shelves, @first_missing) = (Set(), [], 0)
  @damaged_copies += 1
  if @damaged_copies >= max_damaged_copies {
    @phase = :given_up("its chunks don't match its checksum")
  }
}

// A tablet that leaves with some chunks doesn't use up a try at the checksum. But a disk that keeps
// losing them mustn't keep the run going forever.
fn Download.forget(edit self, lost: Set<Int>, max_attempts: Int) {
  (@saved, @first_missing) = (@saved.difference(lost), 0)
  @losses += 1
  if @losses > max_attempts { @phase = :given_up("its saved chunks keep going missing") }
}
