// One job's progress, and what it needs next.
import ./chunks { chunk_size }
import ./jobs { Job, Target }
import ./retries

pub type Phase = unchecked | fetching | ready | given_up(reason: Text)

// A job looks at what the tablet has, fetches the chunks that are missing, and publishes the map.
pub type Action = inspect | fetch(chunk: Int) | publish

// `failures` is how many the job had had in a row when the step began.
pub data Step { target: Target, place: Text, action: Action, failures: Size }

pub type Outcome =
  | found_chunks(Set<Int>)
  | saved_chunk
  | map_ready
  | damaged
  | failed(reason: Text)
  | interrupted

// A map that's wrong twice is probably wrong at the source, and the connection is too slow to
// waste.
const max_damaged_copies = 2

pub type Download {
  pub readonly job: Job,
  pub readonly place: Text,
  pub readonly phase: Phase = :unchecked,
  pub readonly saved: Set<Int> = Set(),
  first_missing: Size = 0,  // Every chunk before this one is saved, so searches start here.
  damaged_copies: Size = 0,
  pub readonly cut_off: Set<Int> = Set(),        // chunks that were interrupted, and are still owed
  failures: Size = 0,                            // in a row
  pub readonly retry_at: MonotonicTime? = none,  // set for as long as the job is failing
}
  claim @place == @job.target.place()
  claim every chunk in 0..@first_missing { @saved.has(chunk) }

pub fn Download.new(job: Job) -> Download {
  claim result.job == job and result.is_fresh()

  Download { job, place: job.target.place() }
}

// It knows nothing of the tablet, and may look at once.
pub spec fn Download.is_fresh(self) -> Bool {
  @phase is :unchecked
    and @saved.is_empty()
    and @damaged_copies == 0
    and @cut_off.is_empty()
    and @failures == 0
    and @retry_at is none
}

// It's for the same map as `prior`, and has all of its progress.
pub spec fn Download.continues(self, prior: Download) -> Bool {
  @job.target == prior.job.target and identical(self, Download { ..prior, job: @job })
}

// It's failing, and `job` makes it an emergency.
pub spec fn Download.is_revived_by(self, job: Job) -> Bool {
  job.is_emergency and not @job.is_emergency and (@retry_at is not none or @phase is :given_up(_))
}

// Takes in the job that a newer list has for the same place.
pub fn Download.relist(edit self, job: Job) {
  // The list has the last word on everything about a job, such as whether it's an emergency.
  claim @job == job

  // Nothing carries over to a map that differs in any way, even under the same revision name.
  claim if job.target != old @job.target { @is_fresh() }

  // The same map keeps all its progress, unless it's a failing job that has become an emergency.
  claim if job.target == old @job.target {
    if (old self).is_revived_by(job) { @is_fresh() } else { @continues(old self) }
  }

  // A failing job that becomes an emergency is tried at once. It finds its chunks on the disk.
  is_promoted = job.is_emergency and not @job.is_emergency
  is_failing = @retry_at is not none or @phase is :given_up(_)
  if job.target != @job.target or (is_promoted and is_failing) {
    self = Download(job)
  } else {
    @job = job
  }
}

pub fn Download.is_finished(self) -> Bool { @phase is :ready | :given_up(_) }

// The chunk is part of the map, and is neither saved nor on its way.
pub spec fn Download.needs(self, chunk: Int, running: [Step]) -> Bool {
  0 <= chunk * chunk_size < @job.target.size
    and not @saved.has(chunk)
    and every step in running { step.place != @place or step.action != :fetch(chunk) }
}

pub spec fn Download.is_idle(self, running: [Step]) -> Bool {
  every step in running { step.place != @place }
}

// A failing job has to sit out its wait, and makes one attempt at a time.
pub spec fn Download.is_held_back(self, running: [Step], now: MonotonicTime) -> Bool {
  @retry_at is some(time) and (now < time or not @is_idle(running))
}

// The job has a chunk to fetch, and nothing holds it back.
pub spec fn Download.can_fetch(self, running: [Step], now: MonotonicTime) -> Bool {
  @phase is :fetching
    and not @is_held_back(running, now)
    and any chunk in 0..chunks.count(@job.target.size) { @needs(chunk, running) }
}

// The job has a step of some kind to take.
pub spec fn Download.can_act(self, running: [Step], now: MonotonicTime) -> Bool {
  @can_fetch(running, now)
    or (@phase is :unchecked | :fetching and @is_idle(running) and not @is_held_back(running, now))
}

// `running` has the steps that are under way, for every job.
pub fn Download.next_action(self, running: [Step], now: MonotonicTime) -> Action? {
  claim (result is not none) == @can_act(running, now)
  claim (result is some(:fetch(_))) == @can_fetch(running, now)
  claim if result is some(:fetch(chunk)) { @needs(chunk, running) }
  claim if result is some(:inspect) { @phase is :unchecked }

  // A map is only published once all its chunks are saved, and no other step can touch its file.
  claim if result is some(:publish) {
    @phase is :fetching
      and @is_idle(running)
      and every chunk in 0..chunks.count(@job.target.size) { @saved.has(chunk) }
  }

  claim if @retry_at is some(time) and now < time { result is none }

  if @is_finished() { return none }
  is_idle = running.all(step => step.place != @place)

  // A failing job makes one attempt at a time, which leaves the other workers to healthy jobs.
  if @retry_at is some(time) and (now < time or not is_idle) { return none }

  // An older revision's last steps end before this one begins, so it can't be published on top.
  if @phase is :unchecked {
    return if is_idle { :inspect } else { none }
  }

  for chunk in @first_missing..chunks.count(@job.target.size) {
    is_running = running.any(step => step.place == @place and step.action == :fetch(chunk))
    if not @saved.has(chunk) and not is_running { return :fetch(chunk) }
  }

  if is_idle { :publish } else { none }
}

// Whether the action can begin without a turn. Work on the disk costs the connection nothing.
pub fn Download.is_free(self, action: Action) -> Bool {
  if action is :fetch(chunk) { @cut_off.has(chunk) } else { true }
}

// It's `prior`, except that the action's chunk isn't owed.
pub spec fn Download.has_started(self, action: Action, prior: Download) -> Bool {
  identical(self, Download { ..prior, cut_off: @cut_off }) and every chunk: Int {
    @cut_off.has(chunk) == (prior.cut_off.has(chunk) and action != :fetch(chunk))
  }
}

pub fn Download.note_start(edit self, action: Action) {
  claim @has_started(action, old self)

  if action is :fetch(chunk) { @cut_off.swap_remove(chunk) }
}

pub fn Download.step(self, action: Action) -> Step {
  Step { target: @job.target, place: @place, action, failures: @failures }
}

// A step may end after its job has moved on, and its outcome is then of no use.
pub fn Download.is_waiting_for(self, step: Step) -> Bool {
  claim result
    == (step.target == @job.target
      and @phase == if step.action is :inspect { Phase.unchecked } else { Phase.fetching })

  step.target == @job.target and match step.action {
    :inspect => @phase is :unchecked
    :fetch(_) | :publish => @phase is :fetching
  }
}

pub fn Download.finish(
  edit self,
  step: Step,
  outcome: Outcome,
  now: MonotonicTime,
  max_attempts: Int,
) {
  // Only the disk's own word makes a job ready, or makes it forget a chunk.
  claim if @phase is :ready {
    old @phase is :ready or (outcome is :map_ready and step.target == @job.target)
  }

  claim outcome is :found_chunks(_) or @saved.has_all(old @saved)
  claim if old @phase is :fetching
      and step.target == @job.target
      and outcome is :saved_chunk
      and step.action is :fetch(chunk) {
    @saved.has(chunk)
  }

  claim @job == old @job
  claim if not (old self).is_waiting_for(step) { identical(self, old self) }

  // A chunk is only taken for saved once the disk has it, and only owed once it has been cut off.
  claim every chunk in @saved {
    (old @saved).has(chunk)
      or (outcome is :found_chunks(found) and found.has(chunk))
      or (outcome is :saved_chunk and step.action == :fetch(chunk))
  }

  claim every chunk: Int {
    @cut_off.has(chunk)
      == ((old @cut_off).has(chunk)
        or ((old self).is_waiting_for(step)
          and outcome is :interrupted
          and step.action == :fetch(chunk)))
  }

  claim if (old self).is_waiting_for(step) {
    match outcome {
      :found_chunks(found) => @phase is :fetching and identical(@saved, found)
      :map_ready => @phase is :ready
      :damaged => @phase is :unchecked | :given_up(_)
      :saved_chunk => @phase == old @phase
      // An emergency or a stop is no fault of the job's.
      :interrupted =>
        @phase == old @phase and @failures == old @failures and @retry_at == old @retry_at
      // Each attempt that fails leads to the next wait, until the attempts run out.
      :failed(reason) => if step.failures != old @failures {
        identical(@retry_at, old @retry_at) and @phase == old @phase and @failures == old @failures
      } else if old @failures + 1 < max_attempts {
        @failures == old @failures + 1
          and @phase == old @phase
          and @retry_at == now + retries.wait_after(@failures)
      } else {
        @phase == :given_up(reason)
      }
    }
  }

  // A good attempt ends the job's run of failures.
  claim if (old self).is_waiting_for(step)
      and step.failures == old @failures
      and outcome is not :failed(_) | :interrupted {
    @failures == 0 and @retry_at is none
  }

  if not @is_waiting_for(step) { return }

  // Steps that were already running when another failed say nothing new. Counting them would make
  // four failures of one outage, or let good chunks hide one that always fails.
  is_news = step.failures == @failures
  if is_news and outcome is not :failed(_) | :interrupted { (@failures, @retry_at) = (0, none) }

  match outcome {
    :found_chunks(found) => (@phase, @saved, @first_missing) = (:fetching, found, 0)
    :saved_chunk => if step.action is :fetch(chunk) { @saved.add(chunk) }
    :map_ready => @phase = :ready
    :damaged => @start_over()
    :failed(reason) => if is_news { @count_failure(reason, now, max_attempts) }
    :interrupted => if step.action is :fetch(chunk) { @cut_off.add(chunk) }
  }

  while @saved.has(@first_missing) { @first_missing += 1 }
}

// The map was ready, and can't be vouched for now.
pub fn Download.lose_map(edit self, problem: Str) {
  claim @phase is :given_up(_)

  @phase = :given_up("it was delivered, but {problem}")
}

fn Download.count_failure(edit self, reason: Str, now: MonotonicTime, max_attempts: Int) {
  @failures += 1
  if @failures < max_attempts {
    @retry_at = now + retries.wait_after(@failures)
  } else {
    (@phase, @retry_at) = (:given_up(reason), none)
  }
}

fn Download.start_over(edit self) {
  @damaged_copies += 1
  @phase = if @damaged_copies < max_damaged_copies {
    :unchecked
  } else {
    :given_up("its chunks don't match its checksum")
  }
}
