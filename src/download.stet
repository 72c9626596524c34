// One job's progress, and what it needs next.
import ./chunks
import ./jobs { Job, Target }

pub type Phase = unchecked | fetching | ready | given_up(reason: Text)

// A job looks at what the tablet has, fetches the chunks that are missing, and publishes the map.
pub type Action = inspect | fetch(chunk: Int) | publish

pub data Step { target: Target, place: Text, action: Action }

pub type Outcome = found_chunks(Set<Int>) | saved_chunk | map_ready | damaged | failed(reason: Text)

// A map that's wrong twice is probably wrong at the source, and the connection is too slow to
// waste.
const max_damaged_copies = 2

pub type Download {
  pub job: Job,
  pub readonly place: Text,
  pub readonly phase: Phase = :unchecked,
  pub readonly saved: Set<Int> = Set(),
  first_missing: Size = 0,  // Every chunk before this one is saved, so searches start here.
  damaged_copies: Size = 0,
}

pub fn Download.new(job: Job) -> Download { Download { job, place: job.target.place() } }

pub fn Download.is_finished(self) -> Bool { @phase is :ready | :given_up(_) }

// `running` has the steps that are under way, for every job.
pub fn Download.next_action(self, running: [Step]) -> Action? {
  claim if result is some(:fetch(chunk)) {
    not @saved.has(chunk)
      and every step in running { step.place != @place or step.action != :fetch(chunk) }
  }

  if @is_finished() { return none }
  is_idle = running.all(step => step.place != @place)
  if @phase is :unchecked {
    return if is_idle { :inspect } else { none }
  }

  for chunk in @first_missing..chunks.count(@job.target.size) {
    is_running = running.any(step => step.place == @place and step.action == :fetch(chunk))
    if not @saved.has(chunk) and not is_running { return :fetch(chunk) }
  }

  if is_idle { :publish } else { none }
}

pub fn Download.step(self, action: Action) -> Step {
  Step { target: @job.target, place: @place, action }
}

// A step may end after its job has moved on, and its outcome is then of no use.
fn Download.is_waiting_for(self, step: Step) -> Bool {
  step.target == @job.target and match step.action {
    :inspect => @phase is :unchecked
    :fetch(_) | :publish => @phase is :fetching
  }
}

pub fn Download.finish(edit self, step: Step, outcome: Outcome) {
  // Only the disk's own word makes a job ready, or makes it forget a chunk.
  claim if @phase is :ready {
    old @phase is :ready or (outcome is :map_ready and step.target == @job.target)
  }

  claim outcome is :found_chunks(_) or @saved.has_all(old @saved)
  claim if old @phase is :fetching
      and step.target == @job.target
      and outcome is :saved_chunk
      and step.action is :fetch(chunk) {
    @saved.has(chunk)
  }

  if not @is_waiting_for(step) { return }
  match outcome {
    :found_chunks(found) => (@phase, @saved, @first_missing) = (:fetching, found, 0)
    :saved_chunk => if step.action is :fetch(chunk) { @saved.add(chunk) }
    :map_ready => @phase = :ready
    :damaged => @start_over()
    :failed(reason) => @phase = :given_up(reason)
  }

  while @saved.has(@first_missing) { @first_missing += 1 }
}

fn Download.start_over(edit self) {
  @damaged_copies += 1
  @phase = if @damaged_copies < max_damaged_copies {
    :unchecked
  } else {
    :given_up("its chunks don't match its checksum")
  }
}
