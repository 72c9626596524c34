import tasks
import ./chunk_files { Stock }
import ./chunks { chunk_size }
import ./samples

// A job that has no twins, and its download.
data Lone { delivery: Delivery, download: Download }

fn lone(chunk_count: Int = 3) -> Lone {
  target = samples.target("t1", "oak", chunk_count * chunk_size)
  Lone {
    delivery: Delivery(Job { target, crew: "north", weight: 1 }),
    download: Download(target.edition()),
  }
}

// These of its chunks were found in the rack.
fn resumed(found: [Int], chunk_count: Int = 3) -> Lone {
  var job = lone(chunk_count)
  job.complete(:inspect, :map_missing)
  job.complete(:search([]), :found_chunks(Stock { chunks: Set.of(found), shelves: [:rack] }))
  job
}

fn Lone.step(self, action: Action) -> Step { @delivery.step(action) }

fn Lone.next_action(self, running: [Step], now: MonotonicTime) -> Action? {
  @delivery.next_action(@download, running, now)
}

fn Lone.finish(edit self, step: Step, outcome: Outcome) {
  @delivery.finish(step, outcome, Clock.monotonic(), max_attempts: 4)
  @download.finish(step, outcome, Clock.monotonic(), max_attempts: 4)
}

fn Lone.complete(edit self, action: Action, outcome: Outcome) {
  expect @next_action([], Clock.monotonic()) == action
  @finish(@step(action), outcome)
}

fn Lone.phase(self) -> Phase { @delivery.settled(@download).phase }

test "it fetches the chunks that are missing, and then publishes" {
  var job = resumed([1])
  job.complete(:fetch(0), :saved_chunk(:rack))
  job.complete(:fetch(2), :saved_chunk(:rack))
  job.complete(:publish(:chunks([:rack])), :map_ready)
  expect job.phase() is :ready and job.next_action([], Clock.monotonic()) is none
}

test "chunks are fetched side by side, and publishing waits for them all" {
  job = resumed([1])
  expect job.next_action([job.step(:fetch(0))], Clock.monotonic()) == :fetch(2)
  expect job.next_action([job.step(:fetch(0)), job.step(:fetch(2))], Clock.monotonic()) is none
}

test "a damaged map gets one more try, which uses no chunk or shelf from before" {
  var job = resumed([0, 1, 2])
  job.complete(:publish(:chunks([:rack])), :damaged)
  for chunk in 0..3 { job.complete(:fetch(chunk), :saved_chunk(:tablet("t1"))) }

  job.complete(:publish(:chunks([:tablet("t1")])), :damaged)
  expect job.phase() is :given_up(_)
}

test "lost chunks are fetched again, and no others, until that has happened too often" {
  var job = resumed([0, 1, 2])
  for _ in 0..4 {
    job.complete(:publish(:chunks([:rack])), :lost_chunks(Set.of([0, 2])))
    for chunk in [0, 2] { job.complete(:fetch(chunk), :saved_chunk(:rack)) }
  }

  job.complete(:publish(:chunks([:rack])), :lost_chunks(Set.of([1])))
  expect job.phase() == :given_up("its saved chunks keep going missing")
}

test "another revision's chunk doesn't count" {
  var job = resumed([])
  other = samples.target("t1", "oak", 3 * chunk_size, "r0")
  job.finish(
    Delivery(Job { ..job.delivery.job, target: other }).step(:fetch(0)),
    :saved_chunk(:rack),
  )
  expect job.download.saved.is_empty()
}

fn Lone.sit_out(self, chunk: Int, wait: Duration) {
  end = Clock.monotonic() + wait
  expect @next_action([], end - 1ms) != :fetch(chunk) and @next_action([], end) == :fetch(chunk)
  _ = tasks.sleep(wait)
}

test "the waits grow, start again after a success, and end in giving up" {
  var job = resumed([])
  for wait in [1s, 2s, 4s] {
    job.complete(:fetch(0), :failed("down"))
    job.sit_out(0, wait)
  }

  job.complete(:fetch(0), :saved_chunk(:rack))
  for wait in [1s, 2s, 4s] {
    job.complete(:fetch(1), :failed("down"))
    job.sit_out(1, wait)
  }

  job.complete(:fetch(1), :failed("still down"))
  expect job.phase() == :given_up("still down") and job.download.saved == Set.of([0])
}

test "requests that were running beside a failure neither lengthen the wait nor end it" {
  var job = resumed([])
  steps = [0, 1, 2].map(chunk => job.step(:fetch(chunk)))
  outcomes: [Outcome] = [:failed("down"), :failed("down"), :saved_chunk(:rack)]
  for index, step in steps { job.finish(step, outcomes[index]) }
  expect job.download.saved == Set.of([2])

  expect job.next_action([], Clock.monotonic()) is none
  job.sit_out(0, 1s)
  expect job.next_action([job.step(:fetch(0))], Clock.monotonic()) == :fetch(1)
}

test "other chunks go on while one waits, and don't hide that it keeps failing" {
  var job = resumed([])
  for (other, wait) in [(1, 1s), (2, 2s)] {
    job.complete(:fetch(0), :failed("down"))
    job.complete(:fetch(other), :saved_chunk(:rack))
    job.sit_out(0, wait)
  }
}

test "after eight failures in a row, a job tries only its first missing chunk until that works" {
  var job = resumed([0], 12)
  for chunk in 1..=8 { job.complete(:fetch(chunk), :failed("down")) }
  expect job.next_action([], Clock.monotonic()) is none

  job.sit_out(1, 1s)
  expect job.next_action([job.step(:fetch(each(1, 9)))], Clock.monotonic()) is none
  job.complete(:fetch(1), :saved_chunk(:rack))
  expect job.next_action([job.step(:fetch(2))], Clock.monotonic()) == :fetch(3)
}

test "looking, searching and publishing wait after a failure too" {
  var job = lone()
  found = Outcome.found_chunks(Stock { chunks: Set.of([0, 1, 2]), shelves: [:rack] })
  for (action, outcome) in [
    (Action.inspect, Outcome.map_missing),
    (Action.search([]), found),
    (:publish(:chunks([:rack])), :map_ready),
  ] {
    job.complete(action, :failed("the disk is busy"))
    expect job.next_action([], Clock.monotonic() + 999ms) is none
    _ = tasks.sleep(1s)
    job.complete(action, outcome)
  }
}
