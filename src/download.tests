import tasks
import ./chunks { chunk_size }
import ./samples

// A job of three chunks, of which these were found on the tablet.
fn resumed(found: [Int]) -> Download {
  var download =
    Download(Job { target: samples.target("t1", "oak", 3 * chunk_size), crew: "north", weight: 1 })
  download.complete(:inspect, :found_chunks(Stock { chunks: Set.of(found), shelves: [:rack] }))
  download
}

fn Download.complete(edit self, action: Action, outcome: Outcome) {
  expect @next_action([], Clock.monotonic()) == action
  @finish(@step(action), outcome, Clock.monotonic(), max_attempts: 4)
}

test "it fetches the chunks that are missing, and then publishes" {
  var download = resumed([1])
  download.complete(:fetch(0), :saved_chunk(:rack))
  download.complete(:fetch(2), :saved_chunk(:rack))
  download.complete(:publish([:rack]), :map_ready)
  expect download.phase is :ready and download.next_action([], Clock.monotonic()) is none
}

test "chunks are fetched side by side, and publishing waits for them all" {
  download = resumed([1])
  expect download.next_action([download.step(:fetch(0))], Clock.monotonic()) == :fetch(2)
  expect download.next_action(
    [download.step(:fetch(0)), download.step(:fetch(2))],
    Clock.monotonic(),
  ) is none
}

test "a damaged map gets one more try, which uses no chunk or shelf from before" {
  var download = resumed([0, 1, 2])
  download.complete(:publish([:rack]), :damaged)
  for chunk in 0..3 {
    download.complete(:fetch(chunk), :saved_chunk(:tablet("t1")))
  }

  download.complete(:publish([:tablet("t1")]), :damaged)
  expect download.phase is :given_up(_)
}

test "lost chunks are fetched again, and no others, until that has happened too often" {
  var download = resumed([0, 1, 2])
  for _ in 0..4 {
    download.complete(:publish([:rack]), :lost_chunks(Set.of([0, 2])))
    for chunk in [0, 2] { download.complete(:fetch(chunk), :saved_chunk(:rack)) }
  }

  download.complete(:publish([:rack]), :lost_chunks(Set.of([1])))
  expect download.phase == :given_up("its saved chunks keep going missing")
}

test "another revision's chunk doesn't count" {
  var download = resumed([])
  other = samples.target("t1", "oak", 3 * chunk_size, "r0")
  download.finish(
    Step { ..download.step(:fetch(0)), target: other },
    :saved_chunk(:rack),
    Clock.monotonic(),
    4,
  )
  expect download.saved.is_empty()
}

fn Download.sit_out(self, chunk: Int, wait: Duration) {
  end = Clock.monotonic() + wait
  expect @next_action([], end - 1ms) != :fetch(chunk) and @next_action([], end) == :fetch(chunk)
  _ = tasks.sleep(wait)
}

test "the waits grow, start again after a success, and end in giving up" {
  var download = resumed([])
  for wait in [1s, 2s, 4s] {
    download.complete(:fetch(0), :failed("down"))
    download.sit_out(0, wait)
  }

  download.complete(:fetch(0), :saved_chunk(:rack))
  for wait in [1s, 2s, 4s] {
    download.complete(:fetch(1), :failed("down"))
    download.sit_out(1, wait)
  }

  download.complete(:fetch(1), :failed("still down"))
  expect download.phase == :given_up("still down") and download.saved == Set.of([0])
}

test "requests that were running beside a failure neither lengthen the wait nor end it" {
  var download = resumed([])
  steps = [0, 1, 2].map(chunk => download.step(:fetch(chunk)))
  outcomes: [Outcome] = [:failed("down"), :failed("down"), :saved_chunk(:rack)]
  for index, step in steps { download.finish(step, outcomes[index], Clock.monotonic(), 4) }
  expect download.saved == Set.of([2])

  expect download.next_action([], Clock.monotonic()) is none
  download.sit_out(0, 1s)
  expect download.next_action([download.step(:fetch(0))], Clock.monotonic()) == :fetch(1)
}

test "other chunks go on while one waits, and don't hide that it keeps failing" {
  var download = resumed([])
  for (other, wait) in [(1, 1s), (2, 2s)] {
    download.complete(:fetch(0), :failed("down"))
    download.complete(:fetch(other), :saved_chunk(:rack))
    download.sit_out(0, wait)
  }
}

test "after eight failures in a row, a job tries only its first missing chunk until that works" {
  var download =
    Download(Job { target: samples.target("t1", "oak", 12 * chunk_size), crew: "north", weight: 1 })
  download.complete(:inspect, :found_chunks(Stock { chunks: Set.of([0]), shelves: [:rack] }))
  for chunk in 1..=8 { download.complete(:fetch(chunk), :failed("down")) }
  expect download.next_action([], Clock.monotonic()) is none

  download.sit_out(1, 1s)
  expect download.next_action([download.step(:fetch(each(1, 9)))], Clock.monotonic()) is none
  download.complete(:fetch(1), :saved_chunk(:rack))
  expect download.next_action([download.step(:fetch(2))], Clock.monotonic()) == :fetch(3)
}

test "looking and publishing wait after a failure too" {
  var download = Download(resumed([]).job)
  found = Outcome.found_chunks(Stock { chunks: Set.of([0, 1, 2]), shelves: [:rack] })
  for (action, outcome) in [(Action.inspect, found), (:publish([:rack]), :map_ready)] {
    download.complete(action, :failed("the disk is busy"))
    expect download.next_action([], Clock.monotonic() + 999ms) is none
    _ = tasks.sleep(1s)
    download.complete(action, outcome)
  }
}
