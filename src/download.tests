import ./chunks { chunk_size }
import ./samples

// A job of three chunks, of which these were found on the tablet.
fn resumed(found: [Int]) -> Download {
  var download =
    Download(Job { target: samples.target("t1", "oak", 3 * chunk_size), crew: "north", weight: 1 })
  download.complete(:inspect, :found_chunks(Set.of(found)))
  download
}

fn Download.complete(edit self, action: Action, outcome: Outcome) {
  expect @next_action([]) == action
  @finish(@step(action), outcome)
}

test "it fetches the chunks that are missing, and then publishes" {
  var download = resumed([1])
  download.complete(:fetch(0), :saved_chunk)
  download.complete(:fetch(2), :saved_chunk)
  download.complete(:publish, :map_ready)
  expect download.phase is :ready and download.next_action([]) is none
}

test "chunks are fetched side by side, and publishing waits for them all" {
  download = resumed([1])
  expect download.next_action([download.step(:fetch(0))]) == :fetch(2)
  expect download.next_action([download.step(:fetch(0)), download.step(:fetch(2))]) is none
}

test "a damaged map gets one more try" {
  var download = resumed([0, 1, 2])
  download.complete(:publish, :damaged)
  download.complete(:inspect, :found_chunks(Set.of([0, 1])))
  download.complete(:fetch(2), :saved_chunk)
  download.complete(:publish, :damaged)
  expect download.phase is :given_up(_)
}

test "another revision's chunk doesn't count" {
  var download = resumed([])
  other = samples.target("t1", "oak", 3 * chunk_size, "r0")
  download.finish(Step { ..download.step(:fetch(0)), target: other }, :saved_chunk)
  expect download.saved.is_empty()
}
