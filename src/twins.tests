// These tests run the whole command, on racks in which several tablets need the same map.
import codec
import sha256
import server/scenarios { FakeResponse, HostProcess, Peers, day, start_command, wait, write_file }
import ./chunks { chunk_size }
import ./depot { Depot, Link, count_chunk_files, is_on_tablet, with_depot }
import ./jobs { Job, Target }
import ./samples

with scenarios
with Peers = Depot {}

// Jobs for one map of whole chunks, on each of the tablets with these numbers.
fn twins(
  map: Str,
  chunk_count: Int,
  tablets: [Int],
  crew: Str = "a",
  weight: Int = 1,
) -> List<Job> {
  target = samples.target("t0", map, chunk_count * chunk_size)
  tablets.map(number => Job { target: Target { ..target, tablet: "t{number}" }, crew, weight })
}

fn numbers(first: Int, last: Int) -> List<Int> {
  List.filled_by(last + 1 - first, index => first + index)
}

// Starts a run with four workers, on a link of 20 chunks a second.
fn start(listed: [Job], options: Str = "") -> HostProcess {
  (Peers.jobs, Peers.link) = (listed, Link { chunk_time: 50ms })
  start_command("rack {options}")
}

// Saves chunks on a job's tablet, just as the program did when each tablet had its own download.
fn leave_chunks(listed: Job, first: Int, last: Int, wrong: Int? = none) {
  target = listed.target
  key = codec.hex(sha256.sha256("{target.map}/{target.revision}/{target.size}/{target.sha256}"))
  for chunk in first..=last {
    var bytes = samples.contents(target.map, target.revision, chunk_size, chunk)
    if wrong == chunk { bytes[100] ^= 1 }
    write_file("rack/{target.tablet}/.partial/{key}/{chunk}", bytes)
  }
}

// ## Failures

test "a map that stalls for twelve tablets holds up a healthy one for a single timeout" {
  with_depot(() => {
    healthy = twins("elm", 40, [13], "b")
    for chunk in 0..40 { Peers.stalling.add(("oak", chunk)) }
    _ = start(twins("oak", 40, numbers(1, 12), weight: 10) + healthy, "--timeout 3s")
    wait(6s)
    expect is_on_tablet(healthy[0].target)
  })
}

// ## Changes to the list

test "an unlisted tablet's chunks never expire while a listed twin lacks the map" {
  with_depot(() => {
    oak = twins("oak", 3, [1, 2])
    leave_chunks(oak[0], 0, 1)
    wait(30 * day)
    Peers.chunk_reply = FakeResponse { status: 500 }
    expect start([oak[1]], "--attempts 1").wait_for_exit(1m) == 1 and count_chunk_files() == 2
    expect start([]).wait_for_exit(1m) == 0 and count_chunk_files() == 0
  })
}

test "no chunk is left if the last twin that lacks the map leaves the list, even after a stop" {
  with_depot(() => {
    (oak, elm) = (twins("oak", 3, [1, 2]), twins("elm", 1, [3], "b"))
    write_file("rack/t1", "not a folder")
    Peers.stalling.add(("elm", 0))
    preload = start(oak + elm)
    wait(2s)
    expect is_on_tablet(oak[1].target) and count_chunk_files() == 3

    Peers.jobs = [oak[1]] + elm
    wait(5s)
    preload.signal(:term)
    expect preload.wait_for_exit(1s) == 143 and count_chunk_files() == 0
  })
}
