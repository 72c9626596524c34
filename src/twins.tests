// These tests run the whole command, on racks in which several tablets need the same map.
import codec
import file_details
import io
import sha256
import server/scenarios {
  FakeResponse, HostProcess, Peers, day, main_host, start_command, wait, write_file,
}
import ./chunks { chunk_size }
import ./depot { Depot, Link, count_chunk_files, is_on_tablet, with_depot }
import ./jobs { Job, Target }
import ./samples

with scenarios
with Peers = Depot {}

// Jobs for one map of whole chunks, on each of the tablets with these numbers.
fn twins(
  map: Str,
  chunk_count: Int,
  tablets: [Int],
  crew: Str = "a",
  weight: Int = 1,
) -> List<Job> {
  target = samples.target("t0", map, chunk_count * chunk_size)
  tablets.map(number => Job { target: Target { ..target, tablet: "t{number}" }, crew, weight })
}

fn numbers(first: Int, last: Int) -> List<Int> {
  List.filled_by(last + 1 - first, index => first + index)
}

// Starts a run with four workers, on a link of 20 chunks a second.
fn start(listed: [Job], options: Str = "") -> HostProcess {
  (Peers.jobs, Peers.link) = (listed, Link { chunk_time: 50ms })
  start_command("rack {options}")
}

// Where the program kept a job's chunks when each tablet had its own download.
fn old_folder(target: Target) -> Path {
  key = codec.hex(sha256.sha256("{target.map}/{target.revision}/{target.size}/{target.sha256}"))
  "rack/{target.tablet}/.partial/{key}"
}

fn leave_chunks(listed: Job, first: Int, last: Int, wrong: Int? = none) {
  target = listed.target
  for chunk in first..=last {
    var bytes = samples.contents(target.map, target.revision, chunk_size, chunk)
    if wrong == chunk { bytes[100] ^= 1 }
    write_file("{old_folder(target).display()}/{chunk}", bytes)
  }
}

fn requested(map: Str) -> List<Int> { Peers.requests_for(map).map(request => request.chunk) }

fn are_on_tablets(listed: [Job]) -> Bool { listed.all(each => is_on_tablet(each.target)) }

fn deny(path: Str) { main_host().edit_disk(disk => disk.denied.push(path)) }

fn ready_lines(listed: [Job]) -> Text {
  listed.map(each => "ready      {each.target.label()}\n").join("")
}

// ## Using what the rack has

test "twelve tablets share one download, and each gets a file of its own" {
  with_depot(() => {
    oak = twins("oak", 64, numbers(1, 6)) + twins("oak", 64, numbers(7, 12), "b")
    preload = start(oak)
    expect preload.wait_for_exit(1m) == 0 and preload.stdout() == ready_lines(oak)
    expect requested("oak").sorted() == numbers(0, 63) and count_chunk_files() == 0
    expect preload.stderr()
      .ends_with("preload: downloaded 4194304 bytes, delivered 50331648 bytes\n")

    again = start(oak)
    expect again.wait_for_exit(1m) == 0 and not again.stderr().contains("downloaded")

    io.open_to_write("rack/t1/oak").write_at(100, "!")
    expect not is_on_tablet(oak[0].target) and are_on_tablets(oak[1..])
  })
}

test "chunks that were saved on different tablets add up, however old, listed or not" {
  with_depot(() => {
    oak = twins("oak", 100, [1, 2, 3])
    wrong: Int? = each(none, 50)
    leave_chunks(oak[0], 0, 39)
    wait(9 * day)
    leave_chunks(oak[1], 30, 59, wrong)
    wait(day)

    expect start([oak[0], oak[2]]).wait_for_exit(1m) == 0 and are_on_tablets([oak[0], oak[2]])
    expect requested("oak")[..40].sorted() == numbers(60, 99) and count_chunk_files() == 0
    expect requested("oak")[40..].sorted() == if wrong is none { [] } else { numbers(0, 99) }
  })
}

test "an unlisted tablet that won't let go of a wrong chunk doesn't spoil the second try" {
  with_depot(() => {
    oak = twins("oak", 3, [1, 2])
    leave_chunks(oak[0], 0, 1, wrong: 1)
    file_details.chmod(old_folder(oak[0].target), 0o555)
    expect start([oak[1]]).wait_for_exit(1m) == 0 and is_on_tablet(oak[1].target)
    expect requested("oak").sorted() == [0, 1, 2, 2] and count_chunk_files() == 2
  })
}

test "only the chunks that a tablet takes away or can't give are fetched again" {
  with_depot(() => {
    oak = twins("oak", 60, [1, 2, 3])
    leave_chunks(oak[0], 0, 19)
    leave_chunks(oak[1], 10, 29)
    preload = start([oak[2]], "--attempts 1")
    wait(500ms)
    if each(true, false) { io.remove_tree("rack/t1") } else { deny("rack/t1") }
    expect preload.wait_for_exit(1m) == 0 and is_on_tablet(oak[2].target)
    expect requested("oak").sorted() == numbers(0, 9) + numbers(30, 59)
  })
}

// ## Failures

test "if the rack's own folder can't take chunks, they're kept on the tablet" {
  with_depot(() => {
    oak = twins("oak", 40, [1])
    io.make_folders("rack/t1")
    file_details.chmod("rack", 0o555)
    preload = start(oak)
    wait(1s)
    preload.signal(:term)
    expect preload.wait_for_exit(1s) == 143 and count_chunk_files() > 15

    saved = count_chunk_files()
    Peers.requests = []
    expect start(oak).wait_for_exit(1m) == 0 and are_on_tablets(oak)
    expect requested("oak").size == 40 - saved and count_chunk_files() == 0
  })
}

test "a map that stalls for twelve tablets holds up a healthy one for a single timeout" {
  with_depot(() => {
    healthy = twins("elm", 40, [13], "b")
    for chunk in 0..40 { Peers.stalling.add(("oak", chunk)) }
    _ = start(twins("oak", 40, numbers(1, 12), weight: 10) + healthy, "--timeout 3s")
    wait(6s)
    expect is_on_tablet(healthy[0].target)
  })
}

// ## Changes to the list

test "an unlisted tablet's chunks never expire while a listed twin lacks the map" {
  with_depot(() => {
    oak = twins("oak", 3, [1, 2])
    leave_chunks(oak[0], 0, 1)
    wait(30 * day)
    Peers.chunk_reply = FakeResponse { status: 500 }
    expect start([oak[1]], "--attempts 1").wait_for_exit(1m) == 1 and count_chunk_files() == 2
    expect start([]).wait_for_exit(1m) == 0 and count_chunk_files() == 0
  })
}

test "no chunk is left if the last twin that lacks the map leaves the list, even after a stop" {
  with_depot(() => {
    (oak, elm) = (twins("oak", 3, [1, 2]), twins("elm", 1, [3], "b"))
    write_file("rack/t1", "not a folder")
    Peers.stalling.add(("elm", 0))
    preload = start(oak + elm)
    wait(2s)
    expect is_on_tablet(oak[1].target) and count_chunk_files() == 3

    Peers.jobs = [oak[1]] + elm
    wait(5s)
    preload.signal(:term)
    expect preload.wait_for_exit(1s) == 143 and count_chunk_files() == 0
  })
}
