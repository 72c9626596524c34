// These tests run the whole command, on racks in which several tablets need the same map.
import file_details
import io
import server/scenarios {
  Peers, becomes_true, day, main_host, power_loss, read_file_bytes, run_command, start_command,
  wait, write_file,
}
import ./chunks { chunk_size }
import ./depot {
  Depot, are_delivered, are_on_tablets, chunk_key, count_chunk_files, is_on_tablet,
  put_damaged_on_tablet, put_on_tablet, requested_chunks, saved_chunks, start_on_link, urgent,
  with_depot,
}
import ./jobs { Job, Target }
import ./samples

with scenarios
with Peers = Depot {}

// Jobs for one map of whole chunks, on each of the tablets with these numbers.
fn twins(
  map: Str,
  chunk_count: Int,
  tablets: [Int],
  crew: Str = "a",
  weight: Int = 1,
) -> List<Job> {
  target = samples.target("t0", map, chunk_count * chunk_size)
  tablets.map(number => Job { target: Target { ..target, tablet: "t{number}" }, crew, weight })
}

fn numbers(first: Int, last: Int) -> List<Int> {
  List.filled_by(last + 1 - first, index => first + index)
}

// Leaves chunks on the job's own tablet, where older releases saved them all.
fn leave_chunks(listed: Job, first: Int, last: Int, wrong: Int? = none) {
  target = listed.target
  for chunk in first..=last {
    var bytes = samples.contents(target.map, target.revision, chunk_size, chunk)
    if wrong == chunk { bytes[100] ^= 1 }
    write_file("rack/{target.tablet}/.partial/{chunk_key(target)}/{chunk}", bytes)
  }
}

fn deny(path: Str) { main_host().edit_disk(disk => disk.denied.push(path)) }

fn ready_lines(listed: [Job]) -> Text {
  listed.map(each => "ready      {each.target.label()}\n").join("")
}

// ## Using what the rack has

test "twelve tablets share one download, and each gets a file of its own" {
  with_depot(() => {
    oak = twins("oak", 64, numbers(1, 6)) + twins("oak", 64, numbers(7, 12), "b")
    preload = start_on_link(oak)
    expect preload.wait_for_exit(1m) == 0 and preload.stdout() == ready_lines(oak)
    expect requested_chunks("oak").sorted() == numbers(0, 63) and count_chunk_files() == 0
    expect preload.stderr()
      .ends_with("preload: downloaded 4194304 bytes, delivered 50331648 bytes\n")

    again = start_on_link(oak)
    expect again.wait_for_exit(1m) == 0 and not again.stderr().contains("downloaded")

    io.open_to_write("rack/t1/oak").write_at(100, "!")
    expect not is_on_tablet(oak[0].target) and are_on_tablets(oak[1..])
  })
}

test "an emergency gets a copy of the one right file among twelve, and otherwise downloads" {
  with_depot(() => {
    oak = twins("oak", 64, numbers(1, 13))
    right = each("t7", "none")
    for listed in oak[..12] {
      if listed.target.tablet == right {
        put_on_tablet(listed.target)
      } else {
        put_damaged_on_tablet(listed.target)
      }
    }

    files = numbers(1, 12).map(number => io.read("rack/t{number}/oak"))
    preload = start_on_link([urgent(oak[12])])
    expect preload.wait_for_exit(1m) == 0 and is_on_tablet(oak[12].target)
    for index, bytes in files { expect read_file_bytes("rack/t{index + 1}/oak") == bytes }

    expect requested_chunks("oak").sorted() == if right == "t7" { [] } else { numbers(0, 63) }
    downloaded = if right == "t7" { 0 } else { 4194304 }
    expect preload.stderr().ends_with("downloaded {downloaded} bytes, delivered 4194304 bytes\n")
  })
}

test "a later twin copies the map, and downloads it only if no tablet can give it any more" {
  with_depot(() => {
    oak = twins("oak", 4, [1, 2, 3])
    Peers.stalling.add(("elm", 0))
    _ = start_on_link(oak[..2] + twins("elm", 1, [4]), "--poll 100ms --attempts 1")
    wait(1s)
    expect are_on_tablets(oak[..2]) and count_chunk_files() == 0

    (is_t1_spoiled, is_t2_denied) = (each(false, true), each(false, true))
    if is_t1_spoiled { put_damaged_on_tablet(oak[0].target) }
    if is_t2_denied { deny("rack/t2") }
    Peers.jobs.push(oak[2])
    wait(1s)
    expect is_on_tablet(oak[2].target) and count_chunk_files() == 0
    expect requested_chunks("oak").size == if is_t1_spoiled and is_t2_denied { 8 } else { 4 }
  })
}

test "a tablet that's put in the rack while a download waits for its first turn is searched too" {
  with_depot(() => {
    oak = twins("oak", 4, [1, 2, 3])
    put_damaged_on_tablet(oak[0].target)
    preload = start_on_link(twins("elm", 40, [1]) + oak[..2], "--attempts 1")
    wait(1s)
    is_right = each(true, false)
    if is_right { put_on_tablet(oak[2].target) } else { put_damaged_on_tablet(oak[2].target) }
    expect preload.wait_for_exit(1m) == 0 and are_on_tablets(oak[..2])
    expect requested_chunks("oak").sorted() == if is_right { [] } else { [0, 1, 2, 3] }
  })
}

test "a twin that arrives with the map supplies those that were given up on" {
  with_depot(() => {
    oak = twins("oak", 1, [1, 2])
    Peers.fail_once(500, "oak", 0)
    preload = start_on_link([oak[0]] + twins("elm", 40, [3]), "--poll 100ms --attempts 1")
    wait(1s)
    put_on_tablet(oak[1].target)
    Peers.jobs.push(oak[1])
    expect preload.wait_for_exit(1m) == 0 and are_on_tablets(oak) and requested_chunks("oak") == [0]
  })
}

test "chunks that were saved on different tablets add up, however old, listed or not" {
  with_depot(() => {
    oak = twins("oak", 100, [1, 2, 3])
    wrong: Int? = each(none, 50)
    leave_chunks(oak[0], 0, 39)
    wait(9 * day)
    leave_chunks(oak[1], 30, 59, wrong)
    wait(day)

    expect start_on_link([oak[0], oak[2]]).wait_for_exit(1m) == 0
      and are_on_tablets([oak[0], oak[2]])
    expect requested_chunks("oak")[..40].sorted() == numbers(60, 99) and count_chunk_files() == 0
    expect requested_chunks("oak")[40..].sorted() == if wrong is none { [] } else { numbers(0, 99) }
  })
}

test "an unlisted tablet that won't let go of a wrong chunk doesn't spoil the second try" {
  with_depot(() => {
    oak = twins("oak", 3, [1, 2])
    leave_chunks(oak[0], 0, 1, wrong: 1)
    file_details.chmod("rack/t1/.partial/{chunk_key(oak[0].target)}", 0o555)
    expect start_on_link([oak[1]]).wait_for_exit(1m) == 0 and is_on_tablet(oak[1].target)
    expect requested_chunks("oak").sorted() == [0, 1, 2, 2] and count_chunk_files() == 2
  })
}

test "only the chunks that a tablet takes away or can't give are fetched again" {
  with_depot(() => {
    oak = twins("oak", 60, [1, 2, 3])
    leave_chunks(oak[0], 0, 19)
    leave_chunks(oak[1], 10, 29)
    preload = start_on_link([oak[2]], "--attempts 1")
    wait(500ms)
    if each(true, false) { io.remove_tree("rack/t1") } else { deny("rack/t1") }
    expect preload.wait_for_exit(1m) == 0 and is_on_tablet(oak[2].target)
    expect requested_chunks("oak").sorted() == numbers(0, 9) + numbers(30, 59)
  })
}

// ## Shares

// Runs these jobs, and counts each map's share of the first 160 requests.
fn first_requests(listed: [Job]) -> Map<Text, Int> {
  preload = start_on_link(listed)
  wait(9s)
  preload.signal(:term)
  expect preload.wait_for_exit(1s) == 143

  var counts = Map<Text, Int>()
  for request in Peers.requests[..160] { counts.increment(request.map) }
  counts
}

test "a map that two crews are working on comes at their combined share" {
  with_depot(() => {
    counts = first_requests(
      twins("S", 400, [1, 2, 3], "a", 3)
        + twins("S", 400, [4, 5, 6], "b")
        + twins("P", 400, [7], "c", 4)
    )
    expect (counts["S"] - 80).abs() <= 3 and (counts["P"] - 80).abs() <= 3
  })
}

test "a crew's turns go to its own jobs in order, and more tablets earn it no more" {
  with_depot(() => {
    counts = first_requests(
      twins("P", 400, [1], "a", 3)
        + twins("S", 400, [1], "a", 3)
        + twins("S", 400, numbers(2, 7), "b")
    )
    expect (counts["P"] - 120).abs() <= 3 and (counts["S"] - 40).abs() <= 3
  })
}

// ## Emergencies

test "an emergency twin speeds up the download without cutting it off, and gets the map first" {
  with_depot(() => {
    oak = twins("oak", 60, [1, 2])
    preload = start_on_link([oak[0]] + twins("elm", 400, [3], "b"), "--poll 100ms")
    expect becomes_true(3s, () => requested_chunks("oak").size >= 22)
    Peers.jobs.push(urgent(oak[1]))
    wait(150ms)

    noticed = Peers.requests.size
    expect becomes_true(3s, () => is_on_tablet(oak[1].target))
    expect requested_chunks("oak").sorted() == numbers(0, 59)
    last = Peers.requests.find_last_where(request => request.map == "oak") else panic("it has some")
    expect Peers.requests[noticed..last].all(request => request.map == "oak")

    expect preload.wait_for_exit(1m) == 0 and are_delivered()
    expect preload.stderr().lines()[..2]
      == ["t2/oak (revision r1): ready", "t1/oak (revision r1): ready"]
  })
}

test "a shared emergency has its first twin's place, and ordinary copies wait for every emergency" {
  with_depot(() => {
    (oak, elm) = (twins("oak", 20, [1, 2, 3]), twins("elm", 20, [4]))
    preload = start_on_link([oak[0], urgent(oak[1]), urgent(elm[0]), urgent(oak[2])])
    wait(1500ms)
    expect are_on_tablets(oak[1..]) and not is_on_tablet(oak[0].target)
    expect Peers.requests[..20].all(request => request.map == "oak")
    expect preload.wait_for_exit(1m) == 0 and are_on_tablets(oak + elm)
  })
}

test "an emergency whose tablet is failing pauses ordinary work until it's given up on" {
  with_depot(() => {
    oak = twins("oak", 4, [1, 2])
    write_file("rack/t1", "not a folder")
    preload = start_on_link([urgent(oak[0]), oak[1]] + twins("elm", 1, [3]), "--attempts 3")
    wait(3s)
    expect Peers.requests.size == 4 and not is_on_tablet(oak[1].target)
    expect preload.wait_for_exit(1s) == 1 and are_on_tablets(Peers.jobs[1..])
    expect Peers.requests.size == 5
  })
}

// ## Failures

test "twins count their failed requests together, and are all given up on with the reason" {
  with_depot(() => {
    Peers.fail_always(500)
    preload = start_on_link(twins("oak", 1, numbers(1, 12)), "--attempts 3")
    expect preload.wait_for_exit(1m) == 1 and Peers.requests.size == 3
    lines = preload.stdout().lines()
    expect lines.size == 12
    expect lines.all(line => line.starts_with("not ready") and line.ends_with("answered 500"))
  })
}

test "twins have two tries at the checksum between them" {
  with_depot(() => {
    Peers.corrupt.add(("oak", 1))
    preload = start_on_link(twins("oak", 3, numbers(1, 5)))
    expect preload.wait_for_exit(1m) == 1 and Peers.requests.size == 6 and count_chunk_files() == 0
    expect preload.stdout().count("its chunks don't match its checksum") == 5
  })
}

test "a later twin joins a download that was given up on, and only an emergency revives it" {
  with_depot(() => {
    (oak, elm) = (twins("oak", 3, [1, 2]), twins("elm", 100, [3], "b"))
    Peers.fail_once(503, "oak", 2)
    preload = start_on_link([oak[0]] + elm, "--attempts 1 --poll 1s --parallel 1")
    wait(2s)

    is_emergency = each(false, true)
    Peers.jobs.push(Job { ..oak[1], is_emergency })
    exit_code = preload.wait_for_exit(1m)
    if is_emergency {
      expect exit_code == 0 and are_on_tablets(oak) and requested_chunks("oak") == [0, 1, 2, 2]
    } else {
      expect exit_code == 1 and requested_chunks("oak") == [0, 1, 2]
      expect preload.stdout().count("answered 503") == 2
    }
  })
}

test "each new emergency twin ends a retry's wait, and cuts off no request" {
  with_depot(() => {
    oak = twins("oak", 2, [1, 2])
    Peers.stalling.add(("oak", 1))
    Peers.fail_once(500, "oak", 0)
    _ = start_on_link([Job { ..oak[0], is_emergency: each(false, true) }], "--poll 100ms")
    wait(300ms)
    expect requested_chunks("oak").sorted() == [0, 1]

    Peers.jobs.push(urgent(oak[1]))
    wait(200ms)
    expect requested_chunks("oak").sorted() == [0, 0, 1]
  })
}

type Trouble = plain_file | unwritable | unreadable | pulled_out

test "a tablet in trouble fails alone, wherever it is in the list" {
  with_depot(() => {
    oak = twins("oak", 40, each([1, 2, 3], [2, 3, 1]))
    trouble = each(Trouble.all)
    if trouble is :plain_file { write_file("rack/t1", "") } else { io.make_folders("rack/t1") }
    preload = start_on_link(oak, "--attempts 2")

    // Half of the chunks have arrived by now.
    wait(1s)
    match trouble {
      :plain_file => {}
      :unwritable => file_details.chmod("rack/t1", 0o555)
      :unreadable => deny("rack/t1")
      :pulled_out => {
        io.remove_tree("rack/t1")
        write_file("rack/t1", "")
      }
    }

    expect preload.wait_for_exit(1m) == 1 and requested_chunks("oak").sorted() == numbers(0, 39)
    others = oak.filter(listed => listed.target.tablet != "t1")
    expect are_on_tablets(others) and preload.stdout().contains(ready_lines(others))
    expect preload.stdout().contains("not ready  t1/oak")
      and preload.stderr().count("t1/oak (") == 2
  })
}

test "a full tablet uses up only its own attempts" {
  with_depot(() => {
    oak = twins("oak", 40, [1, 2, 3])
    preload = start_on_link([urgent(oak[0]), oak[1], oak[2]], "--attempts 2")

    // The fake has just one disk. It has room for the chunks and no map, while t1 has its turn.
    main_host().edit_disk(disk => { disk.free_bytes = 60 * chunk_size })
    expect becomes_true(5s, () => preload.stderr().count("t1/oak (") == 2)
    main_host().edit_disk(disk => { disk.free_bytes = 1000 * chunk_size })

    expect preload.wait_for_exit(1m) == 1 and requested_chunks("oak").sorted() == numbers(0, 39)
    expect preload.stdout().starts_with("not ready  t1/oak")
      and preload.stdout().ends_with(ready_lines(oak[1..]))
  })
}

test "if neither the rack's folder nor the first tablet can take chunks, the next tablet does" {
  with_depot(() => {
    oak = twins("oak", 8, [1, 2, 3])
    for tablet in ["t1", "t2", "t3"] { io.make_folders("rack/{tablet}") }
    file_details.chmod("rack/t1", 0o555)
    file_details.chmod("rack", 0o555)
    expect start_on_link(oak, "--attempts 1").wait_for_exit(1m) == 1 and are_on_tablets(oak[1..])
    expect requested_chunks("oak").sorted() == numbers(0, 7)
  })
}

test "if the rack's own folder can't take chunks, they're kept on the tablet" {
  with_depot(() => {
    oak = twins("oak", 40, [1])
    io.make_folders("rack/t1")
    file_details.chmod("rack", 0o555)
    preload = start_on_link(oak)
    wait(1s)
    preload.signal(:term)
    expect preload.wait_for_exit(1s) == 143 and count_chunk_files() > 15

    saved = count_chunk_files()
    Peers.requests = []
    expect start_on_link(oak).wait_for_exit(1m) == 0 and are_on_tablets(oak)
    expect requested_chunks("oak").size == 40 - saved and count_chunk_files() == 0
  })
}

test "a map that stalls for twelve tablets holds up a healthy one for a single timeout" {
  with_depot(() => {
    healthy = twins("elm", 40, [13], "b")
    for chunk in 0..40 { Peers.stalling.add(("oak", chunk)) }
    _ = start_on_link(twins("oak", 40, numbers(1, 12), weight: 10) + healthy, "--timeout 3s")
    wait(6s)
    expect is_on_tablet(healthy[0].target)
  })
}

test "if a chunk can't be saved anywhere, the reason is the tablet's, and it counts as downloaded" {
  with_depot(() => {
    (oak, elm) = (twins("oak", 1, [1]), twins("elm", 1, [2]))
    for tablet in ["t1", "t2"] { io.make_folders("rack/{tablet}") }
    file_details.chmod("rack/t1", 0o555)
    file_details.chmod("rack", 0o555)
    preload = start_on_link(oak + elm, "--attempts 2")
    expect preload.wait_for_exit(1m) == 1
    expect preload.stdout().starts_with("not ready  t1/oak (revision r1): rack/t1/")
    expect preload.stderr().ends_with("downloaded {3 * chunk_size} bytes, delivered 65536 bytes\n")
  })
}

// ## Changes to the list

test "a twin's new revision costs the other no chunk, even across a stop" {
  with_depot(() => {
    oak = twins("oak", 100, [1, 2])
    preload = start_on_link(oak, "--poll 100ms")
    wait(2550ms)
    Peers.jobs[0].target = samples.target("t1", "oak", 100 * chunk_size, "r2")
    wait(500ms)
    preload.signal(:term)
    expect preload.wait_for_exit(1s) == 143

    Peers.must_not_fetch = saved_chunks()
    expect Peers.must_not_fetch.count(heading => heading.starts_with("oak r1")) >= 50
    expect start_on_link(Peers.jobs).wait_for_exit(1m) == 0 and are_delivered()
  })
}

test "a request goes on when the twin whose turn it was leaves the list" {
  with_depot(() => {
    oak = twins("oak", 40, [1, 2])
    preload = start_on_link([oak[0]], "--poll 100ms")
    wait(1s)
    Peers.jobs = [oak[1]]
    expect preload.wait_for_exit(1m) == 0 and preload.stdout() == ready_lines(oak[1..])
    expect requested_chunks("oak").sorted() == numbers(0, 39)
  })
}

test "jobs whose checksums differ aren't twins" {
  with_depot(() => {
    var oak = twins("oak", 10, [1, 2])
    oak[1].target.sha256 = "0".repeat(64)
    preload = start_on_link(oak)
    expect preload.wait_for_exit(1m) == 1 and is_on_tablet(oak[0].target)
    expect read_file_bytes("rack/t2/oak") is none
    expect preload.stdout()
      == ready_lines(oak[..1])
        + "not ready  t2/oak (revision r1): its chunks don't match its checksum\n"
  })
}

test "an unlisted tablet's chunks never expire while a listed twin lacks the map" {
  with_depot(() => {
    oak = twins("oak", 3, [1, 2])
    leave_chunks(oak[0], 0, 1)
    wait(30 * day)
    Peers.fail_always(500)
    expect start_on_link([oak[1]], "--attempts 1").wait_for_exit(1m) == 1
      and count_chunk_files() == 2
    expect start_on_link([]).wait_for_exit(1m) == 0 and count_chunk_files() == 0
  })
}

test "a map that's found on its tablet loses its chunks, at once if they're that tablet's" {
  with_depot(() => {
    oak = twins("oak", 3, [1, 2])
    holder = each(0, 1)
    put_on_tablet(oak[0].target)
    leave_chunks(oak[holder], 0, 1)
    Peers.stalling_once.add(("elm", 0))
    preload = start_on_link([oak[0]] + twins("elm", 1, [3]))
    wait(1s)
    if holder == 0 { expect count_chunk_files() == 0 }
    expect preload.wait_for_exit(1m) == 0 and count_chunk_files() == 0
  })
}

test "no chunk is left if the last twin that lacks the map leaves the list, even after a stop" {
  with_depot(() => {
    (oak, elm) = (twins("oak", 3, [1, 2]), twins("elm", 1, [3], "b"))
    write_file("rack/t1", "not a folder")
    Peers.stalling.add(("elm", 0))
    preload = start_on_link(oak + elm)
    wait(2s)
    expect is_on_tablet(oak[1].target) and count_chunk_files() == 3

    Peers.jobs = [oak[1]] + elm
    wait(5s)
    preload.signal(:term)
    expect preload.wait_for_exit(1s) == 143 and count_chunk_files() == 0
  })
}

// ## Any rack

type Chunk = Int where 0 <= it < 4
type Holding = nothing | right_map | wrong_map | chunks(Chunk, Chunk)
type Listing = unlisted | crew_a | crew_b | emergency
type Health = good | unwritable | unreadable

data Tablet { holding: Holding, listing: Listing, health: Health }

type Tablets = List<Tablet> where it.size <= 5
type Parallel = Int where 1 <= it <= 5

test "whatever the tablets hold, just what's missing is fetched, once, and only bad ones go without" (
  rack: Tablets,
  parallel: Parallel,
) {
  set_time_limit(120s)
  with_depot(() => {
    oak = twins("oak", 4, numbers(0, rack.size - 1))
    var listed = List<Job>(), missing = Set.of(numbers(0, 3)), is_needed = false
    var expected = List<Bool>(), delivered = 0
    for index, tablet in rack {
      folder: Path = "rack/t{index}"
      io.make_folders(folder)
      is_readable = tablet.health is not :unreadable
      match tablet.holding {
        :nothing => {}
        :right_map => {
          put_on_tablet(oak[index].target)
          if is_readable { missing = Set() }
        }
        :wrong_map => put_damaged_on_tablet(oak[index].target)
        :chunks(first, last) => {
          leave_chunks(oak[index], first, last)
          if is_readable { missing.retain(chunk => not (first <= chunk <= last)) }
        }
      }

      if tablet.health is :unwritable { file_details.chmod(folder, 0o555) }
      if not is_readable { deny("rack/t{index}") }
      if tablet.listing is :unlisted { continue }

      crew = if tablet.listing is :crew_a { "a" } else { "b" }
      listed.push(Job { ..oak[index], crew, is_emergency: tablet.listing is :emergency })
      has_map = is_readable and tablet.holding is :right_map
      is_needed = is_needed or (is_readable and not has_map)
      expected.push(has_map or tablet.health is :good)
      if not has_map and tablet.health is :good { delivered += 4 * chunk_size }
    }

    preload = start_on_link(listed, "--attempts 2 --parallel {parallel}")
    expect preload.wait_for_exit(1m) == if expected.has(false) { 1 } else { 0 }
    expect preload.stdout().lines().map(line => line.starts_with("ready")) == expected
    for index, is_ready in expected { expect not is_ready or is_on_tablet(listed[index].target) }
    expect requested_chunks("oak").sorted() == if is_needed { missing.keys().sorted() } else { [] }

    totals = "downloaded {Peers.requests.size * chunk_size} bytes, delivered {delivered} bytes"
    expect preload.stderr().contains(totals) == (delivered > 0)
  })
}

type Slot = Int where 0 <= it < 3
type Happening = toggle_listed(Slot) | toggle_emergency(Slot) | revise(Slot) | stop | power_cut
type Evening = List<Happening> where it.size <= 6

test "however twins come and go, no saved chunk is fetched again, and none outlasts its use" (
  evening: Evening,
) {
  set_time_limit(120s)
  with_depot(() => {
    var all = twins("oak", 6, [0, 1]) + twins("oak", 6, [2], "b"), is_listed = [true, true, false]
    Peers.jobs = all[..2]
    command = "rack --parallel 2 --poll 100ms"
    var preload = start_command(command)
    for happening in evening {
      wait(700ms)
      match happening {
        :toggle_listed(slot) => is_listed[slot] = not is_listed[slot]
        :toggle_emergency(slot) => all[slot].is_emergency = not all[slot].is_emergency
        :revise(slot) => {
          revision = if all[slot].target.revision == "r1" { "r2" } else { "r1" }
          all[slot].target = samples.target("t{slot}", "oak", 6 * chunk_size, revision)
        }
        :stop => {
          preload.signal(:term)
          _ = preload.wait_for_exit(1s)
          preload = start_command(command)
        }
        :power_cut => {
          power_loss()
          preload = start_command(command)
        }
      }

      Peers.jobs = [0, 1, 2].filter(slot => is_listed[slot]).map(slot => all[slot])
      Peers.must_not_fetch = saved_chunks()
    }

    // The run may have ended before the last change to the list.
    expect preload.wait_for_exit(1m) == 0 and run_command(command).exit_code == 0
    expect are_delivered() and saved_chunks().all(heading => {
      not Peers.jobs.any(listed => heading.starts_with("oak {listed.target.revision} "))
    })
  })
}

test "whatever fails, each twin has the whole map or none, and the next run finishes" {
  set_time_limit(120s)
  with_depot(() => {
    oak = twins("oak", 2, [1, 2, 3])
    leave_chunks(oak[2], 0, 0)
    Peers.jobs = [oak[0], urgent(oak[1])]
    run = simulate(() => run_command("rack --attempts 2"))

    power_loss()
    for listed in Peers.jobs {
      is_absent = read_file_bytes("rack/{listed.target.tablet}/oak") is none
      expect is_on_tablet(listed.target)
        or (is_absent and not run.stdout.contains(ready_lines([listed])))
    }

    expect run_command("rack").exit_code == 0 and are_delivered()
    expect count_chunk_files() == 0
  })
}
