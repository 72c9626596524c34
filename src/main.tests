// These tests run the real main against fakes of the two services, on a simulated machine.
import server/scenarios {
  Behavior, CommandResult, FakeResponse, OutgoingCall, PeerResponse, Peers, becomes_true,
  checkpoint, consistently, main_host, power_loss, read_file, read_file_bytes, remove_file,
  run_command, set_disk_fault, set_peer, set_peer_behavior, start_command, wait, write_file,
}
import ./depot {
  BadReply, Depot, are_delivered, count_chunk_files, emergency, files_in_rack, is_on_tablet, job,
  put_damaged_on_tablet, requested_maps, trickle_url, with_depot,
}
import ./jobs { Job }
import ./samples

with scenarios
with Peers = Depot {}

// ## A plain evening

test "each map ends up in its tablet's folder" {
  with_depot(() => {
    Peers.jobs = [job("north", "oak", 3), job("south", "elm st #2?", 1)]
    run = run_command("rack")
    expect run.exit_code == 0
    expect run.stdout
      == "ready      north/oak (revision r1)\nready      south/elm st #2? (revision r1)\n"
    expect are_delivered()
    expect Peers.requests.size == 4
  })
}

test "a second run fetches only a map that has been spoiled since" {
  with_depot(() => {
    Peers.jobs = [job("north", "oak", 2), job("south", "elm", 1)]
    expect run_command("rack").exit_code == 0

    write_file("rack/south/elm", "x".repeat(Peers.jobs[1].target.size))
    Peers.requests = []
    expect run_command("rack").exit_code == 0
    expect requested_maps() == ["elm"]
    expect is_on_tablet(Peers.jobs[1].target)
  })
}

test "a map that's removed or cut short during the run isn't reported as ready" {
  with_depot(() => {
    Peers.jobs = [job("north", "oak", 1), job("south", "elm", 3)]
    preload = start_command("rack --parallel 1")
    expect becomes_true(2s, () => is_on_tablet(Peers.jobs[0].target))
    if each(true, false) { remove_file("rack/north/oak") } else { write_file("rack/north/oak", "") }
    expect preload.wait_for_exit(1m) == 1
    expect preload.stdout().lines() == [
      "not ready  north/oak (revision r1): it was delivered, but can't be found any more",
      "ready      south/elm (revision r1)",
    ]
  })
}

test "a map that's overwritten during the run isn't reported as ready, even at the same size" {
  with_depot(() => {
    Peers.jobs = [job("north", "oak", 1), job("south", "elm", 3)]
    preload = start_command("rack --parallel 1")
    expect becomes_true(2s, () => is_on_tablet(Peers.jobs[0].target))
    write_file("rack/north/oak", samples.bytes_of(job("north", "oak", 1, revision: "r0").target))
    is_stopped = each(false, true)
    if is_stopped { preload.signal(:term) }
    expect preload.wait_for_exit(1m) == if is_stopped { 143 } else { 1 }
    expect preload.stdout().lines()[0]
      == "not ready  north/oak (revision r1): it was delivered, but can't be found any more"
  })
}

test "a map that can't be looked at any more isn't reported as ready" {
  with_depot(() => {
    Peers.jobs = [job("north", "oak", 1), job("south", "elm", 3)]
    preload = start_command("rack --parallel 1")
    wait(2s)
    main_host().edit_disk(disk => { disk.denied = ["rack/north/oak"] })
    expect preload.wait_for_exit(1m) == 1
    expect preload.stdout().lines() == [
      "not ready  north/oak (revision r1): it was delivered, but can't be checked any more: "
        + "rack/north/oak: access is denied",
      "ready      south/elm (revision r1)",
    ]
  })
}

test "a stop cuts the last check short, and vouches only for the maps that it got to" {
  with_depot(() => {
    Peers.jobs = List.filled_by(20, number => job("north", "map{number}", 1))
    Peers.jobs.push(job("south", "elm", 1))
    Peers.stalling.add(("elm", 0))
    preload = start_command("rack")
    wait(20s)
    set_disk_fault(:slow(1s))

    // The signal comes before the last check, or in the middle of it.
    if each(false, true) {
      _ = Peers.jobs.pop()
      wait(6s)
    }

    preload.signal(:term)
    expect preload.wait_for_exit(7s) == 143
    lines = preload.stdout().lines()
    expect lines[0] == "ready      north/map0 (revision r1)"
    expect lines[19]
      == "not ready  north/map19 (revision r1): it was delivered, but "
        + "the run was stopped before its last check"
  })
}

test "a stop still reports the maps that are ready" {
  with_depot(() => {
    Peers.jobs = [job("north", "oak", 1), job("south", "elm", 3)]
    preload = start_command("rack --parallel 1")
    wait(1500ms)
    preload.signal(:hup)
    expect preload.wait_for_exit(1s) == 129
    expect preload.stdout().lines() == [
      "ready      north/oak (revision r1)",
      "not ready  south/elm (revision r1): it's unfinished",
    ]
  })
}

test "an empty list is nothing to do, and it says so" {
  with_depot(() => {
    expect run_command("rack") == CommandResult { stderr: "preload: the job list is empty\n" }
  })
}

test "a refused job is reported, and the rest are done" {
  with_depot(() => {
    Peers.jobs = [job("north", "oak", 1), job("north", "oak", 1, revision: "r2")]
    run = run_command("rack")
    expect run.exit_code == 1 and is_on_tablet(Peers.jobs[0].target)
    expect run.stdout.contains(
      "refused    north/oak (revision r2): another job needs the same file"
    )
  })
}

test "a list whose only entry is refused isn't called empty" {
  with_depot(() => {
    Peers.crewless = [job("north", "oak", 3)]
    run = run_command("rack")
    expect run.exit_code == 1 and run.stdout == "refused    job 1: its crew isn't listed\n"
    expect run.stderr == "refused job 1: its crew isn't listed\n" and Peers.requests.is_empty()
  })
}

test "a refusal is logged at once, and only once" {
  with_depot(() => {
    Peers.jobs = [job("north", "oak", 12), job("north", "oak", 1, revision: "r2")]
    preload = start_command("rack --parallel 1")
    expect becomes_true(1s, () => preload.stderr().contains("refused north/oak (revision r2)"))
    Peers.jobs.push(job("south", "elm", 1))
    expect preload.wait_for_exit(1m) == 1 and preload.stderr().count("refused") == 1
  })
}

test "a bad option or address stops it from starting" {
  with_depot(() => {
    expect run_command(each("", "rack --timeout 0s", "MAPS_URL=ftp://x rack")).exit_code == 2
  })
}

// ## The totals

fn totals(downloaded: Int, delivered: Int) -> Text {
  "preload: downloaded {downloaded} bytes, delivered {delivered} bytes\n"
}

test "a run ends with its totals only if it put a map on a tablet, even an empty one" {
  with_depot(() => {
    size = each(0, 100_000)
    Peers.jobs = [Job { target: samples.target("north", "oak", size), crew: "north", weight: 1 }]
    expect run_command("rack").stderr.ends_with(totals(size, size))
    expect not run_command("rack").stderr.contains("downloaded")
  })
}

test "a run that's stopped or loses the job list gives its totals too" {
  with_depot(() => {
    Peers.jobs = [job("north", "oak", 1), job("north", "elm", 3)]
    (oak, elm) = (Peers.jobs[0].target.size, Peers.jobs[1].target.size)
    preload = start_command("rack --parallel 1 --attempts 1")
    wait(2500ms)
    if each(true, false) {
      preload.signal(:term)
      expect preload.wait_for_exit(1s) == 143
      expect preload.stderr().ends_with(totals(oak + 65_536, oak))
    } else {
      set_peer("jobs", :down)
      expect preload.wait_for_exit(1m) == 3
      expect preload.stderr().ends_with(totals(oak + elm, oak + elm))
    }
  })
}

test "the totals count chunks that were of no use, but not requests that failed" {
  with_depot(() => {
    Peers.jobs = [job("north", "oak", 1), job("south", "elm", 2)]
    (oak, elm) = (Peers.jobs[0].target.size, Peers.jobs[1].target.size)
    Peers.fail_once(503, "oak", 0)
    Peers.corrupt.add(("elm", 1))
    expect run_command("rack").stderr.ends_with(totals(oak + 2 * elm, oak))
  })
}

// ## Services and disks that fail

test "whatever fails, a tablet has the old map or the new one, and the next run finishes" {
  set_time_limit(120s)
  with_depot(() => {
    (older, newer) = (job("north", "oak", 2), job("north", "oak", 2, revision: "r2"))
    write_file("rack/north/oak", samples.bytes_of(older.target))
    Peers.jobs = [newer, emergency("east", "fire", 1)]
    run = simulate(() => run_command("rack --attempts 2"))
    expect is_on_tablet(older.target) or is_on_tablet(newer.target)
    expect read_file_bytes("rack/east/fire") is none or is_on_tablet(Peers.jobs[1].target)

    // What was reported as ready has reached the disk.
    power_loss()
    for listed in Peers.jobs {
      if run.stdout.contains("ready      {listed.target.label()}") {
        expect is_on_tablet(listed.target)
      }
    }

    expect run_command("rack").exit_code == 0 and are_delivered()
  })
}

test "a full disk is waited out" {
  with_depot(() => {
    Peers.jobs = [job("north", "oak", 6)]
    preload = start_command("rack")
    wait(1500ms)
    set_disk_fault(:full)
    wait(20s)
    set_disk_fault(:ok)
    expect preload.wait_for_exit(1m) == 0 and is_on_tablet(Peers.jobs[0].target)
    expect Peers.requests.count(request => request.chunk < 4) == 4
  })
}

test "flaky services only slow it down" {
  with_depot(() => {
    Peers.jobs = [job("north", "oak", 6), job("south", "elm", 6), emergency("east", "fire", 3)]
    for service in ["jobs", "maps"] { set_peer(service, :flaky(30)) }
    expect run_command("rack").exit_code == 0 and are_delivered()
  })
}

test "downloads go on while the job service is down, and the dispatcher is told" {
  with_depot(() => {
    Peers.jobs = [job("north", "oak", 20)]
    preload = start_command("rack --parallel 1 --attempts 2")
    wait(1s)
    set_peer("jobs", :down)
    expect preload.wait_for_exit(2m) == 3 and is_on_tablet(Peers.jobs[0].target)
    expect preload.stdout() == "ready      north/oak (revision r1)\n"
  })
}

test "without a job list, it says so" {
  with_depot(() => {
    set_peer_behavior(
      "jobs",
      each(
        Behavior { response: :stall },
        Behavior { response: :down },
        Behavior { body: "<html>" },
      ),
    )
    since = checkpoint()
    run = run_command("rack --attempts 4")
    expect run.exit_code == 3 and run.stderr.contains("can't get the job list")
    expect checkpoint().at - since.at >= (1s + 2s + 4s).ms()
  })
}

test "a reply that isn't the chunk never becomes a map" {
  with_depot(() => {
    Peers.jobs = [job("north", "oak", 1)]
    set_peer_behavior("maps", each(Behavior { response: :status(200) }, Behavior { body: "short" }))
    expect run_command("rack --attempts 2").exit_code == 1 and read_file("rack/north/oak") is none
  })
}

test "a reply is only saved if it's a 206 for the very range of a map of the listed size" {
  with_depot(() => {
    Peers.jobs = [Job { target: samples.target("north", "oak", 5), crew: "north", weight: 1 }]
    (status, range) =
      each((200, "bytes 0-4/5"), (206, "bytes 0-4/6"), (206, "bytes 1-5/5"), (206, ""))
    reply = FakeResponse { status, headers: [("content-range", range)], body: "oak r" }
    Peers.bad_replies = [BadReply { reply }]
    run = run_command("rack --attempts 1")
    expect run.exit_code == 1 and count_chunk_files() == 0
    expect run.stdout
      == "not ready  north/oak (revision r1): the reply isn't the range that was asked for\n"
  })
}

test "a server that ignores the range isn't left to send the whole map" {
  with_depot(() => {
    Peers.jobs = [job("north", "oak", 2)]
    reply = FakeResponse { binary_body: samples.bytes_of(Peers.jobs[0].target) }
    Peers.bad_replies = [BadReply { reply }]
    run = run_command("rack --parallel 1 --attempts 1")
    expect run.exit_code == 1 and run.stdout.contains("max_body")
  })
}

test "by default, a job gets 20 attempts, with waits that level off at a minute" {
  with_depot(() => {
    Peers.jobs = [job("north", "oak", 1)]
    set_peer("maps", :status(503))
    since = checkpoint()
    expect run_command("rack --poll 1h").exit_code == 1
    expect seconds_between(since.outgoing_calls("GET /maps"))
      == [1, 2, 4, 8, 16, 32] + List.filled(13, 60)
  })
}

test "an outage costs a large map only a few more requests than a small one" {
  with_depot(() => {
    Peers.jobs = [job("north", "oak", 40)]
    Peers.fail_always(503)
    expect run_command("rack --parallel 1 --poll 1h").exit_code == 1
    expect Peers.requests.map(request => request.chunk)
      == [0, 1, 2, 3, 4, 5, 6, 7] + List.filled(19, 0)
  })
}

test "a stalled chunk times out, is retried after growing waits, and holds up no other map" {
  with_depot(() => {
    Peers.jobs = [job("north", "oak", 3), job("south", "elm", 3)]
    Peers.stalling.add(("oak", 1))
    run = run_command("rack --timeout 10s --attempts 5")
    expect run.exit_code == 1 and run.stdout.starts_with("not ready  north/oak (revision r1): ")
    expect read_file("rack/north/oak") is none and is_on_tablet(Peers.jobs[1].target)

    tries = Peers.requests_for("oak").filter(request => request.chunk == 1)
    expect tries.size == 5 and Peers.requests.size == 10
    for index, pause in [1s, 2s, 4s, 8s] {
      gap = tries[index + 1].at - tries[index].at
      expect 10s + pause - 100ms < gap < 10s + pause + 100ms
    }

    // The next run needs only the chunk that was given up on.
    Peers.stalling = Set()
    expect run_command("rack").exit_code == 0 and Peers.requests.size == 11
  })
}

test "a reply that's slow but never silent isn't taken for a stall" {
  with_depot(() => {
    Peers.jobs = [job("north", "oak", 1)]
    set_peer_behavior("maps", Behavior { send_duration: 1m })
    expect run_command("rack --timeout 20s").exit_code == 0 and Peers.requests.size == 1
  })
}

test "a reply may trickle in for up to 20 times the timeout" {
  with_depot(() => {
    Peers.jobs = [job("north", "oak", 1)]
    set_peer_behavior("maps", Behavior { send_duration: 195s })
    expect run_command("rack --timeout 10s --poll 1h").exit_code == 0 and Peers.requests.size == 1
  })
}

test "a reply that trickles in without end times out, and is retried" {
  with_depot(() => {
    Peers.jobs = [job("north", "oak", 1)]
    (setting, exit_code) = each(("MAPS_URL", 1), ("JOBS_URL", 3))
    since = checkpoint()
    preload = start_command("{setting}={trickle_url} rack --timeout 10s --attempts 2")
    expect preload.wait_for_exit(10m) == exit_code

    // Both attempts got their full time, so it wasn't a silence that ended them.
    expect (checkpoint().at - since.at) / 1000 == 200 + 1 + 200
  })
}

test "the job list's waits grow, and its failures are counted afresh after a good reading" {
  with_depot(() => {
    Peers.jobs = [job("north", "oak", 15)]
    preload = start_command("rack --parallel 1 --poll 1h --attempts 4")
    wait(1s)

    // The list is next read once the map is ready. Three readings fail, and the fourth has a job.
    set_peer("jobs", :status(503))
    wait(20s)
    Peers.jobs.push(job("south", "elm", 10))
    set_peer("jobs", :ok)
    wait(5s)

    set_peer("jobs", :status(503))
    since = checkpoint()
    expect preload.wait_for_exit(5m) == 3 and is_on_tablet(Peers.jobs[1].target)
    expect seconds_between(since.outgoing_calls("GET /jobs")) == [1, 2, 4]
  })
}

test "a list that hasn't changed counts as a good reading" {
  with_depot(() => {
    Peers.jobs = [job("north", "oak", 20)]
    set_peer("maps", :slow(5s))
    preload = start_command("rack --parallel 1 --poll 10s")
    for _ in 0..2 {
      wait(500ms)
      set_peer("jobs", :status(503))
      since = checkpoint()
      expect becomes_true(20s, () => since.outgoing_calls("GET /jobs").size == 3)
      expect seconds_between(since.outgoing_calls("GET /jobs")) == [1, 2]
      set_peer("jobs", :ok)
      wait(5s)
    }

    expect preload.wait_for_exit(5m) == 0 and Peers.lists_sent == 1
  })
}

fn seconds_between(calls: [OutgoingCall]) -> List<Int> {
  List.filled_by(calls.size - 1, index => (calls[index + 1].at - calls[index].at) / 1000)
}

test "it rides out an outage of the map service" {
  with_depot(() => {
    Peers.jobs = [job("north", "oak", 6)]
    set_peer("maps", each(PeerResponse.down, :stall, :drop, :status(503)))
    preload = start_command("rack")
    wait(2m)
    set_peer("maps", :ok)
    expect preload.wait_for_exit(2m) == 0 and is_on_tablet(Peers.jobs[0].target)
  })
}

test "a map that doesn't match its checksum is fetched twice, and never delivered" {
  with_depot(() => {
    Peers.jobs = [job("north", "oak", 2)]
    Peers.jobs[0].target.sha256 = "0".repeat(64)
    run = run_command("rack")
    expect run.exit_code == 1 and Peers.requests.size == 4 and read_file("rack/north/oak") is none
    expect run.stdout == "not ready  north/oak (revision r1): its chunks don't match its checksum\n"
  })
}

// ## Large maps

fn large_job() -> Job {
  Job { target: samples.target("north", "county", 5 << 20), crew: "north", weight: 1 }
}

test "a large map that's served with one wrong byte is fetched twice, and never delivered" {
  with_depot(() => {
    Peers.jobs = [large_job()]
    Peers.corrupt.add(("county", 79))
    preload = start_command("rack")
    expect consistently(45s, () => not files_in_rack().has("rack/north/county"))
    expect preload.exit_code() == 1 and Peers.requests.size == 2 * 80
    expect preload.stdout()
      == "not ready  north/county (revision r1): its chunks don't match its checksum\n"
  })
}

test "a large map whose last byte is wrong is replaced, and isn't ready if that happens again" {
  with_depot(() => {
    county = large_job()
    put_damaged_on_tablet(county.target, county.target.size - 1)
    Peers.jobs = [county, job("north", "elm", 40)]
    preload = start_command("rack")
    wait(25s)
    expect is_on_tablet(county.target) and Peers.requests_for("county").size == 80

    is_spoiled = each(false, true)
    if is_spoiled { put_damaged_on_tablet(county.target, county.target.size - 1) }
    expect preload.wait_for_exit(1m) == if is_spoiled { 1 } else { 0 }
    expect preload.stdout().lines()[0]
      == if is_spoiled {
        "not ready  north/county (revision r1): it was delivered, but can't be found any more"
      } else {
        "ready      north/county (revision r1)"
      }
  })
}
