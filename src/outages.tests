// These tests run the whole command, while the services or the disk fail.
import server/scenarios {
  Behavior, FakeResponse, OutgoingCall, PeerResponse, Peers, becomes_true, checkpoint, power_loss,
  read_file, read_file_bytes, run_command, set_disk_fault, set_peer, set_peer_behavior,
  start_command, wait, write_file,
}
import ./depot {
  BadReply, Depot, are_delivered, count_chunk_files, emergency, is_on_tablet, job, trickle_url,
  with_depot,
}
import ./jobs { Job }
import ./samples

with scenarios
with Peers = Depot {}

test "whatever fails, a tablet has the old map or the new one, and the next run finishes" {
  set_time_limit(120s)
  with_depot(() => {
    (older, newer) = (job("north", "oak", 2), job("north", "oak", 2, revision: "r2"))
    write_file("rack/north/oak", samples.bytes_of(older.target))
    Peers.jobs = [newer, emergency("east", "fire", 1)]
    run = simulate(() => run_command("rack --attempts 2"))
    expect is_on_tablet(older.target) or is_on_tablet(newer.target)
    expect read_file_bytes("rack/east/fire") is none or is_on_tablet(Peers.jobs[1].target)

    // What was reported as ready has reached the disk.
    power_loss()
    for listed in Peers.jobs {
      if run.stdout.contains("ready      {listed.target.label()}") {
        expect is_on_tablet(listed.target)
      }
    }

    expect run_command("rack").exit_code == 0 and are_delivered()
  })
}

test "a full disk is waited out" {
  with_depot(() => {
    Peers.jobs = [job("north", "oak", 6)]
    preload = start_command("rack")
    wait(1500ms)
    set_disk_fault(:full)
    wait(20s)
    set_disk_fault(:ok)
    expect preload.wait_for_exit(1m) == 0 and is_on_tablet(Peers.jobs[0].target)
    expect Peers.requests.count(request => request.chunk < 4) == 4
  })
}

test "flaky services only slow it down" {
  with_depot(() => {
    Peers.jobs = [job("north", "oak", 6), job("south", "elm", 6), emergency("east", "fire", 3)]
    for service in ["jobs", "maps"] { set_peer(service, :flaky(30)) }
    expect run_command("rack").exit_code == 0 and are_delivered()
  })
}

test "downloads go on while the job service is down, and the dispatcher is told" {
  with_depot(() => {
    Peers.jobs = [job("north", "oak", 20)]
    preload = start_command("rack --parallel 1 --attempts 2")
    wait(1s)
    set_peer("jobs", :down)
    expect preload.wait_for_exit(2m) == 3 and is_on_tablet(Peers.jobs[0].target)
    expect preload.stdout() == "ready      north/oak (revision r1)\n"
  })
}

test "without a job list, it says so" {
  with_depot(() => {
    set_peer_behavior(
      "jobs",
      each(
        Behavior { response: :stall },
        Behavior { response: :down },
        Behavior { body: "<html>" },
      ),
    )
    since = checkpoint()
    run = run_command("rack --attempts 4")
    expect run.exit_code == 3 and run.stderr.contains("can't get the job list")
    expect checkpoint().at - since.at >= (1s + 2s + 4s).ms()
  })
}

test "a reply that isn't the chunk never becomes a map" {
  with_depot(() => {
    Peers.jobs = [job("north", "oak", 1)]
    set_peer_behavior("maps", each(Behavior { response: :status(200) }, Behavior { body: "short" }))
    expect run_command("rack --attempts 2").exit_code == 1 and read_file("rack/north/oak") is none
  })
}

test "a reply is only saved if it's a 206 for the very range of a map of the listed size" {
  with_depot(() => {
    Peers.jobs = [Job { target: samples.target("north", "oak", 5), crew: "north", weight: 1 }]
    (status, range) =
      each((200, "bytes 0-4/5"), (206, "bytes 0-4/6"), (206, "bytes 1-5/5"), (206, ""))
    reply = FakeResponse { status, headers: [("content-range", range)], body: "oak r" }
    Peers.bad_replies = [BadReply { reply }]
    run = run_command("rack --attempts 1")
    expect run.exit_code == 1 and count_chunk_files() == 0
    expect run.stdout
      == "not ready  north/oak (revision r1): the reply isn't the range that was asked for\n"
  })
}

test "a server that ignores the range isn't left to send the whole map" {
  with_depot(() => {
    Peers.jobs = [job("north", "oak", 2)]
    reply = FakeResponse { binary_body: samples.bytes_of(Peers.jobs[0].target) }
    Peers.bad_replies = [BadReply { reply }]
    run = run_command("rack --parallel 1 --attempts 1")
    expect run.exit_code == 1 and run.stdout.contains("max_body")
  })
}

test "by default, a job gets 20 attempts, with waits that level off at a minute" {
  with_depot(() => {
    Peers.jobs = [job("north", "oak", 1)]
    set_peer("maps", :status(503))
    since = checkpoint()
    expect run_command("rack --poll 1h").exit_code == 1
    expect seconds_between(since.outgoing_calls("GET /maps"))
      == [1, 2, 4, 8, 16, 32] + List.filled(13, 60)
  })
}

test "an outage costs a large map only a few more requests than a small one" {
  with_depot(() => {
    Peers.jobs = [job("north", "oak", 40)]
    Peers.fail_always(503)
    expect run_command("rack --parallel 1 --poll 1h").exit_code == 1
    expect Peers.requests.map(request => request.chunk)
      == [0, 1, 2, 3, 4, 5, 6, 7] + List.filled(19, 0)
  })
}

test "a stalled chunk times out, is retried after growing waits, and holds up no other map" {
  with_depot(() => {
    Peers.jobs = [job("north", "oak", 3), job("south", "elm", 3)]
    Peers.stalling.add(("oak", 1))
    run = run_command("rack --timeout 10s --attempts 5")
    expect run.exit_code == 1 and run.stdout.starts_with("not ready  north/oak (revision r1): ")
    expect read_file("rack/north/oak") is none and is_on_tablet(Peers.jobs[1].target)

    tries = Peers.requests_for("oak").filter(request => request.chunk == 1)
    expect tries.size == 5 and Peers.requests.size == 10
    for index, pause in [1s, 2s, 4s, 8s] {
      gap = tries[index + 1].at - tries[index].at
      expect 10s + pause - 100ms < gap < 10s + pause + 100ms
    }

    // The next run needs only the chunk that was given up on.
    Peers.stalling = Set()
    expect run_command("rack").exit_code == 0 and Peers.requests.size == 11
  })
}

test "a reply that's slow but never silent isn't taken for a stall" {
  with_depot(() => {
    Peers.jobs = [job("north", "oak", 1)]
    set_peer_behavior("maps", Behavior { send_duration: 1m })
    expect run_command("rack --timeout 20s").exit_code == 0 and Peers.requests.size == 1
  })
}

test "a reply may trickle in for up to 20 times the timeout" {
  with_depot(() => {
    Peers.jobs = [job("north", "oak", 1)]
    set_peer_behavior("maps", Behavior { send_duration: 195s })
    expect run_command("rack --timeout 10s --poll 1h").exit_code == 0 and Peers.requests.size == 1
  })
}

test "a reply that trickles in without end times out, and is retried" {
  with_depot(() => {
    Peers.jobs = [job("north", "oak", 1)]
    (setting, exit_code) = each(("MAPS_URL", 1), ("JOBS_URL", 3))
    since = checkpoint()
    preload = start_command("{setting}={trickle_url} rack --timeout 10s --attempts 2")
    expect preload.wait_for_exit(10m) == exit_code

    // Both attempts got their full time, so it wasn't a silence that ended them.
    expect (checkpoint().at - since.at) / 1000 == 200 + 1 + 200
  })
}

test "the job list's waits grow, and its failures are counted afresh after a good reading" {
  with_depot(() => {
    Peers.jobs = [job("north", "oak", 15)]
    preload = start_command("rack --parallel 1 --poll 1h --attempts 4")
    wait(1s)

    // The list is next read once the map is ready. Three readings fail, and the fourth has a job.
    set_peer("jobs", :status(503))
    wait(20s)
    Peers.jobs.push(job("south", "elm", 10))
    set_peer("jobs", :ok)
    wait(5s)

    set_peer("jobs", :status(503))
    since = checkpoint()
    expect preload.wait_for_exit(5m) == 3 and is_on_tablet(Peers.jobs[1].target)
    expect seconds_between(since.outgoing_calls("GET /jobs")) == [1, 2, 4]
  })
}

test "a list that hasn't changed counts as a good reading" {
  with_depot(() => {
    Peers.jobs = [job("north", "oak", 20)]
    set_peer("maps", :slow(5s))
    preload = start_command("rack --parallel 1 --poll 10s")
    for _ in 0..2 {
      wait(500ms)
      set_peer("jobs", :status(503))
      since = checkpoint()
      expect becomes_true(20s, () => since.outgoing_calls("GET /jobs").size == 3)
      expect seconds_between(since.outgoing_calls("GET /jobs")) == [1, 2]
      set_peer("jobs", :ok)
      wait(5s)
    }

    expect preload.wait_for_exit(5m) == 0 and Peers.lists_sent == 1
  })
}

fn seconds_between(calls: [OutgoingCall]) -> List<Int> {
  List.filled_by(calls.size - 1, index => (calls[index + 1].at - calls[index].at) / 1000)
}

test "it rides out an outage of the map service" {
  with_depot(() => {
    Peers.jobs = [job("north", "oak", 6)]
    set_peer("maps", each(PeerResponse.down, :stall, :drop, :status(503)))
    preload = start_command("rack")
    wait(2m)
    set_peer("maps", :ok)
    expect preload.wait_for_exit(2m) == 0 and is_on_tablet(Peers.jobs[0].target)
  })
}
