// These tests run the whole command, while tablets are taken out of the rack.
import io
import server/scenarios {
  HostProcess, Peers, becomes_true, run_command, set_disk_fault, set_peer, start_command, wait,
  write_file,
}
import ./depot { Depot, are_delivered, chunk_time, is_on_tablet, job_on, with_depot }

with scenarios
with Peers = Depot {}

fn take_out(tablet: Str) {
  io.make_folders("van")
  io.rename("rack/{tablet}", "van/{tablet}")
}

fn put_back(tablet: Str) { io.rename("van/{tablet}", "rack/{tablet}") }

fn lose_t1_halfway(command: Str) -> HostProcess {
  Peers.jobs = [job_on("t1", "oak", 40), job_on("t2", "oak", 40)]
  for tablet in ["t1", "t2"] { io.make_folders("rack/{tablet}") }
  preload = start_command(command)
  expect becomes_true(1m, () => Peers.requests.size >= 20)
  take_out("t1")
  preload
}

test "a tablet that leaves during its download isn't ready, and later needs no request" {
  with_depot(() => {
    command = "rack --attempts 3 {each("", "--prune")}"
    preload = lose_t1_halfway(command)
    expect preload.wait_for_exit(1m) == 1 and not io.exists("rack/t1")
    expect preload.stdout().lines() == [
      "not ready  t1/oak (revision r1): rack/t1: no such file or folder",
      "ready      t2/oak (revision r1)",
    ]
    expect preload.stderr().count("t1/oak (") == 3

    put_back("t1")
    expect run_command(command).exit_code == 0 and Peers.requests.size == 40
    expect are_delivered()
  })
}

test "a tablet that comes back before its attempts run out gets its map" {
  with_depot(() => {
    preload = lose_t1_halfway("rack --attempts 3 {each("", "--prune")}")
    expect becomes_true(1m, () => Peers.requests.size == 40)
    wait(chunk_time + 500ms)
    put_back("t1")
    expect preload.wait_for_exit(1m) == 0 and Peers.requests.size == 40
    expect are_delivered()
  })
}

// ## Any evening

// The job list is late, so the run has started before any job looks at its tablet.
type Stage = before_the_run | before_the_list | downloading | delivered

data Stay { arrives: Stage?, leaves: Stage?, is_listed_late: Bool }

type Stays = List<Stay> where it.size <= 3

test "whenever tablets leave, just those are reported as not ready, and none is made again" (
  stays: Stays,
  are_chunks_on_tablets: Bool,
  is_pruning: Bool,
) {
  set_time_limit(120s)
  with_depot(() => {
    // t9 stays, and keeps the run going.
    Peers.jobs = [job_on("t9", "oak"), job_on("t9", "elm", 4)]
    if are_chunks_on_tablets { write_file("rack/.partial", "not a folder") }
    var gone = Set<Text>(), replaced = Set<Text>()
    move_tablets(stays, :before_the_run, edit gone, edit replaced)
    set_peer("jobs", :down)
    preload = start_command(
      "rack --parallel 1 --attempts 2 --poll 100ms {if is_pruning { "--prune" } else { "" }}"
    )
    for (stage, pause) in [
      (Stage.before_the_list, 500ms),
      (Stage.downloading, 2s),
      (Stage.delivered, 3s),
    ] {
      wait(pause)
      move_tablets(stays, stage, edit gone, edit replaced)
      set_peer("jobs", :ok)
    }

    exit_code = preload.wait_for_exit(1m)
    var is_all_ready = true
    for listed in Peers.jobs {
      // An empty tablet that takes another's place may come too late to be given the map.
      is_here = not gone.has(listed.target.tablet)
      is_ready = if replaced.has(listed.target.tablet) {
        is_on_tablet(listed.target)
      } else {
        is_here
      }

      expect preload.stdout().contains("ready      {listed.target.label()}") == is_ready
      expect io.exists("rack/{listed.target.tablet}") == is_here
      is_all_ready = is_all_ready and is_ready
    }

    expect exit_code == if is_all_ready { 0 } else { 1 }
  })
}

fn move_tablets(stays: [Stay], stage: Stage, edit gone: Set<Text>, edit replaced: Set<Text>) {
  for index, stay in stays {
    tablet = "t{index}"
    if stay.leaves == stage and io.exists("rack/{tablet}") {
      take_out(tablet)
      gone.add(tablet)
    }

    if stay.arrives == stage {
      io.make_folders("rack/{tablet}")
      if gone.swap_remove(tablet) { replaced.add(tablet) }
    }

    if stage == if stay.is_listed_late { Stage.delivered } else { Stage.before_the_run } {
      Peers.jobs.insert(0, job_on(tablet, "oak"))
    }
  }
}

test "a tablet that leaves while the other maps get their last check isn't reported as ready" {
  with_depot(() => {
    Peers.jobs = List.filled_by(8, number => job_on("t{number}", "oak", 1))
    Peers.jobs.push(job_on("t9", "elm", 1))
    Peers.stall([Peers.jobs[8]])
    preload = start_command("rack --poll 100ms")
    wait(5s)
    set_disk_fault(:slow(1s))
    _ = Peers.jobs.pop()
    wait(4s)
    take_out("t0")
    expect preload.wait_for_exit(1m) == 1 and preload.stdout().count("not ready") == 1
    expect preload.stdout().starts_with("not ready  t0/oak")
  })
}
