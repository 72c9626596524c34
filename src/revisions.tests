// These tests run the whole command, while one tablet's old revision is the map that another needs.
import file_details
import io
import server/scenarios {
  Peers, becomes_true, main_host, power_loss, run_command, set_disk_fault, start_command, wait,
}
import ./chunks { chunk_size }
import ./depot {
  Depot, are_delivered, count_chunk_files, is_on_tablet, job_on, put_on_tablet, requested_revisions,
  saved_chunks, with_depot,
}
import ./jobs { Job }

with scenarios
with Peers = Depot {}

// t1 has the only copy of r1, which t2 needs, and is to get r2.
fn set_up(chunks: Int, is_emergency: Bool = true) {
  put_on_tablet(job_on("t1", "oak", chunks).target)
  Peers.fail_always(404, "oak", "r1")
  Peers.jobs = [Job { ..job_on("t1", "oak", 3, "r2"), is_emergency }, job_on("t2", "oak", chunks)]
}

test "an emergency's new revision doesn't destroy the map that another tablet is waiting for" {
  with_depot(() => {
    set_up(300)
    expect run_command("rack --attempts 1 {each("", "--prune")}").exit_code == 0
    expect are_delivered()
      and requested_revisions() == ["r2", "r2", "r2"]
      and count_chunk_files() == 0
  })
}

test "nor does a stop as soon as the new revision is in place" {
  with_depot(() => {
    set_up(300)
    preload = start_command("rack --attempts 1")
    expect becomes_true(1m, () => preload.stderr().contains("t1/oak (revision r2): ready"))
    preload.signal(:term)
    expect preload.wait_for_exit(10s) == 143 and not is_on_tablet(Peers.jobs[1].target)
    expect run_command("rack --attempts 1").exit_code == 0
    expect are_delivered() and requested_revisions() == ["r2", "r2", "r2"]
  })
}

test "nor does a new revision that's copied from another tablet" {
  with_depot(() => {
    set_up(300, is_emergency: false)
    put_on_tablet(job_on("t3", "oak", 3, "r2").target)
    expect run_command("rack --attempts 1").exit_code == 0
    expect are_delivered() and requested_revisions().is_empty() and count_chunk_files() == 0
  })
}

test "if the old revision can't be kept anywhere, the new one still replaces it" {
  with_depot(() => {
    set_up(300)
    io.make_folders("rack/t2")
    file_details.chmod("rack/t2", 0o555)
    file_details.chmod("rack", 0o555)
    run = run_command("rack --attempts 1")
    expect run.exit_code == 1 and run.stdout.starts_with("ready      t1/oak (revision r2)\n")
    expect is_on_tablet(Peers.jobs[0].target)
  })
}

test "the emergency's requests don't wait for the old revision to be saved, and a stop doesn't" {
  with_depot(() => {
    set_up(300)
    set_disk_fault(:slow(20ms))
    preload = start_command("rack {each("", "--prune")}")
    wait(1s)
    expect requested_revisions() == ["r2", "r2", "r2"]

    wait(2s)
    expect saved_chunks().any(heading => heading.starts_with("oak r1"))
    preload.signal(:term)
    expect preload.wait_for_exit(1s) == 143 and is_on_tablet(job_on("t1", "oak", 300).target)
    expect count_chunk_files() == saved_chunks().size

    set_disk_fault(:ok)
    expect run_command("rack").exit_code == 0 and are_delivered() and Peers.requests.size == 3
  })
}

test "the new revision gets the room that there isn't for both" {
  with_depot(() => {
    set_up(20)
    main_host().edit_disk(disk => { disk.free_bytes = 7 * chunk_size })
    run = run_command("rack --attempts 1")
    expect run.stdout.starts_with("ready      t1/oak (revision r2)\n") and count_chunk_files() == 0
    expect run.stderr.starts_with("t1/oak: the old revision isn't kept: another tablet needs it")
  })
}

// ## Any rack

// Two of them have the same size.
table Revision | chunks: Int {
  r1           | 3
  r2           | 3
  r3           | 1
}

data Tablet { has: Revision?, needs: Revision?, is_emergency: Bool }

type Tablets = List<Tablet> where 2 <= it.size <= 4
type Parallel = Int where 1 <= it <= 4
type Tenths = Int where 0 <= it <= 20
type Ending = stop(Tenths) | power_cut(Tenths)

test "whichever revisions the tablets have and need, none that was in the rack is requested" (
  rack: Tablets,
  parallel: Parallel,
  is_pruning: Bool,
  is_rack_writable: Bool,
  early_end: Ending?,
) {
  set_time_limit(120s)
  with_depot(() => {
    var in_rack = Set<Text>()
    for index, tablet in rack {
      io.make_folders("rack/t{index}")
      if tablet.has is some(had) {
        put_on_tablet(job_on("t{index}", "oak", had.chunks, had.name).target)
        Peers.fail_always(404, "oak", had.name)
        in_rack.add(had.name)
      }

      needed = tablet.needs else continue
      listed = job_on("t{index}", "oak", needed.chunks, needed.name)
      Peers.jobs.push(Job { ..listed, is_emergency: tablet.is_emergency })
    }

    if not is_rack_writable { file_details.chmod("rack", 0o555) }
    command = "rack --attempts 1 --parallel {parallel} {if is_pruning { "--prune" } else { "" }}"
    if early_end is some(:stop(tenths) | :power_cut(tenths)) {
      set_disk_fault(:slow(20ms))
      preload = start_command(command)
      wait(100ms * tenths)
      if early_end is some(:stop(_)) { preload.signal(:term) } else { power_loss() }
      _ = preload.wait_for_exit(1m)
      set_disk_fault(:ok)
    }

    expect run_command(command).exit_code == 0 and are_delivered()
    expect requested_revisions().all(revision => not in_rack.has(revision))
    expect saved_chunks().is_empty()
  })
}
