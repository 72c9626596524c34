// These tests run the whole command, while one tablet's old revision is the map that another needs.
import file_details
import io
import server/scenarios { Peers, becomes_true, run_command, start_command }
import ./depot { Depot, count_chunk_files, is_on_tablet, job_on, put_on_tablet, with_depot }
import ./jobs { Job }

with scenarios
with Peers = Depot {}

// t1 has the only copy of r1, which t2 needs, and is to get r2.
fn set_up(chunks: Int, is_emergency: Bool = true) {
  put_on_tablet(job_on("t1", "oak", chunks).target)
  Peers.statuses[("oak", "r1")] = 404
  Peers.jobs = [Job { ..job_on("t1", "oak", 3, "r2"), is_emergency }, job_on("t2", "oak", chunks)]
}

fn are_delivered() -> Bool { Peers.jobs.all(listed => is_on_tablet(listed.target)) }

fn requested() -> List<Text> { Peers.requests.map(request => request.revision) }

test "an emergency's new revision doesn't destroy the map that another tablet is waiting for" {
  with_depot(() => {
    set_up(300)
    expect run_command("rack --attempts 1 {each("", "--prune")}").exit_code == 0
    expect are_delivered() and requested() == ["r2", "r2", "r2"] and count_chunk_files() == 0
  })
}

test "nor does a stop as soon as the new revision is in place" {
  with_depot(() => {
    set_up(300)
    preload = start_command("rack --attempts 1")
    expect becomes_true(1m, () => preload.stderr().contains("t1/oak (revision r2): ready"))
    preload.signal(:term)
    expect preload.wait_for_exit(10s) == 143 and not is_on_tablet(Peers.jobs[1].target)
    expect run_command("rack --attempts 1").exit_code == 0
    expect are_delivered() and requested() == ["r2", "r2", "r2"]
  })
}

test "nor does a new revision that's copied from another tablet" {
  with_depot(() => {
    set_up(300, is_emergency: false)
    put_on_tablet(job_on("t3", "oak", 3, "r2").target)
    expect run_command("rack --attempts 1").exit_code == 0
    expect are_delivered() and requested().is_empty() and count_chunk_files() == 0
  })
}

test "if the old revision can't be kept anywhere, the new one still replaces it" {
  with_depot(() => {
    set_up(300)
    io.make_folders("rack/t2")
    file_details.chmod("rack/t2", 0o555)
    file_details.chmod("rack", 0o555)
    run = run_command("rack --attempts 1")
    expect run.exit_code == 1 and run.stdout.starts_with("ready      t1/oak (revision r2)\n")
    expect is_on_tablet(Peers.jobs[0].target)
  })
}
