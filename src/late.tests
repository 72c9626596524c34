// These tests run the whole command, while copies of a map turn up before its download has begun.
import server/scenarios { HostProcess, Peers, becomes_true, start_command }
import ./depot { Depot, is_on_tablet, job_on, put_on_tablet, with_depot }
import ./jobs { Job }

with scenarios
with Peers = Depot {}

// Returns once the rack has been searched for these jobs' maps, while they wait for another's end.
fn start_behind_elm(listed: [Job], elm_chunks: Int, options: Str = "") -> HostProcess {
  Peers.jobs = [job_on("t1", "elm", elm_chunks)] + listed
  preload = start_command("rack --attempts 1 {options}")
  expect becomes_true(1m, () => Peers.requests.size >= elm_chunks / 6)
  preload
}

fn are_delivered() -> Bool { Peers.jobs.all(listed => is_on_tablet(listed.target)) }

test "a late tablet's own copy is used, for itself and for its twin" {
  with_depot(() => {
    Peers.statuses[("oak", "r1")] = 404
    oak = each("t2 t4", "t4 t2", "t2").words().map(tablet => job_on(tablet, "oak", 40))
    preload = start_behind_elm(oak, 60, each("", "--prune"))
    put_on_tablet(job_on("t2", "oak", 40).target)
    expect preload.wait_for_exit(1m) == 0 and are_delivered()
    expect Peers.requests_for("oak").is_empty()

    // t2's file was left as it was.
    delivered = Peers.jobs.filter(each => each.target.tablet != "t2").sum(each => each.target.size)
    expect preload.stderr().ends_with("delivered {delivered} bytes\n")
  })
}

test "a copy is used if it replaces an old revision of the same size" {
  with_depot(() => {
    put_on_tablet(job_on("t3", "oak", 40).target)
    preload = start_behind_elm([job_on("t2", "oak", 40, "r2")], 60)
    put_on_tablet(job_on("t3", "oak", 40, "r2").target)
    expect preload.wait_for_exit(1m) == 0 and are_delivered()
    expect Peers.requests_for("oak").is_empty()
  })
}
