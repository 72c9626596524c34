// These tests run the whole command, on maps that don't match their checksums.
import server/scenarios { Peers, consistently, read_file, run_command, start_command, wait }
import ./depot { Depot, files_in_rack, is_on_tablet, job, put_damaged_on_tablet, with_depot }
import ./jobs { Job }
import ./samples

with scenarios
with Peers = Depot {}

test "a map that doesn't match its checksum is fetched twice, and never delivered" {
  with_depot(() => {
    Peers.jobs = [job("north", "oak", 2)]
    Peers.jobs[0].target.sha256 = "0".repeat(64)
    run = run_command("rack")
    expect run.exit_code == 1 and Peers.requests.size == 4 and read_file("rack/north/oak") is none
    expect run.stdout == "not ready  north/oak (revision r1): its chunks don't match its checksum\n"
  })
}

// ## Large maps

fn large_job() -> Job {
  Job { target: samples.target("north", "county", 5 << 20), crew: "north", weight: 1 }
}

test "a large map that's served with one wrong byte is fetched twice, and never delivered" {
  with_depot(() => {
    Peers.jobs = [large_job()]
    Peers.corrupt.add(("county", 79))
    preload = start_command("rack")
    expect consistently(45s, () => not files_in_rack().has("rack/north/county"))
    expect preload.exit_code() == 1 and Peers.requests.size == 2 * 80
    expect preload.stdout()
      == "not ready  north/county (revision r1): its chunks don't match its checksum\n"
  })
}

test "a large map whose last byte is wrong is replaced, and isn't ready if that happens again" {
  with_depot(() => {
    county = large_job()
    put_damaged_on_tablet(county.target, county.target.size - 1)
    Peers.jobs = [county, job("north", "elm", 40)]
    preload = start_command("rack")
    wait(25s)
    expect is_on_tablet(county.target) and Peers.requests_for("county").size == 80

    is_spoiled = each(false, true)
    if is_spoiled { put_damaged_on_tablet(county.target, county.target.size - 1) }
    expect preload.wait_for_exit(1m) == if is_spoiled { 1 } else { 0 }
    expect preload.stdout().lines()[0]
      == if is_spoiled {
        "not ready  north/county (revision r1): it was delivered, but can't be found any more"
      } else {
        "ready      north/county (revision r1)"
      }
  })
}
