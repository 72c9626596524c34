// These tests run the real main against fakes of the two services, on a simulated machine. So do
// those in the other files that import ./depot, each of which has a subject of its own.
import server/scenarios {
  CommandResult, Peers, becomes_true, run_command, set_peer, start_command, wait, write_file,
}
import ./depot { Depot, are_delivered, is_on_tablet, job, requested_maps, with_depot }
import ./jobs { Job }
import ./samples

with scenarios
with Peers = Depot {}

// ## A plain evening

test "each map ends up in its tablet's folder" {
  with_depot(() => {
    Peers.jobs = [job("north", "oak", 3), job("south", "elm st #2?", 1)]
    run = run_command("rack")
    expect run.exit_code == 0
    expect run.stdout
      == "ready      north/oak (revision r1)\nready      south/elm st #2? (revision r1)\n"
    expect are_delivered()
    expect Peers.requests.size == 4
  })
}

test "a second run fetches only a map that has been spoiled since" {
  with_depot(() => {
    Peers.jobs = [job("north", "oak", 2), job("south", "elm", 1)]
    expect run_command("rack").exit_code == 0

    write_file("rack/south/elm", "x".repeat(Peers.jobs[1].target.size))
    Peers.requests = []
    expect run_command("rack").exit_code == 0
    expect requested_maps() == ["elm"]
    expect is_on_tablet(Peers.jobs[1].target)
  })
}

test "an empty list is nothing to do, and it says so" {
  with_depot(() => {
    expect run_command("rack") == CommandResult { stderr: "preload: the job list is empty\n" }
  })
}

test "a refused job is reported, and the rest are done" {
  with_depot(() => {
    Peers.jobs = [job("north", "oak", 1), job("north", "oak", 1, revision: "r2")]
    run = run_command("rack")
    expect run.exit_code == 1 and is_on_tablet(Peers.jobs[0].target)
    expect run.stdout.contains(
      "refused    north/oak (revision r2): another job needs the same file"
    )
  })
}

test "a list whose only entry is refused isn't called empty" {
  with_depot(() => {
    Peers.crewless = [job("north", "oak", 3)]
    run = run_command("rack")
    expect run.exit_code == 1 and run.stdout == "refused    job 1: its crew isn't listed\n"
    expect run.stderr == "refused job 1: its crew isn't listed\n" and Peers.requests.is_empty()
  })
}

test "a refusal is logged at once, and only once" {
  with_depot(() => {
    Peers.jobs = [job("north", "oak", 12), job("north", "oak", 1, revision: "r2")]
    preload = start_command("rack --parallel 1")
    expect becomes_true(1s, () => preload.stderr().contains("refused north/oak (revision r2)"))
    Peers.jobs.push(job("south", "elm", 1))
    expect preload.wait_for_exit(1m) == 1 and preload.stderr().count("refused") == 1
  })
}

test "a bad option or address stops it from starting" {
  with_depot(() => {
    expect run_command(each("", "rack --timeout 0s", "MAPS_URL=ftp://x rack")).exit_code == 2
  })
}

// ## The totals

fn totals(downloaded: Int, delivered: Int) -> Text {
  "preload: downloaded {downloaded} bytes, delivered {delivered} bytes\n"
}

test "a run ends with its totals only if it put a map on a tablet, even an empty one" {
  with_depot(() => {
    size = each(0, 100_000)
    Peers.jobs = [Job { target: samples.target("north", "oak", size), crew: "north", weight: 1 }]
    expect run_command("rack").stderr.ends_with(totals(size, size))
    expect not run_command("rack").stderr.contains("downloaded")
  })
}

test "a run that's stopped or loses the job list gives its totals too" {
  with_depot(() => {
    Peers.jobs = [job("north", "oak", 1), job("north", "elm", 3)]
    (oak, elm) = (Peers.jobs[0].target.size, Peers.jobs[1].target.size)
    preload = start_command("rack --parallel 1 --attempts 1")
    wait(2500ms)
    if each(true, false) {
      preload.signal(:term)
      expect preload.wait_for_exit(1s) == 143
      expect preload.stderr().ends_with(totals(oak + 65_536, oak))
    } else {
      set_peer("jobs", :down)
      expect preload.wait_for_exit(1m) == 3
      expect preload.stderr().ends_with(totals(oak + elm, oak + elm))
    }
  })
}

test "the totals count chunks that were of no use, but not requests that failed" {
  with_depot(() => {
    Peers.jobs = [job("north", "oak", 1), job("south", "elm", 2)]
    (oak, elm) = (Peers.jobs[0].target.size, Peers.jobs[1].target.size)
    Peers.fail_once(503, "oak", 0)
    Peers.corrupt.add(("elm", 1))
    expect run_command("rack").stderr.ends_with(totals(oak + 2 * elm, oak))
  })
}
