// These tests run the real main against fakes of the two services, on a simulated machine.
import server/scenarios {
  Behavior, CommandResult, Peers, read_file, run_command, set_peer, set_peer_behavior, write_file,
}
import ./depot { Depot, chunk_time, is_on_tablet, job, with_depot }

with scenarios
with Peers = Depot {}

// ## A plain evening

test "each map ends up in its tablet's folder" {
  with_depot(() => {
    Peers.jobs = [job("north", "oak", 3), job("south", "elm st #2?", 1)]
    run = run_command("rack")
    expect run.exit_code == 0
    expect run.stdout
      == "ready      north/oak (revision r1)\nready      south/elm st #2? (revision r1)\n"
    expect Peers.jobs.all(listed => is_on_tablet(listed.target))
    expect Peers.requests.size == 4
  })
}

test "a second run fetches only a map that has been spoiled since" {
  with_depot(() => {
    Peers.jobs = [job("north", "oak", 2), job("south", "elm", 1)]
    expect run_command("rack").exit_code == 0

    write_file("rack/south/elm", "x".repeat(Peers.jobs[1].target.size))
    Peers.requests = []
    expect run_command("rack").exit_code == 0
    expect Peers.requests.map(request => request.map) == ["elm"]
    expect is_on_tablet(Peers.jobs[1].target)
  })
}

test "an empty list is nothing to do" {
  with_depot(() => { expect run_command("rack") == CommandResult {} })
}

test "a refused job is reported, and the rest are done" {
  with_depot(() => {
    Peers.jobs = [job("north", "oak", 1), job("north", "oak", 1, revision: "r2")]
    run = run_command("rack")
    expect run.exit_code == 1 and is_on_tablet(Peers.jobs[0].target)
    expect run.stdout.contains(
      "refused    north/oak (revision r2): another job needs the same file"
    )
  })
}

test "a bad option or address stops it from starting" {
  with_depot(() => {
    expect run_command(each("", "rack --timeout 0s", "MAPS_URL=ftp://x rack")).exit_code == 2
  })
}

// ## Sharing the connection

test "several chunks are fetched at once, up to the limit" {
  with_depot(() => {
    Peers.jobs = [job("north", "oak", 4), job("south", "elm", 4)]
    expect run_command("rack --parallel 3").exit_code == 0
    in_flight = Peers.requests.map(request => {
      Peers.requests.count(other => other.at <= request.at < other.at + chunk_time)
    })

    expect in_flight.max() == 3 and Peers.requests.size == 8
  })
}

test "all along, crews have had chunks in proportion to their weights" {
  with_depot(() => {
    Peers.jobs = [
      job("north", "oak", 24, weight: 6),
      job("south", "elm", 12, weight: 3),
      job("east", "ash", 4),
    ]
    expect run_command("rack").exit_code == 0
    for tens in 1..=4 {
      so_far = Peers.requests[..10 * tens].map(request => request.map)
      for listed in Peers.jobs {
        expect (so_far.count(map => map == listed.target.map) - listed.weight * tens).abs() <= 1
      }
    }
  })
}

// ## Services that fail

test "without a job list, it says so" {
  with_depot(() => {
    set_peer_behavior(
      "jobs",
      each(
        Behavior { response: :stall },
        Behavior { response: :down },
        Behavior { body: "<html>" },
      ),
    )
    run = run_command("rack")
    expect run.exit_code == 3 and run.stderr.contains("can't get the job list")
  })
}

test "a reply that isn't the chunk never becomes a map" {
  with_depot(() => {
    Peers.jobs = [job("north", "oak", 1)]
    set_peer_behavior("maps", each(Behavior { response: :status(200) }, Behavior { body: "short" }))
    expect run_command("rack").exit_code == 1 and read_file("rack/north/oak") is none
  })
}
