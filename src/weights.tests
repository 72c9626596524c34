// These tests run the whole command, while crews share the connection.
import server/scenarios { Peers, run_command }
import ./depot { Depot, chunk_time, job, with_depot }

with scenarios
with Peers = Depot {}

test "several chunks are fetched at once, up to the limit" {
  with_depot(() => {
    Peers.jobs = [job("north", "oak", 4), job("south", "elm", 4)]
    expect run_command("rack --parallel 3").exit_code == 0
    in_flight = Peers.requests.map(request => {
      Peers.requests.count(other => other.at <= request.at < other.at + chunk_time)
    })

    expect in_flight.max() == 3 and Peers.requests.size == 8
  })
}

test "it can run a thousand workers, and refuses more" {
  with_depot(() => {
    Peers.jobs = [job("north", "oak", 2)]
    expect run_command("rack --parallel {each(1001, 1_000_000_000)}").exit_code == 2
    expect run_command("rack --parallel 1000").exit_code == 0 and Peers.requests.size == 2
  })
}

test "all along, crews have had chunks in proportion to their weights" {
  with_depot(() => {
    Peers.jobs = [
      job("north", "oak", 24, weight: 6),
      job("south", "elm", 12, weight: 3),
      job("east", "ash", 4),
    ]
    expect run_command("rack").exit_code == 0
    for tens in 1..=4 {
      so_far = Peers.requests[..10 * tens].map(request => request.map)
      for listed in Peers.jobs {
        expect (so_far.count(map => map == listed.target.map) - listed.weight * tens).abs() <= 1
      }
    }
  })
}

test "crews keep their shares when one chunk in ten fails or stalls" {
  with_depot(() => {
    Peers.jobs = [job("north", "oak", 60, weight: 9), job("south", "elm", 30)]
    is_failing = each(true, false)
    for map in ["oak", "elm"] {
      for chunk in 9..60 by 10 {
        if is_failing {
          Peers.fail_once(503, map, chunk)
        } else {
          Peers.stalling_once.add((map, chunk))
        }
      }
    }

    expect run_command("rack").exit_code == 0
    expect Peers.requests[..50].count(request => request.map == "elm") == 5
  })
}
