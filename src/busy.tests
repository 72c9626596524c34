// These tests run the whole command, against a map service that only takes a few requests at once.
import server/scenarios { Peers, becomes_true, run_command, wait }
import ./depot {
  Capacity, Depot, Link, are_delivered, emergency, is_on_tablet, job, start_on_link, with_depot,
}
import ./jobs { Job }
import ./samples

with scenarios
with Peers = Depot {}

// It carries eight chunks a second.
const slow_link = Link { chunk_time: 125ms, delay: 20ms }

fn share_of(map: Str, first: Int) -> Int { Peers.served[..first].count(each => each.map == map) }

test "a busy server costs two crews no map and no share, and is pressed less" {
  set_time_limit(120s)
  with_depot(() => {
    (requests, status, weight) =
      each((3, 503, 1), (2, 503, 1), (1, 503, 1), (3, 429, 1), (3, 503, 3))
    Peers.capacity = Capacity { requests, status }
    preload = start_on_link(
      [job("north", "oak", 200, weight), job("south", "elm", 200)],
      "--attempts 5",
      slow_link,
    )
    expect preload.wait_for_exit(5m) == 0 and are_delivered() and Peers.requests.size <= 600
    expect (share_of("oak", 200) - 200 * weight / (weight + 1)).abs() <= 10
  })
}

test "once the server takes more, the run returns to --parallel" {
  with_depot(() => {
    Peers.capacity = Capacity { requests: each(1, 3) }
    preload =
      start_on_link([job("north", "oak", 200), job("south", "elm", 200)], "--attempts 5", slow_link)
    expect becomes_true(1m, () => Peers.served.size >= 50)
    Peers.capacity = none
    expect preload.wait_for_exit(5m) == 0 and are_delivered()
    expect Peers.served[70..390].all(each => each.at_once == 4)
  })
}

test "a map that's refused even when it's alone is given up on, and costs another nothing" {
  with_depot(() => {
    oak = Job { ..job("north", "oak", 3), is_emergency: each(false, true) }
    Peers.fail_always(503, "oak", "r1")
    preload = start_on_link([oak, job("south", "elm", 200)], "--attempts 3", slow_link)
    expect preload.wait_for_exit(5m) == 1 and Peers.requests_for("elm").size == 200
    expect preload.stdout().lines()
      == ["not ready  north/oak (revision r1): answered 503", "ready      south/elm (revision r1)"]

    // It had its waits of one second and two, and didn't have to wait for the other map's end.
    tries = Peers.requests_for("oak")
    expect 3s <= tries[tries.size - 1].at - tries[0].at < 6s
  })
}

test "a map that's always refused is pressed once for each of its attempts, after growing waits" {
  with_depot(() => {
    Peers.fail_always(each(503, 429), "oak", "r1")
    expect start_on_link([job("north", "oak", 3)], "--attempts 4", slow_link).wait_for_exit(1m) == 1

    // The first three had company.
    tries = Peers.requests[3..].filter(request => request.chunk == 0)
    expect tries.map(request => (request.at - Peers.requests[0].at).seconds()) == [0, 1, 3, 7]

    // After eight failures in a row, only the first chunk is tried.
    expect Peers.requests.size == 3 + 8 + 1
  })
}

test "a refusal that's excused isn't logged" {
  with_depot(() => {
    Peers.jobs = [Job { target: samples.target("t1", "oak", 2_621_440), crew: "north", weight: 1 }]
    Peers.capacity = Capacity { requests: 2, status: 429 }
    run = run_command("rack --attempts 1")
    expect run.exit_code == 0 and Peers.served.size == 40 and Peers.requests.size > 40
    expect run.stderr.lines() == [
      "t1/oak (revision r1): ready",
      "preload: downloaded 2621440 bytes, delivered 2621440 bytes",
    ]
  })
}

test "any other failure uses an attempt, even in company" {
  with_depot(() => {
    Peers.capacity = Capacity { requests: 3, status: each(500, 502, 404) }
    expect start_on_link([job("north", "oak", 8)], "--attempts 1", slow_link).wait_for_exit(1m) == 1
  })
}

test "an emergency goes ahead of the chunks that a busy server has left waiting" {
  with_depot(() => {
    Peers.capacity = Capacity { requests: 2 }
    preload =
      start_on_link([job("north", "oak", 40)], "--parallel 30 --poll 500ms --attempts 2", slow_link)
    wait(200ms)
    Peers.jobs.push(emergency("east", "fire", 8))
    wait(3s)
    expect is_on_tablet(Peers.jobs[1].target) and not is_on_tablet(Peers.jobs[0].target)
    expect preload.wait_for_exit(1m) == 0 and are_delivered()
  })
}

test "a stalled map leaves a healthy one a place at a busy server" {
  with_depot(() => {
    Peers.jobs = [job("north", "oak", 40, weight: 10), job("south", "elm", 40)]
    Peers.stall([Peers.jobs[0]])
    Peers.capacity = Capacity { requests: each(2, 3), hung_up_after: 2990ms }
    _ = start_on_link(Peers.jobs, "--timeout 3s", slow_link)

    // The link takes five seconds over the healthy map, and less than seven with one place.
    wait(3s * 2 + 7s)
    expect is_on_tablet(Peers.jobs[1].target)
  })
}

// ## Any server

type Few = Int where 1 <= it <= 6
type Parallel = Int where 1 <= it <= 40

// A crew needs 24 chunks in all, as one map or as several.
data Crew { weight: Few, has_small_maps: Bool }

type Crews = List<Crew> where 2 <= it.size <= 3

test "however few requests the server takes, bytes arrive by weight and no attempt is used" (
  crews: Crews,
  requests: Few,
  parallel: Parallel,
  is_429: Bool,
) {
  set_time_limit(120s)
  with_depot(() => {
    var listed = List<Job>()
    for index, crew in crews {
      maps = if crew.has_small_maps { 8 } else { 1 }
      for map in 0..maps {
        listed.push(job("t{index}", "{index}-{map}", 24 / maps, crew.weight))
      }
    }

    Peers.capacity = Capacity { requests, status: if is_429 { 429 } else { 503 } }
    preload = start_on_link(listed, "--attempts 1 --parallel {parallel}", slow_link)
    expect preload.wait_for_exit(1m) == 0 and are_delivered()
    expect Peers.served.size == 24 * crews.size
    expect Peers.requests.size <= Peers.served.size * 3 / 2 + parallel

    // Until one of them has all its chunks, no crew is more than two ahead of its share or behind.
    // The first requests that the server takes go to whichever crews have searched the rack by
    // then.
    var had = List.filled(crews.size, 0), left = List.filled(crews.size, 24)
    weights = crews.sum(crew => crew.weight)
    for position, each in Peers.served {
      number = each.map[..1].to_int() else panic("it begins with its crew's number")
      left[number] -= 1
      if position >= requests { had[number] += 1 }
      for index, crew in crews {
        expect (had[index] * weights - had.sum() * crew.weight).abs() <= 2 * weights
      }

      if left.has(0) { break }
    }
  })
}
