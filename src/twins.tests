// These tests run the whole command, on racks in which several tablets need the same map.
import server/scenarios { HostProcess, Peers, start_command, wait }
import ./chunks { chunk_size }
import ./depot { Depot, Link, is_on_tablet, with_depot }
import ./jobs { Job, Target }
import ./samples

with scenarios
with Peers = Depot {}

// Jobs for one map of whole chunks, on each of the tablets with these numbers.
fn twins(
  map: Str,
  chunk_count: Int,
  tablets: [Int],
  crew: Str = "a",
  weight: Int = 1,
) -> List<Job> {
  target = samples.target("t0", map, chunk_count * chunk_size)
  tablets.map(number => Job { target: Target { ..target, tablet: "t{number}" }, crew, weight })
}

fn numbers(first: Int, last: Int) -> List<Int> {
  List.filled_by(last + 1 - first, index => first + index)
}

// Starts a run with four workers, on a link of 20 chunks a second.
fn start(listed: [Job], options: Str = "") -> HostProcess {
  (Peers.jobs, Peers.link) = (listed, Link { chunk_time: 50ms })
  start_command("rack {options}")
}

// ## Failures

test "a map that stalls for twelve tablets holds up a healthy one for a single timeout" {
  with_depot(() => {
    healthy = twins("elm", 40, [13], "b")
    for chunk in 0..40 { Peers.stalling.add(("oak", chunk)) }
    _ = start(twins("oak", 40, numbers(1, 12), weight: 10) + healthy, "--timeout 3s")
    wait(6s)
    expect is_on_tablet(healthy[0].target)
  })
}
