// These tests run the whole command, while the map service never answers for some maps.
import server/scenarios { Peers, run_command, set_disk_fault, start_command, wait }
import ./depot { Depot, are_on_tablets, emergency, is_on_tablet, job, start_on_link, with_depot }
import ./jobs { Job }

with scenarios
with Peers = Depot {}

test "three crews with two stalling maps each hold up a fourth for six timeouts at most" {
  with_depot(() => {
    stalling = ["a1", "a2", "b1", "b2", "c1", "c2"].map(map => job(map[..1], map, 40))
    healthy = job("d", "oak", 40)
    Peers.stall(stalling)
    _ = start_on_link(stalling + [healthy], "--timeout 3s")
    wait(21s)
    expect is_on_tablet(healthy.target)
  })
}

test "a heavy crew's eight stalling maps hold up a light crew for eight timeouts at most" {
  with_depot(() => {
    stalling = List.filled_by(8, number => job("a", "a{number}", 40, weight: 10))
    healthy = job("d", "oak", 40)
    Peers.stall(stalling)
    _ = start_on_link(stalling + [healthy], "--timeout 3s")
    wait(27s)
    expect is_on_tablet(healthy.target)
  })
}

test "a crew's healthy map passes its stalled one, which finishes once its server recovers" {
  with_depot(() => {
    oak = job("north", "oak", 40)
    Peers.stall([oak])
    preload = start_on_link([oak, job("north", "elm", 40)], "--timeout 3s")
    wait(6s)
    expect is_on_tablet(Peers.jobs[1].target)

    wait(4s)
    Peers.stalling = Set()
    expect preload.wait_for_exit(1m) == 0 and is_on_tablet(Peers.jobs[0].target)
    expect preload.stdout()
      == "ready      north/oak (revision r1)\nready      north/elm (revision r1)\n"
  })
}

test "a healthy emergency passes a stalled one, which still pauses ordinary work" {
  with_depot(() => {
    listed = [
      emergency("east", "fire", 40),
      emergency("west", "flood", 40),
      job("north", "oak", 40),
    ]
    Peers.stall([listed[0]])
    preload = start_on_link(listed, "--timeout 3s --attempts 3")
    wait(6s)
    expect is_on_tablet(listed[1].target)

    expect preload.wait_for_exit(1m) == 1 and is_on_tablet(listed[2].target)
    tries = Peers.requests_for("fire").filter(request => request.chunk == 0)
    expect tries.size == 3 and Peers.requests_for("oak")[0].at - tries[2].at > 2900ms
  })
}

test "a stalled map that's alone still gets every worker" {
  with_depot(() => {
    oak = job("north", "oak", 40)
    Peers.stall([oak])
    _ = start_on_link([oak], "--timeout 3s")
    wait(2900ms)
    expect Peers.requests.size == 4
    wait(200ms)
    expect Peers.requests.size == 8
  })
}

test "a map whose requests fail without timing out keeps its place in the order" {
  with_depot(() => {
    Peers.jobs = [job("north", "oak", 8), job("north", "elm", 8)]
    for chunk in 0..4 { Peers.fail_once(503, "oak", chunk) }
    expect run_command("rack").exit_code == 0
    expect Peers.requests[..8].all(request => request.map == "oak")
  })
}

test "a stalled map gets its place back when a chunk arrives, even if that can't be saved" {
  with_depot(() => {
    Peers.jobs = [job("north", "oak", 20), job("north", "elm", 20)]
    for chunk in 0..4 { Peers.stalling_once.add(("oak", chunk)) }
    _ = start_command("rack --timeout 3s")
    wait(3500ms)
    expect Peers.requests[4..].map(request => request.map).sorted() == ["elm", "elm", "oak", "oak"]

    // By 4.5 s the second four have been answered, and one more has been sent for each.
    if each(false, true) { set_disk_fault(:full) }
    wait(1s)
    expect Peers.requests[8..].count(request => request.map == "oak") > 2
  })
}

table Crew | weight: Int {
  light    | 1
  middling | 2
  heavy    | 10
}

data Order { crew: Crew, is_stalling: Bool, is_emergency: Bool }

type Orders = List<Order> where it.size <= 6
type Parallel = Int where 2 <= it <= 5

test "each stalling map holds up the rest for one timeout at most, and finishes if it recovers" (
  orders: Orders,
  parallel: Parallel,
) {
  set_time_limit(120s)
  check_hold_ups(orders, parallel)
}

test "one stalling map costs several healthy ones a single timeout between them" {
  healthy = Order { crew: :light, is_stalling: false, is_emergency: false }
  var orders = List.filled(each(3, 5), healthy)
  orders.insert(1, Order { ..healthy, crew: :middling, is_stalling: true })
  check_hold_ups(orders, each(2..=5))
}

fn check_hold_ups(orders: [Order], parallel: Int) {
  with_depot(() => {
    var listed = List<Job>(), stalling = List<Job>()
    for number, order in orders {
      ordinary = job(order.crew.name, "map{number}", 10, order.crew.weight)
      listed.push(Job { ..ordinary, is_emergency: order.is_emergency })
      if order.is_stalling { stalling.push(ordinary) }
    }

    Peers.stall(stalling)
    preload = start_on_link(listed, "--timeout 3s --parallel {parallel}")

    // A healthy map takes half a second of the link. If the healthy maps are left just one worker,
    // the link is also idle while that saves each chunk and publishes.
    map_time = if parallel == 2 and not stalling.is_empty() { 740ms } else { 500ms }
    wait(3s * stalling.size + map_time * (orders.size - stalling.size) + 400ms)
    is_paused = orders.any(order => order.is_stalling and order.is_emergency)
    for number, order in orders {
      is_due = not order.is_stalling and (order.is_emergency or not is_paused)
      expect is_on_tablet(listed[number].target) == is_due
    }

    Peers.stalling = Set()
    expect preload.wait_for_exit(1m) == 0 and are_on_tablets(listed)
  })
}
