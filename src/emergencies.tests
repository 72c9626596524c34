// These tests run the whole command, while emergencies cut in.
import server/scenarios { Peers, becomes_true, start_command, wait }
import ./depot {
  Depot, are_delivered, chunk_time, emergency, is_on_tablet, job, requested_maps, with_depot,
}

with scenarios
with Peers = Depot {}

test "an emergency pauses the others, which resume with the chunks that they had" {
  with_depot(() => {
    Peers.jobs = [job("north", "oak", 12), job("south", "elm", 12)]
    preload = start_command("rack --poll 2500ms")
    wait(2s)
    Peers.jobs.push(emergency("east", "fire", 9))
    expect preload.wait_for_exit(1m) == 0 and are_delivered()

    // The four chunks that were in flight were cut off. Nothing else began until the last reply.
    urgent = Peers.requests_for("fire")
    expect urgent.size == 9 and urgent[3].at - Peers.requests[0].at < 2700ms
    expect Peers.requests.all(request => {
      request.map == "fire" or not (urgent[0].at <= request.at < urgent[8].at + chunk_time)
    })

    expect Peers.requests.size == 12 + 12 + 9 + 4 and not Peers.has_refetched(cut_off: urgent[0].at)
  })
}

test "an emergency doesn't wait for stalled requests to time out" {
  with_depot(() => {
    Peers.jobs = [job("north", "oak", 2)]
    Peers.stalling = Set.of([("oak", 0), ("oak", 1)])
    preload = start_command("rack --parallel 2")
    wait(1s)
    Peers.stalling = Set()
    Peers.jobs.push(emergency("east", "fire", 1))
    expect becomes_true(6s, () => is_on_tablet(Peers.jobs[1].target))
    expect preload.wait_for_exit(1m) == 0
  })
}

test "being cut off isn't a failure, and uses none of a job's attempts" {
  with_depot(() => {
    Peers.jobs = [job("north", "oak", 2)]
    preload = start_command("rack --poll 500ms --attempts 1")
    wait(200ms)
    Peers.jobs.push(emergency("east", "fire", 1))
    expect preload.wait_for_exit(1m) == 0 and Peers.requests_for("oak").size == 4
  })
}

test "a job that becomes an emergency keeps its chunks" {
  with_depot(() => {
    Peers.jobs = [job("north", "oak", 8), job("south", "elm", 8)]
    preload = start_command("rack --parallel 2 --poll 2500ms")
    wait(2s)
    Peers.jobs.push(emergency("south", "elm", 8))
    expect becomes_true(5s, () => is_on_tablet(Peers.jobs[1].target))
    expect not is_on_tablet(Peers.jobs[0].target)
    expect preload.wait_for_exit(1m) == 0 and Peers.requests_for("elm").size == 8
  })
}

test "a job that stops being an emergency no longer keeps the others paused" {
  with_depot(() => {
    Peers.jobs = [job("north", "oak", 2), emergency("east", "fire", 8)]
    preload = start_command("rack --parallel 1 --poll 1500ms")
    wait(1s)
    Peers.jobs[1].is_emergency = false
    expect preload.wait_for_exit(1m) == 0
    expect requested_maps()
      == ["fire", "fire", "oak", "fire", "oak", "fire", "fire", "fire", "fire", "fire"]
  })
}
