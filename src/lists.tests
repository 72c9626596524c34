// These tests run the whole command, while the job list changes.
import server/scenarios {
  Peers, checkpoint, consistently, read_file_bytes, run_command, start_command, wait,
}
import ./depot { Depot, is_on_tablet, job, requested_chunks, with_depot }
import ./samples

with scenarios
with Peers = Depot {}

test "a list that hasn't changed isn't sent again" {
  with_depot(() => {
    Peers.jobs = [job("north", "oak", 12)]
    since = checkpoint()
    expect run_command("rack --parallel 1").exit_code == 0
    expect since.outgoing_calls("GET /jobs").size == 4 and Peers.lists_sent == 1
  })
}

test "a job that's listed just before the end is done too" {
  with_depot(() => {
    Peers.jobs = [job("north", "oak", 1)]
    preload = start_command("rack")
    wait(500ms)
    Peers.jobs.push(job("south", "elm", 1))
    expect preload.wait_for_exit(1m) == 0 and is_on_tablet(Peers.jobs[1].target)
  })
}

test "a job that's withdrawn is dropped, even in the middle of a request" {
  with_depot(() => {
    Peers.jobs = [job("north", "oak", 3), job("south", "elm", 1)]
    Peers.stalling.add(("oak", 0))
    preload = start_command("rack --parallel 1")
    wait(2s)
    _ = Peers.jobs.remove(0)
    expect preload.wait_for_exit(10s) == 0
      and preload.stdout() == "ready      south/elm (revision r1)\n"
  })
}

test "when a map is revised midway, the tablet has the old map until all of the new one has come" {
  with_depot(() => {
    (first, third) = (job("north", "oak", 8), job("north", "oak", 8, revision: "r3"))
    Peers.jobs = [first]
    expect run_command("rack").exit_code == 0

    Peers.jobs = [job("north", "oak", 8, revision: "r2")]
    preload = start_command("rack --parallel 1")
    wait(3s)
    Peers.jobs = [third]
    expect consistently(9s, () => is_on_tablet(first.target))
    expect preload.wait_for_exit(1m) == 0 and is_on_tablet(third.target)
    expect preload.stdout() == "ready      north/oak (revision r3)\n"
    expect Peers.requests.count(request => request.revision == "r3") == 8
  })
}

test "a map that's reissued under the same revision name is fetched afresh, just once" {
  with_depot(() => {
    Peers.jobs = [job("north", "oak", 3), job("north", "elm", 4)]
    preload = start_command("rack --parallel 1 --poll 100ms")

    // By now the first copy is partly saved, or else it's ready.
    wait(each(1500ms, 3500ms))
    bytes = samples.contents("oak", "reissue", Peers.jobs[0].target.size + each(0, 1))
    Peers.reissue(0, bytes)
    Peers.requests = []
    expect preload.wait_for_exit(1m) == 0 and read_file_bytes("rack/north/oak") == bytes
    expect requested_chunks("oak") == [0, 1, 2]
  })
}
