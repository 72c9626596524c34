// These tests run the whole command, while tablets are taken out of the rack.
import io
import server/scenarios { HostProcess, Peers, becomes_true, run_command, start_command, wait }
import ./depot { Depot, chunk_time, is_on_tablet, job_on, with_depot }

with scenarios
with Peers = Depot {}

fn take_out(tablet: Str) {
  io.make_folders("van")
  io.rename("rack/{tablet}", "van/{tablet}")
}

fn put_back(tablet: Str) { io.rename("van/{tablet}", "rack/{tablet}") }

fn lose_t1_halfway(command: Str) -> HostProcess {
  Peers.jobs = [job_on("t1", "oak", 40), job_on("t2", "oak", 40)]
  for tablet in ["t1", "t2"] { io.make_folders("rack/{tablet}") }
  preload = start_command(command)
  expect becomes_true(1m, () => Peers.requests.size >= 20)
  take_out("t1")
  preload
}

test "a tablet that leaves during its download isn't ready, and later needs no request" {
  with_depot(() => {
    command = "rack --attempts 3 {each("", "--prune")}"
    preload = lose_t1_halfway(command)
    expect preload.wait_for_exit(1m) == 1 and not io.exists("rack/t1")
    expect preload.stdout().lines() == [
      "not ready  t1/oak (revision r1): rack/t1: no such file or folder",
      "ready      t2/oak (revision r1)",
    ]
    expect preload.stderr().count("t1/oak (") == 3

    put_back("t1")
    expect run_command(command).exit_code == 0 and Peers.requests.size == 40
    expect Peers.jobs.all(listed => is_on_tablet(listed.target))
  })
}

test "a tablet that comes back before its attempts run out gets its map" {
  with_depot(() => {
    preload = lose_t1_halfway("rack --attempts 3 {each("", "--prune")}")
    expect becomes_true(1m, () => Peers.requests.size == 40)
    wait(chunk_time + 500ms)
    put_back("t1")
    expect preload.wait_for_exit(1m) == 0 and Peers.requests.size == 40
    expect Peers.jobs.all(listed => is_on_tablet(listed.target))
  })
}
