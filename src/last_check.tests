// These tests run the whole command, while maps that it has delivered go missing or it's stopped.
import server/scenarios {
  Peers, becomes_true, main_host, remove_file, set_disk_fault, start_command, wait, write_file,
}
import ./depot { Depot, is_on_tablet, job, with_depot }
import ./samples

with scenarios
with Peers = Depot {}

test "a map that's removed or cut short during the run isn't reported as ready" {
  with_depot(() => {
    Peers.jobs = [job("north", "oak", 1), job("south", "elm", 3)]
    preload = start_command("rack --parallel 1")
    expect becomes_true(2s, () => is_on_tablet(Peers.jobs[0].target))
    if each(true, false) { remove_file("rack/north/oak") } else { write_file("rack/north/oak", "") }
    expect preload.wait_for_exit(1m) == 1
    expect preload.stdout().lines() == [
      "not ready  north/oak (revision r1): it was delivered, but can't be found any more",
      "ready      south/elm (revision r1)",
    ]
  })
}

test "a map that's overwritten during the run isn't reported as ready, even at the same size" {
  with_depot(() => {
    Peers.jobs = [job("north", "oak", 1), job("south", "elm", 3)]
    preload = start_command("rack --parallel 1")
    expect becomes_true(2s, () => is_on_tablet(Peers.jobs[0].target))
    write_file("rack/north/oak", samples.bytes_of(job("north", "oak", 1, revision: "r0").target))
    is_stopped = each(false, true)
    if is_stopped { preload.signal(:term) }
    expect preload.wait_for_exit(1m) == if is_stopped { 143 } else { 1 }
    expect preload.stdout().lines()[0]
      == "not ready  north/oak (revision r1): it was delivered, but can't be found any more"
  })
}

test "a map that can't be looked at any more isn't reported as ready" {
  with_depot(() => {
    Peers.jobs = [job("north", "oak", 1), job("south", "elm", 3)]
    preload = start_command("rack --parallel 1")
    wait(2s)
    main_host().edit_disk(disk => { disk.denied = ["rack/north/oak"] })
    expect preload.wait_for_exit(1m) == 1
    expect preload.stdout().lines() == [
      "not ready  north/oak (revision r1): it was delivered, but can't be checked any more: "
        + "rack/north/oak: access is denied",
      "ready      south/elm (revision r1)",
    ]
  })
}

test "a stop cuts the last check short, and vouches only for the maps that it got to" {
  with_depot(() => {
    Peers.jobs = List.filled_by(20, number => job("north", "map{number}", 1))
    Peers.jobs.push(job("south", "elm", 1))
    Peers.stalling.add(("elm", 0))
    preload = start_command("rack")
    wait(20s)
    set_disk_fault(:slow(1s))

    // The signal comes before the last check, or in the middle of it.
    if each(false, true) {
      _ = Peers.jobs.pop()
      wait(6s)
    }

    preload.signal(:term)
    expect preload.wait_for_exit(7s) == 143
    lines = preload.stdout().lines()
    expect lines[0] == "ready      north/map0 (revision r1)"
    expect lines[19]
      == "not ready  north/map19 (revision r1): it was delivered, but "
        + "the run was stopped before its last check"
  })
}

test "a stop still reports the maps that are ready" {
  with_depot(() => {
    Peers.jobs = [job("north", "oak", 1), job("south", "elm", 3)]
    preload = start_command("rack --parallel 1")
    wait(1500ms)
    preload.signal(:hup)
    expect preload.wait_for_exit(1s) == 129
    expect preload.stdout().lines() == [
      "ready      north/oak (revision r1)",
      "not ready  south/elm (revision r1): it's unfinished",
    ]
  })
}
