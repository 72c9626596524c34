// These tests run the whole command, stop it and start it again.
import tasks
import server/scenarios {
  Peers, checkpoint, day, power_loss, read_file, read_file_bytes, run_command, set_disk_fault,
  set_peer, start_command, wait,
}
import ./depot {
  Depot, are_delivered, count_chunk_files, count_chunks_of, emergency, is_on_tablet, job,
  requested_chunks, saved_chunks, with_depot,
}
import ./samples

with scenarios
with Peers = Depot {}

test "after a stop, the next run fetches no completed chunk again" {
  with_depot(() => {
    Peers.jobs = [job("north", "oak", 8), job("south", "elm", 8)]
    preload = start_command("rack")
    wait(each(0ms, 500ms, 1500ms, 2500ms))
    stopped_at = Moment.from_ms(checkpoint().at)
    preload.signal(:term)
    expect preload.wait_for_exit(1s) == 143 and read_file("rack/north/oak") is none
    expect not preload.stdout().lines().any(line => line.starts_with("ready"))

    expect run_command("rack").exit_code == 0 and are_delivered()
    expect not Peers.has_refetched(cut_off: stopped_at)
  })
}

test "a stop waits for the chunks that a slow disk is still saving" {
  with_depot(() => {
    Peers.jobs = [job("north", "oak", 4)]
    preload = start_command("rack")
    wait(500ms)
    set_disk_fault(:slow(1s))
    wait(1s)
    preload.signal(:int)
    expect preload.wait_for_exit(30s) == 130
    expect preload.stdout() == "not ready  north/oak (revision r1): it's unfinished\n"

    set_disk_fault(:ok)
    expect run_command("rack").exit_code == 0 and Peers.requests.size == 4
  })
}

test "paused transfers resume after a stop in the middle of an emergency" {
  with_depot(() => {
    Peers.jobs = [job("north", "oak", 12)]
    preload = start_command("rack --poll 1500ms")
    wait(1s)
    Peers.jobs.push(emergency("east", "fire", 6))
    wait(2s)
    preload.signal(:term)
    expect preload.wait_for_exit(1s) == 143

    Peers.requests = []
    expect run_command("rack").exit_code == 0 and are_delivered()
    expect Peers.requests[..2].all(request => request.map == "fire")
    expect requested_chunks("fire").sorted() == [4, 5]
    expect requested_chunks("oak").sorted() == [4, 5, 6, 7, 8, 9, 10, 11]
  })
}

test "chunks from before a restart aren't mixed into a newer revision" {
  with_depot(() => {
    Peers.jobs = [job("north", "oak", 6)]
    preload = start_command("rack")
    wait(1500ms)
    preload.signal(:term)
    expect preload.wait_for_exit(1s) == 143

    Peers.jobs = [job("north", "oak", 6, revision: "r2")]
    expect run_command("rack").exit_code == 0 and is_on_tablet(Peers.jobs[0].target)
    expect Peers.requests.count(request => request.revision == "r2") == 6
  })
}

test "of two runs at once on one rack, one does the work and the other says why it can't" {
  with_depot(() => {
    Peers.jobs = [job("north", "oak", 2)]

    // The simulation can hold a run back for some seconds, and the two have to overlap.
    set_peer("maps", :slow(20s))
    runs = simulate(only: [], () => tasks.map_index(2, _ => run_command("rack")))
    expect runs.map(run => run.exit_code).sorted() == [0, 2] and Peers.requests.size == 2
    expect runs.any(run => run.stderr == "preload: another run is using this rack\n")
  })
}

// ## Any evening

type Slot = Int where 0 <= it < 3
type Happening = revise(Slot) | toggle_emergency(Slot) | map_outage | stop | power_cut
type Evening = List<Happening> where it.size <= 6

test "whatever happens, maps are whole, emergencies go alone and no saved chunk is fetched again" (
  evening: Evening,
) {
  set_time_limit(120s)
  with_depot(() => {
    Peers.jobs = [job("north", "oak", 6, weight: 3), job("south", "elm", 5), job("east", "ash", 2)]
    command = "rack --parallel 2 --poll 300ms"
    var preload = start_command(command), revisions = Peers.jobs.map(listed => listed.target)
    for index, happening in evening {
      Peers.must_not_fetch.add_all(saved_chunks())
      match happening {
        :revise(slot) => {
          target = Peers.jobs[slot].target
          Peers.jobs[slot].target =
            samples.target(target.tablet, target.map, target.size, "v{index}")
          revisions.push(Peers.jobs[slot].target)
        }
        :toggle_emergency(slot) => Peers.jobs[slot].is_emergency = not Peers.jobs[slot].is_emergency
        :map_outage => set_peer("maps", :status(503), optional: true)
        :stop => {
          preload.signal(:term)
          _ = preload.wait_for_exit(1s)
          preload = start_command(command)
        }
        :power_cut => {
          power_loss()
          preload = start_command(command)
        }
      }

      // By now it has read the list. An emergency that outlasts the next wait has all its requests.
      wait(400ms)
      set_peer("maps", :ok)
      Peers.requests = []
      wait(1s)
      urgent = Peers.jobs.filter(listed => listed.is_emergency).map(listed => listed.target)
      if not urgent.all(target => is_on_tablet(target)) {
        expect Peers.requests.all(request => urgent.any(target => target.map == request.map))
      }

      for listed in Peers.jobs {
        expect read_file_bytes("rack/{listed.target.tablet}/{listed.target.map}") is none
          or revisions.any(target => target.map == listed.target.map and is_on_tablet(target))
      }
    }

    // The run may have ended before the last change to the list.
    expect preload.wait_for_exit(1m) == 0 and run_command(command).exit_code == 0
    expect Peers.jobs.all(listed => is_on_tablet(listed.target) and count_chunks_of(listed) == 0)

    wait(8 * day)
    expect run_command(command).exit_code == 0 and count_chunk_files() == 0
  })
}
