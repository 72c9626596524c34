// These tests run the whole command, and look at the chunks that it leaves behind.
import server/scenarios {
  Behavior, Peers, day, move_clock, read_file, run_command, set_peer, set_peer_behavior,
  start_command, wait, write_file,
}
import ./depot {
  Depot, chunk_time, count_chunk_files, count_chunks_of, files_in_rack, is_on_tablet, job,
  saved_chunks, with_depot,
}
import ./jobs { Job }

with scenarios
with Peers = Depot {}

// Leaves two chunks of each of two maps on the disk, until they're old enough to be tidied away.
fn leave_old_chunks() {
  Peers.jobs = [job("north", "oak", 3), job("south", "elm", 3)]
  preload = start_command("rack")
  wait(1500ms)
  preload.signal(:term)
  expect preload.wait_for_exit(1s) == 143 and count_chunk_files() == 4
  wait(8 * day)
}

test "a run removes the old chunks that no listed job needs, and nothing else" {
  with_depot(() => {
    write_file("rack/south/last week's map", "kept")
    leave_old_chunks()
    Peers.jobs = [job("north", "oak", 3, revision: "r2")]
    expect run_command("rack").exit_code == 0 and count_chunk_files() == 0
    expect read_file("rack/south/last week's map") == "kept"
  })
}

test "a list that's empty by mistake costs no chunks, and the dispatcher is told" {
  with_depot(() => {
    oak = job("north", "oak", 100)
    Peers.jobs = [oak]
    for chunk in 50..100 { Peers.stalling.add(("oak", chunk)) }
    preload = start_command("rack")
    wait(20s)
    expect count_chunk_files() == 50

    (Peers.jobs, Peers.stalling) = ([], Set())
    expect preload.wait_for_exit(10s) == 0 and preload.stdout() == ""
    expect count_chunk_files() == 50
    expect preload.stderr() == "preload: the job list is empty\n"

    wait(day)
    (Peers.jobs, Peers.requests) = ([oak], [])
    expect run_command("rack").exit_code == 0 and is_on_tablet(oak.target)
    expect Peers.requests.map(request => request.chunk).sorted()
      == List.filled_by(50, index => 50 + index)
  })
}

// Has a run save this many more of a map's chunks, and stops it before it can tidy.
fn save_chunks(listed: Job, count: Int) {
  Peers.jobs = [listed]
  preload = start_command("rack --parallel 1")
  wait(chunk_time * count + 500ms)
  preload.signal(:term)
  expect preload.wait_for_exit(1s) == 143
}

test "an unlisted job's chunks go a week after the last was saved, and a listed job's stay" {
  with_depot(() => {
    (a, b) = (job("north", "a", 3), job("north", "b", 3))
    (c, d) = (job("south", "c", 3), job("south", "d", 3))
    save_chunks(d, 2)
    wait(22 * day)
    save_chunks(a, 2)
    save_chunks(c, 1)
    wait(2 * day)
    save_chunks(b, 2)
    wait(5 * day)
    save_chunks(c, 1)
    wait(day)

    Peers.jobs = [d]
    set_peer("maps", :status(500))
    expect run_command("rack --attempts 2").exit_code == 1
    expect [a, b, c, d].map(listed => count_chunks_of(listed)) == [0, 2, 2, 2]
  })
}

table Gap        | hours: Int {
  hour           | 1
  three_days     | 72
  almost_a_week  | 167
  week           | 168
  clock_set_back | -240
}

type Slot = Int where 0 <= it < 3

// Each night, a run may save one more chunk of a map. Later, a run ends on a list of at most one.
data Night { saved: Slot?, gap: Gap, listed: Slot? }

type Nights = List<Night> where it.size <= 6

test "whatever the lists leave out, chunks last for a week after their map's latest, and no longer" (
  nights: Nights,
) {
  set_time_limit(120s)
  with_depot(() => {
    maps = [job("north", "oak", 8), job("north", "oak", 8, revision: "r2"), job("south", "elm", 8)]
    var hour = 0, hours_saved = List.filled(maps.size, List<Int>())
    for night in nights {
      if night.saved is some(slot) {
        save_chunks(maps[slot], 1)
        hours_saved[slot].push(hour)
      }

      move_clock(1h * night.gap.hours)
      hour += night.gap.hours
      Peers.jobs = if night.listed is some(slot) { [maps[slot]] } else { [] }
      Peers.fail_always(500)
      expect run_command("rack --attempts 1").exit_code == Peers.jobs.size
      Peers.bad_replies = []

      for slot, listed in maps {
        is_old = hours_saved[slot].all(saved => hour - saved >= 7 * 24)
        if is_old and night.listed != slot { hours_saved[slot].clear() }
        expect count_chunks_of(listed) == hours_saved[slot].size
      }

      Peers.must_not_fetch = saved_chunks()
    }
  })
}

test "another program's unfinished files are left alone" {
  with_depot(() => {
    write_file("rack/south/.partial/survey.csv", "kept")
    Peers.jobs = [job("north", "oak", 1)]
    expect run_command("rack").exit_code == 0
    expect read_file("rack/south/.partial/survey.csv") == "kept"
  })
}

table Folder    | path: Str {
  top           | "rack"
  listed        | "rack/north"
  listed_chunks | "rack/north/.partial"
  other         | "rack/west"
  other_chunks  | "rack/west/.partial"
  nested        | "rack/west/.partial/photos"
}

// Some are names that this program gives to its own files and folders.
table Stray | file_name: Str {
  plain     | "survey.csv"
  hidden    | ".survey.csv.tmp"
  number    | "0"
  draft     | "draft"
  checksum  | "2cf24dba5fb0a30e26e83b2ac5b9e29e1b161e5c1fa7425e73043362938b9824"
}

test "in the end, the rack has its listed maps and whatever others put there, and no more" (
  strays: List<(Folder, Stray)>,
) {
  with_depot(() => {
    paths = strays.map(((folder, stray)) => "{folder.path}/{stray.file_name}")
    leave_old_chunks()
    for path in paths { write_file(path, "kept") }
    Peers.jobs = [job("north", "oak", 1, revision: "r2")]
    expect run_command("rack").exit_code == 0
    expect files_in_rack() == Set.of(paths + ["rack/north/oak"])
    expect paths.all(path => read_file(path) == "kept")
  })
}

test "a map's chunks are removed as soon as it's ready" {
  with_depot(() => {
    Peers.jobs = [job("north", "oak", 2), job("north", "elm", 1)]
    preload = start_command("rack --parallel 1")
    wait(2500ms)
    expect is_on_tablet(Peers.jobs[0].target) and count_chunk_files() == 0
    expect preload.wait_for_exit(1m) == 0
  })
}

test "a finished map's chunks that couldn't be removed at first go when the run ends" {
  with_depot(() => {
    Peers.jobs = [job("north", "oak", 2), job("north", "elm", 2)]
    preload = start_command("rack --parallel 1")
    wait(1500ms)
    [chunk_file] = files_in_rack().keys() else panic("one chunk has come")
    wait(1s)
    expect is_on_tablet(Peers.jobs[0].target)

    write_file(chunk_file, "left behind")
    expect preload.wait_for_exit(1m) == 0 and count_chunk_files() == 0
  })
}

test "a finished map takes an unlisted twin's chunks along" {
  with_depot(() => {
    save_chunks(job("north", "oak", 3), 2)
    Peers.jobs = [job(each("south", "North"), "oak", 3)]
    expect run_command("rack").exit_code == 0 and count_chunk_files() == 0
  })
}

test "a 304 to the first reading isn't taken for an empty list" {
  with_depot(() => {
    leave_old_chunks()
    set_peer("jobs", :status(304))
    expect run_command("rack --attempts 1").exit_code == 3 and count_chunk_files() == 4
  })
}

test "chunks are kept when the list can't be read, or has a mistake in it" {
  with_depot(() => {
    leave_old_chunks()
    mistake = `{"crews": {}, "jobs": [{"tablet": "north"}]}`
    set_peer_behavior("jobs", each(Behavior { response: :down }, Behavior { body: mistake }))
    expect not run_command("rack --attempts 1").stderr.contains("the job list is empty")
    expect count_chunk_files() == 4
  })
}

test "chunks are kept when it's stopped before the list has come" {
  with_depot(() => {
    leave_old_chunks()
    set_peer("jobs", :stall)
    preload = start_command("rack")
    wait(1s)
    preload.signal(:term)
    expect preload.wait_for_exit(1s) == 143 and count_chunk_files() == 4
    expect not preload.stderr().contains("the job list is empty")
  })
}
