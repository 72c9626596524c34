// These tests run the whole command with --prune, on tablets whose unlisted files are recent.
import file_details
import io
import server/scenarios {
  Peers, becomes_true, day, main_host, move_clock, run_command, start_command, wait, write_file,
}
import system { FileTime }
import ./chunks { chunk_size }
import ./depot { Depot, is_on_tablet, job_on, put_on_tablet, with_depot }
import ./jobs { Job, Target }

with scenarios
with Peers = Depot {}

fn are_delivered() -> Bool { Peers.jobs.all(listed => is_on_tablet(listed.target)) }

// Returns every file that has this map, or its first chunk.
fn traces_of(map: Str) -> List<Text> {
  main_host().edit_disk(disk => {
    disk.files.filter_map((path, bytes) => if bytes.starts_with("{map} r1 0 ") {
      Text(path)
    } else {
      none
    })
  })
}

// Runs on this list, and returns the number of requests.
fn deliver(listed: [Job], options: Str = "--prune") -> Int {
  (Peers.jobs, Peers.requests) = (listed, [])
  expect run_command("rack --attempts 1 {options}").exit_code == 0 and are_delivered()
  Peers.requests.size
}

// Delivers oak and fir to t1, and then leaves oak off the list.
fn drop_oak() {
  io.make_folders("rack/t1")
  if each(false, true) { main_host().edit_disk(disk => disk.mount("rack/t1")) }
  expect deliver([job_on("t1", "oak", 64), job_on("t1", "fir")]) == 67
  Peers.jobs = [job_on("t1", "fir")]
  expect run_command("rack --prune").stderr.starts_with("t1/oak: removed\n")
  expect not traces_of("oak").any(path => path.starts_with("rack/t1/"))
}

test "a map that's left off one list by mistake comes back with no request, for any tablet" {
  with_depot(() => {
    drop_oak()
    listed = [job_on(each("t1", "t2"), "oak", 64), job_on("t1", "fir")]
    expect deliver(listed, each("--prune", "")) == 0
  })
}

test "if what was kept has been damaged, the map is downloaded" {
  with_depot(() => {
    drop_oak()
    [kept] = traces_of("oak") else panic("it's kept once")
    write_file(kept, "x".repeat(job_on("t1", "oak", 64).target.size - each(0, 1)))
    expect deliver([job_on("t1", "oak", 64), job_on("t1", "fir")]) == 64
  })
}

fn set_up_old_and_new() {
  put_on_tablet(job_on("t1", "elm").target)
  wait(2 * day)
  put_on_tablet(job_on("t1", "oak").target)
  wait(6 * day)
  Peers.jobs = [job_on("t1", "fir", 64)]
}

test "a job that's listed later in the run gets a file of six days ago, but not one of eight" {
  with_depot(() => {
    set_up_old_and_new()
    preload = start_command("rack --prune")
    expect becomes_true(1s, () => not Peers.requests.is_empty())
    expect preload.stderr() == "t1/elm: removed\nt1/oak: removed\n"
    Peers.jobs += [job_on("t2", "oak"), job_on("t2", "elm")]
    expect preload.wait_for_exit(1m) == 0 and are_delivered()
    expect Peers.requests_for("oak").is_empty() and Peers.requests_for("elm").size == 3
  })
}

test "a kept file expires a week after it was modified, and not a week after it was cleared" {
  with_depot(() => {
    set_up_old_and_new()
    expect deliver(Peers.jobs) == 64 and traces_of("oak").size == 1 and traces_of("elm").is_empty()
    wait(2 * day)
    expect deliver(Peers.jobs) == 0 and traces_of("oak").is_empty()
    expect io.list_names("rack") == ["t1"]
  })
}

test "a recent file goes for good if the rack's own folder can't take it" {
  with_depot(() => {
    set_up_old_and_new()
    file_details.chmod("rack", 0o555)
    expect deliver(Peers.jobs) == 64 and traces_of("oak").is_empty() and traces_of("elm").is_empty()
  })
}

// ## Any nights

table Gap       | hours: Int {
  hour          | 1
  three_days    | 72
  almost_a_week | 167
  week          | 168
}

// Each night lists fir for both tablets, so that they're cleared, and may list oak for either.
data Night { gap: Gap, for_t0: Bool, for_t1: Bool, revision: Revision }

type Revision = r1 | renamed  // The second has the same bytes.
type Nights = List<Night> where it.size <= 6

test "whatever the lists leave out, a cleared map lasts for a week after it came, once, and no longer" (
  nights: Nights,
) {
  set_time_limit(120s)
  with_depot(() => {
    // When each tablet's file, and the one that's kept, were modified.
    var hour = 0, on_tablets: [Int?; 2] = [none, none], kept: Int? = none
    for night in nights {
      move_clock(1h * night.gap.hours + 1m)
      hour += night.gap.hours
      is_in_rack = kept is not none or on_tablets.any(each => each is not none)
      var listed: List<Job> = [job_on("t0", "fir", 1), job_on("t1", "fir", 1)]
      for index, is_listed in [night.for_t0, night.for_t1] {
        if is_listed {
          var oak = job_on("t{index}", "oak", 2)
          if is_in_rack { oak.target.revision = night.revision.name }
          listed.push(oak)
          on_tablets[index] = on_tablets[index] else hour
        } else if on_tablets[index].take() is some(modified) and hour - modified < 168 {
          kept = max(kept else modified, modified)
        }
      }

      (Peers.jobs, Peers.requests) = (listed, [])
      expect run_command("rack --prune --attempts 1").exit_code == 0
      expect Peers.requests_for("oak").size == if is_in_rack or listed.size == 2 { 0 } else { 2 }
      if kept is some(modified) and hour - modified >= 168 { kept = none }
      expect traces_of("oak").count(path => path.starts_with("rack/.partial/"))
        == if kept is none { 0 } else { 1 }
      expect traces_of("oak").count(path => path.starts_with("rack/t")) == listed.size - 2
    }
  })
}

// ## Room

type Chunks = Int where 1 <= it <= 4
type Sizes = List<Chunks> where it.size <= 4

test "however many files are kept, the listed maps only need the room that they would without them" (
  unlisted: Sizes,
  wanted: Sizes,
  is_kept_earlier: Bool,
  is_on_t1: Bool,
) {
  set_time_limit(120s)
  with_depot(() => {
    for index, size in unlisted { put_on_tablet(job_on("t1", "old{index}", size).target) }
    fir = job_on("t1", "fir", 1)
    put_on_tablet(fir.target)
    var listed: List<Job> = [fir]
    for index, size in wanted { listed.push(job_on("t2", "new{index}", size)) }
    if is_kept_earlier { expect deliver([fir]) == 0 }

    // t1 may have maps for t2, which are too old to be kept and have to be saved as chunks.
    if is_on_t1 {
      for each in listed[1..] {
        put_on_tablet(Target { ..each.target, tablet: "t1" })
        long_ago = FileTime.from_seconds(0)
        file_details.set_times("rack/t1/{each.target.map}", long_ago, long_ago)
      }
    }

    // The tablets share the rack's disk. It's full, unless it's too small for each map and its
    // chunks.
    room = 2 * wanted.sum() * chunk_size
    main_host().edit_disk(disk => {
      held = disk.files.values().sum(bytes => bytes.size) - fir.target.size
      disk.free_bytes = max(room - held, 0)
    })

    options = if is_kept_earlier and not is_on_t1 { "" } else { "--prune" }
    expect deliver(listed, options) == if is_on_t1 { 0 } else { wanted.sum() }
    expect io.list_names("rack/t1").filter(name => name != ".partial") == ["fir"]
  })
}
