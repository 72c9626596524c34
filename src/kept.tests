// These tests run the whole command with --prune, on tablets whose unlisted files are recent.
import file_details
import io
import server/scenarios {
  Peers, becomes_true, day, main_host, move_clock, power_loss, run_command, set_disk_fault,
  start_command, wait, write_file,
}
import ./chunks { chunk_size }
import ./depot { Depot, are_delivered, is_on_tablet, job_on, put_on_tablet, set_age, with_depot }
import ./jobs { Job, Target }
import ./samples

with scenarios
with Peers = Depot {}

// Returns every file that has this map, or its first chunk.
fn traces_of(map: Str) -> List<Text> {
  main_host().edit_disk(disk => {
    disk.files.filter_map((path, bytes) => if bytes.starts_with("{map} r1 0 ") {
      Text(path)
    } else {
      none
    })
  })
}

// Runs on this list, and returns the number of requests.
fn deliver(listed: [Job], options: Str = "--prune") -> Int {
  (Peers.jobs, Peers.requests) = (listed, [])
  expect run_command("rack --attempts 1 {options}").exit_code == 0 and are_delivered()
  Peers.requests.size
}

// Delivers oak and fir to t1, and then leaves oak off the list.
fn drop_oak() {
  io.make_folders("rack/t1")
  if each(false, true) { mount("t1") }
  expect deliver([job_on("t1", "oak", 64), job_on("t1", "fir")]) == 67
  Peers.jobs = [job_on("t1", "fir")]
  expect run_command("rack --prune").stderr.starts_with("t1/oak: removed\n")
  expect not traces_of("oak").any(path => path.starts_with("rack/t1/"))
}

test "a map that's left off one list by mistake comes back with no request, for any tablet" {
  with_depot(() => {
    drop_oak()
    listed = [job_on(each("t1", "t2"), "oak", 64), job_on("t1", "fir")]
    expect deliver(listed, each("--prune", "")) == 0
  })
}

test "if what was kept has been damaged, the map is downloaded" {
  with_depot(() => {
    drop_oak()
    [kept] = traces_of("oak") else panic("it's kept once")
    write_file(kept, "x".repeat(job_on("t1", "oak", 64).target.size - each(0, 1)))
    expect deliver([job_on("t1", "oak", 64), job_on("t1", "fir")]) == 64
  })
}

fn set_up_old_and_new() {
  put_on_tablet(job_on("t1", "elm").target)
  wait(2 * day)
  put_on_tablet(job_on("t1", "oak").target)
  wait(6 * day)
  Peers.jobs = [job_on("t1", "fir", 64)]
}

test "a job that's listed later in the run gets a file of six days ago, but not one of eight" {
  with_depot(() => {
    set_up_old_and_new()
    preload = start_command("rack --prune")
    expect becomes_true(1s, () => not Peers.requests.is_empty())
    expect preload.stderr() == "t1/elm: removed\nt1/oak: removed\n"
    Peers.jobs += [job_on("t2", "oak"), job_on("t2", "elm")]
    expect preload.wait_for_exit(1m) == 0 and are_delivered()
    expect Peers.requests_for("oak").is_empty() and Peers.requests_for("elm").size == 3
  })
}

test "a kept file expires a week after it was modified, and not a week after it was cleared" {
  with_depot(() => {
    set_up_old_and_new()
    expect deliver(Peers.jobs) == 64 and traces_of("oak").size == 1 and traces_of("elm").is_empty()
    wait(2 * day)
    expect deliver(Peers.jobs) == 0 and traces_of("oak").is_empty()
    expect io.list_names("rack") == ["t1"]
  })
}

test "a recent file goes for good if the rack's own folder can't take it" {
  with_depot(() => {
    set_up_old_and_new()
    file_details.chmod("rack", 0o555)
    expect deliver(Peers.jobs) == 64 and traces_of("oak").is_empty() and traces_of("elm").is_empty()
  })
}

fn mount(tablet: Str) { main_host().edit_disk(disk => disk.mount("rack/{tablet}")) }

test "a file that several tablets had is kept once, until the latest of them expires" {
  with_depot(() => {
    latest = each("t1", "t2", "t3")
    tablets: [Str] = ["t1", "t2", "t3"]
    for tablet in tablets {
      put_on_tablet(job_on(tablet, "oak").target, if tablet == latest { day } else { 6 * day })
    }

    mount("t2")
    listed = tablets.map(tablet => job_on(tablet, "fir"))
    for (pause, copies) in [(0s, 1), (5 * day, 1), (day + 1m, 0)] {
      wait(pause)
      _ = deliver(listed)
      expect traces_of("oak").size == copies
    }
  })
}

test "a damaged file is replaced when the map is cleared again" {
  with_depot(() => {
    drop_oak()
    oak = job_on("t1", "oak", 64)
    write_file(traces_of("oak")[0], "x".repeat(oak.target.size))
    put_on_tablet(oak.target, day)
    expect deliver(Peers.jobs) == 0 and deliver([oak]) == 0
  })
}

test "a kept file doesn't expire while a listed job lacks its map, or if the list has a mistake" {
  with_depot(() => {
    drop_oak()
    wait(30 * day)
    write_file("rack/t2", "not a folder")
    oak = job_on("t2", "oak", 64)
    if each(true, false) {
      Peers.jobs.push(oak)
    } else {
      Peers.crewless = [Job { ..oak, crew: "x" }]
    }

    expect run_command("rack --attempts 1").exit_code == 1

    io.remove("rack/t2")
    Peers.crewless = []
    expect deliver([oak], "") == 0 and traces_of("oak") == ["rack/t2/oak"]
  })
}

test "a stop doesn't wait for a file to be kept, and leaves it on its tablet" {
  with_depot(() => {
    oak = job_on("t1", "oak", 100)
    put_on_tablet(oak.target, day)
    mount("t1")
    Peers.jobs = [job_on("t1", "fir")]
    preload = start_command("rack --prune")
    while traces_of("oak") == ["rack/t1/oak"] { wait(1ms) }
    preload.signal(:term)
    expect preload.wait_for_exit(1s) == 143 and traces_of("oak") == ["rack/t1/oak"]
  })
}

// Returns the bytes of each file in the folder of kept files.
fn kept_files() -> List<List<u8>> {
  io.list_names("rack/.partial/cleared").map(name => io.read("rack/.partial/cleared/{name}"))
}

test "a kept file serves a map whose name has other capitals" {
  with_depot(() => {
    (fir, oak) = (job_on("t1", "fir"), job_on("t2", "oak"))
    write_file("rack/t1/OAK", samples.bytes_of(oak.target))
    set_age(job_on("t1", "OAK").target, day)
    Peers.jobs = [fir]
    expect run_command("rack --prune").stderr.starts_with("t1/OAK: removed\n")
    expect deliver([fir, oak], "") == 0
  })
}

test "a file whose time is in the future is kept, and an empty one isn't" {
  with_depot(() => {
    oak = job_on("t1", "oak")
    put_on_tablet(oak.target, -30 * day)
    write_file("rack/t1/blank", "")
    set_age(job_on("t1", "blank").target, day)
    Peers.jobs = [job_on("t1", "fir")]
    run = run_command("rack --prune")
    expect run.exit_code == 0 and run.stderr.starts_with("t1/blank: removed\nt1/oak: removed\n")
    expect not io.exists("rack/t1/blank") and not io.exists("rack/t1/oak")
    expect kept_files() == [samples.bytes_of(oak.target)]
  })
}

test "two revisions of one name and size are both kept" {
  with_depot(() => {
    put_on_tablet(job_on("t1", "oak").target, day)
    put_on_tablet(job_on("t2", "oak", 3, "r2").target, day)
    expect deliver([job_on("t1", "fir"), job_on("t2", "fir")]) == 3
    expect not io.exists("rack/t1/oak") and not io.exists("rack/t2/oak")
    expect deliver([job_on("t1", "oak", 3, "r2"), job_on("t2", "oak")], "") == 0
  })
}

test "someone else's file among the kept ones doesn't expire" {
  with_depot(() => {
    put_on_tablet(job_on("t1", "oak").target, 0s)
    expect deliver([job_on("t1", "fir")]) == 3 and kept_files().size == 1
    write_file("rack/.partial/cleared/notes.txt", "mine")
    wait(30 * day)
    expect deliver([job_on("t1", "fir")], "") == 0
    expect io.list_names("rack/.partial/cleared") == ["notes.txt"]
  })
}

// t1 has to give a recent oak to t2, and may be on a disk of its own.
fn set_up_handover() {
  Peers.jobs = [job_on("t1", "fir", 1), job_on("t2", "oak", 2)]
  put_on_tablet(Peers.jobs[0].target, day)
  put_on_tablet(job_on("t1", "oak", 2).target, day)
  if each(false, true) { mount("t1") }
}

test "whenever the power is cut, a recent file that has left its tablet has been kept" {
  with_depot(() => {
    set_up_handover()
    both = copy Peers.jobs
    Peers.jobs.truncate(1)
    set_disk_fault(:slow(100ms))
    _ = start_command("rack --prune")
    wait(150ms + 100ms * each(0..15))
    power_loss()
    set_disk_fault(:ok)
    expect deliver(both) == 0
  })
}

test "whatever fails while a recent file changes tablets, the next run finishes" {
  set_time_limit(120s)
  with_depot(() => {
    set_up_handover()
    _ = simulate(() => run_command("rack --prune --attempts 2"))
    power_loss()
    expect is_on_tablet(Peers.jobs[0].target)
    _ = deliver(Peers.jobs)
    expect not io.exists("rack/t1/oak")
  })
}

// ## Any nights

table Gap       | hours: Int {
  hour          | 1
  three_days    | 72
  almost_a_week | 167
  week          | 168
}

// Each night lists fir for both tablets, so that they're cleared, and may list oak for either.
data Night { gap: Gap, for_t0: Bool, for_t1: Bool, revision: Revision }

type Revision = r1 | renamed  // The second has the same bytes.
type Nights = List<Night> where it.size <= 6

test "whatever the lists leave out, a cleared map lasts for a week after it came, once, and no longer" (
  nights: Nights,
) {
  set_time_limit(120s)
  with_depot(() => {
    // When each tablet's file, and the one that's kept, were modified.
    var hour = 0, on_tablets: [Int?; 2] = [none, none], kept: Int? = none
    for night in nights {
      move_clock(1h * night.gap.hours + 1m)
      hour += night.gap.hours
      is_in_rack = kept is not none or on_tablets.any(each => each is not none)
      var listed: List<Job> = [job_on("t0", "fir", 1), job_on("t1", "fir", 1)]
      for index, is_listed in [night.for_t0, night.for_t1] {
        if is_listed {
          var oak = job_on("t{index}", "oak", 2)
          if is_in_rack { oak.target.revision = night.revision.name }
          listed.push(oak)
          on_tablets[index] = on_tablets[index] else hour
        } else if on_tablets[index].take() is some(modified) and hour - modified < 168 {
          kept = max(kept else modified, modified)
        }
      }

      (Peers.jobs, Peers.requests) = (listed, [])
      expect run_command("rack --prune --attempts 1").exit_code == 0
      expect Peers.requests_for("oak").size == if is_in_rack or listed.size == 2 { 0 } else { 2 }
      if kept is some(modified) and hour - modified >= 168 { kept = none }
      expect traces_of("oak").count(path => path.starts_with("rack/.partial/"))
        == if kept is none { 0 } else { 1 }
      expect traces_of("oak").count(path => path.starts_with("rack/t")) == listed.size - 2
    }
  })
}

// ## Room

// Keeps three files of three chunks, of which ash is the oldest and yew the latest.
fn keep_three(free_chunks: Int) {
  put_on_tablet(job_on("t1", "fir").target, day)
  put_on_tablet(job_on("t1", "elm").target, 2 * day)
  put_on_tablet(job_on("t1", "ash").target, 3 * day)
  put_on_tablet(job_on("t1", "yew").target, day)
  expect deliver([job_on("t1", "fir")]) == 0
  main_host().edit_disk(disk => { disk.free_bytes = free_chunks * chunk_size })
}

fn kept_maps() -> List<Text> {
  ["ash", "elm", "yew"]
    .filter(map => traces_of(map).any(path => path.contains("/cleared/")))
    .map(map => Text(map))
}

test "the oldest kept file makes way for a listed map, unless a listed job needs it" {
  with_depot(() => {
    keep_three(free_chunks: 3)
    is_ash_listed = each(false, true)
    write_file("rack/t2", "not a folder")
    Peers.jobs = [job_on("t1", "oak")]
    if is_ash_listed { Peers.jobs.push(job_on("t2", "ash")) }
    expect run_command("rack --attempts 1").stdout.starts_with("ready      t1/oak")
    expect Peers.requests.size == 3
      and kept_maps() == [if is_ash_listed { "ash" } else { "elm" }, "yew"]
  })
}

test "no kept file goes for the sake of a full tablet on another disk" {
  with_depot(() => {
    keep_three(free_chunks: 3)
    mount("t1")
    Peers.jobs = [job_on("t1", "oak")]
    expect run_command("rack --attempts 1").stdout.ends_with("the disk is full\n")
    expect kept_maps() == ["ash", "elm", "yew"]
  })
}

type Chunks = Int where 1 <= it <= 4
type Sizes = List<Chunks> where it.size <= 4

test "however many files are kept, the listed maps only need the room that they would without them" (
  unlisted: Sizes,
  wanted: Sizes,
  is_kept_earlier: Bool,
  is_on_t1: Bool,
) {
  set_time_limit(120s)
  with_depot(() => {
    for index, size in unlisted { put_on_tablet(job_on("t1", "old{index}", size).target) }
    fir = job_on("t1", "fir", 1)
    put_on_tablet(fir.target)
    var listed: List<Job> = [fir]
    for index, size in wanted { listed.push(job_on("t2", "new{index}", size)) }
    if is_kept_earlier { expect deliver([fir]) == 0 }

    // t1 may have maps for t2, which are too old to be kept and have to be saved as chunks.
    if is_on_t1 {
      for each in listed[1..] {
        put_on_tablet(Target { ..each.target, tablet: "t1" }, 30 * day)
      }
    }

    // The tablets share the rack's disk. It's full, unless it's too small for each map and its
    // chunks.
    room = 2 * wanted.sum() * chunk_size
    main_host().edit_disk(disk => {
      held = disk.files.values().sum(bytes => bytes.size) - fir.target.size
      disk.free_bytes = max(room - held, 0)
    })

    options = if is_kept_earlier and not is_on_t1 { "" } else { "--prune" }
    expect deliver(listed, options) == if is_on_t1 { 0 } else { wanted.sum() }
    expect io.list_names("rack/t1").filter(name => name != ".partial") == ["fir"]
  })
}
