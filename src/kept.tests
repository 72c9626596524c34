// These tests run the whole command with --prune, on tablets whose unlisted files are recent.
import file_details
import io
import server/scenarios {
  Peers, becomes_true, day, main_host, run_command, start_command, wait, write_file,
}
import ./depot { Depot, is_on_tablet, job_on, put_on_tablet, with_depot }
import ./jobs { Job }

with scenarios
with Peers = Depot {}

fn are_delivered() -> Bool { Peers.jobs.all(listed => is_on_tablet(listed.target)) }

// Returns every file that has this map, or its first chunk.
fn traces_of(map: Str) -> List<Text> {
  main_host().edit_disk(disk => {
    disk.files.filter_map((path, bytes) => if bytes.starts_with("{map} r1 0 ") {
      Text(path)
    } else {
      none
    })
  })
}

// Runs on this list, and returns the number of requests.
fn deliver(listed: [Job], options: Str = "--prune") -> Int {
  (Peers.jobs, Peers.requests) = (listed, [])
  expect run_command("rack --attempts 1 {options}").exit_code == 0 and are_delivered()
  Peers.requests.size
}

// Delivers oak and fir to t1, and then leaves oak off the list.
fn drop_oak() {
  io.make_folders("rack/t1")
  if each(false, true) { main_host().edit_disk(disk => disk.mount("rack/t1")) }
  expect deliver([job_on("t1", "oak", 64), job_on("t1", "fir")]) == 67
  Peers.jobs = [job_on("t1", "fir")]
  expect run_command("rack --prune").stderr.starts_with("t1/oak: removed\n")
  expect not traces_of("oak").any(path => path.starts_with("rack/t1/"))
}

test "a map that's left off one list by mistake comes back with no request, for any tablet" {
  with_depot(() => {
    drop_oak()
    listed = [job_on(each("t1", "t2"), "oak", 64), job_on("t1", "fir")]
    expect deliver(listed, each("--prune", "")) == 0
  })
}

test "if what was kept has been damaged, the map is downloaded" {
  with_depot(() => {
    drop_oak()
    [kept] = traces_of("oak") else panic("it's kept once")
    write_file(kept, "x".repeat(job_on("t1", "oak", 64).target.size - each(0, 1)))
    expect deliver([job_on("t1", "oak", 64), job_on("t1", "fir")]) == 64
  })
}

fn set_up_old_and_new() {
  put_on_tablet(job_on("t1", "elm").target)
  wait(2 * day)
  put_on_tablet(job_on("t1", "oak").target)
  wait(6 * day)
  Peers.jobs = [job_on("t1", "fir", 64)]
}

test "a job that's listed later in the run gets a file of six days ago, but not one of eight" {
  with_depot(() => {
    set_up_old_and_new()
    preload = start_command("rack --prune")
    expect becomes_true(1s, () => not Peers.requests.is_empty())
    expect preload.stderr() == "t1/elm: removed\nt1/oak: removed\n"
    Peers.jobs += [job_on("t2", "oak"), job_on("t2", "elm")]
    expect preload.wait_for_exit(1m) == 0 and are_delivered()
    expect Peers.requests_for("oak").is_empty() and Peers.requests_for("elm").size == 3
  })
}

test "a kept file expires a week after it was modified, and not a week after it was cleared" {
  with_depot(() => {
    set_up_old_and_new()
    expect deliver(Peers.jobs) == 64 and traces_of("oak").size == 1 and traces_of("elm").is_empty()
    wait(2 * day)
    expect deliver(Peers.jobs) == 0 and traces_of("oak").is_empty()
    expect io.list_names("rack") == ["t1"]
  })
}

test "a recent file goes for good if the rack's own folder can't take it" {
  with_depot(() => {
    set_up_old_and_new()
    file_details.chmod("rack", 0o555)
    expect deliver(Peers.jobs) == 64 and traces_of("oak").is_empty() and traces_of("elm").is_empty()
  })
}
