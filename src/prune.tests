// These tests run the whole command with --prune, on racks that have old files on their tablets.
import file_details
import io
import server/scenarios {
  CommandResult, HostProcess, Peers, becomes_true, day, main_host, power_loss, read_file,
  run_command, set_disk_fault, set_peer, start_command, wait, write_file,
}
import ./chunks { chunk_size }
import ./depot {
  Depot, are_delivered, count_chunk_files, is_on_tablet, job, put_on_tablet, requested_maps,
  saved_chunks, urgent, with_depot,
}
import ./jobs { Job }
import ./samples

with scenarios
with Peers = Depot {}

// kept.tests has the files that are recent enough to be kept.
const month = 30 * day

// Leaves these files in the rack. They're a month old afterward, as is all that was there before.
fn leave(paths: [Str]) {
  for path in paths { write_file("rack/{path}", "old") }
  wait(month)
}

fn are_left(paths: [Str]) -> Bool { paths.all(path => read_file("rack/{path}") == "old") }

fn names_on(tablet: Str) -> List<Text> {
  io.list_names("rack/{tablet}").filter(name => name != ".partial")
}

// ## What goes and what stays

test "a tablet's unlisted files go before it gets a map, and only with --prune" {
  with_depot(() => {
    Peers.jobs = [job("t1", "oak.pdf"), job("t1", "fir.pdf")]
    put_on_tablet(Peers.jobs[0].target, month)
    leave(["t1/elm.pdf", "t1/ash.pdf"])

    is_pruning = each(true, false)
    run = run_command(if is_pruning { "rack --prune" } else { "rack" })
    expect run.exit_code == 0 and are_delivered()
    expect run.stdout
      == "ready      t1/oak.pdf (revision r1)\nready      t1/fir.pdf (revision r1)\n"
    expect requested_maps() == ["fir.pdf", "fir.pdf", "fir.pdf"]
    if is_pruning {
      expect names_on("t1") == ["fir.pdf", "oak.pdf"]
      expect run.stderr.lines()[..2] == ["t1/ash.pdf: removed", "t1/elm.pdf: removed"]
      expect run.stderr.contains("t1/fir.pdf (revision r1): ready")
    } else {
      expect names_on("t1") == ["ash.pdf", "elm.pdf", "fir.pdf", "oak.pdf"]
      expect not run.stderr.contains("removed")
    }
  })
}

test "a tablet that needs no map is cleared too, but for its folders, links and dot files" {
  with_depot(() => {
    Peers.jobs = [job("t1", "oak.pdf")]
    put_on_tablet(Peers.jobs[0].target, month)
    leave(["t1/elm.pdf", "t1/.settings", "t1/photos/pole.jpg"])
    file_details.make_symlink("photos/pole.jpg", "rack/t1/latest")
    io.make_folders("rack/t1/empty")

    (stdout, stderr) =
      ("ready      t1/oak.pdf (revision r1)\n", "t1/oak.pdf (revision r1): ready\n")
    expect run_command("rack --prune")
      == CommandResult { stdout, stderr: "t1/elm.pdf: removed\n{stderr}" }
    expect run_command("rack --prune") == CommandResult { stdout, stderr }
    expect names_on("t1") == [".settings", "empty", "latest", "oak.pdf", "photos"]
    expect are_left(["t1/photos/pole.jpg"]) and Peers.requests.is_empty()
  })
}

test "a tablet with no job is left alone, and so is the rack's own folder" {
  with_depot(() => {
    leave(["t1/elm.pdf", "t2/elm.pdf", "T1/elm.pdf", "roster.txt"])
    expect run_command("rack --prune")
      == CommandResult { stderr: "preload: the job list is empty\n" }
    expect names_on("t1") == ["elm.pdf"]

    Peers.jobs = [job("t1", "oak.pdf")]
    expect run_command("rack --prune").exit_code == 0 and names_on("t1") == ["oak.pdf"]
    expect are_left(["t2/elm.pdf", "T1/elm.pdf", "roster.txt"])
  })
}

test "a listed map's older revision stays, however its name is capitalized" {
  with_depot(() => {
    name = each("oak.pdf", "OAK.PDF")
    leave(["t1/elm.pdf", "t1/{name}"])
    Peers.jobs = [job("t1", "oak.pdf", revision: "r2")]
    Peers.fail_always(500)
    run = run_command("rack --prune --attempts 1")
    expect run.exit_code == 1 and run.stdout.starts_with("not ready  t1/oak.pdf")
    expect names_on("t1") == [name] and are_left(["t1/{name}"])
  })
}

test "a file with an odd name goes too, and gets just one line" {
  with_depot(() => {
    Peers.jobs = [job("t1", "oak.pdf")]
    leave(["t1/a\nb", "t1/c\\d é"])
    run = run_command("rack --prune")
    expect run.exit_code == 0 and names_on("t1") == ["oak.pdf"]
    expect run.stderr.lines()[..2] == [`t1/a\x0ab: removed`, `t1/c\d é: removed`]
  })
}

test "a file that can't be taken off stays, and the rest go on" {
  with_depot(() => {
    Peers.jobs = [job("t1", "oak.pdf")]
    leave(["t1/ash.pdf", "t1/elm.pdf", "t1/yew.pdf"])

    // The disk refuses to look it up, or to remove it.
    if each(true, false) {
      main_host().edit_disk(disk => disk.denied.push("rack/t1/elm.pdf"))
    } else {
      main_host().edit_disk(disk => { disk.failing_changes = [2] })
    }

    run = run_command("rack --prune")
    expect run.exit_code == 0 and is_on_tablet(Peers.jobs[0].target)
    expect names_on("t1") == ["elm.pdf", "oak.pdf"]
    [ash, elm, yew] = run.stderr.lines()[..3].sorted() else panic("it has three lines")
    expect ash == "t1/ash.pdf: removed" and yew == "t1/yew.pdf: removed"
    expect elm.starts_with("t1/elm.pdf: not removed: ")
  })
}

// ## Which list it goes by

const called_off = "preload: nothing was pruned, because a job was refused\n"

test "a refused entry calls it off, even if a later list is mended" {
  with_depot(() => {
    Peers.jobs = [job("t1", "oak.pdf")]
    Peers.crewless = [job("t2", "fir.pdf")]
    leave(["t1/elm.pdf"])
    (is_pruning, is_mended) = (each(true, false), each(false, true))
    preload = start_command(if is_pruning { "rack --prune" } else { "rack" })
    wait(500ms)
    if is_mended { Peers.crewless = [] }
    expect preload.wait_for_exit(1m) == if is_mended { 0 } else { 1 }
    expect names_on("t1") == ["elm.pdf", "oak.pdf"] and is_on_tablet(Peers.jobs[0].target)
    expect preload.stderr().count(called_off) == if is_pruning { 1 } else { 0 }
  })
}

test "nothing is removed until a list can be read" {
  with_depot(() => {
    Peers.jobs = [job("t1", "oak.pdf")]
    leave(["t1/elm.pdf"])
    set_peer("jobs", :down)
    expect run_command("rack --prune --attempts 2").exit_code == 3

    preload = start_command("rack --prune")
    wait(5s)
    expect names_on("t1") == ["elm.pdf"]
    set_peer("jobs", :ok)
    expect preload.wait_for_exit(1m) == 0 and names_on("t1") == ["oak.pdf"]
  })
}

test "a later list removes nothing" {
  with_depot(() => {
    Peers.jobs = [job("t1", "oak.pdf"), job("t1", "fir.pdf")]
    put_on_tablet(Peers.jobs[0].target, month)
    leave(["t2/elm.pdf"])
    preload = start_command("rack --prune --poll 100ms")
    expect becomes_true(1s, () => not Peers.requests.is_empty())
    Peers.jobs = [job("t1", "fir.pdf"), job("t2", "yew.pdf")]
    expect preload.wait_for_exit(1m) == 0 and not preload.stderr().contains("removed")
    expect names_on("t1") == ["fir.pdf", "oak.pdf"] and names_on("t2") == ["elm.pdf", "yew.pdf"]
  })
}

// ## One file under two names

test "a tablet whose folder is a link isn't cleared, wherever it leads" {
  with_depot(() => {
    Peers.jobs = [job("t1", "oak.pdf")]
    leave(["t2/elm.pdf", "roster.txt"])
    file_details.make_symlink(if each(true, false) { "t2" } else { "." }, "rack/t1")
    run = run_command("rack --prune")
    expect run.exit_code == 0 and are_left(["t2/elm.pdf", "roster.txt"])
    expect run.stderr.starts_with("t1: not cleared: its folder is a link\n")
  })
}

test "a tablet that's listed under two names keeps the maps of both" {
  with_depot(() => {
    Peers.jobs = [job("t1", "oak.pdf"), job("spare", "fir.pdf")]
    put_on_tablet(job("t1", "fir.pdf").target, month)
    leave(["t1/elm.pdf"])
    file_details.make_symlink("t1", "rack/spare")
    if each(false, true) {
      file_details.make_hard_link("rack/t1/fir.pdf", "rack/backup")
    }

    expect run_command("rack --prune").exit_code == 0 and names_on("t1") == ["fir.pdf", "oak.pdf"]
    expect not requested_maps().has("fir.pdf")
  })
}

test "a file stays if a listed map is a link to it, but not if it's only a hard link to one" {
  with_depot(() => {
    Peers.jobs = [job("t1", "oak.pdf")]
    write_file("rack/t1/oak-r1.pdf", samples.bytes_of(Peers.jobs[0].target))
    is_hard = each(false, true)
    if is_hard {
      file_details.make_hard_link("rack/t1/oak-r1.pdf", "rack/t1/oak.pdf")
    } else {
      file_details.make_symlink("oak-r1.pdf", "rack/t1/oak.pdf")
    }

    expect run_command("rack --prune").exit_code == 0 and Peers.requests.is_empty()
    expect names_on("t1") == if is_hard { ["oak.pdf"] } else { ["oak-r1.pdf", "oak.pdf"] }
  })
}

test "a listed map stays on a disk that spells its name another way" {
  with_depot(() => {
    main_host().edit_disk(disk => { disk.ignores_case = true })
    Peers.jobs = [job("t1", "érable.pdf")]
    write_file("rack/t1/Érable.pdf", samples.bytes_of(Peers.jobs[0].target))
    expect run_command("rack --prune").exit_code == 0 and Peers.requests.is_empty()
    expect names_on("t1") == ["Érable.pdf"]
  })
}

// ## Old files that another tablet needs

test "two tablets swap their maps with no download, and each is cleared before it gets one" {
  with_depot(() => {
    put_on_tablet(job("t1", "elm.pdf").target, month)
    put_on_tablet(job("t2", "oak.pdf").target, month)
    Peers.jobs = [job("t1", "oak.pdf"), job("t2", "elm.pdf")]

    // The rack's own folder may be nothing but a place to mount the tablets.
    if each(false, true) { file_details.chmod("rack", 0o555) }
    run = run_command("rack --prune")
    expect run.exit_code == 0 and are_delivered() and Peers.requests.is_empty()
    expect run.stderr.starts_with("t1/elm.pdf: removed\nt2/oak.pdf: removed\n")
    expect names_on("t1") == ["oak.pdf"] and names_on("t2") == ["elm.pdf"]
    expect count_chunk_files() == 0
  })
}

test "a map that was taken off one tablet waits for another, even through a power cut" {
  with_depot(() => {
    put_on_tablet(job("t1", "elm.pdf").target, each(day, month))
    write_file("rack/t2", "not a folder")
    Peers.jobs = [job("t1", "oak.pdf"), job("t2", "elm.pdf")]
    expect run_command("rack --prune --attempts 1").exit_code == 1 and names_on("t1") == ["oak.pdf"]

    power_loss()
    io.remove("rack/t2")
    expect run_command("rack").exit_code == 0 and are_delivered() and names_on("t1") == ["oak.pdf"]
    expect not requested_maps().has("elm.pdf")
  })
}

test "a file isn't saved as chunks if it's another revision, or if a listed tablet has the map" {
  with_depot(() => {
    revision = each("r0", "r1")
    put_on_tablet(job("t1", "elm.pdf", revision: revision).target, month)
    if revision == "r1" { put_on_tablet(job("t2", "elm.pdf").target, month) }
    Peers.jobs = [job("t1", "oak.pdf"), job("t2", "elm.pdf")]
    Peers.fail_always(500)

    // Saving it would fail.
    main_host().edit_disk(disk => { disk.free_bytes = 0 })
    expect run_command("rack --prune --attempts 1").stderr.starts_with("t1/elm.pdf: removed\n")
    expect names_on("t1").is_empty()
  })
}

test "a needed map that can't be saved as chunks stays to be copied, and goes in the next run" {
  with_depot(() => {
    Peers.jobs = [job("t1", "oak.pdf"), job("t2", "elm.pdf")]
    put_on_tablet(Peers.jobs[0].target, month)
    put_on_tablet(job("t1", "elm.pdf").target, month)
    leave(["t1/yew.pdf"])
    main_host().edit_disk(disk => { disk.free_bytes = 2 * chunk_size })
    preload = start_command("rack --prune")
    wait(500ms)
    expect preload.stderr()
      .starts_with("t1/yew.pdf: removed\nt1/elm.pdf: not removed: another tablet needs it")
    expect saved_chunks().is_empty()

    main_host().edit_disk(disk => { disk.free_bytes = 100 * chunk_size })
    expect preload.wait_for_exit(1m) == 0 and are_delivered() and Peers.requests.is_empty()
    expect names_on("t1") == ["elm.pdf", "oak.pdf"]
    expect run_command("rack --prune").exit_code == 0 and names_on("t1") == ["oak.pdf"]
  })
}

test "a needed map that can't be taken off is copied, and leaves no chunks in the copy's way" {
  with_depot(() => {
    Peers.jobs = [job("t1", "oak.pdf"), job("t2", "elm.pdf")]
    put_on_tablet(Peers.jobs[0].target, month)
    put_on_tablet(job("t1", "elm.pdf").target, each(day, month))
    file_details.chmod("rack/t1", 0o555)
    main_host().edit_disk(disk => { disk.free_bytes = 4 * chunk_size })
    run = run_command("rack --prune --attempts 1")
    expect run.exit_code == 0 and are_delivered() and Peers.requests.is_empty()
    expect run.stderr.starts_with("t1/elm.pdf: not removed: rack/t1/elm.pdf: access is denied\n")
  })
}

// ## Emergencies and stops

test "an emergency's tablet is cleared first, and the others wait until it's done" {
  with_depot(() => {
    Peers.jobs = [job("t1", "oak.pdf"), urgent(job("t2", "fire.pdf"))]
    leave(["t1/ash.pdf", "t2/ash.pdf"])
    preload = start_command("rack --prune --poll 100ms")
    wait(500ms)
    expect names_on("t1") == ["ash.pdf"] and names_on("t2").is_empty()

    // The first list still counts.
    if each(false, true) { _ = Peers.jobs.remove(0) }
    expect preload.wait_for_exit(1m) == 0 and are_delivered()
    expect preload.stderr().lines()[..3]
      == ["t2/ash.pdf: removed", "t2/fire.pdf (revision r1): ready", "t1/ash.pdf: removed"]
  })
}

test "a tablet that has had to wait loses nothing that has been listed meanwhile" {
  with_depot(() => {
    Peers.jobs = [job("t1", "oak.pdf"), urgent(job("t2", "fire.pdf"))]
    put_on_tablet(job("t1", "elm.pdf").target, month)
    put_on_tablet(job("t1", "yew.pdf").target, month)
    preload = start_command("rack --prune --poll 100ms")
    wait(500ms)
    Peers.jobs += [job("t1", "elm.pdf"), job("t3", "yew.pdf")]
    expect preload.wait_for_exit(1m) == 0 and are_delivered()
    expect Set.of(requested_maps()) == Set.of(["fire.pdf", "oak.pdf"])
    expect preload.stderr().count("removed") == 1 and names_on("t1") == ["elm.pdf", "oak.pdf"]
  })
}

// Starts a run that takes many seconds to save t2's elm.pdf as chunks for t3.
fn start_slow_clearing() -> HostProcess {
  Peers.jobs = [job("t1", "oak.pdf"), job("t2", "fir.pdf"), job("t3", "elm.pdf", 100)]
  put_on_tablet(job("t2", "elm.pdf", 100).target, month)
  set_disk_fault(:slow(50ms))
  preload = start_command("rack --prune --poll 100ms")
  wait(1s)
  expect not saved_chunks().is_empty() and Peers.requests.is_empty()
  preload
}

test "an emergency cuts off the clearing of other tablets, even if its job had begun that" {
  with_depot(() => {
    preload = start_slow_clearing()
    if each(true, false) {
      Peers.jobs[0].is_emergency = true
    } else {
      Peers.jobs.insert(0, urgent(job("t4", "fire.pdf")))
    }

    expect becomes_true(4s, () => is_on_tablet(Peers.jobs[0].target))
    expect names_on("t2") == ["elm.pdf"]
    expect preload.wait_for_exit(2m) == 0 and are_delivered() and names_on("t2") == ["fir.pdf"]
    expect not requested_maps().has("elm.pdf") and preload.stderr().count("removed") == 1
  })
}

test "a stop ends the clearing at once, and the next run finishes it" {
  with_depot(() => {
    preload = start_slow_clearing()
    preload.signal(:term)
    expect preload.wait_for_exit(1s) == 143 and preload.stderr() == ""
    expect run_command("rack --prune").exit_code == 0 and are_delivered()
    expect names_on("t2") == ["fir.pdf"] and not requested_maps().has("elm.pdf")
  })
}

// ## Tablets in trouble

test "a tablet that's put in the rack late, or can't be read at first, is cleared before its map" {
  with_depot(() => {
    Peers.jobs = [job("t1", "oak.pdf")]
    is_missing = each(true, false)
    if not is_missing { main_host().edit_disk(disk => disk.denied.push("rack/t1")) }
    preload = start_command("rack --prune")
    wait(500ms)
    main_host().edit_disk(disk => disk.denied.clear())
    write_file("rack/t1/elm.pdf", "old")
    expect preload.wait_for_exit(1m) == 0 and names_on("t1") == ["oak.pdf"]
    expect preload.stderr().contains("t1/elm.pdf: removed\nt1/oak.pdf (revision r1): ready\n")
  })
}

test "a tablet that can't be cleared holds up no other, and costs its own job no attempt" {
  with_depot(() => {
    Peers.jobs = [job("t1", "oak.pdf"), job("t2", "fir.pdf")]
    put_on_tablet(Peers.jobs[0].target, month)
    leave(["t1/elm.pdf", "t2/elm.pdf"])
    is_listable = each(true, false)
    file_details.chmod("rack/t1", if is_listable { 0o555 } else { 0o333 })
    run = run_command("rack --prune --attempts 1")
    expect are_delivered() and are_left(["t1/elm.pdf"]) and names_on("t2") == ["fir.pdf"]
    expect run.stderr.starts_with(
      if is_listable { "t1/elm.pdf: not removed: " } else { "t1: not cleared: " }
    )

    plain = run_command("rack --attempts 1")
    expect (run.exit_code, run.stdout) == (plain.exit_code, plain.stdout)
  })
}

test "a late tablet's old map still spares a download that's waiting for its first turn" {
  with_depot(() => {
    Peers.jobs = [job("t1", "oak.pdf"), Job { ..job("t2", "elm.pdf"), crew: "t1" }]
    preload = start_command("rack --prune --parallel 1")
    wait(500ms)
    put_on_tablet(job("t1", "elm.pdf").target, each(day, month))
    expect preload.wait_for_exit(1m) == 0 and are_delivered() and names_on("t1") == ["oak.pdf"]
    expect not requested_maps().has("elm.pdf")
  })
}

test "a map that this run put on a new tablet stays, even if it's only on the list for a while" {
  with_depot(() => {
    Peers.jobs = [job("t1", "oak.pdf", 8)]
    preload = start_command("rack --prune --parallel 1 --poll 100ms")
    wait(500ms)
    Peers.jobs.push(urgent(job("t1", "fire.pdf")))
    expect becomes_true(5s, () => is_on_tablet(Peers.jobs[1].target))
    _ = Peers.jobs.pop()
    expect preload.wait_for_exit(1m) == 0 and names_on("t1") == ["fire.pdf", "oak.pdf"]
  })
}

// ## Any rack

type Holding = nothing | right_map | old_revision | old_in_capitals
type Listing = unlisted | ordinary | emergency

data Slot { holding: Holding, listing: Listing, is_recent: Bool }

// What a tablet has and needs of two maps.
data Tablet { elm: Slot, oak: Slot, is_writable: Bool }

type Tablets = List<Tablet> where it.size <= 4
type Parallel = Int where 1 <= it <= 5

test "whatever the tablets hold, just the unnamed files go, and no map in the rack is downloaded" (
  rack: Tablets,
  parallel: Parallel,
) {
  set_time_limit(120s)
  with_depot(() => {
    var expected = List<List<Text>>(), removed = List<Text>(), is_all_ready = true
    var in_rack = Set<Text>(), lacked = Set<Text>()
    for index, tablet in rack {
      io.make_folders("rack/t{index}")
      has_job = tablet.elm.listing is not :unlisted or tablet.oak.listing is not :unlisted
      var names = Set<Text>()
      for (map, slot) in [("elm", tablet.elm), ("oak", tablet.oak)] {
        listed = Job { ..job("t{index}", map), is_emergency: slot.listing is :emergency }
        if slot.holding is not :nothing {
          name = if slot.holding is :old_in_capitals { map.upper_ascii() } else { copy map }
          revision = if slot.holding is :right_map { "r1" } else { "r0" }
          put_on_tablet(
            job("t{index}", name, revision: revision).target,
            if slot.is_recent { day } else { month },
          )
          goes = has_job and slot.listing is :unlisted and tablet.is_writable
          if goes { removed.push("t{index}/{name}: removed") } else { names.add(name) }
        }

        if slot.holding is :right_map { in_rack.add(map) }
        if slot.listing is :unlisted { continue }
        Peers.jobs.push(listed)
        if slot.holding is :right_map { continue }
        lacked.add(map)
        if tablet.is_writable { names.add(map) } else { is_all_ready = false }
      }

      expected.push(names.keys().sorted())
      if not tablet.is_writable { file_details.chmod("rack/t{index}", 0o555) }
    }

    run = run_command("rack --prune --attempts 2 --parallel {parallel}")
    expect run.exit_code == if is_all_ready { 0 } else { 1 }
    for index, names in expected { expect names_on("t{index}") == names }
    expect requested_maps().sorted()
      == lacked.difference(in_rack).keys().sorted().flat_map(map => { List.filled(3, map) })

    lines = run.stderr.lines().map(line => copy line)
    expect lines.filter(line => line.ends_with(": removed")).sorted() == removed.sorted()
    for position, line in lines {
      if not line.ends_with(": removed") { continue }
      expect not lines[..position].any(earlier => {
        earlier.starts_with(line[..3]) and earlier.ends_with(": ready")
      })
    }
  })
}

// t1 has to give elm.pdf to t2, and t3 has no job.
fn set_up_handover() {
  Peers.jobs = [job("t1", "oak.pdf", 1), job("t2", "elm.pdf", 2)]
  put_on_tablet(Peers.jobs[0].target, month)
  put_on_tablet(job("t1", "elm.pdf", 2).target, month)
  leave(["t1/ash.pdf", "t2/ash.pdf", "t3/ash.pdf"])
}

fn finish_handover() {
  expect is_on_tablet(Peers.jobs[0].target)
  expect run_command("rack --prune").exit_code == 0 and are_delivered()
  expect names_on("t1") == ["oak.pdf"] and names_on("t2") == ["elm.pdf"]
  expect are_left(["t3/ash.pdf"]) and count_chunk_files() == 0
}

test "whatever fails, no listed map or jobless tablet is touched, and the next run finishes" {
  set_time_limit(120s)
  with_depot(() => {
    set_up_handover()
    _ = simulate(() => run_command("rack --prune --attempts 2"))
    power_loss()
    finish_handover()
  })
}

test "whenever the power is cut, a map that's changing tablets isn't downloaded" {
  with_depot(() => {
    set_up_handover()
    set_disk_fault(:slow(100ms))
    _ = start_command("rack --prune")
    wait(150ms + 100ms * each(0..20))
    power_loss()
    set_disk_fault(:ok)
    finish_handover()
    expect Peers.requests.is_empty()
  })
}
