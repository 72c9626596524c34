// These tests try the modules that work on the rack's files, on a fake disk.
import file_details
import system { FakeDisk, FileTime }
import ./checking { has_map }
import ./chunk_files { discard_chunks, find_chunks, save_chunk }
import ./chunks { chunk_size }
import ./expiry
import ./publishing { BadCopy, Damaged, Lost, publish }
import ./samples
import ./schedule { Schedule }
import ./searches { find_copy }
import ./shared_work { Work }
import ./sightings { take_roll_call }

with Fs, Disk, FileInfo, FileControl = FakeDisk.new()
with Work = Schedule(parallel: 1, max_attempts: 1)

fn oak(revision: Str = "r1") -> Target { samples.target("t1", "oak", 2 * chunk_size + 5, revision) }

fn Rack.save_chunks(self, target: Target, numbers: [Int], shelf: Shelf = :rack) {
  bytes = samples.bytes_of(target)
  for chunk in numbers {
    span = chunks.span(target.size, chunk)
    save_chunk(self, shelf, target.edition(), chunk, bytes[span.offset..span.offset + span.length])
  }
}

fn Rack.found(self, target: Target) -> Set<Int> { find_chunks(self, target).chunks }

fn Rack.join(self, target: Target) { publish(self, target, :chunks(take_roll_call(self))) }

test "chunks that were saved in any order become the map" {
  rack = Rack("rack")
  io.make_folders("rack")
  expect not has_map(rack, oak()) and rack.found(oak()) == Set()
  rack.save_chunks(oak(), [2, 0])
  expect rack.found(oak()) == Set.of([0, 2])

  rack.save_chunks(oak(), [1])
  expect not io.exists("rack/t1/oak")
  rack.join(oak())
  discard_chunks(rack, oak().edition())
  expect io.read("rack/t1/oak") == samples.bytes_of(oak())
  expect has_map(rack, oak())
  expect io.list_names("rack/.partial").is_empty() and io.list_names("rack/t1/.partial").is_empty()
}

test "an empty map needs no chunks" {
  publish(Rack("rack"), samples.target("t1", "oak", 0), :chunks([]))
  expect io.read("rack/t1/oak").is_empty()
}

test "neither the chunks nor the map of one revision count toward another" {
  rack = Rack("rack")
  rack.save_chunks(oak(), [0, 1, 2])
  rack.join(oak())
  expect not has_map(rack, oak("r2")) and rack.found(oak("r2")) == Set()
}

test "chunks don't count toward a map that differs in any one way" {
  rack = Rack("rack")
  rack.save_chunks(oak(), [0, 1])
  other = each(
    Target { ..oak(), map: "elm" },
    Target { ..oak(), revision: "r2" },
    Target { ..oak(), size: oak().size + 1 },
    Target { ..oak(), sha256: oak("r2").sha256 },
  )
  expect rack.found(other) == Set()

  discard_chunks(rack, other.edition())
  expect rack.found(oak()) == Set.of([0, 1])
}

test "a wrong chunk leaves the old map in place, and the download starts over" {
  rack = Rack("rack")
  rack.save_chunks(oak(), [0, 1, 2])
  rack.join(oak())

  rack.save_chunks(oak("r2"), [1, 2])
  save_chunk(rack, :rack, oak("r2").edition(), 0, samples.bytes_of(oak())[..chunk_size])
  expect rack.join(oak("r2")) fails Damaged {}
  expect io.read("rack/t1/oak") == samples.bytes_of(oak())
  expect rack.found(oak("r2")) == Set()
}

test "a missing or short chunk stops the map from appearing, and the others are kept" {
  rack = Rack("rack")
  rack.save_chunks(oak(), [0, 2])
  if each(false, true) { save_chunk(rack, :rack, oak().edition(), 1, "short") }
  expect rack.join(oak()) fails Lost { chunks: Set.of([1]) }
  expect not io.exists("rack/t1/oak")
  expect rack.found(oak()) == Set.of([0, 2])
}

test "a short chunk or a stray file isn't taken for a chunk" {
  rack = Rack("rack")
  save_chunk(rack, :rack, oak().edition(), 0, "short")
  for name in ["3", "-1", "02", "draft"] { io.save("{rack.oak_folder()}/{name}", "12345") }
  expect rack.found(oak()) == Set()
}

test "tidying keeps a listed job's chunks, whichever name leads to its tablet" {
  rack = Rack("rack")
  io.make_folders("rack/serial-17")
  file_details.make_symlink("serial-17", "rack/t1")
  withdrawn = Target { ..oak(), tablet: "t2", map: "elm" }
  for target in [oak(), oak("r0"), withdrawn] {
    rack.save_chunks(target, [0], :tablet(target.tablet))
  }

  next_month = Clock.now() + 30 * 24h
  expiry.find_leftovers(rack).discard_expired([oak().edition()], next_month)
  expect rack.found(oak()) == Set.of([0])
  expect rack.found(oak("r0")) == Set() and rack.found(withdrawn) == Set()
}

fn Rack.oak_folder(self) -> Path { @chunk_folder(:rack, oak().edition()) }

fn Rack.set_time(self, name: Str, time: FileTime) {
  file_details.set_times("{@oak_folder()}/{name}", time, time)
}

test "chunks expire just after seven days, and never while one's time is in the future" {
  rack = Rack("rack")
  rack.save_chunks(oak(), [0, 1, 2])
  now = Clock.now()
  for name in ["0", "2"] { rack.set_time(name, FileTime.from_seconds(-1)) }
  (time, is_kept) = each(
    (FileTime.of(now - 168h - 1ms), false),
    (FileTime.of(now - 168h), true),
    (FileTime.of(now + 1s), true),
    (FileTime.of(now + 100 * 365 * 24h), true),
  )
  rack.set_time("1", time)

  expiry.find_leftovers(rack).discard_expired([], now)
  expect rack.found(oak()) == if is_kept { Set.of([0, 1, 2]) } else { Set() }
}

test "a map's chunks on several shelves are kept until the latest of them expires" {
  rack = Rack("rack")
  for shelf in [Shelf.rack, :tablet("t2")] { rack.save_chunks(oak(), [0], shelf) }
  rack.set_time("0", FileTime.of(Clock.now() - 30 * 24h))
  expiry.find_leftovers(rack).discard_expired([], Clock.now() + 6 * 24h)
  expect io.exists("{rack.oak_folder()}/0")

  expiry.find_leftovers(rack).discard_expired([], Clock.now() + 8 * 24h)
  expect io.list_names("rack") == ["t2"] and io.list_names("rack/t2").is_empty()
}

test "a recent draft or failed save doesn't keep old chunks" {
  rack = Rack("rack")
  rack.save_chunks(oak(), [0])
  rack.set_time("0", FileTime.of(Clock.now() - 8 * 24h))
  io.save("{rack.oak_folder()}/{each("draft", ".1.tmp")}", "12345")
  expiry.find_leftovers(rack).discard_expired([], Clock.now())
  expect not io.exists("rack/.partial")
}

test "a map is lost once another job has replaced it by way of a link" {
  rack = Rack("rack")
  io.make_folders("rack/t1")
  file_details.make_symlink("t1", "rack/alias")
  revision = each("r1", "r2")
  later = Target { ..oak(revision), tablet: "alias" }
  for target in [oak(), later] {
    rack.save_chunks(target, [0, 1, 2])
    rack.join(target)
  }

  expect has_map(rack, later) and has_map(rack, oak()) == (revision == "r1")
}

test "chunks that can't be read for now aren't taken for missing or damaged" {
  rack = Rack("rack")
  shelf = each(Shelf.rack, :tablet("t1"))
  rack.save_chunks(oak(), [0, 1, 2], shelf)
  folder = rack.chunk_folder(shelf, oak().edition()).display()
  Fs.denied = [folder]
  expect rack.found(oak()) fails io.Error { reason: :denied, .. }
  Fs.denied = ["{folder}/1"]
  expect rack.join(oak()) fails io.Error { reason: :denied, .. }

  Fs.denied = []
  expect rack.found(oak()) == Set.of([0, 1, 2])
}

test "each chunk comes from any shelf that has it, and only those that none can give are lost" {
  rack = Rack("rack")
  rack.save_chunks(oak(), [0, 1, 2], :tablet("t2"))
  rack.save_chunks(oak(), [1], :tablet("t3"))
  shelves = find_chunks(rack, oak()).shelves
  expect shelves == [:tablet("t2"), :tablet("t3")]

  if each(false, true) { io.remove_tree("rack/t2") } else { Fs.denied = ["rack/t2"] }
  expect publish(rack, oak(), :chunks(shelves)) fails Lost { chunks: Set.of([0, 2]) }
  expect rack.found(oak()) == Set.of([1])

  rack.save_chunks(oak(), [0, 2])
  publish(rack, oak(), :chunks(shelves + [:rack]))
  expect has_map(rack, oak())
}

test "a file that's wrong, short, unreadable or gone isn't copied, and is left as it is" {
  rack = Rack("rack")
  var bytes = samples.bytes_of(oak())
  trouble = each("wrong", "short", "unreadable", "gone")
  if trouble == "wrong" { bytes[oak().size - 1] ^= 1 }
  if trouble == "short" { bytes.truncate(oak().size - 1) }
  io.make_folders("rack/t2")
  if trouble != "gone" { io.save("rack/t2/oak", bytes) }
  if trouble == "unreadable" { Fs.denied = ["rack/t2/oak"] }
  rack.save_chunks(oak(), [1])

  expect find_copy(rack, oak(), [:tablet("t2")]) is none
  expect publish(rack, oak(), :file(:tablet("t2"))) fails BadCopy {}
  expect not Fs.files.any((path, _) => path.starts_with("rack/t1/"))
  expect rack.found(oak()) == Set.of([1])
    and (trouble == "gone" or Fs.files["rack/t2/oak"] == bytes)
}

test "a search that's cut off doesn't say that there's no copy" {
  io.make_folders("rack/t2")
  io.save("rack/t2/oak", samples.bytes_of(oak()))
  expect find_copy(Rack("rack"), oak(), [:tablet("t2")]) == :tablet("t2")
  expect cut_off(() => { _ = find_copy(Rack("rack"), oak(), [:tablet("t2")]) }) fails io.Error {
    reason: :canceled,
    ..,
  }
}

// Cuts `work` off as soon as it lets another task run.
fn cut_off<E>(work: fn() fails E) {
  tasks.cancel_when(work, () => { _ = tasks.yield_now() })
}

test "joining a map and checking one can both be cut off, and that loses nothing" {
  rack = Rack("rack")
  rack.save_chunks(oak(), [0, 1, 2])
  expect cut_off(() => rack.join(oak())) fails io.Error { reason: :canceled, .. }
  expect rack.found(oak()) == Set.of([0, 1, 2])

  rack.join(oak())
  expect cut_off(() => { _ = has_map(rack, oak()) }) fails io.Error { reason: :canceled, .. }
}
