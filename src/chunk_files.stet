// The files that hold the chunks of unfinished maps.
import io
import tasks
import ./chunks
import ./jobs { Edition, Target }
import ./keeping
import ./rack { Rack, Shelf, is_own, key }
import ./sightings

// What the rack has of a map that no tablet can give whole.
pub data Stock {
  chunks: Set<Int> = Set(),
  shelves: List<Shelf> = [],  // that have those chunks
}

// Chunks go in the rack's own folder, where no tablet can run out of room for them or take them
// away. But that folder may be too small, or be nothing but a place to mount the tablets. So this
// then tries each of the `tablets` in turn, and fails as the last one did.
pub fn on_first_shelf<R: Owned>(
  tablets: fn() -> List<Text>,
  save: fn(Shelf) -> R fails io.Error,
) -> R {
  var trouble = { return save(:rack) } catch e { e }

  for name in tablets() {
    return save(:tablet(name)) catch e {
      trouble = e
      continue
    }
  }

  fail trouble
}

pub fn save_chunk(rack: Rack, shelf: Shelf, edition: Edition, chunk: Int, bytes: [u8]) {
  keeping.with_room(rack, shelf, () => {
    io.save("{sightings.make_chunk_folder(rack, shelf, edition)}/{chunk}", bytes)
  })
}

pub fn find_chunks(rack: Rack, target: Target) -> Stock {
  edition = target.edition()
  name = key(edition)
  var stock = Stock {}
  for shelf in sightings.take_roll_call(rack) {
    found = list_chunks("{rack.partial_folder(shelf)}/{name}", edition) catch e {
      if is_own(shelf, target) or tasks.is_canceled() { fail e }
      continue
    }

    stock.chunks.extend(found)
    if not found.is_empty() { stock.shelves.push(shelf) }
  }

  stock
}

pub fn list_chunks(folder: Path, edition: Edition) -> List<Int> {
  if not io.exists(folder) { return [] }
  io.list(folder).filter_map(entry => chunk_number(entry, edition))
}

// Returns none for anything but a complete chunk, such as what an interrupted save left behind.
fn chunk_number(entry: io.Entry, edition: Edition) -> Int? {
  chunk = try entry.name.to_int()
  if entry.name != "{chunk}" or not (0 <= chunk < chunks.count(edition.size)) { return none }
  if entry.stat.size == chunks.span(edition.size, chunk).length { chunk } else { none }
}

pub fn has_own_chunks(rack: Rack, target: Target) -> Bool {
  [Shelf.rack, :tablet(target.tablet)].any(shelf => {
    io.exists(rack.chunk_folder(shelf, target.edition())) catch _ { false }
  })
}

// Removes the map's chunks from all over the rack. A failure spoils no map, so it's only logged.
pub fn discard_chunks(rack: Rack, edition: Edition) {
  shelves = sightings.take_roll_call(rack) catch e { return log_leftover(e) }
  name = key(edition)
  for shelf in shelves {
    folder: Path = "{rack.partial_folder(shelf)}/{name}"
    if io.exists(folder) catch _ { false } {
      io.remove_tree(folder) catch e { log_leftover(e) }
    }
  }
}

pub fn log_leftover(error: io.Error) { Log.line("can't remove old chunks: {error}") }
