// The tablets' folders.
//
//   TABLET/MAP                 a whole map, which has matched its checksum
//   .partial/KEY/N             chunk N of an unfinished map
//   TABLET/.partial/KEY/N      the same, if the rack's own folder couldn't take it, or from the days
//                              when each tablet had its own download
//   TABLET/.partial/KEY/draft  a map that's being written
//   .partial/cleared/NAME      a recent file that --prune took off, with its modification time
//
// KEY is different for each map and revision, so their chunks never meet. These files are the only
// record of progress, and each appears whole or not at all. A chunk's modification time says when
// it was saved.
import codec
import file_details
import io
import sha256
import tasks
import ./chunks
import ./jobs { Edition, Target }
import ./keeping
import ./sightings { Sightings }

pub type Rack { pub readonly folder: Path }

pub fn at(folder: Path) -> Rack { Rack { folder } }

// Where a chunk or a whole map is kept: in the rack's own folder, or on a tablet.
pub type Shelf = rack | tablet(Text)

// What the rack has of a map that no tablet can give whole.
pub data Stock {
  chunks: Set<Int> = Set(),
  shelves: List<Shelf> = [],  // that have those chunks
}

// Keeps other runs out of the rack until the result is dropped.
pub fn Rack.lock(self) -> io.Lock {
  io.make_folders(@folder)
  io.lock("{@folder}/", 0s)
}

// Reading a large map takes a while, and neither an emergency nor a stop should have to wait for
// it.
pub fn let_others_run(file: Path) {
  if not tasks.yield_now() { fail io.error(file, :canceled) }
}

// Removes chunks or a kept file that have just been saved, and turn out not to be wanted. One that
// stays does no harm: it goes when its map is finished, or expires.
pub fn undo_saves(new_files: [Path]) {
  for file in new_files {
    io.remove(file, durable: false) catch _ {}
  }
}

pub fn key(edition: Edition) -> Text {
  codec.hex(sha256.sha256("{edition.map}/{edition.revision}/{edition.size}/{edition.sha256}"))
}

pub fn Rack.tablet_folder(self, tablet: Str) -> Path { "{@folder}/{tablet}" }

pub fn Rack.file_on(self, tablet: Str, map: Str) -> Path { "{@folder}/{tablet}/{map}" }

pub fn Rack.map_file(self, target: Target) -> Path { @file_on(target.tablet, target.map) }

pub fn Rack.whole_file(self, shelf: Shelf, edition: Edition) -> Path {
  match shelf {
    :rack => "{@kept_folder()}/{kept_name_of(edition)}"
    :tablet(name) => @file_on(name, edition.map)
  }
}

pub fn Rack.partial_folder(self, shelf: Shelf) -> Path {
  match shelf {
    :rack => "{@folder}/.partial"
    :tablet(name) => "{@folder}/{name}/.partial"
  }
}

pub fn Rack.chunk_folder(self, shelf: Shelf, edition: Edition) -> Path {
  "{@partial_folder(shelf)}/{key(edition)}"
}

pub fn Rack.kept_folder(self) -> Path { "{@partial_folder(:rack)}/cleared" }

// A file doesn't say which revision it is.
pub fn kept_name(map: Str, size: Int, checksum: Str) -> Text {
  codec.hex(sha256.sha256("{map.lower_ascii()}/{size}/{checksum}"))
}

pub fn kept_name_of(edition: Edition) -> Text {
  kept_name(edition.map, edition.size, edition.sha256)
}

// Returns every name in the rack that may lead to a tablet, whether or not any job has it. One
// broken tablet can't hide the rest.
fn Rack.tablets(self) -> List<Text> {
  names = io.list_names(@folder).filter(name => not name.starts_with("."))
  for name in names { @note_tablet(name) }
  names
}

// If the rack can't be listed, the jobs' own steps say so.
pub fn Rack.note_tablets(self) {
  _ = @tablets() catch _ { return }
}

// A name that can't be looked up may be a tablet's too.
pub fn Rack.note_tablet(self, name: Str) {
  if Sightings.has(name) { return }
  stat = io.stat(@tablet_folder(name)) catch _ {
    if not tasks.is_canceled() { Sightings.note(name) }
    return
  }

  if stat?.kind is some(:folder) { Sightings.note(name) }
}

pub fn Rack.is_known_missing(self, tablet: Str) -> Bool {
  not (io.exists(@tablet_folder(tablet)) catch _ { true })
}

// A new folder in place of a tablet that has left would get the map that its crew is waiting for.
pub fn Rack.make_chunk_folder(self, shelf: Shelf, edition: Edition) -> Path {
  folder = @chunk_folder(shelf, edition)
  :tablet(name) = shelf else {
    io.make_folders(folder)
    return folder
  }

  if not Sightings.has(name) {
    io.make_folders(@tablet_folder(name))
    Sightings.note(name)
  }

  make_one_folder(@partial_folder(shelf)) catch io.Error { reason: :missing, .. } {
    fail io.error(@tablet_folder(name), :missing)
  }

  make_one_folder(folder)
  folder
}

// Like `io.make_folders`, but it fails if the folder above is missing.
fn make_one_folder(folder: Path) {
  file_details.make_folder(folder, 0o777) catch io.Error { reason: :exists, .. } {
    io.sync_parent(folder)
  }
}

pub fn Rack.shelves(self) -> List<Shelf> {
  var shelves: List<Shelf> = [:rack]
  for name in @tablets() { shelves.push(:tablet(name)) }
  shelves
}

// A job waits out trouble with the rack or with its own tablet, and passes over any other's.
pub fn is_own(shelf: Shelf, target: Target) -> Bool {
  match shelf {
    :rack => true
    :tablet(name) => name == target.tablet
  }
}

pub fn Rack.find_chunks(self, target: Target) -> Stock {
  edition = target.edition()
  name = key(edition)
  var stock = Stock {}
  for shelf in @shelves() {
    found = list_chunks("{@partial_folder(shelf)}/{name}", edition) catch e {
      if is_own(shelf, target) or tasks.is_canceled() { fail e }
      continue
    }

    stock.chunks.extend(found)
    if not found.is_empty() { stock.shelves.push(shelf) }
  }

  stock
}

pub fn list_chunks(folder: Path, edition: Edition) -> List<Int> {
  if not io.exists(folder) { return [] }
  io.list(folder).filter_map(entry => chunk_number(entry, edition))
}

// Returns none for anything but a complete chunk, such as what an interrupted save left behind.
fn chunk_number(entry: io.Entry, edition: Edition) -> Int? {
  chunk = try entry.name.to_int()
  if entry.name != "{chunk}" or not (0 <= chunk < chunks.count(edition.size)) { return none }
  if entry.stat.size == chunks.span(edition.size, chunk).length { chunk } else { none }
}

pub fn Rack.save_chunk(self, shelf: Shelf, edition: Edition, chunk: Int, bytes: [u8]) {
  keeping.with_room(
    self,
    shelf,
    () => io.save("{@make_chunk_folder(shelf, edition)}/{chunk}", bytes),
  )
}

pub fn Rack.has_own_chunks(self, target: Target) -> Bool {
  [Shelf.rack, :tablet(target.tablet)].any(shelf => {
    io.exists(@chunk_folder(shelf, target.edition())) catch _ { false }
  })
}

// Removes the map's chunks from all over the rack. A failure spoils no map, so it's only logged.
pub fn Rack.discard_chunks(self, edition: Edition) {
  shelves = @shelves() catch e { return log_leftover(e) }
  name = key(edition)
  for shelf in shelves {
    folder: Path = "{@partial_folder(shelf)}/{name}"
    if io.exists(folder) catch _ { false } {
      io.remove_tree(folder) catch e { log_leftover(e) }
    }
  }
}

pub fn log_leftover(error: io.Error) { Log.line("can't remove old chunks: {error}") }
