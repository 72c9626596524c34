// The tablets' folders.
//
//   TABLET/MAP                 a whole map, which has matched its checksum
//   .partial/KEY/N             chunk N of an unfinished map
//   TABLET/.partial/KEY/N      the same, if the rack's own folder couldn't take it, or from the days
//                              when each tablet had its own download
//   TABLET/.partial/KEY/draft  a map that's being written
//   .partial/cleared/NAME      a recent file that --prune took off, with its modification time
//
// KEY is different for each map and revision, so their chunks never meet. These files are the only
// record of progress, and each appears whole or not at all. A chunk's modification time says when
// it was saved.
import codec
import file_details
import io
import sha256 { Sha256 }
import tasks
import ./chunks
import ./handover
import ./jobs { Edition, Target }
import ./keeping
import ./searches { Searches }
import ./sightings { Sightings }

pub type Rack { pub readonly folder: Path }

pub fn at(folder: Path) -> Rack { Rack { folder } }

// Where a chunk or a whole map is kept: in the rack's own folder, or on a tablet.
pub type Shelf = rack | tablet(Text)

// What the rack has of a map that no tablet can give whole.
pub data Stock {
  chunks: Set<Int> = Set(),
  shelves: List<Shelf> = [],  // that have those chunks
}

// What a map is made from: the chunks on these shelves, or the whole file on this one.
pub type Source = chunks(List<Shelf>) | file(Shelf)

// The file that was to be copied is wrong, unreadable or gone.
pub type BadCopy {}

// The saved chunks don't add up to the map.
pub type Damaged {}

// These chunks were saved, but are gone, or are on another tablet that can't be read.
pub data Lost { chunks: Set<Int> }

// Keeps other runs out of the rack until the result is dropped.
pub fn Rack.lock(self) -> io.Lock {
  io.make_folders(@folder)
  io.lock("{@folder}/", 0s)
}

// Reading a large map takes a while, and neither an emergency nor a stop should have to wait for
// it.
pub fn let_others_run(file: Path) {
  if not tasks.yield_now() { fail io.error(file, :canceled) }
}

// Removes chunks or a kept file that have just been saved, and turn out not to be wanted. One that
// stays does no harm: it goes when its map is finished, or expires.
pub fn undo_saves(new_files: [Path]) {
  for file in new_files {
    io.remove(file, durable: false) catch _ {}
  }
}

pub fn key(edition: Edition) -> Text {
  codec.hex(sha256.sha256("{edition.map}/{edition.revision}/{edition.size}/{edition.sha256}"))
}

pub fn Rack.tablet_folder(self, tablet: Str) -> Path { "{@folder}/{tablet}" }

pub fn Rack.file_on(self, tablet: Str, map: Str) -> Path { "{@folder}/{tablet}/{map}" }

pub fn Rack.map_file(self, target: Target) -> Path { @file_on(target.tablet, target.map) }

pub fn Rack.whole_file(self, shelf: Shelf, edition: Edition) -> Path {
  match shelf {
    :rack => "{@kept_folder()}/{kept_name_of(edition)}"
    :tablet(name) => @file_on(name, edition.map)
  }
}

pub fn Rack.partial_folder(self, shelf: Shelf) -> Path {
  match shelf {
    :rack => "{@folder}/.partial"
    :tablet(name) => "{@folder}/{name}/.partial"
  }
}

pub fn Rack.chunk_folder(self, shelf: Shelf, edition: Edition) -> Path {
  "{@partial_folder(shelf)}/{key(edition)}"
}

pub fn Rack.kept_folder(self) -> Path { "{@partial_folder(:rack)}/cleared" }

// A file doesn't say which revision it is.
pub fn kept_name(map: Str, size: Int, checksum: Str) -> Text {
  codec.hex(sha256.sha256("{map.lower_ascii()}/{size}/{checksum}"))
}

pub fn kept_name_of(edition: Edition) -> Text {
  kept_name(edition.map, edition.size, edition.sha256)
}

// Returns every name in the rack that may lead to a tablet, whether or not any job has it. One
// broken tablet can't hide the rest.
fn Rack.tablets(self) -> List<Text> {
  names = io.list_names(@folder).filter(name => not name.starts_with("."))
  for name in names { @note_tablet(name) }
  names
}

// If the rack can't be listed, the jobs' own steps say so.
pub fn Rack.note_tablets(self) {
  _ = @tablets() catch _ { return }
}

// A name that can't be looked up may be a tablet's too.
pub fn Rack.note_tablet(self, name: Str) {
  if Sightings.has(name) { return }
  stat = io.stat(@tablet_folder(name)) catch _ {
    if not tasks.is_canceled() { Sightings.note(name) }
    return
  }

  if stat?.kind is some(:folder) { Sightings.note(name) }
}

pub fn Rack.is_known_missing(self, tablet: Str) -> Bool {
  not (io.exists(@tablet_folder(tablet)) catch _ { true })
}

// A new folder in place of a tablet that has left would get the map that its crew is waiting for.
fn Rack.make_chunk_folder(self, shelf: Shelf, edition: Edition) -> Path {
  folder = @chunk_folder(shelf, edition)
  :tablet(name) = shelf else {
    io.make_folders(folder)
    return folder
  }

  if not Sightings.has(name) {
    io.make_folders(@tablet_folder(name))
    Sightings.note(name)
  }

  make_one_folder(@partial_folder(shelf)) catch io.Error { reason: :missing, .. } {
    fail io.error(@tablet_folder(name), :missing)
  }

  make_one_folder(folder)
  folder
}

// Like `io.make_folders`, but it fails if the folder above is missing.
fn make_one_folder(folder: Path) {
  file_details.make_folder(folder, 0o777) catch io.Error { reason: :exists, .. } {
    io.sync_parent(folder)
  }
}

pub fn Rack.shelves(self) -> List<Shelf> {
  var shelves: List<Shelf> = [:rack]
  for name in @tablets() { shelves.push(:tablet(name)) }
  shelves
}

// A job waits out trouble with the rack or with its own tablet, and passes over any other's.
fn is_own(shelf: Shelf, target: Target) -> Bool {
  match shelf {
    :rack => true
    :tablet(name) => name == target.tablet
  }
}

pub fn Rack.has_map(self, target: Target) -> Bool {
  claim if succeeds and result {
    has_contents(@map_file(target), target) returned true
      and io.sync_parent(@map_file(target)) returned _
  }

  if not has_contents(@map_file(target), target) { return false }

  // An earlier run may have ended between naming the file and syncing that name.
  io.sync_parent(@map_file(target))
  true
}

pub fn Rack.find_chunks(self, target: Target) -> Stock {
  edition = target.edition()
  name = key(edition)
  var stock = Stock {}
  for shelf in @shelves() {
    found = list_chunks("{@partial_folder(shelf)}/{name}", edition) catch e {
      if is_own(shelf, target) or tasks.is_canceled() { fail e }
      continue
    }

    stock.chunks.extend(found)
    if not found.is_empty() { stock.shelves.push(shelf) }
  }

  stock
}

pub fn list_chunks(folder: Path, edition: Edition) -> List<Int> {
  if not io.exists(folder) { return [] }
  io.list(folder).filter_map(entry => chunk_number(entry, edition))
}

// These bytes are the whole map, going by its size and its checksum.
spec fn is_map(bytes: [u8], target: Target) -> Bool {
  bytes.size == target.size and codec.hex_of(sha256.sha256_of(bytes)) == target.sha256
}

pub fn has_contents(file: Path, target: Target) -> Bool {
  // Whatever its size, the whole file has to match, as long as nothing changes it meanwhile.
  claim never uses files except [files.read]
  claim every contents: List<u8> {
    if succeeds and result and io.holds(file.display(), contents) { is_map(contents, target) }
  }

  stat = io.stat(file) else return false
  if stat.kind is not :file or stat.size != target.size { return false }

  // The file may have been replaced since.
  opened = io.open(file)
  if opened.size() != target.size { return false }

  var hash = Sha256.new(), offset = 0
  var buffer = List.filled(min(target.size, chunks.chunk_size), u8(0))
  spec var hashed: [u8] = []
  while offset < target.size {
    invariant hash.has_input(hashed) and hashed.size == offset and offset <= target.size
    invariant every contents: List<u8> {
      if io.holds(file.display(), contents) {
        contents.size == target.size and hashed == contents[..offset]
      }
    }

    length = opened.read_at(offset, edit buffer[..min(buffer.size, target.size - offset)])
    if length == 0 { return false }
    let_others_run(file)
    hash.add(buffer[..length])
    spec hashed = hashed + buffer[..length]
    offset += length
  }

  proof hash.digest_matches_spec(hashed)
  codec.hex(hash.digest()) == target.sha256
}

// A file that can't be read is of no use as a source.
pub fn is_copy(file: Path, target: Target) -> Bool {
  has_contents(file, target) catch _ { false }
}

// Returns none for anything but a complete chunk, such as what an interrupted save left behind.
fn chunk_number(entry: io.Entry, edition: Edition) -> Int? {
  chunk = try entry.name.to_int()
  if entry.name != "{chunk}" or not (0 <= chunk < chunks.count(edition.size)) { return none }
  if entry.stat.size == chunks.span(edition.size, chunk).length { chunk } else { none }
}

pub fn Rack.save_chunk(self, shelf: Shelf, edition: Edition, chunk: Int, bytes: [u8]) {
  keeping.with_room(
    self,
    shelf,
    () => io.save("{@make_chunk_folder(shelf, edition)}/{chunk}", bytes),
  )
}

// Writes a new file from the source, and replaces the tablet's map with it in one step if it
// matches the checksum. If saved chunks don't match, it removes them all, since there's no telling
// which is wrong. Another tablet's file is left as it is. `others` are the listed jobs whose map
// the old file may be.
pub fn Rack.publish(self, target: Target, source: Source, others: [Target] = []) {
  claim before io.rename(from, to, durable) {
    last Rack.join_chunks(_, checked, _, joined) returned true
      and checked == target
      and from == joined
      and to == @map_file(target)
      and durable
  }

  claim before io.rename(_, _, _) {
    handover.save_old_revision_as_chunks(_, target, others) returned _
  }

  claim if succeeds { io.rename returned _ }

  // The draft has to be on the tablet's own disk, to be renamed into place.
  folder = @make_chunk_folder(:tablet(target.tablet), target.edition())
  draft: Path = "{folder}/draft"
  is_right = @join_chunks(target, source, draft) catch Missing(missing) {
    if source is :file(_) { fail BadCopy {} }
    fail Lost { chunks: @missing_chunks(target, source, missing.chunk) }
  }

  if not is_right and source is :file(_) {
    io.remove(draft)
    fail BadCopy {}
  }

  if not is_right {
    // The second try mustn't go looking for chunks from before.
    Searches.forget_new_chunks(target.edition())
    tasks.uncanceled(forever, () => @discard_chunks(target.edition()))
    fail Damaged {}
  }

  // The new map has taken its room first.
  handover.save_old_revision_as_chunks(self, target, others) catch e {
    tasks.uncanceled(forever, () => io.remove(draft))
    fail e
  }

  // If this were cut off, the tablet could have the map without the run knowing.
  tasks.uncanceled(forever, () => io.rename(draft, @map_file(target)))
}

// The chunks that have been read so far, end to end.
spec fn bytes_read() -> [u8] { Rack.read_chunk.calls.flat_map(call => call.result else []) }

// Writes the chunks to `draft` in order, and returns whether they match the checksum.
fn Rack.join_chunks(self, target: Target, source: Source, draft: Path) -> Bool {
  claim if succeeds { result == is_map(bytes_read(), target) }

  var hash = Sha256.new()
  io.save_with(draft, add => @add_chunks(target, source, edit hash, add))
  codec.hex(hash.digest()) == target.sha256
}

pub fn Rack.add_chunks(
  self,
  target: Target,
  source: Source,
  edit hash: Sha256,
  add: fn([u8]) fails io.Error,
) {
  proved require hash.has_input([])
  claim if succeeds {
    hash.has_input(bytes_read()) and bytes_read().size == target.size
  } except [add]

  for chunk in 0..chunks.count(target.size) {
    invariant bytes_read().size == min(chunk * chunks.chunk_size, target.size)

    bytes = @read_chunk(target, source, chunk)
    let_others_run(@folder)
    hash.add(bytes)
    add(bytes)
  }
}

type Missing { chunk: Int }

fn Rack.read_chunk(self, target: Target, source: Source, chunk: Int) -> List<u8> {
  claim if succeeds { result.size == chunks.span(target.size, chunk).length }

  span = chunks.span(target.size, chunk)
  bytes = match source {
    :chunks(shelves) => @read_from_shelves(target, shelves, chunk, span.length)
    :file(shelf) => io.open(@whole_file(shelf, target.edition()))
        .read_exact(span.offset, span.length) catch _ {
      none
    }
  }

  bytes else fail Missing { chunk }
}

// A file of the wrong length is no more a chunk than a missing one is.
fn Rack.read_from_shelves(
  self,
  target: Target,
  shelves: [Shelf],
  chunk: Int,
  length: Int,
) -> List<u8>? {
  claim if succeeds and result is some(bytes) { bytes.size == length }

  var trouble: io.Error? = none
  for shelf in shelves {
    bytes = io.read("{@chunk_folder(shelf, target.edition())}/{chunk}") catch e {
      if is_own(shelf, target) and e.reason is not :missing { trouble = e }
      continue
    }

    if bytes.size == length { return bytes }
  }

  if trouble is some(error) { fail error }
  none
}

// A tablet that's taken out of the rack may take many chunks with it.
fn Rack.missing_chunks(self, target: Target, source: Source, first: Int) -> Set<Int> {
  var missing = Set.of([first])
  for chunk in first + 1..chunks.count(target.size) {
    _ = @read_chunk(target, source, chunk) catch Missing(_) {
      missing.add(chunk)
      continue
    }

    let_others_run(@folder)
  }

  missing
}

pub fn Rack.has_own_chunks(self, target: Target) -> Bool {
  [Shelf.rack, :tablet(target.tablet)].any(shelf => {
    io.exists(@chunk_folder(shelf, target.edition())) catch _ { false }
  })
}

// Removes the map's chunks from all over the rack. A failure spoils no map, so it's only logged.
pub fn Rack.discard_chunks(self, edition: Edition) {
  shelves = @shelves() catch e { return log_leftover(e) }
  name = key(edition)
  for shelf in shelves {
    folder: Path = "{@partial_folder(shelf)}/{name}"
    if io.exists(folder) catch _ { false } {
      io.remove_tree(folder) catch e { log_leftover(e) }
    }
  }
}

pub fn log_leftover(error: io.Error) { Log.line("can't remove old chunks: {error}") }
