// The tablets' folders.
//
//   TABLET/MAP                 a whole map, which has matched its checksum
//   TABLET/.partial/KEY/N      chunk N of an unfinished map
//
// KEY is different for each map and revision, so their chunks never meet. These files are the only
// record of progress, and each appears whole or not at all. A chunk's modification time says when
// it was saved.
import codec
import io
import sha256 { Sha256 }
import system { FileTime }
import tasks
import ./chunks
import ./jobs { Edition, Target }

pub type Rack { folder: Path }

pub fn at(folder: Path) -> Rack { Rack { folder } }

// What a tablet has of a map: all of it, or these chunks.
pub type Holding = whole | chunks(Set<Int>)

// The saved chunks don't add up to the map.
pub type Damaged {}

// Keeps other runs out of the rack until the result is dropped.
pub fn Rack.lock(self) -> io.Lock {
  io.make_folders(@folder)
  io.lock("{@folder}/", 0s)
}

// Reading a large map takes a while, and neither an emergency nor a stop should have to wait for
// it.
fn let_others_run(file: Path) {
  if not tasks.yield_now() { fail io.error(file, :canceled) }
}

fn key(edition: Edition) -> Text {
  codec.hex(sha256.sha256("{edition.map}/{edition.revision}/{edition.size}/{edition.sha256}"))
}

fn Rack.map_file(self, target: Target) -> Path { "{@folder}/{target.tablet}/{target.map}" }

fn Rack.partial_folder(self, tablet: Str) -> Path { "{@folder}/{tablet}/.partial" }

fn Rack.chunk_folder(self, tablet: Str, edition: Edition) -> Path {
  "{@partial_folder(tablet)}/{key(edition)}"
}

// Returns every name in the rack that may lead to a tablet, whether or not any job has it. None is
// looked up here, so that one broken tablet can't hide the rest.
fn Rack.tablets(self) -> List<Text> {
  io.list_names(@folder).filter(name => not name.starts_with("."))
}

pub fn Rack.inspect(self, target: Target) -> Holding {
  claim if succeeds and result is :whole {
    has_contents(@map_file(target), target) returned true
      and io.sync_parent(@map_file(target)) returned _
  }

  if has_contents(@map_file(target), target) {
    // An earlier run may have ended between naming the file and syncing that name.
    io.sync_parent(@map_file(target))
    return :whole
  }

  folder = @chunk_folder(target.tablet, target.edition())
  if not io.exists(folder) { return :chunks(Set()) }
  :chunks(Set.of(io.list(folder).filter_map(entry => chunk_number(entry, target))))
}

// These bytes are the whole map, going by its size and its checksum.
spec fn is_map(bytes: [u8], target: Target) -> Bool {
  bytes.size == target.size and codec.hex_of(sha256.sha256_of(bytes)) == target.sha256
}

fn has_contents(file: Path, target: Target) -> Bool {
  // Whatever its size, the whole file has to match, as long as nothing changes it meanwhile.
  claim never uses files except [files.read]
  claim every contents: List<u8> {
    if succeeds and result and io.holds(file.display(), contents) { is_map(contents, target) }
  }

  stat = io.stat(file) else return false
  if stat.kind is not :file or stat.size != target.size { return false }

  // The file may have been replaced since.
  opened = io.open(file)
  if opened.size() != target.size { return false }

  var hash = Sha256.new(), offset = 0
  var buffer = List.filled(min(target.size, chunks.chunk_size), u8(0))
  spec var hashed: [u8] = []
  while offset < target.size {
    invariant hash.has_input(hashed) and hashed.size == offset and offset <= target.size
    invariant every contents: List<u8> {
      if io.holds(file.display(), contents) {
        contents.size == target.size and hashed == contents[..offset]
      }
    }

    length = opened.read_at(offset, edit buffer[..min(buffer.size, target.size - offset)])
    if length == 0 { return false }
    let_others_run(file)
    hash.add(buffer[..length])
    spec hashed = hashed + buffer[..length]
    offset += length
  }

  proof hash.digest_matches_spec(hashed)
  codec.hex(hash.digest()) == target.sha256
}

// Returns none for anything but a complete chunk, such as what an interrupted save left behind.
fn chunk_number(entry: io.Entry, target: Target) -> Int? {
  chunk = try entry.name.to_int()
  if entry.name != "{chunk}" or not (0 <= chunk < chunks.count(target.size)) { return none }
  if entry.stat.size == chunks.span(target.size, chunk).length { chunk } else { none }
}

pub fn Rack.save_chunk(self, target: Target, chunk: Int, bytes: [u8]) {
  folder = @chunk_folder(target.tablet, target.edition())
  io.make_folders(folder)
  io.save("{folder}/{chunk}", bytes)
}

// Joins the chunks, and replaces the tablet's map with them in one step if they match the checksum.
// If they don't, it removes them all, since there's no telling which is wrong.
pub fn Rack.publish(self, target: Target) {
  claim before io.rename(from, to, durable) {
    last join_chunks(_, checked, joined) returned true
      and checked == target
      and from == joined
      and to == @map_file(target)
      and durable
  }

  claim if succeeds { io.rename returned _ }

  folder = @chunk_folder(target.tablet, target.edition())
  draft: Path = "{folder}/draft"
  io.make_folders(folder)
  if not join_chunks(folder, target, draft) {
    tasks.uncanceled(forever, () => io.remove_tree(folder))
    fail Damaged {}
  }

  // If this were cut off, the tablet could have the map without the run knowing.
  tasks.uncanceled(forever, () => io.rename(draft, @map_file(target)))
}

// The chunks that have been read so far, end to end.
spec fn bytes_read() -> [u8] { read_chunk.calls.flat_map(call => call.result else []) }

// Writes the chunks to `draft` in order, and returns whether they match the checksum.
fn join_chunks(folder: Path, target: Target, draft: Path) -> Bool {
  claim if succeeds { result == is_map(bytes_read(), target) }

  var hash = Sha256.new()
  io.save_with(draft, add => add_chunks(folder, target, edit hash, add))
  codec.hex(hash.digest()) == target.sha256
}

fn add_chunks(folder: Path, target: Target, edit hash: Sha256, add: fn([u8]) fails io.Error) {
  proved require hash.has_input([])
  claim if succeeds {
    hash.has_input(bytes_read()) and bytes_read().size == target.size
  } except [add]

  for chunk in 0..chunks.count(target.size) {
    invariant bytes_read().size == min(chunk * chunks.chunk_size, target.size)

    bytes = read_chunk(folder, target, chunk)
    let_others_run(folder)
    hash.add(bytes)
    add(bytes)
  }
}

// A file of the wrong length is no more a chunk than a missing one is.
fn read_chunk(folder: Path, target: Target, chunk: Int) -> List<u8> {
  bytes = io.read("{folder}/{chunk}") catch io.Error { reason: :missing, .. } { fail Damaged {} }
  if bytes.size != chunks.span(target.size, chunk).length { fail Damaged {} }
  bytes
}

// Removes the map's chunks from all over the rack. A failure spoils no map, so it's only logged.
pub fn Rack.discard_chunks(self, edition: Edition) {
  names = @tablets() catch e { return log_leftover(e) }
  for tablet in names {
    folder = @chunk_folder(tablet, edition)
    if io.exists(folder) catch _ { false } {
      io.remove_tree(folder) catch e { log_leftover(e) }
    }
  }
}

fn log_leftover(error: io.Error) { Log.line("can't remove old chunks: {error}") }

// What's in the rack's .partial folders as a run ends.
pub type Leftovers { partial_folders: List<Path> = [], by_key: Map<Text, List<Path>> = Map() }

pub fn Rack.leftovers(self) -> Leftovers {
  var found = Leftovers {}
  for tablet in @tablets() {
    if @is_tablet(tablet) {
      found.add(@partial_folder(tablet)) catch e { log_leftover(e) }
    }
  }

  found
}

// A link that leads out of the rack isn't one.
fn Rack.is_tablet(self, name: Str) -> Bool {
  stat = io.stat("{@folder}/{name}") catch _ { return false }
  stat?.kind is some(:folder)
}

fn Leftovers.add(edit self, partial: Path) {
  if not io.exists(partial) { return }
  for entry in io.list(partial) {
    if is_chunk_folder(entry) {
      @by_key.get_or_insert(entry.name, []).push("{partial}/{entry.name}")
    }
  }

  @partial_folders.push(partial)
}

// Other programs keep files in folders named .partial too.
fn is_chunk_folder(entry: io.Entry) -> Bool {
  entry.stat.kind is :folder and jobs.is_checksum(entry.name)
}

pub fn Leftovers.has(self, edition: Edition) -> Bool { @by_key.has(key(edition)) }

// A job may be off the list by mistake, so its chunks are kept this long after the last was saved.
const time_to_keep = 7 * 24h

// Removes the chunks of every map and revision but these, once they have expired.
pub fn Leftovers.discard_expired(self, listed: [Edition], now: Moment) {
  keep = Set.of(listed.map(edition => key(edition)))
  for name, folders in @by_key {
    if not keep.has(name) {
      discard_if_expired(folders, now) catch e { log_leftover(e) }
    }
  }

  for partial in @partial_folders {
    _ = io.remove_folder_if_empty(partial) catch e {
      log_leftover(e)
      continue
    }
  }
}

// One map's chunks expire together, whichever tablets they're on.
fn discard_if_expired(folders: [Path], now: Moment) {
  claim before io.remove_tree(removed, _) {
    last has_expired(checked, time) returned true and checked.has(removed) and time == now
  }

  if not has_expired(folders, now) { return }
  for folder in folders {
    io.remove_tree(folder) catch e { log_leftover(e) }
  }
}

// Only the chunks' own times count, since a draft or a failed save changes a folder's.
fn has_expired(folders: [Path], now: Moment) -> Bool {
  oldest_kept = FileTime.of(now - time_to_keep)
  folders.all(folder => {
    io.list(folder).all(entry => entry.name.to_int() is none or entry.stat.modified < oldest_kept)
  })
}
