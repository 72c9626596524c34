// Keeps whole copies of the recent files that --prune takes off, in case the list was wrong, and
// drops them when a listed map needs the room.
import codec
import file_details
import io
import sha256 { Sha256 }
import tasks
import ./clearing { OldFile }
import ./jobs { Edition }
import ./rack { Rack, Shelf, kept_name, kept_name_of, let_others_run, undo_saves }
import ./shared_work { Work }

fn make_kept_folder(rack: Rack) { io.make_folders(rack.kept_folder()) }

// Puts a copy of the file in the rack's own folder, and returns its path. Returns none if it was
// there already. A kill may leave a copy unfinished, but it's checked before it's used.
pub fn keep_whole_copy(rack: Rack, file: OldFile) -> Path? {
  path = rack.file_on(file.tablet, file.name)
  make_kept_folder(rack)
  checksum = checksum_of(path)
  name = kept_name(file.name, file.size, checksum)
  kept: Path = "{rack.kept_folder()}/{name}"
  if io.stat(kept) is some(earlier) and (checksum_of(kept) catch _ { "" }) == checksum {
    if earlier.modified < file.modified {
      file_details.set_times(kept, file.modified, file.modified)
    }

    return none
  }

  let_others_run(path)
  remove_kept(rack, name)
  link_or_copy(rack, file, kept) catch e {
    tasks.uncanceled(forever, () => undo_saves([kept]))
    fail e
  }

  kept
}

// On the rack's own disk a link takes no time or room, but any other name could change the file.
fn link_or_copy(rack: Rack, file: OldFile, kept: Path) {
  path = rack.file_on(file.tablet, file.name)
  if not (file.links == 1 and try_to_link(path, kept)) {
    copied = io.create_new(kept, replacing: none)
    read_in_pieces(path, piece => copied.add(piece))
    file_details.set_times(kept, file.modified, file.modified)
  }

  io.sync_all([kept, rack.kept_folder()])
}

fn try_to_link(file: Path, at: Path) -> Bool {
  file_details.make_hard_link(file, at) catch _ { return false }
  true
}

fn checksum_of(file: Path) -> Text {
  var hash = Sha256.new()
  read_in_pieces(file, piece => hash.add(piece))
  codec.hex(hash.digest())
}

fn read_in_pieces(file: Path, add: fn([u8]) fails io.Error) {
  io.open(file).read_with(piece => {
    let_others_run(file)
    add(piece)
  })
}

pub fn remove_kept(rack: Rack, name: Str) {
  io.remove("{rack.kept_folder()}/{name}", durable: false)
}

// Returns the kept files that are none of these maps.
pub fn spare_files(rack: Rack, lacked: [Edition]) -> List<io.Entry> {
  claim if succeeds {
    every entry in result {
      every edition in lacked { entry.name != kept_name_of(edition) }
    }
  }

  needed = Set.of(lacked.map(edition => kept_name_of(edition)))
  io.list(rack.kept_folder())
    .filter(entry => jobs.is_checksum(entry.name) and not needed.has(entry.name))
}

// Calls `write` again for as long as the shelf is full and kept files can make way. Twice as many
// go each time, since writing a large map is slow.
pub fn with_room<E>(rack: Rack, shelf: Shelf, write: fn() fails E | io.Error) {
  var count = 1
  loop {
    return write() catch io.Error(e) {
      if e.reason is not :full or count == 0 or not shares_disk_with_kept(rack, shelf) { fail e }

      // If none is left it's tried once more, since another worker may have just made the room.
      count = 2 * drop_oldest_kept(rack, count)
      continue
    }
  }
}

fn shares_disk_with_kept(rack: Rack, shelf: Shelf) -> Bool {
  kept = (io.stat(rack.kept_folder()) catch _ { none }) else return false
  :tablet(name) = shelf else return true
  tablet = (io.stat(rack.tablet_folder(name)) catch _ { none }) else return true
  tablet.device == kept.device
}

// Returns how many went.
fn drop_oldest_kept(rack: Rack, count: Int) -> Int {
  spare = spare_files(rack, Work.lacked()) catch _ { return 0 }
  var dropped = 0
  for entry in spare.sorted_by(entry => entry.stat.modified) {
    if dropped == count { break }
    remove_kept(rack, entry.name) catch _ { continue }
    dropped += 1
  }

  dropped
}
