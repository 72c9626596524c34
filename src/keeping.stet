// Keeps whole copies of the recent files that --prune takes off the tablets, in case the list was
// wrong.
part of rack

fn Rack.kept_folder(self) -> Path { "{@partial_folder(:rack)}/cleared" }

fn Rack.make_kept_folder(self) { io.make_folders(@kept_folder()) }

// A file doesn't say which revision it is.
fn kept_name(map: Str, size: Int, checksum: Str) -> Text {
  codec.hex(sha256.sha256("{map.lower_ascii()}/{size}/{checksum}"))
}

fn kept_name_of(edition: Edition) -> Text { kept_name(edition.map, edition.size, edition.sha256) }

// Puts a copy of the file in the rack's own folder, and returns its path. Returns none if it was
// there already. A kill may leave a copy unfinished, but it's checked before it's used.
pub fn Rack.keep_whole_copy(self, file: OldFile) -> Path? {
  path = @file_on(file.tablet, file.name)
  @make_kept_folder()
  checksum = checksum_of(path)
  name = kept_name(file.name, file.size, checksum)
  kept: Path = "{@kept_folder()}/{name}"
  if io.stat(kept) is some(earlier) and (checksum_of(kept) catch _ { "" }) == checksum {
    if earlier.modified < file.modified {
      file_details.set_times(kept, file.modified, file.modified)
    }

    return none
  }

  let_others_run(path)
  @remove_kept(name)
  @link_or_copy(file, kept) catch e {
    tasks.uncanceled(forever, () => undo_saves([kept]))
    fail e
  }

  kept
}

// On the rack's own disk a link takes no time or room, but any other name could change the file.
fn Rack.link_or_copy(self, file: OldFile, kept: Path) {
  path = @file_on(file.tablet, file.name)
  if not (file.links == 1 and try_to_link(path, kept)) {
    copied = io.create_new(kept, replacing: none)
    read_in_pieces(path, piece => copied.add(piece))
    file_details.set_times(kept, file.modified, file.modified)
  }

  io.sync_all([kept, @kept_folder()])
}

fn try_to_link(file: Path, at: Path) -> Bool {
  file_details.make_hard_link(file, at) catch _ { return false }
  true
}

fn checksum_of(file: Path) -> Text {
  var hash = Sha256.new()
  read_in_pieces(file, piece => hash.add(piece))
  codec.hex(hash.digest())
}

fn read_in_pieces(file: Path, add: fn([u8]) fails io.Error) {
  io.open(file).read_with(piece => {
    let_others_run(file)
    add(piece)
  })
}

fn Rack.remove_kept(self, name: Str) { io.remove("{@kept_folder()}/{name}", durable: false) }

// Returns the kept files that are none of these maps.
fn Rack.spare_files(self, lacked: [Edition]) -> List<io.Entry> {
  claim if succeeds {
    every entry in result {
      every edition in lacked { entry.name != kept_name_of(edition) }
    }
  }

  needed = Set.of(lacked.map(edition => kept_name_of(edition)))
  io.list(@kept_folder())
    .filter(entry => jobs.is_checksum(entry.name) and not needed.has(entry.name))
}

// Like chunks, a file doesn't expire while a listed job lacks its map.
pub fn Rack.discard_expired_files(self, lacked: [Edition], now: Moment) {
  if not (io.exists(@kept_folder()) catch _ { false }) { return }
  spare = @spare_files(lacked) catch e { return log_leftover(e) }
  for entry in spare {
    if not is_recent(entry.stat.modified, now) {
      @remove_kept(entry.name) catch e { log_leftover(e) }
    }
  }

  _ = io.remove_folder_if_empty(@kept_folder()) catch e { return log_leftover(e) }
}

// Calls `write` again for as long as the shelf is full and kept files can make way. Twice as many
// go each time, since writing a large map is slow.
pub fn Rack.with_room<E>(self, shelf: Shelf, write: fn() fails E | io.Error) {
  var count = 1
  loop {
    return write() catch io.Error(e) {
      if e.reason is not :full or count == 0 or not @shares_disk_with_kept(shelf) { fail e }

      // If none is left it's tried once more, since another worker may have just made the room.
      count = 2 * @drop_oldest_kept(count)
      continue
    }
  }
}

fn Rack.shares_disk_with_kept(self, shelf: Shelf) -> Bool {
  kept = (io.stat(@kept_folder()) catch _ { none }) else return false
  :tablet(name) = shelf else return true
  tablet = (io.stat(@tablet_folder(name)) catch _ { none }) else return true
  tablet.device == kept.device
}

// Returns how many went.
fn Rack.drop_oldest_kept(self, count: Int) -> Int {
  spare = @spare_files(Work.lacked()) catch _ { return 0 }
  var dropped = 0
  for entry in spare.sorted_by(entry => entry.stat.modified) {
    if dropped == count { break }
    @remove_kept(entry.name) catch _ { continue }
    dropped += 1
  }

  dropped
}
