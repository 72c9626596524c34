// Removes the chunks and the kept files that are of no more use, as a run ends.
import io
import system { FileTime }
import ./chunk_files { log_leftover }
import ./delivery { Delivery }
import ./jobs { Edition }
import ./keeping
import ./rack { Rack, key }
import ./sightings

// A job may be off the list by mistake, so its chunks are kept this long after the last was saved.
// So is a cleared file, after it was modified.
const time_to_keep = 7 * 24h

pub fn is_recent(modified: FileTime, now: Moment) -> Bool {
  modified >= FileTime.of(now - time_to_keep)
}

// `deliveries` are the jobs as they were reported, so a map that failed its last check is lacked.
pub fn tidy(rack: Rack, deliveries: [Delivery], is_list_whole: Bool) {
  listed = Set.of(deliveries.map(each => each.edition))
  lacked = Set.of(delivery.lacked_maps(deliveries))
  leftovers = find_leftovers(rack) catch e { return log_leftover(e) }

  // A finished map still has chunks if the disk was failing then, or the last twin that lacked it
  // left the list. Those go first, since they go however the run ended.
  for edition in listed.difference(lacked) {
    if leftovers.has(edition) { chunk_files.discard_chunks(rack, edition) }
  }

  // Without the whole of a fresh list, there's no knowing what else is still needed.
  if not is_list_whole { return }
  discard_expired_files(rack, lacked.keys(), Clock.now())

  // This comes last, because it also removes each .partial that's empty by then, and the kept files
  // are in one.
  leftovers.discard_expired(listed.keys(), Clock.now())
}

// Like chunks, a kept file doesn't expire while a listed job lacks its map.
fn discard_expired_files(rack: Rack, lacked: [Edition], now: Moment) {
  if not (io.exists(rack.kept_folder()) catch _ { false }) { return }
  spare = keeping.spare_files(rack, lacked) catch e { return log_leftover(e) }
  for entry in spare {
    if not is_recent(entry.stat.modified, now) {
      keeping.remove_kept(rack, entry.name) catch e { log_leftover(e) }
    }
  }

  _ = io.remove_folder_if_empty(rack.kept_folder()) catch e { return log_leftover(e) }
}

// The folders of chunks that are in the rack, such as those of withdrawn jobs and old revisions.
pub type Leftovers { partial_folders: List<Path> = [], by_key: Map<Text, List<Path>> = Map() }

pub fn find_leftovers(rack: Rack) -> Leftovers {
  var found = Leftovers {}
  for shelf in sightings.take_roll_call(rack) {
    if shelf is :tablet(name) and not is_tablet(rack, name) { continue }
    found.add(rack.partial_folder(shelf)) catch e { log_leftover(e) }
  }

  found
}

// A link that leads out of the rack isn't one.
fn is_tablet(rack: Rack, name: Str) -> Bool {
  stat = io.stat(rack.tablet_folder(name)) catch _ { return false }
  stat?.kind is some(:folder)
}

fn Leftovers.add(edit self, partial: Path) {
  if not io.exists(partial) { return }
  for entry in io.list(partial) {
    if is_chunk_folder(entry) {
      @by_key.get_or_insert(entry.name, []).push("{partial}/{entry.name}")
    }
  }

  @partial_folders.push(partial)
}

// Other programs keep files in folders named .partial too.
fn is_chunk_folder(entry: io.Entry) -> Bool {
  entry.stat.kind is :folder and jobs.is_checksum(entry.name)
}

fn Leftovers.has(self, edition: Edition) -> Bool { @by_key.has(key(edition)) }

// Removes the chunks of every map and revision but these, once they have expired.
pub fn Leftovers.discard_expired(self, listed: [Edition], now: Moment) {
  keep = Set.of(listed.map(edition => key(edition)))
  for name, folders in @by_key {
    if not keep.has(name) {
      discard_if_expired(folders, now) catch e { log_leftover(e) }
    }
  }

  for partial in @partial_folders {
    _ = io.remove_folder_if_empty(partial) catch e {
      log_leftover(e)
      continue
    }
  }
}

// One map's chunks expire together, whichever tablets they're on.
fn discard_if_expired(folders: [Path], now: Moment) {
  claim before io.remove_tree(removed, _) {
    last has_expired(checked, time) returned true and checked.has(removed) and time == now
  }

  if not has_expired(folders, now) { return }
  for folder in folders {
    io.remove_tree(folder) catch e { log_leftover(e) }
  }
}

// Only the chunks' own times count, since a draft or a failed save changes a folder's.
fn has_expired(folders: [Path], now: Moment) -> Bool {
  folders.all(folder => {
    io.list(folder)
      .all(entry => entry.name.to_int() is none or not is_recent(entry.stat.modified, now))
  })
}
