// Remembers the tablets whose folders this run has seen or made. If one of those is missing, it has
// left the rack, and mustn't be made again.
import file_details
import io
import tasks
import ./jobs { Edition }
import ./rack { Rack, Shelf }

type Seen { tablets: Set<Text> = Set() }

shared port Sightings = Seen { note, has }

default Sightings = Seen {}

fn Seen.note(edit self, tablet: Str) { @tablets.add(tablet) }

fn Seen.has(self, tablet: Str) -> Bool { @tablets.has(tablet) }

// Notes the tablets that are in the rack, and returns its shelves. Those include every name that
// may lead to a tablet, whether or not any job has it. One broken tablet can't hide the rest.
pub fn take_roll_call(rack: Rack) -> List<Shelf> {
  var shelves: List<Shelf> = [:rack]
  for name in io.list_names(rack.folder) {
    if name.starts_with(".") { continue }
    note_tablet(rack, name)
    shelves.push(:tablet(name))
  }

  shelves
}

// A name that can't be looked up may be a tablet's too.
pub fn note_tablet(rack: Rack, name: Str) {
  if Sightings.has(name) { return }
  stat = io.stat(rack.tablet_folder(name)) catch _ {
    if not tasks.is_canceled() { Sightings.note(name) }
    return
  }

  if stat?.kind is some(:folder) { Sightings.note(name) }
}

pub fn is_known_missing(rack: Rack, tablet: Str) -> Bool {
  not (io.exists(rack.tablet_folder(tablet)) catch _ { true })
}

// A new folder in place of a tablet that has left would get the map that its crew is waiting for.
pub fn make_chunk_folder(rack: Rack, shelf: Shelf, edition: Edition) -> Path {
  folder = rack.chunk_folder(shelf, edition)
  :tablet(name) = shelf else {
    io.make_folders(folder)
    return folder
  }

  if not Sightings.has(name) {
    io.make_folders(rack.tablet_folder(name))
    Sightings.note(name)
  }

  make_one_folder(rack.partial_folder(shelf)) catch io.Error { reason: :missing, .. } {
    fail io.error(rack.tablet_folder(name), :missing)
  }

  make_one_folder(folder)
  folder
}

// Like `io.make_folders`, but it fails if the folder above is missing.
fn make_one_folder(folder: Path) {
  file_details.make_folder(folder, 0o777) catch io.Error { reason: :exists, .. } {
    io.sync_parent(folder)
  }
}
