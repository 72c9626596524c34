// Where everything is in the rack. This module knows nothing of the run.
//
//   TABLET/MAP                 a whole map, which has matched its checksum
//   .partial/KEY/N             chunk N of an unfinished map
//   TABLET/.partial/KEY/N      the same, if the rack's own folder couldn't take it. Older
//                              releases saved every chunk here, and those are still used.
//   TABLET/.partial/KEY/draft  a map that's being written
//   .partial/cleared/NAME      a recent file that --prune took off, with its modification time
//
// KEY is different for each map and revision, so their chunks never meet. These files are the only
// record of progress, and each map and chunk appears whole or not at all. A chunk's modification
// time says when it was saved.
import codec
import io
import sha256
import tasks
import ./jobs { Edition, Target }

pub type Rack { pub readonly folder: Path }

pub fn Rack.new(folder: Path) -> Rack { Rack { folder } }

// Where a chunk or a whole map is kept: in the rack's own folder, or on a tablet.
pub type Shelf = rack | tablet(Text)

// A job waits out trouble with the rack or with its own tablet, and passes over any other's.
pub fn is_own(shelf: Shelf, target: Target) -> Bool {
  match shelf {
    :rack => true
    :tablet(name) => name == target.tablet
  }
}

// Keeps other runs out of the rack until the result is dropped.
pub fn Rack.lock(self) -> io.Lock {
  io.make_folders(@folder)
  io.lock("{@folder}/", 0s)
}

pub fn key(edition: Edition) -> Text {
  codec.hex(sha256.sha256("{edition.map}/{edition.revision}/{edition.size}/{edition.sha256}"))
}

pub fn Rack.tablet_folder(self, tablet: Str) -> Path { "{@folder}/{tablet}" }

pub fn Rack.file_on(self, tablet: Str, map: Str) -> Path { "{@folder}/{tablet}/{map}" }

pub fn Rack.map_file(self, target: Target) -> Path { @file_on(target.tablet, target.map) }

pub fn Rack.whole_file(self, shelf: Shelf, edition: Edition) -> Path {
  match shelf {
    :rack => "{@kept_folder()}/{kept_name_of(edition)}"
    :tablet(name) => @file_on(name, edition.map)
  }
}

pub fn Rack.partial_folder(self, shelf: Shelf) -> Path {
  match shelf {
    :rack => "{@folder}/.partial"
    :tablet(name) => "{@folder}/{name}/.partial"
  }
}

pub fn Rack.chunk_folder(self, shelf: Shelf, edition: Edition) -> Path {
  "{@partial_folder(shelf)}/{key(edition)}"
}

pub fn Rack.kept_folder(self) -> Path { "{@partial_folder(:rack)}/cleared" }

// A file doesn't say which revision it is.
pub fn kept_name(map: Str, size: Int, checksum: Str) -> Text {
  codec.hex(sha256.sha256("{map.lower_ascii()}/{size}/{checksum}"))
}

pub fn kept_name_of(edition: Edition) -> Text {
  kept_name(edition.map, edition.size, edition.sha256)
}

// Reading a large map takes a while, and neither an emergency nor a stop should have to wait for
// it.
pub fn let_others_run(file: Path) {
  if not tasks.yield_now() { fail io.error(file, :canceled) }
}

// Removes chunks or a kept file that have just been saved, and turn out not to be wanted. One that
// stays does no harm: it goes when its map is finished, or expires.
pub fn undo_saves(new_files: [Path]) {
  for file in new_files {
    io.remove(file, durable: false) catch _ {}
  }
}
