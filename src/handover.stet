// A file that's about to be removed or replaced may be the very map that another tablet is waiting
// for. This saves it as that map's chunks, so that it needn't be downloaded.
import io
import ./checking { is_copy }
import ./chunk_files
import ./chunks
import ./jobs { Edition, Target }
import ./joining
import ./logging { log, stop_if_cut_off }
import ./rack { Rack, Shelf, let_others_run, undo_saves }
import ./searches { Searches }

// No shelf could take the chunks. `cause` is what went wrong with the last.
pub type NowhereToSave { cause: io.Error }

pub fn NowhereToSave.log(self, what: Str) {
  stop_if_cut_off(@cause)
  log("{what}: another tablet needs it, and it can't be saved in {@cause.unquoted()}")
}

// `file` is the twins' map. Unless they can get it without that file already, this saves it
// wherever their download would, for their search to find. Returns the chunk files that are new.
pub fn save_as_chunks(rack: Rack, file: Path, twins: [Target]) -> List<Path> {
  if is_elsewhere(rack, twins) { return [] }
  edition = twins[0].edition()
  new_files = chunk_files.on_first_shelf(
    () => twins.map(twin => Text(twin.tablet)),
    shelf => write_chunks(rack, file, shelf, edition),
  ) catch cause {
    fail NowhereToSave { cause }
  }

  Searches.note_new_chunks(edition)
  new_files
}

// The job's old file is about to be replaced, and may be the map of some of the `others`. It goes
// even if there's nowhere to save it, so this only fails if it's cut off.
pub fn save_old_revision_as_chunks(rack: Rack, target: Target, others: [Target]) {
  file = rack.map_file(target)
  for _, twins in others.group_by(other => other.edition()) {
    if not is_copy(file, twins[0]) { continue }
    _ = save_as_chunks(rack, file, twins) catch nowhere {
      nowhere.log("{target.tablet}/{target.map}: the old revision isn't kept")
      continue
    }
  }

  // A file that was being read may seem wrong once the work is cut off.
  let_others_run(file)
}

// The map may have been kept whole, saved as chunks from an earlier file, or be on a twin's tablet.
fn is_elsewhere(rack: Rack, twins: [Target]) -> Bool {
  shelves = [Shelf.rack] + twins.map(twin => Shelf.tablet(twin.tablet))
  is_copy(rack.whole_file(:rack, twins[0].edition()), twins[0])
    or joining.chunks_add_up(rack, twins[0], shelves)
    or twins.any(twin => is_copy(rack.map_file(twin), twin))
}

// Returns the chunk files that weren't there before. If it fails, it removes those.
fn write_chunks(rack: Rack, file: Path, shelf: Shelf, edition: Edition) -> List<Path> {
  folder = rack.chunk_folder(shelf, edition)
  had = Set.of(chunk_files.list_chunks(folder, edition))
  opened = io.open(file)
  var new_files = List<Path>()
  {
    for chunk in 0..chunks.count(edition.size) {
      let_others_run(file)
      span = chunks.span(edition.size, chunk)
      bytes = opened.read_exact(span.offset, span.length) else fail opened.error(:changed)
      if not had.has(chunk) { new_files.push("{folder}/{chunk}") }
      chunk_files.save_chunk(rack, shelf, edition, chunk, bytes)
    }
  } catch e {
    undo_saves(new_files)
    fail e
  }

  new_files
}
