// Puts a map on its tablet.
import io
import tasks
import ./chunk_files
import ./handover
import ./jobs { Target }
import ./joining { Missing, Source, join_chunks, missing_chunks }
import ./rack { Rack }
import ./searches { Searches }
import ./sightings

// The file that was to be copied is wrong, unreadable or gone.
pub type BadCopy {}

// The saved chunks don't add up to the map.
pub type Damaged {}

// These chunks were saved, but are gone, or are on another tablet that can't be read.
pub data Lost { chunks: Set<Int> }

// Writes a new file from the source, and replaces the tablet's map with it in one step if it
// matches the checksum. If saved chunks don't match, it removes them all, since there's no telling
// which is wrong. Another tablet's file is left as it is. `others` are the listed jobs whose map
// the old file may be.
pub fn publish(rack: Rack, target: Target, source: Source, others: [Target] = []) {
  claim before io.rename(from, to, durable) {
    last join_chunks(_, checked, _, joined) returned true
      and checked == target
      and from == joined
      and to == rack.map_file(target)
      and durable
  }

  claim before io.rename(_, _, _) {
    handover.save_old_revision_as_chunks(_, target, others) returned _
  }

  claim if succeeds { io.rename returned _ }

  // The draft has to be on the tablet's own disk, to be renamed into place.
  folder = sightings.make_chunk_folder(rack, :tablet(target.tablet), target.edition())
  draft: Path = "{folder}/draft"
  is_right = join_chunks(rack, target, source, draft) catch Missing(missing) {
    if source is :file(_) { fail BadCopy {} }
    fail Lost { chunks: missing_chunks(rack, target, source, missing.chunk) }
  }

  if not is_right and source is :file(_) {
    io.remove(draft)
    fail BadCopy {}
  }

  if not is_right {
    // The second try mustn't go looking for chunks from before.
    Searches.forget_new_chunks(target.edition())
    tasks.uncanceled(forever, () => chunk_files.discard_chunks(rack, target.edition()))
    fail Damaged {}
  }

  // The new map has taken its room first.
  handover.save_old_revision_as_chunks(rack, target, others) catch e {
    tasks.uncanceled(forever, () => io.remove(draft))
    fail e
  }

  // If this were cut off, the tablet could have the map without the run knowing.
  tasks.uncanceled(forever, () => io.rename(draft, rack.map_file(target)))
}
