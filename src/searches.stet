// Looks through the rack for a map before it's downloaded.
import file_details
import semaphore { Semaphore }
import system { FileTime }
import tasks
import ./checking { has_contents }
import ./chunk_files
import ./jobs { Edition, Target }
import ./rack { Rack, Shelf }
import ./sightings
import ./steps { Outcome, Step }

// A file with a map's name and size. It's another one once it has been replaced or written to.
pub data Candidate { shelf: Shelf, inode: Int, modified: FileTime, changed: FileTime }

// One worker at a time reads the files that have come late, so that each is read once.
pub shared port Looking = Semaphore

// Looks for a whole copy, and failing that for chunks.
pub fn search(step: Step, passed_over: [Shelf], rack: Rack) -> Outcome {
  Searches.forget_new_chunks(step.edition)
  candidates = candidates_for(rack, step.edition)
  untried = candidates.map(file => file.shelf).filter(shelf => not passed_over.has(shelf))
  if find_copy(rack, step.target, untried) is some(shelf) { return :found_copy(shelf) }
  Searches.rule_out(step.edition, candidates)
  :found_chunks(chunk_files.find_chunks(rack, step.target))
}

// A download may wait hours for its first turn, while tablets are put in the rack. One of them
// may have had its file turned into chunks since, so that comes last.
pub fn last_look(step: Step, rack: Rack) -> Outcome? {
  if not Searches.untried(step.edition, candidates_for(rack, step.edition)).is_empty() {
    found = semaphore.with_permit(
      Looking,
      () => find_late_copy(step, rack),
    ) catch tasks.CancelReason(_) {
      return :interrupted
    }

    if found is some(shelf) { return :found_copy(shelf) }
  }

  if Searches.has_new_chunks(step.edition) { :new_chunks } else { none }
}

// A wrong file doesn't lead to another search, or one that kept changing would stop the download.
fn find_late_copy(step: Step, rack: Rack) -> Shelf? {
  candidates = candidates_for(rack, step.edition)
  untried = Searches.untried(step.edition, candidates)
  found = find_copy(rack, step.target, untried.map(file => file.shelf))
  if found is none { Searches.rule_out(step.edition, candidates) }
  found
}

// It's quick, as it reads none of them.
fn candidates_for(rack: Rack, edition: Edition) -> List<Candidate> {
  sightings.take_roll_call(rack).filter_map(shelf => {
    found = file_details.metadata(rack.whole_file(shelf, edition), follow: true) catch _ { none }
    file = try found
    if file.size != edition.size { return none }
    Candidate { shelf, inode: file.inode, modified: file.modified, changed: file.changed }
  })
}

// Returns the first of these shelves whose file has the map's checksum too. That may be the job's
// own, if the file has come since the job looked.
pub fn find_copy(rack: Rack, target: Target, among: [Shelf]) -> Shelf? {
  claim never uses files except [files.read]

  for shelf in among {
    is_right = has_contents(rack.whole_file(shelf, target.edition()), target) catch e {
      if tasks.is_canceled() { fail e }
      continue
    }

    if is_right { return shelf }
  }

  none
}

// What has been ruled out in the search for each map, so that the last look before its download
// only has to read what's new.
pub type Findings {
  useless: Map<Edition, List<Candidate>> = Map(),
  new_chunks: Set<Edition> = Set(),  // maps that have been saved as chunks since their last search
}

pub shared port Searches = Findings {
  rule_out,
  untried,
  note_new_chunks,
  forget_new_chunks,
  has_new_chunks,
}

default Searches = Findings {}

// These are all the map's candidates, and none is of any use.
pub fn Findings.rule_out(edit self, edition: Edition, candidates: [Candidate]) {
  @useless[edition] = candidates
}

pub fn Findings.untried(self, edition: Edition, candidates: [Candidate]) -> List<Candidate> {
  useless = @useless.get(edition) else return candidates
  candidates.filter(file => not useless.has(file))
}

pub fn Findings.note_new_chunks(edit self, edition: Edition) { @new_chunks.add(edition) }

// Any new chunks are about to be found, or have gone.
pub fn Findings.forget_new_chunks(edit self, edition: Edition) { @new_chunks.swap_remove(edition) }

pub fn Findings.has_new_chunks(self, edition: Edition) -> Bool { @new_chunks.has(edition) }
