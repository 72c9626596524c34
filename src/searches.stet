// What has been ruled out in the search for each map, so that the last look before its download
// only has to read what's new.
import ./jobs { Edition }
import ./rack { Lookalike }

pub type Findings {
  useless: Map<Edition, List<Lookalike>> = Map(),
  new_chunks: Set<Edition> = Set(),  // maps that have been saved as chunks since their last search
}

pub shared port Searches = Findings {
  rule_out,
  untried,
  note_new_chunks,
  forget_chunks,
  has_new_chunks,
}

default Searches = Findings {}

// These are all the map's lookalikes, and none is of any use.
pub fn Findings.rule_out(edit self, edition: Edition, lookalikes: [Lookalike]) {
  @useless[edition] = lookalikes
}

pub fn Findings.untried(self, edition: Edition, lookalikes: [Lookalike]) -> List<Lookalike> {
  useless = @useless.get(edition) else return lookalikes
  lookalikes.filter(file => not useless.has(file))
}

pub fn Findings.note_new_chunks(edit self, edition: Edition) { @new_chunks.add(edition) }

// Any new chunks are about to be found, or have gone.
pub fn Findings.forget_chunks(edit self, edition: Edition) { @new_chunks.swap_remove(edition) }

pub fn Findings.has_new_chunks(self, edition: Edition) -> Bool { @new_chunks.has(edition) }
