// Reads a map back out of the rack, a chunk at a time, and checks what it adds up to.
import codec
import io
import sha256 { Sha256 }
import ./checking { is_map }
import ./chunks
import ./jobs { Target }
import ./rack { Rack, Shelf, is_own, let_others_run }

// What a map is made from: the chunks on these shelves, or the whole file on this one.
pub type Source = chunks(List<Shelf>) | file(Shelf)

// The chunks that have been read so far, end to end.
spec fn bytes_read() -> [u8] { read_chunk.calls.flat_map(call => call.result else []) }

// Writes the chunks to `draft` in order, and returns whether they match the checksum.
pub fn join_chunks(rack: Rack, target: Target, source: Source, draft: Path) -> Bool {
  claim if succeeds { result == is_map(bytes_read(), target) }

  var hash = Sha256.new()
  io.save_with(draft, add => add_chunks(rack, target, source, edit hash, add))
  codec.hex(hash.digest()) == target.sha256
}

// Returns false if any chunk is missing or can't be read.
pub fn chunks_add_up(rack: Rack, target: Target, shelves: [Shelf]) -> Bool {
  var hash = Sha256.new()
  add_chunks(rack, target, :chunks(shelves), edit hash, _ => {}) catch _ { return false }
  codec.hex(hash.digest()) == target.sha256
}

fn add_chunks(
  rack: Rack,
  target: Target,
  source: Source,
  edit hash: Sha256,
  add: fn([u8]) fails io.Error,
) {
  proved require hash.has_input([])
  claim if succeeds {
    hash.has_input(bytes_read()) and bytes_read().size == target.size
  } except [add]

  for chunk in 0..chunks.count(target.size) {
    invariant bytes_read().size == min(chunk * chunks.chunk_size, target.size)

    bytes = read_chunk(rack, target, source, chunk)
    let_others_run(rack.folder)
    hash.add(bytes)
    add(bytes)
  }
}

pub data Missing { chunk: Int }

fn read_chunk(rack: Rack, target: Target, source: Source, chunk: Int) -> List<u8> {
  claim if succeeds { result.size == chunks.span(target.size, chunk).length }

  span = chunks.span(target.size, chunk)
  bytes = match source {
    :chunks(shelves) => read_from_shelves(rack, target, shelves, chunk, span.length)
    :file(shelf) => io.open(rack.whole_file(shelf, target.edition()))
        .read_exact(span.offset, span.length) catch _ {
      none
    }
  }

  bytes else fail Missing { chunk }
}

// A file of the wrong length is no more a chunk than a missing one is.
fn read_from_shelves(
  rack: Rack,
  target: Target,
  shelves: [Shelf],
  chunk: Int,
  length: Int,
) -> List<u8>? {
  claim if succeeds and result is some(bytes) { bytes.size == length }

  var trouble: io.Error? = none
  for shelf in shelves {
    bytes = io.read("{rack.chunk_folder(shelf, target.edition())}/{chunk}") catch e {
      if is_own(shelf, target) and e.reason is not :missing { trouble = e }
      continue
    }

    if bytes.size == length { return bytes }
  }

  if trouble is some(error) { fail error }
  none
}

// A tablet that's taken out of the rack may take many chunks with it.
pub fn missing_chunks(rack: Rack, target: Target, source: Source, first: Int) -> Set<Int> {
  var missing = Set.of([first])
  for chunk in first + 1..chunks.count(target.size) {
    _ = read_chunk(rack, target, source, chunk) catch Missing(_) {
      missing.add(chunk)
      continue
    }

    let_others_run(rack.folder)
  }

  missing
}
