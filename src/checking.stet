// Checks whether a file is a listed map.
import codec
import io
import sha256 { Sha256 }
import ./chunks
import ./jobs { Target }
import ./rack { Rack, let_others_run }

pub fn has_map(rack: Rack, target: Target) -> Bool {
  claim if succeeds and result {
    has_contents(rack.map_file(target), target) returned true
      and io.sync_parent(rack.map_file(target)) returned _
  }

  if not has_contents(rack.map_file(target), target) { return false }

  // An earlier run may have ended between naming the file and syncing that name.
  io.sync_parent(rack.map_file(target))
  true
}

// These bytes are the whole map, going by its size and its checksum.
pub spec fn is_map(bytes: [u8], target: Target) -> Bool {
  bytes.size == target.size and codec.hex_of(sha256.sha256_of(bytes)) == target.sha256
}

pub fn has_contents(file: Path, target: Target) -> Bool {
  // Whatever its size, the whole file has to match, as long as nothing changes it meanwhile.
  claim never uses files except [files.read]
  claim every contents: List<u8> {
    if succeeds and result and io.holds(file.display(), contents) { is_map(contents, target) }
  }

  stat = io.stat(file) else return false
  if stat.kind is not :file or stat.size != target.size { return false }

  // The file may have been replaced since.
  opened = io.open(file)
  if opened.size() != target.size { return false }

  var hash = Sha256.new(), offset = 0
  var buffer = List.filled(min(target.size, chunks.chunk_size), u8(0))
  spec var hashed: [u8] = []
  while offset < target.size {
    invariant hash.has_input(hashed) and hashed.size == offset and offset <= target.size
    invariant every contents: List<u8> {
      if io.holds(file.display(), contents) {
        contents.size == target.size and hashed == contents[..offset]
      }
    }

    length = opened.read_at(offset, edit buffer[..min(buffer.size, target.size - offset)])
    if length == 0 { return false }
    let_others_run(file)
    hash.add(buffer[..length])
    spec hashed = hashed + buffer[..length]
    offset += length
  }

  proof hash.digest_matches_spec(hashed)
  codec.hex(hash.digest()) == target.sha256
}

// A file that can't be read is of no use as a source.
pub fn is_copy(file: Path, target: Target) -> Bool {
  has_contents(file, target) catch _ { false }
}
