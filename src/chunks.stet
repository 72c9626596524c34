// How a map is cut into chunks.

// Small enough that little is lost when a request is cut off on a slow connection. Saved chunks are
// named by their number, so a run can't resume from those of another size.
pub const chunk_size = 64 << 10

pub type Length = Int where 1 <= it <= chunk_size

// The bytes of a map that one chunk holds.
pub data Span { offset: Size, length: Length }

pub fn count(map_size: Size) -> Size {
  claim (result - 1) * chunk_size < map_size <= result * chunk_size

  map_size.ceil_div(chunk_size)
}

pub fn span(map_size: Size, chunk: Int) -> Span {
  require 0 <= chunk < count(map_size)

  // Each chunk ends where the next begins, and the last ends where the map does.
  claim result.offset == chunk * chunk_size
  claim result.offset + result.length
    == if chunk + 1 < count(map_size) { (chunk + 1) * chunk_size } else { map_size }

  offset = chunk * chunk_size
  Span { offset, length: min(chunk_size, map_size - offset) }
}

expect count(0) == 0 and count(chunk_size) == 1 and count(chunk_size + 1) == 2
expect span(chunk_size + 1, 1) == Span { offset: chunk_size, length: 1 }
