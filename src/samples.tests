// Maps for the tests to download, and lists of them.
import codec
import json
import sha256
import ./chunks { chunk_size }
import ./jobs { Job, Target }

const line_size = 4096

// Every revision of every map has its own bytes, and no two of its chunks are alike.
pub fn contents(map: Str, revision: Str, size: Int, first_chunk: Int = 0) -> List<u8> {
  padding = " ".repeat(line_size)
  var bytes = List<u8>(), line = first_chunk * chunk_size / line_size
  while bytes.size < size {
    label = "{map} {revision} {line}"
    bytes.extend(label)
    bytes.extend(padding[label.size..])
    line += 1
  }

  bytes.truncate(size)
  bytes
}

// The first line of a chunk, which no other chunk has.
pub fn heading(chunk: [u8]) -> Text { chunk.first_items(line_size).trim().utf8_lossy() }

pub fn target(tablet: Str, map: Str, size: Int, revision: Str = "r1") -> Target {
  checksum = codec.hex(sha256.sha256(contents(map, revision, size)))
  Target { tablet, map, revision, size, sha256: checksum }
}

pub fn bytes_of(of: Target) -> List<u8> { contents(of.map, of.revision, of.size) }

// What the job service sends.
pub fn job_list(listed: [Job], crewless: [Job] = []) -> Text {
  crews = Map.of(listed, job => (job.crew, Int(job.weight)))
  entries = (listed + crewless).map(
    job => json.object()
      .put("crew", job.crew)
      .put("tablet", job.target.tablet)
      .put("map", job.target.map)
      .put("revision", job.target.revision)
      .put("size", job.target.size)
      .put("sha256", job.target.sha256)
      .put("emergency", job.is_emergency)
      .finish()
  )
  json.object().put("crews", crews).raw_list("jobs", entries).finish()
}
