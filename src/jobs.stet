// The job list: which map each tablet needs, for which crew, and how urgently.
import json { Json }

// A name becomes a file's name and a part of a URL. Those that begin with a dot are kept for this
// program's own use.
pub type Name = Text where is_name(it), "must be a file name that doesn't begin with a dot"

fn is_name(text: Str) -> Bool {
  1 <= text.size <= 255
    and not text.starts_with(".")
    and text.bytes.all(byte => byte >= ' ' and byte != 127 and byte != '/' and byte != '\\')
}

pub type Checksum = Text where is_checksum(it), "must be 64 lower-case hex digits"

pub fn is_checksum(text: Str) -> Bool {
  text.size == 64 and text.bytes.all(byte => byte is '0'..='9' | 'a'..='f')
}

pub const max_weight = 10_000
pub type Weight = Int where 1 <= it <= max_weight

// One revision of one map. Jobs for the same edition are twins, whatever their tablets and crews.
pub data Edition { map: Name, revision: Name, size: Size, sha256: Checksum }

// One revision of one map, on one tablet.
pub data Target { tablet: Name, map: Name, revision: Name, size: Size, sha256: Checksum }

pub fn Target.edition(self) -> Edition {
  Edition { map: @map, revision: @revision, size: @size, sha256: @sha256 }
}

// Names the file that the map ends up in. Case is ignored, as it is on many tablets' disks.
pub fn Target.place(self) -> Text { place_of(@tablet, @map) }

pub fn place_of(tablet: Str, name: Str) -> Text { "{tablet}/{name}".lower_ascii() }

pub fn Target.label(self) -> Text { "{@tablet}/{@map} (revision {@revision})" }

pub data Job { target: Target, crew: Text, weight: Weight, is_emergency: Bool = false }

// `refusals` says why each of the other entries was left out.
pub type JobList { pub readonly jobs: List<Job> = [], pub readonly refusals: List<Text> = [] }
  // No two jobs have the same place.
  claim every i in 0..@jobs.size {
    every j in 0..i { @jobs[i].target.place() != @jobs[j].target.place() }
  }

// The entries are decoded one at a time, so that a mistake in one can't hold up the rest.
data Document is Json { crews: Map<Text, json.RawJson>, jobs: List<json.RawJson> }

data Entry is Json {
  crew: Text,
  tablet: Name,
  map: Name,
  revision: Name,
  size: Size,
  sha256: Checksum,
  emergency: Bool = false,
}

type Refusal { reason: Text }

// Fails only if the body isn't a job list at all.
pub fn parse(body: [u8]) -> JobList {
  document = json.decode<Document>(body)
  var listed = List<Job>(), refusals = List<Text>()
  for index, entry in document.jobs {
    job = parse_job(entry, document.crews) catch refusal {
      refusals.push("job {index + 1}: {refusal.reason}")
      continue
    }

    listed.push(job)
  }

  without_clashes(listed, refusals)
}

fn parse_job(raw: json.RawJson, crews: Map<Text, json.RawJson>) -> Job {
  entry = raw.decode<Entry>() catch e { fail Refusal { reason: "{e}" } }
  Entry { crew, tablet, map, revision, size, sha256, emergency } = take entry
  raw_weight = crews.get(crew) else fail Refusal { reason: "its crew isn't listed" }
  number = raw_weight.decode<Int>() catch _ { fail bad_weight() }
  weight = Weight.of(number) else fail bad_weight()
  Job {
    target: Target { tablet, map, revision, size, sha256 },
    crew,
    weight,
    is_emergency: emergency,
  }
}

fn bad_weight() -> Refusal {
  Refusal { reason: "its crew's weight must be a whole number from 1 to {max_weight}" }
}

// Keeps one job for each place, at its own position in the list. The others are refused, unless
// that one delivers their map anyway.
fn without_clashes(listed: [Job], take refusals: List<Text>) -> JobList {
  winners = winning_positions(listed)
  var kept = List<Job>()
  for position, job in listed {
    invariant every each in kept {
      winners.get(each.target.place()) is some(earlier) and earlier < position
    }

    winner = winners.get(job.target.place()) else panic("every place has a winner")
    if winner == position {
      kept.push(job)
    } else if job.target != listed[winner].target {
      refusals.push("{job.target.label()}: another job needs the same file")
    }
  }

  JobList { jobs: kept, refusals }
}

// Of two jobs for one place, an emergency wins, and otherwise the first does.
fn winning_positions(listed: [Job]) -> Map<Text, Size> {
  var winners = Map<Text, Size>()
  for position, job in listed {
    edit winner = winners.get_or_insert(job.target.place(), position)
    if job.is_emergency and not listed[winner].is_emergency { winner = position }
  }

  winners
}
