// Fakes of the two services, and the helpers of the tests that run the whole command. The helpers
// spell out the rack's layout for themselves, so that a change to it is noticed.
import codec
import file_details
import net
import sha256
import system { FileTime }
import tasks
import server/scenarios {
  FakeResponse, HostProcess, PeerRequest, Peers, checkpoint, main_host, peer_address,
  read_file_bytes, start_command, write_file,
}
import ./chunks { chunk_size }
import ./jobs { Job, Target }
import ./main
import ./samples

with scenarios
with Peers = Depot {}

// ## The services

// The map service takes this long over each chunk.
pub const chunk_time = 1s

pub data ChunkRequest { map: Text, revision: Text, chunk: Int, at: Moment }

// The map service has just the revisions that the job service lists.
pub shared type Depot {
  pub jobs: List<Job> = [],
  pub crewless: List<Job> = [],  // entries whose crew is left off the list
  pub requests: List<ChunkRequest> = [],
  pub lists_sent: Int = 0,
  pub bad_replies: List<BadReply> = [],
  pub stalling: Set<(Text, Int)> = Set(),       // a map and a chunk whose reply takes an hour
  pub stalling_once: Set<(Text, Int)> = Set(),  // a map and a chunk whose next reply takes an hour
  pub reissued: Map<Text, List<u8>> = Map(),    // by checksum, bytes that reuse a revision's name
  pub corrupt: Set<(Text, Int)> = Set(),        // a map and a chunk whose last byte is always wrong
  pub must_not_fetch: Set<Text> = Set(),        // the headings of some chunks
  pub link: Link? = none,                       // if there is one, the replies take turns on it
  pub capacity: Capacity? = none,
  pub served: List<Served> = [],
}

// What the map service sends in place of a chunk. A part that's none matches any request.
pub data BadReply {
  reply: FakeResponse,
  map: Text? = none,
  revision: Text? = none,
  chunk: Int? = none,
  is_once: Bool = false,
}

fn BadReply.is_for(self, request: ChunkRequest) -> Bool {
  (@map is none or @map == request.map)
    and (@revision is none or @revision == request.revision)
    and (@chunk is none or @chunk == request.chunk)
}

// Every request gets this status, or just those for one map or revision do.
pub fn Depot.fail_always(edit self, status: Int, map: Text? = none, revision: Text? = none) {
  @bad_replies.push(BadReply { reply: FakeResponse { status }, map, revision })
}

// The next request for this chunk gets this status.
pub fn Depot.fail_once(edit self, status: Int, map: Text, chunk: Int) {
  @bad_replies.push(BadReply { reply: FakeResponse { status }, map, chunk, is_once: true })
}

// A connection that carries one chunk at a time.
pub data Link { chunk_time: Duration, delay: Duration = 0s, free_at: Moment = Moment.epoch() }

// The map service takes this many requests at once, and answers any more with this status. A
// request keeps its place until it's answered, or the program has hung up.
pub data Capacity { requests: Int, status: Int = 503, hung_up_after: Duration = 30s }

// A request that the map service took. `at_once` counts it and the others that it was serving.
pub data Served { map: Text, until: Moment, at_once: Int }

pub Depot is Peers {
  fn respond(edit self, request: PeerRequest) -> FakeResponse {
    match request.route {
      ["GET", "jobs"] if request.peer == "jobs" => @list(request)
      ["GET", "maps", map, revision] if request.peer == "maps" => @serve(request, map, revision)
      else => FakeResponse { status: 400 }
    }
  }
}

fn Depot.list(edit self, request: PeerRequest) -> FakeResponse {
  body = samples.job_list(@jobs, @crewless)
  etag = "\"{codec.hex(sha256.sha256(body))}\""
  if request.header("if-none-match") == etag { return FakeResponse { status: 304 } }
  @lists_sent += 1
  FakeResponse { headers: [("etag", etag)], body }
}

fn Depot.serve(edit self, request: PeerRequest, map: Str, revision: Str) -> FakeResponse {
  (first, last) = range_of(request) else return FakeResponse { status: 400 }
  asked = ChunkRequest { map, revision, chunk: first / chunk_size, at: request.at }
  @requests.push(asked)
  if @take_bad_reply(asked) is some(reply) { return @after_delay(reply) }
  at_once = 1 + @served.count(other => other.until > request.at)
  if @capacity is some(capacity) and at_once > capacity.requests {
    return @after_delay(FakeResponse { status: capacity.status })
  }

  listed = @jobs.first_where(job => job.target.map == map and job.target.revision == revision)
    else return FakeResponse { status: 404 }
  var bytes = if @reissued.get(listed.target.sha256) is some(whole) {
    copy whole[first..last + 1]
  } else {
    samples.contents(map, revision, last + 1 - first, first / chunk_size)
  }

  expect not @must_not_fetch.has(samples.heading(bytes))
  if @corrupt.has((map, first / chunk_size)) { bytes[last - first] ^= 1 }
  is_stalling = @stalling.has((map, first / chunk_size))
    or @stalling_once.swap_remove((map, first / chunk_size))
  delay = if is_stalling { 1h } else { @time_to_send(request.at) }
  until = request.at + min(delay, @capacity?.hung_up_after else delay)
  @served.push(Served { map, until, at_once })
  FakeResponse {
    status: 206,
    headers: [("content-range", "bytes {first}-{last}/{listed.target.size}")],
    binary_body: bytes,
    delay_ms: delay.ms(),
  }
}

fn Depot.take_bad_reply(edit self, request: ChunkRequest) -> FakeResponse? {
  at = try @bad_replies.find_where(bad => bad.is_for(request))
  if @bad_replies[at].is_once { @bad_replies.remove(at).reply } else { @bad_replies[at].reply }
}

// A reply with no chunk takes no turn on the link.
fn Depot.after_delay(self, reply: FakeResponse) -> FakeResponse {
  FakeResponse { ..reply, delay_ms: (@link?.delay else 0s).ms() }
}

fn Depot.time_to_send(edit self, now: Moment) -> Duration {
  edit link = @link else return chunk_time
  link.free_at = max(link.free_at, now + link.delay) + link.chunk_time
  link.free_at - now
}

// No request for these jobs' maps gets an answer.
pub fn Depot.stall(edit self, stalled: [Job]) {
  for listed in stalled {
    for chunk in 0..chunks.count(listed.target.size) { @stalling.add((listed.target.map, chunk)) }
  }
}

fn range_of(request: PeerRequest) -> (Int, Int)? {
  header = try request.header("range")
  (first, last) = (try header.strip_prefix("bytes=")).cut('-')
  (try first.to_int(), try (try last).to_int())
}

// Gives a listed map other bytes, and keeps its revision's name.
pub fn Depot.reissue(edit self, position: Int, bytes: [u8]) {
  edit target = @jobs[position].target
  (target.size, target.sha256) = (bytes.size, codec.hex(sha256.sha256(bytes)))
  @reissued[target.sha256] = bytes
}

pub fn Depot.requests_for(self, map: Str) -> List<ChunkRequest> {
  @requests.filter(request => request.map == map)
}

// Whether a chunk was asked for again after its reply had been sent. Replies that were still on
// their way at `cut_off` are let off.
pub fn Depot.has_refetched(self, cut_off: Moment) -> Bool {
  @requests.any(first => {
    is_again = @requests.any(
      later => later.at > first.at and later == ChunkRequest { ..first, at: later.at }
    )
    is_again and not (first.at <= cut_off < first.at + chunk_time)
  })
}

// Each of these returns one thing about every request, in the order that they came.
pub fn requested_maps() -> List<Text> { Peers.requests.map(request => request.map) }

pub fn requested_revisions() -> List<Text> { Peers.requests.map(request => request.revision) }

pub fn requested_chunks(map: Str) -> List<Int> {
  Peers.requests_for(map).map(request => request.chunk)
}

// ## Jobs

// A job for the crew's one tablet, which has the crew's name. The map's last chunk is a short one.
pub fn job(crew: Str, map: Str, chunks: Int = 3, weight: Int = 1, revision: Str = "r1") -> Job {
  Job { target: samples.target(crew, map, chunks * chunk_size - 7, revision), crew, weight }
}

// The same, where one crew has all the tablets.
pub fn job_on(tablet: Str, map: Str, chunks: Int = 3, revision: Str = "r1") -> Job {
  Job { ..job(tablet, map, chunks, 1, revision), crew: "north" }
}

pub fn urgent(listed: Job) -> Job { Job { ..listed, is_emergency: true } }

pub fn emergency(crew: Str, map: Str, chunks: Int) -> Job { urgent(job(crew, map, chunks)) }

// ## The rack

pub fn is_on_tablet(target: Target) -> Bool {
  read_file_bytes("rack/{target.tablet}/{target.map}") == samples.bytes_of(target)
}

pub fn are_on_tablets(listed: [Job]) -> Bool { listed.all(each => is_on_tablet(each.target)) }

// Every job that's on the list now has its map.
pub fn are_delivered() -> Bool { are_on_tablets(Peers.jobs) }

// With an `age`, the file was last modified that long ago.
pub fn put_on_tablet(target: Target, age: Duration? = none) {
  write_file("rack/{target.tablet}/{target.map}", samples.bytes_of(target))
  if age is some(ago) { set_age(target, ago) }
}

// One byte is wrong, which by default is in the middle.
pub fn put_damaged_on_tablet(target: Target, wrong_byte: Int? = none) {
  var bytes = samples.bytes_of(target)
  bytes[wrong_byte else (target.size / 2)] ^= 1
  write_file("rack/{target.tablet}/{target.map}", bytes)
}

pub fn set_age(target: Target, age: Duration) {
  time = FileTime.of(Moment.from_ms(checkpoint().at) - age)
  file_details.set_times("rack/{target.tablet}/{target.map}", time, time)
}

// The name of the folder that holds a map's chunks.
pub fn chunk_key(target: Target) -> Text {
  codec.hex(sha256.sha256("{target.map}/{target.revision}/{target.size}/{target.sha256}"))
}

// Puts all of a map's chunks in the rack's own folder, with the right lengths and the wrong bytes.
pub fn leave_wrong_chunks(target: Target) {
  for chunk in 0..chunks.count(target.size) {
    write_file(
      "rack/.partial/{chunk_key(target)}/{chunk}",
      "x".repeat(chunks.span(target.size, chunk).length),
    )
  }
}

pub fn count_chunk_files() -> Int {
  main_host().edit_disk(disk => disk.files.count((path, _) => path.contains("/.partial/")))
}

// Returns the start of each chunk that's on the disk, which says what it's a chunk of.
pub fn saved_chunks() -> Set<Text> {
  main_host().edit_disk(disk => Set.of(disk.files.filter_map((path, bytes) => {
    if path.contains("/.partial/") and path.cut_last('/').1?.to_int() is not none {
      samples.heading(bytes)
    } else {
      none
    }
  })))
}

pub fn count_chunks_of(listed: Job) -> Int {
  saved_chunks()
    .count(heading => heading.starts_with("{listed.target.map} {listed.target.revision} "))
}

pub fn files_in_rack() -> Set<Text> {
  main_host().edit_disk(disk => Set.of(disk.files.keys().filter(path => path.starts_with("rack/"))))
}

// ## Running the command

// By default, the link carries 20 chunks a second.
pub fn start_on_link(
  listed: [Job],
  options: Str = "",
  link: Link = Link { chunk_time: 50ms },
) -> HostProcess {
  (Peers.jobs, Peers.link) = (listed, link)
  start_command("rack {options}")
}

const trickle_port = 8200

// A server whose every reply comes at a byte a second, for many hours.
pub const trickle_url = "http://127.0.0.1:{trickle_port}"

fn serve_trickles() {
  listener = net.listen("127.0.0.1", trickle_port) catch e { panic("can't listen: {e}") }
  tasks.workers(max_tasks: 4, () => listener.next_client(), trickle)
}

fn trickle(client: net.Conn) {
  {
    _ = client.next()
    client.add("HTTP/1.1 206 Partial Content\r\ncontent-length: 60000\r\n\r\n")
    while tasks.sleep(1s) is :woke { client.add(" ") }
  } catch _ {}  // The program has hung up.
}

pub fn with_depot(scene: fn()) {
  variables: [Str] = ["JOBS_URL={peer_address("jobs")}", "MAPS_URL={peer_address("maps")}"]
  scenarios.run(main.main, autostart: false, settings: variables, beside: serve_trickles, scene)
}
