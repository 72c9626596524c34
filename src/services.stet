// The two web services. README.md describes what they have to answer. Nothing here retries.
import web
import ./chunks
import ./jobs { JobList, Target }

// A request went wrong, and may go right another time.
pub data RequestFailed { reason: Text, is_timeout: Bool = false, is_busy: Bool = false }

RequestFailed is Shown {
  fn text(self) -> Text { @reason }
}

// A reply that keeps trickling in counts as stalled after this many times the limit on silence.
const timeouts_per_request = 20

type Service { api: web.Client, timeout: Duration }

fn service_at(url: Url, timeout: Duration) -> Service {
  Service { api: web.Client { site: web.site(url), timeout }, timeout }
}

// The timeout limits each silence and not the whole reply, which may rightly be slow.
fn Service.get(self, path: Url, request: web.Request) -> web.Response {
  var call = @api.open(path, request, time_limit: @timeout * timeouts_per_request)
  var body = List<u8>(), piece = List<u8>()
  while call.next(edit piece) { body.extend(piece) }
  web.Response { ..call.response, body }
}

fn failure_of(result: web.SendResult) -> RequestFailed {
  is_busy = result.status() is some(429 | 503)
  RequestFailed { reason: result.describe(), is_timeout: is_timeout(result), is_busy }
}

// Time can run out while connecting, while waiting for the reply, or in the middle of it.
fn is_timeout(result: web.SendResult) -> Bool {
  match result {
    :timed_out => true
    :not_sent(cause) => cause is :timed_out
    :truncated(_, cause) => cause is :timed_out | :stalled | :out_of_time
    :response(_) | :too_large(_, _) | :invalid(_) | :lost(_) | :canceled(_) => false
  }
}

pub type JobService {
  service: Service,
  etag: Text? = none,  // of the last list that was read
}

pub fn JobService.new(url: Url, timeout: Duration) -> JobService {
  JobService { service: service_at(url, timeout) }
}

// Returns none if the list hasn't changed, so that asking often costs the connection very little.
pub fn JobService.changed_list(edit self) -> JobList? {
  headers: [(Str, Str)] = if @etag is some(etag) { [("if-none-match", etag)] } else { [] }
  response = @service.get("/jobs", web.Request { headers }) catch result {
    if result.status() == 304 and @etag is not none { return none }
    fail failure_of(result)
  }

  list = jobs.parse(response.body) catch e {
    fail RequestFailed { reason: "it isn't a job list: {e}" }
  }

  @etag = response.header("etag")
  list
}

pub type MapService { service: Service }

pub fn MapService.new(url: Url, timeout: Duration) -> MapService {
  MapService { service: service_at(url, timeout) }
}

pub fn MapService.chunk(self, target: Target, chunk: Int) -> List<u8> {
  claim if succeeds { result.size == chunks.span(target.size, chunk).length }

  span = chunks.span(target.size, chunk)
  range = "{span.offset}-{span.offset + span.length - 1}"
  request = web.Request { headers: [("range", "bytes={range}")], max_body: chunks.chunk_size }
  response = @service.get("/maps/{target.map}/{target.revision}", request) catch result {
    fail failure_of(result)
  }

  is_as_asked = response.status == 206
    and response.header("content-range") == "bytes {range}/{target.size}"
    and response.body.size == span.length
  if not is_as_asked {
    fail RequestFailed { reason: "the reply isn't the range that was asked for" }
  }

  response.body
}
