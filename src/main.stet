// preload RACK
//
// Downloads the maps that the job service lists into a folder for each tablet. JOBS_URL and
// MAPS_URL say where the two services are.
import cli
import client
import error
import io
import settings
import sockets
import system
import tasks
import ./actions
import ./chunk_files
import ./clearing
import ./delivery { Delivery }
import ./expiry
import ./keeping
import ./pruning
import ./publishing
import ./rack { Rack }
import ./services { JobService, MapService }
import ./sightings
import ./traffic { Totals, Traffic }
import ./workers

// Nothing is renamed into a tablet's folder without being checked, and no chunk is asked for unless
// the schedule has chosen it.
claim never uses io.rename except [publishing.publish]
claim never uses MapService.chunk except [actions.attempt]
claim never uses actions.attempt except [workers.work]

// Of the three functions that make folders, only `make_chunk_folder` can make a tablet's. The
// others make the rack itself and the folder of kept files.
claim never uses io.make_folders except [
  Rack.lock,
  sightings.make_chunk_folder,
  keeping.make_kept_folder,
]

// A whole folder of chunks is only removed if its map is damaged or finished, or it has expired.
claim never uses io.remove_tree except [chunk_files.discard_chunks, expiry.discard_if_expired]

// Single files are removed in three places. `publish` removes its draft, `take_off` a tablet's
// file, and `remove_kept` a kept one. The first two also undo their own saving of a file that was
// to go, which removes the chunks or the kept file that they've just added.
claim never uses io.remove except [publishing.publish, clearing.take_off, keeping.remove_kept]

// Files are only taken off the tablets that --prune has found due.
claim never uses clearing.take_off except [clearing.clear]
claim never uses clearing.clear except [pruning.clear_due_tablets]

// Downloads tomorrow's site maps for the crews' tablets. Set JOBS_URL and MAPS_URL to the two
// services' addresses.
data Options {
  rack: cli.File,         // the folder that holds a folder for each tablet
  parallel: Workers = 4,  // how many chunks to fetch at once
  poll: Period = 5s,      // how often to look for new jobs
  timeout: Period = 30s,  // how long a request may be silent before it counts as stalled
  attempts: Count = 20,   // give up once one request has failed this many times in a row
  prune: Bool,            // clear the files that no job names off each tablet that has a job
}

type Count = Int where it >= 1

// Every worker takes memory from the start, so a mistyped number could use it all.
type Workers = Int where 1 <= it <= 1000

type Period = Duration where it > 0s, "must be longer than 0s"

Options is cli.Cli { rack as "RACK" }

table Ending     | exit_code: u8 {
  all_ready      | 0
  some_not_ready | 1
  cannot_start   | 2
  no_job_list    | 3
}

// After a signal, the chunks that have arrived get this long to reach the disk.
const time_to_stop = 30s

fn connect(timeout: Duration) -> (JobService, MapService) {
  jobs_url = settings.url("JOBS_URL") else fail error.bad_request("JOBS_URL isn't set")
  maps_url = settings.url("MAPS_URL") else fail error.bad_request("MAPS_URL isn't set")
  (JobService(jobs_url, timeout), MapService(maps_url, timeout))
}

fn report_line(each: Delivery) -> Text {
  claim result.starts_with("ready") == (each.phase is :ready)

  label = each.job.target.label()
  match each.phase {
    :ready => "ready      {label}"
    :given_up(reason) => "not ready  {label}: {reason}"
    :unchecked | :lacking => "not ready  {label}: it's unfinished"
  }
}

fn run(options: Options) -> u8 {
  // Success means that the list was read, and that every job on it is ready.
  claim if result == 0 {
    any workers.run(_, _, _, _) returned ended {
      ended.1 is none
        and ended.0.refusals.is_empty()
        and every each in ended.0.deliveries { each.phase is :ready }
    }
  }

  (job_service, maps) = connect(options.timeout) catch e {
    return io.report(Ending.cannot_start.exit_code, "preload: {e}")
  }

  rack = Rack(options.rack.path())
  _lock = rack.lock() catch e {
    message: LogLine = if e.reason is :busy { "another run is using this rack" } else { "{e}" }
    return io.report(Ending.cannot_start.exit_code, "preload: {message}")
  }

  limits = workers.Limits {
    parallel: options.parallel,
    poll: options.poll,
    max_attempts: options.attempts,
    is_pruning: options.prune,
  }

  (report, no_list) = workers.run(job_service, maps, rack, limits)
  for each in report.deliveries { Console.print(report_line(each)) }
  for refusal in report.refusals { Console.print("refused    {refusal}") }

  is_list_whole = no_list is none and report.refusals.is_empty() and not tasks.is_canceled()
  if is_list_whole and report.deliveries.is_empty() { Log.line("preload: the job list is empty") }
  as_cleanup(() => expiry.tidy(rack, report.deliveries, is_list_whole))
  if no_list is some(problem) {
    reason = system.unquoted_line(problem.reason)
    return io.report(Ending.no_job_list.exit_code, "preload: can't get the job list: {reason}")
  }

  is_all_ready = report.refusals.is_empty() and report.deliveries.all(each => each.phase is :ready)
  if is_all_ready { Ending.all_ready.exit_code } else { Ending.some_not_ready.exit_code }
}

fn main() -> u8 {
  options = cli.read<Options>("preload") catch e { return cli.report(e) }

  // Each failed request is reported with its map's name, so the client needn't log it too.
  with Http = client.new_pool(quiet: true), Traffic = Totals() {
    (exit_code, received) =
      sockets.until_signal([:int, :term, :hup], time_to_stop, () => run(options))
    if Traffic.summary() is some(summary) { Log.line("preload: {summary}") }
    if received is some(signal) { Signals.exit_with_signal(signal) }
    exit_code
  }
}
