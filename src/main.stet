// preload RACK
//
// Downloads the maps that the job service lists into a folder for each tablet. JOBS_URL and
// MAPS_URL say where the two services are.
import cli
import client
import error
import io
import settings
import ./chunks
import ./jobs { Target }
import ./rack { Rack }
import ./services { JobService, MapService }

// Downloads tomorrow's site maps for the crews' tablets. Set JOBS_URL and MAPS_URL to the two
// services' addresses.
data Options {
  rack: cli.File,         // the folder that holds a folder for each tablet
  timeout: Period = 30s,  // how long a request may be silent before it counts as stalled
}

type Period = Duration where it > 0s, "must be longer than 0s"

Options is cli.Cli { rack as "RACK" }

table Ending     | exit_code: u8 {
  all_ready      | 0
  some_not_ready | 1
  cannot_start   | 2
  no_job_list    | 3
}

fn connect(timeout: Duration) -> (JobService, MapService) {
  jobs_url = settings.url("JOBS_URL") else fail error.bad_request("JOBS_URL isn't set")
  maps_url = settings.url("MAPS_URL") else fail error.bad_request("MAPS_URL isn't set")
  (JobService(jobs_url, timeout), MapService(maps_url, timeout))
}

fn download(maps: MapService, tablets: Rack, target: Target) {
  :chunks(saved) = tablets.inspect(target) else return
  for chunk in 0..chunks.count(target.size) {
    if not saved.has(chunk) { tablets.save_chunk(target, chunk, maps.chunk(target, chunk)) }
  }

  tablets.publish(target)
  tablets.discard_chunks(target)
}

fn run(options: Options) -> u8 {
  (job_service, maps) = connect(options.timeout) catch e {
    return io.report(Ending.cannot_start.exit_code, "preload: {e}")
  }

  list = job_service.list() catch e {
    return io.report(Ending.no_job_list.exit_code, "preload: can't get the job list: {e}")
  }

  var ending = if list.refusals.is_empty() { Ending.all_ready } else { Ending.some_not_ready }
  for job in list.jobs {
    download(maps, rack.at(options.rack.path()), job.target) catch _ {
      Console.print("not ready  {job.target.label()}")
      ending = :some_not_ready
      continue
    }

    Console.print("ready      {job.target.label()}")
  }

  for refusal in list.refusals { Console.print("refused    {refusal}") }
  ending.exit_code
}

fn main() -> u8 {
  options = cli.read<Options>("preload") catch e { return cli.report(e) }

  // Each failed request is reported with its map's name, so the client needn't log it too.
  with Http = client.new_pool(quiet: true) { run(options) }
}
