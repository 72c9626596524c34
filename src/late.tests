// These tests run the whole command, while copies of a map turn up before its download has begun.
import file_details
import io
import server/scenarios { HostProcess, Peers, becomes_true, start_command, wait }
import ./depot {
  Depot, are_delivered, is_on_tablet, job_on, leave_wrong_chunks, put_on_tablet, with_depot,
}
import ./jobs { Job }
import ./samples

with scenarios
with Peers = Depot {}

// Returns once the rack has been searched for these jobs' maps, while they wait for another's end.
fn start_behind_elm(listed: [Job], elm_chunks: Int, options: Str = "") -> HostProcess {
  Peers.jobs = [job_on("t1", "elm", elm_chunks)] + listed
  preload = start_command("rack --attempts 1 {options}")
  expect becomes_true(1m, () => Peers.requests.size >= elm_chunks / 6)
  preload
}

test "a late tablet's own copy is used, for itself and for its twin" {
  with_depot(() => {
    Peers.fail_always(404, "oak", "r1")
    oak = each("t2 t4", "t4 t2", "t2").words().map(tablet => job_on(tablet, "oak", 40))
    preload = start_behind_elm(oak, 60, each("", "--prune"))
    put_on_tablet(job_on("t2", "oak", 40).target)
    expect preload.wait_for_exit(1m) == 0 and are_delivered()
    expect Peers.requests_for("oak").is_empty()

    // t2's file was left as it was.
    delivered = Peers.jobs.filter(each => each.target.tablet != "t2").sum(each => each.target.size)
    expect preload.stderr().ends_with("delivered {delivered} bytes\n")
  })
}

test "a copy is used if it replaces an old revision of the same size" {
  with_depot(() => {
    put_on_tablet(job_on("t3", "oak", 40).target)
    preload = start_behind_elm([job_on("t2", "oak", 40, "r2")], 60)
    put_on_tablet(job_on("t3", "oak", 40, "r2").target)
    expect preload.wait_for_exit(1m) == 0 and are_delivered()
    expect Peers.requests_for("oak").is_empty()
  })
}

// ## Any rack

type Holding = nothing | right_map | same_size | other_size

// How a file gets its new bytes. `cp -p` writes in place, and may leave the same time.
type Way = renamed | in_place | same_time

data Change { holding: Holding, way: Way }

// What a tablet has when the rack is searched, and what it's given while the download waits.
data Tablet { first: Holding, later: Change?, is_listed: Bool }

type Tablets = List<Tablet> where it.size <= 3
type Parallel = Int where 1 <= it <= 5

fn give(tablet: Str, change: Change) {
  path: Path = "rack/{tablet}/oak"
  bytes = samples.bytes_of(match change.holding {
    :nothing => return io.remove(path)
    :right_map => job_on(tablet, "oak").target
    :same_size => job_on(tablet, "oak", 3, "r0").target
    :other_size => job_on(tablet, "oak", 2, "r0").target
  })

  io.make_folders("rack/{tablet}")
  before = io.stat(path)
  if change.way is :renamed or before is none { return io.save(path, bytes) }
  file = io.open_to_write(path)
  file.write_at(0, bytes)
  file.resize(bytes.size)
  if change.way is :same_time and before is some(stat) {
    file_details.set_times(path, stat.modified, stat.modified)
  }
}

test "whatever the tablets held before, a map that's on one at its first turn isn't requested" (
  rack: Tablets,
  has_wrong_chunks: Bool,
  parallel: Parallel,
) {
  set_time_limit(120s)
  with_depot(() => {
    var listed = List<Job>(), is_in_rack = false
    for index, tablet in rack {
      if tablet.first is not :nothing {
        give("u{index}", Change { holding: tablet.first, way: :renamed })
      }

      if tablet.is_listed { listed.push(job_on("u{index}", "oak")) }
      is_in_rack = is_in_rack or tablet.first is :right_map or tablet.later?.holding == :right_map
    }

    listed.push(job_on("t2", "oak"))
    if has_wrong_chunks { leave_wrong_chunks(job_on("t2", "oak").target) }
    preload = start_behind_elm(listed, 12, "--parallel {parallel}")
    wait(500ms)
    for index, tablet in rack {
      // A job that's ready keeps its map.
      is_ready = tablet.is_listed and is_on_tablet(job_on("u{index}", "oak").target)
      if tablet.later is some(change) and not is_ready { give("u{index}", change) }
    }

    expect preload.wait_for_exit(1m) == 0 and are_delivered()
    expect Peers.requests_for("oak").size == if is_in_rack { 0 } else { 3 }
  })
}

test "a wrong file that never stops changing doesn't hold up the download" {
  with_depot(() => {
    give("t3", Change { holding: :same_size, way: :renamed })
    preload = start_behind_elm([job_on("t2", "oak")], 6)
    for _ in 0..2000 {
      give("t3", Change { holding: :same_size, way: :in_place })
      if preload.exit_code() is not none { break }
      wait(2ms)
    }

    expect preload.exit_code() == 0 and are_delivered()
  })
}
