import tasks
import ./chunk_files { Stock }
import ./chunks { chunk_size }
import ./jobs { Job, Target }
import ./samples

fn job(crew: Str, map: Str, size: Int = 100 * chunk_size, weight: Int = 1) -> Job {
  Job {
    target: Target { tablet: crew, map, revision: "r1", size, sha256: "0".repeat(64) },
    crew,
    weight,
  }
}

fn Schedule.list(edit self, listed: [Job]) { @set_list(jobs.parse(samples.job_list(listed))) }

fn schedule_of(listed: [Job]) -> Schedule {
  var schedule = Schedule(parallel: 4, max_attempts: 2)
  schedule.list(listed)
  schedule
}

fn success(step: Step) -> Outcome {
  match step.action {
    :inspect => :map_missing
    :search(_) => :found_chunks(Stock {})
    :fetch(_) => :saved_chunk(:rack)
    :publish(_) => :map_ready
  }
}

// Carries out steps until one is a fetch, and leaves that one running.
fn Schedule.start_fetch(edit self) -> Step? {
  loop {
    step = try @start_next(Clock.monotonic())
    if step.action is :fetch(_) { return step }
    @finish(step, success(step), Clock.monotonic())
  }
}

// Fetches up to this many chunks, one after another, and returns their maps' names run together.
fn Schedule.fetch(edit self, count: Int) -> Text {
  var maps = ""
  for _ in 0..count {
    step = @start_fetch() else break
    @finish(step, :saved_chunk(:rack), Clock.monotonic())
    maps.add(step.target.map)
  }

  maps
}

test "a crew's share doesn't grow with its number of jobs" {
  var schedule = schedule_of([job("north", "a"), job("north", "b"), job("south", "c", weight: 3)])
  maps = schedule.fetch(40)
  expect (maps.count("a"), maps.count("b"), maps.count("c")) == (10, 0, 30)
}

test "a crew that has finished leaves the connection to the others" {
  var schedule = schedule_of([job("north", "a", 2 * chunk_size), job("south", "b", 5 * chunk_size)])
  expect schedule.fetch(100) == "ababbbb" and schedule.is_finished()
}

test "reading the list again doesn't start the turns over" {
  listed = [job("north", "a"), job("south", "b", weight: 3)]
  var schedule = schedule_of(listed), maps = ""
  for _ in 0..40 {
    schedule.list(listed)
    maps.add(schedule.fetch(1))
  }

  expect maps.count("a") == 10
}

test "a new weight takes effect at once" {
  var schedule = schedule_of([job("north", "a"), job("south", "b")])
  expect schedule.fetch(4) == "abab"
  schedule.list([job("north", "a", weight: 4), job("south", "b")])
  expect schedule.fetch(40).count("a") == 32
}

test "a new revision waits for the old one's publishing, and isn't made ready by it" {
  first = job("north", "a", size: 1)
  var schedule = schedule_of([first])
  expect schedule.fetch(1) == "a"
  publish = schedule.start_next(Clock.monotonic()) else panic("the map is whole")

  schedule.list([Job { ..first, target: Target { ..first.target, revision: "r2" } }])
  expect not schedule.is_wanted(publish) and schedule.start_next(Clock.monotonic()) is none
  schedule.finish(publish, :map_ready, Clock.monotonic())
  expect schedule.start_fetch()?.target.revision == "r2"
}

fn emergency(map: Str, chunk_count: Int) -> Job {
  Job { ..job("north", map, chunk_count * chunk_size), is_emergency: true }
}

test "emergencies go first, in the order listed, and cost their crew nothing" {
  var schedule =
    schedule_of([job("north", "a"), job("south", "b"), emergency("X", 2), emergency("Y", 3)])
  expect schedule.fetch(9) == "XXYYYabab"
}

test "a light crew doesn't lose its turn to emergencies, however many cut in" {
  listed = [job("north", "a"), job("south", "b", weight: 50)]
  var schedule = schedule_of(listed)
  for _ in 0..3 {
    step = schedule.start_fetch() else panic("both crews are waiting")
    expect step.target.map == "a" and step.action == :fetch(0) and schedule.is_wanted(step)

    schedule.list(listed + [emergency("X", 1)])
    expect not schedule.is_wanted(step)
    schedule.finish(step, :interrupted, Clock.monotonic())
    expect schedule.fetch(1) == "X"
    schedule.list(listed)
  }

  expect schedule.fetch(4) == "abbb"
}

test "ordinary work waits through an emergency's retries, and resumes when it's given up on" {
  var schedule = schedule_of([job("north", "a"), emergency("X", 1)])
  for attempt in 1..=2 {
    step = schedule.start_fetch() else panic("the emergency is due")
    expect step.target.map == "X" and schedule.start_fetch() is none
    schedule.finish(step, :failed("down"), Clock.monotonic())
    if attempt == 1 { expect schedule.start_fetch() is none }
    _ = tasks.sleep(1s)
  }

  expect schedule.fetch(2) == "aa"
}

test "a failing job that becomes an emergency is tried at once" {
  var schedule = schedule_of([job("north", "X", chunk_size)])
  for _ in 0..each(1, 2) {
    _ = tasks.sleep(1s)
    schedule.finish(
      schedule.start_fetch() else panic("its wait is over"),
      :failed("down"),
      Clock.monotonic(),
    )
  }

  schedule.list([emergency("X", 1)])
  expect schedule.fetch(1) == "X"
}

test "the chunk that was cut off is free, and not the retry of one that failed beside it" {
  listed = [job("north", "a", chunk_size + 1), job("south", "b")]
  var schedule = schedule_of(listed)
  steps = List.filled_by(3, _ => schedule.start_fetch() else panic("both crews are waiting"))
  expect steps.map(step => step.target.map) == ["a", "b", "a"]
  outcomes: [Outcome] = [:failed("down"), :saved_chunk(:rack), :interrupted]
  for index, step in steps { schedule.finish(step, outcomes[index], Clock.monotonic()) }

  // North has paid one byte more than south, so its retry of a whole chunk comes second.
  _ = tasks.sleep(1s)
  expect schedule.fetch(4) == "baab"
}

test "a crew is charged for the chunk that it gets, even a short last one" {
  // North's ten maps have twenty chunks, but only ten bytes more than ten whole ones.
  small = List.filled_by(10, number => job("north", "n{number}", chunk_size + 1))
  var schedule = schedule_of(small + [job("south", "S")])
  maps = schedule.fetch(31)
  expect (maps.count("n"), maps.count("S")) == (20, 11)
}

// Some of a crew's requests succeed, and then a few in a row are lost.
data Spell { good: Good, lost: Lost }

type Good = Int where 1 <= it <= 30
type Lost = Int where 1 <= it <= 7
type Parallel = Int where 1 <= it <= 16

data Customer { weight: Weight, spells: List<Spell> }

// The crew's spells repeat for as long as it makes requests.
fn Customer.outcome_of(self, request: Int) -> Outcome {
  is_lost =
    @spells.flat_map(spell => List.filled(spell.good, false) + List.filled(spell.lost, true))
  if not is_lost.is_empty() and is_lost[request % is_lost.size] {
    :failed("lost")
  } else {
    :saved_chunk(:rack)
  }
}

test "while they have chunks to fetch, crews keep their shares through any scattered failures" (
  north: Customer,
  south: Customer,
  parallel: Parallel,
) {
  crews = [north, south]
  listed =
    List.filled_by(2, crew => job("{crew}", "map{crew}", 500 * chunk_size, crews[crew].weight))
  var schedule = Schedule(parallel, max_attempts: 1000), now = Clock.monotonic()
  schedule.list(listed)
  for _ in 0..2 * listed.size {
    look = schedule.start_next(now) else panic("each job looks at its tablet and at the rack")
    schedule.finish(look, success(look), now)
  }

  var running = Deque<Step>(), started = [0, 0], ended = [0, 0]
  for _ in 0..200 {
    while running.size < parallel {
      step = schedule.start_next(now) else break
      running.push_back(step)
      started[if step.target == listed[0].target { 0 } else { 1 }] += 1
    }

    due_to_north = F64(started.sum() * north.weight) / F64(north.weight + south.weight)
    expect (F64(started[0]) - due_to_north).abs() < 1.5

    now = now + 250ms
    oldest = running.pop_front() else continue
    crew = if oldest.target == listed[0].target { 0 } else { 1 }
    schedule.finish(oldest, crews[crew].outcome_of(ended[crew]), now)
    ended[crew] += 1
  }

  // It didn't keep the shares by leaving the connection idle.
  expect ended.sum() == 200
}

test "chunks that found the server busy go in the order of their turns, however they came back" {
  var schedule = Schedule(parallel: 12, max_attempts: 1)
  schedule.list([job("north", "a"), job("south", "b", weight: 2)])

  // The server has been busy once, and has seemed to recover.
  expect schedule.fill().size == 12 and schedule.note_busy()
  for step in copy schedule.running {
    schedule.note_arrival(step.edition)
    schedule.finish(step, :saved_chunk(:rack), Clock.monotonic())
  }

  turns = schedule.fill()
  expect turns.count("a") == 4
  for step in schedule.running.reversed() {
    expect schedule.note_busy()
    schedule.finish(step, :server_busy, Clock.monotonic())
  }

  expect schedule.fetch(24) == turns + turns
}

test "a refusal from before the server was known to be busy doesn't keep its turn" {
  var schedule = schedule_of([job("north", "a")])
  expect schedule.fill() == "aaaa" and schedule.note_busy()
  (outcome, expected) = each((Outcome.server_busy, "ba"), (Outcome.interrupted, "aa"))
  for step in copy schedule.running { schedule.finish(step, outcome, Clock.monotonic()) }
  schedule.list([job("north", "a"), job("south", "b")])
  expect schedule.fetch(2) == expected
}

test "a map that leaves the list and comes back is owed no turn" {
  listed = [job("north", "a"), job("south", "b")]
  var schedule = schedule_of(listed)
  step = schedule.start_fetch() else panic("both crews are waiting")
  schedule.finish(step, :interrupted, Clock.monotonic())

  has_left = each(false, true)
  if has_left { schedule.list([job("north", "c"), listed[1]]) }
  schedule.list(listed)
  expect schedule.fetch(2) == if has_left { "ba" } else { "ab" }
}

test "a busy server holds up no work on the disk" {
  var schedule = schedule_of([job("north", "a")])
  expect schedule.fill() == "aaaa" and schedule.note_busy()
  schedule.finish(schedule.running[3], :server_busy, Clock.monotonic())
  expect schedule.start_next(Clock.monotonic()) is none

  schedule.list([job("north", "a"), job("south", "b")])
  expect schedule.start_next(Clock.monotonic())?.action == :inspect
}

// ## Stalled maps

fn Schedule.time_out(edit self, step: Step) {
  :fetch(chunk) = step.action else panic("only a request can time out")
  @note_timeout(step.edition, chunk)
  @finish(step, :failed("no answer"), Clock.monotonic())
}

// Each of these maps has had one request time out.
fn stalled_schedule(parallel: Int, stalled: [Job]) -> Schedule {
  var schedule = Schedule(parallel, max_attempts: 20)
  for listed in stalled {
    schedule.list([listed])
    schedule.time_out(schedule.start_fetch() else panic("it's the only job"))
  }

  schedule
}

// Gives every free worker a fetch, and returns their maps' names run together.
fn Schedule.fill(edit self) -> Text {
  var maps = ""
  while @running.size < @throttle.parallel { maps.add((@start_fetch() else break).target.map) }
  maps
}

test "stalled maps together get half of the workers, rounded down, but at least one" {
  (parallel, expected) =
    each((1, "a"), (2, "ac"), (3, "acc"), (4, "aacc"), (5, "aaccc"), (7, "aaacccc"))
  stalled = [job("north", "a"), job("north", "b")]
  var schedule = stalled_schedule(parallel, stalled)
  schedule.list(stalled + [job("north", "c")])
  expect schedule.fill() == expected
}

test "a stalled emergency gets every worker, since paused maps can't use any" {
  var schedule = stalled_schedule(4, [emergency("X", 9)])
  schedule.list([job("south", "b"), emergency("X", 9)])
  expect schedule.fill() == "XXXX"
}

test "a stalled map that becomes an emergency is still stalled, but a new revision isn't" {
  var schedule = stalled_schedule(4, [job("north", "X", 9 * chunk_size)])
  (revision, expected) = each(("r1", "XXYY"), ("r2", "XXXX"))
  var urgent = emergency("X", 9)
  urgent.target.revision = revision
  schedule.list([urgent, emergency("Y", 9)])
  expect schedule.fill() == expected
}

test "a healthy emergency isn't kept from publishing by a stalled one" {
  var schedule = stalled_schedule(2, [emergency("X", 9)])
  schedule.list([emergency("X", 9), emergency("Y", 1)])
  expect schedule.fill() == "XY"
  schedule.finish(schedule.running[1], :saved_chunk(:rack), Clock.monotonic())
  expect schedule.start_next(Clock.monotonic())?.action == :publish(:chunks([:rack]))
}

test "a stalled map's chunks that were cut off wait like its others" {
  stalled = job("north", "a")
  var schedule = stalled_schedule(4, [stalled])
  expect schedule.fill() == "aaaa"
  for step in copy schedule.running { schedule.finish(step, :interrupted, Clock.monotonic()) }
  schedule.list([stalled, job("south", "b")])
  expect schedule.fill() == "aabb"
}

test "a crew doesn't get back the share that it lost while it was stalled" {
  stalled = job("north", "a")
  var schedule = stalled_schedule(2, [stalled])
  expect schedule.fill() == "aa"
  schedule.list([stalled, job("south", "b")])
  schedule.time_out(schedule.running[1])
  expect schedule.fetch(20) == "b".repeat(20)

  // South has yet to earn its last chunk, and then north wins the tie.
  schedule.note_arrival(stalled.target.edition())
  expect schedule.fetch(10) == "aababababa"
}
