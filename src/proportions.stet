// The proof that the steps which the schedule starts follow the crews' weights. None of it runs.
part of schedule

// Everything that can be done to a schedule.
pub type Event =
  | start(now: MonotonicTime)
  | arrival(Edition)
  | timeout(Edition, chunk: Int)
  | busy
  | finish(step: Step, outcome: Outcome, now: MonotonicTime)
  | set_list(JobList)

pub data Crew { name: Text, weight: Weight }

spec fn Crew.is_in(self, list: JobList) -> Bool {
  (any job in list.jobs { job.crew == @name })
    and every job in list.jobs { job.crew != @name or job.weight == @weight }
}

// What the crew has had in all, by the schedule's reckoning: its earnings, and its lead over them.
spec fn Crew.total(self, schedule: Schedule) -> Int {
  schedule.rounds.count * @weight + (schedule.crews.get(@name)?.lead else 0)
}

// Take any stretch of events, however long, in which two crews stay listed with the same weights,
// and both are waiting whenever a worker asks for a step. Steps may fail or be cut off, emergencies
// may cut in, the server may be busy, and other crews may come and go. Each of the two gets its
// weight times the same number of rounds, to within 76 KB, not counting the fetches that `cost`
// says are free.
pub fn steps_follow_weights(
  take schedule: Schedule,
  stretch: [Event],
  a: Crew,
  b: Crew,
) -> ProofOnly<Bool> {
  proved require schedule.crews.get(a.name)?.weight == a.weight
  proved require schedule.crews.get(b.name)?.weight == b.weight
  proved require every event in stretch {
    if event is :set_list(list) { a.is_in(list) and b.is_in(list) }
  }

  claim result

  spec first = schedule
  spec var bytes_a = 0
  spec var bytes_b = 0
  spec var are_waiting = true
  for event in stretch {
    invariant schedule.crews.get(a.name)?.weight == a.weight
    invariant schedule.crews.get(b.name)?.weight == b.weight
    invariant if are_waiting { bytes_a == a.total(schedule) - a.total(first) }
    invariant if are_waiting { bytes_b == b.total(schedule) - b.total(first) }

    match event {
      :start(now) => {
        spec prior = schedule
        spec are_waiting =
          are_waiting and prior.is_waiting(a.name, now) and prior.is_waiting(b.name, now)
        step = schedule.start_next(now) else continue
        spec bytes_a += prior.cost(step, a.name)
        spec bytes_b += prior.cost(step, b.name)
      }
      :arrival(edition) => schedule.note_arrival(edition)
      :timeout(edition, chunk) => schedule.note_timeout(edition, chunk)
      :busy => _ = schedule.note_busy()
      :finish(step, outcome, now) => schedule.finish(step, outcome, now)
      :set_list(list) => schedule.set_list(list)
    }
  }

  spec rounds = schedule.rounds.count - first.rounds.count
  proof_only(
    if are_waiting {
      (bytes_a - rounds * a.weight).abs() < 76_000 and (bytes_b - rounds * b.weight).abs() < 76_000
    }
  )
}
