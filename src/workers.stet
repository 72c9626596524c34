// Carries out the schedule's steps, several at a time.
import io
import semaphore { Semaphore }
import tasks
import ./checking { has_map }
import ./chunk_files
import ./clearing
import ./jobs { Target }
import ./keeping
import ./logging { log }
import ./pruning { Plan, Pruning }
import ./publishing { publish }
import ./rack { Rack, Shelf }
import ./retries
import ./schedule { Report, Schedule }
import ./searches { Looking, Searches }
import ./services { JobService, MapService }
import ./shared_work { Work, changed }
import ./sightings
import ./steps { Outcome, Step }
import ./traffic { Traffic }

// One worker at a time clears tablets.
shared port Clearing = Semaphore

pub data Limits { parallel: Int, poll: Duration, max_attempts: Int, is_pruning: Bool }

// The run ended without a fresh job list, for this reason.
pub data NoList { reason: Text }

// Returns once every job is ready or given up on, or soon after a cancel.
pub fn run(
  take job_service: JobService,
  maps: MapService,
  tablets: Rack,
  limits: Limits,
) -> (Report, NoList?) {
  claim last final_report returned report and identical(result.0, report)
  claim last follow_job_list returned ending and result.1 == ending

  with Work = Schedule(limits.parallel, limits.max_attempts),
      Pruning = Plan(limits.is_pruning),
      Clearing = Semaphore(1),
      Looking = Semaphore(1) {
    no_list = tasks.cancel_when(
      () => follow_job_list(edit job_service, tablets, limits),
      () => tasks.each_index(limits.parallel, _ => work(maps, tablets)),
    )

    // A tablet's jobs may have left the list while an emergency kept it from being cleared.
    _ = make_room(none, tablets)
    (final_report(tablets), no_list)
  }
}

const not_found = "can't be found any more"

// A map that was ready hours ago may not be now.
fn final_report(tablets: Rack) -> Report {
  // It can take a job's readiness away, but never grant it.
  claim last Work.report returned reported
    and result.refusals == reported.refusals
    and result.deliveries.size == reported.deliveries.size
    and every position, each in result.deliveries {
      if each.phase is :ready { identical(each, reported.deliveries[position]) }
    }

  // Whatever happened earlier, a map is only reported as ready if it passes its checksum now.
  claim every each in result.deliveries {
    if each.phase is :ready { has_map(_, each.job.target) returned true }
  }

  var report = Work.report()
  for edit each in report.deliveries {
    if each.phase is :ready and look_again(each.job.target, tablets) is some(problem) {
      each.lose_map(problem)
    }
  }

  // Reading all those maps takes long enough for a tablet to leave.
  names = Set.of(report.deliveries.map(each => each.job.target.tablet))
  gone = names.filter(name => as_cleanup(() => sightings.is_known_missing(tablets, name)))
  for edit each in report.deliveries {
    if each.phase is :ready and gone.has(each.job.target.tablet) { each.lose_map(not_found) }
  }

  report
}

// Says what's wrong with a delivered map, if anything. After a stop, all the maps share the five
// seconds that cleanups get.
fn look_again(target: Target, tablets: Rack) -> Text? {
  is_there = as_cleanup(() => has_map(tablets, target)) catch e {
    return if e.reason is :canceled {
      "the run was stopped before its last check"
    } else {
      "can't be checked any more: {e.unquoted()}"
    }
  }

  if is_there { none } else { not_found }
}

// The run always ends with a reading of the list, so that a late job or revision isn't missed.
// While the service is down, work on the last list goes on.
fn follow_job_list(edit job_service: JobService, tablets: Rack, limits: Limits) -> NoList? {
  var failures = 0, logged = Set<Text>()
  while not tasks.is_canceled() {
    // If the rack can't be listed, the jobs' own steps say so.
    _ = sightings.take_roll_call(tablets) catch _ { [] }
    changed_list = job_service.changed_list() catch failure {
      if tasks.is_canceled() { break }
      failures += 1
      if failures >= limits.max_attempts and Work.is_finished() {
        return NoList { reason: failure.reason }
      }

      log("the job list: {failure.reason}")
      _ = tasks.sleep(retries.wait_after(failures))
      continue
    }

    failures = 0
    if changed_list is some(list) {
      // A refused job may be an emergency, so the dispatcher hears of it now and not just at the
      // end.
      for refusal in list.refusals {
        if logged.add(refusal) { log("refused {refusal}") }
      }

      if not Pruning.note_list(list) {
        log("preload: nothing was pruned, because a job was refused")
      }

      Work.set_list(list)
      changed.wake_all()
    }

    if Work.is_finished() { break }
    _ = changed.wait_until(limits.poll, () => Work.is_finished())
  }

  none
}

fn work(maps: MapService, tablets: Rack) {
  // The schedule is told just what became of the step that it chose.
  claim before attempt(step, _, _) { last Work.start_next returned chosen and chosen == step }
  claim before Work.finish(step, outcome, _) {
    last attempt(tried, _, _) returned ended and tried == step and identical(ended, outcome)
  }

  while not tasks.is_canceled() {
    now = Clock.monotonic()
    step = Work.start_next(now) else {
      _ = changed.wait(Work.time_to_next_retry(now))
      continue
    }

    outcome = tasks.cancel_when(
      () => attempt(step, maps, tablets),
      () => {
        _ = changed.wait_until(forever, () => not Work.is_wanted(step))
      },
    )
    Work.finish(step, outcome, Clock.monotonic())
    changed.wake_all()
    if describe(outcome) is some(news) { log("{step.target.label()}: {news}") }
  }
}

fn describe(outcome: Outcome) -> Str? {
  match outcome {
    :map_missing | :found_copy(_) | :found_chunks(_) | :new_chunks => none
    :saved_chunk(_) | :interrupted | :turned_away => none
    :map_ready => "ready"
    :damaged => "its chunks don't match its checksum"
    :bad_copy => "another tablet's file couldn't be copied"
    :lost_chunks(_) => "some of its saved chunks can't be found any more"
    :failed(reason) => reason
  }
}

fn attempt(step: Step, maps: MapService, tablets: Rack) -> Outcome {
  // A step only succeeds on the disk's own word, about this very map and chunk.
  claim if result is :map_ready {
    publish(_, step.target, _, _) returned _ or has_map(_, step.target) returned true
  }

  claim if result is :saved_chunk(shelf) {
    step.action is :fetch(chunk)
      and chunk_files.save_chunk(_, shelf, step.edition, chunk, _) returned _
  }

  // It asks for no chunk but the step's own, and only once.
  claim before MapService.chunk(_, target, chunk) {
    target == step.target and step.action == :fetch(chunk)
  }

  claim MapService.chunk.calls.size <= 1

  carry_out(step, maps, tablets) catch e {
    outcome: Outcome = match e {
      publishing.Damaged(_) => :damaged
      publishing.BadCopy(_) => :bad_copy
      publishing.Lost(lost) => :lost_chunks(lost.chunks)
      services.RequestFailed(failure) => :failed(failure.reason)
      io.Error(failure) => :failed(failure.unquoted())
    }

    // Once a step is cut off, files and servers can seem to fail when nothing is wrong with them.
    if outcome is not :damaged and tasks.is_canceled() { Outcome.interrupted } else { outcome }
  }
}

fn carry_out(step: Step, maps: MapService, tablets: Rack) -> Outcome {
  claim before publish(_, target, _, _) {
    last make_room(own, _) returned true and own == target.tablet
  }

  if step.action is :inspect { sightings.note_tablet(tablets, step.target.tablet) }

  // A job doesn't even look at its tablet before that's cleared, or what it found might then go.
  // And a tablet that was missing then may be here by the time that its map is.
  needs_room = step.action is :inspect | :publish(_)
  if needs_room and not make_room(step.target.tablet, tablets) { return :interrupted }

  match step.action {
    :inspect => if not has_map(tablets, step.target) { return :map_missing }
    :search(passed_over) => return searches.search(step, passed_over, tablets)
    :fetch(chunk) => {
      if Work.is_yet_to_begin(step.edition) and searches.last_look(step, tablets) is some(news) {
        return news
      }

      bytes = maps.chunk(step.target, chunk) catch failure {
        if failure.is_timeout { Work.note_timeout(step.edition, chunk) }
        if not (failure.is_busy and Work.note_busy()) { fail failure }
        return if Work.keeps_turn(step.edition, chunk) { :interrupted } else { :turned_away }
      }

      Work.note_arrival(step.edition)
      Traffic.note_chunk(bytes.size)

      // A chunk that has arrived is saved, even if the step has just been cut off.
      return :saved_chunk(tasks.uncanceled(forever, () => save_chunk(step, chunk, bytes, tablets)))
    }
    :publish(source) => {
      // A copy that came late may be on this very tablet.
      if source is :chunks(_) or not has_map(tablets, step.target) {
        keeping.with_room(tablets, :tablet(step.target.tablet), () => {
          publish(tablets, step.target, source, Work.other_revisions(step.target))
        })

        Traffic.note_delivery(step.target.size)
      }

      // If the tablet has been missed until now, it's too late to clear it.
      Pruning.note_cleared([step.target.tablet], Set())
    }
  }

  clean_up(step, tablets)
  :map_ready
}

// Clears the tablets that are due for it. Returns false if that was cut off.
fn make_room(own: Text?, tablets: Rack) -> Bool {
  if Pruning.is_done() or Pruning.due(own, Work.urgent_tablets()).is_empty() { return true }
  semaphore.with_permit(Clearing, () => clear_due_tablets(own, tablets)) catch _ { return false }
  true
}

fn clear_due_tablets(own: Text?, tablets: Rack) {
  claim before clearing.clear(_, cleared, spared) {
    last Pruning.due returned chosen
      and cleared == chosen
      and last Pruning.first_targets returned first
      and every target in first { spared.has(target) }
  }

  // Another worker may have seen to them during the wait.
  due = Pruning.due(own, Work.urgent_tablets())
  if due.is_empty() { return }

  // This may have been put off for a while, so what the list wants by now is spared too.
  listed = Pruning.first_targets() + Work.targets()

  // The step isn't cut off if its own job becomes an emergency, but the other tablets have to wait.
  missed = tasks.cancel_when(
    () => clearing.clear(tablets, due, listed),
    () => {
      _ = changed.wait_until(forever, () => {
        urgent = Work.urgent_tablets()
        due.any(tablet => pruning.is_paused(tablet, urgent))
      })
    },
  )
  Pruning.note_cleared(due, missed)
}

fn clean_up(step: Step, tablets: Rack) {
  // No twin loses a chunk because another has got the map.
  claim before chunk_files.discard_chunks(_, edition) {
    last Work.are_twins_ready(asked) returned true and asked == step and edition == step.edition
  }

  // A map that was there already seldom has chunks, and any on other tablets go when the run ends.
  has_chunks = step.action is :publish(_) or chunk_files.has_own_chunks(tablets, step.target)
  if has_chunks and Work.are_twins_ready(step) {
    Searches.forget_new_chunks(step.edition)
    tasks.uncanceled(forever, () => chunk_files.discard_chunks(tablets, step.edition))
  }
}

fn save_chunk(step: Step, chunk: Int, bytes: [u8], tablets: Rack) -> Shelf {
  chunk_files.on_first_shelf(
    () => Work.tablets_waiting_for(step.edition),
    shelf => {
      chunk_files.save_chunk(tablets, shelf, step.edition, chunk, bytes)
      shelf
    },
  )
}
