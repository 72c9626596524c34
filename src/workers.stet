// Carries out the schedule's steps, several at a time.
import io
import semaphore { Semaphore }
import tasks
import ./checking { has_map }
import ./chunk_files
import ./following { NoList, follow_job_list }
import ./keeping
import ./last_check { final_report }
import ./logging { log }
import ./pruning { Clearing, Plan, Pruning }
import ./publishing { publish }
import ./rack { Rack, Shelf }
import ./schedule { Report, Schedule }
import ./searches { Looking, Searches }
import ./services { JobService, MapService }
import ./shared_work { Work, changed }
import ./sightings
import ./steps { Outcome, Step }
import ./traffic { Traffic }

pub data Limits { parallel: Int, poll: Duration, max_attempts: Int, is_pruning: Bool }

// Returns once every job is ready or given up on, or soon after a cancel.
pub fn run(
  take job_service: JobService,
  maps: MapService,
  rack: Rack,
  limits: Limits,
) -> (Report, NoList?) {
  claim last final_report returned report and identical(result.0, report)
  claim last follow_job_list returned ending and result.1 == ending

  with Work = Schedule(limits.parallel, limits.max_attempts),
      Pruning = Plan(limits.is_pruning),
      Clearing = Semaphore(1),
      Looking = Semaphore(1) {
    no_list = tasks.cancel_when(
      () => follow_job_list(edit job_service, rack, limits.poll, limits.max_attempts),
      () => tasks.each_index(limits.parallel, _ => work(maps, rack)),
    )

    // A tablet's jobs may have left the list while an emergency kept it from being cleared.
    _ = pruning.clear_if_due(none, rack)
    (final_report(rack), no_list)
  }
}

fn work(maps: MapService, rack: Rack) {
  // The schedule is told just what became of the step that it chose.
  claim before attempt(step, _, _) { last Work.start_next returned chosen and chosen == step }
  claim before Work.finish(step, outcome, _) {
    last attempt(tried, _, _) returned ended and tried == step and identical(ended, outcome)
  }

  while not tasks.is_canceled() {
    now = Clock.monotonic()
    step = Work.start_next(now) else {
      _ = changed.wait(Work.time_to_next_retry(now))
      continue
    }

    outcome = tasks.cancel_when(
      () => attempt(step, maps, rack),
      () => {
        _ = changed.wait_until(forever, () => not Work.is_wanted(step))
      },
    )
    Work.finish(step, outcome, Clock.monotonic())
    changed.wake_all()
    if describe(outcome) is some(news) { log("{step.target.label()}: {news}") }
  }
}

fn describe(outcome: Outcome) -> Str? {
  match outcome {
    :map_missing | :found_copy(_) | :found_chunks(_) | :new_chunks => none
    :saved_chunk(_) | :interrupted | :turned_away => none
    :map_ready => "ready"
    :damaged => "its chunks don't match its checksum"
    :bad_copy => "another tablet's file couldn't be copied"
    :lost_chunks(_) => "some of its saved chunks can't be found any more"
    :failed(reason) => reason
  }
}

fn attempt(step: Step, maps: MapService, rack: Rack) -> Outcome {
  // A step only succeeds on the disk's own word, about this very map and chunk.
  claim if result is :map_ready {
    publish(_, step.target, _, _) returned _ or has_map(_, step.target) returned true
  }

  claim if result is :saved_chunk(shelf) {
    step.action is :fetch(chunk)
      and chunk_files.save_chunk(_, shelf, step.edition, chunk, _) returned _
  }

  // It asks for no chunk but the step's own, and only once.
  claim before MapService.chunk(_, target, chunk) {
    target == step.target and step.action == :fetch(chunk)
  }

  claim MapService.chunk.calls.size <= 1

  carry_out(step, maps, rack) catch e {
    outcome: Outcome = match e {
      publishing.Damaged(_) => :damaged
      publishing.BadCopy(_) => :bad_copy
      publishing.Lost(lost) => :lost_chunks(lost.chunks)
      services.RequestFailed(failure) => :failed(failure.reason)
      io.Error(failure) => :failed(failure.unquoted())
    }

    // Once a step is cut off, files and servers can seem to fail when nothing is wrong with them.
    if outcome is not :damaged and tasks.is_canceled() { Outcome.interrupted } else { outcome }
  }
}

fn carry_out(step: Step, maps: MapService, rack: Rack) -> Outcome {
  claim before publish(_, target, _, _) {
    last pruning.clear_if_due(own, _) returned true and own == target.tablet
  }

  if step.action is :inspect { sightings.note_tablet(rack, step.target.tablet) }

  // A job doesn't even look at its tablet before that's cleared, or what it found might then go.
  // And a tablet that was missing then may be here by the time that its map is.
  needs_room = step.action is :inspect | :publish(_)
  if needs_room and not pruning.clear_if_due(step.target.tablet, rack) { return :interrupted }

  match step.action {
    :inspect => if not has_map(rack, step.target) { return :map_missing }
    :search(passed_over) => return searches.search(step, passed_over, rack)
    :fetch(chunk) => {
      if Work.is_yet_to_begin(step.edition) and searches.last_look(step, rack) is some(news) {
        return news
      }

      bytes = maps.chunk(step.target, chunk) catch failure {
        if failure.is_timeout { Work.note_timeout(step.edition, chunk) }
        if not (failure.is_busy and Work.note_busy()) { fail failure }
        return if Work.keeps_turn(step.edition, chunk) { :interrupted } else { :turned_away }
      }

      Work.note_arrival(step.edition)
      Traffic.note_chunk(bytes.size)

      // A chunk that has arrived is saved, even if the step has just been cut off.
      return :saved_chunk(tasks.uncanceled(forever, () => save_chunk(step, chunk, bytes, rack)))
    }
    :publish(source) => {
      // A copy that came late may be on this very tablet.
      if source is :chunks(_) or not has_map(rack, step.target) {
        keeping.with_room(rack, :tablet(step.target.tablet), () => {
          publish(rack, step.target, source, Work.other_revisions(step.target))
        })

        Traffic.note_delivery(step.target.size)
      }

      // If the tablet has been missed until now, it's too late to clear it.
      Pruning.note_cleared([step.target.tablet], Set())
    }
  }

  clean_up(step, rack)
  :map_ready
}

fn clean_up(step: Step, rack: Rack) {
  // No twin loses a chunk because another has got the map.
  claim before chunk_files.discard_chunks(_, edition) {
    last Work.are_twins_ready(asked) returned true and asked == step and edition == step.edition
  }

  // A map that was there already seldom has chunks, and any on other tablets go when the run ends.
  has_chunks = step.action is :publish(_) or chunk_files.has_own_chunks(rack, step.target)
  if has_chunks and Work.are_twins_ready(step) {
    Searches.forget_new_chunks(step.edition)
    tasks.uncanceled(forever, () => chunk_files.discard_chunks(rack, step.edition))
  }
}

fn save_chunk(step: Step, chunk: Int, bytes: [u8], rack: Rack) -> Shelf {
  chunk_files.on_first_shelf(
    () => Work.tablets_waiting_for(step.edition),
    shelf => {
      chunk_files.save_chunk(rack, shelf, step.edition, chunk, bytes)
      shelf
    },
  )
}
