// Runs the workers, each of which asks the schedule for one step after another.
import semaphore { Semaphore }
import tasks
import ./actions { attempt }
import ./following { NoList, follow_job_list }
import ./last_check { final_report }
import ./logging { log }
import ./pruning { Clearing, Plan, Pruning }
import ./rack { Rack }
import ./schedule { Report, Schedule }
import ./searches { Looking }
import ./services { JobService, MapService }
import ./shared_work { Work, changed }
import ./steps { Outcome }

pub data Limits { parallel: Int, poll: Duration, max_attempts: Int, is_pruning: Bool }

// Returns once every job is ready or given up on, or soon after a cancel.
pub fn run(
  take job_service: JobService,
  maps: MapService,
  rack: Rack,
  limits: Limits,
) -> (Report, NoList?) {
  claim last final_report returned report and identical(result.0, report)
  claim last follow_job_list returned ending and result.1 == ending

  with Work = Schedule(limits.parallel, limits.max_attempts),
      Pruning = Plan(limits.is_pruning),
      Clearing = Semaphore(1),
      Looking = Semaphore(1) {
    no_list = tasks.cancel_when(
      () => follow_job_list(edit job_service, rack, limits.poll, limits.max_attempts),
      () => tasks.each_index(limits.parallel, _ => work(maps, rack)),
    )

    // A tablet's jobs may have left the list while an emergency kept it from being cleared.
    _ = pruning.clear_if_due(none, rack)
    (final_report(rack), no_list)
  }
}

fn work(maps: MapService, rack: Rack) {
  // The schedule is told just what became of the step that it chose.
  claim before attempt(step, _, _) { last Work.start_next returned chosen and chosen == step }
  claim before Work.finish(step, outcome, _) {
    last attempt(tried, _, _) returned ended and tried == step and identical(ended, outcome)
  }

  while not tasks.is_canceled() {
    now = Clock.monotonic()
    step = Work.start_next(now) else {
      _ = changed.wait(Work.time_to_next_retry(now))
      continue
    }

    outcome = tasks.cancel_when(
      () => attempt(step, maps, rack),
      () => {
        _ = changed.wait_until(forever, () => not Work.is_wanted(step))
      },
    )
    Work.finish(step, outcome, Clock.monotonic())
    changed.wake_all()
    if describe(outcome) is some(news) { log("{step.target.label()}: {news}") }
  }
}

fn describe(outcome: Outcome) -> Str? {
  match outcome {
    :map_missing | :found_copy(_) | :found_chunks(_) | :new_chunks => none
    :saved_chunk(_) | :interrupted | :server_busy => none
    :map_ready => "ready"
    :damaged => "its chunks don't match its checksum"
    :bad_copy => "another tablet's file couldn't be copied"
    :lost_chunks(_) => "some of its saved chunks can't be found any more"
    :failed(reason) => reason
  }
}
