// Reads the job list again and again, and passes each new one on.
import tasks
import ./logging { log }
import ./pruning { Pruning }
import ./rack { Rack }
import ./retries
import ./services { JobService }
import ./shared_work { Work, changed }
import ./sightings

// The run ended without a fresh job list, for this reason.
pub data NoList { reason: Text }

// The run always ends with a reading of the list, so that a late job or revision isn't missed.
// While the service is down, work on the last list goes on.
pub fn follow_job_list(
  edit job_service: JobService,
  rack: Rack,
  poll: Duration,
  max_attempts: Int,
) -> NoList? {
  var failures = 0, logged = Set<Text>()
  while not tasks.is_canceled() {
    // If the rack can't be listed, the jobs' own steps say so.
    _ = sightings.take_roll_call(rack) catch _ { [] }
    changed_list = job_service.changed_list() catch failure {
      if tasks.is_canceled() { break }
      failures += 1
      if failures >= max_attempts and Work.is_finished() {
        return NoList { reason: failure.reason }
      }

      log("the job list: {failure.reason}")
      _ = tasks.sleep(retries.wait_after(failures))
      continue
    }

    failures = 0
    if changed_list is some(list) {
      // A refused job may be an emergency, so the dispatcher hears of it now and not just at the
      // end.
      for refusal in list.refusals {
        if logged.add(refusal) { log("refused {refusal}") }
      }

      if not Pruning.note_list(list) {
        log("preload: nothing was pruned, because a job was refused")
      }

      Work.set_list(list)
      changed.wake_all()
    }

    if Work.is_finished() { break }
    _ = changed.wait_until(poll, () => Work.is_finished())
  }

  none
}
