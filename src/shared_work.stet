// The run's one schedule, which all of its tasks share.
import tasks
import ./schedule { Schedule }

// Woken whenever the schedule has changed.
pub const changed = tasks.Notify.new()

pub shared port Work = Schedule {
  set_list,
  start_next,
  is_wanted,
  are_twins_ready,
  tablets_waiting_for,
  urgent_tablets,
  targets,
  lacked,
  other_revisions,
  is_yet_to_begin,
  note_arrival,
  note_timeout,
  note_busy,
  finish,
  time_to_next_retry,
  is_finished,
  report,
}
