// Writes progress and trouble to standard error, a line at a time.
import io
import system
import tasks

pub fn log(message: Str) { Log.line("{system.unquoted_line(message)}") }

pub fn log_trouble(what: Str, error: io.Error) {
  stop_if_cut_off(error)
  log("{what}: {error.unquoted()}")
}

// Once the work is cut off, files can seem to fail when nothing is wrong with them. So the error is
// then passed on, and not logged.
pub fn stop_if_cut_off(error: io.Error) {
  if tasks.is_canceled() { fail error }
}
