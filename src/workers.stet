// Carries out the schedule's steps, several at a time.
import io
import system
import tasks
import ./download { Download, Outcome, Step }
import ./jobs { Target }
import ./rack { Rack }
import ./schedule { Schedule }
import ./services { MapService }

// Woken whenever the schedule has changed.
const changed = tasks.Notify.new()

shared port Work = Schedule { start_next, finish, time_to_next_retry, is_finished, report }

// Returns once every job is ready or given up on.
pub fn run(
  take schedule: Schedule,
  maps: MapService,
  tablets: Rack,
  parallel: Int,
) -> List<Download> {
  with Work = take schedule {
    _ = tasks.cancel_when(
      () => changed.wait_until(forever, () => Work.is_finished()),
      () => tasks.each_index(parallel, _ => work(maps, tablets)),
    )
    Work.report()
  }
}

fn work(maps: MapService, tablets: Rack) {
  while not tasks.is_canceled() {
    now = Clock.monotonic()
    step = Work.start_next(now) else {
      _ = changed.wait(Work.time_to_next_retry(now))
      continue
    }

    outcome = attempt(step, maps, tablets)
    Work.finish(step, outcome, Clock.monotonic())
    changed.wake_all()
    if describe(outcome) is some(news) { log("{step.target.label()}: {news}") }
  }
}

fn describe(outcome: Outcome) -> Str? {
  match outcome {
    :found_chunks(_) | :saved_chunk => none
    :map_ready => "ready"
    :damaged => "its chunks don't match its checksum"
    :failed(reason) => reason
  }
}

fn log(message: Str) { Log.line("{system.unquoted_line(message)}") }

fn attempt(step: Step, maps: MapService, tablets: Rack) -> Outcome {
  carry_out(step, maps, tablets) catch e {
    outcome: Outcome = match e {
      rack.Damaged(_) => :damaged
      services.RequestFailed(failure) => :failed(failure.reason)
      io.Error(failure) => :failed(failure.unquoted())
    }

    outcome
  }
}

fn carry_out(step: Step, maps: MapService, tablets: Rack) -> Outcome {
  match step.action {
    :inspect => if tablets.inspect(step.target) is :chunks(found) { return :found_chunks(found) }
    :fetch(chunk) => {
      tablets.save_chunk(step.target, chunk, maps.chunk(step.target, chunk))
      return :saved_chunk
    }
    :publish => tablets.publish(step.target)
  }

  clean_up(step.target, tablets)
  :map_ready
}

// The map is ready whether or not this works.
fn clean_up(target: Target, tablets: Rack) {
  tablets.discard_chunks(target) catch e { Log.line("can't remove a finished map's chunks: {e}") }
}
