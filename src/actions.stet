// Carries out one step, with a function for each kind of action.
import io
import tasks
import ./checking { has_map }
import ./chunk_files
import ./joining { Source }
import ./keeping
import ./pruning { Pruning }
import ./publishing { publish }
import ./rack { Rack, Shelf }
import ./searches { Searches }
import ./services { MapService }
import ./shared_work { Work }
import ./sightings
import ./steps { Outcome, Step }
import ./traffic { Traffic }

pub fn attempt(step: Step, maps: MapService, rack: Rack) -> Outcome {
  // A step only succeeds on the disk's own word, about this very map and chunk.
  claim if result is :map_ready {
    publish(_, step.target, _, _) returned _ or has_map(_, step.target) returned true
  }

  claim if result is :saved_chunk(shelf) {
    step.action is :fetch(chunk)
      and chunk_files.save_chunk(_, shelf, step.edition, chunk, _) returned _
  }

  // It asks for no chunk but the step's own, and only once.
  claim before MapService.chunk(_, target, chunk) {
    target == step.target and step.action == :fetch(chunk)
  }

  claim MapService.chunk.calls.size <= 1

  carry_out(step, maps, rack) catch e {
    outcome: Outcome = match e {
      publishing.Damaged(_) => :damaged
      publishing.BadCopy(_) => :bad_copy
      publishing.Lost(lost) => :lost_chunks(lost.chunks)
      services.RequestFailed(failure) => :failed(failure.reason)
      io.Error(failure) => :failed(failure.unquoted())
    }

    // Once a step is cut off, files and servers can seem to fail when nothing is wrong with them.
    if outcome is not :damaged and tasks.is_canceled() { Outcome.interrupted } else { outcome }
  }
}

fn carry_out(step: Step, maps: MapService, rack: Rack) -> Outcome {
  claim before publish(_, target, _, _) {
    last pruning.clear_if_due(own, _) returned true and own == target.tablet
  }

  match step.action {
    :inspect => inspect(step, rack)
    :search(passed_over) => searches.search(step, passed_over, rack)
    :fetch(chunk) => fetch(step, chunk, maps, rack)
    :publish(source) => deliver(step, source, rack)
  }
}

fn inspect(step: Step, rack: Rack) -> Outcome {
  sightings.note_tablet(rack, step.target.tablet)

  // A job doesn't even look at its tablet before that's cleared, or what it found might then go.
  if not pruning.clear_if_due(step.target.tablet, rack) { return :interrupted }
  if not has_map(rack, step.target) { return :map_missing }

  // A map that was there already seldom has chunks, and any on other tablets go when the run ends.
  if chunk_files.has_own_chunks(rack, step.target) { clean_up(step, rack) }
  :map_ready
}

fn fetch(step: Step, chunk: Int, maps: MapService, rack: Rack) -> Outcome {
  if Work.is_yet_to_begin(step.edition) and searches.last_look(step, rack) is some(news) {
    return news
  }

  bytes = maps.chunk(step.target, chunk) catch failure {
    if failure.is_timeout { Work.note_timeout(step.edition, chunk) }
    if failure.is_busy and Work.note_busy() { return :server_busy }
    fail failure
  }

  Work.note_arrival(step.edition)
  Traffic.note_chunk(bytes.size)

  // A chunk that has arrived is saved, even if the step has just been cut off.
  :saved_chunk(tasks.uncanceled(forever, () => save_chunk(step, chunk, bytes, rack)))
}

fn save_chunk(step: Step, chunk: Int, bytes: [u8], rack: Rack) -> Shelf {
  chunk_files.on_first_shelf(
    () => Work.tablets_waiting_for(step.edition),
    shelf => {
      chunk_files.save_chunk(rack, shelf, step.edition, chunk, bytes)
      shelf
    },
  )
}

fn deliver(step: Step, source: Source, rack: Rack) -> Outcome {
  // A tablet that was missing when the job looked at it may be here by now.
  if not pruning.clear_if_due(step.target.tablet, rack) { return :interrupted }

  // A copy that came late may be on this very tablet.
  if source is :chunks(_) or not has_map(rack, step.target) {
    keeping.with_room(rack, :tablet(step.target.tablet), () => {
      publish(rack, step.target, source, Work.other_revisions(step.target))
    })

    Traffic.note_delivery(step.target.size)
  }

  Pruning.note_delivery(step.target.tablet)
  clean_up(step, rack)
  :map_ready
}

fn clean_up(step: Step, rack: Rack) {
  // No twin loses a chunk because another has got the map.
  claim before chunk_files.discard_chunks(_, edition) {
    last Work.are_twins_ready(asked) returned true and asked == step and edition == step.edition
  }

  if not Work.are_twins_ready(step) { return }
  Searches.forget_new_chunks(step.edition)
  tasks.uncanceled(forever, () => chunk_files.discard_chunks(rack, step.edition))
}
