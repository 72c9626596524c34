// Which maps are stalled. That's a fact about a map's server, so unlike a job's progress, it lasts
// while the job becomes an emergency or is off the list.
import ./jobs { Job, Target }

pub type Stalls {
  pub readonly maps: Set<Target> = Set(),

  // For each map, the chunks that have been asked for since one of its chunks last arrived.
  pub readonly unanswered: Map<Target, Set<Int>> = Map(),
}

pub fn Stalls.new() -> Stalls { Stalls {} }

// The chunk has been asked for, and none of its map's chunks has arrived since.
pub spec fn Stalls.is_unanswered(self, target: Target, chunk: Int) -> Bool {
  @unanswered.get(target) is some(asked) and asked.has(chunk)
}

pub fn Stalls.note_request(edit self, target: Target, chunk: Int) {
  claim identical(@maps, old @maps)
  claim every map: Target {
    every number: Int {
      @is_unanswered(map, number)
        == ((old self).is_unanswered(map, number) or (map == target and number == chunk))
    }
  }

  @unanswered.get_or_insert(target, Set()).add(chunk)
}

pub fn Stalls.note_arrival(edit self, target: Target) {
  claim every map: Target { @maps.has(map) == ((old @maps).has(map) and map != target) }
  claim every map: Target {
    every number: Int {
      @is_unanswered(map, number) == ((old self).is_unanswered(map, number) and map != target)
    }
  }

  @maps.swap_remove(target)
  _ = @unanswered.swap_remove(target)
}

// If other chunks have come in the meantime, the request was just lost.
pub fn Stalls.note_timeout(edit self, target: Target, chunk: Int) {
  claim every map: Target {
    @maps.has(map) == ((old @maps).has(map) or (map == target and @is_unanswered(map, chunk)))
  }

  claim identical(@unanswered, old @unanswered)

  if @unanswered.get(target) is some(asked) and asked.has(chunk) { @maps.add(target) }
}

// A map that gets a new revision starts afresh, even if it then goes back to the old one.
pub fn Stalls.note_list(edit self, listed: [Job]) {
  claim (old @maps).has_all(@maps)
  claim every map in old @maps {
    @maps.has(map) or any job in listed { job.target.place() == map.place() and job.target != map }
  }

  claim identical(@unanswered, old @unanswered)

  by_place = Map.of(listed, job => (job.target.place(), job.target))
  @maps.retain(map => (by_place.get(map.place()) else map) == map)
}
