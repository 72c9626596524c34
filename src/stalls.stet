// Which maps are stalled. That's a fact about a map's server, so unlike a job's progress, it lasts
// while the job becomes an emergency or is off the list.
import ./jobs { Edition, Job }

pub type Stalls {
  pub readonly maps: Set<Edition> = Set(),

  // For each map, the chunks that have been asked for since one of its chunks last arrived.
  pub readonly unanswered: Map<Edition, Set<Int>> = Map(),

  last_listed: Map<Text, Edition> = Map(),  // by place
}

pub fn Stalls.new() -> Stalls { Stalls {} }

// The chunk has been asked for, and none of its map's chunks has arrived since.
pub spec fn Stalls.is_unanswered(self, edition: Edition, chunk: Int) -> Bool {
  @unanswered.get(edition) is some(asked) and asked.has(chunk)
}

pub fn Stalls.note_request(edit self, edition: Edition, chunk: Int) {
  claim identical(@maps, old @maps)
  claim every map: Edition {
    every number: Int {
      @is_unanswered(map, number)
        == ((old self).is_unanswered(map, number) or (map == edition and number == chunk))
    }
  }

  @unanswered.get_or_insert(edition, Set()).add(chunk)
}

pub fn Stalls.note_arrival(edit self, edition: Edition) {
  claim every map: Edition { @maps.has(map) == ((old @maps).has(map) and map != edition) }
  claim every map: Edition {
    every number: Int {
      @is_unanswered(map, number) == ((old self).is_unanswered(map, number) and map != edition)
    }
  }

  @maps.swap_remove(edition)
  _ = @unanswered.swap_remove(edition)
}

// If other chunks have come in the meantime, the request was just lost.
pub fn Stalls.note_timeout(edit self, edition: Edition, chunk: Int) {
  claim every map: Edition {
    @maps.has(map) == ((old @maps).has(map) or (map == edition and @is_unanswered(map, chunk)))
  }

  claim identical(@unanswered, old @unanswered)

  if @unanswered.get(edition) is some(asked) and asked.has(chunk) { @maps.add(edition) }
}

// A map that gets a new revision starts afresh, even if it then goes back to the old one. But it
// stays stalled as long as a twin is listed for it.
pub fn Stalls.note_list(edit self, listed: [Job]) {
  claim (old @maps).has_all(@maps)
  claim every map in old @maps {
    @maps.has(map)
      or (every job in listed { job.target.edition() != map }
        and any job in listed { (old @last_listed).get(job.target.place()) == map })
  }

  claim identical(@unanswered, old @unanswered)

  editions = Set.of(listed.map(job => job.target.edition()))
  earlier = Set.of(listed.filter_map(job => copy @last_listed.get(job.target.place())))
  @maps.retain(map => editions.has(map) or not earlier.has(map))
  for job in listed { @last_listed[job.target.place()] = job.target.edition() }
}
