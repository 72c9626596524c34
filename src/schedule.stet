// Decides which step runs next, among all the jobs.
part proportions

import ./chunks { Length, chunk_size }
import ./download { Action, Download, Outcome, Step }
import ./jobs { Edition, JobList, Weight }
import ./shares { Share }
import ./stalls { Stalls }

pub type Schedule {
  parallel: Int,
  max_attempts: Int,
  downloads: List<Download> = [],  // in the job list's order
  refusals: List<Text> = [],
  crews: Map<Text, Share> = Map(),
  running: List<Step> = [],
  stalls: Stalls = Stalls(),
  rounds: ProofOnly<Rounds> = proof_only(Rounds { count: 0 }),
}
  // No two jobs can write to one file, and no job is left out of the turns.
  claim every i in 0..@downloads.size {
    every j in 0..i { @downloads[i].place != @downloads[j].place }
  }
  claim every each in @downloads { @crews.has(each.job.crew) }

// How many rounds of turns have gone by. In each, every crew earns as many bytes as its weight.
spec data Rounds { count: Int }

// Something that the download at this position could do now.
data Offer { position: Size, action: Action }

pub fn Schedule.new(parallel: Int, max_attempts: Int) -> Schedule {
  Schedule { parallel, max_attempts }
}

// A job takes over the progress of one for the very same map, and otherwise starts afresh.
spec fn follows_on(each: Download, priors: [Download]) -> Bool {
  (each.is_fresh() or any prior in priors { each.continues(prior) }) and every prior in priors {
    if prior.job.target == each.job.target and not prior.is_revived_by(each.job) {
      each.continues(prior)
    }
  }
}

// Jobs and crews that are still listed keep their progress and their place in the turns.
pub fn Schedule.set_list(edit self, list: JobList) {
  // The schedule has exactly the listed jobs.
  claim @downloads.size == list.jobs.size
  claim every position, job in list.jobs { @downloads[position].job == job }
  claim @refusals == list.refusals and identical(@running, old @running) and @rounds == old @rounds

  claim every each in @downloads { follows_on(each, old @downloads) }
  claim every crew, share in @crews {
    share.lead == ((old @crews).get(crew)?.lead else 0)
      and any job in list.jobs { job.crew == crew and job.weight == share.weight }
  }

  var earlier = Map<Text, Download>(), crews = Map<Text, Share>()
  for each in take replace(edit @downloads, []) { earlier[each.place] = each }
  for at, job in list.jobs {
    invariant @downloads.size == at and every i in 0..at { @downloads[i].job == list.jobs[i] }
    invariant every done in @downloads { follows_on(done, old @downloads) }
    invariant every place, prior in earlier {
      prior.place == place and any kept in old @downloads { identical(kept, prior) }
    }

    invariant every prior in old @downloads {
      (earlier.get(prior.place) is some(kept) and identical(kept, prior))
        or any i in 0..at { list.jobs[i].target.place() == prior.place }
    }

    var each = earlier.swap_remove(job.target.place()) else Download(job)
    each.relist(job)
    @downloads.push(each)
    crews[job.crew] = Share { weight: job.weight, lead: @crews.get(job.crew)?.lead else 0 }
  }

  (@crews, @refusals) = (crews, list.refusals)
  @stalls.note_list(list.jobs)
}

fn Schedule.has_emergency(self) -> Bool {
  @downloads.any(each => each.job.is_emergency and not each.is_finished())
}

// Says whether the step is for an emergency job.
spec fn is_urgent(step: Step, downloads: [Download]) -> Bool {
  any each in downloads { each.job.is_emergency and each.job.target == step.target }
}

spec fn is_emergency_waiting(downloads: [Download]) -> Bool {
  any each in downloads {
    each.job.is_emergency and each.phase is :unchecked | :fetching
  }
}

// No emergency keeps the job paused.
spec fn may_run(each: Download, downloads: [Download]) -> Bool {
  each.job.is_emergency or not is_emergency_waiting(downloads)
}

// A map that's neither stalled nor paused could use a worker, for a chunk or on the disk.
spec fn Schedule.is_healthy_map_waiting(self, now: MonotonicTime) -> Bool {
  any each in @downloads {
    not @stalls.maps.has(each.edition) and may_run(each, @downloads) and each.can_act(@running, now)
  }
}

spec fn Schedule.stalled_workers(self) -> Int {
  @running.count(step => @stalls.maps.has(step.edition))
}

// The map is stalled, and has to leave the next worker to a healthy one.
spec fn Schedule.gives_way(self, each: Download, now: MonotonicTime) -> Bool {
  @stalls.maps.has(each.edition)
    and @stalled_workers() >= max(@parallel / 2, 1)
    and @is_healthy_map_waiting(now)
}

// One of the crew's jobs has a chunk to fetch, and nothing but an emergency holds it back.
spec fn Schedule.is_waiting(self, crew: Text, now: MonotonicTime) -> Bool {
  any each in @downloads {
    each.job.crew == crew and each.can_fetch(@running, now) and not @gives_way(each, now)
  }
}

// The bytes that the step takes out of the crew's share. That's all that it fetches for the crew,
// unless it's for an emergency, or makes up for a fetch of the same chunk that was cut off.
spec fn Schedule.cost(self, step: Step, crew: Text) -> Int {
  :fetch(chunk) = step.action else return 0
  is_charged = any each in @downloads {
    each.place == step.place
      and each.job.crew == crew
      and not each.job.is_emergency
      and not each.cut_off.has(chunk)
  }

  if is_charged { min(chunk_size, step.target.size - chunk * chunk_size) } else { 0 }
}

// Chooses a step, which the caller has to carry out and then pass to `finish`.
pub fn Schedule.start_next(edit self, now: MonotonicTime) -> Step? {
  claim if result is some(step) and is_emergency_waiting(old @downloads) {
    is_urgent(step, old @downloads)
  }

  claim if result is some(step) and step.action is :fetch(chunk) {
    any each in old @downloads {
      each.job.target == step.target and each.needs(chunk, old @running)
    }
  }

  // A worker is only turned away if no job that may run has anything to do.
  claim (result is not none) == any each in old @downloads {
    may_run(each, old @downloads) and each.can_act(old @running, now)
  }

  // While a healthy map is waiting, stalled maps aren't given more than half of the workers.
  claim if result is some(step)
      and @stalls.maps.has(step.edition)
      and (old self).is_healthy_map_waiting(now) {
    @stalled_workers() <= max(@parallel / 2, 1)
  }

  // They never take the last of two or more workers from it.
  claim if result is not none and @parallel >= 2 and (old self).is_healthy_map_waiting(now) {
    @stalled_workers() < @parallel or @stalled_workers() == (old self).stalled_workers()
  }

  // Starting a step makes no map stalled or healthy, and the request is noted if it's a fetch.
  claim identical(@stalls.maps, old @stalls.maps)
  claim if result is some(step) and step.action is :fetch(chunk) {
    @stalls.is_unanswered(step.edition, chunk)
  }

  // The step is one that its job asked for, and it isn't cut off as soon as it begins.
  claim if result is some(step) {
    @is_wanted(step) and any each in old @downloads {
      each.next_action(old @running, now) == step.action and each.step(step.action) == step
    }
  }

  claim @running == if result is some(step) { old @running + [step] } else { old @running }

  // Starting a step changes no job, except that a chunk that was cut off is no longer owed.
  claim @downloads.size == old @downloads.size
  claim every position, prior in old @downloads {
    if result is some(step) and step.place == prior.place {
      @downloads[position].has_started(step.action, prior)
    } else {
      identical(@downloads[position], prior)
    }
  }

  // Every waiting crew earns by its weight, and pays for just the bytes that it gets.
  claim every crew, prior in old @crews {
    @crews.get(crew) is some(share)
      and share.weight == prior.weight
      and if (old self).is_waiting(crew, now) {
        share.lead
          == prior.lead
            - (@rounds.count - old @rounds.count) * prior.weight
            + if result is some(step) { (old self).cost(step, crew) } else { 0 }
      }
  }

  offer = try @choose(@allowed_offers(now))
  edit chosen = @downloads[offer.position]
  step = chosen.step(offer.action)
  chosen.note_start(offer.action)
  if step.action is :fetch(chunk) { @stalls.note_request(step.edition, chunk) }
  @running.push(step)
  step
}

// Emergencies go in the order listed, and a later one gets only the workers that an earlier one
// can't use. Their bytes don't come out of their crews' shares.
fn Schedule.choose(edit self, offers: [Offer]) -> Offer? {
  if @has_emergency() {
    return offers.first_where(offer => @downloads[offer.position].job.is_emergency)
  }

  offers.first_where(offer => @downloads[offer.position].is_free(offer.action))
    else @take_fair_turn(offers)
}

// A stalled request keeps its worker for a whole timeout, so taking turns isn't enough to stop a
// few stalled maps from holding them all. This comes before weights, the listed order and chunks
// that are owed. A crew that's passed over saves nothing up, just as if it were idle.
fn Schedule.allowed_offers(self, now: MonotonicTime) -> List<Offer> {
  claim every offer in result {
    offer.position < @downloads.size
      and @downloads[offer.position].next_action(@running, now) == offer.action
      and not @gives_way(@downloads[offer.position], now)
  }

  claim every position, each in @downloads {
    if each.can_act(@running, now) and not @gives_way(each, now) {
      any offer in result { offer.position == position }
    }
  }

  offers = @offers(now)
  if @running.count(step => @stalls.maps.has(step.edition)) < max(@parallel / 2, 1) {
    return offers
  }

  healthy = offers.filter(offer => not @stalls.maps.has(@downloads[offer.position].edition))
  is_paused =
    @has_emergency() and not healthy.any(offer => @downloads[offer.position].job.is_emergency)
  if healthy.is_empty() or is_paused { offers } else { healthy }
}

fn Schedule.offers(self, now: MonotonicTime) -> List<Offer> {
  claim every offer in result {
    offer.position < @downloads.size
      and @downloads[offer.position].next_action(@running, now) == offer.action
  }

  claim every position, each in @downloads {
    if each.can_act(@running, now) {
      any offer in result { offer.position == position }
    }
  }

  var offers = List<Offer>()
  for position, each in @downloads {
    if each.next_action(@running, now) is some(action) { offers.push(Offer { position, action }) }
  }

  offers
}

// A crew's jobs go in the order listed, so that it soon has some whole maps. A request that
// fails has still used its turn, or a crew whose requests all fail would get every turn.
fn Schedule.take_fair_turn(edit self, offers: [Offer]) -> Offer? {
  proved require every offer in offers {
    offer.position < @downloads.size and offer.action is :fetch(_)
  }

  claim (result is none) == offers.is_empty()
  claim if result is some(offer) { offers.has(offer) }
  claim identical(self, Schedule { ..old self, crews: @crews, rounds: @rounds })
  claim if result is none { identical(self, old self) }
  claim if result is some(chosen) and chosen.action is :fetch(chunk) {
    every crew, prior in old @crews {
      @crews.get(crew) is some(share)
        and share.weight == prior.weight
        and if any offer in offers { @downloads[offer.position].job.crew == crew } {
          share.lead
            == prior.lead
              - (@rounds.count - old @rounds.count) * prior.weight
              + if @downloads[chosen.position].job.crew == crew {
                min(chunk_size, @downloads[chosen.position].job.target.size - chunk * chunk_size)
              } else {
                0
              }
        }
    }
  }

  names = @crews.keys()
  wants = names.map(name => @length_of(try @first_offer(offers, name)))
  prove every crew, name in names {
    if any offer in offers { @downloads[offer.position].job.crew == name } {
      wants[crew] is not none
    }
  }

  var crew_shares = @crews.values()
  turn = try shares.take_turn(edit crew_shares, wants)
  for crew, name in names {
    invariant every done in 0..crew { @crews.get(names[done]) == crew_shares[done] }

    @crews[name] = crew_shares[crew]
  }

  @rounds = proof_only(Rounds { count: @rounds.count + turn.rounds })
  @first_offer(offers, names[turn.crew]) else panic("the chosen crew made an offer")
}

fn Schedule.first_offer(self, offers: [Offer], crew: Str) -> Offer? {
  offers.first_where(offer => @downloads[offer.position].job.crew == crew)
}

fn Schedule.length_of(self, offer: Offer) -> Length? {
  claim if offer.action is :fetch(chunk) {
    result is some(length)
      and length == min(chunk_size, @downloads[offer.position].job.target.size - chunk * chunk_size)
  }

  :fetch(chunk) = offer.action else return none
  chunks.span(@downloads[offer.position].job.target.size, chunk).length
}

// A running step is cut off once this is false.
pub fn Schedule.is_wanted(self, step: Step) -> Bool {
  claim if result and is_emergency_waiting(@downloads) { is_urgent(step, @downloads) }

  // Nothing else is cut off, as long as its job is still waiting for it.
  claim result == any each in @downloads {
    each.place == step.place and each.is_waiting_for(step) and may_run(each, @downloads)
  }

  owner = @downloads.first_where(each => each.place == step.place) else return false
  owner.is_waiting_for(step) and (owner.job.is_emergency or not @has_emergency())
}

// Says whether no listed job but the step's own still lacks its map.
pub fn Schedule.are_twins_ready(self, step: Step) -> Bool {
  @downloads.all(each => {
    each.edition != step.edition or each.job.target == step.target or each.phase is :ready
  })
}

// A fetch says how its request went before it finishes, since saving the chunk may be slow or fail.
pub fn Schedule.note_arrival(edit self, edition: Edition) { @stalls.note_arrival(edition) }

pub fn Schedule.note_timeout(edit self, edition: Edition, chunk: Int) {
  @stalls.note_timeout(edition, chunk)
}

// Only the claims use this, since they can't call a function that edits.
fn finished(
  take each: Download,
  step: Step,
  outcome: Outcome,
  now: MonotonicTime,
  max_attempts: Int,
) -> Download {
  each.finish(step, outcome, now, max_attempts)
  each
}

pub fn Schedule.finish(edit self, step: Step, outcome: Outcome, now: MonotonicTime) {
  claim @running == (old @running).filter(other => other != step)

  // The outcome reaches the step's own job, and nothing else changes.
  claim identical(self, Schedule { ..old self, downloads: @downloads, running: @running })
  claim @downloads.size == old @downloads.size
  claim every position, prior in old @downloads {
    identical(
      @downloads[position],
      if prior.place == step.place {
        finished(prior, step, outcome, now, @max_attempts)
      } else {
        prior
      },
    )
  }

  @running.retain(other => other != step)
  edit owner = @downloads.first_where(each => each.place == step.place) else return
  owner.finish(step, outcome, now, @max_attempts)
}

pub fn Schedule.time_to_next_retry(self, now: MonotonicTime) -> Duration {
  // An idle worker neither spins nor sleeps through a retry.
  claim result > 0s
  claim result == forever or any each in @downloads {
    any _, setback in each.setbacks { result == setback.retry_at - now }
  }

  claim every each in @downloads {
    every _, setback in each.setbacks {
      if now < setback.retry_at { result <= setback.retry_at - now }
    }
  }

  var soonest = forever
  for each in @downloads {
    for _, setback in each.setbacks {
      if now < setback.retry_at { soonest = min(soonest, setback.retry_at - now) }
    }
  }

  soonest
}

pub fn Schedule.is_finished(self) -> Bool {
  claim result == every each in @downloads { each.phase is :ready | :given_up(_) }

  @downloads.all(each => each.is_finished())
}

// Only the proof uses this. The schedule can't get stuck: until it's finished, a step is running, a
// retry is coming, or a worker that asks is given a step.
pub fn Schedule.has_way_on(take self, now: MonotonicTime) -> Bool {
  claim result

  @is_finished()
    or not @running.is_empty()
    or @downloads.any(each => each.setbacks.any((_, setback) => now < setback.retry_at))
    or @start_next(now) is not none
}

pub data Report { downloads: List<Download>, refusals: List<Text> }

pub fn Schedule.report(self) -> Report {
  // No job is left out, since a run with only ready jobs in its report counts as a success.
  claim identical(result.downloads, @downloads) and result.refusals == @refusals

  Report { downloads: @downloads, refusals: @refusals }
}
