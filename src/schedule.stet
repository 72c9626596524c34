// Decides which step runs next, among all the jobs.
part proportions

import ./chunks { Length, chunk_size }
import ./delivery { Delivery }
import ./download { Download }
import ./jobs { Edition, Job, JobList, Target, Weight }
import ./line { Line }
import ./shares { Share }
import ./stalls { Stalls }
import ./steps { Action, Outcome, Step }
import ./throttle { Throttle }

pub type Schedule {
  throttle: Throttle,
  max_attempts: Int,
  deliveries: List<Delivery> = [],  // in the job list's order
  downloads: Map<Edition, Download> = Map(),
  refusals: List<Text> = [],
  crews: Map<Text, Share> = Map(),
  running: List<Step> = [],
  line: Line = Line(),
  stalls: Stalls = Stalls(),
  rounds: ProofOnly<Rounds> = proof_only(Rounds { count: 0 }),
}
  // No two jobs can write to one file, and no job is left out of the turns.
  claim every i in 0..@deliveries.size {
    every j in 0..i { @deliveries[i].place != @deliveries[j].place }
  }
  claim every each in @deliveries { @crews.has(each.job.crew) }

  // Twins have one download between them.
  claim every each in @deliveries { @downloads.has(each.edition) }
  claim every edition, download in @downloads { download.edition == edition }

// How many rounds of turns have gone by. In each, every crew earns as many bytes as its weight.
spec data Rounds { count: Int }

// Something that the job at this position could do now.
data Offer { position: Size, action: Action }

pub fn Schedule.new(parallel: Int, max_attempts: Int) -> Schedule {
  require parallel >= 1

  Schedule { throttle: Throttle(parallel), max_attempts }
}

// A job takes over the progress of one for the very same map, and otherwise starts afresh.
spec fn follows_on(each: Delivery, priors: [Delivery]) -> Bool {
  (each.is_fresh() or any prior in priors { each.continues(prior) }) and every prior in priors {
    if prior.job.target == each.job.target and not prior.is_revived_by(each.job) {
      each.continues(prior)
    }
  }
}

// The list has an emergency for this map that the last one didn't.
spec fn has_new_emergency(edition: Edition, listed: [Job], priors: [Delivery]) -> Bool {
  any job in listed {
    job.is_emergency
      and job.target.edition() == edition
      and every prior in priors { prior.job.target != job.target or not prior.job.is_emergency }
  }
}

// A download lasts as it stands while any twin is listed, unless a new emergency revives it.
spec fn is_carried_over(download: Download, prior: Download?, is_revived: Bool) -> Bool {
  earlier = prior else return download.is_fresh()
  if is_revived { download.is_revival_of(earlier) } else { identical(download, earlier) }
}

// Jobs, downloads and crews that are still listed keep their progress and their place in the turns.
pub fn Schedule.set_list(edit self, list: JobList) {
  // The schedule has exactly the listed jobs.
  claim @deliveries.size == list.jobs.size
  claim every position, job in list.jobs { @deliveries[position].job == job }
  claim @refusals == list.refusals and identical(@running, old @running) and @rounds == old @rounds

  claim every each in @deliveries { follows_on(each, old @deliveries) }
  claim every edition, download in @downloads {
    is_carried_over(
      download,
      (old @downloads).get(edition),
      has_new_emergency(edition, list.jobs, old @deliveries),
    )
  }

  // A download is still owed its turns, unless it starts afresh.
  claim every edition: Edition {
    every chunk: Int {
      @line.is_owed(edition, chunk)
        == ((old @line).is_owed(edition, chunk)
          and not starts_afresh(
            (old @downloads).get(edition),
            has_new_emergency(edition, list.jobs, old @deliveries),
          ))
    }
  }

  claim every crew, share in @crews {
    share.lead == ((old @crews).get(crew)?.lead else 0)
      and any job in list.jobs { job.crew == crew and job.weight == share.weight }
  }

  revived = new_emergencies(list.jobs, @deliveries)
  @write_off_turns(revived)
  @downloads = carry_over(replace(edit @downloads, Map()), list.jobs, revived)

  var earlier = Map<Text, Delivery>(), crews = Map<Text, Share>()
  for each in take replace(edit @deliveries, []) { earlier[each.place] = each }
  for at, job in list.jobs {
    invariant @deliveries.size == at and every i in 0..at { @deliveries[i].job == list.jobs[i] }
    invariant every done in @deliveries { follows_on(done, old @deliveries) }
    invariant every place, prior in earlier {
      prior.place == place and any kept in old @deliveries { identical(kept, prior) }
    }

    invariant every prior in old @deliveries {
      (earlier.get(prior.place) is some(kept) and identical(kept, prior))
        or any i in 0..at { list.jobs[i].target.place() == prior.place }
    }

    var each = earlier.swap_remove(job.target.place()) else Delivery(job)
    each.relist(job)
    @deliveries.push(each)
    crews[job.crew] = Share { weight: job.weight, lead: @crews.get(job.crew)?.lead else 0 }
  }

  (@crews, @refusals) = (crews, list.refusals)
  @stalls.note_list(list.jobs)
}

// `is_revived` means that the list has a new emergency for the download's map.
fn starts_afresh(prior: read Download?, is_revived: Bool) -> Bool {
  earlier = prior else return true
  is_revived and earlier.phase is :given_up(_)
}

fn Schedule.write_off_turns(edit self, revived: Set<Edition>) {
  claim identical(self, Schedule { ..old self, line: @line })
  claim every edition: Edition {
    every chunk: Int {
      @line.is_owed(edition, chunk)
        == ((old @line).is_owed(edition, chunk)
          and not starts_afresh(@downloads.get(edition), revived.has(edition)))
    }
  }

  fresh = @line.editions().filter(each => starts_afresh(@downloads.get(each), revived.has(each)))
  @line.write_off(fresh)
}

fn new_emergencies(listed: [Job], priors: [Delivery]) -> Set<Edition> {
  claim every edition: Edition {
    result.has(edition) == has_new_emergency(edition, listed, priors)
  }

  known = Set.of(priors.filter(prior => prior.job.is_emergency).map(prior => prior.job.target))
  added = listed.filter(job => job.is_emergency and not known.has(job.target))
  Set.of(added.map(job => job.target.edition()))
}

// Returns a download for each listed map.
fn carry_over(
  take earlier: Map<Edition, Download>,
  listed: [Job],
  revived: Set<Edition>,
) -> Map<Edition, Download> {
  proved require every edition, prior in earlier { prior.edition == edition }
  claim every job in listed { result.has(job.target.edition()) }
  claim every edition, download in result {
    download.edition == edition
      and is_carried_over(download, (old earlier).get(edition), revived.has(edition))
  }

  var downloads = Map<Edition, Download>()
  for at, job in listed {
    invariant every i in 0..at { downloads.has(listed[i].target.edition()) }
    invariant every edition: Edition {
      downloads.has(edition) or identical(earlier.get(edition), (old earlier).get(edition))
    }

    edition = job.target.edition()
    if downloads.has(edition) { continue }
    var download = earlier.swap_remove(edition) else Download(edition)
    if revived.has(edition) { download.revive() }
    downloads[edition] = download
  }

  downloads
}

fn Schedule.download_of(self, each: Delivery) -> read Download {
  @downloads.get(each.edition) else panic("every job has a download")
}

fn Schedule.has_emergency(self) -> Bool {
  claim result == @is_emergency_waiting()

  @deliveries.any(each => each.job.is_emergency and not each.is_finished(@download_of(each)))
}

// The job is neither ready nor given up on, for its own tablet's sake or along with its download.
spec fn Schedule.is_unfinished(self, each: Delivery) -> Bool {
  each.phase is :unchecked
    or (each.phase is :lacking and @downloads.get(each.edition)?.phase is not some(:given_up(_)))
}

// The step is an unfinished emergency's own, or fetches a chunk of its map.
spec fn Schedule.is_urgent(self, step: Step) -> Bool {
  any each in @deliveries {
    each.job.is_emergency
      and each.phase is :unchecked | :lacking
      and if step.action is :fetch(_) {
        each.edition == step.edition
      } else {
        each.job.target == step.target
      }
  }
}

spec fn Schedule.is_emergency_waiting(self) -> Bool {
  any each in @deliveries { each.job.is_emergency and @is_unfinished(each) }
}

// No emergency keeps the job paused.
spec fn Schedule.may_run(self, each: Delivery) -> Bool {
  each.job.is_emergency or not @is_emergency_waiting()
}

fn Schedule.requests_in_flight(self) -> Int { @running.count(step => step.action is :fetch(_)) }

// A busy server holds up no work on the disk.
spec fn Schedule.can_act(self, each: Delivery, now: MonotonicTime) -> Bool {
  @downloads.get(each.edition) is some(download)
    and (each.can_use_disk(download, @running, now)
      or (each.can_fetch(download, @running, now) and @requests_in_flight() < @throttle.limit))
}

spec fn Schedule.asks_for(self, each: Delivery, action: Action, now: MonotonicTime) -> Bool {
  @downloads.get(each.edition) is some(download)
    and each.next_action(download, @running, now) == action
}

// A map that's neither stalled nor paused could use a worker, for a chunk or on the disk.
spec fn Schedule.is_healthy_map_waiting(self, now: MonotonicTime) -> Bool {
  any each in @deliveries {
    not @stalls.maps.has(each.edition) and @may_run(each) and @can_act(each, now)
  }
}

spec fn Schedule.stalled_workers(self) -> Int {
  @running.count(step => @stalls.maps.has(step.edition))
}

// The map is stalled, and has to leave the next worker to a healthy one.
spec fn Schedule.gives_way(self, each: Delivery, now: MonotonicTime) -> Bool {
  @stalls.maps.has(each.edition)
    and @stalled_workers() >= max(@throttle.limit / 2, 1)
    and @is_healthy_map_waiting(now)
}

// One of the crew's jobs has a chunk to fetch, and nothing but an emergency or a busy server holds
// it back.
spec fn Schedule.is_waiting(self, crew: Text, now: MonotonicTime) -> Bool {
  any each in @deliveries {
    each.job.crew == crew
      and @downloads.get(each.edition) is some(download)
      and each.can_fetch(download, @running, now)
      and not @gives_way(each, now)
  }
}

// The bytes that the step takes out of the crew's share. That's all that it fetches in the crew's
// own turn, unless it's for an emergency, or the chunk is owed its turn.
spec fn Schedule.cost(self, step: Step, crew: Text) -> Int {
  :fetch(chunk) = step.action else return 0
  is_charged = any each in @deliveries {
    each.place == step.place
      and each.job.crew == crew
      and not each.job.is_emergency
      and not @line.is_owed(each.edition, chunk)
  }

  if is_charged { min(chunk_size, step.target.size - chunk * chunk_size) } else { 0 }
}

// Chooses a step, which the caller has to carry out and then pass to `finish`.
pub fn Schedule.start_next(edit self, now: MonotonicTime) -> Step? {
  claim if result is some(step) and (old self).is_emergency_waiting() { (old self).is_urgent(step) }

  // No chunk is asked for that's saved or on its way, for whichever tablet.
  claim if result is some(step) and step.action is :fetch(chunk) {
    step.edition == step.target.edition()
      and (old @downloads).get(step.edition) is some(download)
      and download.needs(chunk, old @running)
  }

  // A worker is only turned away if no job that may run has anything to do.
  claim (result is not none)
    == any each in old @deliveries { (old self).may_run(each) and (old self).can_act(each, now) }

  // The server is sent no more than the limit, and a request that has company is known to have.
  claim if result is some(step) and step.action is :fetch(_) {
    @requests_in_flight() <= @throttle.limit and @throttle.is_crowded == (@requests_in_flight() > 1)
  } else {
    identical(@throttle, old @throttle)
  }

  claim @throttle.limit == old @throttle.limit and @throttle.parallel == old @throttle.parallel

  // While a healthy map is waiting, stalled maps aren't given more than half of the workers, or of
  // a busy server's places.
  claim if result is some(step)
      and @stalls.maps.has(step.edition)
      and (old self).is_healthy_map_waiting(now) {
    @stalled_workers() <= max(@throttle.limit / 2, 1)
  }

  // They never take the last of two or more workers from it.
  claim if result is not none
      and @throttle.parallel >= 2
      and (old self).is_healthy_map_waiting(now) {
    @stalled_workers() < @throttle.parallel or @stalled_workers() == (old self).stalled_workers()
  }

  // Starting a step makes no map stalled or healthy, and the request is noted if it's a fetch.
  claim identical(@stalls.maps, old @stalls.maps)
  claim if result is some(step) and step.action is :fetch(chunk) {
    @stalls.is_unanswered(step.edition, chunk)
  }

  // The step is one that its job asked for, and it isn't cut off as soon as it begins.
  claim if result is some(step) {
    @is_wanted(step) and any each in old @deliveries {
      (old self).asks_for(each, step.action, now) and each.step(step.action) == step
    }
  }

  claim @running == if result is some(step) { old @running + [step] } else { old @running }

  // Starting a step changes no job or download, and a chunk that was owed its turn has now had it.
  claim identical(@deliveries, old @deliveries) and identical(@downloads, old @downloads)
  claim every edition: Edition {
    every chunk: Int {
      @line.is_owed(edition, chunk)
        == ((old @line).is_owed(edition, chunk)
          and not (result is some(step) and step.fetches(edition, chunk)))
    }
  }

  // Every waiting crew earns by its weight, and pays for just the bytes that it gets.
  claim every crew, prior in old @crews {
    @crews.get(crew) is some(share)
      and share.weight == prior.weight
      and if (old self).is_waiting(crew, now) {
        share.lead
          == prior.lead
            - (@rounds.count - old @rounds.count) * prior.weight
            + if result is some(step) { (old self).cost(step, crew) } else { 0 }
      }
  }

  offer = try @choose(@allowed_offers(now))
  step = @deliveries[offer.position].step(offer.action)
  if step.action is :fetch(chunk) {
    @stalls.note_request(step.edition, chunk)
    @throttle.note_request(@requests_in_flight())
    @line.note_request(step.edition, chunk)
  }

  @running.push(step)
  step
}

// Emergencies go in the order listed, and a later one gets only the requests that an earlier one
// can't use. Their bytes don't come out of their crews' shares. Work on the disk comes first, so
// that a map that's in the rack doesn't wait for another to be downloaded.
fn Schedule.choose(edit self, offers: [Offer]) -> Offer? {
  if @has_emergency() {
    urgent = offers.filter(offer => @deliveries[offer.position].job.is_emergency)
    return urgent.first_where(offer => offer.action is not :fetch(_)) else urgent.first()
  }

  offers.first_where(offer => offer.action is not :fetch(_))
    else @first_owed(offers)
    else @take_fair_turn(offers)
}

// Chunks that have had their turns go in the order of those, since a busy server may leave many.
fn Schedule.first_owed(self, offers: [Offer]) -> Offer? {
  claim if result is some(offer) {
    offers.has(offer) and @is_owed(offer)
  } else {
    every offer in offers { not @is_owed(offer) }
  }

  offers.filter(offer => @is_owed(offer)).min_by(offer => {
    :fetch(chunk) = offer.action else panic("only a chunk can be owed")
    @line.place_of(@deliveries[offer.position].edition, chunk)
  })
}

fn Schedule.is_owed(self, offer: Offer) -> Bool {
  offer.action is :fetch(chunk) and @line.is_owed(@deliveries[offer.position].edition, chunk)
}

// A stalled request keeps its worker for a whole timeout, so taking turns isn't enough to stop a
// few stalled maps from holding them all. This comes before weights, the listed order and chunks
// that are owed. A crew that's passed over saves nothing up, just as if it were idle.
fn Schedule.allowed_offers(self, now: MonotonicTime) -> List<Offer> {
  claim every offer in result {
    offer.position < @deliveries.size
      and @asks_for(@deliveries[offer.position], offer.action, now)
      and @can_act(@deliveries[offer.position], now)
      and not @gives_way(@deliveries[offer.position], now)
  }

  claim every position, each in @deliveries {
    if @can_act(each, now) and not @gives_way(each, now) {
      any offer in result { offer.position == position }
    }
  }

  offers = @offers(now)
  if @running.count(step => @stalls.maps.has(step.edition)) < max(@throttle.limit / 2, 1) {
    return offers
  }

  healthy = offers.filter(offer => not @stalls.maps.has(@deliveries[offer.position].edition))
  is_paused =
    @has_emergency() and not healthy.any(offer => @deliveries[offer.position].job.is_emergency)
  if healthy.is_empty() or is_paused { offers } else { healthy }
}

fn Schedule.offers(self, now: MonotonicTime) -> List<Offer> {
  claim every offer in result {
    offer.position < @deliveries.size
      and @asks_for(@deliveries[offer.position], offer.action, now)
      and @can_act(@deliveries[offer.position], now)
  }

  claim every position, each in @deliveries {
    if @can_act(each, now) {
      any offer in result { offer.position == position }
    }
  }

  has_room = @requests_in_flight() < @throttle.limit
  var offers = List<Offer>()
  for position, each in @deliveries {
    if each.phase is :ready { continue }
    action = each.next_action(@download_of(each), @running, now) else continue
    if has_room or action is not :fetch(_) { offers.push(Offer { position, action }) }
  }

  offers
}

// A crew's jobs go in the order listed, so that it soon has some whole maps. A request that
// fails has still used its turn, or a crew whose requests all fail would get every turn.
fn Schedule.take_fair_turn(edit self, offers: [Offer]) -> Offer? {
  proved require every offer in offers {
    offer.position < @deliveries.size and offer.action is :fetch(_)
  }

  claim (result is none) == offers.is_empty()
  claim if result is some(offer) { offers.has(offer) }
  claim identical(self, Schedule { ..old self, crews: @crews, rounds: @rounds })
  claim if result is none { identical(self, old self) }
  claim if result is some(chosen) and chosen.action is :fetch(chunk) {
    every crew, prior in old @crews {
      @crews.get(crew) is some(share)
        and share.weight == prior.weight
        and if any offer in offers { @deliveries[offer.position].job.crew == crew } {
          share.lead
            == prior.lead
              - (@rounds.count - old @rounds.count) * prior.weight
              + if @deliveries[chosen.position].job.crew == crew {
                min(chunk_size, @deliveries[chosen.position].job.target.size - chunk * chunk_size)
              } else {
                0
              }
        }
    }
  }

  names = @crews.keys()
  wants = names.map(name => @length_of(try @first_offer(offers, name)))
  prove every crew, name in names {
    if any offer in offers { @deliveries[offer.position].job.crew == name } {
      wants[crew] is not none
    }
  }

  var crew_shares = @crews.values()
  turn = try shares.take_turn(edit crew_shares, wants)
  for crew, name in names {
    invariant every done in 0..crew { @crews.get(names[done]) == crew_shares[done] }

    @crews[name] = crew_shares[crew]
  }

  @rounds = proof_only(Rounds { count: @rounds.count + turn.rounds })
  @first_offer(offers, names[turn.crew]) else panic("the chosen crew made an offer")
}

fn Schedule.first_offer(self, offers: [Offer], crew: Str) -> Offer? {
  offers.first_where(offer => @deliveries[offer.position].job.crew == crew)
}

fn Schedule.length_of(self, offer: Offer) -> Length? {
  claim if offer.action is :fetch(chunk) {
    result is some(length)
      and length
        == min(chunk_size, @deliveries[offer.position].job.target.size - chunk * chunk_size)
  }

  :fetch(chunk) = offer.action else return none
  chunks.span(@deliveries[offer.position].job.target.size, chunk).length
}

// A running step is cut off once this is false.
pub fn Schedule.is_wanted(self, step: Step) -> Bool {
  claim if result and @is_emergency_waiting() { @is_urgent(step) }

  // Nothing else is cut off, as long as some job still has a use for it.
  claim result == any each in @deliveries {
    each.edition == step.edition
      and @downloads.get(step.edition) is some(download)
      and each.has_use_for(step, download)
      and @may_run(each)
  }

  download = @downloads.get(step.edition) else return false
  is_paused = @has_emergency()
  @deliveries.any(each => {
    each.edition == step.edition
      and each.has_use_for(step, download)
      and (each.job.is_emergency or not is_paused)
  })
}

// Says whether no listed job but the step's own still lacks its map.
pub fn Schedule.are_twins_ready(self, step: Step) -> Bool {
  claim result == every each in @deliveries {
    if each.job.target.edition() == step.edition and each.job.target != step.target {
      each.phase is :ready
    }
  }

  @deliveries.all(each => {
    each.edition != step.edition or each.job.target == step.target or each.phase is :ready
  })
}

pub fn Schedule.tablets_waiting_for(self, edition: Edition) -> List<Text> {
  @deliveries
    .filter(each => each.edition == edition and each.phase is :unchecked | :lacking)
    .map(each => each.job.target.tablet)
}

// The tablets that have an unfinished emergency.
pub fn Schedule.urgent_tablets(self) -> Set<Text> {
  urgent =
    @deliveries.filter(each => each.job.is_emergency and not each.is_finished(@download_of(each)))
  Set.of(urgent.map(each => Text(each.job.target.tablet)))
}

pub fn Schedule.targets(self) -> List<Target> { @deliveries.map(each => each.job.target) }

pub fn Schedule.lacked(self) -> List<Edition> {
  claim every each in @deliveries { each.phase is :ready or result.has(each.edition) }

  delivery.lacked_maps(@deliveries)
}

// The jobs for other contents under the same name.
pub fn Schedule.other_revisions(self, target: Target) -> List<Target> {
  @deliveries
    .filter(each => {
      each.edition.map.equals_no_case_ascii(target.map) and each.edition.sha256 != target.sha256
    })
    .map(each => each.job.target)
}

pub fn Schedule.is_yet_to_begin(self, edition: Edition) -> Bool {
  @downloads.get(edition) is some(download) and not download.has_begun
}

// A fetch says how its request went before it finishes, since saving the chunk may be slow or fail.
pub fn Schedule.note_arrival(edit self, edition: Edition) {
  @stalls.note_arrival(edition)
  @throttle.note_arrival()
}

pub fn Schedule.note_timeout(edit self, edition: Edition, chunk: Int) {
  @stalls.note_timeout(edition, chunk)
  @throttle.note_timeout()
}

// Returns false if the server's answer counts as a failure.
pub fn Schedule.note_busy(edit self) -> Bool {
  is_excused = @throttle.note_busy(@requests_in_flight() - 1)
  if is_excused { @line.note_busy() }
  is_excused
}

// Only the claims use these two, since they can't call a function that edits.
fn finished_delivery(
  take each: Delivery,
  step: Step,
  outcome: Outcome,
  now: MonotonicTime,
  max_attempts: Int,
) -> Delivery {
  each.finish(step, outcome, now, max_attempts)
  each
}

fn finished_download(
  take download: Download,
  step: Step,
  outcome: Outcome,
  now: MonotonicTime,
  max_attempts: Int,
) -> Download {
  download.finish(step, outcome, now, max_attempts)
  download
}

pub fn Schedule.finish(edit self, step: Step, outcome: Outcome, now: MonotonicTime) {
  claim @running == (old @running).filter(other => other != step)

  // The outcome reaches the step's own job and download, and nothing else changes.
  claim identical(self, Schedule {
    ..old self,
    deliveries: @deliveries,
    downloads: @downloads,
    running: @running,
    line: @line,
  })

  // A chunk only comes to be owed if its own request kept its turn, and its download still wants
  // it.
  claim every edition: Edition {
    every chunk: Int {
      was_owed = (old @line).is_owed(edition, chunk)
      @line.is_owed(edition, chunk)
        == if step.fetches(edition, chunk) {
          (old @line).keeps_turn(edition, chunk, outcome)
            and (was_owed or (old self).has_download_waiting_for(step))
        } else {
          was_owed
        }
    }
  }

  claim @deliveries.size == old @deliveries.size
  claim every position, prior in old @deliveries {
    identical(
      @deliveries[position],
      if prior.place == step.place {
        finished_delivery(prior, step, outcome, now, @max_attempts)
      } else {
        prior
      },
    )
  }

  claim every edition, prior in old @downloads {
    @downloads.get(edition) is some(download)
      and identical(
        download,
        if edition == step.edition {
          finished_download(prior, step, outcome, now, @max_attempts)
        } else {
          prior
        },
      )
  }

  @running.retain(other => other != step)
  if step.action is :fetch(chunk) {
    if not @line.keeps_turn(step.edition, chunk, outcome) {
      @line.end_turn(step.edition, chunk)
    } else if @has_download_waiting_for(step) {
      @line.owe(step.edition, chunk)
    }
  }

  if edit @downloads.get(step.edition) is some(download) {
    download.finish(step, outcome, now, @max_attempts)
  }

  edit owner = @deliveries.first_where(each => each.place == step.place) else return
  owner.finish(step, outcome, now, @max_attempts)
}

fn Schedule.has_download_waiting_for(self, step: Step) -> Bool {
  @downloads.get(step.edition) is some(download) and download.is_waiting_for(step)
}

pub fn Schedule.time_to_next_retry(self, now: MonotonicTime) -> Duration {
  // An idle worker neither spins nor sleeps through a retry.
  claim result > 0s
  claim result == forever
    or (any each in @deliveries {
      each.setback is some(setback) and result == setback.retry_at - now
    })
    or any _, download in @downloads {
      any _, setback in download.setbacks { result == setback.retry_at - now }
    }

  claim every each in @deliveries {
    if each.setback is some(setback) and now < setback.retry_at { result <= setback.retry_at - now }
  }

  claim every _, download in @downloads {
    every _, setback in download.setbacks {
      if now < setback.retry_at { result <= setback.retry_at - now }
    }
  }

  var soonest = forever
  for each in @deliveries {
    if each.setback is some(setback) and now < setback.retry_at {
      soonest = min(soonest, setback.retry_at - now)
    }
  }

  for _, download in @downloads { soonest = min(soonest, download.time_to_next_retry(now)) }
  soonest
}

pub fn Schedule.is_finished(self) -> Bool {
  claim result == every each in @deliveries { not @is_unfinished(each) }

  @deliveries.all(each => each.phase is :ready or each.is_finished(@download_of(each)))
}

// Only the proof uses this. The schedule can't get stuck: until it's finished, a step is running, a
// retry is coming, or a worker that asks is given a step.
pub fn Schedule.has_way_on(take self, now: MonotonicTime) -> Bool {
  claim result

  if @is_finished() or not @running.is_empty() { return true }
  if @deliveries.any(each => each.setback is some(setback) and now < setback.retry_at) {
    return true
  }

  if @downloads.any(
    (_, download) => download.setbacks.any((_, setback) => now < setback.retry_at)
  ) {
    return true
  }

  prove every _, download in @downloads {
    download.phase is :given_up(_) or download.has_disk_work() or download.can_fetch(@running, now)
  }

  @start_next(now) is not none
}

pub data Report { deliveries: List<Delivery>, refusals: List<Text> }

pub fn Schedule.report(self) -> Report {
  // No job is left out, since a run with only ready jobs in its report counts as a success.
  claim result.deliveries.size == @deliveries.size and result.refusals == @refusals
  claim every position, each in @deliveries {
    @downloads.get(each.edition) is some(download)
      and identical(result.deliveries[position], each.settled(download))
  }

  Report {
    deliveries: @deliveries.map(each => each.settled(@download_of(each))),
    refusals: @refusals,
  }
}
