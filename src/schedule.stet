// Decides which step runs next, among all the jobs.
import ./chunks { Length }
import ./download { Action, Download, Outcome, Step }
import ./jobs { JobList }
import ./shares { Share }

pub type Schedule {
  max_attempts: Int,
  downloads: List<Download> = [],  // in the job list's order
  refusals: List<Text> = [],
  crews: Map<Text, Share> = Map(),
  running: List<Step> = [],
}

// Something that the download at this position could do now.
data Offer { position: Size, action: Action }

pub fn Schedule.new(max_attempts: Int) -> Schedule { Schedule { max_attempts } }

// Jobs and crews that are still listed keep their progress and their place in the turns.
pub fn Schedule.set_list(edit self, list: JobList) {
  var earlier = Map<Text, Download>(), crews = Map<Text, Share>()
  for each in take replace(edit @downloads, []) { earlier[each.place] = each }
  for job in list.jobs {
    var each = earlier.swap_remove(job.target.place()) else Download(job)
    each.relist(job)
    @downloads.push(each)
    crews[job.crew] = Share { weight: job.weight, lead: @crews.get(job.crew)?.lead else 0 }
  }

  (@crews, @refusals) = (crews, list.refusals)
}

// Chooses a step, which the caller has to carry out and then pass to `finish`.
pub fn Schedule.start_next(edit self, now: MonotonicTime) -> Step? {
  offers = @offers(now)

  // Work on the disk costs the crews nothing, so it needn't wait for a turn.
  free = offers.first_where(offer => offer.action is not :fetch(_))
  offer = try (free else @take_fair_turn(offers))
  step = @downloads[offer.position].step(offer.action)
  @running.push(step)
  step
}

fn Schedule.offers(self, now: MonotonicTime) -> List<Offer> {
  var offers = List<Offer>()
  for position, each in @downloads {
    if each.next_action(@running, now) is some(action) { offers.push(Offer { position, action }) }
  }

  offers
}

// A crew's jobs go in the order listed, so that it soon has some whole maps. A request that
// fails has still used its turn, or a crew whose requests all stall would get every worker.
fn Schedule.take_fair_turn(edit self, offers: [Offer]) -> Offer? {
  var first_offers = Map<Text, Offer>()
  for offer in offers {
    _ = first_offers.get_or_insert(@downloads[offer.position].job.crew, offer)
  }

  names = @crews.keys()
  wants = names.map(name => @length_of(try first_offers.get(name)))
  var crew_shares = @crews.values()
  turn = try shares.take_turn(edit crew_shares, wants)
  for crew, name in names { @crews[name] = crew_shares[crew] }
  first_offers.get(names[turn.crew]) else panic("the chosen crew made an offer")
}

fn Schedule.length_of(self, offer: Offer) -> Length? {
  :fetch(chunk) = offer.action else return none
  chunks.span(@downloads[offer.position].job.target.size, chunk).length
}

// A running step is cut off once this is false.
pub fn Schedule.is_wanted(self, step: Step) -> Bool {
  @downloads.any(each => each.place == step.place and each.is_waiting_for(step))
}

pub fn Schedule.finish(edit self, step: Step, outcome: Outcome, now: MonotonicTime) {
  @running.retain(other => other != step)
  edit owner = @downloads.first_where(each => each.place == step.place) else return
  owner.finish(step, outcome, now, @max_attempts)
}

pub fn Schedule.time_to_next_retry(self, now: MonotonicTime) -> Duration {
  waits = @downloads.filter_map(each => (try each.retry_at) - now)
  waits.filter(wait => wait > 0s).min() else forever
}

pub fn Schedule.is_finished(self) -> Bool { @downloads.all(each => each.is_finished()) }

pub data Report { downloads: List<Download>, refusals: List<Text> }

pub fn Schedule.report(self) -> Report { Report { downloads: @downloads, refusals: @refusals } }
