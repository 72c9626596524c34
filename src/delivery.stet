// One job's progress on its own tablet, and what it needs next.
import ./download { Download }
import ./jobs { Edition, Job }
import ./steps { Action, Outcome, Setback, Step, is_due, next_setback }

// A job is only given up on here for trouble with its own tablet. If its download is given up on,
// it's still `lacking`, so that it comes back when the download does.
pub type Phase = unchecked | lacking | ready | given_up(reason: Text)

pub type Delivery {
  pub readonly job: Job,
  pub readonly edition: Edition,
  pub readonly place: Text,
  pub readonly phase: Phase = :unchecked,
  pub readonly setback: Setback? = none,  // of its own steps, which are all on the disk
}
  claim @edition == @job.target.edition() and @place == @job.target.place()

pub fn Delivery.new(job: Job) -> Delivery {
  claim result.job == job and result.is_fresh()

  Delivery { job, edition: job.target.edition(), place: job.target.place() }
}

// It knows nothing of the tablet, and may look at once.
pub spec fn Delivery.is_fresh(self) -> Bool { @phase is :unchecked and @setback is none }

// It's for the same map as `prior`, and has all of its progress.
pub spec fn Delivery.continues(self, prior: Delivery) -> Bool {
  @job.target == prior.job.target and @phase == prior.phase and @setback == prior.setback
}

// Its tablet is failing, and `job` makes it an emergency.
pub spec fn Delivery.is_revived_by(self, job: Job) -> Bool {
  job.is_emergency and not @job.is_emergency and (@setback is not none or @phase is :given_up(_))
}

// Takes in the job that a newer list has for the same place.
pub fn Delivery.relist(edit self, job: Job) {
  // The list has the last word on everything about a job, such as whether it's an emergency.
  claim @job == job

  // Nothing carries over to a map that differs in any way, even under the same revision name.
  claim if job.target != old @job.target { @is_fresh() }

  // The same map keeps all its progress, unless it's a failing job that has become an emergency.
  claim if job.target == old @job.target {
    if (old self).is_revived_by(job) { @is_fresh() } else { @continues(old self) }
  }

  is_promoted = job.is_emergency and not @job.is_emergency
  is_failing = @setback is not none or @phase is :given_up(_)
  if job.target != @job.target or (is_promoted and is_failing) {
    self = Delivery(job)
  } else {
    @job = job
  }
}

// Here and below, `download` is the one that the job shares with its twins.
pub fn Delivery.is_finished(self, download: Download) -> Bool {
  claim result
    == (@phase is :ready | :given_up(_) or (@phase is :lacking and download.phase is :given_up(_)))

  match @phase {
    :unchecked => false
    :lacking => download.phase is :given_up(_)
    :ready | :given_up(_) => true
  }
}

// No step is at work on the job's file. So an older revision's last steps end before this one
// begins, and it can't be published on top.
pub fn Delivery.is_idle(self, running: [Step]) -> Bool {
  claim result == every step in running { step.place != @place or step.action is :fetch(_) }

  running.all(step => step.action is :fetch(_) or step.place != @place)
}

// The job has a step of its own to take.
pub spec fn Delivery.can_use_disk(
  self,
  download: Download,
  running: [Step],
  now: MonotonicTime,
) -> Bool {
  is_due(@setback, now)
    and @is_idle(running)
    and (@phase is :unchecked
      or (@phase is :lacking and download.has_disk_work() and download.is_idle(running)))
}

// The job can spend a turn on its download, even while its own tablet is failing.
pub spec fn Delivery.can_fetch(
  self,
  download: Download,
  running: [Step],
  now: MonotonicTime,
) -> Bool {
  @phase is :unchecked | :lacking
    and download.can_fetch(running, now)
    and not @can_use_disk(download, running, now)
}

pub spec fn Delivery.can_act(
  self,
  download: Download,
  running: [Step],
  now: MonotonicTime,
) -> Bool {
  @can_use_disk(download, running, now) or @can_fetch(download, running, now)
}

// `running` has the steps that are under way, for every job.
pub fn Delivery.next_action(
  self,
  download: Download,
  running: [Step],
  now: MonotonicTime,
) -> Action? {
  claim (result is not none) == @can_act(download, running, now)
  claim (result is some(:fetch(_))) == @can_fetch(download, running, now)
  claim if result is some(:fetch(chunk)) {
    download.phase is :fetching and download.may_fetch(chunk, running, now)
  }

  claim if result is some(:inspect) { @phase is :unchecked }

  // Twins search and publish one at a time, so that wrong chunks only count against them once.
  claim if result is some(:search(_) | :publish(_)) {
    result == download.disk_work()
      and @phase is :lacking
      and @is_idle(running)
      and download.is_idle(running)
  }

  if @is_finished(download) { return none }
  if @disk_work(download, running) is some(action) and is_due(@setback, now) and @is_idle(running) {
    return action
  }

  :fetch(try download.next_chunk(running, now))
}

fn Delivery.disk_work(self, download: Download, running: [Step]) -> Action? {
  if @phase is :unchecked { return :inspect }
  if download.is_idle(running) { download.disk_work() } else { none }
}

pub fn Delivery.step(self, action: Action) -> Step {
  Step { target: @job.target, edition: @edition, place: @place, action }
}

// A step may end after its job has moved on, and its outcome is then of no use.
pub fn Delivery.is_waiting_for(self, step: Step) -> Bool {
  claim result
    == (step.target == @job.target
      and step.action is not :fetch(_)
      and @phase == if step.action is :inspect { Phase.unchecked } else { Phase.lacking })

  step.target == @job.target and match step.action {
    :inspect => @phase is :unchecked
    :search(_) | :publish(_) => @phase is :lacking
    :fetch(_) => false
  }
}

// A chunk is of use to every twin that has yet to get the map, whoever's turn it was.
pub fn Delivery.has_use_for(self, step: Step, download: Download) -> Bool {
  if step.action is :fetch(_) {
    @phase is :unchecked | :lacking and download.is_waiting_for(step)
  } else {
    @is_waiting_for(step)
  }
}

pub fn Delivery.finish(
  edit self,
  step: Step,
  outcome: Outcome,
  now: MonotonicTime,
  max_attempts: Int,
) {
  // Only the disk's own word makes a job ready.
  claim if @phase is :ready {
    old @phase is :ready or (outcome is :map_ready and step.target == @job.target)
  }

  claim @job == old @job

  // Neither a request nor another tablet's trouble uses any of its own attempts.
  claim if not (old self).is_waiting_for(step) { identical(self, old self) }
  claim if (old self).is_waiting_for(step) {
    match outcome {
      :map_missing => @phase is :lacking and @setback is none
      :map_ready => @phase is :ready and @setback is none
      :interrupted => identical(self, old self)
      :failed(reason) => @setback == next_setback(old @setback, now, max_attempts)
        and @phase == if @setback is none { Phase.given_up(reason) } else { old @phase }
      else => @phase == old @phase and @setback is none
    }
  }

  if not @is_waiting_for(step) or outcome is :interrupted { return }
  if outcome is :failed(reason) {
    @setback = next_setback(@setback, now, max_attempts)
    if @setback is none { @phase = :given_up(reason) }
    return
  }

  @setback = none
  if outcome is :map_missing { @phase = :lacking }
  if outcome is :map_ready { @phase = :ready }
}

// The job as it's to be reported, with the reason if its download was given up on.
pub fn Delivery.settled(self, download: Download) -> Delivery {
  claim result.job == @job
  claim result.phase
    == if @phase is :lacking and download.phase is :given_up(reason) {
      Phase.given_up(reason)
    } else {
      @phase
    }

  var settled = copy self
  if @phase is :lacking and download.phase is :given_up(reason) {
    settled.phase = :given_up(reason)
  }

  settled
}

// The map was ready, and can't be vouched for now.
pub fn Delivery.lose_map(edit self, problem: Str) {
  claim @phase is :given_up(_)

  @phase = :given_up("it was delivered, but {problem}")
}

// The maps that aren't ready for every tablet.
pub fn lacked_maps(deliveries: [Delivery]) -> List<Edition> {
  deliveries.filter(each => each.phase is not :ready).map(each => each.edition)
}
