// Decides which tablets --prune clears, and when. It goes by the first job list of the run.
import semaphore { Semaphore }
import tasks
import ./clearing
import ./jobs { JobList, Target }
import ./rack { Rack }
import ./shared_work { Work, changed }

pub type Plan {
  is_waiting_for_list: Bool,
  first: List<Target> = [],
  uncleared: Set<Text> = Set(),
  missed: Set<Text> = Set(),  // tablets that couldn't be listed, and are left to their own jobs
}
  // Only a tablet with a job on the first list is ever due to be cleared.
  claim every tablet in @uncleared {
    any target in @first { target.tablet == tablet }
  }
  claim if @is_waiting_for_list { @uncleared.is_empty() }

pub shared port Pruning = Plan {
  note_list,
  is_done,
  due,
  first_targets,
  note_cleared,
  note_delivery,
}

pub fn Plan.new(is_pruning: Bool) -> Plan {
  claim result.is_waiting_for_list == is_pruning and result.uncleared.is_empty()

  Plan { is_waiting_for_list: is_pruning }
}

// Returns false if this list calls the pruning off. A refused entry may name any map on any tablet.
pub fn Plan.note_list(edit self, list: JobList) -> Bool {
  claim not @is_waiting_for_list
  claim result == (list.refusals.is_empty() or not old @is_waiting_for_list)
  claim if not old @is_waiting_for_list {
    identical(self, old self)
  } else if list.refusals.is_empty() {
    @first == list.jobs.map(job => job.target)
      and every job in list.jobs { @uncleared.has(job.target.tablet) }
  } else {
    @uncleared.is_empty()
  }

  if not @is_waiting_for_list { return true }
  @is_waiting_for_list = false
  if not list.refusals.is_empty() { return false }
  @first = list.jobs.map(job => job.target)
  @uncleared = Set.of(@first.map(target => Text(target.tablet)))
  true
}

pub fn Plan.is_done(self) -> Bool { @uncleared.is_empty() }

// Returns the tablets to clear before a job goes on with its `own`. That's all of them, so that no
// file goes while it's being copied. But emergencies only wait for their tablets, which are
// `urgent`.
pub fn Plan.due(self, own: Text?, urgent: Set<Text>) -> List<Text> {
  claim every tablet in result { @uncleared.has(tablet) }
  claim if own is some(tablet) and @uncleared.has(tablet) { result.has(tablet) }

  // While there's an emergency, it waits for no tablet that doesn't have one.
  claim every tablet in result { own == tablet or urgent.is_empty() or urgent.has(tablet) }

  @uncleared.keys().filter(tablet => {
    own == tablet or not (@missed.has(tablet) or is_paused(tablet, urgent))
  })
}

fn is_paused(tablet: Text, urgent: Set<Text>) -> Bool {
  not urgent.is_empty() and not urgent.has(tablet)
}

pub fn Plan.first_targets(self) -> List<Target> {
  claim result == @first

  @first
}

pub fn Plan.note_cleared(edit self, tablets: [Text], missed: Set<Text>) {
  claim @first == old @first and @is_waiting_for_list == old @is_waiting_for_list
  claim (old @uncleared).has_all(@uncleared)

  for tablet in tablets {
    if missed.has(tablet) { @missed.add(tablet) } else { @uncleared.swap_remove(tablet) }
  }
}

// Once a tablet has been given a map, it's too late to clear it, even if it was missed until then.
pub fn Plan.note_delivery(edit self, tablet: Text) {
  claim @first == old @first and @is_waiting_for_list == old @is_waiting_for_list
  claim (old @uncleared).has_all(@uncleared) and not @uncleared.has(tablet)

  @uncleared.swap_remove(tablet)
}

// One worker at a time clears tablets.
pub shared port Clearing = Semaphore

// Clears the tablets that are due before a job goes on with its `own`. Returns false if that was
// cut off.
pub fn clear_if_due(own: Text?, rack: Rack) -> Bool {
  if Pruning.is_done() or Pruning.due(own, Work.urgent_tablets()).is_empty() { return true }
  semaphore.with_permit(Clearing, () => clear_due_tablets(own, rack)) catch _ { return false }
  true
}

fn clear_due_tablets(own: Text?, rack: Rack) {
  claim before clearing.clear(_, cleared, spared) {
    last Pruning.due returned chosen
      and cleared == chosen
      and last Pruning.first_targets returned first
      and every target in first { spared.has(target) }
  }

  // Another worker may have seen to them during the wait.
  due = Pruning.due(own, Work.urgent_tablets())
  if due.is_empty() { return }

  // This may have been put off for a while, so what the list wants by now is spared too.
  listed = Pruning.first_targets() + Work.targets()

  // The step isn't cut off if its own job becomes an emergency, but the other tablets have to wait.
  missed = tasks.cancel_when(
    () => clearing.clear(rack, due, listed),
    () => {
      _ = changed.wait_until(forever, () => {
        urgent = Work.urgent_tablets()
        due.any(tablet => is_paused(tablet, urgent))
      })
    },
  )
  Pruning.note_cleared(due, missed)
}
