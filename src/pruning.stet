// Decides which tablets --prune has yet to clear. It goes by the first job list of the run.
import ./jobs { JobList, Target }

pub type Plan {
  is_waiting_for_list: Bool,
  pub readonly first: List<Target> = [],
  pub readonly uncleared: List<Text> = [],
}

pub fn Plan.new(is_pruning: Bool) -> Plan { Plan { is_waiting_for_list: is_pruning } }

// Returns false if this list calls the pruning off. A refused entry may name any map on any tablet.
pub fn Plan.note_list(edit self, list: JobList) -> Bool {
  if not @is_waiting_for_list { return true }
  @is_waiting_for_list = false
  if not list.refusals.is_empty() { return false }
  @first = list.jobs.map(job => job.target)
  @uncleared = Set.of(@first.map(target => Text(target.tablet))).keys()
  true
}

pub fn Plan.take_uncleared(edit self) -> List<Text> { replace(edit @uncleared, []) }
