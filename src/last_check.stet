// Checks the delivered maps again as the run ends.
import ./checking { has_map }
import ./jobs { Target }
import ./rack { Rack }
import ./schedule { Report }
import ./shared_work { Work }
import ./sightings

const not_found = "can't be found any more"

// A map that was ready hours ago may not be now.
pub fn final_report(rack: Rack) -> Report {
  // It can take a job's readiness away, but never grant it.
  claim last Work.report returned reported
    and result.refusals == reported.refusals
    and result.deliveries.size == reported.deliveries.size
    and every position, each in result.deliveries {
      if each.phase is :ready { identical(each, reported.deliveries[position]) }
    }

  // Whatever happened earlier, a map is only reported as ready if it passes its checksum now.
  claim every each in result.deliveries {
    if each.phase is :ready { has_map(_, each.job.target) returned true }
  }

  var report = Work.report()
  for edit each in report.deliveries {
    if each.phase is :ready and look_again(each.job.target, rack) is some(problem) {
      each.lose_map(problem)
    }
  }

  // Reading all those maps takes long enough for a tablet to leave.
  names = Set.of(report.deliveries.map(each => each.job.target.tablet))
  gone = names.filter(name => as_cleanup(() => sightings.is_known_missing(rack, name)))
  for edit each in report.deliveries {
    if each.phase is :ready and gone.has(each.job.target.tablet) { each.lose_map(not_found) }
  }

  report
}

// Says what's wrong with a delivered map, if anything. After a stop, all the maps share the five
// seconds that cleanups get.
fn look_again(target: Target, rack: Rack) -> Text? {
  is_there = as_cleanup(() => has_map(rack, target)) catch e {
    return if e.reason is :canceled {
      "the run was stopped before its last check"
    } else {
      "can't be checked any more: {e.unquoted()}"
    }
  }

  if is_there { none } else { not_found }
}
