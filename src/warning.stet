// What could spoil a batch or mislead the heat treater, though the answer to her job is right.
import ./blame { Obstacle }
import ./job { Job }
import ./plan { Plan }
import ./profile

pub type Warning =
  | much_too_deep         // The case could harden a thin part right through.
  | unusual_diffusion     // The figure may be in the wrong unit.
  | unusual_transfer      // So may this one.
  | step_in_the_way(Int)  // To the minute, the job takes this many.
  | rich_furnace          // Its lowest potential is above the surface's range, but isn't blamed.

pub fn for_plan(plan: Plan) -> List<Warning> {
  claim result.has(:much_too_deep) == is_much_too_deep(plan)
  claim not result.any(warning => warning is :step_in_the_way(_) | :rich_furnace)

  var warnings = List<Warning>()
  if is_much_too_deep(plan) { warnings.push(:much_too_deep) }
  warnings + unusual_figures(plan.job)
}

pub fn for_refusal(job: Job, obstacles: [Obstacle], total_to_the_minute: Int?) -> List<Warning> {
  claim not result.has(:much_too_deep)
  claim every total: Int {
    result.has(:step_in_the_way(total)) == (total_to_the_minute == total)
  }

  // **A furnace that's too rich is blamed or warned of,** but not both.
  claim if job.min_potential - job.surface > job.tolerance {
    result.has(:rich_furnace) != obstacles.has(:furnace_too_rich)
  } else {
    not result.has(:rich_furnace)
  }

  var warnings = unusual_figures(job)
  if total_to_the_minute is some(total) { warnings.push(:step_in_the_way(total)) }
  if job.is_furnace_too_rich() and not obstacles.has(:furnace_too_rich) {
    warnings.push(:rich_furnace)
  }

  warnings
}

// Whether the case, as it's shown, is over 125% of the wanted depth with its margin. Both sides are
// whole numbers, so that rounding can't tip a case that's exactly on the limit.
fn is_much_too_deep(plan: Plan) -> Bool {
  // **The limit is a quarter past the depth that's aimed for,** to within a part in a million.
  claim if profile.whole_microns(plan.case_depth) > 1250.001 * plan.job.aimed_depth() { result }
  claim if result {
    profile.whole_microns(plan.case_depth) > 1249.999 * plan.job.aimed_depth()
  }

  shown = profile.whole_microns(plan.case_depth)
  wanted = F64(plan.job.case_depth.units)

  // These tie the whole numbers to the aimed depth.
  spec limit = wanted * 125.0 * F64(100 + plan.job.margin)
  prove (wanted - 1000.0 * plan.job.wanted_depth()).abs() <= 1e-12 * wanted
  prove (limit - 12500000.0 * plan.job.aimed_depth()).abs() <= 1e-9 * limit
  shown * 100.0 * 100.0 > wanted * 125.0 * F64(100 + plan.job.margin)
}

fn unusual_figures(job: Job) -> List<Warning> {
  var warnings = List<Warning>()
  if not (1e-6 <= job.diffusion <= 3e-4) { warnings.push(:unusual_diffusion) }
  if job.transfer is some(transfer) and not (5e-5 <= transfer <= 3e-3) {
    warnings.push(:unusual_transfer)
  }

  warnings
}
