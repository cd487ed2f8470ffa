// What could spoil a batch or mislead the heat treater, though the answer to her job is right.
import ./blame { Obstacle }
import ./job { Job }
import ./plan { Plan }
import ./profile

pub type Warning =
  | much_too_deep         // The case could harden a thin part right through.
  | unusual_diffusion     // The figure may be in the wrong unit.
  | unusual_transfer      // So may this one.
  | step_in_the_way(Int)  // To the minute, the job takes this many.
  | rich_furnace          // Its lowest potential is above the surface's range, but isn't blamed.

pub fn for_plan(plan: Plan) -> List<Warning> {
  claim result.has(:much_too_deep) == is_much_too_deep(plan)
  claim not result.any(warning => warning is :step_in_the_way(_) | :rich_furnace)

  var warnings = List<Warning>()
  if is_much_too_deep(plan) { warnings.push(:much_too_deep) }
  warnings + unusual_figures(plan.job)
}

pub fn for_refusal(job: Job, obstacles: [Obstacle], total_to_the_minute: Int?) -> List<Warning> {
  claim not result.has(:much_too_deep)
  claim every total: Int {
    result.has(:step_in_the_way(total)) == (total_to_the_minute == total)
  }

  // **A furnace that's too rich is blamed or warned of,** but not both.
  claim if job.min_potential - job.surface > job.tolerance {
    result.has(:rich_furnace) != obstacles.has(:furnace_too_rich)
  } else {
    not result.has(:rich_furnace)
  }

  var warnings = unusual_figures(job)
  if total_to_the_minute is some(total) { warnings.push(:step_in_the_way(total)) }
  if job.is_furnace_too_rich() and not obstacles.has(:furnace_too_rich) {
    warnings.push(:rich_furnace)
  }

  warnings
}

// A case is much too deep once it's over this percentage of the wanted depth with its margin.
const deepest_percent = 125.0

// Goes by the case depth as it's shown.
fn is_much_too_deep(plan: Plan) -> Bool {
  // **The limit is a quarter past the depth that's aimed for,** to within a part in a million.
  spec quarter = 0.25
  spec slack = 1e-6
  claim if is_past_aim_by(plan, quarter + slack) { result }
  claim if result { is_past_aim_by(plan, quarter - slack) }

  // Neither percentage is divided by its 100. That keeps both sides whole numbers, so that rounding
  // can't tip a case that's exactly on the limit.
  wanted_microns = F64(plan.job.case_depth.units)
  scaled_limit = wanted_microns * deepest_percent * F64(100 + plan.job.margin)
  scaled_depth = profile.whole_microns(plan.case_depth) * 100.0 * 100.0

  // These tie the whole numbers to the aimed depth, to within rounding.
  spec aimed_microns = microns_per_mm * plan.job.aimed_depth()
  prove (wanted_microns - microns_per_mm * plan.job.wanted_depth()).abs() <= 1e-12 * wanted_microns
  prove (scaled_limit - aimed_microns * deepest_percent * 100.0).abs() <= 1e-9 * scaled_limit
  scaled_depth > scaled_limit
}

const microns_per_mm = 1000.0

// The case, as it's shown, is deeper than the depth that's aimed for by more than this share of it.
spec fn is_past_aim_by(plan: Plan, share: F64) -> Bool {
  profile.whole_microns(plan.case_depth) > (1.0 + share) * microns_per_mm * plan.job.aimed_depth()
}

// Both ends count as inside. `text` is the same range as a warning words it.
pub data UsualRange { low: F64, high: F64, text: Str }

pub const usual_diffusion = UsualRange { low: 1e-6, high: 3e-4, text: "1e-6 to 3e-4 mm²/s" }
pub const usual_transfer = UsualRange { low: 5e-5, high: 3e-3, text: "5e-5 to 3e-3 mm/s" }

fn UsualRange.has(self, figure: F64) -> Bool { @low <= figure <= @high }

fn unusual_figures(job: Job) -> List<Warning> {
  var warnings = List<Warning>()
  if not usual_diffusion.has(job.diffusion) { warnings.push(:unusual_diffusion) }
  if job.transfer is some(transfer) and not usual_transfer.has(transfer) {
    warnings.push(:unusual_transfer)
  }

  warnings
}
