// What could spoil a batch or mislead the heat treater, though the answer to her job is right.
import ./plan { Plan }
import ./profile

pub type Warning =
  | much_too_deep  // The case could harden a thin part right through.

pub fn for_plan(plan: Plan) -> List<Warning> {
  if is_much_too_deep(plan) { [:much_too_deep] } else { [] }
}

// Whether the case, as it's shown, is over 125% of the wanted depth with its margin. Both sides are
// whole numbers, so that rounding can't tip a case that's exactly on the limit.
fn is_much_too_deep(plan: Plan) -> Bool {
  shown = profile.whole_microns(plan.case_depth)
  wanted = F64(plan.job.case_depth.units)
  shown * 100.0 * 100.0 > wanted * 125.0 * F64(100 + plan.job.margin)
}
