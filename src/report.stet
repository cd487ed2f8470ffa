// Words a plan, or the obstacles to one, for the heat treater.
import unicode
import ./blame { Obstacle }
import ./job { Job }
import ./plan { Plan }
import ./profile { Carbon, Percent, Reading, Schedule, whole_microns }
import ./warning { Warning, usual_diffusion, usual_transfer }

pub fn recommendation(plan: Plan) -> Text {
  // She sets her furnace from these lines, so they have the plan's own times and potentials.
  claim result.bytes.starts_with(times_for(plan.job, plan.profile.schedule))

  // No stage is shown at a potential that her furnace can't hold.
  claim before stage(_, potential) {
    plan.job.min_potential <= potential <= plan.job.max_potential
  }

  // The only case depth that's shown is the plan's, and it's at least what she wanted.
  claim before reached(depth) {
    depth == plan.case_depth and depth >= plan.job.wanted_depth()
  }

  predicted = results(plan) + warning_paragraph(plan.job, warning.for_plan(plan))
  [times(plan), predicted, carbon_table(plan), assumptions(plan.job)].join("\n")
}

spec fn times_for(job: Job, schedule: Schedule) -> [u8] {
  diffuse = job.surface.clamp(job.min_potential, job.max_potential)
  "Recommended schedule for steel with {level(job.steel.carbon)} carbon\n".bytes
    + "  Boost    {stage(schedule.boost, job.max_potential)}\n".bytes
    + "  Diffuse  {stage(schedule.diffuse, diffuse)}\n".bytes
    + "  Total    {clock(schedule.total())}\n".bytes
}

fn times(plan: Plan) -> Text {
  claim result.bytes == times_for(plan.job, plan.profile.schedule)

  conditions = plan.profile.conditions
  schedule = plan.profile.schedule
  """
    Recommended schedule for steel with {level(conditions.steel)} carbon
      Boost    {stage(schedule.boost, conditions.boost)}
      Diffuse  {stage(schedule.diffuse, conditions.diffuse)}
      Total    {clock(schedule.total())}

    """
}

fn stage(minutes: Int, potential: Percent) -> Text {
  if minutes == 0 {
    "none"
  } else {
    "{clock(minutes)} at a carbon potential of {level(potential)}"
  }
}

fn results(plan: Plan) -> Text {
  job = plan.job
  """
    Predicted result
      Case depth      {reached(plan.case_depth)} (wanted: {wanted_depth(job)})
      Surface carbon  {carbon(plan.surface)}% (wanted: {wanted_surface(job)})
      Richest point   {carbon(plan.peak)}%, at a depth of {plan.peak.depth.to_fixed(3)} mm

    """
}

const marks_per_percent = 50

fn carbon_table(plan: Plan) -> Text {
  var rows: List<List<Text>> = [["Depth (mm)", "Carbon (%)", "# is case, and - is below it"]]
  for row in plan.rows {
    mark = if row.carbon >= plan.job.case_carbon { "#" } else { "-" }
    bar = mark.repeat((row.carbon * marks_per_percent).to_int(:half_up))
    rows.push([row.depth.to_fixed(3), carbon(row), bar])
  }

  unicode.format_table(rows, [:right, :right])
}

fn assumptions(job: Job) -> Text {
  """
    Simplifying assumptions
      - {surface_assumption(job)}
      - The times are at temperature. Heating, cooling and quenching move no carbon.
      - One diffusion figure holds throughout. Really it rises with carbon.
      - The part is flat, and much thicker than its case. Tooth tips and corners
        take up more carbon, and roots less.
      - The steel starts uniform, and all of its carbon stays dissolved. Keep the
        boost below the level at which your steel forms carbides.
      - Case depth is judged by carbon and not by hardness, before any grinding.
    Confirm a new schedule with a test piece.

    """
}

fn surface_assumption(job: Job) -> Str {
  if job.lags() {
    """
      The surface lags by your transfer coefficient, which holds throughout. The
          furnace itself changes potential at once, though a real one takes minutes.
      """
  } else {
    """
      The surface takes on the furnace's potential at once, and so does each
          change of potential. Real furnaces and surfaces lag, most of all in short
          stages, so a real part may need longer in both.
      """
  }
}

pub fn refusal(job: Job, obstacles: [Obstacle], total_to_the_minute: Int?) -> Text {
  var text = "No schedule that was tried meets both targets.\n"
  for obstacle in obstacles {
    text.add("\nThe obstacle is {target(job, obstacle)}.\n{explanation(job, obstacle)}\n")
  }

  text + warning_paragraph(job, warning.for_refusal(job, obstacles, total_to_the_minute))
}

fn target(job: Job, obstacle: Obstacle) -> Text {
  match obstacle {
    :too_shallow(_) => "the case depth ({wanted_depth(job)})"
    :furnace_too_lean
        | :furnace_too_rich
        | :no_time_to_diffuse(_)
        | :no_time_to_enrich(_)
        | :between_steps => {
      "the surface carbon ({wanted_surface(job)})"
    }
  }
}

fn explanation(job: Job, obstacle: Obstacle) -> Text {
  longest = clock(job.max_minutes())
  match obstacle {
    :too_shallow(depth) => {
      "Boosting at {level(job.max_potential)} for all of the {longest} reaches only {reached(depth)}."
    }
    :furnace_too_lean => "The furnace can't go above {level(job.max_potential)}."
    :furnace_too_rich => "The furnace can't go below {level(job.min_potential)}."
    :no_time_to_diffuse(depth) => """
      {runs_tried(job)}, every run of up to {longest}
      that's deep enough leaves more than {level(job.richest_surface())} at or under the surface.
      With enough diffusing to lower that, {longest} reaches only {reached(depth)},
      short of the case depth ({wanted_depth(job)}).
      """
    :no_time_to_enrich(surface) => {
      "Boosting at {level(job.max_potential)} for all of the {longest}"
        + " brings the surface to only {carbon_reached(surface)}."
    }
    :between_steps => {
      unit = if job.step == 1m { "minute" } else { "step" }
      """
        {runs_tried(job)}, no run of up to {longest}
        that's deep enough ends on a whole {unit} within so small a tolerance.
        """
    }
  }
}

// A run at other potentials, or one between the steps, may work where these don't.
fn runs_tried(job: Job) -> Text {
  conditions = job.conditions()
  steps = if job.step == 1m { "" } else { ", in steps of {clock(job.step_minutes())}" }
  "Boosting at {level(conditions.boost)} and diffusing at {level(conditions.diffuse)}{steps}"
}

// It begins with a blank line, and is empty if there's nothing to warn of.
fn warning_paragraph(job: Job, warnings: [Warning]) -> Text {
  if warnings.is_empty() { return "" }
  "\n" + warnings.map(warning => "Warning: {caution(job, warning)}\n").join("")
}

fn caution(job: Job, warning: Warning) -> Text {
  match warning {
    :much_too_deep => "this case is much deeper than wanted. Check the tolerance and the step."
    :unusual_diffusion => "--diffusion is usually from {usual_diffusion.text}. Check its unit."
    :unusual_transfer => "--transfer is usually from {usual_transfer.text}. Check its unit."
    :step_in_the_way(total) => {
      "the step is in the way. With --step 1m, a run of {clock(total)} works."
    }
    :rich_furnace => {
      "the furnace can't go below {level(job.min_potential)}, so a longer run may be too rich."
    }
  }
}

fn wanted_depth(job: Job) -> Text {
  "{job.case_depth} mm to {level(job.case_carbon)} carbon, plus a {job.margin}% margin"
}

fn wanted_surface(job: Job) -> Text { "{level(job.surface)}, give or take {level(job.tolerance)}" }

fn clock(minutes: Int) -> Text { "{minutes / 60} h {(minutes % 60).zero_pad(2)} min" }

fn reached(depth: F64) -> Text { "{(whole_microns(depth) / 1000.0).to_fixed(3)} mm" }

type Thousandths = Decimal(3)

// Rounds down, so that a surface that falls short never looks as if it's in its range.
fn carbon_reached(surface: Carbon) -> Text { "{Thousandths.units(surface.units / 1000)}%" }

fn carbon(reading: Reading) -> Text { F64(reading.carbon).to_fixed(3) }

// A level that the user gave, with all of its digits and at least two places.
fn level(percent: Percent) -> Text {
  digits = percent.text()
  var end = digits.size
  while digits[end - 1] == '0' and digits[end - 3] != '.' { end -= 1 }
  "{digits[..end]}%"
}
