// Reads a printout as the heat treater would, and checks each figure on it against her job and the
// model. It uses none of the program's arithmetic or wording.
import ./job { Job }
import ./model { Blame }
import ./profile { Schedule }

type Printout { lines: List<Text>, at: Size = 0 }

fn Printout.of(text: Str) -> Printout { Printout { lines: text.lines().map(line => Text(line)) } }

fn Printout.next(edit self) -> Text {
  @at += 1
  @lines[@at - 1]
}

// The numbers in the next line, which has to be `pattern` with a number in place of each `_`.
fn Printout.figures(edit self, pattern: Str) -> List<F64> {
  line = @next()
  var rest = line[..], numbers = List<F64>()
  for i, words in pattern.split('_').list() {
    if i > 0 {
      end = rest.bytes.find_where(byte => not byte.is_digit() and byte != '.') else rest.size
      numbers.push(rest[..end].to_float() else panic("`{line}` isn't `{pattern}`"))
      rest = rest[end..]
    }

    rest = rest.strip_prefix(words) else panic("`{line}` isn't `{pattern}`")
  }

  expect rest == ""
  numbers
}

const wanted_depth = "_ mm to _% carbon, plus a _% margin"
const wanted_surface = "_%, give or take _%"

fn depth_figures(job: Job) -> List<F64> {
  [F64(job.case_depth), F64(job.case_carbon), F64(job.margin)]
}

fn surface_figures(job: Job) -> List<F64> { [F64(job.surface), F64(job.tolerance)] }
fn clock_figures(minutes: Int) -> List<F64> { [F64(minutes / 60), F64(minutes % 60)] }

// Figures have three places, and carbon is first rounded to six.
fn is_rounded(shown: F64, exact: F64) -> Bool { (shown - exact).abs() <= 0.0005 + 1e-6 }

fn is_case_depth(job: Job, schedule: Schedule, shown: F64) -> Bool {
  shown - 1e-8 <= model.case_depth(job, schedule) < shown + 0.001
}

// Expects the printout to recommend `schedule`, and to tell the truth about it.
pub fn check_recommendation(text: Str, job: Job, schedule: Schedule) {
  var printout = Printout.of(text)
  printout.check_times(job, schedule)
  printout.check_results(job, schedule)
  printout.check_warnings(schedule_warnings(text, job))
  expect printout.next() == ""
  printout.check_table(job, schedule)
  expect printout.next() == "Simplifying assumptions"
  expect printout.next().contains("The surface lags") == (job.transfer is not none)
  expect text.ends_with("\nConfirm a new schedule with a test piece.\n")
}

fn Printout.check_times(edit self, job: Job, schedule: Schedule) {
  expect @figures("Recommended schedule for steel with _% carbon") == [F64(job.steel.carbon)]
  expect schedule.boost % model.step_of(job) == 0 and schedule.diffuse % model.step_of(job) == 0
  @check_stage("Boost  ", schedule.boost, F64(job.max_potential))
  @check_stage("Diffuse", schedule.diffuse, model.diffuse_potential(job))
  expect @figures("  Total    _ h _ min") == clock_figures(schedule.boost + schedule.diffuse)
  expect @next() == ""
}

fn Printout.check_stage(edit self, name: Str, minutes: Int, potential: F64) {
  if minutes == 0 {
    expect @next() == "  {name}  none"
  } else {
    expect @figures("  {name}  _ h _ min at a carbon potential of _%")
      == clock_figures(minutes) + [potential]
  }
}

fn Printout.check_results(edit self, job: Job, schedule: Schedule) {
  expect @next() == "Predicted result"

  depth = @figures("  Case depth      _ mm (wanted: {wanted_depth})")
  expect is_case_depth(job, schedule, depth[0]) and depth[0] >= F64(job.case_depth)
  expect depth[1..] == depth_figures(job)

  surface = @figures("  Surface carbon  _% (wanted: {wanted_surface})")
  expect is_rounded(surface[0], model.carbon(job, schedule, 0.0))
  expect surface[1..] == surface_figures(job)

  peak = @figures("  Richest point   _%, at a depth of _ mm")
  expect is_rounded(peak[0], model.richest(job, schedule))
  expect is_rounded(peak[1], model.richest_depth(job, schedule))
}

// The warnings that are due with the schedule that `text` recommends.
pub fn schedule_warnings(text: Str, job: Job) -> List<Text> {
  shown = figure_between(text, "Case depth ", " mm") else panic("a schedule has a case depth")
  microns = (shown * 1000.0).round().to_int() else panic("it's small")

  var due = List<Text>()
  if microns * 100 * 100 > 125 * job.case_depth.units * (100 + job.margin) {
    due.push("Warning: this case is much deeper than wanted. Check the tolerance and the step.")
  }

  due + unit_warnings(job)
}

// The warnings that are due with the obstacles that `text` names.
pub fn refusal_warnings(text: Str, job: Job) -> List<Text> {
  var due = unit_warnings(job)
  if job.step != 1m and model.shortest_by_total(Job { ..job, step: 1m }) is some(times) {
    minutes = times.boost + times.diffuse
    total = "{minutes / 60} h {(minutes % 60).zero_pad(2)} min"
    due.push("Warning: the step is in the way. With --step 1m, a run of {total} works.")
  }

  if job.min_potential - job.surface > job.tolerance
      and not text.contains("\nThe furnace can't go below") {
    lowest = F64(job.min_potential).to_fixed(3)
    due.push(
      "Warning: the furnace can't go below {lowest.trim_suffix("0")}%, so a longer run may be too rich."
    )
  }

  due
}

fn unit_warnings(job: Job) -> List<Text> {
  var due = List<Text>()
  if job.diffusion < 1e-6 or job.diffusion > 3e-4 {
    due.push("Warning: --diffusion is usually from 1e-6 to 3e-4 mm²/s. Check its unit.")
  }

  if job.transfer is some(transfer) and (transfer < 5e-5 or transfer > 3e-3) {
    due.push("Warning: --transfer is usually from 5e-5 to 3e-3 mm/s. Check its unit.")
  }

  due
}

// They're one paragraph, which is left out if none is due.
fn Printout.check_warnings(edit self, due: [Text]) {
  if not due.is_empty() { expect @next() == "" }
  for warning in due { expect @next() == warning }
}

fn Printout.check_table(edit self, job: Job, schedule: Schedule) {
  expect @next() == "Depth (mm)  Carbon (%)  # is case, and - is below it"

  var microns = List<Int>()
  loop {
    cells = @next().words().map(word => Text(word))
    if cells.is_empty() { break }

    depth = cells[0].to_float() else panic("a row begins with its depth")
    carbon = model.carbon(job, schedule, depth)
    expect cells[1].to_float() is some(shown) and is_rounded(shown, carbon)

    // There's a mark for each 0.02%, so a steel with hardly any carbon has no bar.
    bar = cells[2..].join("")
    expect bar == (if model.is_case(job, schedule, depth) { "#" } else { "-" }).repeat(bar.size)
    expect (F64(bar.size) - carbon / 0.02).abs() <= 0.5 + 1e-4
    microns.push((depth * 1000.0).round().to_int() else panic("it's small"))
  }

  // The rows go from the surface to twice the case depth, in at most 25 round steps.
  expect 2 <= microns.size <= 26
  step = microns[1]
  expect "{step}".trim_chars("0") is "1" | "2" | "5"
  expect microns == List.filled_by(microns.size, i => i * step)
  expect F64(microns.size - 1) == (2000.0 * model.case_depth(job, schedule) / F64(step)).ceil()
}

// Expects the printout to name just these obstacles, and to explain them truly.
pub fn check_refusal(text: Str, job: Job, blames: [Blame]) {
  var printout = Printout.of(text)
  expect printout.next() == "No schedule that was tried meets both targets."

  for blame in blames { printout.check_obstacle(job, blame) }
  printout.check_warnings(refusal_warnings(text, job))
  expect printout.at == printout.lines.size
}

fn Printout.check_depth_obstacle(edit self, job: Job) {
  expect @next() == ""
  expect @figures("The obstacle is the case depth ({wanted_depth}).") == depth_figures(job)

  longest = model.longest(job)
  boost = @figures("Boosting at _% for all of the _ h _ min reaches only _ mm.")
  expect boost[0] == F64(job.max_potential) and boost[1..3] == clock_figures(longest)
  expect is_case_depth(job, Schedule { boost: longest, diffuse: 0 }, boost[3])
  expect boost[3] < model.aimed_depth(job)
}

fn Printout.check_surface_heading(edit self, job: Job) {
  expect @next() == ""
  expect @figures("The obstacle is the surface carbon ({wanted_surface}).") == surface_figures(job)
}

// `which` is "every" or "no".
fn Printout.check_runs_tried(edit self, job: Job, which: Str) {
  potentials = [F64(job.max_potential), model.diffuse_potential(job)]
  longest = clock_figures(model.longest(job))
  runs = "{which} run of up to _ h _ min"
  if job.step == 1m {
    expect @figures("Boosting at _% and diffusing at _%, {runs}") == potentials + longest
  } else {
    expect @figures("Boosting at _% and diffusing at _%, in steps of _ h _ min, {runs}")
      == potentials + clock_figures(model.step_of(job)) + longest
  }
}

// `lean` is the longest run, with the least diffusing that isn't too rich.
fn Printout.check_no_time_to_diffuse(edit self, job: Job, lean: Schedule) {
  @check_runs_tried(job, "every")
  expect @figures("that's deep enough leaves more than _% at or under the surface.")
    == [F64(job.surface + job.tolerance)]

  run = @figures("With enough diffusing to lower that, _ h _ min reaches only _ mm,")
  expect run[..2] == clock_figures(model.longest(job))
  expect is_case_depth(job, lean, run[2]) and run[2] < model.aimed_depth(job)
  expect @figures("short of the case depth ({wanted_depth}).") == depth_figures(job)
}

fn Printout.check_obstacle(edit self, job: Job, blame: Blame) {
  if blame is not :depth { @check_surface_heading(job) }

  longest = model.longest(job)
  match blame {
    :depth => @check_depth_obstacle(job)
    :lean_furnace => expect @figures("The furnace can't go above _%.") == [F64(job.max_potential)]
    :rich_furnace => expect @figures("The furnace can't go below _%.") == [F64(job.min_potential)]
    :lean_surface => {
      boost = @figures("Boosting at _% for all of the _ h _ min brings the surface to only _%.")
      expect boost[0] == F64(job.max_potential) and boost[1..3] == clock_figures(longest)
      surface = model.carbon(job, Schedule { boost: longest, diffuse: 0 }, 0.0)
      expect boost[3] - 5e-7 <= surface < boost[3] + 0.001
      expect boost[3] < F64(job.surface - job.tolerance)
    }
    :rich_runs => {
      lean = model.splits(job, longest).first_where(times => not model.is_too_rich(job, times))
      @check_no_time_to_diffuse(job, lean else panic("the furnace isn't too rich"))
    }
    :whole_steps => {
      @check_runs_tried(job, "no")
      unit = if job.step == 1m { "minute" } else { "step" }
      expect @next() == "that's deep enough ends on a whole {unit} within so small a tolerance."
    }
  }
}

// The checks below don't go line by line. They take a refusal at its word, as a reader who has
// nothing else would, so that one that's reworded still has to make sense.

// The first number that has `before` and `after` on either side, wherever the lines break.
fn figure_between(text: Str, before: Str, after: Str) -> F64? {
  flowed = text.words().map(word => Text(word)).join(" ")
  for rest in flowed.split_text(before).list()[1..] {
    if rest.cut_text(after) is (number, some(_)) and number.to_float() is some(figure) {
      return figure
    }
  }

  none
}

// A depth that's given as the reason is less than what the same printout says is needed.
pub fn check_shortfall(text: Str) {
  reached = figure_between(text, "only ", " mm") else return
  expect figure_between(text, "case depth (", " mm") is some(wanted)
    and figure_between(text, "plus a ", "% margin") is some(margin)
    and reached < wanted * (1.0 + margin / 100.0)
}

// No run that the refusal speaks of meets both targets. It speaks of runs at any potential that the
// furnace can hold, unless it names one, and "every run" is of any length, unless it gives one.
pub fn check_runs_ruled_out(text: Str, job: Job) {
  has_time_limit = figure_between(text, "run of up to ", " h") is not none
  is_any_length = text.lower_ascii().contains("every run") and not has_time_limit
  max_time = if is_any_length { job.max_time + 1h } else { job.max_time }
  named = figure_between(text, "diffusing at ", "%")

  richest = job.surface + job.tolerance
  for wish in [job.surface - job.tolerance, job.surface, richest] {
    diffuse = wish.clamp(job.min_potential, job.max_potential)
    if (diffuse - job.surface).abs() > job.tolerance or diffuse <= job.case_carbon { continue }
    if named is some(potential) and potential != F64(diffuse) { continue }

    // The model diffuses at the wanted surface, so this moves that and keeps the richest allowed.
    other = Job { ..job, surface: diffuse, tolerance: richest - diffuse, max_time }
    expect model.shortest_by_total(other) is none
  }
}

// A refusal that speaks of every run, or of none, means those to the minute unless it names steps.
pub fn check_steps_ruled_out(text: Str, job: Job) {
  if text.contains(" run of up to ") and not text.contains("in steps of") {
    expect model.shortest_by_total(Job { ..job, step: 1m }) is none
  }
}

// Tries every schedule against what the refusal says of them, without asking which obstacle is due.
pub fn check_every_schedule(text: Str, job: Job) {
  for times in model.every_schedule(job) {
    is_deep = model.meets_depth(job, times)
    expect not (is_deep and model.meets_surface(job, times))
    if text.contains("The obstacle is the case depth") { expect not is_deep }
    if text.contains("deep enough leaves more than") and is_deep {
      expect model.is_too_rich(job, times)
    }

    if text.contains("brings the surface to only") { expect model.is_too_lean(job, times) }
  }
}
