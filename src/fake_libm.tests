// A stand-in for C's erfc, which counts its calls and can be made to go wrong.
import ./erfc { Libm }

pub type Fault =
  | nan_once  // One answer is NaN, and those after it are true again.
  | impossible  // Every answer is 2.5.
  | slightly_low  // Every answer is 1% too low, wherever that would still be possible.
  | erratic  // It's the most that's possible if the argument has just risen, or else the least.

pub type FakeLibm {
  fault: Fault? = none,
  calls_before_fault: Int = 0,
  pub readonly calls_made: Int = 0,
  last_z: F64 = 0.0,
}

// Always answers truly.
pub fn FakeLibm.counting() -> FakeLibm { FakeLibm {} }

// Answers `after_calls` calls truly, and then has the fault.
pub fn FakeLibm.faulty(fault: Fault, after_calls: Int = 0) -> FakeLibm {
  FakeLibm { fault, calls_before_fault: after_calls }
}

pub FakeLibm is Libm {
  fn erfc(edit self, z: F64) -> F64 {
    @calls_made += 1
    has_risen = z > replace(edit @last_z, z)
    truth = z.erfc()
    fault = @fault else return truth
    if @calls_made <= @calls_before_fault { return truth }

    match fault {
      :nan_once => if @calls_made == @calls_before_fault + 1 { F64.nan() } else { truth }
      :impossible => 2.5
      :slightly_low => if erfc.is_possible(z, 0.99 * truth) { 0.99 * truth } else { truth }
      :erratic => furthest_possible(z, if has_risen { 1.001 } else { 0.999 })
    }
  }
}

// Scales the true answer by `factor`, again and again, for as long as it stays possible.
fn furthest_possible(z: F64, factor: F64) -> F64 {
  var answer = z.erfc()
  for _ in 0..300 {
    if erfc.is_possible(z, answer * factor) { answer *= factor }
  }

  answer
}
