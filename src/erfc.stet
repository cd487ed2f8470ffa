// The complementary error function, from the GNU C library. erfc.c answers the port. Nothing is
// proved about C, so the rest of the program only sees answers that `checked` has let through.
import math { pi }

pub port Libm {
  erfc(z: F64) readonly -> F64
}

pub data ImpossibleErfc { z: F64, answer: F64 }

// Room for rounding in the bounds below. The absolute part is for answers that underflow.
const relative_slack = 1e-9
const absolute_slack = 1e-300

// Whether erfc(z) could be `answer`, for a z that isn't negative. The two curves that enclose erfc
// are formula 7.1.13 in Abramowitz and Stegun, and are never more than a quarter apart.
pub fn is_possible(z: F64, answer: F64) -> Bool {
  // This also rules out NaN and the infinities.
  claim if result { 0.0 <= answer <= 1.0 }

  if not (0.0 <= answer <= 1.0) { return false }
  if z == 0.0 { return answer == 1.0 }

  scale = 2.0 / pi.sqrt() * (-z * z).exp()
  low = scale / (z + (z * z + 2.0).sqrt())
  high = scale / (z + (z * z + 4.0 / pi).sqrt())
  low * (1.0 - relative_slack) - absolute_slack <= answer
    and answer <= high * (1.0 + relative_slack) + absolute_slack
}

pub fn checked(z: F64) -> F64 {
  require z >= 0.0

  claim succeeds == every Libm.erfc(asked) returned answer { is_possible(asked, answer) }
  claim if succeeds { 0.0 <= result <= 1.0 }

  // What's passed on is C's own answer, for this argument.
  claim if succeeds {
    any Libm.erfc(asked) returned answer { asked == z and answer == result }
  }

  answer = Libm.erfc(z)
  if not is_possible(z, answer) { fail ImpossibleErfc { z, answer } }
  answer
}

// erfc(25) is about 8e-274, and it underflows soon after.
const first_unscalable = 25.0

// exp(z²) * erfc(z), which falls gently from 1 to 0 even where its two parts overflow and
// underflow.
pub fn scaled(z: F64) -> F64 {
  require z >= 0.0

  if z < first_unscalable { return (z * z).exp() * checked(z) }

  // This is formula 7.1.14 in Abramowitz and Stegun. From 25 on, six terms give all of a float's
  // digits.
  var fraction = z
  for term in reverse 1..=6 { fraction = z + F64(term) / 2.0 / fraction }
  1.0 / pi.sqrt() / fraction
}
