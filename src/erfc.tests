// Unless a test sets the answer, these call the real C library.

test "erfc agrees with the published tables" {
  expect checked(0.0) == 1.0
  expect checked(0.5).is_near(0.4795001222, 1e-10)
  expect checked(1.0).is_near(0.1572992071, 1e-10)
  expect checked(2.0).is_near(0.0046777350, 1e-10)
  expect checked(F64.infinity()) == 0.0
}

test "no true answer is refused, down to where erfc underflows" {
  for hundredths in 0..=3000 {
    z = F64(hundredths) / 100.0
    expect checked(z).is_near(z.erfc(), 1e-15)
  }

  for exponent in -1074..=1023 { _ = checked(1.0.ldexp(exponent)) }
}

test "an answer that no erfc could give is refused" {
  Libm.erfc.answer_next(each(F64.nan(), F64.infinity(), -F64.infinity(), -1e-301, 1.000001, 2.0))
  expect checked(each(0.0, 0.5, 100.0)) fails ImpossibleErfc { .. }
}

test "an answer from 0 to 1 is refused if it's impossible for its argument" {
  (z, answer) = each((0.0, 0.999), (0.5, 0.0), (0.5, 1.0), (1.0, 1.0.erf()), (30.0, 1e-9))
  Libm.erfc.answer_next(answer)
  expect checked(z) fails ImpossibleErfc { .. }
}
