// Unless a test sets the answer, these call the real C library.

test "erfc agrees with the published tables" {
  expect checked(0.0) == 1.0
  expect checked(0.5).is_near(0.4795001222, 1e-10)
  expect checked(1.0).is_near(0.1572992071, 1e-10)
  expect checked(2.0).is_near(0.0046777350, 1e-10)
  expect checked(F64.infinity()) == 0.0
}

test "no true answer is refused, down to where erfc underflows" {
  for hundredths in 0..=3000 {
    z = F64(hundredths) / 100.0
    expect checked(z).is_near(z.erfc(), 1e-15)
  }

  for exponent in -1074..=1023 { _ = checked(1.0.ldexp(exponent)) }
}

test "an answer that no erfc could give is refused" {
  Libm.erfc.answer_next(each(F64.nan(), F64.infinity(), -F64.infinity(), -1e-301, 1.000001, 2.0))
  expect checked(each(0.0, 0.5, 100.0)) fails ImpossibleErfc { .. }
}

test "an answer from 0 to 1 is refused if it's impossible for its argument" {
  (z, answer) = each((0.0, 0.999), (0.5, 0.0), (0.5, 1.0), (1.0, 1.0.erf()), (30.0, 1e-9))
  Libm.erfc.answer_next(answer)
  expect checked(z) fails ImpossibleErfc { .. }
}

// The proofs only say that every answer passed `is_possible`, so this pins how much that lets by.
// The bounds were worked out separately, from formula 7.1.13.
test "an answer is refused as soon as it's outside the two enclosing curves" {
  (z, low, high) = each(
    (0.01, 0.79218339, 0.991077887),
    (0.5, 0.439391289, 0.506737776),
    (2.0, 0.00464479897, 0.00481035492),
    (10.0, 2.08843762e-45, 2.09218953e-45),
    (25.0, 8.3001673e-274, 8.30257581e-274),
  )

  expect is_possible(z, low * 1.0000001) and not is_possible(z, low * 0.9999999)
  expect is_possible(z, high * 0.9999999) and not is_possible(z, high * 1.0000001)
}

// These were worked out separately, to 40 digits.
test "scaled erfc is right on both sides of where erfc underflows" {
  (z, expected) = each(
    (0.0, 1.0),
    (0.5, 0.61569034419292587),
    (5.0, 0.11070463773306863),
    (24.9, 0.022639987776049505),
    (25.0, 0.022549572432641359),
    (27.0, 0.020881607990420941),
    (1000.0, 0.00056418930145338765),
    (1e9, 5.6418958354775629e-10),
  )

  expect scaled(z).is_near(expected, 1e-13 * expected)
}

test "scaled erfc falls from 1 to 0, over every size of float" {
  var before = 1.0
  for exponent in -1074..=1023 {
    answer = scaled(1.0.ldexp(exponent))
    expect 0.0 < answer <= before
    before = answer
  }

  expect scaled(F64.infinity()) == 0.0
}

test "scaled erfc refuses an impossible answer" {
  Libm.erfc.answer_next(0.9)
  expect scaled(2.0) fails ImpossibleErfc { .. }
}
