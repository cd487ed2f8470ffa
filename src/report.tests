import ./job { Millimeters }

test "a level keeps every digit that was given" {
  expect [level(0), level(0.8), level(1), level(0.185), level(0.000001)]
    == ["0.00%", "0.80%", "1.00%", "0.185%", "0.000001%"]
}

test "times are in hours and minutes" {
  expect [clock(8), clock(60), clock(1501)] == ["0 h 08 min", "1 h 00 min", "25 h 01 min"]
}

expect reached(0.7999) == "0.799 mm"

test "a depth is rounded down, but one that's a whole number of microns is kept" {
  for microns in 1..=20_000 {
    exact = Millimeters.units(microns)
    expect reached(F64(exact)) == "{exact} mm"
    expect reached(F64(exact).nextafter(0.0)) == "{exact - 0.001} mm"
  }
}

test "a surface that falls short is rounded down" {
  expect [carbon_reached(0), carbon_reached(0.689), carbon_reached(0.749999)]
    == ["0.000%", "0.689%", "0.749%"]
}
