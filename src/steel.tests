test "a grade stands for its nominal carbon, in capitals or not" {
  expect Steel.read("9310") == Steel { carbon: 0.1 }
  expect Steel.read(each("16MnCr5", "16mncr5")) == Steel { carbon: 0.16 }
}

test "a number is the carbon itself" { expect Steel.read("0.215") == Steel { carbon: 0.215 } }

test "an unknown grade isn't taken for a percentage" {
  expect Steel.read(each("4140", "20", "-0.1", "0.2001", "", "mild")) is none
}
