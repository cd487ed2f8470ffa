pub fn grade_labels() -> List<Text> { Grade.all.map(grade => Text(grade.label)) }

test "a grade stands for its nominal carbon, in capitals or not" {
  expect Steel.read("9310") == Steel { carbon: 0.1 }
  expect Steel.read(each("16MnCr5", "16mncr5")) == Steel { carbon: 0.16 }
}

test "a number for a steel is its carbon" { expect Steel.read("0.215") == Steel { carbon: 0.215 } }

test "an unknown grade isn't taken for a percentage" {
  expect Steel.read(each("4140", "20", "-0.1", "0.2001", "", "mild")) is none
}

// An SAE number ends in the steel's points of carbon, and an EN name begins with them.
test "every grade has the carbon that its name says" {
  label = each(Grade.all).label
  points = if label.bytes.all(byte => byte.is_digit()) { label[2..] } else { label[..2] }
  expect Steel.read(label) is some(steel) and steel == Steel.read("0.{points}")
}
