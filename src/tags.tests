test "tags match if they differ only in capitals and in zeros at the front of a run of digits" {
  (one, other) = each(
    ("y12", "Y12"),
    ("7", "007"),
    ("t0-5", "T00-005"),
    ("0", "000"),
    ("a0b", "A00B"),
    ("100", "0100"),
    ("1.5", "01.05"),
    ("Ü7az", "Ü07AZ"),
  )
  expect key_of(one) == key_of(other)
}

expect key_of("T0-1")
  != key_of(each("T0-10", "T-1", "T01", "TO-1", "T0 1", "T0-1.0", "T0-1 ", "T0--1"))

test "nothing else is forgiven" {
  (one, other) =
    each(("0", ""), ("101", "11"), ("1001", "101"), ("ü", "Ü"), ("[", "\{"), ("@", "`"))
  expect key_of(one) != key_of(other)
}

// Each run of digits is read as a number, and written out again.
fn model_key(tag: Str) -> List<u8> {
  tag.bytes.chunks_by(byte => byte.is_digit()).flat_map(run => {
    if run.parse_digits(10) is some(number) { concat(["{number}"]) } else { run.lower_ascii() }
  })
}

test "every short tag has the model's key" {
  var all: List<Text> = [""]
  for _ in 0..5 {
    all = all.flat_map(tag => "019aZ-".char_list().map(last => "{tag}{last}"))
    for tag in all { expect (tag, key_of(tag)) == (tag, model_key(tag)) }
  }
}
