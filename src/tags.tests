test "tags match if they differ only in capitals and in zeros at the front of a run of digits" {
  (one, other) = each(
    ("y12", "Y12"),
    ("7", "007"),
    ("t0-5", "T00-005"),
    ("0", "000"),
    ("a0b", "A00B"),
    ("100", "0100"),
    ("1.5", "01.05"),
    ("Ü7az", "Ü07AZ"),
  )
  expect key_of(Name(one)) == key_of(Name(other))
}

expect key_of("T0-1") != key_of(each("T0-10", "T-1", "T01", "TO-1", "T0 1", "T0-1.0", "T0--1"))

test "tags that differ in more than capitals and leading zeros don't match" {
  (one, other) =
    each(("0", ""), ("101", "11"), ("1001", "101"), ("ü", "Ü"), ("[", "\{"), ("@", "`"))
  expect key_of(Name(one)) != key_of(Name(other))
}

// Each run of digits is read as a number, and written out again.
fn model_key(tag: Str) -> List<u8> {
  tag.bytes.chunks_by(byte => byte.is_digit()).flat_map(run => {
    if run.parse_digits(10) is some(number) { concat(["{number}"]) } else { run.lower_ascii() }
  })
}

test "every short tag has the model's key" {
  var all: List<Text> = [""]
  for _ in 0..5 {
    all = all.flat_map(tag => "019aZ-".char_list().map(last => "{tag}{last}"))
    for tag in all { expect (tag, key_of(Name(tag))) == (tag, model_key(tag)) }
  }
}

fn sent_back(listed: Str, weighed: Str) -> Text {
  left = unweighed(listed.words().map(tag => Name(tag)), weighed.words().map(tag => Name(tag)))
  left.map(tag => Str(tag)).join(" ")
}

test "any matching row is enough, and the others go back once each, as the roll spells them" {
  expect sent_back("y12 7 t0-5", "T00-005 Y12 007") == ""
  expect sent_back("y012 7 7 t0-5 y012", "007 T0-50") == "y012 t0-5"
  expect sent_back("", "7") == "" and sent_back("7", "") == "7"
}

test "of two listed tags that match, neither is given a row that could be the other's" {
  expect sent_back("7 007", "007") == "7"
  expect sent_back("7 007", "7") == "007"
  expect sent_back("7 007", "007 7") == ""
  expect sent_back("7 007", "") == "7 007"
  expect sent_back("7 07", "007") == "7 07"
  expect sent_back("y12 Y12", "Y12") == "y12"
  expect sent_back("7 007 007", "007 007") == "7"
}

test "zeros tell matching tags apart on a roll in small letters" {
  expect sent_back("y7 y007", "Y007") == "y7"
  expect sent_back("y7 y007", "Y7") == "y007"
}

test "an animal that's typed in two ways isn't sent back if the rows leave no doubt" {
  expect sent_back("y12 Y12", "Y12 Y12") == ""
  expect sent_back("7 07", "007 007") == ""
  expect sent_back("7 7 07", "007 007") == "07"
}
