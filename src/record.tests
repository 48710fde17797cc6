fn steer() -> List<Value> { [:label("A7"), :tenths(4125), :whole(3)] }

fn weaning() -> Definition {
  Definition {
    title: "Weaning",
    fields: [
      Field { name: "tag", kind: :label },
      Field { name: "weight", kind: :tenths },
      Field { name: "score", kind: :whole },
    ],
  }
}

expect encode(steer()) == [2, 'A', '7', 0x81, 0x10, 0x1d, 0x80, 0, 3]
expect steer().map(value => value.cell()) == ["A7", "412.5", "3"]

test "values read back as they were written" (values: List<Value>) {
  expect decode(encode(values)) == values
}

test "a record that's cut off gives only its whole values" {
  bytes = encode(steer())
  expect decode(bytes[..5]) is none
  expect leading_values(bytes[..2]) == []
  expect leading_values(bytes[..5]) == steer()[..1]
  expect leading_values(bytes[..6]) == steer()[..2]
}

test "an unknown marker or an unprintable label isn't a value" {
  expect decode([0x82, 0, 0]) is none
  expect decode([1, 0x1b]) is none
  expect decode([1, 0xff]) is none
}

test "a definition reads back as it was written" (title: Label, first: Field, rest: List<Field>) {
  definition = Definition { title, fields: [first] + rest }
  expect Definition.decode(definition.encode()) == definition
}

test "a definition needs a title, and at least one field of a known kind" {
  expect Definition.decode([]) is none
  expect Definition.decode(encode([:label("Weaning")])) is none
  expect Definition.decode(encode([:label("Weaning"), :label("tag")])) is none
  expect Definition.decode(encode([:label("Weaning"), :label("tag"), :whole(3)])) is none
}

test "a row has exactly its session's fields" {
  expect weaning().read_row(encode(steer())) == steer()
  expect weaning().read_row(encode(steer()[..2])) is none
  expect weaning().read_row(encode(steer().reversed())) is none
}
