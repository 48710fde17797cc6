// What a record's bytes say. This restates README.md's account of a record, and so shares nothing
// with the code.
part of record

spec fn value_bytes(value: Value) -> [u8] {
  match value {
    :label(label) => [u8(label.size)] + label.bytes
    :whole(number) => [0x80, u8(number / 256), u8(number % 256)]
    :tenths(number) => [0x81, u8(number / 256), u8(number % 256)]
  }
}

pub spec fn row_bytes(values: [Value]) -> [u8] {
  claim result.size >= values.size by { no_value_is_empty(values) }

  values.flat_map(value_bytes)
}

proof fn no_value_is_empty(values: [Value]) {
  claim values.flat_map(value_bytes).size >= values.size

  if values.size > 0 { no_value_is_empty(values[..values.size - 1]) }
}

spec fn kind_code(kind: Kind) -> u16 {
  match kind {
    :label => 0
    :whole => 1
    :tenths => 2
  }
}

spec fn field_values(field: Field) -> [Value] {
  [:label(field.name), :whole(kind_code(field.kind))]
}

spec fn definition_values(definition: Definition) -> [Value] {
  [Value.label(definition.title)] + definition.fields.flat_map(field_values)
}

pub spec fn defines(bytes: [u8], definition: Definition) -> Bool {
  definition.fields.size > 0 and bytes == row_bytes(definition_values(definition))
}

// There's one value for each field, and it's of that field's kind.
pub spec fn fits(values: [Value], definition: Definition) -> Bool {
  values.size == definition.fields.size and every at, field in definition.fields {
    match values[at] {
      :label(_) => field.kind is :label
      :whole(_) => field.kind is :whole
      :tenths(_) => field.kind is :tenths
    }
  }
}

pub spec fn is_row(bytes: [u8], definition: Definition) -> Bool {
  any values: List<Value> { bytes == row_bytes(values) and fits(values, definition) }
}

spec fn is_called_tag(field: Field) -> Bool {
  field.name.bytes is ['t' | 'T', 'a' | 'A', 'g' | 'G']
}

pub spec fn is_first_tag_field(definition: Definition, position: Int) -> Bool {
  0 <= position < definition.fields.size
    and is_called_tag(definition.fields[position])
    and every before in 0..position { not is_called_tag(definition.fields[before]) }
}

// A value as the foreman reads it.
pub spec fn shown(value: Value) -> [u8] {
  match value {
    :label(label) => label.bytes
    :whole(number) => signed_decimal(number)
    :tenths(number) => signed_decimal(number / 10) + ['.', '0' + u8(number % 10)]
  }
}
