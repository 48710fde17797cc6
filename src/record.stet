// The records that the scale writes, and the definition of fields that opens each session.
//
// Each value says what kind it is, so a record can be read even when its session's first page is
// lost. Only the names of the fields go with that page.
part proofs/record

import cursor { Cursor }

// Bytes below this give the length of a label.
const whole_marker: u8 = 0x80
const tenths_marker: u8 = 0x81

// The scale's display only has printable ASCII.
pub type Label = Text where it.size < 0x80 and it.bytes.all(byte => byte is ' '..='~')

pub type Value = label(Label) | whole(u16) | tenths(u16)

// A kind's position here is its code in a definition.
pub type Kind = label | whole | tenths

pub data Field { name: Label, kind: Kind }
pub data Definition { title: Label, fields: List<Field> }

pub fn Value.kind(self) -> Kind {
  match self {
    :label(_) => :label
    :whole(_) => :whole
    :tenths(_) => :tenths
  }
}

pub fn kinds(values: [Value]) -> List<Kind> { values.map(value => value.kind()) }

pub fn Value.cell(self) -> Text {
  claim result.bytes == shown(self)

  match self {
    :label(label) => label
    :whole(number) => "{number}"
    :tenths(number) => "{number / 10}.{number % 10}"
  }
}

pub fn encode(values: [Value]) -> List<u8> {
  var bytes = List<u8>()
  for value in values {
    match value {
      :label(label) => {
        bytes.push(u8(label.size))
        bytes.extend(label)
      }
      :whole(number) => {
        bytes.push(whole_marker)
        bytes.put_be16(number)
      }
      :tenths(number) => {
        bytes.push(tenths_marker)
        bytes.put_be16(number)
      }
    }
  }

  bytes
}

// Returns none unless the bytes are whole values from start to end.
pub fn decode(bytes: [u8]) -> List<Value>? {
  claim if result is some(values) { bytes == row_bytes(values) }
  claim every values: List<Value> {
    if bytes == row_bytes(values) { result == values }
  }

  var values = List<Value>(), input = cursor.new(bytes)
  while not input.is_at_end() {
    invariant bytes == row_bytes(values) + input.rest
    invariant every whole: List<Value> {
      if bytes == row_bytes(whole) { values.is_prefix_of(whole) }
    }

    values.push(try read_value(edit input))
  }

  values
}

// Returns the values that are whole at the start of a record which was cut off.
pub fn leading_values(bytes: [u8]) -> List<Value> {
  claim row_bytes(result).is_prefix_of(bytes)
  claim every next: Value {
    not (row_bytes(result) + value_bytes(next)).is_prefix_of(bytes)
  }

  var values = List<Value>(), input = cursor.new(bytes)
  while read_value(edit input) is some(value) {
    invariant bytes == row_bytes(values) + input.rest

    values.push(value)
  }

  values
}

fn read_value(edit input: Cursor) -> Value? {
  claim if result is some(value) { old input.rest == value_bytes(value) + input.rest }
  claim every value: Value {
    if value_bytes(value).is_prefix_of(old input.rest) { result == value }
  }

  {
    marker = input.u8()
    if marker == whole_marker { return :whole(input.be16()) }
    if marker == tenths_marker { return :tenths(input.be16()) }
    :label(try Label.of(try input.bytes(marker).utf8()))
  } catch cursor.Error(_) {
    none
  }
}

// A definition is stored as a record: the title, and then each field's name and kind.
pub fn Definition.encode(self) -> List<u8> {
  var values: List<Value> = [:label(@title)]
  for field in @fields {
    values.push(:label(field.name))
    values.push(:whole(u16(Int(field.kind))))
  }

  encode(values)
}

pub fn Definition.decode(bytes: [u8]) -> Definition? {
  claim if result is some(definition) { defines(bytes, definition) }
  claim every definition: Definition {
    if defines(bytes, definition) { result == definition }
  }

  Definition.of_values(try decode(bytes))
}

fn Definition.of_values(values: [Value]) -> Definition? {
  claim if result is some(definition) {
    definition.fields.size > 0 and values == definition_values(definition)
  }

  claim every definition: Definition {
    if definition.fields.size > 0 and values == definition_values(definition) {
      result == definition
    }
  }

  [:label(title), _, ..] = values else return none
  var fields = List<Field>(), rest = values[1..]
  while not rest.is_empty() {
    invariant values[1..] == fields.flat_map(field_values) + rest
    invariant every whole: Definition {
      if values == definition_values(whole) { fields.is_prefix_of(whole.fields) }
    }

    [:label(name), :whole(code), ..] = rest else return none
    fields.push(Field { name, kind: try Kind.all.get(code) })
    rest = rest[2..]
  }

  Definition { title, fields }
}

// The position of the first field that's called tag, in any case.
pub fn Definition.tag_position(self) -> Int? {
  claim every position: Int { (result == position) == is_first_tag_field(self, position) }

  @fields.find_where(field => field.name.equals_no_case_ascii("tag"))
}

// Returns a record's values, if it has one of the right kind for each field.
pub fn Definition.read_row(self, bytes: [u8]) -> List<Value>? {
  claim if result is some(values) { bytes == row_bytes(values) and fits(values, self) }
  claim (result is not none) == is_row(bytes, self)
  claim every values: List<Value> {
    if bytes == row_bytes(values) and fits(values, self) { result == values }
  }

  values = try decode(bytes)
  if @accepts(values) { values } else { none }
}

pub fn Definition.accepts(self, values: [Value]) -> Bool {
  claim result == fits(values, self)

  kinds(values) == @fields.map(field => field.kind)
}
