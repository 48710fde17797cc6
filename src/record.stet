// The records that the scale writes, and the definition of fields that opens each session.
//
// Each value says what kind it is, so a record can be read even when its session's first page is
// lost. Only the names of the fields go with that page.
import cursor { Cursor }

// Bytes below this give the length of a label.
const whole_marker: u8 = 0x80
const tenths_marker: u8 = 0x81

// The scale's display only has printable ASCII.
pub type Label = Text where it.size < 0x80 and it.bytes.all(byte => byte is ' '..='~')

pub type Value = label(Label) | whole(u16) | tenths(u16)

// A kind's position here is its code in a definition.
pub type Kind = label | whole | tenths

pub data Field { name: Label, kind: Kind }
pub data Definition { title: Label, fields: List<Field> }

pub fn Value.kind(self) -> Kind {
  match self {
    :label(_) => :label
    :whole(_) => :whole
    :tenths(_) => :tenths
  }
}

pub fn Value.cell(self) -> Text {
  match self {
    :label(label) => label
    :whole(number) => "{number}"
    :tenths(number) => "{number / 10}.{number % 10}"
  }
}

pub fn encode(values: [Value]) -> List<u8> {
  var bytes = List<u8>()
  for value in values {
    match value {
      :label(label) => {
        bytes.push(u8(label.size))
        bytes.extend(label)
      }
      :whole(number) => {
        bytes.push(whole_marker)
        bytes.put_be16(number)
      }
      :tenths(number) => {
        bytes.push(tenths_marker)
        bytes.put_be16(number)
      }
    }
  }

  bytes
}

// Returns none unless the bytes are whole values from start to end.
pub fn decode(bytes: [u8]) -> List<Value>? {
  var values = List<Value>(), input = cursor.new(bytes)
  while not input.is_at_end() { values.push(try read_value(edit input)) }
  values
}

// Returns the values that are whole at the start of a record which was cut off.
pub fn leading_values(bytes: [u8]) -> List<Value> {
  var values = List<Value>(), input = cursor.new(bytes)
  while read_value(edit input) is some(value) { values.push(value) }
  values
}

fn read_value(edit input: Cursor) -> Value? {
  {
    marker = input.u8()
    if marker == whole_marker { return :whole(input.be16()) }
    if marker == tenths_marker { return :tenths(input.be16()) }
    :label(try Label.of(try input.bytes(marker).utf8()))
  } catch cursor.Error(_) {
    none
  }
}

// A definition is stored as a record: the title, and then each field's name and kind.
pub fn Definition.encode(self) -> List<u8> {
  var values: List<Value> = [:label(@title)]
  for field in @fields {
    values.push(:label(field.name))
    values.push(:whole(u16(Int(field.kind))))
  }

  encode(values)
}

pub fn Definition.decode(bytes: [u8]) -> Definition? {
  values = try decode(bytes)
  [:label(title), _, ..] = values else return none
  var fields = List<Field>()
  for pair in values[1..].chunks(2) {
    [:label(name), :whole(code)] = pair else return none
    fields.push(Field { name, kind: try Kind.all.get(code) })
  }

  Definition { title, fields }
}

// Returns a record's values, if it has one of the right kind for each field.
pub fn Definition.read_row(self, bytes: [u8]) -> List<Value>? {
  values = try decode(bytes)
  if values.map(value => value.kind()) == @fields.map(field => field.kind) { values } else { none }
}
