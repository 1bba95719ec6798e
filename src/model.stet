// The content model: which types of entry there are, and which fields each has.
import json { Json }
import time

// The name of a type or a field. It's safe to put in a path.
pub type Name = Text
  where is_name(it), "must be up to 64 of a-z, 0-9 and _, and begin with a letter"

fn is_name(text: Str) -> Bool {
  1 <= text.size <= 64
    and text[0] is 'a'..='z'
    and text.bytes.all(byte => byte is 'a'..='z' | '0'..='9' | '_')
}

pub type Kind = text | integer | boolean | date | text_list

// A value as it's written in JSON. A date is a text, such as "2027-03-01".
pub type Value = text(Text) | integer(Int) | boolean(Bool) | list(List<Text>)
pub Value is Json { tag = :untagged }

pub fn Value.is_blank(self) -> Bool {
  match self {
    :text(text) => text.is_empty()
    :list(items) => items.is_empty()
    :integer(_) | :boolean(_) => false
  }
}

// No kind accepts an empty text or list, so the only way for a field to be empty is to be absent.
pub fn Kind.accepts(self, value: Value) -> Bool {
  match (self, value) {
    (:text, :text(text)) => not text.is_empty()
    (:date, :text(text)) => is_date(text)
    (:integer, :integer(_)) | (:boolean, :boolean(_)) => true
    (:text_list, :list(items)) => not items.is_empty() and items.all(item => not item.is_empty())
    else => false
  }
}

fn is_date(text: Str) -> Bool { text.size == 10 and time.Date.parse(text) is not none }

pub data Field is Json { kind: Kind, required: Bool = false }

// The fields of one type of entry, by name.
pub type Shape = Map<Text, Field>

// The shape of each type of entry, by name.
pub type Model = Map<Text, Shape>

// The values of one entry or draft, by field name.
pub type Fields = Map<Text, Value>

// The largest request that carries an editor's values.
pub const max_content_bytes = 1 << 20

// Every value belongs to one of the shape's fields, and is of that field's kind.
pub spec fn is_well_typed(shape: Shape, fields: Fields) -> Bool {
  every name: Text {
    if fields.get(name) is some(value) {
      shape.get(name) is some(field) and field.kind.accepts(value)
    }
  }
}

// Every required field has a value.
pub spec fn is_complete(shape: Shape, fields: Fields) -> Bool {
  every name: Text {
    if shape.get(name) is some(field) and field.required { fields.has(name) }
  }
}

// Returns the name of a value that the shape has no field for, or whose field is of another kind.
pub fn misfit(shape: Shape, fields: Fields) -> Text? {
  claim (result is none) == is_well_typed(shape, fields)

  for name, value in fields {
    if not (shape.get(name) is some(field) and field.kind.accepts(value)) { return name }
  }

  none
}

// Returns the required fields that have no value.
pub fn missing(shape: Shape, fields: Fields) -> List<Text> {
  claim result.is_empty() == is_complete(shape, fields)

  var names = List<Text>()
  for name, field in shape {
    invariant if names.is_empty() {
      every done, passed in shape { _rest.has(done) or not passed.required or fields.has(done) }
    }

    if field.required and not fields.has(name) { names.push(name) }
  }

  names
}

// Whether an entry with these fields may be published.
pub fn satisfies(shape: Shape, fields: Fields) -> Bool {
  claim result == (is_well_typed(shape, fields) and is_complete(shape, fields))

  misfit(shape, fields) is none and missing(shape, fields).is_empty()
}
