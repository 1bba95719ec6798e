// The content model: which types of entry there are, and which fields each has.
import json { Json }

// The name of a type or a field. It's safe to put in a path.
pub type Name = Text
  where is_name(it), "must be up to 64 of a-z, 0-9 and _, and begin with a letter"

fn is_name(text: Str) -> Bool {
  1 <= text.size <= 64
    and text[0] is 'a'..='z'
    and text.bytes.all(byte => byte is 'a'..='z' | '0'..='9' | '_')
}

pub type Kind = text | integer | boolean | date | text_list

pub data Field is Json { kind: Kind, required: Bool = false }

// The fields of one type of entry, by name.
pub type Shape = Map<Text, Field>

// The shape of each type of entry, by name.
pub type Model = Map<Text, Shape>
