// Converting one value from one kind to another.
import ./model { Kind, Value }

// Returns the closest value of that kind, or none if there's no sensible one.
pub fn cast(value: Value, to: Kind) -> Value? {
  claim if result is some(converted) { to.accepts(converted) }

  if to.accepts(value) { return value }
  closest = match (value, to) {
    (:boolean(is_true), :integer) => Value.integer(if is_true { 1 } else { 0 })
    else => try parse(as_text(value), to)
  }

  if to.accepts(closest) { closest } else { none }
}

// Returns the value of kind `to` only if nothing is lost, so that it converts back to `value`.
pub fn cast_exactly(value: Value, from: Kind, to: Kind) -> Value? {
  converted = try cast(value, to)
  if cast(converted, from) == some(value) { converted } else { none }
}

fn as_text(value: Value) -> Text {
  match value {
    :text(text) => text
    :integer(number) => "{number}"
    :boolean(is_true) => "{is_true}"
    :list(items) => items.join(", ")
  }
}

fn parse(text: Str, kind: Kind) -> Value? {
  match kind {
    :text => :text(text)
    :text_list => :list([text])
    :date => :text(text.trim())
    :integer => :integer(try text.trim().to_int())
    :boolean => match text.trim().lower_ascii() {
      "true" | "yes" | "1" => :boolean(true)
      "false" | "no" | "0" => :boolean(false)
      else => none
    }
  }
}
