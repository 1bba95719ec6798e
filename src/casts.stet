// Converting one value from one kind to another.
import time { Date }
import unicode
import ./dates
import ./model { Kind, Value }
import ./steps { ChangeType }

// Returns the value as the step reads it, or none if it can't be read.
pub fn read_value(change: ChangeType, value: Value) -> Value? {
  claim if result is some(converted) { change.to.accepts(converted) }

  if change.date_formats is some(formats) and value is :text(text) {
    return cast(:text((try dates.read(text, formats)).text()), change.to)
  }

  if change.separator is some(separator) and value is :text(text) {
    items = Value.list(cut_items(text, separator))
    return if change.to.accepts(items) { items } else { none }
  }

  cast(value, change.to)
}

// Returns a value of the step's new kind as it's written in the old kind, `from`.
pub fn write_back(change: ChangeType, from: Kind, value: Value) -> Value? {
  claim if result is some(back) { from.accepts(back) }

  if change.date_formats is some(formats) and value is :text(text) {
    return cast(:text(formats[0].write(try Date.parse(text))), from)
  }

  if change.separator is some(separator) and value is :list(items) {
    return cast(:text(items.join(separator)), from)
  }

  cast(value, from)
}

// Reads the value only if nothing is lost, so that it's written back as it was.
pub fn read_exactly(change: ChangeType, from: Kind, value: Value) -> Value? {
  claim if result is some(exact) {
    read_value(change, value) == some(exact) and write_back(change, from, exact) == some(value)
  }

  converted = try read_value(change, value)
  if write_back(change, from, converted) == some(value) { converted } else { none }
}

// Writes the value back only if it would be read as the same again. A date is written in the step's
// first format even if another could read that differently.
pub fn for_older_app(change: ChangeType, from: Kind, value: Value) -> Value? {
  back = try write_back(change, from, value)
  if change.date_formats is not none or read_value(change, back) == some(value) {
    back
  } else {
    none
  }
}

// A separator with whitespace at both ends is matched whole, so " and " doesn't cut "Sandra". Any
// other is trimmed, so ", " also cuts "a,b".
fn cut_items(text: Str, separator: Str) -> List<Text> {
  (opening, _) = unicode.split_prefix_where(separator, c => c.is_space())
  (_, closing) = unicode.split_suffix_where(separator, c => c.is_space())
  is_whole = not opening.is_empty() and not closing.is_empty()
  var items = List<Text>()
  for part in text.split_text(if is_whole { separator } else { unicode.trim(separator) }) {
    item = unicode.trim(part)
    if not item.is_empty() { items.push(item) }
  }

  items
}

// Returns the closest value of that kind, or none if there's no sensible one.
fn cast(value: Value, to: Kind) -> Value? {
  claim if result is some(converted) { to.accepts(converted) }

  if to.accepts(value) { return value }
  closest = match (value, to) {
    (:boolean(is_true), :integer) => Value.integer(if is_true { 1 } else { 0 })
    else => try parse(as_text(value), to)
  }

  if to.accepts(closest) { closest } else { none }
}

fn as_text(value: Value) -> Text {
  match value {
    :text(text) => text
    :integer(number) => "{number}"
    :boolean(is_true) => "{is_true}"
    :list(items) => items.join(", ")
  }
}

fn parse(text: Str, kind: Kind) -> Value? {
  match kind {
    :text => :text(text)
    :text_list => :list([text])
    :date => :text(text.trim())
    :integer => :integer(try text.trim().to_int())
    :boolean => match text.trim().lower_ascii() {
      "true" | "yes" | "1" => :boolean(true)
      "false" | "no" | "0" => :boolean(false)
      else => none
    }
  }
}
