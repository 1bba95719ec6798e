// Steps as an administrator sends them, in JSON, for the tests that run the server.
import json

fn opening(op: Str, field: Str) -> Text { `{"op":"` + op + `","field":` + json.quote(field) }

pub fn add_field(field: Str, kind: Str = "text") -> Text {
  opening("add", field) + `,"kind":"` + kind + `"}`
}

pub fn remove_field(field: Str) -> Text { opening("remove", field) + "}" }
pub fn rename(field: Str, to: Str) -> Text { opening("rename", field) + `,"to":"` + to + `"}` }

pub fn split(field: Str, first: Str, second: Str, separator: Str = " ") -> Text {
  parts = `,"first":"` + first + `","second":"` + second + `"}`
  opening("split", field) + `,"separator":` + json.quote(separator) + parts
}

// A change of type. `options` are its other members, as JSON.
pub fn retype(field: Str, to: Str, options: Str = "") -> Text {
  plain = opening("change_type", field) + `,"to":` + json.quote(to)
  if options.is_empty() { "{plain}}" } else { "{plain},{options}}" }
}

// A step that makes the field required.
pub fn tighten(field: Str, default_json: Str = "") -> Text {
  plain = opening("make_required", field)
  if default_json.is_empty() { "{plain}}" } else { plain + `,"default":` + "{default_json}}" }
}

// A step that makes the field optional.
pub fn loosen(field: Str) -> Text { opening("make_optional", field) + "}" }

pub const add_title = add_field("title")
pub const minutes_to_integer = retype("minutes", "integer")
pub const split_byline = split("byline", "given", "family")
pub const require_family = tighten("family")
