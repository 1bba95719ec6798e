import json

fn accepts(kind: Kind, value_json: Str) -> Bool { kind.accepts(json.decode<Value>(value_json)) }

test "each kind accepts only its own values" {
  samples = [`"Ann"`, "7", "true", `"2028-02-29"`, `["a","b"]`]
  for kind in Kind.all {
    for at, sample in samples {
      expect accepts(kind, sample) == (at == Int(kind) or (kind is :text and at == 3))
    }
  }
}

expect not accepts(:text, `""`)
expect not accepts(:text_list, each("[]", `["a",""]`))
expect not accepts(:date, each(`"2027-02-29"`, `"2027-3-1"`, `"2027-03-01T09:00:00Z"`))
expect json.try_decode<Value>(each("1.5", "9223372036854775808", "[1]", `{}`)) is none
expect Name.of(each("", "Title", "1st", "a/b", "é")) is none
