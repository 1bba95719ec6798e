import json

// Describes a cast, as in "7 exactly", "7 with a loss" or "impossible".
fn outcome(value_json: Str, from: Kind, to: Kind) -> Text {
  value = json.decode<Value>(value_json)
  change = ChangeType { field: "f", to }
  converted = json.encode(read_value(change, value) else return "impossible")
  if read_exactly(change, from, value) is none {
    "{converted} with a loss"
  } else {
    "{converted} exactly"
  }
}

expect outcome(`"-7"`, :text, :integer) == "-7 exactly"
expect outcome(each(`"007"`, `"+7"`, `" 7"`), :text, :integer) == "7 with a loss"
expect outcome(each(`"about 7"`, `"7.5"`, `"9223372036854775808"`), :text, :integer) == "impossible"
expect outcome(`"true"`, :text, :boolean) == "true exactly"
expect outcome(`"No"`, :text, :boolean) == "false with a loss"
expect outcome(`"2028-02-29"`, :text, :date) == `"2028-02-29" exactly`
expect outcome(`"2028-02-29 "`, :text, :date) == `"2028-02-29" with a loss`
expect outcome(each(`"2027-02-29"`, `"1/3/2027"`, `" "`), :text, :date) == "impossible"
expect outcome(`"a, b"`, :text, :text_list) == `["a, b"] exactly`
expect outcome(`["a"]`, :text_list, :text) == `"a" exactly`
expect outcome(`["a","b"]`, :text_list, :text) == `"a, b" with a loss`
expect outcome(`["1","2"]`, :text_list, :integer) == "impossible"
expect outcome("1", :integer, :boolean) == "true exactly"
expect outcome("2", :integer, :boolean) == "impossible"
expect outcome("false", :boolean, :integer) == "0 exactly"

test "every integer survives as text" (number: Int) {
  expect read_exactly(ChangeType { field: "f", to: :text }, :integer, :integer(number))
    == :text("{number}")
}

expect cut_items(each("a, b", "a,b", " a ,\u{a0}, b,"), ", ") == ["a", "b"]
expect cut_items("a  b\tc", " ") == ["a", "b\tc"]
expect cut_items("a b\n\nc", "\n") == ["a b", "c"]
expect cut_items("sand and sea", " and ") == ["sand", "sea"]
expect cut_items("sand and sea", each("and", " and", "and ")) == ["s", "sea"]

fn joined(separator: Str, items: List<Text>) -> Value? {
  for_older_app(ChangeType { field: "f", to: :text_list, separator }, :text, :list(items))
}

expect joined(" | ", ["a", "b c"]) == :text("a | b c")
expect joined(" | ", ["a|b", "c"]) == :text("a|b | c")
expect joined("| ", ["a|b", "c"]) is none
expect joined(" | ", [each("a | b", "a |", " a", " "), "c"]) is none
expect joined("--", ["a-", "b"]) is none

table Gap  | text: Str {
  space    | " "
  tab      | "\t"
  no_break | "\u{a0}"
  wide     | "\u{3000}"
}

table Joint | text: Str {
  word      | "and"
  sign      | "&"
  phrase    | "and &"
}

table Piece | text: Str {
  word      | "and"
  sign      | "&"
  letter    | "s"
  accent    | "é"
}

fn words_of(text: Str) -> List<Text> {
  unicode.split_where(text, c => c.is_space()).map(it => copy it).filter(it => not it.is_empty())
}

test "a separator with whitespace at both ends never cuts inside a word" (
  pieces: List<(Piece, Gap?)>,
  opening: Gap,
  joint: Joint,
  closing: Gap,
) {
  text = pieces.map(((piece, gap)) => piece.text + (gap?.text else "")).join("")
  words = words_of(text)
  kept = cut_items(text, opening.text + joint.text + closing.text).flat_map(item => words_of(item))
  expect kept.all(word => words.has(word))

  // Nothing goes but the separator's own words.
  own = words_of(joint.text)
  expect kept.filter(word => not own.has(word)) == words.filter(word => not own.has(word))
}

test "names that only contain a separator's word are joined for an older app, and cut again" (
  names: List<(Piece, Piece)>,
  gap: Gap,
  joint: Joint,
) {
  items = names.map(((first, second)) => first.text + second.text)
  if items.is_empty() { return }
  separator = gap.text + joint.text + gap.text
  expect joined(separator, items) == :text(items.join(separator))
  expect cut_items(items.join(separator), separator) == items
}
