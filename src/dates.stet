// Reading and writing dates in the formats that a change of type can name.
import json { Json }
import time { Date }
import unicode

pub type DateFormat = iso | day_month_name | month_name_day | day_month | month_day

pub DateFormat is Json {
  iso as "YYYY-MM-DD"
  day_month_name as "D MMMM YYYY"
  month_name_day as "MMMM D, YYYY"
  day_month as "DD/MM/YYYY"
  month_day as "MM/DD/YYYY"
}

// Returns the one real date that the formats give between them. YYYY-MM-DD is always among them.
pub fn read(text: Str, formats: [DateFormat]) -> Date? {
  claim if is_read_two_ways(text, formats) { result is none }
  claim if result is some(date) {
    any format: DateFormat { date_by(text, formats, format) == date }
  }

  claim if result is none and not is_read_two_ways(text, formats) {
    every format: DateFormat { date_by(text, formats, format) is none }
  }

  trimmed = unicode.trim(text)
  var found = DateFormat.iso.read(trimmed)
  for done, format in formats {
    invariant every earlier: DateFormat {
      date_by(text, formats[..done], earlier) is none
        or date_by(text, formats[..done], earlier) == found
    }

    invariant found is none
      or any earlier: DateFormat { date_by(text, formats[..done], earlier) == found }

    date = format.read(trimmed) else continue
    if found is some(other) and other != date { return none }
    found = date
  }

  found
}

pub spec fn is_read_two_ways(text: Str, formats: [DateFormat]) -> Bool {
  any one: DateFormat, other: DateFormat {
    date_by(text, formats, one) is some(this)
      and date_by(text, formats, other) is some(that)
      and this != that
  }
}

// What one format makes of the text, if it's among those that are read.
spec fn date_by(text: Str, formats: [DateFormat], format: DateFormat) -> Date? {
  if format is :iso or formats.has(format) { format.read(unicode.trim(text)) } else { none }
}

fn DateFormat.read(self, text: Str) -> Date? {
  match self {
    :iso => Date.parse(text)
    :day_month_name => {
      (day, month, year) = try three_parts(text, " ", " ")
      date_of(year, try month_named(month), day)
    }
    :month_name_day => {
      (month, day, year) = try three_parts(text, " ", ", ")
      date_of(year, try month_named(month), day)
    }
    :day_month => {
      (day, month, year) = try three_parts(text, "/", "/")
      date_of(year, try number(month, 1, 2), day)
    }
    :month_day => {
      (month, day, year) = try three_parts(text, "/", "/")
      date_of(year, try number(month, 1, 2), day)
    }
  }
}

pub fn DateFormat.write(self, date: Date) -> Text {
  (year, month_name) = (date.year.zero_pad(4), month_names[date.month - 1])
  match self {
    :iso => date.text()
    :day_month_name => "{date.day} {month_name} {year}"
    :month_name_day => "{month_name} {date.day}, {year}"
    :day_month => "{date.day.zero_pad(2)}/{date.month.zero_pad(2)}/{year}"
    :month_day => "{date.month.zero_pad(2)}/{date.day.zero_pad(2)}/{year}"
  }
}

fn three_parts(text: Str, first_gap: Str, second_gap: Str) -> (Str, Str, Str)? {
  (first, rest) = text.cut_text(first_gap)
  (second, third) = (try rest).cut_text(second_gap)
  (first, second, try third)
}

fn date_of(year: Str, month: Int, day: Str) -> Date? {
  Date.of(try number(year, 4, 4), month, try number(day, 1, 2))
}

fn number(text: Str, min_digits: Int, max_digits: Int) -> Int? {
  if min_digits <= text.size <= max_digits and text.bytes.all(byte => byte.is_digit()) {
    text.to_int()
  } else {
    none
  }
}

const month_names = [
  "January", "February", "March", "April", "May", "June", "July", "August", "September", "October",
  "November", "December",
]

fn month_named(name: Str) -> Int? {
  month_names.find_where(it => it.equals_no_case_ascii(name)).map(at => at + 1)
}
