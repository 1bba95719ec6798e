fn reading(text: Str, formats: [DateFormat]) -> Text { read(text, formats)?.text() else "none" }

expect reading(each("1 May 2026", "01 mAY 2026", "\t1 May 2026\u{a0}"), [:day_month_name])
  == "2026-05-01"

expect reading(each("May 1, 2026", "MAY 01, 2026"), [:month_name_day]) == "2026-05-01"
expect reading(each("1/5/2026", "01/05/2026"), [:day_month, :day_month]) == "2026-05-01"
expect reading("1/5/2026", [:month_day]) == "2026-01-05"
expect reading(" 2026-05-01", [each(DateFormat.all)]) == "2026-05-01"
expect reading("29 February 2028", DateFormat.all) == "2028-02-29"
expect reading("1 May 2026", [:iso, :month_name_day, :day_month, :month_day]) == "none"

test "a date has to be real, and written just as a format says" {
  text = each(
    "31 April 2026",
    "29 February 2100",
    "0 May 2026",
    "13/13/2026",
    "1 Sep 2026",
    "1st May 2026",
    "001 May 2026",
    "+1 May 2026",
    "1 May 26",
    "1 May 02026",
    "1 May +026",
    "1  May 2026",
    "May 1 2026",
    "May 1,2026",
    "5/5/2026/",
    "5/005/2026",
    "5//2026",
    "2026-5-1",
    " ",
  )
  expect reading(text, DateFormat.all) == "none"
}

test "numbers that can be read in two ways are never guessed" {
  for first in 1..=28 {
    for second in 1..=28 {
      (month, day) = (min(first, second), max(first, second))
      expected = if month == day or day > 12 { Date.of(2026, month, day) } else { none }
      expect read("{first}/{second}/2026", [:day_month, :month_day]) == expected
      expect read("{first}/{second}/2026", [:month_day, :day_month, :month_day]) == expected
    }
  }
}

test "each format writes a date in its own way" {
  date = Date.of(987, 9, 1) else panic("it's a real date")
  expect DateFormat.all.map(format => format.write(date))
    == ["0987-09-01", "1 September 0987", "September 1, 0987", "01/09/0987", "09/01/0987"]
}

test "each format reads what it writes" (day: time.DayNumber, format: DateFormat) {
  date = Date.from_day_number(day)
  expect read(format.write(date), [format]) == date
}
