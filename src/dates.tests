import sim
import time

test "a date is read as it's written" {
  expect read_cell(each("2022-04-03", "2022-04-03T23:30:00-05:00", "3/4/2022 9:00 AM"), :day_first)
    == Date.of(2022, 4, 3)
  expect read_cell("03/04/2022", :month_first) == Date.of(2022, 3, 4)
  expect read_cell(
    each("2022-02-30", "13/1/2022", "1/1/22", "2022-04-03 or so"),
    :month_first,
  ) fails Problem { .. }
}

test "a date may be followed by a time in any zone" {
  clock = each("T23:30:00.5Z", " 23:30", "  9:00 PM EST", " 00:00:00 -0500", " 09:00 Europe/Paris")
  expect read_cell("2022-04-03{clock}", :year_first) == Date.of(2022, 4, 3)
}

test "a range of dates, a remark or a signed number isn't taken for a date" {
  text = each(
    "2022-04-03 to 2023-04-03 10:00",
    "2022-04-03T10:00/2023-04-03T10:00",
    "3/4/2022 9:00 to 3/4/2023 9:00",
    "2022-04-03 paid: no",
    "+3/+4/+022",
  )

  expect read_cell(text, :day_first) fails Problem { .. }
}

test "a range isn't taken for its first date, however the second is written" {
  text = each(
    "2022-04-03 10:00 to 3 April 2023",
    "2022-04-03 10:00 - 03.04.2023",
    "2022-04-03T10:00/P1Y",
    "2022-04-03 1: canceled",
  )

  expect read_cell(text, :day_first) fails Problem { .. }
}

test "a zone may follow a space, and have any name" {
  clock = each(
    "T10:00:00 +01:00",
    "T10:00:00 UTC",
    " 10:00 America/Argentina/Salta",
    "T10:00-05:00[America/Port-au-Prince]",
  )

  expect read_cell("2022-04-03{clock}", :year_first) == Date.of(2022, 4, 3)
}

const clocks: List<Text> = [
  "23:30", "9:00", "00:00:00", "23:59:59.999999", "10:00:00,5", "9:00 PM", "9:00a.m.",
]

const zones: List<Text> = [
  "",
  "Z",
  "+14:00",
  "-0930",
  "-03",
  "+00:19:32",
  "−05:00",
  "EST",
  "GMT+1",
  "Etc/GMT-12",
  "Eastern Standard Time",
  "America/Port-au-Prince",
  "America/North_Dakota/Center",
  "-0500 EST",
  "-0300 -03",
  "+01:00[Europe/Paris]",
  "GMT-0400 (Eastern Daylight Time)",
]

// The date and a time, in one of the ways that programs write them.
fn timestamp(date: Date) -> Text {
  day = sim.one_of(["{date}", "{date.day}/{date.month}/{date.year.zero_pad(4)}"])
  clock = sim.one_of(["T", " "]) + sim.one_of(clocks)
  "{day}{clock}{sim.one_of(["", " "])}{sim.one_of(zones)}".trim()
}

test "any date with any time counts on the day that's written" (date: Date) {
  for _ in 0..50 { expect read_cell(timestamp(date), :day_first) == date }
}

type RecentYear = Int where 1900 <= it <= 2100

test "no cell with a second date is read as a date" (first: Date, day: Date, year: RecentYear) {
  (month, month_name) = (day.month.zero_pad(2), time.month_names[day.month - 1])
  for second in [
    "{year}-{month}-{day.day.zero_pad(2)}",
    "{year}{month}{day.day.zero_pad(2)}",
    "{day.day}/{month}/{year}",
    "{day.day}.{month}.{year}",
    "{day.day}/{month}",
    "{day.day} {month_name} {year}",
    "{month_name} {day.day}, {year}",
    "{year}",
  ] {
    for link in [" to ", " - ", "-", "–", "/", ", ", " "] {
      expect read_cell("{first}{link}{second}", :day_first) fails Problem { .. }
      expect read_cell("{timestamp(first)}{link}{second}", :day_first) fails Problem { .. }
    }
  }
}
