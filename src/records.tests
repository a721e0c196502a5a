import sim
import time

fn read_column(text: Str, kind: Kind, order: DateOrder = :year_first) -> Records {
  read(text, Set.of([Need { column: "a", kind }]), order)
}

fn refusal(text: Str, kind: Kind) -> Text {
  _ = read_column(text, kind) catch e { return e.message }
  "it was read"
}

test "labels ignore case, and ids don't" {
  text = " A ,other\nArts,1\n ARTS,2\n,3\n,\n"
  expect read_column(text, :label).coded(Need { column: "a", kind: :label }).codes == [0, 0, 1]
  expect read_column(text, :id).coded(Need { column: "a", kind: :id }).codes == [0, 1, 2]
}

test "the four forms of i are one letter in labels, and four in ids" {
  text = "a\ni\nI\nİ\nı\n"
  expect read_column(text, :label).coded(Need { column: "a", kind: :label }).codes == [0, 0, 0, 0]
  expect read_column(text, :id).coded(Need { column: "a", kind: :id }).codes == [0, 1, 2, 3]
}

test "a blank amount is none, and a column that isn't needed can hold anything" {
  all = read_column("a,b\n\"$1,000.50\",?\n,?\n", :amount)
  expect all.size == 2
  expect all.amounts("a") == [1_000_500_000, none]
}

test "a date is read as it's written" {
  expect read_date(each("2022-04-03", "2022-04-03T23:30:00-05:00", "3/4/2022 9:00 AM"), :day_first)
    == Date.of(2022, 4, 3)
  expect read_date("03/04/2022", :month_first) == Date.of(2022, 3, 4)
  expect read_date(
    each("2022-02-30", "13/1/2022", "1/1/22", "2022-04-03 or so"),
    :month_first,
  ) fails Problem { .. }
}

test "a date may be followed by a time in any zone" {
  clock = each("T23:30:00.5Z", " 23:30", "  9:00 PM EST", " 00:00:00 -0500", " 09:00 Europe/Paris")
  expect read_date("2022-04-03{clock}", :year_first) == Date.of(2022, 4, 3)
}

test "a range of dates, a remark or a signed number isn't taken for a date" {
  text = each(
    "2022-04-03 to 2023-04-03 10:00",
    "2022-04-03T10:00/2023-04-03T10:00",
    "3/4/2022 9:00 to 3/4/2023 9:00",
    "2022-04-03 paid: no",
    "+3/+4/+022",
  )

  expect read_date(text, :day_first) fails Problem { .. }
}

test "a range isn't taken for its first date, however the second is written" {
  text = each(
    "2022-04-03 10:00 to 3 April 2023",
    "2022-04-03 10:00 - 03.04.2023",
    "2022-04-03T10:00/P1Y",
    "2022-04-03 1: canceled",
  )

  expect read_date(text, :day_first) fails Problem { .. }
}

test "a zone may follow a space, and have any name" {
  clock = each(
    "T10:00:00 +01:00",
    "T10:00:00 UTC",
    " 10:00 America/Argentina/Salta",
    "T10:00-05:00[America/Port-au-Prince]",
  )

  expect read_date("2022-04-03{clock}", :year_first) == Date.of(2022, 4, 3)
}

const clocks: List<Text> = [
  "23:30", "9:00", "00:00:00", "23:59:59.999999", "10:00:00,5", "9:00 PM", "9:00a.m.",
]

const zones: List<Text> = [
  "",
  "Z",
  "+14:00",
  "-0930",
  "-03",
  "+00:19:32",
  "−05:00",
  "EST",
  "GMT+1",
  "Etc/GMT-12",
  "Eastern Standard Time",
  "America/Port-au-Prince",
  "America/North_Dakota/Center",
  "-0500 EST",
  "-0300 -03",
  "+01:00[Europe/Paris]",
  "GMT-0400 (Eastern Daylight Time)",
]

// The date and a time, in one of the ways that programs write them.
fn timestamp(date: Date) -> Text {
  day = sim.one_of(["{date}", "{date.day}/{date.month}/{date.year.zero_pad(4)}"])
  clock = sim.one_of(["T", " "]) + sim.one_of(clocks)
  "{day}{clock}{sim.one_of(["", " "])}{sim.one_of(zones)}".trim()
}

test "any date with any time counts on the day that's written" (date: Date) {
  for _ in 0..50 { expect read_date(timestamp(date), :day_first) == date }
}

type RecentYear = Int where 1900 <= it <= 2100

test "no cell with a second date is read as a date" (first: Date, day: Date, year: RecentYear) {
  (month, month_name) = (day.month.zero_pad(2), time.month_names[day.month - 1])
  for second in [
    "{year}-{month}-{day.day.zero_pad(2)}",
    "{year}{month}{day.day.zero_pad(2)}",
    "{day.day}/{month}/{year}",
    "{day.day}.{month}.{year}",
    "{day.day}/{month}",
    "{day.day} {month_name} {year}",
    "{month_name} {day.day}, {year}",
    "{year}",
  ] {
    for link in [" to ", " - ", "-", "–", "/", ", ", " "] {
      expect read_date("{first}{link}{second}", :day_first) fails Problem { .. }
      expect read_date("{timestamp(first)}{link}{second}", :day_first) fails Problem { .. }
    }
  }
}

test "records that can't be read are refused, with the place" {
  expect refusal("", :id) == "the file is empty"
  expect refusal("b,c\n", :id) == `there's no column "a". The columns are: b, c`
  expect refusal("a,A\n", :id) == `more than one column is named "a"`
  expect refusal("a,b\n1,000,x\n", :amount) == "line 2: the row has 3 cells, but the header has 2"
  expect read_column("a\n\"1\n2\n", :id) fails Problem { .. }
  expect refusal("a\n1\nTBC\n", :amount)
    == `line 3, column a: "TBC" isn't an amount such as 1,234.50, with 6 decimals at most`
  expect refusal("a\n03/04/2022\n", :date)
    == `line 2, column a: "03/04/2022" isn't a date such as 2022-03-31, and "dates" gives no order`
}

test "a survey skips a column with a blank or repeated name" {
  columns = survey(" Fund ,note,, NOTE,\u{a0},id\n1,2,3,4,5,6", :year_first)
  expect columns.map(column => copy column.name) == ["Fund", "id"]
}

fn profile_of(cells: [Text], order: DateOrder = :year_first) -> Profile {
  survey("a,b\n" + cells.map(cell => "\"{cell}\",1\n").join(""), order)[0]
}

test "a survey lists up to 20 values, as they were first written" {
  expect profile_of([" Paid ", "", "PAID", "open", " "]).values() == ["Paid", "", "open"]
  twenty = List.filled_by(20, at => "v{at}")
  expect profile_of(twenty + ["V0"]).values() == twenty
  expect profile_of(twenty + ["", "V0"]).values() is none
}

test "a column has amounts or dates if every value can be read, and one isn't blank" {
  expect profile_of(["", "$1,000", "(2.50)"]).has_amounts()
  expect profile_of(["2022-04-03 09:00", ""]).has_dates()
  expect profile_of(["31/3/2022"], :day_first).has_dates()
  expect not profile_of(["31/3/2022"], each(DateOrder.year_first, :month_first)).has_dates()
  for neither in [profile_of([]), profile_of(["", " "]), profile_of(["1", "2022-04-03", "1"])] {
    expect not neither.has_amounts() and not neither.has_dates()
  }
}

test "an excerpt has each value as it was, quoted only where that's needed" {
  text = "\u{feff} a ,\"b\"\r\n\"one\", =1 \r\n\r\n , \r\nskipped,\r\n\"x\r\ny\",\"\"\"q\"\", r\"\r\n,last"
  expect excerpt(text, [0, 2, 3]) == " a ,b\none, =1 \n\"x\r\ny\",\"\"\"q\"\", r\"\n,last\n"
  expect excerpt(text, []) == " a ,b\n"
}

test "an excerpt counts records as reading does, whatever they hold" (rows: List<(Text, Text)>) {
  quoted = rows.map(((a, b)) => "\"{a.replace("\"", "\"\"")}\",\"{b.replace("\"", "\"\"")}\"\r\n")
  text = "a,b\r\n" + quoted.join("")
  ids = read_column(text, :id).coded(Need { column: "a", kind: :id })
  filled = rows.filter(((a, b)) => not a.is_blank() or not b.is_blank())
  expect ids.codes.size == filled.size
  for at, (a, b) in filled {
    expect csv.rows(excerpt(text, [at]), ',') == [["a", "b"], [a, b]]
    expect ids.spelling(at) == unicode.trim(a)
  }
}
