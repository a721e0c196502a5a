// Calendar and fiscal years, and the labels that name them.
import time { Date }

pub type Month = Int where 1 <= it <= 12

// Whether a fiscal year has the number of the calendar year that it starts in, or ends in.
pub type Naming = start | end

pub data YearStyle { starts: Month, named_by: Naming }

pub const calendar = YearStyle { starts: 1, named_by: :start }

pub fn YearStyle.year_of(self, date: Date) -> Int {
  // Counting in months, the date is among the twelve that make up the year with that number.
  spec month = 12 * date.year + date.month
  claim if @named_by is :start { 0 <= month - (12 * result + @starts) < 12 }
  claim if @named_by is :end { 0 <= 12 * result + last_month(@starts) - month < 12 }

  start = if date.month >= @starts { date.year } else { date.year - 1 }
  if @named_by is :end and @starts > 1 { start + 1 } else { start }
}

spec fn last_month(first: Month) -> Int {
  if first == 1 { 12 } else { first - 1 }
}

// `is_span` is true for a label such as 2021-22, whose `number` is 2021.
pub data Label { number: Int, is_span: Bool }

// Reads 2022, FY2022, FY 2022, 2021-22, 2021/22 or 2021-2022.
pub fn read_label(text: Str) -> Label? {
  plain = text.lower_ascii().replace("–", "-").replace("/", "-")
  (first, second) = plain.trim_prefix("fy").trim().cut('-')
  if first.size != 4 { return none }
  number = Int(try first.parse_digits(10))
  end = second else return Label { number, is_span: false }
  next = (number + 1).zero_pad(4)
  if end != next and end != next.last_bytes(2) { return none }

  Label { number, is_span: true }
}

test "a label is read as a single year or a span of two, or else refused" {
  expect read_label(each("2022", "FY2022", "fy 2022")) == Label { number: 2022, is_span: false }
  expect read_label(each("1999-00", "1999/00", "FY 1999–2000"))
    == Label { number: 1999, is_span: true }
  expect read_label(each("", "22", "2019-2022", "2021-03", "2021-", "20x1")) is none
}
