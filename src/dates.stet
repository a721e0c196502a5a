// Reads the records' dates, which may have a time after them.
import time { Date }
import ./problem { Problem }

// How to read a date such as 03/04/2022. One such as 2022-04-03 is always accepted.
pub type DateOrder = year_first | day_first | month_first

// Returns none for a blank.
pub fn read_cell(cell: Str, order: DateOrder) -> Date? {
  if cell.is_empty() { return none }
  day = without_time(cell)
  if (Date.parse(day) else read_slashed_date(day, order)) is some(date) { return date }
  hint = if order is :year_first and day.has('/') { ", and \"dates\" gives no order" } else { "" }
  fail Problem("\"{cell}\" isn't a date such as 2022-03-31{hint}")
}

const before_time = ascii_set(" T")
const digit_chars = ascii_set("0123456789")
const clock_chars = ascii_set("0123456789:.,")
const between_words = ascii_set(" []()")

// The date counts as it's written, whatever the time and its zone.
fn without_time(cell: Str) -> Str {
  at = cell.find_in(before_time) else return cell
  if is_time(cell[at + 1..].trim()) { cell[..at] } else { cell }
}

// A time is a clock, and then words such as PM or a zone's name.
fn is_time(text: Str) -> Bool {
  end = text.skip(0, clock_chars)
  (hour, some(minutes)) = text[..end].cut(':') else return false
  hour.size <= 2
    and whole_number(hour) is not none
    and not minutes.is_empty()
    and text[end..].split_in(between_words).all(word => is_zone_word(word))
}

// The only number that a zone has is its offset. Any other might be part of a second date.
fn is_zone_word(word: Str) -> Bool {
  at = word.find_in(digit_chars) else return true
  ["+", "-", "−"].any(sign => word[..at].ends_with(sign)) and is_offset(word[at..])
}

// Accepts 5, 05, 0530, 5:30 or 05:30:00. Its hours go up to 15, so a year such as 2023 isn't one.
fn is_offset(text: Str) -> Bool {
  digits = text.replace(":", "")
  digits.size <= 6
    and whole_number(digits) is not none
    and whole_number(digits.first_bytes(2 - digits.size % 2)) is some(hours)
    and hours <= 15
}

fn whole_number(digits: Str) -> Int? { Int.of(try digits.parse_digits(10)) }

fn read_slashed_date(text: Str, order: DateOrder) -> Date? {
  [first, second, year] = text.split('/').list() else return none
  if first.size > 2 or second.size > 2 or year.size != 4 { return none }
  (month, day) = match order {
    :year_first => return none
    :day_first => (second, first)
    :month_first => (first, second)
  }

  Date.of(try whole_number(year), try whole_number(month), try whole_number(day))
}
