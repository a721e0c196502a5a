// Exact amounts, read and written as people write them.
import ./problem { Problem }

// An amount in millionths. It's an i128 so that a national budget in a small currency fits.
pub type Amount = i128

pub const one: Amount = 1_000_000
pub const smallest: Amount = 1

// A number from a file has at most 18 digits before its point, which leaves room to add them up.
const too_large: Amount = 1_000_000_000_000_000_000_000_000

const currency_signs: List<Text> = ["$", "£", "€", "¥"]

// What a 1 stands for.
pub table Unit | size: Amount {
  ones         | 1_000_000
  thousands    | 1_000_000_000
  millions     | 1_000_000_000_000
  billions     | 1_000_000_000_000_000
}

pub fn from_hundredths(hundredths: Int) -> Amount { i128(hundredths) * (one / 100) }

// A number, and what its last digit is worth: 1.25 million has 2 `decimals`, and a `last_digit` of
// 10,000.
pub data Written { value: Amount, decimals: Size, last_digit: Amount }

// Reads a number such as 1234.5, -$1,234.50 or (1,234). Returns none for anything else, and for a
// number that can't be held exactly.
pub fn read(text: Str, unit: Unit) -> Written? {
  (is_negative, unsigned) = split_sign(text)
  (whole, after_point) = without_currency(unsigned).cut('.')
  fraction = after_point else ""
  if whole.is_empty() and fraction.is_empty() { return none }
  if not has_sound_commas(whole) { return none }

  var value: Amount = 0
  for byte in whole.bytes {
    if byte == ',' { continue }
    value = value * 10 + unit.size * i128(try byte.to_digit(10))
    if value >= too_large { return none }
  }

  var last_digit = unit.size
  for byte in fraction.bytes {
    digit = try byte.to_digit(10)
    if last_digit == smallest and digit != 0 { return none }
    last_digit = max(last_digit / 10, smallest)
    value += last_digit * i128(digit)
  }

  Written { value: if is_negative { -value } else { value }, decimals: fraction.size, last_digit }
}

// Reads an amount in the records, and returns none for a blank.
pub fn read_cell(cell: Str) -> Amount? {
  if cell.is_empty() { return none }
  written = read(cell, :ones)
    else fail Problem("\"{cell}\" isn't an amount such as 1,234.50, with 6 decimals at most")
  written.value
}

fn split_sign(text: Str) -> (Bool, Str) {
  if text.strip_prefix("-") is some(rest) { return (true, rest) }
  if text.strip_prefix("−") is some(rest) { return (true, rest) }
  if text.strip_prefix("(") is some(rest) and rest.strip_suffix(")") is some(inside) {
    return (true, inside)
  }

  (false, text)
}

fn without_currency(text: Str) -> Str {
  for sign in currency_signs {
    if text.strip_prefix(sign) is some(rest) { return rest }
  }

  text
}

// Commas have to separate thousands, so that a decimal comma, as in 1,5, isn't read as 15.
fn has_sound_commas(whole: Str) -> Bool {
  (first, some(rest)) = whole.cut(',') else return true
  1 <= first.size <= 3 and first[0] != '0' and rest.split(',').all(group => group.size == 3)
}

// Writes the amount exactly, with thousands separated, and down to `last_digit` at least.
pub fn text(amount: Amount, unit: Unit, last_digit: Amount) -> Text {
  var shown = if amount < 0 { "-" } else { "" }
  whole = (amount.abs() / unit.size).text()
  for at, digit in whole.bytes {
    if at > 0 and (whole.size - at) % 3 == 0 { shown.push(',') }
    shown.push_char(Char(digit))
  }

  var place = unit.size
  while amount % place != 0 or last_digit % place != 0 {
    if place == unit.size { shown.push('.') }
    place /= 10
    shown.add((amount.abs() / place % 10).text())
  }

  shown
}
