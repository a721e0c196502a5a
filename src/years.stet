// The years that a table's labels name.

// `is_span` is true for a label such as 2021-22, whose `number` is 2021.
pub data Label { number: Int, is_span: Bool }

// Reads 2022, FY2022, FY 2022, 2021-22, 2021/22 or 2021-2022.
pub fn read_label(text: Str) -> Label? {
  plain = text.lower_ascii().replace("–", "-").replace("/", "-")
  (first, second) = plain.trim_prefix("fy").trim().cut('-')
  if first.size != 4 { return none }
  number = Int(try first.parse_digits(10))
  end = second else return Label { number, is_span: false }
  next = (number + 1).zero_pad(4)
  if end != next and end != next.last_bytes(2) { return none }

  Label { number, is_span: true }
}

test "a year's label" {
  expect read_label(each("2022", "FY2022", "fy 2022")) == Label { number: 2022, is_span: false }
  expect read_label(each("1999-00", "1999/00", "FY 1999–2000"))
    == Label { number: 1999, is_span: true }
  expect read_label(each("", "22", "2019-2022", "2021-03", "2021-", "20x1")) is none
}
