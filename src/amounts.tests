fn value_of(written: Str) -> Amount? { read(written, :ones)?.value }

test "numbers are read as people write them" {
  expect value_of("1234.5") == 1_234_500_000
  expect value_of("$1,234.50") == 1_234_500_000
  expect value_of(each("-£1,234", "(1,234)", "−1234", "(€1234.)")) == -1_234_000_000
  expect value_of(".000001") == 1
  expect value_of("7.0000000000") == 7_000_000
  expect value_of("999,999,999,999,999,999") == 999_999_999_999_999_999_000_000
}

test "what isn't plainly a number is refused" {
  expect value_of(each("", ".", "-", "$", "()", "--1", "(1", "1e3", "1 000", "1.2.3", "n/a"))
    is none
  expect value_of(each("1,5", "0,125", "1.234,50", "1234,567", ",123", "1,")) is none
}

test "a number that can't be held exactly is refused" {
  expect value_of(each("0.0000001", "1000000000000000000")) is none
  expect read("1000000000", :billions) is none
}

test "the last digit says how finely a number was written" {
  expect read("1.20", :millions)
    == Written { value: 1_200_000 * one, decimals: 2, last_digit: 10_000 * one }
  expect read("120", :thousands)
    == Written { value: 120_000 * one, decimals: 0, last_digit: 1000 * one }
}

test "an amount is written in full" {
  expect text(1_234_500 * one, :thousands, 10 * one) == "1,234.50"
  expect text(-500 * one, :thousands, 1000 * one) == "-0.5"
  expect text(0, :ones, 5 * one) == "0"
}

test "an amount that's written out reads back the same" (millionths: Int, unit: Unit) {
  expect read(text(millionths, unit, unit.size), unit)?.value == i128(millionths)
}
