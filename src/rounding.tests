// The totals from -40 to 40 that agree with a figure that was rounded to tens.
fn agreeing(value: Amount, rounding: Rounding) -> (Int?, Int?) {
  figure = Figure { value, step: 10, rounding }
  totals = List.filled_by(81, at => at - 40).filter(total => figure.round_alike(total) == value)
  (totals.first(), totals.last())
}

test "half_up rounds halves away from zero" {
  expect agreeing(20, :half_up) == (15, 24)
  expect agreeing(0, :half_up) == (-4, 4)
  expect agreeing(-20, :half_up) == (-24, -15)
}

test "half_even rounds halves to the even figure" {
  expect agreeing(20, :half_even) == (15, 25)
  expect agreeing(30, :half_even) == (26, 34)
  expect agreeing(-10, :half_even) == (-14, -6)
}

test "rounding down drops the rest" {
  expect agreeing(20, :down) == (20, 29)
  expect agreeing(0, :down) == (-9, 9)
  expect agreeing(-20, :down) == (-29, -20)
}
