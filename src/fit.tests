import ./rounding { Figure }

fn cell(value: Amount?) -> Cell {
  Cell {
    name: "",
    place: [],
    figure: value.map(v => Figure { value: v, step: 10, rounding: :half_up }),
  }
}

test "a cell agrees, differs or is withheld" {
  expect outcomes([cell(20), cell(20), cell(none)], [24, 25, 99])
    == [:agrees(20), :differs(Difference { published: 20, recomputed: 30 }), :withheld]
}

test "differences in opposite directions don't cancel" {
  judged = outcomes([cell(20), cell(20), cell(20), cell(none)], [41, 0, 16, 99])
  expect Fit.of(judged) == Fit { disagreeing: 2, gap: 40 }
}
