// How well a recipe's exact totals fit the published figures.
import ./amounts { Amount }
import ./published { Cell }
import ./rounding { rounds_to }

// An outcome never holds an exact total, only one that's rounded as its cell was. Exact totals
// would give a withheld cell away, by subtraction from the total that covers it.
pub type Outcome = withheld | agrees(Amount) | differs(Difference)

pub data Difference { published: Amount, recomputed: Amount }

pub fn Difference.amount(self) -> Amount { @recomputed - @published }

pub spec fn is_right(outcome: Outcome, cell: Cell, total: Int) -> Bool {
  figure = cell.figure else return outcome is :withheld
  if rounds_to(total, figure.value, figure.step, figure.rounding) {
    return outcome is :agrees(shown) and shown == figure.value
  }

  outcome is :differs(difference)
    and difference.published == figure.value
    and difference.recomputed % figure.step == 0
    and rounds_to(total, difference.recomputed, figure.step, figure.rounding)
}

fn judge(cell: Cell, total: Amount) -> Outcome {
  claim is_right(result, cell, total)

  figure = cell.figure else return :withheld
  recomputed = figure.round_alike(total)
  if recomputed == figure.value { return :agrees(recomputed) }
  :differs(Difference { published: figure.value, recomputed })
}

// Everything that's scored or shown about a recipe's figures comes from these outcomes.
pub fn outcomes(cells: [Cell], totals: [Amount]) -> List<Outcome> {
  require totals.size == cells.size

  claim result.size == cells.size
  claim every at, outcome in result { is_right(outcome, cells[at], totals[at]) }

  List.filled_by(cells.size, at => judge(cells[at], totals[at]))
}

// Whatever the records add up to in the withheld cells, every outcome is the same.
pub proof fn withheld_cells_are_no_evidence(cells: [Cell], totals: [Amount], others: [Amount]) {
  require totals.size == cells.size, others.size == cells.size
  require every at, cell in cells { cell.figure is none or totals[at] == others[at] }

  claim outcomes(cells, totals) == outcomes(cells, others)
}

// All that the report is told of a cell. A total that could give away a withheld cell has no
// difference here, though its outcome has one for the score.
pub type Verdict = withheld | agrees(Amount) | differs(Difference?)

pub spec fn tells(verdict: Verdict, outcome: Outcome, is_revealing: Bool) -> Bool {
  match outcome {
    :withheld => verdict is :withheld
    :agrees(figure) => verdict == :agrees(figure)
    :differs(_) if is_revealing => verdict is :differs(none)
    :differs(difference) => verdict == :differs(difference)
  }
}

pub fn verdicts(judged: [Outcome], is_revealing: [Bool]) -> List<Verdict> {
  require is_revealing.size == judged.size

  claim result.size == judged.size
  claim every at, verdict in result { tells(verdict, judged[at], is_revealing[at]) }

  // So the report lists as many cells as the score says.
  claim result.count(verdict => verdict is :differs(_))
    == judged.count(outcome => outcome is :differs(_))

  var told = List<Verdict>()
  for at, outcome in judged {
    told.push(match outcome {
      :withheld => :withheld
      :agrees(figure) => :agrees(figure)
      :differs(difference) => :differs(if is_revealing[at] { none } else { difference })
    })
  }

  told
}

// Lists each cell that disagrees, by its position, and no other. Each is there once, in the table's
// order.
pub fn differences(told: [Verdict]) -> List<(Size, Difference?)> {
  claim every entry in result { entry.0 < told.size and told[entry.0] == :differs(entry.1) }

  claim every at, verdict in told {
    if verdict is :differs(difference) { result.has((at, difference)) }
  }

  claim every later in 0..result.size {
    every earlier in 0..later { result[earlier].0 < result[later].0 }
  }

  claim result.size == told.count(verdict => verdict is :differs(_))

  var found = List<(Size, Difference?)>()
  for at, verdict in told {
    if verdict is :differs(difference) { found.push((at, difference)) }
  }

  found
}

// `gap` adds up how far off the disagreeing cells are, in either direction.
pub data Fit { disagreeing: Size, gap: Amount }

// Recipes and suggestions are both ranked by this. These compare field by field, and the lowest is
// the best: the fewest cells that disagree, then the smallest gap, and then the fewest rules.
pub data Rank { fit: Fit, rule_count: Size }

pub Fit is Ordered
pub Rank is Ordered

spec fn distance(outcome: Outcome) -> Int {
  :differs(off) = outcome else return 0
  max(off.recomputed - off.published, off.published - off.recomputed)
}

pub fn Fit.of(judged: [Outcome]) -> Fit {
  claim result.disagreeing == judged.count(outcome => outcome is :differs(_))
  claim result.gap == judged.sum(outcome => distance(outcome))

  var fit = Fit { disagreeing: 0, gap: 0 }
  for outcome in judged {
    :differs(difference) = outcome else continue
    fit.disagreeing += 1
    fit.gap += difference.amount().abs()
  }

  fit
}
