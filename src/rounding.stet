// When an exact total agrees with a rounded figure.
import ./amounts { Amount }

pub table Rounding | mode: Round {
  half_up          | :half_up    // to the nearest, with halves going away from zero
  half_even        | :half_even  // to the nearest, with halves going to an even number of steps
  down             | :down       // toward zero
}

pub type Step = Amount where it >= 1

// A published number, which was rounded to a multiple of `step`.
pub data Figure { value: Amount, step: Step, rounding: Rounding } where value % step == 0

spec fn magnitude(n: Int) -> Int {
  if n < 0 { -n } else { n }
}

// Says which totals a rounded value stands for, without working out any rounding.
pub spec fn rounds_to(total: Int, value: Int, step: Step, rounding: Rounding) -> Bool {
  distance = magnitude(total - value)
  is_halfway = 2 * distance == step
  match rounding {
    :half_up => 2 * distance < step or (is_halfway and magnitude(value) > magnitude(total))
    :half_even => 2 * distance < step or (is_halfway and value / step % 2 == 0)
    :down => distance < step and (value == 0 or 0 < value <= total or total <= value < 0)
  }
}

// Rounds a total in the way that this figure was rounded.
pub fn Figure.round_alike(self, total: Amount) -> Amount {
  claim (result == @value) == rounds_to(total, @value, @step, @rounding)

  // Whether it agrees or not, it's a figure that the table could have had for this total.
  claim result % @step == 0 and rounds_to(total, result, @step, @rounding)

  (total.div_round(@step, @rounding.mode) else never) * @step
}
