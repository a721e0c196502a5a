// Pairs each change with each combination of the choices, and ranks the changes that help most.
import cores
import ./amounts { Amount }
import ./changes
import ./fit { Fit }
import ./plans { Plan, Rule }
import ./published { Table }
import ./recipes
import ./records { Records }

// A combination's rules with one change, which comes last.
pub data Pairing { rules: List<Rule>, fit: Fit }

// The lowest is the best.
fn Pairing.rank(self) -> (Size, Amount, Size) { (@fit.disagreeing, @fit.gap, @rules.size) }

// Returns none if the rules clash.
fn fit_of(rules: [Rule], all: Records, summary: Table) -> Fit? {
  plan = Plan(rules, summary.headings) catch _ { return none }
  Fit.of(recipes.outcomes(plan, all, summary))
}

// Returns none if the change always clashes. Of several that are equally good, it returns the
// first.
fn best_pairing(change: Rule, starts: [List<Rule>], all: Records, summary: Table) -> Pairing? {
  var best: Pairing? = none
  for start in starts {
    rules = changes.applied(change, start)
    fit = fit_of(rules, all, summary) else continue
    pairing = Pairing { rules, fit }
    if best is some(leader) and leader.rank() <= pairing.rank() { continue }
    best = pairing
  }

  best
}

// Returns the best pairing of each change that fits much better than `own`, from best to worst.
// `starts` has each combination's rules, in the order that the search prefers them.
pub fn suggestions(
  listed: [Rule],
  starts: [List<Rule>],
  own: Fit,
  all: Records,
  summary: Table,
) -> List<Pairing> {
  if own.disagreeing == 0 { return [] }
  cores
    .map(listed, change => best_pairing(change, starts, all, summary))
    .filter_map(best => copy best)
    .filter(best => 2 * best.fit.disagreeing <= own.disagreeing)
    .sorted_by(best => best.rank())
}
