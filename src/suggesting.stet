// Pairs each change with each combination of the choices, and ranks the changes that help most.
import cores
import ./changes
import ./choices { Choices }
import ./fit { Fit, Rank }
import ./plans { Plan, Rule }
import ./published { Table }
import ./recipes
import ./records { Records }
import ./searching { Trial }
import ./secrets
import ./withholding

// A combination's rules with one change, which comes last.
pub data Pairing { rules: List<Rule>, fit: Fit }

fn Pairing.rank(self) -> Rank { Rank { fit: @fit, rule_count: @rules.size } }

// Returns none if the rules clash.
fn fit_of(rules: [Rule], all: Records, summary: Table) -> Fit? {
  claim if result is some(score) {
    score == Fit.of(recipes.outcomes(Plan(rules, summary.headings), all, summary))
  }

  claim (result is none) == (Plan.new failed _)

  plan = Plan(rules, summary.headings) catch _ { return none }
  Fit.of(recipes.outcomes(plan, all, summary))
}

spec fn fits_as_well(first: Fit, second: Fit) -> Bool {
  first.disagreeing < second.disagreeing
    or (first.disagreeing == second.disagreeing and first.gap <= second.gap)
}

// It fits better than rules with this fit, or fits the same and is no longer.
spec fn Pairing.is_as_good(self, other: Fit, rule_count: Int) -> Bool {
  fits_as_well(@fit, other) and (@fit != other or @rules.size <= rule_count)
}

spec fn is_much_better(new: Fit, own: Fit) -> Bool {
  own.disagreeing > 0 and new.disagreeing <= own.disagreeing / 2
}

// Returns none unless a pairing fits much better than `own`, and names no secret value. Of several
// that are equally good, it returns the first.
fn best_pairing(
  change: Rule,
  offered: Choices,
  trials: [Trial],
  own: Fit,
  all: Records,
  summary: Table,
) -> Pairing? {
  proved require own.disagreeing > 0
  claim if result is some(best) {
    fit_of(best.rules, all, summary) == best.fit
      and is_much_better(best.fit, own)
      and any trial in trials {
        best.rules == changes.applied(change, offered.rules(trial.combination))
          and not withholding.names_secret(change, trial.plan, all, summary)
      }
  }

  claim every trial in trials {
    if fit_of(changes.applied(change, offered.rules(trial.combination)), all, summary)
          is some(other)
        and is_much_better(other, own)
        and not withholding.names_secret(change, trial.plan, all, summary) {
      result is some(best)
        and best.is_as_good(other, changes.applied(change, offered.rules(trial.combination)).size)
    }
  }

  var best: Pairing? = none
  for trial in trials {
    rules = changes.applied(change, offered.rules(trial.combination))
    score = fit_of(rules, all, summary) else continue
    if 2 * score.disagreeing > own.disagreeing { continue }
    pairing = Pairing { rules, fit: score }
    if best is some(leader) and leader.rank() <= pairing.rank() { continue }

    // This comes last, since it takes another pass over the records.
    if not secrets.names_secret(change, trial.plan, all, summary) { best = pairing }
  }

  best
}

// Returns the best pairing of each change that fits much better than `own`, from best to worst.
// `trials` has each combination, in the order that the search prefers them.
pub fn suggestions(
  listed: [Rule],
  offered: Choices,
  trials: [Trial],
  own: Fit,
  all: Records,
  summary: Table,
) -> List<Pairing> {
  // Each is a combination with one change, and has the fit that its own rules give. The change
  // names no value that's secret under that combination.
  claim every pairing in result {
    fit_of(pairing.rules, all, summary) == pairing.fit and any change in listed {
      any trial in trials {
        pairing.rules == changes.applied(change, offered.rules(trial.combination))
          and not withholding.names_secret(change, trial.plan, all, summary)
      }
    }
  }

  claim every pairing in result { is_much_better(pairing.fit, own) }
  claim every later, pairing in result {
    every earlier in result[..later] { earlier.is_as_good(pairing.fit, pairing.rules.size) }
  }

  // Of the pairings that name no secret value, none beats the first suggestion. If there's no
  // suggestion, none is much better than `own`.
  claim every change in listed {
    every trial in trials {
      if fit_of(changes.applied(change, offered.rules(trial.combination)), all, summary)
            is some(other)
          and not withholding.names_secret(change, trial.plan, all, summary) {
        match result.first() {
          some(first) =>
            first.is_as_good(other, changes.applied(change, offered.rules(trial.combination)).size)
          none => not is_much_better(other, own)
        }
      }
    }
  }

  if own.disagreeing == 0 { return [] }
  cores
    .map(listed, change => best_pairing(change, offered, trials, own, all, summary))
    .filter_map(best => copy best)
    .sorted_by(best => best.rank())
}
