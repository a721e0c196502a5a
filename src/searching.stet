// Tries combinations of the choices, and picks the simplest of those that fit best.
import cores
import ./choices { Choices, Combination, Limit }
import ./fit { Fit, Rank }
import ./plans { Plan }
import ./published { Table }
import ./recipes
import ./records { Need, Records }

// A combination that is to be tried, and the plan that its rules add up to.
pub data Candidate { combination: Combination, plan: Plan }

// Fails if any combination makes no sense, since skipping it would hide a mistake in the choices.
pub fn candidates(offered: Choices, summary: Table, limit: Limit) -> List<Candidate> {
  claim if succeeds {
    choices.are_simplest(result.map(one => one.combination), offered.questions.values(), limit)
  }

  claim if succeeds {
    every candidate in result {
      identical(candidate.plan, offered.recipe(candidate.combination).plan(summary))
    }
  }

  offered.simplest(limit).map(combination => {
    recipe = offered.recipe(combination)
    plan = recipe.plan(summary) catch e {
      if recipe.answers.is_empty() { fail e }
      fail e.within("with {recipe.answers.map(given => "\"{given.answer}\"").join(", ")}")
    }

    Candidate { combination, plan }
  })
}

pub fn needs(untried: [Candidate]) -> Set<Need> {
  var all = Set<Need>()
  for candidate in untried { all.extend(candidate.plan.needs()) }
  all
}

// A candidate that has been scored.
pub data Trial { combination: Combination, plan: Plan, fit: Fit }

// The plans are moved into the trials, since copies of them could take gigabytes.
pub fn try_all(take untried: List<Candidate>, all: Records, summary: Table) -> List<Trial> {
  // Each is scored, by its own plan.
  claim result.size == (old untried).size
  claim every at, trial in result {
    trial.combination == (old untried)[at].combination
      and identical(trial.plan, (old untried)[at].plan)
      and trial.fit == Fit.of(recipes.outcomes(trial.plan, all, summary))
  }

  fits = cores.map(untried, candidate => Fit.of(recipes.outcomes(candidate.plan, all, summary)))
  var trials = List<Trial>()
  for at, candidate in take untried {
    Candidate { combination, plan } = take candidate
    trials.push(Trial { combination, plan, fit: fits[at] })
  }

  trials
}

// Returns each column that any of them adds up or subtracts.
pub fn summed_columns(trials: [Trial]) -> List<Text> {
  var columns = Set<Text>()
  for trial in trials {
    if trial.plan.measure is :sum(sum) { columns.extend([sum.column] + sum.less) }
  }

  columns.keys()
}

// None fits better, and none that fits as well has fewer rules.
pub spec fn is_unbeaten(chosen: Trial, trials: [Trial]) -> Bool {
  every other in trials {
    chosen.fit.disagreeing <= other.fit.disagreeing
      and (chosen.fit.disagreeing < other.fit.disagreeing or chosen.fit.gap <= other.fit.gap)
      and (chosen.fit != other.fit or chosen.combination.rule_count <= other.combination.rule_count)
  }
}

// Returns none if there are no trials. Of several that are equally good, it returns the first.
pub fn best(trials: [Trial]) -> Trial? {
  claim (result is none) == trials.is_empty()
  claim if result is some(chosen) { trials.has(chosen) }
  claim if result is some(chosen) { is_unbeaten(chosen, trials) }

  trials.min_by(trial => Rank { fit: trial.fit, rule_count: trial.combination.rule_count })
}

// An answer that wasn't chosen, and the best fit of any recipe with it, if one was tried.
pub data Rival { question: Text, answer: Text, fit: Fit? }

pub fn rivals(offered: Choices, trials: [Trial], chosen: Trial) -> List<Rival> {
  var found = List<Rival>(), at = 0
  for question, answers in offered.questions {
    for pick, answer in answers.keys() {
      if pick == chosen.combination.picks[at] { continue }
      fits = trials.filter_map(trial => if trial.combination.picks[at] == pick {
        trial.fit
      } else {
        none
      })

      found.push(Rival { question, answer, fit: fits.min() })
    }

    at += 1
  }

  found
}

// Returns each column and value that a condition names but no record has.
pub fn absent_values(trials: [Trial], all: Records) -> Set<(Text, Text)> {
  var absent = Set<(Text, Text)>()
  for trial in trials {
    for filter in trial.plan.filters {
      for value in filter.condition.absent_values(all) {
        absent.add((filter.condition.column, value))
      }
    }
  }

  absent
}
