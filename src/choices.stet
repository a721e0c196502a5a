// The counting choices that staff supply, and the combinations of them that are tried.
part proofs/choices

import json { Json }
import ./dates { DateOrder }
import ./plans { Rule }
import ./problem { Problem }
import ./published { Layout }
import ./recipes { Answer, Recipe }

// A question's answers, and the rules that each adds.
pub type Answers = Map<Text, List<Rule>>

pub data Choices {
  layout: Layout,
  dates: DateOrder = :year_first,
  always: List<Rule> = [],
  questions: Map<Text, Answers>,
}

pub Choices is Json {
  layout as "table"
  questions as "choices"
}

// The position of an answer to each question, and how many rules those answers add.
pub data Combination { picks: List<Size>, rule_count: Size }

pub type Limit = Int where it >= 1

// Whether the picks give one answer to each question.
pub spec fn is_possible(picks: [Size], questions: [Answers]) -> Bool {
  picks.size == questions.size and every at, pick in picks { pick < questions[at].size }
}

pub spec fn possible_count(questions: [Answers]) -> Int {
  claim result >= 0

  answers = questions.last() else return 1
  possible_count(questions[..questions.size - 1]) * answers.size
}

pub spec fn rules_added(picks: [Size], questions: [Answers]) -> Int {
  pick = picks.last() else return 0
  answers = questions.last() else return 0
  rules_added(picks[..picks.size - 1], questions[..questions.size - 1])
    + (answers.values().get(pick)?.size else 0)
}

pub spec fn is_listed(picks: [Size], listed: [Combination]) -> Bool {
  any combination in listed { combination.picks == picks }
}

pub spec fn has_no_repeats(listed: [Combination]) -> Bool {
  listed.all_distinct(combination => combination.picks)
}

// Whether each is a real combination, with the right number of rules.
pub spec fn are_possible(listed: [Combination], questions: [Answers]) -> Bool {
  every combination in listed {
    is_possible(combination.picks, questions)
      and combination.rule_count == rules_added(combination.picks, questions)
  }
}

// A combination may be left out only if the list is shorter than the number that are possible, and
// if it's no simpler than any that's there.
pub spec fn may_leave_out(picks: [Size], listed: [Combination], questions: [Answers]) -> Bool {
  listed.size < possible_count(questions)
    and every combination in listed { combination.rule_count <= rules_added(picks, questions) }
}

pub spec fn are_simplest(listed: [Combination], questions: [Answers], limit: Int) -> Bool {
  listed.size == min(limit, possible_count(questions))
    and are_possible(listed, questions)
    and has_no_repeats(listed)
    and every picks: List<Size> {
      if is_possible(picks, questions) and not is_listed(picks, listed) {
        may_leave_out(picks, listed, questions)
      }
    }
}

// Returns the simplest combinations, up to the limit. Among equally simple ones, those whose
// answers were listed first come first, which is only tested.
pub fn Choices.simplest(self, limit: Limit) -> List<Combination> {
  claim fails == any answers in @questions.values() { answers.is_empty() }
  claim if succeeds { 1 <= result.size <= limit }
  claim if succeeds { are_simplest(result, @questions.values(), limit) }

  // Each of the simplest combinations begins with one of the simplest beginnings, so the rest can
  // be dropped after each question. Combinations that aren't tried cost nothing.
  var kept: List<Combination> = [Combination { picks: [], rule_count: 0 }]
  spec questions = @questions.values()
  for at, entry in @questions.entry_list() {
    // These are the simplest combinations of the questions so far.
    invariant kept.size >= 1 and are_simplest(kept, questions[..at], limit)

    if entry.value.is_empty() { fail Problem("the choice \"{entry.key}\" has no answers") }
    spec starts = kept
    kept = with_each_answer(kept, entry.value)
    spec longer = kept
    keep_fewest_rules(edit kept, limit)
    proof simplest_grow(starts, longer, kept, questions[..at], entry.value, limit)
  }

  kept
}

spec fn extends(longer: Combination, start: Combination, pick: Int, answers: Answers) -> Bool {
  0 <= pick < answers.size
    and longer.picks == start.picks + [pick]
    and longer.rule_count == start.rule_count + answers.values()[pick].size
}

spec fn are_extensions(longer: [Combination], starts: [Combination], answers: Answers) -> Bool {
  longer.size == starts.size * answers.size and every at, combination in longer {
    extends(combination, starts[at % starts.size], at / starts.size, answers)
  }
}

// Returns each of the beginnings with the first answer, then each with the second, and so on.
fn with_each_answer(starts: [Combination], answers: Answers) -> List<Combination> {
  claim are_extensions(result, starts, answers)

  rule_counts = answers.map((_, rules) => rules.size)
  List.filled_by(starts.size * answers.size, at => {
    (start, pick) = (starts[at % starts.size], at / starts.size)
    Combination { picks: start.picks + [pick], rule_count: start.rule_count + rule_counts[pick] }
  })
}

spec fn count_within(listed: [Combination], most_rules: Int) -> Int {
  listed.count(combination => combination.rule_count <= most_rules)
}

spec fn have_fewest_rules(kept: [Combination], all: [Combination], limit: Int) -> Bool {
  kept.size == min(limit, all.size)
    and (every combination in kept { all.has(combination) })
    and (not has_no_repeats(all) or has_no_repeats(kept))
    and (every combination in all {
      kept.has(combination)
        or (all.size > limit and every other in kept { other.rule_count <= combination.rule_count })
    })
    and every combination in kept { count_within(all, combination.rule_count - 1) < limit }
}

fn keep_fewest_rules(edit listed: List<Combination>, limit: Limit) {
  claim have_fewest_rules(listed, old listed, limit)

  listed.sort_by(combination => (combination.rule_count, combination.picks[..]))
  prove every at, combination in listed {
    count_within(old listed, combination.rule_count - 1) <= at
  } by {
    few_are_simpler(listed, at)
    prove count_within(old listed, combination.rule_count - 1)
      == count_within(listed, combination.rule_count - 1)
  }

  listed.truncate(limit)
}

// Returns none if there are more than an Int can hold.
pub fn Choices.combination_count(self) -> Int? {
  claim if result is some(count) { count == possible_count(@questions.values()) }

  var count = 1
  for _, answers in @questions { count = try count.checked_mul(answers.size) }
  count
}

pub fn Choices.recipe(self, combination: Combination) -> Recipe {
  claim identical(result.layout, @layout) and result.dates == @dates and result.always == @always
  claim result.answers.size == @questions.size
  claim every at, question in @questions.entry_list() {
    question.value.entry_list().get(combination.picks[at]) is some(picked)
      and result.answers[at].question == question.key
      and result.answers[at].answer == picked.key
      and result.answers[at].rules == picked.value
  }

  var answers = List<Answer>()
  for question, possible in @questions {
    answer = possible.keys()[combination.picks[answers.size]]
    rules = possible.get(answer) else panic("it's one of the keys")
    answers.push(Answer { question, answer, rules })
  }

  Recipe { layout: @layout, dates: @dates, always: @always, answers }
}

// Returns the rules of the combination's recipe, without the cost of making the rest of it.
pub fn Choices.rules(self, combination: Combination) -> List<Rule> {
  claim if @recipe(combination) returns whole {
    result == whole.always + whole.answers.flat_map(answer => answer.rules)
  }

  var rules = copy @always
  for at in 0..@questions.size {
    rules.extend(@questions.value_at(at).value_at(combination.picks[at]))
  }

  rules
}
