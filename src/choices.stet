// The counting choices that staff supply, and the combinations of them that are tried.
import json { Json }
import ./plans { Rule }
import ./problem { Problem }
import ./published { Layout }
import ./recipes { Answer, Recipe }
import ./records { DateOrder }

pub data Choices {
  layout: Layout,
  dates: DateOrder = :year_first,
  always: List<Rule> = [],
  questions: Map<Text, Map<Text, List<Rule>>>,  // each one's answers, and the rules that those add
}

pub Choices is Json {
  layout as "table"
  questions as "choices"
}

// The position of an answer to each question, and how many rules those answers add.
pub data Combination { picks: List<Size>, rule_count: Size }

pub type Limit = Int where it >= 1

// Returns the simplest combinations, up to the limit. Among equally simple ones, those whose
// answers were listed first come first.
pub fn Choices.simplest(self, limit: Limit) -> List<Combination> {
  claim if succeeds { result.size <= limit }

  // Each of the simplest combinations begins with one of the simplest beginnings, so the rest can
  // be dropped after each question. Combinations that aren't tried cost nothing.
  var kept: List<Combination> = [Combination { picks: [], rule_count: 0 }]
  for question, answers in @questions {
    if answers.is_empty() { fail Problem("the choice \"{question}\" has no answers") }
    rule_counts = answers.map((_, rules) => rules.size)
    kept = kept.flat_map(start => List.filled_by(rule_counts.size, pick => Combination {
      picks: start.picks + [pick],
      rule_count: start.rule_count + rule_counts[pick],
    }))

    kept.sort_by(combination => (combination.rule_count, combination.picks[..]))
    kept.truncate(limit)
  }

  kept
}

// Returns none if there are more than an Int can hold.
pub fn Choices.combination_count(self) -> Int? {
  var count = 1
  for _, answers in @questions { count = try count.checked_mul(answers.size) }
  count
}

pub fn Choices.recipe(self, combination: Combination) -> Recipe {
  var answers = List<Answer>()
  for question, possible in @questions {
    answer = possible.keys()[combination.picks[answers.size]]
    rules = possible.get(answer) else panic("it's one of the keys")
    answers.push(Answer { question, answer, rules })
  }

  Recipe { layout: @layout, dates: @dates, always: @always, answers }
}
