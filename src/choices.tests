type RuleCount = Int where 0 <= it <= 2
type Question = List<RuleCount> where 1 <= it.size <= 3
type Shape = List<Question> where it.size <= 5

// Makes choices whose answers have these numbers of rules.
fn choices_of(shape: [List<Int>]) -> Choices {
  var questions = Map<Text, Map<Text, List<Rule>>>()
  for at, rule_counts in shape {
    edit answers = questions.get_or_insert("q{at}", Map())
    for pick, count in rule_counts { answers["a{pick}"] = List.filled(count, Rule.sum("amount")) }
  }

  Choices { layout: Layout {}, questions }
}

// Counts through every combination like an odometer, and then puts the simplest first.
fn every_combination(shape: [List<Int>]) -> List<Combination> {
  var count = 1
  for answers in shape { count *= answers.size }
  List
    .filled_by(count, number => {
      var picks = List<Size>(), rule_count = 0, rest = number
      for answers in reverse shape {
        picks.insert(0, rest % answers.size)
        rule_count += answers[rest % answers.size]
        rest /= answers.size
      }

      Combination { picks, rule_count }
    })
    .sorted_by(combination => combination.rule_count)
}

test "the combinations are the simplest of them all" (drawn: Shape, extra: u8) {
  shape = drawn.map(question => question.map(count => Int(count)))
  all = every_combination(shape)
  limit = 1 + Int(extra)
  expect choices_of(shape).simplest(limit) == all.first_items(limit)
  expect choices_of(shape).combination_count() == all.size
}

test "a vast number of combinations is no more work than the limit" {
  vast = choices_of(List.filled_by(70, _ => [1, 0]))
  expect vast.combination_count() is none
  expect vast.simplest(3).map(combination => combination.rule_count) == [0, 1, 1]
}

test "a combination becomes a recipe" {
  recipe = choices_of([[0, 1], [0]]).recipe(Combination { picks: [1, 0], rule_count: 1 })
  expect recipe.answers == [
    Answer { question: "q0", answer: "a1", rules: [:sum("amount")] },
    Answer { question: "q1", answer: "a0", rules: [] },
  ]
}

test "a choice needs an answer" {
  expect choices_of([[]]).simplest(1) fails Problem { message: `the choice "q0" has no answers` }
}
