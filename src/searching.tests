fn trial(id: Size, disagreeing: Size, gap: Int, rule_count: Size) -> Trial {
  Trial {
    combination: Combination { picks: [id], rule_count },
    plan: Plan([:count_records], []),
    fit: Fit { disagreeing, gap },
  }
}

fn winner(trials: [Trial]) -> Int? { best(trials).map(chosen => chosen.combination.picks[0]) }

test "fewer disagreeing cells win, then a smaller gap, then fewer rules, then the first" {
  expect winner([trial(0, 2, 2, 0), trial(1, 1, 900, 5)]) == 1
  expect winner([trial(0, 1, 9, 0), trial(1, 1, 8, 5)]) == 1
  expect winner([trial(0, 1, 9, 2), trial(1, 1, 9, 1)]) == 1
  expect winner([trial(0, 1, 9, 1), trial(1, 1, 9, 1)]) == 0
}
