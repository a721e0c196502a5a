// Why dropping all but the simplest after each question loses none of the simplest.
part of choices

proof fn few_are_simpler(sorted: [Combination], at: Int) {
  require 0 <= at < sorted.size
  require every later in at..sorted.size { sorted[at].rule_count <= sorted[later].rule_count }

  claim count_within(sorted, sorted[at].rule_count - 1) <= at
}

// The simplest combinations of some questions lead to the simplest of one question more.
proof fn simplest_grow(
  starts: [Combination],
  longer: [Combination],
  kept: [Combination],
  questions: [Answers],
  answers: Answers,
  limit: Int,
) {
  require limit >= 1, starts.size >= 1, answers.size >= 1
  require are_simplest(starts, questions, limit)
  require are_extensions(longer, starts, answers), have_fewest_rules(kept, longer, limit)

  claim are_simplest(kept, questions + [answers], limit)

  spec more = questions + [answers]
  prove identical(more[..more.size - 1], questions)
  prove starts.size <= longer.size <= possible_count(more)
  prove every picks: List<Size> {
    if is_possible(picks, more) and not is_listed(picks, kept) { may_leave_out(picks, kept, more) }
  } by {
    spec start = picks[..picks.size - 1]
    spec pick = picks[picks.size - 1]
    spec block = longer[pick * starts.size..pick * starts.size + starts.size]
    if starts.find_where(combination => combination.picks == start) is some(at) {
      // It was among the longer ones, and was cut.
      prove block[at].picks == picks and block[at].rule_count == rules_added(picks, more)
    } else {
      // Its beginning was dropped, so the block alone fills the limit, with no more rules than it
      // has.
      prove may_leave_out(start, starts, questions)
      prove every combination in kept { combination.rule_count <= rules_added(picks, more) } by {
        if combination.rule_count > rules_added(picks, more) {
          block_counts(longer, pick * starts.size, starts.size, combination.rule_count - 1)
        }
      }
    }
  }
}

proof fn block_counts(listed: [Combination], first: Int, size: Int, most_rules: Int) {
  require 0 <= first, 0 <= size, first + size <= listed.size
  require every combination in listed[first..first + size] { combination.rule_count <= most_rules }

  claim count_within(listed, most_rules) >= size
}
