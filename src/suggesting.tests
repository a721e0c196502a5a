import ./choices { Combination }
import ./conditions { Condition }
import ./published { Layout }
import ./records { Need }
import ./surveys

// Each column is named for what it adds up to: all right, one cell out by 1 or by 5, or two out.
const grants = """
  program,right,also_right,near,far,two_out,nothing
  Arts,10,10,11,15,11,0
  Sport,20,20,20,20,21,0
  """

// Returns the rules of each suggestion, if the choices are one question with these answers, and
// left this many cells disagreeing.
fn suggested(listed: [Rule], answers: [List<Rule>], disagreeing: Size = 2) -> List<List<Rule>> {
  needs = surveys.profiles(grants, :year_first).flat_map(column => [
    Need { column: column.name, kind: if column.has_amounts() { :amount } else { :id } },
    Need { column: column.name, kind: :label },
  ])

  all = records.read(grants, Set.of(needs), :year_first)
  layout = Layout { rows: ["program"] }
  summary = published.read("program,Amount\nArts,10\nSport,20", layout)
  pairs = List.filled_by(answers.size, at => ("answer {at}", copy answers[at]))
  offered = Choices { layout, questions: Map.of_pairs([("Which?", Map.of_pairs(pairs))]) }
  own = Fit { disagreeing, gap: 0 }
  trials = List.filled_by(answers.size, at => Trial {
    combination: Combination { picks: [at], rule_count: answers[at].size },
    plan: Plan(answers[at], summary.headings),
    fit: own,
  })

  suggestions(listed, offered, trials, own, all, summary).map(pairing => copy pairing.rules)
}

fn sums(columns: [Text]) -> List<List<Rule>> { columns.map(column => [Rule.sum(column)]) }

const idle = Rule.leave_out(Condition { column: "program", values: ["Parks"] })

test "a change is suggested if it leaves at most half as many cells disagreeing" {
  listed = sums(["right", "near", "two_out"]).join([])
  expect suggested(listed, sums(["nothing"]), 0).is_empty()
  expect suggested(listed, sums(["nothing"]), 1) == sums(["right"])
  expect suggested(listed, sums(["nothing"]), each(2, 3)) == sums(["right", "near"])
  expect suggested(listed, sums(["nothing"]), 4) == sums(["right", "near", "two_out"])
}

test "suggestions go by fit, then by fewest rules, then by the list" {
  expect suggested(sums(["far", "near", "right", "also_right"]).join([]), sums(["nothing"]))
    == sums(["right", "also_right", "near", "far"])
  expect suggested([idle, :sum("right")], sums(["right"]))
    == [[Rule.sum("right")], [Rule.sum("right"), idle]]
}

test "a change keeps the pairing that fits best, then has fewest rules, then comes first" {
  expect suggested([idle], sums(["far", "near"])) == [[Rule.sum("near"), idle]]
  expect suggested([idle], sums(["near", "right", "also_right"])) == [[Rule.sum("right"), idle]]

  // The second is as long as the first, but has a rule for the change to replace.
  once = Rule.once_per("program")
  expect suggested([once], [[:sum("right"), idle], [:sum("right"), :once_per("near")]])
    == [[Rule.sum("right"), once]]
}

test "a pairing that clashes is skipped" {
  net = Rule.subtract("nothing")
  clashing: List<List<Rule>> = [[:count_records], [:sum("right"), :subtract("Nothing")]]
  expect suggested([net], clashing).is_empty()
  expect suggested([net], clashing + sums(["near"])) == [[Rule.sum("near"), net]]
  expect suggested([:sum("right")], [[:count_records]]).is_empty()
}
