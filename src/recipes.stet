// A recipe holds all that's needed to count a table again, apart from the two CSV files.
import json { Json }
import ./fit { Outcome }
import ./plans { Plan, Rule }
import ./published { Layout, Table }
import ./records { DateOrder, Records }
import ./tally

pub data Recipe {
  layout: Layout,
  dates: DateOrder = :year_first,
  always: List<Rule> = [],
  answers: List<Answer> = [],
}

// How one counting choice was settled, and the rules that this adds.
pub data Answer { question: Text, answer: Text, rules: List<Rule> }

pub Recipe is Json {
  layout as "table"
  is_saved = true
}

pub fn Recipe.plan(self, summary: Table) -> Plan {
  Plan(@always + @answers.flat_map(answer => answer.rules), summary.headings)
}

// The search and a rerun both get their figures here.
pub fn outcomes(plan: Plan, all: Records, summary: Table) -> List<Outcome> {
  fit.outcomes(summary.cells, tally.totals(plan, all, summary))
}
