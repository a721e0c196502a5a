// A recipe holds all that's needed to count a table again, apart from the two CSV files.
import codec
import json { Json }
import sha256
import ./counting
import ./dates { DateOrder }
import ./fit { Outcome }
import ./plans { Plan, Rule }
import ./published { Layout, Table }
import ./records { Records }
import ./tally

pub data Recipe {
  layout: Layout,
  dates: DateOrder = :year_first,
  always: List<Rule> = [],
  answers: List<Answer> = [],
  found_with: Fingerprints? = none,
}

// The SHA-256 of each file that a search used, in hex.
pub data Fingerprints { records_sha256: Text, table_sha256: Text }

pub fn Fingerprints.of(record_text: Str, table_text: Str) -> Fingerprints {
  Fingerprints { records_sha256: fingerprint(record_text), table_sha256: fingerprint(table_text) }
}

fn fingerprint(text: Str) -> Text { codec.hex(sha256.sha256(text)) }

// How one counting choice was settled, and the rules that this adds.
pub data Answer { question: Text, answer: Text, rules: List<Rule> }

pub Recipe is Json {
  layout as "table"
  is_saved = true
}

pub fn Recipe.rules(self) -> List<Rule> { @always + @answers.flat_map(answer => answer.rules) }

pub fn Recipe.plan(self, summary: Table) -> Plan {
  spec rules = @always + @answers.flat_map(answer => answer.rules)
  claim if succeeds {
    plans.selects_by(result, rules) and plans.measures_by(result, rules)
  }

  Plan(@rules(), summary.headings)
}

// The search and a rerun both get their figures here.
pub fn outcomes(plan: Plan, all: Records, summary: Table) -> List<Outcome> {
  // Every cell is judged by the records that belong in it, under this one plan.
  claim result.size == summary.cells.size
  claim every at, cell in summary.cells {
    fit.is_right(result[at], cell, counting.total_of(plan, all, summary, cell))
  }

  fit.outcomes(summary.cells, tally.totals(plan, all, summary))
}
