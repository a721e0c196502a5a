// `reconcile rerun`: counts the table by a recipe, and reports on it.
import ../fit { Fit, Outcome, Verdict }
import ../plans { Plan }
import ../published { Table }
import ../recipes { Fingerprints, Recipe }
import ../records { Records }
import ../report
import ../tally
import ../withholding
import ./inputs { Input, decode, read_table }
import ./outputs { Output }

// All that a rerun reads.
pub data Loaded { recipe: Recipe, summary: Table, plan: Plan, all: Records }

pub fn load(record_file: Input, table_file: Input, recipe_file: Input) -> Loaded {
  recipe = recipe_file.parse(text => decode<Recipe>(text))
  summary = read_table(table_file, recipe.layout, recipe_file)
  plan = recipe.plan(summary) catch e { fail e.within(recipe_file.name) }
  all = record_file.parse(text => records.read(text, Set.of(plan.needs()), recipe.dates))
  Loaded { recipe, summary, plan, all }
}

// Returns "" unless the recipe was found with other files.
pub fn changed_notice(recipe: Recipe, record_file: Input, table_file: Input) -> Text {
  before = recipe.found_with else return ""
  report.changed_text(before, Fingerprints.of(record_file.text, table_file.text))
}

// Each cell is shown with its own outcome, except that a revealing total loses its difference.
spec fn shows(shown: [Verdict], judged: [Outcome], plan: Plan, summary: Table) -> Bool {
  shown.size == judged.size == summary.cells.size and every at, cell in summary.cells {
    fit.tells(shown[at], judged[at], withholding.is_revealing(plan, summary, cell))
  }
}

spec fn shows_no_withheld_record(
  shown: [Verdict],
  plan: Plan,
  all: Records,
  summary: Table,
) -> Bool {
  every at, cell in summary.cells {
    if shown.get(at) is some(:differs(some(_))) {
      withholding.counts_no_withheld_record(plan, all, summary, cell)
    }
  }
}

pub fn run(record_file: Input, table_file: Input, recipe_file: Input) -> Output {
  // The figures, the differences and the score all come from one count of the whole table.
  claim recipes.outcomes.calls.size <= 1
  claim before report.figures_text(shown, _) {
    last recipes.outcomes(plan, _, summary) returned counted
      and shows(shown, counted, plan, summary)
  }

  claim before report.verdict_text(shown, _) {
    last recipes.outcomes(plan, _, summary) returned counted
      and shows(shown, counted, plan, summary)
  }

  // A cell that disagrees only gets a figure if no withheld cell has a share in it.
  claim before report.figures_text(shown, _) {
    last recipes.outcomes(plan, all, summary) returned _
      and shows_no_withheld_record(shown, plan, all, summary)
  }

  claim before report.verdict_text(shown, _) {
    last recipes.outcomes(plan, all, summary) returned _
      and shows_no_withheld_record(shown, plan, all, summary)
  }

  claim if succeeds {
    last recipes.outcomes returned counted and result.fit == Fit.of(counted)
  }

  Loaded { recipe, summary, plan, all } = load(record_file, table_file, recipe_file)
  judged = recipes.outcomes(plan, all, summary)
  verdicts = fit.verdicts(judged, tally.revealing_totals(plan, summary))
  prove every cell in summary.cells {
    withholding.is_revealing(plan, summary, cell)
      or withholding.counts_no_withheld_record(plan, all, summary, cell)
  } by {
    if not withholding.is_revealing(plan, summary, cell) {
      withholding.other_cells_count_none_withheld(plan, all, summary, cell)
    }
  }

  unlisted = List.filled_by(summary.headings.size, at => {
    values = tally.unlisted(plan, all, summary, at)
    report.unlisted_text(summary.headings[at].name, plan.groupings[at], values)
  })

  sections = [
    changed_notice(recipe, record_file, table_file),
    report.recipe_text(recipe),
    report.figures_text(verdicts, summary),
    report.verdict_text(verdicts, summary),
    unlisted.join("") + report.missing_rows_text(tally.missing_rows(plan, all, summary), summary),
  ]

  Output {
    text: sections.filter(section => not section.is_empty()).join("\n"),
    fit: Fit.of(judged),
  }
}
