// The commands, from the text of their files to the text that they print and save.
import json { Json }
import ./changes
import ./choices { Choices, Limit }
import ./counting
import ./fit { Fit, Outcome, Verdict }
import ./listing
import ./plans { Plan }
import ./problem { Problem }
import ./published { Layout, Table }
import ./recipes { Fingerprints, Recipe }
import ./records { Records }
import ./report
import ./searching { Trial }
import ./suggesting
import ./tally

// A file's text, with its name for messages.
pub data Input { name: Text, text: Text }

// Runs `parse` on the text, and names the file in any problem.
fn Input.parse<T>(self, parse: fn(Str) -> T fails Problem) -> T {
  parse(@text) catch e { fail e.within(@name) }
}

fn decode<T: Json + Owned>(text: Str) -> T {
  json.decode_strict<T>(text) catch e {
    offset = e.offset else fail Problem("{e}")
    fail Problem("line {text.bytes[..offset].count(byte => byte == '\n') + 1}: {e}")
  }
}

fn read_table(table_file: Input, layout: Layout, layout_file: Input) -> Table {
  layout.check() catch e { fail e.within(layout_file.name) }
  table_file.parse(text => published.read(text, layout))
}

// All that a rerun reads.
data Loaded { recipe: Recipe, summary: Table, plan: Plan, all: Records }

fn load(record_file: Input, table_file: Input, recipe_file: Input) -> Loaded {
  recipe = recipe_file.parse(text => decode<Recipe>(text))
  summary = read_table(table_file, recipe.layout, recipe_file)
  plan = recipe.plan(summary) catch e { fail e.within(recipe_file.name) }
  all = record_file.parse(text => records.read(text, Set.of(plan.needs()), recipe.dates))
  Loaded { recipe, summary, plan, all }
}

// Returns "" unless the recipe was found with other files.
fn changed_notice(recipe: Recipe, record_file: Input, table_file: Input) -> Text {
  before = recipe.found_with else return ""
  report.changed_text(before, Fingerprints.of(record_file.text, table_file.text))
}

// What a command has to print, the fit that its exit code goes by, and any recipe to save.
pub data Output { text: Text, fit: Fit, recipe_text: Text? = none }

// Each cell is shown with its own outcome, except that a revealing total loses its difference.
spec fn shows(shown: [Verdict], judged: [Outcome], plan: Plan, summary: Table) -> Bool {
  shown.size == judged.size == summary.cells.size and every at, cell in summary.cells {
    fit.tells(shown[at], judged[at], counting.could_give_away(plan, summary, cell))
  }
}

spec fn keeps_secrets(shown: [Verdict], plan: Plan, all: Records, summary: Table) -> Bool {
  every at, cell in summary.cells {
    if shown.get(at) is some(:differs(some(_))) {
      counting.holds_no_secret(plan, all, summary, cell)
    }
  }
}

pub fn rerun(record_file: Input, table_file: Input, recipe_file: Input) -> Output {
  // The figures, the differences and the score all come from one count of the whole table.
  claim recipes.outcomes.calls.size <= 1
  claim before report.figures_text(shown, _) {
    last recipes.outcomes(plan, _, summary) returned counted
      and shows(shown, counted, plan, summary)
  }

  claim before report.verdict_text(shown, _) {
    last recipes.outcomes(plan, _, summary) returned counted
      and shows(shown, counted, plan, summary)
  }

  // A cell that disagrees only gets a figure if no withheld cell has a share in it.
  claim before report.figures_text(shown, _) {
    last recipes.outcomes(plan, all, summary) returned _
      and keeps_secrets(shown, plan, all, summary)
  }

  claim before report.verdict_text(shown, _) {
    last recipes.outcomes(plan, all, summary) returned _
      and keeps_secrets(shown, plan, all, summary)
  }

  claim if succeeds {
    last recipes.outcomes returned counted and result.fit == Fit.of(counted)
  }

  Loaded { recipe, summary, plan, all } = load(record_file, table_file, recipe_file)
  judged = recipes.outcomes(plan, all, summary)
  verdicts = fit.verdicts(judged, tally.revealing_totals(plan, summary))
  prove every cell in summary.cells {
    counting.could_give_away(plan, summary, cell)
      or counting.holds_no_secret(plan, all, summary, cell)
  } by {
    if not counting.could_give_away(plan, summary, cell) {
      counting.other_cells_hold_no_secret(plan, all, summary, cell)
    }
  }

  unlisted = List.filled_by(summary.headings.size, at => {
    values = tally.unlisted(plan, all, summary, at)
    report.unlisted_text(summary.headings[at].name, plan.groupings[at], values)
  })

  sections = [
    changed_notice(recipe, record_file, table_file),
    report.recipe_text(recipe),
    report.figures_text(verdicts, summary),
    report.verdict_text(verdicts, summary),
    unlisted.join("") + report.missing_rows_text(tally.missing_rows(plan, all, summary), summary),
  ]

  Output {
    text: sections.filter(section => not section.is_empty()).join("\n"),
    fit: Fit.of(judged),
  }
}

pub data Listing { csv: Text, notice: Text }

// Lists the records that the recipe counts in the cell with this name.
pub fn list_cell(record_file: Input, table_file: Input, recipe_file: Input, name: Str) -> Listing {
  // The list is of the named cell's records, which are those that its total is defined by.
  claim if succeeds {
    last load(same_records, same_table, same_recipe) returned loaded
      and (same_records, same_table, same_recipe) == (record_file, table_file, recipe_file)
      and last listing.cell_to_list returned at
      and listing.is_named(name, at, loaded.summary)
      and last records.excerpt(text, positions) returned written
      and (text, written) == (record_file.text, result.csv)
      and positions
        == counting.records_in(loaded.plan, loaded.all, loaded.summary, loaded.summary.cells[at])
  }

  // No record is listed twice, or out of order.
  claim before records.excerpt(_, positions) {
    every later in 1..positions.size { positions[later - 1] < positions[later] }
  }

  // Nor is one that's in a withheld cell, and in no published part of it.
  claim before records.excerpt(_, positions) {
    last load returned loaded and every record in positions {
      every secret in loaded.summary.cells {
        not counting.hides(
          loaded.summary,
          secret,
          counting.place_of(loaded.plan, loaded.all, loaded.summary, record),
        )
      }
    }
  }

  Loaded { recipe, summary, plan, all } = load(record_file, table_file, recipe_file)
  cell = listing.cell_to_list(name, plan, summary)
  proof counting.other_cells_hold_no_secret(plan, all, summary, summary.cells[cell])
  Listing {
    csv: records.excerpt(record_file.text, tally.records_in(plan, all, summary, cell)),
    notice: changed_notice(recipe, record_file, table_file),
  }
}

// A finished search, with all that it read.
data Search { offered: Choices, summary: Table, all: Records, trials: List<Trial>, chosen: Trial }

fn run_search(record_file: Input, table_file: Input, choice_file: Input, limit: Limit) -> Search {
  // The simplest combinations are tried, as many as the limit allows, and each of them once.
  claim if succeeds {
    choices.are_simplest(
      result.trials.map(trial => trial.combination),
      result.offered.questions.values(),
      limit,
    )
  }

  // Each is scored by counting the whole table with its own recipe.
  claim if succeeds {
    every trial in result.trials {
      trial.fit == Fit.of(
        recipes.outcomes(
          result.offered.recipe(trial.combination).plan(result.summary),
          result.all,
          result.summary,
        )
      )
    }
  }

  claim if succeeds {
    every trial in result.trials {
      identical(trial.plan, result.offered.recipe(trial.combination).plan(result.summary))
    }
  }

  claim if succeeds {
    result.trials.has(result.chosen) and searching.is_unbeaten(result.chosen, result.trials)
  }

  offered = choice_file.parse(text => decode<Choices>(text))
  summary = read_table(table_file, offered.layout, choice_file)
  untried = searching.candidates(offered, summary, limit) catch e {
    fail e.within(choice_file.name)
  }

  all = record_file.parse(text => records.read(text, searching.needs(untried), offered.dates))
  trials = searching.try_all(untried, all, summary)
  chosen = searching.best(trials) else panic("there's always at least one combination")
  Search { offered, summary, all, trials, chosen }
}

// The recipe that a search picked. `account` is what the report says of the search itself.
data Winner { recipe: Recipe, fit: Fit, account: Text }

// This returns before the recipe is rerun, so that the records aren't held twice.
fn find_winner(record_file: Input, table_file: Input, choice_file: Input, limit: Limit) -> Winner {
  // The recipe is the one that was picked.
  claim if succeeds {
    last run_search(_, _, _, given) returned done
      and given == limit
      and result.fit == done.chosen.fit
      and identical(result.recipe, done.offered.recipe(done.chosen.combination))
  }

  // The report only says that all were tried if every possible combination was scored.
  claim before report.tried_text(count, possible) {
    last run_search returned done
      and count == done.trials.size
      and if possible == count {
        every picks: List<Size> {
          if choices.is_possible(picks, done.offered.questions.values()) {
            choices.is_listed(picks, done.trials.map(trial => trial.combination))
          }
        }
      }
  }

  done = run_search(record_file, table_file, choice_file, limit)
  warnings = searching.absent_values(done.trials, done.all)
    .map(((column, value)) => report.absent_text(column, value))
  account = report.tried_text(done.trials.size, done.offered.combination_count())
    + report.doubt_text(done.chosen.fit, done.summary)
    + warnings.join("")
    + report.rivals_text(searching.rivals(done.offered, done.trials, done.chosen), done.chosen.fit)

  Winner { recipe: done.offered.recipe(done.chosen.combination), fit: done.chosen.fit, account }
}

fn saved_text(recipe: Recipe) -> Text {
  claim json.means(result, recipe)

  "{json.pretty(json.encode(recipe))}\n"
}

// Writes out a recipe that was picked for its fit, and reruns that very text on the same files.
fn rerun_as_saved(
  recipe: Recipe,
  picked_for: Fit,
  record_file: Input,
  table_file: Input,
) -> Output {
  // The text to save is the recipe, with nothing added but the files' fingerprints.
  claim if succeeds {
    last saved_text(written) returned text
      and result.recipe_text == text
      and json.means(text, written)
      and identical(written, Recipe { ..recipe, found_with: written.found_with })
  }

  claim if succeeds {
    last rerun(same_records, same_table, saved) returned again
      and (same_records, same_table) == (record_file, table_file)
      and result.recipe_text == saved.text
      and result.text == again.text
      and result.fit == again.fit == picked_for
  }

  found_with = Fingerprints.of(record_file.text, table_file.text)
  recipe_text = saved_text(Recipe { ..recipe, found_with })
  again = rerun(record_file, table_file, Input { name: "the new recipe", text: recipe_text })
  if again.fit != picked_for { panic("the recipe doesn't fit as it did when it was picked") }
  Output { ..again, recipe_text }
}

pub fn find_recipe(
  record_file: Input,
  table_file: Input,
  choice_file: Input,
  limit: Limit,
) -> Output {
  // There's always text to save, and it's the recipe that was picked.
  claim if succeeds {
    last find_winner(_, _, _, given) returned winner
      and given == limit
      and last saved_text(written) returned text
      and result.recipe_text == text
      and json.means(text, written)
      and identical(written, Recipe { ..winner.recipe, found_with: written.found_with })
  }

  // The report begins with what a rerun of that text on the same files prints.
  claim if succeeds {
    last rerun(same_records, same_table, saved) returned again
      and (same_records, same_table) == (record_file, table_file)
      and result.recipe_text == saved.text
      and result.text.starts_with(again.text)
      and result.fit == again.fit
  }

  winner = find_winner(record_file, table_file, choice_file, limit)
  again = rerun_as_saved(winner.recipe, winner.fit, record_file, table_file)
  Output { ..again, text: "{again.text}\n{winner.account}" }
}

// The recipe and the fit are the first suggestion's. If there's none, the fit is that of the
// choices.
pub fn suggest(record_file: Input, table_file: Input, choice_file: Input, limit: Limit) -> Output {
  // Every change is paired with each combination that the search tried, and set against its best.
  claim before suggesting.suggestions(listed, offered, trials, own, _, summary) {
    last changes.list returned every_change
      and listed == every_change
      and last run_search(_, _, _, given) returned done
      and given == limit
      and own == done.chosen.fit
      and identical(summary, done.summary)
      and identical(offered, done.offered)
      and identical(trials, done.trials)
  }

  // The report is given those suggestions, in their order.
  claim before report.suggestions_text(shown_own, shown, count, _) {
    last suggesting.suggestions(listed, _, _, own, _, _) returned ranked
      and shown == ranked
      and (shown_own, count) == (own, listed.size)
  }

  // There's text to save just if there's a suggestion. It has the first one's rules, and a rerun of
  // it on the same files fits as that one does.
  claim if succeeds {
    last suggesting.suggestions returned ranked
      and (result.recipe_text is none) == ranked.is_empty()
      and if result.recipe_text is some(text) {
        last saved_text(recipe) returned written
          and text == written
          and recipe.always == ranked[0].rules
          and recipe.answers.is_empty()
          and last rerun(same_records, same_table, saved) returned again
          and (same_records, same_table, saved.text) == (record_file, table_file, text)
          and again.fit == ranked[0].fit == result.fit
      }
  }

  done = run_search(record_file, table_file, choice_file, limit)
  columns = record_file.parse(text => records.survey(text, done.offered.dates))
  listed = changes.list(columns, done.summary.headings, searching.summed_columns(done.trials))
  var needs = done.all.needs()
  needs.extend(listed.filter_map(changes.need_of))
  all = record_file.parse(text => records.read(text, needs, done.offered.dates))
  ranked =
    suggesting.suggestions(listed, done.offered, done.trials, done.chosen.fit, all, done.summary)

  text = report.suggestions_text(done.chosen.fit, ranked, listed.size, done.summary)
    + report.tried_text(done.trials.size, done.offered.combination_count())
  first = ranked.first() else return Output { text, fit: done.chosen.fit }
  recipe = Recipe { layout: done.offered.layout, dates: done.offered.dates, always: first.rules }
  Output { ..rerun_as_saved(recipe, first.fit, record_file, table_file), text }
}
