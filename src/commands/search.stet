// `reconcile search`: finds the simplest recipe that fits best.
import json
import ../choices { Choices, Limit }
import ../fit { Fit }
import ../published { Table }
import ../recipes { Recipe }
import ../records { Records }
import ../report
import ../searching { Trial }
import ./inputs { Input, decode, read_table }
import ./outputs { Output }
import ./rerun
import ./saving

// A finished search, with all that it read.
pub data Search {
  offered: Choices,
  summary: Table,
  all: Records,
  trials: List<Trial>,
  chosen: Trial,
}

pub fn try_choices(
  record_file: Input,
  table_file: Input,
  choice_file: Input,
  limit: Limit,
) -> Search {
  // The simplest combinations are tried, as many as the limit allows, and each of them once.
  claim if succeeds {
    choices.are_simplest(
      result.trials.map(trial => trial.combination),
      result.offered.questions.values(),
      limit,
    )
  }

  // Each is scored by counting the whole table with its own recipe.
  claim if succeeds {
    every trial in result.trials {
      trial.fit == Fit.of(
        recipes.outcomes(
          result.offered.recipe(trial.combination).plan(result.summary),
          result.all,
          result.summary,
        )
      )
    }
  }

  claim if succeeds {
    every trial in result.trials {
      identical(trial.plan, result.offered.recipe(trial.combination).plan(result.summary))
    }
  }

  claim if succeeds {
    result.trials.has(result.chosen) and searching.is_unbeaten(result.chosen, result.trials)
  }

  offered = choice_file.parse(text => decode<Choices>(text))
  summary = read_table(table_file, offered.layout, choice_file)
  untried = searching.candidates(offered, summary, limit) catch e {
    fail e.within(choice_file.name)
  }

  all = record_file.parse(text => records.read(text, searching.needs(untried), offered.dates))
  trials = searching.try_all(untried, all, summary)
  chosen = searching.best(trials) else panic("there's always at least one combination")
  Search { offered, summary, all, trials, chosen }
}

// The recipe that a search picked. `account` is what the report says of the search itself.
data Winner { recipe: Recipe, fit: Fit, account: Text }

// This returns before the recipe is rerun, so that the records aren't held twice.
fn find_winner(record_file: Input, table_file: Input, choice_file: Input, limit: Limit) -> Winner {
  // The recipe is the one that was picked.
  claim if succeeds {
    last try_choices(_, _, _, given) returned done
      and given == limit
      and result.fit == done.chosen.fit
      and identical(result.recipe, done.offered.recipe(done.chosen.combination))
  }

  // The report only says that all were tried if every possible combination was scored.
  claim before report.tried_text(count, possible) {
    last try_choices returned done
      and count == done.trials.size
      and if possible == count {
        every picks: List<Size> {
          if choices.is_possible(picks, done.offered.questions.values()) {
            choices.is_listed(picks, done.trials.map(trial => trial.combination))
          }
        }
      }
  }

  done = try_choices(record_file, table_file, choice_file, limit)
  warnings = searching.absent_values(done.trials, done.all)
    .map(((column, value)) => report.absent_text(column, value))
  account = report.tried_text(done.trials.size, done.offered.combination_count())
    + report.doubt_text(done.chosen.fit, done.summary)
    + warnings.join("")
    + report.rivals_text(searching.rivals(done.offered, done.trials, done.chosen), done.chosen.fit)

  Winner { recipe: done.offered.recipe(done.chosen.combination), fit: done.chosen.fit, account }
}

pub fn run(record_file: Input, table_file: Input, choice_file: Input, limit: Limit) -> Output {
  // There's always text to save, and it's the recipe that was picked.
  claim if succeeds {
    last find_winner(_, _, _, given) returned winner
      and given == limit
      and last saving.saved_text(written) returned text
      and result.recipe_text == text
      and json.means(text, written)
      and identical(written, Recipe { ..winner.recipe, found_with: written.found_with })
  }

  // The report begins with what a rerun of that text on the same files prints.
  claim if succeeds {
    last rerun.run(same_records, same_table, saved) returned again
      and (same_records, same_table) == (record_file, table_file)
      and result.recipe_text == saved.text
      and result.text.starts_with(again.text)
      and result.fit == again.fit
  }

  winner = find_winner(record_file, table_file, choice_file, limit)
  again = saving.rerun_as_saved(winner.recipe, winner.fit, record_file, table_file)
  Output { ..again, text: "{again.text}\n{winner.account}" }
}
