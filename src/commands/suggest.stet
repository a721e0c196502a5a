// `reconcile suggest`: looks for one rule that the choices lack.
import ../changes
import ../choices { Limit }
import ../recipes { Recipe }
import ../records
import ../report
import ../searching
import ../suggesting
import ../surveys
import ./inputs { Input }
import ./outputs { Output }
import ./rerun
import ./saving
import ./search

// The recipe and the fit are the first suggestion's. If there's none, the fit is that of the
// choices.
pub fn run(record_file: Input, table_file: Input, choice_file: Input, limit: Limit) -> Output {
  // Every change is paired with each combination that the search tried, and set against its best.
  claim before suggesting.suggestions(listed, offered, trials, own, _, summary) {
    last changes.list returned every_change
      and listed == every_change
      and last search.try_choices(_, _, _, given) returned done
      and given == limit
      and own == done.chosen.fit
      and identical(summary, done.summary)
      and identical(offered, done.offered)
      and identical(trials, done.trials)
  }

  // The report is given those suggestions, in their order.
  claim before report.suggestions_text(shown_own, shown, count, _) {
    last suggesting.suggestions(listed, _, _, own, _, _) returned ranked
      and shown == ranked
      and (shown_own, count) == (own, listed.size)
  }

  // There's text to save just if there's a suggestion. It has the first one's rules, and a rerun of
  // it on the same files fits as that one does.
  claim if succeeds {
    last suggesting.suggestions returned ranked
      and (result.recipe_text is none) == ranked.is_empty()
      and if result.recipe_text is some(text) {
        last saving.saved_text(recipe) returned written
          and text == written
          and recipe.always == ranked[0].rules
          and recipe.answers.is_empty()
          and last rerun.run(same_records, same_table, saved) returned again
          and (same_records, same_table, saved.text) == (record_file, table_file, text)
          and again.fit == ranked[0].fit == result.fit
      }
  }

  done = search.try_choices(record_file, table_file, choice_file, limit)
  columns = record_file.parse(text => surveys.profiles(text, done.offered.dates))
  listed = changes.list(columns, done.summary.headings, searching.summed_columns(done.trials))
  var needs = done.all.needs()
  needs.extend(listed.filter_map(changes.need_of))
  all = record_file.parse(text => records.read(text, needs, done.offered.dates))
  ranked =
    suggesting.suggestions(listed, done.offered, done.trials, done.chosen.fit, all, done.summary)

  text = report.suggestions_text(done.chosen.fit, ranked, listed.size, done.summary)
    + report.tried_text(done.trials.size, done.offered.combination_count())
  first = ranked.first() else return Output { text, fit: done.chosen.fit }
  recipe = Recipe { layout: done.offered.layout, dates: done.offered.dates, always: first.rules }
  Output { ..saving.rerun_as_saved(recipe, first.fit, record_file, table_file), text }
}
