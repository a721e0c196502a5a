// The command line. This is the only module that touches files.
import cli
import io
import json { Json }
import system
import ./choices { Choices, Limit }
import ./fit { Fit }
import ./problem { Problem }
import ./published { Layout, Table }
import ./recipes { Fingerprints, Recipe }
import ./records
import ./report
import ./search
import ./tally

// Reconciles a published summary table with the records behind it. Exits with 0 if every published
// cell agrees, 1 if some disagree, and 2 if it couldn't compare them.
type Command =
  | search(SearchOptions)  // find the simplest recipe that fits best
  | rerun(RerunOptions)    // count the table by a saved recipe

data SearchOptions {
  record_file: cli.File,
  table_file: cli.File,
  choice_file: cli.File,
  out: cli.File,          // save the recipe here
  limit: Limit = 10_000,  // try at most N combinations, simplest first
}

data RerunOptions { record_file: cli.File, table_file: cli.File, recipe_file: cli.File }

Command is cli.Cli

SearchOptions is cli.Cli {
  record_file as "RECORDS"
  table_file as "TABLE"
  choice_file as "CHOICES"
  out as "-o --out RECIPE"
}

RerunOptions is cli.Cli {
  record_file as "RECORDS"
  table_file as "TABLE"
  recipe_file as "RECIPE"
}

// A file's text, with its name for messages.
data Input { name: Text, text: Text }

fn read_input(file: cli.File) -> Input {
  Input { name: file.text(), text: io.read_text(file.path()) }
}

// Runs `parse` on the text, and names the file in any problem.
fn Input.parse<T>(self, parse: fn(Str) -> T fails Problem) -> T {
  parse(@text) catch e { fail e.within(@name) }
}

fn decode<T: Json + Owned>(text: Str) -> T {
  json.decode_strict<T>(text) catch e {
    offset = e.offset else fail Problem("{e}")
    fail Problem("line {text.bytes[..offset].count(byte => byte == '\n') + 1}: {e}")
  }
}

fn read_table(table_file: Input, layout: Layout, layout_file: Input) -> Table {
  layout.check() catch e { fail e.within(layout_file.name) }
  table_file.parse(text => published.read(text, layout))
}

data Findings { text: Text, fit: Fit }

fn rerun(record_file: Input, table_file: Input, recipe_file: Input) -> Findings {
  recipe = recipe_file.parse(text => decode<Recipe>(text))
  summary = read_table(table_file, recipe.layout, recipe_file)
  plan = recipe.plan(summary) catch e { fail e.within(recipe_file.name) }
  all = record_file.parse(text => records.read(text, Set.of(plan.needs()), recipe.dates))
  judged = recipes.outcomes(plan, all, summary)
  unlisted = List.filled_by(summary.headings.size, at => {
    report.unlisted_text(summary.headings[at].name, tally.unlisted(plan, all, summary, at))
  })

  now = Fingerprints.of(record_file.text, table_file.text)
  sections = [
    recipe.found_with.map(before => report.changed_text(before, now)) else "",
    report.recipe_text(recipe),
    report.figures_text(judged, summary),
    report.verdict_text(judged, summary),
    unlisted.join(""),
  ]

  Findings {
    text: sections.filter(section => not section.is_empty()).join("\n"),
    fit: Fit.of(judged),
  }
}

data Found { recipe: Recipe, fit: Fit, account: Text }

fn find_recipe(record_file: Input, table_file: Input, choice_file: Input, limit: Limit) -> Found {
  offered = choice_file.parse(text => decode<Choices>(text))
  summary = read_table(table_file, offered.layout, choice_file)
  tried = search.candidates(offered, summary, limit) catch e { fail e.within(choice_file.name) }
  all = record_file.parse(text => records.read(text, search.needs(tried), offered.dates))
  trials = search.try_all(tried, all, summary)
  chosen = search.best(trials) else panic("there's always at least one combination")
  warnings =
    search.absent_values(tried, all).map(((column, value)) => report.absent_text(column, value))
  account = report.tried_text(trials.size, offered.combination_count())
    + warnings.join("")
    + report.rivals_text(search.rivals(offered, trials, chosen), chosen.fit)

  found_with = Fingerprints.of(record_file.text, table_file.text)
  recipe = Recipe { ..offered.recipe(chosen.combination), found_with }
  Found { recipe, fit: chosen.fit, account }
}

fn search_and_save(options: SearchOptions) -> Findings {
  for input in [options.record_file, options.table_file, options.choice_file] {
    if io.is_same_file(options.out.path(), input.path()) {
      fail Problem("the recipe would overwrite {input.text()}")
    }
  }

  record_file = read_input(options.record_file)
  table_file = read_input(options.table_file)
  found = find_recipe(record_file, table_file, read_input(options.choice_file), options.limit)

  // The figures that are shown come from rerunning the very text that's saved.
  recipe_file = Input {
    name: options.out.text(),
    text: "{json.pretty(json.encode(found.recipe))}\n",
  }

  findings = rerun(record_file, table_file, recipe_file)
  if findings.fit != found.fit { panic("the recipe doesn't fit as it did in the search") }
  io.save(options.out.path(), recipe_file.text)
  Findings { ..findings, text: "{findings.text}\n{found.account}" }
}

fn run(command: Command) -> u8 {
  findings = match command {
    :search(options) => search_and_save(options)
    :rerun(options) => rerun(
      read_input(options.record_file),
      read_input(options.table_file),
      read_input(options.recipe_file),
    )
  }

  io.with_stdout(add => add(findings.text))
  if findings.fit.disagreeing == 0 { 0 } else { 1 }
}

fn main() -> u8 {
  command = cli.read<Command>("reconcile") catch e { return cli.report(e) }
  run(command) catch e {
    message = match e {
      Problem(found) => found.message
      io.Error(reason) => reason.unquoted()
    }

    io.report(2, "reconcile: {system.unquoted_line(message)}")
  }
}
