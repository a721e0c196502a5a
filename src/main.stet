// The command line. This is the only module that touches files.
import cli
import io
import json { Json }
import system
import ./fit { Fit }
import ./problem { Problem }
import ./published
import ./recipes { Recipe }
import ./records
import ./report

// Reconciles a published summary table with the records behind it. Exits with 0 if every published
// cell agrees, 1 if some disagree, and 2 if it couldn't compare them.
type Command =
  | rerun(records: cli.File, table_file: cli.File, recipe: cli.File)  // count the table by a recipe

Command is cli.Cli

// A file's text, with its name for messages.
data Input { name: Text, text: Text }

fn read_input(file: cli.File) -> Input {
  Input { name: file.text(), text: io.read_text(file.path()) }
}

// Runs `parse` on the text, and names the file in any problem.
fn Input.parse<T>(self, parse: fn(Str) -> T fails Problem) -> T {
  parse(@text) catch e { fail e.within(@name) }
}

fn decode<T: Json + Owned>(text: Str) -> T {
  json.decode_strict<T>(text) catch e {
    offset = e.offset else fail Problem("{e}")
    fail Problem("line {text.bytes[..offset].count(byte => byte == '\n') + 1}: {e}")
  }
}

data Findings { text: Text, fit: Fit }

fn rerun(record_file: Input, table_file: Input, recipe_file: Input) -> Findings {
  recipe = recipe_file.parse(text => decode<Recipe>(text))
  plan = recipe.plan() catch e { fail e.within(recipe_file.name) }
  summary = table_file.parse(text => published.read(text, recipe.layout))
  all = record_file.parse(text => records.read(text, Set.of(plan.needs()), recipe.dates))
  judged = recipes.outcomes(plan, all, summary)
  sections = [
    report.recipe_text(recipe),
    report.figures_text(judged, summary),
    report.verdict_text(judged, summary),
  ]

  Findings { text: sections.join("\n"), fit: Fit.of(judged) }
}

fn run(command: Command) -> u8 {
  findings = match command {
    :rerun(all, summary, recipe) => rerun(read_input(all), read_input(summary), read_input(recipe))
  }

  io.with_stdout(add => add(findings.text))
  if findings.fit.disagreeing == 0 { 0 } else { 1 }
}

fn main() -> u8 {
  command = cli.read<Command>("reconcile") catch e { return cli.report(e) }
  run(command) catch e {
    message = match e {
      Problem(found) => found.message
      io.Error(reason) => reason.unquoted()
    }

    io.report(2, "reconcile: {system.unquoted_line(message)}")
  }
}
