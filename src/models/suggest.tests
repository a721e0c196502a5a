// Compares `suggest` with a slow model, which lists the changes and the secret values itself. To
// score a pairing, it writes it out as a recipe and has the program rerun it, so it relies on the
// other tests here to check reruns.
import random
import ../commands/inputs { Input }
import ../commands/outputs { Output }
import ../commands/rerun
import ../commands/suggest
import ../fit { Fit }
import ./figures
import ./search { tried_line }
import ./worlds {
  Edit, Grant, Question, ShortLimit, World, busy_world, choices_file, pick, records_file,
  table_file,
}

fn rule_for(kind: Str, column: Str, value: Str? = none) -> Text {
  given = value else return "\{\"{kind}\": \"{column}\"}"
  "\{\"{kind}\": \{\"column\": \"{column}\", \"is\": [\"{given}\"]}}"
}

// There are too few grants for a column to have over 20 values.
fn model_changes(world: World, starts: [List<Text>]) -> List<Text> {
  rows = records_file(world.grants).text.lines().map(line => line.split(',').map(cell => copy cell))
  columns = List.filled_by(rows[0].size, at => {
    (copy rows[0][at], Set.of(rows[1..].map(row => copy row[at])).keys())
  })

  var listed = List<Text>()
  for (kind, fewest) in [("leave_out", 2), ("keep_only", 3)] {
    for (name, values) in columns {
      if starts.any(
        rules => rules.has(rule_for("sum", name)) or rules.has(rule_for("subtract", name))
      ) {
        continue
      }

      if values.size >= fewest { listed += values.map(value => rule_for(kind, name, value)) }
    }
  }

  filled = columns.filter(((_, values)) => values.any(value => value != "")).map(one => copy one.0)
  if world.shape.has_years() {
    listed += ["awarded", "paid", "closed"]
      .filter(name => filled.has(name))
      .map(name => rule_for("date", name))
    for month in 1..=12 {
      for naming in ["start", "end"] {
        if naming == "end" and (month == 1 or world.has_spans) { continue }
        listed.push("\{\"fiscal_year\": \{\"starts\": {month}, \"named_by\": \"{naming}\"}}")
      }
    }
  }

  for kind in ["sum", "subtract"] {
    listed += ["amount", "refund"]
      .filter(name => filled.has(name))
      .map(name => rule_for(kind, name))
  }

  listed + columns.map(((name, _)) => rule_for("once_per", name))
}

fn with_change(rules: [Text], change: Str) -> List<Text> {
  kind = change.cut(':').0
  takes_place = ["date", "fiscal_year", "sum", "once_per"].any(name => kind == "\{\"{name}\"")
  var paired = rules.filter(rule => not (takes_place and rule.starts_with(kind)))
  paired.push(change)
  paired
}

// Returns each value of these grants, after the name of its column.
fn values_of(grants: [Grant]) -> List<(Text, Text)> {
  rows = records_file(grants).text.lines().map(line => line.split(',').map(cell => copy cell))
  rows[1..].flat_map(row => List.filled_by(row.size, at => (copy rows[0][at], copy row[at])))
}

// The changes that name a value which is secret under these answers.
fn World.secret_changes(self, way: [Text]) -> List<Text> {
  spots = @shape.spots()
  withheld = figures.used_grants(self, way).filter(grant => {
    own = figures.spot_of(grant, self, spots, way) else return false
    spots.any(spot => spot.covers(own) and @is_withheld(spot, spots))
  })

  var open = List<Grant>()
  for cell, inside in figures.grants_by_cell(self, way) {
    if @edits[cell] is not :withheld and not figures.is_over_withheld(self, spots[cell], way) {
      open += inside
    }
  }

  (shown, labels) = (values_of(open), spots.flat_map(spot => @labels(spot)))
  values_of(withheld)
    .filter(pair => not shown.has(pair) and not labels.has(pair.1.upper_ascii()))
    .flat_map(
      ((name, value)) => ["leave_out", "keep_only"].map(kind => rule_for(kind, name, value))
    )
}

// What a rerun says of some rules. `agreeing` is such as "3 of 5".
data Rerun { words: List<Text>, agreeing: Text, fit: Fit }

fn Rerun.of(output: Output) -> Rerun {
  agreeing = output.text.cut_text("cells that agree: ").1 else panic("every report has it")
  words = output.text.cut_text("\n\n").0.lines()[2..].map(line => copy line.trim())
  Rerun { words, agreeing: agreeing.cut('\n').0, fit: output.fit }
}

// Returns none if the rules are refused.
fn World.rerun_of(self, rules: [Text], grants: Input, summary: Input) -> Rerun? {
  Rerun.of(rerun.run(grants, summary, @recipe_file(rules)) catch _ { return none })
}

fn best_first(reruns: [Rerun]) -> List<Rerun> {
  reruns.sorted_by(one => (one.fit.disagreeing, one.fit.gap, one.words.size))
}

// `world` has the choices, which needn't have the answers that the table was made with.
fn check_suggestions(world: World, summary: Input) {
  grants = records_file(world.grants)
  ways = copy world.ways().first_items(world.limit())
  starts = ways.map(way => world.rules_of(way))
  skipped = ways.map(way => world.secret_changes(way))
  own = best_first(starts.filter_map(rules => world.rerun_of(rules, grants, summary)))[0]
  listed = model_changes(world, starts)
  pairings = listed.map(change => {
    List
      .filled_by(starts.size, at => at)
      .filter(at => not skipped[at].has(change))
      .filter_map(at => world.rerun_of(with_change(starts[at], change), grants, summary))
  })

  helpful = best_first(pairings.flat_map(tried => copy best_first(tried).first_items(1)))
    .filter(one => own.fit.disagreeing > 0 and one.fit.disagreeing <= own.fit.disagreeing / 2)
  var expected = "With your choices, {own.agreeing} published cells agree.\n\n"
  for at, one in helpful.first_items(5) {
    expected.add("Suggestion {at + 1}: {one.agreeing} agree\n")
    for words in one.words[..one.words.size - 1] { expected.add("  {words}\n") }
    expected.add("  New: {one.words[one.words.size - 1]}\n\n")
  }

  if helpful.is_empty() { expected.add("No single change fits much better.\n\n") }
  if helpful.size > 5 { expected.add("And {helpful.size - 5} more.\n\n") }
  expected.add("Changes tried: {listed.size}\n{tried_line(world)}\n")

  suggested = suggest.run(grants, summary, choices_file(world), world.limit())
  expect suggested.text == expected
  expect suggested.fit == (helpful.first()?.fit else own.fit)
  expect suggested.recipe_text.map(text => Rerun.of(rerun.run(grants, summary, Input {
    name: "saved",
    text,
  }))) == helpful.first()
}

// The choices have just one answer to one of the questions, and it may not be the publisher's.
test "suggest says what rerunning every pairing would" (seed: u64) {
  set_time_limit(120s)
  var world = busy_world(seed), rng = random.new(seed)
  printed = figures.printed(world)
  if printed.all(cell => cell is :withheld) { return }
  forgotten = Int(pick(edit rng, [Question.measure, :date, :year, :selection, :repeats]))
  world.is_open[forgotten] = false
  world.truth[forgotten] = u8(rng.below(12))
  world.short_limit = ShortLimit(rng.between(1, 4))
  check_suggestions(world, table_file(world, printed))
}

// The publisher left the withheld cells out of the totals, and the choices lack that. So it helps
// to leave out their grants by any value that they have.
test "suggest skips just the pairings that name a secret value" (seed: u64) {
  set_time_limit(120s)
  var world = busy_world(seed), rng = random.new(seed)
  world.settle(:totals, "without_withheld")
  withheld = pick(edit rng, world.shape.inner_spots())
  world.grants[0] = world.grant_in(withheld, 45)
  world.edits = [Edit.kept; 21]
  world.withhold(spot => spot == withheld)
  summary = table_file(world, figures.printed(world))
  world.is_open = [false; 7]
  world.is_open[Int(pick(edit rng, [Question.date, :selection, :repeats, :labels]))] = true
  world.settle(:totals, "listed")
  check_suggestions(world, summary)
}
