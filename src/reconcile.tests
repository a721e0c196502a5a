// Compares whole searches with a slow model that shares no code with the program.
import random
import sim
import ./models/figures
import ./models/worlds {
  Dollars, Edit, Grant, Id, Printed, Question, Region, Shape, ShortLimit, Spot, World, busy_world,
  choices_file, pick, records_file, table_file,
}

data Score { way: List<Text>, wrong: Int, gap: Int }

// The combinations that are within the limit, from the best fit to the worst.
fn ranking(world: World, printed: [Printed]) -> List<Score> {
  scores = world.ways().first_items(world.limit()).map(way => {
    gaps = figures.pairs(world, printed, way).map(pair => pair?.gap() else 0)
    Score { way, wrong: gaps.count(gap => gap > 0), gap: gaps.sum() }
  })

  scores.sorted_by(score => (score.wrong, score.gap))
}

fn tried_line(world: World) -> Text {
  possible = world.ways().size
  if possible <= world.limit() { return "Combinations tried: all {possible.with_commas()}" }
  "Combinations tried: only the simplest {world.limit()} of {possible.with_commas()}. "
    + "Another may fit better, so raise --limit."
}

fn standing(rival: Score?, winner: Score) -> Text {
  score = rival else return "wasn't tried"
  match score.wrong - winner.wrong {
    0 if score.gap == winner.gap => "fits just as well"
    0 => "as many cells disagree and by more"
    1 => "1 more cell disagrees"
    else => "{score.wrong - winner.wrong} more cells disagree"
  }
}

fn rival_lines(world: World, ranked: [Score]) -> List<Text> {
  Question.all.flat_map(question => world.offered(question).filter_map(((name, _)) => {
    if ranked[0].way.has(name) { return none }
    rival = ranked.first_where(score => score.way.has(name))
    "{question.name}? {name} {standing(rival, ranked[0])}"
  }))
}

// The lines below a title, without their padding or commas.
fn section(text: Str, title: Str) -> List<Text> {
  found = text.split_text("\n\n").first_where(part => part.starts_with(title)) else return []
  found.lines()[1..].map(line => line.words().list().join(" ").replace(",", ""))
}

fn check_against_model(world: World) {
  printed = figures.printed(world)
  (grants, summary) = (records_file(world.grants), table_file(world, printed))
  if printed.all(cell => cell is :withheld) {
    expect find_recipe(grants, summary, choices_file(world), world.limit()) fails Problem {
      message: "table: there's no published figure to compare with",
    }

    return
  }

  ranked = ranking(world, printed)
  way = ranked[0].way
  var cells = List<Text>(), differences = List<Text>()
  for cell, compared in figures.pairs(world, printed, way) {
    pair = compared else {
      cells.push("withheld")
      continue
    }

    official = world.amount_text(pair.official, printed[cell])
    counted = world.amount_text(pair.counted, printed[cell])
    if pair.gap() == 0 {
      cells.push(counted)
      continue
    }

    spot = world.shape.spots()[cell]
    name = world.labels(spot).join(" / ")
    if figures.is_over_withheld(world, spot, way) {
      cells.push("not shown !")
      differences.push("{name} {official} not shown not shown")
      continue
    }

    cells.push("{counted} !")
    sign = if pair.counted > pair.official { "+" } else { "" }
    difference = world.amount_text(pair.counted - pair.official, printed[cell])
    differences.push("{name} {official} {counted} {sign}{difference}")
  }

  searched = find_recipe(grants, summary, choices_file(world), world.limit())
  text = searched.findings.text
  expect section(text, "Recipe").filter_map(line => line.cut_text("? ").1.map(name => copy name))
    == way
  expect section(text, "Figures") == world.grid_lines(cells, " ")
  expect section(text, "Cells that still").filter(line => line.has('/')) == differences
  expect searched.findings.fit.disagreeing == differences.size
  expect text.lines().filter(line => line.starts_with("Combinations")) == [tried_line(world)]
  expect section(text, "The other answers") == rival_lines(world, ranked)

  compared = printed.count(cell => cell is not :withheld)
  expect text.contains("Published cells that agree: {compared - differences.size} of {compared}\n")
  expect text.contains("{tried_line(world)}\nMost cells disagree")
    == (differences.size > compared - differences.size)

  saved = Input { name: "recipe", text: searched.recipe_text }
  expect text.starts_with(rerun(grants, summary, saved).text + "\nCombinations")
}

test "a search finds the model's recipe, figures and differences" (world: World) {
  set_time_limit(120s)
  check_against_model(world)
}

test "a search agrees with the model when the table is busy" (seed: u64) {
  set_time_limit(120s)
  check_against_model(busy_world(seed))
}

// What a search prints, if the records have these grants too and the table stays as it is.
fn World.findings_with(self, secrets: [Grant]) -> Findings {
  summary = table_file(self, figures.printed(self))
  find_recipe(records_file(@grants + secrets), summary, choices_file(self), @limit()).findings
}

// Checks each inner cell in turn, with every total over it withheld too.
fn check_cells_are_hidden(drawn: World, id: Id, amount: Dollars) {
  for hidden in drawn.shape.inner_spots() {
    var world = copy drawn
    for cell, spot in world.shape.spots() {
      if spot.covers(hidden) { world.edits[cell] = :withheld }
    }

    if figures.printed(world).all(cell => cell is :withheld) { continue }
    secret = Grant { ..world.grant_in(hidden, amount), id }
    expect world.findings_with([secret]) == world.findings_with([])
  }
}

test "a grant in a withheld cell changes nothing that's printed" (world: World, amount: Dollars) {
  set_time_limit(120s)
  check_cells_are_hidden(world, 0, amount)
}

test "a grant in a withheld cell of a busy table changes nothing that's printed" (
  seed: u64,
  amount: Dollars,
) {
  set_time_limit(120s)
  check_cells_are_hidden(busy_world(seed), 5, amount)
}

// Only the cells that cover one of the two and not the other are withheld.
test "a published total doesn't tell which withheld cell a grant is in" (
  seed: u64,
  amount: Dollars,
) {
  set_time_limit(120s)
  var world = busy_world(seed)
  inner = world.shape.inner_spots()
  here = sim.one_of(inner)
  for there in inner.filter(spot => spot != here) {
    world.withhold(spot => spot.covers(here) != spot.covers(there))
    expect world.findings_with([world.grant_in(here, amount)])
      == world.findings_with([world.grant_in(there, amount)])
  }
}

test "totals that leave out a withheld cell tell nothing of it" (seed: u64, amount: Dollars) {
  set_time_limit(120s)
  var world = busy_world(seed)
  world.settle(:totals, "without_withheld")
  for hidden in world.shape.inner_spots() {
    world.withhold(spot => spot == hidden)
    expect world.findings_with([world.grant_in(hidden, amount)]) == world.findings_with([])
  }
}

fn without_missing_row(findings: Findings) -> (List<Text>, Fit) {
  lines = findings.text.lines().filter(line => {
    not line.is_empty()
      and not line.ends_with(": SPORT / SOUTH")
      and not line.ends_with(": SOUTH / SPORT")
  })

  (lines.map(line => copy line), findings.fit)
}

// Sport has no row for the south, so a grant there has no cell but its subtotals. The report names
// that row as missing, and says nothing else of the grant.
test "totals that leave out a withheld subtotal tell nothing of it" (seed: u64, amount: Dollars) {
  set_time_limit(120s)
  var world = busy_world(seed)
  world.shape = sim.one_of([Shape.subtotals, Shape.no_years])
  world.settle(:totals, "without_withheld")
  hidden = sim.one_of(world.shape.spots().filter(spot => spot.program is not none))
  world.withhold(spot => hidden.covers(spot))

  // Where programs are listed by region, `others_under` would count that grant as the south's arts.
  may_move = world.shape is :no_years
    and hidden.program == :sport
    and world.offered(:labels).any(((name, _)) => name == "others")
  region = hidden.region else if may_move { Region.north } else { Region.south }
  secret = world.grant_in(Spot { ..hidden, region }, amount)
  expect without_missing_row(world.findings_with([secret]))
    == without_missing_row(world.findings_with([]))
  check_against_model(world)
}

test "withholding any one cell changes the totals as in the model" (seed: u64) {
  set_time_limit(120s)
  var world = busy_world(seed)
  world.shape = :subtotals
  world.is_open = [false; 7]
  world.settle(:totals, "without_withheld")
  for hidden in world.shape.spots() {
    world.withhold(spot => spot == hidden)
    check_against_model(world)
  }
}

// Of several equal grants, those that count are the first in the file.
fn World.in_file_order(self, picked: [Grant]) -> List<Grant> {
  var ordered = List<Grant>()
  for grant in @grants {
    if ordered.count(other => other == grant) < picked.count(other => other == grant) {
      ordered.push(grant)
    }
  }

  ordered
}

test "each cell's list has the model's grants, in file order" (seed: u64) {
  set_time_limit(120s)
  world = busy_world(seed)
  printed = figures.printed(world)
  if printed.all(cell => cell is :withheld) { return }
  (grants, summary) = (records_file(world.grants), table_file(world, printed))
  way = Question.all.map(question => world.true_answer(question).0)
  recipe = world.recipe_file(world.rules_of(way))
  spots = world.shape.spots()
  for cell, inside in figures.grants_by_cell(world, way) {
    name = world.labels(spots[cell]).join(" / ").lower_ascii()
    if printed[cell] is :withheld or figures.is_over_withheld(world, spots[cell], way) {
      expect list_cell(grants, summary, recipe, name) fails Problem { .. }
      continue
    }

    expect list_cell(grants, summary, recipe, name)
      == Listing { csv: records_file(world.in_file_order(inside)).text, notice: "" }
  }
}

// The rest is a slow model of `suggest`. It writes each pairing out as a recipe, and reruns it.

fn rule_for(kind: Str, column: Str, value: Str? = none) -> Text {
  given = value else return "\{\"{kind}\": \"{column}\"}"
  "\{\"{kind}\": \{\"column\": \"{column}\", \"is\": [\"{given}\"]}}"
}

// There are too few grants for a column to have over 20 values.
fn model_changes(world: World, starts: [List<Text>]) -> List<Text> {
  rows = records_file(world.grants).text.lines().map(line => line.split(',').map(cell => copy cell))
  columns = List.filled_by(rows[0].size, at => {
    (copy rows[0][at], Set.of(rows[1..].map(row => copy row[at])).keys())
  })

  var listed = List<Text>()
  for (kind, fewest) in [("leave_out", 2), ("keep_only", 3)] {
    for (name, values) in columns {
      if starts.any(
        rules => rules.has(rule_for("sum", name)) or rules.has(rule_for("subtract", name))
      ) {
        continue
      }

      if values.size >= fewest { listed += values.map(value => rule_for(kind, name, value)) }
    }
  }

  filled = columns.filter(((_, values)) => values.any(value => value != "")).map(one => copy one.0)
  if world.shape.has_years() {
    listed += ["awarded", "paid", "closed"]
      .filter(name => filled.has(name))
      .map(name => rule_for("date", name))
    for month in 1..=12 {
      for naming in ["start", "end"] {
        if naming == "end" and (month == 1 or world.has_spans) { continue }
        listed.push("\{\"fiscal_year\": \{\"starts\": {month}, \"named_by\": \"{naming}\"}}")
      }
    }
  }

  for kind in ["sum", "subtract"] {
    listed += ["amount", "refund"]
      .filter(name => filled.has(name))
      .map(name => rule_for(kind, name))
  }

  listed + columns.map(((name, _)) => rule_for("once_per", name))
}

fn with_change(rules: [Text], change: Str) -> List<Text> {
  kind = change.cut(':').0
  takes_place = ["date", "fiscal_year", "sum", "once_per"].any(name => kind == "\{\"{name}\"")
  var paired = rules.filter(rule => not (takes_place and rule.starts_with(kind)))
  paired.push(change)
  paired
}

// Returns each value of these grants, after the name of its column.
fn values_of(grants: [Grant]) -> List<(Text, Text)> {
  rows = records_file(grants).text.lines().map(line => line.split(',').map(cell => copy cell))
  rows[1..].flat_map(row => List.filled_by(row.size, at => (copy rows[0][at], copy row[at])))
}

// The changes that name a value which is secret under these answers.
fn World.secret_changes(self, way: [Text]) -> List<Text> {
  spots = @shape.spots()
  hidden = figures.used_grants(self, way).filter(grant => {
    own = figures.spot_of(grant, self, spots, way) else return false
    spots.any(spot => spot.covers(own) and @is_withheld(spot, spots))
  })

  var open = List<Grant>()
  for cell, inside in figures.grants_by_cell(self, way) {
    if @edits[cell] is not :withheld and not figures.is_over_withheld(self, spots[cell], way) {
      open += inside
    }
  }

  (shown, labels) = (values_of(open), spots.flat_map(spot => @labels(spot)))
  values_of(hidden)
    .filter(pair => not shown.has(pair) and not labels.has(pair.1.upper_ascii()))
    .flat_map(
      ((name, value)) => ["leave_out", "keep_only"].map(kind => rule_for(kind, name, value))
    )
}

// What a rerun says of some rules. `agreeing` is such as "3 of 5".
data Rerun { words: List<Text>, agreeing: Text, fit: Fit }

fn Rerun.of(findings: Findings) -> Rerun {
  agreeing = findings.text.cut_text("cells that agree: ").1 else panic("every report has it")
  words = findings.text.cut_text("\n\n").0.lines()[2..].map(line => copy line.trim())
  Rerun { words, agreeing: agreeing.cut('\n').0, fit: findings.fit }
}

// Returns none if the rules are refused.
fn World.rerun_of(self, rules: [Text], grants: Input, summary: Input) -> Rerun? {
  Rerun.of(rerun(grants, summary, @recipe_file(rules)) catch _ { return none })
}

fn best_first(reruns: [Rerun]) -> List<Rerun> {
  reruns.sorted_by(one => (one.fit.disagreeing, one.fit.gap, one.words.size))
}

// `world` has the choices, which needn't have the answers that the table was made with.
fn check_suggestions(world: World, summary: Input) {
  grants = records_file(world.grants)
  ways = copy world.ways().first_items(world.limit())
  starts = ways.map(way => world.rules_of(way))
  skipped = ways.map(way => world.secret_changes(way))
  own = best_first(starts.filter_map(rules => world.rerun_of(rules, grants, summary)))[0]
  listed = model_changes(world, starts)
  pairings = listed.map(change => {
    List
      .filled_by(starts.size, at => at)
      .filter(at => not skipped[at].has(change))
      .filter_map(at => world.rerun_of(with_change(starts[at], change), grants, summary))
  })

  helpful = best_first(pairings.flat_map(tried => copy best_first(tried).first_items(1)))
    .filter(one => own.fit.disagreeing > 0 and one.fit.disagreeing <= own.fit.disagreeing / 2)
  var expected = "With your choices, {own.agreeing} published cells agree.\n\n"
  for at, one in helpful.first_items(5) {
    expected.add("Suggestion {at + 1}: {one.agreeing} agree\n")
    for words in one.words[..one.words.size - 1] { expected.add("  {words}\n") }
    expected.add("  New: {one.words[one.words.size - 1]}\n\n")
  }

  if helpful.is_empty() { expected.add("No single change fits much better.\n\n") }
  if helpful.size > 5 { expected.add("And {helpful.size - 5} more.\n\n") }
  expected.add("Changes tried: {listed.size}\n{tried_line(world)}\n")

  suggested = suggest(grants, summary, choices_file(world), world.limit())
  expect suggested.findings == Findings { text: expected, fit: helpful.first()?.fit else own.fit }
  expect suggested.recipe_text.map(text => Rerun.of(rerun(grants, summary, Input {
    name: "saved",
    text,
  }))) == helpful.first()
}

// The choices have just one answer to one of the questions, and it may not be the publisher's.
test "suggest says what rerunning every pairing would" (seed: u64) {
  set_time_limit(120s)
  var world = busy_world(seed), rng = random.new(seed)
  printed = figures.printed(world)
  if printed.all(cell => cell is :withheld) { return }
  forgotten = Int(pick(edit rng, [Question.measure, :date, :year, :selection, :repeats]))
  world.is_open[forgotten] = false
  world.truth[forgotten] = u8(rng.below(12))
  world.short_limit = ShortLimit(rng.between(1, 4))
  check_suggestions(world, table_file(world, printed))
}

// The publisher left the withheld cells out of the totals, and the choices lack that. So it helps
// to leave out their grants by any value that they have.
test "suggest skips just the pairings that name a secret value" (seed: u64) {
  set_time_limit(120s)
  var world = busy_world(seed), rng = random.new(seed)
  world.settle(:totals, "without_withheld")
  hidden = pick(edit rng, world.shape.inner_spots())
  world.grants[0] = world.grant_in(hidden, 45)
  world.edits = [Edit.kept; 21]
  world.withhold(spot => spot == hidden)
  summary = table_file(world, figures.printed(world))
  world.is_open = [false; 7]
  world.is_open[Int(pick(edit rng, [Question.date, :selection, :repeats, :labels]))] = true
  world.settle(:totals, "listed")
  check_suggestions(world, summary)
}
