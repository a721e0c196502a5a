// Compares whole searches with a slow model that shares no code with the program.
import ../commands/inputs { Input }
import ../commands/rerun
import ../commands/search
import ../problem { Problem }
import ./figures
import ./worlds { Printed, Question, World, busy_world, choices_file, records_file, table_file }

data Score { way: List<Text>, wrong: Int, gap: Int }

// The combinations that are within the limit, from the best fit to the worst.
fn ranking(world: World, printed: [Printed]) -> List<Score> {
  scores = world.ways().first_items(world.limit()).map(way => {
    gaps = figures.pairs(world, printed, way).map(pair => pair?.gap() else 0)
    Score { way, wrong: gaps.count(gap => gap > 0), gap: gaps.sum() }
  })

  scores.sorted_by(score => (score.wrong, score.gap))
}

pub fn tried_line(world: World) -> Text {
  possible = world.ways().size
  if possible <= world.limit() { return "Combinations tried: all {possible.with_commas()}" }
  "Combinations tried: only the simplest {world.limit()} of {possible.with_commas()}. "
    + "Another may fit better, so raise --limit."
}

fn standing(rival: Score?, winner: Score) -> Text {
  score = rival else return "wasn't tried"
  match score.wrong - winner.wrong {
    0 if score.gap == winner.gap => "fits just as well"
    0 => "as many cells disagree and by more"
    1 => "1 more cell disagrees"
    else => "{score.wrong - winner.wrong} more cells disagree"
  }
}

fn rival_lines(world: World, ranked: [Score]) -> List<Text> {
  Question.all.flat_map(question => world.offered(question).filter_map(((name, _)) => {
    if ranked[0].way.has(name) { return none }
    rival = ranked.first_where(score => score.way.has(name))
    "{question.name}? {name} {standing(rival, ranked[0])}"
  }))
}

// The lines below a title, without their padding or commas.
fn section(text: Str, title: Str) -> List<Text> {
  found = text.split_text("\n\n").first_where(part => part.starts_with(title)) else return []
  found.lines()[1..].map(line => line.words().list().join(" ").replace(",", ""))
}

pub fn check_against_model(world: World) {
  printed = figures.printed(world)
  (grants, summary) = (records_file(world.grants), table_file(world, printed))
  if printed.all(cell => cell is :withheld) {
    expect search.run(grants, summary, choices_file(world), world.limit()) fails Problem {
      message: "table: there's no published figure to compare with",
    }

    return
  }

  ranked = ranking(world, printed)
  way = ranked[0].way
  var cells = List<Text>(), differences = List<Text>()
  for cell, compared in figures.pairs(world, printed, way) {
    pair = compared else {
      cells.push("withheld")
      continue
    }

    official = world.amount_text(pair.official, printed[cell])
    counted = world.amount_text(pair.counted, printed[cell])
    if pair.gap() == 0 {
      cells.push(counted)
      continue
    }

    spot = world.shape.spots()[cell]
    name = world.labels(spot).join(" / ")
    if figures.is_over_withheld(world, spot, way) {
      cells.push("not shown !")
      differences.push("{name} {official} not shown not shown")
      continue
    }

    cells.push("{counted} !")
    sign = if pair.counted > pair.official { "+" } else { "" }
    difference = world.amount_text(pair.counted - pair.official, printed[cell])
    differences.push("{name} {official} {counted} {sign}{difference}")
  }

  searched = search.run(grants, summary, choices_file(world), world.limit())
  text = searched.text
  expect section(text, "Recipe").filter_map(line => line.cut_text("? ").1.map(name => copy name))
    == way
  expect section(text, "Figures") == world.grid_lines(cells, " ")
  expect section(text, "Cells that still").filter(line => line.has('/')) == differences
  expect searched.fit.disagreeing == differences.size
  expect text.lines().filter(line => line.starts_with("Combinations")) == [tried_line(world)]
  expect section(text, "The other answers") == rival_lines(world, ranked)

  compared = printed.count(cell => cell is not :withheld)
  expect text.contains("Published cells that agree: {compared - differences.size} of {compared}\n")
  expect text.contains("{tried_line(world)}\nMost cells disagree")
    == (differences.size > compared - differences.size)

  saved = Input { name: "recipe", text: searched.recipe_text else panic("a search has one") }
  expect text.starts_with(rerun.run(grants, summary, saved).text + "\nCombinations")
}

test "a search finds the model's recipe, figures and differences" (world: World) {
  set_time_limit(120s)
  check_against_model(world)
}

test "a search agrees with the model when the table is busy" (seed: u64) {
  set_time_limit(120s)
  check_against_model(busy_world(seed))
}

test "withholding any one cell changes the totals as in the model" (seed: u64) {
  set_time_limit(120s)
  var world = busy_world(seed)
  world.shape = :subtotals
  world.is_open = [false; 7]
  world.settle(:totals, "without_withheld")
  for withheld in world.shape.spots() {
    world.withhold(spot => spot == withheld)
    check_against_model(world)
  }
}
