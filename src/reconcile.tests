// Compares whole searches with a slow model that shares no code with the program.
import random { Rng }
import sim

type Program = arts | sport | parks   // No table lists parks.
type Region = north | south | abroad  // Nor abroad.
type Month = Int where 0 <= it < 42   // counted from January 2020
type DayOfMonth = first | fifteenth | sixteenth | last
type Dollars = Int where -30 <= it <= 120
type Id = Int where 0 <= it <= 5  // 0 is blank

data Day { month: Month, of_month: DayOfMonth }

fn Day.rank(self) -> Int { 4 * @month + Int(@of_month) }

data Grant {
  id: Id,
  program: Program,
  fund: Program,
  region: Region,
  awarded: Day,
  paid: Day?,
  closed: Day?,
  amount: Dollars,
  refund: Dollars?,
  is_canceled: Bool,
}

type Grants = List<Grant> where it.size <= 14

// The ways that the table is laid out, and how the choices describe each.
table Shape | layout: Str {
  by_year   | `"rows": ["Program"], "columns": "Year", "years": "Year"`
  subtotals | `"rows": ["Program", "Region"], "columns": "Year", "years": "Year"`
  one_year  | `"rows": ["Program"], "columns": "Region", "whole_table": {"Year": "YEAR"}, "years": "Year"`
  no_years  | `"rows": ["Region", "Program"]`
}

fn Shape.has_regions(self) -> Bool { self is not :by_year }
fn Shape.has_years(self) -> Bool { self is not :no_years }

fn Shape.column_count(self) -> Int {
  if self is :no_years { 1 } else { 3 }
}

// What a cell covers, where none stands for a total, or for a heading that the table doesn't have.
data Spot { program: Program?, region: Region?, year: Int? }

// The cells in reading order.
fn Shape.spots(self) -> List<Spot> {
  programs: List<Program?> = [:arts, :sport, none]
  regions: List<Region?> = [:north, :south, none]
  years: List<Int?> = [2021, 2022, none]

  // There's no row for sport in the south, and no total for the south.
  pairs = programs
    .flat_map(program => regions.map(region => (program, region)))
    .filter(((program, region)) => program == :arts or region != :south)
  match self {
    :by_year =>
      programs.flat_map(program => years.map(year => Spot { program, region: none, year }))
    :subtotals =>
      pairs.flat_map(((program, region)) => years.map(year => Spot { program, region, year }))
    :one_year =>
      programs.flat_map(program => regions.map(region => Spot { program, region, year: 2021 }))
    :no_years => pairs.map(((program, region)) => Spot { program, region, year: none })
  }
}

fn Spot.covers(self, inner: Spot) -> Bool {
  (@program is none or @program == inner.program)
    and (@region is none or @region == inner.region)
    and (@year is none or @year == inner.year)
}

type Question = measure | date | year | selection | repeats | labels | totals

// Each answer's name, and its rules.
fn Question.answers(self, shape: Shape) -> List<(Text, List<Text>)> {
  match self {
    :measure => [
      ("net", [`{"sum": "amount"}`, `{"subtract": "refund"}`]),
      ("gross", [`{"sum": "amount"}`]),
      ("rows", [`"count_records"`]),
      ("ids", [`{"count_distinct": "id"}`]),
    ]
    :date | :year if not shape.has_years() => [("undated", [])]
    :date => [("award", [`{"date": "awarded"}`]), ("payment", [`{"date": "paid"}`])]
    :year => [
      ("april", [`{"fiscal_year": {"starts": 4, "named_by": "start"}}`]),
      ("calendar", []),
      ("october", [`{"fiscal_year": {"starts": 10, "named_by": "end"}}`]),
    ]
    :selection => [
      ("live", [`{"leave_out": {"column": "canceled", "is": ["true"]}}`]),
      ("small", [`{"keep_only": {"column": "amount", "below": 50}}`]),
      ("any", []),
      ("early", [`{"leave_out": {"column": "closed", "after": "2020-01-15"}}`]),
    ]
    :repeats => [("each", []), ("once", [`{"once_per": "id"}`])]
    :labels => [
      ("apart", []),
      ("merged", [`{"relabel": {"heading": "Program", "from": ["parks"], "to": "sport"}}`]),
      ("funds", [`{"group": {"heading": "Program", "by": "fund"}}`]),
      ("others", [`{"others_under": {"heading": "Program", "label": "arts"}}`]),
    ]
    :totals => {
      wider = if shape is :by_year { "Year" } else { "Region" }
      [
        ("listed", []),
        ("wide", [`{"totals_include_unlisted": "Program"}`]),
        ("without_withheld", [`"totals_leave_out_withheld"`]),
        ("all_{wider}", ["\{\"totals_include_unlisted\": \"{wider}\"}"]),
      ]
    }
  }
}

// How finely the figures are written. `step` is in dollars, and `decimals` in the table's unit.
table Precision | step: Int | unit: Int | decimals: Int | layout: Str {
  ones          | 1         | 1         | 0             | `"unit": "ones"`
  tens          | 10        | 1         | 0             | `"rounded_to": 10`
  last_digit    | 10        | 1000      | 2             | `"unit": "thousands"`
  twos          | 2         | 1000      | 3             | `"unit": "thousands", "rounded_to": 2`
}

type Rounding = half_up | half_even | down

// What the publisher did to a cell's true figure.
type Edit = kept | raised | lowered | withheld | zeroed

type Printed = number(Int) | nothing | withheld

type ShortLimit = Int where 1 <= it <= 40

data World {
  shape: Shape,
  has_spans: Bool,  // whether years are written as 2021-22
  grants: Grants,
  truth: [u8; 7],      // picks the answer that the publisher used for each question
  is_open: [Bool; 7],  // whether the search is offered the other answers too
  edits: [Edit; 21],
  precision: Precision,
  rounding: Rounding,
  marks_nothing: Bool,  // whether a total of exactly nothing gets a sign in place of 0
  short_limit: ShortLimit?,
}

fn World.limit(self) -> Limit { @short_limit.map(given => Int(given)) else 10_000 }

fn day_of(grant: Grant, way: [Text]) -> Day? {
  if way.has("award") { grant.awarded } else if way.has("payment") { grant.paid } else { none }
}

fn year_of(grant: Grant, world: World, way: [Text]) -> Int? {
  october = if world.has_spans { -9 } else { 3 }
  shift = if way.has("april") { -3 } else if way.has("october") { october } else { 0 }
  2020 + ((try day_of(grant, way)).month + shift).floor_div(12)
}

fn program_of(grant: Grant, shape: Shape, way: [Text]) -> Program {
  if way.has("funds") { return grant.fund }
  if grant.program is :parks and way.has("merged") { return :sport }
  if grant.program is :parks and way.has("others") { return :arts }

  // Here programs are listed by region, and the south's only row is for arts.
  if shape is :no_years and grant.region is :south and way.has("others") { return :arts }
  grant.program
}

fn used_grants(world: World, way: [Text]) -> List<Grant> {
  cutoff = Day { month: 0, of_month: :fifteenth }
  selected = world.grants
    .filter(grant => not (way.has("live") and grant.is_canceled))
    .filter(grant => not way.has("small") or grant.amount < 50)
    .filter(grant => not way.has("early") or (grant.closed else cutoff).rank() <= cutoff.rank())

  var used = List<Grant>()
  for grant in selected.sorted_by(each_one => day_of(each_one, way)?.rank() else 999) {
    is_repeat = grant.id != 0 and used.any(earlier => earlier.id == grant.id)
    if not (way.has("once") and is_repeat) { used.push(grant) }
  }

  used
}

// Where a grant stands, or none if even the totals leave it out. A blank date is in the year 0.
fn spot_of(grant: Grant, world: World, spots: [Spot], way: [Text]) -> Spot? {
  own = Spot {
    program: program_of(grant, world.shape, way),
    region: if world.shape.has_regions() { grant.region } else { none },
    year: if world.shape.has_years() { year_of(grant, world, way) else 0 } else { none },
  }

  if own.program == :parks and not way.has("wide") { return none }
  if own.region == :abroad and not way.has("all_Region") { return none }
  if not spots.any(spot => spot.year == own.year) and not way.has("all_Year") { return none }
  own
}

// The cells that hold a grant most closely: its own, or else the nearest subtotals.
fn nearest_cells(own: Spot, spots: [Spot]) -> List<Spot> {
  holding = spots.filter(spot => spot.covers(own))
  holding.filter(spot => holding.count(other => spot.covers(other)) == 1)
}

fn World.is_withheld(self, spot: Spot, spots: [Spot]) -> Bool {
  spots.find(spot) is some(cell) and @edits[cell] is :withheld
}

// No shape here lacks a cell where two totals cross, so nesting.tests has that case.
fn World.is_over_secret(self, total: Spot, way: [Text]) -> Bool {
  spots = @shape.spots()
  not way.has("without_withheld")
    and spots.any(spot => total.covers(spot) and @is_withheld(spot, spots))
}

// Every cell's grants, where `way` has the name of an answer to each question.
fn grants_by_cell(world: World, way: [Text]) -> List<List<Grant>> {
  spots = world.shape.spots()
  placed = used_grants(world, way).filter_map(grant => {
    own = try spot_of(grant, world, spots, way)
    if not way.has("without_withheld") { return (grant, own, List<Spot>()) }
    (grant, own, nearest_cells(own, spots).filter(spot => world.is_withheld(spot, spots)))
  })

  spots.map(spot => {
    placed.filter_map(((grant, own, secrets)) => {
      if spot.covers(own) and not secrets.any(secret => spot.covers(secret)) { grant } else { none }
    })
  })
}

// Every cell's exact total.
fn totals(world: World, way: [Text]) -> List<Int> {
  grants_by_cell(world, way).map(inside => {
    if way.has("rows") { return inside.size }
    if way.has("ids") {
      return [1, 2, 3, 4, 5].count(id => inside.any(grant => grant.id == id))
    }

    refunds = if way.has("net") { inside.sum(grant => Int(grant.refund else 0)) } else { 0 }
    inside.sum(grant => Int(grant.amount)) - refunds
  })
}

fn World.rounded(self, total: Int) -> Int {
  step = @precision.step
  (steps, rest) = (total.abs() / step, total.abs() % step)
  goes_up = match @rounding {
    :half_up => 2 * rest >= step
    :half_even => 2 * rest > step or (2 * rest == step and steps % 2 == 1)
    :down => false
  }

  total.sign() * (steps + Int(goes_up)) * step
}

// A published cell's figure, and the one that the records give.
data Pair { official: Int, counted: Int }

fn Pair.gap(self) -> Int { (@counted - @official).abs() }

// There's no pair for a withheld cell.
fn pairs(world: World, printed: [Printed], way: [Text]) -> List<Pair?> {
  exact = totals(world, way)
  List.filled_by(printed.size, cell => match printed[cell] {
    :number(official) => Pair { official, counted: world.rounded(exact[cell]) }
    :nothing => Pair { official: 0, counted: exact[cell] }
    :withheld => none
  })
}

fn World.true_answer(self, question: Question) -> (Text, List<Text>) {
  answers = question.answers(@shape)
  answers[Int(@truth[Int(question)]) % answers.size]
}

// Has the publisher use the answer with this name, and has the choices offer no other.
fn World.settle(edit self, question: Question, answer: Str) {
  at = question.answers(@shape).find_where(((name, _)) => name == answer)
    else panic("the question has that answer")
  @truth[Int(question)] = u8(at)
  @is_open[Int(question)] = false
}

fn World.offered(self, question: Question) -> List<(Text, List<Text>)> {
  if @is_open[Int(question)] { question.answers(@shape) } else { [@true_answer(question)] }
}

fn World.printed(self) -> List<Printed> {
  exact = totals(self, Question.all.map(question => @true_answer(question).0))
  List.filled_by(exact.size, cell => match @edits[cell] {
    :kept if @marks_nothing and exact[cell] == 0 => Printed.nothing
    :kept => Printed.number(@rounded(exact[cell]))
    :raised => Printed.number(@rounded(exact[cell]) + @precision.step)
    :lowered => Printed.number(@rounded(exact[cell]) - 3 * @precision.step)
    :withheld => Printed.withheld
    :zeroed => Printed.nothing
  })
}

// Every combination of the offered answers, simplest first, and otherwise as they were listed.
fn World.ways(self) -> List<List<Text>> {
  var ways: List<(List<Text>, Int)> = [([], 0)]
  for question in Question.all {
    offered = @offered(question)
    ways = ways.flat_map(
      ((way, count)) => offered.map(((name, rules)) => (way + [name], count + rules.size))
    )
  }

  ways.sorted_by(((_, count)) => count).map(((way, _)) => copy way)
}

data Score { way: List<Text>, wrong: Int, gap: Int }

// The combinations that are within the limit, from the best fit to the worst.
fn ranking(world: World, printed: [Printed]) -> List<Score> {
  scores = world.ways().first_items(world.limit()).map(way => {
    gaps = pairs(world, printed, way).map(pair => pair?.gap() else 0)
    Score { way, wrong: gaps.count(gap => gap > 0), gap: gaps.sum() }
  })

  scores.sorted_by(score => (score.wrong, score.gap))
}

fn tried_line(world: World) -> Text {
  possible = world.ways().size
  if possible <= world.limit() { return "Combinations tried: all {possible.with_commas()}" }
  "Combinations tried: only the simplest {world.limit()} of {possible.with_commas()}. "
    + "Another may fit better, so raise --limit."
}

fn standing(rival: Score?, winner: Score) -> Text {
  score = rival else return "wasn't tried"
  match score.wrong - winner.wrong {
    0 if score.gap == winner.gap => "fits just as well"
    0 => "as many cells disagree and by more"
    1 => "1 more cell disagrees"
    else => "{score.wrong - winner.wrong} more cells disagree"
  }
}

fn rival_lines(world: World, ranked: [Score]) -> List<Text> {
  Question.all.flat_map(question => world.offered(question).filter_map(((name, _)) => {
    if ranked[0].way.has(name) { return none }
    rival = ranked.first_where(score => score.way.has(name))
    "{question.name}? {name} {standing(rival, ranked[0])}"
  }))
}

fn date_text(given: Day?) -> Text {
  day = given else return ""
  (year, month) = (2020 + day.month / 12, day.month % 12 + 1)
  lengths = [31, if year == 2020 { 29 } else { 28 }, 31, 30, 31, 30, 31, 31, 30, 31, 30, 31]
  number = [1, 15, 16, lengths[month - 1]][Int(day.of_month)]
  "{year}-{month.zero_pad(2)}-{number.zero_pad(2)}"
}

fn records_file(grants: [Grant]) -> Input {
  var text = "id,program,fund,region,awarded,paid,closed,amount,refund,canceled\n"
  for grant in grants {
    id = if grant.id == 0 { "" } else { "G{grant.id}" }
    labels = "{grant.program.name},{grant.fund.name},{grant.region.name}"
    dates = "{date_text(grant.awarded)},{date_text(grant.paid)},{date_text(grant.closed)}"
    refund = grant.refund.map(dollars => "{dollars}") else ""
    text.add("{id},{labels},{dates},{grant.amount},{refund},{grant.is_canceled}\n")
  }

  Input { name: "records", text }
}

fn World.year_text(self, year: Int) -> Text {
  if @has_spans { "{year}-{year % 100 + 1}" } else { "{year}" }
}

// A cell's labels: those of its row, then its column's, and then the whole table's.
fn World.labels(self, spot: Spot) -> List<Text> {
  program = spot.program.map(given => given.name.upper_ascii()) else "Total"
  region = spot.region.map(given => given.name.upper_ascii()) else "Total"
  year = spot.year.map(given => @year_text(given)) else "Total"
  match @shape {
    :by_year => [program, year]
    :subtotals | :one_year => [program, region, year]
    :no_years => [region, program]
  }
}

// The table's lines, with its header first.
fn World.grid_lines(self, cells: [Text], separator: Str) -> List<Text> {
  years: List<Text> = [@year_text(2021), @year_text(2022), "Total"]
  header: List<Text> = match @shape {
    :by_year => ["Program"] + years
    :subtotals => ["Program", "Region"] + years
    :one_year => ["Program", "NORTH", "SOUTH", "Total"]
    :no_years => ["Region", "Program", "Grants"]
  }

  width = @shape.column_count()
  var lines: List<Text> = [header.join(separator)]
  for first in 0..cells.size by width {
    labels = @labels(@shape.spots()[first])
    lines.push((labels[..header.size - width] + cells[first..first + width]).join(separator))
  }

  lines
}

// Writes dollars in the table's unit, as finely as the cell was printed, or finer if that's needed.
fn World.amount_text(self, dollars: Int, cell: Printed) -> Text {
  unit = @precision.unit
  thousandths = (dollars.abs() % unit).zero_pad(3)
  var decimals = if cell is :nothing { 0 } else { @precision.decimals }
  while thousandths[decimals..].bytes.any(digit => digit != '0') { decimals += 1 }
  whole = "{if dollars < 0 { "-" } else { "" }}{dollars.abs() / unit}"
  if decimals == 0 { whole } else { "{whole}.{thousandths[..decimals]}" }
}

fn table_file(world: World, printed: [Printed]) -> Input {
  cells: List<Text> = printed.map(cell => match cell {
    :number(figure) => world.amount_text(figure, cell)
    :nothing => "-"
    :withheld => "x"
  })

  Input { name: "table", text: world.grid_lines(cells, ",").join("\n") }
}

fn World.layout(self) -> Text {
  @shape.layout.replace("YEAR", @year_text(2021))
    + ", {@precision.layout}, \"rounding\": \"{@rounding.name}\", \"zero\": [\"-\"]"
}

fn choices_file(world: World) -> Input {
  questions = Question.all.map(question => {
    answers = world.offered(question).map(((name, rules)) => "\"{name}\": [{rules.join(",")}]")
    "\"{question.name}?\": \{{answers.join(",")}}"
  })

  Input {
    name: "choices",
    text: "\{\"table\": \{{world.layout()}}, \"choices\": \{{questions.join(",")}}}",
  }
}

fn World.recipe_file(self, rules: [Text]) -> Input {
  Input { name: "recipe", text: "\{\"table\": \{{@layout()}}, \"always\": [{rules.join(",")}]}" }
}

// The lines below a title, without their padding or commas.
fn section(text: Str, title: Str) -> List<Text> {
  found = text.split_text("\n\n").first_where(part => part.starts_with(title)) else return []
  found.lines()[1..].map(line => line.words().list().join(" ").replace(",", ""))
}

fn check_against_model(world: World) {
  printed = world.printed()
  (grants, summary) = (records_file(world.grants), table_file(world, printed))
  if printed.all(cell => cell is :withheld) {
    expect find_recipe(grants, summary, choices_file(world), world.limit()) fails Problem {
      message: "table: there's no published figure to compare with",
    }

    return
  }

  ranked = ranking(world, printed)
  way = ranked[0].way
  var cells = List<Text>(), differences = List<Text>()
  for cell, compared in pairs(world, printed, way) {
    pair = compared else {
      cells.push("withheld")
      continue
    }

    official = world.amount_text(pair.official, printed[cell])
    counted = world.amount_text(pair.counted, printed[cell])
    if pair.gap() == 0 {
      cells.push(counted)
      continue
    }

    spot = world.shape.spots()[cell]
    name = world.labels(spot).join(" / ")
    if world.is_over_secret(spot, way) {
      cells.push("not shown !")
      differences.push("{name} {official} not shown not shown")
      continue
    }

    cells.push("{counted} !")
    sign = if pair.counted > pair.official { "+" } else { "" }
    difference = world.amount_text(pair.counted - pair.official, printed[cell])
    differences.push("{name} {official} {counted} {sign}{difference}")
  }

  searched = find_recipe(grants, summary, choices_file(world), world.limit())
  text = searched.findings.text
  expect section(text, "Recipe").filter_map(line => line.cut_text("? ").1.map(name => copy name))
    == way
  expect section(text, "Figures") == world.grid_lines(cells, " ")
  expect section(text, "Cells that still").filter(line => line.has('/')) == differences
  expect searched.findings.fit.disagreeing == differences.size
  expect text.lines().filter(line => line.starts_with("Combinations")) == [tried_line(world)]
  expect section(text, "The other answers") == rival_lines(world, ranked)

  compared = printed.count(cell => cell is not :withheld)
  expect text.contains("Published cells that agree: {compared - differences.size} of {compared}\n")
  expect text.contains("{tried_line(world)}\nMost cells disagree")
    == (differences.size > compared - differences.size)

  saved = Input { name: "recipe", text: searched.recipe_text }
  expect text.starts_with(rerun(grants, summary, saved).text + "\nCombinations")
}

test "a search finds the model's recipe, figures and differences" (world: World) {
  set_time_limit(120s)
  check_against_model(world)
}

fn pick<T: Copy>(edit rng: Rng, items: [T]) -> T { rng.choice(items) else panic("there are some") }

// Most are within the table's years.
fn any_day(edit rng: Rng) -> Day {
  Day { month: rng.between(8, 38), of_month: pick(edit rng, DayOfMonth.all) }
}

fn any_grant(edit rng: Rng) -> Grant {
  Grant {
    id: rng.below(5),
    program: pick(edit rng, Program.all),
    fund: pick(edit rng, Program.all),
    region: pick(edit rng, Region.all),
    awarded: any_day(edit rng),
    paid: if rng.chance(0.8) { any_day(edit rng) } else { none },
    closed: if rng.chance(0.6) { Day { ..any_day(edit rng), month: 0 } } else { none },
    amount: 5 * rng.between(-6, 24),  // Many totals are then halfway between two figures.
    refund: if rng.chance(0.5) { Dollars(rng.below(9)) } else { none },
    is_canceled: rng.chance(0.3),
  }
}

// Generated worlds lean toward few grants and the first of each case, where most recipes tie.
fn busy_world(seed: u64) -> World {
  var rng = random.new(seed)
  var world = World {
    shape: pick(edit rng, Shape.all),
    has_spans: rng.chance(0.5),
    grants: List.filled_by(14, _ => any_grant(edit rng)),
    truth: [0; 7],
    is_open: [false; 7],
    edits: [Edit.kept; 21],
    precision: pick(edit rng, Precision.all),
    rounding: pick(edit rng, Rounding.all),
    marks_nothing: rng.chance(0.5),
    short_limit: if rng.chance(0.5) { ShortLimit(rng.between(1, 40)) } else { none },
  }

  for edit answer in world.truth { answer = u8(rng.below(12)) }
  for edit is_open in world.is_open { is_open = rng.chance(0.5) }
  for edit change in world.edits {
    if rng.chance(0.3) { change = pick(edit rng, Edit.all) }
  }

  world
}

test "a search agrees with the model when the table is busy" (seed: u64) {
  set_time_limit(120s)
  check_against_model(busy_world(seed))
}

// The cells that aren't totals.
fn Shape.inner_spots(self) -> List<Spot> {
  spots = @spots()
  spots.filter(spot => spots.count(other => spot.covers(other)) == 1)
}

// Withholds the cells that are picked, and publishes the others.
fn World.withhold(edit self, is_picked: fn(Spot) -> Bool) {
  for cell, spot in @shape.spots() {
    if is_picked(spot) { @edits[cell] = :withheld }
    if not is_picked(spot) and @edits[cell] is :withheld { @edits[cell] = :kept }
  }
}

// Returns a grant that's in this cell under every recipe. Its id is 5, which a busy world's own
// grants never have, so that it can't stand in for one of them.
fn World.grant_in(self, spot: Spot, amount: Dollars) -> Grant {
  program = spot.program else panic("it's an inner cell")
  june_or_november = if @has_spans { 10 } else { 5 }
  day = Day { month: 12 * ((spot.year else 2021) - 2020) + june_or_november, of_month: :first }
  Grant {
    id: 5,
    program,
    fund: program,
    region: spot.region else :north,
    awarded: day,
    paid: day,
    closed: none,
    amount,
    refund: none,
    is_canceled: false,
  }
}

// What a search prints, if the records have these grants too and the table stays as it is.
fn World.findings_with(self, secrets: [Grant]) -> Findings {
  summary = table_file(self, @printed())
  find_recipe(records_file(@grants + secrets), summary, choices_file(self), @limit()).findings
}

// Checks each inner cell in turn, with every total over it withheld too.
fn check_cells_are_hidden(drawn: World, id: Id, amount: Dollars) {
  for hidden in drawn.shape.inner_spots() {
    var world = copy drawn
    for cell, spot in world.shape.spots() {
      if spot.covers(hidden) { world.edits[cell] = :withheld }
    }

    if world.printed().all(cell => cell is :withheld) { continue }
    secret = Grant { ..world.grant_in(hidden, amount), id }
    expect world.findings_with([secret]) == world.findings_with([])
  }
}

test "a grant in a withheld cell changes nothing that's printed" (world: World, amount: Dollars) {
  set_time_limit(120s)
  check_cells_are_hidden(world, 0, amount)
}

test "a grant in a withheld cell of a busy table changes nothing that's printed" (
  seed: u64,
  amount: Dollars,
) {
  set_time_limit(120s)
  check_cells_are_hidden(busy_world(seed), 5, amount)
}

// Only the cells that cover one of the two and not the other are withheld.
test "a published total doesn't tell which withheld cell a grant is in" (
  seed: u64,
  amount: Dollars,
) {
  set_time_limit(120s)
  var world = busy_world(seed)
  inner = world.shape.inner_spots()
  here = sim.one_of(inner)
  for there in inner.filter(spot => spot != here) {
    world.withhold(spot => spot.covers(here) != spot.covers(there))
    expect world.findings_with([world.grant_in(here, amount)])
      == world.findings_with([world.grant_in(there, amount)])
  }
}

test "totals that leave out a withheld cell tell nothing of it" (seed: u64, amount: Dollars) {
  set_time_limit(120s)
  var world = busy_world(seed)
  world.settle(:totals, "without_withheld")
  for hidden in world.shape.inner_spots() {
    world.withhold(spot => spot == hidden)
    expect world.findings_with([world.grant_in(hidden, amount)]) == world.findings_with([])
  }
}

fn without_missing_row(findings: Findings) -> (List<Text>, Fit) {
  lines = findings.text.lines().filter(line => {
    not line.is_empty()
      and not line.ends_with(": SPORT / SOUTH")
      and not line.ends_with(": SOUTH / SPORT")
  })

  (lines.map(line => copy line), findings.fit)
}

// Sport has no row for the south, so a grant there has no cell but its subtotals. The report names
// that row as missing, and says nothing else of the grant.
test "totals that leave out a withheld subtotal tell nothing of it" (seed: u64, amount: Dollars) {
  set_time_limit(120s)
  var world = busy_world(seed)
  world.shape = sim.one_of([Shape.subtotals, Shape.no_years])
  world.settle(:totals, "without_withheld")
  hidden = sim.one_of(world.shape.spots().filter(spot => spot.program is not none))
  world.withhold(spot => hidden.covers(spot))

  // Where programs are listed by region, `others_under` would count that grant as the south's arts.
  may_move = world.shape is :no_years
    and hidden.program == :sport
    and world.offered(:labels).any(((name, _)) => name == "others")
  region = hidden.region else if may_move { Region.north } else { Region.south }
  secret = world.grant_in(Spot { ..hidden, region }, amount)
  expect without_missing_row(world.findings_with([secret]))
    == without_missing_row(world.findings_with([]))
  check_against_model(world)
}

test "withholding any one cell changes the totals as in the model" (seed: u64) {
  set_time_limit(120s)
  var world = busy_world(seed)
  world.shape = :subtotals
  world.is_open = [false; 7]
  world.settle(:totals, "without_withheld")
  for hidden in world.shape.spots() {
    world.withhold(spot => spot == hidden)
    check_against_model(world)
  }
}

// Of several equal grants, those that count are the first in the file.
fn World.in_file_order(self, picked: [Grant]) -> List<Grant> {
  var ordered = List<Grant>()
  for grant in @grants {
    if ordered.count(other => other == grant) < picked.count(other => other == grant) {
      ordered.push(grant)
    }
  }

  ordered
}

test "each cell's list has the model's grants, in file order" (seed: u64) {
  set_time_limit(120s)
  world = busy_world(seed)
  printed = world.printed()
  if printed.all(cell => cell is :withheld) { return }
  (grants, summary) = (records_file(world.grants), table_file(world, printed))
  way = Question.all.map(question => world.true_answer(question).0)
  recipe = world.recipe_file(world.rules_of(way))
  spots = world.shape.spots()
  for cell, inside in grants_by_cell(world, way) {
    name = world.labels(spots[cell]).join(" / ").lower_ascii()
    if printed[cell] is :withheld or world.is_over_secret(spots[cell], way) {
      expect list_cell(grants, summary, recipe, name) fails Problem { .. }
      continue
    }

    expect list_cell(grants, summary, recipe, name)
      == Listing { csv: records_file(world.in_file_order(inside)).text, notice: "" }
  }
}

// The rest is a slow model of `suggest`. It writes each pairing out as a recipe, and reruns it.

fn rule_for(kind: Str, column: Str, value: Str? = none) -> Text {
  given = value else return "\{\"{kind}\": \"{column}\"}"
  "\{\"{kind}\": \{\"column\": \"{column}\", \"is\": [\"{given}\"]}}"
}

// There are too few grants for a column to have over 20 values.
fn model_changes(world: World, starts: [List<Text>]) -> List<Text> {
  rows = records_file(world.grants).text.lines().map(line => line.split(',').map(cell => copy cell))
  columns = List.filled_by(rows[0].size, at => {
    (copy rows[0][at], Set.of(rows[1..].map(row => copy row[at])).keys())
  })

  var listed = List<Text>()
  for (kind, fewest) in [("leave_out", 2), ("keep_only", 3)] {
    for (name, values) in columns {
      if starts.any(
        rules => rules.has(rule_for("sum", name)) or rules.has(rule_for("subtract", name))
      ) {
        continue
      }

      if values.size >= fewest { listed += values.map(value => rule_for(kind, name, value)) }
    }
  }

  filled = columns.filter(((_, values)) => values.any(value => value != "")).map(one => copy one.0)
  if world.shape.has_years() {
    listed += ["awarded", "paid", "closed"]
      .filter(name => filled.has(name))
      .map(name => rule_for("date", name))
    for month in 1..=12 {
      for naming in ["start", "end"] {
        if naming == "end" and (month == 1 or world.has_spans) { continue }
        listed.push("\{\"fiscal_year\": \{\"starts\": {month}, \"named_by\": \"{naming}\"}}")
      }
    }
  }

  for kind in ["sum", "subtract"] {
    listed += ["amount", "refund"]
      .filter(name => filled.has(name))
      .map(name => rule_for(kind, name))
  }

  listed + columns.map(((name, _)) => rule_for("once_per", name))
}

fn World.rules_of(self, way: [Text]) -> List<Text> {
  Question.all.flat_map(question => {
    @offered(question).filter(((name, _)) => way.has(name)).flat_map(((_, rules)) => copy rules)
  })
}

fn with_change(rules: [Text], change: Str) -> List<Text> {
  kind = change.cut(':').0
  takes_place = ["date", "fiscal_year", "sum", "once_per"].any(name => kind == "\{\"{name}\"")
  var paired = rules.filter(rule => not (takes_place and rule.starts_with(kind)))
  paired.push(change)
  paired
}

// Returns each value of these grants, after the name of its column.
fn values_of(grants: [Grant]) -> List<(Text, Text)> {
  rows = records_file(grants).text.lines().map(line => line.split(',').map(cell => copy cell))
  rows[1..].flat_map(row => List.filled_by(row.size, at => (copy rows[0][at], copy row[at])))
}

// The changes that name a value which is secret under these answers.
fn World.secret_changes(self, way: [Text]) -> List<Text> {
  spots = @shape.spots()
  hidden = used_grants(self, way).filter(grant => {
    own = spot_of(grant, self, spots, way) else return false
    spots.any(spot => spot.covers(own) and @is_withheld(spot, spots))
  })

  var open = List<Grant>()
  for cell, inside in grants_by_cell(self, way) {
    if @edits[cell] is not :withheld and not @is_over_secret(spots[cell], way) { open += inside }
  }

  (shown, labels) = (values_of(open), spots.flat_map(spot => @labels(spot)))
  values_of(hidden)
    .filter(pair => not shown.has(pair) and not labels.has(pair.1.upper_ascii()))
    .flat_map(
      ((name, value)) => ["leave_out", "keep_only"].map(kind => rule_for(kind, name, value))
    )
}

// What a rerun says of some rules. `agreeing` is such as "3 of 5".
data Rerun { words: List<Text>, agreeing: Text, fit: Fit }

fn Rerun.of(findings: Findings) -> Rerun {
  agreeing = findings.text.cut_text("cells that agree: ").1 else panic("every report has it")
  words = findings.text.cut_text("\n\n").0.lines()[2..].map(line => copy line.trim())
  Rerun { words, agreeing: agreeing.cut('\n').0, fit: findings.fit }
}

// Returns none if the rules are refused.
fn World.rerun_of(self, rules: [Text], grants: Input, summary: Input) -> Rerun? {
  Rerun.of(rerun(grants, summary, @recipe_file(rules)) catch _ { return none })
}

fn best_first(reruns: [Rerun]) -> List<Rerun> {
  reruns.sorted_by(one => (one.fit.disagreeing, one.fit.gap, one.words.size))
}

// `world` has the choices, which needn't have the answers that the table was made with.
fn check_suggestions(world: World, summary: Input) {
  grants = records_file(world.grants)
  ways = copy world.ways().first_items(world.limit())
  starts = ways.map(way => world.rules_of(way))
  skipped = ways.map(way => world.secret_changes(way))
  own = best_first(starts.filter_map(rules => world.rerun_of(rules, grants, summary)))[0]
  listed = model_changes(world, starts)
  pairings = listed.map(change => {
    List
      .filled_by(starts.size, at => at)
      .filter(at => not skipped[at].has(change))
      .filter_map(at => world.rerun_of(with_change(starts[at], change), grants, summary))
  })

  helpful = best_first(pairings.flat_map(tried => copy best_first(tried).first_items(1)))
    .filter(one => own.fit.disagreeing > 0 and one.fit.disagreeing <= own.fit.disagreeing / 2)
  var expected = "With your choices, {own.agreeing} published cells agree.\n\n"
  for at, one in helpful.first_items(5) {
    expected.add("Suggestion {at + 1}: {one.agreeing} agree\n")
    for words in one.words[..one.words.size - 1] { expected.add("  {words}\n") }
    expected.add("  New: {one.words[one.words.size - 1]}\n\n")
  }

  if helpful.is_empty() { expected.add("No single change fits much better.\n\n") }
  if helpful.size > 5 { expected.add("And {helpful.size - 5} more.\n\n") }
  expected.add("Changes tried: {listed.size}\n{tried_line(world)}\n")

  suggested = suggest(grants, summary, choices_file(world), world.limit())
  expect suggested.findings == Findings { text: expected, fit: helpful.first()?.fit else own.fit }
  expect suggested.recipe_text.map(text => Rerun.of(rerun(grants, summary, Input {
    name: "saved",
    text,
  }))) == helpful.first()
}

// The choices have just one answer to one of the questions, and it may not be the publisher's.
test "suggest says what rerunning every pairing would" (seed: u64) {
  set_time_limit(120s)
  var world = busy_world(seed), rng = random.new(seed)
  printed = world.printed()
  if printed.all(cell => cell is :withheld) { return }
  forgotten = Int(pick(edit rng, [Question.measure, :date, :year, :selection, :repeats]))
  world.is_open[forgotten] = false
  world.truth[forgotten] = u8(rng.below(12))
  world.short_limit = ShortLimit(rng.between(1, 4))
  check_suggestions(world, table_file(world, printed))
}

// The publisher left the withheld cells out of the totals, and the choices lack that. So it helps
// to leave out their grants by any value that they have.
test "suggest skips just the pairings that name a secret value" (seed: u64) {
  set_time_limit(120s)
  var world = busy_world(seed), rng = random.new(seed)
  world.settle(:totals, "without_withheld")
  hidden = pick(edit rng, world.shape.inner_spots())
  world.grants[0] = world.grant_in(hidden, 45)
  world.edits = [Edit.kept; 21]
  world.withhold(spot => spot == hidden)
  summary = table_file(world, world.printed())
  world.is_open = [false; 7]
  world.is_open[Int(pick(edit rng, [Question.date, :selection, :repeats, :labels]))] = true
  world.settle(:totals, "listed")
  check_suggestions(world, summary)
}
