// Compares whole searches with a slow model that shares no code with the program.

type Program = arts | sport | parks  // The table has no row for parks.
type Month = Int where 0 <= it < 42  // counted from January 2020
type Dollars = Int where -30 <= it <= 120
type Id = Int where 0 <= it <= 4  // 0 is blank

data Grant {
  id: Id,
  program: Program,
  awarded: Month,
  paid: Month?,
  amount: Dollars,
  refund: Dollars?,
  is_canceled: Bool,
}

type Grants = List<Grant> where it.size <= 14

type Question = measure | date | year | selection | repeats | parks | totals

// Each answer's name, and its rules.
fn Question.answers(self) -> List<(Text, List<Text>)> {
  match self {
    :measure => [
      ("net", [`{"sum": "amount"}`, `{"subtract": "refund"}`]),
      ("gross", [`{"sum": "amount"}`]),
      ("rows", [`"count_records"`]),
      ("ids", [`{"count_distinct": "id"}`]),
    ]
    :date => [("award", [`{"date": "awarded"}`]), ("payment", [`{"date": "paid"}`])]
    :year => [
      ("april", [`{"fiscal_year": {"starts": 4, "named_by": "start"}}`]),
      ("calendar", []),
      ("october", [`{"fiscal_year": {"starts": 10, "named_by": "end"}}`]),
    ]
    :selection => [
      ("live", [`{"leave_out": {"column": "canceled", "is": ["true"]}}`]),
      ("small", [`{"keep_only": {"column": "amount", "below": 50}}`]),
      ("any", []),
    ]
    :repeats => [("each", []), ("once", [`{"once_per": "id"}`])]
    :parks => [
      ("apart", []),
      ("merged", [`{"relabel": {"heading": "Program", "from": ["parks"], "to": "sport"}}`]),
    ]
    :totals => [
      ("listed", []),
      ("wide", [`{"totals_include_unlisted": "Program"}`]),
      ("shown", [`"totals_leave_out_withheld"`]),
    ]
  }
}

// What the publisher did to a cell's true figure.
type Edit = kept | raised | lowered | withheld

data World {
  grants: Grants,
  truth: [u8; 7],      // picks the answer that the publisher used for each question
  is_open: [Bool; 7],  // whether the search is offered the other answers too
  edits: [Edit; 9],
  is_in_tens: Bool,
}

// The cells in reading order, where none stands for a total.
fn places() -> List<(Program?, Int?)> {
  programs: List<Program?> = [:arts, :sport, none]
  years: List<Int?> = [2021, 2022, none]
  programs.flat_map(program => years.map(year => (program, year)))
}

// The first cell is always published, since a table needs one figure.
fn World.is_withheld(self, cell: Int) -> Bool { cell > 0 and @edits[cell] is :withheld }

fn World.step(self) -> Int {
  if @is_in_tens { 10 } else { 1 }
}

fn month_of(grant: Grant, way: [Text]) -> Int? {
  if way.has("award") { grant.awarded } else { Int(try grant.paid) }
}

fn year_of(grant: Grant, way: [Text]) -> Int? {
  shift = if way.has("april") { -3 } else if way.has("october") { 3 } else { 0 }
  2020 + ((try month_of(grant, way)) + shift).floor_div(12)
}

fn used_grants(world: World, way: [Text]) -> List<Grant> {
  selected = world.grants
    .filter(grant => not (way.has("live") and grant.is_canceled))
    .filter(grant => not way.has("small") or grant.amount < 50)

  var used = List<Grant>()
  for grant in selected.sorted_by(each_one => month_of(each_one, way) else 999) {
    is_repeat = grant.id != 0 and used.any(earlier => earlier.id == grant.id)
    if not (way.has("once") and is_repeat) { used.push(grant) }
  }

  used
}

fn is_in_cell(grant: Grant, place: (Program?, Int?), world: World, way: [Text]) -> Bool {
  program = if way.has("merged") and grant.program is :parks {
    Program.sport
  } else {
    grant.program
  }

  year = year_of(grant, way) else return false
  if year is not 2021 | 2022 or (program is :parks and not way.has("wide")) { return false }
  if way.has("shown") and world.is_withheld(3 * Int(program) + year - 2021) { return false }
  (place.0 is none or place.0 == program) and (place.1 is none or place.1 == year)
}

// Every cell's rounded figure, where `way` has the name of an answer to each question.
fn figures(world: World, way: [Text]) -> List<Int> {
  used = used_grants(world, way)
  places().map(place => {
    inside = used.filter(grant => is_in_cell(grant, place, world, way))
    var total = inside.sum(grant => Int(grant.amount))
    if way.has("net") { total -= inside.sum(grant => Int(grant.refund else 0)) }
    if way.has("rows") { total = inside.size }
    if way.has("ids") {
      total = [1, 2, 3, 4].count(id => inside.any(grant => grant.id == id))
    }

    total.sign() * ((total.abs() + world.step() / 2) / world.step() * world.step())
  })
}

fn World.true_answer(self, question: Question) -> (Text, List<Text>) {
  question.answers()[Int(@truth[Int(question)]) % question.answers().size]
}

fn World.offered(self, question: Question) -> List<(Text, List<Text>)> {
  if @is_open[Int(question)] { question.answers() } else { [@true_answer(question)] }
}

fn World.printed(self) -> List<Int?> {
  true_figures = figures(self, Question.all.map(question => @true_answer(question).0))
  List.filled_by(9, cell => {
    if @is_withheld(cell) { return none }
    match @edits[cell] {
      :raised => true_figures[cell] + @step()
      :lowered => true_figures[cell] - 3 * @step()
      :kept | :withheld => true_figures[cell]
    }
  })
}

fn best_way(world: World, printed: [Int?]) -> List<Text> {
  var ways: List<(List<Text>, Int)> = [([], 0)]
  for question in Question.all {
    offered = world.offered(question)
    ways = ways.flat_map(
      ((way, count)) => offered.map(((name, rules)) => (way + [name], count + rules.size))
    )
  }

  best = ways.min_by(((way, rule_count)) => {
    counted = figures(world, way)
    gaps =
      List.filled_by(9, cell => printed[cell].map(figure => (figure - counted[cell]).abs()) else 0)
    (gaps.count(gap => gap > 0), gaps.sum(), rule_count)
  })

  (best else panic("there's always a way")).0
}

fn date_text(month: Month) -> Text { "{2020 + month / 12}-{(month % 12 + 1).zero_pad(2)}-01" }

fn records_file(grants: [Grant]) -> Input {
  var text = "id,program,awarded,paid,amount,refund,canceled\n"
  for grant in grants {
    id = if grant.id == 0 { "" } else { "G{grant.id}" }
    dates = "{date_text(grant.awarded)},{grant.paid.map(month => date_text(month)) else ""}"
    refund = grant.refund.map(dollars => "{dollars}") else ""
    text.add("{id},{grant.program.name},{dates},{grant.amount},{refund},{grant.is_canceled}\n")
  }

  Input { name: "records", text }
}

const row_names: List<Text> = ["Arts", "Sport", "Total"]
const column_names: List<Text> = ["2021", "2022", "Total"]

fn grid_lines(cells: [Text], separator: Str) -> List<Text> {
  List.filled_by(
    3,
    row => "{row_names[row]}{separator}{cells[3 * row..3 * row + 3].join(separator)}",
  )
}

fn table_file(printed: [Int?]) -> Input {
  cells = printed.map(figure => figure.map(number => "{number}") else "x")
  Input { name: "table", text: "Program,2021,2022,Total\n{grid_lines(cells, ",").join("\n")}" }
}

fn choices_file(world: World) -> Input {
  questions = Question.all.map(question => {
    answers = world.offered(question).map(((name, rules)) => "\"{name}\": [{rules.join(",")}]")
    "\"{question.name}?\": \{{answers.join(",")}}"
  })

  layout =
    `"rows": ["Program"], "columns": "Year", "years": "Year", "rounded_to": ` + "{world.step()}"
  Input {
    name: "choices",
    text: "\{\"table\": \{{layout}}, \"choices\": \{{questions.join(",")}}}",
  }
}

// The lines below a title, without their padding or commas.
fn section(text: Str, title: Str) -> List<Text> {
  found = text.split_text("\n\n").first_where(part => part.starts_with(title)) else return []
  found.lines()[1..].map(line => line.words().list().join(" ").replace(",", ""))
}

fn check_against_model(world: World) {
  printed = world.printed()
  way = best_way(world, printed)
  counted = figures(world, way)
  var cells = List<Text>(), differences = List<Text>()
  for cell, figure in counted {
    official = printed[cell] else {
      cells.push("withheld")
      continue
    }

    cells.push(if official == figure { "{figure}" } else { "{figure} !" })
    if official == figure { continue }
    name = "{row_names[cell / 3]} / {column_names[cell % 3]}"
    differences.push(
      "{name} {official} {figure} {if figure > official { "+" } else { "" }}{figure - official}"
    )
  }

  searched = find_recipe(records_file(world.grants), table_file(printed), choices_file(world), 1000)
  text = searched.findings.text
  expect section(text, "Recipe").filter_map(line => line.cut_text("? ").1.map(name => copy name))
    == way
  expect section(text, "Figures")[1..] == grid_lines(cells, " ")
  expect section(text, "Cells that still").filter(line => line.has('/')) == differences
  expect searched.findings.fit.disagreeing == differences.size

  saved = Input { name: "recipe", text: searched.recipe_text }
  expect text.starts_with(
    rerun(records_file(world.grants), table_file(printed), saved).text + "\nCombinations"
  )
}

test "a search finds the model's recipe, figures and differences" (world: World) {
  set_time_limit(120s)
  check_against_model(world)
}

// This grant is in Sport / 2021 under every recipe, and the totals over that cell are withheld too.
test "what's in a withheld cell changes nothing that's printed" (drawn: World, amount: Dollars) {
  set_time_limit(120s)
  var world = copy drawn
  for cell in [3, 5, 6, 8] { world.edits[cell] = :withheld }
  secret = Grant {
    id: 0,
    program: :sport,
    awarded: 17,
    paid: 17,
    amount,
    refund: none,
    is_canceled: false,
  }

  summary = table_file(world.printed())
  before = find_recipe(records_file(world.grants), summary, choices_file(world), 1000)
  after = find_recipe(records_file(world.grants + [secret]), summary, choices_file(world), 1000)
  expect after.findings == before.findings
}
