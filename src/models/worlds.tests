// The generated worlds that the tests in this folder share. Each has some grants, a table's shape
// and a publisher's way of counting, and can be written out as the program's files.
import random { Rng }
import ../choices { Limit }
import ../commands/inputs { Input }

pub type Program = arts | sport | parks   // No table lists parks.
pub type Region = north | south | abroad  // Nor abroad.
pub type Month = Int where 0 <= it < 42   // counted from January 2020
pub type DayOfMonth = first | fifteenth | sixteenth | last
pub type Dollars = Int where -30 <= it <= 120
pub type Id = Int where 0 <= it <= 5  // 0 is blank

pub data Day { month: Month, of_month: DayOfMonth }

pub fn Day.rank(self) -> Int { 4 * @month + Int(@of_month) }

pub data Grant {
  id: Id,
  program: Program,
  fund: Program,
  region: Region,
  awarded: Day,
  paid: Day?,
  closed: Day?,
  amount: Dollars,
  refund: Dollars?,
  is_canceled: Bool,
}

pub type Grants = List<Grant> where it.size <= 14

// The ways that the table is laid out, and how the choices describe each.
pub table Shape | layout: Str {
  by_year       | `"rows": ["Program"], "columns": "Year", "years": "Year"`
  subtotals     | `"rows": ["Program", "Region"], "columns": "Year", "years": "Year"`
  one_year      | `"rows": ["Program"], "columns": "Region", "whole_table": {"Year": "YEAR"}, "years": "Year"`
  no_years      | `"rows": ["Region", "Program"]`
}

pub fn Shape.has_regions(self) -> Bool { self is not :by_year }
pub fn Shape.has_years(self) -> Bool { self is not :no_years }

fn Shape.column_count(self) -> Int {
  if self is :no_years { 1 } else { 3 }
}

// What a cell covers, where none stands for a total, or for a heading that the table doesn't have.
pub data Spot { program: Program?, region: Region?, year: Int? }

// The cells in reading order.
pub fn Shape.spots(self) -> List<Spot> {
  programs: List<Program?> = [:arts, :sport, none]
  regions: List<Region?> = [:north, :south, none]
  years: List<Int?> = [2021, 2022, none]

  // There's no row for sport in the south, and no total for the south.
  pairs = programs
    .flat_map(program => regions.map(region => (program, region)))
    .filter(((program, region)) => program == :arts or region != :south)
  match self {
    :by_year =>
      programs.flat_map(program => years.map(year => Spot { program, region: none, year }))
    :subtotals =>
      pairs.flat_map(((program, region)) => years.map(year => Spot { program, region, year }))
    :one_year =>
      programs.flat_map(program => regions.map(region => Spot { program, region, year: 2021 }))
    :no_years => pairs.map(((program, region)) => Spot { program, region, year: none })
  }
}

pub fn Spot.covers(self, inner: Spot) -> Bool {
  (@program is none or @program == inner.program)
    and (@region is none or @region == inner.region)
    and (@year is none or @year == inner.year)
}

// The cells that aren't totals.
pub fn Shape.inner_spots(self) -> List<Spot> {
  spots = @spots()
  spots.filter(spot => spots.count(other => spot.covers(other)) == 1)
}

pub type Question = measure | date | year | selection | repeats | labels | totals

// Each answer's name, and its rules.
fn Question.answers(self, shape: Shape) -> List<(Text, List<Text>)> {
  match self {
    :measure => [
      ("net", [`{"sum": "amount"}`, `{"subtract": "refund"}`]),
      ("gross", [`{"sum": "amount"}`]),
      ("rows", [`"count_records"`]),
      ("ids", [`{"count_distinct": "id"}`]),
    ]
    :date | :year if not shape.has_years() => [("undated", [])]
    :date => [("award", [`{"date": "awarded"}`]), ("payment", [`{"date": "paid"}`])]
    :year => [
      ("april", [`{"fiscal_year": {"starts": 4, "named_by": "start"}}`]),
      ("calendar", []),
      ("october", [`{"fiscal_year": {"starts": 10, "named_by": "end"}}`]),
    ]
    :selection => [
      ("live", [`{"leave_out": {"column": "canceled", "is": ["true"]}}`]),
      ("small", [`{"keep_only": {"column": "amount", "below": 50}}`]),
      ("any", []),
      ("early", [`{"leave_out": {"column": "closed", "after": "2020-01-15"}}`]),
    ]
    :repeats => [("each", []), ("once", [`{"once_per": "id"}`])]
    :labels => [
      ("apart", []),
      ("merged", [`{"relabel": {"heading": "Program", "from": ["parks"], "to": "sport"}}`]),
      ("funds", [`{"group": {"heading": "Program", "by": "fund"}}`]),
      ("others", [`{"others_under": {"heading": "Program", "label": "arts"}}`]),
    ]
    :totals => {
      wider = if shape is :by_year { "Year" } else { "Region" }
      [
        ("listed", []),
        ("wide", [`{"totals_include_unlisted": "Program"}`]),
        ("without_withheld", [`"totals_leave_out_withheld"`]),
        ("all_{wider}", ["\{\"totals_include_unlisted\": \"{wider}\"}"]),
      ]
    }
  }
}

// How finely the figures are written. `step` is in dollars, and `decimals` in the table's unit.
pub table Precision | step: Int | unit: Int | decimals: Int | layout: Str {
  ones              | 1         | 1         | 0             | `"unit": "ones"`
  tens              | 10        | 1         | 0             | `"rounded_to": 10`
  last_digit        | 10        | 1000      | 2             | `"unit": "thousands"`
  twos              | 2         | 1000      | 3             | `"unit": "thousands", "rounded_to": 2`
}

pub type Rounding = half_up | half_even | down

// What the publisher did to a cell's true figure.
pub type Edit = kept | raised | lowered | withheld | zeroed

pub type Printed = number(Int) | nothing | withheld

pub type ShortLimit = Int where 1 <= it <= 40

pub data World {
  shape: Shape,
  has_spans: Bool,  // whether years are written as 2021-22
  grants: Grants,
  truth: [u8; 7],      // picks the answer that the publisher used for each question
  is_open: [Bool; 7],  // whether the search is offered the other answers too
  edits: [Edit; 21],
  precision: Precision,
  rounding: Rounding,
  marks_nothing: Bool,  // whether a total of exactly nothing gets a sign in place of 0
  short_limit: ShortLimit?,
}

pub fn World.limit(self) -> Limit { @short_limit.map(given => Int(given)) else 10_000 }

pub fn World.is_withheld(self, spot: Spot, spots: [Spot]) -> Bool {
  spots.find(spot) is some(cell) and @edits[cell] is :withheld
}

// Withholds the cells that are picked, and publishes the others.
pub fn World.withhold(edit self, is_picked: fn(Spot) -> Bool) {
  for cell, spot in @shape.spots() {
    if is_picked(spot) { @edits[cell] = :withheld }
    if not is_picked(spot) and @edits[cell] is :withheld { @edits[cell] = :kept }
  }
}

pub fn World.true_answer(self, question: Question) -> (Text, List<Text>) {
  answers = question.answers(@shape)
  answers[Int(@truth[Int(question)]) % answers.size]
}

// Has the publisher use the answer with this name, and has the choices offer no other.
pub fn World.settle(edit self, question: Question, answer: Str) {
  at = question.answers(@shape).find_where(((name, _)) => name == answer)
    else panic("the question has that answer")
  @truth[Int(question)] = u8(at)
  @is_open[Int(question)] = false
}

pub fn World.offered(self, question: Question) -> List<(Text, List<Text>)> {
  if @is_open[Int(question)] { question.answers(@shape) } else { [@true_answer(question)] }
}

// Every combination of the offered answers, simplest first, and otherwise as they were listed.
pub fn World.ways(self) -> List<List<Text>> {
  var ways: List<(List<Text>, Int)> = [([], 0)]
  for question in Question.all {
    offered = @offered(question)
    ways = ways.flat_map(
      ((way, count)) => offered.map(((name, rules)) => (way + [name], count + rules.size))
    )
  }

  ways.sorted_by(((_, count)) => count).map(((way, _)) => copy way)
}

pub fn World.rules_of(self, way: [Text]) -> List<Text> {
  Question.all.flat_map(question => {
    @offered(question).filter(((name, _)) => way.has(name)).flat_map(((_, rules)) => copy rules)
  })
}

// Returns a grant that's in this cell under every recipe. Its id is 5, which a busy world's own
// grants never have, so that it can't stand in for one of them.
pub fn World.grant_in(self, spot: Spot, amount: Dollars) -> Grant {
  program = spot.program else panic("it's an inner cell")
  june_or_november = if @has_spans { 10 } else { 5 }
  day = Day { month: 12 * ((spot.year else 2021) - 2020) + june_or_november, of_month: :first }
  Grant {
    id: 5,
    program,
    fund: program,
    region: spot.region else :north,
    awarded: day,
    paid: day,
    closed: none,
    amount,
    refund: none,
    is_canceled: false,
  }
}

// Drawing a world from a seed.

pub fn pick<T: Copy>(edit rng: Rng, items: [T]) -> T {
  rng.choice(items) else panic("there are some")
}

// Most are within the table's years.
fn any_day(edit rng: Rng) -> Day {
  Day { month: rng.between(8, 38), of_month: pick(edit rng, DayOfMonth.all) }
}

fn any_grant(edit rng: Rng) -> Grant {
  Grant {
    id: rng.below(5),
    program: pick(edit rng, Program.all),
    fund: pick(edit rng, Program.all),
    region: pick(edit rng, Region.all),
    awarded: any_day(edit rng),
    paid: if rng.chance(0.8) { any_day(edit rng) } else { none },
    closed: if rng.chance(0.6) { Day { ..any_day(edit rng), month: 0 } } else { none },
    amount: 5 * rng.between(-6, 24),  // Many totals are then halfway between two figures.
    refund: if rng.chance(0.5) { Dollars(rng.below(9)) } else { none },
    is_canceled: rng.chance(0.3),
  }
}

// Generated worlds lean toward few grants and the first of each case, where most recipes tie.
pub fn busy_world(seed: u64) -> World {
  var rng = random.new(seed)
  var world = World {
    shape: pick(edit rng, Shape.all),
    has_spans: rng.chance(0.5),
    grants: List.filled_by(14, _ => any_grant(edit rng)),
    truth: [0; 7],
    is_open: [false; 7],
    edits: [Edit.kept; 21],
    precision: pick(edit rng, Precision.all),
    rounding: pick(edit rng, Rounding.all),
    marks_nothing: rng.chance(0.5),
    short_limit: if rng.chance(0.5) { ShortLimit(rng.between(1, 40)) } else { none },
  }

  for edit answer in world.truth { answer = u8(rng.below(12)) }
  for edit is_open in world.is_open { is_open = rng.chance(0.5) }
  for edit change in world.edits {
    if rng.chance(0.3) { change = pick(edit rng, Edit.all) }
  }

  world
}

// Writing a world out.

fn date_text(given: Day?) -> Text {
  day = given else return ""
  (year, month) = (2020 + day.month / 12, day.month % 12 + 1)
  lengths = [31, if year == 2020 { 29 } else { 28 }, 31, 30, 31, 30, 31, 31, 30, 31, 30, 31]
  number = [1, 15, 16, lengths[month - 1]][Int(day.of_month)]
  "{year}-{month.zero_pad(2)}-{number.zero_pad(2)}"
}

pub fn records_file(grants: [Grant]) -> Input {
  var text = "id,program,fund,region,awarded,paid,closed,amount,refund,canceled\n"
  for grant in grants {
    id = if grant.id == 0 { "" } else { "G{grant.id}" }
    labels = "{grant.program.name},{grant.fund.name},{grant.region.name}"
    dates = "{date_text(grant.awarded)},{date_text(grant.paid)},{date_text(grant.closed)}"
    refund = grant.refund.map(dollars => "{dollars}") else ""
    text.add("{id},{labels},{dates},{grant.amount},{refund},{grant.is_canceled}\n")
  }

  Input { name: "records", text }
}

fn World.year_text(self, year: Int) -> Text {
  if @has_spans { "{year}-{year % 100 + 1}" } else { "{year}" }
}

// A cell's labels: those of its row, then its column's, and then the whole table's.
pub fn World.labels(self, spot: Spot) -> List<Text> {
  program = spot.program.map(given => given.name.upper_ascii()) else "Total"
  region = spot.region.map(given => given.name.upper_ascii()) else "Total"
  year = spot.year.map(given => @year_text(given)) else "Total"
  match @shape {
    :by_year => [program, year]
    :subtotals | :one_year => [program, region, year]
    :no_years => [region, program]
  }
}

// The table's lines, with its header first.
pub fn World.grid_lines(self, cells: [Text], separator: Str) -> List<Text> {
  years: List<Text> = [@year_text(2021), @year_text(2022), "Total"]
  header: List<Text> = match @shape {
    :by_year => ["Program"] + years
    :subtotals => ["Program", "Region"] + years
    :one_year => ["Program", "NORTH", "SOUTH", "Total"]
    :no_years => ["Region", "Program", "Grants"]
  }

  width = @shape.column_count()
  var lines: List<Text> = [header.join(separator)]
  for first in 0..cells.size by width {
    labels = @labels(@shape.spots()[first])
    lines.push((labels[..header.size - width] + cells[first..first + width]).join(separator))
  }

  lines
}

// Writes dollars in the table's unit, as finely as the cell was printed, or finer if that's needed.
pub fn World.amount_text(self, dollars: Int, cell: Printed) -> Text {
  unit = @precision.unit
  thousandths = (dollars.abs() % unit).zero_pad(3)
  var decimals = if cell is :nothing { 0 } else { @precision.decimals }
  while thousandths[decimals..].bytes.any(digit => digit != '0') { decimals += 1 }
  whole = "{if dollars < 0 { "-" } else { "" }}{dollars.abs() / unit}"
  if decimals == 0 { whole } else { "{whole}.{thousandths[..decimals]}" }
}

pub fn table_file(world: World, printed: [Printed]) -> Input {
  cells: List<Text> = printed.map(cell => match cell {
    :number(figure) => world.amount_text(figure, cell)
    :nothing => "-"
    :withheld => "x"
  })

  Input { name: "table", text: world.grid_lines(cells, ",").join("\n") }
}

fn World.layout(self) -> Text {
  @shape.layout.replace("YEAR", @year_text(2021))
    + ", {@precision.layout}, \"rounding\": \"{@rounding.name}\", \"zero\": [\"-\"]"
}

pub fn choices_file(world: World) -> Input {
  questions = Question.all.map(question => {
    answers = world.offered(question).map(((name, rules)) => "\"{name}\": [{rules.join(",")}]")
    "\"{question.name}?\": \{{answers.join(",")}}"
  })

  Input {
    name: "choices",
    text: "\{\"table\": \{{world.layout()}}, \"choices\": \{{questions.join(",")}}}",
  }
}

pub fn World.recipe_file(self, rules: [Text]) -> Input {
  Input { name: "recipe", text: "\{\"table\": \{{@layout()}}, \"always\": [{rules.join(",")}]}" }
}
