// Reruns recipes on tables with nested rows, of which any may be missing, and with any cells
// withheld. The slow model here shares no code with the program.
import random { Rng }
import ./reconcile { Input }

// No table lists `stray`, and no grant has `total`.
type Name = red | blue | other | stray | total

// A label for each row heading, and then one for the column.
type Spot = List<Name>

data Grant { spot: Spot, amount: Int }

data World {
  headings: List<Text>,  // the rows', and then the columns'
  rows: List<List<Name>>,
  withheld: List<Spot>,
  grants: List<Grant>,
  leaves_out_withheld: Bool,
  includes_unlisted: Bool,  // under every heading
}

const columns: List<Name> = [:red, :other, :total]

fn World.spots(self) -> List<Spot> { @rows.flat_map(row => columns.map(column => row + [column])) }

// Every list of `size` of these names.
fn sequences(names: [Name], size: Int) -> List<List<Name>> {
  if size == 0 { return [[]] }
  sequences(names, size - 1).flat_map(start => names.map(name => start + [name]))
}

fn any_world(edit rng: Rng) -> World {
  headings: List<Text> = if rng.chance(0.5) {
    ["Area", "Fund", "Kind"]
  } else {
    ["Area", "Fund", "Use", "Kind"]
  }

  var rows = sequences([:red, :blue, :other, :total], headings.size - 1)
  rng.shuffle(edit rows)
  rows.truncate(rng.between(1, rows.size / 2 + 4))
  var world = World {
    headings,
    rows,
    withheld: [],
    grants: [],
    leaves_out_withheld: rng.chance(0.5),
    includes_unlisted: rng.chance(0.3),
  }

  // The first cell is always published, since a table needs one that is.
  secrecy = 0.3 * rng.float()
  for spot in world.spots()[1..] {
    if rng.chance(secrecy) { world.withheld.push(spot) }
  }

  for spot in sequences([:red, :blue, :other, :stray], headings.size) {
    if rng.chance(0.3) { world.grants.push(Grant { spot, amount: rng.between(1, 9) }) }
  }

  world
}

fn covers(whole: [Name], part: [Name]) -> Bool {
  whole.size == part.size
    and every at in 0..whole.size { whole[at] is :total or whole[at] == part[at] }
}

// The withheld cells that have a grant at this spot, and no published part that has it too.
fn World.hiding(self, own: Spot) -> List<Spot> {
  holding = @spots().filter(spot => covers(spot, own))
  holding.filter(secret => holding.all(part => @withheld.has(part) or not covers(secret, part)))
}

fn joined(names: [Name], separator: Str) -> Text {
  names.map(name => copy name.name).join(separator)
}

fn World.recipe_text(self) -> Text {
  var rules: List<Text> = [`{"sum": "amount"}`]
  if @leaves_out_withheld { rules.push(`"totals_leave_out_withheld"`) }
  for heading in @headings {
    if @includes_unlisted { rules.push("\{\"totals_include_unlisted\": \"{heading}\"}") }
  }

  rows = @headings[..@headings.size - 1].map(heading => "\"{heading}\"").join(", ")
  "\{\"table\": \{\"rows\": [{rows}], \"columns\": \"Kind\"}, \"always\": [{rules.join(", ")}]}"
}

fn World.table_text(self, official: fn(Spot) -> Int) -> Text {
  var text = "{@headings[..@headings.size - 1].join(",")},{joined(columns, ",")}\n"
  for row in @rows {
    cells = columns
      .map(column => row + [column])
      .map(spot => if @withheld.has(spot) { copy "x" } else { "{official(spot)}" })
    text.add("{joined(row, ",")},{cells.join(",")}\n")
  }

  text
}

// The lines that a rerun prints, without their padding.
fn World.report(self, table_text: Str) -> List<Text> {
  lines = @grants.map(grant => "{joined(grant.spot, ",")},{grant.amount}\n")
  findings = reconcile.rerun(
    Input { name: "records", text: "{@headings.join(",")},amount\n{lines.join("")}" },
    Input { name: "table", text: table_text },
    Input { name: "recipe", text: @recipe_text() },
  )

  findings.text.lines().map(line => line.words().list().join(" "))
}

const no_place = "In the records but not the table"

// The report, apart from the lines that only give names.
fn World.figures(self, table_text: Str) -> List<Text> {
  @report(table_text).filter(line => not line.is_empty() and not line.starts_with(no_place))
}

// No figure can be -1, so every published cell disagrees, and shows all that it ever would.
test "no figure or difference depends on the grants in withheld cells" (seed: u64) {
  var rng = random.new(seed)
  world = any_world(edit rng)
  open = World {
    ..world,
    grants: world.grants.filter(grant => world.hiding(grant.spot).is_empty()),
  }

  summary = world.table_text(_ => -1)
  expect world.figures(summary) == open.figures(summary)
}
