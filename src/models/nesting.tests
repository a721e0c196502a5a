// Reruns recipes on tables with nested rows, of which any may be missing, and with any cells
// withheld. The slow model here shares no code with the program.
import random { Rng }
import ../commands/inputs { Input }
import ../commands/list_cell
import ../commands/rerun

// No table lists `stray`, and no grant has `total`.
type Name = red | blue | other | stray | total

// A label for each row heading, and then one for the column.
type Spot = List<Name>

data Grant { spot: Spot, amount: Int }

data World {
  headings: List<Text>,  // the rows', and then the columns'
  rows: List<List<Name>>,
  withheld: List<Spot>,
  grants: List<Grant>,
  leaves_out_withheld: Bool,
  includes_unlisted: Bool,  // under every heading
  with_others: List<Int>,   // the headings that have `others_under`, by position
  relabeled: List<Int>,     // those under which blue is counted as red
}

const columns: List<Name> = [:red, :other, :total]

fn World.spots(self) -> List<Spot> { @rows.flat_map(row => columns.map(column => row + [column])) }

// Every list of `size` of these names.
fn sequences(names: [Name], size: Int) -> List<List<Name>> {
  if size == 0 { return [[]] }
  sequences(names, size - 1).flat_map(start => names.map(name => start + [name]))
}

fn any_world(edit rng: Rng) -> World {
  headings: List<Text> = if rng.chance(0.5) {
    ["Area", "Fund", "Kind"]
  } else {
    ["Area", "Fund", "Use", "Kind"]
  }

  var rows = sequences([:red, :blue, :other, :total], headings.size - 1)
  rng.shuffle(edit rows)
  rows.truncate(rng.between(1, rows.size / 2 + 4))
  var world = World {
    headings,
    rows,
    withheld: [],
    grants: [],
    leaves_out_withheld: rng.chance(0.5),
    includes_unlisted: rng.chance(0.3),
    with_others: [],
    relabeled: [],
  }

  for at in 0..headings.size {
    if world.lists(:other, at) and rng.chance(0.6) { world.with_others.push(at) }
    if world.lists(:red, at) and rng.chance(0.2) { world.relabeled.push(at) }
  }

  // The first cell is always published, since a table needs one that is.
  share_withheld = 0.3 * rng.float()
  for spot in world.spots()[1..] {
    if rng.chance(share_withheld) { world.withheld.push(spot) }
  }

  for spot in sequences([:red, :blue, :other, :stray], headings.size) {
    if rng.chance(0.3) { world.grants.push(Grant { spot, amount: rng.between(1, 9) }) }
  }

  world
}

fn covers(whole: [Name], part: [Name]) -> Bool {
  whole.size == part.size
    and every at in 0..whole.size { whole[at] is :total or whole[at] == part[at] }
}

// The withheld cells that have a grant at this spot, and no published part that has it too.
fn World.withholding(self, own: Spot) -> List<Spot> {
  covering = @spots().filter(spot => covers(spot, own))
  covering.filter(
    withheld => covering.all(part => @withheld.has(part) or not covers(withheld, part))
  )
}

fn World.lists(self, name: Name, heading: Int) -> Bool {
  if heading == @headings.size - 1 {
    columns.has(name)
  } else {
    @rows.any(row => row[heading] == name)
  }
}

fn World.starts_a_row(self, names: [Name]) -> Bool { @rows.any(row => row.starts_with(names)) }

// A grant's label under one heading, before any `others_under`.
fn World.own_name(self, grant: Grant, heading: Int) -> Name {
  if grant.spot[heading] is :blue and @relabeled.has(heading) { :red } else { grant.spot[heading] }
}

// Where a grant is counted.
fn World.spot_of(self, grant: Grant) -> Spot {
  var spot = Spot()
  for at in 0..grant.spot.size {
    own = @own_name(grant, at)
    is_left_over = not @starts_a_row(spot + [own]) and @starts_a_row(spot + [Name.other])
    is_other = @with_others.has(at) and (is_left_over or not @lists(own, at))
    spot.push(if is_other { :other } else { own })
  }

  spot
}

// Each grant that the totals cover, with the withheld cells that keep it from those over them.
fn World.placed(self) -> List<(Grant, List<Spot>)> {
  @grants.filter_map(grant => {
    spot = @spot_of(grant)
    is_listed = every at, name in spot { @lists(name, at) }
    if not is_listed and not @includes_unlisted { return none }
    (Grant { ..grant, spot }, if @leaves_out_withheld { @withholding(spot) } else { List<Spot>() })
  })
}

fn total_at(spot: Spot, placed: [(Grant, List<Spot>)]) -> Int {
  placed.sum(((grant, withholding)) => {
    is_in = covers(spot, grant.spot) and not withholding.any(withheld => covers(spot, withheld))
    if is_in { grant.amount } else { 0 }
  })
}

fn World.is_revealing(self, total: Spot) -> Bool {
  @withheld.any(withheld => {
    if covers(total, withheld) { return not @leaves_out_withheld }
    crossing =
      List.filled_by(total.size, at => if total[at] is :total { withheld[at] } else { total[at] })
    covers(withheld, crossing) and not @spots().has(crossing)
  })
}

fn joined(names: [Name], separator: Str) -> Text {
  names.map(name => copy name.name).join(separator)
}

fn World.recipe_text(self) -> Text {
  var rules: List<Text> = [`{"sum": "amount"}`]
  if @leaves_out_withheld { rules.push(`"totals_leave_out_withheld"`) }
  for at, heading in @headings {
    named = "\"heading\": \"{heading}\""
    if @with_others.has(at) {
      rules.push(`{"others_under": {` + named + `, "label": "other"}}`)
    }

    if @relabeled.has(at) {
      rules.push(`{"relabel": {` + named + `, "from": ["blue"], "to": "red"}}`)
    }

    if @includes_unlisted { rules.push("\{\"totals_include_unlisted\": \"{heading}\"}") }
  }

  rows = @headings[..@headings.size - 1].map(heading => "\"{heading}\"").join(", ")
  "\{\"table\": \{\"rows\": [{rows}], \"columns\": \"Kind\"}, \"always\": [{rules.join(", ")}]}"
}

fn World.table_text(self, official: fn(Spot) -> Int) -> Text {
  var text = "{@headings[..@headings.size - 1].join(",")},{joined(columns, ",")}\n"
  for row in @rows {
    cells = columns
      .map(column => row + [column])
      .map(spot => if @withheld.has(spot) { copy "x" } else { "{official(spot)}" })
    text.add("{joined(row, ",")},{cells.join(",")}\n")
  }

  text
}

fn World.records_text(self) -> Text {
  lines = @grants.map(grant => "{joined(grant.spot, ",")},{grant.amount}\n")
  "{@headings.join(",")},amount\n{lines.join("")}"
}

// The lines that a rerun prints, without their padding.
fn World.report(self, table_text: Str) -> List<Text> {
  output = rerun.run(
    Input { name: "records", text: @records_text() },
    Input { name: "table", text: table_text },
    Input { name: "recipe", text: @recipe_text() },
  )

  output.text.lines().map(line => line.words().list().join(" "))
}

const no_place = "In the records but not the table"
const taken_in = `Counted as "other"`

fn gives_names(line: Str) -> Bool { line.starts_with(no_place) or line.starts_with(taken_in) }

// The report, apart from the lines that only give names.
fn World.figures(self, table_text: Str) -> List<Text> {
  @report(table_text).filter(line => not line.is_empty() and not gives_names(line))
}

fn World.without_withheld_grants(self) -> World {
  World { ..self, grants: @grants.filter(grant => @withholding(@spot_of(grant)).is_empty()) }
}

// No figure can be -1, so every published cell disagrees, and shows all that it ever would.
test "no figure or difference depends on the grants in withheld cells" (seed: u64) {
  var rng = random.new(seed)
  world = any_world(edit rng)
  summary = world.table_text(_ => -1)
  expect world.figures(summary) == world.without_withheld_grants().figures(summary)
}

// A cell's list, or else why it's refused.
fn World.listing(self, table_text: Str, spot: Spot) -> Text {
  listed = list_cell.run(
    Input { name: "records", text: @records_text() },
    Input { name: "table", text: table_text },
    Input { name: "recipe", text: @recipe_text() },
    joined(spot, " / "),
  ) catch e {
    return e.message
  }

  listed.csv
}

test "no cell's list or refusal depends on the grants in withheld cells" (seed: u64) {
  set_time_limit(120s)
  var rng = random.new(seed)
  world = any_world(edit rng)
  (open, summary) = (world.without_withheld_grants(), world.table_text(_ => 0))
  for spot in world.spots() {
    expect world.listing(summary, spot) == open.listing(summary, spot)
  }
}

test "a cell's list adds up to the model's figure, unless the cell is withheld or revealing" (
  seed: u64,
) {
  set_time_limit(120s)
  var rng = random.new(seed)
  world = any_world(edit rng)
  (placed, summary) = (world.placed(), world.table_text(_ => 0))
  for spot in world.spots() {
    text = world.listing(summary, spot)
    if world.withheld.has(spot) {
      expect text.starts_with("it's withheld")
    } else if world.is_revealing(spot) {
      expect text.starts_with("it's a total")
    } else {
      expect text.starts_with("Area,")
      expect text.lines()[1..]
          .sum(line => line.cut_last(',').1?.to_int() else panic("it's an amount"))
        == total_at(spot, placed)
    }
  }
}

// What the report says from its table of figures on, without blank lines.
fn World.expected(self, official: Map<Spot, Int>) -> List<Text> {
  placed = @placed()
  var lines = List<Text>(), differences = List<Text>()
  for row in @rows {
    var line = joined(row, " ")
    for spot in columns.map(column => row + [column]) {
      (name, counted) = (joined(spot, " / "), total_at(spot, placed))
      figure = official.get(spot) else {
        line.add(" withheld")
        continue
      }

      if counted == figure {
        line.add(" {counted}")
      } else if @is_revealing(spot) {
        line.add(" not shown !")
        differences.push("{name} {figure} not shown not shown")
      } else {
        line.add(" {counted} !")
        differences.push("{name} {figure} {counted} {counted - figure}")
      }
    }

    lines.push(line)
  }

  lines.push("Published cells that agree: {official.size - differences.size} of {official.size}")
  if not @withheld.is_empty() {
    lines.push("Withheld cells, which weren't compared: {@withheld.size}")
  }

  if differences.is_empty() { return lines }
  lines.push("Cells that still disagree (marked ! above)")
  lines.push("Cell Published From the records Difference")
  lines.extend(differences)
  if differences.any(line => line.ends_with("not shown")) {
    lines.push("A total isn't shown if it could give away a withheld cell.")
  }

  lines
}

test "a rerun shows the model's figures, and holds back just the totals that it does" (seed: u64) {
  var rng = random.new(seed)
  world = any_world(edit rng)
  placed = world.placed()
  var official = Map<Spot, Int>()
  for spot in world.spots().filter(spot => not world.withheld.has(spot)) {
    official[spot] = total_at(spot, placed) + rng.below(2)
  }

  lines = world.figures(world.table_text(spot => official[spot]))
  title = lines.find("Figures from the records") else panic("there's always a table")
  expect lines[title + 2..] == world.expected(official)
}

// Whether the grant is in a row, or under a total that the table doesn't break down.
fn World.has_room_for(self, row: [Name]) -> Bool {
  @rows.any(total => covers(total, row) and @rows.count(part => covers(total, part)) == 1)
}

fn naming_line(start: Str, heading: Str, names: Set<Text>) -> List<Text> {
  if names.is_empty() { return [] }
  most = if start == taken_in { 100 } else { 10 }
  more = if names.size > most { ", and {names.size - most} more" } else { "" }
  ["{start}, under {heading}: {names.keys().sorted().first_items(most).join(", ")}{more}"]
}

test "every unlisted label is named, even if it's counted, and so is every missing row" (
  seed: u64,
) {
  var rng = random.new(seed)
  world = any_world(edit rng)
  depth = world.headings.size - 1
  var labels = List.filled(depth + 1, Set<Text>()), rows = Set<Text>()
  for grant in world.grants {
    for at in 0..=depth {
      own = world.own_name(grant, at)
      if not world.lists(own, at) { labels[at].add(own.name) }
    }

    spot = world.spot_of(grant)
    is_listed = every at, name in spot { world.lists(name, at) }
    if is_listed and not world.has_room_for(spot[..depth]) {
      rows.add(joined(spot[..depth], " / "))
    }
  }

  var expected = List<Text>()
  for at, heading in world.headings {
    start = if world.with_others.has(at) { taken_in } else { no_place }
    expected.append(naming_line(start, heading, labels[at]))
  }

  expected.append(naming_line(no_place, world.headings[..depth].join(" / "), rows))
  expect world.report(world.table_text(_ => 0)).filter(line => gives_names(line)) == expected
}
