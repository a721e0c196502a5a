// A slow model of the figures that a world's grants give, under each way of counting them. It
// shares no code with the program.
import ./worlds { Day, Grant, Printed, Program, Question, Shape, Spot, World }

fn day_of(grant: Grant, way: [Text]) -> Day? {
  if way.has("award") { grant.awarded } else if way.has("payment") { grant.paid } else { none }
}

fn year_of(grant: Grant, world: World, way: [Text]) -> Int? {
  october = if world.has_spans { -9 } else { 3 }
  shift = if way.has("april") { -3 } else if way.has("october") { october } else { 0 }
  2020 + ((try day_of(grant, way)).month + shift).floor_div(12)
}

fn program_of(grant: Grant, shape: Shape, way: [Text]) -> Program {
  if way.has("funds") { return grant.fund }
  if grant.program is :parks and way.has("merged") { return :sport }
  if grant.program is :parks and way.has("others") { return :arts }

  // Here programs are listed by region, and the south's only row is for arts.
  if shape is :no_years and grant.region is :south and way.has("others") { return :arts }
  grant.program
}

pub fn used_grants(world: World, way: [Text]) -> List<Grant> {
  cutoff = Day { month: 0, of_month: :fifteenth }
  selected = world.grants
    .filter(grant => not (way.has("live") and grant.is_canceled))
    .filter(grant => not way.has("small") or grant.amount < 50)
    .filter(grant => not way.has("early") or (grant.closed else cutoff).rank() <= cutoff.rank())

  var used = List<Grant>()
  for grant in selected.sorted_by(each_one => day_of(each_one, way)?.rank() else 999) {
    is_repeat = grant.id != 0 and used.any(earlier => earlier.id == grant.id)
    if not (way.has("once") and is_repeat) { used.push(grant) }
  }

  used
}

// Where a grant stands, or none if even the totals leave it out. A blank date is in the year 0.
pub fn spot_of(grant: Grant, world: World, spots: [Spot], way: [Text]) -> Spot? {
  own = Spot {
    program: program_of(grant, world.shape, way),
    region: if world.shape.has_regions() { grant.region } else { none },
    year: if world.shape.has_years() { year_of(grant, world, way) else 0 } else { none },
  }

  if own.program == :parks and not way.has("wide") { return none }
  if own.region == :abroad and not way.has("all_Region") { return none }
  if not spots.any(spot => spot.year == own.year) and not way.has("all_Year") { return none }
  own
}

// The cells that hold a grant most closely: its own, or else the nearest subtotals.
fn nearest_cells(own: Spot, spots: [Spot]) -> List<Spot> {
  covering = spots.filter(spot => spot.covers(own))
  covering.filter(spot => covering.count(other => spot.covers(other)) == 1)
}

// No shape here lacks a cell where two totals cross, so nesting.tests has that case.
pub fn is_over_withheld(world: World, total: Spot, way: [Text]) -> Bool {
  spots = world.shape.spots()
  not way.has("without_withheld")
    and spots.any(spot => total.covers(spot) and world.is_withheld(spot, spots))
}

// Every cell's grants, where `way` has the name of an answer to each question.
pub fn grants_by_cell(world: World, way: [Text]) -> List<List<Grant>> {
  spots = world.shape.spots()
  placed = used_grants(world, way).filter_map(grant => {
    own = try spot_of(grant, world, spots, way)
    if not way.has("without_withheld") { return (grant, own, List<Spot>()) }
    (grant, own, nearest_cells(own, spots).filter(spot => world.is_withheld(spot, spots)))
  })

  spots.map(spot => {
    placed.filter_map(((grant, own, withheld)) => {
      if spot.covers(own) and not withheld.any(cell => spot.covers(cell)) { grant } else { none }
    })
  })
}

// Every cell's exact total.
fn totals(world: World, way: [Text]) -> List<Int> {
  grants_by_cell(world, way).map(inside => {
    if way.has("rows") { return inside.size }
    if way.has("ids") {
      return [1, 2, 3, 4, 5].count(id => inside.any(grant => grant.id == id))
    }

    refunds = if way.has("net") { inside.sum(grant => Int(grant.refund else 0)) } else { 0 }
    inside.sum(grant => Int(grant.amount)) - refunds
  })
}

fn World.rounded(self, total: Int) -> Int {
  step = @precision.step
  (steps, rest) = (total.abs() / step, total.abs() % step)
  goes_up = match @rounding {
    :half_up => 2 * rest >= step
    :half_even => 2 * rest > step or (2 * rest == step and steps % 2 == 1)
    :down => false
  }

  total.sign() * (steps + Int(goes_up)) * step
}

// A published cell's figure, and the one that the records give.
pub data Pair { official: Int, counted: Int }

pub fn Pair.gap(self) -> Int { (@counted - @official).abs() }

// There's no pair for a withheld cell.
pub fn pairs(world: World, cells: [Printed], way: [Text]) -> List<Pair?> {
  exact = totals(world, way)
  List.filled_by(cells.size, cell => match cells[cell] {
    :number(official) => Pair { official, counted: world.rounded(exact[cell]) }
    :nothing => Pair { official: 0, counted: exact[cell] }
    :withheld => none
  })
}

// What the publisher prints in each cell.
pub fn printed(world: World) -> List<Printed> {
  exact = totals(world, Question.all.map(question => world.true_answer(question).0))
  List.filled_by(exact.size, cell => match world.edits[cell] {
    :kept if world.marks_nothing and exact[cell] == 0 => Printed.nothing
    :kept => Printed.number(world.rounded(exact[cell]))
    :raised => Printed.number(world.rounded(exact[cell]) + world.precision.step)
    :lowered => Printed.number(world.rounded(exact[cell]) - 3 * world.precision.step)
    :withheld => Printed.withheld
    :zeroed => Printed.nothing
  })
}
