// Searches with and without a grant in a withheld cell, and expects the same report. Here the
// program is compared with itself.
import sim
import ../commands/search
import ../fit { Fit }
import ./figures
import ./search as search_model { check_against_model }
import ./worlds {
  Dollars, Grant, Id, Region, Shape, Spot, World, busy_world, choices_file, records_file,
  table_file,
}

// What a search prints, and its fit, if the records have these grants too and the table stays as it
// is.
fn World.report_with(self, added: [Grant]) -> (Text, Fit) {
  summary = table_file(self, figures.printed(self))
  searched = search.run(records_file(@grants + added), summary, choices_file(self), @limit())
  (searched.text, searched.fit)
}

// Checks each inner cell in turn, with every total over it withheld too.
fn check_each_cell_withheld(drawn: World, id: Id, amount: Dollars) {
  for withheld in drawn.shape.inner_spots() {
    var world = copy drawn
    for cell, spot in world.shape.spots() {
      if spot.covers(withheld) { world.edits[cell] = :withheld }
    }

    if figures.printed(world).all(cell => cell is :withheld) { continue }
    grant = Grant { ..world.grant_in(withheld, amount), id }
    expect world.report_with([grant]) == world.report_with([])
  }
}

test "a grant in a withheld cell changes nothing that's printed" (world: World, amount: Dollars) {
  set_time_limit(120s)
  check_each_cell_withheld(world, 0, amount)
}

test "a grant in a withheld cell of a busy table changes nothing that's printed" (
  seed: u64,
  amount: Dollars,
) {
  set_time_limit(120s)
  check_each_cell_withheld(busy_world(seed), 5, amount)
}

// Only the cells that cover one of the two and not the other are withheld.
test "a published total doesn't tell which withheld cell a grant is in" (
  seed: u64,
  amount: Dollars,
) {
  set_time_limit(120s)
  var world = busy_world(seed)
  inner = world.shape.inner_spots()
  here = sim.one_of(inner)
  for there in inner.filter(spot => spot != here) {
    world.withhold(spot => spot.covers(here) != spot.covers(there))
    expect world.report_with([world.grant_in(here, amount)])
      == world.report_with([world.grant_in(there, amount)])
  }
}

test "totals that leave out a withheld cell tell nothing of it" (seed: u64, amount: Dollars) {
  set_time_limit(120s)
  var world = busy_world(seed)
  world.settle(:totals, "without_withheld")
  for withheld in world.shape.inner_spots() {
    world.withhold(spot => spot == withheld)
    expect world.report_with([world.grant_in(withheld, amount)]) == world.report_with([])
  }
}

fn without_missing_row(report: (Text, Fit)) -> (List<Text>, Fit) {
  (text, score) = report
  lines = text.lines().filter(line => {
    not line.is_empty()
      and not line.ends_with(": SPORT / SOUTH")
      and not line.ends_with(": SOUTH / SPORT")
  })

  (lines.map(line => copy line), score)
}

// Sport has no row for the south, so a grant there has no cell but its subtotals. The report names
// that row as missing, and says nothing else of the grant.
test "totals that leave out a withheld subtotal tell nothing of it" (seed: u64, amount: Dollars) {
  set_time_limit(120s)
  var world = busy_world(seed)
  world.shape = sim.one_of([Shape.subtotals, Shape.no_years])
  world.settle(:totals, "without_withheld")
  withheld = sim.one_of(world.shape.spots().filter(spot => spot.program is not none))
  world.withhold(spot => withheld.covers(spot))

  // Where programs are listed by region, `others_under` would count that grant as the south's arts.
  may_move = world.shape is :no_years
    and withheld.program == :sport
    and world.offered(:labels).any(((name, _)) => name == "others")
  region = withheld.region else if may_move { Region.north } else { Region.south }
  grant = world.grant_in(Spot { ..withheld, region }, amount)
  expect without_missing_row(world.report_with([grant]))
    == without_missing_row(world.report_with([]))
  check_against_model(world)
}
