// Compares each cell's list with the grants that the slow model counts in it.
import ../commands/list_cell { Listing }
import ../problem { Problem }
import ./figures
import ./worlds { Grant, Question, World, busy_world, records_file, table_file }

// Of several equal grants, those that count are the first in the file.
fn World.in_file_order(self, picked: [Grant]) -> List<Grant> {
  var ordered = List<Grant>()
  for grant in @grants {
    if ordered.count(other => other == grant) < picked.count(other => other == grant) {
      ordered.push(grant)
    }
  }

  ordered
}

test "each cell's list has the model's grants, in file order" (seed: u64) {
  set_time_limit(120s)
  world = busy_world(seed)
  printed = figures.printed(world)
  if printed.all(cell => cell is :withheld) { return }
  (grants, summary) = (records_file(world.grants), table_file(world, printed))
  way = Question.all.map(question => world.true_answer(question).0)
  recipe = world.recipe_file(world.rules_of(way))
  spots = world.shape.spots()
  for cell, inside in figures.grants_by_cell(world, way) {
    name = world.labels(spots[cell]).join(" / ").lower_ascii()
    if printed[cell] is :withheld or figures.is_over_withheld(world, spots[cell], way) {
      expect list_cell.run(grants, summary, recipe, name) fails Problem { .. }
      continue
    }

    expect list_cell.run(grants, summary, recipe, name)
      == Listing { csv: records_file(world.in_file_order(inside)).text, notice: "" }
  }
}
