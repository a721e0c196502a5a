// The text that a search or a suggestion saves.
import json
import ../fit { Fit }
import ../recipes { Fingerprints, Recipe }
import ./inputs { Input }
import ./outputs { Output }
import ./rerun

fn saved_text(recipe: Recipe) -> Text {
  claim json.means(result, recipe)

  "{json.pretty(json.encode(recipe))}\n"
}

// Writes out a recipe that was picked for its fit, and reruns that very text on the same files.
pub fn rerun_as_saved(
  recipe: Recipe,
  picked_for: Fit,
  record_file: Input,
  table_file: Input,
) -> Output {
  // The text to save is the recipe, with nothing added but the files' fingerprints.
  claim if succeeds {
    last saved_text(written) returned text
      and result.recipe_text == text
      and json.means(text, written)
      and identical(written, Recipe { ..recipe, found_with: written.found_with })
  }

  claim if succeeds {
    last rerun.run(same_records, same_table, saved) returned again
      and (same_records, same_table) == (record_file, table_file)
      and result.recipe_text == saved.text
      and result.text == again.text
      and result.fit == again.fit == picked_for
  }

  found_with = Fingerprints.of(record_file.text, table_file.text)
  recipe_text = saved_text(Recipe { ..recipe, found_with })
  again = rerun.run(record_file, table_file, Input { name: "the new recipe", text: recipe_text })
  if again.fit != picked_for { panic("the recipe doesn't fit as it did when it was picked") }
  Output { ..again, recipe_text }
}
