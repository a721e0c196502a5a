// `reconcile rerun --cell`: lists the records that the recipe counts in one cell.
import ../counting
import ../excerpts
import ../listing
import ../tally
import ../withholding
import ./inputs { Input }
import ./rerun { Loaded, changed_notice, load }

// `notice` says if the files have changed since the search, and is otherwise "".
pub data Listing { csv: Text, notice: Text }

pub fn run(record_file: Input, table_file: Input, recipe_file: Input, name: Str) -> Listing {
  // The list is of the named cell's records, which are those that its total is defined by.
  claim if succeeds {
    last load(same_records, same_table, same_recipe) returned loaded
      and (same_records, same_table, same_recipe) == (record_file, table_file, recipe_file)
      and last listing.cell_to_list returned at
      and listing.is_named(name, at, loaded.summary)
      and last excerpts.as_csv(text, positions) returned written
      and (text, written) == (record_file.text, result.csv)
      and positions
        == counting.records_in(loaded.plan, loaded.all, loaded.summary, loaded.summary.cells[at])
  }

  // No record is listed twice, or out of order.
  claim before excerpts.as_csv(_, positions) {
    every later in 1..positions.size { positions[later - 1] < positions[later] }
  }

  // Nor is one that's in a withheld cell, and in no published part of it.
  claim before excerpts.as_csv(_, positions) {
    last load returned loaded and every record in positions {
      every withheld in loaded.summary.cells {
        not counting.withholds(
          loaded.summary,
          withheld,
          counting.place_of(loaded.plan, loaded.all, loaded.summary, record),
        )
      }
    }
  }

  Loaded { recipe, summary, plan, all } = load(record_file, table_file, recipe_file)
  cell = listing.cell_to_list(name, plan, summary)
  proof withholding.other_cells_count_none_withheld(plan, all, summary, summary.cells[cell])
  Listing {
    csv: excerpts.as_csv(record_file.text, tally.records_in(plan, all, summary, cell)),
    notice: changed_notice(recipe, record_file, table_file),
  }
}
