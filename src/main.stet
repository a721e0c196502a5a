// The command line. This is the only module that touches files.
import cli
import io
import system
import ./choices { Limit }
import ./commands/inputs { Input }
import ./commands/list_cell
import ./commands/outputs { Output }
import ./commands/rerun
import ./commands/search
import ./commands/suggest
import ./problem { Problem }

// Reconciles a published summary table with the records behind it. Exits with 0 if every published
// cell agrees, 1 if some disagree, and 2 if it couldn't compare them.
type Command =
  | search(SearchOptions)    // find the simplest recipe that fits best
  | suggest(SuggestOptions)  // look for one rule that the choices lack
  | rerun(RerunOptions)      // count the table by a saved recipe

data SearchOptions {
  record_file: cli.File,
  table_file: cli.File,
  choice_file: cli.File,
  out: cli.File,          // save the recipe here
  limit: Limit = 10_000,  // try at most N combinations, simplest first
}

data SuggestOptions {
  record_file: cli.File,
  table_file: cli.File,
  choice_file: cli.File,
  out: cli.File?,         // save the first suggestion here, as a recipe
  limit: Limit = 10_000,  // try each change with at most N combinations, simplest first
}

data RerunOptions {
  record_file: cli.File,
  table_file: cli.File,
  recipe_file: cli.File,
  cell: Text?,  // print this cell's records as CSV, and exit with 0 even if it disagrees
}

Command is cli.Cli

SearchOptions is cli.Cli {
  record_file as "RECORDS"
  table_file as "TABLE"
  choice_file as "CHOICES"
  out as "-o --out RECIPE"
}

SuggestOptions is cli.Cli {
  record_file as "RECORDS"
  table_file as "TABLE"
  choice_file as "CHOICES"
  out as "-o --out RECIPE"
}

RerunOptions is cli.Cli {
  record_file as "RECORDS"
  table_file as "TABLE"
  recipe_file as "RECIPE"
  cell as "--cell NAME"
}

// All that's ever written is the recipe that has just been found or suggested.
claim never uses files except [files.read, io.save]

claim before io.save(_, text, _) {
  (last search.run returned searched and searched.recipe_text is some(found) and text == found)
    or (last suggest.run returned suggested
      and suggested.recipe_text is some(recipe_text)
      and text == recipe_text)
}

// It's only saved to a path that was found to be none of the files that were read.
claim before io.save(out, _, _) {
  every io.read_text(input, _) returned _ { io.is_same_file(out, input) returned false }
}

fn read_input(file: cli.File) -> Input {
  Input { name: file.text(), text: io.read_text(file.path()) }
}

fn check_apart(out: cli.File, input_files: [cli.File]) {
  for input in input_files {
    if io.is_same_file(out.path(), input.path()) {
      fail Problem("the recipe would overwrite {input.text()}")
    }
  }
}

fn search_and_save(options: SearchOptions) -> Output {
  check_apart(options.out, [options.record_file, options.table_file, options.choice_file])
  searched = search.run(
    read_input(options.record_file),
    read_input(options.table_file),
    read_input(options.choice_file),
    options.limit,
  )
  io.save(options.out.path(), searched.recipe_text else panic("a search always has a recipe"))
  searched
}

fn suggest_and_save(options: SuggestOptions) -> Output {
  if options.out is some(out) {
    check_apart(out, [options.record_file, options.table_file, options.choice_file])
  }

  suggested = suggest.run(
    read_input(options.record_file),
    read_input(options.table_file),
    read_input(options.choice_file),
    options.limit,
  )
  if options.out is some(out) and suggested.recipe_text is some(text) { io.save(out.path(), text) }
  suggested
}

fn print_cell(options: RerunOptions, name: Str) {
  // Nothing but the list is printed, so the CSV stays clean.
  claim if succeeds {
    last list_cell.run(_, _, _, given) returned found
      and given == name
      and io.printed() == found.csv.bytes
  }

  listed = list_cell.run(
    read_input(options.record_file),
    read_input(options.table_file),
    read_input(options.recipe_file),
    name,
  ) catch e {
    reason = match e {
      Problem(found) => found
      io.Error(failure) => Problem(failure.unquoted())
    }

    fail reason.within("can't list \"{name}\"")
  }

  for line in listed.notice.lines() { io.print_error(line) }
  io.with_stdout(add => add(listed.csv))
}

fn run(command: Command) -> u8 {
  output = match command {
    :search(options) => search_and_save(options)
    :suggest(options) => suggest_and_save(options)
    :rerun(options) if options.cell is some(name) => {
      print_cell(options, name)
      return 0
    }
    :rerun(options) => rerun.run(
      read_input(options.record_file),
      read_input(options.table_file),
      read_input(options.recipe_file),
    )
  }

  io.with_stdout(add => add(output.text))
  if output.fit.disagreeing == 0 { 0 } else { 1 }
}

fn main() -> u8 {
  command = cli.read<Command>("reconcile") catch e { return cli.report(e) }
  run(command) catch e {
    message = match e {
      Problem(found) => found.message
      io.Error(reason) => reason.unquoted()
    }

    io.report(2, "reconcile: {system.unquoted_line(message)}")
  }
}
