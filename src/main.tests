// These tests run the real main on a simulated machine.
import random
import server/scenarios { CommandResult, check_all_or_nothing, read_file, run_command, write_file }
import ./commands/fixtures {
  Files, mixed_decimals, nested_grants, refused, search_command, tried_one,
}

// Runs the scene on a simulated machine that has main installed, and just these files.
pub fn with_files(given: Files, scene: fn()) {
  var files: List<(Str, [u8])> = [("grants", given.grants), ("totals", given.totals)]
  if given.choices is some(text) { files.push(("choices", text)) }
  if given.recipe is some(text) { files.push(("recipe", text)) }
  scenarios.run(main, autostart: false, files: files, scene)
}

const grants = """
  id,program,awarded,paid,amount,status
  A,Arts,2021-02-01,2021-05-01,"$1,200,449.99",open
  B,Arts,2021-11-01,2022-04-01,300000,open
  C,Arts,2022-05-01,2022-06-01,40000,canceled
  D,Sport,2021-06-01,2022-03-31,7000,open
  E,Sport,2022-01-01,2022-12-01,52500,open
  """

const totals = """
  Program,2021,2022,Total
  Arts,"1,200.4",340.0,"1,540"
  Sport,x,53,60
  """

const layout =
  `"table": {"rows": ["Program"], "columns": "Year", "years": "Year", "unit": "thousands"}`

fn recipe_of(rules: Str) -> Text { "\{{layout}, \"always\": [{rules}]}" }

fn choices_of(questions: Str) -> Text {
  "\{{layout}, \"always\": [\{\"sum\": \"amount\"}], \"choices\": \{{questions}}}"
}

const which_date = `"Which date?": {"award": [{"date": "awarded"}], "payment": [{"date": "paid"}]}`

const which_year = `"Which year?": {`
  + `"from July": [{"fiscal_year": {"starts": 7, "named_by": "start"}}],`
  + `"from April": [{"fiscal_year": {"starts": 4, "named_by": "start"}}],`
  + `"from January": [{"fiscal_year": {"starts": 1, "named_by": "end"}}],`
  + `"calendar": []}`

fn with_tool(scene: fn()) {
  by_payment = recipe_of(`{"sum": "amount"}, {"date": "paid"}`)
  offered = choices_of("{which_date}, {which_year}")
  files: List<(Str, [u8])> = [
    ("grants", grants),
    ("totals", totals),
    ("recipe", by_payment),
    ("choices", offered),
  ]
  scenarios.run(main, autostart: false, files: files, scene)
}

test "a marker that's both withheld and zero is refused by both commands" with scenarios {
  clash = `"withheld": ["x"], "zero": ["X"], "unit"`
  message = `"X" is listed under both "withheld" and "zero"`
  with_tool(() => {
    write_file("choices", choices_of(which_date).replace(`"unit"`, clash))
    expect run_command(search_command) == refused("choices: {message}")
    expect read_file("found") is none
    write_file("recipe", recipe_of(`{"sum": "amount"}, {"date": "paid"}`).replace(`"unit"`, clash))
    expect run_command("rerun grants totals recipe") == refused("recipe: {message}")
  })
}

// Runs a search on these files. `rules` are the ones that always apply, besides adding up amounts.
fn search_on(
  records: Str,
  summary: Str,
  headings: Str,
  rules: [Str] = [],
  questions: Str = "",
) -> CommandResult {
  always = `{"sum": "amount"}` + rules.map(rule => ", {rule}").join("")
  write_file("grants", records)
  write_file("totals", summary)
  write_file(
    "choices",
    "\{\"table\": \{{headings}}, \"always\": [{always}], \"choices\": \{{questions}}}",
  )
  run_command(search_command)
}

const by_region = `"rows": ["Region", "Program"]`

const other_programs = `{"others_under": {"heading": "Program", "label": "Other"}}`

const demo_grants: [u8] = embed "../demo/grants.csv"
const demo_table: [u8] = embed "../demo/table.csv"
const demo_choices: [u8] = embed "../demo/choices.json"
const demo_fewer_choices: [u8] = embed "../demo/fewer_choices.json"
const demo_report: [u8] = embed "../demo/report.txt"

// The demo's table was made by payment date and fiscal year, without canceled grants, and with
// 18,000 for Sport in 2023 that isn't in the records.
test "the demo prints its report" with scenarios {
  with_tool(() => {
    write_file("grants", demo_grants)
    write_file("totals", demo_table)
    write_file("choices", demo_choices)
    expect run_command(search_command)
      == CommandResult { exit_code: 1, stdout: demo_report.utf8_lossy() }
  })
}

fn write_inputs(records: Str, summary: Str, offered: Str) {
  write_file("grants", records)
  write_file("totals", summary)
  write_file("choices", offered)
}

const suggest_command = "suggest grants totals choices"

const some_canceled = """
  Program,awarded,paid,amount,status
  Arts,2021-11-05,2022-02-01,100,Paid
  Arts,2022-03-01,2022-04-01,40,Canceled
  Arts,2022-10-01,2023-01-15,70,Paid
  Arts,2023-02-01,2023-03-01,30,canceled
  Sport,2022-05-01,2022-06-01,200,Paid
  Sport,2021-12-01,2022-01-20,25,Canceled
  Sport,2022-12-01,2023-02-01,90,Open
  Sport,2023-04-01,2023-05-01,90,CANCELED
  Sport,2023-06-01,2023-07-01,60,Paid
  """

const without_canceled = "Program,2022,2023\nArts,100,70\nSport,200,150\nTotal,300,220\n"

const only_dates = `{"table": {"rows": ["Program"], "columns": "Year", "years": "Year"}, `
  + `"always": [{"sum": "amount"}], "choices": {`
  + which_date
  + "}}"

const canceled_suggestions = """
  With your choices, 1 of 6 published cells agree.

  Suggestion 1: 6 of 6 agree
    Add up amount.
    Take the year from paid.
    New: Leave out records whose status is "Canceled".

  Suggestion 2: 4 of 6 agree
    Add up amount.
    Take the year from paid.
    New: Keep only records whose status is "Paid".

  Changes tried: 76
  Combinations tried: all 2

  """

test "suggest finds that canceled grants were left out" with scenarios {
  with_tool(() => {
    write_inputs(some_canceled, without_canceled, only_dates)
    expect run_command(suggest_command)
      == CommandResult { exit_code: 0, stdout: canceled_suggestions }
  })
}

test "a suggested fiscal year takes the place of the one in the choices" with scenarios {
  records = """
    Program,paid,closed,amount
    Arts,2021-09-30,2021-12-01,11
    Arts,2021-10-01,n/a,120
    Arts,2022-09-30,,300
    Arts,2022-10-01,2023-01-01,45
    Arts,2023-09-30,2023-10-01,500
    Sport,2021-10-01,2022-01-01,70
    Sport,2022-10-01,2023-01-01,800
    Youth,2022-05-01,2022-06-01,9
    Youth,2023-05-01,2023-06-01,33
    """

  summary = "Program,FY2022,FY2023\nArts,420,545\nSport,70,800\nYouth,x,35\n"
  offered = `{"table": {"rows": ["Program"], "columns": "Year", "years": "Year"}, `
    + `"always": [{"sum": "amount"}, {"date": "paid"}, `
    + `{"fiscal_year": {"starts": 4, "named_by": "start"}}], "choices": {}}`
  stdout = """
    With your choices, 0 of 5 published cells agree.

    Suggestion 1: 4 of 5 agree
      Add up amount.
      Take the year from paid.
      New: Start each year in October, and name it by its end.

    Changes tried: 66
    Combinations tried: all 1

    """

  with_tool(() => {
    write_inputs(records, summary, offered)
    expect run_command(suggest_command) == CommandResult { exit_code: 1, stdout }
  })
}

test "suggest keeps to its limit, and says if no change helps much" with scenarios {
  programs = ["Arts", "Sport", "Youth"]
  records = "Program,recipient,amount,kind\nArts,R1,10,Loan\n"
    + List.filled_by(20, at => "{programs[(at + 1) / 7]},R{at + 2},10,Grant\n").join("")
  summary = "Program,Amount\nArts,60\nSport,75\nYouth,77\n"
  offered = `{"table": {"rows": ["Program"]}, "always": [{"sum": "amount"}], `
    + `"choices": {"Do loans count?": {"yes": [], `
    + `"no": [{"leave_out": {"column": "kind", "is": ["loan"]}}]}}}`
  stdout = """
    With your choices, 0 of 3 published cells agree.

    No single change fits much better.

    Changes tried: 14
    Combinations tried: only the simplest 1 of 2. Another may fit better, so raise --limit.

    """

  with_tool(() => {
    write_inputs(records, summary, offered)
    expect run_command("{suggest_command} --limit 1") == CommandResult { exit_code: 1, stdout }
  })
}

test "suggest shows the best five, and counts the rest" with scenarios {
  records = """
    Program,grant,note,part
    Arts,G1,first,1
    Arts,G1,,2
    Arts,G2,first,1
    Sport,G3,first,1
    Sport,G3,amended,2
    Sport,G4,first,1
    """

  summary = "Program,Grants\nArts,2\nSport,2\n"
  offered = `{"table": {"rows": ["Program"]}, "always": ["count_records"], "choices": {}}`
  stdout = """
    With your choices, 0 of 2 published cells agree.

    Suggestion 1: 2 of 2 agree
      Count the records.
      New: Leave out records whose part is "2".

    Suggestion 2: 2 of 2 agree
      Count the records.
      New: Keep only records whose note is "first".

    Suggestion 3: 2 of 2 agree
      Count the records.
      New: Use only the earliest record for each grant.

    Suggestion 4: 1 of 2 agree
      Count the records.
      New: Leave out records whose grant is "G2".

    Suggestion 5: 1 of 2 agree
      Count the records.
      New: Leave out records whose grant is "G4".

    And 6 more.

    Changes tried: 24
    Combinations tried: all 1

    """

  with_tool(() => {
    write_inputs(records, summary, offered)
    expect run_command(suggest_command) == CommandResult { exit_code: 0, stdout }
  })
}

test "a suggested sum is paired with the answers that suit it" with scenarios {
  records = """
    Program,paid,awarded_amount,paid_amount,refund,note,Note
    Arts,2021-04-01,"5,000","4,200",200,a,b
    Arts,2022-03-31,"3,000","2,900",,a,c
    Arts,2022-04-01,"7,000","6,100",600,b,c
    Sport,2021-12-01,"9,000","8,449",,b,b
    Sport,2023-03-31,"2,000","1,550",100,a,b
    """

  summary = "Program,2021-22,2022-23\nArts,6.9,5.5\nSport,8.4,1.5\n"
  offered = `{"table": {"rows": ["Program"], "columns": "Year", "years": "Year", `
    + `"unit": "thousands"}, "always": [{"sum": "awarded_amount"}, {"date": "paid"}], `
    + `"choices": {"Which year?": {"calendar": [], `
    + `"fiscal": [{"fiscal_year": {"starts": 4, "named_by": "start"}}]}, `
    + `"Net of refunds?": {"no": [], "yes": [{"subtract": "refund"}]}, `
    + `"Do small grants count?": {`
    + `"no": [{"leave_out": {"column": "paid_amount", "below": 1000}}], "yes": []}}}`
  stdout = """
    With your choices, 0 of 4 published cells agree.

    Suggestion 1: 4 of 4 agree
      Take the year from paid.
      Start each year in April, and name it by its start.
      Subtract refund.
      New: Add up paid_amount.

    Changes tried: 46
    Combinations tried: all 8

    """

  with_tool(() => {
    write_inputs(records, summary, offered)
    expect run_command(suggest_command) == CommandResult { exit_code: 0, stdout }
  })
}

test "suggest has no condition for a column that a tried combination sums" with scenarios {
  records = "Program,amount,refund,code\nArts,100,0,1\nArts,40,5,2\nSport,200,10,1\nSport,40,5,2\n"
  offered = `{"table": {"rows": ["Program"]}, "always": [{"sum": "Amount"}], `
    + `"choices": {"Net of refunds?": {"no": [], "yes": [{"subtract": "refund"}]}}}`
  stdout = """
    With your choices, 0 of 3 published cells agree.

    Suggestion 1: 3 of 3 agree
      Add up Amount.
      New: Leave out records whose code is "2".

    Suggestion 2: 3 of 3 agree
      Add up Amount.
      New: Use only the earliest record for each Program.

    Changes tried: 14
    Combinations tried: all 2

    """

  with_tool(() => {
    write_inputs(records, "Program,Amount\nArts,100\nSport,200\nTotal,300\n", offered)
    expect run_command(suggest_command) == CommandResult { exit_code: 0, stdout }

    // The one combination that's within this limit subtracts nothing, so refund has its six.
    expect run_command("{suggest_command} --limit 1").stdout.contains("Changes tried: 20\n")
  })
}

test "suggest exits with 0 if the choices already fit" with scenarios {
  with_tool(
    () => expect run_command(suggest_command) == CommandResult {
      exit_code: 0,
      stdout: "With your choices, 5 of 5 published cells agree.\n\n"
        + "No single change fits much better.\n\n"
        + "Changes tried: 67\nCombinations tried: all 8\n",
    }
  )
}

test "whatever stops a search stops suggest, in the same words" with scenarios {
  clash = choices_of(which_date + `, "Again?": {"yes": [{"date": "paid"}]}`)
  (name, text): (Str, Text) = each(
    ("choices", clash),
    ("choices", choices_of("")),
    ("choices", choices_of(`"Which date?": {}`)),
    ("totals", totals.replace("53", "many")),
    ("grants", grants.replace("7000", "7k")),
    ("grants", grants.replace("status", "PAID")),
    ("grants", grants + "\nF,Arts"),
    ("grants", ""),
  )

  with_tool(() => {
    write_file(name, text)
    searched = run_command(search_command)
    expect searched.exit_code == 2
    expect run_command(suggest_command) == searched
  })
}

test "a suggested value can't send codes to the terminal" with scenarios {
  with_tool(() => {
    write_inputs(some_canceled.replace("Paid", "\u{1b}[2JPaid"), without_canceled, only_dates)
    ran = run_command(suggest_command)
    expect ran.stdout.contains("[2JPaid") and not ran.stdout.contains("\u{1b}")
  })
}

test "the first suggestion is saved as a recipe, which remembers its files" with scenarios {
  stdout = """
    Recipe
      Always
        Add up amount.
        Take the year from paid.
        Leave out records whose status is "Canceled".

    Figures from the records
      Program  2022    2023
      Arts      100      70
      Sport     200     150
      Total     300     220

    Published cells that agree: 6 of 6

    """

  with_tool(() => {
    write_inputs(some_canceled, without_canceled, only_dates)
    expect run_command("{suggest_command} --out recipe")
      == CommandResult { exit_code: 0, stdout: canceled_suggestions }
    expect run_command("rerun grants totals recipe") == CommandResult { exit_code: 0, stdout }
    write_file("revised", some_canceled.replace("200", "201"))
    expect run_command("rerun revised totals recipe").stdout.starts_with("These aren't the records")
    write_file("revised", without_canceled.replace("200", "201"))
    expect run_command("rerun grants revised recipe").stdout.starts_with("This isn't the table")
  })
}

test "a suggestion keeps the order of dates, and can leave out blanks" with scenarios {
  records = " Batch ,program,awarded,paid\n ,Arts,31/03/2021,31/03/2022\n7,Arts,,01/04/2022"
  offered =
    `{"dates": "day_first", ` + only_dates[1..].replace(`{"sum": "amount"}`, `"count_records"`)
  with_tool(() => {
    write_inputs(records, "Program,2022\nArts,1", offered)
    expect run_command("{suggest_command} --out found").stdout
      .contains("  New: Leave out records whose Batch is \"\".\n\nSuggestion 2")
    expect run_command("rerun grants totals found").exit_code == 0
  })
}

test "with no suggestion, nothing is written" with scenarios {
  with_tool(() => {
    before = read_file("recipe")
    expect run_command("{suggest_command} --out recipe").stdout.contains("No single change")
    expect run_command("{suggest_command} --out found").exit_code == 0
    expect read_file("recipe") == before and read_file("found") is none
  })
}

test "a suggestion never overwrites an input" with scenarios {
  with_tool(() => {
    write_inputs(some_canceled, without_canceled, only_dates)
    for name in ["grants", "totals", "choices"] {
      before = read_file(name)
      expect run_command("{suggest_command} --out ./{name}")
        == refused("the recipe would overwrite {name}")
      expect read_file(name) == before
    }
  })
}

test "whatever fails, the recipe is the old one or the suggested one" with scenarios {
  with_tool(() => {
    write_inputs(some_canceled, without_canceled, only_dates)
    check_all_or_nothing("{suggest_command} --out recipe")
  })
}

test "the demo's missing question is suggested, as README.md shows" with scenarios {
  stdout = """
    With your choices, 8 of 13 published cells agree.

    Suggestion 1: 11 of 13 agree
      Add up amount.
      Take the year from payment_date.
      Start each year in April, and name it by its start.
      New: Leave out records whose status is "Canceled".

    Changes tried: 43
    Combinations tried: all 8

    """

  with_tool(() => {
    write_file("grants", demo_grants)
    write_file("totals", demo_table)
    write_file("choices", demo_fewer_choices)
    expect run_command(suggest_command) == CommandResult { exit_code: 1, stdout }
  })
}

fn write_rerun(records: Str, summary: Str, recipe: Str) {
  write_file("grants", records)
  write_file("totals", summary)
  write_file("recipe", recipe)
}

fn list_cell(name: Str) -> CommandResult {
  run_command("rerun grants totals recipe --cell '{name}'")
}

fn listed(lines: [Text]) -> CommandResult {
  CommandResult { exit_code: 0, stdout: lines.join("\n") + "\n" }
}

fn not_listed(name: Str, reason: Str) -> CommandResult {
  refused("can't list \"{name}\": {reason}")
}

test "--cell prints the records that the recipe counts in a cell" with scenarios {
  lines: List<Text> = [
    `id,program,recipient,paid,amount,status`,
    `G1,Arts,Town Hall,2021-03-31,900,Paid`,
    `G2,Arts,"Lee, Ray & Co",2021-04-01,"1,250.50",Paid`,
    `G3,Sport,Rovers,2022-04-01,"2,000",Paid`,
    `G4,Arts,Town Hall,2021-09-09,700,Canceled`,
    `G5,ARTS,"The ""Old"" Mill",2022-03-31,(50),Paid`,
    `G6,Music,Choir,2022-06-01,300,Paid`,
    `G7,Arts,Gallery,2022-12-01,$480,Paid`,
    `G8,Arts,Gallery,2021-06-01,,Open`,
    `G9,Sport,Rovers,2023-03-31,620,Paid`,
    `G10,Sport,Rovers,,75,Open`,
  ]

  summary = "Program,2021-22,2022-23\nArts,1.2,0.5\nSport,0.0,2.0\nTotal,1.2,2.5\n"
  recipe = "\{{layout}, "
    + `"always": [{"sum": "amount"}, {"date": "paid"}, `
    + `{"fiscal_year": {"starts": 4, "named_by": "start"}}], `
    + `"answers": [{"question": "Do canceled grants count?", "answer": "no", `
    + `"rules": [{"leave_out": {"column": "status", "is": ["canceled"]}}]}]}`
  with_tool(() => {
    write_rerun(lines.join("\n") + "\n", summary, recipe)
    expect list_cell("Arts / 2021-22") == listed([lines[0], lines[2], lines[5], lines[8]])
    expect list_cell(" total / 2022-23 ") == listed([lines[0], lines[3], lines[7], lines[9]])
    expect list_cell("Sport / 2021-22") == listed([lines[0]])
    for name in ["Music / 2022-23", "Arts", ""] {
      expect list_cell(name)
        == not_listed(name, `no cell has that name. The first is "Arts / 2021-22"`)
    }
  })
}

test "a cell's list follows once_per, relabel and others_under" with scenarios {
  records = "grant,region,program,note\r\nA,South,Arts,first\r\nB,North,Music,first\r\n"
    + "C,North,Arts,first\r\nA,North,Sport,amended\r\n,North,Sport,no id\r\n\r\n"
    + "D,North,Dance,first\r\n,North,Sport,no id\r\nB,North,Music,amended\r\nE,South,Sport,first\r\n"
  summary =
    "Region,Program,Grants\nNorth,Arts,2\nNorth,Other,3\nSouth,Sport,1\nSouth,Other,1\nTotal,,7\n"
  recipe = `{"table": {`
    + by_region
    + `}, "always": ["count_records", {"once_per": "grant"}, `
    + `{"relabel": {"heading": "Program", "from": ["Dance"], "to": "Arts"}}, `
    + "{other_programs}]}"
  with_tool(() => {
    write_rerun(records, summary, recipe)
    expect list_cell("North / Other") == listed([
      "grant,region,program,note",
      "B,North,Music,first",
      ",North,Sport,no id",
      ",North,Sport,no id",
    ])
    expect list_cell("Total / Total").stdout.lines().size == 1 + 7
  })
}

test "the notice that a file has changed stays out of a cell's list" with scenarios {
  records = "program,amount\nArts,100\nSport,50\nMusic,5\n"
  recipe = `{"table": {"rows": ["Program"]}, `
    + `"always": [{"sum": "amount"}, {"totals_include_unlisted": "Program"}], `
    + `"found_with": {"records_sha256": "`
    + "0".repeat(64)
    + `", `
    + `"table_sha256": "886b071567d53bea4eb8c13ff40d00cbaa23c83924a5525148749692a43d4d61"}}`
  stderr = "These aren't the records that the recipe was found with, so the figures may differ.\n"
  with_tool(() => {
    write_rerun(records, "Program,Amount\nArts,100\nSport,45\nTotal,150\n", recipe)
    expect list_cell("Total") == CommandResult { exit_code: 0, stdout: records, stderr }
    write_file("totals", "Program,Amount\nTotal,150\n")
    expect list_cell("Total").stderr
      == "{stderr}This isn't the table that the recipe was found with.\n"
  })
}

test "a name that fits several cells is refused" with scenarios {
  recipe = `{"table": {` + by_region + `}, "always": ["count_records"]}`
  with_tool(() => {
    write_rerun(nested_grants, "Region,Program,Grants\nA / B,C,1\nA,b / c,1\nA,B,0\n", recipe)
    expect list_cell("A / B / C") == not_listed("A / B / C", "2 cells have that name")
    expect list_cell("A / B") == listed(["region,program,amount"])
  })
}

test "a label with a line break is found as it's typed, or as the report writes it" with scenarios {
  records = "program\n\"Arts and\nculture\"\n"
  recipe = `{"table": {"rows": ["Program"]}, "always": ["count_records"]}`
  with_tool(() => {
    write_rerun(records, "Program,Grants\n\"Arts and\nculture\",2\n", recipe)
    written = "Arts and\u{fffd}culture"
    expect run_command("rerun grants totals recipe").stdout.contains("Difference\n  {written}  ")
    expect list_cell(each(written, "\tarts and\nculture\n"))
      == CommandResult { exit_code: 0, stdout: records }
  })
}

const is_withheld = "it's withheld, and its records would give its figure away"
const is_revealing = "it's a total whose records could give away a withheld cell"

test "a withheld cell isn't listed, and nor is a total over it, even one that agrees"
    with scenarios {
  with_tool(() => {
    expect list_cell("Sport / 2021") == not_listed("Sport / 2021", is_withheld)
    expect list_cell("Sport / Total") == not_listed("Sport / Total", is_revealing)
    expect list_cell("Arts / Total").stdout.lines().size == 1 + 3
  })
}

test "a total that leaves out a withheld cell is listed without its records" with scenarios {
  fiscal = `{"fiscal_year": {"starts": 4, "named_by": "start"}}`
  with_tool(() => {
    write_file(
      "recipe",
      recipe_of(`{"sum": "amount"}, {"date": "paid"}, "totals_leave_out_withheld", ` + fiscal),
    )
    expect list_cell("Sport / Total") == listed([
      "id,program,awarded,paid,amount,status", "E,Sport,2022-01-01,2022-12-01,52500,open",
    ])
    expect list_cell("Sport / 2021") == not_listed("Sport / 2021", is_withheld)
  })
}

test "whatever stops a rerun stops --cell, even in another cell's records" with scenarios {
  (name, text): (Str, Text) = each(
    ("recipe", recipe_of(`{"date": "paid"}`)),
    ("recipe", "\{"),
    ("totals", totals.replace("53", "many")),
    ("grants", grants.replace("7000", "7k")),
    ("grants", grants + "\nF,Arts"),
    ("grants", ""),
  )

  with_tool(() => {
    write_file(name, text)
    stopped = run_command("rerun grants totals recipe")
    expect stopped.exit_code == 2
    expect list_cell("Arts / 2021")
      == not_listed("Arts / 2021", stopped.stderr.trim_prefix("reconcile: ").trim_end())
    expect run_command("rerun gone totals recipe --cell Total")
      == not_listed("Total", "gone: no such file or folder")
  })
}

test "the demo's cell is listed, and its total refused, as README.md shows" with scenarios {
  with_tool(() => {
    write_file("grants", demo_grants)
    write_file("totals", demo_table)
    write_file("choices", demo_choices)
    expect run_command("search grants totals choices --out recipe").exit_code == 1
    expect list_cell("Sport / 2023") == listed([
      "grant_id,program,award_date,payment_date,amount,status",
      "G136,Sport,2022-11-09,2023-05-16,236935.47,Active",
      "G141,Sport,2023-09-25,2023-11-29,233867.21,Active",
      "G142,Sport,2023-11-09,2024-01-16,48945.26,Active",
    ])
    expect list_cell("Total / 2021") == not_listed("Total / 2021", is_revealing)
  })
}

const by_program = `"rows": ["Program"]`

const bracketed_grants = "program,amount\nArts,10\nArts,(1)\nSport,(12)\nYouth,558\n"
const footnoted = "Program,Amount\nArts,9\nSport,(12)\nYouth,(1)\n"

test "a footnote mark in place of a figure stops every command" with scenarios {
  message = `totals: line 4: "(1)" may be a footnote mark, so list it under "withheld", `
    + "or write it with a minus sign"
  with_tool(() => {
    expect search_on(bracketed_grants, footnoted, by_program) == refused(message)
    expect read_file("found") is none
    expect run_command(suggest_command) == refused(message)
    write_file("recipe", `{"table": {"rows": ["Program"]}, "always": [{"sum": "amount"}]}`)
    expect run_command("rerun grants totals recipe") == refused(message)
    expect list_cell("Youth") == not_listed("Youth", message)
  })
}

test "a footnote mark can be listed as withheld, and other brackets stay negative" with scenarios {
  stdout = """
    Recipe
      Always
        Add up amount.

    Figures from the records
      Program    Amount
      Arts            9
      Sport         -12
      Youth    withheld

    Published cells that agree: 2 of 2
    Withheld cells, which weren't compared: 1

    """

  with_tool(() => {
    expect search_on(bracketed_grants, footnoted, by_program + `, "withheld": ["(1)"]`)
      == CommandResult { exit_code: 0, stdout: stdout + tried_one }
  })
}

const without_youth = "Program,Amount\nArts,100\nSport,200\nYouth,x\nTotal,300\n"

fn summing(column: Str) -> Text {
  "\{\"table\": \{{by_program}}, \"always\": [\{\"sum\": \"{column}\"}], \"choices\": \{}}"
}

test "no suggestion names a withheld grant's person or amount" with scenarios {
  records = """
    program,name,awarded,paid
    Arts,Al Ray,100,100
    Sport,Bo Lee,200,200
    Youth,Jo Bloggs,558,558
    """

  stdout = """
    With your choices, 2 of 3 published cells agree.

    Suggestion 1: 3 of 3 agree
      Add up paid.
      New: Leave out records whose program is "Youth".

    Changes tried: 26
    Combinations tried: all 1

    """

  with_tool(() => {
    write_inputs(records, without_youth, summing("paid"))
    expect run_command(suggest_command) == CommandResult { exit_code: 0, stdout }
  })
}

test "a value isn't secret if a cell's list has it, but a record in no cell is no excuse"
    with scenarios {
  records = """
    program,name,status,amount
    Arts,Al Ray,Paid,100
    Arts,Cy Fox,Canceled,30
    Sport,Bo Lee,Paid,200
    Youth,Di Low,Paid,40
    Youth,Jo Bloggs,Canceled,558
    Youth,Jo Bloggs,Paid,30
    Music,Jo Bloggs,Paid,9
    """

  stdout = """
    With your choices, 1 of 3 published cells agree.

    Suggestion 1: 3 of 3 agree
      Add up amount.
      New: Leave out records whose status is "Canceled".

    Suggestion 2: 2 of 3 agree
      Add up amount.
      New: Use only the earliest record for each program.

    Suggestion 3: 2 of 3 agree
      Add up amount.
      New: Leave out records whose name is "Cy Fox".

    Changes tried: 26
    Combinations tried: all 1

    """

  with_tool(() => {
    write_inputs(records, without_youth.replace("300", "370"), summing("amount"))
    expect run_command(suggest_command) == CommandResult { exit_code: 0, stdout }
  })
}

test "nor is a secret value saved" with scenarios {
  records = "name,program,paid\nAl Ray,Arts,100\nBo Lee,Sport,200\nJo Bloggs,Youth,558\n"
  with_tool(() => {
    write_inputs(records, without_youth, summing("paid"))
    expect run_command("{suggest_command} --out found").exit_code == 0
    expect read_file("found") is some(saved)
      and saved.contains("Youth")
      and not saved.contains("Jo")
  })
}

test "Turkish capitals match the table's labels, and name its cells" with scenarios {
  records = """
    program,durum,amount
    EĞİTİM,Ödendi,558
    TARIM,Ödendi,40
    Eğitim,İPTAL,7
    tarım,Ödendi,2
    """

  summary = "Program,Amount\nEğitim,558\nTarım,42\nTotal,600\n"
  rules = [`{"leave_out": {"column": "durum", "is": ["iptal"]}}`]
  stdout = """
    Recipe
      Always
        Add up amount.
        Leave out records whose durum is "iptal".

    Figures from the records
      Program  Amount
      Eğitim      558
      Tarım        42
      Total       600

    Published cells that agree: 3 of 3

    """

  with_tool(() => {
    expect search_on(records, summary, by_program, rules)
      == CommandResult { exit_code: 0, stdout: stdout + tried_one }
    expect run_command("rerun grants totals found --cell EĞİTİM")
      == listed(["program,durum,amount", "EĞİTİM,Ödendi,558"])
  })
}

// The last is İ, typed as two characters.
const forms_of_i: List<Text> = ["i", "I", "İ", "ı", "I\u{307}"]

// Writes an i for each #, in any of its forms.
fn respelled(text: Str, edit rng: random.Rng) -> Text {
  var spelled = ""
  for char in text.chars {
    if char == '#' {
      spelled.add(forms_of_i[rng.below(forms_of_i.size)])
    } else {
      spelled.push_char(char)
    }
  }

  spelled
}

fn with_plain_i(ran: CommandResult) -> CommandResult {
  stdout = ran.stdout.replace("I\u{307}", "i").replace("İ", "i").replace("ı", "i").replace("I", "i")
  CommandResult { ..ran, stdout }
}

// These have a # in each kind of name whose case doesn't matter. Ids do depend on it, so the grant
// that the total omits comes first, where no `once_per` can drop it.
const any_i_grants = """
  b#r#m,c#ns,#l,m#ktar,#ade,hal#,not#,not#
  Sağl#k,h#be,#zm#r,8,0,g#zl#,,
  Eğ#t#m,h#be,#zm#r,100,1,b#tt#,,
  Eğ#t#m,h#be,#zm#r,20,0,#ptal,,
  Müz#k,h#be,#zm#r,30,0,b#tt#,,
  Tar#m,h#be,#zm#r,40,0,b#tt#,,
  Tar#m,h#be,#zm#r,5,0,bekl#yor,,
  B#l#m,h#be,#zm#r,6,0,b#tt#,,
  B#l#m,h#be,#zm#r,7,0,b#tt#,,
  """

const any_i_table =
  "Da#re,H#be\nEğ#t#m,129\nTar#m,40\nSağl#k,g#zl#\nF#lm,h#ç\nD#ğer,13\nHeps#,182\n"

const any_i_choices = `{"table": {"rows": ["Da#re"], "columns": "C#ns", `
  + `"whole_table": {"#l": "#zm#r"}, "total": ["Heps#"], "withheld": ["g#zl#"], "zero": ["h#ç"]}, `
  + `"always": [{"sum": "m#ktar"}, {"subtract": "#ade"}, `
  + `{"group": {"heading": "Da#re", "by": "b#r#m"}}, `
  + `{"relabel": {"heading": "Da#re", "from": ["Müz#k"], "to": "Eğ#t#m"}}, `
  + `{"others_under": {"heading": "Da#re", "label": "D#ğer"}}, `
  + `{"totals_include_unlisted": "C#ns"}, {"leave_out": {"column": "hal#", "is": ["#ptal"]}}, `
  + `{"leave_out": {"column": "hal#", "is": ["bekl#yor"]}}], "choices": {}}`

test "every command does the same, however each i of each name is written" (seed: u64)
    with scenarios {
  var rng = random.new(seed)
  commands = [
    search_command,
    suggest_command,
    "rerun grants totals found --cell 'Eğ#t#m / H#be / #zm#r'",
  ]
  with_tool(() => {
    plain = [any_i_grants, any_i_table, any_i_choices].map(text => text.replace("#", "i"))
    write_inputs(plain[0], plain[1], plain[2])
    expected = commands.map(command => with_plain_i(run_command(command.replace("#", "i"))))
    expect expected.map(ran => ran.exit_code) == [1, 0, 0]
    write_inputs(
      respelled(any_i_grants, edit rng),
      respelled(any_i_table, edit rng),
      respelled(any_i_choices, edit rng),
    )
    expect commands.map(command => with_plain_i(run_command(respelled(command, edit rng))))
      == expected
  })
}

test "a figure that may have lost a zero is judged as it's written, with a warning" with scenarios {
  records = "program,amount\nArts,12400000\nSport,3100000\nYouth,558\n"
  summary = "Program,Amount\nArts,12\nSport,3.1\nYouth,x\n"
  stdout = """
    Recipe
      Always
        Add up amount.

    Figures from the records, in millions
      Program    Amount
      Arts           12
      Sport         3.1
      Youth    withheld

    Published cells that agree: 2 of 2
    Withheld cells, which weren't compared: 1
    {mixed_decimals}

    """

  with_tool(() => {
    expect search_on(records, summary, by_program + `, "unit": "millions"`)
      == CommandResult { exit_code: 0, stdout: stdout + tried_one }
    expect run_command("rerun grants totals found") == CommandResult { exit_code: 0, stdout }
    expect not run_command(suggest_command).stdout.contains("decimals")
    expect run_command("rerun grants totals found --cell Arts")
      == listed(["program,amount", "Arts,12400000"])
  })
}
