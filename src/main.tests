// These tests run the real main on a simulated machine.
import random
import server/scenarios { CommandResult, check_all_or_nothing, read_file, run_command, write_file }
import ./commands/fixtures {
  Files, as_revealing, list_cell, listed, mixed_decimals, not_listed, refused, search_command,
  suggest_command, tried_one,
}

// Runs the scene on a simulated machine that has main installed, and just these files.
pub fn with_files(given: Files, scene: fn()) {
  var files: List<(Str, [u8])> = [("grants", given.grants), ("totals", given.totals)]
  if given.choices is some(text) { files.push(("choices", text)) }
  if given.recipe is some(text) { files.push(("recipe", text)) }
  scenarios.run(main, autostart: false, files: files, scene)
}

const grants = """
  id,program,awarded,paid,amount,status
  A,Arts,2021-02-01,2021-05-01,"$1,200,449.99",open
  B,Arts,2021-11-01,2022-04-01,300000,open
  C,Arts,2022-05-01,2022-06-01,40000,canceled
  D,Sport,2021-06-01,2022-03-31,7000,open
  E,Sport,2022-01-01,2022-12-01,52500,open
  """

const totals = """
  Program,2021,2022,Total
  Arts,"1,200.4",340.0,"1,540"
  Sport,x,53,60
  """

const layout =
  `"table": {"rows": ["Program"], "columns": "Year", "years": "Year", "unit": "thousands"}`

fn recipe_of(rules: Str) -> Text { "\{{layout}, \"always\": [{rules}]}" }

fn choices_of(questions: Str) -> Text {
  "\{{layout}, \"always\": [\{\"sum\": \"amount\"}], \"choices\": \{{questions}}}"
}

const which_date = `"Which date?": {"award": [{"date": "awarded"}], "payment": [{"date": "paid"}]}`

const which_year = `"Which year?": {`
  + `"from July": [{"fiscal_year": {"starts": 7, "named_by": "start"}}],`
  + `"from April": [{"fiscal_year": {"starts": 4, "named_by": "start"}}],`
  + `"from January": [{"fiscal_year": {"starts": 1, "named_by": "end"}}],`
  + `"calendar": []}`

fn with_tool(scene: fn()) {
  by_payment = recipe_of(`{"sum": "amount"}, {"date": "paid"}`)
  offered = choices_of("{which_date}, {which_year}")
  files: List<(Str, [u8])> = [
    ("grants", grants),
    ("totals", totals),
    ("recipe", by_payment),
    ("choices", offered),
  ]
  scenarios.run(main, autostart: false, files: files, scene)
}

test "a marker that's both withheld and zero is refused by both commands" with scenarios {
  clash = `"withheld": ["x"], "zero": ["X"], "unit"`
  message = `"X" is listed under both "withheld" and "zero"`
  with_tool(() => {
    write_file("choices", choices_of(which_date).replace(`"unit"`, clash))
    expect run_command(search_command) == refused("choices: {message}")
    expect read_file("found") is none
    write_file("recipe", recipe_of(`{"sum": "amount"}, {"date": "paid"}`).replace(`"unit"`, clash))
    expect run_command("rerun grants totals recipe") == refused("recipe: {message}")
  })
}

// Runs a search on these files. `rules` are the ones that always apply, besides adding up amounts.
fn search_on(
  records: Str,
  summary: Str,
  headings: Str,
  rules: [Str] = [],
  questions: Str = "",
) -> CommandResult {
  always = `{"sum": "amount"}` + rules.map(rule => ", {rule}").join("")
  write_file("grants", records)
  write_file("totals", summary)
  write_file(
    "choices",
    "\{\"table\": \{{headings}}, \"always\": [{always}], \"choices\": \{{questions}}}",
  )
  run_command(search_command)
}

const demo_grants: [u8] = embed "../demo/grants.csv"
const demo_table: [u8] = embed "../demo/table.csv"
const demo_choices: [u8] = embed "../demo/choices.json"
const demo_fewer_choices: [u8] = embed "../demo/fewer_choices.json"
const demo_report: [u8] = embed "../demo/report.txt"

// The demo's table was made by payment date and fiscal year, without canceled grants, and with
// 18,000 for Sport in 2023 that isn't in the records.
test "the demo prints its report" with scenarios {
  with_tool(() => {
    write_file("grants", demo_grants)
    write_file("totals", demo_table)
    write_file("choices", demo_choices)
    expect run_command(search_command)
      == CommandResult { exit_code: 1, stdout: demo_report.utf8_lossy() }
  })
}

fn write_inputs(records: Str, summary: Str, offered: Str) {
  write_file("grants", records)
  write_file("totals", summary)
  write_file("choices", offered)
}

test "the demo's missing question is suggested, as README.md shows" with scenarios {
  stdout = """
    With your choices, 8 of 13 published cells agree.

    Suggestion 1: 11 of 13 agree
      Add up amount.
      Take the year from payment_date.
      Start each year in April, and name it by its start.
      New: Leave out records whose status is "Canceled".

    Changes tried: 43
    Combinations tried: all 8

    """

  with_tool(() => {
    write_file("grants", demo_grants)
    write_file("totals", demo_table)
    write_file("choices", demo_fewer_choices)
    expect run_command(suggest_command) == CommandResult { exit_code: 1, stdout }
  })
}

test "the demo's cell is listed, and its total refused, as README.md shows" with scenarios {
  with_tool(() => {
    write_file("grants", demo_grants)
    write_file("totals", demo_table)
    write_file("choices", demo_choices)
    expect run_command("search grants totals choices --out recipe").exit_code == 1
    expect list_cell("Sport / 2023") == listed([
      "grant_id,program,award_date,payment_date,amount,status",
      "G136,Sport,2022-11-09,2023-05-16,236935.47,Active",
      "G141,Sport,2023-09-25,2023-11-29,233867.21,Active",
      "G142,Sport,2023-11-09,2024-01-16,48945.26,Active",
    ])
    expect list_cell("Total / 2021") == not_listed("Total / 2021", as_revealing)
  })
}

const by_program = `"rows": ["Program"]`

const bracketed_grants = "program,amount\nArts,10\nArts,(1)\nSport,(12)\nYouth,558\n"
const footnoted = "Program,Amount\nArts,9\nSport,(12)\nYouth,(1)\n"

test "a footnote mark in place of a figure stops every command" with scenarios {
  message = `totals: line 4: "(1)" may be a footnote mark, so list it under "withheld", `
    + "or write it with a minus sign"
  with_tool(() => {
    expect search_on(bracketed_grants, footnoted, by_program) == refused(message)
    expect read_file("found") is none
    expect run_command(suggest_command) == refused(message)
    write_file("recipe", `{"table": {"rows": ["Program"]}, "always": [{"sum": "amount"}]}`)
    expect run_command("rerun grants totals recipe") == refused(message)
    expect list_cell("Youth") == not_listed("Youth", message)
  })
}

test "a footnote mark can be listed as withheld, and other brackets stay negative" with scenarios {
  stdout = """
    Recipe
      Always
        Add up amount.

    Figures from the records
      Program    Amount
      Arts            9
      Sport         -12
      Youth    withheld

    Published cells that agree: 2 of 2
    Withheld cells, which weren't compared: 1

    """

  with_tool(() => {
    expect search_on(bracketed_grants, footnoted, by_program + `, "withheld": ["(1)"]`)
      == CommandResult { exit_code: 0, stdout: stdout + tried_one }
  })
}

test "Turkish capitals match the table's labels, and name its cells" with scenarios {
  records = """
    program,durum,amount
    EĞİTİM,Ödendi,558
    TARIM,Ödendi,40
    Eğitim,İPTAL,7
    tarım,Ödendi,2
    """

  summary = "Program,Amount\nEğitim,558\nTarım,42\nTotal,600\n"
  rules = [`{"leave_out": {"column": "durum", "is": ["iptal"]}}`]
  stdout = """
    Recipe
      Always
        Add up amount.
        Leave out records whose durum is "iptal".

    Figures from the records
      Program  Amount
      Eğitim      558
      Tarım        42
      Total       600

    Published cells that agree: 3 of 3

    """

  with_tool(() => {
    expect search_on(records, summary, by_program, rules)
      == CommandResult { exit_code: 0, stdout: stdout + tried_one }
    expect run_command("rerun grants totals found --cell EĞİTİM")
      == listed(["program,durum,amount", "EĞİTİM,Ödendi,558"])
  })
}

// The last is İ, typed as two characters.
const forms_of_i: List<Text> = ["i", "I", "İ", "ı", "I\u{307}"]

// Writes an i for each #, in any of its forms.
fn respelled(text: Str, edit rng: random.Rng) -> Text {
  var spelled = ""
  for char in text.chars {
    if char == '#' {
      spelled.add(forms_of_i[rng.below(forms_of_i.size)])
    } else {
      spelled.push_char(char)
    }
  }

  spelled
}

fn with_plain_i(ran: CommandResult) -> CommandResult {
  stdout = ran.stdout.replace("I\u{307}", "i").replace("İ", "i").replace("ı", "i").replace("I", "i")
  CommandResult { ..ran, stdout }
}

// These have a # in each kind of name whose case doesn't matter. Ids do depend on it, so the grant
// that the total omits comes first, where no `once_per` can drop it.
const any_i_grants = """
  b#r#m,c#ns,#l,m#ktar,#ade,hal#,not#,not#
  Sağl#k,h#be,#zm#r,8,0,g#zl#,,
  Eğ#t#m,h#be,#zm#r,100,1,b#tt#,,
  Eğ#t#m,h#be,#zm#r,20,0,#ptal,,
  Müz#k,h#be,#zm#r,30,0,b#tt#,,
  Tar#m,h#be,#zm#r,40,0,b#tt#,,
  Tar#m,h#be,#zm#r,5,0,bekl#yor,,
  B#l#m,h#be,#zm#r,6,0,b#tt#,,
  B#l#m,h#be,#zm#r,7,0,b#tt#,,
  """

const any_i_table =
  "Da#re,H#be\nEğ#t#m,129\nTar#m,40\nSağl#k,g#zl#\nF#lm,h#ç\nD#ğer,13\nHeps#,182\n"

const any_i_choices = `{"table": {"rows": ["Da#re"], "columns": "C#ns", `
  + `"whole_table": {"#l": "#zm#r"}, "total": ["Heps#"], "withheld": ["g#zl#"], "zero": ["h#ç"]}, `
  + `"always": [{"sum": "m#ktar"}, {"subtract": "#ade"}, `
  + `{"group": {"heading": "Da#re", "by": "b#r#m"}}, `
  + `{"relabel": {"heading": "Da#re", "from": ["Müz#k"], "to": "Eğ#t#m"}}, `
  + `{"others_under": {"heading": "Da#re", "label": "D#ğer"}}, `
  + `{"totals_include_unlisted": "C#ns"}, {"leave_out": {"column": "hal#", "is": ["#ptal"]}}, `
  + `{"leave_out": {"column": "hal#", "is": ["bekl#yor"]}}], "choices": {}}`

test "every command does the same, however each i of each name is written" (seed: u64)
    with scenarios {
  var rng = random.new(seed)
  commands = [
    search_command,
    suggest_command,
    "rerun grants totals found --cell 'Eğ#t#m / H#be / #zm#r'",
  ]
  with_tool(() => {
    plain = [any_i_grants, any_i_table, any_i_choices].map(text => text.replace("#", "i"))
    write_inputs(plain[0], plain[1], plain[2])
    expected = commands.map(command => with_plain_i(run_command(command.replace("#", "i"))))
    expect expected.map(ran => ran.exit_code) == [1, 0, 0]
    write_inputs(
      respelled(any_i_grants, edit rng),
      respelled(any_i_table, edit rng),
      respelled(any_i_choices, edit rng),
    )
    expect commands.map(command => with_plain_i(run_command(respelled(command, edit rng))))
      == expected
  })
}

test "a figure that may have lost a zero is judged as it's written, with a warning" with scenarios {
  records = "program,amount\nArts,12400000\nSport,3100000\nYouth,558\n"
  summary = "Program,Amount\nArts,12\nSport,3.1\nYouth,x\n"
  stdout = """
    Recipe
      Always
        Add up amount.

    Figures from the records, in millions
      Program    Amount
      Arts           12
      Sport         3.1
      Youth    withheld

    Published cells that agree: 2 of 2
    Withheld cells, which weren't compared: 1
    {mixed_decimals}

    """

  with_tool(() => {
    expect search_on(records, summary, by_program + `, "unit": "millions"`)
      == CommandResult { exit_code: 0, stdout: stdout + tried_one }
    expect run_command("rerun grants totals found") == CommandResult { exit_code: 0, stdout }
    expect not run_command(suggest_command).stdout.contains("decimals")
    expect run_command("rerun grants totals found --cell Arts")
      == listed(["program,amount", "Arts,12400000"])
  })
}
