// Runs the real main on a simulated machine. The tests here use several commands on the same files,
// and those of one command are in commands/.
import random
import server/scenarios { CommandResult, read_file, run_command, write_file }
import ./commands/fixtures {
  Files, amount_by_program, as_revealing, list_cell, listed, mixed_decimals, not_listed, refused,
  rerun_command, sample, search_command, suggest_command, tried_one,
}

// Runs the scene on a simulated machine that has main installed, and just these files.
pub fn with_files(given: Files, scene: fn()) {
  var files: List<(Str, [u8])> = [("grants", given.grants), ("totals", given.totals)]
  if given.choices is some(text) { files.push(("choices", text)) }
  if given.recipe is some(text) { files.push(("recipe", text)) }
  scenarios.run(main, autostart: false, files: files, scene)
}

// The examples in README.md.

const demo_grants: [u8] = embed "../demo/grants.csv"
const demo_table: [u8] = embed "../demo/table.csv"
const demo_choices: [u8] = embed "../demo/choices.json"
const demo_fewer_choices: [u8] = embed "../demo/fewer_choices.json"
const demo_report: [u8] = embed "../demo/report.txt"

// The demo's table was made by payment date and fiscal year, without canceled grants, and with
// 18,000 for Sport in 2023 that isn't in the records.
const demo = Files {
  grants: demo_grants.utf8_lossy(),
  totals: demo_table.utf8_lossy(),
  choices: demo_choices.utf8_lossy(),
}

test "the demo prints its report" with scenarios {
  with_files(demo, () => {
    expect run_command(search_command)
      == CommandResult { exit_code: 1, stdout: demo_report.utf8_lossy() }
  })
}

test "the demo's missing question is suggested, as README.md shows" with scenarios {
  stdout = """
    With your choices, 8 of 13 published cells agree.

    Suggestion 1: 11 of 13 agree
      Add up amount.
      Take the year from payment_date.
      Start each year in April, and name it by its start.
      New: Leave out records whose status is "Canceled".

    Changes tried: 43
    Combinations tried: all 8

    """

  with_files(Files { ..demo, choices: demo_fewer_choices.utf8_lossy() }, () => {
    expect run_command(suggest_command) == CommandResult { exit_code: 1, stdout }
  })
}

test "the demo's cell is listed, and its total refused, as README.md shows" with scenarios {
  with_files(demo, () => {
    expect run_command("search grants totals choices --out recipe").exit_code == 1
    expect list_cell("Sport / 2023") == listed([
      "grant_id,program,award_date,payment_date,amount,status",
      "G136,Sport,2022-11-09,2023-05-16,236935.47,Active",
      "G141,Sport,2023-09-25,2023-11-29,233867.21,Active",
      "G142,Sport,2023-11-09,2024-01-16,48945.26,Active",
    ])
    expect list_cell("Total / 2021") == not_listed("Total / 2021", as_revealing)
  })
}

// Markers and figures in the table.

test "a marker that's both withheld and zero stops a search and a rerun" with scenarios {
  choices = `
    {"table": {"rows": ["Program"], "columns": "Year", "withheld": ["x"], "zero": ["X"]},
     "always": [{"sum": "amount"}],
     "choices": {}}
    `

  recipe = `
    {"table": {"rows": ["Program"], "columns": "Year", "withheld": ["x"], "zero": ["X"]},
     "always": [{"sum": "amount"}]}
    `

  message = `"X" is listed under both "withheld" and "zero"`
  with_files(Files { ..sample, choices, recipe }, () => {
    expect run_command(search_command) == refused("choices: {message}")
    expect read_file("found") is none
    expect run_command(rerun_command) == refused("recipe: {message}")
  })
}

const footnoted = Files {
  grants: "program,amount\nArts,10\nArts,(1)\nSport,(12)\nYouth,558\n",
  totals: "Program,Amount\nArts,9\nSport,(12)\nYouth,(1)\n",
  choices: amount_by_program,
  recipe: `{"table": {"rows": ["Program"]}, "always": [{"sum": "amount"}]}`,
}

test "a footnote mark in place of a figure stops every command" with scenarios {
  message = `totals: line 4: "(1)" may be a footnote mark, so list it under "withheld", `
    + "or write it with a minus sign"
  with_files(footnoted, () => {
    expect run_command(search_command) == refused(message)
    expect read_file("found") is none
    expect run_command(suggest_command) == refused(message)
    expect run_command(rerun_command) == refused(message)
    expect list_cell("Youth") == not_listed("Youth", message)
  })
}

test "a footnote mark can be listed as withheld, and other brackets stay negative" with scenarios {
  choices = `
    {"table": {"rows": ["Program"], "withheld": ["(1)"]},
     "always": [{"sum": "amount"}],
     "choices": {}}
    `

  stdout = """
    Recipe
      Always
        Add up amount.

    Figures from the records
      Program    Amount
      Arts            9
      Sport         -12
      Youth    withheld

    Published cells that agree: 2 of 2
    Withheld cells, which weren't compared: 1

    """

  with_files(Files { ..footnoted, choices }, () => {
    expect run_command(search_command) == CommandResult { exit_code: 0, stdout: stdout + tried_one }
  })
}

test "a figure that may have lost a zero is judged as it's written, with a warning" with scenarios {
  files = Files {
    grants: "program,amount\nArts,12400000\nSport,3100000\nYouth,558\n",
    totals: "Program,Amount\nArts,12\nSport,3.1\nYouth,x\n",
    choices: `
      {"table": {"rows": ["Program"], "unit": "millions"},
       "always": [{"sum": "amount"}],
       "choices": {}}
      `,
  }

  stdout = """
    Recipe
      Always
        Add up amount.

    Figures from the records, in millions
      Program    Amount
      Arts           12
      Sport         3.1
      Youth    withheld

    Published cells that agree: 2 of 2
    Withheld cells, which weren't compared: 1
    {mixed_decimals}

    """

  with_files(files, () => {
    expect run_command(search_command) == CommandResult { exit_code: 0, stdout: stdout + tried_one }
    expect run_command("rerun grants totals found") == CommandResult { exit_code: 0, stdout }
    expect not run_command(suggest_command).stdout.contains("decimals")
    expect run_command("rerun grants totals found --cell Arts")
      == listed(["program,amount", "Arts,12400000"])
  })
}

// The forms of the letter i.

test "Turkish capitals match the table's labels, and name its cells" with scenarios {
  files = Files {
    grants: """
      program,durum,amount
      EĞİTİM,Ödendi,558
      TARIM,Ödendi,40
      Eğitim,İPTAL,7
      tarım,Ödendi,2
      """,
    totals: "Program,Amount\nEğitim,558\nTarım,42\nTotal,600\n",
    choices: `
      {"table": {"rows": ["Program"]},
       "always": [{"sum": "amount"}, {"leave_out": {"column": "durum", "is": ["iptal"]}}],
       "choices": {}}
      `,
  }

  stdout = """
    Recipe
      Always
        Add up amount.
        Leave out records whose durum is "iptal".

    Figures from the records
      Program  Amount
      Eğitim      558
      Tarım        42
      Total       600

    Published cells that agree: 3 of 3

    """

  with_files(files, () => {
    expect run_command(search_command) == CommandResult { exit_code: 0, stdout: stdout + tried_one }
    expect run_command("rerun grants totals found --cell EĞİTİM")
      == listed(["program,durum,amount", "EĞİTİM,Ödendi,558"])
  })
}

// The last is İ, typed as two characters.
const forms_of_i: List<Text> = ["i", "I", "İ", "ı", "I\u{307}"]

// Writes an i for each #, in any of its forms.
fn respelled(text: Str, edit rng: random.Rng) -> Text {
  var spelled = ""
  for char in text.chars {
    if char == '#' {
      spelled.add(forms_of_i[rng.below(forms_of_i.size)])
    } else {
      spelled.push_char(char)
    }
  }

  spelled
}

fn with_plain_i(ran: CommandResult) -> CommandResult {
  stdout = ran.stdout.replace("I\u{307}", "i").replace("İ", "i").replace("ı", "i").replace("I", "i")
  CommandResult { ..ran, stdout }
}

// These have a # in each kind of name whose case doesn't matter. Ids do depend on it, so the grant
// that the total omits comes first, where no `once_per` can drop it.
const any_i_grants = """
  b#r#m,c#ns,#l,m#ktar,#ade,hal#,not#,not#
  Sağl#k,h#be,#zm#r,8,0,g#zl#,,
  Eğ#t#m,h#be,#zm#r,100,1,b#tt#,,
  Eğ#t#m,h#be,#zm#r,20,0,#ptal,,
  Müz#k,h#be,#zm#r,30,0,b#tt#,,
  Tar#m,h#be,#zm#r,40,0,b#tt#,,
  Tar#m,h#be,#zm#r,5,0,bekl#yor,,
  B#l#m,h#be,#zm#r,6,0,b#tt#,,
  B#l#m,h#be,#zm#r,7,0,b#tt#,,
  """

const any_i_table =
  "Da#re,H#be\nEğ#t#m,129\nTar#m,40\nSağl#k,g#zl#\nF#lm,h#ç\nD#ğer,13\nHeps#,182\n"

const any_i_choices = `
  {"table": {
     "rows": ["Da#re"], "columns": "C#ns", "whole_table": {"#l": "#zm#r"},
     "total": ["Heps#"], "withheld": ["g#zl#"], "zero": ["h#ç"]},
   "always": [
     {"sum": "m#ktar"},
     {"subtract": "#ade"},
     {"group": {"heading": "Da#re", "by": "b#r#m"}},
     {"relabel": {"heading": "Da#re", "from": ["Müz#k"], "to": "Eğ#t#m"}},
     {"others_under": {"heading": "Da#re", "label": "D#ğer"}},
     {"totals_include_unlisted": "C#ns"},
     {"leave_out": {"column": "hal#", "is": ["#ptal"]}},
     {"leave_out": {"column": "hal#", "is": ["bekl#yor"]}}],
   "choices": {}}
  `

test "every command does the same, however each i of each name is written" (seed: u64)
    with scenarios {
  var rng = random.new(seed)
  commands = [
    search_command,
    suggest_command,
    "rerun grants totals found --cell 'Eğ#t#m / H#be / #zm#r'",
  ]
  plain = Files {
    grants: any_i_grants.replace("#", "i"),
    totals: any_i_table.replace("#", "i"),
    choices: any_i_choices.replace("#", "i"),
  }

  with_files(plain, () => {
    expected = commands.map(command => with_plain_i(run_command(command.replace("#", "i"))))
    expect expected.map(ran => ran.exit_code) == [1, 0, 0]
    write_file("grants", respelled(any_i_grants, edit rng))
    write_file("totals", respelled(any_i_table, edit rng))
    write_file("choices", respelled(any_i_choices, edit rng))
    expect commands.map(command => with_plain_i(run_command(respelled(command, edit rng))))
      == expected
  })
}
