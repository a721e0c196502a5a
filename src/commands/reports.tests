// The report that a search and a rerun both print, run through main.
import server/scenarios { CommandResult, run_command, write_file }
import ../main { with_files }
import ./fixtures {
  Files, doubt, mixed_decimals, nested_grants, refused, rerun_command, sample, search_command,
  tried_one,
}

test "a label can't send codes to the terminal" with scenarios {
  with_files(Files { ..sample, totals: sample.totals.replace("Sport", "\u{1b}[2JSport") }, () => {
    ran = run_command(rerun_command)
    expect ran.exit_code == 1 and not ran.stdout.contains("\u{1b}")
  })
}

// Totals that could give away a withheld cell.

test "a total over a withheld cell isn't shown if it disagrees" with scenarios {
  files = Files {
    grants: "program,region,amount\nArts,North,100\nHeritage,North,558\nSport,North,50\n"
      + "Arts,South,20\nHeritage,South,7\nSport,South,30\n",
    totals: "Program,North,South\nArts,100,20\nHeritage,x,7\nSport,50,34\nTotal,150,61\n",
    choices: `
      {"table": {"rows": ["Program"], "columns": "Region"},
       "always": [{"sum": "amount"}],
       "choices": {}}
      `,
  }

  stdout = """
    Recipe
      Always
        Add up amount.

    Figures from the records
      Program       North    South
      Arts            100       20
      Heritage   withheld        7
      Sport            50       30 !
      Total     not shown !     57 !

    Published cells that agree: 4 of 7
    Withheld cells, which weren't compared: 1

    Cells that still disagree (marked ! above)
      Cell           Published  From the records  Difference
      Sport / South         34                30          -4
      Total / North        150         not shown   not shown
      Total / South         61                57          -4
    A total isn't shown if it could give away a withheld cell.

    """

  with_files(files, () => {
    expect run_command(search_command) == CommandResult { exit_code: 1, stdout: stdout + tried_one }
    expect run_command("rerun grants totals found") == CommandResult { exit_code: 1, stdout }
  })
}

test "a total that leaves out the withheld cell is shown, and both answers are scored"
    with scenarios {
  files = Files {
    grants: "program,amount\nArts,100\nHeritage,558\nSport,45\n",
    totals: "Program,Amount\nArts,100\nHeritage,x\nSport,50\nTotal,150\n",
    choices: `
      {"table": {"rows": ["Program"]},
       "always": [{"sum": "amount"}],
       "choices": {"Withheld in totals?": {"yes": [], "no": ["totals_leave_out_withheld"]}}}
      `,
  }

  stdout = """
    Recipe
      Always
        Add up amount.
      Withheld in totals? no
        In totals, leave out the withheld cells.

    Figures from the records
      Program     Amount
      Arts           100
      Heritage  withheld
      Sport           45 !
      Total          145 !

    Published cells that agree: 1 of 3
    Withheld cells, which weren't compared: 1

    Cells that still disagree (marked ! above)
      Cell   Published  From the records  Difference
      Sport         50                45          -5
      Total        150               145          -5

    Combinations tried: all 2
    Most cells disagree, so this recipe may be wrong. Try reconcile suggest.

    The other answers, each at its best
      Withheld in totals?  yes  as many cells disagree, and by more

    """

  with_files(files, () => {
    expect run_command(search_command) == CommandResult { exit_code: 1, stdout }
  })
}

test "a total that leaves out withheld cells doesn't give away a withheld subtotal" with scenarios {
  files = Files {
    grants: "program,region,amount\nArts,North,10\nArts,South,20\nSport,North,437",
    totals: ",,Grants\nArts,North,10\nArts,South,20\nSport,Total,x\nTotal,Total,30",
    recipe: `
      {"table": {"rows": ["Program", "Region"]},
       "always": [{"sum": "amount"}, "totals_leave_out_withheld"]}
      `,
  }

  with_files(files, () => {
    ran = run_command(rerun_command)
    expect not ran.stdout.contains("437")
    expect ran.exit_code == 0
  })
}

test "a total that crosses a withheld subtotal isn't shown if it disagrees" with scenarios {
  files = Files {
    grants: "program,region,amount\nArts,North,10\nArts,South,20\nSport,North,300\n"
      + "Sport,South,137\n",
    totals: "Program,Region,Amount\nArts,North,10\nArts,South,20\nSport,Total,x\n"
      + "Total,North,10\nTotal,South,20\nTotal,Total,30\n",
    choices: `
      {"table": {"rows": ["Program", "Region"]},
       "always": [{"sum": "amount"}, "totals_leave_out_withheld"],
       "choices": {}}
      `,
  }

  stdout = """
    Recipe
      Always
        Add up amount.
        In totals, leave out the withheld cells.

    Figures from the records
      Program  Region     Amount
      Arts     North          10
      Arts     South          20
      Sport    Total    withheld
      Total    North   not shown !
      Total    South   not shown !
      Total    Total          30

    Published cells that agree: 3 of 5
    Withheld cells, which weren't compared: 1

    Cells that still disagree (marked ! above)
      Cell           Published  From the records  Difference
      Total / North         10         not shown   not shown
      Total / South         20         not shown   not shown
    A total isn't shown if it could give away a withheld cell.

    """

  with_files(files, () => {
    expect run_command(search_command) == CommandResult { exit_code: 1, stdout: stdout + tried_one }
  })
}

// Nested rows.

// Each region has a row for its main program, and one for the others.
const nested = Files {
  grants: nested_grants,
  totals: "Region,Program,Amount\nNorth,Arts,100\nNorth,Other,35\nSouth,Sport,200\n"
    + "South,Other,40\n",
  choices: `
    {"table": {"rows": ["Region", "Program"]}, "always": [{"sum": "amount"}], "choices": {}}
    `,
}

test "a blank label after a total reads and prints as that total" with scenarios {
  totals = "Region,Program,Amount\nNorth,Arts,100\nTotal,,100\n"
  with_files(Files { ..nested, totals }, () => {
    ran = run_command(search_command)
    expect ran.exit_code == 0
    expect ran.stdout.contains("\n  Total   Total       100\n")
  })
}

test "a blank label before a total is refused" with scenarios {
  totals = "Region,Program,Amount\nNorth,Arts,100\n,Total,135\n"
  with_files(Files { ..nested, totals }, () => {
    expect run_command(search_command) == refused("totals: line 3: a label for Region is blank")
  })
}

test "others_under takes a program that's only listed in another region" with scenarios {
  choices = `
    {"table": {"rows": ["Region", "Program"]},
     "always": [{"sum": "amount"}, {"others_under": {"heading": "Program", "label": "Other"}}],
     "choices": {}}
    `

  stdout = """
    Recipe
      Always
        Add up amount.
        Count any Program that the table doesn't list as "Other".

    Figures from the records
      Region  Program  Amount
      North   Arts        100
      North   Other        35
      South   Sport       200
      South   Other        40
      Total   Total       375

    Published cells that agree: 5 of 5

    Counted as "Other", under Program: Music

    """

  with_files(Files { ..nested, totals: nested.totals + "Total,,375\n", choices }, () => {
    expect run_command(search_command) == CommandResult { exit_code: 0, stdout: stdout + tried_one }
  })
}

test "the rows that records need but the table lacks are named" with scenarios {
  stdout = """
    Recipe
      Always
        Add up amount.

    Figures from the records
      Region  Program  Amount
      North   Arts        100
      North   Other         0 !
      South   Sport       200
      South   Other         0 !
      Total   Total       370 !

    Published cells that agree: 2 of 5

    Cells that still disagree (marked ! above)
      Cell           Published  From the records  Difference
      North / Other         35                 0         -35
      South / Other         40                 0         -40
      Total / Total        375               370          -5

    In the records but not the table, under Program: Music
    In the records but not the table, under Region / Program: North / Sport, South / Arts

    """

  with_files(Files { ..nested, totals: nested.totals + "Total,Total,375\n" }, () => {
    expect run_command(search_command)
      == CommandResult { exit_code: 1, stdout: stdout + tried_one + doubt }
  })
}

test "a missing row is named under others_under if its group has no row for others" with scenarios {
  files = Files {
    grants: "region,program,amount\nNorth,Arts,100\nNorth,Sport,30\nSouth,Sport,200\n"
      + "South,Arts,40\nWest,Arts,8\nEast,Sport,3\n",
    totals: "Region,Program,Amount\nNorth,Arts,x\nNorth,Other,30\nSouth,Sport,200\n"
      + "Other,Other,11\nTotal,,381\n",
    choices: `
      {"table": {"rows": ["Region", "Program"]},
       "always": [
         {"sum": "amount"},
         {"others_under": {"heading": "Region", "label": "Other"}},
         {"others_under": {"heading": "Program", "label": "Other"}}],
       "choices": {}}
      `,
  }

  stdout = """
    Recipe
      Always
        Add up amount.
        Count any Region that the table doesn't list as "Other".
        Count any Program that the table doesn't list as "Other".

    Figures from the records
      Region  Program    Amount
      North   Arts     withheld
      North   Other          30
      South   Sport         200
      Other   Other          11
      Total   Total         381

    Published cells that agree: 4 of 4
    Withheld cells, which weren't compared: 1

    Counted as "Other", under Region: East, West
    In the records but not the table, under Region / Program: South / Arts

    """

  with_files(files, () => {
    expect run_command(search_command) == CommandResult { exit_code: 0, stdout: stdout + tried_one }
  })
}

test "a missing row is spelled as the table first does, if its record counts" with scenarios {
  files = Files {
    grants: "region,paid,kind,amount\nsouth,2021-06-01,a,1\nwest,2021-06-01,a,0\n"
      + "west,2022-06-01,b,1\n",
    totals: "Region,Year,A\nNorth,FY2021,0\nSouth,2022,0\nSOUTH,2023,0\nWest,2023,0\nEast,2021,0\n",
    choices: `
      {"table": {"rows": ["Region", "Year"], "columns": "Kind", "years": "Year"},
       "always": [
         {"sum": "amount"}, {"date": "paid"}, {"leave_out": {"column": "amount", "below": 1}}],
       "choices": {}}
      `,
  }

  with_files(files, () => {
    expect run_command(search_command).stdout.cut_text("5 of 5\n\n").1
      == "In the records but not the table, under Kind: b\n"
        + "In the records but not the table, under Region / Year: South / FY2021\n"
        + tried_one
  })
}

// Labels that the table doesn't list.

test "records that the table has no place for are named" with scenarios {
  strays = List.filled_by(11, n => "\nF,P{n.zero_pad(2)},2021-01-01,2021-01-01,1,open").join("")
  grants =
    sample.grants + "\nF,Arts,2021-01-01,,1,open\nG,Arts,2021-01-01,2023-01-01,1,open" + strays
  with_files(Files { ..sample, grants }, () => {
    expect run_command(rerun_command).stdout.cut_text("+7\n\n").1
      == "In the records but not the table, under Program: "
        + "P00, P01, P02, P03, P04, P05, P06, P07, P08, P09, and 1 more\n"
        + "In the records but not the table, under Year: (blank), 2023\n"
  })
}

test "a record that's left out isn't named as having no place" with scenarios {
  grants = sample.grants + "\nF,Parks,2021-01-01,2021-01-01,1,canceled"
  without_canceled = `
    {"table": {"rows": ["Program"], "columns": "Year", "years": "Year", "unit": "thousands"},
     "always": [
       {"sum": "amount"},
       {"date": "paid"},
       {"leave_out": {"column": "status", "is": ["canceled"]}}]}
    `

  with_files(Files { ..sample, grants }, () => {
    expect run_command(rerun_command).stdout.ends_with("under Program: Parks\n")
    write_file("recipe", without_canceled)
    ran = run_command(rerun_command)
    expect ran.exit_code == 1 and not ran.stdout.contains("Parks")
  })
}

test "a misspelled label that others_under takes in is named" with scenarios {
  files = Files {
    grants: """
      program,status,amount
      Arts,Paid,10
      Youth & Family,Paid,558
      Music,Paid,3
      MUSIC,Paid,1
      ,Paid,2
      Dance,Canceled,70
      Opera,Paid,5
      """,
    totals: "Program,Amount\nArts,15\nYouth and Family,x\nOther,6\n",
    choices: `
      {"table": {"rows": ["Program"]},
       "always": [
         {"sum": "amount"},
         {"leave_out": {"column": "status", "is": ["canceled"]}},
         {"relabel": {"heading": "Program", "from": ["Opera"], "to": "Arts"}},
         {"others_under": {"heading": "Program", "label": "Other"}}],
       "choices": {}}
      `,
  }

  stdout = """
    Recipe
      Always
        Add up amount.
        Leave out records whose status is "canceled".
        Count Program "Opera" as "Arts".
        Count any Program that the table doesn't list as "Other".

    Figures from the records
      Program             Amount
      Arts                    15
      Youth and Family  withheld
      Other                  564 !

    Published cells that agree: 1 of 2
    Withheld cells, which weren't compared: 1

    Cells that still disagree (marked ! above)
      Cell   Published  From the records  Difference
      Other          6               564        +558

    Counted as "Other", under Program: (blank), Music, Youth & Family

    """

  with_files(files, () => {
    expect run_command(search_command) == CommandResult { exit_code: 1, stdout: stdout + tried_one }
    expect run_command("rerun grants totals found") == CommandResult { exit_code: 1, stdout }
  })
}

test "others_under names up to 100 labels and counts the rest, even if its cell is withheld"
    with scenarios {
  count = each(0, 1, 11, 100, 101, 250)
  names = List.filled_by(count, at => "P{at.zero_pad(3)}")
  files = Files {
    grants: "program,amount\nArts,1\nother,1\n"
      + names.reversed().map(name => "{name},1\n").join(""),
    totals: "Program,Amount\nArts,1\nOther,{each("x", "0")}\n",
    choices: `
      {"table": {"rows": ["Program"]},
       "always": [{"sum": "amount"}, {"others_under": {"heading": "program", "label": "OTHER"}}],
       "choices": {}}
      `,
  }

  more = if count > 100 { ", and {count - 100} more" } else { "" }
  line = `Counted as "OTHER", under Program: ` + names.first_items(100).join(", ") + more
  with_files(files, () => {
    printed = run_command(search_command).stdout.lines().map(one => copy one)
    expect printed.filter(one => one.contains(", under ")) == List.filled(Int(count > 0), line)
  })
}

// The warning about decimals.

type Decimals = Int where 0 <= it <= 8

// What a table has in a cell. The two markers are written like numbers.
type Entry = figure(Decimals, Form) | withheld | zero
type Form = plain | nought | bracketed | with_commas | with_point

fn Entry.written(self) -> Text {
  :figure(decimals, form) = self else return if self is :zero { "0.0000000000" } else { "9.999" }
  fraction = if decimals == 0 and form is not :with_point { "" } else { ".{"0".repeat(decimals)}" }
  match form {
    :plain | :with_point => "12{fraction}"
    :nought => "0{fraction}"
    :bracketed => "($12{fraction})"
    :with_commas => "\"1,200{fraction}\""
  }
}

test "a report warns just if figures differ in decimals, and nothing says how they were rounded" (
  decimals: Decimals,
  others: List<Entry>,
  is_in_millions: Bool,
  has_rounded_to: Bool,
) with scenarios {
  entries = [Entry.figure(decimals, :plain)] + others.first_items(4)
  rows = List.filled_by(entries.size, at => "P{at},{entries[at].written()}\n")
  unit = if is_in_millions { "millions" } else { "ones" }
  rounded_to = if has_rounded_to { `, "rounded_to": 1` } else { "" }
  files = Files {
    grants: "program,amount\n",
    totals: "Program,Amount\n{rows.join("")}",
    choices: """
      \{"table": \{
         "rows": ["Program"], "withheld": ["9.999"], "zero": ["0.0000000000"],
         "unit": "{unit}"{rounded_to}},
       "always": [\{"sum": "amount"}],
       "choices": \{}}
      """,
  }

  differ = entries.any(entry => entry is :figure(other, _) and other != decimals)
  var expected: List<Text> = ["Published"]
  if entries.has(:withheld) { expected.push("Withheld") }
  if differ and not has_rounded_to { expected.push(mixed_decimals) }
  with_files(files, () => {
    text = run_command(search_command).stdout
    verdict = text.split_text("\n\n")[2].lines()
    expect verdict.map(line => if line.contains(": ") { copy line.cut(' ').0 } else { copy line })
      == expected
  })
}
