// `reconcile suggest`, run through main.
import server/scenarios { CommandResult, check_all_or_nothing, read_file, run_command, write_file }
import ../main { with_files }
import ./fixtures {
  Files, amount_by_program, clashing_choices, lacking_a_choice, refused, rerun_command, sample,
  search_command, suggest_command,
}

// What's suggested for `lacking_a_choice`.
const canceled_suggestions = """
  With your choices, 1 of 6 published cells agree.

  Suggestion 1: 6 of 6 agree
    Add up amount.
    Take the year from paid.
    New: Leave out records whose status is "Canceled".

  Suggestion 2: 4 of 6 agree
    Add up amount.
    Take the year from paid.
    New: Keep only records whose status is "Paid".

  Changes tried: 76
  Combinations tried: all 2

  """

// What's suggested.

test "suggest finds that canceled grants were left out" with scenarios {
  with_files(lacking_a_choice, () => {
    expect run_command(suggest_command)
      == CommandResult { exit_code: 0, stdout: canceled_suggestions }
  })
}

test "a suggested fiscal year takes the place of the one in the choices" with scenarios {
  files = Files {
    grants: """
      Program,paid,closed,amount
      Arts,2021-09-30,2021-12-01,11
      Arts,2021-10-01,n/a,120
      Arts,2022-09-30,,300
      Arts,2022-10-01,2023-01-01,45
      Arts,2023-09-30,2023-10-01,500
      Sport,2021-10-01,2022-01-01,70
      Sport,2022-10-01,2023-01-01,800
      Youth,2022-05-01,2022-06-01,9
      Youth,2023-05-01,2023-06-01,33
      """,
    totals: "Program,FY2022,FY2023\nArts,420,545\nSport,70,800\nYouth,x,35\n",
    choices: `
      {"table": {"rows": ["Program"], "columns": "Year", "years": "Year"},
       "always": [
         {"sum": "amount"}, {"date": "paid"}, {"fiscal_year": {"starts": 4, "named_by": "start"}}],
       "choices": {}}
      `,
  }

  stdout = """
    With your choices, 0 of 5 published cells agree.

    Suggestion 1: 4 of 5 agree
      Add up amount.
      Take the year from paid.
      New: Start each year in October, and name it by its end.

    Changes tried: 66
    Combinations tried: all 1

    """

  with_files(files, () => {
    expect run_command(suggest_command) == CommandResult { exit_code: 1, stdout }
  })
}

test "suggest keeps to its limit, and says if no change helps much" with scenarios {
  programs = ["Arts", "Sport", "Youth"]
  files = Files {
    grants: "Program,recipient,amount,kind\nArts,R1,10,Loan\n"
      + List.filled_by(20, at => "{programs[(at + 1) / 7]},R{at + 2},10,Grant\n").join(""),
    totals: "Program,Amount\nArts,60\nSport,75\nYouth,77\n",
    choices: `
      {"table": {"rows": ["Program"]},
       "always": [{"sum": "amount"}],
       "choices": {
         "Do loans count?": {"yes": [], "no": [{"leave_out": {"column": "kind", "is": ["loan"]}}]}}}
      `,
  }

  stdout = """
    With your choices, 0 of 3 published cells agree.

    No single change fits much better.

    Changes tried: 14
    Combinations tried: only the simplest 1 of 2. Another may fit better, so raise --limit.

    """

  with_files(files, () => {
    expect run_command("{suggest_command} --limit 1") == CommandResult { exit_code: 1, stdout }
  })
}

test "suggest shows the best five, and counts the rest" with scenarios {
  files = Files {
    grants: """
      Program,grant,note,part
      Arts,G1,first,1
      Arts,G1,,2
      Arts,G2,first,1
      Sport,G3,first,1
      Sport,G3,amended,2
      Sport,G4,first,1
      """,
    totals: "Program,Grants\nArts,2\nSport,2\n",
    choices: `{"table": {"rows": ["Program"]}, "always": ["count_records"], "choices": {}}`,
  }

  stdout = """
    With your choices, 0 of 2 published cells agree.

    Suggestion 1: 2 of 2 agree
      Count the records.
      New: Leave out records whose part is "2".

    Suggestion 2: 2 of 2 agree
      Count the records.
      New: Keep only records whose note is "first".

    Suggestion 3: 2 of 2 agree
      Count the records.
      New: Use only the earliest record for each grant.

    Suggestion 4: 1 of 2 agree
      Count the records.
      New: Leave out records whose grant is "G2".

    Suggestion 5: 1 of 2 agree
      Count the records.
      New: Leave out records whose grant is "G4".

    And 6 more.

    Changes tried: 24
    Combinations tried: all 1

    """

  with_files(files, () => {
    expect run_command(suggest_command) == CommandResult { exit_code: 0, stdout }
  })
}

test "a suggested sum is paired with the answers that suit it" with scenarios {
  files = Files {
    grants: """
      Program,paid,awarded_amount,paid_amount,refund,note,Note
      Arts,2021-04-01,"5,000","4,200",200,a,b
      Arts,2022-03-31,"3,000","2,900",,a,c
      Arts,2022-04-01,"7,000","6,100",600,b,c
      Sport,2021-12-01,"9,000","8,449",,b,b
      Sport,2023-03-31,"2,000","1,550",100,a,b
      """,
    totals: "Program,2021-22,2022-23\nArts,6.9,5.5\nSport,8.4,1.5\n",
    choices: `
      {"table": {"rows": ["Program"], "columns": "Year", "years": "Year", "unit": "thousands"},
       "always": [{"sum": "awarded_amount"}, {"date": "paid"}],
       "choices": {
         "Which year?": {
           "calendar": [], "fiscal": [{"fiscal_year": {"starts": 4, "named_by": "start"}}]},
         "Net of refunds?": {"no": [], "yes": [{"subtract": "refund"}]},
         "Do small grants count?": {
           "no": [{"leave_out": {"column": "paid_amount", "below": 1000}}], "yes": []}}}
      `,
  }

  stdout = """
    With your choices, 0 of 4 published cells agree.

    Suggestion 1: 4 of 4 agree
      Take the year from paid.
      Start each year in April, and name it by its start.
      Subtract refund.
      New: Add up paid_amount.

    Changes tried: 46
    Combinations tried: all 8

    """

  with_files(files, () => {
    expect run_command(suggest_command) == CommandResult { exit_code: 0, stdout }
  })
}

test "suggest has no condition for a column that a tried combination sums" with scenarios {
  files = Files {
    grants: "Program,amount,refund,code\nArts,100,0,1\nArts,40,5,2\nSport,200,10,1\nSport,40,5,2\n",
    totals: "Program,Amount\nArts,100\nSport,200\nTotal,300\n",
    choices: `
      {"table": {"rows": ["Program"]},
       "always": [{"sum": "Amount"}],
       "choices": {"Net of refunds?": {"no": [], "yes": [{"subtract": "refund"}]}}}
      `,
  }

  stdout = """
    With your choices, 0 of 3 published cells agree.

    Suggestion 1: 3 of 3 agree
      Add up Amount.
      New: Leave out records whose code is "2".

    Suggestion 2: 3 of 3 agree
      Add up Amount.
      New: Use only the earliest record for each Program.

    Changes tried: 14
    Combinations tried: all 2

    """

  with_files(files, () => {
    expect run_command(suggest_command) == CommandResult { exit_code: 0, stdout }

    // The one combination that's within this limit subtracts nothing, so refund has its six.
    expect run_command("{suggest_command} --limit 1").stdout.contains("Changes tried: 20\n")
  })
}

test "suggest exits with 0 if the choices already fit" with scenarios {
  stdout = """
    With your choices, 5 of 5 published cells agree.

    No single change fits much better.

    Changes tried: 67
    Combinations tried: all 8

    """

  with_files(sample, () => {
    expect run_command(suggest_command) == CommandResult { exit_code: 0, stdout }
  })
}

test "a suggested value can't send codes to the terminal" with scenarios {
  grants = lacking_a_choice.grants.replace("Paid", "\u{1b}[2JPaid")
  with_files(Files { ..lacking_a_choice, grants }, () => {
    ran = run_command(suggest_command)
    expect ran.stdout.contains("[2JPaid") and not ran.stdout.contains("\u{1b}")
  })
}

test "whatever stops a search stops suggest, in the same words" with scenarios {
  without_date = `
    {"table": {"rows": ["Program"], "columns": "Year", "years": "Year", "unit": "thousands"},
     "always": [{"sum": "amount"}],
     "choices": {}}
    `

  without_answers = `
    {"table": {"rows": ["Program"], "columns": "Year", "years": "Year", "unit": "thousands"},
     "always": [{"sum": "amount"}],
     "choices": {"Which date?": {}}}
    `

  files = each(
    Files { ..sample, choices: clashing_choices },
    Files { ..sample, choices: without_date },
    Files { ..sample, choices: without_answers },
    Files { ..sample, totals: sample.totals.replace("53", "many") },
    Files { ..sample, grants: sample.grants.replace("7000", "7k") },
    Files { ..sample, grants: sample.grants.replace("status", "PAID") },
    Files { ..sample, grants: sample.grants + "\nF,Arts" },
    Files { ..sample, grants: "" },
  )

  with_files(files, () => {
    searched = run_command(search_command)
    expect searched.exit_code == 2
    expect run_command(suggest_command) == searched
  })
}

// Secret values.

// The total omits Youth, so it helps to leave out that grant by any value that it has.
const without_youth = Files {
  grants: """
    program,name,awarded,paid
    Arts,Al Ray,100,100
    Sport,Bo Lee,200,200
    Youth,Jo Bloggs,558,558
    """,
  totals: "Program,Amount\nArts,100\nSport,200\nYouth,x\nTotal,300\n",
  choices: `{"table": {"rows": ["Program"]}, "always": [{"sum": "paid"}], "choices": {}}`,
}

test "no suggestion names a withheld grant's person or amount" with scenarios {
  stdout = """
    With your choices, 2 of 3 published cells agree.

    Suggestion 1: 3 of 3 agree
      Add up paid.
      New: Leave out records whose program is "Youth".

    Changes tried: 26
    Combinations tried: all 1

    """

  with_files(without_youth, () => {
    expect run_command(suggest_command) == CommandResult { exit_code: 0, stdout }
  })
}

test "no saved suggestion names a secret value" with scenarios {
  grants = "name,program,paid\nAl Ray,Arts,100\nBo Lee,Sport,200\nJo Bloggs,Youth,558\n"
  with_files(Files { ..without_youth, grants }, () => {
    expect run_command("{suggest_command} --out found").exit_code == 0
    expect read_file("found") is some(saved)
      and saved.contains("Youth")
      and not saved.contains("Jo")
  })
}

test "a value isn't secret if a cell's list has it, but a record in no cell is no excuse"
    with scenarios {
  files = Files {
    grants: """
      program,name,status,amount
      Arts,Al Ray,Paid,100
      Arts,Cy Fox,Canceled,30
      Sport,Bo Lee,Paid,200
      Youth,Di Low,Paid,40
      Youth,Jo Bloggs,Canceled,558
      Youth,Jo Bloggs,Paid,30
      Music,Jo Bloggs,Paid,9
      """,
    totals: "Program,Amount\nArts,100\nSport,200\nYouth,x\nTotal,370\n",
    choices: amount_by_program,
  }

  stdout = """
    With your choices, 1 of 3 published cells agree.

    Suggestion 1: 3 of 3 agree
      Add up amount.
      New: Leave out records whose status is "Canceled".

    Suggestion 2: 2 of 3 agree
      Add up amount.
      New: Use only the earliest record for each program.

    Suggestion 3: 2 of 3 agree
      Add up amount.
      New: Leave out records whose name is "Cy Fox".

    Changes tried: 26
    Combinations tried: all 1

    """

  with_files(files, () => {
    expect run_command(suggest_command) == CommandResult { exit_code: 0, stdout }
  })
}

// The recipe that's saved.

test "the first suggestion is saved as a recipe, which remembers its files" with scenarios {
  stdout = """
    Recipe
      Always
        Add up amount.
        Take the year from paid.
        Leave out records whose status is "Canceled".

    Figures from the records
      Program  2022    2023
      Arts      100      70
      Sport     200     150
      Total     300     220

    Published cells that agree: 6 of 6

    """

  with_files(Files { ..lacking_a_choice, recipe: sample.recipe }, () => {
    expect run_command("{suggest_command} --out recipe")
      == CommandResult { exit_code: 0, stdout: canceled_suggestions }
    expect run_command(rerun_command) == CommandResult { exit_code: 0, stdout }
    write_file("revised", lacking_a_choice.grants.replace("200", "201"))
    expect run_command("rerun revised totals recipe").stdout.starts_with("These aren't the records")
    write_file("revised", lacking_a_choice.totals.replace("200", "201"))
    expect run_command("rerun grants revised recipe").stdout.starts_with("This isn't the table")
  })
}

test "a suggestion keeps the order of dates, and can leave out blanks" with scenarios {
  files = Files {
    grants: " Batch ,program,awarded,paid\n ,Arts,31/03/2021,31/03/2022\n7,Arts,,01/04/2022",
    totals: "Program,2022\nArts,1",
    choices: `
      {"dates": "day_first",
       "table": {"rows": ["Program"], "columns": "Year", "years": "Year"},
       "always": ["count_records"],
       "choices": {"Which date?": {"award": [{"date": "awarded"}], "payment": [{"date": "paid"}]}}}
      `,
  }

  with_files(files, () => {
    expect run_command("{suggest_command} --out found").stdout
      .contains("  New: Leave out records whose Batch is \"\".\n\nSuggestion 2")
    expect run_command("rerun grants totals found").exit_code == 0
  })
}

test "with no suggestion, nothing is written" with scenarios {
  with_files(sample, () => {
    before = read_file("recipe")
    expect run_command("{suggest_command} --out recipe").stdout.contains("No single change")
    expect run_command("{suggest_command} --out found").exit_code == 0
    expect read_file("recipe") == before and read_file("found") is none
  })
}

test "a suggestion never overwrites an input" with scenarios {
  with_files(lacking_a_choice, () => {
    for name in ["grants", "totals", "choices"] {
      before = read_file(name)
      expect run_command("{suggest_command} --out ./{name}")
        == refused("the recipe would overwrite {name}")
      expect read_file(name) == before
    }
  })
}

test "whatever fails, the recipe is the old one or the suggested one" with scenarios {
  with_files(Files { ..lacking_a_choice, recipe: sample.recipe }, () => {
    check_all_or_nothing("{suggest_command} --out recipe")
  })
}
