// `reconcile search`, run through main.
import server/scenarios { CommandResult, check_all_or_nothing, read_file, run_command, write_file }
import ../main { with_files }
import ./fixtures {
  Files, calendar_totals, clashing_choices, doubt, lacking_a_choice, mixed_decimals, refused,
  sample, search_command, tried_one,
}

// Which recipe is picked, and what's said about the others.

test "a search saves the best recipe, and a rerun shows the same figures" with scenarios {
  with_files(sample, () => {
    searched = run_command(search_command)
    expect searched.exit_code == 0
    expect searched.stdout.contains("Which date? payment\n")
    expect searched.stdout.contains("Which year? from April\n")
    expect searched.stdout.contains("Combinations tried: all 8\n")
    again = run_command("rerun grants totals found")
    expect again.exit_code == 0 and again.stdout.contains("agree: 5 of 5")
    expect searched.stdout.starts_with(again.stdout)
  })
}

test "of two recipes that fit alike, the one with fewer rules wins" with scenarios {
  with_files(Files { ..sample, totals: calendar_totals }, () => {
    expect run_command(search_command).stdout.contains("Which year? calendar\n")
  })
}

test "a search says how the other answers fit" with scenarios {
  account = """
    Combinations tried: all 8

    The other answers, each at its best
      Which date?  award         3 more cells disagree
      Which year?  from July     4 more cells disagree
      Which year?  from April    1 more cell disagrees
      Which year?  from January  fits just as well

    """

  with_files(Files { ..sample, totals: calendar_totals }, () => {
    expect run_command(search_command).stdout.cut_text("compared: 1\n{mixed_decimals}\n\n").1
      == account
    write_file("totals", sample.totals.replace("53", "58"))
    expect run_command(search_command).stdout
      .contains("April    as many cells disagree, and by more")
  })
}

test "a search that reaches its limit says so" with scenarios {
  with_files(sample, () => {
    searched = run_command("{search_command} --limit 2")
    expect searched.exit_code == 1
    expect searched.stdout.contains("Which year? calendar\n")
    expect searched.stdout.contains("only the simplest 2 of 8. Another may fit better")
    expect searched.stdout.contains("from April    wasn't tried")
    expect run_command("{search_command} --limit 0").exit_code == 2
  })
}

test "a higher limit finds the recipe that a short one left untried" with scenarios {
  files = Files {
    grants: """
      program,paid,status,amount
      Arts,2023-06-30,Paid,5000
      Arts,2023-07-01,Paid,7000
      Arts,2023-01-01,Paid,4999.99
      Sport,,Paid,6000
      """,
    totals: "Program,Amount\nArts,5000\nSport,6000\n",
    choices: `
      {"table": {"rows": ["Program"]},
       "always": [{"sum": "amount"}],
       "choices": {
         "Late?": {"in": [], "out": [{"leave_out": {"column": "paid", "after": "2023-06-30"}}]},
         "Small?": {"in": [], "out": [{"leave_out": {"column": "amount", "below": 5000}}]},
         "Canceled?": {
           "in": [], "out": [{"leave_out": {"column": "status", "is": ["cancelled"]}}]}}}
      `,
  }

  of_three = """
    Recipe
      Always
        Add up amount.
      Late? in
      Small? out
        Leave out records whose amount is below 5,000.00.
      Canceled? in

    Figures from the records
      Program  Amount
      Arts     12,000 !
      Sport     6,000

    Published cells that agree: 1 of 2

    Cells that still disagree (marked ! above)
      Cell  Published  From the records  Difference
      Arts      5,000            12,000      +7,000

    Combinations tried: only the simplest 3 of 8. Another may fit better, so raise --limit.
    Check the spelling in the choices: no record's status is "cancelled".

    The other answers, each at its best
      Late?      out  wasn't tried
      Small?     in   as many cells disagree, and by more
      Canceled?  out  as many cells disagree, and by more

    """

  of_all = """
    Recipe
      Always
        Add up amount.
      Late? out
        Leave out records whose paid is after 2023-06-30.
      Small? out
        Leave out records whose amount is below 5,000.00.
      Canceled? in

    Figures from the records
      Program  Amount
      Arts      5,000
      Sport     6,000

    Published cells that agree: 2 of 2

    Combinations tried: all 8
    Check the spelling in the choices: no record's status is "cancelled".

    The other answers, each at its best
      Late?      in   1 more cell disagrees
      Small?     in   1 more cell disagrees
      Canceled?  out  fits just as well

    """

  with_files(files, () => {
    expect run_command("{search_command} --limit 3")
      == CommandResult { exit_code: 1, stdout: of_three }
    expect run_command(search_command) == CommandResult { exit_code: 0, stdout: of_all }
  })
}

test "a search counts different recipients in the fiscal year of the whole table" with scenarios {
  files = Files {
    grants: """
      recipient,fund,program,paid
      R1,Arts,Culture,30/09/2022
      R1,Arts,Culture,01/10/2022
      R1,Arts,Culture,03/04/2023
      r1,Arts,Culture,30/09/2023 23:59
      R1,Sport,Culture,05/05/2023
      R2,Sport,Culture,01/10/2023
      ,Sport,Culture,06/05/2023
      """,
    totals: "Program,Recipients\nArts,2\nSport,1\nTotal,2\n",
    choices: `
      {"table": {"rows": ["Program"], "whole_table": {"Year": "FY2023"}, "years": "Year"},
       "dates": "day_first",
       "always": [
         {"count_distinct": "recipient"},
         {"date": "paid"},
         {"group": {"heading": "Program", "by": "fund"}}],
       "choices": {
         "Which year?": {
           "calendar": [], "fiscal": [{"fiscal_year": {"starts": 10, "named_by": "end"}}]}}}
      `,
  }

  stdout = """
    Recipe
      Always
        Count the different values of recipient.
        Take the year from paid.
        Take Program from fund.
      Which year? fiscal
        Start each year in October, and name it by its end.

    Figures from the records
      Program  Recipients
      Arts              2
      Sport             1
      Total             2

    Published cells that agree: 3 of 3

    In the records but not the table, under Year: 2022, 2024

    Combinations tried: all 2

    The other answers, each at its best
      Which year?  calendar  2 more cells disagree

    """

  with_files(files, () => {
    expect run_command(search_command) == CommandResult { exit_code: 0, stdout }
  })
}

// The warnings that only a search gives.

test "a value that no record has gets a spelling warning" with scenarios {
  choices = `
    {"table": {"rows": ["Program"], "columns": "Year", "years": "Year", "unit": "thousands"},
     "always": [{"sum": "amount"}],
     "choices": {
       "Which date?": {"award": [{"date": "awarded"}], "payment": [{"date": "paid"}]},
       "Canceled?": {"in": [], "out": [{"leave_out": {"column": "status", "is": ["cancelled"]}}]}}}
    `

  with_files(Files { ..sample, choices }, () => {
    expect run_command(search_command).stdout.contains(`no record's status is "cancelled".`)
  })
}

test "a search is in doubt only if more than half the published cells disagree" with scenarios {
  files = Files {
    grants: "program,amount\nArts,1\nSport,2\nYouth,3",
    totals: "Program,Amount\nArts,1\nSport,9\nYouth,x\nMusic,x",
    choices: `
      {"table": {"rows": ["Program"]},
       "always": [{"sum": "amount"}, {"leave_out": {"column": "program", "is": ["Parks"]}}],
       "choices": {}}
      `,
  }

  warning = "Check the spelling in the choices: no record's program is \"Parks\".\n"
  with_files(files, () => {
    expect run_command(search_command).stdout.ends_with(tried_one + warning)
    write_file("totals", files.totals.replace("Youth,x", "Youth,9"))
    expect run_command(search_command).stdout.ends_with(tried_one + doubt + warning)
    expect not run_command("rerun grants totals found").stdout.contains(doubt)
  })
}

test "a search that lacks the question about canceled grants says to try suggest" with scenarios {
  stdout = """
    Recipe
      Always
        Add up amount.
      Which date? award
        Take the year from awarded.

    Figures from the records
      Program  2022    2023
      Arts      110 !    30 !
      Sport     290 !   150
      Total     400 !   180 !

    Published cells that agree: 1 of 6

    Cells that still disagree (marked ! above)
      Cell          Published  From the records  Difference
      Arts / 2022         100               110         +10
      Arts / 2023          70                30         -40
      Sport / 2022        200               290         +90
      Total / 2022        300               400        +100
      Total / 2023        220               180         -40

    In the records but not the table, under Year: 2021

    Combinations tried: all 2
    Most cells disagree, so this recipe may be wrong. Try reconcile suggest.

    The other answers, each at its best
      Which date?  payment  1 more cell disagrees

    """

  with_files(lacking_a_choice, () => {
    expect run_command(search_command) == CommandResult { exit_code: 1, stdout }
  })
}

// Choices that are refused.

test "choices that clash are refused, and nothing is saved" with scenarios {
  with_files(Files { ..sample, choices: clashing_choices }, () => {
    expect run_command(search_command)
      == refused(`choices: with "award", "yes": there's more than one "date" rule`)
    expect read_file("found") is none
  })
}

test "two answers can't take the same column off twice" with scenarios {
  files = Files {
    grants: "program,awarded,paid,amount,refund\nArts,2021-01-01,,100000,10000",
    totals: "Program,2021\nArts,80",
    choices: `
      {"table": {"rows": ["Program"], "columns": "Year", "years": "Year", "unit": "thousands"},
       "always": [{"sum": "amount"}],
       "choices": {
         "Which date?": {"award": [{"date": "awarded"}], "payment": [{"date": "paid"}]},
         "Net?": {"no": [], "yes": [{"subtract": "refund"}]},
         "Basis?": {"accrual": [], "cash": [{"subtract": "Refund"}]}}}
      `,
  }

  with_files(files, () => {
    expect run_command(search_command)
      == refused(`choices: with "award", "yes", "cash": "Refund" is subtracted twice`)
  })
}

test "a clash stops the search, even if a simpler combination fits" with scenarios {
  files = Files {
    grants: "program,amount,refund\nArts,100,10\n",
    totals: "Program,Amount\nArts,{each(80, 100)}\n",
    choices: `
      {"table": {"rows": ["Program"]},
       "always": [{"sum": "amount"}],
       "choices": {
         "Net?": {"no": [], "yes": [{"subtract": "refund"}]},
         "Basis?": {"accrual": [], "cash": [{"subtract": "Refund"}]}}}
      `,
  }

  with_files(files, () => {
    expect run_command(search_command)
      == refused(`choices: with "yes", "cash": "Refund" is subtracted twice`)
  })
}

test "a misspelled setting is refused, and nothing is saved" with scenarios {
  choices = `
    {"table": {"rows": ["Program"], "columns": "Year", "years": "Year", "witheld": ["0"]},
     "always": [{"sum": "amount"}, {"date": "paid"}],
     "choices": {}}
    `

  with_files(Files { ..sample, choices }, () => {
    misspelled = run_command(search_command)
    expect misspelled.exit_code == 2 and misspelled.stderr.contains("witheld")
    expect read_file("found") is none
  })
}

test "a repeated question is refused, and nothing is saved" with scenarios {
  choices = `{"table": {}, "choices": {"Which?": {"a": [], "b": []}, "Which?": {"a": [], "b": []}}}`
  with_files(Files { ..sample, choices }, () => {
    expect run_command(search_command) == refused(`choices: line 1: "choices.*": appears twice`)
    expect read_file("found") is none
  })
}

// The recipe that's saved.

test "a recipe that reads a blank as zero can be rerun" with scenarios {
  choices = `
    {"table": {
       "rows": ["Program"], "columns": "Year", "years": "Year", "unit": "thousands", "zero": [""]},
     "always": [{"sum": "amount"}],
     "choices": {"Which date?": {"award": [{"date": "awarded"}], "payment": [{"date": "paid"}]}}}
    `

  with_files(Files { ..sample, totals: sample.totals.replace("53", ""), choices }, () => {
    searched = run_command(search_command)
    again = run_command("rerun grants totals found")
    expect again.stdout.contains(" of 5\nWithheld cells, which weren't compared: 1\n")
    expect searched.stdout.starts_with(again.stdout)
  })
}

test "a search and its rerun both follow the order of dates, and the label for totals"
    with scenarios {
  files = Files {
    grants: "program,awarded,paid,amount\n Arts , 01/04/2021 , 01/04/2022 , 5000 \n",
    totals: "Program,2021,2022,All\nArts,0,5,5",
    choices: `
      {"dates": "day_first",
       "table": {
         "rows": ["Program"], "columns": "Year", "years": "Year", "unit": "thousands",
         "total": ["All"]},
       "always": [{"sum": "amount"}],
       "choices": {
         "Which date?": {"award": [{"date": "awarded"}], "payment": [{"date": "paid"}]},
         "Which year?": {"April": [{"fiscal_year": {"starts": 4, "named_by": "start"}}]}}}
      `,
  }

  with_files(files, () => {
    searched = run_command(search_command)
    expect searched.exit_code == 0 and searched.stdout.contains("Which date? payment\n")
    expect run_command("rerun grants totals found").stdout.ends_with("agree: 3 of 3\n")
  })
}

test "a search's recipe never overwrites an input" with scenarios {
  with_files(sample, () => {
    for name in ["grants", "totals", "choices"] {
      before = read_file(name)
      expect run_command("search grants totals choices --out ./{name}")
        == refused("the recipe would overwrite {name}")
      expect read_file(name) == before
    }
  })
}

test "whatever fails in a search, the recipe is the old one or the new one" with scenarios {
  with_files(sample, () => check_all_or_nothing("search grants totals choices --out recipe"))
}
