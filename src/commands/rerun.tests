// `reconcile rerun`, run through main.
import server/scenarios { CommandResult, run_command, start_command, write_file }
import ../main { with_files }
import ./fixtures {
  Files, calendar_totals, mixed_decimals, recipe_without_measure, refused, rerun_command, sample,
  search_command,
}

test "a rerun shows the recipe, its figures and the cells that disagree" with scenarios {
  stdout = """
    Recipe
      Always
        Add up amount.
        Take the year from paid.

    Figures from the records, in thousands
      Program      2021     2022    Total
      Arts      1,200.4    340.0    1,540
      Sport    withheld       60 !     60

    Published cells that agree: 4 of 5
    Withheld cells, which weren't compared: 1
    {mixed_decimals}

    Cells that still disagree (marked ! above)
      Cell          Published  From the records  Difference
      Sport / 2022         53                60          +7

    """

  with_files(sample, () => {
    expect run_command(rerun_command) == CommandResult { exit_code: 1, stdout }
  })
}

test "a rerun exits with 0 when every published cell agrees" with scenarios {
  with_files(Files { ..sample, totals: calendar_totals }, () => {
    ran = run_command(rerun_command)
    expect ran.exit_code == 0
    expect ran.stdout.ends_with(
      "agree: 5 of 5\nWithheld cells, which weren't compared: 1\n{mixed_decimals}\n"
    )
  })
}

test "a rerun rounds halves to even, but a sign for zero has to be exact" with scenarios {
  files = Files {
    grants: """
      program,amount
      Arts,20
      Arts,5
      Sport,35
      Youth,0.40
      """,
    totals: "Program,Amount\nArts,20\nSport,30\nYouth,-\nMusic,-\nTotal,60\n",
    recipe: `
      {"table": {"rows": ["Program"], "rounded_to": 10, "rounding": "half_even", "zero": ["-"]},
       "always": [{"sum": "amount"}]}
      `,
  }

  stdout = """
    Recipe
      Always
        Add up amount.

    Figures from the records
      Program  Amount
      Arts         20
      Sport        40 !
      Youth       0.4 !
      Music         0
      Total        60

    Published cells that agree: 3 of 5

    Cells that still disagree (marked ! above)
      Cell   Published  From the records  Difference
      Sport         30                40         +10
      Youth          0               0.4        +0.4

    """

  with_files(files, () => {
    expect run_command(rerun_command) == CommandResult { exit_code: 1, stdout }
  })
}

test "a rerun rounds net amounts down toward zero" with scenarios {
  files = Files {
    grants: """
      program,status,amount,refund
      Arts,Paid,"$2,099.99",100
      Arts,Open,500,
      Sport,paid,100,"1,999"
      Youth,PAID,3000,
      """,
    totals: "Program,Amount\nArts,1\nSport,-1\nYouth,2\nTotal,3\n",
    recipe: `
      {"table": {"rows": ["Program"], "unit": "thousands", "rounding": "down"},
       "always": [
         {"sum": "amount"},
         {"subtract": "refund"},
         {"keep_only": {"column": "status", "is": ["paid"]}}]}
      `,
  }

  stdout = """
    Recipe
      Always
        Add up amount.
        Subtract refund.
        Keep only records whose status is "paid".

    Figures from the records, in thousands
      Program  Amount
      Arts          1
      Sport        -1
      Youth         3 !
      Total         3

    Published cells that agree: 3 of 4

    Cells that still disagree (marked ! above)
      Cell   Published  From the records  Difference
      Youth          2                 3          +1

    """

  with_files(files, () => {
    expect run_command(rerun_command) == CommandResult { exit_code: 1, stdout }
  })
}

test "a rerun says when a file has changed since the search" with scenarios {
  with_files(sample, () => {
    expect run_command(search_command).stdout.starts_with("Recipe\n")
    write_file("revised", sample.grants.replace("7000", "7001"))
    expect run_command("rerun revised totals found").stdout.starts_with("These aren't the records")
    write_file("revised", sample.totals.replace("53", "54"))
    expect run_command("rerun grants revised found").stdout.starts_with("This isn't the table")
  })
}

test "a problem in a rerun names its file" with scenarios {
  no_such_month = `
    {"table": {"rows": ["Program"], "columns": "Year", "years": "Year", "unit": "thousands"},
     "always": [{"fiscal_year": {"starts": 13, "named_by": "end"}}]}
    `

  with_files(sample, () => {
    expect run_command("rerun gone totals recipe") == refused("gone: no such file or folder")
    expect run_command("rerun grants grants recipe")
      == refused(`grants: column 1 is headed "id", but "rows" says "Program"`)
    write_file("grants", sample.grants.replace("7000", "7k"))
    expect run_command(rerun_command) == refused(
      `grants: line 5, column amount: "7k" isn't an amount such as 1,234.50, with 6 decimals at most`
    )
    write_file("recipe", recipe_without_measure)
    expect run_command(rerun_command)
      == refused(`recipe: there's no "sum", "count_records" or "count_distinct" rule`)
    write_file("recipe", no_such_month)
    expect run_command(rerun_command)
      == refused(`recipe: line 2: "always[0].fiscal_year.starts": must be 1 to 12`)
  })
}

test "a reader that goes away ends the tool with 141" with scenarios {
  with_files(sample, () => {
    process = start_command(rerun_command)
    process.close_output()
    expect process.wait_for_exit(1m) == 141
  })
}
