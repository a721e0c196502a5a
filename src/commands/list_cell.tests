// `reconcile rerun --cell`, run through main.
import server/scenarios { CommandResult, run_command, write_file }
import ../main { with_files }
import ./fixtures {
  Files, as_revealing, list_cell, listed, nested_grants, not_listed, recipe_without_measure,
  rerun_command, sample,
}

const as_withheld = "it's withheld, and its records would give its figure away"

// What's listed.

test "--cell prints the records that the recipe counts in a cell" with scenarios {
  lines: List<Text> = [
    `id,program,recipient,paid,amount,status`,
    `G1,Arts,Town Hall,2021-03-31,900,Paid`,
    `G2,Arts,"Lee, Ray & Co",2021-04-01,"1,250.50",Paid`,
    `G3,Sport,Rovers,2022-04-01,"2,000",Paid`,
    `G4,Arts,Town Hall,2021-09-09,700,Canceled`,
    `G5,ARTS,"The ""Old"" Mill",2022-03-31,(50),Paid`,
    `G6,Music,Choir,2022-06-01,300,Paid`,
    `G7,Arts,Gallery,2022-12-01,$480,Paid`,
    `G8,Arts,Gallery,2021-06-01,,Open`,
    `G9,Sport,Rovers,2023-03-31,620,Paid`,
    `G10,Sport,Rovers,,75,Open`,
  ]

  files = Files {
    grants: lines.join("\n") + "\n",
    totals: "Program,2021-22,2022-23\nArts,1.2,0.5\nSport,0.0,2.0\nTotal,1.2,2.5\n",
    recipe: `
      {"table": {"rows": ["Program"], "columns": "Year", "years": "Year", "unit": "thousands"},
       "always": [
         {"sum": "amount"}, {"date": "paid"}, {"fiscal_year": {"starts": 4, "named_by": "start"}}],
       "answers": [
         {"question": "Do canceled grants count?", "answer": "no",
          "rules": [{"leave_out": {"column": "status", "is": ["canceled"]}}]}]}
      `,
  }

  with_files(files, () => {
    expect list_cell("Arts / 2021-22") == listed([lines[0], lines[2], lines[5], lines[8]])
    expect list_cell(" total / 2022-23 ") == listed([lines[0], lines[3], lines[7], lines[9]])
    expect list_cell("Sport / 2021-22") == listed([lines[0]])
    for name in ["Music / 2022-23", "Arts", ""] {
      expect list_cell(name)
        == not_listed(name, `no cell has that name. The first is "Arts / 2021-22"`)
    }
  })
}

test "a cell's list follows once_per, relabel and others_under" with scenarios {
  files = Files {
    grants: "grant,region,program,note\r\nA,South,Arts,first\r\nB,North,Music,first\r\n"
      + "C,North,Arts,first\r\nA,North,Sport,amended\r\n,North,Sport,no id\r\n\r\n"
      + "D,North,Dance,first\r\n,North,Sport,no id\r\nB,North,Music,amended\r\n"
      + "E,South,Sport,first\r\n",
    totals: "Region,Program,Grants\nNorth,Arts,2\nNorth,Other,3\nSouth,Sport,1\nSouth,Other,1\n"
      + "Total,,7\n",
    recipe: `
      {"table": {"rows": ["Region", "Program"]},
       "always": [
         "count_records",
         {"once_per": "grant"},
         {"relabel": {"heading": "Program", "from": ["Dance"], "to": "Arts"}},
         {"others_under": {"heading": "Program", "label": "Other"}}]}
      `,
  }

  with_files(files, () => {
    expect list_cell("North / Other") == listed([
      "grant,region,program,note",
      "B,North,Music,first",
      ",North,Sport,no id",
      ",North,Sport,no id",
    ])
    expect list_cell("Total / Total").stdout.lines().size == 1 + 7
  })
}

test "the notice that a file has changed stays out of a cell's list" with scenarios {
  files = Files {
    grants: "program,amount\nArts,100\nSport,50\nMusic,5\n",
    totals: "Program,Amount\nArts,100\nSport,45\nTotal,150\n",
    recipe: `
      {"table": {"rows": ["Program"]},
       "always": [{"sum": "amount"}, {"totals_include_unlisted": "Program"}],
       "found_with": {
         "records_sha256": "0000000000000000000000000000000000000000000000000000000000000000",
         "table_sha256": "886b071567d53bea4eb8c13ff40d00cbaa23c83924a5525148749692a43d4d61"}}
      `,
  }

  stderr = "These aren't the records that the recipe was found with, so the figures may differ.\n"
  with_files(files, () => {
    expect list_cell("Total") == CommandResult { exit_code: 0, stdout: files.grants, stderr }
    write_file("totals", "Program,Amount\nTotal,150\n")
    expect list_cell("Total").stderr
      == "{stderr}This isn't the table that the recipe was found with.\n"
  })
}

// Which cell a name stands for.

test "a name that fits several cells is refused" with scenarios {
  files = Files {
    grants: nested_grants,
    totals: "Region,Program,Grants\nA / B,C,1\nA,b / c,1\nA,B,0\n",
    recipe: `{"table": {"rows": ["Region", "Program"]}, "always": ["count_records"]}`,
  }

  with_files(files, () => {
    expect list_cell("A / B / C") == not_listed("A / B / C", "2 cells have that name")
    expect list_cell("A / B") == listed(["region,program,amount"])
  })
}

test "a label with a line break is found as it's typed, or as the report writes it" with scenarios {
  files = Files {
    grants: "program\n\"Arts and\nculture\"\n",
    totals: "Program,Grants\n\"Arts and\nculture\",2\n",
    recipe: `{"table": {"rows": ["Program"]}, "always": ["count_records"]}`,
  }

  with_files(files, () => {
    written = "Arts and\u{fffd}culture"
    expect run_command(rerun_command).stdout.contains("Difference\n  {written}  ")
    expect list_cell(each(written, "\tarts and\nculture\n"))
      == CommandResult { exit_code: 0, stdout: files.grants }
  })
}

// What's refused.

test "a withheld cell isn't listed, and nor is a total over it, even one that agrees"
    with scenarios {
  with_files(sample, () => {
    expect list_cell("Sport / 2021") == not_listed("Sport / 2021", as_withheld)
    expect list_cell("Sport / Total") == not_listed("Sport / Total", as_revealing)
    expect list_cell("Arts / Total").stdout.lines().size == 1 + 3
  })
}

test "a withheld row isn't listed, and nor is the grand total" with scenarios {
  files = Files {
    grants: "program,amount\nArts,100\nYouth,558\n",
    totals: "Program,Amount\nArts,100\nYouth,x\nTotal,658\n",
    recipe: `{"table": {"rows": ["Program"]}, "always": [{"sum": "amount"}]}`,
  }

  with_files(files, () => {
    expect list_cell("Youth") == not_listed("Youth", as_withheld)
    expect list_cell("Total") == not_listed("Total", as_revealing)
  })
}

test "a total that leaves out a withheld cell is listed without its records" with scenarios {
  recipe = `
    {"table": {"rows": ["Program"], "columns": "Year", "years": "Year", "unit": "thousands"},
     "always": [
       {"sum": "amount"},
       {"date": "paid"},
       "totals_leave_out_withheld",
       {"fiscal_year": {"starts": 4, "named_by": "start"}}]}
    `

  with_files(Files { ..sample, recipe }, () => {
    expect list_cell("Sport / Total") == listed([
      "id,program,awarded,paid,amount,status", "E,Sport,2022-01-01,2022-12-01,52500,open",
    ])
    expect list_cell("Sport / 2021") == not_listed("Sport / 2021", as_withheld)
  })
}

test "whatever stops a rerun stops --cell, even in another cell's records" with scenarios {
  files = each(
    Files { ..sample, recipe: recipe_without_measure },
    Files { ..sample, recipe: "\{" },
    Files { ..sample, totals: sample.totals.replace("53", "many") },
    Files { ..sample, grants: sample.grants.replace("7000", "7k") },
    Files { ..sample, grants: sample.grants + "\nF,Arts" },
    Files { ..sample, grants: "" },
  )

  with_files(files, () => {
    stopped = run_command(rerun_command)
    expect stopped.exit_code == 2
    expect list_cell("Arts / 2021")
      == not_listed("Arts / 2021", stopped.stderr.trim_prefix("reconcile: ").trim_end())
    expect run_command("rerun gone totals recipe --cell Total")
      == not_listed("Total", "gone: no such file or folder")
  })
}
