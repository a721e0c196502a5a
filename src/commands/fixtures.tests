// The files and the answers that the tests of several commands share.
import server/scenarios { CommandResult, run_command }

// The files that a test starts with, each under its field's name. `totals` is the published table.
pub data Files { grants: Text, totals: Text, choices: Text? = none, recipe: Text? = none }

pub const search_command = "search grants totals choices --out found"
pub const suggest_command = "suggest grants totals choices"
pub const rerun_command = "rerun grants totals recipe"

pub fn refused(message: Str) -> CommandResult {
  CommandResult { exit_code: 2, stderr: "reconcile: {message}\n" }
}

pub fn list_cell(name: Str) -> CommandResult { run_command("{rerun_command} --cell '{name}'") }

pub fn listed(lines: [Text]) -> CommandResult {
  CommandResult { exit_code: 0, stdout: lines.join("\n") + "\n" }
}

pub fn not_listed(name: Str, reason: Str) -> CommandResult {
  refused("can't list \"{name}\": {reason}")
}

pub const as_revealing = "it's a total whose records could give away a withheld cell"
pub const tried_one = "\nCombinations tried: all 1\n"
pub const doubt = "Most cells disagree, so this recipe may be wrong. Try reconcile suggest.\n"

pub const mixed_decimals =
  `The figures differ in their number of decimals. If zeros were dropped, give "rounded_to".`

// The table was made by payment date, with years from April. The recipe has calendar years, so
// Sport / 2022 disagrees with it.
pub const sample = Files {
  grants: """
    id,program,awarded,paid,amount,status
    A,Arts,2021-02-01,2021-05-01,"$1,200,449.99",open
    B,Arts,2021-11-01,2022-04-01,300000,open
    C,Arts,2022-05-01,2022-06-01,40000,canceled
    D,Sport,2021-06-01,2022-03-31,7000,open
    E,Sport,2022-01-01,2022-12-01,52500,open
    """,
  totals: """
    Program,2021,2022,Total
    Arts,"1,200.4",340.0,"1,540"
    Sport,x,53,60
    """,
  choices: `
    {"table": {"rows": ["Program"], "columns": "Year", "years": "Year", "unit": "thousands"},
     "always": [{"sum": "amount"}],
     "choices": {
       "Which date?": {"award": [{"date": "awarded"}], "payment": [{"date": "paid"}]},
       "Which year?": {
         "from July": [{"fiscal_year": {"starts": 7, "named_by": "start"}}],
         "from April": [{"fiscal_year": {"starts": 4, "named_by": "start"}}],
         "from January": [{"fiscal_year": {"starts": 1, "named_by": "end"}}],
         "calendar": []}}}
    `,
  recipe: `
    {"table": {"rows": ["Program"], "columns": "Year", "years": "Year", "unit": "thousands"},
     "always": [{"sum": "amount"}, {"date": "paid"}]}
    `,
}

// The sample's table, as calendar years would have it.
pub const calendar_totals = sample.totals.replace("53", "60")

pub const recipe_without_measure = `
  {"table": {"rows": ["Program"], "columns": "Year", "years": "Year", "unit": "thousands"},
   "always": [{"date": "paid"}]}
  `

pub const clashing_choices = `
  {"table": {"rows": ["Program"], "columns": "Year", "years": "Year", "unit": "thousands"},
   "always": [{"sum": "amount"}],
   "choices": {
     "Which date?": {"award": [{"date": "awarded"}], "payment": [{"date": "paid"}]},
     "Again?": {"yes": [{"date": "paid"}]}}}
  `

// The table is by payment date and without canceled grants, but the choices only ask about dates.
pub const lacking_a_choice = Files {
  grants: """
    Program,awarded,paid,amount,status
    Arts,2021-11-05,2022-02-01,100,Paid
    Arts,2022-03-01,2022-04-01,40,Canceled
    Arts,2022-10-01,2023-01-15,70,Paid
    Arts,2023-02-01,2023-03-01,30,canceled
    Sport,2022-05-01,2022-06-01,200,Paid
    Sport,2021-12-01,2022-01-20,25,Canceled
    Sport,2022-12-01,2023-02-01,90,Open
    Sport,2023-04-01,2023-05-01,90,CANCELED
    Sport,2023-06-01,2023-07-01,60,Paid
    """,
  totals: "Program,2022,2023\nArts,100,70\nSport,200,150\nTotal,300,220\n",
  choices: `
    {"table": {"rows": ["Program"], "columns": "Year", "years": "Year"},
     "always": [{"sum": "amount"}],
     "choices": {"Which date?": {"award": [{"date": "awarded"}], "payment": [{"date": "paid"}]}}}
    `,
}

// Choices with no questions, for a table that has a row for each program.
pub const amount_by_program =
  `{"table": {"rows": ["Program"]}, "always": [{"sum": "amount"}], "choices": {}}`

pub const nested_grants = """
  region,program,amount
  south,arts,40
  North,Arts,100
  North,Sport,30
  North,Music,5
  South,Sport,200

  """
