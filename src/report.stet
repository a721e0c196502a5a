// What's printed about a recipe and its figures.
import printf
import unicode { Align }
import ./amounts { Amount }
import ./conditions
import ./fit { Difference, Fit, Verdict }
import ./plans { Grouping, Rule }
import ./published { Cell, Label, Table }
import ./recipes { Fingerprints, Recipe }
import ./searching { Rival }
import ./suggesting { Pairing }

const month_names: List<Text> = [
  "January", "February", "March", "April", "May", "June",
  "July", "August", "September", "October", "November", "December",
]

// Names come from other people's files, so they mustn't reach the terminal as they are.
fn line(text: Str) -> Text { "{printf.replace_control_chars(text)}\n" }

fn in_words(rule: Rule) -> Text {
  match rule {
    :sum(column) => "Add up {column}."
    :subtract(column) => "Subtract {column}."
    :count_records => "Count the records."
    :count_distinct(column) => "Count the different values of {column}."
    :once_per(column) => "Use only the earliest record for each {column}."
    :date(column) => "Take the year from {column}."
    :fiscal_year(style) => {
      "Start each year in {month_names[style.starts - 1]}, and name it by its {style.named_by.name}."
    }
    :group(group) => "Take {group.heading} from {group.by}."
    :relabel(change) =>
      "Count {change.heading} {conditions.any_of(change.values)} as \"{change.to}\"."
    :others_under(others) =>
      "Count any {others.heading} that the table doesn't list as \"{others.label}\"."
    :totals_include_unlisted(heading) =>
      "In totals, include any {heading} that the table doesn't list."
    :totals_leave_out_withheld => "In totals, leave out the withheld cells."
    :leave_out(condition) => "Leave out records whose {condition.in_words()}."
    :keep_only(condition) => "Keep only records whose {condition.in_words()}."
  }
}

fn titled_rules(title: Str, rules: [Rule]) -> Text {
  line("  {title}") + rules.map(rule => line("    {in_words(rule)}")).join("")
}

pub fn recipe_text(recipe: Recipe) -> Text {
  var text = "Recipe\n"
  if not recipe.always.is_empty() { text.add(titled_rules("Always", recipe.always)) }
  for answer in recipe.answers {
    text.add(titled_rules("{answer.question} {answer.answer}", answer.rules))
  }

  text
}

fn amount_text(amount: Amount, cell: Cell, summary: Table) -> Text {
  figure = cell.figure else panic("a withheld cell has no amount to show")

  // A sign for nothing at all has no last digit to follow.
  last_digit = if figure.step == amounts.smallest { summary.unit.size } else { figure.step }
  amounts.text(amount, summary.unit, last_digit)
}

// Each ends with a mark or with room for one, so that the digits line up.
fn cell_text(verdict: Verdict, cell: Cell, summary: Table) -> Text {
  match verdict {
    :withheld => "withheld  "
    :agrees(figure) => "{amount_text(figure, cell, summary)}  "
    :differs(some(difference)) => "{amount_text(difference.recomputed, cell, summary)} !"
    :differs(none) => "not shown !"
  }
}

// Lines up rows that have `label_count` labels, and then numbers.
fn aligned(rows: [List<Text>], label_count: Size) -> Text {
  alignments =
    List.filled_by(rows[0].size, at => if at < label_count { Align.left } else { Align.right })
  unicode.format_table(rows, alignments).lines().map(row => "  {row.trim_end()}\n").join("")
}

// Returns the text as `aligned` writes it, which is without control characters or direction marks.
pub fn as_in_table(text: Str) -> Text { unicode.format_table([[text]], []).trim_end() }

// The whole table, with the figures that the recipe gives.
pub fn figures_text(told: [Verdict], summary: Table) -> Text {
  label_count = summary.row_heading_count
  titles = summary.header[label_count..].map(title => "{title}  ")
  var rows: List<List<Text>> = [summary.header[..label_count] + titles]
  for row, labels in summary.row_labels {
    first = row * titles.size
    rows.push(
      labels + List.filled_by(titles.size, column => {
        cell_text(told[first + column], summary.cells[first + column], summary)
      })
    )
  }

  unit = if summary.unit is :ones { "" } else { ", in {summary.unit.name}" }
  "Figures from the records{unit}\n{aligned(rows, label_count)}"
}

fn difference_row(shown: Difference?, cell: Cell, summary: Table) -> List<Text> {
  figure = cell.figure else panic("a withheld cell never disagrees")
  official = amount_text(figure.value, cell, summary)
  difference = shown else return [cell.name, official, "not shown", "not shown"]
  sign = if difference.amount() > 0 { "+" } else { "" }
  [
    cell.name,
    official,
    amount_text(difference.recomputed, cell, summary),
    "{sign}{amount_text(difference.amount(), cell, summary)}",
  ]
}

// How many cells agree, and a list of those that don't.
pub fn verdict_text(told: [Verdict], summary: Table) -> Text {
  withheld = told.count(verdict => verdict is :withheld)
  agreeing = told.count(verdict => verdict is :agrees(_))
  var text = "Published cells that agree: {agreeing} of {told.size - withheld}\n"
  if withheld > 0 {
    text.add("Withheld cells, which weren't compared: {withheld}\n")
  }

  if summary.has_mixed_decimals() {
    text.add(
      "The figures differ in their number of decimals. If zeros were dropped, give \"rounded_to\".\n"
    )
  }

  var rows: List<List<Text>> = [["Cell", "Published", "From the records", "Difference"]]
  for (at, difference) in fit.differences(told) {
    rows.push(difference_row(difference, summary.cells[at], summary))
  }

  if rows.size > 1 {
    text.add("\nCells that still disagree (marked ! above)\n{aligned(rows, 1)}")
  }

  if told.has(:differs(none)) {
    text.add("A total isn't shown if it could give away a withheld cell.\n")
  }

  text
}

pub fn changed_text(before: Fingerprints, now: Fingerprints) -> Text {
  var text = ""
  if now.records_sha256 != before.records_sha256 {
    text.add(
      "These aren't the records that the recipe was found with, so the figures may differ.\n"
    )
  }

  if now.table_sha256 != before.table_sha256 {
    text.add("This isn't the table that the recipe was found with.\n")
  }

  text
}

const no_place = "In the records but not the table"
const max_values_shown = 10
const max_others_shown = 100

// It gives no counts or amounts, which might be those of a withheld cell.
fn naming_line(start: Str, heading: Str, values: [Text], most: Size) -> Text {
  if values.is_empty() { return "" }
  shown = values.first_items(most).map(value => if value.is_empty() { "(blank)" } else { value })
  more = if values.size > shown.size { ", and {values.size - shown.size} more" } else { "" }
  line("{start}, under {heading}: {shown.join(", ")}{more}")
}

// Names the records' values that have no row or column, since a misspelled label is a common
// reason for a difference.
pub fn unlisted_text(heading: Str, grouping: Grouping, values: [Text]) -> Text {
  if grouping is :by_column(by) and by.others is some(others) {
    return naming_line("Counted as \"{others.spelling}\"", heading, values, max_others_shown)
  }

  naming_line(no_place, heading, values, max_values_shown)
}

fn row_name(row: [Label], summary: Table) -> Text {
  spellings = List.filled_by(row.size, at => {
    :listed(position) = row[at] else panic("a missing row's labels are all listed")
    summary.headings[at].spellings[position]
  })

  spellings.join(" / ")
}

pub fn missing_rows_text(rows: Set<List<Label>>, summary: Table) -> Text {
  headings = summary.headings[..summary.row_heading_count].map(heading => heading.name)
  row_names = rows.map(row => row_name(row, summary)).sorted()
  naming_line(no_place, headings.join(" / "), row_names, max_values_shown)
}

pub fn absent_text(column: Str, value: Str) -> Text {
  line("Check the spelling in the choices: no record's {column} is \"{value}\".")
}

pub fn tried_text(tried: Size, possible: Int?) -> Text {
  claim if possible == tried { result.starts_with("Combinations tried: all ") }
  claim if possible != tried { result.starts_with("Combinations tried: only ") }

  if possible == tried { return "Combinations tried: all {tried.with_commas()}\n" }
  total = possible.map(count => count.with_commas()) else "over 9 quintillion"
  "Combinations tried: only the simplest {tried.with_commas()} of {total}. "
    + "Another may fit better, so raise --limit.\n"
}

// If the choices lack one that the publisher made, chance may have picked the recipe.
pub fn doubt_text(chosen: Fit, summary: Table) -> Text {
  claim result.is_empty() == (2 * chosen.disagreeing <= summary.published_count())

  if 2 * chosen.disagreeing <= summary.published_count() { return "" }
  "Most cells disagree, so this recipe may be wrong. Try reconcile suggest.\n"
}

fn comparison(rival: Fit?, chosen: Fit) -> Text {
  other = rival else return "wasn't tried"
  if other == chosen { return "fits just as well" }
  if other.disagreeing == chosen.disagreeing { return "as many cells disagree, and by more" }
  (other.disagreeing - chosen.disagreeing).with_noun("more cell disagrees", "more cells disagree")
}

// Shows which choices the table settles, so that a mere tie isn't taken for a finding.
pub fn rivals_text(rivals: [Rival], chosen: Fit) -> Text {
  if rivals.is_empty() { return "" }
  rows: List<List<Text>> =
    rivals.map(rival => [rival.question, rival.answer, comparison(rival.fit, chosen)])
  "\nThe other answers, each at its best\n{aligned(rows, 3)}"
}

fn agreeing_text(score: Fit, summary: Table) -> Text {
  compared = summary.published_count()
  "{compared - score.disagreeing} of {compared}"
}

fn suggestion_text(number: Size, pairing: Pairing, summary: Table) -> Text {
  var text = "Suggestion {number}: {agreeing_text(pairing.fit, summary)} agree\n"
  for at, rule in pairing.rules {
    mark = if at == pairing.rules.size - 1 { "New: " } else { "" }
    text.add(line("  {mark}{in_words(rule)}"))
  }

  text
}

const max_suggestions_shown = 5

// It gives no cell's figure or difference, so no total can give away a withheld cell here.
pub fn suggestions_text(own: Fit, ranked: [Pairing], change_count: Size, summary: Table) -> Text {
  var paragraphs: List<Text> = [
    "With your choices, {agreeing_text(own, summary)} published cells agree.\n",
  ]
  shown = ranked.first_items(max_suggestions_shown)
  for at, pairing in shown { paragraphs.push(suggestion_text(at + 1, pairing, summary)) }
  if ranked.is_empty() { paragraphs.push("No single change fits much better.\n") }
  if ranked.size > shown.size { paragraphs.push("And {ranked.size - shown.size} more.\n") }
  paragraphs.push("Changes tried: {change_count.with_commas()}\n")
  paragraphs.join("\n")
}
