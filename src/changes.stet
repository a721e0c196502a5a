// The changes that `suggest` tries. Each is one rule that the choices may have lacked.
import ./conditions { Condition }
import ./names { is_same_name }
import ./plans { Rule }
import ./published { Heading }
import ./records { Need }
import ./surveys { Profile }
import ./years { YearStyle }

// Lists every change, in the order that breaks ties. No condition names a value of a `summed`
// column, since that could be a withheld cell's figure.
pub fn list(columns: [Profile], headings: [Heading], summed: [Text]) -> List<Rule> {
  unsummed = columns.filter(column => not summed.any(name => is_same_name(name, column.name)))
  var all = single_values(unsummed, at_least: 2).map(condition => Rule.leave_out(condition))
    + single_values(unsummed, at_least: 3).map(condition => Rule.keep_only(condition))
  if headings.first_where(heading => heading.is_years) is some(heading) {
    all += columns.filter(column => column.has_dates()).map(column => Rule.date(column.name))
    all += year_styles(heading).map(style => Rule.fiscal_year(style))
  }

  with_amounts = columns.filter(column => column.has_amounts())
  all
    + with_amounts.map(column => Rule.sum(column.name))
    + with_amounts.map(column => Rule.subtract(column.name))
    + columns.map(column => Rule.once_per(column.name))
}

// Returns a condition for each value of each column that has enough values, and not too many.
fn single_values(columns: [Profile], at_least: Size) -> List<Condition> {
  var found = List<Condition>()
  for column in columns {
    values = column.values() else continue
    if values.size < at_least { continue }
    for value in values {
      found.push(Condition { column: column.name, values: [value] })
    }
  }

  found
}

// Naming a year by its end makes no difference if it starts in January, or is written as 2021-22.
fn year_styles(heading: Heading) -> List<YearStyle> {
  var styles = List<YearStyle>()
  for starts in 1..=12 {
    styles.push(YearStyle { starts, named_by: :start })
    if starts > 1 and not heading.has_spans { styles.push(YearStyle { starts, named_by: :end }) }
  }

  styles
}

// The column that has to be read for a change, besides those of the rules that it joins.
pub fn need_of(change: Rule) -> Need? {
  match change {
    :leave_out(condition) | :keep_only(condition) => condition.need()
    :date(column) => Need { column, kind: :date }
    :fiscal_year(_) => none
    :sum(column) | :subtract(column) => Need { column, kind: :amount }
    :once_per(column) => Need { column, kind: :id }
    else => panic("no other rule is listed as a change")
  }
}

fn replaces(change: Rule, rule: Rule) -> Bool {
  match change {
    :date(_) => rule is :date(_)
    :fiscal_year(_) => rule is :fiscal_year(_)
    :sum(_) => rule is :sum(_)
    :once_per(_) => rule is :once_per(_)
    else => false
  }
}

// Returns the rules in their own order, less any that the change replaces, and then the change.
pub fn applied(change: Rule, take rules: List<Rule>) -> List<Rule> {
  claim result.last() == change

  // No rule is made up, and only a date, a fiscal year, a sum or a `once_per` can be lost.
  claim every rule in result { rule == change or (old rules).has(rule) }
  claim every rule in old rules {
    result.has(rule) or rule is :date(_) | :fiscal_year(_) | :sum(_) | :once_per(_)
  }

  rules.retain(rule => not replaces(change, rule))
  rules.push(change)
  rules
}
