// The rules that recipes are made of, and the plan for counting that a list of them adds up to.
import json { Json }
import ./conditions { Condition }
import ./names { is_same_name }
import ./problem { Problem }
import ./published { Heading, Label }
import ./records { Need }
import ./years { YearStyle }

// README.md explains each rule. A Text is the name of a column of the records.
pub type Rule =
  | sum(Text)
  | subtract(Text)
  | count_records
  | count_distinct(Text)
  | once_per(Text)
  | date(Text)
  | fiscal_year(YearStyle)
  | group(Group)
  | relabel(Relabel)
  | others_under(Others)
  | leave_out(Condition)
  | keep_only(Condition)
  | totals_include_unlisted(Text)  // This one names a heading.
  | totals_leave_out_withheld

pub data Group { heading: Text, by: Text }
pub data Relabel { heading: Text, values: List<Text>, to: Text }
pub data Others { heading: Text, label: Text }

pub Rule is Json
pub Relabel is Json { values as "from" }

// What each record adds to its cells.
pub type Measure = sum(Sum) | records | distinct_values(Text)

pub data Sum { column: Text, less: List<Text> }

// How records get their labels under one heading.
pub type Grouping = by_year(ByYear) | by_column(ByColumn)

pub data ByYear { date: Text, style: YearStyle }

pub data ByColumn {
  column: Text,
  relabeled: Map<Text, Label>,  // by the name key of the column's value
  others: CatchAll?,            // for any other value that the table, or its group, doesn't list
}

// The table's label that an `others_under` rule names, and how the rule spells it.
pub data CatchAll { label: Label, spelling: Text }

// A record counts only if its meeting the condition equals `keeps`.
pub data Filter { condition: Condition, keeps: Bool }

// A plan has nothing in it about any one cell, so it counts the whole table in the same way.
pub data Plan {
  measure: Measure,
  filters: List<Filter>,
  once_per: Text?,
  groupings: List<Grouping>,            // one for each of the table's headings
  totals_include_unlisted: List<Bool>,  // the same
  totals_leave_out_withheld: Bool,
}

// The plan has every rule about which records count, and no other.
pub spec fn selects_by(plan: Plan, rules: [Rule]) -> Bool {
  (every rule in rules {
    match rule {
      :leave_out(condition) => plan.filters.has(Filter { condition, keeps: false })
      :keep_only(condition) => plan.filters.has(Filter { condition, keeps: true })
      :once_per(column) => plan.once_per == column
      else => true
    }
  })
    and (every filter in plan.filters {
      rules.has(
        if filter.keeps {
          Rule.keep_only(filter.condition)
        } else {
          Rule.leave_out(filter.condition)
        }
      )
    })
    and if plan.once_per is some(column) { rules.has(:once_per(column)) }
}

// The plan measures what a rule says to, and subtracts every column that a rule says to.
pub spec fn measures_by(plan: Plan, rules: [Rule]) -> Bool {
  less = rules.filter_map(rule => if rule is :subtract(column) { copy column } else { none })
  match plan.measure {
    :sum(sum) => rules.has(:sum(sum.column)) and sum.less == less
    :records => rules.has(:count_records) and less.is_empty()
    :distinct_values(column) => rules.has(:count_distinct(column)) and less.is_empty()
  }
}

// Fails if the rules leave something unsaid, contradict each other or don't suit the table. Their
// order doesn't matter.
pub fn Plan.new(rules: [Rule], headings: [Heading]) -> Plan {
  claim if succeeds { selects_by(result, rules) }
  claim if succeeds { measures_by(result, rules) }

  // Nothing is taken off a record twice, however its column is spelled.
  claim if succeeds and result.measure is :sum(sum) {
    sum.less.all_distinct(column => names.key(column))
  }

  for rule in rules { rule.check_suits(headings) }
  Plan {
    measure: measure_of(rules),
    filters: rules.filter_map(filter_of),
    once_per: once_per_of(rules),
    groupings: headings.map(heading => grouping_of(heading, rules)),
    totals_include_unlisted: headings.map(heading => includes_unlisted(heading, rules)),
    totals_leave_out_withheld: rules.any(rule => rule is :totals_leave_out_withheld),
  }
}

fn Rule.check_suits(self, headings: [Heading]) {
  match self {
    :sum(_) | :subtract(_) | :count_records | :count_distinct(_) => {}
    :once_per(_) | :leave_out(_) | :keep_only(_) | :totals_leave_out_withheld => {}
    :date(_) | :fiscal_year(_) => if not headings.any(heading => heading.is_years) {
      fail Problem("there's a rule about dates, but \"years\" names no heading")
    }
    :group(group) => check_has_labels(group.heading, headings)
    :relabel(change) => check_has_labels(change.heading, headings)
    :others_under(others) => check_has_labels(others.heading, headings)
    :totals_include_unlisted(name) => _ = find_heading(name, headings)
  }
}

fn find_heading(name: Str, headings: [Heading]) -> read Heading {
  from headings

  headings.first_where(heading => is_same_name(heading.name, name))
    else fail Problem("the table has no heading \"{name}\"")
}

fn check_has_labels(name: Str, headings: [Heading]) {
  if find_heading(name, headings).is_years {
    fail Problem("\"{name}\" holds years, which come from the \"date\" rule")
  }
}

// Returns what the one rule of some kind says, or none if there's no such rule.
fn only<T: Copy + Owned>(rules: [Rule], kind: Str, pick: fn(Rule) -> T?) -> T? {
  var picked = rules.filter_map(pick)
  if picked.size > 1 { fail Problem("there's more than one {kind}") }
  picked.pop()
}

fn measure_of(rules: [Rule]) -> Measure {
  less = rules.filter_map(rule => if rule is :subtract(column) { copy column } else { none })
  kind = `"sum", "count_records" or "count_distinct" rule`
  measure = only(rules, kind, rule => {
    if rule is :sum(column) { return Measure.sum(Sum { column, less }) }
    if rule is :count_distinct(column) { return Measure.distinct_values(column) }
    if rule is :count_records { Measure.records } else { none }
  }) else fail Problem("there's no {kind}")

  if measure is not :sum(_) and not less.is_empty() { fail Problem(`"subtract" needs a "sum"`) }
  for at, column in less {
    if less[..at].any(earlier => is_same_name(earlier, column)) {
      fail Problem("\"{column}\" is subtracted twice")
    }
  }

  measure
}

fn filter_of(rule: Rule) -> Filter? {
  if rule is :leave_out(condition) { return Filter { condition, keeps: false } }
  if rule is :keep_only(condition) { return Filter { condition, keeps: true } }
  none
}

fn once_per_of(rules: [Rule]) -> Text? {
  only(rules, `"once_per" rule`, rule => if rule is :once_per(id) { copy id } else { none })
}

fn includes_unlisted(heading: Heading, rules: [Rule]) -> Bool {
  rules.any(rule => rule is :totals_include_unlisted(name) and is_same_name(name, heading.name))
}

fn grouping_of(heading: Heading, rules: [Rule]) -> Grouping {
  if heading.is_years {
    :by_year(by_year(heading, rules))
  } else {
    :by_column(by_column(heading, rules))
  }
}

fn by_year(heading: Heading, rules: [Rule]) -> ByYear {
  date = only(rules, `"date" rule`, rule => if rule is :date(column) { copy column } else { none })
    else fail Problem("there's no \"date\" rule to give the years")
  var style = only(rules, `"fiscal_year" rule`, rule => if rule is :fiscal_year(given) {
    given
  } else {
    none
  }) else years.calendar

  // A label such as 2021-22 says for itself which year it starts in.
  if heading.has_spans { style.named_by = :start }
  ByYear { date, style }
}

fn by_column(heading: Heading, rules: [Rule]) -> ByColumn {
  column = only(rules, "\"group\" rule for {heading.name}", rule => {
    :group(group) = rule else return none
    if is_same_name(group.heading, heading.name) { copy group.by } else { none }
  })

  others = only(rules, "\"others_under\" rule for {heading.name}", rule => {
    :others_under(given) = rule else return none
    if is_same_name(given.heading, heading.name) { copy given.label } else { none }
  })

  ByColumn {
    column: column else heading.name,
    relabeled: relabeled(heading, rules),
    others: others.map(spelling => CatchAll { label: listed_label(heading, spelling), spelling }),
  }
}

fn listed_label(heading: Heading, name: Str) -> Label {
  label = heading.label(names.key(name))
  if label is :unlisted {
    fail Problem("the table has no \"{name}\" under {heading.name}")
  }

  label
}

fn relabeled(heading: Heading, rules: [Rule]) -> Map<Text, Label> {
  var labels = Map<Text, Label>()
  for rule in rules {
    :relabel(change) = rule else continue
    if not is_same_name(change.heading, heading.name) { continue }
    label = listed_label(heading, change.to)
    for value in change.values {
      if labels.get_or_insert(names.key(value), label) != label {
        fail Problem("\"{value}\" is relabeled in two ways")
      }
    }
  }

  labels
}

// The columns that have to be read for this plan.
pub fn Plan.needs(self) -> List<Need> {
  var needs = @filters.map(filter => filter.condition.need())
  match @measure {
    :sum(sum) => for column in [sum.column] + sum.less {
      needs.push(Need { column, kind: :amount })
    }
    :records => {}
    :distinct_values(column) => needs.push(Need { column, kind: :id })
  }

  if @once_per is some(column) { needs.push(Need { column, kind: :id }) }
  for grouping in @groupings {
    match grouping {
      :by_year(by) => needs.push(Need { column: by.date, kind: :date })
      :by_column(by) => needs.push(Need { column: by.column, kind: :label })
    }
  }

  needs
}
