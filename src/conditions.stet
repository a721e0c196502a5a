// The conditions that a recipe can select records by.
import json { Json }
import time { Date }
import ./amounts
import ./names
import ./records { Kind, Need, Records }

pub type Threshold = Decimal(2)

// A blank is never below an amount or after a date.
pub data Condition {
  column: Text,
  values: List<Text> = [],
  below: Threshold? = none,
  after: Date? = none,
}
  where Int(values.size > 0) + Int(below is not none) + Int(after is not none) == 1,
    "needs exactly one of is, below and after"

pub Condition is Json {
  values as "is"
  omits_defaults = true
}

pub fn Condition.need(self) -> Need {
  kind: Kind = if @below is not none {
    :amount
  } else if @after is not none {
    :date
  } else {
    :label
  }

  Need { column: @column, kind }
}

pub spec fn Condition.is_met(self, all: Records, record: Int) -> Bool {
  if @below is some(threshold) {
    return all.amount_at(@column, record) is some(amount)
      and 100 * amount < threshold.units * amounts.one
  }

  if @after is some(last_day) {
    return all.date_at(@column, record) is some(date) and date > last_day
  }

  any value in @values { all.label_at(@column, record) == names.key(value) }
}

// Returns whether each record meets the condition.
pub fn Condition.met_by(self, all: Records) -> List<Bool> {
  claim result.size == all.size
  claim every record, is_met in result { is_met == @is_met(all, record) }

  if @below is some(threshold) {
    limit = amounts.from_hundredths(threshold.units)
    return all.amounts(@column).map(value => value is some(amount) and amount < limit)
  }

  if @after is some(last_day) {
    return all.dates(@column).map(value => value is some(date) and date > last_day)
  }

  coded = all.coded(@need())
  var is_named = List.filled(coded.spellings.size, false)
  for at, value in @values {
    invariant every code, named in is_named {
      named == any done in @values[..at] { coded.code_of.keys()[code] == names.key(done) }
    }

    if coded.code_of.get(names.key(value)) is some(code) { is_named[code] = true }
  }

  coded.codes.map(code => is_named[code])
}

// Returns the values that it names but no record has, which may be misspelled.
pub fn Condition.absent_values(self, all: Records) -> List<Text> {
  @values.filter(value => not all.coded(@need()).code_of.has(names.key(value)))
}

pub fn Condition.in_words(self) -> Text {
  if @below is some(threshold) { return "{@column} is below {threshold.text().with_commas()}" }
  if @after is some(last_day) { return "{@column} is after {last_day}" }
  "{@column} is {any_of(@values)}"
}

pub fn any_of(values: [Text]) -> Text { values.map(value => "\"{value}\"").join(" or ") }
