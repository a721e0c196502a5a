// What a plan means, for one record and one cell at a time. None of this is ever run: tally.stet
// does the counting, and is proved to give these answers.
import time { Date }
import ./plans { Plan }
import ./records { Records }

pub spec fn is_selected(plan: Plan, all: Records, record: Int) -> Bool {
  every filter in plan.filters { filter.condition.is_met(all, record) == filter.keeps }
}

// The date that gives a record its year, which is none if it's blank or the table has no years.
pub spec fn date_of(plan: Plan, all: Records, record: Int) -> Date? {
  :by_year(by) =
    try plan.groupings.first_where(grouping => grouping is :by_year(_)) else return none
  all.date_at(by.date, record)
}

// By date, with blanks last, and then by file order.
pub spec fn comes_before(date: Date?, record: Int, other_date: Date?, other: Int) -> Bool {
  if date == other_date { return record < other }
  date is some(day) and (other_date is none or (other_date is some(later) and day < later))
}

// Whether `once_per` passes over the record, for an earlier one with the same id.
pub spec fn is_repeat(plan: Plan, all: Records, record: Int) -> Bool {
  column = plan.once_per else return false
  id = all.id_at(column, record) else return false
  any other in 0..all.size {
    is_selected(plan, all, other)
      and all.id_at(column, other) == id
      and comes_before(date_of(plan, all, other), other, date_of(plan, all, record), record)
  }
}

pub spec fn is_counted(plan: Plan, all: Records, record: Int) -> Bool {
  is_selected(plan, all, record) and not is_repeat(plan, all, record)
}
