// Which records count.
part of tally

// Returns whether the plan counts each record.
fn counted_records(plan: Plan, all: Records) -> List<Bool> {
  claim result.size == all.size
  claim every record, counts in result { counts == counting.is_counted(plan, all, record) }

  var counted = selected_records(plan, all)
  if plan.once_per is some(column) {
    keep_earliest(edit counted, all.coded(Need { column, kind: :id }), dates_of(plan, all))
  }

  counted
}

fn selected_records(plan: Plan, all: Records) -> List<Bool> {
  claim result.size == all.size
  claim every record, is_kept in result { is_kept == counting.is_selected(plan, all, record) }

  var selected = List.filled(all.size, true)
  for at, filter in plan.filters {
    invariant every record, is_kept in selected {
      is_kept
        == every done in plan.filters[..at] { done.condition.is_met(all, record) == done.keeps }
    }

    is_met = filter.condition.met_by(all)
    selected =
      List.filled_by(all.size, record => is_met[record] == filter.keeps and selected[record])
  }

  selected
}

// Returns each record's date, which is none throughout if the table has no years.
fn dates_of(plan: Plan, all: Records) -> List<Date?> {
  claim every record: Size {
    (result.get(record) else none) == counting.date_of(plan, all, record)
  }

  for grouping in plan.groupings {
    if grouping is :by_year(by) { return copy all.dates(by.date) }
  }

  List.filled(all.size, none)
}

spec fn is_before(dates: [Date?], record: Int, other: Int) -> Bool {
  counting.comes_before(dates.get(record) else none, record, dates.get(other) else none, other)
}

// Keeps one record for each id: the earliest, and of those the first in the file. Records with a
// blank id have nothing to do with each other, so they're all kept.
fn keep_earliest(edit counted: List<Bool>, ids: Coded, dates: [Date?]) {
  claim counted.size == old counted.size
  claim every record, counts in counted {
    counts
      == ((old counted)[record]
        and not (ids.id(record) is some(id) and any other, was_counted in old counted {
          was_counted and ids.id(other) == id and is_before(dates, other, record)
        }))
  }

  earliest = earliest_by_id(counted, ids, dates)
  counted = List.filled_by(counted.size, record => {
    counted[record] and (ids.is_blank(record) or earliest[ids.codes[record]] == record)
  })
}

// Whether `earliest` has the first of the counted records for each code.
spec fn has_earliest(earliest: [Size?], counted: [Bool], ids: Coded, dates: [Date?]) -> Bool {
  (every code, kept in earliest {
    if kept is some(record) {
      counted.get(record) == true and ids.codes.get(record) == code
    }
  })
    and every record, counts in counted {
      not counts
        or (ids.codes.get(record) is some(code)
          and earliest.get(code) is some(some(kept))
          and (kept == record or is_before(dates, kept, record)))
    }
}

fn earliest_by_id(counted: [Bool], ids: Coded, dates: [Date?]) -> List<Size?> {
  claim has_earliest(result, counted, ids, dates)

  var earliest = List<Size?>.filled(ids.spellings.size, none)
  for record, counts in counted {
    invariant has_earliest(earliest, counted[..record], ids, dates)

    if not counts { continue }
    edit kept = earliest[ids.codes[record]]
    if kept is some(other) and not is_earlier(dates[record], dates[other]) { continue }
    kept = record
  }

  earliest
}

// A blank date comes after all others.
fn is_earlier(date: Date?, other: Date?) -> Bool {
  day = date else return false
  day < (other else return true)
}
