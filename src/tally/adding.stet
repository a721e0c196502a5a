// What each cell's records add up to.
part of tally

fn add_up(placement: Placement, cell_count: Size, values: [Amount]) -> List<Amount> {
  claim result.size == cell_count and values.size >= placement.list_for.size
  claim every cell, total in result {
    total == placement.records_in(cell, placement.list_for.size)
      .sum(record => values.get(record) else 0)
  }

  var sums = List.filled(cell_count, Amount(0))
  for record in 0..placement.list_for.size {
    invariant every cell, total in sums {
      total == placement.records_in(cell, record).sum(done => values.get(done) else 0)
    }

    add_to_each(edit sums, placement.cells(record), values[record])
  }

  sums
}

fn count_up(placement: Placement, cell_count: Size) -> List<Amount> {
  claim result.size == cell_count
  claim every cell, total in result {
    total == amounts.one * placement.records_in(cell, placement.list_for.size).size
  }

  var sums = List.filled(cell_count, Amount(0))
  for record in 0..placement.list_for.size {
    invariant every cell, total in sums {
      total == amounts.one * placement.records_in(cell, record).size
    }

    add_to_each(edit sums, placement.cells(record), amounts.one)
  }

  sums
}

fn add_to_each(edit sums: List<Amount>, cells: [Size], value: Amount) {
  proved require cells.all_distinct(cell => cell)
  claim sums.size == old sums.size
  claim every cell, total in sums {
    total == (old sums)[cell] + if cells.has(cell) { value } else { 0 }
  }

  for cell in cells { sums[cell] += value }
}

fn count_distinct(placement: Placement, cell_count: Size, ids: Coded) -> List<Amount> {
  claim result.size == cell_count
  claim every cell, total in result {
    total
      == amounts.one
        * counting.distinct_count(ids_in(placement, ids, cell, placement.list_for.size))
  }

  var sums = List.filled(cell_count, Amount(0)), seen = Set<(Size, Size)>()
  for record in 0..placement.list_for.size {
    invariant sums.size == cell_count
    invariant every cell, total in sums {
      total == amounts.one * counting.distinct_count(ids_in(placement, ids, cell, record))
    }

    invariant every cell in 0..cell_count {
      every id: Size {
        seen.has((cell, id)) == ids_in(placement, ids, cell, record).has(id)
      }
    }

    prove every cell in 0..cell_count {
      ids_in(placement, ids, cell, record + 1)
        == if placement.puts(record, cell) {
          ids_in(placement, ids, cell, record) + [ids.id(record)]
        } else {
          ids_in(placement, ids, cell, record)
        }
    }

    if ids.is_blank(record) { continue }
    count_if_new(edit sums, edit seen, placement.cells(record), ids.codes[record])
  }

  sums
}

spec fn ids_in(placement: Placement, ids: Coded, cell: Int, count: Int) -> [Size?] {
  placement.records_in(cell, count).map(record => ids.id(record))
}

// `seen` has each cell with each id that it has counted.
fn count_if_new(edit sums: List<Amount>, edit seen: Set<(Size, Size)>, cells: [Size], id: Size) {
  claim sums.size == old sums.size
  claim every cell, total in sums {
    total
      == (old sums)[cell] + amounts.one * Int(cells.has(cell) and not (old seen).has((cell, id)))
  }

  claim every pair: (Size, Size) {
    seen.has(pair) == ((old seen).has(pair) or (cells.has(pair.0) and pair.1 == id))
  }

  for at, cell in cells {
    invariant every pair: (Size, Size) {
      seen.has(pair) == ((old seen).has(pair) or (cells[..at].has(pair.0) and pair.1 == id))
    }

    if seen.add((cell, id)) { sums[cell] += amounts.one }
  }
}

fn net_amounts(sum: Sum, all: Records) -> List<Amount> {
  claim every record, amount in result { amount == counting.net_amount(sum, all, record) }

  var net = all.amounts(sum.column).map(value => value else 0)
  for at, column in sum.less {
    invariant every record, amount in net {
      amount
        == (all.amount_at(sum.column, record) else 0)
          - sum.less[..at].sum(done => all.amount_at(done, record) else 0)
    }

    less = all.amounts(column)
    for record, edit amount in net { amount -= (less[record] else 0) }
  }

  net
}
