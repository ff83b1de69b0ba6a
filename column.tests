test "the space that a card skips becomes a hole" {
  var column = Column.new()
  column.occupy(0, 10)
  column.occupy(40, 50)
  expect column.end == 50
  expect column.first_fit(0, 30) == 10 and column.first_fit(0, 31) == 50
  expect column.first_fit(25, 15) == 25 and column.first_fit(26, 15) == 50
  expect column.first_fit(70, 1) == 70
}

test "a card in the middle of a hole leaves two" {
  var column = Column.new()
  column.occupy(100, 110)
  column.occupy(20, 50)
  expect column.holes == [Hole { top: 0, bottom: 20 }, Hole { top: 50, bottom: 100 }]

  column.occupy(0, 20)
  column.occupy(50, 100)
  expect column.holes.is_empty() and column.end == 110
}

type Rows = Int where 1 <= it <= 12

test "it agrees with a set of the rows that are taken" (steps: List<(u8, Rows)>) {
  var column = Column.new(), taken = Set<Int>()
  for (from, rows) in steps {
    var top = Int(from)
    while taken.any(row => top <= row < top + rows) { top += 1 }
    expect column.first_fit(from, rows) == top

    column.occupy(top, top + rows)
    for row in top..top + rows { taken.add(row) }
  }
}

test "taking off the lowest card also forgets the hole above it" {
  var column = Column.new()
  column.occupy(5, 10)
  column.occupy(40, 50)
  column.occupy(50, 60)

  column.vacate(50)
  expect column.end == 50 and column.holes.size == 2
  column.vacate(40)
  expect column.end == 10 and column.holes == [Hole { top: 0, bottom: 5 }]
  column.vacate(5)
  expect column == Column.new()
}

test "taking off the lowest card leaves the column as it was before it" (cards: List<(u8, Rows)>) {
  var column = Column.new(), history = List<(Column, Int)>()
  for (skipped, rows) in cards {
    top = column.end + skipped
    history.push((column, top))
    column.occupy(top, top + rows)
  }

  while history.pop() is some((before, top)) {
    column.vacate(top)
    expect column == before
  }
}
